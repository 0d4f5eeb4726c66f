// These tests run the real main on a simulated machine.
import server/scenarios { CommandResult, run_command, start_command, write_file }

const clean = `private input s; public output log; fn main() { log(1); }`
const clinic: [u8] = embed "../examples/clinic.flow"
const clinic_report: [u8] = embed "../examples/clinic.report"

fn with_tool(scene: fn()) {
  scenarios.run(main, autostart: false, files: [("clean.flow", clean)], scene)
}

fn refusal(message: Str) -> CommandResult {
  CommandResult { exit_code: 2, stderr: "flowcheck: {message}\n" }
}

test "a program is read from a file or from standard input" with scenarios {
  with_tool(() => {
    from_file = run_command("clean.flow")
    expect from_file == CommandResult { stdout: "Found no leaks and no approved releases.\n" }
    expect run_command("-", input: clean) == from_file
    expect run_command("-", input: "\u{feff}{clean}") == from_file
  })
}

test "the clinic example gives the report that's kept beside it" with scenarios {
  with_tool(() => {
    write_file("clinic.flow", clinic)
    expect run_command("clinic.flow")
      == CommandResult { exit_code: 1, stdout: clinic_report.utf8_lossy() }
  })
}

test "a leak makes the exit code 1" with scenarios {
  with_tool(() => {
    leaky = run_command("-", input: clean.replace("log(1)", "log(s)"))
    expect leaky.exit_code == 1 and leaky.stdout.contains("Found 1 leak and") and leaky.stderr == ""
  })
}

test "an approved release leaves the exit code 0" with scenarios {
  with_tool(() => {
    masked =
      run_command("-", input: clean.replace("log(1)", "log(m(s))") + `mask fn m(x) { return x; }`)
    expect masked.exit_code == 0 and masked.stdout.contains("no leaks and 1 approved release.")
  })
}

test "--summaries adds the summaries above the report" with scenarios {
  with_tool(() => {
    summaries = "SUMMARIES\n\nfn main(), line 1\n  log <- being called (decision)\n\n"
    expect run_command("--summaries clean.flow")
      == CommandResult { stdout: summaries + run_command("clean.flow").stdout }
  })
}

test "a program that can't be read or understood is never called clean" with scenarios {
  with_tool(() => {
    write_file("latin.flow", [u8(0xe9)])
    write_file("typo.flow", "fn main() \{\n  lgo(1);\n}")
    expect run_command("missing.flow") == refusal("missing.flow: no such file or folder")
    expect run_command("latin.flow") == refusal("latin.flow: it isn't UTF-8 text")
    expect run_command("typo.flow") == refusal("typo.flow:2:3: `lgo` isn't declared")
    expect run_command("-", input: "") == refusal("-:1:1: there's no `fn main()`")
    expect run_command("").exit_code == 2
  })
}

test "a reader that goes away ends the tool with 141" with scenarios {
  with_tool(() => {
    process = start_command("clean.flow")
    process.close_output()
    expect process.wait_for_exit(1m) == 141
  })
}

fn expect_report(source: Str, exit_code: u8, expected: Str, options: Str = "") {
  with_tool(() => {
    write_file("p.flow", "{source}\n")
    expect run_command("{options} p.flow") == CommandResult { exit_code, stdout: "{expected}\n" }
  })
}

test "brackets around the `true` of a loop make no difference" with scenarios {
  source = `
    private input secret;
    public output log;
    fn main() {
      let x = secret;
      while (true) { x = 0; break; }
      log(x);
      if secret { while ((true)) { } }
      log(1);
    }
    `
  expected = `
    LEAKS

    leak 1: secret reaches log on line 8, through a decision
       7 | if secret { while ((true)) { } }  # secret is read, tested
       8 | log(1);                           # decides whether log is written

    Found 1 leak and no approved releases.
    `
  expect_report(source, 1, expected)
}
