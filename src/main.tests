// These tests run the real main on a simulated machine. This file is about the command itself, and
// each main_*.tests beside it is about one part of the language.
import server/scenarios { CommandResult, run_command, start_command, write_file }

const clean = `private input s; public output log; fn main() { log(1); }`
const readme: [u8] = embed "../README.md"
const signup: [u8] = embed "../examples/signup.flow"
const clinic: [u8] = embed "../examples/clinic.flow"
const clinic_report: [u8] = embed "../examples/clinic.report"
const checkout: [u8] = embed "../examples/checkout.flow"
const checkout_report: [u8] = embed "../examples/checkout.report"

pub fn with_tool(scene: fn()) {
  scenarios.run(main, autostart: false, files: [("clean.flow", clean)], scene)
}

pub fn refusal(message: Str) -> CommandResult {
  CommandResult { exit_code: 2, stderr: "flowcheck: {message}\n" }
}

pub fn expect_report(source: Str, exit_code: u8, expected: Str, options: Str = "") {
  with_tool(() => {
    write_file("p.flow", "{source}\n")
    expect run_command("{options} p.flow") == CommandResult { exit_code, stdout: "{expected}\n" }
  })
}

test "a program is read from a file or from standard input" with scenarios {
  with_tool(() => {
    from_file = run_command("clean.flow")
    expect from_file == CommandResult { stdout: "Found no leaks and no approved releases.\n" }
    expect run_command("-", input: clean) == from_file
    expect run_command("-", input: "\u{feff}{clean}") == from_file
  })
}

// Whether README.md has the whole of this text as one of its indented blocks.
fn is_in_readme(text: Str) -> Bool {
  block = text.lines().map(line => if line.is_empty() { "" } else { "    {line}" }).join("\n")
  readme.contains("\n\n{block}\n\n")
}

test "the example in README.md gives the report and the summary that are shown" with scenarios {
  with_tool(() => {
    write_file("signup.flow", signup)
    checked = run_command("signup.flow")
    expect is_in_readme(signup.utf8_lossy())
    expect checked.exit_code == 1 and is_in_readme(checked.stdout)
    with_summaries = run_command("--summaries signup.flow").stdout
    expect is_in_readme(with_summaries.split_text("\n\n").get(2) else panic("main has a summary"))
  })
}

test "the clinic example gives the report that's kept beside it" with scenarios {
  with_tool(() => {
    write_file("clinic.flow", clinic)
    expect run_command("clinic.flow")
      == CommandResult { exit_code: 1, stdout: clinic_report.utf8_lossy() }
  })
}

test "the checkout example gives the report that's kept beside it" with scenarios {
  with_tool(() => {
    write_file("checkout.flow", checkout)
    expect run_command("checkout.flow")
      == CommandResult { exit_code: 1, stdout: checkout_report.utf8_lossy() }
  })
}

test "a leak makes the exit code 1" with scenarios {
  with_tool(() => {
    leaky = run_command("-", input: clean.replace("log(1)", "log(s)"))
    expect leaky.exit_code == 1 and leaky.stdout.contains("Found 1 leak and") and leaky.stderr == ""
  })
}

test "an approved release leaves the exit code 0" with scenarios {
  with_tool(() => {
    masked =
      run_command("-", input: clean.replace("log(1)", "log(m(s))") + `mask fn m(x) { return x; }`)
    expect masked.exit_code == 0 and masked.stdout.contains("no leaks and 1 approved release.")
  })
}

test "a report with every kind of remark has them in order" with scenarios {
  source = `
    private input s;
    public output log;
    private output db;
    allow s through hash to log;
    allow s to db;
    var debug = false;
    mask fn hash(x) { return x % 97; }
    mask fn tail(x) { return x % 10; }
    fn spare() { }
    fn main() {
      if debug { spare(); }
      log(tail(1));
      log(hash(tail(s)));
    }
    `
  expected = `
    APPROVED RELEASES

    release 1: hash on line 13 releases s to log on line 13
      13 | log(hash(tail(s)));                 # s is read, passed to tail as x
       8 | mask fn tail(x) { return x % 10; }  # returned
      13 | log(hash(tail(s)));                 # comes back from tail, MASKED, passed to hash as x
       7 | mask fn hash(x) { return x % 97; }  # returned
      13 | log(hash(tail(s)));                 # comes back from hash, MASKED, written to log

    tail on line 13 isn't approved to release s to log on line 13.
    Never used: the allow on line 5.
    Masks that release nothing private: tail on line 12.
    Never called from main, so not traced: spare.
    Switched off, so not traced: debug on line 11.
    Found no leaks and 1 approved release.
    `
  expect_report(source, 0, expected)
}

test "--summaries adds the summaries above the report" with scenarios {
  with_tool(() => {
    summaries = "SUMMARIES\n\nfn main(), line 1\n  log <- being called (decision)\n\n"
    expect run_command("--summaries clean.flow")
      == CommandResult { stdout: summaries + run_command("clean.flow").stdout }
  })
}

test "a program that can't be read or understood is never called clean" with scenarios {
  with_tool(() => {
    write_file("latin.flow", [u8(0xe9)])
    write_file("typo.flow", "fn main() \{\n  lgo(1);\n}")
    expect run_command("missing.flow") == refusal("missing.flow: no such file or folder")
    expect run_command("latin.flow") == refusal("latin.flow: it isn't UTF-8 text")
    expect run_command("typo.flow") == refusal("typo.flow:2:3: `lgo` isn't declared")
    expect run_command("-", input: "") == refusal("-:1:1: there's no `fn main()`")
    expect run_command("").exit_code == 2
  })
}

test "a byte-order mark and mixed line endings don't change a leak's lines" with scenarios {
  source = "\u{feff}private input s;\r\npublic output log;\rfn info(x) \{ log(x); }\n"
    + "fn main() \{\r\n  info(s);\r  info(1);\n  info(s + 1);\n  if s \{ info(0); }\n}\n"
  expected = `
    LEAKS

    leak 1: s reaches log on line 3, as data
       5 | info(s);                # s is read, passed to info as x
       3 | fn info(x) { log(x); }  # written to log
      It also gets there through the calls on lines 7, 8.

    Found 1 leak and no approved releases.
    `
  with_tool(() => {
    expect run_command("-", input: source) == CommandResult { exit_code: 1, stdout: "{expected}\n" }
  })
}

fn run_with_main(body: Str) -> CommandResult {
  run_command("-", input: "private input s;\npublic output log;\nfn main() \{\n  {body}\n}\n")
}

test "a comment that some editors show as two lines is refused" with scenarios {
  with_tool(() => {
    expect run_with_main("// note\u{2028}log(s);") == refusal("-:4:10: unexpected character U+2028")
    expect run_with_main("log(1); // done\u{b}log(s);\u{c}")
      == refusal("-:4:18: unexpected character U+000B")
  })
}

test "a comment may hold other odd characters, and a string may hold a line separator"
    with scenarios {
  with_tool(() => {
    expect run_with_main("// café\tlog(s);\u{a0}\u{2027}\n  log(\"a // b\u{2028}c\");")
      == CommandResult { stdout: "Found no leaks and no approved releases.\n" }
  })
}

test "a reader that goes away ends the tool with 141" with scenarios {
  with_tool(() => {
    process = start_command("clean.flow")
    process.close_output()
    expect process.wait_for_exit(1m) == 141
  })
}

fn numbered(count: Int, separator: Str, item: fn(Int) -> Text) -> Text {
  List.filled_by(count, index => item(index)).join(separator)
}

test "many counters that no private input touches change nothing" with scenarios {
  set_time_limit(120s)
  source = """
    private input s; public input p; public output log;
    {numbered(200, "\n", n => "var g{n} = 0;")}
    fn check() \{ if {numbered(200, " + ", n => "g{n}")} > 100 \{
    {numbered(200, "\n", n => "g{n} = 0;")}
    } }
    {numbered(200, "\n", n => "fn h{n}() \{ g{n} = g{n} + 1; check(); }")}
    fn main() \{ while true \{
    {numbered(200, "\n", n => "if p == {n} \{ h{n}(); }")}
    log(s); } }
    """
  expected = `
    LEAKS

    leak 1: s reaches log on line 805, as data
      805 | log(s); } }  # s is read, written to log

    Found 1 leak and no approved releases.
    `
  expect_report(source, 1, expected)
}
