// These tests run the real main on a simulated machine.
import server/scenarios { CommandResult, run_command, start_command, write_file }

const clean = `private input s; public output log; fn main() { log(1); }`
const clinic: [u8] = embed "../examples/clinic.flow"
const clinic_report: [u8] = embed "../examples/clinic.report"
const checkout: [u8] = embed "../examples/checkout.flow"
const checkout_report: [u8] = embed "../examples/checkout.report"

fn with_tool(scene: fn()) {
  scenarios.run(main, autostart: false, files: [("clean.flow", clean)], scene)
}

fn refusal(message: Str) -> CommandResult {
  CommandResult { exit_code: 2, stderr: "flowcheck: {message}\n" }
}

test "a program is read from a file or from standard input" with scenarios {
  with_tool(() => {
    from_file = run_command("clean.flow")
    expect from_file == CommandResult { stdout: "Found no leaks and no approved releases.\n" }
    expect run_command("-", input: clean) == from_file
    expect run_command("-", input: "\u{feff}{clean}") == from_file
  })
}

test "the clinic example gives the report that's kept beside it" with scenarios {
  with_tool(() => {
    write_file("clinic.flow", clinic)
    expect run_command("clinic.flow")
      == CommandResult { exit_code: 1, stdout: clinic_report.utf8_lossy() }
  })
}

test "so does the checkout example" with scenarios {
  with_tool(() => {
    write_file("checkout.flow", checkout)
    expect run_command("checkout.flow")
      == CommandResult { exit_code: 1, stdout: checkout_report.utf8_lossy() }
  })
}

test "a leak makes the exit code 1" with scenarios {
  with_tool(() => {
    leaky = run_command("-", input: clean.replace("log(1)", "log(s)"))
    expect leaky.exit_code == 1 and leaky.stdout.contains("Found 1 leak and") and leaky.stderr == ""
  })
}

test "an approved release leaves the exit code 0" with scenarios {
  with_tool(() => {
    masked =
      run_command("-", input: clean.replace("log(1)", "log(m(s))") + `mask fn m(x) { return x; }`)
    expect masked.exit_code == 0 and masked.stdout.contains("no leaks and 1 approved release.")
  })
}

test "--summaries adds the summaries above the report" with scenarios {
  with_tool(() => {
    summaries = "SUMMARIES\n\nfn main(), line 1\n  log <- being called (decision)\n\n"
    expect run_command("--summaries clean.flow")
      == CommandResult { stdout: summaries + run_command("clean.flow").stdout }
  })
}

test "a program that can't be read or understood is never called clean" with scenarios {
  with_tool(() => {
    write_file("latin.flow", [u8(0xe9)])
    write_file("typo.flow", "fn main() \{\n  lgo(1);\n}")
    expect run_command("missing.flow") == refusal("missing.flow: no such file or folder")
    expect run_command("latin.flow") == refusal("latin.flow: it isn't UTF-8 text")
    expect run_command("typo.flow") == refusal("typo.flow:2:3: `lgo` isn't declared")
    expect run_command("-", input: "") == refusal("-:1:1: there's no `fn main()`")
    expect run_command("").exit_code == 2
  })
}

test "a byte-order mark and mixed line endings don't change a leak's lines" with scenarios {
  source = "\u{feff}private input s;\r\npublic output log;\rfn info(x) \{ log(x); }\n"
    + "fn main() \{\r\n  info(s);\r  info(1);\n  info(s + 1);\n  if s \{ info(0); }\n}\n"
  expected = `
    LEAKS

    leak 1: s reaches log on line 3, as data
       5 | info(s);                # s is read, passed to info as x
       3 | fn info(x) { log(x); }  # written to log
      It also gets there through the calls on lines 7, 8.

    Found 1 leak and no approved releases.
    `
  with_tool(() => {
    expect run_command("-", input: source) == CommandResult { exit_code: 1, stdout: "{expected}\n" }
  })
}

fn run_with_main(body: Str) -> CommandResult {
  run_command("-", input: "private input s;\npublic output log;\nfn main() \{\n  {body}\n}\n")
}

test "a comment that some editors show as two lines is refused" with scenarios {
  with_tool(() => {
    expect run_with_main("// note\u{2028}log(s);") == refusal("-:4:10: unexpected character U+2028")
    expect run_with_main("log(1); // done\u{b}log(s);\u{c}")
      == refusal("-:4:18: unexpected character U+000B")
  })
}

test "other characters may be in a comment, and those may be in a string" with scenarios {
  with_tool(() => {
    expect run_with_main("// café\tlog(s);\u{a0}\u{2027}\n  log(\"a // b\u{2028}c\");")
      == CommandResult { stdout: "Found no leaks and no approved releases.\n" }
  })
}

test "a reader that goes away ends the tool with 141" with scenarios {
  with_tool(() => {
    process = start_command("clean.flow")
    process.close_output()
    expect process.wait_for_exit(1m) == 141
  })
}

fn expect_report(source: Str, exit_code: u8, expected: Str, options: Str = "") {
  with_tool(() => {
    write_file("p.flow", "{source}\n")
    expect run_command("{options} p.flow") == CommandResult { exit_code, stdout: "{expected}\n" }
  })
}

test "brackets around the `true` of a loop make no difference" with scenarios {
  source = `
    private input secret;
    public output log;
    fn main() {
      let x = secret;
      while (true) { x = 0; break; }
      log(x);
      if secret { while ((true)) { } }
      log(1);
    }
    `
  expected = `
    LEAKS

    leak 1: secret reaches log on line 8, through a decision
       7 | if secret { while ((true)) { } }  # secret is read, tested
       8 | log(1);                           # decides whether log is written

    Found 1 leak and no approved releases.
    `
  expect_report(source, 1, expected)
}

test "the number of an endless loop may be in more brackets than an expression may" with scenarios {
  source = """
    private input s;
    public output log;
    var debug = false;
    fn main() \{
    while {"(".repeat(1502)}1{")".repeat(1502)} \{ }
    log(s);
    }
    """
  expect_report(source, 0, "Found no leaks and no approved releases.")
}

test "`while 1` is an endless loop too" with scenarios {
  source = `
    private input s;
    public output log;
    fn halt() { while 1 { } }
    fn main() {
      if s { halt(); }
      log(1);
    }
    `
  expected = `
    SUMMARIES

    fn halt(), line 3
      never returns

    fn main(), line 4
      whether it returns <- s (decision)
      log <- being called (decision), s (decision)

    LEAKS

    leak 1: s reaches log on line 6, through a decision
      5 | if s { halt(); }  # s is read, tested
      6 | log(1);           # decides whether log is written

    Found 1 leak and no approved releases.
    `
  expect_report(source, 1, expected, options: "--summaries")
}

test "only a whole number other than zero counts as the `true` of a loop" with scenarios {
  source = `
    private input s;
    public output log;
    fn main() {
      let x = s;
      while ((10)) { x = 0; break; }
      log(x);
      while 00 { }
      if s { while -1 { } }
      if s { while not false { } }
      log(2);
      let y = s;
      while 0 { y = 0; break; }
      log(y);
    }
    `
  expected = `
    LEAKS

    leak 1: s reaches log on line 13, as data
      11 | let y = s;  # s is read, stored in y
      13 | log(y);     # written to log

    Found 1 leak and no approved releases.
    `
  expect_report(source, 1, expected)
}

test "a call that never returns is like the endless loop in its place" with scenarios {
  source = `
    private input secret;
    public input mode;
    public output log;
    fn halt() { while true { } }
    fn main() {
      let i = 0;
      while true {
        log(i);
        if i == secret { halt(); }
        i = i + 1;
      }
    }
    `
  expected = `
    LEAKS

    leak 1: secret reaches log on line 8, through a decision
       9 | if i == secret { halt(); }  # secret is read, tested
       8 | log(i);                     # decides whether log is written

    Found 1 leak and no approved releases.
    `
  expect_report(source, 1, expected)
}

test "code after a call that never returns is dead" with scenarios {
  source = `
    private input secret;
    public input mode;
    public output log;
    fn halt() { while true { } }
    fn dump() { log(secret); }
    fn main() {
      let x = secret;
      if mode { halt(); dump(); } else { x = 0; }
      log(x);
    }
    `
  expected = `
    Never called from main, so not traced: dump.
    Found no leaks and no approved releases.
    `
  expect_report(source, 0, expected)
}

test "what decides whether a call returns decides what its callers do next" with scenarios {
  source = `
    private input secret;
    public input mode;
    public output log;
    fn halt() { while true { } }
    fn require(ok) { if not ok { halt(); } }
    fn validate(n) {
      require(n > 0);
    }
    fn main() {
      log("start");
      validate(secret);
      log("valid");
    }
    `
  expected = `
    SUMMARIES

    fn halt(), line 4
      never returns

    fn require(ok), line 5
      whether it returns <- ok (decision)

    fn validate(n), line 6
      whether it returns <- n (decision)

    fn main(), line 9
      whether it returns <- secret (decision)
      log <- being called (decision), secret (decision)

    LEAKS

    leak 1: secret reaches log on line 12, through a decision
      11 | validate(secret);                         # secret is read, passed to validate as n
       7 | require(n > 0);                           # passed to require as ok
       5 | fn require(ok) { if not ok { halt(); } }  # tested
       7 | require(n > 0);                           # decides whether require returns
      11 | validate(secret);                         # decides whether validate returns
      12 | log("valid");                             # decides whether log is written

    Found 1 leak and no approved releases.
    `
  expect_report(source, 1, expected, options: "--summaries")
}

test "whether a call returns is judged by its own arguments" with scenarios {
  source = `
    private input secret;
    public input mode;
    public output log;
    fn halt() { while true { } }
    fn require(ok) { if not ok { halt(); } }
    fn main() {
      require(mode > 0);
      log("mode is fine");
      require(secret > 0);
    }
    `
  expected = "Found no leaks and no approved releases."
  expect_report(source, 0, expected)
}

test "a mask doesn't clear whether it returns" with scenarios {
  source = `
    private input secret;
    public input mode;
    public output log;
    fn halt() { while true { } }
    mask fn last_digit(n) {
      if n < 0 { halt(); }
      return n % 10;
    }
    fn main() {
      let d = last_digit(secret);
      log("done");
    }
    `
  expected = `
    LEAKS

    leak 1: secret reaches log on line 11, through a decision
      10 | let d = last_digit(secret);  # secret is read, passed to last_digit as n
       6 | if n < 0 { halt(); }         # tested
      10 | let d = last_digit(secret);  # decides whether last_digit returns
      11 | log("done");                 # decides whether log is written

    APPROVED RELEASES

    release 1: last_digit on line 10 releases secret to no public output
      10 | let d = last_digit(secret);  # secret is read, passed to last_digit as n
       7 | return n % 10;               # returned
      10 | let d = last_digit(secret);  # comes back from last_digit, MASKED

    Found 1 leak and 1 approved release.
    `
  expect_report(source, 1, expected)
}

test "any other loop, and recursion, is taken to end" with scenarios {
  source = `
    private input secret;
    public output log;
    fn count_down(n) { while n > 0 { n = n - 1; } }
    fn recurse(n) { if n > 0 { recurse(n - 1); } }
    fn wait(n) { while true { if n { break; } } }
    fn main() {
      count_down(secret);
      recurse(secret);
      wait(secret);
      log("done");
    }
    `
  expected = "Found no leaks and no approved releases."
  expect_report(source, 0, expected)
}

test "a value that's masked again and again gets a release for each call" with scenarios {
  source = `
    private input s; public input p; public output log;
    var digest = 0; mask fn hash(x) { return x % 97; }
    fn h0() { digest = hash(digest + s); }
    fn h1() { digest = hash(digest + s); }
    fn handle() {
    if p == 0 { h0(); }
    if p == 1 { h1(); }
    }
    fn main() { while true { handle(); log(digest); } }
    `
  expected = `
    APPROVED RELEASES

    release 1: hash on line 3 releases s to log on line 9
       3 | fn h0() { digest = hash(digest + s); }               # s is read, passed to hash as x
       2 | var digest = 0; mask fn hash(x) { return x % 97; }   # returned
       3 | fn h0() { digest = hash(digest + s); }               # comes back from hash, MASKED, stored in digest
       6 | if p == 0 { h0(); }                                  # comes out of h0 in digest
       9 | fn main() { while true { handle(); log(digest); } }  # comes out of handle in digest, written to log

    release 2: hash on line 4 releases s to log on line 9
       4 | fn h1() { digest = hash(digest + s); }               # s is read, passed to hash as x
       2 | var digest = 0; mask fn hash(x) { return x % 97; }   # returned
       4 | fn h1() { digest = hash(digest + s); }               # comes back from hash, MASKED, stored in digest
       7 | if p == 1 { h1(); }                                  # comes out of h1 in digest
       9 | fn main() { while true { handle(); log(digest); } }  # comes out of handle in digest, written to log

    Found no leaks and 2 approved releases.
    `
  expect_report(source, 0, expected)
}

test "the summaries tell a mask's result from what it stores and decides" with scenarios {
  source = `
    public input p;
    public output log;
    var last = 0;
    mask fn ok(x) { last = x; return x > 0; }
    fn check(x) { if ok(x) { while true { } } }
    fn one() { return 1; }
    fn idle() { }
    fn main() { idle(); check(p); log(one()); }
    `
  expected = `
    SUMMARIES

    mask fn ok(x), line 4
      its result, before it's cleared <- x (data)
      last <- being called (decision), x (data)

    fn check(x), line 5
      whether it returns <- x (masked)
      last <- being called (decision), x (data)

    fn one(), line 6
      its result <- no input

    fn idle(), line 7
      has no result and no effect

    fn main(), line 8
      whether it returns <- p (masked)
      last <- being called (decision), p (data)
      log <- being called (decision), p (masked)

    Masks that release nothing private: ok on line 5.
    Found no leaks and no approved releases.
    `
  expect_report(source, 0, expected, options: "--summaries")
}

test "an allow that names the wrong kind of thing is a mistake" with scenarios {
  to_public = `
    private input pin;
    public output console;
    allow pin to console;
    fn main() { console(pin); }
    `
  through_plain = `
    private input pin;
    public output log;
    allow pin through shorten to log;
    fn shorten(n) { return n % 10; }
    fn main() { log(shorten(pin)); }
    `
  with_tool(() => {
    expect run_command("-", input: to_public)
      == refusal("-:3:14: `console` is a public output, so it can only be allowed through a mask")
    expect run_command("-", input: through_plain) == refusal("-:3:19: `shorten` isn't a mask")
  })
}

test "a restricted input leaks to a private output that it isn't allowed" with scenarios {
  source = `
    private input cvv, email;
    private output gateway, db;
    allow cvv to gateway;
    mask fn last_four(n) { return n % 10000; }
    fn main() {
      gateway(last_four(cvv));
      db(email);
      db(cvv);
      if cvv == 0 {
        db("no code");
      }
    }
    `
  expected = `
    LEAKS

    leak 1: cvv reaches db on line 8, as data
       8 | db(cvv);  # cvv is read, written to db

    leak 2: cvv reaches db on line 10, through a decision
       9 | if cvv == 0 {   # cvv is read, tested
      10 | db("no code");  # decides whether db is written

    APPROVED RELEASES

    release 1: last_four on line 6 releases cvv to no public output
       6 | gateway(last_four(cvv));                    # cvv is read, passed to last_four as n
       4 | mask fn last_four(n) { return n % 10000; }  # returned
       6 | gateway(last_four(cvv));                    # comes back from last_four, MASKED

    Found 2 leaks and 1 approved release.
    `
  expect_report(source, 1, expected)
}

test "a mask clears only the inputs that it's approved for" with scenarios {
  source = `
    private input card.number, card.cvv;
    public output receipt, analytics;
    private output gateway;
    allow card.number, card.cvv to gateway;
    allow card.number through last_four to receipt;
    mask fn last_four(n) { return n % 10000; }
    fn main() {
      gateway(card.number, card.cvv);
      receipt(last_four(card.number));
      analytics(last_four(card.cvv));
    }
    `
  expected = `
    LEAKS

    leak 1: card.cvv reaches analytics on line 10, as data
      10 | analytics(last_four(card.cvv));             # card.cvv is read, passed to last_four as n
       6 | mask fn last_four(n) { return n % 10000; }  # returned
      10 | analytics(last_four(card.cvv));             # comes back from last_four, NOT APPROVED, written to analytics

    APPROVED RELEASES

    release 1: last_four on line 9 releases card.number to receipt on line 9
       9 | receipt(last_four(card.number));            # card.number is read, passed to last_four as n
       6 | mask fn last_four(n) { return n % 10000; }  # returned
       9 | receipt(last_four(card.number));            # comes back from last_four, MASKED, written to receipt

    last_four on line 10 isn't approved to release card.cvv to analytics on line 10.
    Found 1 leak and 1 approved release.
    `
  expect_report(source, 1, expected)
}

test "one call of a mask can be approved for some of its writes and not for others" with scenarios {
  source = `
    private input number;
    public output log, receipt;
    private output db;
    allow number through last_four to receipt;
    allow number through last_four to db;
    mask fn last_four(n) { return n % 10000; }
    fn info(msg) { log(msg); }
    fn main() {
      let tail = last_four(number);
      info(tail);
      db(tail);
      receipt(tail);
    }
    `
  expected = `
    LEAKS

    leak 1: number reaches log on line 7, as data
       9 | let tail = last_four(number);               # number is read, passed to last_four as n
       6 | mask fn last_four(n) { return n % 10000; }  # returned
       9 | let tail = last_four(number);               # comes back from last_four, NOT APPROVED, stored in tail
      10 | info(tail);                                 # passed to info as msg
       7 | fn info(msg) { log(msg); }                  # written to log

    APPROVED RELEASES

    release 1: last_four on line 9 releases number to db on line 11, receipt on line 12
       9 | let tail = last_four(number);               # number is read, passed to last_four as n
       6 | mask fn last_four(n) { return n % 10000; }  # returned
       9 | let tail = last_four(number);               # comes back from last_four, MASKED, stored in tail
      11 | db(tail);                                   # written to db

    last_four on line 9 isn't approved to release number to log on line 7.
    Found 1 leak and 1 approved release.
    `
  expect_report(source, 1, expected)
}

test "a mask that isn't approved gets a remark, even if another prevents the leak" with scenarios {
  source = `
    private input email;
    public output stats;
    allow email through hash to stats;
    mask fn domain(e) { return e % 100; }
    mask fn hash(x) { return x * 31 % 997; }
    fn main() {
      let d = domain(email);
      stats(hash(d));
    }
    `
  expected = `
    APPROVED RELEASES

    release 1: hash on line 8 releases email to stats on line 8
       7 | let d = domain(email);                    # email is read, passed to domain as e
       4 | mask fn domain(e) { return e % 100; }     # returned
       7 | let d = domain(email);                    # comes back from domain, MASKED, stored in d
       8 | stats(hash(d));                           # passed to hash as x
       5 | mask fn hash(x) { return x * 31 % 997; }  # returned
       8 | stats(hash(d));                           # comes back from hash, MASKED, written to stats

    domain on line 7 isn't approved to release email to stats on line 8.
    Found no leaks and 1 approved release.
    `
  expect_report(source, 0, expected)
}

test "a mask that isn't approved passes a decision on as any function would" with scenarios {
  source = `
    private input age;
    public output stats;
    allow age through band to stats;
    mask fn band(a) { return a / 10; }
    mask fn adult(a) {
      let yes = false;
      if a >= 18 {
        yes = true;
      }
      return yes;
    }
    fn main() {
      stats(band(age), adult(age));
    }
    `
  expected = `
    LEAKS

    leak 1: age reaches stats on line 13, through a decision
      13 | stats(band(age), adult(age));  # age is read, passed to adult as a
       7 | if a >= 18 {                   # tested
       8 | yes = true;                    # decides whether yes is set
      10 | return yes;                    # returned
      13 | stats(band(age), adult(age));  # comes back from adult, NOT APPROVED, written to stats

    APPROVED RELEASES

    release 1: band on line 13 releases age to stats on line 13
      13 | stats(band(age), adult(age));       # age is read, passed to band as a
       4 | mask fn band(a) { return a / 10; }  # returned
      13 | stats(band(age), adult(age));       # comes back from band, MASKED, written to stats

    adult on line 13 isn't approved to release age to stats on line 13.
    Found 1 leak and 1 approved release.
    `
  expect_report(source, 1, expected)
}

test "restricted and other inputs each get their own chain to one write" with scenarios {
  source = `
    private input pin, name;
    public output log;
    private output db;
    allow pin to db;
    mask fn tail(n) { return n % 10; }
    fn info(x) { log(x); }
    fn main() {
      db(pin);
      let a = tail(pin);
      info(tail(a));
      info(name);
    }
    `
  expected = `
    LEAKS

    leak 1: pin reaches log on line 6, as data
       9 | let a = tail(pin);                  # pin is read, passed to tail as n
       5 | mask fn tail(n) { return n % 10; }  # returned
       9 | let a = tail(pin);                  # comes back from tail, NOT APPROVED, stored in a
      10 | info(tail(a));                      # goes through tail again, as above, NOT APPROVED, passed to info as x
       6 | fn info(x) { log(x); }              # written to log

    leak 2: name reaches log on line 6, as data
      11 | info(name);             # name is read, passed to info as x
       6 | fn info(x) { log(x); }  # written to log

    tail on line 9 isn't approved to release pin to log on line 6.
    tail on line 10 isn't approved to release pin to log on line 6.
    Found 2 leaks and no approved releases.
    `
  expect_report(source, 1, expected)
}

test "a mask can be approved for every output, and an unused allow gets a remark" with scenarios {
  source = `
    private input pin;
    public input to;
    public output log;
    private output db;
    allow pin through pin_ok;
    allow pin through hash to log;
    mask fn pin_ok(p) { return p == 1234; }
    mask fn hash(x) { return x * 31 % 997; }
    fn allow(through) { db(through); }
    fn main() {
      if pin_ok(pin) {
        allow(to);
        log("welcome");
      }
    }
    `
  expected = `
    APPROVED RELEASES

    release 1: pin_ok on line 11 releases pin to db on line 9, log on line 13
      11 | if pin_ok(pin) {                         # pin is read, passed to pin_ok as p
       7 | mask fn pin_ok(p) { return p == 1234; }  # returned
      11 | if pin_ok(pin) {                         # comes back from pin_ok, MASKED, tested
      12 | allow(to);                               # decides whether allow is called
       9 | fn allow(through) { db(through); }       # decides whether db is written

    Never used: the allow on line 6.
    Never called from main, so not traced: hash.
    Found no leaks and 1 approved release.
    `
  expect_report(source, 0, expected)
}

test "a branch that's switched off isn't traced, and gets a remark" with scenarios {
  source = `
    private input card.number;
    public output log;
    var debug = false;
    fn main() {
      if debug { log(card.number); }
      log("paid");
    }
    `
  expected = `
    Switched off, so not traced: debug on line 5.
    Found no leaks and no approved releases.
    `
  expect_report(source, 0, expected)
}

test "an `else` that's left alone always runs" with scenarios {
  source = `
    private input card.number, user.email;
    public output log;
    var debug = false;
    var verbose = false;
    fn main() {
      let shown = card.number;
      if ((debug)) {
        log(shown);
      } else if verbose {
        log(user.email);
      } else {
        shown = 0;
      }
      log(shown);
      log(user.email);
    }
    `
  expected = `
    LEAKS

    leak 1: user.email reaches log on line 15, as data
      15 | log(user.email);  # user.email is read, written to log

    Switched off, so not traced: debug on line 7, verbose on line 9.
    Found 1 leak and no approved releases.
    `
  expect_report(source, 1, expected)
}

test "no other condition is switched off" with scenarios {
  source = `
    private input s;
    public input ready;
    public output log;
    var debug = false;
    var level = 0;
    fn main() {
      let quiet = false;
      if not debug { log(s); }
      if debug == false { log(s); }
      if debug and ready { log(s); }
      if false { log(s); }
      while debug { log(s); }
      if quiet { log(s); }
      if level { log(s); }
    }
    `
  expected = `
    LEAKS

    leak 1: s reaches log on line 8, as data
       8 | if not debug { log(s); }  # s is read, written to log

    leak 2: s reaches log on line 9, as data
       9 | if debug == false { log(s); }  # s is read, written to log

    leak 3: s reaches log on line 10, as data
      10 | if debug and ready { log(s); }  # s is read, written to log

    leak 4: s reaches log on line 11, as data
      11 | if false { log(s); }  # s is read, written to log

    leak 5: s reaches log on line 12, as data
      12 | while debug { log(s); }  # s is read, written to log

    leak 6: s reaches log on line 13, as data
      13 | if quiet { log(s); }  # s is read, written to log

    leak 7: s reaches log on line 14, as data
      14 | if level { log(s); }  # s is read, written to log

    Found 7 leaks and no approved releases.
    `
  expect_report(source, 1, expected)
}

test "a call in a switched-off branch doesn't count, and uses no allow" with scenarios {
  source = `
    private input card.number;
    public output log, receipt;
    allow card.number through last_four to receipt;
    allow card.number through last_four to log;
    var debug = false;
    mask fn last_four(n) { return n % 10000; }
    fn dump(x) {
      if debug { log("dump"); }
      log(x);
    }
    fn main() {
      receipt(last_four(card.number));
      if debug {
        dump(last_four(card.number));
      }
    }
    `
  expected = `
    APPROVED RELEASES

    release 1: last_four on line 12 releases card.number to receipt on line 12
      12 | receipt(last_four(card.number));            # card.number is read, passed to last_four as n
       6 | mask fn last_four(n) { return n % 10000; }  # returned
      12 | receipt(last_four(card.number));            # comes back from last_four, MASKED, written to receipt

    Never used: the allow on line 4.
    Never called from main, so not traced: dump.
    Switched off, so not traced: debug on line 8, debug on line 13.
    Found no leaks and 1 approved release.
    `
  expect_report(source, 0, expected)
}

test "a report with every kind of remark has them in order" with scenarios {
  source = `
    private input s;
    public output log;
    private output db;
    allow s through hash to log;
    allow s to db;
    var debug = false;
    mask fn hash(x) { return x % 97; }
    mask fn tail(x) { return x % 10; }
    fn spare() { }
    fn main() {
      if debug { spare(); }
      log(tail(1));
      log(hash(tail(s)));
    }
    `
  expected = `
    APPROVED RELEASES

    release 1: hash on line 13 releases s to log on line 13
      13 | log(hash(tail(s)));                 # s is read, passed to tail as x
       8 | mask fn tail(x) { return x % 10; }  # returned
      13 | log(hash(tail(s)));                 # comes back from tail, MASKED, passed to hash as x
       7 | mask fn hash(x) { return x % 97; }  # returned
      13 | log(hash(tail(s)));                 # comes back from hash, MASKED, written to log

    tail on line 13 isn't approved to release s to log on line 13.
    Never used: the allow on line 5.
    Masks that release nothing private: tail on line 12.
    Never called from main, so not traced: spare.
    Switched off, so not traced: debug on line 11.
    Found no leaks and 1 approved release.
    `
  expect_report(source, 0, expected)
}

test "a `break` in a switched-off branch leaves no loop" with scenarios {
  source = `
    private input s;
    public output log;
    var debug = false;
    fn main() {
      if s > 0 {
        while true {
          if debug { break; }
        }
      }
      log("done");
    }
    `
  expected = `
    LEAKS

    leak 1: s reaches log on line 10, through a decision
       5 | if s > 0 {    # s is read, tested
      10 | log("done");  # decides whether log is written

    Switched off, so not traced: debug on line 7.
    Found 1 leak and no approved releases.
    `
  expect_report(source, 1, expected)
}

test "the summaries leave out a switched-off branch" with scenarios {
  source = `
    private input s;
    public output log, stats;
    var debug = false;
    fn trace(x) {
      if debug { log(x); }
      stats(1);
      return x;
    }
    fn main() {
      trace(s);
    }
    `
  expected = `
    SUMMARIES

    fn trace(x), line 4
      its result <- x (data)
      stats <- being called (decision)

    fn main(), line 9
      stats <- being called (decision)

    Switched off, so not traced: debug on line 5.
    Found no leaks and no approved releases.
    `
  expect_report(source, 0, expected, options: "--summaries")
}

test "a switched-off branch is still checked for names" with scenarios {
  source = `
    private input s;
    public output log;
    var debug = false;
    fn main() {
      if debug { log(missing_name); }
    }
    `
  with_tool(() => {
    expect run_command("-", input: source) == refusal("-:5:18: `missing_name` isn't declared")
  })
}

test "a switch that the program turns on hides no leak" with scenarios {
  source = `
    private input s;
    public output log;
    var debug = false;
    var verbose = false;
    var tracing = false;
    fn main() {
      debug = true;
      verbose = s > 0;
      tracing = false;
      if debug { log(s); }
      if verbose { log(1); }
      if tracing { log(s); }
    }
    `
  expected = `
    LEAKS

    leak 1: s reaches log on line 10, as data
      10 | if debug { log(s); }  # s is read, written to log

    leak 2: s reaches log on line 11, through a decision
       8 | verbose = s > 0;        # s is read, stored in verbose
      11 | if verbose { log(1); }  # tested, decides whether log is written

    Switched off, so not traced: tracing on line 12.
    Found 2 leaks and no approved releases.
    `
  expect_report(source, 1, expected)
}

test "one switch can turn on another, but not itself, nor after endless recursion" with scenarios {
  source = `
    private input s;
    public input p;
    public output log;
    var on = false;
    var chained = false;
    var itself = false;
    var late = false;
    fn spin() { spin(); }
    fn main() {
      if p { on = true; }
      if on { chained = true; }
      if itself { itself = true; }
      if p { spin(); late = true; }
      if chained { log(s); }
      if itself { log(s); }
      if late { log(s); }
    }
    `
  expected = `
    LEAKS

    leak 1: s reaches log on line 14, as data
      14 | if chained { log(s); }  # s is read, written to log

    Switched off, so not traced: itself on line 12, itself on line 15, late on line 16.
    Found 1 leak and no approved releases.
    `
  expect_report(source, 1, expected)
}

test "a switch in more brackets than an expression may have is a mistake" with scenarios {
  source = """
    private input s;
    public output log;
    var debug = false;
    fn main() \{
    if {"(".repeat(1502)}debug{")".repeat(1502)} \{ }
    log(s);
    }
    """
  with_tool(() => {
    expect run_command("-", input: source) == refusal("-:5:1004: this is nested over 1000 deep")
  })
}

fn numbered(count: Int, separator: Str, item: fn(Int) -> Text) -> Text {
  List.filled_by(count, index => item(index)).join(separator)
}

test "many counters that no private input touches change nothing" with scenarios {
  set_time_limit(120s)
  source = """
    private input s; public input p; public output log;
    {numbered(200, "\n", n => "var g{n} = 0;")}
    fn check() \{ if {numbered(200, " + ", n => "g{n}")} > 100 \{
    {numbered(200, "\n", n => "g{n} = 0;")}
    } }
    {numbered(200, "\n", n => "fn h{n}() \{ g{n} = g{n} + 1; check(); }")}
    fn main() \{ while true \{
    {numbered(200, "\n", n => "if p == {n} \{ h{n}(); }")}
    log(s); } }
    """
  expected = `
    LEAKS

    leak 1: s reaches log on line 805, as data
      805 | log(s); } }  # s is read, written to log

    Found 1 leak and no approved releases.
    `
  expect_report(source, 1, expected)
}
