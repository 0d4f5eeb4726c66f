// What the command says about endless loops, and about calls that may not return.
import server/scenarios
import ./main { expect_report }

test "brackets around the `true` of a loop make no difference" with scenarios {
  source = `
    private input secret;
    public output log;
    fn main() {
      let x = secret;
      while (true) { x = 0; break; }
      log(x);
      if secret { while ((true)) { } }
      log(1);
    }
    `
  expected = `
    LEAKS

    leak 1: secret reaches log on line 8, through a decision
       7 | if secret { while ((true)) { } }  # secret is read, tested
       8 | log(1);                           # decides whether log is written

    Found 1 leak and no approved releases.
    `
  expect_report(source, 1, expected)
}

test "the number of an endless loop may be in more brackets than an expression may" with scenarios {
  source = """
    private input s;
    public output log;
    var debug = false;
    fn main() \{
    while {"(".repeat(1502)}1{")".repeat(1502)} \{ }
    log(s);
    }
    """
  expect_report(source, 0, "Found no leaks and no approved releases.")
}

test "`while 1` is an endless loop, as `while true` is" with scenarios {
  source = `
    private input s;
    public output log;
    fn halt() { while 1 { } }
    fn main() {
      if s { halt(); }
      log(1);
    }
    `
  expected = `
    SUMMARIES

    fn halt(), line 3
      never returns

    fn main(), line 4
      whether it returns <- s (decision)
      log <- being called (decision), s (decision)

    LEAKS

    leak 1: s reaches log on line 6, through a decision
      5 | if s { halt(); }  # s is read, tested
      6 | log(1);           # decides whether log is written

    Found 1 leak and no approved releases.
    `
  expect_report(source, 1, expected, options: "--summaries")
}

test "only a whole number other than zero counts as the `true` of a loop" with scenarios {
  source = `
    private input s;
    public output log;
    fn main() {
      let x = s;
      while ((10)) { x = 0; break; }
      log(x);
      while 00 { }
      if s { while -1 { } }
      if s { while not false { } }
      log(2);
      let y = s;
      while 0 { y = 0; break; }
      log(y);
    }
    `
  expected = `
    LEAKS

    leak 1: s reaches log on line 13, as data
      11 | let y = s;  # s is read, stored in y
      13 | log(y);     # written to log

    Found 1 leak and no approved releases.
    `
  expect_report(source, 1, expected)
}

test "a call that never returns is like the endless loop in its place" with scenarios {
  source = `
    private input secret;
    public input mode;
    public output log;
    fn halt() { while true { } }
    fn main() {
      let i = 0;
      while true {
        log(i);
        if i == secret { halt(); }
        i = i + 1;
      }
    }
    `
  expected = `
    LEAKS

    leak 1: secret reaches log on line 8, through a decision
       9 | if i == secret { halt(); }  # secret is read, tested
       8 | log(i);                     # decides whether log is written

    Found 1 leak and no approved releases.
    `
  expect_report(source, 1, expected)
}

test "code after a call that never returns is dead" with scenarios {
  source = `
    private input secret;
    public input mode;
    public output log;
    fn halt() { while true { } }
    fn dump() { log(secret); }
    fn main() {
      let x = secret;
      if mode { halt(); dump(); } else { x = 0; }
      log(x);
    }
    `
  expected = `
    Never called from main, so not traced: dump.
    Found no leaks and no approved releases.
    `
  expect_report(source, 0, expected)
}

test "what decides whether a call returns decides what its callers do next" with scenarios {
  source = `
    private input secret;
    public input mode;
    public output log;
    fn halt() { while true { } }
    fn require(ok) { if not ok { halt(); } }
    fn validate(n) {
      require(n > 0);
    }
    fn main() {
      log("start");
      validate(secret);
      log("valid");
    }
    `
  expected = `
    SUMMARIES

    fn halt(), line 4
      never returns

    fn require(ok), line 5
      whether it returns <- ok (decision)

    fn validate(n), line 6
      whether it returns <- n (decision)

    fn main(), line 9
      whether it returns <- secret (decision)
      log <- being called (decision), secret (decision)

    LEAKS

    leak 1: secret reaches log on line 12, through a decision
      11 | validate(secret);                         # secret is read, passed to validate as n
       7 | require(n > 0);                           # passed to require as ok
       5 | fn require(ok) { if not ok { halt(); } }  # tested
       7 | require(n > 0);                           # decides whether require returns
      11 | validate(secret);                         # decides whether validate returns
      12 | log("valid");                             # decides whether log is written

    Found 1 leak and no approved releases.
    `
  expect_report(source, 1, expected, options: "--summaries")
}

test "whether a call returns is judged by its own arguments" with scenarios {
  source = `
    private input secret;
    public input mode;
    public output log;
    fn halt() { while true { } }
    fn require(ok) { if not ok { halt(); } }
    fn main() {
      require(mode > 0);
      log("mode is fine");
      require(secret > 0);
    }
    `
  expected = "Found no leaks and no approved releases."
  expect_report(source, 0, expected)
}

test "a loop that isn't endless is taken to end, and so is recursion" with scenarios {
  source = `
    private input secret;
    public output log;
    fn count_down(n) { while n > 0 { n = n - 1; } }
    fn recurse(n) { if n > 0 { recurse(n - 1); } }
    fn wait(n) { while true { if n { break; } } }
    fn main() {
      count_down(secret);
      recurse(secret);
      wait(secret);
      log("done");
    }
    `
  expected = "Found no leaks and no approved releases."
  expect_report(source, 0, expected)
}
