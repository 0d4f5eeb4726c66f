// What the command says about switches, and the branches that they switch off.
import server/scenarios { run_command }
import ./main { expect_report, refusal, with_tool }

test "a branch that's switched off isn't traced, and gets a remark" with scenarios {
  source = `
    private input card.number;
    public output log;
    var debug = false;
    fn main() {
      if debug { log(card.number); }
      log("paid");
    }
    `
  expected = `
    Switched off, so not traced: debug on line 5.
    Found no leaks and no approved releases.
    `
  expect_report(source, 0, expected)
}

test "an `else` that's left alone always runs" with scenarios {
  source = `
    private input card.number, user.email;
    public output log;
    var debug = false;
    var verbose = false;
    fn main() {
      let shown = card.number;
      if ((debug)) {
        log(shown);
      } else if verbose {
        log(user.email);
      } else {
        shown = 0;
      }
      log(shown);
      log(user.email);
    }
    `
  expected = `
    LEAKS

    leak 1: user.email reaches log on line 15, as data
      15 | log(user.email);  # user.email is read, written to log

    Switched off, so not traced: debug on line 7, verbose on line 9.
    Found 1 leak and no approved releases.
    `
  expect_report(source, 1, expected)
}

test "a condition that isn't a lone switch is never switched off" with scenarios {
  source = `
    private input s;
    public input ready;
    public output log;
    var debug = false;
    var level = 0;
    fn main() {
      let quiet = false;
      if not debug { log(s); }
      if debug == false { log(s); }
      if debug and ready { log(s); }
      if false { log(s); }
      while debug { log(s); }
      if quiet { log(s); }
      if level { log(s); }
    }
    `
  expected = `
    LEAKS

    leak 1: s reaches log on line 8, as data
       8 | if not debug { log(s); }  # s is read, written to log

    leak 2: s reaches log on line 9, as data
       9 | if debug == false { log(s); }  # s is read, written to log

    leak 3: s reaches log on line 10, as data
      10 | if debug and ready { log(s); }  # s is read, written to log

    leak 4: s reaches log on line 11, as data
      11 | if false { log(s); }  # s is read, written to log

    leak 5: s reaches log on line 12, as data
      12 | while debug { log(s); }  # s is read, written to log

    leak 6: s reaches log on line 13, as data
      13 | if quiet { log(s); }  # s is read, written to log

    leak 7: s reaches log on line 14, as data
      14 | if level { log(s); }  # s is read, written to log

    Found 7 leaks and no approved releases.
    `
  expect_report(source, 1, expected)
}

test "a call in a switched-off branch doesn't count, and uses no allow" with scenarios {
  source = `
    private input card.number;
    public output log, receipt;
    allow card.number through last_four to receipt;
    allow card.number through last_four to log;
    var debug = false;
    mask fn last_four(n) { return n % 10000; }
    fn dump(x) {
      if debug { log("dump"); }
      log(x);
    }
    fn main() {
      receipt(last_four(card.number));
      if debug {
        dump(last_four(card.number));
      }
    }
    `
  expected = `
    APPROVED RELEASES

    release 1: last_four on line 12 releases card.number to receipt on line 12
      12 | receipt(last_four(card.number));            # card.number is read, passed to last_four as n
       6 | mask fn last_four(n) { return n % 10000; }  # returned
      12 | receipt(last_four(card.number));            # comes back from last_four, MASKED, written to receipt

    Never used: the allow on line 4.
    Never called from main, so not traced: dump.
    Switched off, so not traced: debug on line 8, debug on line 13.
    Found no leaks and 1 approved release.
    `
  expect_report(source, 0, expected)
}

test "a `break` in a switched-off branch leaves no loop" with scenarios {
  source = `
    private input s;
    public output log;
    var debug = false;
    fn main() {
      if s > 0 {
        while true {
          if debug { break; }
        }
      }
      log("done");
    }
    `
  expected = `
    LEAKS

    leak 1: s reaches log on line 10, through a decision
       5 | if s > 0 {    # s is read, tested
      10 | log("done");  # decides whether log is written

    Switched off, so not traced: debug on line 7.
    Found 1 leak and no approved releases.
    `
  expect_report(source, 1, expected)
}

test "the summaries leave out a switched-off branch" with scenarios {
  source = `
    private input s;
    public output log, stats;
    var debug = false;
    fn trace(x) {
      if debug { log(x); }
      stats(1);
      return x;
    }
    fn main() {
      trace(s);
    }
    `
  expected = `
    SUMMARIES

    fn trace(x), line 4
      its result <- x (data)
      stats <- being called (decision)

    fn main(), line 9
      stats <- being called (decision)

    Switched off, so not traced: debug on line 5.
    Found no leaks and no approved releases.
    `
  expect_report(source, 0, expected, options: "--summaries")
}

test "a switched-off branch is still checked for names" with scenarios {
  source = `
    private input s;
    public output log;
    var debug = false;
    fn main() {
      if debug { log(missing_name); }
    }
    `
  with_tool(() => {
    expect run_command("-", input: source) == refusal("-:5:18: `missing_name` isn't declared")
  })
}

test "a switch that the program turns on hides no leak" with scenarios {
  source = `
    private input s;
    public output log;
    var debug = false;
    var verbose = false;
    var tracing = false;
    fn main() {
      debug = true;
      verbose = s > 0;
      tracing = false;
      if debug { log(s); }
      if verbose { log(1); }
      if tracing { log(s); }
    }
    `
  expected = `
    LEAKS

    leak 1: s reaches log on line 10, as data
      10 | if debug { log(s); }  # s is read, written to log

    leak 2: s reaches log on line 11, through a decision
       8 | verbose = s > 0;        # s is read, stored in verbose
      11 | if verbose { log(1); }  # tested, decides whether log is written

    Switched off, so not traced: tracing on line 12.
    Found 2 leaks and no approved releases.
    `
  expect_report(source, 1, expected)
}

test "one switch can turn on another, but not itself, nor after endless recursion" with scenarios {
  source = `
    private input s;
    public input p;
    public output log;
    var on = false;
    var chained = false;
    var itself = false;
    var late = false;
    fn spin() { spin(); }
    fn main() {
      if p { on = true; }
      if on { chained = true; }
      if itself { itself = true; }
      if p { spin(); late = true; }
      if chained { log(s); }
      if itself { log(s); }
      if late { log(s); }
    }
    `
  expected = `
    LEAKS

    leak 1: s reaches log on line 14, as data
      14 | if chained { log(s); }  # s is read, written to log

    Switched off, so not traced: itself on line 12, itself on line 15, late on line 16.
    Found 1 leak and no approved releases.
    `
  expect_report(source, 1, expected)
}

test "a switch in more brackets than an expression may have is a mistake" with scenarios {
  source = """
    private input s;
    public output log;
    var debug = false;
    fn main() \{
    if {"(".repeat(1502)}debug{")".repeat(1502)} \{ }
    log(s);
    }
    """
  with_tool(() => {
    expect run_command("-", input: source) == refusal("-:5:1004: this is nested over 1000 deep")
  })
}
