// What the command says about masks, in programs that have no allows.
import server/scenarios
import ./main { expect_report }

test "a mask doesn't clear whether it returns" with scenarios {
  source = `
    private input secret;
    public input mode;
    public output log;
    fn halt() { while true { } }
    mask fn last_digit(n) {
      if n < 0 { halt(); }
      return n % 10;
    }
    fn main() {
      let d = last_digit(secret);
      log("done");
    }
    `
  expected = `
    LEAKS

    leak 1: secret reaches log on line 11, through a decision
      10 | let d = last_digit(secret);  # secret is read, passed to last_digit as n
       6 | if n < 0 { halt(); }         # tested
      10 | let d = last_digit(secret);  # decides whether last_digit returns
      11 | log("done");                 # decides whether log is written

    APPROVED RELEASES

    release 1: last_digit on line 10 releases secret to no public output
      10 | let d = last_digit(secret);  # secret is read, passed to last_digit as n
       7 | return n % 10;               # returned
      10 | let d = last_digit(secret);  # comes back from last_digit, MASKED

    Found 1 leak and 1 approved release.
    `
  expect_report(source, 1, expected)
}

test "a value that's masked again and again gets a release for each call" with scenarios {
  source = `
    private input s; public input p; public output log;
    var digest = 0; mask fn hash(x) { return x % 97; }
    fn h0() { digest = hash(digest + s); }
    fn h1() { digest = hash(digest + s); }
    fn handle() {
    if p == 0 { h0(); }
    if p == 1 { h1(); }
    }
    fn main() { while true { handle(); log(digest); } }
    `
  expected = `
    APPROVED RELEASES

    release 1: hash on line 3 releases s to log on line 9
       3 | fn h0() { digest = hash(digest + s); }               # s is read, passed to hash as x
       2 | var digest = 0; mask fn hash(x) { return x % 97; }   # returned
       3 | fn h0() { digest = hash(digest + s); }               # comes back from hash, MASKED, stored in digest
       6 | if p == 0 { h0(); }                                  # comes out of h0 in digest
       9 | fn main() { while true { handle(); log(digest); } }  # comes out of handle in digest, written to log

    release 2: hash on line 4 releases s to log on line 9
       4 | fn h1() { digest = hash(digest + s); }               # s is read, passed to hash as x
       2 | var digest = 0; mask fn hash(x) { return x % 97; }   # returned
       4 | fn h1() { digest = hash(digest + s); }               # comes back from hash, MASKED, stored in digest
       7 | if p == 1 { h1(); }                                  # comes out of h1 in digest
       9 | fn main() { while true { handle(); log(digest); } }  # comes out of handle in digest, written to log

    Found no leaks and 2 approved releases.
    `
  expect_report(source, 0, expected)
}

test "the summaries tell a mask's result from what it stores and decides" with scenarios {
  source = `
    public input p;
    public output log;
    var last = 0;
    mask fn ok(x) { last = x; return x > 0; }
    fn check(x) { if ok(x) { while true { } } }
    fn one() { return 1; }
    fn idle() { }
    fn main() { idle(); check(p); log(one()); }
    `
  expected = `
    SUMMARIES

    mask fn ok(x), line 4
      its result, before it's cleared <- x (data)
      last <- being called (decision), x (data)

    fn check(x), line 5
      whether it returns <- x (masked)
      last <- being called (decision), x (data)

    fn one(), line 6
      its result <- no input

    fn idle(), line 7
      has no result and no effect

    fn main(), line 8
      whether it returns <- p (masked)
      last <- being called (decision), p (data)
      log <- being called (decision), p (masked)

    Masks that release nothing private: ok on line 5.
    Found no leaks and no approved releases.
    `
  expect_report(source, 0, expected, options: "--summaries")
}
