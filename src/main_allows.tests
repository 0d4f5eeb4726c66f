// What the command says about allows, and the inputs that they restrict.
import server/scenarios { run_command }
import ./main { expect_report, refusal, with_tool }

test "an allow that names the wrong kind of thing is a mistake" with scenarios {
  to_public = `
    private input pin;
    public output console;
    allow pin to console;
    fn main() { console(pin); }
    `
  through_plain = `
    private input pin;
    public output log;
    allow pin through shorten to log;
    fn shorten(n) { return n % 10; }
    fn main() { log(shorten(pin)); }
    `
  with_tool(() => {
    expect run_command("-", input: to_public)
      == refusal("-:3:14: `console` is a public output, so it can only be allowed through a mask")
    expect run_command("-", input: through_plain) == refusal("-:3:19: `shorten` isn't a mask")
  })
}

test "a restricted input leaks to a private output that it isn't allowed" with scenarios {
  source = `
    private input cvv, email;
    private output gateway, db;
    allow cvv to gateway;
    mask fn last_four(n) { return n % 10000; }
    fn main() {
      gateway(last_four(cvv));
      db(email);
      db(cvv);
      if cvv == 0 {
        db("no code");
      }
    }
    `
  expected = `
    LEAKS

    leak 1: cvv reaches db on line 8, as data
       8 | db(cvv);  # cvv is read, written to db

    leak 2: cvv reaches db on line 10, through a decision
       9 | if cvv == 0 {   # cvv is read, tested
      10 | db("no code");  # decides whether db is written

    APPROVED RELEASES

    release 1: last_four on line 6 releases cvv to no public output
       6 | gateway(last_four(cvv));                    # cvv is read, passed to last_four as n
       4 | mask fn last_four(n) { return n % 10000; }  # returned
       6 | gateway(last_four(cvv));                    # comes back from last_four, MASKED

    Found 2 leaks and 1 approved release.
    `
  expect_report(source, 1, expected)
}

test "a mask clears only the inputs that it's approved for" with scenarios {
  source = `
    private input card.number, card.cvv;
    public output receipt, analytics;
    private output gateway;
    allow card.number, card.cvv to gateway;
    allow card.number through last_four to receipt;
    mask fn last_four(n) { return n % 10000; }
    fn main() {
      gateway(card.number, card.cvv);
      receipt(last_four(card.number));
      analytics(last_four(card.cvv));
    }
    `
  expected = `
    LEAKS

    leak 1: card.cvv reaches analytics on line 10, as data
      10 | analytics(last_four(card.cvv));             # card.cvv is read, passed to last_four as n
       6 | mask fn last_four(n) { return n % 10000; }  # returned
      10 | analytics(last_four(card.cvv));             # comes back from last_four, NOT APPROVED, written to analytics

    APPROVED RELEASES

    release 1: last_four on line 9 releases card.number to receipt on line 9
       9 | receipt(last_four(card.number));            # card.number is read, passed to last_four as n
       6 | mask fn last_four(n) { return n % 10000; }  # returned
       9 | receipt(last_four(card.number));            # comes back from last_four, MASKED, written to receipt

    last_four on line 10 isn't approved to release card.cvv to analytics on line 10.
    Found 1 leak and 1 approved release.
    `
  expect_report(source, 1, expected)
}

test "one call of a mask can be approved for some of its writes and not for others" with scenarios {
  source = `
    private input number;
    public output log, receipt;
    private output db;
    allow number through last_four to receipt;
    allow number through last_four to db;
    mask fn last_four(n) { return n % 10000; }
    fn info(msg) { log(msg); }
    fn main() {
      let tail = last_four(number);
      info(tail);
      db(tail);
      receipt(tail);
    }
    `
  expected = `
    LEAKS

    leak 1: number reaches log on line 7, as data
       9 | let tail = last_four(number);               # number is read, passed to last_four as n
       6 | mask fn last_four(n) { return n % 10000; }  # returned
       9 | let tail = last_four(number);               # comes back from last_four, NOT APPROVED, stored in tail
      10 | info(tail);                                 # passed to info as msg
       7 | fn info(msg) { log(msg); }                  # written to log

    APPROVED RELEASES

    release 1: last_four on line 9 releases number to db on line 11, receipt on line 12
       9 | let tail = last_four(number);               # number is read, passed to last_four as n
       6 | mask fn last_four(n) { return n % 10000; }  # returned
       9 | let tail = last_four(number);               # comes back from last_four, MASKED, stored in tail
      11 | db(tail);                                   # written to db

    last_four on line 9 isn't approved to release number to log on line 7.
    Found 1 leak and 1 approved release.
    `
  expect_report(source, 1, expected)
}

test "a mask that isn't approved gets a remark, even if another prevents the leak" with scenarios {
  source = `
    private input email;
    public output stats;
    allow email through hash to stats;
    mask fn domain(e) { return e % 100; }
    mask fn hash(x) { return x * 31 % 997; }
    fn main() {
      let d = domain(email);
      stats(hash(d));
    }
    `
  expected = `
    APPROVED RELEASES

    release 1: hash on line 8 releases email to stats on line 8
       7 | let d = domain(email);                    # email is read, passed to domain as e
       4 | mask fn domain(e) { return e % 100; }     # returned
       7 | let d = domain(email);                    # comes back from domain, MASKED, stored in d
       8 | stats(hash(d));                           # passed to hash as x
       5 | mask fn hash(x) { return x * 31 % 997; }  # returned
       8 | stats(hash(d));                           # comes back from hash, MASKED, written to stats

    domain on line 7 isn't approved to release email to stats on line 8.
    Found no leaks and 1 approved release.
    `
  expect_report(source, 0, expected)
}

test "a mask that isn't approved passes a decision on as any function would" with scenarios {
  source = `
    private input age;
    public output stats;
    allow age through band to stats;
    mask fn band(a) { return a / 10; }
    mask fn adult(a) {
      let yes = false;
      if a >= 18 {
        yes = true;
      }
      return yes;
    }
    fn main() {
      stats(band(age), adult(age));
    }
    `
  expected = `
    LEAKS

    leak 1: age reaches stats on line 13, through a decision
      13 | stats(band(age), adult(age));  # age is read, passed to adult as a
       7 | if a >= 18 {                   # tested
       8 | yes = true;                    # decides whether yes is set
      10 | return yes;                    # returned
      13 | stats(band(age), adult(age));  # comes back from adult, NOT APPROVED, written to stats

    APPROVED RELEASES

    release 1: band on line 13 releases age to stats on line 13
      13 | stats(band(age), adult(age));       # age is read, passed to band as a
       4 | mask fn band(a) { return a / 10; }  # returned
      13 | stats(band(age), adult(age));       # comes back from band, MASKED, written to stats

    adult on line 13 isn't approved to release age to stats on line 13.
    Found 1 leak and 1 approved release.
    `
  expect_report(source, 1, expected)
}

test "restricted and other inputs each get their own chain to one write" with scenarios {
  source = `
    private input pin, name;
    public output log;
    private output db;
    allow pin to db;
    mask fn tail(n) { return n % 10; }
    fn info(x) { log(x); }
    fn main() {
      db(pin);
      let a = tail(pin);
      info(tail(a));
      info(name);
    }
    `
  expected = `
    LEAKS

    leak 1: pin reaches log on line 6, as data
       9 | let a = tail(pin);                  # pin is read, passed to tail as n
       5 | mask fn tail(n) { return n % 10; }  # returned
       9 | let a = tail(pin);                  # comes back from tail, NOT APPROVED, stored in a
      10 | info(tail(a));                      # goes through tail again, as above, NOT APPROVED, passed to info as x
       6 | fn info(x) { log(x); }              # written to log

    leak 2: name reaches log on line 6, as data
      11 | info(name);             # name is read, passed to info as x
       6 | fn info(x) { log(x); }  # written to log

    tail on line 9 isn't approved to release pin to log on line 6.
    tail on line 10 isn't approved to release pin to log on line 6.
    Found 2 leaks and no approved releases.
    `
  expect_report(source, 1, expected)
}

test "a mask can be approved for every output, and an unused allow gets a remark" with scenarios {
  source = `
    private input pin;
    public input to;
    public output log;
    private output db;
    allow pin through pin_ok;
    allow pin through hash to log;
    mask fn pin_ok(p) { return p == 1234; }
    mask fn hash(x) { return x * 31 % 997; }
    fn allow(through) { db(through); }
    fn main() {
      if pin_ok(pin) {
        allow(to);
        log("welcome");
      }
    }
    `
  expected = `
    APPROVED RELEASES

    release 1: pin_ok on line 11 releases pin to db on line 9, log on line 13
      11 | if pin_ok(pin) {                         # pin is read, passed to pin_ok as p
       7 | mask fn pin_ok(p) { return p == 1234; }  # returned
      11 | if pin_ok(pin) {                         # comes back from pin_ok, MASKED, tested
      12 | allow(to);                               # decides whether allow is called
       9 | fn allow(through) { db(through); }       # decides whether db is written

    Never used: the allow on line 6.
    Never called from main, so not traced: hash.
    Found no leaks and 1 approved release.
    `
  expect_report(source, 0, expected)
}
