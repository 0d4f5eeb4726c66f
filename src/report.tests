fn report_of(source: Str) -> Text {
  checked = analysis.analyze(source)
  var lines = List<Text>()
  write(checked, tracing.find(checked), source, line => lines.push(line))
  lines.join("\n")
}

test "each leak is a chain of source lines" {
  source = `
    private input ssn, age;
    public output log;
    fn info(text) {
      log(text);
    }
    fn main() {
      let id = ssn;
      info(id);
      info(id + 1);
      if age < 18 {
        log("minor");
      }
    }
    fn debug() { log(ssn); }
    `
  expected = `
    LEAKS

    leak 1: ssn reaches log on line 4, as data
       7 | let id = ssn;  # ssn is read, stored in id
       8 | info(id);      # passed to info as text
       4 | log(text);     # written to log
      It also gets there through the call on line 9.

    leak 2: age reaches log on line 11, through a decision
      10 | if age < 18 {  # age is read, tested
      11 | log("minor");  # decides whether log is written

    Never called from main, so not traced: debug.
    Found 2 leaks and no approved releases.
    `
  expect report_of(source) == expected
}

test "every call of a mask is accounted for" {
  source = `
    private input ssn, age;
    public output log;
    mask fn last_four(n) { return n % 10000; }
    fn main() {
      let id = last_four(ssn);
      log(id);
      if id { log(last_four(1)); }
      last_four(age);
    }
    `
  expected = `
    APPROVED RELEASES

    release 1: last_four on line 5 releases ssn to log on line 6, log on line 7
      5 | let id = last_four(ssn);                    # ssn is read, passed to last_four as n
      3 | mask fn last_four(n) { return n % 10000; }  # returned
      5 | let id = last_four(ssn);                    # comes back from last_four, MASKED, stored in id
      6 | log(id);                                    # written to log

    release 2: last_four on line 8 releases age to no public output
      8 | last_four(age);                             # age is read, passed to last_four as n
      3 | mask fn last_four(n) { return n % 10000; }  # returned
      8 | last_four(age);                             # comes back from last_four, MASKED

    Masks that release nothing private: last_four on line 7.
    Found no leaks and 2 approved releases.
    `
  expect report_of(source) == expected
}

expect report_of(`fn main() {}`) == "Found no leaks and no approved releases."

test "a quoted line is safe to show, and short" {
  expect quote("\t log(s);\t// \u{1b}[2J\u{202e}\r") == "log(s); // \u{fffd}[2J\u{fffd}"
  expect quote("é".repeat(500)) == "{"é".repeat(97)}..."
}
