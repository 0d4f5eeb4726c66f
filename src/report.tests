fn report_of(source: Str) -> Text {
  checked = analysis.analyze(source)
  var lines = List<Text>()
  write(checked, tracing.find(checked), source, line => lines.push(line))
  lines.join("\n")
}

test "each leak is a chain of source lines" {
  source = `
    private input ssn, age;
    public output log;
    fn info(text) {
      log(text);
    }
    fn main() {
      let id = ssn;
      info(id);
      info(id + 1);
      if age < 18 {
        log("minor");
      }
    }
    fn debug() { log(ssn); }
    `
  expected = `
    LEAKS

    leak 1: ssn reaches log on line 4, as data
       7 | let id = ssn;  # ssn is read, stored in id
       8 | info(id);      # passed to info as text
       4 | log(text);     # written to log
      It also gets there through the call on line 9.

    leak 2: age reaches log on line 11, through a decision
      10 | if age < 18 {  # age is read, tested
      11 | log("minor");  # decides whether log is written

    Never called from main, so not traced: debug.
    2 leaks.
    `
  expect report_of(source) == expected
}

expect report_of(`fn main() {}`) == "No leaks."

test "a quoted line is safe to show, and short" {
  expect quote("\t log(s);\t// \u{1b}[2J\u{202e}\r") == "log(s); // \u{fffd}[2J\u{fffd}"
  expect quote("é".repeat(500)) == "{"é".repeat(97)}..."
}
