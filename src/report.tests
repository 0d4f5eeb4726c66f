// The wording of the report, and the order of its parts.
import ./printed { report_text }

test "each leak is a chain of source lines" {
  source = `
    private input ssn, age;
    public output log;
    fn info(text) {
      log(text);
    }
    fn main() {
      let id = ssn;
      info(id);
      info(id + 1);
      if age < 18 {
        log("minor");
      }
    }
    fn debug() { log(ssn); }
    `
  expected = `
    LEAKS

    leak 1: ssn reaches log on line 4, as data
       7 | let id = ssn;  # ssn is read, stored in id
       8 | info(id);      # passed to info as text
       4 | log(text);     # written to log
      It also gets there through the call on line 9.

    leak 2: age reaches log on line 11, through a decision
      10 | if age < 18 {  # age is read, tested
      11 | log("minor");  # decides whether log is written

    Never called from main, so not traced: debug.
    Found 2 leaks and no approved releases.
    `
  expect report_text(source) == expected
}

test "every call of a mask is accounted for" {
  source = `
    private input ssn, age;
    public output log;
    mask fn last_four(n) { return n % 10000; }
    fn main() {
      let id = last_four(ssn);
      log(id);
      if id { log(last_four(1)); }
      last_four(age);
    }
    `
  expected = `
    APPROVED RELEASES

    release 1: last_four on line 5 releases ssn to log on line 6, log on line 7
      5 | let id = last_four(ssn);                    # ssn is read, passed to last_four as n
      3 | mask fn last_four(n) { return n % 10000; }  # returned
      5 | let id = last_four(ssn);                    # comes back from last_four, MASKED, stored in id
      6 | log(id);                                    # written to log

    release 2: last_four on line 8 releases age to no public output
      8 | last_four(age);                             # age is read, passed to last_four as n
      3 | mask fn last_four(n) { return n % 10000; }  # returned
      8 | last_four(age);                             # comes back from last_four, MASKED

    Masks that release nothing private: last_four on line 7.
    Found no leaks and 2 approved releases.
    `
  expect report_text(source) == expected
}

test "an allow is used if one of its inputs gets to one of its outputs, by way of any mask it has" {
  (allow, is_used) = each<(Str, Bool)>(
    ("t, s to cache, db", true),
    ("s to cache", false),
    ("t to db", false),
    ("s through m to log, db", true),
    ("s through m to log", false),
    ("s through n to db", false),
    ("s through n", true),
    ("t through m", false),
  )
  source = `
    private input s, t; public output log; private output db, cache;
    mask fn m(x) { return x; } mask fn n(x) { return x; }
    fn main() { db(m(s)); log(n(s)); m(t); return; cache(s); }
    `
  closing = printed.report_on("allow s to db;\nallow {allow};\n{source}").closing
  expect closing.filter(line => line.starts_with("Never used"))
    == if is_used { [] } else { ["Never used: the allow on line 2."] }
}

test "the remarks are on masks that aren't approved, then on unused allows, and then the rest" {
  source = `
    private input s, t; public output log; private output db, cache;
    allow t to cache; allow t to cache;
    allow
      s through n;
    mask fn m(x) { return x; } mask fn n(x) { return x; }
    fn show(x) { db(x); log(x); }
    fn main() {
      log(m(t), m(1));
      show(m(t + s));
    }
    `
  expect printed.report_on(source).closing == [
    "m on line 8 isn't approved to release t to log on line 8.",
    "m on line 9 isn't approved to release s to db on line 6, log on line 6.",
    "m on line 9 isn't approved to release t to db on line 6, log on line 6.",
    "Never used: the allow on line 2.",
    "Never used: the allow on line 2.",
    "Never used: the allow on line 3.",
    "Masks that release nothing private: m on line 8.",
    "Never called from main, so not traced: n.",
    "Found 5 leaks and no approved releases.",
  ]
}

test "a function that's called only from code that can never run is named as not traced" {
  source = `
    private input s; public output log;
    fn dump() { emit(s); }
    fn emit(x) { log(x); }
    fn main() {
      while true { log("serving"); }
      dump();
    }
    `
  expected = `
    Never called from main, so not traced: dump, emit.
    Found no leaks and no approved releases.
    `
  expect report_text(source) == expected
}

test "each switched-off branch is named by its switch's line, even where nothing is traced" {
  source = `
    public input p; public output log; mask fn m(x) { return x; }
    fn unused() { while p { if b {} } }
    fn main() {
      if (
        a) { if b { m(1); } } else if p { if a {} } else if b {} else { if a {} }
      m(2);
      return;
      while true { if b {} }
    }
    var a = false; var b = false;
    `
  in_main = "a on line 5, b on line 5, a on line 5, b on line 5, a on line 5, b on line 8"
  expect printed.report_on(source).closing == [
    "Masks that release nothing private: m on line 6.",
    "Never called from main, so not traced: unused.",
    "Switched off, so not traced: b on line 2, {in_main}.",
    "Found no leaks and no approved releases.",
  ]
}

test "what a switched-off branch assigns isn't forgotten after recursion" {
  source = `
    private input s; public output log; var debug = false; var g = 0;
    fn recurse() { if debug { g = 0; } recurse(); }
    fn main() { g = s; recurse(); log(g); }
    `
  expect printed.report_on(source).headings() == ["s reaches log on line 3, as data"]
}

test "a line that ends in a lone CR is counted and quoted like any other" {
  remark = "// {"Nothing to see here. ".repeat(5)}"
  source = "private input s; public output log;\rfn main() \{\n{remark}\rlog(s);\n}"
  expected = `
    LEAKS

    leak 1: s reaches log on line 4, as data
      4 | log(s);  # s is read, written to log

    Found 1 leak and no approved releases.
    `
  expect report_text(source) == expected
}

expect report_text(`fn main() {}`) == "Found no leaks and no approved releases."

test "a quoted line is safe to show, and short" {
  expect quote("\t log(s);\t// \u{1b}[2J\u{202e}\r") == "log(s); // \u{fffd}[2J\u{fffd}"
  expect quote("é".repeat(500)) == "{"é".repeat(97)}..."
}
