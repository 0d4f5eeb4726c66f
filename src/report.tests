import random
import ./expected as should
import ./printed { report_text }
import ./samples
import ./trails { Trails }
import ./unswitched

test "each leak is a chain of source lines" {
  source = `
    private input ssn, age;
    public output log;
    fn info(text) {
      log(text);
    }
    fn main() {
      let id = ssn;
      info(id);
      info(id + 1);
      if age < 18 {
        log("minor");
      }
    }
    fn debug() { log(ssn); }
    `
  expected = `
    LEAKS

    leak 1: ssn reaches log on line 4, as data
       7 | let id = ssn;  # ssn is read, stored in id
       8 | info(id);      # passed to info as text
       4 | log(text);     # written to log
      It also gets there through the call on line 9.

    leak 2: age reaches log on line 11, through a decision
      10 | if age < 18 {  # age is read, tested
      11 | log("minor");  # decides whether log is written

    Never called from main, so not traced: debug.
    Found 2 leaks and no approved releases.
    `
  expect report_text(source) == expected
}

test "every call of a mask is accounted for" {
  source = `
    private input ssn, age;
    public output log;
    mask fn last_four(n) { return n % 10000; }
    fn main() {
      let id = last_four(ssn);
      log(id);
      if id { log(last_four(1)); }
      last_four(age);
    }
    `
  expected = `
    APPROVED RELEASES

    release 1: last_four on line 5 releases ssn to log on line 6, log on line 7
      5 | let id = last_four(ssn);                    # ssn is read, passed to last_four as n
      3 | mask fn last_four(n) { return n % 10000; }  # returned
      5 | let id = last_four(ssn);                    # comes back from last_four, MASKED, stored in id
      6 | log(id);                                    # written to log

    release 2: last_four on line 8 releases age to no public output
      8 | last_four(age);                             # age is read, passed to last_four as n
      3 | mask fn last_four(n) { return n % 10000; }  # returned
      8 | last_four(age);                             # comes back from last_four, MASKED

    Masks that release nothing private: last_four on line 7.
    Found no leaks and 2 approved releases.
    `
  expect report_text(source) == expected
}

test "an allow is used if one of its inputs gets to one of its outputs, by way of any mask it has" {
  (allow, is_used) = each<(Str, Bool)>(
    ("t, s to cache, db", true),
    ("s to cache", false),
    ("t to db", false),
    ("s through m to log, db", true),
    ("s through m to log", false),
    ("s through n to db", false),
    ("s through n", true),
    ("t through m", false),
  )
  source = `
    private input s, t; public output log; private output db, cache;
    mask fn m(x) { return x; } mask fn n(x) { return x; }
    fn main() { db(m(s)); log(n(s)); m(t); return; cache(s); }
    `
  closing = printed.report_on("allow s to db;\nallow {allow};\n{source}").closing
  expect closing.filter(line => line.starts_with("Never used"))
    == if is_used { [] } else { ["Never used: the allow on line 2."] }
}

test "the remarks are on masks that aren't approved, then on unused allows, and then the rest" {
  source = `
    private input s, t; public output log; private output db, cache;
    allow t to cache; allow t to cache;
    allow
      s through n;
    mask fn m(x) { return x; } mask fn n(x) { return x; }
    fn show(x) { db(x); log(x); }
    fn main() {
      log(m(t), m(1));
      show(m(t + s));
    }
    `
  expect printed.report_on(source).closing == [
    "m on line 8 isn't approved to release t to log on line 8.",
    "m on line 9 isn't approved to release s to db on line 6, log on line 6.",
    "m on line 9 isn't approved to release t to db on line 6, log on line 6.",
    "Never used: the allow on line 2.",
    "Never used: the allow on line 2.",
    "Never used: the allow on line 3.",
    "Masks that release nothing private: m on line 8.",
    "Never called from main, so not traced: n.",
    "Found 5 leaks and no approved releases.",
  ]
}

test "a function that's called only from code that can never run is named as not traced" {
  source = `
    private input s; public output log;
    fn dump() { emit(s); }
    fn emit(x) { log(x); }
    fn main() {
      while true { log("serving"); }
      dump();
    }
    `
  expected = `
    Never called from main, so not traced: dump, emit.
    Found no leaks and no approved releases.
    `
  expect report_text(source) == expected
}

test "each switched-off branch is named by its switch's line, even where nothing is traced" {
  source = `
    public input p; public output log; mask fn m(x) { return x; }
    fn unused() { while p { if b {} } }
    fn main() {
      if (
        a) { if b { m(1); } } else if p { if a {} } else if b {} else { if a {} }
      m(2);
      return;
      while true { if b {} }
    }
    var a = false; var b = false;
    `
  in_main = "a on line 5, b on line 5, a on line 5, b on line 5, a on line 5, b on line 8"
  expect printed.report_on(source).closing == [
    "Masks that release nothing private: m on line 6.",
    "Never called from main, so not traced: unused.",
    "Switched off, so not traced: b on line 2, {in_main}.",
    "Found no leaks and no approved releases.",
  ]
}

test "what a switched-off branch assigns isn't forgotten after recursion" {
  source = `
    private input s; public output log; var debug = false; var g = 0;
    fn recurse() { if debug { g = 0; } recurse(); }
    fn main() { g = s; recurse(); log(g); }
    `
  expect headings_in(printed.report_on(source)) == ["s reaches log on line 3, as data"]
}

test "a line that ends in a lone CR is counted and quoted like any other" {
  remark = "// {"Nothing to see here. ".repeat(5)}"
  source = "private input s; public output log;\rfn main() \{\n{remark}\rlog(s);\n}"
  expected = `
    LEAKS

    leak 1: s reaches log on line 4, as data
      4 | log(s);  # s is read, written to log

    Found 1 leak and no approved releases.
    `
  expect report_text(source) == expected
}

fn with_mixed_endings(lines: [Str], seed: u64) -> Text {
  endings: List<Text> = ["\r", "\r\n", "\n"]
  var rng = random.new(seed), source = ""
  for line in lines {
    source.add(line)

    // An LF just after a CR would be the same line break.
    source.add(endings[rng.below(if source.ends_with("\r") { 2 } else { 3 })])
  }

  source
}

test "how its lines end changes nothing that's said about a program" (seed: u64) {
  sample = samples.generate(seed, may_recurse: true)
  lines = sample.source.lines().map(line => line.trim_suffix("\r"))
  mixed = with_mixed_endings(lines, seed)
  expect report_text(mixed) == report_text(lines.join("\n") + "\n")

  _ = analysis.analyze("{mixed} ?") catch e {
    expect (e.at.line, e.at.column) == (lines.size + 1, 2)
    return
  }

  panic("the stray character was accepted")
}

test "the report is the same from a table of every entry, chains and all" (seed: u64) {
  source = samples.generate_with_switches(seed).source
  expect report_text(source) == report_text(source, :every_entry)
}

// Puts the condition of an `if` or a `while` in so many brackets.
fn with_brackets(line: Str, count: Int) -> Text {
  for keyword in ["if ", "while "] {
    (before, some(rest)) = line.cut_text(keyword) else continue
    (condition, some(after)) = rest.cut_text(" \{") else panic("no block in {line}")
    return "{before}{keyword}{"(".repeat(count)}{condition}{")".repeat(count)} \{{after}"
  }

  line
}

test "brackets around its conditions change nothing that's found in a program" (seed: u64) {
  sample = samples.generate(seed, may_recurse: true)
  var rng = random.new(seed), source = ""
  for line in sample.source.lines() { source.add("{with_brackets(line, rng.below(4))}\n") }
  expect printed.report_on(source) == printed.report_on(sample.source)
}

test "a number other than zero for the `true` of a loop changes nothing that's found" (seed: u64) {
  sample = samples.generate_with_switches(seed)
  expect printed.report_on(sample.with_numbered_loops(seed).source)
    == printed.report_on(sample.source)
}

// Replaces each `if x { while true {} }` with a call of a helper that holds the whole of it.
fn with_conditions_moved(source: Str) -> Text {
  lines = source.lines().map(line => {
    (opening, some(rest)) = line.cut_text(" \{ {samples.giving_up} }") else return "{line}"
    "{opening.replace("if ", "quit_if(")});{rest}"
  })

  "{lines.join("\n")}\nfn quit_if(x) \{ if x \{ {samples.giving_up} } }"
}

fn headings_in(shown: printed.Report) -> List<Text> {
  (shown.leaks + shown.releases).map(finding => finding.heading)
}

fn check_moved_loops(seed: u64) {
  sample = samples.generate(seed, may_recurse: true)
  shown = printed.report_on(sample.source)
  calling = sample.source.replace(samples.giving_up, "halt();")
  moved = printed.report_on("{calling}\nfn halt() \{ {samples.giving_up} }")
  expect (moved.leaks, moved.releases) == (shown.leaks, shown.releases)

  // Here the chains go through the helper, so they differ.
  with_conditions = printed.report_on(with_conditions_moved(sample.source))
  sample.expect_same(headings_in(with_conditions), headings_in(shown))
}

test "moving endless loops into helpers changes no leak and no release" (seed: u64) {
  check_moved_loops(seed)
}

test "the same, for a fixed series of programs" {
  set_time_limit(120s)
  for seed in 0..600 { check_moved_loops(u64(seed)) }
}

// Leaves out each NOT APPROVED step, and checks that one follows just where a mask's result is
// back.
fn as_if_unmasked(sample: samples.Sample, leak: printed.Finding) -> printed.Finding {
  for at, step in leak.steps[1..] {
    before = leak.steps[at]
    is_back = sample.masks().any(mask => before.note == "comes back from {mask}")
    may_be_back = sample.masks().any(mask => before.note.starts_with("goes through {mask} "))
    is_marked = step == printed.Step { line: before.line, note: "NOT APPROVED" }
    expect is_marked == is_back or may_be_back
  }

  printed.Finding { ..leak, steps: leak.steps.filter(step => step.note != "NOT APPROVED") }
}

// Returns how many leaks go through a mask.
fn check_ordinary_masks(seed: u64) -> Int {
  sample = samples.generate_with_allows(seed, may_recurse: true)
  leaks = printed.report_on(sample.source).leaks
  for input in samples.secrets {
    for output in samples.all_outputs {
      opening = "{input} reaches {output} "
      found = leaks.filter(leak => leak.heading.starts_with(opening))
      plain = printed.report_on(sample.with_only(sample.approved(input, output)).source).leaks
      expect found.map(leak => as_if_unmasked(sample, leak)) == plain.filter(
        leak => leak.heading.starts_with(opening) and not sample.is_open(input, output)
      )
    }
  }

  // No leak is hidden, though one that was through a decision may now be as data.
  places = leaks.map(leak => leak.heading.cut(',').0)
  for leak in printed.report_on(samples.generate(seed, may_recurse: true).source).leaks {
    expect places.has(leak.heading.cut(',').0)
  }

  leaks.count(leak => leak.steps.any(step => step.note == "NOT APPROVED"))
}

test "leaks are as if the masks that aren't approved were functions, and allows hide none" (
  seed: u64,
) {
  _ = check_ordinary_masks(seed)
}

test "the same, for a fixed series of programs, in which plenty goes through such masks" {
  set_time_limit(120s)
  var total = 0
  for seed in 0..400 { total += check_ordinary_masks(u64(seed)) }
  expect total > 100
}

expect report_text(`fn main() {}`) == "Found no leaks and no approved releases."

test "a quoted line is safe to show, and short" {
  expect quote("\t log(s);\t// \u{1b}[2J\u{202e}\r") == "log(s); // \u{fffd}[2J\u{fffd}"
  expect quote("é".repeat(500)) == "{"é".repeat(97)}..."
}

// The items of the closing remark that starts in this way, in order of their text.
fn remarked(shown: printed.Report, opening: Str) -> List<Text> {
  remark = shown.closing.first_where(line => line.starts_with(opening)) else return []
  remark[opening.size..].trim_suffix(".").split_text(", ").map(item => "{item}").sorted()
}

data Tally { findings: Int = 0, other_calls: Int = 0, unapproved: Int = 0, unused: Int = 0 }

fn compare_with_model(sample: samples.Sample, edit tally: Tally) {
  paths = Trails(sample)
  shown = printed.report_on(sample.source)
  leaks = should.leaks(sample, paths)
  sample.expect_same(shown.leaks.map(leak => leak.heading), leaks.map(leak => leak.heading))
  for index, leak in shown.leaks {
    others = leaks[index].calls.difference(Set.of(leak.open_calls())).keys().sorted()
    sample.expect_same(["{leak.heading} {leak.other_calls}"], ["{leak.heading} {others}"])
    tally.other_calls += others.size
  }

  releases = should.releases(sample, paths)
  headings = shown.releases.map(release => release.heading)
  sample.expect_same(headings.sorted(), releases.filter_map(release => release.heading).sorted())
  expect headings.map(heading => printed.numbers_in(heading)[0]).is_sorted()

  unapproved = shown.closing.filter(line => line.contains(" isn't approved "))
  sample.expect_same(unapproved.sorted(), releases.filter_map(release => release.remark).sorted())
  expect unapproved.map(remark => printed.numbers_in(remark)[0]).is_sorted()
  never_used = shown.closing.filter(line => line.starts_with("Never used"))
  sample.expect_same(never_used, should.unused_allows(sample, paths))
  tally.unapproved += unapproved.size
  tally.unused += never_used.size

  idle = remarked(shown, "Masks that release nothing private: ")
  sample.expect_same(idle, should.idle_masks(paths, releases).sorted())
  unused = remarked(shown, "Never called from main, so not traced: ")
  sample.expect_same(unused, should.unused_functions(sample, paths))
  tally.findings += leaks.size + releases.size
}

test "the report says exactly what the plain model finds" (seed: u64, may_recurse: Bool) {
  var tally = Tally {}
  compare_with_model(samples.generate(seed, may_recurse), edit tally)
}

test "the same, for a fixed series of programs, which have plenty to find" {
  set_time_limit(5m)
  may_recurse = each(false, true)
  var tally = Tally {}
  for seed in 0..400 {
    compare_with_model(samples.generate(u64(seed), may_recurse), edit tally)
  }

  expect tally.findings > 2000 and tally.other_calls > 500
}

test "so it does for a program with allows" (seed: u64, may_recurse: Bool) {
  var tally = Tally {}
  compare_with_model(samples.generate_with_allows(seed, may_recurse), edit tally)
}

test "the same, for a fixed series of programs with allows, which get plenty of remarks" {
  set_time_limit(5m)
  var tally = Tally {}
  for seed in 0..300 {
    compare_with_model(samples.generate_with_allows(u64(seed), seed % 2 == 0), edit tally)
  }

  expect tally.unapproved > 100 and tally.unused > 100
}

// Returns how many branches were switched off.
fn compare_without_branches(seed: u64, edit tally: Tally) -> Int {
  plain = unswitched.take_out(samples.generate_with_switches(seed))
  compare_with_model(plain.sample, edit tally)
  closing = printed.report_on(plain.sample.source).closing
  remarks = closing.filter(line => line.starts_with("Switched off"))
  remark = "Switched off, so not traced: {plain.branches.join(", ")}."
  plain.sample.expect_same(remarks, if plain.branches.is_empty() { [] } else { [remark] })
  plain.branches.size
}

test "with switches, it says what the model finds without the branches that it names" (seed: u64) {
  var tally = Tally {}
  _ = compare_without_branches(seed, edit tally)
}

test "the same, for a fixed series of programs, in which plenty is switched off" {
  set_time_limit(5m)
  var tally = Tally {}, skipped = 0
  for seed in 0..300 { skipped += compare_without_branches(u64(seed), edit tally) }
  expect skipped > 200 and tally.findings > 500
}

test "if no branch is switched off, it makes no difference that a global is a switch" {
  set_time_limit(120s)
  var compared = 0
  for seed in 0..300 {
    source = samples.generate_with_switches(u64(seed)).source
    shown = report_text(source)
    if shown.contains("Switched off") { continue }
    ordinary = source.replace("var g = false; var h = false;", "var g = 0; var h = 0;")
    expect ordinary != source and report_text(ordinary) == shown
    compared += 1
  }

  expect compared > 50
}
