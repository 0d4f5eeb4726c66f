// The steps of the program's only leak.
fn chain_in(lines: [Str]) -> List<Text> {
  source = "private input s; public input p; public output log; var g = 0; {lines.join("\n")}"
  checked = analysis.analyze(source)
  findings = tracing.find(checked)
  [leak] = findings.leaks else panic("expected one leak")
  steps = Chains(checked).steps(checked, leak.route)
  List.filled_by(steps.size, index => "{steps[index].line} {describe(checked, steps, index)}")
}

test "a chain skips a value that was overwritten" {
  expect chain_in(["fn main() \{ let x = s;", "let y = x;", "x = 0;", "log(x + y); }"])
    == ["1 s is read", "1 stored in x", "2 stored in y", "4 written to log"]
}

test "a chain comes out of the call that it went into" {
  lines = [`fn same(v) { return v; }`, `fn main() { log(same(p));`, `log(same(s)); }`]
  expect chain_in(lines) == [
    "3 s is read",
    "3 passed to same as v",
    "1 returned",
    "3 comes back from same",
    "3 written to log",
  ]
}

test "a chain shows the deciding condition, and each call that it decides" {
  lines = [
    `fn main() { if s { return; }`,
    `if p { a(); } }`,
    `fn a() { b(); }`,
    `fn b() { log(); }`,
  ]
  expect chain_in(lines) == [
    "1 s is read",
    "1 tested",
    "2 decides whether a is called",
    "3 decides whether b is called",
    "4 decides whether log is written",
  ]
}

test "a chain starts where the input is read, and leaves out calls that only carry a global" {
  lines = [
    `fn fill() { g = s; }`,
    `fn maybe_clear() { if p { g = 0; } }`,
    `fn show() { log(g); }`,
    `fn main() { fill();`,
    `maybe_clear();`,
    `show(); }`,
  ]
  expect chain_in(lines) == [
    "1 s is read",
    "1 stored in g",
    "4 comes out of fill in g",
    "6 goes into show in g",
    "3 written to log",
  ]
}

test "a chain doesn't double in length with each level of calls" {
  var lines: List<Text> = [`fn main() { log(f0(s)); }`, `fn f100(x) { return x; }`]
  for level in 0..100 {
    lines.push("fn f{level}(x) \{ return f{level + 1}(f{level + 1}(x)); }")
  }

  chain = chain_in(lines)
  expect chain.size == 405 and chain.has("3 goes through f1 again, as above")
}
