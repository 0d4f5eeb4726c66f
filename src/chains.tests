import ./model
import ./printed
import ./replay
import ./samples
import ./tokens
import ./tracing
import ./trails { Trails }

// The steps of the program's only leak.
fn chain_in(lines: [Str]) -> List<Text> {
  source = "private input s; public input p; public output log; var g = 0; {lines.join("\n")}"
  checked = analysis.analyze(source)
  findings = tracing.find(checked)
  [leak] = findings.leaks else panic("expected one leak")
  steps = findings.steps(checked, leak.chain)
  List.filled_by(steps.size, index => "{steps[index].line} {describe(checked, steps, index)}")
}

test "a chain skips a value that was overwritten" {
  expect chain_in(["fn main() \{ let x = s;", "let y = x;", "x = 0;", "log(x + y); }"])
    == ["1 s is read", "1 stored in x", "2 stored in y", "4 written to log"]
}

test "a chain comes out of the call that it went into" {
  lines = [`fn same(v) { return v; }`, `fn main() { log(same(p));`, `log(same(s)); }`]
  expect chain_in(lines) == [
    "3 s is read",
    "3 passed to same as v",
    "1 returned",
    "3 comes back from same",
    "3 written to log",
  ]
}

test "a chain shows the deciding condition, and each call that it decides" {
  lines = [
    `fn main() { if s { return; }`,
    `if p { a(); } }`,
    `fn a() { b(); }`,
    `fn b() { log(); }`,
  ]
  expect chain_in(lines) == [
    "1 s is read",
    "1 tested",
    "2 decides whether a is called",
    "3 decides whether b is called",
    "4 decides whether log is written",
  ]
}

test "a chain starts where the input is read, and leaves out calls that only carry a global" {
  lines = [
    `fn fill() { g = s; }`,
    `fn maybe_clear() { if p { g = 0; } }`,
    `fn show() { log(g); }`,
    `fn main() { fill();`,
    `maybe_clear();`,
    `show(); }`,
  ]
  expect chain_in(lines) == [
    "1 s is read",
    "1 stored in g",
    "4 comes out of fill in g",
    "6 goes into show in g",
    "3 written to log",
  ]
}

test "in a statement of several lines, each step is on the line of its name or keyword" {
  lines = [
    `fn same(v) { return`,
    `  v; }`,
    `fn main() { let x =`,
    `  same(`,
    `    s);`,
    `if`,
    `  x {`,
    `  log(`,
    `    1); } }`,
  ]
  expect chain_in(lines) == [
    "5 s is read",
    "4 passed to same as v",
    "1 returned",
    "4 comes back from same",
    "3 stored in x",
    "6 tested",
    "8 decides whether log is written",
  ]
}

test "in a condition of several lines, an operand is tested by the `and` or `or` that follows it" {
  lines = [`fn alert() { log(1); }`, `fn main() { let x = p`, `and p`, `and s`, `and alert(); }`]
  expect chain_in(lines) == [
    "4 s is read",
    "5 tested",
    "5 decides whether alert is called",
    "1 decides whether log is written",
  ]
}

test "a call that may not return decides what follows, even the second time it's gone through" {
  lines = [
    `fn require(ok) { if not ok { while true {} } }`,
    `mask fn m(x) { require(x); return 1; }`,
    `fn main() { require(m(s));`,
    `log(1); }`,
  ]
  report = printed.report_on("private input s; public output log; {lines.join("\n")}")
  expect report.releases[0].steps.map(step => "{step.line} {step.note}") == [
    "3 s is read",
    "3 passed to m as x",
    "2 passed to require as ok",
    "1 tested",
    "2 decides whether require returns",
    "2 decides what is returned",
    "3 comes back from m",
    "3 MASKED",
    "3 goes through require again, as above",
    "4 decides whether log is written",
  ]
}

test "a mask that isn't approved is marked each time, even where its steps aren't repeated" {
  lines = [
    `private output db; allow s to db; mask fn m(x) { return x; }`,
    `fn main() { let x = m(s);`,
    `log(m(x)); }`,
  ]
  report = printed.report_on("private input s; public output log; {lines.join("\n")}")
  expect report.leaks[0].steps.map(step => "{step.line} {step.note}") == [
    "2 s is read",
    "2 passed to m as x",
    "1 returned",
    "2 comes back from m",
    "2 NOT APPROVED",
    "2 stored in x",
    "3 goes through m again, as above",
    "3 NOT APPROVED",
    "3 written to log",
  ]
}

test "a chain doesn't double in length with each level of calls" {
  var lines: List<Text> = [`fn main() { log(f0(s)); }`, `fn f100(x) { return x; }`]
  for level in 0..100 {
    lines.push("fn f{level}(x) \{ return f{level + 1}(f{level + 1}(x)); }")
  }

  chain = chain_in(lines)
  expect chain.size == 405 and chain.has("3 goes through f1 again, as above")
}

// The links that are kept for so many leaks, each of which is one step beyond the one before.
fn links_for(count: Int, allows: Str) -> Int {
  source = """
    private input s; public output log; private output db; {allows}
    fn main() \{ let x = s; {"x = x + 1; log(x); ".repeat(count)} let unused = x; }
    """
  tracing.find(analysis.analyze(source)).excerpts.values().sum(excerpt => excerpt.links.size)
}

test "chains that begin alike share their steps, and no other step is kept" {
  expect links_for(100, allows: each("", "allow s to db;")) == 202
}

fn ends_at_write(steps: [printed.Step], output: Str, line: Int) -> Bool {
  last = steps[steps.size - 1]
  last.line == line
    and (last.note == "written to {output}" or last.note == "decides whether {output} is written")
}

// Returns how many steps were checked.
fn check_chains(seed: u64, may_recurse: Bool) -> Int {
  sample = samples.generate(seed, may_recurse)
  paths = Trails(sample)
  report = printed.report_on(sample.source)
  for leak in report.leaks {
    limit: trails.Way = if leak.heading.ends_with("as data") { :copied } else { :decided }
    if not replay.is_real(paths, leak.steps, limit) {
      panic("{leak} isn't real, in:\n{sample.source}")
    }

    [input, "reaches", output, ..] = leak.heading.words().list() else panic("odd heading: {leak}")
    expect leak.steps[0].note == "{input} is read"
    expect ends_at_write(leak.steps, output, printed.numbers_in(leak.heading)[0])
  }

  check_releases(sample, paths, report.releases)
  (report.leaks + report.releases).sum(finding => finding.steps.size)
}

fn check_releases(sample: samples.Sample, paths: Trails, releases: [printed.Finding]) {
  for release in releases {
    steps = release.steps
    if not replay.is_real(paths, steps, :masked) {
      panic("{release} isn't real, in:\n{sample.source}")
    }

    [_, "on", "line", _, "releases", input, "to", output, ..] =
      release.heading.words().list() else panic("odd heading: {release}")
    lines = printed.numbers_in(release.heading)
    masking = printed.Step { line: lines[0], note: "MASKED" }
    expect steps[0].note == "{input} is read" and steps.has(masking)
    expect if lines.size > 1 {
      ends_at_write(steps, output, lines[1])
    } else {
      steps.last() == masking
    }
  }
}

test "with allows, a release's chain leads to the first write that it names" (seed: u64) {
  sample = samples.generate_with_allows(seed, may_recurse: true)
  check_releases(sample, Trails(sample), printed.report_on(sample.source).releases)
}

test "every printed chain is a path in the plain model" (seed: u64, may_recurse: Bool) {
  _ = check_chains(seed, may_recurse)
}

test "every chain is a path in the plain model in fixed programs, which have plenty of steps" {
  set_time_limit(5m)
  may_recurse = each(false, true)
  var total = 0
  for seed in 0..400 { total += check_chains(u64(seed), may_recurse) }
  expect total > 5000
}

// The names and keywords that a step with this note can be about.
fn subjects(sample: samples.Sample, note: Str) -> List<Text> {
  match note.words().list() {
    ["tested"] => ["if", "while", "and", "or"]
    [.., "returned"] => ["return"]
    ["MASKED"] => sample.masks()
    [name, "is", "read"] | ["comes", _, _, name, ..] | [_, _, name, ..] => [name]
    else => panic("odd note: {note}")
  }
}

// Whether these tokens call a routine that may not return, before their statement or condition
// ends.
fn may_stick_in(sample: samples.Sample, rest: [Str]) -> Bool {
  end = rest.find_where(token => token is ";" | "\{") else panic("the program was parsed")
  for routine, fate in model.build(sample).fates {
    if fate.may_stick and rest[..end].any(token => token == samples.name_of(routine)) {
      return true
    }
  }

  false
}

// Gives each token a line of its own, so that a step's line says exactly what it points at.
// Returns how many steps were at an `and` or an `or`.
fn check_lines(seed: u64) -> Int {
  sample = samples.generate(seed, may_recurse: true)
  lines = tokens.split(sample.source).map(token => token.text)
  report = printed.report_on(lines.join("\n"))
  var operators = 0
  for finding in report.leaks + report.releases {
    steps = finding.steps
    for index, step in steps {
      token = lines[step.line - 1]
      var is_right = subjects(sample, step.note).any(subject => subject == token)

      // An operator tests a value on its left, and decides a call on its right. If that call may
      // not return, it also decides what comes afterward, wherever that's written.
      if is_right and token is "and" | "or" {
        operators += 1
        earlier = steps[index - 1]
        is_operand =
          earlier.note.words().list() is [_, "is", "read"] | ["comes", "back", ..] | ["MASKED"]
        is_right = (step.line < steps[index + 1].line or may_stick_in(sample, lines[step.line..]))
          and (earlier.line < step.line or not is_operand)
      }

      if not is_right {
        panic("{step} points at `{token}`, in {finding}, in:\n{sample.source}")
      }
    }
  }

  operators
}

test "however a program is laid out, each step is on the line of what it's about" (seed: u64) {
  _ = check_lines(seed)
}

test "each step is on the right line in fixed programs, in which `and` and `or` decide plenty" {
  set_time_limit(120s)
  var total = 0
  for seed in 0..400 { total += check_lines(u64(seed)) }
  expect total > 100
}
