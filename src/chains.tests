import ./model { Model }
import ./samples

// The steps of the program's only leak.
fn chain_in(lines: [Str]) -> List<Text> {
  source = "private input s; public input p; public output log; var g = 0; {lines.join("\n")}"
  checked = analysis.analyze(source)
  findings = tracing.find(checked)
  [leak] = findings.leaks else panic("expected one leak")
  steps = Chains(checked).steps(checked, leak.route)
  List.filled_by(steps.size, index => "{steps[index].line} {describe(checked, steps, index)}")
}

test "a chain skips a value that was overwritten" {
  expect chain_in(["fn main() \{ let x = s;", "let y = x;", "x = 0;", "log(x + y); }"])
    == ["1 s is read", "1 stored in x", "2 stored in y", "4 written to log"]
}

test "a chain comes out of the call that it went into" {
  lines = [`fn same(v) { return v; }`, `fn main() { log(same(p));`, `log(same(s)); }`]
  expect chain_in(lines) == [
    "3 s is read",
    "3 passed to same as v",
    "1 returned",
    "3 comes back from same",
    "3 written to log",
  ]
}

test "a chain shows the deciding condition, and each call that it decides" {
  lines = [
    `fn main() { if s { return; }`,
    `if p { a(); } }`,
    `fn a() { b(); }`,
    `fn b() { log(); }`,
  ]
  expect chain_in(lines) == [
    "1 s is read",
    "1 tested",
    "2 decides whether a is called",
    "3 decides whether b is called",
    "4 decides whether log is written",
  ]
}

test "a chain starts where the input is read, and leaves out calls that only carry a global" {
  lines = [
    `fn fill() { g = s; }`,
    `fn maybe_clear() { if p { g = 0; } }`,
    `fn show() { log(g); }`,
    `fn main() { fill();`,
    `maybe_clear();`,
    `show(); }`,
  ]
  expect chain_in(lines) == [
    "1 s is read",
    "1 stored in g",
    "4 comes out of fill in g",
    "6 goes into show in g",
    "3 written to log",
  ]
}

test "a chain doesn't double in length with each level of calls" {
  var lines: List<Text> = [`fn main() { log(f0(s)); }`, `fn f100(x) { return x; }`]
  for level in 0..100 {
    lines.push("fn f{level}(x) \{ return f{level + 1}(f{level + 1}(x)); }")
  }

  chain = chain_in(lines)
  expect chain.size == 405 and chain.has("3 goes through f1 again, as above")
}

// Whether the model has a path that takes exactly these steps.
fn is_real(plain: Model, steps: [Step]) -> Bool {
  [Step { line: first_line, action: :reads(input) }, ..] = steps else return false
  code = plain.code
  var ends = plain.links.keys().filter(at => {
    code[at].kind == :reads(input) and code[at].line == first_line
  })

  for step in steps[1..] {
    kind: model.Kind = match step.action {
      :reads(_) => return false
      :assigns(_) => :assigns
      :returns => :returns
      :tests => :tests
      :enters(_, :call) => :calls
      :enters(_, :parameter(_)) => :passes
      :leaves(_, :value) => :gets
      :enters(_, _) | :leaves(_, _) => continue  // With its calls inlined, a global just stays put.
      :masks => :masks
      :writes(output) => :writes(output)
      :repeats(_) => {
        ends = plain
          .dependents(ends, each => each.kind == :hidden or each.calls.has(step.line))
          .filter(at => code[at].calls.has(step.line))
        continue
      }
    }

    ends = plain
      .dependents(ends, each => each.kind == :hidden)
      .filter(at => code[at].kind == kind and code[at].line == step.line)
  }

  not ends.is_empty()
}

// Returns how many steps were checked.
fn check_chains(seed: u64) -> Int {
  sample = samples.generate(seed, may_recurse: false)
  plain = model.build(sample)
  checked = analysis.analyze(sample.source)
  findings = tracing.find(checked)
  chains = Chains(checked)
  nodes = checked.graph.nodes
  var total = 0
  for leak in findings.leaks {
    steps = chains.steps(checked, leak.route)
    if not is_real(plain, steps) { panic("{steps} isn't real, in:\n{sample.source}") }
    expect steps[0].action == :reads(leak.input)
    :write(output, :public) = nodes[leak.write].role else panic("a leak ends at a public write")
    expect steps.last() == Step { line: nodes[leak.write].line, action: :writes(output) }
    expect not steps.any(step => step.action is :masks)
    expect not (leak.is_copied and steps.any(step => step.action is :tests))
    total += steps.size
  }

  for release in findings.releases {
    steps = chains.steps(checked, release.route)
    if not is_real(plain, steps) { panic("{steps} isn't real, in:\n{sample.source}") }
    expect steps[0].action == :reads(release.input)
    expect steps.has(Step { line: nodes[release.call].line, action: :masks })
    expect steps.last()?.line == nodes[release.writes.first() else release.call].line
    total += steps.size
  }

  total
}

test "every chain is a path in the plain model" (seed: u64) { _ = check_chains(seed) }

test "the same, for a fixed series of programs, which have plenty of steps" {
  set_time_limit(120s)
  var total = 0
  for seed in 0..400 { total += check_chains(u64(seed)) }
  expect total > 5000
}
