// Runs random programs with different secrets, to see that whatever differs in their logs was
// reported.
import ./analysis { analyze }
import ./interpreter { Run, run }
import ./samples { Sample }
import ./tracing

// Whether two runs can be told apart by the writes that aren't on the `reported` lines. A run that
// was cut off may have written less.
fn look_different(first: Run, second: Run, reported: [Int]) -> Bool {
  a = first.log.filter(entry => not reported.has(entry.line))
  b = second.log.filter(entry => not reported.has(entry.line))
  common = min(a.size, b.size)
  a[..common] != b[..common]
    or (first.is_complete and a.size < b.size)
    or (second.is_complete and b.size < a.size)
}

// Returns whether the secret did change the log.
fn check_runs(sample: Sample, watched: [Text], masks: [Int]) -> Bool {
  checked = analyze(sample.source)
  findings = tracing.find(checked)
  nodes = checked.graph.nodes
  leaks = findings.leaks.filter(leak => leak.input == "s").map(leak => nodes[leak.write].line)
  releases = findings.releases
    .filter(release => release.input == "s")
    .flat_map(release => release.writes.map(write => nodes[write].line))

  var did_change = false
  for masks_give_nothing in [true, false] {
    reported = if masks_give_nothing { leaks } else { leaks + releases }
    muted: [Int] = if masks_give_nothing { masks } else { [] }
    for others in 0..3 {
      first = run(sample, watched, muted, 0, others)
      for s in 1..3 {
        second = run(sample, watched, muted, s, others)
        if look_different(first, second, reported) { panic("unreported, in:\n{sample.source}") }
        if look_different(first, second, []) { did_change = true }
      }
    }
  }

  did_change
}

fn check_public_outputs(seed: u64) -> Bool {
  sample = samples.generate(seed, may_recurse: true)
  check_runs(sample, ["log", "metrics"], sample.approved("s", "log"))
}

test "whatever a secret changes in the log is a reported leak or release" (seed: u64) {
  _ = check_public_outputs(seed)
}

test "every change in the log is reported in fixed programs, many of which show the secret" {
  set_time_limit(120s)
  var shown = 0
  for seed in 0..1500 { shown += Int(check_public_outputs(u64(seed))) }
  expect shown > 300
}

test "whatever a secret changes by giving up is reported, however the loop is spelled" {
  set_time_limit(120s)
  var shown = 0
  for seed in 0..900 by 3 {
    sample = samples.generate(u64(seed), may_recurse: true).with_numbered_loops(u64(seed))
    shown += Int(check_runs(sample, ["log", "metrics"], sample.approved("s", "log")))
  }

  expect shown > 40
}

// Each output is watched by itself, since it has its own masks. Returns how many the secret
// changed.
fn check_each_output(sample: Sample) -> Int {
  samples.all_outputs.count(output => {
    not sample.is_open("s", output) and check_runs(sample, [output], sample.approved("s", output))
  })
}

test "whatever a secret changes in a way that no allow permits is a reported leak" (seed: u64) {
  _ = check_each_output(samples.generate_with_allows(seed, may_recurse: true))
}

test "every change that no allow permits is reported in fixed programs with allows" {
  set_time_limit(120s)
  var shown = 0
  for seed in 0..1000 {
    shown += check_each_output(samples.generate_with_allows(u64(seed), may_recurse: true))
  }

  expect shown > 200
}

// These runs take a switch for the variable that it is, and skip nothing.
test "switches hide nothing that a secret changes, even if they're assigned" (seed: u64) {
  _ = check_each_output(samples.generate_with_switches(seed))
}

test "switches hide nothing that a secret changes in fixed programs that have them" {
  set_time_limit(120s)
  var shown = 0
  for seed in 0..1000 {
    shown += check_each_output(samples.generate_with_switches(u64(seed)))
  }

  expect shown > 200
}
