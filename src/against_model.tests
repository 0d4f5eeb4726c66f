// Compares the reports on random programs with what the plain model finds in them.
import ./expected as should
import ./printed
import ./samples
import ./trails { Trails }
import ./unswitched

// The items of the closing remark that starts in this way, in order of their text.
fn remarked(shown: printed.Report, opening: Str) -> List<Text> {
  remark = shown.closing.first_where(line => line.starts_with(opening)) else return []
  remark[opening.size..].trim_suffix(".").split_text(", ").map(item => "{item}").sorted()
}

data Tally { findings: Int = 0, other_calls: Int = 0, unapproved: Int = 0, unused: Int = 0 }

fn compare_with_model(sample: samples.Sample, edit tally: Tally) {
  paths = Trails(sample)
  shown = printed.report_on(sample.source)
  leaks = should.leaks(sample, paths)
  sample.expect_same(shown.leaks.map(leak => leak.heading), leaks.map(leak => leak.heading))
  for index, leak in shown.leaks {
    others = leaks[index].calls.difference(Set.of(leak.open_calls())).keys().sorted()
    sample.expect_same(["{leak.heading} {leak.other_calls}"], ["{leak.heading} {others}"])
    tally.other_calls += others.size
  }

  releases = should.releases(sample, paths)
  headings = shown.releases.map(release => release.heading)
  sample.expect_same(headings.sorted(), releases.filter_map(release => release.heading).sorted())
  expect headings.map(heading => printed.numbers_in(heading)[0]).is_sorted()

  unapproved = shown.closing.filter(line => line.contains(" isn't approved "))
  sample.expect_same(unapproved.sorted(), releases.filter_map(release => release.remark).sorted())
  expect unapproved.map(remark => printed.numbers_in(remark)[0]).is_sorted()
  never_used = shown.closing.filter(line => line.starts_with("Never used"))
  sample.expect_same(never_used, should.unused_allows(sample, paths))
  tally.unapproved += unapproved.size
  tally.unused += never_used.size

  idle = remarked(shown, "Masks that release nothing private: ")
  sample.expect_same(idle, should.idle_masks(paths, releases).sorted())
  unused = remarked(shown, "Never called from main, so not traced: ")
  sample.expect_same(unused, should.unused_functions(sample, paths))
  tally.findings += leaks.size + releases.size
}

test "the report says exactly what the plain model finds" (seed: u64, may_recurse: Bool) {
  var tally = Tally {}
  compare_with_model(samples.generate(seed, may_recurse), edit tally)
}

test "reports match the plain model on fixed programs, which have plenty to find" {
  set_time_limit(5m)
  may_recurse = each(false, true)
  var tally = Tally {}
  for seed in 0..400 {
    compare_with_model(samples.generate(u64(seed), may_recurse), edit tally)
  }

  expect tally.findings > 2000 and tally.other_calls > 500
}

test "with allows, the report says exactly what the plain model finds" (
  seed: u64,
  may_recurse: Bool,
) {
  var tally = Tally {}
  compare_with_model(samples.generate_with_allows(seed, may_recurse), edit tally)
}

test "reports match the plain model on fixed programs with allows, which get plenty of remarks" {
  set_time_limit(5m)
  var tally = Tally {}
  for seed in 0..300 {
    compare_with_model(samples.generate_with_allows(u64(seed), seed % 2 == 0), edit tally)
  }

  expect tally.unapproved > 100 and tally.unused > 100
}

// Returns how many branches were switched off.
fn compare_without_branches(seed: u64, edit tally: Tally) -> Int {
  plain = unswitched.take_out(samples.generate_with_switches(seed))
  compare_with_model(plain.sample, edit tally)
  closing = printed.report_on(plain.sample.source).closing
  remarks = closing.filter(line => line.starts_with("Switched off"))
  remark = "Switched off, so not traced: {plain.branches.join(", ")}."
  plain.sample.expect_same(remarks, if plain.branches.is_empty() { [] } else { [remark] })
  plain.branches.size
}

test "with switches, the report is the model's without the branches that it names" (seed: u64) {
  var tally = Tally {}
  _ = compare_without_branches(seed, edit tally)
}

test "reports match the plain model on fixed programs in which plenty is switched off" {
  set_time_limit(5m)
  var tally = Tally {}, skipped = 0
  for seed in 0..300 { skipped += compare_without_branches(u64(seed), edit tally) }
  expect skipped > 200 and tally.findings > 500
}
