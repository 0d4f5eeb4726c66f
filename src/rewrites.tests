// Rewrites random programs in ways that shouldn't change what's found, and compares the reports.
import random
import ./analysis
import ./printed { report_text }
import ./samples

fn with_mixed_endings(lines: [Str], seed: u64) -> Text {
  endings: List<Text> = ["\r", "\r\n", "\n"]
  var rng = random.new(seed), source = ""
  for line in lines {
    source.add(line)

    // An LF just after a CR would be the same line break.
    source.add(endings[rng.below(if source.ends_with("\r") { 2 } else { 3 })])
  }

  source
}

test "how its lines end changes nothing that's said about a program" (seed: u64) {
  sample = samples.generate(seed, may_recurse: true)
  lines = sample.source.lines().map(line => line.trim_suffix("\r"))
  mixed = with_mixed_endings(lines, seed)
  expect report_text(mixed) == report_text(lines.join("\n") + "\n")

  _ = analysis.analyze("{mixed} ?") catch e {
    expect (e.at.line, e.at.column) == (lines.size + 1, 2)
    return
  }

  panic("the stray character was accepted")
}

// Puts the condition of an `if` or a `while` in so many brackets.
fn with_brackets(line: Str, count: Int) -> Text {
  for keyword in ["if ", "while "] {
    (before, some(rest)) = line.cut_text(keyword) else continue
    (condition, some(after)) = rest.cut_text(" \{") else panic("no block in {line}")
    return "{before}{keyword}{"(".repeat(count)}{condition}{")".repeat(count)} \{{after}"
  }

  line
}

test "brackets around its conditions change nothing that's found in a program" (seed: u64) {
  sample = samples.generate(seed, may_recurse: true)
  var rng = random.new(seed), source = ""
  for line in sample.source.lines() { source.add("{with_brackets(line, rng.below(4))}\n") }
  expect printed.report_on(source) == printed.report_on(sample.source)
}

test "a number other than zero for the `true` of a loop changes nothing that's found" (seed: u64) {
  sample = samples.generate_with_switches(seed)
  expect printed.report_on(sample.with_numbered_loops(seed).source)
    == printed.report_on(sample.source)
}

// Replaces each `if x { while true {} }` with a call of a helper that holds the whole of it.
fn with_conditions_moved(source: Str) -> Text {
  lines = source.lines().map(line => {
    (opening, some(rest)) = line.cut_text(" \{ {samples.giving_up} }") else return "{line}"
    "{opening.replace("if ", "quit_if(")});{rest}"
  })

  "{lines.join("\n")}\nfn quit_if(x) \{ if x \{ {samples.giving_up} } }"
}

fn check_moved_loops(seed: u64) {
  sample = samples.generate(seed, may_recurse: true)
  shown = printed.report_on(sample.source)
  calling = sample.source.replace(samples.giving_up, "halt();")
  moved = printed.report_on("{calling}\nfn halt() \{ {samples.giving_up} }")
  expect (moved.leaks, moved.releases) == (shown.leaks, shown.releases)

  // Here the chains go through the helper, so they differ.
  with_conditions = printed.report_on(with_conditions_moved(sample.source))
  sample.expect_same(with_conditions.headings(), shown.headings())
}

test "moving endless loops into helpers changes no leak and no release" (seed: u64) {
  check_moved_loops(seed)
}

test "moving endless loops into helpers changes no leak or release in fixed programs" {
  set_time_limit(120s)
  for seed in 0..600 { check_moved_loops(u64(seed)) }
}

// Leaves out each NOT APPROVED step, and checks that one follows just where a mask's result is
// back.
fn as_if_unmasked(sample: samples.Sample, leak: printed.Finding) -> printed.Finding {
  for at, step in leak.steps[1..] {
    before = leak.steps[at]
    is_back = sample.masks().any(mask => before.note == "comes back from {mask}")
    may_be_back = sample.masks().any(mask => before.note.starts_with("goes through {mask} "))
    is_marked = step == printed.Step { line: before.line, note: "NOT APPROVED" }
    expect is_marked == is_back or may_be_back
  }

  printed.Finding { ..leak, steps: leak.steps.filter(step => step.note != "NOT APPROVED") }
}

// Returns how many leaks go through a mask.
fn check_ordinary_masks(seed: u64) -> Int {
  sample = samples.generate_with_allows(seed, may_recurse: true)
  leaks = printed.report_on(sample.source).leaks
  for input in samples.secrets {
    for output in samples.all_outputs {
      opening = "{input} reaches {output} "
      found = leaks.filter(leak => leak.heading.starts_with(opening))
      plain = printed.report_on(sample.with_only(sample.approved(input, output)).source).leaks
      expect found.map(leak => as_if_unmasked(sample, leak)) == plain.filter(
        leak => leak.heading.starts_with(opening) and not sample.is_open(input, output)
      )
    }
  }

  // No leak is hidden, though one that was through a decision may now be as data.
  places = leaks.map(leak => leak.heading.cut(',').0)
  for leak in printed.report_on(samples.generate(seed, may_recurse: true).source).leaks {
    expect places.has(leak.heading.cut(',').0)
  }

  leaks.count(leak => leak.steps.any(step => step.note == "NOT APPROVED"))
}

test "leaks are as if the masks that aren't approved were functions, and allows hide none" (
  seed: u64,
) {
  _ = check_ordinary_masks(seed)
}

test "unapproved masks act as functions in fixed programs, where plenty goes through them" {
  set_time_limit(120s)
  var total = 0
  for seed in 0..400 { total += check_ordinary_masks(u64(seed)) }
  expect total > 100
}

test "if no branch is switched off, it makes no difference that a global is a switch" {
  set_time_limit(120s)
  var compared = 0
  for seed in 0..300 {
    source = samples.generate_with_switches(u64(seed)).source
    shown = report_text(source)
    if shown.contains("Switched off") { continue }
    ordinary = source.replace("var g = false; var h = false;", "var g = 0; var h = 0;")
    expect ordinary != source and report_text(ordinary) == shown
    compared += 1
  }

  expect compared > 50
}
