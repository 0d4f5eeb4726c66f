import ./model
import ./printed { summaries_text }
import ./samples { Sample }
import ./trails { Trail, Trails }
import ./unswitched

test "each result is listed with the inputs that affect it, and how" {
  source = `
    private input s; public input p; public output log; private output vault; var g = 0;
    mask fn m(x) { g = x; return x; }
    fn pick(c, a, unused) { if c { return a; } return 0; }
    fn note(x) { log(x); }
    fn one() { return 1; }
    fn idle() {}
    fn main() { if p { note(m(s)); } vault(pick(s, s, p)); }
    `
  expected = `
    SUMMARIES

    mask fn m(x), line 2
      its result, before it's cleared <- x (data)
      g <- being called (decision), x (data)

    fn pick(c, a, unused), line 3
      its result <- c (decision), a (data)

    fn note(x), line 4
      log <- being called (decision), x (data)

    fn one(), line 5
      its result <- no input

    fn idle(), line 6
      has no result and no effect

    fn main(), line 7
      g <- being called (decision), s (data), p (decision), g (data)
      vault <- being called (decision), s (data, decision)
      log <- being called (decision), s (masked), p (decision)
    `
  expect summaries_text(source) == expected
}

test "the first line says whether a function returns, if anything decides that" {
  source = `
    public output log; var g = 0;
    fn serve(x) { while true { log(x); } }
    fn flip() { if 1 { while true {} } }
    fn reset() { g = 1; if g { while true {} } }
    mask fn m(x, y) { if y { while true {} } return x; }
    fn check(x) { if m(x, 0) { flip(); } }
    fn main() {}
    `
  expected = `
    SUMMARIES

    fn serve(x), line 2
      never returns
      log <- being called (decision), x (data)

    fn flip(), line 3
      has no result and no effect

    fn reset(), line 4
      g <- being called (decision)

    mask fn m(x, y), line 5
      whether it returns <- y (decision)
      its result, before it's cleared <- x (data), y (decision)

    fn check(x), line 6
      whether it returns <- x (masked)

    fn main(), line 7
      has no result and no effect
    `
  expect summaries_text(source) == expected
}

test "allows don't change the summaries" (seed: u64) {
  expect printed_causes(samples.generate_with_allows(seed, may_recurse: true).source)
    == printed_causes(samples.generate(seed, may_recurse: true).source)
}

test "a number other than zero for the `true` of a loop doesn't change the summaries" (seed: u64) {
  sample = samples.generate(seed, may_recurse: true)
  expect printed_causes(sample.with_numbered_loops(seed).source) == printed_causes(sample.source)
}

// A line for each input of each result of each function, in no particular order.
fn printed_causes(source: Str) -> List<Text> {
  text = summaries_text(source)
  var causes = List<Text>()
  for paragraph in text.trim_prefix("SUMMARIES\n\n").split_text("\n\n") {
    rows = paragraph.lines()
    expect not rows[2..].any(row => row.contains(" returns"))
    for row in rows[1..] {
      (target, inputs) = row.trim().cut_text(" <- ")
      for input in (inputs else "").replace("), ", ");").split(';') {
        causes.push("{rows[0]}: {target} <- {input}")
      }
    }
  }

  causes
}

// The same for one function, according to the plain model.
fn expected_causes(sample: Sample, paths: Trails, index: Int) -> List<Text> {
  routine = sample.routines[index]
  var exits = Map<model.Kind, Text>()
  for name in model.assigned_by(sample, index) { exits[:leaves(index, :global(name))] = name }
  if routine.text.contains("return ") {
    exits[:leaves(index, :value)] = if routine.is_mask {
      "its result, before it's cleared"
    } else {
      "its result"
    }
  }

  var causes = Map.of(exits.values(), target => (target, List<Text>()))
  if not paths.plain.fates[index].may_return { causes["never returns"] = [""] }
  for (input, ends) in trails_by_input(paths, index) {
    var ways = Map<Text, List<Text>>()
    for end in ends {
      here = paths.plain.code[end.at]
      is_own = here.frame == 0 and not end.is_below
      target = match here.kind {
        :writes(output) => output
        :leaves(callee, :returning) if is_own and callee == index and input != "being called" =>
          "whether it returns"
        _ if is_own => exits.get(here.kind) else continue
        else => continue
      }

      ways.get_or_insert(target, []).push_unique(word_for(end.way))
    }

    for target, words in ways {
      causes.get_or_insert(target, []).push("{input} ({words.sorted().join(", ")})")
    }
  }

  if causes.is_empty() { causes["has no result and no effect"] = [""] }
  keyword = if routine.is_mask { "mask fn" } else { "fn" }
  heading =
    "{keyword} {samples.name_of(index)}({routine.parameters.join(", ")}), line {routine.line}"
  var lines = List<Text>()
  for target, inputs in causes {
    if inputs.is_empty() { lines.push("{heading}: {target} <- no input") }
    for input in inputs { lines.push("{heading}: {target} <- {input}") }
  }

  lines
}

table word_for(way: trails.Way) -> Text {
  :carried or :copied => "data"
  :decided            => "decision"
  :masked             => "masked"
}

fn trails_by_input(paths: Trails, routine: Int) -> List<(Text, List<Trail>)> {
  var found =
    samples.inputs.map(input => (input, paths.from_input(input, routine, names_masks: false)))
  for at, here in paths.plain.code {
    :enters(callee, slot) = here.kind else continue
    if callee != routine or here.frame != 0 { continue }
    input: Text = if slot is :parameter(name) | :global(name) { name } else { "being called" }
    found.push((input, paths.inside(at, limit: :masked)))
  }

  found
}

// Returns how many of the causes are masked, which is the rarest way.
fn compare_with_model(sample: Sample) -> Int {
  paths = Trails(sample)
  var expected = List<Text>()
  for index in 0..sample.routines.size { expected.append(expected_causes(sample, paths, index)) }
  sample.expect_same(printed_causes(sample.source).sorted(), expected.sorted())
  expected.count(line => line.ends_with("masked)"))
}

test "the printed summaries are exactly the plain model's" (seed: u64, may_recurse: Bool) {
  _ = compare_with_model(samples.generate(seed, may_recurse))
}

test "summaries match the plain model on fixed programs, in which plenty is masked" {
  set_time_limit(5m)
  may_recurse = each(false, true)
  var total = 0
  for seed in 0..200 {
    total += compare_with_model(samples.generate(u64(seed), may_recurse))
  }

  expect total > 1000
}

test "with switches, the summaries are the model's without the switched-off branches" (seed: u64) {
  _ = compare_with_model(unswitched.take_out(samples.generate_with_switches(seed)).sample)
}
