// What a report should say about a sample, according to the plain model.
import ./model { Instruction, MaskCall }
import ./samples { Sample, name_of }
import ./trails { Trails }

data Write { line: Int, output: Text }

fn public_write(here: Instruction) -> Write? {
  :writes(output) = here.kind else return none
  if output == samples.private_output { none } else { Write { line: here.line, output } }
}

fn show_write(write: Write) -> Text { "{write.output} on line {write.line}" }
fn show_mask(call: MaskCall) -> Text { "{name_of(call.routine)} on line {call.line}" }

// `calls` has the lines of all the calls that pass the input on toward the write, unmasked.
pub data Leak { line: Int, heading: Text, calls: Set<Int> }

pub fn leaks(paths: Trails) -> List<Leak> {
  samples.secrets.flat_map(secret => leaks_of(paths, secret)).sorted_by(leak => leak.line)
}

fn leaks_of(paths: Trails, secret: Str) -> List<Leak> {
  code = paths.plain.code
  exposed = paths.from_input(secret, 0, names_masks: false).filter(trail => trail.way != :masked)
  var calls = Map<Write, Set<Int>>(), copied = Set<Write>()
  for trail in exposed {
    write = public_write(code[trail.at]) else continue
    calls[write] = Set()
    if trail.way.is_within(:copied) { copied.add(write) }
  }

  // What goes into a routine in the same way reaches the same writes, whoever calls it.
  var writes_inside = Map<model.Kind, List<Write>>()
  for at in Set.of(exposed.map(trail => trail.at)) {
    if code[at].kind is not :enters(_, _) or code[at].frame == 0 { continue }
    writes = writes_inside.get_or_insert_by(code[at].kind, () => {
      paths.inside(at, limit: :decided).filter_map(end => public_write(code[end.at]))
    })

    for write in writes { calls[write].add(code[at].line) }
  }

  calls.map((write, lines) => {
    how = if copied.has(write) { "as data" } else { "through a decision" }
    Leak { line: write.line, heading: "{secret} reaches {show_write(write)}, {how}", calls: lines }
  })
}

pub data Release { call: MaskCall, heading: Text }

pub fn releases(paths: Trails) -> List<Release> {
  samples.secrets.flat_map(secret => releases_of(paths, secret))
}

fn releases_of(paths: Trails, secret: Str) -> List<Release> {
  var writes_by_call = Map<MaskCall, Set<Write>>()
  for trail in paths.from_input(secret, 0, names_masks: true) {
    edit writes = writes_by_call.get_or_insert(trail.through else continue, Set())
    if public_write(paths.plain.code[trail.at]) is some(write) { writes.add(write) }
  }

  writes_by_call.map((call, writes) => {
    names = writes.keys().sorted_by(write => write.line).map(show_write)
    places = if names.is_empty() { "no public output" } else { names.join(", ") }
    Release { call, heading: "{show_mask(call)} releases {secret} to {places}" }
  })
}

pub fn idle_masks(paths: Trails, found: [Release]) -> List<Text> {
  paths.plain.mask_calls.difference(Set.of(found.map(release => release.call)))
    .keys()
    .map(show_mask)
}

// The routines that a run of main never goes into.
pub fn unused_functions(sample: Sample, paths: Trails) -> List<Text> {
  run = paths.plain.run_by(0).map(at => paths.plain.code[at].kind)
  routines = List.filled_by(sample.routines.size, at => Int(at))
  routines.filter(routine => not run.has(:enters(routine, :call))).map(name_of)
}
