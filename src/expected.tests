// What a report should say about a sample, according to the plain model.
import ./model { Instruction, MaskCall }
import ./samples { Sample, name_of }
import ./trails { Trails }

data Write { line: Int, output: Text }

fn write_to(outputs: [Text], here: Instruction) -> Write? {
  :writes(output) = here.kind else return none
  if outputs.has(output) { Write { line: here.line, output } } else { none }
}

fn closed_outputs(sample: Sample, secret: Str) -> List<Text> {
  samples.all_outputs.filter(output => not sample.is_open(secret, output))
}

fn show_write(write: Write) -> Text { "{write.output} on line {write.line}" }
fn show_mask(call: MaskCall) -> Text { "{name_of(call.routine)} on line {call.line}" }

// `calls` has the lines of all the calls that pass the input on toward the write, unmasked.
pub data Leak { line: Int, heading: Text, calls: Set<Int> }

pub fn leaks(sample: Sample, paths: Trails) -> List<Leak> {
  var found = List<Leak>()
  for secret in samples.secrets {
    groups = closed_outputs(sample, secret).group_by(output => sample.approved(secret, output))
    for masks, outputs in groups {
      if masks.size == sample.masks().size {
        found.append(leaks_of(paths, secret, outputs))
      } else {
        found.append(leaks_of(Trails(sample.with_only(masks)), secret, outputs))
      }
    }
  }

  found.sorted_by(leak => leak.line)
}

fn leaks_of(paths: Trails, secret: Str, outputs: [Text]) -> List<Leak> {
  code = paths.plain.code
  exposed = paths.from_input(secret, 0, names_masks: false).filter(trail => trail.way != :masked)
  var calls = Map<Write, Set<Int>>(), copied = Set<Write>()
  for trail in exposed {
    write = write_to(outputs, code[trail.at]) else continue
    calls[write] = Set()
    if trail.way.is_within(:copied) { copied.add(write) }
  }

  // What goes into a routine in the same way reaches the same writes, whoever calls it.
  var writes_inside = Map<model.Kind, List<Write>>()
  for at in Set.of(exposed.map(trail => trail.at)) {
    if code[at].kind is not :enters(_, _) or code[at].frame == 0 { continue }
    writes = writes_inside.get_or_insert_by(code[at].kind, () => {
      paths.inside(at, limit: :decided).filter_map(end => write_to(outputs, code[end.at]))
    })

    for write in writes { calls[write].add(code[at].line) }
  }

  calls.map((write, lines) => {
    how = if copied.has(write) { "as data" } else { "through a decision" }
    Leak { line: write.line, heading: "{secret} reaches {show_write(write)}, {how}", calls: lines }
  })
}

// It has a heading if it's listed, and a remark if it reaches a write that it isn't approved for.
pub data Release { call: MaskCall, heading: Text? = none, remark: Text? = none }

pub fn releases(sample: Sample, paths: Trails) -> List<Release> {
  samples.secrets.flat_map(secret => releases_of(sample, paths, secret))
}

fn releases_of(sample: Sample, paths: Trails, secret: Str) -> List<Release> {
  outputs = closed_outputs(sample, secret)
  var writes_by_call = Map<MaskCall, Set<Write>>()
  for trail in paths.from_input(secret, 0, names_masks: true) {
    edit writes = writes_by_call.get_or_insert(trail.through else continue, Set())
    if write_to(outputs, paths.plain.code[trail.at]) is some(write) { writes.add(write) }
  }

  writes_by_call.map((call, writes) => {
    var release = Release { call }, opening = show_mask(call)
    if writes.is_empty() {
      release.heading = "{opening} releases {secret} to no public output"
    }

    in_order = writes.keys().sorted_by(write => write.line)
    groups = in_order.group_by(write => sample.approved(secret, write.output).has(call.routine))
    for is_approved, group in groups {
      places = group.map(show_write).join(", ")
      if is_approved {
        release.heading = "{opening} releases {secret} to {places}"
      } else {
        release.remark = "{opening} isn't approved to release {secret} to {places}."
      }
    }

    release
  })
}

pub fn unused_allows(sample: Sample, paths: Trails) -> List<Text> {
  unused = sample.allows.filter(allow => not allow.inputs.any(input => {
    paths.from_input(input, 0, names_masks: allow.mask is not none).any(trail => {
      paths.plain.code[trail.at].kind is :writes(output)
        and allow.covers(input, output)
        and trail.through?.routine == allow.mask
    })
  }))

  unused.map(allow => "Never used: the allow on line {allow.line}.")
}

pub fn idle_masks(paths: Trails, found: [Release]) -> List<Text> {
  paths.plain.mask_calls.difference(Set.of(found.map(release => release.call)))
    .keys()
    .map(show_mask)
}

// The routines that a run of main never goes into.
pub fn unused_functions(sample: Sample, paths: Trails) -> List<Text> {
  run = paths.plain.run_by(0).map(at => paths.plain.code[at].kind)
  routines = List.filled_by(sample.routines.size, at => Int(at))
  routines.filter(routine => not run.has(:enters(routine, :call))).map(name_of)
}
