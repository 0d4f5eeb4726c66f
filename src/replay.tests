// Replays a printed chain in the plain model, a step at a time.
import ./model { Kind, Link, Model }
import ./printed { Step }
import ./samples { name_of }
import ./trails { Trails, Way, way_of }

data Position {
  at: Int,
  open: List<Int> = [],            // Where it went into each call that it hasn't yet left.
  shown: List<(Kind, Kind)> = [],  // How it went into, and came out of, those that it has left.
}

// Whether the model has a path that takes exactly these steps, and flows in no way beyond `limit`.
pub fn is_real(paths: Trails, steps: [Step], limit: Way) -> Bool {
  plain = paths.plain
  can_run = plain.run_by(0)
  callers = can_run.filter(at => plain.code[at].is_hollow)
  starts = can_run.filter(at => {
    here = plain.code[at]
    here.kind is :reads(input)
      and steps.first() == Step { line: here.line, note: "{input} is read" }
  })

  var positions = starts.map(at => Position { at })
  for step in steps[1..] {
    positions =
      Set.of(positions.flat_map(from => advance(paths, callers, from, step, limit))).keys()
  }

  not positions.is_empty()
}

fn advance(
  paths: Trails,
  callers: [Int],
  from: Position,
  step: Step,
  limit: Way,
) -> List<Position> {
  plain = paths.plain
  var found = List<Position>()
  for link in next_steps(paths, from.at).flat_map(link => with_hollow_exits(plain, callers, link)) {
    here = plain.code[link.to]
    if here.line != step.line or not way_of(plain, link).is_within(limit) { continue }
    if step.note == note_for(here.kind, link.is_decision) {
      if moved(plain, from, link.to) is some(position) { found.push(position) }
    } else if here.kind is :enters(callee, _)
        and step.note == "goes through {name_of(callee)} again, as above" {
      for exit in paths.across(link.to) {
        if exit.way.is_within(limit) and from.shown.has((here.kind, plain.code[exit.at].kind)) {
          found.push(Position { ..from, at: exit.at })
        }
      }
    }
  }

  found
}

// The way out of a stand-alone copy stands for that of each hollow call of it.
fn with_hollow_exits(plain: Model, callers: [Int], link: Link) -> List<Link> {
  if plain.code[link.to].frame != 0 { return [link] }
  callers.filter(at => plain.originals[at] == link.to).map(to => Link { ..link, to })
}

// A chain has to come out of the call that it went into. If it started inside, any call will do.
fn moved(plain: Model, from: Position, at: Int) -> Position? {
  var position = Position { ..from, at }
  here = plain.code[at]
  if here.kind is :enters(_, _) {
    position.open.push(at)
    if here.is_hollow { position.at = plain.originals[at] }
  } else if here.kind is :leaves(_, _) and position.open.pop() is some(entry) {
    if plain.code[entry].inner != here.inner { return none }
    position.shown.push_unique((plain.code[entry].kind, here.kind))
  }

  position
}

// A chain may pass over a call that only carries a global, but not over one that it goes into.
fn next_steps(paths: Trails, start: Int) -> List<Link> {
  plain = paths.plain
  first = plain.code[start]
  frame = if first.kind is :enters(_, _) { first.inner } else { first.frame }
  var seen = Set<Link>(), pending: List<Int> = [start]
  while pending.pop() is some(at) {
    for link in plain.links[at] {
      here = plain.code[link.to]
      is_own = here.frame == frame or here.is_end_of(frame)
      if (link.is_decision and not is_own) or not seen.add(link) { continue }
      if here.kind is :enters(_, :global(_)) {
        for exit in paths.across(link.to) {
          if exit.way == :carried and plain.code[exit.at].kind is :leaves(_, :global(_)) {
            pending.push(exit.at)
          }
        }
      }
    }
  }

  seen.keys()
}

fn note_for(kind: Kind, is_decision: Bool) -> Text? {
  match kind {
    :hidden | :reads(_) => none
    :assigns(name) if is_decision => "decides whether {name} is set"
    :assigns(name) => "stored in {name}"
    :returns if is_decision => "decides what is returned"
    :returns => "returned"
    :writes(name) if is_decision => "decides whether {name} is written"
    :writes(name) => "written to {name}"
    :tests => "tested"
    :masks(_) => "MASKED"
    :enters(callee, :parameter(name)) => "passed to {name_of(callee)} as {name}"
    :enters(callee, :global(name)) => "goes into {name_of(callee)} in {name}"
    :enters(callee, _) => "decides whether {name_of(callee)} is called"
    :leaves(callee, :global(name)) => "comes out of {name_of(callee)} in {name}"
    :leaves(callee, :returning) => "decides whether {name_of(callee)} returns"
    :leaves(callee, _) => "comes back from {name_of(callee)}"
  }
}
