// Replays a printed chain in the plain model, a step at a time.
import ./model { Kind, Link, Model }
import ./printed { Step }
import ./samples { name_of }
import ./trails { Way }

data Position {
  at: Int,
  open: List<Int> = [],            // Where it went into each call that it hasn't yet left.
  shown: List<(Kind, Kind)> = [],  // How it went into, and came out of, those that it has left.
}

// Whether the model has a path that takes exactly these steps, and flows in no way beyond `limit`.
pub fn is_real(plain: Model, steps: [Step], limit: Way) -> Bool {
  starts = plain.links.keys().filter(at => {
    here = plain.code[at]
    here.kind is :reads(input)
      and steps.first() == Step { line: here.line, note: "{input} is read" }
  })

  var positions = starts.map(at => Position { at })
  for step in steps[1..] {
    positions = Set.of(positions.flat_map(from => advance(plain, from, step, limit))).keys()
  }

  not positions.is_empty()
}

fn advance(plain: Model, from: Position, step: Step, limit: Way) -> List<Position> {
  var found = List<Position>()
  for link in next_steps(plain, from.at) {
    here = plain.code[link.to]
    if here.line != step.line or not trails.way_of(plain, link).is_within(limit) { continue }
    if step.note == note_for(here.kind, link.is_decision) {
      found.push(moved(plain, from, link.to))
    } else if here.kind is :enters(callee, _)
        and step.note == "goes through {name_of(callee)} again, as above" {
      for exit in trails.across(plain, link.to) {
        if exit.way.is_within(limit) and from.shown.has((here.kind, plain.code[exit.at].kind)) {
          found.push(Position { ..from, at: exit.at })
        }
      }
    }
  }

  found
}

fn moved(plain: Model, from: Position, at: Int) -> Position {
  var position = Position { ..from, at }
  kind = plain.code[at].kind
  if kind is :enters(_, _) { position.open.push(at) }
  if kind is :leaves(_, _) and position.open.pop() is some(entry) {
    position.shown.push_unique((plain.code[entry].kind, kind))
  }

  position
}

// A chain may pass over a call that only carries a global, but not over one that it goes into.
fn next_steps(plain: Model, start: Int) -> List<Link> {
  first = plain.code[start]
  frame = if first.kind is :enters(_, _) { first.inner } else { first.frame }
  var seen = Set<Link>(), pending: List<Int> = [start]
  while pending.pop() is some(at) {
    for link in plain.links[at] {
      here = plain.code[link.to]
      if (link.is_decision and here.frame != frame) or not seen.add(link) { continue }
      if here.kind is :hidden { pending.push(link.to) }
      if here.kind is :enters(_, :global(_)) {
        for exit in trails.across(plain, link.to) {
          if exit.way == :carried and plain.code[exit.at].kind is :leaves(_, :global(_)) {
            pending.push(exit.at)
          }
        }
      }
    }
  }

  seen.keys()
}

fn note_for(kind: Kind, is_decision: Bool) -> Text? {
  match kind {
    :hidden | :reads(_) => none
    :assigns(name) if is_decision => "decides whether {name} is set"
    :assigns(name) => "stored in {name}"
    :returns if is_decision => "decides what is returned"
    :returns => "returned"
    :writes(name) if is_decision => "decides whether {name} is written"
    :writes(name) => "written to {name}"
    :tests => "tested"
    :masks => "MASKED"
    :enters(callee, :parameter(name)) => "passed to {name_of(callee)} as {name}"
    :enters(callee, :global(name)) => "goes into {name_of(callee)} in {name}"
    :enters(callee, _) => "decides whether {name_of(callee)} is called"
    :leaves(callee, :global(name)) => "comes out of {name_of(callee)} in {name}"
    :leaves(callee, _) => "comes back from {name_of(callee)}"
  }
}
