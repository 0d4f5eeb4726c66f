// Follows values along the plain model's links.
import ./model { MaskCall, Model }
import ./samples

// A path has the last of these that any of its steps has.
pub type Way =
  | carried  // Nothing is assigned on the way.
  | copied
  | decided
  | masked

pub fn Way.is_within(self, limit: Way) -> Bool { Int(self) <= Int(limit) }

fn Way.join(self, other: Way) -> Way {
  if @is_within(other) { other } else { self }
}

pub fn way_of(plain: Model, link: model.Link) -> Way {
  match plain.code[link.to].kind {
    :masks(_) => :masked
    _ if link.is_decision => :decided
    :assigns(_) => :copied
    else => :carried
  }
}

// The end of a path.
pub data Trail {
  at: Int,
  way: Way = :carried,
  through: MaskCall? = none,  // A mask that the value has passed, if it's being followed there.
  is_below: Bool = false,  // It went into a stand-alone copy for a hollow call, and can't come out.
}

pub type Trails {
  pub readonly plain: Model,
  exits: Map<Int, List<Trail>> = Map(),  // Where each way into a hollow call comes out of it.
}

// Each round allows one more level of recursion, until that makes no difference.
pub fn Trails.new(sample: samples.Sample) -> Trails {
  var trails = Trails { plain: model.build(sample) }
  loop {
    exits = trails.hollow_exits()
    if exits.all((entry, found) => trails.exits.get(entry)?.size == found.size) { return trails }
    trails.exits = exits
  }
}

// What's true of a stand-alone copy is true of each hollow call of it.
fn Trails.hollow_exits(self) -> Map<Int, List<Trail>> {
  (code, originals) = (@plain.code, @plain.originals)
  hollow = Map.of(originals.keys(), at => ((code[at].inner, originals[at]), at))
  entries = originals.keys().filter(at => code[at].kind is :enters(_, _))
  across = Map.of(Set.of(entries.map(at => originals[at])).keys(), at => (at, @across(at)))
  Map.of(entries, at => {
    (at, across[originals[at]].map(exit => Trail { ..exit, at: hollow[(code[at].inner, exit.at)] }))
  })
}

// Which paths to follow.
data Scope {
  frame: Int? = none,       // They go no further than the end of the call that has this frame.
  callers: List<Int> = [],  // The hollow calls by which they may leave the copy that they start in.
  may_stay: Bool = true,    // Whether they may end inside a hollow call.
  limit: Way = :masked,
  names_masks: Bool = true,  // Whether to fill in `through`, which makes many more paths.
}

fn Trails.follow(self, starts: [Int], scope: Scope) -> List<Trail> {
  var trails = Set.of(starts.map(at => Trail { at })), next = 0
  while next < trails.size {
    trail = trails.key_at(next)
    next += 1
    here = @plain.code[trail.at]
    if here.is_end_of(scope.frame) and not trail.is_below { continue }
    if not trail.way.is_within(scope.limit) { continue }
    if scope.names_masks and here.kind is :masks(mask) and trail.through is none {
      trails.add(Trail { ..trail, through: mask })
    }

    for link in @plain.links[trail.at] {
      trails.add(Trail { ..trail, at: link.to, way: trail.way.join(way_of(@plain, link)) })
    }

    // A path either comes out of the same hollow call, or stays in the callee.
    if here.kind is :enters(_, _) and here.is_hollow {
      for exit in @exits.get(trail.at) else [] {
        through = trail.through else exit.through
        trails.add(Trail { ..trail, at: exit.at, way: trail.way.join(exit.way), through })
      }

      if scope.may_stay {
        trails.add(Trail { ..trail, at: @plain.originals[trail.at], is_below: true })
      }
    }

    if here.kind is :leaves(_, _) and here.frame == 0 and not trail.is_below {
      for at in scope.callers {
        if @plain.originals[at] == trail.at { trails.add(Trail { ..trail, at }) }
      }
    }
  }

  trails.keys().filter(trail => trail.way.is_within(scope.limit))
}

// Where something that goes into a call comes out of it again.
pub fn Trails.across(self, entry: Int) -> List<Trail> {
  frame = @plain.code[entry].inner
  @follow([entry], Scope { frame, may_stay: false })
    .filter(end => @plain.code[end.at].is_end_of(frame))
}

// Where an input goes during a call of a routine.
pub fn Trails.from_input(self, input: Str, routine: Int, names_masks: Bool) -> List<Trail> {
  can_run = @plain.run_by(routine)
  reads = can_run.filter(at => @plain.code[at].kind == :reads(input))
  @follow(reads, Scope { callers: can_run.filter(at => @plain.code[at].is_hollow), names_masks })
}

// Where something that goes into a call gets to before that call returns.
pub fn Trails.inside(self, entry: Int, limit: Way) -> List<Trail> {
  @follow([entry], Scope { frame: @plain.code[entry].inner, limit, names_masks: false })
}
