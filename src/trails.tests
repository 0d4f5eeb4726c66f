// Follows values along the plain model's links.
import ./model { Model }
import ./samples

// A path has the last of these that any of its steps has.
pub type Way =
  | carried  // Nothing is assigned on the way.
  | copied
  | decided
  | masked

pub fn Way.is_within(self, limit: Way) -> Bool { Int(self) <= Int(limit) }

fn Way.join(self, other: Way) -> Way {
  if @is_within(other) { other } else { self }
}

pub fn way_of(plain: Model, link: model.Link) -> Way {
  match plain.code[link.to].kind {
    :masks => :masked
    _ if link.is_decision => :decided
    :assigns(_) => :copied
    else => :carried
  }
}

// The end of a path. `through` is a mask that the value has passed, if it's being followed there.
pub data Trail { at: Int, way: Way = :carried, through: Int? = none }

// Goes no further than the end of the call that has this frame.
fn follow(plain: Model, starts: [Int], frame: Int?) -> List<Trail> {
  var trails = Set.of(starts.map(at => Trail { at })), next = 0
  while next < trails.size {
    trail = trails.key_at(next)
    next += 1
    here = plain.code[trail.at]
    if here.is_end_of(frame) { continue }
    if here.kind is :masks and trail.through is none {
      trails.add(Trail { ..trail, through: trail.at })
    }

    for link in plain.links[trail.at] {
      trails.add(Trail { ..trail, at: link.to, way: trail.way.join(way_of(plain, link)) })
    }
  }

  trails.keys()
}

// Where something that goes into a call comes out of it again.
pub fn across(plain: Model, entry: Int) -> List<Trail> {
  frame = plain.code[entry].inner
  follow(plain, [entry], frame).filter(trail => plain.code[trail.at].is_end_of(frame))
}

// Everything that should be found about one secret, with a line of text for each thing.
pub fn findings(plain: Model, secret: Str) -> Set<Text> {
  var found = Set<Text>()
  reads = plain.links.keys().filter(at => plain.code[at].kind == :reads(secret))
  for trail in follow(plain, reads, none) {
    here = plain.code[trail.at]
    is_public = here.kind is :writes(output) and output != samples.private_output
    if trail.through is some(at) {
      mask = plain.code[at].line
      found.add("mask {mask}")
      if is_public { found.add("mask {mask} to {here.line}") }
    } else if is_public and trail.way != :masked {
      found.add("leak {here.line}")
      if trail.way.is_within(:copied) { found.add("copy {here.line}") }
    }
  }

  found
}
