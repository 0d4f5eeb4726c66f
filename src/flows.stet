// The ways in which one value can depend on another.

// A position in the dependency graph's list of nodes.
pub type NodeId = Size

pub type Flow =
  | copied            // as data, at every step
  | decided           // through at least one condition
  | masked            // through the result of at least one mask
  | released(NodeId)  // through the result of this call of a mask, and perhaps of others

// Which masks clear their results. Any other is an ordinary function.
pub type Trust = every_mask | only(masks: List<Size>)

// Whether a private value that flows in this way still has to be kept from public outputs.
pub fn Flow.is_exposed(self) -> Bool { self is :copied | :decided }

// The flow along a path whose first part is `self` and whose second is `next`.
//
// A path is named after the first release on it. Later ones aren't lost, since each mask has both
// a `masked` edge and a `released` one, so there's a path for each.
pub fn Flow.then(self, next: Flow) -> Flow {
  // Nothing but a mask clears a value, and nothing undoes that.
  claim result.is_exposed() == (@is_exposed() and next.is_exposed())
  claim (result == :copied) == (self == :copied and next == :copied)
  claim (result is :released(_)) == (self is :released(_) or next is :released(_))
  claim if result is :released(_) { result == self or result == next }

  match (self, next) {
    (:released(_), _) => self
    (_, :released(_)) => next
    (:masked, _) | (_, :masked) => :masked
    (:decided, _) | (_, :decided) => :decided
    (:copied, :copied) => :copied
  }
}

// So a summary can stand in for the steps inside a function, wherever it's used.
pub proof fn grouping_is_ignored(a: Flow, b: Flow, c: Flow) {
  claim a.then(b).then(c) == a.then(b.then(c))
}

expect Flow.copied.then(:decided) == :decided
expect Flow.masked.then(:decided) == :masked
expect Flow.masked.then(:released(7)).then(:released(8)) == :released(7)
