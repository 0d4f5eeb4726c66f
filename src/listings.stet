// Facts about what depends on a function's entries, and lists of them by entry.
import ./flows { Flow, NodeId }

// A position in a table's list of facts.
pub type FactId = Size

// `node` depends on `entry`, in the same run of their function.
pub data Fact { entry: NodeId, node: NodeId, flow: Flow }

pub type Listing { ids: Map<NodeId, List<FactId>> }

pub fn Listing.new() -> Listing { Listing { ids: Map() } }

pub fn Listing.add(edit self, entry: NodeId, id: FactId) {
  claim @adds_to(old self, entry, id)

  @ids.get_or_insert(entry, []).push(id)
}

// They're in the order in which they were added.
pub fn Listing.under(self, entry: NodeId) -> [FactId] { @ids.get(entry) else [] }

// It has all that the earlier one had, and just this fact more.
pub spec fn Listing.adds_to(self, earlier: Listing, entry: NodeId, id: FactId) -> Bool {
  every key: NodeId {
    every other: FactId {
      @under(key).has(other) == (earlier.under(key).has(other) or (key == entry and other == id))
    }
  }
}
