// Lists of facts, each under the entry that it starts from.
//
// A path keeps the name of its first release, so once it has one, all the facts about a node take
// it on in the same way. There may be one of those for each call of a mask, and it would take cubic
// time to try them all for every release. So a listing also keeps the first fact about each node.
import ./flows { Flow, NodeId }
import ./summaries { Fact, FactId }

pub type Listing {
  all: Map<NodeId, List<FactId>>,
  firsts: Map<NodeId, Map<NodeId, FactId>>,  // By entry, and then by node.
}

pub fn Listing.new() -> Listing { Listing { all: Map(), firsts: Map() } }

// Returns whether it's the first about its node, from its entry.
pub fn Listing.add(edit self, facts: [Fact], id: FactId) -> ignorable Bool {
  proved require id < facts.size and @has_firsts(facts)
  claim @has_firsts(facts)
  claim every entry: NodeId {
    every other: FactId {
      @from(entry).has(other)
        == ((old self).from(entry).has(other) or (other == id and entry == facts[id].entry))
    }
  }

  claim result
    or any first in (old self).from(facts[id].entry) { facts[first].node == facts[id].node }

  fact = facts[id]
  @all.get_or_insert(fact.entry, []).push(id)
  edit firsts = @firsts.get_or_insert(fact.entry, Map())
  if firsts.has(fact.node) { return false }
  firsts[fact.node] = id
  true
}

pub fn Listing.from(self, entry: NodeId) -> [FactId] { @all.get(entry) else [] }

// Enough of the facts from this entry to get a path that flows in this way to all that they would.
pub fn Listing.ways_on(self, facts: [Fact], entry: NodeId, flow: Flow) -> List<FactId> {
  proved require @has_firsts(facts)
  claim every id in result { @from(entry).has(id) }
  claim every id in @from(entry) {
    result.has(id)
      or (flow is :released(_) and any first in result { facts[first].node == facts[id].node })
  }

  if flow is :released(_) and @firsts.get(entry) is some(firsts) {
    firsts.values()
  } else {
    copy @from(entry)
  }
}

spec fn Listing.first(self, entry: NodeId, node: NodeId) -> FactId? {
  (try @firsts.get(entry)).get(node)
}

// Each node that a listed fact is about has a first, which is one of those facts.
pub spec fn Listing.has_firsts(self, facts: [Fact]) -> Bool {
  every entry: NodeId {
    every id in @from(entry) {
      id < facts.size and @first(entry, facts[id].node) is not none
    }
      and every node: NodeId {
        if @first(entry, node) is some(id) {
          @from(entry).has(id) and id < facts.size and facts[id].node == node
        }
      }
  }
}
