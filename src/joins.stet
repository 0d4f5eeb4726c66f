// Picks the pairs of facts that are worth joining, where one path gets to an entry and another goes
// on from it.
//
// A path keeps the name of its first release, so once it has one, all the facts about a node take
// it on in the same way. There may be one of those for each call of a mask, and it would take cubic
// time to try them all for every release. So a released path is joined with just the first fact
// about each node, and any other path with every fact.
import ./flows { Flow, NodeId }
import ./listings { Fact, FactId, Listing }

// Facts that take a path on, each under the entry that it starts from.
pub type Onward {
  pub readonly all: Listing,
  firsts: Map<NodeId, Map<NodeId, FactId>>,  // By entry, and then by node.
}

pub fn Onward.new() -> Onward { Onward { all: Listing(), firsts: Map() } }

pub fn Onward.add(edit self, facts: [Fact], id: FactId) {
  proved require id < facts.size and @has_firsts(facts)
  claim @has_firsts(facts) and @all.adds_to((old self).all, facts[id].entry, id)

  fact = facts[id]
  @all.add(fact.entry, id)
  _ = @firsts.get_or_insert(fact.entry, Map()).get_or_insert(fact.node, id)
}

// Enough of the facts from this entry to get a path that flows in this way to all that they would.
pub fn Onward.ways_on(self, facts: [Fact], entry: NodeId, flow: Flow) -> List<FactId> {
  proved require @has_firsts(facts)
  claim are_enough(facts, result, @all.under(entry), flow)

  if flow is :released(_) and @firsts.get(entry) is some(firsts) {
    firsts.values()
  } else {
    copy @all.under(entry)
  }
}

fn Onward.first(self, entry: NodeId, node: NodeId) -> FactId? { (try @firsts.get(entry)).get(node) }

// The facts about calls' arguments, under the entries that they're passed to, and about the exits
// that depend on those entries. Either may be found first, so the pairs can be picked from both
// ends.
pub type Ends {
  pub readonly arguments: Listing,
  unreleased: Listing,  // Those of the arguments whose flows name no release.
  pub readonly exits: Onward,
}

pub fn Ends.new() -> Ends {
  Ends { arguments: Listing(), unreleased: Listing(), exits: Onward() }
}

pub fn Ends.add_argument(edit self, facts: [Fact], entry: NodeId, id: FactId) {
  proved require id < facts.size and @has_shortlists(facts)
  claim @has_shortlists(facts) and @arguments.adds_to((old self).arguments, entry, id)
  claim identical(@exits, (old self).exits)

  @arguments.add(entry, id)
  if facts[id].flow is not :released(_) { @unreleased.add(entry, id) }
}

pub fn Ends.add_exit(edit self, facts: [Fact], id: FactId) {
  proved require id < facts.size and @has_shortlists(facts)
  claim @has_shortlists(facts) and @exits.all.adds_to((old self).exits.all, facts[id].entry, id)
  claim identical(@arguments, (old self).arguments)

  @exits.add(facts, id)
}

// The same pairs as `ways_on` picks, as they're seen from the fact about an exit.
pub fn Ends.ways_to(self, facts: [Fact], id: FactId) -> [FactId] {
  from self
  proved require id < facts.size and @has_shortlists(facts)
  spec entry = facts[id].entry
  claim every argument in result { @arguments.under(entry).has(argument) }
  claim every argument in @arguments.under(entry) {
    result.has(argument) or stands_in(facts, @exits.all.under(entry), id, facts[argument].flow)
  }

  exit = facts[id]
  is_repeat = @exits.first(exit.entry, exit.node) is some(first) and first != id
  if is_repeat { @unreleased.under(exit.entry) } else { @arguments.under(exit.entry) }
}

// For a path that flows in this way, one of the others does all that this fact would.
pub spec fn stands_in(facts: [Fact], others: [FactId], id: FactId, flow: Flow) -> Bool {
  flow is :released(_)
    and any other in others { other != id and facts[other].node == facts[id].node }
}

pub spec fn are_enough(facts: [Fact], picked: [FactId], all: [FactId], flow: Flow) -> Bool {
  every id in picked { all.has(id) }
    and every id in all { picked.has(id) or stands_in(facts, picked, id, flow) }
}

// Each node that a listed fact is about has a first, which is one of those facts.
pub spec fn Onward.has_firsts(self, facts: [Fact]) -> Bool {
  every entry: NodeId {
    every id in @all.under(entry) {
      id < facts.size and @first(entry, facts[id].node) is not none
    }
      and every node: NodeId {
        if @first(entry, node) is some(id) {
          @all.under(entry).has(id) and id < facts.size and facts[id].node == node
        }
      }
  }
}

// The shorter lists have just the facts that they should.
pub spec fn Ends.has_shortlists(self, facts: [Fact]) -> Bool {
  @exits.has_firsts(facts) and every entry: NodeId {
    every id: FactId {
      if @arguments.under(entry).has(id) {
        id < facts.size and @unreleased.under(entry).has(id) == (facts[id].flow is not :released(_))
      } else {
        not @unreleased.under(entry).has(id)
      }
    }
  }
}
