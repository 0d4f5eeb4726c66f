// The terms in which the claims about summaries are stated.
part of summaries

spec fn role_of(graph: Graph, fact: Fact) -> Role {
  if fact.node < graph.nodes.size { graph.nodes[fact.node].role } else { :junction }
}

spec fn edges_at(graph: Graph, node: NodeId) -> [Edge] {
  if node < graph.nodes.size { graph.nodes[node].edges } else { [] }
}

// A node's own edges, unless it's the result of a mask which may not be trusted. Then there are
// none if it is, and otherwise those that lead on from its release.
spec fn edges_of(graph: Graph, trust: Trust, fact: Fact) -> [Edge] {
  own = edges_at(graph, fact.node)
  :only(masks) = trust else return own
  :mask_result(call) = role_of(graph, fact) else return own
  if graph.nodes.get(call)?.role is some(:release(mask)) and not masks.has(mask) {
    edges_at(graph, call)
  } else {
    []
  }
}

// The fact that follows from one more edge.
spec fn along(fact: Fact, edge: Edge) -> Fact {
  Fact { entry: fact.entry, node: edge.to, flow: fact.flow.then(edge.flow) }
}

spec fn is_argument_for(graph: Graph, fact: Fact, entry: NodeId) -> Bool {
  role_of(graph, fact) is :argument(target, _) and target == entry
}

spec fn is_exit_from(graph: Graph, fact: Fact, entry: NodeId) -> Bool {
  role_of(graph, fact) is :exit(_, _, _) and fact.entry == entry
}

// Whether `outer` reaches an argument, and `inner` is part of the callee's summary for it.
spec fn fits(graph: Graph, outer: Fact, inner: Fact) -> Bool {
  is_argument_for(graph, outer, inner.entry) and role_of(graph, inner) is :exit(_, _, _)
}

// The fact that follows from two that fit: it reaches what that same call gets back. The zeros are
// never used, since the code panics on facts that don't fit or a node that's out of range.
spec fn across(graph: Graph, outer: Fact, inner: Fact) -> Fact {
  first = if role_of(graph, outer) is :argument(_, first_returned) { first_returned } else { 0 }
  offset = if role_of(graph, inner) is :exit(_, _, index) { index } else { 0 }
  Fact {
    entry: outer.entry,
    node: NodeId.of(first + offset) else 0,
    flow: outer.flow.then(inner.flow),
  }
}

// The entry depends on itself, which is where every path from it starts.
spec fn has_entry(facts: [Fact], entry: NodeId) -> Bool {
  facts.has(Fact { entry, node: entry, flow: :copied })
}

// Whatever entry one of the first `count` facts is passed to is in the table.
spec fn has_callees(graph: Graph, facts: [Fact], count: Int) -> Bool {
  count <= facts.size and every id in 0..count {
    if role_of(graph, facts[id]) is :argument(entry, _) { has_entry(facts, entry) }
  }
}

// Every edge has been followed from the first `count` facts.
spec fn has_edges(graph: Graph, trust: Trust, facts: [Fact], count: Int) -> Bool {
  count <= facts.size and every id in 0..count {
    every edge in edges_of(graph, trust, facts[id]) { facts.has(along(facts[id], edge)) }
  }
}

// Every call has been crossed for the first `count` facts.
spec fn has_calls(graph: Graph, facts: [Fact], count: Int) -> Bool {
  count <= facts.size and every a in 0..count {
    every s in 0..count {
      if fits(graph, facts[a], facts[s]) { facts.has(across(graph, facts[a], facts[s])) }
    }
  }
}

// Whether the reason gives exactly this fact, from the first `count` facts.
spec fn justifies(
  graph: Graph,
  trust: Trust,
  facts: [Fact],
  count: Int,
  reason: Reason,
  fact: Fact,
) -> Bool {
  count <= facts.size and match reason {
    :start =>
      role_of(graph, fact) is :entry(_, _) and fact.entry == fact.node and fact.flow == :copied
    :edge(previous) => previous < count and any edge in edges_of(graph, trust, facts[previous]) {
      fact == along(facts[previous], edge)
    }
    :call(a, s) => a < count
      and s < count
      and fits(graph, facts[a], facts[s])
      and fact == across(graph, facts[a], facts[s])
  }
}

spec fn are_justified(graph: Graph, trust: Trust, facts: [Fact], reasons: [Reason]) -> Bool {
  reasons.size == facts.size
    and every id in 0..facts.size { justifies(graph, trust, facts, id, reasons[id], facts[id]) }
}

// These say that a listing has all of the first `count` facts that belong in it, and no others.
spec fn lists_arguments(graph: Graph, facts: [Fact], count: Int, arguments: Listing) -> Bool {
  count <= facts.size and every entry: NodeId {
    every id: FactId {
      arguments.under(entry).has(id) == (id < count and is_argument_for(graph, facts[id], entry))
    }
  }
}

spec fn lists_exits(graph: Graph, facts: [Fact], count: Int, exits: Listing) -> Bool {
  count <= facts.size and every entry: NodeId {
    every id: FactId {
      exits.under(entry).has(id) == (id < count and is_exit_from(graph, facts[id], entry))
    }
  }
}

spec fn lists_ends(graph: Graph, facts: [Fact], count: Int, ends: Ends) -> Bool {
  lists_arguments(graph, facts, count, ends.arguments)
    and lists_exits(graph, facts, count, ends.exits.all)
    and ends.has_shortlists(facts)
}

// If the node is an entry, the table has the paths from it.
pub spec fn Summaries.covers(self, graph: Graph, node: NodeId) -> Bool {
  if graph.nodes.get(node)?.role is some(:entry(_, _)) { has_entry(@facts, node) }
}

// All that `summarize` claims, apart from where it starts.
pub spec fn Summaries.is_table_of(self, graph: Graph) -> Bool {
  opaque

  has_callees(graph, @facts, @facts.size)
    and has_edges(graph, @trust, @facts, @facts.size)
    and has_calls(graph, @facts, @facts.size)
    and are_justified(graph, @trust, @facts, @reasons)
    and lists_arguments(graph, @facts, @facts.size, @arguments)
}
