// The terms in which the claims about summaries are stated.
part of summaries

spec fn role_of(graph: Graph, fact: Fact) -> Role {
  if fact.node < graph.nodes.size { graph.nodes[fact.node].role } else { :junction }
}

spec fn edges_of(graph: Graph, fact: Fact) -> [Edge] {
  if fact.node < graph.nodes.size { graph.nodes[fact.node].edges } else { [] }
}

// The fact that follows from one more edge.
spec fn along(fact: Fact, edge: Edge) -> Fact {
  Fact { entry: fact.entry, node: edge.to, flow: fact.flow.then(edge.flow) }
}

spec fn is_argument_for(graph: Graph, fact: Fact, entry: NodeId) -> Bool {
  role_of(graph, fact) is :argument(target, _) and target == entry
}

spec fn is_exit_from(graph: Graph, fact: Fact, entry: NodeId) -> Bool {
  role_of(graph, fact) is :exit(_, _, _) and fact.entry == entry
}

// Whether `outer` reaches an argument, and `inner` is part of the callee's summary for it.
spec fn fits(graph: Graph, outer: Fact, inner: Fact) -> Bool {
  is_argument_for(graph, outer, inner.entry) and role_of(graph, inner) is :exit(_, _, _)
}

// The fact that follows from two that fit: it reaches what that same call gets back. The zeros are
// never used, since the code panics on facts that don't fit or a node that's out of range.
spec fn across(graph: Graph, outer: Fact, inner: Fact) -> Fact {
  first = if role_of(graph, outer) is :argument(_, first_returned) { first_returned } else { 0 }
  offset = if role_of(graph, inner) is :exit(_, _, index) { index } else { 0 }
  Fact {
    entry: outer.entry,
    node: NodeId.of(first + offset) else 0,
    flow: outer.flow.then(inner.flow),
  }
}

// Each entry among the first `count` nodes depends on itself.
spec fn has_entries(graph: Graph, facts: [Fact], count: Int) -> Bool {
  every id in 0..min(count, graph.nodes.size) {
    if graph.nodes[id].role is :entry(_, _) {
      facts.has(Fact { entry: id, node: id, flow: :copied })
    }
  }
}

// Every edge has been followed from the first `count` facts.
spec fn has_edges(graph: Graph, facts: [Fact], count: Int) -> Bool {
  count <= facts.size and every id in 0..count {
    every edge in edges_of(graph, facts[id]) { facts.has(along(facts[id], edge)) }
  }
}

// Every call has been crossed for the first `count` facts.
spec fn has_calls(graph: Graph, facts: [Fact], count: Int) -> Bool {
  count <= facts.size and every a in 0..count {
    every s in 0..count {
      if fits(graph, facts[a], facts[s]) { facts.has(across(graph, facts[a], facts[s])) }
    }
  }
}

// Whether the reason gives exactly this fact, from the first `count` facts.
spec fn justifies(graph: Graph, facts: [Fact], count: Int, reason: Reason, fact: Fact) -> Bool {
  count <= facts.size and match reason {
    :start =>
      role_of(graph, fact) is :entry(_, _) and fact.entry == fact.node and fact.flow == :copied
    :edge(previous) => previous < count
      and any edge in edges_of(graph, facts[previous]) { fact == along(facts[previous], edge) }
    :call(a, s) => a < count
      and s < count
      and fits(graph, facts[a], facts[s])
      and fact == across(graph, facts[a], facts[s])
  }
}

spec fn are_justified(graph: Graph, facts: [Fact], reasons: [Reason]) -> Bool {
  reasons.size == facts.size
    and every id in 0..facts.size { justifies(graph, facts, id, reasons[id], facts[id]) }
}

// These say that an index has all of the first `count` facts that belong in it, and no others.
spec fn lists_arguments(graph: Graph, facts: [Fact], count: Int, index: Index) -> Bool {
  count <= facts.size and every entry: NodeId {
    every id: FactId {
      listed(index, entry).has(id) == (id < count and is_argument_for(graph, facts[id], entry))
    }
  }
}

spec fn lists_exits(graph: Graph, facts: [Fact], count: Int, index: Index) -> Bool {
  count <= facts.size and every entry: NodeId {
    every id: FactId {
      listed(index, entry).has(id) == (id < count and is_exit_from(graph, facts[id], entry))
    }
  }
}

// All that `summarize` claims.
pub spec fn Summaries.is_table_of(self, graph: Graph) -> Bool {
  opaque

  has_entries(graph, @facts, graph.nodes.size)
    and has_edges(graph, @facts, @facts.size)
    and has_calls(graph, @facts, @facts.size)
    and are_justified(graph, @facts, @reasons)
    and lists_arguments(graph, @facts, @facts.size, @arguments)
    and lists_exits(graph, @facts, @facts.size, @exits)
}
