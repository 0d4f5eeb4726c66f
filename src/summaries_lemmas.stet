// How two tables of one graph compare, when they may trust different masks or cover other entries.
part of summaries

pub spec fn are_comparable(from: Trust, to: Trust) -> Bool {
  from == to or from == :every_mask or to == :every_mask
}

// Whether a path that flows in this way in one table can flow as `twin` in another. It's the same
// in both, unless it goes through a mask that only the second trusts.
pub spec fn is_twin(graph: Graph, from: Trust, to: Trust, flow: Flow, twin: Flow) -> Bool {
  twin == flow
    or (to == :every_mask
      and from is :only(masks)
      and twin is :released(call)
      and graph.nodes.get(call)?.role is some(:release(mask))
      and not masks.has(mask))
}

pub proof fn twins_join(graph: Graph, from: Trust, to: Trust, a: Flow, b: Flow, x: Flow, y: Flow) {
  require a.is_exposed(), b.is_exposed()
  require is_twin(graph, from, to, a, x), is_twin(graph, from, to, b, y)
  claim is_twin(graph, from, to, a.then(b), x.then(y))
}

pub spec fn has_twin(graph: Graph, from: Trust, to: Summaries, fact: Fact) -> Bool {
  opaque

  any flow: Flow {
    is_twin(graph, from, to.trust, fact.flow, flow) and to.facts.has(Fact { ..fact, flow })
  }
}

proof fn twin_is_found(graph: Graph, from: Trust, to: Summaries, fact: Fact, twin: Fact) {
  require to.facts.has(twin), twin.entry == fact.entry, twin.node == fact.node
  require is_twin(graph, from, to.trust, fact.flow, twin.flow)
  claim has_twin(graph, from, to, fact)
}

proof fn edge_is_followed(graph: Graph, table: Summaries, fact: Fact, edge: Edge) {
  require table.is_table_of(graph), table.facts.has(fact)
  require edges_of(graph, table.trust, fact).has(edge)
  claim table.facts.has(along(fact, edge))
}

proof fn call_is_crossed(graph: Graph, table: Summaries, outer: Fact, inner: Fact) {
  require table.is_table_of(graph), table.facts.has(outer), table.facts.has(inner)
  require fits(graph, outer, inner)
  claim table.facts.has(across(graph, outer, inner))
}

pub proof fn callee_is_covered(graph: Graph, table: Summaries, fact: Fact) {
  require table.is_table_of(graph), table.facts.has(fact)
  claim if graph.nodes.get(fact.node)?.role is some(:argument(entry, _)) {
    table.covers(graph, entry)
  }
}

proof fn edge_has_twin(graph: Graph, from: Trust, to: Summaries, fact: Fact, edge: Edge, x: Flow) {
  require to.is_table_of(graph), are_comparable(from, to.trust)
  require fact.flow.is_exposed(), edge.flow.is_exposed(), edges_of(graph, from, fact).has(edge)
  require is_twin(graph, from, to.trust, fact.flow, x), to.facts.has(Fact { ..fact, flow: x })
  claim has_twin(graph, from, to, along(fact, edge))

  twin = Fact { ..fact, flow: x }
  if edges_of(graph, to.trust, twin).has(edge) {
    edge_is_followed(graph, to, twin, edge)
    twins_join(graph, from, to.trust, fact.flow, edge.flow, x, edge.flow)
    twin_is_found(graph, from, to, along(fact, edge), along(twin, edge))
  } else {
    // The edge leads on from the result of a mask, so here it takes one more to get there.
    release = edges_at(graph, fact.node)[1]
    edge_is_followed(graph, to, twin, release)
    edge_is_followed(graph, to, along(twin, release), edge)
    twin_is_found(graph, from, to, along(fact, edge), along(along(twin, release), edge))
  }
}

proof fn call_has_twin(graph: Graph, from: Trust, to: Summaries, outer: Fact, inner: Fact) {
  require to.is_table_of(graph), fits(graph, outer, inner)
  require outer.flow.is_exposed(), inner.flow.is_exposed()
  require has_twin(graph, from, to, outer), has_twin(graph, from, to, inner)
  claim has_twin(graph, from, to, across(graph, outer, inner))

  prove every x: Flow {
    every y: Flow {
      if is_twin(graph, from, to.trust, outer.flow, x)
          and is_twin(graph, from, to.trust, inner.flow, y)
          and to.facts.has(Fact { ..outer, flow: x })
          and to.facts.has(Fact { ..inner, flow: y }) {
        has_twin(graph, from, to, across(graph, outer, inner))
      }
    }
  } by {
    (first, second) = (Fact { ..outer, flow: x }, Fact { ..inner, flow: y })
    call_is_crossed(graph, to, first, second)
    twins_join(graph, from, to.trust, outer.flow, inner.flow, x, y)
    twin_is_found(graph, from, to, across(graph, outer, inner), across(graph, first, second))
  }
}

// A path that nothing clears in one table is in any other that covers its entry.
pub proof fn fact_has_twin(graph: Graph, from: Summaries, to: Summaries, id: FactId) {
  require from.is_table_of(graph), to.is_table_of(graph), are_comparable(from.trust, to.trust)
  require id < from.facts.size, from.facts[id].flow.is_exposed()
  require to.covers(graph, from.facts[id].entry)
  decreases id
  claim has_twin(graph, from.trust, to, from.facts[id])

  fact = from.facts[id]
  prove from.reasons.size == from.facts.size
  prove justifies(graph, from.trust, from.facts, id, from.reasons[id], fact)
  if from.reasons[id] is :edge(previous) {
    earlier = from.facts[previous]
    fact_has_twin(graph, from, to, previous)
    prove every edge in edges_of(graph, from.trust, earlier) {
      every x: Flow {
        if fact == along(earlier, edge)
            and is_twin(graph, from.trust, to.trust, earlier.flow, x)
            and to.facts.has(Fact { ..earlier, flow: x }) {
          has_twin(graph, from.trust, to, fact)
        }
      }
    } by {
      edge_has_twin(graph, from.trust, to, earlier, edge, x)
    }
  } else if from.reasons[id] is :call(argument, summary) {
    outer = from.facts[argument]
    fact_has_twin(graph, from, to, argument)
    prove every flow: Flow {
      if to.facts.has(Fact { ..outer, flow }) { to.covers(graph, from.facts[summary].entry) }
    } by {
      callee_is_covered(graph, to, Fact { ..outer, flow })
    }

    fact_has_twin(graph, from, to, summary)
    call_has_twin(graph, from.trust, to, outer, from.facts[summary])
  } else {
    twin_is_found(graph, from.trust, to, fact, fact)
  }
}
