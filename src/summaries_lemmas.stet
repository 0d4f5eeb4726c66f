// How two tables of one graph compare, when they may trust different masks or cover other entries.
part of summaries

pub spec fn are_comparable(from: Trust, to: Trust) -> Bool {
  from == to or from == :every_mask or to == :every_mask
}

// Whether a path that flows in this way in one table can flow as `twin` in another. It's the same
// in both, unless it goes through a mask that only the second trusts.
pub spec fn is_twin(graph: Graph, from: Trust, to: Trust, flow: Flow, twin: Flow) -> Bool {
  twin == flow
    or (to == :every_mask
      and from is :only(masks)
      and twin is :released(call)
      and graph.nodes.get(call)?.role is some(:release(mask))
      and not masks.has(mask))
}

pub spec fn has_twin(graph: Graph, from: Trust, to: Summaries, fact: Fact) -> Bool {
  opaque

  any flow: Flow {
    is_twin(graph, from, to.trust, fact.flow, flow) and to.facts.has(Fact { ..fact, flow })
  }
}

proof fn edge_is_followed(graph: Graph, table: Summaries, fact: Fact, edge: Edge) {
  require table.is_table_of(graph), table.facts.has(fact)
  require edges_of(graph, table.trust, fact).has(edge)
  claim table.facts.has(along(fact, edge))
}

proof fn edge_has_twin(graph: Graph, from: Trust, to: Summaries, fact: Fact, edge: Edge, x: Flow) {
  require to.is_table_of(graph), are_comparable(from, to.trust)
  require fact.flow.is_exposed(), edge.flow.is_exposed(), edges_of(graph, from, fact).has(edge)
  require is_twin(graph, from, to.trust, fact.flow, x), to.facts.has(Fact { ..fact, flow: x })
  claim has_twin(graph, from, to, along(fact, edge))

  twin = Fact { ..fact, flow: x }
  if not edges_of(graph, to.trust, twin).has(edge) {
    // The edge leads on from the result of a mask, so here it takes one more to get there.
    release = edges_at(graph, fact.node)[1]
    edge_is_followed(graph, to, twin, release)
  }
}

// A path that nothing clears in one table is in any other that covers its entry.
pub proof fn fact_has_twin(graph: Graph, from: Summaries, to: Summaries, id: FactId) {
  require from.is_table_of(graph), to.is_table_of(graph), are_comparable(from.trust, to.trust)
  require id < from.facts.size, from.facts[id].flow.is_exposed()
  require to.covers(graph, from.facts[id].entry)
  decreases id
  claim has_twin(graph, from.trust, to, from.facts[id])

  fact = from.facts[id]
  prove justifies(graph, from.trust, from.facts, id, from.reasons[id], fact)
  if from.reasons[id] is :edge(previous) {
    earlier = from.facts[previous]
    fact_has_twin(graph, from, to, previous)
    prove every edge in edges_of(graph, from.trust, earlier) {
      every x: Flow {
        if fact == along(earlier, edge)
            and is_twin(graph, from.trust, to.trust, earlier.flow, x)
            and to.facts.has(Fact { ..earlier, flow: x }) {
          has_twin(graph, from.trust, to, fact)
        }
      }
    } by {
      edge_has_twin(graph, from.trust, to, earlier, edge, x)
    }
  } else if from.reasons[id] is :call(argument, summary) {
    fact_has_twin(graph, from, to, argument)
    fact_has_twin(graph, from, to, summary)
  }
}
