// The terms in which the claims about the search are stated.
part of tracing

spec fn role_at(analysis: Analysis, node: NodeId) -> Role {
  if node < analysis.graph.nodes.size { analysis.graph.nodes[node].role } else { :junction }
}

spec fn is_stop(analysis: Analysis, fact: Fact) -> Bool {
  role_at(analysis, fact.node) is :argument(_, _) | :write(_, :public)
    or fact.flow == :released(fact.node)
}

spec fn has_stops(analysis: Analysis, stops: Stops, count: Int) -> Bool {
  facts = analysis.summaries.facts
  every id in 0..min(count, facts.size) {
    if is_stop(analysis, facts[id]) { stops_from(stops, facts[id].entry).has(id) }
  }
}

// Whether the search has the place that this fact leads to from `place`.
spec fn leads_on(analysis: Analysis, found: Search, place: Place, fact: Fact) -> Bool {
  node = if role_at(analysis, fact.node) is :argument(entry, _) { entry } else { fact.node }
  found.places.has(Place { node, flow: place.flow.then(fact.flow) })
}

spec fn is_followed(analysis: Analysis, found: Search, place: Place) -> Bool {
  every fact in analysis.summaries.facts {
    if fact.entry == place.node and is_stop(analysis, fact) {
      leads_on(analysis, found, place, fact)
    }
  }
}

spec fn is_exposed_write(analysis: Analysis, place: Place) -> Bool {
  place.flow is :copied | :decided and role_at(analysis, place.node) is :write(_, _)
}
