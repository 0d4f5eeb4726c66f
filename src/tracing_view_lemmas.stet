// How routes carry over between two analyses of one program that may trust different masks.
part of tracing

spec fn is_twin(from: Analysis, to: Analysis, flow: Flow, twin: Flow) -> Bool {
  summaries.is_twin(to.graph.value, from.summaries.trust, to.summaries.trust, flow, twin)
}

spec fn can_compare(from: Analysis, to: Analysis, entry: NodeId) -> Bool {
  from.is_view_of(to)
    and summaries.are_comparable(from.summaries.trust, to.summaries.trust)
    and to.summaries.covers(to.graph.value, entry)
}

// The second analysis gets to the same node, and can go on from there.
spec fn reaches_twin(from: Analysis, to: Analysis, entry: NodeId, place: Place) -> Bool {
  opaque

  to.summaries.covers(to.graph.value, place.node) and any flow: Flow {
    is_twin(from, to, place.flow, flow) and reaches(to, start_at(entry), Place { ..place, flow })
  }
}

proof fn twin_is_reached(from: Analysis, to: Analysis, entry: NodeId, place: Place, flow: Flow) {
  require to.summaries.covers(to.graph.value, place.node), is_twin(from, to, place.flow, flow)
  require reaches(to, start_at(entry), Place { ..place, flow })
  claim reaches_twin(from, to, entry, place)
}

proof fn step_has_twin(
  from: Analysis,
  to: Analysis,
  entry: NodeId,
  here: Place,
  id: FactId,
  next: Place,
  flow: Flow,
) {
  require can_compare(from, to, here.node), step(from, here, id) == next, next.flow.is_exposed()
  require is_twin(from, to, here.flow, flow), reaches(to, start_at(entry), Place { ..here, flow })
  claim reaches_twin(from, to, entry, next)

  fact = from.summaries.facts[id]
  summaries.fact_has_twin(to.graph.value, from.summaries, to.summaries, id)
  prove every at in 0..to.summaries.facts.size {
    if to.summaries.facts[at] == Fact { ..fact, flow: to.summaries.facts[at].flow }
        and is_twin(from, to, fact.flow, to.summaries.facts[at].flow) {
      reaches_twin(from, to, entry, next)
    }
  } by {
    twin = to.summaries.facts[at]
    joined = flow.then(twin.flow)
    one_step_more(to, start_at(entry), Place { ..here, flow }, at, Place { ..next, flow: joined })
  }
}

proof fn route_has_twin(from: Analysis, to: Analysis, entry: NodeId, route: [FactId]) {
  require can_compare(from, to, entry)
  claim if end_of(from, start_at(entry), route) is some(end) and end.flow.is_exposed() {
    reaches_twin(from, to, entry, end)
  }

  id = route.last() else {
    reaches_itself(to, start_at(entry))
    twin_is_reached(from, to, entry, start_at(entry), :copied)
    return
  }

  route_has_twin(from, to, entry, route[..route.size - 1])
  here = end_of(from, start_at(entry), route[..route.size - 1]) else return
  next = step(from, here, id) else return
  if not next.flow.is_exposed() { return }
  prove every flow: Flow {
    if is_twin(from, to, here.flow, flow) and reaches(to, start_at(entry), Place { ..here, flow }) {
      reaches_twin(from, to, entry, next)
    }
  } by {
    step_has_twin(from, to, entry, here, id, next, flow)
  }
}

proof fn place_has_twin(from: Analysis, to: Analysis, entry: NodeId, place: Place) {
  require can_compare(from, to, entry), place.flow.is_exposed()
  require reaches(from, start_at(entry), place)
  claim reaches_twin(from, to, entry, place)

  prove every route: AnyRoute {
    if end_of(from, start_at(entry), route.facts) == place { reaches_twin(from, to, entry, place) }
  } by {
    route_has_twin(from, to, entry, route.facts)
  }
}

// A table that trusts the right masks misses none of the leaks that any other would show.
proof fn table_has_leaks(
  analysis: Analysis,
  own: Analysis,
  found: Search,
  entry: NodeId,
  leaks: [Leak],
) {
  require own.is_view_of(analysis), own.summaries.covers(own.graph.value, entry)
  require is_exact(own, found), found.places.key_at(0) == start_at(entry)
  require private_input(analysis, entry) is some(input) and every place, _ in found.places {
    if is_leak_here(own, input, place) { leaks.any(leak => reports(leak, input, place)) }
  }

  claim has_leaks_past(analysis, own.summaries.trust, entry, leaks)

  prove every place: Place {
    every view: Analysis {
      if place.flow.is_exposed() and shows(view, analysis, own.summaries.trust, entry, place) {
        reaches(own, start_at(entry), place)
      }
    }
  } by {
    place_has_twin(view, own, entry, place)
  }
}

// So an output that isn't at risk needs no table of its own.
proof fn leak_is_at_risk(
  analysis: Analysis,
  trust: Trust,
  entry: NodeId,
  input: Str,
  place: Place,
) {
  require analysis.is_traceable(), is_private_entry(analysis, entry)
  require leaks_past(analysis, trust, entry, input, place)
  claim any flow: Flow {
    reaches(analysis, start_at(entry), Place { ..place, flow })
      and is_at_risk(analysis, input, Place { ..place, flow })
  }

  prove every view: Analysis {
    if shows(view, analysis, trust, entry, place) {
      any flow: Flow {
        reaches(analysis, start_at(entry), Place { ..place, flow })
          and is_at_risk(analysis, input, Place { ..place, flow })
      }
    }
  } by {
    place_has_twin(view, analysis, entry, place)
  }
}

// A public write that's reached with no mask at all is past whatever masks are approved for it.
proof fn allows_hide_nothing(analysis: Analysis, entry: NodeId, leaks: [Leak]) {
  require analysis.is_traceable(),
    every trust: Trust { has_leaks_past(analysis, trust, entry, leaks) }
  claim has_all_leaks(analysis, entry, leaks)

  input = private_input(analysis, entry) else return
  prove every place: Place {
    if reaches(analysis, start_at(entry), place) and is_exposed_write(analysis, place) {
      leaks.any(leak => reports(leak, input, place))
    }
  } by {
    if role_at(analysis, place.node) is :write(output, _) {
      trust = analysis.policy.trust(input, output)
      prove shows(analysis, analysis, trust, entry, place)
      prove leaks_past(analysis, trust, entry, input, place)
    }
  }
}
