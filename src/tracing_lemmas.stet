// The inductions on routes that the claims about the search need.
part of tracing

proof fn route_reaches(analysis: Analysis, from: Place, route: AnyRoute, to: Place) {
  require end_of(analysis, from, route.facts) == to
  claim reaches(analysis, from, to)
}

proof fn reaches_itself(analysis: Analysis, place: Place) {
  claim reaches(analysis, place, place)

  route_reaches(analysis, place, AnyRoute { facts: [] }, place)
}

proof fn one_step_more(analysis: Analysis, from: Place, middle: Place, id: FactId, to: Place) {
  require reaches(analysis, from, middle), step(analysis, middle, id) == to
  claim reaches(analysis, from, to)

  prove every route: AnyRoute {
    if end_of(analysis, from, route.facts) == middle { reaches(analysis, from, to) }
  } by {
    route_reaches(analysis, from, AnyRoute { facts: route.facts + [id] }, to)
  }
}

proof fn one_step_first(
  analysis: Analysis,
  from: Place,
  id: FactId,
  middle: Place,
  rest: [FactId],
) {
  require step(analysis, from, id) == middle
  claim end_of(analysis, from, [id] + rest) == end_of(analysis, middle, rest)

  if rest.size > 0 {
    one_step_first(analysis, from, id, middle, rest[..rest.size - 1])
  }
}

proof fn place_is_reached(analysis: Analysis, found: Search, at: Int) {
  require is_justified(analysis, found), 0 <= at < found.places.size
  decreases at
  claim reaches(analysis, found.places.key_at(0), found.places.key_at(at))

  start = found.places.key_at(0)
  if at == 0 {
    reaches_itself(analysis, start)
  } else {
    way = found.places.value_at(at)[0]
    place_is_reached(analysis, found, way.origin)
    one_step_more(
      analysis,
      start,
      found.places.key_at(way.origin),
      way.fact,
      found.places.key_at(at),
    )
  }
}

proof fn end_is_found(analysis: Analysis, found: Search, route: [FactId]) {
  require found.places.size > 0, is_followed(analysis, found, found.places.size)
  claim if end_of(analysis, found.places.key_at(0), route) is some(end) { found.places.has(end) }

  fact = route.last() else return
  end_is_found(analysis, found, route[..route.size - 1])
  middle = end_of(analysis, found.places.key_at(0), route[..route.size - 1]) else return
  origin = found.places.position(middle) else return
  prove has_way(analysis, found, Way { origin, fact })
}

proof fn search_is_exact(analysis: Analysis, found: Search) {
  require is_justified(analysis, found), is_followed(analysis, found, found.places.size)
  claim is_exact(analysis, found)

  start = found.places.key_at(0)
  prove every at in 0..found.places.size { reaches(analysis, start, found.places.key_at(at)) } by {
    place_is_reached(analysis, found, at)
  }

  prove every route: AnyRoute {
    if end_of(analysis, start, route.facts) is some(end) { found.places.has(end) }
  } by {
    end_is_found(analysis, found, route.facts)
  }
}

// The rest is about the walk back from a write, in which `seen` has positions of places.
spec fn is_among(found: Search, seen: Set<Int>, place: Place) -> Bool {
  if found.places.position(place) is some(at) { seen.has(at) }
}

spec fn is_retraced(analysis: Analysis, seen: Set<Int>, lines: Set<Int>, way: Way) -> Bool {
  seen.has(way.origin) and if passing_line(analysis, way.fact) is some(line) { lines.has(line) }
}

spec fn are_retraced(analysis: Analysis, found: Search, seen: Set<Int>, lines: Set<Int>) -> Bool {
  every at in seen {
    0 <= at < found.places.size
      and every way in found.places.value_at(at) { is_retraced(analysis, seen, lines, way) }
  }
}

spec fn all_lead_to(
  analysis: Analysis,
  found: Search,
  seen: Set<Int>,
  lines: Set<Int>,
  write: NodeId,
) -> Bool {
  every at in seen {
    0 <= at < found.places.size and reaches_exposed(analysis, found.places.key_at(at), write)
  } and every line in lines { passes_on(analysis, found.places.key_at(0), write, line) }
}

proof fn one_step_before(analysis: Analysis, from: Place, id: FactId, middle: Place, to: Place) {
  require step(analysis, from, id) == middle
  claim if reaches(analysis, middle, to) { reaches(analysis, from, to) }

  prove every route: AnyRoute {
    if end_of(analysis, middle, route.facts) == to { reaches(analysis, from, to) }
  } by {
    one_step_first(analysis, from, id, middle, route.facts)
  }
}

proof fn way_leads_on(analysis: Analysis, found: Search, at: Int, way: Way, write: NodeId) {
  require is_justified(analysis, found),
    0 <= at < found.places.size,
    found.places.value_at(at).has(way)
  require reaches_exposed(analysis, found.places.key_at(at), write)
  claim way.origin < found.places.size
    and reaches_exposed(analysis, found.places.key_at(way.origin), write)
  claim if passing_line(analysis, way.fact) is some(line) {
    passes_on(analysis, found.places.key_at(0), write, line)
  }

  (from, to) = (found.places.key_at(way.origin), found.places.key_at(at))
  place_is_reached(analysis, found, way.origin)
  one_step_before(analysis, from, way.fact, to, Place { node: write, flow: :copied })
  one_step_before(analysis, from, way.fact, to, Place { node: write, flow: :decided })
}

proof fn start_is_seen(
  analysis: Analysis,
  found: Search,
  seen: Set<Int>,
  lines: Set<Int>,
  from: Place,
  route: [FactId],
) {
  require is_followed(analysis, found, found.places.size),
    are_retraced(analysis, found, seen, lines)
  require found.places.has(from)
  claim if end_of(analysis, from, route) is some(end) {
    found.places.has(end)
      and if end.flow.is_exposed() and is_among(found, seen, end) {
        from.flow.is_exposed() and is_among(found, seen, from)
      }
  }

  fact = route.last() else return
  start_is_seen(analysis, found, seen, lines, from, route[..route.size - 1])
  middle = end_of(analysis, from, route[..route.size - 1]) else return
  origin = found.places.position(middle) else return
  prove has_way(analysis, found, Way { origin, fact })
}

proof fn call_is_listed(
  analysis: Analysis,
  found: Search,
  seen: Set<Int>,
  lines: Set<Int>,
  from: Place,
  fact: FactId,
  end: Place,
) {
  require is_followed(analysis, found, found.places.size),
    are_retraced(analysis, found, seen, lines)
  require end.flow.is_exposed(), is_among(found, seen, end)
  claim if found.places.has(from)
      and step(analysis, from, fact) is some(to)
      and reaches(analysis, to, end) {
    if passing_line(analysis, fact) is some(line) { lines.has(line) }
  }

  origin = found.places.position(from) else return
  to = step(analysis, from, fact) else return
  prove has_way(analysis, found, Way { origin, fact })
  prove every route: AnyRoute {
    if end_of(analysis, to, route.facts) == end {
      to.flow.is_exposed() and is_among(found, seen, to)
    }
  } by {
    start_is_seen(analysis, found, seen, lines, to, route.facts)
  }
}

proof fn no_call_is_missed(
  analysis: Analysis,
  found: Search,
  seen: Set<Int>,
  lines: Set<Int>,
  write: NodeId,
) {
  require is_finished(analysis, found), are_retraced(analysis, found, seen, lines)
  require is_among(found, seen, Place { node: write, flow: :copied })
  require is_among(found, seen, Place { node: write, flow: :decided })
  claim every line: Int {
    if passes_on(analysis, found.places.key_at(0), write, line) { lines.has(line) }
  }

  prove every from: Place {
    every id: FactId {
      if found.places.has(from)
          and step(analysis, from, id) is some(to)
          and reaches_exposed(analysis, to, write) {
        if passing_line(analysis, id) is some(line) { lines.has(line) }
      }
    }
  } by {
    call_is_listed(analysis, found, seen, lines, from, id, Place { node: write, flow: :copied })
    call_is_listed(analysis, found, seen, lines, from, id, Place { node: write, flow: :decided })
  }
}
