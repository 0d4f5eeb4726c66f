// The inductions on routes that the claims about the search need.
part of tracing

proof fn route_reaches(analysis: Analysis, from: Place, route: AnyRoute, to: Place) {
  require end_of(analysis, from, route.facts) == to
  claim reaches(analysis, from, to)
}

proof fn one_step_more(analysis: Analysis, from: Place, middle: Place, id: FactId, to: Place) {
  require reaches(analysis, from, middle), step(analysis, middle, id) == to
  claim reaches(analysis, from, to)

  prove every route: AnyRoute {
    if end_of(analysis, from, route.facts) == middle { reaches(analysis, from, to) }
  } by {
    route_reaches(analysis, from, AnyRoute { facts: route.facts + [id] }, to)
  }
}

proof fn one_step_first(
  analysis: Analysis,
  from: Place,
  id: FactId,
  middle: Place,
  rest: [FactId],
) {
  require step(analysis, from, id) == middle
  claim end_of(analysis, from, [id] + rest) == end_of(analysis, middle, rest)

  if rest.size > 0 {
    one_step_first(analysis, from, id, middle, rest[..rest.size - 1])
    prove ([id] + rest)[..rest.size] == [id] + rest[..rest.size - 1]
  }
}

proof fn place_is_reached(analysis: Analysis, found: Search, at: Int) {
  require is_justified(analysis, found), 0 <= at < found.places.size
  decreases at
  claim reaches(analysis, found.places.key_at(0), found.places.key_at(at))

  start = found.places.key_at(0)
  if at == 0 {
    route_reaches(analysis, start, AnyRoute { facts: [] }, start)
  } else {
    way = found.places.value_at(at)[0]
    place_is_reached(analysis, found, way.origin)
    one_step_more(
      analysis,
      start,
      found.places.key_at(way.origin),
      way.fact,
      found.places.key_at(at),
    )
  }
}

proof fn end_is_found(analysis: Analysis, found: Search, route: [FactId]) {
  require found.places.size > 0, is_followed(analysis, found, found.places.size)
  claim if end_of(analysis, found.places.key_at(0), route) is some(end) { found.places.has(end) }

  fact = route.last() else return
  end_is_found(analysis, found, route[..route.size - 1])
  middle = end_of(analysis, found.places.key_at(0), route[..route.size - 1]) else return
  origin = found.places.position(middle) else return
  prove has_way(analysis, found, Way { origin, fact })
}

proof fn search_is_exact(analysis: Analysis, found: Search) {
  require is_justified(analysis, found), is_followed(analysis, found, found.places.size)
  claim is_exact(analysis, found)

  start = found.places.key_at(0)
  prove every at in 0..found.places.size { reaches(analysis, start, found.places.key_at(at)) } by {
    place_is_reached(analysis, found, at)
  }

  prove every route: AnyRoute {
    if end_of(analysis, start, route.facts) is some(end) { found.places.has(end) }
  } by {
    end_is_found(analysis, found, route.facts)
  }
}
