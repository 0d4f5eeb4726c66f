// The terms in which the claims about the search are stated.
part of tracing

spec fn role_at(analysis: Analysis, node: NodeId) -> Role {
  if node < analysis.graph.nodes.size { analysis.graph.nodes[node].role } else { :junction }
}

spec fn is_stop(analysis: Analysis, fact: Fact) -> Bool {
  role_at(analysis, fact.node) is :argument(_, _) | :write(_, :public)
    or (role_at(analysis, fact.node) is :write(_, :private) and analysis.policy.rules.size > 0)
    or fact.flow == :released(fact.node)
}

spec fn is_stop_from(analysis: Analysis, entry: NodeId, id: FactId) -> Bool {
  facts = analysis.summaries.facts
  id < facts.size and facts[id].entry == entry and is_stop(analysis, facts[id])
}

// Where a fact leads from a place, or none if it isn't a way on from there.
spec fn step(analysis: Analysis, from: Place, id: FactId) -> Place? {
  opaque

  if not is_stop_from(analysis, from.node, id) { return none }
  fact = analysis.summaries.facts[id]
  node = if role_at(analysis, fact.node) is :argument(entry, _) { entry } else { fact.node }
  Place { node, flow: from.flow.then(fact.flow) }
}

// Where a route ends, or none if one of its facts doesn't start where the one before ended.
spec fn end_of(analysis: Analysis, from: Place, route: [FactId]) -> Place? {
  last = route.last() else return from
  step(analysis, try end_of(analysis, from, route[..route.size - 1]), last)
}

// A route of any length at all.
spec data AnyRoute { facts: List<FactId> }

spec fn reaches(analysis: Analysis, from: Place, to: Place) -> Bool {
  opaque

  any route: AnyRoute { end_of(analysis, from, route.facts) == to }
}

spec fn has_stops(analysis: Analysis, stops: Onward, count: Int) -> Bool {
  stops.has_firsts(analysis.summaries.facts) and every entry: NodeId {
    every id: FactId {
      stops.all.under(entry).has(id) == (id < count and is_stop_from(analysis, entry, id))
    }
  }
}

// Whether the search has the place that this way leads to, and lists the way if it's exposed.
spec fn has_way(analysis: Analysis, found: Search, way: Way) -> Bool {
  way.origin < found.places.size
    and if step(analysis, found.places.key_at(way.origin), way.fact) is some(to) {
      found.places.get(to) is some(ways) and if to.flow.is_exposed() { ways.has(way) }
    }
}

// The earlier search's places have kept their positions, and none of its ways is lost.
spec fn extends(analysis: Analysis, found: Search, earlier: Search) -> Bool {
  earlier.places.size <= found.places.size
    and every at in 0..earlier.places.size { found.places.key_at(at) == earlier.places.key_at(at) }
    and every way: Way {
      if has_way(analysis, earlier, way) { has_way(analysis, found, way) }
    }
}

// Every way on has been taken from the first `count` places.
spec fn is_followed(analysis: Analysis, found: Search, count: Int) -> Bool {
  every way: Way {
    if way.origin < count { has_way(analysis, found, way) }
  }
}

// Every listed way is a real step, and each place after the first is reached from an earlier one.
spec fn is_justified(analysis: Analysis, found: Search) -> Bool {
  places = found.places
  places.size > 0 and every at in 0..places.size {
    (at == 0 or (places.value_at(at).size > 0 and places.value_at(at)[0].origin < at))
      and every way in places.value_at(at) {
        way.origin < places.size
          and step(analysis, places.key_at(way.origin), way.fact) == places.key_at(at)
      }
  }
}

// The search has the places that some route reaches from its first, and no others.
spec fn is_exact(analysis: Analysis, found: Search) -> Bool {
  found.places.size > 0 and every place: Place {
    found.places.has(place) == reaches(analysis, found.places.key_at(0), place)
  }
}

spec fn is_finished(analysis: Analysis, found: Search) -> Bool {
  is_justified(analysis, found)
    and is_followed(analysis, found, found.places.size)
    and is_exact(analysis, found)
}

spec fn is_public_write(analysis: Analysis, node: NodeId) -> Bool {
  role_at(analysis, node) is :write(_, :public)
}

spec fn is_exposed_write(analysis: Analysis, place: Place) -> Bool {
  place.flow is :copied | :decided and is_public_write(analysis, place.node)
}

// A write that the input needs a mask on its way to.
spec fn is_protected(analysis: Analysis, input: Str, node: NodeId) -> Bool {
  role_at(analysis, node) is :write(output, visibility)
    and analysis.policy.protects(input, output, visibility)
}

// Such a write, for which the approved masks are just those in `trust`.
spec fn is_cleared_by(analysis: Analysis, input: Str, node: NodeId, trust: Trust) -> Bool {
  is_protected(analysis, input, node)
    and role_at(analysis, node) is :write(output, _)
    and analysis.policy.trust(input, output) == trust
}

// Whether the mask that's called there is approved for this input and the write's output.
spec fn may_release(analysis: Analysis, input: Str, call: NodeId, write: NodeId) -> Bool {
  role_at(analysis, call) is :release(mask)
    and role_at(analysis, write) is :write(output, _)
    and analysis.policy.approves(mask, input, output)
}

// The place is a leak by this analysis's own table, which trusts the right masks for it.
spec fn is_leak_here(analysis: Analysis, input: Str, place: Place) -> Bool {
  place.flow is :copied | :decided
    and is_cleared_by(analysis, input, place.node, analysis.summaries.trust)
}

// The input gets to this write with no mask on the way that `trust` has, and it has just the masks
// that are approved. Any table of the graph can show that, if it trusts those masks, or all.
spec fn leaks_past(
  analysis: Analysis,
  trust: Trust,
  entry: NodeId,
  input: Str,
  place: Place,
) -> Bool {
  opaque

  place.flow is :copied | :decided
    and is_cleared_by(analysis, input, place.node, trust)
    and any view: Analysis { shows(view, analysis, trust, entry, place) }
}

spec fn shows(
  view: Analysis,
  analysis: Analysis,
  trust: Trust,
  entry: NodeId,
  place: Place,
) -> Bool {
  view.is_view_of(analysis)
    and (view.summaries.trust == trust or view.summaries.trust == :every_mask)
    and reaches(view, start_at(entry), place)
}

// A copy mustn't be played down as a decision.
spec fn reports(leak: Leak, input: Str, place: Place) -> Bool {
  leak.input == input and leak.write == place.node and (leak.is_copied or place.flow != :copied)
}

// The line of the call that a fact ends at, unless all that it passes there is an input.
spec fn passing_line(analysis: Analysis, id: FactId) -> Int? {
  node = try analysis.graph.nodes.get((try analysis.summaries.facts.get(id)).node)
  :argument(entry, _) = node.role else return none
  match role_at(analysis, entry) {
    :entry(_, :input(_, _)) | :exit(_, :input(_, _), _) => none
    else => node.line
  }
}

spec fn reaches_exposed(analysis: Analysis, from: Place, node: NodeId) -> Bool {
  reaches(analysis, from, Place { node, flow: :copied })
    or reaches(analysis, from, Place { node, flow: :decided })
}

// Whether a call on this line is part of some route to the write that has no mask on it.
spec fn passes_on(analysis: Analysis, start: Place, write: NodeId, line: Int) -> Bool {
  opaque

  any from: Place {
    any id: FactId {
      reaches(analysis, start, from)
        and (passing_line(analysis, id) is some(found) and found == line)
        and step(analysis, from, id) is some(to)
        and reaches_exposed(analysis, to, write)
    }
  }
}

spec fn are_other_calls(
  analysis: Analysis,
  start: Place,
  write: NodeId,
  route: [FactId],
  lines: [Int],
) -> Bool {
  opaque

  every line: Int {
    lines.has(line)
      == (passes_on(analysis, start, write, line)
        and every id in route { passing_line(analysis, id) != line })
  }
}

// Its route does lead to its write, in the way that it says, and past no mask that's approved.
spec fn is_real_leak(analysis: Analysis, start: Place, leak: Leak) -> Bool {
  flow: Flow = if leak.is_copied { :copied } else { :decided }
  is_cleared_by(analysis, leak.input, leak.write, analysis.summaries.trust)
    and leak.chain.trust == analysis.summaries.trust
    and end_of(analysis, start, leak.chain.route) == Place { node: leak.write, flow }
    and are_other_calls(analysis, start, leak.write, leak.chain.route, leak.other_calls)
}

// The release is of the mask that the place was reached through, and lists it if it's a write.
spec fn inventories(analysis: Analysis, release: Release, input: Str, place: Place) -> Bool {
  release.input == input
    and place.flow == :released(release.call)
    and if is_protected(analysis, input, place.node) {
      release.writes.has(place.node) or release.unapproved.has(place.node)
    }
}

// Its route passes through its mask, and so does a route to each of its writes. Those all need a
// mask, and are on the right side of whether this one is approved.
spec fn is_real_release(analysis: Analysis, start: Place, release: Release) -> Bool {
  flow = Flow.released(release.call)
  release.chain.trust == analysis.summaries.trust
    and end_of(analysis, start, release.chain.route)
      == Place { node: release.writes.first() else release.call, flow }
    and every node in release.writes {
      is_protected(analysis, release.input, node)
        and reaches(analysis, start, Place { node, flow })
        and may_release(analysis, release.input, release.call, node)
    }
    and every node in release.unapproved {
      is_protected(analysis, release.input, node)
        and reaches(analysis, start, Place { node, flow })
        and not may_release(analysis, release.input, release.call, node)
    }
}

spec fn main_entries(analysis: Analysis) -> [NodeId] {
  if analysis.graph.signatures.get(analysis.names.main) is some(main) { main.entries } else { [] }
}

spec fn private_input(analysis: Analysis, entry: NodeId) -> Text? {
  match role_at(analysis, entry) {
    :entry(_, :input(name, :private)) | :exit(_, :input(name, :private), _) => name
    else => none
  }
}

spec fn start_at(entry: NodeId) -> Place { Place { node: entry, flow: :copied } }

spec fn has_all_leaks(analysis: Analysis, entry: NodeId, leaks: [Leak]) -> Bool {
  input = private_input(analysis, entry) else return true
  every place: Place {
    if reaches(analysis, start_at(entry), place) and is_exposed_write(analysis, place) {
      leaks.any(leak => reports(leak, input, place))
    }
  }
}

spec fn has_leaks_past(analysis: Analysis, trust: Trust, entry: NodeId, leaks: [Leak]) -> Bool {
  input = private_input(analysis, entry) else return true
  every place: Place {
    if leaks_past(analysis, trust, entry, input, place) {
      leaks.any(leak => reports(leak, input, place))
    }
  }
}

spec fn has_all_releases(analysis: Analysis, entry: NodeId, releases: [Release]) -> Bool {
  input = private_input(analysis, entry) else return true
  every place: Place {
    if reaches(analysis, start_at(entry), place) and place.flow is :released(_) {
      releases.any(release => inventories(analysis, release, input, place))
    }
  }
}

spec fn is_private_leak(analysis: Analysis, leak: Leak) -> Bool {
  main_entries(analysis).has(leak.entry)
    and private_input(analysis, leak.entry) == leak.input
    and if leak.chain.trust == analysis.summaries.trust {
      is_real_leak(analysis, start_at(leak.entry), leak)
    } else {
      is_real_in_a_view(analysis, leak)
    }
}

spec fn is_real_in_a_view(analysis: Analysis, leak: Leak) -> Bool {
  opaque

  any view: Analysis {
    view.is_view_of(analysis) and is_real_leak(view, start_at(leak.entry), leak)
  }
}

spec fn is_private_release(analysis: Analysis, release: Release) -> Bool {
  any entry in main_entries(analysis) {
    private_input(analysis, entry) == release.input
      and is_real_release(analysis, start_at(entry), release)
  }
}

spec fn is_listed(
  analysis: Analysis,
  input: Str,
  writes_by_call: Map<NodeId, List<NodeId>>,
  place: Place,
) -> Bool {
  if place.flow is :released(call) {
    writes_by_call.get(call) is some(writes)
      and if is_protected(analysis, input, place.node) { writes.has(place.node) }
  }
}

spec fn lists_only_found(
  analysis: Analysis,
  input: Str,
  found: Search,
  writes_by_call: Map<NodeId, List<NodeId>>,
) -> Bool {
  every call, writes in writes_by_call {
    every node in writes {
      is_protected(analysis, input, node)
        and found.places.has(Place { node, flow: :released(call) })
    }
  }
}

// The input gets to the place, which needs a mask, with none or by way of one that isn't approved.
spec fn is_at_risk(analysis: Analysis, input: Str, place: Place) -> Bool {
  is_protected(analysis, input, place.node)
    and (place.flow is :copied | :decided
      or (place.flow is :released(call) and not may_release(analysis, input, call, place.node)))
}

spec fn is_planned(retraces: Retraces, trust: Trust, entry: NodeId) -> Bool {
  retraces.get(trust) is some(retrace) and retrace.starts.has(entry)
}

// Whatever leaks the input may have are either listed or will be looked for.
spec fn is_seen_to(analysis: Analysis, entry: NodeId, leaks: [Leak], retraces: Retraces) -> Bool {
  every trust: Trust {
    is_planned(retraces, trust, entry) or has_leaks_past(analysis, trust, entry, leaks)
  }
}

spec fn is_private_entry(analysis: Analysis, entry: NodeId) -> Bool {
  main_entries(analysis).has(entry) and private_input(analysis, entry) is not none
}

// A path of the input's to this place is one that the grant would permit.
spec fn is_use_of(analysis: Analysis, input: Str, place: Place, grant: Grant) -> Bool {
  grant.input == input
    and role_at(analysis, place.node) is :write(output, _)
    and if grant.mask is some(mask) {
      (grant.output is none or grant.output == output)
        and place.flow is :released(call)
        and role_at(analysis, call) is :release(called)
        and called == mask
    } else {
      grant.output == output
    }
}

spec fn makes_use_of(analysis: Analysis, entry: NodeId, grant: Grant) -> Bool {
  private_input(analysis, entry) is some(input)
    and analysis.policy.restricts(input)
    and any place: Place {
      reaches(analysis, start_at(entry), place) and is_use_of(analysis, input, place, grant)
    }
}

// Nothing that was planned is dropped, and all that's new is for this entry.
spec fn only_adds(retraces: Retraces, earlier: Retraces, entry: NodeId) -> Bool {
  every trust: Trust {
    every start: NodeId {
      if is_planned(earlier, trust, start) {
        is_planned(retraces, trust, start)
      } else {
        start == entry or not is_planned(retraces, trust, start)
      }
    }
  }
}
