// Follows each private input from main down into the functions that it's passed to. Calls that
// return have been crossed already, by the summaries, so this search only ever goes into calls.
part tracing_restricted, tracing_spec, tracing_lemmas, tracing_view_lemmas

import parallel
import ./analysis { Analysis }
import ./chains { Chain, Excerpt, Route, Step }
import ./dependencies { Role }
import ./flows { Flow, NodeId, Trust }
import ./joins { Onward }
import ./listings { Fact, FactId }
import ./policy { Grant }
import ./summaries

// A write that a private input reaches with no approved mask on the way, though it needs one.
pub data Leak {
  input: Text,
  entry: NodeId,  // Main's entry for the input.
  write: NodeId,
  is_copied: Bool,  // Otherwise every path passes through a condition.
  chain: Chain,
  other_calls: List<Int>,  // The lines of the calls off this chain that also pass it on to there.
}

// A call of a mask whose result a private input affects, even if it's been masked before.
pub data Release {
  input: Text,
  call: NodeId,

  // The writes that the input reaches by way of this call, and needs a mask for. They're split by
  // whether this mask is approved for them.
  writes: List<NodeId>,
  unapproved: List<NodeId>,

  // Through the call to the first of `writes`, or just to the call if there are none.
  chain: Chain,
}

// A call that reaches only writes which it isn't approved for gets a remark and nothing more.
pub fn Release.is_approved(self) -> Bool { not @writes.is_empty() or @unapproved.is_empty() }

pub data Findings {
  leaks: List<Leak> = [],
  releases: List<Release> = [],
  uses: Set<Grant> = Set(),  // Where each restricted input gets to, at all and by way of each mask.
  excerpts: Map<Trust, Excerpt> = Map(),  // What the chains need of each table.
}

// Spells out the chain of one of these leaks or releases.
pub fn Findings.steps(self, analysis: Analysis, chain: Chain) -> List<Step> {
  @excerpts[chain.trust].steps(analysis, chain)
}

// The leaks are in the order of their writes, and the releases in the order of their calls.
pub fn find(analysis: Analysis) -> Findings {
  proved require analysis.is_traceable()

  // No private input is skipped, and nothing that a route from one reaches is left out.
  claim every entry in main_entries(analysis) { has_all_leaks(analysis, entry, result.leaks) }
  claim every entry in main_entries(analysis) { has_all_releases(analysis, entry, result.releases) }

  // Those hold whatever the allows say, so no allow hides a leak. Nor does anything get past them.
  claim every entry in main_entries(analysis) {
    every trust: Trust { has_leaks_past(analysis, trust, entry, result.leaks) }
  }

  // An allow is judged by all the paths that there are, and no others.
  claim every grant: Grant {
    result.uses.has(grant)
      == any entry in main_entries(analysis) { makes_use_of(analysis, entry, grant) }
  }

  // Nothing is invented: each finding has a route from the private input that it names.
  claim every leak in result.leaks { is_private_leak(analysis, leak) }
  claim every release in result.releases { is_private_release(analysis, release) }

  graph = analysis.graph
  stops = stops_by_entry(analysis)
  var findings = Findings {}, retraces = Retraces()
  entries = graph.signatures[analysis.names.main].entries
  for at, entry in entries {
    invariant every done in entries[..at] { is_seen_to(analysis, done, findings.leaks, retraces) }
    invariant every trust: Trust {
      every start: NodeId {
        if is_planned(retraces, trust, start) { is_private_entry(analysis, start) }
      }
    }

    invariant not retraces.has(:every_mask)
    invariant every grant: Grant {
      findings.uses.has(grant) == any done in entries[..at] { makes_use_of(analysis, done, grant) }
    }

    invariant every done in entries[..at] { has_all_releases(analysis, done, findings.releases) }
    invariant every leak in findings.leaks { is_private_leak(analysis, leak) }
    invariant every release in findings.releases { is_private_release(analysis, release) }

    :input(input, :private) = graph.slot(entry) else continue
    found = search(analysis, stops, entry)
    if analysis.policy.restricts(input) {
      found.plan_retraces(analysis, input, edit retraces)
      findings.uses.add_all(found.uses(analysis, input))
    } else {
      own = found.leaks(analysis, input)
      proof table_has_leaks(analysis, analysis, found, entry, own)
      findings.leaks.append(own)
    }

    findings.releases.append(found.releases(analysis, input))
  }

  findings.excerpts[:every_mask] = excerpt_for(analysis, findings.leaks, findings.releases)
  findings.leaks.append(retraced_leaks(analysis, retraces, edit findings.excerpts))
  prove every entry in entries {
    every trust: Trust { has_leaks_past(analysis, trust, entry, findings.leaks) }
  }

  spec unsorted = findings.leaks
  findings.leaks.sort_by(leak => (graph.nodes[leak.write].line, leak.write, leak.entry))
  findings.releases.sort_by(release => (graph.nodes[release.call].line, release.call))
  prove every leak in unsorted { findings.leaks.has(leak) }
  prove every entry in entries {
    every trust: Trust { has_leaks_past(analysis, trust, entry, findings.leaks) }
  }

  prove every entry in entries { has_all_leaks(analysis, entry, findings.leaks) } by {
    allows_hide_nothing(analysis, entry, findings.leaks)
  }

  findings
}

// The findings have to come from this analysis's table.
fn excerpt_for(analysis: Analysis, leaks: [Leak], releases: [Release]) -> Excerpt {
  routes = leaks.map(leak => leak.chain.route[..]) + releases.map(each => each.chain.route[..])
  Excerpt(analysis, routes)
}

// The facts that matter to the search, which are few of them.
fn stops_by_entry(analysis: Analysis) -> Onward {
  claim has_stops(analysis, result, analysis.summaries.facts.size)

  var stops = Onward()
  for id, fact in analysis.summaries.facts {
    invariant has_stops(analysis, stops, id)

    role = analysis.graph.nodes[fact.node].role
    if role is :argument(_, _) | :write(_, :public)
        or (role is :write(_, :private) and not analysis.policy.rules.is_empty())
        or fact.flow == :released(fact.node) {
      stops.add(analysis.summaries.facts, id)
    }
  }

  stops
}

// A function's entry, a write or a call of a mask, and how the input flows to it from main.
data Place { node: NodeId, flow: Flow }

// A way to reach a place from an earlier one, by a fact that starts there.
data Way { origin: Size, fact: FactId }

// All the places that one input reaches, nearest first. The first is main's entry for the input.
// An exposed place has every way to it, for a leak's other calls, and any other has just the first.
type Search { places: Map<Place, List<Way>> = Map() }

fn search(analysis: Analysis, stops: Onward, start: NodeId) -> Search {
  proved require has_stops(analysis, stops, analysis.summaries.facts.size)

  // The input is followed into every call, and to every write and release, that it reaches, and to
  // nowhere else. Private writes only count in a program that has an allow.
  claim result.places.size > 0 and result.places.key_at(0) == Place { node: start, flow: :copied }
  claim is_finished(analysis, result)

  var found = Search {}, origin = 0
  found.places[Place { node: start, flow: :copied }] = []
  while origin < found.places.size {
    // Every way on from the places before `origin` is listed, so at the end none is missing.
    invariant is_followed(analysis, found, origin), is_justified(analysis, found)

    found.follow(analysis, stops, origin)
    origin += 1
  }

  proof search_is_exact(analysis, found)
  found
}

fn Search.follow(edit self, analysis: Analysis, stops: Onward, origin: Size) {
  proved require origin < @places.size and has_stops(analysis, stops, analysis.summaries.facts.size)
  proved require is_justified(analysis, self) and is_followed(analysis, self, origin)
  claim extends(analysis, self, old self)
  claim is_justified(analysis, self)
  claim is_followed(analysis, self, origin + 1)

  here = @places.key_at(origin)
  ids = stops.ways_on(analysis.summaries.facts, here.node, here.flow)
  for at, id in ids {
    invariant every done in ids[..at] { has_way(analysis, self, Way { origin, fact: done }) }

    fact = analysis.summaries.facts[id]
    role = analysis.graph.nodes[fact.node].role
    node = if role is :argument(entry, _) { entry } else { fact.node }
    @add(analysis, Place { node, flow: here.flow.then(fact.flow) }, Way { origin, fact: id })
  }
}

fn Search.add(edit self, analysis: Analysis, place: Place, way: Way) {
  proved require is_justified(analysis, self) and way.origin < @places.size
  proved require step(analysis, @places.key_at(way.origin), way.fact) == place
  claim extends(analysis, self, old self)
  claim is_justified(analysis, self)
  claim has_way(analysis, self, way)

  edit ways = @places.get_or_insert(place, [])
  if ways.is_empty() or place.flow.is_exposed() { ways.push(way) }
}

fn Search.route_to(self, analysis: Analysis, place: Place) -> Route {
  proved require is_justified(analysis, self)
  claim end_of(analysis, @places.key_at(0), result) == place

  var route = List<FactId>(), at = @places.position(place) else panic("the place was reached")
  while at != 0 {
    invariant at < @places.size and end_of(analysis, @places.key_at(at), route.reversed()) == place

    way = @places.value_at(at)[0]
    proof one_step_first(
      analysis,
      @places.key_at(way.origin),
      way.fact,
      @places.key_at(at),
      route.reversed(),
    )
    prove (route + [way.fact]).reversed() == [way.fact] + route.reversed()
    route.push(way.fact)
    at = way.origin
  }

  route.reversed()
}

// Returns none unless the node is a write that the input needs a mask on its way to.
fn protected_output(analysis: Analysis, input: Str, node: NodeId) -> Str? {
  :write(output, visibility) = analysis.graph.nodes[node].role else return none
  if analysis.policy.protects(input, output, visibility) { output } else { none }
}

fn is_approved(analysis: Analysis, input: Str, call: NodeId, write: NodeId) -> Bool {
  claim result == may_release(analysis, input, call, write)

  :write(output, _) = analysis.graph.nodes[write].role else panic("it's a write")
  analysis.policy.approves(analysis.graph.mask_of(call), input, output)
}

// Covers the outputs for which the approved masks are just those that this analysis trusts.
fn Search.leaks(self, analysis: Analysis, input: Str) -> List<Leak> {
  proved require is_finished(analysis, self)

  // Such a write is a leak if and only if the search reached it with no mask on the way.
  claim every place, _ in @places {
    if is_leak_here(analysis, input, place) { result.any(leak => reports(leak, input, place)) }
  }

  claim every leak in result {
    leak.input == input
      and leak.entry == @places.key_at(0).node
      and is_real_leak(analysis, @places.key_at(0), leak)
  }

  var leaks = List<Leak>()
  for place, _ in @places {
    invariant every done, _ in @places {
      if not _rest.has(done) and is_leak_here(analysis, input, done) {
        leaks.any(leak => reports(leak, input, done))
          or (done.flow == :decided and _rest.has(Place { ..done, flow: :copied }))
      }
    }

    if not place.flow.is_exposed() { continue }
    output = protected_output(analysis, input, place.node) else continue
    if analysis.policy.trust(input, output) != analysis.summaries.trust { continue }

    // If it gets there both ways, the copy is the one to show.
    is_copied = place.flow == :copied
    if not is_copied and @places.has(Place { ..place, flow: :copied }) { continue }
    route = @route_to(analysis, place)
    other_calls = @other_calls(analysis, place.node, route)
    entry = @places.key_at(0).node
    chain = Chain { trust: analysis.summaries.trust, route }
    leaks.push(Leak { input, entry, write: place.node, is_copied, chain, other_calls })
  }

  leaks
}

fn Search.releases(self, analysis: Analysis, input: Str) -> List<Release> {
  proved require is_finished(analysis, self)

  // Each mask that the input passes is listed, with just the protected writes that it leads to.
  claim every place, _ in @places {
    if place.flow is :released(_) {
      result.any(release => inventories(analysis, release, input, place))
    }
  }

  claim every release in result {
    release.input == input and is_real_release(analysis, @places.key_at(0), release)
  }

  writes_by_call = @writes_by_call(analysis, input)
  var releases = List<Release>()
  for call, writes in writes_by_call { releases.push(@release(analysis, input, call, writes)) }

  releases
}

fn Search.release(
  self,
  analysis: Analysis,
  input: Str,
  call: NodeId,
  reached: [NodeId],
) -> Release {
  proved require is_finished(analysis, self)
  proved require every node in reached {
    is_protected(analysis, input, node) and @places.has(Place { node, flow: :released(call) })
  }

  claim result.input == input and result.call == call
  claim every node in reached { result.writes.has(node) or result.unapproved.has(node) }
  claim is_real_release(analysis, @places.key_at(0), result)

  in_order = reached.sorted_by(write => (analysis.graph.nodes[write].line, write))
  writes = in_order.filter(write => is_approved(analysis, input, call, write))
  unapproved = in_order.filter(write => not is_approved(analysis, input, call, write))
  route = @route_to(analysis, Place { node: writes.first() else call, flow: :released(call) })
  chain = Chain { trust: analysis.summaries.trust, route }
  Release { input, call, writes, unapproved, chain }
}

fn Search.writes_by_call(self, analysis: Analysis, input: Str) -> Map<NodeId, List<NodeId>> {
  claim every place, _ in @places { is_listed(analysis, input, result, place) }
  claim lists_only_found(analysis, input, self, result)

  var writes_by_call = Map<NodeId, List<NodeId>>()
  for place, _ in @places {
    invariant every done, _ in @places {
      _rest.has(done) or is_listed(analysis, input, writes_by_call, done)
    }

    invariant lists_only_found(analysis, input, self, writes_by_call)

    :released(call) = place.flow else continue
    edit writes = writes_by_call.get_or_insert(call, [])
    if protected_output(analysis, input, place.node) is not none { writes.push(place.node) }
  }

  writes_by_call
}

fn Search.other_calls(self, analysis: Analysis, write: NodeId, route: Route) -> List<Int> {
  proved require is_finished(analysis, self)
  claim are_other_calls(analysis, @places.key_at(0), write, route, result)

  var calls = @calls_toward(analysis, write)
  calls.remove_all(Set.of(route.filter_map(id => call_line(analysis, id))))
  calls.keys().sorted()
}

// The lines of all the calls that pass the input on toward this write, with no mask on the way.
fn Search.calls_toward(self, analysis: Analysis, write: NodeId) -> Set<Int> {
  proved require is_finished(analysis, self)
  claim every line: Int {
    result.has(line) == passes_on(analysis, @places.key_at(0), write, line)
  }

  exposed: List<Flow> = [:copied, :decided]
  var seen = Set.of(exposed.filter_map(flow => @places.position(Place { node: write, flow })))
  var lines = Set<Int>(), next = 0
  proof reaches_itself(analysis, Place { node: write, flow: :copied })
  proof reaches_itself(analysis, Place { node: write, flow: :decided })
  while next < seen.size {
    // All that's been seen leads to the write.
    invariant all_lead_to(analysis, self, seen, lines, write)

    // Every way into the first `next` is retraced, so at the end no call is missing.
    invariant every done in 0..next {
      every way in @places.value_at(seen.key_at(done)) { is_retraced(analysis, seen, lines, way) }
    }

    spec earlier = seen
    at = seen.key_at(next)
    for index, way in @places.value_at(at) {
      invariant earlier.size <= seen.size
        and every i in 0..earlier.size { seen.key_at(i) == earlier.key_at(i) }

      // The walk starts from the write, in whichever exposed ways that was reached.
      invariant is_among(self, seen, Place { node: write, flow: :copied })
        and is_among(self, seen, Place { node: write, flow: :decided })
      invariant all_lead_to(analysis, self, seen, lines, write)
      invariant every done in 0..next {
        every other in @places.value_at(earlier.key_at(done)) {
          is_retraced(analysis, seen, lines, other)
        }
      }

      invariant every done in @places.value_at(at)[..index] {
        is_retraced(analysis, seen, lines, done)
      }

      proof way_leads_on(analysis, self, at, way, write)
      seen.add(way.origin)
      if call_line(analysis, way.fact) is some(line) { lines.add(line) }
    }

    next += 1
  }

  proof no_call_is_missed(analysis, self, seen, lines, write)
  lines
}

// Returns none unless the fact ends at a call that passes something on. A callee reads an input
// for itself, so in the source no call passes one.
fn call_line(analysis: Analysis, id: FactId) -> Int? {
  claim result == passing_line(analysis, id)

  node = analysis.graph.nodes[analysis.summaries.facts[id].node]
  :argument(entry, _) = node.role else return none
  if analysis.graph.slot(entry) is :input(_, _) { none } else { node.line }
}
