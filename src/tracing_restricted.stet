// Finds the leaks of a restricted input. What clears it depends on the output, so it's traced again
// for each set of masks that's approved for an output which it may leak to.
part of tracing

// The inputs to trace again with one set of masks, so that they can share a table.
data Retrace {
  starts: Set<NodeId> = Set(),   // Main's entries for them.
  entries: Set<NodeId> = Set(),  // All the entries that they reach.
}

type Retraces = Map<Trust, Retrace>

fn Search.plan_retraces(self, analysis: Analysis, input: Str, edit retraces: Retraces) {
  proved require analysis.is_traceable() and is_finished(analysis, self)
  proved require @places.key_at(0).flow == :copied
  proved require is_private_entry(analysis, @places.key_at(0).node)
  proved require analysis.policy.restricts(input) and not retraces.has(:every_mask)
  spec start = @places.key_at(0).node

  // No set of masks is left out if the input can get past it.
  claim every trust: Trust {
    every place: Place {
      if leaks_past(analysis, trust, start, input, place) { is_planned(retraces, trust, start) }
    }
  }

  claim only_adds(retraces, old retraces, start) and not retraces.has(:every_mask)

  nodes = Set.of(@places.keys().map(place => place.node))
  entries = nodes.filter(node => analysis.graph.nodes[node].role is :entry(_, _))
  outputs = @outputs_at_risk(analysis, input)
  for output in outputs {
    invariant only_adds(retraces, old retraces, start)
    invariant every done in outputs {
      _rest.has(done) or is_planned(retraces, analysis.policy.trust(input, done), start)
    }

    edit retrace = retraces.get_or_insert(analysis.policy.trust(input, output), Retrace {})
    if retrace.starts.add(@places.key_at(0).node) { retrace.entries.add_all(entries) }
  }

  prove every trust: Trust {
    every place: Place {
      if leaks_past(analysis, trust, start, input, place) { is_planned(retraces, trust, start) }
    }
  } by {
    leak_is_at_risk(analysis, trust, start, input, place)
  }
}

// The input can only leak where it gets with no mask, or by way of one that isn't approved.
fn Search.outputs_at_risk(self, analysis: Analysis, input: Str) -> Set<Text> {
  claim every place, _ in @places {
    if is_at_risk(analysis, input, place) and role_at(analysis, place.node) is :write(output, _) {
      result.has(output)
    }
  }

  var outputs = Set<Text>()
  for place, _ in @places {
    output = protected_output(analysis, input, place.node) else continue
    may_leak = match place.flow {
      :copied | :decided => true
      :masked => false  // There's a `released` place beside it for each of its masks.
      :released(call) => not is_approved(analysis, input, call, place.node)
    }

    if may_leak { outputs.add(output) }
  }

  outputs
}

// Also adds an excerpt of each table that it makes.
fn retraced_leaks(
  analysis: Analysis,
  retraces: Retraces,
  edit excerpts: Map<Trust, Excerpt>,
) -> List<Leak> {
  proved require not retraces.has(analysis.summaries.trust)
  proved require every _, retrace in retraces {
    every start in retrace.starts { is_private_entry(analysis, start) }
  }

  claim every trust, retrace in retraces {
    every start in retrace.starts { has_leaks_past(analysis, trust, start, result) }
  }

  claim every leak in result { is_private_leak(analysis, leak) }

  trusts = retraces.keys()
  var leaks = List<Leak>()
  for at, found in take parallel.map(trusts, trust => retraces[trust].run(analysis, trust)) {
    invariant every trust in trusts[..at] {
      every start in retraces[trust].starts { has_leaks_past(analysis, trust, start, leaks) }
    }

    leaks.extend(found.leaks)
    excerpts[trusts[at]] = found.excerpt
  }

  leaks
}

// All that's kept of a retrace, whose table is dropped as soon as it's done.
data Retraced { leaks: List<Leak>, excerpt: Excerpt }

fn Retrace.run(self, analysis: Analysis, trust: Trust) -> Retraced {
  proved require trust != analysis.summaries.trust
  proved require every start in @starts { is_private_entry(analysis, start) }
  claim every start in @starts { has_leaks_past(analysis, trust, start, result.leaks) }
  claim every leak in result.leaks { is_private_leak(analysis, leak) }

  // With the entries in the graph's own order, a chain is the one that it would be if the other
  // masks were written as plain functions.
  entries = @entries.union(@starts).keys().sorted()
  prove every start in @starts { entries.has(start) }
  view = analysis.trusting(trust, entries)
  stops = stops_by_entry(view)
  var leaks = List<Leak>()
  for start in @starts {
    invariant every done in @starts {
      _rest.has(done) or has_leaks_past(analysis, trust, done, leaks)
    }

    invariant every leak in leaks { is_private_leak(analysis, leak) }

    :input(input, _) = view.graph.slot(start) else panic("it's an input's entry")
    found = search(view, stops, start)
    own = found.leaks(view, input)
    proof table_has_leaks(analysis, view, found, start, own)
    prove every leak in own { is_real_in_a_view(analysis, leak) }
    leaks.append(own)
  }

  excerpt = excerpt_for(view, leaks, [])
  Retraced { leaks, excerpt }
}

// The grants that the input makes use of, whether or not an allow gives them.
fn Search.uses(self, analysis: Analysis, input: Str) -> Set<Grant> {
  claim every grant: Grant {
    result.has(grant) == any place, _ in @places { is_use_of(analysis, input, place, grant) }
  }

  var uses = Set<Grant>()
  for place, _ in @places {
    invariant every grant: Grant {
      uses.has(grant) == any done, _ in @places {
        not _rest.has(done) and is_use_of(analysis, input, done, grant)
      }
    }

    :write(output, _) = analysis.graph.nodes[place.node].role else continue
    uses.add(Grant { input, mask: none, output })
    :released(call) = place.flow else continue
    mask = analysis.graph.mask_of(call)
    uses.add(Grant { input, mask, output })
    uses.add(Grant { input, mask, output: none })
  }

  uses
}
