// Finds the leaks of a restricted input. What clears it depends on the output, so it's traced again
// for each set of masks that's approved for an output which it may leak to.
part of tracing

// The inputs to trace again with one set of masks, so that they can share a table.
data Retrace {
  starts: Set<NodeId> = Set(),   // Main's entries for them.
  entries: Set<NodeId> = Set(),  // All the entries that they reach.
}

type Retraces = Map<Trust, Retrace>

fn Search.plan_retraces(self, analysis: Analysis, input: Str, edit retraces: Retraces) {
  nodes = Set.of(@places.keys().map(place => place.node))
  entries = nodes.filter(node => analysis.graph.nodes[node].role is :entry(_, _))
  for output in @outputs_at_risk(analysis, input) {
    edit retrace = retraces.get_or_insert(analysis.policy.trust(input, output), Retrace {})
    if retrace.starts.add(@places.key_at(0).node) { retrace.entries.add_all(entries) }
  }
}

// The input can only leak where it gets with no mask, or by way of one that isn't approved.
fn Search.outputs_at_risk(self, analysis: Analysis, input: Str) -> Set<Text> {
  var outputs = Set<Text>()
  for place, _ in @places {
    output = protected_output(analysis, input, place.node) else continue
    is_at_risk = match place.flow {
      :copied | :decided => true
      :masked => false  // There's a `released` place beside it for each of its masks.
      :released(call) => not is_approved(analysis, input, call, place.node)
    }

    if is_at_risk { outputs.add(output) }
  }

  outputs
}

fn Retrace.leaks(self, analysis: Analysis, trust: Trust) -> List<Leak> {
  // With the entries in the graph's own order, a chain is the one that it would be if the other
  // masks were written as plain functions.
  view = analysis.trusting(trust, @entries.keys().sorted())
  stops = stops_by_entry(view)
  speller = Chains(view)
  var leaks = List<Leak>()
  for start in @starts {
    :input(input, _) = view.graph.slot(start) else panic("it's an input's entry")
    found = search(view, stops, start).leaks(view, input)
    leaks.append(found.map(leak => Leak { ..leak, steps: speller.steps(view, leak.route) }))
  }

  leaks
}

// The grants that the input makes use of, whether or not an allow gives them.
fn Search.uses(self, analysis: Analysis, input: Str) -> Set<Grant> {
  var uses = Set<Grant>()
  for place, _ in @places {
    :write(output, _) = analysis.graph.nodes[place.node].role else continue
    uses.add(Grant { input, mask: none, output })
    :released(call) = place.flow else continue
    mask = analysis.graph.mask_of(call)
    uses.add(Grant { input, mask, output })
    uses.add(Grant { input, mask, output: none })
  }

  uses
}
