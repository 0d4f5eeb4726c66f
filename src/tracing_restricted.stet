// Finds the leaks of a restricted input. What clears it depends on the output, so it's traced again
// for each set of masks that's approved for an output which it may leak to.
part of tracing

fn Search.restricted_leaks(self, analysis: Analysis, input: Str) -> List<Leak> {
  proved require is_finished(analysis, self)

  // With the entries in the graph's own order, a chain is the one that it would be if the other
  // masks were written as plain functions.
  nodes = Set.of(@places.keys().map(place => place.node)).keys()
  entries = nodes.filter(node => analysis.graph.nodes[node].role is :entry(_, _)).sorted()

  outputs = @outputs_at_risk(analysis, input)
  var leaks = List<Leak>()
  for trust in Set.of(outputs.map(output => analysis.policy.trust(input, output))) {
    view = analysis.trusting(trust, entries)
    leaks.append(spelled_leaks(view, @places.key_at(0).node, input))
  }

  leaks
}

// The input can only leak where it gets with no mask, or by way of one that isn't approved.
fn Search.outputs_at_risk(self, analysis: Analysis, input: Str) -> Set<Text> {
  var outputs = Set<Text>()
  for place, _ in @places {
    output = protected_output(analysis, input, place.node) else continue
    is_at_risk = match place.flow {
      :copied | :decided => true
      :masked => false  // There's a `released` place beside it for each of its masks.
      :released(call) => not is_approved(analysis, input, call, place.node)
    }

    if is_at_risk { outputs.add(output) }
  }

  outputs
}

fn spelled_leaks(view: Analysis, start: NodeId, input: Str) -> List<Leak> {
  leaks = search(view, stops_by_entry(view), start).leaks(view, input)
  speller = Chains(view)
  leaks.map(leak => Leak { ..leak, steps: speller.steps(view, leak.route) })
}

// The grants that the input makes use of, whether or not an allow gives them.
fn Search.uses(self, analysis: Analysis, input: Str) -> Set<Grant> {
  var uses = Set<Grant>()
  for place, _ in @places {
    :write(output, _) = analysis.graph.nodes[place.node].role else continue
    uses.add(Grant { input, mask: none, output })
    :released(call) = place.flow else continue
    mask = analysis.graph.mask_of(call)
    uses.add(Grant { input, mask, output })
    uses.add(Grant { input, mask, output: none })
  }

  uses
}
