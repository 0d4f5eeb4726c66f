// Finds the entries that some values may get to, in one pass over the graph. It's only an estimate,
// which may have too many, and says where it's worth working out the summaries.
import ./dependencies { Graph }
import ./flows { NodeId }

// They're in the graph's own order. A value that gets to a function's exit is taken to come out of
// every call of that function that's given any of the values.
pub fn entries_from(graph: Graph, starts: [NodeId]) -> List<NodeId> {
  claim every start in starts {
    if graph.nodes.get(start)?.role is some(:entry(_, _)) { result.has(start) }
  }

  var is_reached = List.filled(graph.nodes.size, false), pending = List<NodeId>()
  for start in starts { visit(start, edit is_reached, edit pending) }

  // For each function, those calls, each by the first node that it gets back.
  var calls = Map<Size, Set<NodeId>>()
  while pending.pop() is some(id) {
    invariant every start in starts { start < is_reached.size and is_reached[start] }

    for edge in graph.nodes[id].edges { visit(edge.to, edit is_reached, edit pending) }
    match graph.nodes[id].role {
      :argument(entry, first_returned) => {
        visit(entry, edit is_reached, edit pending)
        :entry(function, _) = graph.nodes[entry].role else panic("arguments go to entries")
        if not calls.get_or_insert(function, Set()).add(first_returned) { continue }
        for index, exit in graph.signatures[function].exits {
          if is_reached[exit] { visit(first_returned + index, edit is_reached, edit pending) }
        }
      }
      :exit(function, _, index) => for first_returned in calls.get(function) else continue {
        visit(first_returned + index, edit is_reached, edit pending)
      }
      else => {}
    }
  }

  graph.entries().filter(entry => is_reached[entry])
}

fn visit(node: NodeId, edit is_reached: [Bool], edit pending: List<NodeId>) {
  if not replace(edit is_reached[node], true) { pending.push(node) }
}
