// Works out what depends on each entry of each function, by the tabulation algorithm of Reps,
// Horwitz and Sagiv. A callee is never searched again for a caller: the facts about its exits are
// its summary, and each call applies them to its own arguments. That covers recursion too.
part summaries_spec

import ./dependencies { Edge, Graph, Role }
import ./flows { Flow, NodeId }

// A position in the list of facts.
pub type FactId = Size

// `node` depends on `entry`, in the same run of their function.
pub data Fact { entry: NodeId, node: NodeId, flow: Flow }

// The last step of the path that shows a fact. It names only earlier facts.
pub type Reason = start | edge(previous: FactId) | call(argument: FactId, summary: FactId)

// Lists of facts, each under the entry of a function.
type Index = Map<NodeId, List<FactId>>

pub type Summaries {
  pub readonly facts: List<Fact>,
  pub readonly reasons: List<Reason>,  // One for each fact.
  arguments: Index,
  exits: Index,
}

pub fn summarize(graph: Graph) -> Summaries {
  // No path is missed: the facts include each entry, and whatever follows from any of them.
  claim has_entries(graph, result.facts, graph.nodes.size)
  claim has_edges(graph, result.facts, result.facts.size)
  claim has_calls(graph, result.facts, result.facts.size)

  // None is invented: each fact is one real step beyond earlier ones.
  claim are_justified(graph, result.facts, result.reasons)
  claim lists_arguments(graph, result.facts, result.facts.size, result.arguments)
  claim lists_exits(graph, result.facts, result.facts.size, result.exits)

  var table = Table {}, arguments = Index(), exits = Index()
  for id, node in graph.nodes {
    invariant has_entries(graph, table.facts, id)

    if node.role is :entry(_, _) {
      table.add(graph, Fact { entry: id, node: id, flow: :copied }, :start)
    }
  }

  // The list is its own queue, so the path that's kept for a fact is among the short ones.
  var next = 0
  while next < table.facts.size {
    // All that follows from the facts before `next` is in the list, so at its end nothing is
    // missing.
    invariant has_edges(graph, table.facts, next), has_calls(graph, table.facts, next)

    table.follow(graph, next, edit arguments, edit exits)
    next += 1
  }

  Summaries { facts: table.facts, reasons: table.reasons, arguments, exits }
}

type Table { facts: List<Fact> = [], reasons: List<Reason> = [], known: Set<Fact> = Set() }
  claim every fact: Fact { @known.has(fact) == @facts.has(fact) }

fn Table.add(edit self, graph: Graph, fact: Fact, reason: Reason) {
  proved require are_justified(graph, @facts, @reasons)
  proved require justifies(graph, @facts, @facts.size, reason, fact)
  claim (old @facts).is_prefix_of(@facts) and @facts.has(fact)
  claim are_justified(graph, @facts, @reasons)

  if not @known.add(fact) { return }
  @facts.push(fact)
  @reasons.push(reason)
}

// An argument and an exit are joined when the later of the two is followed.
fn Table.follow(edit self, graph: Graph, id: FactId, edit arguments: Index, edit exits: Index) {
  proved require id < @facts.size and are_justified(graph, @facts, @reasons)
  proved require has_edges(graph, @facts, id) and has_calls(graph, @facts, id)
  proved require lists_arguments(graph, @facts, id, arguments)
  proved require lists_exits(graph, @facts, id, exits)
  claim (old @facts).is_prefix_of(@facts) and are_justified(graph, @facts, @reasons)
  claim has_edges(graph, @facts, id + 1)
  claim has_calls(graph, @facts, id + 1)
  claim lists_arguments(graph, @facts, id + 1, arguments)
  claim lists_exits(graph, @facts, id + 1, exits)

  @follow_edges(graph, id)
  fact = @facts[id]
  match graph.nodes[fact.node].role {
    :argument(entry, _) => {
      arguments.get_or_insert(entry, []).push(id)
      @cross_calls(graph, [id], listed(exits, entry))
    }
    :exit(_, _, _) => {
      exits.get_or_insert(fact.entry, []).push(id)
      @cross_calls(graph, listed(arguments, fact.entry), [id])
    }
    else => {}
  }
}

fn Table.follow_edges(edit self, graph: Graph, id: FactId) {
  proved require id < @facts.size and are_justified(graph, @facts, @reasons)
  claim (old @facts).is_prefix_of(@facts) and are_justified(graph, @facts, @reasons)
  claim every edge in edges_of(graph, @facts[id]) { @facts.has(along(@facts[id], edge)) }

  fact = @facts[id]
  edges = graph.nodes[fact.node].edges
  for at, edge in edges {
    invariant every done in edges[..at] { @facts.has(along(fact, done)) }

    next = Fact { entry: fact.entry, node: edge.to, flow: fact.flow.then(edge.flow) }
    @add(graph, next, :edge(id))
  }
}

fn Table.cross_calls(edit self, graph: Graph, arguments: [FactId], summaries: [FactId]) {
  proved require are_justified(graph, @facts, @reasons)
  proved require every a in arguments {
    every s in summaries {
      a < @facts.size and s < @facts.size and fits(graph, @facts[a], @facts[s])
    }
  }

  claim (old @facts).is_prefix_of(@facts) and are_justified(graph, @facts, @reasons)
  claim every a in arguments {
    every s in summaries { @facts.has(across(graph, @facts[a], @facts[s])) }
  }

  for argument in arguments {
    for j, summary in summaries {
      invariant every s in summaries[..j] { @facts.has(across(graph, @facts[argument], @facts[s])) }

      (outer, inner) = (@facts[argument], @facts[summary])
      :argument(_, first_returned) = graph.nodes[outer.node].role else panic("it's an argument")
      :exit(_, _, index) = graph.nodes[inner.node].role else panic("it's an exit")
      flow = outer.flow.then(inner.flow)
      @add(
        graph,
        Fact { entry: outer.entry, node: first_returned + index, flow },
        :call(argument, summary),
      )
    }
  }
}

fn listed(index: Index, entry: NodeId) -> [FactId] { index.get(entry) else [] }

// The facts, in any function, about an argument that's passed to this entry.
pub fn Summaries.arguments_for(self, entry: NodeId) -> [FactId] { listed(@arguments, entry) }

// The facts about the exits that depend on this entry.
pub fn Summaries.exits_from(self, entry: NodeId) -> [FactId] { listed(@exits, entry) }
