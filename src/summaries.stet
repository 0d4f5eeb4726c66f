// Works out what depends on each entry of each function, by the tabulation algorithm of Reps,
// Horwitz and Sagiv. A callee is never searched again for a caller: the facts about its exits are
// its summary, and each call applies them to its own arguments. That covers recursion too.
part summaries_spec, summaries_lemmas

import ./dependencies { Edge, Graph, Role }
import ./flows { Flow, NodeId, Trust }
import ./joins { Ends }
import ./listings { Fact, FactId, Listing }

// The last step of the path that shows a fact. It names only earlier facts.
pub type Reason = start | edge(previous: FactId) | call(argument: FactId, summary: FactId)

pub type Summaries {
  pub readonly trust: Trust,
  pub readonly facts: List<Fact>,
  pub readonly reasons: List<Reason>,  // One for each fact.
  arguments: Listing,
}

// Covers the entries in `starts`, and any that something is passed to from there.
pub fn summarize(graph: Graph, trust: Trust, starts: [NodeId]) -> Summaries {
  claim result.trust == trust

  // No path is missed: the facts include each of those entries, and whatever follows from them.
  claim every entry in starts { has_entry(result.facts, entry) }
  claim has_callees(graph, result.facts, result.facts.size)
  claim has_edges(graph, trust, result.facts, result.facts.size)
  claim has_calls(graph, result.facts, result.facts.size)

  // None is invented: each fact is one real step beyond earlier ones.
  claim are_justified(graph, trust, result.facts, result.reasons)
  claim lists_arguments(graph, result.facts, result.facts.size, result.arguments)

  var table = Table {}, ends = Ends()
  for entry in starts { table.start(graph, trust, entry) }

  // The list is its own queue, so the path that's kept for a fact is among the short ones.
  var next = 0
  while next < table.facts.size {
    // All that follows from the facts before `next` is in the list, so at its end nothing is
    // missing.
    invariant has_edges(graph, trust, table.facts, next), has_calls(graph, table.facts, next)

    table.follow(graph, trust, next, edit ends)
    next += 1
  }

  Summaries { trust, facts: table.facts, reasons: table.reasons, arguments: ends.arguments }
}

type Table { facts: List<Fact> = [], reasons: List<Reason> = [], known: Set<Fact> = Set() }
  claim every fact: Fact { @known.has(fact) == @facts.has(fact) }

fn Table.add(edit self, graph: Graph, trust: Trust, fact: Fact, reason: Reason) {
  proved require are_justified(graph, trust, @facts, @reasons)
  proved require justifies(graph, trust, @facts, @facts.size, reason, fact)
  claim (old @facts).is_prefix_of(@facts) and @facts.has(fact)
  claim are_justified(graph, trust, @facts, @reasons)

  if not @known.add(fact) { return }
  @facts.push(fact)
  @reasons.push(reason)
}

fn Table.start(edit self, graph: Graph, trust: Trust, entry: NodeId) {
  proved require are_justified(graph, trust, @facts, @reasons)
  claim (old @facts).is_prefix_of(@facts) and are_justified(graph, trust, @facts, @reasons)
  claim has_entry(@facts, entry)

  if graph.nodes[entry].role is not :entry(_, _) { panic("paths start at entries") }
  @add(graph, trust, Fact { entry, node: entry, flow: :copied }, :start)
}

// `ends` has the facts about arguments and exits that have been followed. An argument and an exit
// are joined when the later of the two is.
fn Table.follow(edit self, graph: Graph, trust: Trust, id: FactId, edit ends: Ends) {
  proved require id < @facts.size and are_justified(graph, trust, @facts, @reasons)
  proved require has_edges(graph, trust, @facts, id) and has_calls(graph, @facts, id)
  proved require has_callees(graph, @facts, id)
  proved require lists_ends(graph, @facts, id, ends)
  claim (old @facts).is_prefix_of(@facts) and are_justified(graph, trust, @facts, @reasons)
  claim has_edges(graph, trust, @facts, id + 1)
  claim has_calls(graph, @facts, id + 1)
  claim has_callees(graph, @facts, id + 1)
  claim lists_ends(graph, @facts, id + 1, ends)

  @follow_edges(graph, trust, id)
  fact = @facts[id]
  match graph.nodes[fact.node].role {
    :argument(entry, _) => {
      @start(graph, trust, entry)
      ends.add_argument(@facts, entry, id)
      @cross_calls(graph, trust, [id], ends.exits.ways_on(@facts, entry, fact.flow))
      prove every s in ends.exits.all.under(entry) { @facts.has(across(graph, fact, @facts[s])) }
    }
    :exit(_, _, _) => {
      ends.add_exit(@facts, id)
      @cross_calls(graph, trust, ends.ways_to(@facts, id), [id])
      prove every a in ends.arguments.under(fact.entry) {
        @facts.has(across(graph, @facts[a], fact))
      }
    }
    else => {}
  }
}

fn Table.follow_edges(edit self, graph: Graph, trust: Trust, id: FactId) {
  proved require id < @facts.size and are_justified(graph, trust, @facts, @reasons)
  claim (old @facts).is_prefix_of(@facts) and are_justified(graph, trust, @facts, @reasons)
  claim every edge in edges_of(graph, trust, @facts[id]) { @facts.has(along(@facts[id], edge)) }

  fact = @facts[id]
  edges = graph.edges_from(fact.node, trust)
  for at, edge in edges {
    invariant every done in edges[..at] { @facts.has(along(fact, done)) }

    next = Fact { entry: fact.entry, node: edge.to, flow: fact.flow.then(edge.flow) }
    @add(graph, trust, next, :edge(id))
  }
}

fn Table.cross_calls(
  edit self,
  graph: Graph,
  trust: Trust,
  arguments: [FactId],
  summaries: [FactId],
) {
  proved require are_justified(graph, trust, @facts, @reasons)
  proved require every a in arguments {
    every s in summaries {
      a < @facts.size and s < @facts.size and fits(graph, @facts[a], @facts[s])
    }
  }

  claim (old @facts).is_prefix_of(@facts) and are_justified(graph, trust, @facts, @reasons)
  claim every a in arguments {
    every s in summaries { @facts.has(across(graph, @facts[a], @facts[s])) }
  }

  for argument in arguments {
    for j, summary in summaries {
      invariant every s in summaries[..j] { @facts.has(across(graph, @facts[argument], @facts[s])) }

      (outer, inner) = (@facts[argument], @facts[summary])
      :argument(_, first_returned) = graph.nodes[outer.node].role else panic("it's an argument")
      :exit(_, _, index) = graph.nodes[inner.node].role else panic("it's an exit")
      flow = outer.flow.then(inner.flow)
      @add(
        graph,
        trust,
        Fact { entry: outer.entry, node: first_returned + index, flow },
        :call(argument, summary),
      )
    }
  }
}

// The facts, in any function, about an argument that's passed to this entry.
pub fn Summaries.arguments_for(self, entry: NodeId) -> [FactId] { @arguments.under(entry) }
