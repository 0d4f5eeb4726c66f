// Works out what depends on each entry of each function, by the tabulation algorithm of Reps,
// Horwitz and Sagiv. A callee is never searched again for a caller: the facts about its exits are
// its summary, and each call applies them to its own arguments. That covers recursion too.
import ./dependencies { Graph }
import ./flows { Flow, NodeId }

// A position in the list of facts.
pub type FactId = Size

// `node` depends on `entry`, in the same run of their function.
pub data Fact { entry: NodeId, node: NodeId, flow: Flow }

// The last step of the path that shows a fact. It names only earlier facts.
pub type Reason = start | edge(previous: FactId) | call(argument: FactId, summary: FactId)

pub type Summaries {
  pub readonly facts: List<Fact> = [],
  pub readonly reasons: List<Reason> = [],  // One for each fact.
  known: Set<Fact> = Set(),

  // By a function's entry, the facts about the arguments for it, and about the exits that it
  // affects.
  arguments: Map<NodeId, List<FactId>> = Map(),
  exits: Map<NodeId, List<FactId>> = Map(),
}

pub fn summarize(graph: Graph) -> Summaries {
  var table = Summaries {}
  for id, node in graph.nodes {
    if node.role is :entry(_, _) {
      table.add(Fact { entry: id, node: id, flow: :copied }, :start)
    }
  }

  // The list is its own queue, so the path that's kept for a fact is among the short ones.
  var next = 0
  while next < table.facts.size {
    table.follow(graph, next)
    next += 1
  }

  table
}

fn Summaries.add(edit self, fact: Fact, reason: Reason) {
  if not @known.add(fact) { return }
  @facts.push(fact)
  @reasons.push(reason)
}

// An argument and an exit are joined when the later of the two is followed.
fn Summaries.follow(edit self, graph: Graph, id: FactId) {
  fact = @facts[id]
  node = graph.nodes[fact.node]
  for edge in node.edges {
    @add(Fact { entry: fact.entry, node: edge.to, flow: fact.flow.then(edge.flow) }, :edge(id))
  }

  match node.role {
    :argument(entry, _) => {
      @arguments.get_or_insert(entry, []).push(id)
      for summary in copy @exits_from(entry) { @cross_call(graph, id, summary) }
    }
    :exit(_, _, _) => {
      @exits.get_or_insert(fact.entry, []).push(id)
      for argument in copy @arguments_for(fact.entry) { @cross_call(graph, argument, id) }
    }
    else => {}
  }
}

fn Summaries.cross_call(edit self, graph: Graph, argument: FactId, summary: FactId) {
  outer = @facts[argument]
  inner = @facts[summary]
  :argument(_, first_returned) =
    graph.nodes[outer.node].role else panic("it's filed as an argument")
  :exit(_, _, index) = graph.nodes[inner.node].role else panic("it's filed as an exit")
  fact = Fact {
    entry: outer.entry,
    node: first_returned + index,
    flow: outer.flow.then(inner.flow),
  }

  @add(fact, :call(argument, summary))
}

// The facts, in any function, about an argument that's passed to this entry.
pub fn Summaries.arguments_for(self, entry: NodeId) -> [FactId] { @arguments.get(entry) else [] }

// The facts about the exits that depend on this entry.
pub fn Summaries.exits_from(self, entry: NodeId) -> [FactId] { @exits.get(entry) else [] }
