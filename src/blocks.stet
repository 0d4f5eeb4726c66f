// Finds the dependencies that come from the order in which one function's code can run: which
// assignments each read can see, and which conditions decide whether a piece of code runs.
import graph as graphs
import ./dependencies { Graph }
import ./flows { NodeId }

pub type Access = get(variable: Size, reader: NodeId) | set(variable: Size, value: NodeId)

// A run of code with no branch in it.
pub data Block {
  guard: NodeId,  // A junction that comes to depend on whatever decides whether this block runs.
  accesses: List<Access> = [],
  condition: NodeId? = none,  // What chooses among the successors.
  successors: List<Int> = [],
}

// Every block has to be reachable from the first, and has to lead to the last. A variable's first
// `set` declares it, and has to be on every way to its other accesses.
pub fn link(edit graph: Graph, blocks: [Block], variable_count: Size) {
  order = graphs.Graph.of(blocks, (edges, block) => edges.add_all(block.successors))
  link_decisions(edit graph, blocks, order)
  link_values(edit graph, blocks, order, variable_count)
}

// A branch decides whether a block runs if one of its ways must lead there and another needn't.
// Those branches are the block's dominance frontier in the reversed graph (Cytron et al., 1991).
fn link_decisions(edit graph: Graph, blocks: [Block], order: graphs.Graph) {
  for index, deciders in order.reversed().dominators(blocks.size - 1).frontiers() {
    guard = blocks[index].guard
    for decider in deciders {
      if blocks[decider].condition is some(condition) { graph.link(condition, guard, :decided) }
      graph.link(blocks[decider].guard, guard, :decided)
    }
  }
}

// For each variable that can reach one block with different values, the node that stands for it.
type Merges = Map<Size, NodeId>

// Each call that may not return leads to such a block, where merges would be wasted.
fn needs_no_values(block: Block) -> Bool {
  block.accesses.is_empty() and block.successors.is_empty()
}

// Returns each block's merges, which are the phi functions of static single assignment form.
fn place_merges(
  edit graph: Graph,
  blocks: [Block],
  dominators: graphs.Dominators,
  variable_count: Size,
) -> List<Merges> {
  var setters = List.filled(variable_count, List<Int>())
  for index, block in blocks {
    for access in block.accesses {
      if access is :set(variable, _) { setters[variable].push(index) }
    }
  }

  frontiers = dominators.frontiers()
  var merges = List.filled(blocks.size, Merges())
  for variable in 0..variable_count {
    edit pending = setters[variable]
    declarer = pending.first() else continue
    while pending.pop() is some(setter) {
      for join in frontiers[setter] {
        if merges[join].has(variable) or needs_no_values(blocks[join]) { continue }

        // Where its declaration may not have run, a variable has no value to merge.
        if join == declarer or not dominators.dominates(declarer, join) { continue }
        merges[join][variable] = graph.add_junction()
        pending.push(join)
      }
    }
  }

  merges
}

// The node that stands for each variable's current value.
type Values {
  nodes: List<NodeId?>,
  changes: List<Size> = [],  // The variable that was changed each time.
}

// Returns the node that it had.
fn Values.change(edit self, variable: Size, node: NodeId?) -> NodeId? {
  @changes.push(variable)
  replace(edit @nodes[variable], node)
}

// The merges already have the values from the first `done` changes. A block may have many merges
// and many ways in, so it would take quadratic time to go through them all for each.
fn Values.link_to(self, edit graph: Graph, merges: Merges, done: Size) {
  recent = @changes[done..]
  for variable in if recent.size < merges.size { copy recent } else { merges.keys() } {
    if @nodes[variable] is some(value) and merges.get(variable) is some(merge) {
      graph.link(value, merge, :copied)
    }
  }
}

type Visit = enter(block: Size) | restore(variable: Size, value: NodeId?)

// Walks down the dominator tree, keeping track of each variable's current value.
fn link_values(edit graph: Graph, blocks: [Block], order: graphs.Graph, variable_count: Size) {
  dominators = order.dominators(0)
  merges = place_merges(edit graph, blocks, dominators, variable_count)
  var values = Values { nodes: List.filled(variable_count, none) }
  var changes_linked: List<Size> = List.filled(blocks.size, 0), pending: List<Visit> = [:enter(0)]
  while pending.pop() is some(visit) {
    match visit {
      :restore(variable, value) => _ = values.change(variable, value)
      :enter(index) => {
        starts = merges[index].map((variable, merge) => Access.set(variable, merge))
        for access in starts + blocks[index].accesses {
          match access {
            :get(variable, reader) => {
              value = values.nodes[variable] else panic("a variable is set before it's read")
              graph.link(value, reader, :copied)
            }
            :set(variable, value) =>
              pending.push(:restore(variable, values.change(variable, value)))
          }
        }

        for next in blocks[index].successors {
          values.link_to(edit graph, merges[next], changes_linked[next])
          changes_linked[next] = values.changes.size
        }

        for child in reverse dominators.tree.successors(index) { pending.push(:enter(child)) }
      }
    }
  }
}
