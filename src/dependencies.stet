// The dependency graph: a node for each place where a program makes or uses a value, and an edge
// for each direct dependency. Edges stay inside one function. A call is crossed by way of its
// `argument` and `returned` nodes, so that a path can be made to leave by the call that it entered.
import graph as graphs
import ./flows { Flow, NodeId, Trust }
import ./syntax { Visibility }

// Something that goes into a function or comes out of it.
pub type Slot =
  | call  // The fact that the function is called at all.
  | parameter(Text)
  | input(Text, Visibility)
  | variable(Text)  // A global one.
  | value           // What it returns.
  | returning       // The fact that it returns at all, if it can lead to an endless loop.

pub type Role =
  | junction  // Joins other nodes, and is no step of its own in the source.
  | entry(function: Size, Slot)
  | exit(function: Size, Slot, index: Size)
  // What a call passes to an entry. What it gets from an exit is at `first_returned + index`.
  | argument(entry: NodeId, first_returned: NodeId)
  | returned(exit: NodeId)
  | mask_result(release: NodeId)  // What a call of a mask returns, before it's cleared.
  | input_read(Text)
  | assignment(Text)
  | return_value
  | condition
  | write(output: Text, Visibility)
  | release(mask: Size)  // The result of one call of a mask, once it's cleared.

pub data Edge { to: NodeId, flow: Flow }

pub type Node {
  pub readonly role: Role,
  pub readonly line: Int,
  pub readonly edges: List<Edge> = [],
}
  // A mask's result goes to its release and nowhere else, so `edges_from` can leave that out.
  claim if @role is :mask_result(release) {
    @edges == [Edge { to: release, flow: :masked }, Edge { to: release, flow: :released(release) }]
  }

pub data Signature { entries: List<NodeId>, exits: List<NodeId>, never_returns: Bool }

// `signatures` has one for each of the program's functions.
pub data Graph { nodes: List<Node> = [], signatures: List<Signature> = [] }

pub fn Graph.add(edit self, take role: Role, line: Int) -> NodeId {
  require role is not :mask_result(_)

  @nodes.push(Node { role, line })
  @nodes.size - 1
}

pub fn Graph.add_junction(edit self) -> NodeId { @add(:junction, 0) }

// Adds the release for a call of a mask, and marks what the call returns, if anything, as that
// mask's result. These are the only edges that clear a value.
pub fn Graph.add_release(edit self, mask: Size, line: Int, returned: NodeId?) -> NodeId {
  release = @add(:release(mask), line)
  if returned is some(node) {
    if not @nodes[node].edges.is_empty() { panic("nothing uses a result before it's cleared") }
    edges: List<Edge> = [
      Edge { to: release, flow: :masked },
      Edge { to: release, flow: :released(release) },
    ]
    @nodes[node] = Node { role: :mask_result(release), line, edges }
  }

  release
}

pub fn Graph.link(edit self, from: NodeId, to: NodeId, flow: Flow) {
  require flow.is_exposed() and @nodes[from].role is not :mask_result(_)

  edge = Edge { to, flow }
  edit edges = @nodes[from].edges
  if edges.last() != edge { edges.push(edge) }  // A repeat would be harmless, but they're common.
}

pub fn Graph.entries(self) -> List<NodeId> {
  claim every id in 0..@nodes.size {
    if @nodes[id].role is :entry(_, _) { result.has(id) }
  }

  var entries = List<NodeId>()
  for id, node in @nodes {
    if node.role is :entry(_, _) { entries.push(id) }
  }

  entries
}

// When only some masks are trusted, we're looking for what they don't clear, so the result of one
// of those goes nowhere. That of any other goes straight to where it's used, as a function's does.
pub fn Graph.edges_from(self, node: NodeId, trust: Trust) -> [Edge] {
  edges = @nodes[node].edges
  :only(masks) = trust else return edges
  :mask_result(release) = @nodes[node].role else return edges
  if masks.has(@mask_of(release)) { [] } else { @nodes[release].edges }
}

pub fn Graph.mask_of(self, call: NodeId) -> Size {
  :release(mask) = @nodes[call].role else panic("it's a call of a mask")
  mask
}

pub fn Graph.slot(self, node: NodeId) -> read Slot {
  match @nodes[node].role {
    :entry(_, slot) | :exit(_, slot, _) => slot
    else => panic("only an entry or an exit has a slot")
  }
}

// A function, and all that any series of calls leads to from it. Code that can never run has no
// nodes, so a call there leads nowhere.
pub fn Graph.functions_run_by(self, function: Size) -> Set<Size> {
  graphs.reachable([function], caller => @callees(caller))
}

// Each call that a function makes depends directly on that function's being called.
fn Graph.callees(self, function: Size) -> List<Size> {
  @nodes[@signatures[function].entries[0]].edges.filter_map(edge => {
    :argument(entry, _) = @nodes[edge.to].role else return none
    :entry(callee, _) = @nodes[entry].role else panic("arguments go to entries")
    callee
  })
}
