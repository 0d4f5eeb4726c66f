import random

// In these tests, block n's guard is node n, its condition is node 10 + n, and nodes from 20 on
// are free for values.
fn linked(shape: [(List<Int>, List<Access>)]) -> Graph {
  var graph = Graph {}, blocks = List<Block>()
  for _ in 0..30 { _ = graph.add(:condition, 0) }
  for guard, (successors, accesses) in shape {
    condition: NodeId? = if successors.size > 1 { 10 + guard } else { none }
    blocks.push(Block { guard, accesses, condition, successors })
  }

  link(edit graph, blocks, 1)
  graph
}

// The nodes in `low..high` that depend on this one.
fn dependents(graph: Graph, node: NodeId, low: Int, high: Int) -> List<Int> {
  edges = graphs.Graph.of(graph.nodes, (out, each) => out.add_all(each.edges.map(e => Int(e.to))))
  is_reached = edges.reached([node])
  List.filled_by(high - low, i => low + i).filter(each => each != node and is_reached[each])
}

test "a read sees the latest assignment on each path, and no earlier one" {
  graph = linked([
    ([1, 2], [:set(0, 20), :set(0, 21)]),
    ([3], [:set(0, 22), :get(0, 25)]),
    ([3], [:get(0, 26)]),
    ([], [:get(0, 27)]),
  ])
  expect dependents(graph, 20, 20, 30) == []
  expect dependents(graph, 21, 20, 30) == [26, 27]
  expect dependents(graph, 22, 20, 30) == [25, 27]
}

test "a read in a loop sees the last iteration's assignment" {
  graph = linked([([1], [:set(0, 20)]), ([2, 3], []), ([1], [:get(0, 25), :set(0, 21)]), ([], [])])
  expect dependents(graph, 21, 20, 30) == [25]
}

test "a condition decides its branches, but not what follows them" {
  graph = linked([([1, 4], []), ([2, 3], []), ([3], []), ([4], []), ([], [])])
  expect dependents(graph, 10, 0, 10) == [1, 2, 3]
  expect dependents(graph, 11, 0, 10) == [2]
}

test "a condition that leaves a loop decides the code above it in the loop" {
  graph = linked([([1], []), ([2], []), ([1, 3], []), ([], [])])
  expect dependents(graph, 12, 0, 10) == [1, 2]
}

// The first block sets every variable. The others do little, and jump about.
fn draw_blocks(edit graph: Graph, seed: u64, variable_count: Size) -> List<Block> {
  var rng = random.new(seed), blocks = List<Block>()
  last = 15
  for index in 0..=last {
    var block = Block { guard: graph.add_junction() }
    if index == 0 {
      for variable in 0..variable_count {
        block.accesses.push(:set(variable, graph.add_junction()))
      }
    }

    for _ in 0..rng.below(4) {
      (variable, node) = (rng.below(variable_count), graph.add_junction())
      block.accesses.push(
        if rng.below(2) == 0 { :get(variable, node) } else { :set(variable, node) }
      )
    }

    if index < last { block.successors.push(index + 1) }
    if index < last and rng.below(3) > 0 { block.successors.push_unique(rng.between(1, 3) * 5) }
    blocks.push(block)
  }

  blocks
}

// The reads of the variable that some way leads to from this access on, with no `set` of it before.
fn reads_from(blocks: [Block], variable: Size, start: (Int, Int)) -> List<Int> {
  places = graphs.reachable([start], ((block, at)) => match blocks[block].accesses.get(at) {
    none => blocks[block].successors.map(next => (next, Int(0)))
    some(:set(other, _)) if other == variable => List<(Int, Int)>()
    else => [(block, at + 1)]
  })

  places.filter_map(((block, at)) => match blocks[block].accesses.get(at) {
    some(:get(other, reader)) if other == variable => Int(reader)
    else => none
  })
}

test "among many variables, each value gets to just the reads that can see it" (seed: u64) {
  var graph = Graph {}
  blocks = draw_blocks(edit graph, seed, 8)
  readers = blocks.flat_map(block => block.accesses.filter_map(access => {
    if access is :get(_, reader) { Int(reader) } else { none }
  }))

  link(edit graph, blocks, 8)
  for index, block in blocks {
    for at, access in block.accesses {
      :set(variable, value) = access else continue
      expect dependents(graph, value, 0, graph.nodes.size).filter(node => readers.has(node))
        == reads_from(blocks, variable, (index, at + 1)).sorted()
    }
  }
}
