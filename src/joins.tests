// Entry 1 has three facts about two exits, and entry 0 passes it two arguments.
const facts: List<Fact> = [
  Fact { entry: 1, node: 8, flow: :copied },
  Fact { entry: 1, node: 8, flow: :released(6) },
  Fact { entry: 1, node: 9, flow: :decided },
  Fact { entry: 0, node: 4, flow: :masked },
  Fact { entry: 0, node: 4, flow: :released(5) },
]

fn all_ends() -> Ends {
  var ends = Ends()
  for exit in 0..3 { ends.add_exit(facts, exit) }
  for argument in 3..5 { ends.add_argument(facts, 1, argument) }
  ends
}

test "only a released path is joined with just the first fact about each node" {
  ends = all_ends()
  expect ends.exits.ways_on(facts, 1, :masked) == [0, 1, 2]
  expect ends.exits.ways_on(facts, 1, :released(5)) == [0, 2]
}

test "only the first fact about an exit is joined with the released arguments" {
  ends = all_ends()
  expect ends.ways_to(facts, 0) == [3, 4] and ends.ways_to(facts, 2) == [3, 4]
  expect ends.ways_to(facts, 1) == [3]
}
