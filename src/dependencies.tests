test "where a mask's result goes depends on whether that mask is trusted" {
  var graph = Graph {}
  (returned, user) = (graph.add(:returned(0), 1), graph.add_junction())
  release = graph.add_release(7, 1, returned)
  graph.link(release, user, :copied)
  expect graph.edges_from(returned, :every_mask)
    == [Edge { to: release, flow: :masked }, Edge { to: release, flow: :released(release) }]
  expect graph.edges_from(returned, :only([7])) == []
  expect graph.edges_from(returned, :only([8])) == [Edge { to: user, flow: :copied }]
}
