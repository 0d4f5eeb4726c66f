test "a point is reached by any one of its links or by all of them, and is dead otherwise" {
  var network = Network {}
  (start, nowhere) = (network.after_any([]), network.after_any([]))
  either = network.after_any([start, nowhere])
  both = network.after_all([start, either])
  blocked = network.after_all([both, nowhere])
  _ = network.after_any([blocked, nowhere, nowhere])
  expect network.reached(start) == [true, false, true, true, false, false]
  expect network.dead([start]) == [false, true, false, false, true, true]
}

test "a point that only waits on itself is neither reached nor dead" {
  var network = Network {}
  (start, end) = (network.after_any([]), network.after_any([]))
  network.link(network.after_all([start, end]), end)
  expect network.reached(start) == [true, false, false]
  expect network.dead([start]) == [false, false, false]
}
