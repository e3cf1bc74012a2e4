test "a network knows which edges end at each node" {
  network = Network.new([0, 1, 2], [Edge.working(0, 1), Edge.broken(2, 1, 5)], [0])
  expect network.edges_at == [[0], [0, 1], [1]]
}

test "an empty network is accepted" { expect Network.new([], [], []).node_count() == 0 }

test "a bad number is refused, and named" {
  fine = Edge.working(0, 1)
  expect Network.new([1, -1], [], [0]) fails :negative_importance(1)
  expect Network.new([1, 1], [], [0, 2]) fails :unknown_source(2)
  expect Network.new([1, 1], [], [-1]) fails :unknown_source(-1)
  expect Network.new([1, 1], [fine, Edge.broken(0, 1, -1)], [0]) fails :negative_repair_time(1)

  outside = each(-1, 2)
  expect Network.new([1, 1], [fine, Edge.working(outside, 1)], [0]) fails :unknown_end(1)
  expect Network.new([1, 1], [fine, Edge.broken(0, outside, 1)], [0]) fails :unknown_end(1)
}

test "importances and repair times may each add up to the largest Int, and no more" {
  most = Int.max_value()
  long = Edge.broken(0, 1, most - 1)
  expect Network.new([most - 1, 1], [long, Edge.broken(0, 1, 1)], [0]) succeeds
  expect Network.new([most - 1, 2], [], [0]) fails :too_much_importance
  expect Network.new([1, 1], [long, Edge.broken(0, 1, 2)], [0]) fails :too_much_repair_time
}

expect "{NetworkError.unknown_end(3)}" == "edge 3 has an end that isn't a node"
