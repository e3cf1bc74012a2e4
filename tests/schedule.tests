import random
import repair { CutOff, Edge, Network, Schedule }
import ./model
import ./samples { FewCrews, Tangle }

// The source, and then three nodes in a row.
fn street() -> Network {
  Network.new(
    [7, 1, 10, 100],
    [Edge.broken(0, 1, 4), Edge.working(1, 2), Edge.broken(3, 2, 1)],
    [0],
  )
}

test "a node waits for the whole of its path" {
  schedule = Schedule.of(street(), [2, 0])
  expect schedule.restored_at == [0, 5, 5, 5]
  expect schedule.total_delay == 555
}

test "a second crew can work ahead of the supply" {
  schedule = Schedule.of(street(), [0, 2], crews: 2)
  expect schedule.restored_at == [0, 4, 4, 4]
  expect schedule.total_delay == 444
}

test "a node comes back by whichever path is whole first" {
  edges = [Edge.broken(0, 1, 9), Edge.broken(1, 2, 2), Edge.broken(2, 0, 3)]
  expect Schedule.of(Network.new([0, 1, 1], edges, [0]), [0, 1, 2], crews: 3).restored_at
    == [0, 3, 3]
}

test "an order that leaves nodes waiting is refused, and names them" {
  expect Schedule.of(street(), [2]) fails CutOff { nodes: [1, 2, 3] }
  expect "{CutOff { nodes: [1, 2] }}" == "no source ever reaches these nodes: [1, 2]"
}

test "a node of no importance may be left cut off" {
  network = Network.new([1, 0], [Edge.broken(0, 1, 3)], [0])
  expect Schedule.of(network, []).restored_at == [0, none]
}

test "the largest total is exact" {
  most = Int.max_value()
  network = Network.new([0, most], [Edge.broken(0, 1, most)], [0])
  expect Schedule.of(network, [0]).total_delay == i128(most) * most
}

test "any order's schedule agrees with the model" (tangle: Tangle, crews: FewCrews, seed: u8) {
  network = tangle.network()
  var order = samples.broken_edges(network), rng = random.new(seed)
  rng.shuffle(edit order)
  if seed % 3 == 0 { _ = order.pop() }

  waiting = model.left_waiting(network, order)
  if waiting.is_empty() {
    schedule = Schedule.of(network, order, crews)
    expect schedule.jobs.map(job => job.edge) == order
    model.expect_sound(network, crews, schedule)
  } else {
    expect Schedule.of(network, order, crews) fails CutOff { nodes } and nodes == waiting
  }
}
