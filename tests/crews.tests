import repair { Edge, Network, Plan, Schedule }
import ./model
import ./samples { Feeder, FewCrews, Mesh }

test "a second crew starts early on a long job that's deep in the tree" {
  effort = samples.either_effort()
  edges = [Edge.broken(0, 1, 1), Edge.broken(1, 2, 1), Edge.broken(2, 3, 10)]
  plan = Plan.of(Network.new([0, 1, 1, 100], edges, [0]), crews: 2, effort)
  expect plan.schedule.restored_at == [0, 1, 2, 10] and plan.quality == :locally_best
}

test "several crews do no worse on a tree than by sharing one crew's order" (
  feeder: Feeder,
  crews: FewCrews,
) {
  effort = samples.either_effort()
  network = feeder.network()
  order = Plan.of(network).schedule.jobs.map(job => job.edge)
  expect Plan.of(network, crews, effort).schedule.total_delay
    <= Schedule.of(network, order, crews).total_delay
}

test "with crews to spare, each node is back as soon as it could be" (mesh: Mesh) {
  network = mesh.network()
  all_at_once = Schedule.of(network, samples.broken_edges(network), Int.max_value())
  expect Plan.of(network, Int.max_value(), effort: 0).schedule.restored_at
    == all_at_once.restored_at
}

test "a plan for several crews says when its search was cut short" {
  expect Plan.of(samples.storm(1, 8, each(0, 3)), crews: 2, effort: 20).quality == :out_of_effort
}

test "on small networks, several crews' plan is usually the best, and never far from it" {
  set_time_limit(120s)
  (crews, nodes, ties) = (each(2, 3), 6, each(0, 1))
  var misses = 0
  for seed in 0..50 {
    network = samples.storm(seed, nodes, ties)
    (found, least) = (
      Plan.of(network, crews, samples.search_effort).schedule.total_delay,
      model.least_delay(network, crews),
    )
    expect least <= found and found * 100 <= i128(least) * 110
    if found > least { misses += 1 }
  }

  expect misses <= 5
}

test "several crews repair the quicker of two edges between the same nodes" {
  effort = samples.either_effort()
  edges = [
    Edge.broken(0, 1, 4),
    Edge.broken(1, 2, 3),
    Edge.broken(1, 3, 8),
    Edge.broken(2, 1, 6),
    Edge.broken(0, 3, 11),
  ]

  schedule = Plan.of(Network.new([0, 27, 27, 64], edges, [0]), crews: 2, effort).schedule
  expect schedule.jobs.map(job => job.edge).sorted() == [0, 1, 2]
  expect schedule.restored_at == [0, 4, 7, 8]
}

test "two crews take the way round a ring that they can repair side by side" {
  effort = samples.either_effort()
  edges = [Edge.broken(0, 1, 11), Edge.broken(1, 2, 8), Edge.broken(2, 3, 4), Edge.broken(3, 0, 4)]
  plan = Plan.of(Network.new([0, 1, 0, 0], edges, [0]), crews: 2, effort)
  expect plan.schedule.restored_at[1] == 8 and plan.quality == :locally_best
}
