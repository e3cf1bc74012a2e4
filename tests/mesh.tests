import repair { Edge, Network, Plan }
import ./model
import ./samples { Mesh }

test "a slow edge straight to the hospital beats a way round with less work in all" {
  effort = samples.either_effort()
  edges = [Edge.broken(0, 1, 3), Edge.broken(1, 2, 3), Edge.broken(0, 2, 4)]
  plan = Plan.of(Network.new([0, 1, 100], edges, [0]), effort: effort)
  expect plan.schedule.restored_at == [0, 7, 4] and plan.quality == :locally_best
}

test "of two edges between the same nodes, only the quicker is repaired" {
  effort = samples.either_effort()
  plan =
    Plan.of(Network.new([0, 1], [Edge.broken(0, 1, 5), Edge.broken(1, 0, 2)], [0]), effort: effort)
  expect plan.schedule.jobs.map(job => job.edge) == [1]
}

test "a line is restored from both of its sources" {
  effort = samples.either_effort()
  edges = [Edge.broken(0, 1, 1), Edge.broken(1, 2, 9), Edge.broken(2, 3, 2)]
  expect Plan.of(Network.new([0, 1, 1, 0], edges, [0, 3]), effort: effort).schedule.restored_at
    == [0, 1, 3, 0]
}

test "more effort never gives a worse plan" (mesh: Mesh, effort: u8, more: u8) {
  network = mesh.network()
  hasty = Plan.of(network, effort: effort).schedule
  model.expect_sound(network, 1, hasty)
  expect Plan.of(network, effort: Int(effort) + more).schedule.total_delay <= hasty.total_delay
}

test "a plan says when its search was cut short, and a tree needs no effort" {
  expect Plan.of(samples.storm(1, 8, 4), effort: 20).quality == :out_of_effort
  expect Plan.of(samples.storm(1, 8, 0), effort: 0).quality == :optimal
}

test "on small meshes, one crew's plan is nearly always the best, and never far from it" {
  var misses = 0
  for seed in 0..100 {
    network = samples.storm(seed, 7, 4)
    (found, least) = (
      Plan.of(network, effort: samples.search_effort).schedule.total_delay,
      model.least_delay_for_one_crew(network),
    )
    expect least <= found and found * 100 <= i128(least) * 105
    if found > least { misses += 1 }
  }

  expect misses <= 3
}
