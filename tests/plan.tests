import repair { CutOff, Edge, Network, Plan }
import ./model
import ./samples { Feeder, FewCrews, Mesh, Tangle }

test "a slow repair comes first because of the hospital behind it" {
  plan = Plan.of(samples.valley())
  expect plan.schedule.jobs.map(job => job.edge) == [0, 2]
  expect plan.schedule.restored_at == [0, 6, 6, 8]
  expect plan.schedule.total_delay == 346 and plan.quality == :optimal
}

test "jobs of equal benefit per hour stay as they're listed, and a source may be listed twice" {
  edges = [Edge.broken(0, 3, 3), Edge.broken(0, 1, 1), Edge.broken(0, 2, 2)]
  plan = Plan.of(Network.new([0, 2, 4, 6], edges, [0, 0]))
  expect plan.schedule.jobs.map(job => job.edge) == [0, 1, 2]
  expect plan.schedule.restored_at == [0, 4, 6, 3]
  expect plan.schedule.total_delay == 50 and plan.quality == :optimal
}

test "for one crew on a tree, no order does better" (feeder: Feeder) {
  network = feeder.network()
  plan = Plan.of(network)
  model.expect_sound(network, 1, plan.schedule)
  expect plan.quality == :optimal
  expect plan.schedule.total_delay == model.least_delay_for_one_crew(network)
}

test "no order does better on a tree of a dozen broken edges either" {
  set_time_limit(120s)
  network = samples.storm(each(0..4), 13, 0)
  expect Plan.of(network).schedule.total_delay == model.least_delay_for_one_crew(network)
}

test "any network's plan is sound, and restores all that it can" (tangle: Tangle, crews: FewCrews) {
  effort = samples.either_effort()
  network = tangle.network()
  everything = samples.broken_edges(network)
  waiting = model.left_waiting(network, everything)
  if not waiting.is_empty() {
    expect Plan.of(network, crews) fails CutOff { nodes } and nodes == waiting
    return
  }

  schedule = Plan.of(network, crews, effort).schedule
  model.expect_sound(network, crews, schedule)
  expect schedule.restored_at.map(time => time is not none) == model.supplied(network, everything)

  // No job is wasted.
  order = schedule.jobs.map(job => job.edge)
  for spared in order {
    expect model.supplied(network, order.filter(edge => edge != spared))
      != model.supplied(network, order)
  }
}

test "a network with nothing to repair has an empty plan" {
  effort = samples.either_effort()
  network = each(Network.new([], [], []), Network.new([3, 4], [Edge.working(0, 1)], [1]))
  schedule = Plan.of(network, each(1, 2), effort).schedule
  expect schedule.jobs == [] and schedule.total_delay == 0
}

test "the largest numbers don't overflow" {
  effort = samples.either_effort()
  third = Int.max_value() / 3
  ring = [Edge.broken(0, 1, third), Edge.broken(1, 2, third), Edge.broken(2, 0, third)]
  edges = ring[..each(2, 3)]
  network = Network.new([third, third, third], edges, [0])
  expect Plan.of(network, effort: effort).schedule.total_delay == i128(third) * third * 3
  expect Plan.of(network, crews: 2, effort).schedule.total_delay == i128(third) * third * 2
}

test "any plan that's called optimal is" (tangle: Tangle) {
  effort = samples.either_effort()
  network = tangle.network()
  plan = Plan.of(network, effort: effort) catch _ { return }
  least = model.least_delay_for_one_crew(network)
  expect plan.schedule.total_delay >= least
  expect plan.quality != :optimal or plan.schedule.total_delay == least
}

test "separate trees, and rings that are still working, are planned exactly too" {
  ring = [Edge.working(1, 2), Edge.working(2, 3), Edge.working(3, 1), Edge.broken(1, 3, 1)]
  edges = ring[..] + [Edge.broken(0, 1, 4), Edge.broken(4, 5, 1)]
  plan = Plan.of(Network.new([0, 1, 1, 1, 0, 1], edges, [0, 4]))
  expect plan.quality == :optimal and plan.schedule.restored_at == [0, 5, 5, 5, 0, 1]
}

test "edges inside the parts that still work never stop a plan from being optimal" (mesh: Mesh) {
  (tree, whole) = (mesh.feeder.network(), mesh.network())
  inside = whole.edges[tree.edges.size..].filter(tie => {
    model.supplied(Network.new(tree.importance, tree.edges, [tie.from]), [])[tie.to]
  })

  plan = Plan.of(Network.new(tree.importance, tree.edges + inside, tree.sources))
  expect plan.quality == :optimal
  expect plan.schedule.total_delay == model.least_delay_for_one_crew(tree)
}

test "numbers of any size give a sound plan, or are refused" (
  weights: [Int; 4],
  times: [Int; 5],
  crews: FewCrews,
) {
  effort = samples.either_effort()
  ends = [(0, 1), (1, 2), (0, 3), (2, 3), (1, 3)]
  edges = List.filled_by(each(3, 5), at => Edge.broken(ends[at].0, ends[at].1, times[at]))
  all_times = times[..edges.size]
  if [weights[..], all_times].any(
    numbers => numbers.any(n => n < 0) or numbers.sum(n => i128(n)) > Int.max_value()
  ) {
    expect Network.new(weights, edges, [0]) fails _
    return
  }

  network = Network.new(weights, edges, [0])
  model.expect_sound(network, crews, Plan.of(network, crews, effort).schedule)
}

test "no plan repairs an edge when a quicker one joins the same two parts" {
  set_time_limit(120s)
  (crews, effort) = (each(1, 2, 4), each(0, 500, 1_000, 100_000))
  for seed in 0..200 {
    network = samples.patchy_storm(seed, 10, 8)
    schedule = Plan.of(network, crews, effort).schedule
    model.expect_quickest_edges(network, samples.hour_zero(crews), schedule)
  }
}
