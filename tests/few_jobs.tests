// With at most seven broken edges that haven't begun, no order beats the plan.

import random
import repair { BegunJob, CutOff, Edge, Network, Plan, Schedule, Situation }
import ./model
import ./samples { FewCrews, Tangle, all_broken, new_edges, releasing, situation_at }

fn ring_of_five() -> Network {
  all_broken([0, 0, 997, 77, 17], [(0, 1, 22), (1, 2, 21), (0, 3, 8), (2, 4, 16), (4, 3, 8)])
}

test "two crews take the way that has more jobs, if it's sooner done" {
  schedule = Plan.of(ring_of_five(), crews: 2).schedule
  expect schedule.total_delay == 16840
  expect schedule.restored_at[2] == 16 and schedule.restored_at[1] is not none
}

test "one crew takes a tree that's two exchanges away" {
  edges = [(0, 1, 14), (1, 2, 16), (1, 3, 19), (2, 3, 19), (0, 2, 16)]
  schedule = Plan.of(all_broken([0, 0, 363, 791], edges)).schedule
  expect schedule.total_delay == 33493 and schedule.restored_at[2..] == [16, 35]
}

test "the last crew gets the best order on a tree, while a released one is at work" {
  edges = [(0, 1, 20), (1, 2, 20), (1, 3, 8), (3, 4, 5), (2, 5, 2)]
  situation = releasing([0], situation_at(0, [0, 0], [(0, 0, 0)]))
  plan = Plan.from(all_broken([0, 0, 14, 8, 11, 18], edges), situation)
  expect new_edges(plan.schedule, situation) == [1, 4, 2, 3]
  expect plan.schedule.restored_at == [0, 20, 20, 30, 35, 22] and plan.schedule.total_delay == 1301
}

test "a job that finishes after the one under way can take another's place" {
  network = all_broken([1, 1, 1, 1], [(2, 3, 7), (0, 1, 7), (0, 3, 4), (1, 2, 7)])
  situation = situation_at(3, [9, 0, 0], [(3, 2, 1)])
  plan = Plan.from(network, situation)
  expect new_edges(plan.schedule, situation) == [1, 2]
  expect plan.schedule.restored_at == [0, 10, 10, 12] and plan.schedule.total_delay == 32
}

// Seven edges haven't begun, and one job is under way. Each of the `more` is under way too, on an
// edge to a node of its own, by a crew that's released.
fn seven_left(more: Size) -> (Network, Situation) {
  var importance: List<Int> = [0, 200, 2, 2, 0, 200, 30, 1, 200]
  var edges: List<(Int, Int, Int)> = [
    (0, 1, 20),
    (0, 2, 8),
    (2, 3, 16),
    (1, 4, 7),
    (2, 5, 19),
    (0, 6, 23),
    (5, 7, 5),
    (6, 8, 11),
  ]
  var situation = releasing([0, 3], situation_at(3, [0, 0, 0, 0], [(5, 0, 0)]))
  for _ in 0..more {
    crew = situation.arrivals.size
    situation.arrivals.push(0)
    situation.released.push(crew)
    situation.begun.push(BegunJob { edge: edges.size, crew, start: 0 })
    edges.push((0, importance.size, 30))
    importance.push(1)
  }

  (all_broken(importance, edges), situation)
}

test "seven jobs get their best order, with one job under way or a hundred" {
  (more, total) = each((0, 16684), (99, 19654))
  (network, situation) = seven_left(more)
  expect Plan.from(network, situation).schedule.total_delay == total
}

// Tries each order that starts with this one, of any of the edges that are left.
fn expect_unbeaten(network: Network, situation: Situation, plan: Plan, order: [Int] = []) {
  total = Schedule.from(network, situation, order).total_delay catch CutOff(_) { i128.max_value() }
  expect plan.schedule.total_delay <= total
  for edge in samples.unbegun_edges(network, situation) {
    if not order.has(edge) { expect_unbeaten(network, situation, plan, order + [edge]) }
  }
}

// The plan also has to keep the rules that any other does.
fn expect_best(network: Network, situation: Situation, plan: Plan) {
  expect_unbeaten(network, situation, plan)
  expect plan.quality != :out_of_effort
  expect plan.schedule.restored_at.map(time => time is not none)
    == model.supplied(network, samples.broken_edges(network))
  model.expect_sound_from(network, situation, plan.schedule)
  model.expect_no_needless_job(network, situation, plan.schedule)
  model.expect_quickest_edges(network, situation, plan.schedule)
}

test "no order beats the plan for any network of a few edges" (
  tangle: Tangle,
  crews: FewCrews,
  seed: u16,
) {
  (network, situation) = samples.overrun(seed, tangle.network(), crews, leaving: seed % crews)
  if not model.left_waiting(network, samples.broken_edges(network)).is_empty() { return }
  expect_best(network, samples.hour_zero(crews), Plan.of(network, crews))
  expect_best(network, situation, Plan.from(network, situation))
}

test "no order beats a first plan for seven edges" {
  set_time_limit(120s)
  (crews, nodes) = (each(1, 2, 3), each(5, 6, 8))
  for seed in 0..30 {
    network = samples.storm(seed, nodes, 8 - nodes)
    expect_best(network, samples.hour_zero(crews), Plan.of(network, crews))
  }
}

// A storm of which only `left` edges are still to be begun. Each of the others works, or has a crew
// of its own that's done or still at work, and is usually released. A few more crews are on duty.
fn nearly_done(seed: Int, left: Size) -> (Network, Situation) {
  var rng = random.new(-seed)
  storm = samples.storm(seed, 5 + rng.below(8), 1 + rng.below(6))
  var edges = copy storm.edges
  rng.shuffle(edit edges)
  arrivals = List.filled_by(1 + rng.below(3), _ => Int(rng.below(4)).pow(2))
  var situation = Situation { now: 3, arrivals, begun: [] }
  for number, edit edge in edges {
    if rng.below(10) == 0 {
      edge.repair_time = if number < left { 0 } else { none }
    } else if number >= left {
      crew = situation.arrivals.size
      edge.repair_time = rng.below(40)
      situation.arrivals.push(0)
      situation.begun.push(BegunJob { edge: number, crew, start: rng.below(4) })
      if rng.below(4) > 0 { situation.released.push(crew) }
    }
  }

  sources: List<Int> = if seed % 4 == 0 { [0, 4] } else { [0] }
  (Network.new(storm.importance, edges, sources), situation)
}

test "no order beats a replan for up to seven edges" {
  set_time_limit(120s)
  (left, count) = each((3, 1_000), (5, 1_000), (6, 300), (7, 100))
  for seed in 0..count {
    (network, situation) = nearly_done(seed, left)
    expect_best(network, situation, Plan.from(network, situation))
  }
}

test "finished jobs and working edges don't count towards the limit" {
  (few, situation) = seven_left(99)
  var edges = copy few.edges, importance = copy few.importance, longer = copy situation
  for _ in 0..1_000 {
    longer.begun.push(BegunJob { edge: edges.size, crew: 3, start: 3 })
    edges += [
      Edge.broken(0, importance.size, 0),
      Edge.working(importance.size, importance.size + 1),
    ]
    importance += [0, 0]
  }

  expect Plan.from(Network.new(importance, edges, [0]), longer).schedule.total_delay == 19654
}

// The search misses these, so if it gets better, this test needs harder ones.
test "with less effort, an eighth edge or one more job under way, the plan is the search's" {
  ring = ring_of_five()
  expect Plan.of(ring, 2, samples.search_effort).schedule.total_delay == 24677

  eight = Network.new(ring.importance, ring.edges + List.filled(3, Edge.broken(1, 1, 1)), [0])
  expect Plan.of(eight, 2).schedule.total_delay == 24677

  (network, situation) = seven_left(100)
  expect Plan.from(network, situation).schedule.total_delay == 18044 + 100 * 30
}

test "a search that found a best plan keeps it" (seed: u16) {
  (network, situation) = nearly_done(seed, 6)
  (found, plan) =
    (Plan.from(network, situation, samples.search_effort), Plan.from(network, situation))
  expect plan == found or plan.schedule.total_delay < found.schedule.total_delay
}
