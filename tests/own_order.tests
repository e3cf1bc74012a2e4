// An order of the user's own, from a situation.

import random
import repair {
  BegunJob, CutOff, Edge, Job, Network, OrderError, Plan, Schedule, Situation, SituationError,
}
import ./model
import ./samples { FewCrews, Tangle }

fn two_streets(order: [Int]) -> Schedule {
  edges = [Edge.broken(0, 1, 3), Edge.broken(0, 2, 2), Edge.broken(1, 3, 4), Edge.broken(2, 4, 1)]
  begun = [BegunJob { edge: 1, crew: 1, start: 0 }, BegunJob { edge: 0, crew: 0, start: 0 }]
  situation = Situation { now: 5, arrivals: [0, 0], begun }
  Schedule.from(Network.new([0, 1, 1, 1, 1], edges, [0]), situation, order)
}

test "an order goes on from the begun jobs, and nodes that are back keep their times" {
  schedule = two_streets([2, 3])
  expect schedule.jobs == [
    Job { edge: 1, crew: 1, start: 0, finish: 2 },
    Job { edge: 0, crew: 0, start: 0, finish: 3 },
    Job { edge: 2, crew: 0, start: 5, finish: 9 },
    Job { edge: 3, crew: 1, start: 5, finish: 6 },
  ]

  expect schedule.restored_at == [0, 3, 2, 9, 6] and schedule.total_delay == 20
}

test "begun jobs count as repairs, so an order can't name them again" {
  expect two_streets([2]) fails CutOff { nodes: [4] }
  expect two_streets([0, 2, 3]) fails :already_begun(0)
  expect two_streets([2, 3, 4]) fails :unknown_edge(4)
}

test "an order's needless job is done, though a replan leaves it out" {
  network = samples.all_broken([0, 1, 10], [(0, 1, 2), (1, 0, 5), (1, 2, 3)])
  situation = samples.situation_at(2, [0], [(0, 0, 0)])
  own = Schedule.from(network, situation, [1, 2])
  expect own.jobs[1..] == [
    Job { edge: 1, crew: 0, start: 2, finish: 7 },
    Job { edge: 2, crew: 0, start: 7, finish: 10 },
  ]

  replan = Plan.from(network, situation).schedule
  expect samples.new_edges(replan, situation) == [2]
  expect own.total_delay == 102 and replan.total_delay == 52
}

// Edge 2 is under way at 1, and finished at 2.
fn after_village(now: Int, order: [Int]) -> Schedule {
  Schedule.from(samples.valley(), samples.situation_at(now, [0, 0], [(2, 0, 0)]), order)
}

fn expect_refused(order: [Int], why: Str) {
  expect after_village(each(1, 2), order) fails OrderError(error) and "{error}" == why
}

test "an order that names a begun edge is told so" {
  orders: List<List<Int>> = [[2], [0, 2], [2, 2], [2, 9]]
  expect_refused(orders[each(0..4)], "edge 2 has already been begun")
}

test "an earlier fault is reported first" {
  expect_refused([0, 0, 2], "edge 0 is in the order twice")
  expect_refused([9, 2], "there's no edge 9")
  expect after_village(2, [0]).total_delay == 418
}

test "any refusal of an order has the model's words" {
  for seed in 0..1_000 {
    network = samples.patchy_storm(seed, 6, 4)
    situation = samples.midway(seed, network, 2)
    var rng = random.new(-seed)
    order = List.filled_by(rng.below(6), _ => rng.below(11) - 1)
    if model.fault_of_order(network, situation, order) is some(why) {
      expect Schedule.from(network, situation, order) fails OrderError(error) and "{error}" == why
    } else {
      _ = Schedule.from(network, situation, order) catch CutOff(_) { continue }
    }
  }
}

test "any order from a situation agrees with the model" (
  tangle: Tangle,
  crews: FewCrews,
  seed: u16,
) {
  network = tangle.network()
  situation = samples.midway(seed, network, crews)
  var order = samples.unbegun_edges(network, situation), rng = random.new(seed)
  rng.shuffle(edit order)
  if seed % 3 == 0 { _ = order.pop() }

  waiting = model.left_waiting(network, situation.begun.map(job => job.edge) + order)
  if waiting.is_empty() {
    schedule = Schedule.from(network, situation, order)
    expect samples.new_edges(schedule, situation) == order
    model.expect_sound_from(network, situation, schedule)
  } else {
    expect Schedule.from(network, situation, order) fails CutOff { nodes } and nodes == waiting
  }
}

test "a situation with one number changed is refused just when it couldn't be so" {
  hours = [0, 0, 1, 2, 3, 4]
  network =
    Network.new([1, 0], hours.map(time => Edge.broken(0, 1, time)) + [Edge.working(0, 1)], [0])
  for seed in 0..2_000 {
    var situation = samples.midway(seed, network, 2), rng = random.new(-seed)
    number = rng.below(10) - 1
    at = rng.below(max(situation.begun.size, 1))
    match if situation.begun.is_empty() { 0 } else { rng.below(6) } {
      0 => situation.now = number
      1 => situation.arrivals[at % 2] = number
      2 => situation.begun[at].edge = number
      3 => situation.begun[at].crew = number % 3
      else => situation.begun[at].start = number
    }

    if model.is_possible(network, situation) {
      model.expect_sound_from(network, situation, Schedule.from(network, situation, []))
    } else {
      expect Schedule.from(network, situation, []) fails SituationError(_)
    }
  }
}
