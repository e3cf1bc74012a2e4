// Plans from a situation.

import repair { BegunJob, CutOff, Edge, Network, Plan, Schedule, Situation }
import ./model
import ./samples { Feeder, FewCrews, Tangle, jobs_of, situation_at, valley }

test "a begun job is kept, though a first plan wouldn't have started with it" {
  plan = Plan.from(valley(), situation_at(1, [0], [(2, 0, 0)]))
  expect jobs_of(plan) == "2/0 0-2, 0/0 2-8" and plan.schedule.restored_at == [0, 8, 8, 2]
  expect plan.schedule.total_delay == 418 and plan.quality == :optimal
}

test "so are begun jobs on a ring, a loop and an edge that no source can reach" {
  edges = [(0, 1, 1), (1, 2, 1), (2, 0, 1), (2, 3, 5), (1, 1, 2), (4, 5, 3)]
  begun = [(0, 0, 0), (1, 0, 1), (2, 0, 2), (4, 0, 3), (5, 0, 5)]
  plan = Plan.from(samples.all_broken([0, 1, 2, 4, 0, 0], edges), situation_at(6, [0], begun))
  expect jobs_of(plan) == "0/0 0-1, 1/0 1-2, 2/0 2-3, 4/0 3-5, 5/0 5-8, 3/0 8-13"
  expect plan.schedule.restored_at == [0, 1, 2, 13, none, none]
  expect plan.schedule.total_delay == 57 and plan.quality == :optimal
}

test "an overrun and new damage are read from the network" {
  edges = [Edge.broken(0, 1, 9), Edge.broken(1, 2, 3), Edge.broken(0, 3, 2)]
  plan = Plan.from(Network.new([0, 1, 50, 5], edges, [0]), situation_at(7, [0], [(0, 0, 0)]))
  expect jobs_of(plan) == "0/0 0-9, 1/0 9-12, 2/0 12-14"
  expect plan.schedule.restored_at == [0, 9, 12, 14]
  expect plan.schedule.total_delay == 679 and plan.quality == :optimal
}

test "a late crew only gets a job once it's the first to be free" {
  effort = samples.either_effort()
  network = Network.new([0, 1, 10], [Edge.broken(0, 1, 4), Edge.broken(0, 2, 5)], [0])
  alone = Plan.from(network, situation_at(0, [0, 20], []), effort)
  expect jobs_of(alone) == "1/0 0-5, 0/0 5-9" and alone.schedule.total_delay == 59
  helped = Plan.from(network, situation_at(0, [3, 0], []), effort)
  expect jobs_of(helped) == "1/1 0-5, 0/0 3-7" and helped.schedule.total_delay == 57
}

test "what's behind a job under way can wait for it" {
  effort = samples.either_effort()
  edges = [Edge.broken(0, 1, 20), Edge.broken(1, 2, 3), Edge.broken(0, 3, 4)]
  plan = Plan.from(
    Network.new([0, 0, 100, 10], edges, [0]),
    situation_at(1, [0, 0], [(0, 0, 0)]),
    effort,
  )
  expect jobs_of(plan) == "0/0 0-20, 2/1 1-5, 1/1 5-8"
  expect plan.schedule.restored_at == [0, 20, 20, 5] and plan.schedule.total_delay == 2050
}

test "a situation that couldn't be so is refused" {
  expect Plan.from(valley(), situation_at(10, [0, 4], [(0, 0, 11)])) fails :starts_after_now(_)
  expect Plan.from(valley(), situation_at(10, [0, 4], [(0, 1, 3)])) fails :starts_before_arrival(_)
  expect Plan.from(valley(), situation_at(10, [0, 4], [(0, 2, 5)])) fails :crew_unknown(_)
  expect Plan.from(valley(), situation_at(10, [0, 4], [(1, 0, 0)])) fails :edge_not_broken(_)
  expect Plan.from(valley(), situation_at(10, [0, 4], [(2, 0, 0), (2, 1, 4)])) fails :begun_twice(
    _, _,
  )
  expect Plan.from(valley(), situation_at(10, [0, 4], [(0, 0, 0), (2, 0, 5)])) fails :overlap(_, _)
}

test "when all has begun, the plan is just those jobs" {
  plan = Plan.from(valley(), situation_at(10, [0, 4], [(0, 0, 0), (2, 0, 6)]))
  expect jobs_of(plan) == "0/0 0-6, 2/0 6-8" and plan.schedule.total_delay == 346
}

test "a job may finish at the largest time, and no later" {
  network = Network.new([0, 2], [Edge.broken(0, 1, 5)], [0])
  plan = Plan.from(network, situation_at(9223372036854775802, [0], []))
  expect plan.schedule.jobs[0].finish == 9223372036854775807
  expect plan.schedule.total_delay == 18446744073709551614
  expect Plan.from(network, situation_at(9223372036854775803, [0], [])) fails :too_late
}

test "the largest numbers don't overflow the search" {
  effort = samples.either_effort()
  (most, fifth) = (Int.max_value(), Int.max_value() / 5)
  edges = [Edge.broken(0, 1, 3 * fifth), Edge.broken(1, 2, 1), Edge.broken(2, 0, 2)]
  network = Network.new([0, most - 1, 1], edges, [0])
  situation = situation_at(1, [0, 0, most - 3 * fifth - 3][..each(1, 2, 3)], [(0, 0, 0)])
  model.expect_sound_from(network, situation, Plan.from(network, situation, effort).schedule)
}

test "for one crew on a tree, no other way of going on does better" (feeder: Feeder, seed: u16) {
  network = feeder.network()
  situation = samples.midway(seed, network, 1)
  plan = Plan.from(network, situation, effort: 0)
  expect plan.quality == :optimal
  expect plan.schedule.total_delay == model.least_delay_from(network, situation)
}

test "a replan on a mesh is only called optimal if it is" {
  effort = samples.either_effort()
  for seed in 0..100 {
    network = samples.patchy_storm(seed, 5, 2)
    situation = samples.midway(seed, network, 1)
    plan = Plan.from(network, situation, effort)
    expect plan.quality != :optimal
      or plan.schedule.total_delay == model.least_delay_from(network, situation)
  }
}

test "any replan is sound, and restores all that it can" (
  tangle: Tangle,
  crews: FewCrews,
  seed: u16,
  effort: u8,
) {
  network = tangle.network()
  situation = samples.midway(seed, network, crews)
  everything = samples.broken_edges(network)
  waiting = model.left_waiting(network, everything)
  if not waiting.is_empty() {
    expect Plan.from(network, situation) fails CutOff { nodes } and nodes == waiting
    return
  }

  schedule = Plan.from(network, situation, Int(effort).pow(2)).schedule
  model.expect_sound_from(network, situation, schedule)
  expect schedule.restored_at.map(time => time is not none) == model.supplied(network, everything)
}

test "a situation at hour 0 with nothing begun gives the same answers as none" {
  (crews, effort) = (each(1, 2, 3, 9, 40), each(0, 500, 100_000))
  for seed in 0..30 {
    network = samples.patchy_storm(seed, 10, seed % 6)
    expect Plan.from(network, samples.hour_zero(crews), effort) == Plan.of(network, crews, effort)

    order = samples.broken_edges(network).reversed()
    expect Schedule.from(network, samples.hour_zero(crews), order)
      == Schedule.of(network, order, crews)
  }
}

test "a replan can start from an earlier plan's jobs, as README.md shows" {
  begun = Plan.of(valley()).schedule.jobs
    .filter(job => job.start < 3)
    .map(job => BegunJob { edge: job.edge, crew: job.crew, start: job.start })

  edges = [Edge.broken(0, 1, 9)] + valley().edges[1..]
  corrected = Network.new(valley().importance, edges, [0])
  plan = Plan.from(corrected, Situation { now: 3, arrivals: [0, 4], begun })
  expect jobs_of(plan) == "0/0 0-9, 2/1 4-6" and plan.schedule.total_delay == 489

  alone = Plan.from(corrected, Situation { now: 3, arrivals: [0, 4], begun, released: [1] })
  expect jobs_of(alone) == "0/0 0-9, 2/0 9-11"
}

test "a replan only repairs the quickest edge that isn't begun between two parts" {
  (crews, leaving) = each((2, 0), (4, 0), (20, 0), (4, 3))
  effort = each(0, 1_000, 100_000)
  for seed in 0..100 {
    (network, situation) = samples.overrun(seed, samples.patchy_storm(seed, 7, 8), crews, leaving)
    model.expect_quickest_edges(network, situation, Plan.from(network, situation, effort).schedule)
  }
}

test "on small networks, several crews' replan is usually the best, and never far from it" {
  set_time_limit(120s)
  (crews, leaving) = each((2, 0), (3, 0), (3, 1), (3, 2))
  var misses = 0
  for seed in 0..50 {
    (network, situation) = samples.overrun(seed, samples.storm(seed, 6, 2), crews, leaving)
    found = Plan.from(network, situation, samples.search_effort).schedule.total_delay
    least = model.least_delay_from(network, situation)
    expect least <= found and found * 100 <= i128(least) * 110
    if found > least { misses += 1 }
  }

  expect misses <= 5
}

test "the largest effort is no limit" {
  effort = each(Int.max_value(), Int.max_value() - 1, (1 << 56) + 1)
  replan = Plan.from(valley(), situation_at(2, [0, 0], [(2, 0, 0)]), effort)
  expect replan.schedule.total_delay == 418
  expect Plan.of(valley(), 2, effort).schedule.total_delay == 316

  alone = Plan.of(valley(), 1, effort)
  expect alone.schedule.total_delay == 346 and alone.quality == :optimal
}
