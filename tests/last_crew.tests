// Plans for the one crew that's left, while a released one may still be at work.

import repair { Edge, Network, Plan, Schedule, Situation }
import ./model
import ./samples { Feeder, FewCrews, jobs_of, releasing, situation_at }

// Crew 0 has just begun edge 0, and will then go home.
fn handing_over(arrival: Int = 0) -> Situation {
  releasing([0], situation_at(0, [0, arrival], [(0, 0, 0)]))
}

// Edge 0 leads to two large villages, and edge 3 to a small one.
fn crossing(hours: Int) -> Network {
  edges = [
    Edge.broken(0, 1, hours),
    Edge.broken(1, 2, 6),
    Edge.broken(1, 3, 6),
    Edge.broken(0, 4, 4),
  ]
  Network.new([0, 1, 10, 10, 5], edges, [0])
}

test "the plan is optimal if the released crew is done when the last one arrives" {
  plan = Plan.from(crossing(10), handing_over(arrival: 10), effort: 0)
  expect jobs_of(plan) == "0/0 0-10, 1/1 10-16, 2/1 16-22, 3/1 22-26" and plan.quality == :optimal
}

test "so it is if the released crew's job ends too soon to hold up a new one" {
  plan = Plan.from(crossing(6), handing_over(), effort: 0)
  expect jobs_of(plan) == "0/0 0-6, 1/1 0-6, 2/1 6-12, 3/1 12-16" and plan.quality == :optimal
}

test "and if it ends so late that what's behind it can come last" {
  plan = Plan.from(crossing(16), handing_over(), effort: 0)
  expect jobs_of(plan) == "0/0 0-16, 3/1 0-4, 1/1 4-10, 2/1 10-16" and plan.quality == :optimal
}

test "in between, Horn's order can be beaten, so the plan is searched for" {
  effort = samples.either_effort()
  expect Schedule.from(crossing(10), handing_over(), [1, 2, 3]).total_delay == 310
  plan = Plan.from(crossing(10), handing_over(), effort)
  expect jobs_of(plan) == "0/0 0-10, 3/1 0-4, 1/1 4-10, 2/1 10-16"
  expect plan.schedule.total_delay == 290 and plan.quality == :locally_best
  expect Plan.from(crossing(10), handing_over(), effort: 0).quality == :out_of_effort
}

test "once the others have finished, the last crew's plan on a tree is the best" (
  feeder: Feeder,
  crews: FewCrews,
  seed: u16,
) {
  (network, situation) = samples.overrun(seed, feeder.network(), crews, leaving: crews - 1)
  var later = copy situation
  for job in situation.begun {
    later.now = max(later.now, model.as_job(network, job).finish)
  }

  plan = Plan.from(network, later, effort: 0)
  expect plan.quality == :optimal
  expect plan.schedule.total_delay == model.least_delay_from(network, later)
}

test "while they work, its plan is only called optimal if it is, as most on a tree are" {
  set_time_limit(120s)
  (crews, ties) = (each(2, 4), each(0, 2))
  var optimal = 0
  for seed in 0..100 {
    (network, situation) =
      samples.overrun(seed, samples.storm(seed, 7 - ties, ties), crews, leaving: crews - 1)
    plan = Plan.from(network, situation, effort: 0)
    model.expect_sound_from(network, situation, plan.schedule)
    if plan.quality is :optimal {
      expect plan.schedule.total_delay == model.least_delay_from(network, situation)
      optimal += 1
    }
  }

  expect ties > 0 or optimal >= 90
}

test "on a tree, its plan is never worse than the best order if their jobs were done" {
  effort = each(0, 5_000)
  for seed in 0..100 {
    (network, situation) = samples.overrun(seed, samples.storm(seed, 40, 0), 6, leaving: 5)
    var edges = copy network.edges
    for job in situation.begun { edges[job.edge].repair_time = none }

    order = Plan.of(Network.new(network.importance, edges, [0])).schedule.jobs.map(job => job.edge)
    expect Plan.from(network, situation, effort).schedule.total_delay
      <= Schedule.from(network, situation, order).total_delay
  }
}

test "the largest numbers don't overflow the bound" {
  (most, fifth) = (Int.max_value(), Int.max_value() / 5)
  edges = [
    Edge.broken(0, 1, each(1, 2) * fifth),
    Edge.broken(1, 2, fifth + 1),
    Edge.broken(0, 3, 2),
  ]
  network = Network.new([0, 1, most - 2, 1], edges, [0])
  situation = handing_over(arrival: fifth - 1)
  plan = Plan.from(network, situation, effort: 0)
  model.expect_sound_from(network, situation, plan.schedule)
  expect plan.quality == :optimal
}
