// Plans that go round a job under way, and those that shouldn't.

import random
import repair { Edge, Network, Plan, Situation }
import ./model
import ./samples { jobs_of, releasing, situation_at }

fn slow_crossing(importance: Int) -> Network {
  edges = [Edge.broken(0, 1, 30), Edge.broken(0, 2, 2), Edge.working(2, 1)]
  Network.new([0, importance, 0], edges, [0])
}

test "a free crew goes round a slow job" {
  effort = samples.either_effort()
  plan = Plan.from(slow_crossing(100), situation_at(5, [0, 0], [(0, 0, 0)]), effort)
  expect jobs_of(plan) == "0/0 0-30, 1/1 5-7"
  expect plan.schedule.restored_at == [0, 7, 7] and plan.schedule.total_delay == 700
}

test "it doesn't if that would finish no sooner" {
  effort = samples.either_effort()
  plan = Plan.from(slow_crossing(100), situation_at(28, [0, 0], [(0, 0, 0)]), effort)
  expect jobs_of(plan) == "0/0 0-30"
  expect plan.schedule.restored_at == [0, 30, 30] and plan.schedule.total_delay == 3000
}

test "nor if the other crew comes too late, or nobody gains" {
  effort = samples.either_effort()
  expect jobs_of(Plan.from(slow_crossing(100), situation_at(5, [0, 28], [(0, 0, 0)]), effort))
    == "0/0 0-30"
  expect jobs_of(Plan.from(slow_crossing(0), situation_at(5, [0, 0], [(0, 0, 0)]), effort))
    == "0/0 0-30"
}

test "the last crew goes round a released crew's slow job" {
  effort = samples.either_effort()
  situation = releasing([0], situation_at(5, [0, 0], [(0, 0, 0)]))
  expect jobs_of(Plan.from(slow_crossing(100), situation, effort)) == "0/0 0-30, 1/1 5-7"
  expect jobs_of(Plan.from(slow_crossing(100), releasing([1], situation), effort)) == "0/0 0-30"
}

test "one slow job is gone round and another isn't, where only the first has anyone waiting" {
  effort = samples.either_effort()
  slow = [Edge.broken(0, 1, 30), Edge.broken(0, 2, 30)]
  network = Network.new([0, 1, 0], slow + [Edge.broken(0, 1, 2), Edge.broken(0, 2, 2)], [0])
  plan = Plan.from(network, situation_at(5, [0, 0, 0, 0], [(0, 0, 0), (1, 1, 0)]), effort)
  expect jobs_of(plan) == "0/0 0-30, 1/1 0-30, 2/2 5-7"
}

test "a slow job that's about to finish beats a quick one between the same nodes" {
  effort = samples.either_effort()
  network = Network.new([0, 1], [Edge.broken(0, 1, 30), Edge.broken(0, 1, 2)], [0])
  expect jobs_of(Plan.from(network, situation_at(29, [0, 0], [(0, 0, 0)]), effort)) == "0/0 0-30"
  expect jobs_of(Plan.from(network, situation_at(27, [0, 0], [(0, 0, 0)]), effort))
    == "0/0 0-30, 1/1 27-29"
}

test "each new job connects a node or brings one that matters back sooner, whatever the effort" {
  set_time_limit(120s)
  (crews, leaving) = each((1, 0), (3, 0), (5, 0), (14, 0), (3, 2), (5, 3))
  effort = each(0, 300, 100_000)
  for seed in 0..150 {
    (network, situation) = samples.overrun(seed, samples.patchy_storm(seed, 8, 7), crews, leaving)
    schedule = Plan.from(network, situation, effort).schedule
    model.expect_sound_from(network, situation, schedule)
    model.expect_no_needless_job(network, situation, schedule)
  }
}

// The order [0, 2] has the same total, and is the plan if `trimmed` skips its first method.
test "of two ways round that are as good, the plan keeps the one that it always has" {
  edges = [(0, 1, 7), (1, 2, 5), (1, 3, 4), (0, 3, 10), (3, 1, 9), (3, 2, 7)]
  network = samples.all_broken([0, 200, 2, 200], edges)
  situation = situation_at(0, [0, 0, 0, 0, 0], [(3, 0, 0), (5, 1, 0)])
  plan = Plan.from(network, situation, each(0, 20_000_000))
  expect samples.new_edges(plan.schedule, situation) == [0, 1]
  expect plan.schedule.restored_at == [0, 7, 7, 7]
  expect plan.schedule.total_delay == 2814 and plan.quality == :locally_best
}

// A line of junctions that sometimes branches, each with a customer, and with a direct edge that's
// under way. Those end one after another, so leaving out one job tends to make another needless.
fn relay(seed: Int, junctions: Size) -> (Network, Situation) {
  var rng = random.new(seed), edges = List<(Int, Int, Int)>(), begun = List<(Int, Int, Int)>()
  for i in 1..=junctions {
    hours = junctions + 2 - i + rng.below(4) / 3
    begun.push((edges.size, begun.size, 0))
    edges.push((if rng.below(8) == 0 { rng.below(junctions) } else { 0 }, i, hours))
    edges.push((max(i - 1 - rng.below(8) / 7, 0), i, seed % 2))
    edges.push((i, junctions + i, if seed % 3 == 0 { 1 } else { hours - rng.below(8) / 7 }))
  }

  importance =
    List.filled(junctions + 1, 0) + List.filled_by(junctions, i => i * min(rng.below(8), 1))
  crews = junctions + [1, 3, 2 * junctions][rng.below(3)]
  (samples.all_broken(importance, edges), situation_at(0, List.filled(crews, 0), begun))
}

test "there's no needless job when many under way end one after another, either" {
  set_time_limit(120s)
  effort = each(0, 3_000)
  for seed in 0..150 {
    (network, situation) = relay(seed, 12)
    schedule = Plan.from(network, situation, effort).schedule
    model.expect_sound_from(network, situation, schedule)
    model.expect_no_needless_job(network, situation, schedule)
  }
}

// Edge 2 would go round one slow job, for a total of 1389, and edge 4 goes round the other.
test "a crew can be taken off one way round and put on another" {
  effort = samples.either_effort()
  ends = [(0, 1), (0, 2), (2, 3), (2, 4), (4, 5), (2, 6), (0, 3), (5, 3)]
  hours = [3, 6, 8, 5, 6, 17, 16, 11]
  edges = List.filled_by(8, at => Edge.broken(ends[at].0, ends[at].1, hours[at]))
  network = Network.new([64, 0, 64, 27, 1, 27, 0], edges + [Edge.working(5, 6)], [0])
  plan = Plan.from(network, situation_at(2, [7, 0, 0, 0], [(6, 3, 0), (5, 2, 0)]), effort)
  expect jobs_of(plan) == "6/3 0-16, 5/2 0-17, 1/1 2-8, 4/0 7-13, 3/1 8-13, 0/0 13-16"
  expect plan.schedule.total_delay == 1308
}
