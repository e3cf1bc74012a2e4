// Situations in which some crews have been sent home.

import repair { CutOff, Edge, Job, Network, Plan, Schedule, Situation, SituationError }
import ./model
import ./refusals { expect_refused }
import ./samples { FewCrews, Tangle, jobs_of, releasing, situation_at, valley }

fn village_done(released: [Int]) -> Situation {
  releasing(released, situation_at(2, [0, 0], [(2, 0, 0)]))
}

test "a released crew's job stays, and the next goes to a crew that's left" {
  plan = Plan.from(valley(), village_done([0, 0][..each(1, 2)]))
  expect jobs_of(plan) == "2/0 0-2, 0/1 2-8" and plan.schedule.restored_at == [0, 8, 8, 2]
  expect plan.schedule.total_delay == 418 and plan.quality == :optimal
  expect Schedule.from(valley(), village_done([0, 0]), [0]) == plan.schedule
  expect jobs_of(Plan.from(valley(), village_done([]))) == "2/0 0-2, 0/0 2-8"
}

test "the last crew gets the optimal plan, with no effort" {
  edges = [Edge.broken(0, 1, 3), Edge.broken(1, 2, 6), Edge.broken(2, 3, 1), Edge.broken(0, 4, 2)]
  situation = releasing([2, 0], situation_at(4, [0, 0, 0], [(0, 0, 0)]))
  plan = Plan.from(Network.new([0, 4, 1, 50, 5], edges, [0]), situation, effort: 0)
  expect jobs_of(plan) == "0/0 0-3, 1/1 4-10, 2/1 10-11, 3/1 11-13"
  expect plan.schedule.restored_at == [0, 3, 10, 11, 13]
  expect plan.schedule.total_delay == 637 and plan.quality == :optimal
}

fn star() -> Network {
  Network.new([0, 10, 6, 3, 1], List.filled_by(4, at => Edge.broken(0, at + 1, at + 3)), [0])
}

fn first_of_three_leaving() -> Situation { releasing([0], situation_at(1, [0, 0, 0], [(0, 0, 0)])) }

test "a released crew finishes its job, and the two that are left share the rest" {
  effort = samples.either_effort()
  plan = Plan.from(star(), first_of_three_leaving(), effort)
  expect plan.schedule.jobs.filter(job => job.crew == 0)
    == [Job { edge: 0, crew: 0, start: 0, finish: 3 }]
  expect plan.schedule.restored_at == [0, 3, 5, 6, 11]
  expect plan.schedule.total_delay == 89 and plan.quality == :locally_best
}

test "an order of the user's own passes over a released crew" {
  schedule = Schedule.from(star(), first_of_three_leaving(), [3, 2, 1])
  expect schedule.jobs == [
    Job { edge: 0, crew: 0, start: 0, finish: 3 },
    Job { edge: 3, crew: 1, start: 1, finish: 7 },
    Job { edge: 2, crew: 2, start: 1, finish: 6 },
    Job { edge: 1, crew: 2, start: 6, finish: 10 },
  ]

  expect schedule.restored_at == [0, 3, 10, 6, 7] and schedule.total_delay == 115
}

test "a crew can be called off on its way" {
  network = Network.new([0, 1, 10], [Edge.broken(0, 1, 4), Edge.broken(0, 2, 5)], [0])
  plan = Plan.from(network, releasing([1, 1][..each(1, 2)], situation_at(0, [0, 3], [])))
  expect jobs_of(plan) == "1/0 0-5, 0/0 5-9"
  expect plan.schedule.total_delay == 59 and plan.quality == :optimal
}

test "an unknown crew can't be released, and the error names it" {
  crew = each(2, -1, Int.max_value(), Int.min_value())
  expect_refused(village_done([crew]), "crew {crew} is released, but there's no such crew")
  expect Plan.from(valley(), village_done([0, 1, crew, 7])) fails :released_unknown(named)
    and named == crew
}

test "some crew has to be left, even with no work for it" {
  why = "every crew is released, so none is left"
  expect_refused(village_done([0, 1]), why)
  expect_refused(releasing([1, 0, 1], situation_at(9, [0, 0], [(2, 0, 0), (0, 1, 0)])), why)
}

test "the other reasons to refuse a situation apply to released crews too, and come first" {
  released = [0, 1, 2][..each(1, 2, 3)]
  expect_refused(
    releasing(released, situation_at(2, [1, 0], [(2, 0, 0)])),
    "crew 0 began edge 2 at 0, which is before it arrives",
  )
  expect Plan.from(
    valley(),
    releasing(released, situation_at(2, [-1, 0], [])),
  ) fails :negative_arrival(0)
  expect Plan.from(
    valley(),
    releasing(released, situation_at(2, [Int.max_value(), 0], [])),
  ) fails :too_late
  expect Plan.from(
    valley(),
    releasing(released, situation_at(2, [0, 0], [(2, 0, 0), (0, 0, 1)])),
  ) fails :overlap(_, _)
}

test "any plan or order with released crews agrees with the model" (
  tangle: Tangle,
  crews: FewCrews,
  released: List<samples.Pick>,
  seed: u16,
  effort: u8,
) {
  network = tangle.network()
  numbers = released.first_items(3).map(pick => if pick < 57 { pick % crews } else { pick - 58 })
  situation = releasing(numbers, samples.midway(seed, network, crews))
  order = samples.unbegun_edges(network, situation)
  if not model.is_possible(network, situation) {
    expect Plan.from(network, situation) fails SituationError(_)
    expect Schedule.from(network, situation, order) fails SituationError(_)
  } else if not model.left_waiting(network, samples.broken_edges(network)).is_empty() {
    expect Plan.from(network, situation) fails CutOff { .. }
  } else {
    plan = Plan.from(network, situation, Int(effort).pow(2))
    model.expect_sound_from(network, situation, plan.schedule)
    model.expect_sound_from(network, situation, Schedule.from(network, situation, order))
  }
}

test "releasing crews that have begun nothing is as if they had never been there" {
  (crews, effort) = (each(1, 2, 4), each(0, 100_000))
  for seed in 0..50 {
    (network, situation) = samples.overrun(seed, samples.patchy_storm(seed, 9, seed % 5), crews)
    more = Situation {
      ..situation,
      arrivals: situation.arrivals + [0, 5],
      released: [crews + 1, crews],
    }

    expect Plan.from(network, more, effort) == Plan.from(network, situation, effort)
  }
}
