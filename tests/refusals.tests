// The words that refuse a network or a situation, and which of several faults they name.

import repair {
  CrewCount, Edge, Effort, Network, NetworkError, Plan, Schedule, Situation, SituationError,
}
import ./samples { situation_at, valley }

const most = Int.max_value()

fn expect_network_refused(importance: [Int], edges: [Edge], source: Int, why: Str) {
  expect Network.new(importance, edges, [source]) fails NetworkError(error) and "{error}" == why
}

test "a network's faults are named in turn: importances, sources, ends and times" {
  stray = [Edge.broken(0, 2, -1)]
  expect_network_refused([1, -1], stray, 5, "node 1 has a negative importance")
  expect_network_refused([1, 1], stray, 5, "source 5 isn't a node")
  expect_network_refused([1, 1], stray, 0, "edge 0 has an end that isn't a node")
  expect_network_refused([1, 1], [Edge.broken(0, 1, -1)], 0, "edge 0 has a negative repair time")
}

test "too much importance is named before too much repair time" {
  long = [Edge.broken(0, 1, most), Edge.broken(0, 1, 1)]
  expect_network_refused([most, 1], long, 0, "the importances add up to more than an Int holds")
  expect_network_refused([1, 1], long, 0, "the repair times add up to more than an Int holds")
}

// The valley refuses this situation, both for a plan and for an order.
pub fn expect_refused(situation: Situation, why: Str) {
  expect Plan.from(valley(), situation) fails SituationError(error) and "{error}" == why
  expect Schedule.from(valley(), situation, [0]) fails SituationError(error) and "{error}" == why
}

test "a situation's crews and times are checked in turn" {
  expect_refused(situation_at(-1, [], []), "there's no crew")
  expect_refused(situation_at(-1, [0, -1], []), "the time now is negative")
  expect_refused(situation_at(2, [0, -1], []), "crew 1 has a negative arrival")
  expect_refused(
    situation_at(most, [0], []),
    "the latest of now and the arrivals, plus all the repair times, is more than an Int holds",
  )
}

test "a begun job's faults are named in turn: its edge, its crew and its start" {
  (job, why) = each(
    ((9, 7, -1), "crew 7 began edge 9 at -1, but there's no such edge"),
    ((1, 7, -1), "crew 7 began edge 1 at -1, but that edge isn't broken"),
    ((0, 7, -1), "crew 7 began edge 0 at -1, but there's no such crew"),
    ((0, 1, -1), "crew 1 began edge 0 at -1, which is a negative time"),
    ((0, 1, 3), "crew 1 began edge 0 at 3, which is after now"),
  )
  expect_refused(situation_at(2, [0, 0], [job]), why)
}

test "an edge that's begun twice is refused with both jobs" {
  expect_refused(
    situation_at(2, [0, 0], [(0, 0, 0), (0, 1, 1)]),
    "an edge is begun twice: crew 0 began edge 0 at 0, and crew 1 began edge 0 at 1",
  )
}

test "a count of crews or an effort from outside can be checked" {
  expect CrewCount.of(0) is none and Effort.of(-1) is none
  expect CrewCount.of(1) == 1 and Effort.of(0) == 0 and Effort.of(most) == most
}
