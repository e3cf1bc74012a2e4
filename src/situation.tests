import ./network { Edge }
import ./outset { Outset }
import ../tests/samples

// Edge 1 works, and edges 0, 2 and 3 take 6, 2 and 0 hours.
fn with_instant_repair() -> Network {
  valley = samples.valley()
  Network.new(valley.importance, valley.edges + [Edge.broken(2, 3, 0)], valley.sources)
}

fn job(edge: Int, crew: Int, start: Int) -> BegunJob { BegunJob { edge, crew, start } }

fn at_ten(begun: [BegunJob]) -> Outset {
  Outset.of(with_instant_repair(), Situation { now: 10, arrivals: [0, 4], begun })
}

fn idle(now: Int, arrivals: [Int]) -> Outset {
  Outset.of(with_instant_repair(), Situation { now, arrivals, begun: [] })
}

test "begun jobs are listed by start, with ties as given" {
  expect at_ten([job(3, 0, 9), job(2, 1, 4), job(0, 0, 3)]).begun == [
    Job { edge: 0, crew: 0, start: 3, finish: 9 },
    Job { edge: 2, crew: 1, start: 4, finish: 6 },
    Job { edge: 3, crew: 0, start: 9, finish: 9 },
  ]

  expect at_ten([job(2, 1, 4), job(0, 0, 4)]).begun.map(begun => begun.edge) == [2, 0]
  expect at_ten([job(0, 0, 4), job(2, 1, 4)]).begun.map(begun => begun.edge) == [0, 2]
}

test "a crew is free at the latest of now, its arrival and its finishes" {
  expect idle(5, [0, 5, 9]).free_at == [5, 5, 9]
  expect at_ten([job(0, 1, 10), job(2, 0, 0)]).free_at == [10, 16]
}

test "there has to be a crew, and no time may be negative" {
  expect idle(0, []) fails :no_crew
  expect idle(-1, [0]) fails :negative_now
  expect idle(0, [0, -1]) fails :negative_arrival(1)
  expect at_ten([job(0, 0, -1)]) fails :negative_start(BegunJob { edge: 0, .. })
}

test "a job that couldn't have begun is refused, and named" {
  expect at_ten([job(0, 0, 11)]) fails :starts_after_now(BegunJob { start: 11, .. })
  expect at_ten([job(0, 1, 3)]) fails :starts_before_arrival(BegunJob { crew: 1, .. })
  expect at_ten([job(0, each(-1, 2), 5)]) fails :crew_unknown(BegunJob { edge: 0, .. })
  expect at_ten([job(each(-1, 4), 0, 5)]) fails :edge_unknown(BegunJob { crew: 0, .. })
  expect at_ten([job(1, 0, 0)]) fails :edge_not_broken(BegunJob { edge: 1, .. })
  expect at_ten([job(2, 0, 0), job(2, 1, 4)]) fails :begun_twice(first, second)
    and (first.crew, second.crew) == (0, 1)
}

test "a crew may start a job just as it finishes another, and no sooner" {
  expect at_ten([job(2, 0, 6), job(0, 0, 0)]) succeeds
  expect at_ten([job(2, 0, 5), job(0, 0, 0)]) fails :overlap(first, second)
    and (first.edge, second.edge) == (0, 2)
}

test "a job of no time may be at either end of another, but not inside it" {
  (long, instant) = (job(0, 0, 4), job(3, 0, each(4, 10)))
  expect at_ten(each([long, instant], [instant, long])) succeeds
  expect at_ten([long, job(3, 0, 5)]) fails :overlap(_, _)
}

test "a job of no time hides neither an overlap nor a finish" {
  expect at_ten([job(0, 0, 7), job(3, 0, 7), job(2, 0, 8)]) fails :overlap(_, _)
  expect at_ten([job(0, 0, 7), job(3, 0, 7)]).free_at == [13, 10]
}

test "now and each arrival have to leave time for all the repairs" {
  latest = Int.max_value() - 8
  expect idle(latest, [latest]) succeeds
  expect idle(latest + 1, [0]) fails :too_late
  expect idle(0, [0, latest + 1]) fails :too_late
}

expect "{SituationError.overlap(job(0, 1, 4), job(2, 1, 5))}"
  == "two jobs overlap: crew 1 began edge 0 at 4, and crew 1 began edge 2 at 5"
