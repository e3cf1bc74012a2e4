// Times replans with many jobs under way that end one after another. Leaving out their needless
// jobs isn't limited by the effort, so it has to be quick whatever the shape and the listing.

import random
import repair { BegunJob, Edge, Network, Plan, Situation }

// Each edge is its two ends, its hours, and whether a crew of its own began it at 0.
data Line { from: Int, to: Int, hours: Int, is_begun: Bool = false }

// `free` crews have no job, and the others may all be released.
data Storm { importance: List<Int>, lines: List<Line>, free: Size, are_released: Bool = false }

type Fault = too_slow | wrong_total

fn Storm.network(self) -> Network {
  Network.new(@importance, @lines.map(line => Edge.broken(line.from, line.to, line.hours)), [0])
}

fn Storm.situation(self) -> Situation {
  var begun = List<BegunJob>()
  for edge, line in @lines {
    if line.is_begun { begun.push(BegunJob { edge, crew: begun.size, start: 0 }) }
  }

  released = if @are_released { begun.map(job => job.crew) } else { List<Int>() }
  Situation { now: 0, arrivals: List.filled(begun.size + @free, 0), begun, released }
}

// A line of k junctions, each with a customer, and with a direct edge that's under way.
fn junctions(k: Size, line_hours: Int, last_hours: Int, hours_of: fn(Int) -> Int) -> List<Line> {
  List.filled_by(k, i => Line { from: i, to: i + 1, hours: line_hours })
    + List.filled_by(k, i => Line { from: i + 1, to: k + i + 1, hours: hours_of(i) })
    + List.filled_by(k, i => Line {
      from: 0,
      to: i + 1,
      hours: last_hours + k - 1 - i,
      is_begun: true,
    })
}

fn crews_to_spare(k: Size) -> Storm {
  importance = List.filled(k + 1, 0) + List.filled(k, 1)
  Storm { importance, lines: junctions(k, 1, 2, i => k + 1 - i), free: 2 * k }
}

fn last_crew(k: Size, others: Size) -> Storm {
  first = 2 * k + 1
  Storm {
    importance: List.filled(k + 1, 0) + List.filled_by(k, i => i + 2) + List.filled(others, 1),
    lines: junctions(k, 0, 1, _ => 1)
      + List.filled_by(others, i => Line { from: 0, to: first + i, hours: 1 })
      + [Line { from: first, to: first + 1, hours: 5 }],
    free: 1,
    are_released: true,
  }
}

// Like those, but the junctions may branch or have rings, and the jobs under way may end in another
// order, or start from other junctions. The edges are listed outward, inward or at random.
fn drawn(seed: Int, k: Size) -> Storm {
  var rng = random.new(seed), lines = List<Line>()
  (reach, line_hours, ring_share) = ([1, 1, 2, 50][rng.below(4)], rng.below(2), rng.below(2) * 5)
  (ending, inner_share, crews) = (rng.below(4), rng.below(2) * 30, rng.below(3))
  for i in 1..=k {
    lines.push(Line { from: max(i - 1 - rng.below(reach), 0), to: i, hours: line_hours })
    if rng.below(100) < ring_share { lines.push(Line { from: max(i - 3, 0), to: i, hours: 1 }) }

    hours = 2 + [k - i, k - i, (k / 2 - i).abs(), k - i + rng.below(20)][ending]
    from = if rng.below(100) < inner_share { Int(rng.below(k)) } else { 0 }
    lines.push(Line { from, to: i, hours, is_begun: true })
    lines.push(Line { from: i, to: k + i, hours: if crews == 0 { hours } else { 1 } })
  }

  if seed % 3 == 1 { lines.reverse() }
  if seed % 3 == 2 { rng.shuffle(edit lines) }
  importance = List.filled(k + 1, 0) + List.filled_by(k, i => i + 1)
  Storm { importance, lines, free: [3 * k, 1, 3][crews], are_released: rng.below(2) == 0 }
}

// Returns the replan's total. A slower machine is allowed for, by timing a first plan too.
fn timed(name: Str, storm: Storm, effort: Int) -> i128 {
  (network, situation) = (storm.network(), storm.situation())
  start = Clock.monotonic()
  _ = Plan.of(network, crews: 2, effort: 0)
  middle = Clock.monotonic()
  total = Plan.from(network, situation, effort).schedule.total_delay
  took = Clock.monotonic() - middle
  Console.print("{name}, effort {effort}: total {total} in {took}")
  if took > 1s + (middle - start) * 30 { fail Fault.too_slow }
  total
}

fn main() {
  for seed in 0..90 { _ = timed("storm {seed}", drawn(seed, 10_000), 0) }

  for effort in [0, 20_000_000] {
    if timed("crews to spare", crews_to_spare(10_000), effort) != 50_015_000 {
      fail Fault.wrong_total
    }
  }

  if timed("the last crew", last_crew(1_000, 100_000), 0) > 5_267_717_500 { fail Fault.wrong_total }
}
