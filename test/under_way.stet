// Times replans with many jobs under way that end one after another.

import repair { BegunJob, Edge, Network, Plan, Situation }

// Each edge is its two ends, its hours, and whether a crew of its own began it at 0.
data Line { from: Int, to: Int, hours: Int, is_begun: Bool = false }

// `free` crews have no job, and the others may all be released.
data Storm { importance: List<Int>, lines: List<Line>, free: Size, are_released: Bool = false }

fn Storm.network(self) -> Network {
  Network.new(@importance, @lines.map(line => Edge.broken(line.from, line.to, line.hours)), [0])
}

fn Storm.situation(self) -> Situation {
  var begun = List<BegunJob>()
  for edge, line in @lines {
    if line.is_begun { begun.push(BegunJob { edge, crew: begun.size, start: 0 }) }
  }

  released = if @are_released { begun.map(job => job.crew) } else { List<Int>() }
  Situation { now: 0, arrivals: List.filled(begun.size + @free, 0), begun, released }
}

// A line of k junctions, each with a customer, and with a direct edge that's under way.
fn junctions(k: Size, line_hours: Int, last_hours: Int, hours_of: fn(Int) -> Int) -> List<Line> {
  List.filled_by(k, i => Line { from: i, to: i + 1, hours: line_hours })
    + List.filled_by(k, i => Line { from: i + 1, to: k + i + 1, hours: hours_of(i) })
    + List.filled_by(k, i => Line {
      from: 0,
      to: i + 1,
      hours: last_hours + k - 1 - i,
      is_begun: true,
    })
}

fn crews_to_spare(k: Size) -> Storm {
  importance = List.filled(k + 1, 0) + List.filled(k, 1)
  Storm { importance, lines: junctions(k, 1, 2, i => k + 1 - i), free: 2 * k }
}

fn last_crew(k: Size, others: Size) -> Storm {
  first = 2 * k + 1
  Storm {
    importance: List.filled(k + 1, 0) + List.filled_by(k, i => i + 2) + List.filled(others, 1),
    lines: junctions(k, 0, 1, _ => 1)
      + List.filled_by(others, i => Line { from: 0, to: first + i, hours: 1 })
      + [Line { from: first, to: first + 1, hours: 5 }],
    free: 1,
    are_released: true,
  }
}

// A slower machine is allowed for, by timing a first plan for the same network.
fn is_quick(name: Str, storm: Storm, effort: Int, most_delay: i128) -> Bool {
  (network, situation) = (storm.network(), storm.situation())
  start = Clock.monotonic()
  _ = Plan.of(network, crews: 2, effort: 0)
  middle = Clock.monotonic()
  total = Plan.from(network, situation, effort).schedule.total_delay
  took = Clock.monotonic() - middle
  Console.print("{name}, effort {effort}: total {total} in {took}")
  took <= 1s + (middle - start) * 30 and total <= most_delay
}

fn main() -> u8 {
  passes = [
    is_quick("crews to spare", crews_to_spare(10_000), 0, 50_015_000),
    is_quick("crews to spare", crews_to_spare(10_000), 20_000_000, 50_015_000),
    is_quick("the last crew", last_crew(1_000, 100_000), 0, 5_267_717_500),
  ]

  if passes.has(false) { 1 } else { 0 }
}
