// A slow, plain reading of SPEC.md, which calls none of the package's code.

import repair { BegunJob, Job, Network, Schedule, Situation }
import ./samples

// Which nodes have a whole working path to a source, once these edges are repaired.
pub fn supplied(network: Network, repaired: [Int]) -> List<Bool> {
  var has_supply = List.filled_by(network.importance.size, node => network.sources.has(node))
  for _ in network.importance {
    for number, edge in network.edges {
      works = edge.repair_time is none or repaired.has(number)
      if works and (has_supply[edge.from] or has_supply[edge.to]) {
        has_supply[edge.from] = true
        has_supply[edge.to] = true
      }
    }
  }

  has_supply
}

// For each node, the part that working edges keep it in. All that still has its supply is part -1.
pub fn parts(network: Network) -> List<Int> {
  has_supply = supplied(network, [])
  List.filled_by(has_supply.size, node => {
    joined = supplied(Network.new(network.importance, network.edges, [node]), [])
    if has_supply[node] { -1 } else { joined.find(true) else panic("it reaches itself") }
  })
}

pub fn times_restored(network: Network, jobs: [Job]) -> List<Int?> {
  var times = List<Int?>.filled(network.importance.size, none)
  for now in (jobs.map(job => job.finish) + [0]).sorted() {
    repaired = jobs.filter(job => job.finish <= now).map(job => job.edge)
    for node, has_supply in supplied(network, repaired) {
      if has_supply and times[node] is none { times[node] = now }
    }
  }

  times
}

// The nodes of some importance that these repairs leave waiting.
pub fn left_waiting(network: Network, repaired: [Int]) -> List<Int> {
  has_supply = supplied(network, repaired)
  List
    .filled_by(has_supply.size, node => Int(node))
    .filter(node => not has_supply[node] and network.importance[node] > 0)
}

pub fn as_job(network: Network, begun: BegunJob) -> Job {
  time = network.edges[begun.edge].repair_time else panic("it's broken")
  Job { edge: begun.edge, crew: begun.crew, start: begun.start, finish: begun.start + time }
}

// For each crew, the latest of now, its arrival and the finishes of its begun jobs.
pub fn free_times(network: Network, situation: Situation) -> List<Int> {
  var free_at = situation.arrivals.map(arrival => max(arrival, situation.now))
  for job in situation.begun {
    free_at[job.crew] = max(free_at[job.crew], as_job(network, job).finish)
  }

  free_at
}

// Of the crews that aren't released, the one that's free first. A tie goes to the lowest number.
fn next_crew(free_at: [Int], released: [Int]) -> Int {
  left = List.filled_by(free_at.size, crew => Int(crew)).filter(crew => not released.has(crew))
  left.min_by(crew => (free_at[crew], crew)) else panic("a crew is left")
}

// Whether the situation could be so, for times that are far from the largest.
pub fn is_possible(network: Network, situation: Situation) -> Bool {
  Situation { now, arrivals, begun, released } = situation
  if arrivals.is_empty() or now < 0 or arrivals.any(time => time < 0) { return false }
  if released.any(crew => not 0 <= crew < arrivals.size) { return false }
  if Set.of(released).size == arrivals.size { return false }
  for at, given in begun {
    if not samples.broken_edges(network).has(given.edge) { return false }
    if not (0 <= given.crew < arrivals.size and arrivals[given.crew] <= given.start <= now) {
      return false
    }

    job = as_job(network, given)
    for other in begun[..at].map(earlier => as_job(network, earlier)) {
      take_turns = other.finish <= job.start or job.finish <= other.start
      if other.edge == job.edge or (other.crew == job.crew and not take_turns) { return false }
    }
  }

  true
}

// What's wrong with the order's first entry that's at fault, if one is.
pub fn fault_of_order(network: Network, situation: Situation, order: [Int]) -> Text? {
  for at, edge in order {
    if not 0 <= edge < network.edges.size { return "there's no edge {edge}" }
    if network.edges[edge].repair_time is none { return "edge {edge} isn't broken" }
    if situation.begun.any(job => job.edge == edge) { return "edge {edge} has already been begun" }
    if order[..at].has(edge) { return "edge {edge} is in the order twice" }
  }

  none
}

pub fn expect_sound(network: Network, crews: Int, schedule: Schedule) {
  expect_sound_from(network, samples.hour_zero(crews), schedule)
}

// Rules 1 to 4, 7 and 8 of NOTES.md, and how jobs are listed and given out.
pub fn expect_sound_from(network: Network, situation: Situation, schedule: Schedule) {
  count = situation.begun.size
  expect schedule.jobs[..count]
    == situation.begun.sorted_by(job => job.start).map(job => as_job(network, job))
  for at, job in schedule.jobs {
    expect 0 <= job.crew < situation.arrivals.size and job.start >= 0
    expect network.edges[job.edge].repair_time == job.finish - job.start
    for earlier in schedule.jobs[..at] {
      expect earlier.edge != job.edge and earlier.start <= job.start
      expect earlier.crew != job.crew
        or earlier.finish <= job.start
        or (at < count and job.finish <= earlier.start)
    }
  }

  // Each new job goes at once to the crew that's free first.
  var free_at = free_times(network, situation)
  for job in schedule.jobs[count..] {
    expect job.crew == next_crew(free_at, situation.released) and job.start == free_at[job.crew]
    free_at[job.crew] = job.finish
  }

  expect schedule.restored_at == times_restored(network, schedule.jobs)

  var total = i128(0)
  for node, weight in network.importance {
    if weight > 0 {
      total += i128(weight) * (schedule.restored_at[node] else panic("node {node} waits forever"))
    }
  }

  expect schedule.total_delay == total
}

// Each new job connects a node, or brings one that matters back sooner.
pub fn expect_no_needless_job(network: Network, situation: Situation, schedule: Schedule) {
  for job in schedule.jobs[situation.begun.size..] {
    others = schedule.jobs.filter(other => other != job)
    done = others.filter(other => other.finish <= job.finish).map(other => other.edge)
    expect not are_ends_joined(network, done, job.edge)
    without = times_restored(network, others)
    expect any node, time in without {
      time != schedule.restored_at[node] and (time is none or network.importance[node] > 0)
    }
  }
}

// No edge that isn't begun is quicker than a new job between the same two parts.
pub fn expect_quickest_edges(network: Network, situation: Situation, schedule: Schedule) {
  part_of = parts(network)
  joins = network.edges.map(edge => [part_of[edge.from], part_of[edge.to]].sorted())
  for job in schedule.jobs[situation.begun.size..] {
    for other in samples.unbegun_edges(network, situation) {
      expect joins[other] != joins[job.edge]
        or (network.edges[other].repair_time else 0) >= job.finish - job.start
    }
  }
}

// The least total delay of any order for one crew. While an edge is being repaired, all the nodes
// that have no supply yet wait for it, so the best way on depends only on which edges are done.
pub fn least_delay_for_one_crew(network: Network) -> Int {
  broken = samples.broken_edges(network)
  var least_from = List.filled(1 << broken.size, 0)
  for done in reverse 0..least_from.size {
    var repaired = List<Int>(), left = List<Int>()
    for bit, edge in broken {
      if (done >> bit) % 2 == 1 { repaired.push(edge) } else { left.push(bit) }
    }

    waiting = left_waiting(network, repaired).sum(node => network.importance[node])
    choices = left.map(bit => {
      time = network.edges[broken[bit]].repair_time else panic("it's broken")
      waiting * time + least_from[done + (1 << bit)]
    })

    least_from[done] = choices.min() else 0
  }

  least_from[0]
}

// The least total delay of any schedule. A crew gains nothing by standing idle, and a repair too
// many does no harm at the end, so it tries every order of all the jobs, each going to a crew
// that's free first.
pub fn least_delay(network: Network, crews: Int) -> Int {
  least_delay_from(network, samples.hour_zero(crews))
}

pub fn least_delay_from(network: Network, situation: Situation) -> Int {
  begun = situation.begun.map(job => as_job(network, job))
  least_delay_after(
    network,
    begun,
    free_times(network, situation),
    situation.released,
    samples.unbegun_edges(network, situation),
  )
}

fn least_delay_after(
  network: Network,
  jobs: [Job],
  free_at: [Int],
  released: [Int],
  left: [Int],
) -> Int {
  if left.is_empty() {
    var total = 0
    for node, time in times_restored(network, jobs) {
      total += network.importance[node] * (time else panic("the network is connected"))
    }

    return total
  }

  crew = next_crew(free_at, released)
  delays = left.map(edge => {
    var later = copy free_at
    later[crew] += network.edges[edge].repair_time else panic("it's broken")
    job = Job { edge, crew, start: free_at[crew], finish: later[crew] }
    least_delay_after(network, jobs + [job], later, released, left.filter(other => other != edge))
  })

  delays.min() else panic("a job is left")
}

// Whether the working edges and these repaired ones join this edge's ends, or supply them both.
pub fn are_ends_joined(network: Network, repaired: [Int], edge: Int) -> Bool {
  ends = network.edges[edge]
  has_supply = supplied(network, repaired)
  (has_supply[ends.from] and has_supply[ends.to])
    or supplied(Network.new(network.importance, network.edges, [ends.from]), repaired)[ends.to]
}
