// The package's rules, as definitions for its claims. None of this is compiled, and it calls none
// of the code that it judges.

import ./crews { Job, OrderError }
import ./network { Network, total_repair_time }
import ./schedule { Schedule }
import ./situation { BegunJob, Situation, SituationError }

// Each job is done by one of the crews, on a broken edge, and takes that edge's whole repair time.
pub spec fn are_whole_repairs(network: Network, jobs: [Job], crews: Int) -> Bool {
  every job in jobs {
    0 <= job.crew < crews
      and job.start >= 0
      and 0 <= job.edge < network.edges.size
      and network.edges[job.edge].repair_time is some(time)
      and job.finish == job.start + time
  }
}

pub spec fn no_edge_is_repaired_twice(jobs: [Job]) -> Bool {
  every j in 0..jobs.size {
    every i in 0..j { jobs[i].edge != jobs[j].edge }
  }
}

pub spec fn no_crew_does_two_jobs_at_once(jobs: [Job]) -> Bool {
  every j in 0..jobs.size {
    every i in 0..j {
      if jobs[i].crew == jobs[j].crew {
        jobs[i].finish <= jobs[j].start or jobs[j].finish <= jobs[i].start
      }
    }
  }
}

// The crews could really do these jobs.
pub spec fn is_workable(network: Network, jobs: [Job], crews: Int) -> Bool {
  are_whole_repairs(network, jobs, crews)
    and no_edge_is_repaired_twice(jobs)
    and no_crew_does_two_jobs_at_once(jobs)
}

// Each job starts as the one before it ends, and the first at 0.
pub spec fn has_no_pause(jobs: [Job]) -> Bool {
  every at, job in jobs {
    job.start == if at == 0 { 0 } else { jobs[at - 1].finish }
  }
}

// The edge never broke, or a job has finished with it by this time.
pub spec fn works_at(network: Network, jobs: [Job], edge: Int, time: Int) -> Bool {
  0 <= edge < network.edges.size
    and (network.edges[edge].repair_time is none
      or any job in jobs { job.edge == edge and job.finish <= time })
}

// The edges of a path from a source, in order. It may be of any length.
pub spec data Route { edges: List<Int> }

// These edges all work at this time, and lead from a source to the node.
pub spec fn leads_to(network: Network, jobs: [Job], path: [Int], node: Int, time: Int) -> Bool {
  last = path.last() else return network.sources.has(node)
  if not works_at(network, jobs, last, time) { return false }
  edge = network.edges[last]
  rest = path[..path.size - 1]
  (edge.to == node and leads_to(network, jobs, rest, edge.from, time))
    or (edge.from == node and leads_to(network, jobs, rest, edge.to, time))
}

// A whole working path reaches the node at this time.
pub spec fn has_supply(network: Network, jobs: [Job], node: Int, time: Int) -> Bool {
  time >= 0 and any route: Route { leads_to(network, jobs, route.edges, node, time) }
}

// These edges lead from a source to the node, and each works already or is among those repaired.
pub spec fn would_lead_to(network: Network, repaired: [Int], path: [Int], node: Int) -> Bool {
  last = path.last() else return network.sources.has(node)
  edge = network.edges.get(last) else return false
  if edge.repair_time is not none and not repaired.has(last) { return false }
  rest = path[..path.size - 1]
  (edge.to == node and would_lead_to(network, repaired, rest, edge.from))
    or (edge.from == node and would_lead_to(network, repaired, rest, edge.to))
}

// A whole working path reaches the node once these edges are repaired.
pub spec fn is_connected(network: Network, repaired: [Int], node: Int) -> Bool {
  any route: Route { would_lead_to(network, repaired, route.edges, node) }
}

pub spec fn every_edge(network: Network) -> [Int] { range_list(0, network.edges.size) }

// Some repairs could bring the node back.
pub spec fn is_reachable(network: Network, node: Int) -> Bool {
  is_connected(network, every_edge(network), node)
}

// A tree with one source, or several separate trees with a source each. It takes this many edges
// to reach every node, so there's none to spare for a ring.
pub spec fn is_forest(network: Network) -> Bool {
  network.edges.size == network.importance.size - network.sources.size
    and every node in 0..network.importance.size { is_reachable(network, node) }
}

// The nodes of some importance that these repairs leave without supply, from the lowest up.
pub spec fn left_waiting(network: Network, repaired: [Int]) -> [Int] {
  range_list(0, network.importance.size).filter(node => is_left_waiting(network, repaired, node))
}

pub spec fn is_left_waiting(network: Network, repaired: [Int], node: Int) -> Bool {
  network.importance.get(node) is some(weight)
    and weight > 0
    and not is_connected(network, repaired, node)
}

// The order names only broken edges, and none twice.
pub spec fn is_valid_order(network: Network, order: [Int]) -> Bool {
  order.all_distinct(edge => edge) and every edge in order {
    0 <= edge < network.edges.size and network.edges[edge].repair_time is not none
  }
}

// The error names the order's first entry that's at fault, and is true of the order as it was
// given.
pub spec fn is_fault_of_order(
  network: Network,
  begun: [Int],
  order: [Int],
  error: OrderError,
) -> Bool {
  any at in 0..order.size {
    is_valid_order(network, order[..at])
      and (every edge in order[..at] { not begun.has(edge) })
      and match error {
        :unknown_edge(edge) => edge == order[at] and not 0 <= edge < network.edges.size
        :not_broken(edge) =>
          edge == order[at] and network.edges.get(edge) is some(named) and named.repair_time is none
        :repeated(edge) => edge == order[at] and order[..at].has(edge)
        :already_begun(edge) => edge == order[at] and begun.has(edge)
      }
  }
}

pub spec fn counts_as_restored(restored_at: [Int?], node: Int, time: Int) -> Bool {
  0 <= node < restored_at.size and restored_at[node] is some(restored) and restored <= time
}

// At every moment, the nodes that count as restored are exactly those that a working path reaches.
pub spec fn are_restoration_times(network: Network, jobs: [Job], restored_at: [Int?]) -> Bool {
  restored_at.size == network.importance.size and every node in 0..restored_at.size {
    every time: Int {
      counts_as_restored(restored_at, node, time) == has_supply(network, jobs, node, time)
    }
  }
}

// Every node that matters is restored, and `total` is the weighted sum of their times.
pub spec fn is_total_delay(importance: [Int], restored_at: [Int?], total: Int) -> Bool {
  restored_at.size == importance.size
    and (every node, weight in importance { weight == 0 or restored_at[node] is not none })
    and total == range_list(0, importance.size).sum(node => delay_of(importance, restored_at, node))
}

pub spec fn delay_of(importance: [Int], restored_at: [Int?], node: Int) -> Int {
  if importance.get(node) is some(weight) and restored_at.get(node) is some(some(time)) {
    weight * time
  } else {
    0
  }
}

// Rules 1 to 4 of NOTES.md.
pub spec fn is_sound(network: Network, crews: Int, schedule: Schedule) -> Bool {
  is_workable(network, schedule.jobs, crews)
    and are_restoration_times(network, schedule.jobs, schedule.restored_at)
    and is_total_delay(network.importance, schedule.restored_at, schedule.total_delay)
}

// Rule 6 of NOTES.md, which covers the nodes of no importance too.
pub spec fn restores_all_in_reach(network: Network, schedule: Schedule) -> Bool {
  every node, time in schedule.restored_at { (time is not none) == is_reachable(network, node) }
}

// Whatever one crew does, in any order and with any pauses, its total delay is no less than this.
pub spec fn is_unbeatable(network: Network, total_delay: Int) -> Bool {
  every rival: Schedule {
    if is_sound(network, 1, rival) { total_delay <= rival.total_delay }
  }
}

pub spec fn finish_of(network: Network, job: BegunJob) -> Int {
  job.start + if network.edges.get(job.edge) is some(edge) { edge.repair_time else 0 } else { 0 }
}

// One crew would be on both at once. One may start just as the other finishes.
pub spec fn overlap(network: Network, a: BegunJob, b: BegunJob) -> Bool {
  a.crew == b.crew and a.start < finish_of(network, b) and b.start < finish_of(network, a)
}

// All the repairs could be done one after another from this time, and end at one that an Int holds.
pub spec fn leaves_time(network: Network, time: Int) -> Bool {
  time + total_repair_time(network.edges) <= Int.max_value()
}

pub spec fn has_valid_times(network: Network, situation: Situation) -> Bool {
  situation.arrivals.size > 0
    and situation.now >= 0
    and leaves_time(network, situation.now)
    and every time in situation.arrivals { time >= 0 and leaves_time(network, time) }
}

pub spec fn could_have_begun(network: Network, situation: Situation, job: BegunJob) -> Bool {
  0 <= job.edge < network.edges.size
    and network.edges[job.edge].repair_time is not none
    and 0 <= job.crew < situation.arrivals.size
    and situation.arrivals[job.crew] <= job.start <= situation.now
}

pub spec fn is_on_duty(situation: Situation, crew: Int) -> Bool {
  0 <= crew < situation.arrivals.size and not situation.released.has(crew)
}

// Only crews that there are have been released, and not all of them.
pub spec fn has_valid_releases(situation: Situation) -> Bool {
  (every crew in situation.released { 0 <= crew < situation.arrivals.size })
    and any crew in 0..situation.arrivals.size { is_on_duty(situation, crew) }
}

pub spec fn is_valid_situation(network: Network, situation: Situation) -> Bool {
  has_valid_times(network, situation)
    and has_valid_releases(situation)
    and (every job in situation.begun { could_have_begun(network, situation, job) })
    and situation.begun.all_distinct(job => job.edge)
    and every a in situation.begun {
      every b in situation.begun { a.edge == b.edge or not overlap(network, a, b) }
    }
}

pub spec fn is_fault_of_situation(
  network: Network,
  situation: Situation,
  error: SituationError,
) -> Bool {
  Situation { now, arrivals, begun, released } = situation
  match error {
    :no_crew => arrivals.is_empty()
    :negative_now => now < 0
    :negative_arrival(crew) => arrivals.get(crew) is some(time) and time < 0
    :negative_start(job) => begun.has(job) and job.start < 0
    :edge_unknown(job) => begun.has(job) and not 0 <= job.edge < network.edges.size
    :edge_not_broken(job) =>
      begun.has(job) and network.edges.get(job.edge) is some(edge) and edge.repair_time is none
    :begun_twice(a, b) => a.edge == b.edge and any j in 0..begun.size {
      begun[j] == b and any i in 0..j { begun[i] == a }
    }
    :crew_unknown(job) => begun.has(job) and not 0 <= job.crew < arrivals.size
    :starts_after_now(job) => begun.has(job) and job.start > now
    :starts_before_arrival(job) =>
      begun.has(job) and arrivals.get(job.crew) is some(time) and job.start < time
    :overlap(a, b) => begun.has(a) and begun.has(b) and a != b and overlap(network, a, b)
    :too_late => not leaves_time(network, now)
      or any time in arrivals { not leaves_time(network, time) }
    :released_unknown(crew) => released.has(crew) and not 0 <= crew < arrivals.size
    :all_released => arrivals.size > 0 and every crew in 0..arrivals.size { released.has(crew) }
  }
}

pub spec fn is_as_begun(network: Network, job: Job, given: BegunJob) -> Bool {
  job.edge == given.edge
    and job.crew == given.crew
    and job.start == given.start
    and job.finish == finish_of(network, given)
}

// It's now or later, and the crew has arrived, has finished its begun jobs and isn't released.
pub spec fn is_free_at(network: Network, situation: Situation, crew: Int, time: Int) -> Bool {
  situation.now <= time
    and not situation.released.has(crew)
    and (situation.arrivals.get(crew) is some(arrival) and arrival <= time)
    and every given in situation.begun { given.crew != crew or finish_of(network, given) <= time }
}

// The jobs are just the begun ones, in some order.
pub spec fn are_as_begun(network: Network, begun: [BegunJob], jobs: [Job]) -> Bool {
  jobs.size == begun.size
    and (every given in begun {
      any job in jobs { is_as_begun(network, job, given) }
    })
    and every job in jobs {
      any given in begun { is_as_begun(network, job, given) }
    }
}

// Rules 7 and 8 of NOTES.md. The begun jobs come first, and each of the others waits for its crew.
pub spec fn goes_on_from(network: Network, situation: Situation, jobs: [Job]) -> Bool {
  count = situation.begun.size
  count <= jobs.size
    and are_as_begun(network, situation.begun, jobs[..count])
    and every at in count..jobs.size {
      is_free_at(network, situation, jobs[at].crew, jobs[at].start)
    }
}

pub spec fn is_last_crew(situation: Situation, crew: Int) -> Bool {
  every other in 0..situation.arrivals.size { is_on_duty(situation, other) == (other == crew) }
}

pub spec fn has_one_crew_left(situation: Situation) -> Bool {
  any crew in 0..situation.arrivals.size { is_last_crew(situation, crew) }
}

// One crew is left, and it isn't free before the others have finished their jobs.
pub spec fn has_lone_crew(network: Network, situation: Situation) -> Bool {
  any crew in 0..situation.arrivals.size {
    is_last_crew(situation, crew) and every given in situation.begun {
      given.crew == crew or not is_free_at(network, situation, crew, finish_of(network, given) - 1)
    }
  }
}

// However the crews go on from the situation, in any order and with any pauses, their total delay
// is no less than this.
pub spec fn is_unbeatable_from(network: Network, situation: Situation, total_delay: Int) -> Bool {
  every rival: Schedule {
    if is_sound(network, situation.arrivals.size, rival)
        and goes_on_from(network, situation, rival.jobs) {
      total_delay <= rival.total_delay
    }
  }
}
