// The terms that the invariants in restoration.stet use, and why its search is complete.

part of restoration

spec fn repairs_broken_edges_once(network: Network, jobs: [Job]) -> Bool {
  rules.no_edge_is_repaired_twice(jobs) and every job in jobs {
    0 <= job.edge < network.edges.size and network.edges[job.edge].repair_time is not none
  }
}

spec fn are_working_times(network: Network, jobs: [Job], works_from: [Int?]) -> Bool {
  works_from.size == network.edges.size and every edge in 0..works_from.size {
    every time: Int {
      if time >= 0 {
        works_at(network, jobs, edge, time) == (works_from[edge] is some(ready) and ready <= time)
      }
    }
  }
}

// No node counts as restored before a working path reaches it.
spec fn are_all_supplied(network: Network, jobs: [Job], times: [Int?]) -> Bool {
  times.size == network.importance.size and every node in 0..times.size {
    every time: Int {
      if counts_as_restored(times, node, time) { has_supply(network, jobs, node, time) }
    }
  }
}

spec fn is_queued(times: [Int?], queue: [(Int, Int)], node: Int) -> Bool {
  times.get(node) is some(some(time)) and queue.has((time, node))
}

// The node's time has been offered to the far end of this edge.
spec fn has_crossed(
  network: Network,
  works_from: [Int?],
  times: [Int?],
  node: Int,
  edge: Int,
) -> Bool {
  if times.get(node) is some(some(time))
      and works_from.get(edge) is some(some(ready))
      and network.edges.get(edge) is some(ends) {
    counts_as_restored(times, ends.from, max(time, ready))
      and counts_as_restored(times, ends.to, max(time, ready))
  } else {
    true
  }
}

spec fn has_spread(network: Network, works_from: [Int?], times: [Int?], node: Int) -> Bool {
  every edge, ends in network.edges {
    if ends.ends_at(node) { has_crossed(network, works_from, times, node, edge) }
  }
}

// Once every node's time has been offered to its neighbors, no path can beat any of the times.
proof fn search_is_complete(network: Network, jobs: [Job], works_from: [Int?], times: [Int?]) {
  require are_working_times(network, jobs, works_from), are_all_supplied(network, jobs, times)
  require every source in network.sources { counts_as_restored(times, source, 0) }
  require every node in 0..times.size { has_spread(network, works_from, times, node) }
  claim rules.are_restoration_times(network, jobs, times)

  prove every node in 0..times.size {
    every time: Int {
      if has_supply(network, jobs, node, time) { counts_as_restored(times, node, time) }
    }
  } by {
    paths.never_sooner(network, jobs, times, node, time)
  }
}

// How far the times could still fall. Each entry that's queued takes at least one off it.
spec fn slack(times: [Int?]) -> Int {
  claim result >= 0

  times.sum(time => if time is some(known) {
    max(known - Int.min_value(), 0)
  } else {
    2 * (Int.max_value() + 1)
  })
}
