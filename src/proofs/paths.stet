// Lemmas about working paths.

import ../crews { Job }
import ../network { Network }
import ../rules {
  Route, are_restoration_times, counts_as_restored, has_supply, every_edge, is_connected,
  is_left_waiting, is_reachable, leads_to, left_waiting, works_at, would_lead_to,
}
import ../schedule { Schedule }

// Whenever the edge works and one of its ends counts as restored, so does the other.
pub spec fn is_settled_edge(network: Network, jobs: [Job], times: [Int?], edge: Int) -> Bool {
  every time: Int {
    if time >= 0 and works_at(network, jobs, edge, time) {
      counts_as_restored(times, network.edges[edge].from, time)
        == counts_as_restored(times, network.edges[edge].to, time)
    }
  }
}

// The times start at the sources, and no edge could bring one forward.
pub spec fn is_settled(network: Network, jobs: [Job], times: [Int?]) -> Bool {
  (every source in network.sources { counts_as_restored(times, source, 0) })
    and every edge in 0..network.edges.size { is_settled_edge(network, jobs, times, edge) }
}

// No path reaches a node before its settled time.
pub proof fn never_sooner(network: Network, jobs: [Job], times: [Int?], node: Int, time: Int) {
  require is_settled(network, jobs, times), has_supply(network, jobs, node, time)
  require time <= Int.max_value()
  claim counts_as_restored(times, node, time)

  prove every route: Route {
    if leads_to(network, jobs, route.edges, node, time) { counts_as_restored(times, node, time) }
  } by {
    never_sooner_by(network, jobs, times, route.edges, node, time)
  }
}

proof fn never_sooner_by(
  network: Network,
  jobs: [Job],
  times: [Int?],
  path: [Int],
  node: Int,
  time: Int,
) {
  require is_settled(network, jobs, times), leads_to(network, jobs, path, node, time)
  require 0 <= time <= Int.max_value()
  claim counts_as_restored(times, node, time)

  if path.last() is some(last) {
    rest = path[..path.size - 1]
    edge = network.edges[last]
    if edge.to == node and leads_to(network, jobs, rest, edge.from, time) {
      never_sooner_by(network, jobs, times, rest, edge.from, time)
    } else {
      never_sooner_by(network, jobs, times, rest, edge.to, time)
    }
  }
}

// A working edge passes the supply on.
pub proof fn supply_spreads(
  network: Network,
  jobs: [Job],
  edge: Int,
  from: Int,
  to: Int,
  time: Int,
) {
  require works_at(network, jobs, edge, time), has_supply(network, jobs, from, time)
  require (network.edges[edge].from == from and network.edges[edge].to == to)
    or (network.edges[edge].from == to and network.edges[edge].to == from)
  claim has_supply(network, jobs, to, time)

  prove every route: Route {
    if leads_to(network, jobs, route.edges, from, time) { has_supply(network, jobs, to, time) }
  } by {
    longer = Route { edges: route.edges + [edge] }
    prove longer.edges[..longer.edges.size - 1] == route.edges
    prove leads_to(network, jobs, longer.edges, to, time)
  }
}

// A node is restored in the end just when the jobs' edges connect it.
pub proof fn restored_if_connected(network: Network, order: [Int], jobs: [Job], times: [Int?]) {
  require jobs.map(job => job.edge) == order, are_restoration_times(network, jobs, times)
  claim every node, time in times { (time is not none) == is_connected(network, order, node) }

  prove every node in 0..times.size {
    every route: Route {
      would_lead_to(network, order, route.edges, node)
        == leads_to(network, jobs, route.edges, node, Int.max_value())
    }
  } by {
    leads_in_the_end(network, order, jobs, route.edges, node)
  }
}

proof fn leads_in_the_end(network: Network, order: [Int], jobs: [Job], path: [Int], node: Int) {
  require jobs.map(job => job.edge) == order
  claim would_lead_to(network, order, path, node)
    == leads_to(network, jobs, path, node, Int.max_value())

  if path.last() is some(last) and network.edges.get(last) is some(edge) {
    leads_in_the_end(network, order, jobs, path[..path.size - 1], edge.from)
    leads_in_the_end(network, order, jobs, path[..path.size - 1], edge.to)
  }
}

// The sources are connected, and so is what's across a working or repaired edge from a node that
// is.
pub proof fn connection_spreads(network: Network, repaired: [Int]) {
  claim every source in network.sources { is_connected(network, repaired, source) }
  claim every number, edge in network.edges {
    if edge.repair_time is none or repaired.has(number) {
      is_connected(network, repaired, edge.from) == is_connected(network, repaired, edge.to)
    }
  }

  prove every source in network.sources {
    would_lead_to(network, repaired, Route { edges: [] }.edges, source)
  }

  prove every number, edge in network.edges {
    every route: Route {
      if (edge.repair_time is none or repaired.has(number))
          and (would_lead_to(network, repaired, route.edges, edge.from)
            or would_lead_to(network, repaired, route.edges, edge.to)) {
        is_connected(network, repaired, edge.from) and is_connected(network, repaired, edge.to)
      }
    }
  } by {
    longer = Route { edges: route.edges + [number] }
    prove longer.edges[..longer.edges.size - 1] == route.edges
    prove would_lead_to(network, repaired, longer.edges, edge.from)
      or would_lead_to(network, repaired, route.edges, edge.from)
    prove would_lead_to(network, repaired, longer.edges, edge.to)
      or would_lead_to(network, repaired, route.edges, edge.to)
  }
}

// A time for each node, or none.
pub spec data Times { of: List<Int?> }

// What's true of the restoration times of any schedule.
pub spec fn respects_working_edges(network: Network, times: [Int?]) -> Bool {
  (every source in network.sources { times.get(source) is some(some(0)) })
    and every edge in network.edges {
      edge.repair_time is not none or times.get(edge.from) == times.get(edge.to)
    }
}

pub spec fn come_back_together(network: Network, a: Int, b: Int) -> Bool {
  every times: Times {
    if respects_working_edges(network, times.of) { times.of.get(a) == times.of.get(b) }
  }
}

pub spec fn never_waits(network: Network, node: Int) -> Bool {
  every times: Times {
    if respects_working_edges(network, times.of) { times.of.get(node) is some(some(0)) }
  }
}

pub proof fn connected_is_reachable(network: Network, repaired: [Int], node: Int) {
  claim if is_connected(network, repaired, node) { is_reachable(network, node) }

  more_repairs_keep_connection(network, repaired, every_edge(network), node)
}

pub proof fn more_repairs_keep_connection(
  network: Network,
  repaired: [Int],
  more: [Int],
  node: Int,
) {
  require every edge in 0..network.edges.size {
    if repaired.has(edge) { more.has(edge) }
  }

  claim if is_connected(network, repaired, node) { is_connected(network, more, node) }

  prove every route: Route {
    if would_lead_to(network, repaired, route.edges, node) {
      would_lead_to(network, more, route.edges, node)
    }
  } by {
    more_repairs_keep_path(network, repaired, more, route.edges, node)
  }
}

proof fn more_repairs_keep_path(
  network: Network,
  repaired: [Int],
  more: [Int],
  path: [Int],
  node: Int,
) {
  require every edge in 0..network.edges.size {
    if repaired.has(edge) { more.has(edge) }
  }

  claim if would_lead_to(network, repaired, path, node) { would_lead_to(network, more, path, node) }

  if path.last() is some(last) and network.edges.get(last) is some(edge) {
    more_repairs_keep_path(network, repaired, more, path[..path.size - 1], edge.from)
    more_repairs_keep_path(network, repaired, more, path[..path.size - 1], edge.to)
  }
}

pub proof fn restoration_is_settled(network: Network, schedule: Schedule) {
  require are_restoration_times(network, schedule.jobs, schedule.restored_at)
  claim is_settled(network, schedule.jobs, schedule.restored_at)
  claim respects_working_edges(network, schedule.restored_at)

  (jobs, times) = (schedule.jobs, schedule.restored_at)
  prove every node, restored in times {
    if restored is some(time) { time >= 0 }
  } by {
    if restored is some(time) { prove counts_as_restored(times, node, time) }
  }

  prove every number, edge in network.edges {
    every time: Int {
      if works_at(network, jobs, number, time) {
        counts_as_restored(times, edge.from, time) == counts_as_restored(times, edge.to, time)
      }
    }
  } by {
    if has_supply(network, jobs, edge.from, time) {
      supply_spreads(network, jobs, number, edge.from, edge.to, time)
    }

    if has_supply(network, jobs, edge.to, time) {
      supply_spreads(network, jobs, number, edge.to, edge.from, time)
    }
  }

  prove every number, edge in network.edges {
    edge.repair_time is not none or times[edge.from] == times[edge.to]
  } by {
    if edge.repair_time is none {
      if times[edge.from] is some(time) {
        prove works_at(network, jobs, number, time) and counts_as_restored(times, edge.to, time)
      }

      if times[edge.to] is some(time) {
        prove works_at(network, jobs, number, time) and counts_as_restored(times, edge.from, time)
      }
    }
  }
}

// The two networks differ only in what's broken, and for how long.
pub spec fn has_same_shape(a: Network, b: Network) -> Bool {
  a.importance == b.importance
    and a.sources == b.sources
    and a.edges.size == b.edges.size
    and every number, edge in a.edges {
      edge.from == b.edges[number].from and edge.to == b.edges[number].to
    }
}

pub spec fn would_work(network: Network, repaired: [Int], edge: Int) -> Bool {
  network.edges.get(edge) is some(ends) and (ends.repair_time is none or repaired.has(edge))
}

// If the same edges would work, the same nodes are connected.
pub proof fn same_connections(a: Network, in_a: [Int], b: Network, in_b: [Int]) {
  require has_same_shape(a, b)
  require every edge in 0..a.edges.size { would_work(a, in_a, edge) == would_work(b, in_b, edge) }
  claim every node in 0..a.importance.size {
    is_connected(a, in_a, node) == is_connected(b, in_b, node)
  }

  claim left_waiting(a, in_a) == left_waiting(b, in_b)

  prove every node in 0..a.importance.size {
    every route: Route {
      would_lead_to(a, in_a, route.edges, node) == would_lead_to(b, in_b, route.edges, node)
    }
  }

  filter_same(
    range_list(0, a.importance.size),
    node => is_left_waiting(a, in_a, node),
    node => is_left_waiting(b, in_b, node),
  )
}

pub proof fn same_reach(a: Network, b: Network) {
  require has_same_shape(a, b)
  claim every node in 0..a.importance.size { is_reachable(a, node) == is_reachable(b, node) }
  claim left_waiting(a, every_edge(a)) == left_waiting(b, every_edge(b))

  same_connections(a, every_edge(a), b, every_edge(b))
}

// If the same edges work, the same nodes have supply.
pub proof fn same_supply(
  a: Network,
  jobs_a: [Job],
  time_a: Int,
  b: Network,
  jobs_b: [Job],
  time_b: Int,
  node: Int,
) {
  require has_same_shape(a, b), time_a >= 0, time_b >= 0
  require every edge in 0..a.edges.size {
    works_at(a, jobs_a, edge, time_a) == works_at(b, jobs_b, edge, time_b)
  }

  claim has_supply(a, jobs_a, node, time_a) == has_supply(b, jobs_b, node, time_b)

  prove every route: Route {
    leads_to(a, jobs_a, route.edges, node, time_a) == leads_to(b, jobs_b, route.edges, node, time_b)
  }
}

// If more edges work, no node loses its supply.
pub proof fn more_supply(
  a: Network,
  jobs_a: [Job],
  time_a: Int,
  b: Network,
  jobs_b: [Job],
  time_b: Int,
  node: Int,
) {
  require has_same_shape(a, b), has_supply(a, jobs_a, node, time_a), time_b >= 0
  require every edge in 0..a.edges.size {
    if works_at(a, jobs_a, edge, time_a) { works_at(b, jobs_b, edge, time_b) }
  }

  claim has_supply(b, jobs_b, node, time_b)

  prove every route: Route {
    if leads_to(a, jobs_a, route.edges, node, time_a) {
      leads_to(b, jobs_b, route.edges, node, time_b)
    }
  } by {
    more_supply_by(a, jobs_a, time_a, b, jobs_b, time_b, route.edges, node)
  }
}

proof fn more_supply_by(
  a: Network,
  jobs_a: [Job],
  time_a: Int,
  b: Network,
  jobs_b: [Job],
  time_b: Int,
  path: [Int],
  node: Int,
) {
  require has_same_shape(a, b),
    every edge in 0..a.edges.size {
      if works_at(a, jobs_a, edge, time_a) { works_at(b, jobs_b, edge, time_b) }
    }

  claim if leads_to(a, jobs_a, path, node, time_a) { leads_to(b, jobs_b, path, node, time_b) }

  if path.last() is some(last) and a.edges.get(last) is some(edge) {
    more_supply_by(a, jobs_a, time_a, b, jobs_b, time_b, path[..path.size - 1], edge.from)
    more_supply_by(a, jobs_a, time_a, b, jobs_b, time_b, path[..path.size - 1], edge.to)
  }
}
