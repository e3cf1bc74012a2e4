// The terms that the invariants in damage.stet use, and why its search finds the right zones.

part of damage

spec fn has_zone(zone_of: [Size?], node: Int) -> Bool { zone_of.get(node) is some(some(_)) }

spec fn is_in(zone_of: [Size?], node: Int, zone: Int) -> Bool {
  zone_of.get(node) is some(some(found)) and found == zone
}

// No node has lost or changed its zone.
spec fn extends(before: [Size?], after: [Size?]) -> Bool {
  after.size == before.size and every node, zone in before { zone is none or after[node] == zone }
}

// What's true of the nodes that have a zone so far, where `last` is the latest zone.
spec fn is_zoning(network: Network, zone_of: [Size?], last: Int) -> Bool {
  zone_of.size == network.importance.size and every node, found in zone_of {
    if found is some(zone) { zone <= last and rules.is_reachable(network, node) }
  }
}

// The first `count` sources are in the supplied zone.
spec fn has_sources(network: Network, zone_of: [Size?], count: Int) -> Bool {
  count <= network.sources.size
    and every at in 0..count { is_in(zone_of, network.sources[at], supplied) }
}

// An edge joins the node to one that has a zone.
spec fn is_on_border(network: Network, zone_of: [Size?], node: Int) -> Bool {
  any edge in network.edges {
    (edge.from == node and has_zone(zone_of, edge.to))
      or (edge.to == node and has_zone(zone_of, edge.from))
  }
}

// A working edge joins the node to one that's in this zone.
spec fn is_attached(network: Network, zone_of: [Size?], node: Int, zone: Int) -> Bool {
  any edge in network.edges {
    edge.repair_time is none
      and ((edge.from == node and is_in(zone_of, edge.to, zone))
        or (edge.to == node and is_in(zone_of, edge.from, zone)))
  }
}

spec fn is_frontier(network: Network, zone_of: [Size?], beyond: [Int]) -> Bool {
  every node in beyond { is_on_border(network, zone_of, node) }
}

// The supplied zone starts at each source, and any other just past those before it.
spec fn can_start(network: Network, zone_of: [Size?], node: Int, zone: Int) -> Bool {
  0 <= node < zone_of.size
    and if zone == supplied {
      is_zoning(network, zone_of, zone) and network.sources.has(node)
    } else {
      zone > 0
        and is_zoning(network, zone_of, zone - 1)
        and zone_of[node] is none
        and is_on_border(network, zone_of, node)
    }
}

// Whatever is across this edge from a node that has a zone has one too, or is waiting for one.
// Across a working edge, it's the same zone.
spec fn is_followed(
  zone_of: [Size?],
  edge: Edge,
  from: Int,
  to: Int,
  zone: Int,
  stack: [Int],
  beyond: [Int],
) -> Bool {
  some(some(found)) = zone_of.get(from) else return true
  if edge.repair_time is not none { return has_zone(zone_of, to) or beyond.has(to) }
  is_in(zone_of, to, found) or (found == zone and not has_zone(zone_of, to) and stack.has(to))
}

spec fn are_followed(
  network: Network,
  zone_of: [Size?],
  zone: Int,
  stack: [Int],
  beyond: [Int],
) -> Bool {
  every edge in network.edges {
    is_followed(zone_of, edge, edge.from, edge.to, zone, stack, beyond)
      and is_followed(zone_of, edge, edge.to, edge.from, zone, stack, beyond)
  }
}

// Each zone is whole, and all that borders on one is queued.
spec fn is_closed(network: Network, zone_of: [Size?], beyond: [Int]) -> Bool {
  are_followed(network, zone_of, supplied, [], beyond)
}

spec fn is_flooding(
  network: Network,
  zone_of: [Size?],
  zone: Int,
  stack: [Int],
  beyond: [Int],
) -> Bool {
  is_zoning(network, zone_of, zone)
    and are_followed(network, zone_of, zone, stack, beyond)
    and every node in stack { is_attached(network, zone_of, node, zone) }
}

// The list has gained what's across those of these edges that work, or else those that don't.
spec fn adds_neighbors(
  network: Network,
  node: Int,
  numbers: [Size],
  works: Bool,
  before: [Int],
  after: [Int],
) -> Bool {
  (every other in before { after.has(other) })
    and (every number in numbers {
      if network.edges.get(number) is some(edge) and (edge.repair_time is none) == works {
        after.has(edge.other_end(node))
      }
    })
    and every other in after {
      before.has(other) or any edge in network.edges {
        (edge.repair_time is none) == works and edge.joins(node, other)
      }
    }
}

// One more node has joined the zone, and its neighbors have been queued.
proof fn flood_goes_on(
  network: Network,
  before: [Size?],
  after: [Size?],
  node: Int,
  zone: Size,
  stacked: [Int],
  stack: [Int],
  queued: [Int],
  beyond: [Int],
) {
  require before.get(node) is some(none), after == before.with_item_at(node, some(zone))
  require (can_start(network, before, node, zone)
      and stacked.is_empty()
      and is_closed(network, before, queued + [node]))
    or is_flooding(network, before, zone, stacked + [node], queued)
  require is_frontier(network, before, queued)
  require adds_neighbors(network, node, network.edges_at[node], true, stacked, stack)
  require adds_neighbors(network, node, network.edges_at[node], false, queued, beyond)
  claim is_flooding(network, after, zone, stack, beyond) and is_frontier(network, after, beyond)

  zoning_goes_on(network, before, after, node, zone)
}

proof fn zoning_goes_on(network: Network, before: [Size?], after: [Size?], node: Int, zone: Size) {
  require before.get(node) is some(none), after == before.with_item_at(node, some(zone))
  require can_start(network, before, node, zone)
    or (is_zoning(network, before, zone) and is_attached(network, before, node, zone))
  claim is_zoning(network, after, zone)

  paths.connection_spreads(network, rules.every_edge(network))
}

proof fn reachable_nodes_have_zones(network: Network, zone_of: [Size?]) {
  require has_sources(network, zone_of, network.sources.size), is_closed(network, zone_of, [])
  claim every node in 0..zone_of.size {
    if rules.is_reachable(network, node) { has_zone(zone_of, node) }
  }

  prove every node in 0..zone_of.size {
    every route: rules.Route {
      if rules.would_lead_to(network, rules.every_edge(network), route.edges, node) {
        has_zone(zone_of, node)
      }
    }
  } by {
    path_stays_in_zones(network, zone_of, route.edges, node)
  }
}

proof fn path_stays_in_zones(network: Network, zone_of: [Size?], path: [Int], node: Int) {
  require has_sources(network, zone_of, network.sources.size), is_closed(network, zone_of, [])
  claim if rules.would_lead_to(network, rules.every_edge(network), path, node) {
    has_zone(zone_of, node)
  }

  if path.last() is some(last) and network.edges.get(last) is some(edge) {
    path_stays_in_zones(network, zone_of, path[..path.size - 1], edge.from)
    path_stays_in_zones(network, zone_of, path[..path.size - 1], edge.to)
  }
}
