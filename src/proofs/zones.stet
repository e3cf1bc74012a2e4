// The terms that the invariants in damage.stet use, and why its search finds the right zones.

part of damage

spec fn has_zone(zone_of: [Size?], node: Int) -> Bool { zone_of.get(node) is some(some(_)) }

spec fn is_in(zone_of: [Size?], node: Int, zone: Int) -> Bool {
  zone_of.get(node) is some(some(found)) and found == zone
}

spec fn unzoned(zone_of: [Size?]) -> Int { zone_of.count(zone => zone is none) }

// No node has lost or changed its zone.
spec fn extends(before: [Size?], after: [Size?]) -> Bool {
  after.size == before.size and every node, zone in before { zone is none or after[node] == zone }
}

// What's true of the nodes that have a zone so far, where `last` is the latest zone.
spec fn is_zoning(network: Network, zone_of: [Size?], last: Int) -> Bool {
  zone_of.size == network.importance.size
    and (every node, found in zone_of {
      if found is some(zone) { zone <= last and rules.is_reachable(network, node) }
    })
    and (every zone in 1..last + 1 {
      any edge in network.edges { enters(zone_of, edge, zone) }
    })
    and (every times: paths.Times {
      if paths.respects_working_edges(network, times.of) { is_even_in_zones(zone_of, times.of) }
    })
    // Each is a source, or the first of its zone, or was found by a working edge of its own.
    and zone_of.count(found => found is not none)
      <= sources_found(network.sources, zone_of)
        + last
        + working_edges_found(network.edges, zone_of)
}

// Nodes in the same zone have the same time, which is 0 in the supplied one.
spec fn is_even_in_zones(zone_of: [Size?], times: [Int?]) -> Bool {
  every a, found in zone_of {
    if found is some(zone) {
      (zone != supplied or times.get(a) is some(some(0))) and every b, other in zone_of {
        if other == found { times.get(a) == times.get(b) }
      }
    }
  }
}

// The edge is a broken one between this zone and an earlier one.
spec fn enters(zone_of: [Size?], edge: Edge, zone: Int) -> Bool {
  edge.repair_time is not none
    and zone_of.get(edge.from) is some(some(from))
    and zone_of.get(edge.to) is some(some(to))
    and from != to
    and max(from, to) == zone
}

spec fn sources_found(sources: [Int], zone_of: [Size?]) -> Int {
  sources.count(source => has_zone(zone_of, source))
}

spec fn working_edges_found(edges: [Edge], zone_of: [Size?]) -> Int {
  edges.count(edge => is_found_working(zone_of, edge))
}

spec fn is_found_working(zone_of: [Size?], edge: Edge) -> Bool {
  edge.repair_time is none and has_zone(zone_of, edge.from) and has_zone(zone_of, edge.to)
}

// The first `count` sources are in the supplied zone.
spec fn has_sources(network: Network, zone_of: [Size?], count: Int) -> Bool {
  count <= network.sources.size
    and every at in 0..count { is_in(zone_of, network.sources[at], supplied) }
}

// A broken edge joins the node to one that has a zone.
spec fn is_on_border(network: Network, zone_of: [Size?], node: Int) -> Bool {
  any edge in network.edges {
    edge.repair_time is not none
      and ((edge.from == node and has_zone(zone_of, edge.to))
        or (edge.to == node and has_zone(zone_of, edge.from)))
  }
}

// A working edge joins the node to one that's in this zone.
spec fn is_attached(network: Network, zone_of: [Size?], node: Int, zone: Int) -> Bool {
  any edge in network.edges {
    edge.repair_time is none
      and ((edge.from == node and is_in(zone_of, edge.to, zone))
        or (edge.to == node and is_in(zone_of, edge.from, zone)))
  }
}

spec fn is_frontier(network: Network, zone_of: [Size?], beyond: [Int]) -> Bool {
  every node in beyond { is_on_border(network, zone_of, node) }
}

// The supplied zone starts at each source, and any other just past those before it.
spec fn can_start(network: Network, zone_of: [Size?], node: Int, zone: Int) -> Bool {
  0 <= node < zone_of.size
    and if zone == supplied {
      is_zoning(network, zone_of, zone) and network.sources.has(node)
    } else {
      zone > 0
        and is_zoning(network, zone_of, zone - 1)
        and zone_of[node] is none
        and is_on_border(network, zone_of, node)
    }
}

// Whatever is across this edge from a node that has a zone has one too, or is waiting for one.
// Across a working edge, it's the same zone.
spec fn is_followed(
  zone_of: [Size?],
  edge: Edge,
  from: Int,
  to: Int,
  zone: Int,
  stack: [Int],
  beyond: [Int],
) -> Bool {
  some(some(found)) = zone_of.get(from) else return true
  if edge.repair_time is not none { return has_zone(zone_of, to) or beyond.has(to) }
  is_in(zone_of, to, found) or (found == zone and not has_zone(zone_of, to) and stack.has(to))
}

spec fn are_followed(
  network: Network,
  zone_of: [Size?],
  zone: Int,
  stack: [Int],
  beyond: [Int],
) -> Bool {
  every edge in network.edges {
    is_followed(zone_of, edge, edge.from, edge.to, zone, stack, beyond)
      and is_followed(zone_of, edge, edge.to, edge.from, zone, stack, beyond)
  }
}

// Each zone is whole, and all that borders on one is queued.
spec fn is_closed(network: Network, zone_of: [Size?], beyond: [Int]) -> Bool {
  are_followed(network, zone_of, supplied, [], beyond)
}

spec fn is_flooding(
  network: Network,
  zone_of: [Size?],
  zone: Int,
  stack: [Int],
  beyond: [Int],
) -> Bool {
  is_zoning(network, zone_of, zone)
    and are_followed(network, zone_of, zone, stack, beyond)
    and every node in stack { is_attached(network, zone_of, node, zone) }
}

// The list has gained what's across those of these edges that work, or else those that don't.
spec fn adds_neighbors(
  network: Network,
  node: Int,
  numbers: [Size],
  works: Bool,
  before: [Int],
  after: [Int],
) -> Bool {
  (every other in before { after.has(other) })
    and (every number in numbers {
      if network.edges.get(number) is some(edge) and (edge.repair_time is none) == works {
        after.has(edge.other_end(node))
      }
    })
    and every other in after {
      before.has(other) or any edge in network.edges {
        (edge.repair_time is none) == works and edge.joins(node, other)
      }
    }
}

// One more node has joined the zone, and its neighbors have been queued.
proof fn flood_goes_on(
  network: Network,
  before: [Size?],
  after: [Size?],
  node: Int,
  zone: Size,
  stacked: [Int],
  stack: [Int],
  queued: [Int],
  beyond: [Int],
) {
  require before.get(node) is some(none), after == before.with_item_at(node, some(zone))
  require (can_start(network, before, node, zone)
      and stacked.is_empty()
      and is_closed(network, before, queued + [node]))
    or is_flooding(network, before, zone, stacked + [node], queued)
  require is_frontier(network, before, queued)
  require adds_neighbors(network, node, network.edges_at[node], true, stacked, stack)
  require adds_neighbors(network, node, network.edges_at[node], false, queued, beyond)
  claim is_flooding(network, after, zone, stack, beyond) and is_frontier(network, after, beyond)

  zoning_goes_on(network, before, after, node, zone)
}

proof fn zoning_goes_on(network: Network, before: [Size?], after: [Size?], node: Int, zone: Size) {
  require before.get(node) is some(none), after == before.with_item_at(node, some(zone))
  require can_start(network, before, node, zone)
    or (is_zoning(network, before, zone) and is_attached(network, before, node, zone))
  claim is_zoning(network, after, zone)

  paths.connection_spreads(network, rules.every_edge(network))
  more_sources_found(network.sources, before, after)
  more_edges_found(network.edges, before, after)
}

proof fn reachable_nodes_have_zones(network: Network, zone_of: [Size?]) {
  require has_sources(network, zone_of, network.sources.size), is_closed(network, zone_of, [])
  claim every node in 0..zone_of.size {
    if rules.is_reachable(network, node) { has_zone(zone_of, node) }
  }

  prove every node in 0..zone_of.size {
    every route: rules.Route {
      if rules.would_lead_to(network, rules.every_edge(network), route.edges, node) {
        has_zone(zone_of, node)
      }
    }
  } by {
    path_stays_in_zones(network, zone_of, route.edges, node)
  }
}

proof fn path_stays_in_zones(network: Network, zone_of: [Size?], path: [Int], node: Int) {
  require has_sources(network, zone_of, network.sources.size), is_closed(network, zone_of, [])
  claim if rules.would_lead_to(network, rules.every_edge(network), path, node) {
    has_zone(zone_of, node)
  }

  if path.last() is some(last) and network.edges.get(last) is some(edge) {
    path_stays_in_zones(network, zone_of, path[..path.size - 1], edge.from)
    path_stays_in_zones(network, zone_of, path[..path.size - 1], edge.to)
  }
}

proof fn more_sources_found(sources: [Int], before: [Size?], after: [Size?]) {
  require extends(before, after)
  claim sources_found(sources, after)
    >= sources_found(sources, before)
      + if any source in sources { has_zone(after, source) and not has_zone(before, source) } {
        1
      } else {
        0
      }

  if sources.size > 0 {
    more_sources_found(sources[..sources.size - 1], before, after)
  }
}

proof fn more_edges_found(edges: [Edge], before: [Size?], after: [Size?]) {
  require extends(before, after)
  claim working_edges_found(edges, after)
    >= working_edges_found(edges, before)
      + if any edge in edges {
        is_found_working(after, edge) and not is_found_working(before, edge)
      } {
        1
      } else {
        0
      }

  if edges.size > 0 { more_edges_found(edges[..edges.size - 1], before, after) }
}

// A forest has so few edges that, beside those inside its zones, there's one at most for each.
proof fn few_broken_edges(network: Network, found: [Size?], zone_count: Int) {
  require is_zoning(network, found, zone_count - 1)
  require every node, zone in found { (zone is not none) == rules.is_reachable(network, node) }
  claim if rules.is_forest(network) {
    network.edges.count(edge => edge.repair_time is not none) < zone_count
  }

  prove if rules.is_forest(network) { found.count(zone => zone is not none) == found.size }

  // So is_zoning's count needs this many of the edges to be working ones.
  prove if rules.is_forest(network) {
    working_edges_found(network.edges, found) > network.edges.size - zone_count
  }
}

proof fn zones_match_nodes(network: Network, found: [Size?], zone_of: [Size], zone_count: Int) {
  require zone_count > 0,
    is_zoning(network, found, zone_count - 1),
    is_closed(network, found, []),
    has_sources(network, found, network.sources.size)
  require zone_of.size == found.size,
    every node, zone in found {
      zone_of[node] == (zone else supplied)
        and (zone is not none) == rules.is_reachable(network, node)
    }

  claim are_zones_of(network, zone_of, zone_count)
}

proof fn zones_are_linked(
  network: Network,
  found: [Size?],
  zone_of: [Size],
  zone_count: Int,
  links: [Link],
) {
  require is_zoning(network, found, zone_count - 1),
    are_links_of(network, zone_of, links, network.edges.size)
  require every node, zone in found { zone_of[node] == (zone else supplied) }
  claim leads_outward(links, zone_count)
}

// The position of a link from this zone to an earlier one.
pub spec fn way_in(links: [Link], zone: Int) -> Int {
  links.find_where(link => link.from != link.to and max(link.from, link.to) == zone) else -1
}

// Each zone has its own way in, so a tree has no other links.
pub proof fn enough_links(links: [Link], zone_count: Int) {
  require zone_count > 0, leads_outward(links, zone_count)
  claim links.size >= zone_count - 1
  claim if links.size == zone_count - 1 {
    every at, link in links { way_in(links, max(link.from, link.to)) == at }
  }

  pigeonhole_in_range(range_list(1, zone_count), zone => way_in(links, zone), 0, links.size)
}
