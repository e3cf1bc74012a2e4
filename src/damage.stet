// The network as the planner sees it. Nodes that working edges join come back together, so they
// form one zone, and only the broken edges between zones are worth repairing.

part proofs/zones

import ./crews { Job, edges_taken }
import ./network { Edge, Network, total_repair_time }
import ./proofs/paths
import ./rules
import ./schedule { CutOff }

// The zone that has nothing to wait for. It has every node that still has its supply, and also
// those of no importance that nothing can reach.
pub const supplied = 0

// A broken edge between two different zones. One that's under way needs no crew, and works once its
// time has passed.
pub data Link { edge: Int, from: Size, to: Size, time: Int, is_under_way: Bool }

pub fn Link.other_end(self, zone: Size) -> Size {
  if @from == zone { @to } else { @from }
}

// Zones are numbered outward from the sources, so each has a link to one with a lower number.
pub type Damage {
  // For each node, its zone.
  pub readonly zone_of: List<Size>,
  // For each zone, the total importance of its nodes.
  pub readonly importance: List<Int>,
  pub readonly links: List<Link>,
  // For each zone, the positions in `links` of those that end there.
  pub readonly links_at: List<List<Size>>,
  // The positions of those that are under way.
  pub readonly under_way: List<Size>,
}
  claim every at in @under_way { at < @links.size }
  claim @importance.size > 0 and leads_outward(@links, @importance.size)
  claim (every total in @importance { total >= 0 }) and @importance.sum() <= Int.max_value()
  claim every link in @links {
    link.from < @importance.size
      and link.to < @importance.size
      and link.from != link.to
      and link.time >= 0
  }
  claim @links.sum(link => link.time) <= Int.max_value()
  claim lists_links_by_zone(@importance.size, @links, @links_at)

// `network` is the work that's left, so a begun job whose edge is broken there is under way.
pub fn Damage.of(network: Network, begun: [Job]) -> Damage fails CutOff {
  proved require every job in begun { 0 <= job.edge < network.edges.size }
  claim if succeeds { result.has_under_way(begun) }
  claim if succeeds {
    result.has_importance_of(network) and result.describes(network)
  }

  claim if rules.is_forest(network) { succeeds and result.is_tree() }

  spec stranded = rules.left_waiting(network, rules.every_edge(network))
  claim succeeds == stranded.is_empty()
  claim if fails CutOff(error) { error.nodes == stranded }
  claim never panics
  claim terminates

  (found, zone_count) = find_zones(network)
  var cut_off = List<Int>()
  for node, zone in found {
    invariant cut_off == range_list(0, node)
      .filter(done => rules.is_left_waiting(network, rules.every_edge(network), done))

    if zone is none and network.importance[node] > 0 { cut_off.push(node) }
  }

  if not cut_off.is_empty() { fail CutOff { nodes: cut_off } }

  zone_of: List<Size> = found.map(zone => zone else supplied)
  var links = List<Link>(), links_at = List.filled(zone_count, List<Size>())
  var under_way = List<Size>()
  is_begun = edges_taken(network, begun)
  for number, edge in network.edges {
    invariant are_links_of(network, zone_of, links, number)
    invariant lists_links_by_zone(zone_count, links, links_at)
    invariant every link in links { link.is_under_way == is_begun[link.edge] }
    invariant every at in under_way { at < links.size }
    invariant links.sum(link => link.time) <= total_repair_time(network.edges[..number])
    invariant links.size <= network.edges[..number].count(done => done.repair_time is not none)

    time = edge.repair_time else continue
    (from, to) = (zone_of[edge.from], zone_of[edge.to])
    link = Link { edge: number, from, to, time, is_under_way: is_begun[number] }
    if link.from == link.to { continue }
    if link.is_under_way { under_way.push(links.size) }
    links_at[link.from].push(links.size)
    links_at[link.to].push(links.size)
    links.push(link)
  }

  proof zones_are_linked(network, found, zone_of, zone_count, links)
  proof zones_match_nodes(network, found, zone_of, zone_count)
  proof enough_links(links, zone_count)
  proof few_broken_edges(network, found, zone_count)
  importance = importance_by_zone(network.importance, zone_of, zone_count)
  Damage { zone_of, importance, links, links_at, under_way }
}

pub fn Damage.zone_count(self) -> Size { @importance.size }

// Whether there's only one way to reach each zone.
pub fn Damage.is_tree(self) -> Bool { @links.size == @zone_count() - 1 }

// The positions of the links that are worth repairing: the quickest between each two zones. One
// that's under way waits for no crew, so it's only compared with others that are.
pub fn Damage.quickest_links(self) -> List<Size> {
  claim every at in result { at < @links.size }
  claim never panics

  var quickest = Map<(Size, Size, Bool), Size>()
  for at, link in @links {
    ends = (min(link.from, link.to), max(link.from, link.to), link.is_under_way)
    if quickest.get(ends) is some(best) and @links[best].time <= link.time { continue }
    quickest[ends] = at
  }

  quickest.values()
}

// Returns the zone of each node that repairs could reach, and the number of zones.
fn find_zones(network: Network) -> (List<Size?>, Size) {
  claim result.1 > 0 and is_zoning(network, result.0, result.1 - 1)
  claim has_sources(network, result.0, network.sources.size) and is_closed(network, result.0, [])
  claim every node, zone in result.0 { (zone is not none) == rules.is_reachable(network, node) }
  claim never panics
  claim terminates

  var zone_of = List<Size?>.filled(network.node_count(), none), beyond = Deque<Int>()
  for at, source in network.sources {
    invariant is_zoning(network, zone_of, supplied) and has_sources(network, zone_of, at)
    invariant is_frontier(network, zone_of, beyond.items())
      and is_closed(network, zone_of, beyond.items())

    flood(network, source, supplied, edit zone_of, edit beyond)
  }

  var zone_count: Size = 1
  while beyond.pop_front() is some(node) {
    decreases (unzoned(zone_of), beyond.size)
    invariant zone_count + unzoned(zone_of) <= zone_of.size + 1
    invariant zone_count > 0
      and is_zoning(network, zone_of, zone_count - 1)
      and has_sources(network, zone_of, network.sources.size)
    invariant is_frontier(network, zone_of, beyond.items())
      and is_closed(network, zone_of, beyond.items())

    if zone_of[node] is none {
      flood(network, node, zone_count, edit zone_of, edit beyond)
      zone_count += 1
    }
  }

  proof reachable_nodes_have_zones(network, zone_of)
  (zone_of, zone_count)
}

// Puts all that working edges join to `start` in a zone, and queues what's across its broken edges.
fn flood(network: Network, start: Int, zone: Size, edit zone_of: [Size?], edit beyond: Deque<Int>) {
  proved require can_start(network, zone_of, start, zone)
  proved require is_frontier(network, zone_of, beyond.items()),
    is_closed(network, zone_of, beyond.items() + [start])
  claim is_zoning(network, zone_of, zone)
    and extends(old zone_of, zone_of)
    and zone_of[start] == zone
  claim is_frontier(network, zone_of, beyond.items())
    and is_closed(network, zone_of, beyond.items())
  claim unzoned(zone_of) <= unzoned(old zone_of) - if (old zone_of)[start] is none { 1 } else { 0 }
  claim never panics
  claim terminates

  var stack: List<Int> = [start]
  while stack.pop() is some(node) {
    decreases (unzoned(zone_of), stack.size)
    invariant unzoned(zone_of)
      <= unzoned(old zone_of) - if (old zone_of)[start] != zone_of[start] { 1 } else { 0 }
    invariant extends(old zone_of, zone_of) and is_frontier(network, zone_of, beyond.items())
    invariant (stack == [start]
        and zone_of == old zone_of
        and beyond.items() == (old beyond).items())
      or (zone_of[start] == zone and is_flooding(network, zone_of, zone, stack, beyond.items()))

    if zone_of[node] is not none { continue }
    spec (before, stacked, queued) = (zone_of[..], stack, beyond.items())
    zone_of[node] = zone
    queue_neighbors(network, node, edit stack, edit beyond)
    proof flood_goes_on(
      network,
      before,
      zone_of,
      node,
      zone,
      stacked,
      stack,
      queued,
      beyond.items(),
    )
  }
}

fn queue_neighbors(network: Network, node: Int, edit stack: List<Int>, edit beyond: Deque<Int>) {
  proved require 0 <= node < network.importance.size
  claim adds_neighbors(network, node, network.edges_at[node], true, old stack, stack)
  claim adds_neighbors(
    network,
    node,
    network.edges_at[node],
    false,
    (old beyond).items(),
    beyond.items(),
  )

  for number in network.edges_at[node] {
    edge = network.edges[number]
    neighbor = edge.other_end(node)
    if edge.repair_time is none { stack.push(neighbor) } else { beyond.push_back(neighbor) }
  }
}

pub fn importance_by_zone(importance: [Int], zone_of: [Size], zone_count: Size) -> List<Int> {
  proved require zone_of.size == importance.size, every zone in zone_of { zone < zone_count }
  proved require importance.sum() <= Int.max_value(), every weight in importance { weight >= 0 }
  claim result.size == zone_count
    and result.sum() == importance.sum()
    and every total in result { total >= 0 }
  claim never panics
  claim every zone, total in result {
    total == importance_in(importance, zone_of, zone, importance.size)
  }

  var totals = List.filled(zone_count, 0)
  for node, weight in importance {
    invariant totals.size == zone_count
      and totals.sum() == importance[..node].sum()
      and every total in totals { total >= 0 }

    totals[zone_of[node]] += weight
  }

  totals
}

// The zones are the network's parts that working edges join, and the links are the edges between.
pub spec fn Damage.describes(self, network: Network) -> Bool {
  are_links_of(network, @zone_of, @links, network.edges.size)
    and are_zones_of(network, @zone_of, @importance.size)
}

pub spec fn Damage.has_under_way(self, begun: [Job]) -> Bool {
  every link in @links { link.is_under_way == begun.any(job => job.edge == link.edge) }
}

pub spec fn are_zones_of(network: Network, zone_of: [Size], zone_count: Int) -> Bool {
  zone_of.size == network.importance.size
    and (every zone in zone_of { zone < zone_count })
    and (every source in network.sources { zone_of[source] == supplied })
    and (every edge in network.edges {
      edge.repair_time is not none or zone_of[edge.from] == zone_of[edge.to]
    })
    // The supplied zone also has the nodes that nothing reaches, and they're the only exception.
    and (every edge in network.edges {
      rules.is_reachable(network, edge.from) == rules.is_reachable(network, edge.to)
    })
    and (every node, zone in zone_of { zone == supplied or rules.is_reachable(network, node) })
    and every a, zone in zone_of {
      if rules.is_reachable(network, a) {
        (zone != supplied or paths.never_waits(network, a)) and every b, other in zone_of {
          if other == zone and rules.is_reachable(network, b) {
            paths.come_back_together(network, a, b)
          }
        }
      }
    }
}

// Each link is listed at both of its ends, and nowhere else.
spec fn lists_links_by_zone(zone_count: Int, links: [Link], links_at: [List<Size>]) -> Bool {
  links_at.size == zone_count and every zone, listed in links_at {
    (every at in listed { at < links.size and links[at].ends_at(zone) })
      and every at, link in links {
        if link.ends_at(zone) { listed.has(at) }
      }
  }
}

pub spec fn Link.ends_at(self, zone: Int) -> Bool { @from == zone or @to == zone }

pub spec fn Damage.has_importance_of(self, network: Network) -> Bool {
  every zone, total in @importance {
    total == importance_in(network.importance, @zone_of, zone, network.importance.size)
  }
}

// The importance of those of the first `nodes` nodes that are in the zone.
pub spec fn importance_in(importance: [Int], zone_of: [Size], zone: Int, nodes: Int) -> Int {
  if not (0 < nodes <= importance.size and nodes <= zone_of.size) { return 0 }
  importance_in(importance, zone_of, zone, nodes - 1)
    + if zone_of[nodes - 1] == zone { importance[nodes - 1] } else { 0 }
}

// The links are those of the first `count` edges that are between different zones, in order.
pub spec fn are_links_of(network: Network, zone_of: [Size], links: [Link], count: Int) -> Bool {
  zone_of.size == network.importance.size
    and count <= network.edges.size
    and links.all_distinct(link => link.edge)
    and (every link in links {
      0 <= link.edge < count
        and network.edges[link.edge].repair_time == link.time
        and zone_of[network.edges[link.edge].from] == link.from
        and zone_of[network.edges[link.edge].to] == link.to
        and link.from != link.to
    })
    and every number in 0..count {
      network.edges[number].repair_time is none
        or zone_of[network.edges[number].from] == zone_of[network.edges[number].to]
        or any link in links { link.edge == number }
    }
}

// Each zone but the supplied one has a link to one with a lower number.
pub spec fn leads_outward(links: [Link], zone_count: Int) -> Bool {
  every zone in 1..zone_count {
    any link in links { link.from != link.to and max(link.from, link.to) == zone }
  }
}
