// The network as the planner sees it. Nodes that working edges join come back together, so they
// form one zone, and only the broken edges between zones are worth repairing.

import ./network { Network }
import ./schedule { CutOff }

// The zone that has nothing to wait for. It has every node that still has its supply, and also
// those of no importance that nothing can reach.
pub const supplied = 0

// A broken edge between two different zones.
pub data Link { edge: Int, from: Size, to: Size, time: Int }

pub fn Link.other_end(self, zone: Size) -> Size {
  if @from == zone { @to } else { @from }
}

// Zones are numbered outward from the sources, so each has a link to one with a lower number.
pub type Damage {
  // For each node, its zone.
  pub readonly zone_of: List<Size>,
  // For each zone, the total importance of its nodes.
  pub readonly importance: List<Int>,
  pub readonly links: List<Link>,
  // For each zone, the positions in `links` of those that end there.
  pub readonly links_at: List<List<Size>>,
}

pub fn Damage.of(network: Network) -> Damage fails CutOff {
  claim if succeeds { result.has_importance_of(network) }

  (found, zone_count) = find_zones(network)
  var cut_off = List<Int>()
  for node, zone in found {
    if zone is none and network.importance[node] > 0 { cut_off.push(node) }
  }

  if not cut_off.is_empty() { fail CutOff { nodes: cut_off } }

  zone_of: List<Size> = found.map(zone => zone else supplied)
  var links = List<Link>(), links_at = List.filled(zone_count, List<Size>())
  for number, edge in network.edges {
    time = edge.repair_time else continue
    link = Link { edge: number, from: zone_of[edge.from], to: zone_of[edge.to], time }
    if link.from == link.to { continue }
    links_at[link.from].push(links.size)
    links_at[link.to].push(links.size)
    links.push(link)
  }

  importance = importance_by_zone(network.importance, zone_of, zone_count)
  Damage { zone_of, importance, links, links_at }
}

pub fn Damage.zone_count(self) -> Size { @importance.size }

// Whether there's only one way to reach each zone.
pub fn Damage.is_tree(self) -> Bool { @links.size == @zone_count() - 1 }

// Returns the zone of each node that repairs could reach, and the number of zones.
fn find_zones(network: Network) -> (List<Size?>, Size) {
  var zone_of = List<Size?>.filled(network.node_count(), none), beyond = Deque<Int>()
  for source in network.sources { flood(network, source, supplied, edit zone_of, edit beyond) }

  var zone_count: Size = 1
  while beyond.pop_front() is some(node) {
    if zone_of[node] is none {
      flood(network, node, zone_count, edit zone_of, edit beyond)
      zone_count += 1
    }
  }

  (zone_of, zone_count)
}

// Puts all that working edges join to `start` in a zone, and queues what's across its broken edges.
fn flood(network: Network, start: Int, zone: Size, edit zone_of: [Size?], edit beyond: Deque<Int>) {
  var stack: List<Int> = [start]
  while stack.pop() is some(node) {
    if zone_of[node] is not none { continue }
    zone_of[node] = zone
    for number in network.edges_at[node] {
      edge = network.edges[number]
      neighbor = edge.other_end(node)
      if edge.repair_time is none { stack.push(neighbor) } else { beyond.push_back(neighbor) }
    }
  }
}

fn importance_by_zone(importance: [Int], zone_of: [Size], zone_count: Size) -> List<Int> {
  claim every zone, total in result {
    total == importance_in(importance, zone_of, zone, importance.size)
  }

  var totals = List.filled(zone_count, 0)
  for node, weight in importance { totals[zone_of[node]] += weight }

  totals
}

pub spec fn Damage.has_importance_of(self, network: Network) -> Bool {
  every zone, total in @importance {
    total == importance_in(network.importance, @zone_of, zone, network.importance.size)
  }
}

// The importance of those of the first `nodes` nodes that are in the zone.
pub spec fn importance_in(importance: [Int], zone_of: [Size], zone: Int, nodes: Int) -> Int {
  if not (0 < nodes <= importance.size and nodes <= zone_of.size) { return 0 }
  importance_in(importance, zone_of, zone, nodes - 1)
    + if zone_of[nodes - 1] == zone { importance[nodes - 1] } else { 0 }
}
