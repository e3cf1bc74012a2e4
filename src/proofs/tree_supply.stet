// Why repairing a tree's links brings back every node that can be reached.

part of tree

// By each zone's deadline, its link carries the supply, and its parent's deadline has passed.
pub spec fn Tree.meets(
  self,
  network: Network,
  damage: Damage,
  times: [Int?],
  deadline: [Int],
) -> Bool {
  paths.respects_working_edges(network, times)
    and deadline.size == @parent.size
    and deadline.get(supplied) == 0
    and every zone in 1..deadline.size {
      network.edges.get(@edge_into(damage, zone)) is some(edge)
        and @parent[zone] < deadline.size
        and deadline[@parent[zone]] <= deadline[zone]
        and rules.counts_as_restored(times, edge.from, deadline[zone])
          == rules.counts_as_restored(times, edge.to, deadline[zone])
    }
}

pub proof fn back_by_deadline(
  network: Network,
  damage: Damage,
  tree: Tree,
  times: paths.Times,
  deadline: [Int],
  node: Int,
) {
  require tree.spans(damage),
    damage.describes(network),
    tree.meets(network, damage, times.of, deadline)
  require 0 <= node < network.importance.size, rules.is_reachable(network, node)
  claim rules.counts_as_restored(times.of, node, deadline[damage.zone_of[node]])
  decreases tree.depths.of[damage.zone_of[node]]

  zone = damage.zone_of[node]
  if zone != supplied {
    edge = network.edges[tree.edge_into(damage, zone)]
    (inside, outside) = if damage.zone_of[edge.from] == zone {
      (edge.from, edge.to)
    } else {
      (edge.to, edge.from)
    }

    back_by_deadline(network, damage, tree, times, deadline, outside)

    // The link brings the supply in, and working edges take it on to the node.
    prove paths.come_back_together(network, node, inside)
  }
}

proof fn tree_connects_all(
  network: Network,
  damage: Damage,
  tree: Tree,
  zones: [Size],
  order: [Int],
) {
  require tree.spans(damage), damage.describes(network), has_each_zone(zones, tree.parent.size)
  require order.size == zones.size,
    every at, edge in order { edge == tree.edge_into(damage, zones[at]) }
  claim rules.is_valid_order(network, order)
  claim every node in 0..network.importance.size {
    rules.is_connected(network, order, node) == rules.is_reachable(network, node)
  }

  claim rules.left_waiting(network, order) == rules.left_waiting(network, rules.every_edge(network))

  nodes = range_list(0, network.importance.size)
  times = paths.Times {
    of: nodes.map(node => if rules.is_connected(network, order, node) { some(0) } else { none }),
  }

  deadline = tree.parent.map(_ => 0)
  paths.connection_spreads(network, order)
  prove every zone in 1..tree.parent.size {
    tree.is_hung(damage, zone) and order.has(tree.edge_into(damage, zone))
  }

  prove tree.meets(network, damage, times.of, deadline)
  prove every node in 0..network.importance.size {
    rules.is_connected(network, order, node) == rules.is_reachable(network, node)
  } by {
    paths.connected_is_reachable(network, order, node)
    if rules.is_reachable(network, node) {
      back_by_deadline(network, damage, tree, times, deadline, node)
    }
  }

  filter_same(
    nodes,
    node => rules.is_left_waiting(network, order, node),
    node => rules.is_left_waiting(network, rules.every_edge(network), node),
  )
}

proof fn new_jobs_are_unbegun(damage: Damage, tree: Tree, outset: Outset, zones: [Size]) {
  require tree.spans(damage), damage.has_under_way(outset.begun)
  require every zone in zones { 0 < zone < tree.parent.size }
  claim zones
      .map(zone => tree.link.get(zone) else 0)
      .filter(at => damage.links.get(at) is some(link) and not link.is_under_way)
      .map(at => if damage.links.get(at) is some(link) { link.edge } else { -1 })
    == zones
      .map(zone => tree.edge_into(damage, zone))
      .filter(edge => not outset.begun_edges().has(edge))

  if zones.size > 0 {
    new_jobs_are_unbegun(damage, tree, outset, zones[..zones.size - 1])
  }
}

// If these edges connect all that's in reach in what's left, so do the begun jobs and the rest of
// them.
proof fn rest_connects_all(
  network: Network,
  outset: Outset,
  left: Network,
  edges: [Int],
  order: [Int],
) {
  require outset.suits(network), outset.leaves(network, left), rules.is_valid_order(left, edges)
  require order == edges.filter(edge => not outset.begun_edges().has(edge))
  require every node in 0..left.importance.size {
    rules.is_connected(left, edges, node) == rules.is_reachable(left, node)
  }

  spec whole = outset.begun_edges() + order
  claim rules.is_valid_order(network, whole)
  claim every node in 0..network.importance.size {
    rules.is_connected(network, whole, node) == rules.is_reachable(network, node)
  }

  claim rules.left_waiting(network, whole) == rules.left_waiting(left, rules.every_edge(left))
  claim if outset.is_alone() { order == edges }

  paths.same_reach(network, left)
  paths.same_connections(network, whole, left, whole)
  prove every node in 0..network.importance.size {
    rules.is_connected(network, whole, node) == rules.is_reachable(left, node)
  } by {
    paths.connected_is_reachable(left, whole, node)
    paths.more_repairs_keep_connection(left, edges, whole, node)
  }

  filter_same(
    range_list(0, network.importance.size),
    node => rules.is_left_waiting(network, whole, node),
    node => rules.is_left_waiting(left, rules.every_edge(left), node),
  )
}
