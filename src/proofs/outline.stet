// Why a tree has every way between its zones, when the damage has no spare link. That's what
// carries the merges' bound over to the network.

part of optimal

// A tree of zones in the network's own terms. All but `zone_of` have an entry for each zone.
spec data Outline { zone_of: List<Size>, parent: List<Size>, edge: List<Int>, time: List<Int> }

spec fn outline_of(damage: Damage, tree: Tree) -> Outline {
  edge = range_list(0, damage.importance.size).map(zone => tree.edge_into(damage, zone))
  Outline { zone_of: damage.zone_of, parent: tree.parent, edge, time: tree.time }
}

// Whether supply can only get into each zone by its one broken edge, from the zone that it hangs
// from.
spec fn Outline.is_only_way_through(self, network: Network) -> Bool {
  count = @edge.size
  count > 0
    and @parent.size == count
    and @time.size == count
    and @time[supplied] == 0
    and @zone_of.size == network.importance.size
    and @zone_of.all(zone => zone < count)
    and network.sources.all(source => @zone_of[source] == supplied)
    and (every zone in 1..count { @parent[zone] < zone and @hangs_by_its_edge(network, zone) })
    and every number, edge in network.edges {
      @zone_of[edge.from] == @zone_of[edge.to]
        or @edge[max(@zone_of[edge.from], @zone_of[edge.to])] == number
    }
}

spec fn Outline.hangs_by_its_edge(self, network: Network, zone: Int) -> Bool {
  edge = network.edges.get(@edge[zone]) else return false
  (from, to) = (@zone_of[edge.from], @zone_of[edge.to])
  edge.repair_time == @time[zone] and max(from, to) == zone and min(from, to) == @parent[zone]
}

proof fn tree_is_only_way(network: Network, damage: Damage, tree: Tree) {
  require damage.is_tree(), damage.describes(network), tree.spans(damage)
  claim outline_of(damage, tree).is_only_way_through(network)

  count = damage.importance.size
  enough_links(damage.links, count)
  prove every zone in 1..count {
    tree.parent[zone] < zone and tree.link[zone] == way_in(damage.links, zone)
  } by {
    hangs_by_way_in(damage, tree, zone)
  }
}

// A zone that hung from a later one would take that one's only way in.
proof fn hangs_by_way_in(damage: Damage, tree: Tree, zone: Int) {
  require tree.spans(damage), 0 < zone < damage.importance.size
  require every at, link in damage.links { way_in(damage.links, max(link.from, link.to)) == at }
  claim tree.parent[zone] < zone and tree.link[zone] == way_in(damage.links, zone)
  decreases damage.importance.size - zone

  if tree.parent[zone] > zone { hangs_by_way_in(damage, tree, tree.parent[zone]) }
}
