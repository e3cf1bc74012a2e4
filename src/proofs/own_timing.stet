// Why best_schedule meets the merges' bound: a tree's outline has every way between its zones, and
// its schedule brings each node back by the time that the merges gave its zone.

part of optimal

spec fn Outline.outlines(self, damage: Damage, tree: Tree) -> Bool {
  @zone_of == damage.zone_of
    and @parent == tree.parent
    and @time == tree.time
    and @edge.size == damage.importance.size
    and every zone in 1..@edge.size {
      @edge[zone] is some(edge) and edge == tree.edge_into(damage, zone)
    }
}

proof fn tree_is_only_way(network: Network, damage: Damage, tree: Tree, outline: Outline) {
  require damage.is_tree(),
    damage.describes(network),
    tree.spans(damage),
    outline.outlines(damage, tree)
  claim outline.is_only_way_through(network)

  count = damage.importance.size
  enough_links(damage.links, count)
  prove every zone in 1..count {
    tree.parent[zone] < zone and tree.link[zone] == way_in(damage.links, zone)
  } by {
    hangs_by_way_in(damage, tree, zone)
  }
}

// A zone that hung from a later one would take that one's only way in.
proof fn hangs_by_way_in(damage: Damage, tree: Tree, zone: Int) {
  require tree.spans(damage), 0 < zone < damage.importance.size
  require every at, link in damage.links { way_in(damage.links, max(link.from, link.to)) == at }
  claim tree.parent[zone] < zone and tree.link[zone] == way_in(damage.links, zone)
  decreases damage.importance.size - zone

  if tree.parent[zone] > zone { hangs_by_way_in(damage, tree, tree.parent[zone]) }
}

// The schedule is one crew's, for these zones' links in this order.
spec fn does_in_order(
  network: Network,
  damage: Damage,
  tree: Tree,
  zones: [Size],
  schedule: Schedule,
) -> Bool {
  rules.is_sound(network, 1, schedule)
    and rules.has_no_pause(schedule.jobs)
    and schedule.jobs.size == zones.size
    and every at, job in schedule.jobs { job.edge == tree.edge_into(damage, zones[at]) }
}

proof fn rest_does_in_order(
  network: Network,
  outset: Outset,
  left: Network,
  damage: Damage,
  tree: Tree,
  zones: [Size],
  schedule: Schedule,
) {
  require outset.suits(network), outset.is_alone(), outset.leaves(network, left)
  require rules.is_sound(network, outset.free_at.size, schedule),
    rules.restores_all_in_reach(network, schedule)
  require outset.is_kept_in_order_by(schedule.jobs), outset.goes_straight_on(schedule.jobs)
  require schedule.jobs.map(job => job.edge)
    == outset.begun_edges() + zones.map(zone => tree.edge_into(damage, zone))
  claim goes_on_with_one_crew(network, outset, schedule)
  claim does_in_order(left, damage, tree, zones, rest_of(network, outset, schedule))
  claim rules.restores_all_in_reach(left, rest_of(network, outset, schedule))

  rest_is_sound(network, outset, left, schedule)
  paths.same_reach(network, left)
}

proof fn schedule_keeps_time(
  network: Network,
  damage: Damage,
  tree: Tree,
  zones: [Size],
  schedule: Schedule,
  back_at: [Int],
) {
  require tree.spans(damage), damage.describes(network), damage.has_importance_of(network)
  require does_in_order(network, damage, tree, zones, schedule),
    rules.restores_all_in_reach(network, schedule)
  require is_back_to_back(tree.parent, tree.time, zones, back_at)
  claim schedule.total_delay <= weighted_delay(damage.importance, back_at, damage.importance.size)

  (jobs, times) = (schedule.jobs, paths.Times { of: schedule.restored_at })
  jobs_keep_time(network, damage, tree, zones, schedule, back_at, zones.size)
  paths.restoration_is_settled(network, schedule)
  prove every zone in 1..back_at.size {
    network.edges.get(tree.edge_into(damage, zone)) is some(edge)
      and rules.counts_as_restored(times.of, edge.from, back_at[zone])
        == rules.counts_as_restored(times.of, edge.to, back_at[zone])
  }

  prove every node, restored in schedule.restored_at {
    if restored is some(time) { time <= back_at[damage.zone_of[node]] }
  } by {
    if restored is not none {
      back_by_deadline(network, damage, tree, times, back_at, node)
    }
  }

  delay_by_zone(network.importance, damage.zone_of, damage.importance, back_at, back_at.size)
  no_node_is_later(
    network.importance, damage.zone_of, back_at, schedule.restored_at, network.importance.size,
  )
}

proof fn jobs_keep_time(
  network: Network,
  damage: Damage,
  tree: Tree,
  zones: [Size],
  schedule: Schedule,
  back_at: [Int],
  count: Int,
) {
  require tree.spans(damage),
    damage.describes(network),
    does_in_order(network, damage, tree, zones, schedule)
  require is_back_to_back(tree.parent, tree.time, zones, back_at), count <= zones.size
  claim every at in 0..count { schedule.jobs[at].finish == back_at[zones[at]] }

  if count > 0 {
    jobs_keep_time(network, damage, tree, zones, schedule, back_at, count - 1)
  }
}

proof fn no_node_is_later(
  weights: [Int],
  zone_of: [Size],
  back_at: [Int],
  restored_at: [Int?],
  nodes: Int,
) {
  require zone_of.size == weights.size, restored_at.size == weights.size, 0 <= nodes <= weights.size
  require every node, weight in weights {
    weight >= 0
      and zone_of[node] < back_at.size
      and (restored_at[node] else 0) <= back_at[zone_of[node]]
  }

  claim range_list(0, nodes).sum(node => rules.delay_of(weights, restored_at, node))
    <= node_delay(weights, zone_of, back_at, back_at.size, nodes)

  if nodes > 0 {
    no_node_is_later(weights, zone_of, back_at, restored_at, nodes - 1)
  }
}
