// Why best_schedule meets the merges' bound: its schedule brings each node back by the time that
// the merges gave its zone.

part of optimal

// The schedule is one crew's, for these zones' links in this order.
spec fn does_in_order(
  network: Network,
  damage: Damage,
  tree: Tree,
  zones: [Size],
  schedule: Schedule,
) -> Bool {
  rules.is_sound(network, 1, schedule)
    and rules.has_no_pause(schedule.jobs)
    and schedule.jobs.size == zones.size
    and every at, job in schedule.jobs { job.edge == tree.edge_into(damage, zones[at]) }
}

proof fn rest_does_in_order(
  network: Network,
  outset: Outset,
  left: Network,
  damage: Damage,
  tree: Tree,
  zones: [Size],
  schedule: Schedule,
) {
  require outset.suits(network), outset.is_alone(), outset.leaves(network, left)
  require rules.is_sound(network, outset.free_at.size, schedule),
    rules.restores_all_in_reach(network, schedule)
  require outset.is_kept_in_order_by(schedule.jobs), outset.goes_straight_on(schedule.jobs)
  require schedule.jobs.map(job => job.edge)
    == outset.begun_edges() + zones.map(zone => tree.edge_into(damage, zone))
  claim goes_on_with_one_crew(network, outset, schedule)
  claim does_in_order(left, damage, tree, zones, rest_of(network, outset, schedule))
  claim rules.restores_all_in_reach(left, rest_of(network, outset, schedule))

  rest_is_sound(network, outset, left, schedule)
  paths.same_reach(network, left)
}

proof fn schedule_keeps_time(
  network: Network,
  damage: Damage,
  tree: Tree,
  zones: [Size],
  schedule: Schedule,
  back_at: [Int],
) {
  require tree.spans(damage), damage.describes(network), damage.has_importance_of(network)
  require does_in_order(network, damage, tree, zones, schedule),
    rules.restores_all_in_reach(network, schedule)
  require is_back_to_back(tree.parent, tree.time, zones, back_at)
  claim schedule.total_delay <= weighted_delay(damage.importance, back_at, damage.importance.size)

  (jobs, times) = (schedule.jobs, paths.Times { of: schedule.restored_at })
  jobs_keep_time(network, damage, tree, zones, schedule, back_at, zones.size)
  paths.restoration_is_settled(network, schedule)
  prove every zone in 1..back_at.size {
    network.edges.get(tree.edge_into(damage, zone)) is some(edge)
      and rules.counts_as_restored(times.of, edge.from, back_at[zone])
        == rules.counts_as_restored(times.of, edge.to, back_at[zone])
  }

  prove every node, restored in schedule.restored_at {
    if restored is some(time) { time <= back_at[damage.zone_of[node]] }
  } by {
    if restored is not none {
      back_by_deadline(network, damage, tree, times, back_at, node)
    }
  }

  delay_by_zone(network.importance, damage.zone_of, damage.importance, back_at, back_at.size)
  no_node_is_later(
    network.importance, damage.zone_of, back_at, schedule.restored_at, network.importance.size,
  )
}

proof fn jobs_keep_time(
  network: Network,
  damage: Damage,
  tree: Tree,
  zones: [Size],
  schedule: Schedule,
  back_at: [Int],
  count: Int,
) {
  require tree.spans(damage),
    damage.describes(network),
    does_in_order(network, damage, tree, zones, schedule)
  require is_back_to_back(tree.parent, tree.time, zones, back_at), count <= zones.size
  claim every at in 0..count { schedule.jobs[at].finish == back_at[zones[at]] }

  if count > 0 {
    jobs_keep_time(network, damage, tree, zones, schedule, back_at, count - 1)
  }
}

proof fn no_node_is_later(
  weights: [Int],
  zone_of: [Size],
  back_at: [Int],
  restored_at: [Int?],
  nodes: Int,
) {
  require zone_of.size == weights.size, restored_at.size == weights.size, 0 <= nodes <= weights.size
  require every node, weight in weights {
    weight >= 0
      and zone_of[node] < back_at.size
      and (restored_at[node] else 0) <= back_at[zone_of[node]]
  }

  claim range_list(0, nodes).sum(node => rules.delay_of(weights, restored_at, node))
    <= node_delay(weights, zone_of, back_at, back_at.size, nodes)

  if nodes > 0 {
    no_node_is_later(weights, zone_of, back_at, restored_at, nodes - 1)
  }
}
