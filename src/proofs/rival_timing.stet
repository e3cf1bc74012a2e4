// Why the merges' bound holds of every real schedule for one crew. A schedule gives each zone a
// time, which is when the last edge on its way is repaired. Those times are within one crew's
// reach, and no node is restored before its zone's.

part of optimal

// One crew could do the jobs, and no node counts as restored before it has its supply.
spec fn is_never_early(network: Network, schedule: Schedule) -> Bool {
  rules.is_workable(network, schedule.jobs, 1)
    and schedule.restored_at.size == network.importance.size
    and every node, restored in schedule.restored_at {
      if restored is some(time) { rules.has_supply(network, schedule.jobs, node, time) }
    }
}

// `weights` has the importance that's counted for each node, and `importance` that for each zone.
proof fn no_rival_is_better(
  network: Network,
  outline: Outline,
  weights: [Int],
  importance: [Int],
  delay: Int,
  rival: Schedule,
) {
  require outline.is_only_way_through(network), is_never_early(network, rival)
  require weights.size == network.importance.size,
    every node, weight in weights {
      weight == 0 or (weight > 0 and rival.restored_at[node] is not none)
    }

  require importance.size == outline.edge.size
  require every zone, total in importance {
    total == importance_in(weights, outline.zone_of, zone, weights.size)
  }

  require is_lower_bound(importance, outline.parent, outline.time, delay)
  claim delay
    <= range_list(0, weights.size).sum(node => rules.delay_of(weights, rival.restored_at, node))

  count = importance.size
  finish = range_list(0, count).map(zone => finish_of(outline, rival.jobs, zone))
  timing = Timing {
    back_at: range_list(0, count).map(zone => last_on_way(outline.parent, finish, zone)),
  }

  timing_is_within_reach(network, outline, rival.jobs, finish, timing.back_at)

  no_node_is_sooner(network, outline, rival, finish, timing.back_at)
  delay_by_zone(weights, outline.zone_of, importance, timing.back_at, count)
  delay_by_node(weights, outline.zone_of, timing.back_at, rival.restored_at, weights.size)
}

// When the zone's edge is repaired. One that never is counts as done when all the work could have
// been.
spec fn finish_of(outline: Outline, jobs: [Job], zone: Int) -> Int {
  if zone == supplied { return 0 }
  if outline.edge.get(zone) is some(edge) and jobs.find_where(job => job.edge == edge) is some(at) {
    return jobs[at].finish
  }

  all_work(outline.time, outline.time.size)
}

spec fn all_work(time: [Int], count: Int) -> Int {
  claim result >= 0

  if 0 < count <= time.size { all_work(time, count - 1) + max(time[count - 1], 0) } else { 0 }
}

spec fn last_on_way(parent: [Size], finish: [Int], zone: Int) -> Int {
  decreases max(zone, 0)

  if not (0 < zone < parent.size and zone < finish.size and parent[zone] < zone) { return 0 }
  max(finish[zone], last_on_way(parent, finish, parent[zone]))
}

spec fn are_finishes(outline: Outline, jobs: [Job], finish: [Int]) -> Bool {
  finish.size == outline.edge.size
    and every zone in 0..finish.size { finish[zone] == finish_of(outline, jobs, zone) }
}

spec fn follows_tree(parent: [Size], finish: [Int], back_at: [Int]) -> Bool {
  finish.size == parent.size
    and back_at.size == parent.size
    and back_at.size > 0
    and back_at[0] == 0
    and every zone in 1..parent.size {
      back_at[zone] >= 0
        and parent[zone] < zone
        and back_at[zone] == max(finish[zone], back_at[parent[zone]])
    }
}

proof fn timing_is_within_reach(
  network: Network,
  outline: Outline,
  jobs: [Job],
  finish: [Int],
  back_at: [Int],
) {
  require outline.is_only_way_through(network), rules.is_workable(network, jobs, 1)
  require are_finishes(outline, jobs, finish), follows_tree(outline.parent, finish, back_at)
  claim is_within_reach(outline.parent, outline.time, back_at)

  prove every moment in back_at {
    work_done(outline.time, back_at, moment, back_at.size) <= moment
  } by {
    if moment < all_work(outline.time, back_at.size) {
      // This is where it matters that there's only one crew.
      repairs_take_turns(network, outline, jobs, finish, moment)
      capacity.work_fits(outline.time, finish, back_at, moment)
    }
  }
}

// Each zone that's finished by then had a job of its own, and the one crew did those one at a time.
proof fn repairs_take_turns(
  network: Network,
  outline: Outline,
  jobs: [Job],
  finish: [Int],
  moment: Int,
) {
  require outline.is_only_way_through(network), rules.is_workable(network, jobs, 1)
  require are_finishes(outline, jobs, finish), moment < all_work(outline.time, outline.time.size)
  claim capacity.take_turns(outline.time, finish, moment)
}

proof fn no_node_is_sooner(
  network: Network,
  outline: Outline,
  rival: Schedule,
  finish: [Int],
  back_at: [Int],
) {
  require outline.is_only_way_through(network), is_never_early(network, rival)
  require are_finishes(outline, rival.jobs, finish), follows_tree(outline.parent, finish, back_at)
  claim every node, restored in rival.restored_at {
    if restored is some(time) { back_at[outline.zone_of[node]] <= time }
  }

  times = outline.zone_of.map(zone => back_at.get(zone))

  prove every node, restored in rival.restored_at {
    if restored is some(time) { rules.counts_as_restored(times, node, time) }
  } by {
    if restored is some(time) { paths.never_sooner(network, rival.jobs, times, node, time) }
  }
}

// The delay of the first `nodes` nodes, if each is back with its zone, and only the first `zones`
// zones count.
spec fn node_delay(weights: [Int], zone_of: [Size], back_at: [Int], zones: Int, nodes: Int) -> Int {
  if not (0 < nodes <= weights.size and nodes <= zone_of.size) { return 0 }
  zone = zone_of[nodes - 1]
  node_delay(weights, zone_of, back_at, zones, nodes - 1)
    + if zone < zones and zone < back_at.size { weights[nodes - 1] * back_at[zone] } else { 0 }
}

proof fn delay_by_zone(
  weights: [Int],
  zone_of: [Size],
  importance: [Int],
  back_at: [Int],
  zones: Int,
) {
  require zone_of.size == weights.size,
    back_at.size == importance.size,
    0 <= zones <= importance.size
  require every zone, total in importance {
    total == importance_in(weights, zone_of, zone, weights.size)
  }

  claim weighted_delay(importance, back_at, zones)
    == node_delay(weights, zone_of, back_at, zones, weights.size)

  if zones > 0 {
    delay_by_zone(weights, zone_of, importance, back_at, zones - 1)
    one_more_zone(weights, zone_of, back_at, zones - 1, weights.size)
  }
}

proof fn one_more_zone(weights: [Int], zone_of: [Size], back_at: [Int], zone: Int, nodes: Int) {
  require zone_of.size == weights.size, 0 <= zone < back_at.size, 0 <= nodes <= weights.size
  claim node_delay(weights, zone_of, back_at, zone + 1, nodes)
    == node_delay(weights, zone_of, back_at, zone, nodes)
      + importance_in(weights, zone_of, zone, nodes) * back_at[zone]

  if nodes > 0 { one_more_zone(weights, zone_of, back_at, zone, nodes - 1) }
}

proof fn delay_by_node(
  weights: [Int],
  zone_of: [Size],
  back_at: [Int],
  restored_at: [Int?],
  nodes: Int,
) {
  require zone_of.size == weights.size, restored_at.size == weights.size, 0 <= nodes <= weights.size
  require every node, weight in weights {
    weight >= 0
      and zone_of[node] < back_at.size
      and (weight == 0 or (restored_at[node] is some(time) and back_at[zone_of[node]] <= time))
  }

  claim node_delay(weights, zone_of, back_at, back_at.size, nodes)
    <= range_list(0, nodes).sum(node => rules.delay_of(weights, restored_at, node))

  if nodes > 0 {
    delay_by_node(weights, zone_of, back_at, restored_at, nodes - 1)
  }
}
