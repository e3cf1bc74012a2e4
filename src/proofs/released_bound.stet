// Why no way of going on beats the bound of best_beside_released. A counted node's wait has two
// parts. The one before the start is sure. The one after is in the schedule's rest, which would
// only be sooner if the begun jobs were all done, and then the merges' bound holds of it.

part of optimal

// `left` is the network once all the begun jobs have finished.
spec fn is_unbegun_work(network: Network, outset: Outset, left: Network) -> Bool {
  outset.leaves(network, left)
    and every job in outset.begun { rules.works_at(left, [], job.edge, 0) }
}

// Each node has its whole importance, or none.
spec fn is_selection(counted: [Int], importance: [Int]) -> Bool {
  counted.size == importance.size
    and every node, weight in counted { weight == 0 or weight == importance[node] }
}

proof fn selection_is_less(counted: [Int], importance: [Int]) {
  require is_selection(counted, importance), every weight in importance { weight >= 0 }
  claim counted.sum() <= importance.sum()
}

spec fn are_no_later(times: [Int?], others: [Int?]) -> Bool {
  times.size == others.size and every node, other in others {
    if other is some(time) { rules.counts_as_restored(times, node, time) }
  }
}

// These are the begun jobs, and one that ends at the start for each of the first `count` edges
// that's left to repair.
spec fn has_instant_jobs(outset: Outset, left: Network, jobs: [Job], count: Int) -> Bool {
  count <= left.edges.size
    and outset.begun.is_prefix_of(jobs)
    and rules.no_edge_is_repaired_twice(jobs)
    and (every at in outset.begun.size..jobs.size {
      0 <= jobs[at].edge < count and left.edges[jobs[at].edge].repair_time is not none
    })
    and every edge in 0..count { rules.works_at(left, jobs, edge, outset.only_crew_free_at()) }
}

proof fn instant_jobs_are_soonest(
  network: Network,
  outset: Outset,
  left: Network,
  jobs: [Job],
  times: [Int?],
  rival: Schedule,
) {
  require goes_on_with_one_crew(network, outset, rival), outset.leaves(network, left)
  require has_instant_jobs(outset, left, jobs, left.edges.size)
  require rules.are_restoration_times(network, jobs, times)
  claim are_no_later(times, rival.restored_at)

  prove every node, restored in rival.restored_at {
    if restored is some(time) { rules.counts_as_restored(times, node, time) }
  } by {
    if restored is some(time) {
      prove rules.counts_as_restored(rival.restored_at, node, time)
      paths.more_supply(network, rival.jobs, time, network, jobs, time, node)
    }
  }
}

proof fn rest_is_never_early(network: Network, outset: Outset, left: Network, rival: Schedule) {
  require goes_on_with_one_crew(network, outset, rival), is_unbegun_work(network, outset, left)
  claim is_never_early(left, rest_of(network, outset, rival))

  (count, rest) = (outset.begun.size, rest_of(network, outset, rival))
  rest_is_workable(network, outset, left, rival)
  prove every at in count..rival.jobs.size {
    rest.jobs[at - count].edge == rival.jobs[at].edge
      and rest.jobs[at - count].finish == rival.jobs[at].finish - outset.only_crew_free_at()
  }

  prove every node, restored in rest.restored_at {
    if restored is some(time) { rules.has_supply(left, rest.jobs, node, time) }
  } by {
    if restored is some(time) and rival.restored_at[node] is some(whole) {
      prove rules.counts_as_restored(rival.restored_at, node, whole)
      paths.more_supply(network, rival.jobs, whole, left, rest.jobs, time, node)
    }
  }
}

spec fn delay_for(weights: [Int], times: [Int?]) -> Int {
  range_list(0, weights.size).sum(node => rules.delay_of(weights, times, node))
}

proof fn delay_is_not_negative(weights: [Int], times: [Int?]) {
  require (every weight in weights { weight >= 0 }), every time in times { (time else 0) >= 0 }
  claim delay_for(weights, times) >= 0
}

proof fn rest_meets_bound(
  network: Network,
  outset: Outset,
  left: Network,
  damage: Damage,
  tree: Tree,
  counted: [Int],
  importance: [Int],
  delay: Int,
  rival: Schedule,
) {
  require goes_on_with_one_crew(network, outset, rival), is_unbegun_work(network, outset, left)
  require damage.is_tree(), damage.describes(left), tree.spans(damage)
  require is_selection(counted, network.importance), importance.size == damage.importance.size
  require every zone, total in importance {
    total == importance_in(counted, damage.zone_of, zone, counted.size)
  }

  require is_rooted_tree(importance, tree.parent, tree.time)
  require if is_outward_tree(importance, tree.parent, tree.time) {
    is_lower_bound(importance, tree.parent, tree.time, delay)
  }

  claim delay <= delay_for(counted, rest_of(network, outset, rival).restored_at)

  outline = outline_of(damage, tree)
  tree_is_only_way(left, damage, tree)
  rest_is_never_early(network, outset, left, rival)
  no_rival_is_better(left, outline, counted, importance, delay, rest_of(network, outset, rival))
}

proof fn parts_add_up(
  network: Network,
  outset: Outset,
  counted: [Int],
  sure: [Int?],
  rival: Schedule,
) {
  require goes_on_with_one_crew(network, outset, rival), is_selection(counted, network.importance)
  require are_no_later(sure, rival.restored_at)
  require every node, time in sure {
    counted[node] == 0 or (time else 0) <= outset.only_crew_free_at()
  }

  claim delay_for(network.importance, sure)
      + delay_for(counted, rest_of(network, outset, rival).restored_at)
    <= rival.total_delay

  waits_add_up(
    network.importance,
    counted,
    sure,
    rest_of(network, outset, rival).restored_at,
    rival.restored_at,
    counted.size,
  )
}

proof fn waits_add_up(
  importance: [Int],
  counted: [Int],
  sure: [Int?],
  rest: [Int?],
  whole: [Int?],
  nodes: Int,
) {
  require is_selection(counted, importance), 0 <= nodes <= importance.size
  require sure.size == importance.size, rest.size == importance.size, whole.size == importance.size
  require every node, weight in importance {
    weight == 0
      or (weight > 0
        and (sure[node] else 0) + (if counted[node] == 0 { 0 } else { rest[node] else 0 })
          <= (whole[node] else 0))
  }

  claim range_list(0, nodes).sum(node => rules.delay_of(importance, sure, node))
      + range_list(0, nodes).sum(node => rules.delay_of(counted, rest, node))
    <= range_list(0, nodes).sum(node => rules.delay_of(importance, whole, node))

  if nodes > 0 {
    waits_add_up(importance, counted, sure, rest, whole, nodes - 1)
  }
}
