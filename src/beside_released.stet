// The last crew's schedule while a released one is still at work. What's behind that job can't come
// back before it ends, and then Horn's rule can miss the best order. So its order is only used if
// it meets a bound that no other can beat.

part of optimal

// Horn's rule is given the work as if the begun jobs were done. For the bound, each node that it
// counts waits for its turn in that order, and any other is back as soon as it could be.
fn best_beside_released(network: Network, outset: Outset) -> Schedule? {
  proved require outset.suits(network), outset.on_duty.size == 1
  proved require rules.left_waiting(network, rules.every_edge(network)).is_empty()
  claim if result is some(schedule) { is_best_for_one_crew(network, outset, schedule) }
  claim never panics
  claim terminates

  left = outset.work_left_at(network, Int.max_value())
  proof paths.same_reach(network, left)
  damage = Damage.of(left, outset.begun) catch _ { panic("all that matters is in reach") }
  if not damage.is_tree() { return none }

  tree = Tree.grow(damage, 0)
  proof spanning_tree_is_rooted(damage, tree)
  soonest = soonest_times(network, outset, left)

  // At first it counts the nodes that need a new job.
  var counted = copy network.importance
  for node, zone in damage.zone_of {
    if zone == supplied { counted[node] = 0 }
  }

  for _ in 0..2 {
    // The bound holds whichever nodes are counted, so choosing them needs no proof.
    invariant is_selection(counted, network.importance)

    proof selection_is_less(counted, network.importance)
    importance = importance_by_zone(counted, damage.zone_of, damage.zone_count())
    sequence = best_sequence(importance, tree.parent, tree.time)
    schedule = tree.schedule(network, outset, proof_only(left), damage, sequence.zones)
    sure = sure_times(outset.soonest_free_at(), soonest, counted)
    prove goes_on_with_one_crew(network, outset, schedule)
    prove are_no_later(sure, schedule.restored_at)
    proof delay_is_not_negative(network.importance, sure)
    proof delay_is_not_negative(network.importance, schedule.restored_at)
    sure_delay = weighted_sum(network.importance, sure) catch _ {
      panic("all that matters is in reach")
    }

    if schedule.total_delay - sure_delay <= sequence.delay {
      prove every rival: Schedule {
        if goes_on_with_one_crew(network, outset, rival) {
          schedule.total_delay <= rival.total_delay
        }
      } by {
        rest_meets_bound(
          network, outset, left, damage, tree, counted, importance, sequence.delay, rival,
        )
        parts_add_up(network, outset, counted, sure, rival)
      }

      return schedule
    }

    // The second try leaves out the nodes that no order could bring back sooner.
    for node, time in schedule.restored_at {
      if time == soonest[node] { counted[node] = 0 }
    }
  }

  none
}

// When each node would come back if the new jobs took no time.
fn soonest_times(network: Network, outset: Outset, left: Network) -> List<Int?> {
  proved require outset.suits(network),
    outset.on_duty.size == 1,
    is_unbegun_work(network, outset, left)
  claim result.size == network.importance.size and every time in result { (time else 0) >= 0 }
  claim every rival: Schedule {
    if goes_on_with_one_crew(network, outset, rival) { are_no_later(result, rival.restored_at) }
  }

  claim never panics
  claim terminates

  start = outset.soonest_free_at()
  var jobs = copy outset.begun
  for number, edge in left.edges {
    invariant has_instant_jobs(outset, left, jobs, number)

    if edge.repair_time is not none {
      jobs.push(Job { edge: number, crew: 0, start, finish: start })
    }
  }

  times = restoration_times(network, jobs)
  prove every node, restored in times { (restored else 0) >= 0 } by {
    if restored is some(time) { prove rules.counts_as_restored(times, node, time) }
  }

  prove every rival: Schedule {
    if goes_on_with_one_crew(network, outset, rival) { are_no_later(times, rival.restored_at) }
  } by {
    instant_jobs_are_soonest(network, outset, left, jobs, times, rival)
  }

  times
}

// How long each node waits whatever the order. For one that's counted, it stops at the start, since
// Horn's delay covers the rest.
fn sure_times(start: Int, soonest: [Int?], counted: [Int]) -> List<Int?> {
  proved require start >= 0,
    counted.size == soonest.size,
    every time in soonest { (time else 0) >= 0 }
  claim are_no_later(result, soonest) and every node, time in result {
    (time else 0) >= 0 and (counted[node] <= 0 or (time else 0) <= start)
  }

  claim never panics

  List<Int?>.filled_by(soonest.size, node => {
    soonest[node].map(time => if counted[node] > 0 { min(time, start) } else { time })
  })
}
