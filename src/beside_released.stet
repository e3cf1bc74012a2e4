// The last crew's schedule while a released one is still at work. What's behind that job can't come
// back before it ends, and then Horn's rule can miss the best order. So its order is only used if
// it meets a bound that no other can beat.

part of optimal

// Horn's rule is given the work as if the begun jobs were done. For the bound, each node that it
// counts waits for its turn in that order, and any other is back as soon as it could be.
pub fn best_beside_released(network: Network, outset: Outset) -> Schedule? {
  left = outset.work_left_at(network, Int.max_value())
  damage = Damage.of(left, outset.begun) catch _ { panic("all that matters is in reach") }
  if not damage.is_tree() { return none }

  tree = Tree.grow(damage, 0)
  soonest = soonest_times(network, outset, left)

  // At first it counts the nodes that need a new job.
  var counted = List.filled_by(network.node_count(), node => {
    if damage.zone_of[node] == supplied { 0 } else { network.importance[node] }
  })

  for _ in 0..2 {
    importance = importance_by_zone(counted, damage.zone_of, damage.zone_count())
    sequence = best_sequence(importance, tree.parent, tree.time)
    schedule = tree.schedule(network, outset, proof_only(left), damage, sequence.zones)
    if schedule.total_delay - sure_delay(network, outset.start(), soonest, counted)
        <= sequence.delay {
      return schedule
    }

    // The second try leaves out the nodes that no order could bring back sooner.
    for node, time in schedule.restored_at {
      if time == soonest[node] { counted[node] = 0 }
    }
  }

  none
}

// When each node would come back if the new jobs took no time.
fn soonest_times(network: Network, outset: Outset, left: Network) -> List<Int?> {
  start = outset.start()
  var jobs = copy outset.begun
  for number, edge in left.edges {
    if edge.repair_time is not none {
      jobs.push(Job { edge: number, crew: 0, start, finish: start })
    }
  }

  restoration_times(network, jobs)
}

// The part of the bound that doesn't depend on the order. For a node that's counted, that's only
// its wait until the start.
fn sure_delay(network: Network, start: Int, soonest: [Int?], counted: [Int]) -> i128 {
  times = List<Int?>.filled_by(soonest.size, node => {
    soonest[node].map(time => if counted[node] > 0 { min(time, start) } else { time })
  })

  weighted_sum(network.importance, times) catch _ { panic("all that matters is in reach") }
}
