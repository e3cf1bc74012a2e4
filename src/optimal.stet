// The schedule for one crew on a tree, which no other can beat.

part beside_released, proofs/outline, proofs/released_bound, proofs/own_timing, proofs/rival_timing

import ./crews { Job }
import ./damage { Damage, enough_links, importance_by_zone, importance_in, supplied, way_in }
import ./merge {
  Timing, best_sequence, is_back_to_back, is_lower_bound, is_outward_tree, is_rooted_tree,
  is_within_reach, weighted_delay, work_done,
}
import ./network { Network }
import ./outset { Outset }
import ./proofs/capacity
import ./proofs/paths
import ./restoration { restoration_times }
import ./rules
import ./schedule {
  Schedule, goes_on_with_one_crew, past_is_fixed, rest_is_sound, rest_is_workable, rest_of,
  weighted_sum,
}
import ./tree { Tree, back_by_deadline, spanning_tree_is_rooted }

// A schedule that no other can beat, if one can be had without a search. That takes one crew on
// duty, and a tree.
pub fn schedule_if_known(
  network: Network,
  outset: Outset,
  left: Network,
  damage: Damage,
) -> Schedule? {
  proved require outset.suits(network), outset.leaves(network, left)
  proved require damage.describes(left), damage.has_importance_of(left)
  proved require damage.has_under_way(outset.begun)
  proved require rules.left_waiting(network, rules.every_edge(network)).is_empty()
  claim if result is some(schedule) { is_best_for_one_crew(network, outset, schedule) }
  claim if outset.is_alone() and damage.is_tree() { result is not none }
  claim never panics
  claim terminates

  if outset.on_duty.size > 1 { return none }
  if not outset.is_alone() { return best_beside_released(network, outset) }
  if not damage.is_tree() { return none }

  proof paths.same_reach(network, left)
  best_schedule(network, outset, left, damage)
}

// The schedule keeps the rules, and the one crew on duty has no better way of going on.
pub spec fn is_best_for_one_crew(network: Network, outset: Outset, schedule: Schedule) -> Bool {
  outset.on_duty.size == 1
    and rules.is_sound(network, outset.free_at.size, schedule)
    and rules.restores_all_in_reach(network, schedule)
    and outset.is_kept_in_order_by(schedule.jobs)
    and every rival: Schedule {
      if goes_on_with_one_crew(network, outset, rival) { schedule.total_delay <= rival.total_delay }
    }
}

// One crew finishes its begun jobs before it starts another, so the best way to go on is the best
// order for the work that's left. The merges' delay is a bound for that, and its schedule meets it.
fn best_schedule(network: Network, outset: Outset, left: Network, damage: Damage) -> Schedule {
  proved require outset.suits(network), outset.is_alone(), outset.leaves(network, left)
  proved require damage.is_tree(), damage.describes(left), damage.has_importance_of(left)
  proved require damage.has_under_way(outset.begun)
  proved require rules.left_waiting(left, rules.every_edge(left)).is_empty()
  claim is_best_for_one_crew(network, outset, result)
  claim never panics
  claim terminates

  tree = Tree.grow(damage, 0)
  proof tree_is_only_way(left, damage, tree)
  proof spanning_tree_is_rooted(damage, tree)
  sequence = best_sequence(damage.importance, tree.parent, tree.time)
  schedule = tree.schedule(network, outset, proof_only(left), damage, sequence.zones)

  spec rest = rest_of(network, outset, schedule)
  proof rest_does_in_order(network, outset, left, damage, tree, sequence.zones, schedule)
  prove every timing: Timing {
    if is_back_to_back(tree.parent, tree.time, sequence.zones, timing.back_at) {
      rest.total_delay <= weighted_delay(damage.importance, timing.back_at, damage.importance.size)
    }
  } by {
    schedule_keeps_time(left, damage, tree, sequence.zones, rest, timing.back_at)
  }

  // So its rest meets the bound, which no rival's rest can beat, and their pasts are the same.
  prove rest.total_delay <= sequence.delay
  prove every rival: Schedule {
    if goes_on_with_one_crew(network, outset, rival) { schedule.total_delay <= rival.total_delay }
  } by {
    rest_is_sound(network, outset, left, rival)
    no_rival_is_better(
      left,
      outline_of(damage, tree),
      left.importance,
      damage.importance,
      sequence.delay,
      rest_of(network, outset, rival),
    )
    past_is_fixed(network, outset, schedule, rival)
  }

  schedule
}
