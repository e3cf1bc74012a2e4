// When links work and zones come back, if each new job in turn goes to the crew that's free first.
// It's what a schedule works out, but far quicker.
//
// Times here count from when the first crew is free, and `waits` has the time at which each crew
// is, from the soonest up.

import ./damage { Damage, Link }
import ./merge { has_each_zone }
import ./proofs/sums { picked_sum, picks_fit }
import ./tree { Tree, spanning_tree_is_rooted }

// Later than any job finishes, since a crew's wait fits in an Int, and so do all the links' times.
pub const in_the_end: i128 = u64.max_value()

// When a link works if it has no job. It's later still, so that a tree only takes such a link last,
// even after a job that may wait until `in_the_end`. Twice this still fits in an i128.
const never_repaired: i128 = 1 << 125

pub spec fn are_waits(waits: [Int]) -> Bool {
  waits.size > 0 and every wait in waits { wait >= 0 }
}

pub spec fn are_times(times: [i128]) -> Bool {
  every time in times { 0 <= time <= never_repaired }
}

pub spec fn are_links(damage: Damage, links: [Size]) -> Bool {
  every link in links { link < damage.links.size }
}

// When each of these new jobs starts, and then when one more would.
pub fn start_times(damage: Damage, waits: [Int], jobs: [Size]) -> List<i128> {
  proved require are_waits(waits), are_links(damage, jobs)
  claim result.size == jobs.size + 1
    and every start in result { 0 <= start <= result.size * Int.max_value() }
  claim never panics
  claim terminates

  var starts = List.filled(jobs.size + 1, i128(0))
  var free_at = Heap.of(waits.first_items(starts.size).map(wait => i128(wait)), (a, b) => a < b)
  for at, link in jobs {
    invariant every time in free_at.items() { 0 <= time <= (at + 1) * Int.max_value() }

    starts[at] = free_at.peek() else panic("a job has a crew")
    free_at.replace_first(starts[at] + damage.links[link].time, (a, b) => a < b)
  }

  starts[jobs.size] = free_at.peek() else panic("there's a crew")
  starts
}

// For each link, when it works if these are the new jobs.
pub fn finish_times(damage: Damage, waits: [Int], jobs: [Size]) -> List<i128> {
  proved require are_waits(waits), are_links(damage, jobs)
  claim result.size == damage.links.size and are_times(result)
  claim never panics
  claim terminates

  starts = start_times(damage, waits, jobs)
  var finish =
    damage.links.map(link => if link.is_under_way { i128(link.time) } else { never_repaired })
  for at, link in jobs { finish[link] = starts[at] + damage.links[link].time }

  finish
}

// For each zone, when the tree's links bring it back. `top_down` has each zone after the one that
// it hangs from.
pub fn back_times(damage: Damage, tree: Tree, top_down: [Size], works_from: [i128]) -> List<i128> {
  proved require tree.spans(damage), has_each_zone(top_down, damage.importance.size)
  proved require works_from.size == damage.links.size, are_times(works_from)
  claim result.size == damage.importance.size and are_times(result)
  claim never panics

  var back_at = List.filled(damage.zone_count(), i128(0))
  for zone in top_down {
    back_at[zone] = max(back_at[tree.parent[zone]], works_from[tree.link[zone]])
  }

  back_at
}

// The total delay when each zone's link in turn goes to the crew that's free first, and whether a
// job under way that isn't in the tree would then bring a zone back sooner.
//
// It has the same times as `finish_times` and `back_times`, but only for the tree's links, and in
// one list. The search calls it for every change that it tries, so it mustn't take a step for each
// spare link, as they do. They're for choosing a tree, which needs a time for every link.
pub fn shared_delay(
  damage: Damage,
  waits: [Int],
  tree: Tree,
  zones: [Size],
  top_down: [Size],
) -> (i128, Bool) {
  proved require are_waits(waits), tree.spans(damage)
  proved require has_each_zone(zones, damage.importance.size),
    has_each_zone(top_down, damage.importance.size)
  claim result.0 >= 0
  claim never panics
  claim terminates

  proof spanning_tree_is_rooted(damage, tree)
  spec (started, counted) = (zones.map(zone => Int(zone)), top_down.map(zone => Int(zone)))

  // No time is later than `in_the_end`, so a u64 has room.
  var back_at = List.filled(damage.zone_count(), u64(0))
  var free_at = Heap.of(waits.first_items(zones.size).map(wait => u64(wait)), (a, b) => a < b)
  for at, zone in zones {
    invariant free_at.size == min(waits.size, zones.size)
    invariant every time in free_at.items() {
      time <= Int.max_value() + picked_sum(tree.time, started[..at])
    }

    proof picks_fit(tree.time, started[..at])
    proof picks_fit(tree.time, started[..at + 1])
    back_at[zone] = u64(tree.time[zone])
    if not damage.under_way.is_empty() and damage.links[tree.link[zone]].is_under_way { continue }
    back_at[zone] += free_at.peek() else panic("a job has a crew")
    free_at.replace_first(back_at[zone], (a, b) => a < b)
  }

  var delay = i128(0)
  for at, zone in top_down {
    invariant 0 <= delay <= picked_sum(damage.importance, counted[..at]) * in_the_end

    proof picks_fit(damage.importance, counted[..at + 1])
    back_at[zone] = max(back_at[zone], back_at[tree.parent[zone]])
    delay += i128(damage.importance[zone]) * back_at[zone]
  }

  is_overtaken = damage.under_way.any(at => {
    Link { from, to, time, .. } = damage.links[at]
    max(min(back_at[from], back_at[to]), u64(time)) < max(back_at[from], back_at[to])
  })

  (delay, is_overtaken)
}
