// The best order for one crew on a tree, by Horn's rule (1972).
//
// Each zone starts as a group of one job. The group with the most benefit per hour should follow
// the group that it hangs from at once, so the two are merged into one, and that repeats until all
// have joined the root's. This is how a slow repair gets the credit for what's behind it.

part proofs/merge_bound, proofs/merge_order

import ./damage { importance_in }

// The zones other than the root, in the order to restore them, and one crew's total delay for that.
pub data Sequence { zones: List<Size>, delay: i128 }

// Jobs that are done back to back. They start with the zone that the group is stored under.
data Group { importance: Int, time: Int, last: Size } where importance >= 0, time >= 0

// A group's benefit per hour, as an exact fraction.
data Rate { zone: Size, benefit: Int, hours: Int }
  where benefit >= 0, hours >= 0, benefit > 0 or hours > 0

// A group that takes no time delays nobody. It counts as 1/0, since 0/0 would tie with every rate.
fn Group.rate(self, zone: Size) -> Rate {
  Rate { zone, benefit: if @time == 0 { 1 } else { @importance }, hours: @time }
}

fn is_more_urgent(a: Rate, b: Rate) -> Bool {
  (left, right) = (i128(a.benefit) * b.hours, i128(b.benefit) * a.hours)
  left > right or (left == right and a.zone < b.zone)
}

// The merges so far. A group that has been merged into another is left empty.
data Merges {
  groups: List<Group>,
  merged_into: List<Size>,
  // The zone that follows each one in its group.
  next: List<Size>,
  // Each zone waits for its own job, and for those that a merge has put ahead of it.
  delay: i128,
  layout: ProofOnly<Layout>,
}

// For each zone, the lists give its importance, the zone that it hangs from, and the time to repair
// the link between them. Zone 0 is the root, whose time is 0.
pub fn best_sequence(importance: [Int], parent: [Size], time: [Int]) -> Sequence {
  proved require is_rooted_tree(importance, parent, time)
  claim is_top_down(parent, result.zones) and result.delay >= 0
  claim any timing: Timing {
    is_back_to_back(parent, time, result.zones, timing.back_at)
      and result.delay == weighted_delay(importance, timing.back_at, importance.size)
  }

  // One crew can't do better.
  claim if is_outward_tree(importance, parent, time) {
    is_lower_bound(importance, parent, time, result.delay)
  }

  claim never panics
  claim terminates

  var merges = Merges.new(importance, parent, time), queue = merges.first_queue()
  while not queue.is_empty() {
    decreases (unmerged(merges.merged_into), queue.size)
    invariant merges.delay >= 0
    invariant merges.is_laid_out(importance, parent, time) and merges.are_all_queued(queue.items())
    invariant is_heap(queue.items(), is_more_urgent)
      and every rate in queue.items() { 0 < rate.zone < parent.size }
    invariant if is_outward_tree(importance, parent, time) {
      merges.keeps_bound(importance, parent, time)
    }

    spec waiting = queue.items()
    proof rates_are_ordered(waiting)
    rate = queue.pop(is_more_urgent) else break
    zone = rate.zone

    // The group has grown or been merged since this rate was queued.
    if merges.merged_into[zone] != zone or rate != merges.groups[zone].rate(zone) { continue }

    proof first_has_best_rate(merges, waiting, zone)
    spec before = merges
    proof merge_can_go_ahead(merges, importance, parent, time, zone)
    host = merges.merge(zone, parent[zone])
    proof layout_after_merge(before, merges, importance, parent, time, host, zone)
    proof one_fewer_unmerged(before.merged_into, merges.merged_into, zone)
    proof bound_after_merge(before, merges, importance, parent, time, host, zone)
    proof rates_are_ordered(queue.items() + [merges.groups[host].rate(host)])
    if host != 0 { queue.push(merges.groups[host].rate(host), is_more_urgent) }
  }

  proof all_have_joined_root(merges, importance, parent, time)
  zones = after_root(merges.next, merges.layout)
  proof root_group_is_the_order(merges, importance, parent, time, zones)
  Sequence { zones, delay: merges.delay }
}

fn Merges.new(importance: [Int], parent: [Size], time: [Int]) -> Merges {
  proved require is_rooted_tree(importance, parent, time)
  claim result.is_laid_out(importance, parent, time) and result.delay >= 0
  claim never panics
  claim result.merged_into.size == result.groups.size
    and every zone, host in result.merged_into { host == zone }
  claim if is_outward_tree(importance, parent, time) {
    result.keeps_bound(importance, parent, time)
  }

  count = parent.size
  groups = List.filled_by(count, zone => Group {
    importance: importance[zone],
    time: time[zone],
    last: zone,
  })

  var delay = i128(0)
  for at, group in groups {
    invariant delay == own_delay(groups, at) and delay == weighted_delay(importance, time, at)

    proof delay_fits(importance, time, at + 1)
    delay += i128(group.importance) * group.time
  }

  merged_into = List.filled_by(count, zone => Size(zone))
  spec layout = Layout { head: merged_into, position: time.map(_ => 0), done: time }
  proof each_is_alone(importance, time, merged_into, count)
  proof bound_at_start(groups, importance, parent, time)
  Merges { groups, merged_into, next: List.filled(count, 0), delay, layout: proof_only(layout) }
}

fn Merges.first_queue(self) -> Heap<Rate> {
  proved require @groups.size > 0
  claim is_heap(result.items(), is_more_urgent)
    and every rate in result.items() { 0 < rate.zone < @groups.size }
  claim every zone in 1..@groups.size { result.items().has(@groups[zone].rate(zone)) }

  rates = List.filled_by(@groups.size - 1, at => @groups[at + 1].rate(at + 1))
  Heap.of(rates, is_more_urgent)
}

// Puts a zone's group at the end of the one that it hangs from, and returns that one's first zone.
fn Merges.merge(edit self, zone: Size, parent: Size) -> Size {
  proved require @can_merge(zone, parent)
  claim result < @groups.size and @appends_group(old self, result, zone, parent)
  claim never panics
  claim terminates
  claim if parent < zone and points_down(old @merged_into) {
    @follows_merge(old self, result, zone, parent)
  }

  host = first_of_group(edit @merged_into, parent, @layout)
  @layout = proof_only(@layout.after_merge(@groups[host], host, zone))
  (ahead, group) = (@groups[host], @groups[zone])
  @delay += i128(group.importance) * ahead.time
  @next[ahead.last] = zone
  @merged_into[zone] = host
  @groups[zone] = Group { importance: 0, time: 0, last: zone }
  @groups[host] = Group {
    importance: ahead.importance + group.importance,
    time: ahead.time + group.time,
    last: group.last,
  }

  host
}

// Follows a zone's merges to their end, and shortens the way for next time.
fn first_of_group(edit merged_into: [Size], start: Size, layout: ProofOnly<Layout>) -> Size {
  require start < merged_into.size
  proved require leads_to_heads(merged_into, layout)
  claim leads_to_heads(merged_into, layout) and result == layout.head[start]
  claim never panics
  claim terminates
  claim result < merged_into.size and merged_into[result] == result
  claim if points_down(old merged_into) {
    result <= start
      and is_shortcut(old merged_into, merged_into)
      and stays_earlier(old merged_into, merged_into, result, start)
  }

  var zone = start
  while merged_into[zone] != zone {
    decreases layout.position[zone]
    invariant zone < merged_into.size
      and leads_to_heads(merged_into, layout)
      and layout.head[zone] == layout.head[start]

    merged_into[zone] = merged_into[merged_into[zone]]
    zone = merged_into[zone]
  }

  zone
}

fn after_root(next: [Size], layout: ProofOnly<Layout>) -> List<Size> {
  proved require is_one_line(next, layout.position)
  claim result.size == next.size - 1 and follows_line(next, layout.position, result)
  claim never panics

  var zones = List<Size>(), zone: Size = 0
  for at in 1..next.size {
    invariant zones.size == at - 1 and follows_line(next, layout.position, zones)
    invariant zone == zone_before(zones, zones.size)

    zone = next[zone]
    zones.push(zone)
  }

  zones
}

// A number for each zone, which is less for the one that it hangs from.
pub spec data Depths { of: List<Int> }

pub spec fn is_deeper_than_parent(parent: [Size], depth: [Int], zone: Int) -> Bool {
  depth.size == parent.size
    and 0 < zone < parent.size
    and parent[zone] < parent.size
    and 0 <= depth[parent[zone]] < depth[zone]
}

// Each zone hangs from the root in the end, and the numbers are small enough to add up.
pub spec fn is_rooted_tree(importance: [Int], parent: [Size], time: [Int]) -> Bool {
  importance.size > 0
    and parent.size == importance.size
    and time.size == importance.size
    and time[0] == 0
    and are_amounts(importance)
    and are_amounts(time)
    and any depths: Depths {
      every zone in 1..parent.size { is_deeper_than_parent(parent, depths.of, zone) }
    }
}

pub spec fn are_amounts(values: [Int]) -> Bool {
  values.sum() <= Int.max_value() and every value in values { 0 <= value <= Int.max_value() }
}

// The list has each zone but the root, once.
pub spec fn has_each_zone(zones: [Size], zone_count: Int) -> Bool {
  zones.size == zone_count - 1
    and zones.all_distinct(zone => zone)
    and (every zone in zones { 0 < zone < zone_count })
    and every wanted in 1..zone_count {
      any zone in zones { zone == wanted }
    }
}

// It also has each after the one that it hangs from.
pub spec fn is_top_down(parent: [Size], zones: [Size]) -> Bool {
  has_each_zone(zones, parent.size) and every at, zone in zones {
    parent[zone] == 0 or any earlier in 0..at { zones[earlier] == parent[zone] }
  }
}

pub spec fn zone_before(zones: [Size], at: Int) -> Int {
  if 0 < at <= zones.size { zones[at - 1] } else { 0 }
}

// When one crew brings each zone back, by repairing their links in this order without a pause.
pub spec fn is_back_to_back(parent: [Size], time: [Int], zones: [Size], back_at: [Int]) -> Bool {
  back_at.size == parent.size
    and time.size == parent.size
    and has_each_zone(zones, parent.size)
    and back_at[0] == 0
    and (every moment in back_at { 0 <= moment <= Int.max_value() })
    and (every at, zone in zones {
      back_at[zone] == back_at[zone_before(zones, at)] + time[zone]
    })
    and every zone in 1..parent.size {
      parent[zone] < parent.size and back_at[parent[zone]] <= back_at[zone]
    }
}

// When each zone comes back, in some schedule.
pub spec data Timing { back_at: List<Int> }

// No timing that's within one crew's reach has a smaller total delay.
pub spec fn is_lower_bound(importance: [Int], parent: [Size], time: [Int], delay: Int) -> Bool {
  every rival: Timing {
    if is_within_reach(parent, time, rival.back_at) {
      delay <= weighted_delay(importance, rival.back_at, importance.size)
    }
  }
}

// Each zone hangs from one with a lower number.
pub spec fn is_outward_tree(importance: [Int], parent: [Size], time: [Int]) -> Bool {
  importance.size > 0
    and parent.size == importance.size
    and time.size == importance.size
    and time[0] == 0
    and every zone in 1..parent.size { parent[zone] < zone }
}

// What's true of any schedule for one crew. No zone is back before the one that it hangs from, and
// the links of all that are back by some time were repaired within that time.
pub spec fn is_within_reach(parent: [Size], time: [Int], back_at: [Int]) -> Bool {
  back_at.size == parent.size and time.size == parent.size and every zone, moment in back_at {
    back_at[0] <= moment
      and work_done(time, back_at, moment, time.size) <= moment
      and (zone == 0 or (parent[zone] < zone and back_at[parent[zone]] <= moment))
  }
}

// The repair time of those of the first `count` zones that are back by this moment.
pub spec fn work_done(time: [Int], back_at: [Int], moment: Int, count: Int) -> Int {
  if not (0 < count <= time.size and count <= back_at.size) { return 0 }
  work_done(time, back_at, moment, count - 1)
    + if back_at[count - 1] <= moment { time[count - 1] } else { 0 }
}

// The total delay of the first `count` zones.
pub spec fn weighted_delay(importance: [Int], back_at: [Int], count: Int) -> Int {
  if not (0 < count <= importance.size and count <= back_at.size) { return 0 }
  weighted_delay(importance, back_at, count - 1) + importance[count - 1] * back_at[count - 1]
}
