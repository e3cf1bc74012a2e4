// The best order for one crew on a tree, by Horn's rule (1972).
//
// Each zone starts as a group of one job. The group with the most benefit per hour should follow
// the group that it hangs from at once, so the two are merged into one, and that repeats until all
// have joined the root's. This is how a slow repair gets the credit for what's behind it.

part proofs/merge_bound

// The zones other than the root, in the order to restore them, and one crew's total delay for that.
pub data Sequence { zones: List<Size>, delay: i128 }

// Jobs that are done back to back. They start with the zone that the group is stored under.
data Group { importance: Int, time: Int, last: Size } where importance >= 0, time >= 0

// A group's benefit per hour, as an exact fraction.
data Rate { zone: Size, benefit: Int, hours: Int }
  where benefit >= 0, hours >= 0, benefit > 0 or hours > 0

// A group that takes no time delays nobody. It counts as 1/0, since 0/0 would tie with every rate.
fn Group.rate(self, zone: Size) -> Rate {
  Rate { zone, benefit: if @time == 0 { 1 } else { @importance }, hours: @time }
}

fn is_more_urgent(a: Rate, b: Rate) -> Bool {
  (left, right) = (i128(a.benefit) * b.hours, i128(b.benefit) * a.hours)
  left > right or (left == right and a.zone < b.zone)
}

// The merges so far. A group that has been merged into another is left empty.
data Merges {
  groups: List<Group>,
  merged_into: List<Size>,
  // The zone that follows each one in its group.
  next: List<Size>,
  // Each zone waits for its own job, and for those that a merge has put ahead of it.
  delay: i128,
}

// For each zone, the lists give its importance, the zone that it hangs from, and the time to repair
// the link between them. Zone 0 is the root, whose time is 0.
pub fn best_sequence(importance: [Int], parent: [Size], time: [Int]) -> Sequence {
  // One crew can't do better. That the zones' order gives this delay isn't claimed.
  claim if is_outward_tree(importance, parent, time) {
    is_lower_bound(importance, parent, time, result.delay)
  }

  var merges = Merges.new(importance, parent, time), queue = merges.first_queue()
  while not queue.is_empty() {
    invariant is_heap(queue.items(), is_more_urgent)
      and every rate in queue.items() { rate.zone > 0 }
    invariant if is_outward_tree(importance, parent, time) {
      merges.keeps_bound(importance, parent, time) and merges.are_all_queued(queue.items())
    }

    spec waiting = queue.items()
    proof rates_are_ordered(waiting)
    rate = queue.pop(is_more_urgent) else break
    zone = rate.zone

    // The group has grown or been merged since this rate was queued.
    if merges.merged_into[zone] != zone or rate != merges.groups[zone].rate(zone) { continue }

    proof first_has_best_rate(merges, waiting, zone)
    spec before = merges
    host = merges.merge(zone, parent[zone])
    proof bound_after_merge(before, merges, importance, parent, time, host, zone)
    proof rates_are_ordered(queue.items() + [merges.groups[host].rate(host)])
    if host != 0 { queue.push(merges.groups[host].rate(host), is_more_urgent) }
  }

  Sequence { zones: after_root(merges.next), delay: merges.delay }
}

fn Merges.new(importance: [Int], parent: [Size], time: [Int]) -> Merges {
  claim result.merged_into.size == result.groups.size
    and every zone, host in result.merged_into { host == zone }
  claim if is_outward_tree(importance, parent, time) {
    result.keeps_bound(importance, parent, time)
  }

  count = parent.size
  groups = List.filled_by(count, zone => Group {
    importance: importance[zone],
    time: time[zone],
    last: zone,
  })

  var delay = i128(0)
  for group in groups { delay += i128(group.importance) * group.time }

  proof bound_at_start(groups, importance, parent, time)
  Merges {
    groups,
    merged_into: List.filled_by(count, zone => Size(zone)),
    next: List.filled(count, 0),
    delay,
  }
}

fn Merges.first_queue(self) -> Heap<Rate> {
  claim is_heap(result.items(), is_more_urgent) and every rate in result.items() { rate.zone > 0 }
  claim every zone in 1..@groups.size { result.items().has(@groups[zone].rate(zone)) }

  rates = List.filled_by(@groups.size - 1, at => @groups[at + 1].rate(at + 1))
  Heap.of(rates, is_more_urgent)
}

// Puts a zone's group at the end of the one that it hangs from, and returns that one's first zone.
fn Merges.merge(edit self, zone: Size, parent: Size) -> Size {
  claim result < @groups.size
  claim if parent < zone and points_down(old @merged_into) {
    @follows_merge(old self, result, zone, parent)
  }

  host = first_of_group(edit @merged_into, parent)
  (ahead, group) = (@groups[host], @groups[zone])
  @delay += i128(group.importance) * ahead.time
  @next[ahead.last] = zone
  @merged_into[zone] = host
  @groups[zone] = Group { importance: 0, time: 0, last: zone }
  @groups[host] = Group {
    importance: ahead.importance + group.importance,
    time: ahead.time + group.time,
    last: group.last,
  }

  host
}

// Follows a zone's merges to their end, and shortens the way for next time.
fn first_of_group(edit merged_into: [Size], start: Size) -> Size {
  require start < merged_into.size
  claim result < merged_into.size and merged_into[result] == result
  claim if points_down(old merged_into) {
    result <= start
      and is_shortcut(old merged_into, merged_into)
      and stays_earlier(old merged_into, merged_into, result, start)
  }

  var zone = start
  while merged_into[zone] != zone {
    merged_into[zone] = merged_into[merged_into[zone]]
    zone = merged_into[zone]
  }

  zone
}

fn after_root(next: [Size]) -> List<Size> {
  var zones = List<Size>(), zone: Size = 0
  for _ in 1..next.size {
    zone = next[zone]
    zones.push(zone)
  }

  zones
}

// When each zone comes back, in some schedule.
pub spec data Timing { back_at: List<Int> }

// No timing that's within one crew's reach has a smaller total delay.
pub spec fn is_lower_bound(importance: [Int], parent: [Size], time: [Int], delay: Int) -> Bool {
  every rival: Timing {
    if is_within_reach(parent, time, rival.back_at) {
      delay <= weighted_delay(importance, rival.back_at, importance.size)
    }
  }
}

// Each zone hangs from one with a lower number.
pub spec fn is_outward_tree(importance: [Int], parent: [Size], time: [Int]) -> Bool {
  importance.size > 0
    and parent.size == importance.size
    and time.size == importance.size
    and time[0] == 0
    and every zone in 1..parent.size { parent[zone] < zone }
}

// What's true of any schedule for one crew. No zone is back before the one that it hangs from, and
// the links of all that are back by some time were repaired within that time.
pub spec fn is_within_reach(parent: [Size], time: [Int], back_at: [Int]) -> Bool {
  back_at.size == parent.size and time.size == parent.size and every zone, moment in back_at {
    back_at[0] <= moment
      and work_done(time, back_at, moment, time.size) <= moment
      and (zone == 0 or (parent[zone] < zone and back_at[parent[zone]] <= moment))
  }
}

// The repair time of those of the first `count` zones that are back by this moment.
pub spec fn work_done(time: [Int], back_at: [Int], moment: Int, count: Int) -> Int {
  if not (0 < count <= time.size and count <= back_at.size) { return 0 }
  work_done(time, back_at, moment, count - 1)
    + if back_at[count - 1] <= moment { time[count - 1] } else { 0 }
}

// The total delay of the first `count` zones.
pub spec fn weighted_delay(importance: [Int], back_at: [Int], count: Int) -> Int {
  if not (0 < count <= importance.size and count <= back_at.size) { return 0 }
  weighted_delay(importance, back_at, count - 1) + importance[count - 1] * back_at[count - 1]
}
