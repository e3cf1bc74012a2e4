// Why no schedule for one crew beats the delay that the merges add up.
//
// Take any rival, and line the zones up by when it restores them. Each zone waits at least for its
// own job and for those ahead of it. The "crossing" is the second part: what the groups cost each
// other in that line. A merge moves a group up to its host, past groups with no better rate, so the
// crossing falls by at least what the merge adds to the delay. The sum of the two starts at no more
// than the rival's delay, and never rises.

part of merge

// The invariant of the merges, for every rival at once.
spec fn Merges.keeps_bound(self, importance: [Int], parent: [Size], time: [Int]) -> Bool {
  @groups.size == parent.size
    and @merged_into.size == parent.size
    and points_down(@merged_into)
    and every rival: Timing {
      if is_within_reach(parent, time, rival.back_at) {
        points_earlier(@merged_into, rival.back_at)
          and @delay + crossing(@groups, rival.back_at, parent.size)
            <= weighted_delay(importance, rival.back_at, parent.size)
      }
    }
}

proof fn bound_at_start(groups: [Group], importance: [Int], parent: [Size], time: [Int]) {
  require groups.size == parent.size
  require every zone, group in groups {
    importance.get(zone) == group.importance and time.get(zone) == group.time
  }

  claim every rival: Timing {
    if is_outward_tree(importance, parent, time) and is_within_reach(parent, time, rival.back_at) {
      own_delay(groups, parent.size) + crossing(groups, rival.back_at, parent.size)
        <= weighted_delay(importance, rival.back_at, parent.size)
    }
  } by {
    first_bound(importance, parent, time, groups, rival.back_at, parent.size)
  }
}

proof fn bound_after_merge(
  before: Merges,
  after: Merges,
  importance: [Int],
  parent: [Size],
  time: [Int],
  host: Int,
  zone: Int,
) {
  require 0 < zone < parent.size

  spec applies = is_outward_tree(importance, parent, time)
    and before.keeps_bound(importance, parent, time)
    and has_best_rate(before.groups, zone)
    and after.follows_merge(before, host, zone, parent[zone])
  claim if applies { after.keeps_bound(importance, parent, time) }

  prove every rival: Timing {
    if applies and is_within_reach(parent, time, rival.back_at) {
      after.delay + crossing(after.groups, rival.back_at, parent.size)
        <= before.delay + crossing(before.groups, rival.back_at, parent.size)
    }
  } by {
    merge_is_safe(before.groups, after.groups, rival.back_at, host, zone)
  }
}

// What Merges.merge does.
spec fn Merges.follows_merge(self, before: Merges, host: Int, zone: Int, parent: Int) -> Bool {
  0 <= host <= parent < zone < before.merged_into.size
    and is_moved(before.groups, @groups, host, zone)
    and @delay == before.delay + before.groups[zone].importance * before.groups[host].time
    and @merged_into.size == before.merged_into.size
    and points_down(@merged_into)
    and @merged_into[host] == host
    and (every other, into in @merged_into {
      (into == other) == (other != zone and before.merged_into[other] == other)
    })
    and every rival: Timing {
      if points_earlier(before.merged_into, rival.back_at)
          and rival.back_at[parent] <= rival.back_at[zone] {
        points_earlier(@merged_into, rival.back_at) and rival.back_at[host] <= rival.back_at[zone]
      }
    }
}

// The rival's line. Ties go by number, so a zone is always behind the one that it hangs from.
spec fn is_ahead(back_at: [Int], a: Int, b: Int) -> Bool {
  0 <= a < back_at.size
    and 0 <= b < back_at.size
    and (back_at[a] < back_at[b] or (back_at[a] == back_at[b] and a < b))
}

// Each of these sums is over the first `count` groups.

spec fn own_delay(groups: [Group], count: Int) -> Int {
  if not 0 < count <= groups.size { return 0 }
  own_delay(groups, count - 1) + groups[count - 1].importance * groups[count - 1].time
}

spec fn wait(groups: [Group], back_at: [Int], zone: Int, count: Int) -> Int {
  claim result >= 0

  if not 0 < count <= groups.size { return 0 }
  wait(groups, back_at, zone, count - 1)
    + if is_ahead(back_at, count - 1, zone) { groups[count - 1].time } else { 0 }
}

spec fn crossing(groups: [Group], back_at: [Int], count: Int) -> Int {
  claim result >= 0

  if not 0 < count <= groups.size { return 0 }
  crossing(groups, back_at, count - 1)
    + groups[count - 1].importance * wait(groups, back_at, count - 1, groups.size)
}

spec fn is_between(back_at: [Int], host: Int, other: Int, zone: Int) -> Bool {
  is_ahead(back_at, host, other) and is_ahead(back_at, other, zone)
}

spec fn time_between(groups: [Group], back_at: [Int], host: Int, zone: Int, count: Int) -> Int {
  if not 0 < count <= groups.size { return 0 }
  time_between(groups, back_at, host, zone, count - 1)
    + if is_between(back_at, host, count - 1, zone) { groups[count - 1].time } else { 0 }
}

spec fn importance_between(
  groups: [Group],
  back_at: [Int],
  host: Int,
  zone: Int,
  count: Int,
) -> Int {
  if not 0 < count <= groups.size { return 0 }
  importance_between(groups, back_at, host, zone, count - 1)
    + if is_between(back_at, host, count - 1, zone) { groups[count - 1].importance } else { 0 }
}

// Before any merge, the sum is within the rival's delay.
proof fn first_bound(
  importance: [Int],
  parent: [Size],
  time: [Int],
  groups: [Group],
  back_at: [Int],
  count: Int,
) {
  require is_within_reach(parent, time, back_at), 0 <= count <= groups.size
  require groups.size == time.size, importance.size == time.size
  require every zone, group in groups {
    group.importance == importance[zone] and group.time == time[zone]
  }

  claim own_delay(groups, count) + crossing(groups, back_at, count)
    <= weighted_delay(importance, back_at, count)

  if count > 0 {
    zone = count - 1
    first_bound(importance, parent, time, groups, back_at, zone)
    wait_is_work(time, groups, back_at, zone, groups.size)
  }
}

proof fn wait_is_work(time: [Int], groups: [Group], back_at: [Int], zone: Int, count: Int) {
  require groups.size == time.size,
    back_at.size == time.size,
    0 <= zone < time.size,
    0 <= count <= time.size
  require every other, group in groups { group.time == time[other] }
  claim wait(groups, back_at, zone, count) + (if zone < count { time[zone] } else { 0 })
    <= work_done(time, back_at, back_at[zone], count)

  if count > 0 { wait_is_work(time, groups, back_at, zone, count - 1) }
}

// No group but the root's has more benefit per hour.
spec fn has_best_rate(groups: [Group], zone: Int) -> Bool {
  0 < zone < groups.size and every other in 1..groups.size {
    groups[zone].time * groups[other].importance <= groups[zone].importance * groups[other].time
  }
}

// The zone's group has moved into the host's, and the others are as they were.
spec fn is_moved(before: [Group], after: [Group], host: Int, zone: Int) -> Bool {
  after.size == before.size
    and 0 <= host < zone < before.size
    and after[host].importance == before[host].importance + before[zone].importance
    and after[host].time == before[host].time + before[zone].time
    and after[zone].importance == 0
    and after[zone].time == 0
    and every other in 0..before.size {
      other == host or other == zone or after[other] == before[other]
    }
}

spec fn is_merge(before: [Group], after: [Group], back_at: [Int], host: Int, zone: Int) -> Bool {
  is_moved(before, after, host, zone)
    and back_at.size == before.size
    and is_ahead(back_at, host, zone)
}

proof fn merge_is_safe(before: [Group], after: [Group], back_at: [Int], host: Int, zone: Int) {
  require is_merge(before, after, back_at, host, zone), has_best_rate(before, zone)
  require not is_ahead(back_at, host, 0)
  claim crossing(after, back_at, before.size) + before[zone].importance * before[host].time
    <= crossing(before, back_at, before.size)

  crossing_after_merge(before, after, back_at, host, zone, before.size)
  wait_saved(before, back_at, host, zone, before.size)
  passing_costs_nothing(before, back_at, host, zone, before.size)
}

proof fn wait_after_merge(
  before: [Group],
  after: [Group],
  back_at: [Int],
  host: Int,
  zone: Int,
  other: Int,
  count: Int,
) {
  require is_merge(before, after, back_at, host, zone), 0 <= count <= before.size
  claim wait(after, back_at, other, count)
    == wait(before, back_at, other, count)
      + (if host < count and is_ahead(back_at, host, other) { before[zone].time } else { 0 })
      - (if zone < count and is_ahead(back_at, zone, other) { before[zone].time } else { 0 })

  if count > 0 {
    wait_after_merge(before, after, back_at, host, zone, other, count - 1)
  }
}

proof fn crossing_after_merge(
  before: [Group],
  after: [Group],
  back_at: [Int],
  host: Int,
  zone: Int,
  count: Int,
) {
  require is_merge(before, after, back_at, host, zone), 0 <= count <= before.size
  claim crossing(after, back_at, count)
    == crossing(before, back_at, count)
      + before[zone].time * importance_between(before, back_at, host, zone, count)
      + (if host < count {
        before[zone].importance * wait(before, back_at, host, before.size)
      } else {
        0
      })
      - (if zone < count {
        before[zone].importance * wait(before, back_at, zone, before.size)
      } else {
        0
      })

  if count > 0 {
    crossing_after_merge(before, after, back_at, host, zone, count - 1)
    wait_after_merge(before, after, back_at, host, zone, count - 1, before.size)
  }
}

proof fn wait_saved(groups: [Group], back_at: [Int], host: Int, zone: Int, count: Int) {
  require back_at.size == groups.size, is_ahead(back_at, host, zone), 0 <= count <= groups.size
  claim wait(groups, back_at, zone, count)
    == wait(groups, back_at, host, count)
      + time_between(groups, back_at, host, zone, count)
      + (if host < count { groups[host].time } else { 0 })

  if count > 0 { wait_saved(groups, back_at, host, zone, count - 1) }
}

// The groups that are passed lose no more than the moved one gains.
proof fn passing_costs_nothing(groups: [Group], back_at: [Int], host: Int, zone: Int, count: Int) {
  require has_best_rate(groups, zone), not is_ahead(back_at, host, 0), 0 <= count <= groups.size
  claim groups[zone].time * importance_between(groups, back_at, host, zone, count)
    <= groups[zone].importance * time_between(groups, back_at, host, zone, count)

  if count > 0 {
    passing_costs_nothing(groups, back_at, host, zone, count - 1)
  }
}

// The rest shows that the queue and the trail of merges give the right group and the right host.

spec fn points_down(merged_into: [Size]) -> Bool {
  every zone, host in merged_into { host <= zone }
}

spec fn points_earlier(merged_into: [Size], back_at: [Int]) -> Bool {
  back_at.size == merged_into.size
    and every zone, host in merged_into { host < back_at.size and back_at[host] <= back_at[zone] }
}

spec fn is_shortcut(before: [Size], after: [Size]) -> Bool {
  after.size == before.size
    and points_down(after)
    and every zone, host in after { (host == zone) == (before[zone] == zone) }
}

// In any line where each zone's host was no later than it, that's still so, and `first` is no later
// than `start`.
spec fn stays_earlier(before: [Size], after: [Size], first: Int, start: Int) -> Bool {
  0 <= first <= start < before.size and every rival: Timing {
    if points_earlier(before, rival.back_at) {
      points_earlier(after, rival.back_at) and rival.back_at[first] <= rival.back_at[start]
    }
  }
}

// Each group but the root's is in the queue at its present rate, or else it's merged and empty.
spec fn Merges.are_all_queued(self, rates: [Rate]) -> Bool {
  @merged_into.size == @groups.size and every zone in 1..@groups.size {
    if @merged_into[zone] == zone {
      rates.has(@groups[zone].rate(@merged_into[zone]))
    } else {
      @groups[zone].importance == 0 and @groups[zone].time == 0
    }
  }
}

proof fn first_has_best_rate(merges: Merges, rates: [Rate], zone: Size) {
  require 0 < zone < merges.groups.size
  require every rate in rates { not is_more_urgent(rate, merges.groups[zone].rate(zone)) }
  claim if merges.are_all_queued(rates) { has_best_rate(merges.groups, zone) }
}

proof fn rates_are_ordered(rates: [Rate]) { claim is_strict_weak_order(rates, is_more_urgent) }
