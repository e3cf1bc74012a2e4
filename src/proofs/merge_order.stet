// Why the merges end in an order of all the zones, which has just the delay that they add up.
//
// The code only keeps each group's totals. The proof also keeps where each zone is in its group,
// and when it would be back if the group were started at 0.

part of merge

// For each zone: the first zone of its group, how many are ahead of it there, and the time of their
// jobs and its own.
spec data Layout { head: List<Size>, position: List<Int>, done: List<Int> }

// The zone's group goes behind the host's, which is `ahead`.
spec fn Layout.after_merge(self, ahead: Group, host: Size, zone: Size) -> Layout {
  opaque

  claim if @position.size == @head.size and @done.size == @head.size and ahead.last < @head.size {
    result.is_after_merge(self, ahead, host, zone)
  }

  Layout {
    head: @head.map(first => if first == zone { host } else { first }),
    position: shifted(@position, @head, zone, (@position.get(ahead.last) else 0) + 1),
    done: shifted(@done, @head, zone, ahead.time),
  }
}

spec fn Layout.is_after_merge(self, before: Layout, ahead: Group, host: Int, zone: Int) -> Bool {
  count = before.head.size
  before.position.size == count
    and before.done.size == count
    and ahead.last < count
    and @head.size == count
    and @position.size == count
    and @done.size == count
    and (every at in 0..count {
      @head[at] == if before.head[at] == zone { host } else { before.head[at] }
    })
    and (every at in 0..count {
      @position[at]
        == before.position[at]
          + if before.head[at] == zone { before.position[ahead.last] + 1 } else { 0 }
    })
    and every at in 0..count {
      @done[at] == before.done[at] + if before.head[at] == zone { ahead.time } else { 0 }
    }
}

spec fn shifted(values: [Int], head: [Size], zone: Int, amount: Int) -> [Int] {
  range_list(0, min(values.size, head.size))
    .map(at => values[at] + if head[at] == zone { amount } else { 0 })
}

spec fn unmerged(merged_into: [Size]) -> Int {
  claim result >= 0

  last = merged_into.last() else return 0
  unmerged(merged_into[..merged_into.size - 1]) + if last == merged_into.size - 1 { 1 } else { 0 }
}

// The trail of merges from each zone goes toward the front of its group, and ends there.
spec fn leads_to_heads(merged_into: [Size], layout: Layout) -> Bool {
  layout.head.size == merged_into.size
    and layout.position.size == merged_into.size
    and every zone, into in merged_into {
      into < merged_into.size
        and layout.head[into] == layout.head[zone]
        and (into == zone) == (layout.head[zone] == zone)
        and layout.position[zone] >= 0
        and (into == zone or layout.position[into] < layout.position[zone])
    }
}

spec fn Merges.has_size(self, count: Int) -> Bool {
  @groups.size == count
    and @merged_into.size == count
    and @next.size == count
    and @layout.head.size == count
    and @layout.position.size == count
    and @layout.done.size == count
    and every zone in 0..count { @layout.head[zone] < count and @groups[zone].last < count }
}

// The invariant of the merges.
spec fn Merges.is_laid_out(self, importance: [Int], parent: [Size], time: [Int]) -> Bool {
  @has_size(parent.size)
    and @layout.head.get(0) == 0
    and leads_to_heads(@merged_into, @layout)
    and (every zone in 0..parent.size { @is_in_line(time, zone) })
    and (every zone in 0..parent.size { @is_behind_parent(parent, zone) })
    and (every zone in 0..parent.size { @has_totals(importance, time, zone) })
    and @has_no_shared_place()
    and @delay == weighted_delay(importance, @layout.done, parent.size)
}

// The zone is its group's last, or else `next` has the one that follows it.
spec fn Merges.is_in_line(self, time: [Int], zone: Int) -> Bool {
  Layout { head, position, done } = @layout
  if not (@has_size(time.size) and 0 <= zone < time.size) { return false }
  (group, next) = (@groups[head[zone]], @next[zone])
  head[head[zone]] == head[zone]
    and head[group.last] == head[zone]
    and position[zone] <= position[group.last]
    and 0 <= done[zone] <= group.time
    and if zone == group.last {
      done[zone] == group.time
    } else {
      next < time.size
        and head[next] == head[zone]
        and position[next] == position[zone] + 1
        and done[next] == done[zone] + time[next]
    }
}

spec fn Merges.is_behind_parent(self, parent: [Size], zone: Int) -> Bool {
  Layout { head, position, done } = @layout
  if not (@has_size(parent.size) and 0 <= zone < parent.size) { return false }
  above = parent[zone]
  head[zone] == zone
    or (above < parent.size
      and head[above] == head[zone]
      and position[above] < position[zone]
      and done[above] <= done[zone])
}

// If the zone starts a group, the group's totals are those of its members.
spec fn Merges.has_totals(self, importance: [Int], time: [Int], zone: Int) -> Bool {
  Layout { head, position, done } = @layout
  if not (@has_size(time.size) and 0 <= zone < time.size) { return false }
  head[zone] != zone
    or (position[zone] == 0
      and done[zone] == time[zone]
      and @groups[zone].importance == importance_in(importance, head, zone, time.size)
      and @groups[zone].time == importance_in(time, head, zone, time.size)
      and position[@groups[zone].last] + 1 == members(head, zone, time.size))
}

spec fn Merges.has_no_shared_place(self) -> Bool {
  @layout.position.size == @layout.head.size and every b, head in @layout.head {
    every a in 0..b {
      @layout.head[a] != head or @layout.position[a] != @layout.position[b]
    }
  }
}

// How many of the first `count` zones are in this group.
spec fn members(head: [Size], group: Int, count: Int) -> Int {
  if not 0 < count <= head.size { return 0 }
  members(head, group, count - 1) + if head[count - 1] == group { 1 } else { 0 }
}

proof fn each_is_alone(importance: [Int], time: [Int], head: [Size], count: Int) {
  require importance.size == head.size, time.size == head.size, 0 <= count <= head.size
  require every zone, first in head { first == zone }
  claim every zone in 0..head.size {
    importance_in(importance, head, zone, count)
        == (if zone < count { importance[zone] } else { 0 })
      and importance_in(time, head, zone, count) == (if zone < count { time[zone] } else { 0 })
      and members(head, zone, count) == (if zone < count { 1 } else { 0 })
  }

  if count > 0 { each_is_alone(importance, time, head, count - 1) }
}

// A total delay fits in half of an i128.
proof fn delay_fits(importance: [Int], back_at: [Int], count: Int) {
  require are_amounts(importance), back_at.size == importance.size, 0 <= count <= importance.size
  require every moment in back_at { 0 <= moment <= Int.max_value() }
  claim 0
    <= weighted_delay(importance, back_at, count)
    <= importance[..count].sum() * Int.max_value()
  claim importance[..count].sum() <= Int.max_value()

  if count > 0 { delay_fits(importance, back_at, count - 1) }
}

// What Merges.merge needs: the zone starts a group, it hangs from another, and the sums fit.
spec fn Merges.can_merge(self, zone: Int, parent: Int) -> Bool {
  if not (@has_size(@groups.size) and 0 <= zone < @groups.size and 0 <= parent < @groups.size) {
    return false
  }

  host = @layout.head[parent]
  leads_to_heads(@merged_into, @layout)
    and @layout.head[zone] == zone
    and host != zone
    and @groups[host].importance + @groups[zone].importance <= Int.max_value()
    and @groups[host].time + @groups[zone].time <= Int.max_value()
    and 0 <= @delay <= i128(Int.max_value()) * Int.max_value()
}

proof fn merge_can_go_ahead(
  merges: Merges,
  importance: [Int],
  parent: [Size],
  time: [Int],
  zone: Int,
) {
  require is_rooted_tree(importance, parent, time), merges.is_laid_out(importance, parent, time)
  require 0 < zone < parent.size, merges.merged_into[zone] == zone
  claim merges.can_merge(zone, parent[zone])

  host = merges.layout.head[parent[zone]]
  prove every depths: Depths {
    if every other in 1..parent.size { is_deeper_than_parent(parent, depths.of, other) } {
      host != zone
    }
  } by {
    head_is_highest(merges, importance, parent, time, depths.of, parent[zone])
  }

  two_groups_fit(importance, merges.layout.head, host, zone, parent.size)
  two_groups_fit(time, merges.layout.head, host, zone, parent.size)

  delay_fits(importance, merges.layout.done, parent.size)
}

proof fn head_is_highest(
  merges: Merges,
  importance: [Int],
  parent: [Size],
  time: [Int],
  depth: [Int],
  zone: Int,
) {
  require merges.is_laid_out(importance, parent, time),
    0 <= zone < parent.size,
    depth.size == parent.size
  require every other in 1..parent.size { is_deeper_than_parent(parent, depth, other) }
  claim depth[merges.layout.head[zone]] <= depth[zone]
  decreases merges.layout.position[zone]

  if merges.layout.head[zone] != zone {
    head_is_highest(merges, importance, parent, time, depth, parent[zone])
  }
}

proof fn two_groups_fit(values: [Int], head: [Size], a: Int, b: Int, count: Int) {
  require a != b,
    head.size == values.size,
    0 <= count <= values.size,
    every value in values { value >= 0 }
  claim importance_in(values, head, a, count) + importance_in(values, head, b, count)
    <= values[..count].sum()

  if count > 0 { two_groups_fit(values, head, a, b, count - 1) }
}

// What Merges.merge does, in any tree.
spec fn Merges.appends_group(self, before: Merges, host: Size, zone: Size, parent: Int) -> Bool {
  if not (before.can_merge(zone, parent) and host == before.layout.head[parent]) { return false }
  (ahead, group) = (before.groups[host], before.groups[zone])
  @has_size(before.groups.size)
    and @layout.is_after_merge(before.layout, ahead, host, zone)
    and @delay == before.delay + group.importance * ahead.time
    and @next == before.next.with_item_at(ahead.last, zone)
    and @groups[host].importance == ahead.importance + group.importance
    and @groups[host].time == ahead.time + group.time
    and @groups[host].last == group.last
    and @groups[zone].importance == 0
    and @groups[zone].time == 0
    and (every other, kept in before.groups {
      other == host or other == zone or @groups[other] == kept
    })
    and @merged_into[zone] == host
    and leads_to_heads(@merged_into.with_item_at(zone, zone), before.layout)
}

proof fn layout_after_merge(
  before: Merges,
  after: Merges,
  importance: [Int],
  parent: [Size],
  time: [Int],
  host: Size,
  zone: Size,
) {
  require is_rooted_tree(importance, parent, time), before.is_laid_out(importance, parent, time)
  require 0 < zone < parent.size, after.appends_group(before, host, zone, parent[zone])
  claim after.is_laid_out(importance, parent, time)
  claim every other, into in after.merged_into {
    (into == other) == (other != zone and before.merged_into[other] == other)
  }

  (count, head) = (parent.size, before.layout.head)
  prove before.is_in_line(time, parent[zone])
    and before.is_in_line(time, zone)
    and before.is_in_line(time, host)
  prove before.is_in_line(time, before.groups[host].last)
    and before.is_in_line(time, before.groups[zone].last)
  prove before.has_totals(importance, time, host) and before.has_totals(importance, time, zone)
  prove leads_to_heads(after.merged_into, after.layout)
  prove every other in 0..count { after.is_in_line(time, other) }

  prove every other in 0..count { after.is_behind_parent(parent, other) }

  prove every other in 0..count { after.has_totals(importance, time, other) } by {
    totals_after_merge(importance, head, after.layout.head, host, zone, other, count)
    totals_after_merge(time, head, after.layout.head, host, zone, other, count)
  }

  prove every b in 0..count {
    every a in 0..b {
      after.layout.head[a] != after.layout.head[b]
        or after.layout.position[a] != after.layout.position[b]
    }
  } by {
    prove before.is_in_line(time, a) and before.is_in_line(time, b)
  }

  delay_after_shift(importance, before.layout, after.layout, before.groups[host], host, zone, count)
}

proof fn totals_after_merge(
  values: [Int],
  before: [Size],
  after: [Size],
  host: Size,
  zone: Size,
  other: Int,
  count: Int,
) {
  require host != zone,
    before.size == values.size,
    after.size == values.size,
    0 <= count <= values.size
  require every at, first in before {
    after[at] == if first == zone { host } else { first }
  }

  claim if other != zone {
    importance_in(values, after, other, count)
        == importance_in(values, before, other, count)
          + (if other == host { importance_in(values, before, zone, count) } else { 0 })
      and members(after, other, count)
        == members(before, other, count)
          + (if other == host { members(before, zone, count) } else { 0 })
  }

  if count > 0 {
    totals_after_merge(values, before, after, host, zone, other, count - 1)
  }
}

proof fn delay_after_shift(
  importance: [Int],
  before: Layout,
  after: Layout,
  ahead: Group,
  host: Int,
  zone: Int,
  count: Int,
) {
  require after.is_after_merge(before, ahead, host, zone),
    before.head.size == importance.size,
    0 <= count <= importance.size
  claim weighted_delay(importance, after.done, count)
    == weighted_delay(importance, before.done, count)
      + importance_in(importance, before.head, zone, count) * ahead.time

  if count > 0 {
    delay_after_shift(importance, before, after, ahead, host, zone, count - 1)
  }
}

proof fn one_fewer_unmerged(before: [Size], after: [Size], zone: Int) {
  require after.size == before.size, zone >= 0
  require every other, into in after {
    (into == other) == (other != zone and before[other] == other)
  }

  claim unmerged(after)
    == unmerged(before) - if zone < before.size and before[zone] == zone { 1 } else { 0 }

  if before.size > 0 {
    one_fewer_unmerged(before[..before.size - 1], after[..after.size - 1], zone)
  }
}

// From the root, `next` goes through one position after another.
spec fn is_one_line(next: [Size], position: [Int]) -> Bool {
  next.size > 0 and position.size == next.size and position[0] == 0 and every zone, at in position {
    0 <= at < next.size
      and (at == next.size - 1 or (next[zone] < next.size and position[next[zone]] == at + 1))
  }
}

spec fn follows_line(next: [Size], position: [Int], zones: [Size]) -> Bool {
  every at, zone in zones {
    position.get(zone) == at + 1 and next.get(zone_before(zones, at)) == zone
  }
}

proof fn all_have_joined_root(merges: Merges, importance: [Int], parent: [Size], time: [Int]) {
  require is_rooted_tree(importance, parent, time),
    merges.is_laid_out(importance, parent, time),
    merges.are_all_queued([])
  claim every first in merges.layout.head { first == 0 }
  claim is_one_line(merges.next, merges.layout.position)
  claim merges.layout.position[merges.groups[0].last] == parent.size - 1

  all_are_members(merges.layout.head, parent.size)
}

proof fn all_are_members(head: [Size], count: Int) {
  require 0 <= count <= head.size, every first in head { first == 0 }
  claim members(head, 0, count) == count
}

proof fn root_group_is_the_order(
  merges: Merges,
  importance: [Int],
  parent: [Size],
  time: [Int],
  zones: [Size],
) {
  require is_rooted_tree(importance, parent, time),
    merges.is_laid_out(importance, parent, time),
    merges.are_all_queued([])
  require zones.size == parent.size - 1, follows_line(merges.next, merges.layout.position, zones)
  claim is_top_down(parent, zones)
  claim any timing: Timing {
    is_back_to_back(parent, time, zones, timing.back_at)
      and merges.delay == weighted_delay(importance, timing.back_at, importance.size)
  }

  Layout { position, done, .. } = merges.layout
  all_have_joined_root(merges, importance, parent, time)
  prove merges.has_totals(importance, time, 0)
  prove every zone in 1..parent.size { position[zone] > 0 and zones[position[zone] - 1] == zone }
  prove has_each_zone(zones, parent.size)

  prove every at, zone in zones { done[zone] == done[zone_before(zones, at)] + time[zone] }
}
