// The best order for one crew on a tree, by Horn's rule (1972).
//
// Each zone starts as a group of one job. The group with the most benefit per hour should follow
// the group that it hangs from at once, so the two are merged into one, and that repeats until all
// have joined the root's. This is how a slow repair gets the credit for what's behind it.

// The zones other than the root, in the order to restore them, and one crew's total delay for that.
pub data Sequence { zones: List<Size>, delay: i128 }

// Jobs that are done back to back. They start with the zone that the group is stored under.
data Group { importance: Int, time: Int, last: Size }

// A group's benefit per hour, as an exact fraction.
data Rate { zone: Size, benefit: Int, hours: Int }

// A group that takes no time delays nobody. It counts as 1/0, since 0/0 would tie with every rate.
fn Group.rate(self, zone: Size) -> Rate {
  Rate { zone, benefit: if @time == 0 { 1 } else { @importance }, hours: @time }
}

fn is_more_urgent(a: Rate, b: Rate) -> Bool {
  (left, right) = (i128(a.benefit) * b.hours, i128(b.benefit) * a.hours)
  left > right or (left == right and a.zone < b.zone)
}

// For each zone, the lists give its importance, the zone that it hangs from, and the time to repair
// the link between them. Zone 0 is the root, whose time is 0.
pub fn best_sequence(importance: [Int], parent: [Size], time: [Int]) -> Sequence {
  count = importance.size
  var groups = List.filled_by(count, zone => Group {
    importance: importance[zone],
    time: time[zone],
    last: zone,
  })

  var merged_into = List.filled_by(count, zone => Size(zone)), next = List<Size>.filled(count, 0)
  var queue = Heap.of(List.filled_by(count - 1, at => groups[at + 1].rate(at + 1)), is_more_urgent)

  // Each zone waits for its own job, and then for those that a merge puts ahead of it.
  var delay = i128(0)
  for group in groups { delay += i128(group.importance) * group.time }

  while queue.pop(is_more_urgent) is some(rate) {
    zone = rate.zone
    group = groups[zone]
    if merged_into[zone] != zone or rate != group.rate(zone) { continue }

    host = first_of_group(edit merged_into, parent[zone])
    ahead = groups[host]
    delay += i128(group.importance) * ahead.time
    next[ahead.last] = zone
    merged_into[zone] = host
    groups[host] = Group {
      importance: ahead.importance + group.importance,
      time: ahead.time + group.time,
      last: group.last,
    }

    if host != 0 { queue.push(groups[host].rate(host), is_more_urgent) }
  }

  Sequence { zones: after_root(next), delay }
}

// Follows a zone's merges to their end, and shortens the way for next time.
fn first_of_group(edit merged_into: [Size], start: Size) -> Size {
  var zone = start
  while merged_into[zone] != zone {
    merged_into[zone] = merged_into[merged_into[zone]]
    zone = merged_into[zone]
  }

  zone
}

fn after_root(next: [Size]) -> List<Size> {
  var zones = List<Size>(), zone: Size = 0
  for _ in 1..next.size {
    zone = next[zone]
    zones.push(zone)
  }

  zones
}
