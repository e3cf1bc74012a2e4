// Why each way of making a tree gives one that reaches every zone, and has no ring.

part of tree

spec fn Tree.is_for(self, damage: Damage) -> Bool {
  count = damage.importance.size
  @parent.size == count
    and @link.size == count
    and @time.size == count
    and @depths.of.size == count
    and @parent[supplied] == 0
    and @time[supplied] == 0
    and every depth in @depths.of { depth >= 0 }
}

spec fn Tree.is_hung(self, damage: Damage, zone: Int) -> Bool {
  @link.size == @parent.size
    and @time.size == @parent.size
    and is_deeper_than_parent(@parent, @depths.of, zone)
    and damage.links.get(@link[zone]) is some(link)
    and ((link.from == zone and link.to == @parent[zone])
      or (link.to == zone and link.from == @parent[zone]))
    and @time[zone] == link.time
}

spec fn Tree.depths_after_hanging(self, zone: Int) -> Depths {
  if @parent.get(zone) is some(parent)
      and @depths.of.get(parent) is some(depth)
      and zone < @depths.of.size {
    Depths { of: @depths.of.with_item_at(zone, depth + 1) }
  } else {
    @depths
  }
}

// The zones that are back hang from each other.
spec fn Tree.spans_part(self, damage: Damage, is_back: [Bool]) -> Bool {
  @is_for(damage)
    and is_back.size == @parent.size
    and is_back[supplied]
    and every zone in 1..is_back.size {
      if is_back[zone] { @is_hung(damage, zone) and is_back[@parent[zone]] }
    }
}

spec fn leads_from(damage: Damage, is_back: [Bool], link: Int, zone: Size) -> Bool {
  damage.links.get(link) is some(ends)
    and ends.ends_at(zone)
    and is_back.get(ends.other_end(zone)) is some(true)
}

spec fn is_reached(distance: [Int?], zone: Int) -> Bool { distance.get(zone) is some(some(_)) }

// The zones that have a distance hang from each other.
spec fn Tree.is_growing(self, damage: Damage, distance: [Int?]) -> Bool {
  @is_for(damage) and distance.size == @parent.size and every zone, known in distance {
    if known is some(way) {
      0 <= way <= @time.sum()
        and (zone == supplied or (@is_hung(damage, zone) and is_reached(distance, @parent[zone])))
    } else {
      @time[zone] == 0
    }
  }
}

spec fn are_offers(damage: Damage, distance: [Int?], offers: [Offer]) -> Bool {
  every offer in offers {
    offer.zone == supplied
      or (damage.links.get(offer.link) is some(link)
        and link.ends_at(offer.zone)
        and is_reached(distance, link.other_end(offer.zone)))
  }
}

// If just one of the link's ends is in the tree, the other has an offer.
spec fn is_offered(damage: Damage, distance: [Int?], offers: [Offer], link: Int) -> Bool {
  ends = damage.links.get(link) else return true
  is_reached(distance, ends.from) == is_reached(distance, ends.to) or any offer in offers {
    ends.ends_at(offer.zone) and not is_reached(distance, offer.zone)
  }
}

proof fn all_are_reached(damage: Damage, distance: [Int?], count: Int) {
  require is_reached(distance, supplied), count <= damage.importance.size
  require every link in 0..damage.links.size { is_offered(damage, distance, [], link) }
  claim every zone in 0..count { is_reached(distance, zone) }

  if count > 1 { all_are_reached(damage, distance, count - 1) }
}

// No two zones hang by the same link, so their times add up to no more than all the links'.
proof fn times_fit(damage: Damage, tree: Tree) {
  require tree.is_for(damage),
    every zone, time in tree.time { time == 0 or tree.is_hung(damage, zone) }
  claim are_amounts(tree.time) and every time in tree.time { time <= tree.time.sum() }

  times = damage.links.map(link => link.time)
  picks = range_list(0, tree.time.size)
    .map(zone => if tree.time[zone] == 0 { -1 - zone } else { Int(tree.link[zone]) })
  sums.picks_fit(times, picks)
  prove picks.map(at => times.get(at) else 0) == tree.time
}

pub proof fn spanning_tree_is_rooted(damage: Damage, tree: Tree) {
  require tree.spans(damage)
  claim is_rooted_tree(damage.importance, tree.parent, tree.time)

  times_fit(damage, tree)
}

spec fn Tree.is_rooted(self) -> Bool {
  @depths.of.size == @parent.size
    and (every depth in @depths.of { depth >= 0 })
    and every zone in 1..@parent.size { is_deeper_than_parent(@parent, @depths.of, zone) }
}

// The zone is `top`, or hangs from it by some way.
spec fn Tree.is_under(self, zone: Int, top: Int) -> Bool {
  claim if result and zone != top {
    0 < zone < @depths.of.size and 0 <= top < @depths.of.size and @depths.of[top] < @depths.of[zone]
  }

  decreases max(@depths.of.get(zone) else 0, 0)

  zone == top
    or (is_deeper_than_parent(@parent, @depths.of, zone) and @is_under(@parent[zone], top))
}

spec fn Tree.sunk(self, cut: Int, amount: Int) -> Depths {
  Depths {
    of: range_list(0, @depths.of.size)
      .map(zone => @depths.of[zone] + if @is_under(zone, cut) { amount } else { 0 }),
  }
}

// The way goes up from `start`, one zone at a time, and stops short of the supplied zone.
spec fn Tree.is_way_up(self, start: Int, way: [Size]) -> Bool {
  every at, zone in way {
    0 < zone < @parent.size
      and zone == if at == 0 { start } else { @parent.get(way[at - 1]) else 0 }
  }
}

// The zone that the way would go on to.
spec fn Tree.top_of(self, start: Int, way: [Size]) -> Int {
  if way.last() is some(last) { @parent.get(last) else 0 } else { start }
}

// Two ways up that meet only at their top have no zone that's above the other's start.
proof fn ways_part(tree: Tree, from: Int, to: Int, from_way: [Size], to_way: [Size]) {
  require tree.is_rooted(), tree.is_way_up(from, from_way), tree.is_way_up(to, to_way)
  require tree.top_of(from, from_way) == tree.top_of(to, to_way),
    from_way.is_empty() or from_way.last() != to_way.last()
  claim every cut in from_way { tree.is_under(from, cut) and not tree.is_under(to, cut) }

  prove every at, cut in from_way { tree.is_under(from, cut) and not tree.is_under(to, cut) } by {
    last = from_way[from_way.size - 1]
    way_goes_up(tree, from, from_way, 0, at)
    under_is_transitive(tree, to, cut, last)
    if to_way.last() is some(other) {
      way_goes_up(tree, to, to_way, 0, to_way.size - 1)
      under_one_child(tree, to, last, other)
    }
  }
}

proof fn way_goes_up(tree: Tree, start: Int, way: [Size], low: Int, high: Int) {
  require tree.is_rooted(), tree.is_way_up(start, way), 0 <= low <= high < way.size
  claim tree.is_under(way[low], way[high])
  decreases high - low

  if low < high { way_goes_up(tree, start, way, low + 1, high) }
}

proof fn under_is_transitive(tree: Tree, zone: Int, middle: Int, top: Int) {
  claim if tree.is_under(zone, middle) and tree.is_under(middle, top) { tree.is_under(zone, top) }
  decreases max(tree.depths.of.get(zone) else 0, 0)

  if is_deeper_than_parent(tree.parent, tree.depths.of, zone) {
    under_is_transitive(tree, tree.parent[zone], middle, top)
  }
}

proof fn under_one_child(tree: Tree, zone: Int, a: Int, b: Int) {
  require is_deeper_than_parent(tree.parent, tree.depths.of, a),
    is_deeper_than_parent(tree.parent, tree.depths.of, b)
  require tree.parent[a] == tree.parent[b]
  claim if tree.is_under(zone, a) and tree.is_under(zone, b) { a == b }
  decreases max(tree.depths.of.get(zone) else 0, 0)

  if is_deeper_than_parent(tree.parent, tree.depths.of, zone) {
    under_one_child(tree, tree.parent[zone], a, b)
  }
}
