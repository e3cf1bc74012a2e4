// A choice of links to repair, with just one way from the supplied zone to each of the others.

import ./crews { CrewCount }
import ./damage { Damage, supplied }
import ./merge { Sequence, best_sequence, is_rooted_tree }
import ./network { Network }
import ./rules
import ./schedule { Schedule }

// For each zone: the one that it hangs from, and the position and the repair time of the link
// between them. The supplied zone has no link, and its entries are all 0.
pub type Tree {
  pub readonly parent: List<Size>,
  pub readonly link: List<Size>,
  pub readonly time: List<Int>,
}

// The quickest way to restore zones in this order, where each hangs from one that's back before it.
// Each zone has to have a link to the supplied zone or to an earlier one.
pub fn Tree.for_order(damage: Damage, zones: [Size]) -> Tree {
  var tree = Tree.unlinked(damage), is_back = List.filled(damage.zone_count(), false)
  is_back[supplied] = true
  for zone in zones {
    var quickest: Size? = none
    for link in damage.links_at[zone] {
      if not is_back[damage.links[link].other_end(zone)] { continue }
      if quickest is some(best) and damage.links[best].time <= damage.links[link].time { continue }
      quickest = link
    }

    tree.hang(damage, zone, quickest else panic("the order restores a neighbor of each zone first"))
    is_back[zone] = true
  }

  tree
}

// A link that could join a zone to a growing tree.
data Offer { cost: i128, zone: Size, link: Size }

fn is_cheaper(a: Offer, b: Offer) -> Bool { (a.cost, a.link) < (b.cost, b.link) }

// Grows a tree from the supplied zone, always by the cheapest link. A link costs its own time, plus
// this percentage of the time on the way to it. So 0 gives the least work in all, as Prim's
// algorithm does, and 100 gives each zone its shortest path, as Dijkstra's does.
pub fn Tree.grow(damage: Damage, percentage: Int) -> Tree {
  var tree = Tree.unlinked(damage), queue = Heap<Offer>()
  var distance = List<Int?>.filled(damage.zone_count(), none)
  queue.push(Offer { cost: 0, zone: supplied, link: 0 }, is_cheaper)
  while queue.pop(is_cheaper) is some(offer) {
    zone = offer.zone
    if distance[zone] is not none { continue }
    if zone != supplied { tree.hang(damage, zone, offer.link) }
    way = tree.time[zone] + (distance[tree.parent[zone]] else 0)
    distance[zone] = way

    for link in damage.links_at[zone] {
      neighbor = damage.links[link].other_end(zone)
      if distance[neighbor] is not none { continue }
      cost = i128(way) * percentage + i128(damage.links[link].time) * 100
      queue.push(Offer { cost, zone: neighbor, link }, is_cheaper)
    }
  }

  tree
}

// Brings in a spare link at `entry`, and drops the one that `cut` hangs by. Either `entry` is
// `cut`, or it's below it, and then the supply runs the other way between them.
pub data Exchange { link: Size, entry: Size, cut: Size }

// The ways to use a spare link in place of another, which is one for each link on the ring that it
// closes. It also returns the number of steps that it took to find them.
pub fn Tree.exchanges_for(self, damage: Damage, link: Size) -> (List<Exchange>, Int) {
  (from, to) = (damage.links[link].from, damage.links[link].to)
  var from_way = @way_up(from), to_way = @way_up(to)
  steps = from_way.size + to_way.size
  while not from_way.is_empty() and from_way.last() == to_way.last() {
    _ = from_way.pop()
    _ = to_way.pop()
  }

  exchanges = from_way.map(cut => Exchange { link, entry: from, cut })
    + to_way.map(cut => Exchange { link, entry: to, cut })
  (exchanges, steps)
}

pub fn Tree.has(self, damage: Damage, link: Size) -> Bool {
  [damage.links[link].from, damage.links[link].to].any(
    zone => zone != supplied and @link[zone] == link
  )
}

pub fn Tree.after(self, damage: Damage, exchange: Exchange) -> Tree {
  var tree = copy self, zone = exchange.entry, link = exchange.link
  loop {
    tree.hang(damage, zone, link)
    if zone == exchange.cut { return tree }
    (zone, link) = (@parent[zone], @link[zone])
  }
}

// A zone and those above it, without the supplied one.
fn Tree.way_up(self, start: Size) -> List<Size> {
  var way = List<Size>(), zone = start
  while zone != supplied {
    way.push(zone)
    zone = @parent[zone]
  }

  way
}

pub fn Tree.best_sequence(self, damage: Damage) -> Sequence {
  proved require is_rooted_tree(damage.importance, @parent, @time)

  best_sequence(damage.importance, @parent, @time)
}

// The schedule that starts on the zones' links in this order.
pub fn Tree.schedule(
  self,
  network: Network,
  damage: Damage,
  zones: [Size],
  crews: CrewCount,
) -> Schedule {
  claim rules.is_sound(network, crews, result)

  order = zones.map(zone => damage.links[@link[zone]].edge)
  Schedule.of(network, order, crews) catch _ { panic("a tree has one broken edge into each zone") }
}

fn Tree.unlinked(damage: Damage) -> Tree {
  count = damage.zone_count()
  Tree { parent: List.filled(count, 0), link: List.filled(count, 0), time: List.filled(count, 0) }
}

fn Tree.hang(edit self, damage: Damage, zone: Size, link: Size) {
  @parent[zone] = damage.links[link].other_end(zone)
  @link[zone] = link
  @time[zone] = damage.links[link].time
}
