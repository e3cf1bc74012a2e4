// A choice of links to repair, with just one way from the supplied zone to each of the others.

part proofs/tree_shape, proofs/tree_supply

import ./damage { Damage, supplied }
import ./merge {
  Depths, Sequence, are_amounts, best_sequence, has_each_zone, is_deeper_than_parent,
  is_rooted_tree, is_top_down,
}
import ./network { Network }
import ./outset { Outset }
import ./proofs/paths
import ./proofs/sums
import ./rules
import ./schedule { Schedule, schedule_after }
import ./timing { are_times }

// For each zone: the one that it hangs from, and the position and the repair time of the link
// between them. The supplied zone has no link, and its entries are all 0.
pub type Tree {
  pub readonly parent: List<Size>,
  pub readonly link: List<Size>,
  pub readonly time: List<Int>,
  depths: ProofOnly<Depths>,
}

// Each zone hangs by one of its own links, and in the end from the supplied zone.
pub spec fn Tree.spans(self, damage: Damage) -> Bool {
  @is_for(damage) and every zone in 1..@parent.size { @is_hung(damage, zone) }
}

pub spec fn Tree.edge_into(self, damage: Damage, zone: Int) -> Int {
  if @link.get(zone) is some(at) and damage.links.get(at) is some(link) { link.edge } else { -1 }
}

// Each zone has a link to the supplied zone or to an earlier one.
pub spec fn can_be_restored(damage: Damage, zones: [Size]) -> Bool {
  has_each_zone(zones, damage.importance.size) and every at, zone in zones {
    any link in damage.links {
      link.ends_at(zone)
        and (link.other_end(zone) == supplied or zones[..at].has(link.other_end(zone)))
    }
  }
}

// The quickest way to restore zones in this order, where each hangs from one that's back before it.
pub fn Tree.for_order(damage: Damage, zones: [Size]) -> Tree {
  proved require can_be_restored(damage, zones)
  claim result.spans(damage)
  claim never panics
  claim terminates

  var tree = Tree.unlinked(damage), is_back = List.filled(damage.zone_count(), false)
  is_back[supplied] = true
  for at, zone in zones {
    invariant tree.spans_part(damage, is_back)
    invariant every other, has_supply in is_back {
      has_supply == (other == supplied or any done in 0..at { zones[done] == other })
    }

    var quickest: Size? = none
    for tried, link in damage.links_at[zone] {
      invariant if quickest is some(best) {
        leads_from(damage, is_back, best, zone)
      } else {
        every done in 0..tried {
          not leads_from(damage, is_back, damage.links_at[zone][done], zone)
        }
      }

      if not is_back[damage.links[link].other_end(zone)] { continue }
      if quickest is some(best) and damage.links[best].time <= damage.links[link].time { continue }
      quickest = link
    }

    tree.hang(damage, zone, quickest else panic("the order restores a neighbor of each zone first"))
    is_back[zone] = true
  }

  tree
}

// A link that could join a zone to a growing tree.
data Offer { cost: i128, zone: Size, link: Size }

fn is_cheaper(a: Offer, b: Offer) -> Bool { (a.cost, a.link) < (b.cost, b.link) }

// Grows a tree from the supplied zone, always by the cheapest link. A link costs its own time, plus
// this percentage of the time on the way to it. So 0 gives the least work in all, as Prim's
// algorithm does, and 100 gives each zone its shortest path, as Dijkstra's does. A link that's
// under way is no work, so its own time only counts as part of the way.
pub fn Tree.grow(damage: Damage, percentage: Int) -> Tree {
  proved require 0 <= percentage <= 100
  claim result.spans(damage)
  claim never panics
  claim terminates

  Tree.grow_by(damage, (link, way) => {
    own_share = if damage.links[link].is_under_way { percentage } else { 100 }
    i128(way) * percentage + i128(damage.links[link].time) * own_share
  })
}

// The ways by which the supply first gets to each zone, given when each link works. Of links that
// work at the same time, it takes one that's under way.
pub fn Tree.first_ways(damage: Damage, works_from: [i128]) -> Tree {
  proved require works_from.size == damage.links.size, are_times(works_from)
  claim result.spans(damage)
  claim never panics
  claim terminates

  Tree.grow_by(damage, (link, _) => {
    2 * works_from[link] + if damage.links[link].is_under_way { 0 } else { 1 }
  })
}

// `cost_of` is given a link and the time on the way to it.
fn Tree.grow_by(damage: Damage, cost_of: fn(Size, Int) -> i128) -> Tree {
  claim result.spans(damage)

  var tree = Tree.unlinked(damage), queue = Heap<Offer>()
  var distance = List<Int?>.filled(damage.zone_count(), none)
  queue.push(Offer { cost: 0, zone: supplied, link: 0 }, is_cheaper)
  while queue.pop(is_cheaper) is some(offer) {
    decreases (distance.count(way => way is none), queue.size)
    invariant tree.is_growing(damage, distance) and are_offers(damage, distance, queue.items())
    invariant distance[supplied] is not none
      or (queue.size > 0 and every way in distance { way is none })
    invariant every link in 0..damage.links.size {
      is_offered(damage, distance, queue.items(), link)
    }

    zone = offer.zone
    if distance[zone] is not none { continue }
    if zone != supplied { tree.hang(damage, zone, offer.link) }
    proof times_fit(damage, tree)
    way = tree.time[zone] + (distance[tree.parent[zone]] else 0)
    distance[zone] = way

    for at, link in damage.links_at[zone] {
      invariant are_offers(damage, distance, queue.items())
      invariant every other, ends in damage.links {
        ends.ends_at(zone) or is_offered(damage, distance, queue.items(), other)
      }

      invariant every done in 0..at {
        is_offered(damage, distance, queue.items(), damage.links_at[zone][done])
      }

      neighbor = damage.links[link].other_end(zone)
      if distance[neighbor] is not none { continue }
      queue.push(Offer { cost: cost_of(link, way), zone: neighbor, link }, is_cheaper)
    }
  }

  proof all_are_reached(damage, distance, damage.zone_count())
  tree
}

// Brings in a spare link at `entry`, and drops the one that `cut` hangs by. Either `entry` is
// `cut`, or it's below it, and then the supply runs the other way between them.
pub data Exchange { link: Size, entry: Size, cut: Size }

// The ways to use a spare link in place of another, which is one for each link on the ring that it
// closes. It also returns the number of steps that it took to find them.
pub fn Tree.exchanges_for(self, damage: Damage, link: Size) -> (List<Exchange>, Int) {
  proved require @spans(damage), link < damage.links.size
  claim result.1 >= 0 and every exchange in result.0 { @allows(damage, exchange) }
  claim never panics
  claim terminates

  (from, to) = (damage.links[link].from, damage.links[link].to)
  var from_way = @way_up(from), to_way = @way_up(to)
  steps = from_way.size + to_way.size
  while not from_way.is_empty() and from_way.last() == to_way.last() {
    // The two ways always stop just short of the same zone.
    invariant @top_of(from, from_way) == @top_of(to, to_way)

    _ = from_way.pop()
    _ = to_way.pop()
  }

  proof ways_part(self, from, to, from_way, to_way)
  proof ways_part(self, to, from, to_way, from_way)
  exchanges = from_way.map(cut => Exchange { link, entry: from, cut })
    + to_way.map(cut => Exchange { link, entry: to, cut })
  (exchanges, steps)
}

pub fn Tree.has(self, damage: Damage, link: Size) -> Bool {
  [damage.links[link].from, damage.links[link].to].any(
    zone => zone != supplied and @link[zone] == link
  )
}

// Whether it reaches the ends of some link that's under way by other links.
pub fn Tree.goes_round(self, damage: Damage) -> Bool {
  damage.under_way.any(link => not @has(damage, link))
}

pub fn Tree.after(self, damage: Damage, exchange: Exchange) -> Tree {
  proved require @spans(damage), @allows(damage, exchange)
  claim result.spans(damage)
  claim never panics
  claim terminates

  var tree = copy self, zone = exchange.entry, link = exchange.link

  // For the proof, all that's under the cut first sinks so deep that hanging a zone only lifts it.
  spec deep = @depths.of[damage.links[link].other_end(zone)] + @depths.of[zone] + 1
  tree.depths = proof_only(@sunk(exchange.cut, deep))
  loop {
    decreases @depths.of[zone]
    invariant tree.spans(damage) and 0 < zone < @parent.size and @is_under(zone, exchange.cut)
    invariant link < damage.links.size and damage.links[link].ends_at(zone)
    invariant tree.depths.of[damage.links[link].other_end(zone)] + @depths.of[zone] < deep
    invariant every other in 0..@parent.size {
      if @is_under(other, exchange.cut) and @depths.of[other] <= @depths.of[zone] {
        tree.depths.of[other] >= deep
      }
    }

    tree.hang(damage, zone, link)
    if zone == exchange.cut { return tree }
    (zone, link) = (@parent[zone], @link[zone])
  }
}

// A zone and those above it, without the supplied one.
fn Tree.way_up(self, start: Size) -> List<Size> {
  proved require @is_rooted(), start < @parent.size
  claim @is_way_up(start, result) and @top_of(start, result) == supplied
  claim never panics
  claim terminates

  var way = List<Size>(), zone = start
  while zone != supplied {
    decreases @depths.of[zone]

    way.push(zone)
    zone = @parent[zone]
  }

  way
}

pub fn Tree.best_sequence(self, damage: Damage) -> Sequence {
  proved require @spans(damage)
  claim is_top_down(@parent, result.zones) and result.delay >= 0
  claim never panics
  claim terminates

  proof spanning_tree_is_rooted(damage, self)
  best_sequence(damage.importance, @parent, @time)
}

// The same if the jobs under way were done already.
pub fn Tree.best_sequence_of_new_jobs(self, damage: Damage) -> Sequence {
  proved require @spans(damage)
  claim is_top_down(@parent, result.zones)
  claim never panics
  claim terminates

  proof spanning_tree_is_rooted(damage, self)
  var time = copy @time
  for zone in 1..time.size {
    if damage.links[@link[zone]].is_under_way { time[zone] = 0 }
  }

  best_sequence(damage.importance, @parent, time)
}

// The links of these zones that need a crew, in the same order.
pub fn Tree.new_jobs(self, damage: Damage, zones: [Size]) -> List<Size> {
  proved require @spans(damage), has_each_zone(zones, @parent.size)
  claim every link in result { link < damage.links.size }
  claim never panics

  zones.map(zone => @link[zone]).filter(link => not damage.links[link].is_under_way)
}

// The schedule that starts on the zones' links in this order. The damage is that of `left`.
pub fn Tree.schedule(
  self,
  network: Network,
  outset: Outset,
  left: ProofOnly<Network>,
  damage: Damage,
  zones: [Size],
) -> Schedule {
  proved require outset.suits(network), outset.leaves(network, left)
  proved require damage.describes(left), damage.has_under_way(outset.begun)
  proved require @spans(damage), has_each_zone(zones, @parent.size)
  proved require rules.left_waiting(left, rules.every_edge(left)).is_empty()
  claim rules.is_sound(network, outset.free_at.size, result)
    and outset.is_kept_in_order_by(result.jobs)
  claim rules.restores_all_in_reach(network, result)
  claim if outset.is_alone() {
    outset.goes_straight_on(result.jobs)
      and result.jobs.map(job => job.edge)
        == outset.begun_edges() + zones.map(zone => @edge_into(damage, zone))
  }

  claim never panics
  claim terminates

  order = @new_jobs(damage, zones).map(link => damage.links[link].edge)
  spec edges = zones.map(zone => @edge_into(damage, zone))
  proof tree_connects_all(left, damage, self, zones, edges)
  proof new_jobs_are_unbegun(damage, self, outset, zones)
  proof rest_connects_all(network, outset, left, edges, order)
  schedule = schedule_after(network, outset, order) catch _ {
    panic("a tree has one broken edge into each zone")
  }

  proof paths.restored_if_connected(
    network,
    outset.begun_edges() + order,
    schedule.jobs,
    schedule.restored_at,
  )
  schedule
}

fn Tree.unlinked(damage: Damage) -> Tree {
  count = damage.zone_count()
  Tree {
    parent: List.filled(count, 0),
    link: List.filled(count, 0),
    time: List.filled(count, 0),
    depths: proof_only(Depths { of: range_list(0, count).map(_ => 0) }),
  }
}

fn Tree.hang(edit self, damage: Damage, zone: Size, link: Size) {
  @parent[zone] = damage.links[link].other_end(zone)
  @link[zone] = link
  @time[zone] = damage.links[link].time
  @depths = proof_only(@depths_after_hanging(zone))
}

// The spare link reaches what's under the cut, from a zone that isn't.
pub spec fn Tree.allows(self, damage: Damage, exchange: Exchange) -> Bool {
  Exchange { link, entry, cut } = exchange
  link < damage.links.size
    and damage.links[link].ends_at(entry)
    and 0 < cut < @parent.size
    and @is_under(entry, cut)
    and not @is_under(damage.links[link].other_end(entry), cut)
}
