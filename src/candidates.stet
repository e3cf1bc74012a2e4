// A plan in the planner's own terms, and the ways to make one. timing.stet says how times and
// `waits` are counted.

import ./damage { Damage }
import ./merge { Sequence, has_each_zone, is_top_down }
import ./timing { are_links, are_waits, finish_times, shared_delay }
import ./tree { Exchange, Tree }

// A tree, the order in which to start on its zones' links, and the total delay that comes of that.
// It's overtaken if a job under way that isn't in the tree would bring a zone back sooner, and then
// the real delay may be less.
pub data Candidate { tree: Tree, zones: List<Size>, delay: i128, is_overtaken: Bool }

// The tree reaches every zone, and the order has them all.
pub spec fn Candidate.is_whole(self, damage: Damage) -> Bool {
  @tree.spans(damage) and has_each_zone(@zones, damage.importance.size) and @delay >= 0
}

// Whether several crews have a part in the work. One that's been released has no wait, but may
// still have a job under way.
pub fn is_shared(damage: Damage, waits: [Int]) -> Bool {
  waits.size > 1 or not damage.under_way.is_empty()
}

// The tree with its best order for one crew, which is a good start for several too.
pub fn candidate(damage: Damage, waits: [Int], take tree: Tree) -> Candidate {
  proved require are_waits(waits), tree.spans(damage)
  claim result.is_whole(damage) and is_top_down(result.tree.parent, result.zones)
  claim never panics
  claim terminates

  Sequence { zones, delay } = tree.best_sequence(damage)
  if not is_shared(damage, waits) { return Candidate { tree, zones, delay, is_overtaken: false } }
  (shared, is_overtaken) = shared_delay(damage, waits, tree, zones, zones)

  // That order puts off what's behind a job under way as if the crew had that job to do. For the
  // last crew, it's often better not to put it off at all.
  if waits.size == 1 {
    eager = in_order(damage, waits, tree, tree.best_sequence_of_new_jobs(damage).zones)
    if eager.delay < shared { return eager }
  }

  Candidate { tree, zones, delay: shared, is_overtaken }
}

// The candidate whose job on the new link takes the place of the one on the link that's dropped.
pub fn exchanged_in_place(
  damage: Damage,
  waits: [Int],
  before: Candidate,
  exchange: Exchange,
) -> Candidate {
  proved require are_waits(waits), before.is_whole(damage), before.tree.allows(damage, exchange)
  claim result.is_whole(damage)
  claim never panics
  claim terminates

  tree = before.tree.after(damage, exchange)
  var place = List.filled(damage.zone_count(), 0)
  for at, zone in before.zones { place[zone] = at }

  // Where the supply has turned round, a zone has the link that its new parent had.
  var zones = copy before.zones
  zones.sort_by_int(zone => {
    if zone == exchange.entry { return place[exchange.cut] }
    place[if tree.link[zone] == before.tree.link[zone] { zone } else { tree.parent[zone] }]
  })

  proof reordering_keeps_zones(before.zones, zones, damage.importance.size)
  in_order(damage, waits, tree, zones)
}

// The candidate whose tree has the ways that the supply really takes, given these new jobs. That
// leaves out any whose ends are joined by the time that it finishes. The others then only finish
// sooner, so those are still the first ways, and it's never overtaken.
pub fn by_first_ways(damage: Damage, waits: [Int], jobs: [Size]) -> Candidate {
  proved require are_waits(waits), are_links(damage, jobs)
  claim result.is_whole(damage)
  claim never panics
  claim terminates

  tree = Tree.first_ways(damage, finish_times(damage, waits, jobs))
  var place = List.filled(damage.links.size, -1)
  for at, link in jobs { place[link] = at }

  var placed =
    List.filled_by(damage.zone_count() - 1, at => (place[tree.link[at + 1]], Size(at + 1)))
  prove every zone in 1..damage.importance.size { placed[zone - 1].1 == zone }
  placed.sort_by_int(entry => entry.0)
  zones = placed.map(entry => entry.1)
  in_order(damage, waits, tree, zones)
}

pub fn in_order(
  damage: Damage,
  waits: [Int],
  take tree: Tree,
  take zones: List<Size>,
) -> Candidate {
  proved require are_waits(waits), tree.spans(damage), has_each_zone(zones, damage.importance.size)
  claim result.is_whole(damage) and result.tree.parent == tree.parent and result.zones == zones
  claim never panics
  claim terminates

  (delay, is_overtaken) = shared_delay(damage, waits, tree, zones, tree.best_sequence(damage).zones)
  Candidate { tree, zones, delay, is_overtaken }
}

pub proof fn reordering_keeps_zones(before: [Size], after: [Size], zone_count: Int) {
  require has_each_zone(before, zone_count), is_permutation(after, before)
  claim has_each_zone(after, zone_count)
}
