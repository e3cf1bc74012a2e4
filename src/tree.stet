// A choice of links to repair, with just one way from the supplied zone to each of the others.

import ./damage { Damage, supplied }
import ./merge { Sequence, best_sequence }

// For each zone: the one that it hangs from, and the position and the repair time of the link
// between them. The supplied zone has no link, and its entries are all 0.
pub type Tree {
  pub readonly parent: List<Size>,
  pub readonly link: List<Size>,
  pub readonly time: List<Int>,
}

// The quickest way to restore zones in this order, where each hangs from one that's back before it.
// Each zone has to have a link to the supplied zone or to an earlier one.
pub fn Tree.for_order(damage: Damage, zones: [Size]) -> Tree {
  var tree = Tree.unlinked(damage), is_back = List.filled(damage.zone_count(), false)
  is_back[supplied] = true
  for zone in zones {
    var quickest: Size? = none
    for link in damage.links_at[zone] {
      if not is_back[damage.links[link].other_end(zone)] { continue }
      if quickest is some(best) and damage.links[best].time <= damage.links[link].time { continue }
      quickest = link
    }

    tree.hang(damage, zone, quickest else panic("the order restores a neighbor of each zone first"))
    is_back[zone] = true
  }

  tree
}

// The tree that takes the zones in the order of their numbers.
pub fn Tree.outward(damage: Damage) -> Tree {
  Tree.for_order(damage, List.filled_by(damage.zone_count() - 1, at => Size(at + 1)))
}

pub fn Tree.best_sequence(self, damage: Damage) -> Sequence {
  best_sequence(damage.importance, @parent, @time)
}

// The edges to repair, to restore these zones.
pub fn Tree.edges(self, damage: Damage, zones: [Size]) -> List<Int> {
  zones.map(zone => damage.links[@link[zone]].edge)
}

fn Tree.unlinked(damage: Damage) -> Tree {
  count = damage.zone_count()
  Tree { parent: List.filled(count, 0), link: List.filled(count, 0), time: List.filled(count, 0) }
}

fn Tree.hang(edit self, damage: Damage, zone: Size, link: Size) {
  @parent[zone] = damage.links[link].other_end(zone)
  @link[zone] = link
  @time[zone] = damage.links[link].time
}
