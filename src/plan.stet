// Chooses what to repair, and in what order.

import ./crews { CrewCount }
import ./damage { Damage }
import ./network { Network }
import ./schedule { CutOff, Schedule }
import ./tree { Tree }

// What's known about how good a plan is.
pub type Quality =
  // No schedule has a smaller total delay.
  | optimal
  // It's the first one that was tried.
  | unimproved

pub type Plan { pub readonly schedule: Schedule, pub readonly quality: Quality }

// Plans repairs that restore every node that can be reached.
pub fn Plan.of(network: Network, crews: CrewCount = 1) -> Plan fails CutOff {
  damage = Damage.of(network)
  tree = Tree.outward(damage)
  order = tree.edges(damage, tree.best_sequence(damage).zones)
  quality: Quality = if crews == 1 and damage.is_tree() { :optimal } else { :unimproved }
  Plan { schedule: carry_out(network, order, crews), quality }
}

fn carry_out(network: Network, order: [Int], crews: CrewCount) -> Schedule {
  Schedule.of(network, order, crews) catch _ { panic("a tree has one broken edge into each zone") }
}
