// Chooses what to repair, and in what order.

import ./crews { CrewCount }
import ./damage { Damage }
import ./network { Network }
import ./schedule { CutOff, Schedule }
import ./search

// What's known about how good a plan is.
pub type Quality =
  // No schedule has a smaller total delay.
  | optimal
  // None of the small changes that the search tries makes it better.
  | locally_best
  // The search had more to try when its effort ran out.
  | out_of_effort

// A few seconds' work at most, unless the network is very large.
pub const default_effort = 20_000_000

pub type Plan { pub readonly schedule: Schedule, pub readonly quality: Quality }

// Plans repairs that restore every node that can be reached. `effort` limits the search for a
// better plan, where trying one costs about as much as it has jobs.
pub fn Plan.of(network: Network, crews: CrewCount = 1, effort: Size = default_effort) -> Plan
    fails CutOff {
  damage = Damage.of(network)
  (best, is_finished) = search.improve(damage, crews, effort)
  order = best.tree.edges(damage, best.zones)
  quality: Quality = if crews == 1 and damage.is_tree() {
    :optimal
  } else if is_finished {
    :locally_best
  } else {
    :out_of_effort
  }

  Plan { schedule: carry_out(network, order, crews), quality }
}

fn carry_out(network: Network, order: [Int], crews: CrewCount) -> Schedule {
  Schedule.of(network, order, crews) catch _ { panic("a tree has one broken edge into each zone") }
}
