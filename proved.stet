// Laws about several calls. This file is only here for its proofs.

import ./repair { CrewCount, Network, Plan, Schedule }
import ./src/rules

// Rule 5 of NOTES.md, in terms of the package's own calls.
pub proof fn no_order_does_better(network: Network, effort: Size, order: [Int]) {
  claim if Plan.of(network, 1, effort) returns plan
      and plan.quality is :optimal
      and Schedule.of(network, order, 1) returns rival {
    plan.schedule.total_delay <= rival.total_delay
  }
}

// No plan abandons a node that matters, or says that it's back while it has no working path.
pub proof fn nobody_is_left_in_the_dark(
  network: Network,
  crews: CrewCount,
  effort: Size,
  node: Size,
) {
  require node < network.node_count() and network.importance[node] > 0
  claim if Plan.of(network, crews, effort) returns plan {
    plan.schedule.restored_at[node] is some(time)
      and rules.has_supply(network, plan.schedule.jobs, node, time)
  }
}
