// Laws about several calls. This file is only here for its proofs.

import ./repair { CrewCount, Effort, Network, Plan, Schedule, Situation }
import ./src/proofs/paths
import ./src/rules

// Rule 5 of NOTES.md, in terms of the package's own calls.
pub proof fn no_order_does_better_on_a_tree(network: Network, effort: Effort, order: [Int]) {
  require rules.is_forest(network)
  claim Plan.of(network, 1, effort) returns plan
    and plan.quality is :optimal
    and if Schedule.of(network, order, 1) returns rival {
      plan.schedule.total_delay <= rival.total_delay
    }
}

// A check on `is_forest` itself. It's true of any tree that's built by joining each new node to an
// earlier one, wherever the source is.
pub proof fn trees_are_forests(network: Network) {
  require network.sources.size == 1, network.edges.size == network.node_count() - 1
  require every number, edge in network.edges {
    edge.from != edge.to and max(edge.from, edge.to) == number + 1
  }

  claim rules.is_forest(network)

  paths.connection_spreads(network, rules.every_edge(network))
  prove every node in 0..network.node_count() {
    rules.is_reachable(network, node) == rules.is_reachable(network, 0)
  } by {
    reached_with_first(network, node)
  }
}

proof fn reached_with_first(network: Network, node: Int) {
  require 0 <= node <= network.edges.size
  require every number, edge in network.edges {
    edge.from != edge.to and max(edge.from, edge.to) == number + 1
  }

  claim rules.is_reachable(network, node) == rules.is_reachable(network, 0)
  decreases node

  if node > 0 {
    edge = network.edges[node - 1]
    paths.connection_spreads(network, rules.every_edge(network))
    prove rules.every_edge(network)[node - 1] == node - 1
    reached_with_first(network, min(edge.from, edge.to))
  }
}

// On any other network too, a plan is only called optimal if it is.
pub proof fn no_order_does_better(network: Network, effort: Effort, order: [Int]) {
  claim if Plan.of(network, 1, effort) returns plan
      and plan.quality is :optimal
      and Schedule.of(network, order, 1) returns rival {
    plan.schedule.total_delay <= rival.total_delay
  }
}

// No plan abandons a node that matters, or says that it's back while it has no working path.
pub proof fn nobody_is_left_in_the_dark(
  network: Network,
  crews: CrewCount,
  effort: Effort,
  node: Size,
) {
  require node < network.node_count() and network.importance[node] > 0
  claim if Plan.of(network, crews, effort) returns plan {
    plan.schedule.restored_at[node] is some(time)
      and rules.has_supply(network, plan.schedule.jobs, node, time)
  }
}

// If any order at all can restore the nodes that matter, a plan is never refused.
pub proof fn no_possible_plan_is_refused(
  network: Network,
  crews: CrewCount,
  effort: Effort,
  order: [Int],
) {
  claim if Schedule.of(network, order, crews) returns _ {
    not (Plan.of(network, crews, effort) fails _)
  }

  prove every node in 0..network.node_count() {
    if rules.is_connected(network, order, node) { rules.is_reachable(network, node) }
  } by {
    paths.connected_is_reachable(network, order, node)
  }
}

// Any effort from 0 up is accepted, and has no say in whether there's a plan.
pub proof fn every_effort_is_accepted(
  network: Network,
  crews: CrewCount,
  situation: Situation,
  effort: Int,
) {
  require 0 <= effort <= Int.max_value()
  claim (Plan.of(network, crews, effort) fails _) == (Plan.of(network, crews, 0) fails _)
  claim (Plan.from(network, situation, effort) fails _)
    == (Plan.from(network, situation, 0) fails _)
}

// Rule 5 from a situation, for an only crew or the last one left, whatever the others did first.
pub proof fn the_last_crew_does_as_well_as_it_could(
  network: Network,
  situation: Situation,
  effort: Effort,
  order: [Int],
  last: Int,
) {
  require rules.is_forest(network), 0 <= last < situation.arrivals.size
  require every crew in 0..situation.arrivals.size {
    situation.released.has(crew) == (crew != last)
  }

  require every job in situation.begun {
    job.crew == last or rules.finish_of(network, job) <= situation.now
  }

  claim if Schedule.from(network, situation, order) returns rival {
    Plan.from(network, situation, effort) returns plan
      and plan.quality is :optimal
      and plan.schedule.total_delay <= rival.total_delay
  }
}

// No crew is called off a job that it has begun, or sent to one in the past or before it's there.
pub proof fn the_past_is_never_rewritten(network: Network, situation: Situation, effort: Effort) {
  claim if Plan.from(network, situation, effort) returns plan {
    (every given in situation.begun {
      any job in plan.schedule.jobs {
        (job.edge, job.crew, job.start) == (given.edge, given.crew, given.start)
      }
    })
      and every job in plan.schedule.jobs {
        situation.begun.any(given => given.edge == job.edge)
          or (job.start >= situation.now
            and situation.arrivals.get(job.crew) is some(arrival)
            and job.start >= arrival)
      }
  }
}

// A crew that's been sent home has no job but those that it had begun.
pub proof fn nobody_is_called_back(
  network: Network,
  situation: Situation,
  effort: Effort,
  order: [Int],
) {
  claim if Plan.from(network, situation, effort) returns plan {
    lets_crews_go(situation, plan.schedule)
  }

  claim if Schedule.from(network, situation, order) returns own { lets_crews_go(situation, own) }
}

spec fn lets_crews_go(situation: Situation, schedule: Schedule) -> Bool {
  every job in schedule.jobs {
    not situation.released.has(job.crew) or any given in situation.begun {
      (job.edge, job.crew, job.start) == (given.edge, given.crew, given.start)
    }
  }
}

// Whoever is released, the jobs that have begun are the same, down to their finishes.
pub proof fn releasing_changes_no_begun_job(
  network: Network,
  situation: Situation,
  released: List<Int>,
  effort: Effort,
) {
  claim if Plan.from(network, situation, effort) returns before
      and Plan.from(network, Situation { ..situation, released }, effort) returns after {
    every job in before.schedule.jobs[..situation.begun.size] { after.schedule.jobs.has(job) }
  }
}
