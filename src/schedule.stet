// What comes of repairing some edges in a given order.

part proofs/rest

import ./crews { CrewCount, Job, OrderError, assign_jobs }
import ./network { Network }
import ./outset { Outset, listing_is_ignored }
import ./proofs/paths
import ./restoration { restoration_times }
import ./rules { counts_as_restored, delay_of, has_supply, works_at }
import ./situation { Situation, SituationError }

pub type Schedule {
  // In the order that they start, with any begun ones first.
  pub readonly jobs: List<Job>,
  // For each node, when it comes back. That's 0 for one that never lost its supply, and none for
  // one that's left cut off, which only a node of importance 0 may be.
  pub readonly restored_at: List<Int?>,
  // The sum of each node's importance times the time that it comes back.
  pub readonly total_delay: i128,
}

// These nodes have some importance and would wait forever, so there's no total delay.
pub data CutOff { nodes: List<Int> }

CutOff is Shown {
  fn text(self) -> Text { "no source ever reaches these nodes: {@nodes}" }
}

// Repairs the edges whose numbers are in `order`, giving each to the crew that's free first.
pub fn Schedule.of(network: Network, order: [Int], crews: CrewCount = 1) -> Schedule
    fails OrderError | CutOff {
  claim if succeeds { rules.is_sound(network, crews, result) }
  claim if succeeds { result.jobs.map(job => job.edge) == order }
  claim if succeeds and crews == 1 { rules.has_no_pause(result.jobs) }

  // It's refused just when the order is at fault or leaves someone waiting, and it says which.
  claim (fails OrderError(_)) == not rules.is_valid_order(network, order)
  claim if fails OrderError(error) { rules.is_fault_of_order(network, [], order, error) }
  claim if fails CutOff(cut_off) { cut_off.nodes == rules.left_waiting(network, order) }
  claim succeeds
    == (rules.is_valid_order(network, order) and rules.left_waiting(network, order).is_empty())
  claim never panics
  claim terminates

  schedule_after(network, Outset.first(network, crews), order)
}

// The same from a situation, where `order` names only the new jobs. The schedule covers the whole
// outage.
pub fn Schedule.from(network: Network, situation: Situation, order: [Int]) -> Schedule
    fails SituationError | OrderError | CutOff {
  claim if succeeds { rules.is_sound(network, situation.arrivals.size, result) }
  claim if succeeds { rules.goes_on_from(network, situation, result.jobs) }
  claim if succeeds {
    result.jobs[situation.begun.size..].map(job => job.edge) == order
  }

  spec is_valid = rules.is_valid_situation(network, situation)
  claim (fails SituationError(_)) == not is_valid
  claim if fails SituationError(error) { rules.is_fault_of_situation(network, situation, error) }

  // Otherwise it fails when an order that starts with the begun jobs would.
  spec begun = situation.begun.map(job => job.edge)
  spec whole = begun + order
  claim (fails OrderError(_)) == (is_valid and not rules.is_valid_order(network, whole))
  claim if fails OrderError(error) { rules.is_fault_of_order(network, begun, order, error) }
  claim if fails CutOff(cut_off) { cut_off.nodes == rules.left_waiting(network, whole) }
  claim succeeds
    == (is_valid
      and rules.is_valid_order(network, whole)
      and rules.left_waiting(network, whole).is_empty())
  claim never panics
  claim terminates

  outset = Outset.of(network, situation)
  proof listing_is_ignored(network, situation, outset, order)
  schedule_after(network, outset, order)
}

pub fn schedule_after(network: Network, outset: Outset, order: [Int]) -> Schedule
    fails OrderError | CutOff {
  proved require outset.suits(network)

  spec whole = outset.begun_edges() + order
  claim if succeeds { rules.is_sound(network, outset.free_at.size, result) }
  claim if succeeds {
    result.jobs.map(job => job.edge) == whole and outset.is_kept_in_order_by(result.jobs)
  }

  claim if succeeds and outset.on_duty.size == 1 { outset.goes_straight_on(result.jobs) }
  claim (fails OrderError(_)) == not rules.is_valid_order(network, whole)
  claim if fails OrderError(error) {
    rules.is_fault_of_order(network, outset.begun_edges(), order, error)
  }

  claim if fails CutOff(cut_off) { cut_off.nodes == rules.left_waiting(network, whole) }
  claim succeeds
    == (rules.is_valid_order(network, whole) and rules.left_waiting(network, whole).is_empty())
  claim never panics
  claim terminates

  jobs = assign_jobs(network, outset, order)
  restored_at = restoration_times(network, jobs)
  proof paths.restored_if_connected(network, whole, jobs, restored_at)
  proof filter_same(
    range_list(0, restored_at.size),
    node => is_missed(network.importance, restored_at, node),
    node => rules.is_left_waiting(network, whole, node),
  )
  total_delay = weighted_sum(network.importance, restored_at)
  Schedule { jobs, restored_at, total_delay }
}

pub fn weighted_sum(importance: [Int], restored_at: [Int?]) -> i128 fails CutOff {
  proved require restored_at.size == importance.size, every weight in importance { weight >= 0 }
  proved require importance.sum() <= Int.max_value()
  claim if succeeds { rules.is_total_delay(importance, restored_at, result) }

  spec missed =
    range_list(0, importance.size).filter(node => is_missed(importance, restored_at, node))
  claim succeeds == missed.is_empty()
  claim if fails CutOff(cut_off) { cut_off.nodes == missed }
  claim never panics

  var total = i128(0), cut_off = List<Int>()
  for node, weight in importance {
    invariant importance[..node].sum() * Int.min_value()
      <= total
      <= importance[..node].sum() * Int.max_value()
    invariant cut_off
      == range_list(0, node).filter(done => is_missed(importance, restored_at, done))

    if restored_at[node] is some(time) {
      total += i128(weight) * time
    } else if weight > 0 {
      cut_off.push(node)
    }
  }

  if not cut_off.is_empty() { fail CutOff { nodes: cut_off } }
  total
}

spec fn is_missed(importance: [Int], restored_at: [Int?], node: Int) -> Bool {
  importance.get(node) is some(weight) and weight > 0 and restored_at.get(node) is some(none)
}
