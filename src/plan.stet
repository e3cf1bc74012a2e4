// Chooses what to repair, and in what order.

import ./candidates { Candidate }
import ./crews { CrewCount }
import ./damage { Damage }
import ./few_jobs
import ./network { Network }
import ./optimal
import ./outset { Outset, crews_are_counted_alike }
import ./proofs/paths
import ./rules
import ./schedule { CutOff, Schedule, goes_on_with_one_crew }
import ./search { Effort, default_effort }
import ./situation { Situation, SituationError }

// What's known about how good a plan is.
pub type Quality =
  // No schedule from the same situation has a smaller total delay.
  | optimal
  // None of the small changes that the search tries makes it better. If so few jobs were left that
  // every order was tried (few_jobs.stet), no order does better either.
  | locally_best
  // The search had more to try when its effort ran out.
  | out_of_effort

pub type Plan { pub readonly schedule: Schedule, pub readonly quality: Quality }

// Plans repairs that restore every node that can be reached. `effort` limits the search for a
// better plan, where trying one costs about as much as it has jobs. With the default or more, a few
// jobs get their best order.
pub fn Plan.of(network: Network, crews: CrewCount = 1, effort: Effort = default_effort) -> Plan
    fails CutOff {
  claim if succeeds { rules.is_sound(network, crews, result.schedule) }
  claim if succeeds { rules.restores_all_in_reach(network, result.schedule) }
  claim if succeeds and result.quality is :optimal {
    crews == 1 and rules.is_unbeatable(network, result.schedule.total_delay)
  }

  claim if crews == 1 and rules.is_forest(network) { succeeds and result.quality is :optimal }

  // It fails just when no repairs could reach some nodes that matter, and it names those.
  spec stranded = rules.left_waiting(network, rules.every_edge(network))
  claim succeeds == stranded.is_empty()
  claim if fails CutOff(cut_off) { cut_off.nodes == stranded }
  claim never panics
  claim terminates

  plan_after(network, Outset.first(network, crews), network, effort)
}

// The same from a situation. The plan keeps the begun jobs, and covers the whole outage.
pub fn Plan.from(network: Network, situation: Situation, effort: Effort = default_effort) -> Plan
    fails SituationError | CutOff {
  claim if succeeds {
    rules.is_sound(network, situation.arrivals.size, result.schedule)
  }

  claim if succeeds { rules.goes_on_from(network, situation, result.schedule.jobs) }
  claim if succeeds { rules.restores_all_in_reach(network, result.schedule) }
  claim if succeeds and result.quality is :optimal {
    rules.has_one_crew_left(situation)
      and rules.is_unbeatable_from(network, situation, result.schedule.total_delay)
  }

  spec is_valid = rules.is_valid_situation(network, situation)
  claim if is_valid and rules.has_lone_crew(network, situation) and rules.is_forest(network) {
    succeeds and result.quality is :optimal
  }

  claim (fails SituationError(_)) == not is_valid
  claim if fails SituationError(error) { rules.is_fault_of_situation(network, situation, error) }

  spec stranded = rules.left_waiting(network, rules.every_edge(network))
  claim succeeds == (is_valid and stranded.is_empty())
  claim if fails CutOff(cut_off) { cut_off.nodes == stranded }
  claim never panics
  claim terminates

  outset = Outset.of(network, situation)
  proof crews_are_counted_alike(network, situation, outset)
  prove every rival: Schedule {
    if rules.goes_on_from(network, situation, rival.jobs) {
      outset.is_kept_in_any_order_by(rival.jobs)
    }
  }

  plan_after(network, outset, outset.work_left(network), effort)
}

fn plan_after(network: Network, outset: Outset, left: Network, effort: Effort) -> Plan
    fails CutOff {
  proved require outset.suits(network), outset.leaves(network, left)

  claim if succeeds {
    rules.is_sound(network, outset.free_at.size, result.schedule)
      and rules.restores_all_in_reach(network, result.schedule)
      and outset.is_kept_in_order_by(result.schedule.jobs)
  }

  claim if succeeds and result.quality is :optimal {
    outset.on_duty.size == 1 and every rival: Schedule {
      if goes_on_with_one_crew(network, outset, rival) {
        result.schedule.total_delay <= rival.total_delay
      }
    }
  }

  claim if outset.is_alone() and rules.is_forest(network) {
    succeeds and result.quality is :optimal
  }

  spec stranded = rules.left_waiting(network, rules.every_edge(network))
  claim succeeds == stranded.is_empty()
  claim if fails CutOff(cut_off) { cut_off.nodes == stranded }
  claim never panics
  claim terminates

  proof paths.same_reach(network, left)
  damage = Damage.of(left, outset.begun)
  if optimal.schedule_if_known(network, outset, left, damage) is some(schedule) {
    return Plan { schedule, quality: :optimal }
  }

  (best, quality) = search_for_best(network, outset, damage, effort)
  Plan {
    schedule: best.tree.schedule(network, outset, proof_only(left), damage, best.zones),
    quality,
  }
}

// The search runs even if every order is then tried, since its plan rules most of them out, and is
// the one that's kept if none beats it.
fn search_for_best(
  network: Network,
  outset: Outset,
  damage: Damage,
  effort: Effort,
) -> (Candidate, Quality) {
  proved require outset.suits(network)
  claim result.0.is_whole(damage) and result.1 is not :optimal
  claim never panics
  claim terminates

  waits = outset.waits()
  (found, is_finished) = search.improve(damage, waits, effort)
  if few_jobs.can_try_every_order(network, outset, effort) {
    return (few_jobs.best_of_all(damage, waits, found), :locally_best)
  }

  (found, if is_finished { :locally_best } else { :out_of_effort })
}
