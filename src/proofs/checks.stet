// The terms and lemmas that the claims in situation.stet use.

part of situation

// Each of the first `count` begun jobs could have begun, and they're on different edges.
spec fn could_all_have_begun(network: Network, situation: Situation, count: Int) -> Bool {
  count <= situation.begun.size and every at in 0..count {
    rules.could_have_begun(network, situation, situation.begun[at])
      and every earlier in 0..at { situation.begun[earlier].edge != situation.begun[at].edge }
  }
}

// Each crew has whichever of its jobs among the first `count` finishes last.
spec fn are_last_jobs(jobs: [Job], count: Int, last: [Job?]) -> Bool {
  count <= jobs.size
    and (every crew, found in last {
      if found is some(job) {
        job.crew == crew and any at in 0..count { jobs[at] == job }
      }
    })
    and every at in 0..count {
      last.get(jobs[at].crew) is some(some(job)) and jobs[at].finish <= job.finish
    }
}

// Each crew that's on duty is listed once, and no other is.
spec fn are_crews_left(situation: Situation, crews: [Int]) -> Bool {
  crews.all_distinct(crew => crew)
    and (every crew in crews { rules.is_on_duty(situation, crew) })
    and every crew in 0..situation.arrivals.size {
      crews.has(crew) == rules.is_on_duty(situation, crew)
    }
}

spec fn names_overlap(jobs: [Job], error: SituationError) -> Bool {
  error is :overlap(first, second) and any j in 0..jobs.size {
    any i in 0..j {
      first == as_begun(jobs[i])
        and second == as_begun(jobs[j])
        and jobs[i].crew == jobs[j].crew
        and jobs[i].start < jobs[j].finish
        and jobs[j].start < jobs[i].finish
    }
  }
}

// Whether an order can follow the begun jobs doesn't depend on how those are listed.
pub proof fn listing_is_ignored(
  network: Network,
  situation: Situation,
  outset: Outset,
  order: [Int],
) {
  require rules.is_valid_situation(network, situation)
  require outset.suits(network), outset.stands_for(network, situation)

  spec (given, listed) =
    (situation.begun.map(job => job.edge) + order, outset.begun_edges() + order)
  claim rules.is_valid_order(network, given) == rules.is_valid_order(network, listed)
  claim rules.left_waiting(network, given) == rules.left_waiting(network, listed)
  claim every error: OrderError {
    rules.is_fault_of_order(network, situation.begun.map(job => job.edge), order, error)
      == rules.is_fault_of_order(network, outset.begun_edges(), order, error)
  }

  (a, b) = (situation.begun.map(job => job.edge), outset.begun_edges())
  prove a.all_distinct(edge => edge) and b.all_distinct(edge => edge)
  prove every edge in a { b.has(edge) }
  prove every edge in b { a.has(edge) }
  prove every edge: Int { a.count_of(edge) == b.count_of(edge) }
  prove is_permutation(given, listed)
  paths.same_connections(network, given, network, listed)
}

pub proof fn crews_are_counted_alike(network: Network, situation: Situation, outset: Outset) {
  require outset.suits(network), outset.stands_for(network, situation)
  claim (outset.on_duty.size == 1) == rules.has_one_crew_left(situation)
  claim if rules.has_lone_crew(network, situation) { outset.is_alone() }
}

spec fn is_no_worse(edge: Edge, before: Edge) -> Bool {
  edge.from == before.from
    and edge.to == before.to
    and 0 <= (edge.repair_time else 0) <= (before.repair_time else 0)
}

proof fn less_to_repair(edges: [Edge], before: [Edge]) {
  require edges.size == before.size,
    every number, edge in edges { is_no_worse(edge, before[number]) }
  claim total_repair_time(edges) <= total_repair_time(before)
}
