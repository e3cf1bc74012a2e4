// The terms and lemmas that carry claims over from a situation to its outset.

part of outset

// Whether an order can follow the begun jobs doesn't depend on how those are listed.
pub proof fn listing_is_ignored(
  network: Network,
  situation: Situation,
  outset: Outset,
  order: [Int],
) {
  require rules.is_valid_situation(network, situation)
  require outset.suits(network), outset.stands_for(network, situation)

  spec (given, listed) =
    (situation.begun.map(job => job.edge) + order, outset.begun_edges() + order)
  claim rules.is_valid_order(network, given) == rules.is_valid_order(network, listed)
  claim rules.left_waiting(network, given) == rules.left_waiting(network, listed)
  claim every error: OrderError {
    rules.is_fault_of_order(network, situation.begun.map(job => job.edge), order, error)
      == rules.is_fault_of_order(network, outset.begun_edges(), order, error)
  }

  (a, b) = (situation.begun.map(job => job.edge), outset.begun_edges())
  prove a.all_distinct(edge => edge) and b.all_distinct(edge => edge)
  prove every edge in a { b.has(edge) }
  prove every edge in b { a.has(edge) }
  prove every edge: Int { a.count_of(edge) == b.count_of(edge) }
  prove is_permutation(given, listed)
  paths.same_connections(network, given, network, listed)
}

pub proof fn crews_are_counted_alike(network: Network, situation: Situation, outset: Outset) {
  require outset.suits(network), outset.stands_for(network, situation)
  claim (outset.on_duty.size == 1) == rules.has_one_crew_left(situation)
  claim if rules.has_lone_crew(network, situation) { outset.is_alone() }
}

spec fn is_no_worse(edge: Edge, before: Edge) -> Bool {
  edge.from == before.from
    and edge.to == before.to
    and 0 <= (edge.repair_time else 0) <= (before.repair_time else 0)
}

proof fn less_to_repair(edges: [Edge], before: [Edge]) {
  require edges.size == before.size,
    every number, edge in edges { is_no_worse(edge, before[number]) }
  claim total_repair_time(edges) <= total_repair_time(before)
}
