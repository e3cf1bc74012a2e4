// Why the best way for one crew to go on is the best order for the work that's left.
//
// A schedule's delay has two parts. What comes before the crew is free is the same for them all,
// since only begun jobs have finished. What comes after is the delay of its "rest", which is a
// first schedule for what's left, on a clock that starts when the crew is free.

part of schedule

spec fn since(start: Int, time: Int) -> Int {
  if 0 <= start <= time { time - start } else { 0 }
}

pub spec fn rest_of(network: Network, outset: Outset, schedule: Schedule) -> Schedule {
  start = outset.only_crew_free_at()
  jobs = schedule.jobs[min(outset.begun.size, schedule.jobs.size)..].map(job => Job {
    edge: job.edge,
    crew: 0,
    start: since(start, job.start),
    finish: since(start, job.finish),
  })

  restored_at = schedule.restored_at.map(restored => if restored is some(time) {
    some(since(start, time))
  } else {
    none
  })

  // For a sound schedule, the total is always in range.
  total = delay_up_to(network, restored_at, network.importance.size)
  Schedule {
    jobs,
    restored_at,
    total_delay: if 0 <= total <= schedule.total_delay { total } else { 0 },
  }
}

spec fn delay_up_to(network: Network, restored_at: [Int?], nodes: Int) -> Int {
  range_list(0, nodes).sum(node => delay_of(network.importance, restored_at, node))
}

// It's a sound schedule, whose new jobs all go to the one crew that's on duty.
pub spec fn goes_on_with_one_crew(network: Network, outset: Outset, schedule: Schedule) -> Bool {
  outset.suits(network)
    and outset.on_duty.size == 1
    and rules.is_sound(network, outset.free_at.size, schedule)
    and outset.is_kept_in_any_order_by(schedule.jobs)
}

pub proof fn rest_is_sound(network: Network, outset: Outset, left: Network, schedule: Schedule) {
  require goes_on_with_one_crew(network, outset, schedule), outset.leaves(network, left)
  require outset.is_alone()
  claim rules.is_sound(left, 1, rest_of(network, outset, schedule))

  (start, rest) = (outset.only_crew_free_at(), rest_of(network, outset, schedule))
  rest_is_workable(network, outset, left, schedule)
  prove every node in 0..network.importance.size {
    every time: Int {
      counts_as_restored(rest.restored_at, node, time) == has_supply(left, rest.jobs, node, time)
    }
  } by {
    if time >= 0 {
      then = min(start + time, Int.max_value())
      rest_works_alike(network, outset, left, schedule, time, then)
      paths.same_supply(network, schedule.jobs, then, left, rest.jobs, time, node)
    }
  }

  rest_has_total(network, outset, schedule)
}

pub proof fn rest_is_workable(network: Network, outset: Outset, left: Network, schedule: Schedule) {
  require goes_on_with_one_crew(network, outset, schedule), outset.leaves(network, left)
  claim rules.is_workable(left, rest_of(network, outset, schedule).jobs, 1)

  prove every at in outset.begun.size..schedule.jobs.size {
    not outset.begun_edges().has(schedule.jobs[at].edge)
  }
}

proof fn rest_works_alike(
  network: Network,
  outset: Outset,
  left: Network,
  schedule: Schedule,
  time: Int,
  then: Int,
) {
  require goes_on_with_one_crew(network, outset, schedule), outset.leaves(network, left)
  require outset.is_alone(),
    time >= 0,
    then == min(outset.only_crew_free_at() + time, Int.max_value())
  claim every edge in 0..network.edges.size {
    works_at(network, schedule.jobs, edge, then)
      == works_at(left, rest_of(network, outset, schedule).jobs, edge, time)
  }

  (count, rest) = (outset.begun.size, rest_of(network, outset, schedule))
  prove every at in count..schedule.jobs.size {
    rest.jobs[at - count].edge == schedule.jobs[at].edge
      and rest.jobs[at - count].finish == schedule.jobs[at].finish - outset.only_crew_free_at()
  }
}

proof fn rest_has_total(network: Network, outset: Outset, schedule: Schedule) {
  require goes_on_with_one_crew(network, outset, schedule)

  spec rest = rest_of(network, outset, schedule)
  claim rules.is_total_delay(network.importance, rest.restored_at, rest.total_delay)

  prove every node, restored in schedule.restored_at {
    if restored is some(time) { time >= 0 }
  } by {
    if restored is some(time) { prove counts_as_restored(schedule.restored_at, node, time) }
  }

  sooner_is_less(network, rest.restored_at, schedule.restored_at, network.importance.size)
}

proof fn sooner_is_less(network: Network, sooner: [Int?], later: [Int?], nodes: Int) {
  require sooner.size == later.size, 0 <= nodes <= later.size
  require every node, time in later { 0 <= (sooner[node] else 0) <= (time else 0) }
  claim 0 <= delay_up_to(network, sooner, nodes) <= delay_up_to(network, later, nodes)

  if nodes > 0 { sooner_is_less(network, sooner, later, nodes - 1) }
}

// Nothing that a rival does can lessen the first part of the delay.
pub proof fn past_is_fixed(network: Network, outset: Outset, own: Schedule, rival: Schedule) {
  require goes_on_with_one_crew(network, outset, own), goes_on_with_one_crew(network, outset, rival)
  claim own.total_delay - rest_of(network, outset, own).total_delay
    <= rival.total_delay - rest_of(network, outset, rival).total_delay

  start = outset.only_crew_free_at()
  prove every node, restored in rival.restored_at {
    if restored is some(time) and time < start { counts_as_restored(own.restored_at, node, time) }
  } by {
    if restored is some(time) and time < start {
      prove counts_as_restored(rival.restored_at, node, time)

      // So far, any way of going on has only finished begun jobs.
      past_works_alike(network, outset, own, time)
      paths.same_supply(network, own.jobs, time, network, rival.jobs, time, node)
    }
  }

  rest_has_total(network, outset, own)
  past_adds_up(network, outset, own, rival, network.importance.size)
}

proof fn past_works_alike(network: Network, outset: Outset, schedule: Schedule, time: Int) {
  require goes_on_with_one_crew(network, outset, schedule), time < outset.only_crew_free_at()
  claim every edge in 0..network.edges.size {
    works_at(network, schedule.jobs, edge, time) == works_at(network, outset.begun, edge, time)
  }
}

proof fn past_adds_up(
  network: Network,
  outset: Outset,
  own: Schedule,
  rival: Schedule,
  nodes: Int,
) {
  require outset.only_crew_free_at() >= 0, 0 <= nodes <= network.importance.size
  require own.restored_at.size == network.importance.size,
    rival.restored_at.size == network.importance.size
  require every node, weight in network.importance {
    weight == 0
      or (own.restored_at[node] is some(ours)
        and rival.restored_at[node] is some(theirs)
        and min(ours, outset.only_crew_free_at()) <= theirs)
  }

  claim delay_up_to(network, own.restored_at, nodes)
      - delay_up_to(network, rest_of(network, outset, own).restored_at, nodes)
    <= delay_up_to(network, rival.restored_at, nodes)
      - delay_up_to(network, rest_of(network, outset, rival).restored_at, nodes)

  if nodes > 0 {
    past_adds_up(network, outset, own, rival, nodes - 1)
    past_of_node(network, outset, own, nodes - 1)
    past_of_node(network, outset, rival, nodes - 1)
  }
}

proof fn past_of_node(network: Network, outset: Outset, schedule: Schedule, node: Int) {
  require outset.only_crew_free_at() >= 0, 0 <= node < network.importance.size
  require schedule.restored_at.size == network.importance.size

  spec (whole, rest) = (schedule.restored_at, rest_of(network, outset, schedule).restored_at)
  claim delay_up_to(network, whole, node + 1) - delay_up_to(network, rest, node + 1)
    == delay_up_to(network, whole, node)
      - delay_up_to(network, rest, node)
      + network.importance[node] * min(whole[node] else 0, outset.only_crew_free_at())
}
