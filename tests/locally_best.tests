// What `locally_best` promises, of first plans and of replans.

import repair { Network, Plan, Schedule }
import ./model
import ./samples { FewCrews, new_edges }

// Every order that comes of moving one job, or of swapping two.
fn moves_and_swaps(order: [Int]) -> List<List<Int>> {
  var orders = List<List<Int>>()
  for from in 0..order.size {
    for to in 0..order.size {
      var moved = copy order, swapped = copy order
      moved.insert(to, moved.remove(from))
      swapped.swap(from, to)
      orders += [moved, swapped]
    }
  }

  orders
}

test "no job of a locally best plan is better placed elsewhere" (seed: u8, crews: FewCrews) {
  network = samples.storm(seed, 8, 2)
  plan = Plan.of(network, crews, samples.search_effort)
  expect plan.quality == :locally_best

  for order in moves_and_swaps(plan.schedule.jobs.map(job => job.edge)) {
    expect Schedule.of(network, order, crews).total_delay >= plan.schedule.total_delay
  }
}

test "no job of a locally best plan is better spent on another edge" {
  set_time_limit(120s)
  crews = each(1, 2, 3, 5)
  for seed in 0..200 {
    network = samples.patchy_storm(seed, 10, 5)
    plan = Plan.of(network, crews, samples.search_effort)
    expect plan.quality != :out_of_effort

    order = plan.schedule.jobs.map(job => job.edge)
    for spare in samples.broken_edges(network).filter(edge => not order.has(edge)) {
      for at in 0..order.size {
        var changed = copy order
        changed[at] = spare
        if model.supplied(network, changed).has(false) { continue }
        expect Schedule.of(network, changed, crews).total_delay >= plan.schedule.total_delay
      }
    }
  }
}

// With one spare edge beside the chosen ones, every tree is one exchange away.
test "no exchange of one edge for another improves a locally best plan" (seed: u8) {
  network = samples.storm(seed, 6, 3)
  plan = Plan.of(network, effort: samples.search_effort)
  expect plan.quality == :locally_best

  chosen = plan.schedule.jobs.map(job => job.edge)
  for spare in samples.broken_edges(network).filter(edge => not chosen.has(edge)) {
    edges = (chosen + [spare]).map(edge => network.edges[edge])
    narrowed = Network.new(network.importance, edges, network.sources)
    expect plan.schedule.total_delay == model.least_delay_for_one_crew(narrowed)
  }
}

// With many ties, choosing the tree is the last to finish, and with few, moving the jobs is.
test "a plan is only called locally best if more effort would change nothing" {
  (crews, ties, seed) = (each(1, 2, 3), each(1, 25), each(0..3))
  network = samples.storm(seed, 6, ties)
  finished = Plan.of(network, crews, samples.search_effort)
  expect finished.quality == :locally_best

  var effort = 0
  while Plan.of(network, crews, effort).quality == :out_of_effort { effort += 25 }
  expect Plan.of(network, crews, effort).schedule.jobs == finished.schedule.jobs

  // Any search has to weigh each spare edge, and trying a plan costs as much as it has jobs.
  expect effort >= ties * finished.schedule.jobs.size
}

test "no new job of a locally best replan is better placed elsewhere" {
  set_time_limit(120s)
  (crews, leaving) = each((2, 0), (3, 0), (5, 0), (3, 2), (5, 3))
  for seed in 0..200 {
    (network, situation) = samples.overrun(seed, samples.patchy_storm(seed, 9, 5), crews, leaving)
    plan = Plan.from(network, situation, samples.search_effort)
    expect plan.quality == :locally_best or (crews - leaving == 1 and plan.quality == :optimal)

    for order in moves_and_swaps(new_edges(plan.schedule, situation)) {
      expect Schedule.from(network, situation, order).total_delay >= plan.schedule.total_delay
    }
  }
}

test "no new job of a locally best replan is better spent on another edge, or left out" {
  set_time_limit(120s)
  (crews, leaving) = each((1, 0), (2, 0), (3, 0), (5, 0), (3, 2), (5, 3))
  for seed in 0..200 {
    (network, situation) = samples.overrun(seed, samples.patchy_storm(seed, 9, 5), crews, leaving)
    schedule = Plan.from(network, situation, samples.search_effort).schedule
    order = new_edges(schedule, situation)
    spares = samples.unbegun_edges(network, situation).filter(edge => not order.has(edge))
    for at in 0..order.size {
      for instead in 0..=spares.size {
        changed = order[..at] + spares[instead..].first_items(1) + order[at + 1..]
        rival = Schedule.from(network, situation, changed) catch _ { continue }
        expect rival.restored_at.has(none) or rival.total_delay >= schedule.total_delay
      }
    }
  }
}

test "no way round a job under way improves a locally best replan, wherever it goes in the order" {
  set_time_limit(120s)
  (crews, leaving) = each((2, 0), (3, 0), (5, 0), (3, 2), (5, 3))
  for seed in 0..200 {
    (network, situation) = samples.overrun(seed, samples.patchy_storm(seed, 9, 5), crews, leaving)
    schedule = Plan.from(network, situation, samples.search_effort).schedule
    order = new_edges(schedule, situation)
    for spare in samples.unbegun_edges(network, situation).filter(edge => not order.has(edge)) {
      for at in 0..=order.size {
        rival = Schedule.from(network, situation, order[..at] + [spare] + order[at..])
        finish = rival.jobs[situation.begun.size + at].finish
        sooner = schedule.jobs[..situation.begun.size].filter(job => job.finish <= finish)

        // If it goes round no job under way, it can only replace a new one. That would be an
        // exchange and a move at once, which no plan is tried for.
        expect rival.total_delay >= schedule.total_delay
          or model.are_ends_joined(network, order + sooner.map(job => job.edge), spare)
      }
    }
  }
}

test "with free crews to spare, the total is as small as it could be, with no effort" {
  for seed in 0..200 {
    (network, few) = samples.overrun(seed, samples.patchy_storm(seed, 8, 7), 4, leaving: seed % 5)
    var situation = copy few
    situation.arrivals.grow_by(network.edges.size, situation.now)
    plan = Plan.from(network, situation, effort: 0)
    all_at_once = Schedule.from(network, situation, samples.unbegun_edges(network, situation))
    expect plan.schedule.total_delay == all_at_once.total_delay and plan.quality == :locally_best
  }
}
