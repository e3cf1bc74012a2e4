// Turns an order of repairs into jobs, by giving each in turn to the crew on duty that's free
// first.

import ./network { Network }
import ./outset { Outset }
import ./proofs/sums { picked_sum, picks_fit }
import ./rules

pub type CrewCount = Int where it >= 1

// One crew's repair of one edge. The edge works from `finish` on, when the crew is free again.
pub data Job { edge: Int, crew: Int, start: Int, finish: Int }

// Each case holds the number that the order gave.
pub type OrderError = unknown_edge(Int) | not_broken(Int) | repeated(Int) | already_begun(Int)

OrderError is Shown {
  fn text(self) -> Text {
    match self {
      :unknown_edge(edge) => "there's no edge {edge}"
      :not_broken(edge) => "edge {edge} isn't broken"
      :repeated(edge) => "edge {edge} is in the order twice"
      :already_begun(edge) => "edge {edge} has already been begun"
    }
  }
}

// Returns the begun jobs, and then a new one for each edge in the order.
pub fn assign_jobs(network: Network, outset: Outset, order: [Int]) -> List<Job> fails OrderError {
  proved require outset.suits(network)

  spec whole = outset.begun_edges() + order
  claim if succeeds { rules.is_workable(network, result, outset.free_at.size) }
  claim if succeeds {
    result.map(job => job.edge) == whole and outset.is_kept_in_order_by(result)
  }

  claim if succeeds and outset.on_duty.size == 1 { outset.goes_straight_on(result) }
  claim succeeds == rules.is_valid_order(network, whole)
  claim if fails OrderError(error) {
    rules.is_fault_of_order(network, outset.begun_edges(), order, error)
  }

  claim never panics
  claim terminates

  spec times = network.edges.map(edge => edge.repair_time else 0)
  var jobs = copy outset.begun, is_assigned = edges_taken(network, outset.begun)
  var free_at = copy outset.free_at
  var queue = Heap.of(outset.on_duty.map(crew => (free_at[crew], crew)), (a, b) => a < b)
  for at, edge in order {
    invariant jobs.map(job => job.edge) == whole[..outset.begun.size + at]
    invariant outset.is_kept_in_order_by(jobs)
    invariant is_assigned.size == network.edges.size
      and every number, is_taken in is_assigned { is_taken == whole[..jobs.size].has(number) }
    invariant queue.size == outset.on_duty.size
      and every entry in queue.items() { outset.on_duty.has(entry.1) }
    invariant every time in free_at {
      rules.leaves_time(network, time - picked_sum(times, whole[..jobs.size]))
    }

    invariant if outset.on_duty.size == 1 {
      outset.goes_straight_on(jobs)
        and free_at.get(outset.on_duty[0])
          == if at == 0 { outset.only_crew_free_at() } else { jobs[jobs.size - 1].finish }
    }

    invariant free_at.size == outset.free_at.size
      and every crew, time in free_at { time >= outset.free_at[crew] }
    invariant every job in jobs {
      is_assigned[job.edge] and job.crew < free_at.size and job.finish <= free_at[job.crew]
    }

    broken = network.edges.get(edge) else fail :unknown_edge(edge)
    repair_time = broken.repair_time else fail :not_broken(edge)
    if is_assigned[edge] {
      fail if order[..at].has(edge) { :repeated(edge) } else { :already_begun(edge) }
    }

    is_assigned[edge] = true

    (_, crew) = queue.peek() else panic("there's a crew")
    start = free_at[crew]
    proof picks_fit(times, whole[..jobs.size + 1])
    finish = start + repair_time
    jobs.push(Job { edge, crew, start, finish })
    free_at[crew] = finish
    queue.replace_first((finish, crew), (a, b) => a < b)
  }

  jobs
}

// For each edge, whether one of the jobs is on it.
pub fn edges_taken(network: Network, jobs: [Job]) -> List<Bool> {
  proved require every job in jobs { 0 <= job.edge < network.edges.size }
  claim result.size == network.edges.size
    and every edge, is_taken in result { is_taken == jobs.any(job => job.edge == edge) }

  var taken = List.filled(network.edges.size, false)
  for job in jobs { taken[job.edge] = true }

  taken
}
