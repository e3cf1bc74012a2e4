// Turns an order of repairs into jobs, by giving each in turn to the crew that's free first.

import ./network { Network }
import ./proofs/sums { picked_sum, picks_fit }
import ./rules

pub type CrewCount = Int where it >= 1

// One crew's repair of one edge. The edge works from `finish` on, when the crew is free again.
pub data Job { edge: Int, crew: Int, start: Int, finish: Int }

// Each case holds the number that the order gave.
pub type OrderError = unknown_edge(Int) | not_broken(Int) | repeated(Int)

OrderError is Shown {
  fn text(self) -> Text {
    match self {
      :unknown_edge(edge) => "there's no edge {edge}"
      :not_broken(edge) => "edge {edge} isn't broken"
      :repeated(edge) => "edge {edge} is in the order twice"
    }
  }
}

pub fn assign_jobs(network: Network, order: [Int], crews: CrewCount) -> List<Job> fails OrderError {
  claim if succeeds { rules.is_workable(network, result, crews) }
  claim if succeeds { result.map(job => job.edge) == order }
  claim if succeeds and crews == 1 { rules.has_no_pause(result) }
  claim succeeds == rules.is_valid_order(network, order)
  claim if fails OrderError(error) { rules.is_fault_of_order(network, order, error) }
  claim never panics
  claim terminates

  spec times = network.edges.map(edge => edge.repair_time else 0)
  var jobs = List<Job>(), is_assigned = List.filled(network.edges.size, false)

  // Crews beyond one for each job would have nothing to do.
  var free_at = List.filled(min(crews, order.size), 0)
  var queue = Heap.of(List.filled_by(free_at.size, crew => (0, crew)), (a, b) => a < b)
  for at, edge in order {
    invariant jobs.map(job => job.edge) == order[..at]
    invariant is_assigned.size == network.edges.size
      and every number, is_taken in is_assigned { is_taken == order[..at].has(number) }
    invariant queue.size == free_at.size
      and every entry in queue.items() { 0 <= entry.1 < free_at.size }
    invariant every time in free_at { time <= picked_sum(times, order[..at]) }
    invariant if crews == 1 {
      rules.has_no_pause(jobs) and every time in free_at {
        time == if at == 0 { 0 } else { jobs[at - 1].finish }
      }
    }

    invariant free_at.size <= crews and every time in free_at { time >= 0 }
    invariant every job in jobs {
      is_assigned[job.edge] and job.crew < free_at.size and job.finish <= free_at[job.crew]
    }

    broken = network.edges.get(edge) else fail :unknown_edge(edge)
    repair_time = broken.repair_time else fail :not_broken(edge)
    if is_assigned[edge] { fail :repeated(edge) }
    is_assigned[edge] = true

    (_, crew) = queue.peek() else panic("an order that has a job has a crew")
    start = free_at[crew]
    proof picks_fit(times, order[..at + 1])
    finish = start + repair_time
    jobs.push(Job { edge, crew, start, finish })
    free_at[crew] = finish
    queue.replace_first((finish, crew), (a, b) => a < b)
  }

  jobs
}
