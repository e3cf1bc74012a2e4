// The planner's view of how things stand: the begun jobs, and when each crew is free for new ones.

part proofs/outset_facts

import ./crews { CrewCount, Job, OrderError }
import ./network { Edge, Network, total_repair_time }
import ./proofs/paths
import ./proofs/sums { picked_sum }
import ./rules
import ./situation { Situation, SituationError, are_crews_left, check_situation }

// What new jobs start from. It's a situation that has been checked against its network.
pub type Outset {
  pub readonly now: Int,
  // In the order that they start, with ties as they were given.
  pub readonly begun: List<Job>,
  // For each crew, when it could start on a new job.
  pub readonly free_at: List<Int>,
  // The numbers of the crews that haven't been released, from the lowest up.
  pub readonly on_duty: List<Int>,
}

pub spec fn Outset.begun_edges(self) -> [Int] { @begun.map(job => job.edge) }

// The begun jobs could be done, and each crew is then free in time to do all the other repairs.
pub spec fn Outset.suits(self, network: Network) -> Bool {
  done = picked_sum(network.edges.map(edge => edge.repair_time else 0), @begun_edges())
  @on_duty.size > 0
    and (every crew in @on_duty { 0 <= crew < @free_at.size })
    and rules.is_workable(network, @begun, @free_at.size)
    and (every job in @begun { job.finish <= @free_at[job.crew] })
    and (every job in @begun {
      every time in @free_at { job.start <= time }
    })
    and every time in @free_at { time >= 0 and rules.leaves_time(network, time - done) }
}

// It has the situation's begun jobs and crews, and each crew is free just when the situation says.
pub spec fn Outset.stands_for(self, network: Network, situation: Situation) -> Bool {
  rules.are_as_begun(network, situation.begun, @begun)
    and @free_at.size == situation.arrivals.size
    and are_crews_left(situation, @on_duty)
    and every crew, free in @free_at {
      every time: Int {
        rules.is_free_at(network, situation, crew, time) == (@on_duty.has(crew) and free <= time)
      }
    }
}

pub spec fn Outset.allows(self, job: Job) -> Bool {
  @on_duty.has(job.crew) and @free_at.get(job.crew) is some(free) and free <= job.start
}

// The begun jobs come first, and each of the others has a crew that's on duty and free.
pub spec fn Outset.is_kept_in_order_by(self, jobs: [Job]) -> Bool {
  @begun.is_prefix_of(jobs) and every at in @begun.size..jobs.size { @allows(jobs[at]) }
}

// The same, but the begun jobs may be listed in any order.
pub spec fn Outset.is_kept_in_any_order_by(self, jobs: [Job]) -> Bool {
  count = @begun.size
  count <= jobs.size
    and (every job in @begun { jobs[..count].has(job) })
    and (every job in jobs[..count] { @begun.has(job) })
    and every at in count..jobs.size { @allows(jobs[at]) }
}

// `left` is the network without the begun jobs' work. If one crew is alone, they've all finished
// when it's free.
pub spec fn Outset.leaves(self, network: Network, left: Network) -> Bool {
  paths.has_same_shape(network, left) and every number, edge in left.edges {
    if @begun_edges().has(number) {
      not @is_alone() or edge.repair_time is none
    } else {
      edge.repair_time == network.edges[number].repair_time
    }
  }
}

// When the one crew on duty is free. The claims only use it where there's no other.
pub spec fn Outset.only_crew_free_at(self) -> Int {
  if @on_duty.first() is some(crew) { @free_at.get(crew) else 0 } else { 0 }
}

// That crew does the new jobs without a pause, from when it's free.
pub spec fn Outset.goes_straight_on(self, jobs: [Job]) -> Bool {
  every at in @begun.size..jobs.size {
    jobs[at].start == if at == @begun.size { @only_crew_free_at() } else { jobs[at - 1].finish }
  }
}

// Every crew is free at 0, and nothing has begun.
pub fn Outset.first(network: Network, crews: CrewCount) -> Outset {
  claim result.suits(network) and result.begun.is_empty()
  claim result.free_at.size <= crews and (result.on_duty.size == 1) == (crews == 1)
  claim every time in result.free_at { time == 0 }

  // Beyond one for each edge, crews would have nothing to do. Two are enough to count as several.
  count = min(crews, max(network.edges.size, 2))
  Outset {
    now: 0,
    begun: [],
    free_at: List.filled(count, 0),
    on_duty: List.filled_by(count, crew => Int(crew)),
  }
}

pub fn Outset.of(network: Network, situation: Situation) -> Outset fails SituationError {
  claim if succeeds {
    result.suits(network) and result.stands_for(network, situation)
  }

  claim succeeds == rules.is_valid_situation(network, situation)
  claim if fails SituationError(error) { rules.is_fault_of_situation(network, situation, error) }
  claim never panics
  claim terminates

  (begun, on_duty) = check_situation(network, situation)
  var free_at = situation.arrivals.map(arrival => max(arrival, situation.now))
  for job in begun {
    invariant free_at.size == situation.arrivals.size and every crew, free in free_at {
      free == max(situation.arrivals[crew], situation.now)
        or (free > max(situation.arrivals[crew], situation.now)
          and any done in begun { done.crew == crew and done.finish == free })
    }

    free_at[job.crew] = max(free_at[job.crew], job.finish)
  }

  Outset { now: situation.now, begun, free_at, on_duty }
}

// When the first crew on duty is free. That's "the start", from which the planner counts its times.
pub fn Outset.soonest_free_at(self) -> Int {
  proved require @on_duty.size > 0, every crew in @on_duty { 0 <= crew < @free_at.size }
  claim @on_duty.any(crew => @free_at[crew] == result)
    and @on_duty.all(crew => @free_at[crew] >= result)
  claim never panics

  @on_duty.map(crew => @free_at[crew]).min() else panic("there's a crew")
}

// Whether one crew is on duty, and has the network to itself from when it's free.
pub fn Outset.is_alone(self) -> Bool {
  @on_duty is [crew] and @free_at.get(crew) is some(free) and @begun.all(job => job.finish <= free)
}

// How long after the start each crew on duty is free, from the soonest up.
pub fn Outset.waits(self) -> List<Int> {
  proved require @on_duty.size > 0, every crew in @on_duty { 0 <= crew < @free_at.size }
  proved require every time in @free_at { time >= 0 }
  claim result.size == @on_duty.size and every wait in result { wait >= 0 }
  claim never panics

  start = @soonest_free_at()
  @on_duty.map(crew => @free_at[crew] - start).sorted()
}

// The network as it is at the start. An edge whose job has finished works, and one whose job is
// under way has the time that's left as its repair time.
pub fn Outset.work_left(self, network: Network) -> Network {
  proved require @suits(network)
  claim @leaves(network, result)
  claim never panics
  claim terminates

  @work_left_at(network, @soonest_free_at())
}

// The same at a later time, if no new job has been started.
pub fn Outset.work_left_at(self, network: Network, time: Int) -> Network {
  proved require @suits(network), every job in @begun { job.start <= time }
  proved require if @is_alone() { time >= @only_crew_free_at() }
  claim @leaves(network, result)
  claim every job in @begun {
    job.finish > time or result.edges[job.edge].repair_time is none
  }

  claim never panics
  claim terminates

  var edges = copy network.edges
  for at, job in @begun {
    invariant edges.size == network.edges.size and every number, edge in edges {
      is_no_worse(edge, network.edges[number])
        and if @begun_edges()[..at].has(number) {
          edge.repair_time is none or @begun.any(done => done.edge == number and done.finish > time)
        } else {
          edge == network.edges[number]
        }
    }

    edges[job.edge].repair_time = if job.finish > time { job.finish - time } else { none }
  }

  proof less_to_repair(edges, network.edges)
  Network.new(network.importance, edges, network.sources) catch _ {
    panic("it only has less to repair")
  }
}
