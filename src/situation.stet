// How things stand partway through the repairs.

part proofs/checks

import ./crews { CrewCount, Job, OrderError }
import ./network { Edge, Network, total_repair_time }
import ./proofs/paths
import ./proofs/sums { picked_sum }
import ./rules

// A job that's finished or under way. It takes the repair time that the network gives its edge.
pub data BegunJob { edge: Int, crew: Int, start: Int }

// A crew's number is its position in `arrivals`, which may be past or future. A crew whose number
// is in `released` finishes what it has begun, and gets no new job. Both that and the begun jobs
// may be in any order.
pub data Situation {
  now: Int,
  arrivals: List<Int>,
  begun: List<BegunJob>,
  released: List<Int> = [],
}

// Each case holds the jobs that are at fault, or the number of the crew that is.
pub type SituationError =
  | no_crew
  | negative_now
  | negative_arrival(Int)
  | negative_start(BegunJob)
  | edge_unknown(BegunJob)
  | edge_not_broken(BegunJob)
  | begun_twice(BegunJob, BegunJob)
  | crew_unknown(BegunJob)
  | starts_after_now(BegunJob)
  | starts_before_arrival(BegunJob)
  | overlap(BegunJob, BegunJob)
  | too_late
  | released_unknown(Int)
  | all_released

BegunJob is Shown {
  fn text(self) -> Text { "crew {@crew} began edge {@edge} at {@start}" }
}

SituationError is Shown {
  fn text(self) -> Text {
    match self {
      :no_crew => "there's no crew"
      :negative_now => "the time now is negative"
      :negative_arrival(crew) => "crew {crew} has a negative arrival"
      :negative_start(job) => "{job}, which is a negative time"
      :edge_unknown(job) => "{job}, but there's no such edge"
      :edge_not_broken(job) => "{job}, but that edge isn't broken"
      :begun_twice(first, second) => "an edge is begun twice: {first}, and {second}"
      :crew_unknown(job) => "{job}, but there's no such crew"
      :starts_after_now(job) => "{job}, which is after now"
      :starts_before_arrival(job) => "{job}, which is before it arrives"
      :overlap(first, second) => "two jobs overlap: {first}, and {second}"
      :too_late =>
        "the latest of now and the arrivals, plus all the repair times, is more than an Int holds"
      :released_unknown(crew) => "crew {crew} is released, but there's no such crew"
      :all_released => "every crew is released, so none is left"
    }
  }
}

// What new jobs start from. It's a situation that has been checked against its network.
pub type Outset {
  pub readonly now: Int,
  // In the order that they start, with ties as they were given.
  pub readonly begun: List<Job>,
  // For each crew, when it could start on a new job.
  pub readonly free_at: List<Int>,
  // The numbers of the crews that haven't been released, from the lowest up.
  pub readonly on_duty: List<Int>,
}

pub spec fn Outset.begun_edges(self) -> [Int] { @begun.map(job => job.edge) }

// The begun jobs could be done, and each crew is then free in time to do all the other repairs.
pub spec fn Outset.suits(self, network: Network) -> Bool {
  done = picked_sum(network.edges.map(edge => edge.repair_time else 0), @begun_edges())
  @on_duty.size > 0
    and (every crew in @on_duty { 0 <= crew < @free_at.size })
    and rules.is_workable(network, @begun, @free_at.size)
    and (every job in @begun { job.finish <= @free_at[job.crew] })
    and (every job in @begun {
      every time in @free_at { job.start <= time }
    })
    and every time in @free_at { time >= 0 and rules.leaves_time(network, time - done) }
}

// It has the situation's begun jobs and crews, and each crew is free just when the situation says.
pub spec fn Outset.stands_for(self, network: Network, situation: Situation) -> Bool {
  rules.are_as_begun(network, situation.begun, @begun)
    and @free_at.size == situation.arrivals.size
    and are_crews_left(situation, @on_duty)
    and every crew, free in @free_at {
      every time: Int {
        rules.is_free_at(network, situation, crew, time) == (@on_duty.has(crew) and free <= time)
      }
    }
}

pub spec fn Outset.allows(self, job: Job) -> Bool {
  @on_duty.has(job.crew) and @free_at.get(job.crew) is some(free) and free <= job.start
}

// The begun jobs come first, and each of the others has a crew that's on duty and free.
pub spec fn Outset.is_kept_by(self, jobs: [Job]) -> Bool {
  @begun.is_prefix_of(jobs) and every at in @begun.size..jobs.size { @allows(jobs[at]) }
}

// The same, but the begun jobs may be listed in any order.
pub spec fn Outset.is_followed_by(self, jobs: [Job]) -> Bool {
  count = @begun.size
  count <= jobs.size
    and (every job in @begun { jobs[..count].has(job) })
    and (every job in jobs[..count] { @begun.has(job) })
    and every at in count..jobs.size { @allows(jobs[at]) }
}

// `left` is the network without the begun jobs' work. If one crew is alone, they've all finished
// when it's free.
pub spec fn Outset.leaves(self, network: Network, left: Network) -> Bool {
  paths.has_same_shape(network, left) and every number, edge in left.edges {
    if @begun_edges().has(number) {
      not @is_alone() or edge.repair_time is none
    } else {
      edge.repair_time == network.edges[number].repair_time
    }
  }
}

// When the lowest crew on duty is free. If it's the only one, that's the start.
pub spec fn Outset.lone_start(self) -> Int {
  if @on_duty.first() is some(crew) { @free_at.get(crew) else 0 } else { 0 }
}

// That crew does the new jobs without a pause, from when it's free.
pub spec fn Outset.goes_straight_on(self, jobs: [Job]) -> Bool {
  every at in @begun.size..jobs.size {
    jobs[at].start == if at == @begun.size { @lone_start() } else { jobs[at - 1].finish }
  }
}

// Every crew is free at 0, and nothing has begun.
pub fn Outset.first(network: Network, crews: CrewCount) -> Outset {
  claim result.suits(network) and result.begun.is_empty()
  claim result.free_at.size <= crews and (result.on_duty.size == 1) == (crews == 1)
  claim every time in result.free_at { time == 0 }

  // Beyond one for each edge, crews would have nothing to do. Two are enough to count as several.
  count = min(crews, max(network.edges.size, 2))
  Outset {
    now: 0,
    begun: [],
    free_at: List.filled(count, 0),
    on_duty: List.filled_by(count, crew => Int(crew)),
  }
}

pub fn Outset.of(network: Network, situation: Situation) -> Outset fails SituationError {
  claim if succeeds {
    result.suits(network) and result.stands_for(network, situation)
  }

  claim succeeds == rules.is_valid_situation(network, situation)
  claim if fails SituationError(error) { rules.is_fault_of_situation(network, situation, error) }
  claim never panics
  claim terminates

  check_times(network, situation)
  check_each_job(network, situation)

  begun = jobs_by_start(network, situation)
  last = last_jobs(begun, situation.arrivals.size)
  free_at = List.filled_by(last.size, crew => {
    ready = max(situation.now, situation.arrivals[crew])
    if last[crew] is some(job) { max(ready, job.finish) } else { ready }
  })

  Outset { now: situation.now, begun, free_at, on_duty: crews_left(situation) }
}

// When the first crew on duty is free. The planner counts its times from then.
pub fn Outset.start(self) -> Int {
  proved require @on_duty.size > 0, every crew in @on_duty { 0 <= crew < @free_at.size }
  claim @on_duty.any(crew => @free_at[crew] == result)
    and @on_duty.all(crew => @free_at[crew] >= result)
  claim never panics

  @on_duty.map(crew => @free_at[crew]).min() else panic("there's a crew")
}

// Whether one crew is on duty, and has the network to itself from when it's free.
pub fn Outset.is_alone(self) -> Bool {
  @on_duty is [crew] and @free_at.get(crew) is some(free) and @begun.all(job => job.finish <= free)
}

// How long after the start each crew on duty is free, from the soonest up.
pub fn Outset.waits(self) -> List<Int> {
  proved require @on_duty.size > 0, every crew in @on_duty { 0 <= crew < @free_at.size }
  proved require every time in @free_at { time >= 0 }
  claim result.size == @on_duty.size and every wait in result { wait >= 0 }
  claim never panics

  start = @start()
  @on_duty.map(crew => @free_at[crew] - start).sorted()
}

// The network as it is at the start. An edge whose job has finished works, and one whose job is
// under way has the time that's left as its repair time.
pub fn Outset.work_left(self, network: Network) -> Network {
  proved require @suits(network)
  claim @leaves(network, result)
  claim never panics
  claim terminates

  @work_left_at(network, @start())
}

// The same at a later time, if no new job has been started.
pub fn Outset.work_left_at(self, network: Network, time: Int) -> Network {
  proved require @suits(network), every job in @begun { job.start <= time }
  proved require if @is_alone() { time >= @lone_start() }
  claim @leaves(network, result)
  claim every job in @begun {
    job.finish > time or result.edges[job.edge].repair_time is none
  }

  claim never panics
  claim terminates

  var edges = copy network.edges
  for at, job in @begun {
    invariant edges.size == network.edges.size and every number, edge in edges {
      is_no_worse(edge, network.edges[number])
        and if @begun_edges()[..at].has(number) {
          edge.repair_time is none or @begun.any(done => done.edge == number and done.finish > time)
        } else {
          edge == network.edges[number]
        }
    }

    edges[job.edge].repair_time = if job.finish > time { job.finish - time } else { none }
  }

  proof less_to_repair(edges, network.edges)
  Network.new(network.importance, edges, network.sources) catch _ {
    panic("it only has less to repair")
  }
}

fn check_times(network: Network, situation: Situation) fails SituationError {
  claim succeeds == rules.has_valid_times(network, situation)
  claim if fails SituationError(error) { rules.is_fault_of_situation(network, situation, error) }
  claim never panics

  last_arrival = situation.arrivals.max() else fail :no_crew
  if situation.now < 0 { fail :negative_now }
  if situation.arrivals.find_where(time => time < 0) is some(crew) { fail :negative_arrival(crew) }

  // No job can then finish later than an Int holds, whatever the order.
  work = network.edges.sum(edge => i128(edge.repair_time else 0))
  if work + max(situation.now, last_arrival) > Int.max_value() { fail :too_late }
}

fn check_each_job(network: Network, situation: Situation) fails SituationError {
  proved require rules.has_valid_times(network, situation)
  claim succeeds == could_all_have_begun(network, situation, situation.begun.size)
  claim if fails SituationError(error) { rules.is_fault_of_situation(network, situation, error) }
  claim never panics

  var begun_at = List<Size?>.filled(network.edges.size, none)
  for at, job in situation.begun {
    invariant begun_at.size == network.edges.size and every number, found in begun_at {
      if found is some(first) { first < at and situation.begun[first].edge == number }
    }

    invariant every done in 0..at { begun_at[situation.begun[done].edge] is not none }

    edge = network.edges.get(job.edge) else fail :edge_unknown(job)
    if edge.repair_time is none { fail :edge_not_broken(job) }
    if begun_at[job.edge] is some(first) { fail :begun_twice(situation.begun[first], job) }
    begun_at[job.edge] = at

    arrival = situation.arrivals.get(job.crew) else fail :crew_unknown(job)
    if job.start < 0 { fail :negative_start(job) }
    if job.start > situation.now { fail :starts_after_now(job) }
    if job.start < arrival { fail :starts_before_arrival(job) }
  }
}

fn crews_left(situation: Situation) -> List<Int> fails SituationError {
  proved require situation.arrivals.size > 0
  claim if succeeds { are_crews_left(situation, result) }
  claim succeeds == rules.has_valid_releases(situation)
  claim if fails SituationError(error) {
    every network: Network { rules.is_fault_of_situation(network, situation, error) }
  }

  claim never panics

  count = situation.arrivals.size
  var is_released = List.filled(count, false)
  for at, crew in situation.released {
    invariant is_released.size == count
      and every number, is_gone in is_released { is_gone == situation.released[..at].has(number) }

    if not 0 <= crew < count { fail :released_unknown(crew) }
    is_released[crew] = true
  }

  left = List.filled_by(count, crew => Int(crew)).filter(crew => not is_released[crew])
  if left.is_empty() { fail :all_released }
  left
}

fn jobs_by_start(network: Network, situation: Situation) -> List<Job> {
  proved require rules.has_valid_times(network, situation),
    could_all_have_begun(network, situation, situation.begun.size)
  claim rules.are_as_begun(network, situation.begun, result)
  claim rules.are_whole_repairs(network, result, situation.arrivals.size)
  claim rules.no_edge_is_repaired_twice(result) and result.sorted((a, b) => a.start < b.start)
  claim never panics

  var by_start = copy situation.begun
  by_start.sort_by_int(job => job.start)
  by_start.map(job => {
    time = network.edges[job.edge].repair_time else panic("a begun job's edge is broken")
    Job { edge: job.edge, crew: job.crew, start: job.start, finish: job.start + time }
  })
}

// For each crew, the job that it finishes last. The jobs are in the order that they start, so one
// that overlaps any before it overlaps that one.
fn last_jobs(jobs: [Job], crews: Size) -> List<Job?> fails SituationError {
  proved require jobs.sorted((a, b) => a.start < b.start)
  proved require every job in jobs { 0 <= job.crew < crews and job.start <= job.finish }
  claim if succeeds {
    result.size == crews
      and are_last_jobs(jobs, jobs.size, result)
      and rules.no_crew_does_two_jobs_at_once(jobs)
  }

  claim if fails SituationError(error) { names_overlap(jobs, error) }
  claim never panics

  var last = List<Job?>.filled(crews, none)
  for at, job in jobs {
    invariant last.size == crews and are_last_jobs(jobs, at, last)

    if last[job.crew] is some(other) {
      if job.start < other.finish and other.start < job.finish {
        fail :overlap(as_begun(other), as_begun(job))
      }

      // A job of no time may be listed after a longer one that starts with it.
      if job.finish < other.finish { continue }
    }

    last[job.crew] = job
  }

  last
}

fn as_begun(job: Job) -> BegunJob {
  BegunJob { edge: job.edge, crew: job.crew, start: job.start }
}
