// How things stand partway through the repairs, as the user gives it, and why that may be refused.
// outset.stet has the planner's own view.

part proofs/checks

import ./crews { Job }
import ./network { Network }
import ./rules

// A job that's finished or under way. It takes the repair time that the network gives its edge.
pub data BegunJob { edge: Int, crew: Int, start: Int }

// A crew's number is its position in `arrivals`, which may be past or future. A crew whose number
// is in `released` finishes what it has begun, and gets no new job. Both that and the begun jobs
// may be in any order.
pub data Situation {
  now: Int,
  arrivals: List<Int>,
  begun: List<BegunJob>,
  released: List<Int> = [],
}

// Each case holds the jobs that are at fault, or the number of the crew that is.
pub type SituationError =
  | no_crew
  | negative_now
  | negative_arrival(Int)
  | negative_start(BegunJob)
  | edge_unknown(BegunJob)
  | edge_not_broken(BegunJob)
  | begun_twice(BegunJob, BegunJob)
  | crew_unknown(BegunJob)
  | starts_after_now(BegunJob)
  | starts_before_arrival(BegunJob)
  | overlap(BegunJob, BegunJob)
  | too_late
  | released_unknown(Int)
  | all_released

BegunJob is Shown {
  fn text(self) -> Text { "crew {@crew} began edge {@edge} at {@start}" }
}

SituationError is Shown {
  fn text(self) -> Text {
    match self {
      :no_crew => "there's no crew"
      :negative_now => "the time now is negative"
      :negative_arrival(crew) => "crew {crew} has a negative arrival"
      :negative_start(job) => "{job}, which is a negative time"
      :edge_unknown(job) => "{job}, but there's no such edge"
      :edge_not_broken(job) => "{job}, but that edge isn't broken"
      :begun_twice(first, second) => "an edge is begun twice: {first}, and {second}"
      :crew_unknown(job) => "{job}, but there's no such crew"
      :starts_after_now(job) => "{job}, which is after now"
      :starts_before_arrival(job) => "{job}, which is before it arrives"
      :overlap(first, second) => "two jobs overlap: {first}, and {second}"
      :too_late =>
        "the latest of now and the arrivals, plus all the repair times, is more than an Int holds"
      :released_unknown(crew) => "crew {crew} is released, but there's no such crew"
      :all_released => "every crew is released, so none is left"
    }
  }
}

// Refuses a situation that couldn't be so. Otherwise it returns the begun jobs, by start and with
// ties as given, and the numbers of the crews that haven't been released, from the lowest up.
pub fn check_situation(network: Network, situation: Situation) -> (List<Job>, List<Int>)
    fails SituationError {
  claim if succeeds {
    rules.are_as_begun(network, situation.begun, result.0)
      and rules.is_workable(network, result.0, situation.arrivals.size)
      and are_crews_left(situation, result.1)
  }

  claim succeeds == rules.is_valid_situation(network, situation)
  claim if fails SituationError(error) { rules.is_fault_of_situation(network, situation, error) }
  claim never panics
  claim terminates

  check_times(network, situation)
  check_each_job(network, situation)
  begun = jobs_by_start(network, situation)
  check_overlaps(begun, situation.arrivals.size)
  (begun, crews_left(situation))
}

// Each crew that's on duty is listed once, and no other is.
pub spec fn are_crews_left(situation: Situation, crews: [Int]) -> Bool {
  crews.all_distinct(crew => crew)
    and (every crew in crews { rules.is_on_duty(situation, crew) })
    and every crew in 0..situation.arrivals.size {
      crews.has(crew) == rules.is_on_duty(situation, crew)
    }
}

fn check_times(network: Network, situation: Situation) fails SituationError {
  claim succeeds == rules.has_valid_times(network, situation)
  claim if fails SituationError(error) { rules.is_fault_of_situation(network, situation, error) }
  claim never panics

  last_arrival = situation.arrivals.max() else fail :no_crew
  if situation.now < 0 { fail :negative_now }
  if situation.arrivals.find_where(time => time < 0) is some(crew) { fail :negative_arrival(crew) }

  // No job can then finish later than an Int holds, whatever the order.
  work = network.edges.sum(edge => i128(edge.repair_time else 0))
  if work + max(situation.now, last_arrival) > Int.max_value() { fail :too_late }
}

fn check_each_job(network: Network, situation: Situation) fails SituationError {
  proved require rules.has_valid_times(network, situation)
  claim succeeds == could_all_have_begun(network, situation, situation.begun.size)
  claim if fails SituationError(error) { rules.is_fault_of_situation(network, situation, error) }
  claim never panics

  var begun_at = List<Size?>.filled(network.edges.size, none)
  for at, job in situation.begun {
    invariant begun_at.size == network.edges.size and every number, found in begun_at {
      if found is some(first) { first < at and situation.begun[first].edge == number }
    }

    edge = network.edges.get(job.edge) else fail :edge_unknown(job)
    if edge.repair_time is none { fail :edge_not_broken(job) }
    if begun_at[job.edge] is some(first) { fail :begun_twice(situation.begun[first], job) }
    begun_at[job.edge] = at

    arrival = situation.arrivals.get(job.crew) else fail :crew_unknown(job)
    if job.start < 0 { fail :negative_start(job) }
    if job.start > situation.now { fail :starts_after_now(job) }
    if job.start < arrival { fail :starts_before_arrival(job) }
  }
}

fn crews_left(situation: Situation) -> List<Int> fails SituationError {
  proved require situation.arrivals.size > 0
  claim if succeeds { are_crews_left(situation, result) }
  claim succeeds == rules.has_valid_releases(situation)
  claim if fails SituationError(error) {
    every network: Network { rules.is_fault_of_situation(network, situation, error) }
  }

  claim never panics

  count = situation.arrivals.size
  var is_released = List.filled(count, false)
  for at, crew in situation.released {
    invariant is_released.size == count
      and every number, is_gone in is_released { is_gone == situation.released[..at].has(number) }

    if not 0 <= crew < count { fail :released_unknown(crew) }
    is_released[crew] = true
  }

  left = List.filled_by(count, crew => Int(crew)).filter(crew => not is_released[crew])
  if left.is_empty() { fail :all_released }
  left
}

fn jobs_by_start(network: Network, situation: Situation) -> List<Job> {
  proved require rules.has_valid_times(network, situation),
    could_all_have_begun(network, situation, situation.begun.size)
  claim rules.are_as_begun(network, situation.begun, result)
  claim rules.are_whole_repairs(network, result, situation.arrivals.size)
  claim rules.no_edge_is_repaired_twice(result) and result.sorted((a, b) => a.start < b.start)
  claim never panics

  var by_start = copy situation.begun
  by_start.sort_by_int(job => job.start)
  by_start.map(job => {
    time = network.edges[job.edge].repair_time else panic("a begun job's edge is broken")
    Job { edge: job.edge, crew: job.crew, start: job.start, finish: job.start + time }
  })
}

// The jobs are in the order that they start, so one that overlaps any of its crew's before it
// overlaps the one of those that finishes last.
fn check_overlaps(jobs: [Job], crews: Size) fails SituationError {
  proved require jobs.sorted((a, b) => a.start < b.start)
  proved require every job in jobs { 0 <= job.crew < crews and job.start <= job.finish }
  claim if succeeds { rules.no_crew_does_two_jobs_at_once(jobs) }
  claim if fails SituationError(error) { names_overlap(jobs, error) }
  claim never panics

  var last = List<Job?>.filled(crews, none)
  for at, job in jobs {
    invariant last.size == crews and are_last_jobs(jobs, at, last)

    if last[job.crew] is some(other) {
      if job.start < other.finish and other.start < job.finish {
        fail :overlap(as_begun(other), as_begun(job))
      }

      // A job of no time may be listed after a longer one that starts with it.
      if job.finish < other.finish { continue }
    }

    last[job.crew] = job
  }
}

fn as_begun(job: Job) -> BegunJob {
  BegunJob { edge: job.edge, crew: job.crew, start: job.start }
}
