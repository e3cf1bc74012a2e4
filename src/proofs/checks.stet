// The terms that the claims in situation.stet use.

part of situation

// Each of the first `count` begun jobs could have begun, and they're on different edges.
spec fn could_all_have_begun(network: Network, situation: Situation, count: Int) -> Bool {
  count <= situation.begun.size and every at in 0..count {
    rules.could_have_begun(network, situation, situation.begun[at])
      and every earlier in 0..at { situation.begun[earlier].edge != situation.begun[at].edge }
  }
}

// Each crew has whichever of its jobs among the first `count` finishes last.
spec fn are_last_jobs(jobs: [Job], count: Int, last: [Job?]) -> Bool {
  count <= jobs.size
    and (every crew, found in last {
      if found is some(job) {
        job.crew == crew and any at in 0..count { jobs[at] == job }
      }
    })
    and every at in 0..count {
      last.get(jobs[at].crew) is some(some(job)) and jobs[at].finish <= job.finish
    }
}

spec fn names_overlap(jobs: [Job], error: SituationError) -> Bool {
  error is :overlap(first, second) and any j in 0..jobs.size {
    any i in 0..j {
      first == as_begun(jobs[i])
        and second == as_begun(jobs[j])
        and jobs[i].crew == jobs[j].crew
        and jobs[i].start < jobs[j].finish
        and jobs[j].start < jobs[i].finish
    }
  }
}
