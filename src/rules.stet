// The package's rules, as definitions for its claims. None of this is compiled, and it calls none
// of the code that it judges.

import ./crews { Job }
import ./network { Network }

// Each job is done by one of the crews, on a broken edge, and takes that edge's whole repair time.
pub spec fn are_whole_repairs(network: Network, jobs: [Job], crews: Int) -> Bool {
  every job in jobs {
    0 <= job.crew < crews
      and job.start >= 0
      and 0 <= job.edge < network.edges.size
      and network.edges[job.edge].repair_time is some(time)
      and job.finish == job.start + time
  }
}

pub spec fn no_edge_is_repaired_twice(jobs: [Job]) -> Bool {
  every j in 0..jobs.size {
    every i in 0..j { jobs[i].edge != jobs[j].edge }
  }
}

pub spec fn no_crew_does_two_jobs_at_once(jobs: [Job]) -> Bool {
  every j in 0..jobs.size {
    every i in 0..j {
      if jobs[i].crew == jobs[j].crew {
        jobs[i].finish <= jobs[j].start or jobs[j].finish <= jobs[i].start
      }
    }
  }
}

// The crews could really do these jobs.
pub spec fn is_workable(network: Network, jobs: [Job], crews: Int) -> Bool {
  are_whole_repairs(network, jobs, crews)
    and no_edge_is_repaired_twice(jobs)
    and no_crew_does_two_jobs_at_once(jobs)
}
