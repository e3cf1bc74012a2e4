// Checks what the default effort buys, on grids that are large enough for it to matter.

import repair { Plan, Quality }
import ../tests/grids

// `delay` is what the search reached when this was written. Lower it when the search gets better.
data Trial { side: Size, crews: Int, quality: Quality, delay: Int }

const trials = [
  Trial { side: 17, crews: 1, quality: :locally_best, delay: 6_489_265 },
  Trial { side: 8, crews: 3, quality: :locally_best, delay: 120_988 },
  Trial { side: 40, crews: 1, quality: :out_of_effort, delay: 204_885_070 },
  Trial { side: 40, crews: 5, quality: :out_of_effort, delay: 41_645_587 },
]

fn main() -> u8 {
  var status: u8 = 0
  for trial in trials {
    plan = Plan.of(grids.square(1, trial.side), trial.crews)
    if plan.quality != trial.quality or plan.schedule.total_delay > trial.delay {
      Console.print("expected {trial}, but got {plan.quality} and {plan.schedule.total_delay}")
      status = 1
    }
  }

  status
}
