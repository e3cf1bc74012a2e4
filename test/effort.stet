// Checks what the default effort buys, on grids that are large enough for it to matter.

import random
import repair { Edge, Network, Plan, Quality }

// `delay` is what the search reached when this was written. Lower it when the search gets better.
data Trial { side: Size, crews: Int, quality: Quality, delay: Int }

const trials = [
  Trial { side: 17, crews: 1, quality: :locally_best, delay: 6_489_265 },
  Trial { side: 8, crews: 3, quality: :locally_best, delay: 120_988 },
  Trial { side: 40, crews: 1, quality: :out_of_effort, delay: 204_885_070 },
  Trial { side: 40, crews: 5, quality: :out_of_effort, delay: 41_645_587 },
]

fn grid(side: Size) -> Network {
  var rng = random.new(1), edges = List<Edge>()
  for node in 0..side * side {
    if node % side > 0 { edges.push(Edge.broken(node - 1, node, 1 + rng.below(48))) }
    if node >= side {
      edges.push(Edge.broken(node - side, node, 1 + rng.below(48)))
    }
  }

  Network.new(List.filled_by(side * side, _ => Int(rng.below(5)).pow(3)), edges, [0])
}

fn main() -> u8 {
  var status: u8 = 0
  for trial in trials {
    plan = Plan.of(grid(trial.side), trial.crews)
    if plan.quality != trial.quality or plan.schedule.total_delay > trial.delay {
      Console.print("expected {trial}, but got {plan.quality} and {plan.schedule.total_delay}")
      status = 1
    }
  }

  status
}
