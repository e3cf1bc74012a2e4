// Plans and replans large networks of awkward shapes, to catch work that grows too fast. To time
// other sizes, build it and give it a number of nodes, an effort and any numbers of crews.

import random
import repair { BegunJob, Edge, Job, Network, Plan, Situation }

type Shape = line | star | tree | ring | ladder | grid | dense

data Unsound { shape: Shape, crews: Int }

// The nodes that this one has an edge to. They all come before it.
fn neighbors(shape: Shape, node: Int, count: Int, edit rng: random.Rng) -> List<Int> {
  side = count.isqrt()
  match shape {
    :line => [node - 1]
    :star => [0]
    :tree => [rng.below(node)]
    :ring => if node == count - 1 { [node - 1, 0] } else { [node - 1] }
    :ladder => if node % 2 == 0 { [node - 2] } else { [node - 1, max(node - 2, 0)] }
    :grid => [if node % side == 0 { -1 } else { node - 1 }, node - side].filter(other => other >= 0)
    :dense => List.filled_by(5, _ => Int(rng.below(node)))
  }
}

fn storm(shape: Shape, count: Size) -> Network {
  var rng = random.new(1), edges = List<Edge>()
  for node in 1..count {
    for other in neighbors(shape, node, count, edit rng) {
      edges.push(Edge.broken(other, node, 1 + rng.below(48)))
    }
  }

  Network.new(List.filled_by(count, _ => Int(rng.below(100))), edges, [0])
}

// A third of the way through these jobs, those under way overrun, and one more crew is on its way
// unless there's only one.
fn setback(network: Network, jobs: [Job], crews: Size) -> (Network, Situation) {
  now = jobs[jobs.size / 3].start + 1
  var edges = copy network.edges, begun = List<BegunJob>()
  for job in jobs.filter(job => job.start < now) {
    begun.push(BegunJob { edge: job.edge, crew: job.crew, start: job.start })
    if job.finish > now { edges[job.edge].repair_time = 20 * (job.finish - job.start) }
  }

  var arrivals = List.filled(crews, 0)
  if crews > 1 { arrivals.push(now + 10) }
  (Network.new(network.importance, edges, network.sources), Situation { now, arrivals, begun })
}

// Whether the last crew gets all the new jobs, once the others are released partway through theirs.
fn clears_up_alone(network: Network, situation: Situation, effort: Size) -> Bool {
  last = situation.arrivals.size - 1
  winding_down = Situation { ..situation, released: List.filled_by(last, crew => Int(crew)) }
  start = Clock.monotonic()
  plan = Plan.from(network, winding_down, effort)
  Console.print("  last crew: {plan.quality} in {Clock.monotonic() - start}")
  not plan.schedule.restored_at.has(none)
    and plan.schedule.jobs[situation.begun.size..].all(job => job.crew == last)
}

fn main() {
  numbers = Env.args().map(arg => arg.to_int() else panic("the arguments are numbers"))
  (count, effort) = (numbers.get(0) else 100_000, numbers.get(1) else 1_000_000)
  crew_counts: List<Int> = if numbers.size > 2 { copy numbers[2..] } else { [1, 20] }
  for shape in Shape.all {
    network = storm(shape, count)
    for crews in crew_counts {
      start = Clock.monotonic()
      plan = Plan.of(network, crews, effort)
      Console.print(
        "{shape}, {crews.with_noun("crew", "crews")}: {plan.quality} in {Clock.monotonic() - start}"
      )

      is_exact = crews == 1 and network.edges.size == count - 1
      is_complete = plan.schedule.jobs.size == count - 1 and not plan.schedule.restored_at.has(none)
      if not is_complete or is_exact != (plan.quality is :optimal) { fail Unsound { shape, crews } }

      (worse, situation) = setback(network, plan.schedule.jobs, crews)
      restart = Clock.monotonic()
      replan = Plan.from(worse, situation, effort)
      Console.print("  replan: {replan.quality} in {Clock.monotonic() - restart}")
      if replan.schedule.restored_at.has(none) or (is_exact and replan.quality is not :optimal) {
        fail Unsound { shape, crews }
      }

      if crews > 1 and not clears_up_alone(worse, situation, effort) {
        fail Unsound { shape, crews }
      }
    }
  }
}
