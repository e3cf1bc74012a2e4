// Small networks for tests to generate. They have few values, so that ties and zeros are common.

import random
import repair { BegunJob, Edge, Network, Plan, Schedule, Situation }

pub type Pick = Int where 0 <= it < 60
pub type Weight = Int where 0 <= it <= 9
pub type Hours = Int where 0 <= it <= 9
pub type FewCrews = Int where 1 <= it <= 4

// One less than the default effort. That leaves even a plan for a few jobs to the search, which
// larger plans rely on, so a small network can still show its faults.
pub const search_effort = 19_999_999

// Runs the test with that, and again with the default.
pub fn either_effort() -> Int { each(search_effort, search_effort + 1) }

// An edge that's usually broken. Its picks choose its ends from the nodes that there are.
pub data Line { from: Pick, to: Pick, hours: Hours, luck: Pick }

pub fn Line.joining(self, from: Int, to: Int) -> Edge {
  if @luck % 5 == 4 { Edge.working(from, to) } else { Edge.broken(from, to, @hours) }
}

// Any network at all, which may have loops, doubled edges, islands, and several sources or none.
pub data Tangle { importance: List<Weight>, lines: List<Line>, sources: List<Pick> }
  where 1 <= importance.size <= 6, lines.size <= 7, sources.size <= 2

pub fn Tangle.network(self) -> Network {
  count = @importance.size
  edges = @lines.map(line => line.joining(line.from % count, line.to % count))
  Network.new(@importance.map(weight => Int(weight)), edges, @sources.map(pick => pick % count))
}

// Each edge is its two ends and its hours, and the source is node 0.
pub fn all_broken(importance: [Int], edges: [(Int, Int, Int)]) -> Network {
  Network.new(importance, edges.map(((from, to, hours)) => Edge.broken(from, to, hours)), [0])
}

// A substation, a farm, a hospital behind the farm, and a village. It's README.md's first example.
pub fn valley() -> Network {
  Network.new([0, 1, 50, 5], [Edge.broken(0, 1, 6), Edge.working(1, 2), Edge.broken(0, 3, 2)], [0])
}

pub fn broken_edges(network: Network) -> List<Int> {
  List
    .filled_by(network.edges.size, edge => Int(edge))
    .filter(edge => network.edges[edge].repair_time is not none)
}

// A tree with one source, which may be any of its nodes.
pub data Feeder { first: Weight, others: List<(Weight, Line)>, source: Pick } where others.size <= 6

pub fn Feeder.network(self) -> Network {
  var importance: List<Int> = [@first], edges = List<Edge>()
  for (weight, line) in @others {
    (node, earlier) = (importance.size, line.from % importance.size)
    edges.push(
      if line.to % 2 == 0 { line.joining(node, earlier) } else { line.joining(earlier, node) }
    )
    importance.push(weight)
  }

  Network.new(importance, edges, [@source % importance.size])
}

// A tree with some more edges, so that every node can be reached, and often in several ways.
pub data Mesh { feeder: Feeder, ties: List<Line> } where ties.size <= 3

pub fn Mesh.network(self) -> Network {
  tree = @feeder.network()
  count = tree.node_count()
  ties = @ties.map(line => line.joining(line.from % count, line.to % count))
  Network.new(tree.importance, tree.edges + ties, tree.sources)
}

// A connected network of a chosen size, with all its edges broken. Generated values tend to be too
// small to give a search much to do.
pub fn storm(seed: Int, node_count: Size, tie_count: Size) -> Network {
  var rng = random.new(seed), edges = List<Edge>()
  for node in 1..node_count {
    edges.push(Edge.broken(rng.below(node), node, 1 + rng.below(12)))
  }

  for _ in 0..tie_count {
    from = rng.below(node_count)
    to = (from + 1 + rng.below(node_count - 1)) % node_count
    edges.push(Edge.broken(from, to, 1 + rng.below(12)))
  }

  Network.new(List.filled_by(node_count, _ => Int(rng.below(5)).pow(3)), edges, [0])
}

// The same, with some edges still working and perhaps a second source, so that it has fewer parts
// than nodes, and edges with different ends often join the same two.
pub fn patchy_storm(seed: Int, node_count: Size, tie_count: Size) -> Network {
  var rng = random.new(-seed)
  network = storm(seed, node_count, tie_count)
  edges = network.edges.map(edge => {
    if rng.below(8) == 0 { Edge.working(edge.from, edge.to) } else { edge }
  })

  Network.new(network.importance, edges, if seed % 2 == 0 { [0] } else { [0, node_count - 1] })
}

pub fn hour_zero(crews: Size) -> Situation {
  Situation { now: 0, arrivals: List.filled(crews, 0), begun: [] }
}

// Each begun job is an edge, a crew and a start.
pub fn situation_at(now: Int, arrivals: [Int], begun: [(Int, Int, Int)]) -> Situation {
  Situation {
    now,
    arrivals,
    begun: begun.map(((edge, crew, start)) => BegunJob { edge, crew, start }),
  }
}

pub fn releasing(released: [Int], situation: Situation) -> Situation {
  Situation { ..situation, released }
}

// The edges of the jobs that hadn't begun, in their order.
pub fn new_edges(schedule: Schedule, situation: Situation) -> List<Int> {
  schedule.jobs[situation.begun.size..].map(job => job.edge)
}

// Each job as "edge/crew start-finish".
pub fn jobs_of(plan: Plan) -> Text {
  plan.schedule.jobs.map(job => "{job.edge}/{job.crew} {job.start}-{job.finish}").join(", ")
}

// Some hours into the storm. A crew may be late, or yet to come, and the crews have taken edges at
// random, often with a pause.
pub fn midway(seed: Int, network: Network, crews: Size) -> Situation {
  var rng = random.new(seed), edges = broken_edges(network), begun = List<BegunJob>()
  now = rng.below(12)
  arrivals = List.filled_by(crews, _ => if rng.below(3) == 0 { Int(rng.below(16)) } else { 0 })
  var free_at = copy arrivals
  rng.shuffle(edit edges)
  for edge in edges {
    crew = rng.below(crews)
    start = free_at[crew] + rng.below(3).pow(2)
    if start > now or rng.below(4) == 0 { continue }
    begun.push(BegunJob { edge, crew, start })
    free_at[crew] = start + (network.edges[edge].repair_time else panic("it's broken"))
  }

  rng.shuffle(edit begun)
  Situation { now, arrivals, begun }
}

pub fn unbegun_edges(network: Network, situation: Situation) -> List<Int> {
  broken_edges(network).filter(edge => not situation.begun.any(job => job.edge == edge))
}

// A storm in which the jobs that are under way take far longer than they should have. Some
// of the crews may be leaving, which are chosen at random.
pub fn overrun(
  seed: Int,
  network: Network,
  crews: Size,
  leaving: Size = 0,
) -> (Network, Situation) {
  var rng = random.new(-seed), edges = copy network.edges
  situation = midway(seed, network, crews)
  for job in situation.begun {
    finish = job.start + (edges[job.edge].repair_time else panic("it's broken"))
    if finish > situation.now {
      edges[job.edge].repair_time = finish - job.start + rng.below(40)
    }
  }

  var numbers = List.filled_by(crews, crew => Int(crew))
  rng.shuffle(edit numbers)
  (
    Network.new(network.importance, edges, network.sources),
    releasing(numbers[..leaving], situation),
  )
}
