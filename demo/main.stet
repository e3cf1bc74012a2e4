// A valley's power lines after a storm. The river crossing is the slowest repair, and only one farm
// is at its far end, but the hospital is behind that.

import repair { CrewCount, Edge, Network, Plan, Schedule }

table Place  | importance: Int {
  substation | 0
  village    | 30
  school     | 10
  bakery     | 4
  farm       | 1
  hospital   | 200
  waterworks | 60
}

fn broken(from: Place, to: Place, hours: Int) -> Edge { Edge.broken(Int(from), Int(to), hours) }

fn storm_damage() -> List<Edge> {
  [
    broken(:substation, :village, 2),
    broken(:village, :school, 1),
    broken(:village, :bakery, 1),
    broken(:substation, :farm, 8),
    broken(:farm, :hospital, 3),
    Edge.working(Int(Place.hospital), Int(Place.waterworks)),
  ]
}

fn valley(edges: [Edge]) -> Network {
  Network.new(Place.all.map(place => place.importance), edges, sources: [Int(Place.substation)])
}

fn print_plan(title: Str, network: Network, crews: CrewCount) {
  plan = Plan.of(network, crews)
  Console.print("{title}: total delay {plan.schedule.total_delay} ({plan.quality})")
  for job in plan.schedule.jobs {
    edge = network.edges[job.edge]
    line = "{Place.all[edge.from]} to {Place.all[edge.to]}"
    Console.print("  crew {job.crew}, hours {job.start}-{job.finish}: {line}")
  }

  var times = List<Text>()
  for node, restored in plan.schedule.restored_at {
    if restored is some(hour) and hour > 0 { times.push("{Place.all[node]} {hour}") }
  }

  Console.print("  back at: {times.join(", ")}\n")
}

fn main() {
  network = valley(storm_damage())
  print_plan("One crew", network, crews: 1)
  print_plan("Two crews", network, crews: 2)

  // An edge that could be built is just a broken one.
  with_cable = valley(storm_damage() + [broken(:school, :waterworks, 5)])
  print_plan("One crew, which may lay a new cable", with_cable, crews: 1)

  nearest_first = Schedule.of(network, order: [0, 1, 2, 3, 4])
  Console.print("One crew, doing the village's side first: total delay {nearest_first.total_delay}")
}
