import ./network { Edge }

// Edge 0 works, and edges 1 to 4 take 5, 2, 2 and 0 hours.
fn star() -> Network {
  broken = [5, 2, 2, 0].map(hours => Edge.broken(0, 1, hours))
  Network.new([0, 1], [Edge.working(0, 1)] + broken, [0])
}

fn jobs_for(order: [Int], crews: CrewCount) -> List<Job> {
  assign_jobs(star(), Outset.first(star(), crews), order)
}

test "one crew does the jobs back to back" {
  expect jobs_for([2, 4, 1], 1) == [
    Job { edge: 2, crew: 0, start: 0, finish: 2 },
    Job { edge: 4, crew: 0, start: 2, finish: 2 },
    Job { edge: 1, crew: 0, start: 2, finish: 7 },
  ]
}

test "each job goes to the crew that's free first" {
  expect jobs_for([1, 2, 3, 4], 2) == [
    Job { edge: 1, crew: 0, start: 0, finish: 5 },
    Job { edge: 2, crew: 1, start: 0, finish: 2 },
    Job { edge: 3, crew: 1, start: 2, finish: 4 },
    Job { edge: 4, crew: 1, start: 4, finish: 4 },
  ]
}

test "spare crews cost nothing" {
  expect jobs_for([1, 2, 3], Int.max_value()).all(job => job.start == 0)
  expect jobs_for([], Int.max_value()) == []
}

test "an order may only name broken edges, once each" {
  expect jobs_for([1, 5], 1) fails :unknown_edge(5)
  expect jobs_for([-1], 1) fails :unknown_edge(-1)
  expect jobs_for([1, 0], 1) fails :not_broken(0)
  expect jobs_for([1, 2, 1], 2) fails :repeated(1)
}
