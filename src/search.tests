import ./candidates { in_order }
import ./crews { Job }
import ./network { Edge, Network }
import ./outset { Outset }
import ../tests/grids
import ../tests/samples { FewCrews, Mesh }

// README.md gives this number. test/effort.stet checks what it buys.
expect default_effort == 20_000_000

test "the search judges a candidate as its schedule will" (
  mesh: Mesh,
  crews: FewCrews,
  effort: u16,
) {
  network = mesh.network()
  damage = Damage.of(network, [])
  (best, _) = improve(damage, at_once(crews), effort)
  outset = Outset.first(network, crews)
  expect best.tree.schedule(network, outset, proof_only(network), damage, best.zones).total_delay
    == best.delay
}

// Its times count from the start, so it leaves out the delay that came before that.
test "the search judges a replan as its schedule will, wherever its effort runs out" {
  set_time_limit(120s)
  (crews, leaving) = each((3, 0), (5, 0), (3, 2), (5, 2))
  effort = each(1_000, 3_000, 100_000)
  for seed in 0..100 {
    (network, situation) = samples.overrun(seed, samples.storm(seed, 9, 4), crews, leaving)
    outset = Outset.of(network, situation)
    left = outset.work_left(network)
    damage = Damage.of(left, outset.begun)
    (best, _) = improve(damage, outset.waits(), effort)

    schedule = best.tree.schedule(network, outset, proof_only(left), damage, best.zones)
    var delay = 0
    for node, time in schedule.restored_at {
      delay += network.importance[node]
        * max((time else panic("it's connected")) - outset.soonest_free_at(), 0)
    }

    expect best.delay == delay
  }
}

// Edge 0 is under way for 10 more hours, so the job behind it should come last.
test "one crew's order allows for a job under way that isn't its own" {
  edges = [Edge.broken(0, 1, 10), Edge.broken(1, 2, 2), Edge.broken(0, 3, 5)]
  network = Network.new([0, 0, 100, 1], edges, [0])
  damage = Damage.of(network, [Job { edge: 0, crew: 0, start: 0, finish: 10 }])
  (best, is_finished) = improve(damage, at_once(1), 1_000)
  expect best.tree.new_jobs(damage, best.zones).map(link => damage.links[link].edge) == [2, 1]
  expect best.delay == 100 * 10 + 5 and is_finished
}

test "moves are still judged rightly after one has made a way round needless" {
  for seed in 0..300 {
    (network, situation) = samples.overrun(seed, grids.square(seed, 4), 5)
    outset = Outset.of(network, situation)
    (damage, waits) = (Damage.of(outset.work_left(network), outset.begun), outset.waits())
    start = trimmed(damage, waits, candidate(damage, waits, Tree.grow(damage, 100)))
    var search = Search { damage, waits, useful_links: [], best: start, effort: 1_000_000 }
    search.move_jobs()
    expect search.best.delay == in_order(damage, waits, search.best.tree, search.best.zones).delay
  }
}

test "once the search has finished, no exchange of links helps several crews" {
  (crews, seed) = (each(2, 3), each(0..200))
  damage = Damage.of(grids.square(seed, 4), [])
  (best, is_finished) = improve(damage, at_once(crews), 1_000_000)
  expect is_finished
  for link in 0..damage.links.size {
    if best.tree.has(damage, link) { continue }
    for exchange in best.tree.exchanges_for(damage, link).0 {
      expect best.delay
        <= candidate(damage, at_once(crews), best.tree.after(damage, exchange)).delay
    }
  }
}

test "an exchange in place changes one job's link, and moves no job" {
  damage = Damage.of(grids.square(each(0..5), 4), [])
  before = candidate(damage, at_once(3), Tree.grow(damage, 0))
  for link in 0..damage.links.size {
    if before.tree.has(damage, link) { continue }
    for exchange in before.tree.exchanges_for(damage, link).0 {
      after = exchanged_in_place(damage, at_once(3), before, exchange)
      expect after.zones.map(zone => after.tree.link[zone])
        == before.zones.map(zone => if zone == exchange.cut {
          link
        } else {
          before.tree.link[zone]
        })
    }
  }
}

// Given more effort, exchanges would catch up and hide a start that was left out.
test "the first effort goes on five starts, from least work to shortest paths" {
  (crews, seed) = (each(1, 3), each(0..10))
  damage = Damage.of(grids.square(seed, 8), [])
  var starts = search_from(damage, crews, Tree.grow(damage, 0), 100_000)
  for percentage in [0, 10, 25, 50, 100] { starts.settle(Tree.grow(damage, percentage)) }

  var search = search_from(damage, crews, Tree.grow(damage, 0), 100_000 - starts.effort)
  expect search.choose_tree() fails OutOfEffort {}
  expect search.best.delay == starts.best.delay
}

test "settling improves a start, until the best tree for its order gains nothing" {
  damage = Damage.of(grids.square(each(0..10), 8), [])
  var search = search_from(damage, 1, Tree.grow(damage, 100), 100_000)
  start = search.best.delay
  search.settle(Tree.grow(damage, 100))
  expect search.best.delay < start
  expect candidate(damage, at_once(1), Tree.for_order(damage, search.best.zones)).delay
    == search.best.delay
}

test "jobs are still moved when choosing the tree could use all the effort" {
  damage = Damage.of(grids.square(each(0..5), 8), [])
  var greedy = search_from(damage, 3, Tree.grow(damage, 0), 20_000)
  expect greedy.choose_tree() fails OutOfEffort {}

  (best, _) = improve(damage, at_once(3), 20_000)
  expect best.delay < candidate(damage, at_once(3), best.tree).delay
}

test "the effort that's given is all used, and no more" {
  (crews, ties) = each((1, 6), (2, 0), (2, 1))
  damage = Damage.of(samples.storm(1, 12, ties), [])
  var search = search_from(damage, crews, Tree.grow(damage, 0), 1_000_000)
  if ties > 0 { search.choose_tree() }
  if crews > 1 { search.suit_crews() }

  needed = 1_000_000 - search.effort
  expect improve(damage, at_once(crews), needed).1
    and not improve(damage, at_once(crews), needed - 1).1
}

fn at_once(crews: Size) -> List<Int> { List.filled(crews, 0) }

fn search_from(damage: Damage, crews: Size, take tree: Tree, effort: Int) -> Search {
  useful_links = damage.quickest_links()
  Search {
    damage,
    waits: at_once(crews),
    useful_links,
    best: candidate(damage, at_once(crews), tree),
    effort,
  }
}
