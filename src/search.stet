// Local search, for a mesh or for several crews, where no quick rule gives the best plan.
//
// timing.stet says how times and `waits` are counted.

part going_round

import ./candidates {
  Candidate, by_first_ways, candidate, exchanged_in_place, is_shared, reordering_keeps_zones,
}
import ./damage { Damage }
import ./merge { has_each_zone }
import ./needless { trimmed }
import ./timing { are_links, are_waits, shared_delay, start_times }
import ./tree { Exchange, Tree }

// How many steps a search may take. The largest is as good as no limit.
pub type Effort = Int where it >= 0

// A few seconds' work at most, unless the network is very large.
pub const default_effort = 20_000_000

type Search {
  damage: read Damage,
  waits: List<Int>,
  // The links that an exchange may bring in. A slower link between the same zones can seem better
  // by changing the order of the jobs, but the quicker one in its place never does worse.
  useful_links: List<Size>,
  best: Candidate,
  effort: Int,
}
  claim are_waits(@waits)
  claim @best.is_whole(@damage) and every link in @useful_links { link < @damage.links.size }
  claim every method { @effort <= old @effort and @best.delay <= old @best.delay }

type OutOfEffort {}

// The first two find a new order for each tree. `in_place` leaves the other jobs where they are.
type Exchanges = no_slower | all | in_place

type Move = swap | advance | put_off

// Returns the best candidate that it finds, and whether it tried all that it wanted to.
pub fn improve(damage: Damage, waits: [Int], effort: Effort) -> (Candidate, Bool) {
  proved require are_waits(waits)
  claim result.0.is_whole(damage)
  claim never panics
  claim terminates

  least_work = trimmed(damage, waits, candidate(damage, waits, Tree.grow(damage, 0)))
  if best_with_free_crews(damage, waits, least_work) is some(best) { return (best, true) }

  useful_links = damage.quickest_links()
  var search = Search { damage, waits, useful_links, best: least_work, effort }
  is_finished = search.run()
  (search.best, is_finished)
}

// With a free crew for each job, there's nothing to search for. They all start at once, and a zone
// waits for the slowest link on its way. No tree does better on that than the one with the least
// work, unless it goes round a job under way.
fn best_with_free_crews(damage: Damage, waits: [Int], least_work: Candidate) -> Candidate? {
  proved require are_waits(waits), least_work.is_whole(damage)
  claim if result is some(best) { best.is_whole(damage) }
  claim never panics
  claim terminates

  going_round: Tree? = if damage.under_way.is_empty() {
    none
  } else {
    Tree.first_ways(damage, damage.links.map(link => i128(link.time)))
  }

  quickest = going_round else least_work.tree
  new_jobs = least_work.zones.size - damage.under_way.count(link => quickest.has(damage, link))
  if waits.count(wait => wait == 0) < new_jobs { return none }

  if going_round is some(tree) {
    rival = trimmed(damage, waits, candidate(damage, waits, tree))
    if rival.delay < least_work.delay { return rival }
  }

  least_work
}

// Chooses the tree, and then suits it to the crews. Returns whether both had all the effort that
// they wanted.
fn Search.run(edit self) -> Bool {
  claim never panics
  claim terminates

  // On a large mesh, choosing the tree would use all the effort, so half is set aside.
  reserve = if is_shared(@damage, @waits) { @effort / 2 } else { 0 }
  @effort -= reserve
  var is_finished = true
  if not @damage.is_tree() {
    @choose_tree() catch _ { is_finished = false }
  }

  @effort += reserve
  if is_shared(@damage, @waits) {
    @suit_crews() catch _ { is_finished = false }
  }

  is_finished
}

fn Search.choose_tree(edit self) fails OutOfEffort {
  claim never panics
  claim terminates

  for percentage in [0, 10, 25, 50, 100] { @settle(Tree.grow(@damage, percentage)) }

  // Most of the gain is in the few exchanges that add no work, so those come first.
  @exchange_links(:no_slower)
  @exchange_links(:all)
}

// Takes turns at finding the best order for a tree and the best tree for that order, while that
// helps. A turn can change the whole tree, so it's a cheap start, however large the mesh is.
fn Search.settle(edit self, take start: Tree) fails OutOfEffort {
  proved require start.spans(@damage)
  claim never panics
  claim terminates

  var tree = start, least: i128? = none
  loop {
    decreases (if least is none { 1 } else { 0 }, least else 0)

    @spend(@damage.links.size)
    tried = candidate(@damage, @waits, tree)
    if least is some(delay) and delay <= tried.delay { return }
    least = tried.delay
    tree = Tree.for_order(@damage, tried.zones)
    _ = @keep_if_better(tried)
  }
}

fn Search.exchange_links(edit self, which: Exchanges) fails OutOfEffort {
  claim never panics
  claim terminates

  @try_spare_links((edit search, link, exchanges) => search.bring_in(link, exchanges, which))
}

// Goes through the links that aren't in the best tree, until a whole round gains nothing. `gains`
// is given each, with an exchange for every link on the ring that it closes.
fn Search.try_spare_links(
  edit self,
  gains: fn(edit Search, Size, [Exchange]) -> Bool fails OutOfEffort,
) fails OutOfEffort {
  count = @useful_links.size
  var at = 0, fruitless = 0
  while fruitless < count {
    decreases (@best.delay, count - fruitless)

    link = @useful_links[at]
    at = (at + 1) % count
    fruitless += 1
    if @best.tree.has(@damage, link) { continue }
    (exchanges, steps) = @best.tree.exchanges_for(@damage, link)
    @spend(steps)
    if gains(edit self, link, exchanges) { fruitless = 0 }
  }
}

// Tries a spare link in place of each of the others on its ring, and stops at the first that gains.
fn Search.bring_in(edit self, link: Size, exchanges: [Exchange], which: Exchanges) -> Bool
    fails OutOfEffort {
  proved require link < @damage.links.size
  proved require every exchange in exchanges { @best.tree.allows(@damage, exchange) }
  claim if succeeds and result { @best.delay < old @best.delay }
  claim never panics
  claim terminates

  for exchange in exchanges {
    invariant identical(@best, old @best)

    if which is :no_slower and @damage.links[link].time > @best.tree.time[exchange.cut] { continue }
    @spend(@best.zones.size)
    tried = if which is :in_place {
      exchanged_in_place(@damage, @waits, @best, exchange)
    } else {
      candidate(@damage, @waits, @best.tree.after(@damage, exchange))
    }

    if @keep_if_better(tried) { return true }
  }

  false
}

// The tree was chosen with its jobs in one crew's order. So once they've been moved, an exchange
// may gain where it didn't before, and then more moves may.
fn Search.suit_crews(edit self) fails OutOfEffort {
  claim never panics
  claim terminates

  loop {
    decreases @best.delay

    @move_jobs()
    before = @best.delay
    @exchange_links(:in_place)
    @exchange_links(:all)
    if not @damage.under_way.is_empty() { @change_ways_round() }
    if @best.delay == before { return }
  }
}

// One crew's best order can keep several crews waiting for a long job that should have started
// sooner. So this moves and swaps jobs, over short distances first, until a whole round gains
// nothing.
fn Search.move_jobs(edit self) fails OutOfEffort {
  claim never panics
  claim terminates

  var top_down = @best.tree.best_sequence(@damage).zones
  count = top_down.size
  var distance = 1, fruitless = 0
  while fruitless < count - 1 {
    decreases (@best.delay, count - fruitless)

    before = @best.delay
    for first in 0..count - distance {
      for move in Move.all { @try_move(move, first, first + distance, edit top_down) }
    }

    fruitless = if @best.delay < before { 0 } else { fruitless + 1 }
    distance = distance % (count - 1) + 1
  }
}

fn Search.try_move(edit self, move: Move, first: Size, last: Size, edit top_down: List<Size>)
    fails OutOfEffort {
  proved require first < last < top_down.size, has_each_zone(top_down, @damage.importance.size)
  claim has_each_zone(top_down, @damage.importance.size)
  claim never panics
  claim terminates

  @spend(top_down.size)
  var zones = copy @best.zones
  match move {
    :swap => zones.swap(first, last)
    :advance => zones.insert(first, zones.remove(last))
    :put_off => zones.insert(last, zones.remove(first))
  }

  proof reordering_keeps_zones(@best.zones, zones, @damage.importance.size)
  (delay, is_overtaken) = shared_delay(@damage, @waits, @best.tree, zones, top_down)
  if delay >= @best.delay and not is_overtaken { return }

  // A move can make a way round needless, and then the tree changes.
  goes_round = @best.tree.goes_round(@damage)
  if @keep_if_better(Candidate { tree: @best.tree, zones, delay, is_overtaken }) and goes_round {
    top_down = @best.tree.best_sequence(@damage).zones
  }
}

// Any candidate that might be better is handed to this, and nothing else changes `best`.
fn Search.keep_if_better(edit self, take tried: Candidate) -> Bool fails OutOfEffort {
  proved require tried.is_whole(@damage)
  claim if succeeds {
    if result { @best.delay < old @best.delay } else { identical(@best, old @best) }
  }

  claim never panics
  claim terminates

  // An overtaken one is judged by the ways that the supply would really take.
  var rival = tried
  if rival.is_overtaken {
    @spend(@damage.links.size)
    rival = by_first_ways(@damage, @waits, rival.tree.new_jobs(@damage, rival.zones))
  }

  // Trimming each one that's kept means that no plan has a needless job, however soon effort runs
  // out.
  if rival.delay < @best.delay and rival.tree.goes_round(@damage) {
    @spend(2 * @damage.links.size)
    rival = trimmed(@damage, @waits, rival)
  }

  if rival.delay >= @best.delay { return false }
  @best = rival
  true
}

// Effort is counted in links handled, so that the same input gives the same plan on any machine.
fn Search.spend(edit self, steps: Int) fails OutOfEffort {
  proved require steps >= 0

  if @effort < steps { fail OutOfEffort {} }
  @effort -= steps
}
