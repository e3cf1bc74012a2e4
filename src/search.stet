// Local search, for the networks where no quick rule gives the best plan.

import ./damage { Damage }
import ./tree { Tree }

// A tree, the order in which to start on its zones' links, and the total delay that comes of that.
pub data Candidate { tree: Tree, zones: List<Size>, delay: i128 }

type Search { damage: read Damage, best: Candidate, effort: Int }

type OutOfEffort {}

type Exchanges = no_slower | all

// Returns the best candidate that it finds, and whether it tried all that it wanted to.
pub fn improve(damage: Damage, effort: Size) -> (Candidate, Bool) {
  var search = Search { damage, best: candidate(damage, Tree.grow(damage, 0)), effort }
  search.run() catch _ { return (search.best, false) }
  (search.best, true)
}

fn Search.run(edit self) fails OutOfEffort {
  if @damage.is_tree() { return }
  for percentage in [0, 10, 25, 50, 100] { @settle(Tree.grow(@damage, percentage)) }

  // Most of the gain is in the few exchanges that add no work, so those come first.
  @exchange_links(:no_slower)
  @exchange_links(:all)
}

// Takes turns at finding the best order for a tree and the best tree for that order, while that
// helps. A turn can change the whole tree, so this does most of the work on a large mesh.
fn Search.settle(edit self, take start: Tree) fails OutOfEffort {
  var tree = start, least: i128? = none
  loop {
    @spend(@damage.links.size)
    tried = candidate(@damage, tree)
    if least is some(delay) and delay <= tried.delay { return }
    least = tried.delay
    tree = Tree.for_order(@damage, tried.zones)
    _ = @keep_if_better(tried)
  }
}

// Goes round the links, trying each in place of the others on its ring, until a whole round gains
// nothing.
fn Search.exchange_links(edit self, which: Exchanges) fails OutOfEffort {
  count = @damage.links.size
  var link = 0, fruitless = 0
  while fruitless < count {
    fruitless = if @bring_in(link, which) { 0 } else { fruitless + 1 }
    link = (link + 1) % count
  }
}

fn Search.bring_in(edit self, link: Size, which: Exchanges) -> Bool fails OutOfEffort {
  if @best.tree.has(@damage, link) { return false }
  (exchanges, steps) = @best.tree.exchanges_for(@damage, link)
  @spend(steps)
  for exchange in exchanges {
    if which is :no_slower and @damage.links[link].time > @best.tree.time[exchange.cut] { continue }
    @spend(@best.zones.size)
    if @keep_if_better(candidate(@damage, @best.tree.after(@damage, exchange))) { return true }
  }

  false
}

fn Search.keep_if_better(edit self, take tried: Candidate) -> Bool {
  if tried.delay >= @best.delay { return false }
  @best = tried
  true
}

// Effort is counted in links handled, so that the same input gives the same plan on any machine.
fn Search.spend(edit self, steps: Int) fails OutOfEffort {
  if @effort < steps { fail OutOfEffort {} }
  @effort -= steps
}

fn candidate(damage: Damage, take tree: Tree) -> Candidate {
  sequence = tree.best_sequence(damage)
  Candidate { tree, zones: sequence.zones, delay: sequence.delay }
}
