// The best plan there is, where so few jobs are left that every order can be tried.
//
// A job too many does no harm at the end of an order, so it's enough to order all the useful links.
// The needless ones are then left out, which delays no other.

import ./candidates { Candidate, by_first_ways }
import ./damage { Damage }
import ./needless { trimmed }
import ./network { Network }
import ./outset { Outset }
import ./search { Effort, default_effort }
import ./timing {
  are_links, are_times, are_waits, back_times, finish_times, in_the_end, start_times,
}
import ./tree { Tree }

// Rule 10 of NOTES.md promises these limits, on the broken edges that are yet to be begun and on
// the jobs that are under way.
const most_unbegun = 7
const most_under_way = 100

pub fn can_try_every_order(network: Network, outset: Outset, effort: Effort) -> Bool {
  if effort < default_effort { return false }
  unbegun = network.edges.count(edge => edge.repair_time is not none) - outset.begun.size
  unbegun <= most_unbegun and outset.begun.count(job => job.finish > outset.now) <= most_under_way
}

// A link that needs a crew. A set of them is the sum of their bits.
data Choice { link: Size, bit: Size }

type Choices {
  all: List<Choice>,
  // For each set of them, when each zone would be back if just those were done already.
  back_with: List<List<i128>>,
}

spec fn Choices.are_for(self, damage: Damage) -> Bool {
  @back_with.size == @all.sum(choice => choice.bit) + 1
    and (every choice in @all { choice.link < damage.links.size })
    and every back_at in @back_with { back_at.size == damage.importance.size }
}

// Returns a candidate that no order beats, which is `found` if that's one.
pub fn best_of_all(damage: Damage, waits: [Int], take found: Candidate) -> Candidate {
  proved require are_waits(waits), found.is_whole(damage)
  claim result.is_whole(damage)
  claim never panics
  claim terminates

  choices = Choices.of(damage, waits)

  // These grow by a job at a time, for as long as they could still beat what was found.
  var orders: List<List<Size>> = [[]]
  for _ in choices.all {
    invariant every order in orders { are_links(damage, order) }

    var longer = List<List<Size>>()
    for order in orders {
      for link in choices.left_after(order) {
        next = order + [link]
        if choices.least_delay(damage, waits, next) < found.delay { longer.push(next) }
      }
    }

    orders = longer
  }

  best = orders.min_by(order => choices.least_delay(damage, waits, order)) else return found
  trimmed(damage, waits, by_first_ways(damage, waits, best))
}

fn Choices.of(damage: Damage, waits: [Int]) -> Choices {
  proved require are_waits(waits)
  claim result.are_for(damage)
  claim never panics
  claim terminates

  var all = List<Choice>(), sets: List<List<i128>> = [finish_times(damage, waits, [])]
  for link in damage.quickest_links() {
    invariant sets.size == all.sum(choice => choice.bit) + 1
    invariant every works_from in sets {
      works_from.size == damage.links.size and are_times(works_from)
    }

    if damage.links[link].is_under_way { continue }
    all.push(Choice { link, bit: sets.size })
    sets += sets.map(works_from => done_already(works_from, link))
  }

  back_with = sets.map(works_from => {
    tree = Tree.first_ways(damage, works_from)
    back_times(damage, tree, tree.best_sequence(damage).zones, works_from)
  })

  Choices { all, back_with }
}

fn done_already(works_from: [i128], link: Size) -> List<i128> {
  var changed = copy works_from
  changed[link] = 0
  changed
}

fn Choices.left_after(self, order: [Size]) -> List<Size> {
  @all.map(choice => choice.link).filter(link => not order.has(link))
}

// The total delay of an order that has all the choices. For one that doesn't, no way of going on
// has less.
fn Choices.least_delay(self, damage: Damage, waits: [Int], order: [Size]) -> i128 {
  proved require @are_for(damage), are_waits(waits), are_links(damage, order)
  claim never panics
  claim terminates

  // A choice that isn't in the order yet can start no sooner than the next job would.
  starts = start_times(damage, waits, order)
  finish = @all.map(choice => {
    starts[order.find(choice.link) else order.size] + damage.links[choice.link].time
  })

  // A zone is back once some new jobs have finished, and so have any under way that it then needs.
  var back_at = List.filled(damage.zone_count(), in_the_end)
  for time in finish + [0] {
    invariant back_at.size == damage.importance.size
      and every back in back_at { 0 <= back <= in_the_end }

    var done = 0
    for at, choice in @all {
      invariant 0 <= done <= @all[..at].sum(earlier => earlier.bit)

      if finish[at] <= time { done += choice.bit }
    }

    for zone, ready in @back_with[done] {
      invariant back_at.size == damage.importance.size
        and every back in back_at { 0 <= back <= in_the_end }

      back_at[zone] = min(back_at[zone], max(time, ready))
    }
  }

  var delay = i128(0)
  for zone, importance in damage.importance {
    invariant 0 <= delay <= damage.importance[..zone].sum() * in_the_end

    delay += importance * back_at[zone]
  }

  delay
}
