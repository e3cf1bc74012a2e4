// Leaves out the new jobs that go round a job under way and gain nothing by it.

import ./candidates { Candidate, by_first_ways }
import ./damage { Damage }
import ./sets { Sets }
import ./timing { are_links, are_times, are_waits, back_times, finish_times, in_the_end }
import ./tree { Tree }

// The candidate with no needless job, and no zone that matters back any later.
//
// `needed_by_deadlines` nearly always settles at once, but could take a round for each job. So it
// gets two, and if that isn't enough, `needed_in_turn` finishes in one pass. The two often choose
// different jobs, so users' plans depend on this order and on the number of rounds.
pub fn trimmed(damage: Damage, waits: [Int], take whole: Candidate) -> Candidate {
  proved require are_waits(waits), whole.is_whole(damage)
  claim result.is_whole(damage)
  claim never panics
  claim terminates

  if not whole.tree.goes_round(damage) { return whole }

  var jobs = whole.tree.new_jobs(damage, whole.zones)
  for _ in 0..2 {
    invariant are_links(damage, jobs)

    current = by_first_ways(damage, waits, jobs)
    needed = needed_by_deadlines(damage, waits, current)
    if needed.size == jobs.size { return current }
    jobs = needed
  }

  by_first_ways(damage, waits, needed_in_turn(damage, waits, by_first_ways(damage, waits, jobs)))
}

// The candidate's new jobs, without those that are needless as things stand. The others then finish
// sooner, which can make more of them needless. Its tree has to have the first ways.
//
// Each new job is put off to the latest time that delays no zone that matters. It's needless if the
// supply then gets there first by a job under way.
fn needed_by_deadlines(damage: Damage, waits: [Int], whole: Candidate) -> List<Size> {
  proved require are_waits(waits), whole.is_whole(damage)
  claim are_links(damage, result)
  claim never panics
  claim terminates

  tree = whole.tree
  jobs = tree.new_jobs(damage, whole.zones)
  top_down = tree.best_sequence(damage).zones
  var works_from = finish_times(damage, waits, jobs)
  back_at = back_times(damage, tree, top_down, works_from)
  var needed_by = List.filled(damage.zone_count(), in_the_end)
  for zone in reverse top_down {
    invariant are_times(needed_by) and are_times(works_from)

    (parent, link) = (tree.parent[zone], tree.link[zone])
    if damage.importance[zone] > 0 { needed_by[zone] = back_at[zone] }
    needed_by[parent] = min(needed_by[parent], needed_by[zone])
    if not damage.links[link].is_under_way { works_from[link] = needed_by[zone] }
  }

  ways = Tree.first_ways(damage, works_from)
  jobs.filter(link => ways.has(damage, link))
}

// Some of the candidate's new jobs, which delay no zone that matters and leave none cut off, and of
// which none could be spared. Its tree has to have the first ways.
//
// The zones take turns, from the one that's needed soonest. Each has the use of the jobs that are
// kept so far, and of those under way that end in time. From the highest zone that they lead to, it
// keeps the tree's link, and so on up to the supply. A job is only kept if its ends aren't joined
// yet, so no later one gives that zone another way, even if they all then finish sooner.
fn needed_in_turn(damage: Damage, waits: [Int], whole: Candidate) -> List<Size> {
  proved require are_waits(waits), whole.is_whole(damage)
  claim are_links(damage, result)
  claim never panics
  claim terminates

  tree = whole.tree
  jobs = tree.new_jobs(damage, whole.zones)
  top_down = tree.best_sequence(damage).zones
  back_at = back_times(damage, tree, top_down, finish_times(damage, waits, jobs))
  turns = top_down
    .map(zone => (if damage.importance[zone] > 0 { back_at[zone] } else { in_the_end }, zone))
    .sorted()

  // Each zone has a later place than the one that it hangs from, and the supplied zone's is 0.
  var place = List.filled(damage.zone_count(), Size(0))
  for at, zone in top_down {
    invariant place.size == damage.importance.size and place[0] == 0
    invariant every done in 0..at { place[top_down[done]] == done + 1 }
    invariant every given in place { given < place.size }

    place[zone] = at + 1
  }

  prove every at, zone in top_down { place[tree.parent[zone]] <= at }

  ending = damage.under_way.map(link => damage.links[link]).sorted_by(link => link.time)
  var joined = Sets.new(place.size), is_kept = List.filled(damage.links.size, false), ended = 0
  for (needed_by, zone) in turns {
    while ended < ending.size and ending[ended].time <= needed_by {
      _ = joined.join(place[ending[ended].from], place[ending[ended].to])
      ended += 1
    }

    var top = joined.least(place[zone])
    while top > 0 {
      decreases top

      highest = top_down[top - 1]
      is_kept[tree.link[highest]] = true
      top = joined.join(top, place[tree.parent[highest]])
    }
  }

  jobs.filter(link => is_kept[link])
}
