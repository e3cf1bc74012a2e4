// Going round jobs that are under way. Such a job goes on whether the tree has its link or not, so
// the repairs can close rings, and which way the supply takes depends on when each job finishes.

part of search

// Later than any job finishes.
const never_repaired: i128 = 1 << 125

// Tries new jobs on these links, in this order.
fn Search.try_jobs(edit self, take jobs: List<Size>) -> Bool fails OutOfEffort {
  @spend(@damage.links.size)
  tried = needed_jobs(@damage, @waits, jobs)
  if tried.delay >= @best.delay { return false }
  @best = tried
  true
}

// The candidate that has just those of these jobs that bring some zone back sooner than the rest
// would. Leaving one out frees a crew, and the jobs that then finish earlier can make another
// needless.
fn needed_jobs(damage: Damage, waits: [Int], take offered: List<Size>) -> Candidate {
  var jobs = offered
  loop {
    decreases jobs.size

    tree = Tree.first_ways(damage, finish_times(damage, waits, jobs))
    count = jobs.size
    jobs.retain(link => tree.has(damage, link))
    if jobs.size < count { continue }

    var place = List.filled(damage.links.size, -1)
    for at, link in jobs { place[link] = at }

    var zones = List.filled_by(damage.zone_count() - 1, at => Size(at + 1))
    zones.sort_by_int(zone => place[tree.link[zone]])
    return in_order(damage, waits, tree, zones)
  }
}

// For each link, when it works if these are the new jobs.
fn finish_times(damage: Damage, waits: [Int], jobs: [Size]) -> List<i128> {
  var finish =
    damage.links.map(link => if link.is_under_way { i128(link.time) } else { never_repaired })
  var free_at = Heap.of(waits.first_items(jobs.size).map(wait => i128(wait)), (a, b) => a < b)
  for link in jobs {
    finish[link] = (free_at.peek() else panic("a job has a crew")) + damage.links[link].time
    free_at.replace_first(finish[link], (a, b) => a < b)
  }

  finish
}
