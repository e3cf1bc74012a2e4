// Going round jobs that are under way. Such a job goes on whether the tree has its link or not, so
// the repairs can close rings, and which way the supply takes depends on when each job finishes.

part of search

// Later than any job finishes.
const never_repaired: i128 = 1 << 125

// `ring` has the tree's links on the ring that this spare one closes. If one of them is under way,
// a job on this link is an extra one, which has no place in the order yet. So it's tried at each
// place where it would finish first.
fn Search.go_round_by(edit self, link: Size, ring: [Size]) -> Bool fails OutOfEffort {
  slowest = ring
      .filter(other => @damage.links[other].is_under_way)
      .map(other => @damage.links[other].time)
      .max()
    else return false

  jobs = @best.tree.new_jobs(@damage, @best.zones)
  for at in 0..=jobs.size {
    var more = copy jobs
    more.insert(at, link)
    @spend(@damage.links.size)
    if finish_times(@damage, @waits, more)[link] >= slowest { break }
    if @try_jobs(more) { return true }
  }

  false
}

// The links on this ring go round a job under way, so the plan could wait for that and do without
// any one of them. Its crew could then take any other link, and not just one on the same ring.
fn Search.wait_instead(edit self, ring: [Size]) -> Bool fails OutOfEffort {
  jobs = @best.tree.new_jobs(@damage, @best.zones)
  for dropped in ring {
    if @damage.links[dropped].is_under_way { continue }
    for at in 0..@useful_links.size {
      other = @useful_links[at]
      if @damage.links[other].is_under_way or @best.tree.has(@damage, other) { continue }
      if @try_jobs(jobs.map(job => if job == dropped { other } else { job })) { return true }
    }
  }

  false
}

// Tries new jobs on these links, in this order.
fn Search.try_jobs(edit self, take jobs: List<Size>) -> Bool fails OutOfEffort {
  @spend(@damage.links.size)
  tried = needed_jobs(@damage, @waits, jobs)
  if tried.delay >= @best.delay { return false }
  @best = tried
  true
}

// The candidate that has just those of these jobs that bring some zone back sooner than the rest
// would. Leaving one out frees a crew, and the jobs that then finish earlier can make another
// needless.
fn needed_jobs(damage: Damage, waits: [Int], take offered: List<Size>) -> Candidate {
  var jobs = offered
  loop {
    decreases jobs.size

    tree = Tree.first_ways(damage, finish_times(damage, waits, jobs))
    count = jobs.size
    jobs.retain(link => tree.has(damage, link))
    if jobs.size < count { continue }

    var place = List.filled(damage.links.size, -1)
    for at, link in jobs { place[link] = at }

    var zones = List.filled_by(damage.zone_count() - 1, at => Size(at + 1))
    zones.sort_by_int(zone => place[tree.link[zone]])
    return in_order(damage, waits, tree, zones)
  }
}

// For each link, when it works if these are the new jobs.
fn finish_times(damage: Damage, waits: [Int], jobs: [Size]) -> List<i128> {
  var finish =
    damage.links.map(link => if link.is_under_way { i128(link.time) } else { never_repaired })
  var free_at = Heap.of(waits.first_items(jobs.size).map(wait => i128(wait)), (a, b) => a < b)
  for link in jobs {
    finish[link] = (free_at.peek() else panic("a job has a crew")) + damage.links[link].time
    free_at.replace_first(finish[link], (a, b) => a < b)
  }

  finish
}
