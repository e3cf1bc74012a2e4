// Going round jobs that are under way. Such a job goes on whether the tree has its link or not, so
// the repairs can close rings, and which way the supply takes depends on when each job finishes.

part of search

// `ring` has the tree's links on the ring that this spare one closes. If one of them is under way,
// a job on this link is an extra one, which has no place in the order yet. So it's tried at each
// place where it would finish first.
fn Search.go_round_by(edit self, link: Size, ring: [Size]) -> Bool fails OutOfEffort {
  proved require link < @damage.links.size, are_links(@damage, ring)
  claim if succeeds and result { @best.delay < old @best.delay }
  claim never panics
  claim terminates

  slowest = ring
      .filter(other => @damage.links[other].is_under_way)
      .map(other => @damage.links[other].time)
      .max()
    else return false

  jobs = @best.tree.new_jobs(@damage, @best.zones)
  for at, start in start_times(@damage, @waits, jobs) {
    @spend(@damage.links.size)
    if start + @damage.links[link].time >= slowest { break }
    var more = copy jobs
    more.insert(at, link)
    if @try_jobs(more) { return true }
  }

  false
}

// The links on this ring go round a job under way, so the plan could wait for that and do without
// any one of them. Its crew could then take any other link, and not just one on the same ring.
fn Search.wait_instead(edit self, ring: [Size]) -> Bool fails OutOfEffort {
  proved require are_links(@damage, ring)
  claim if succeeds and result { @best.delay < old @best.delay }
  claim never panics
  claim terminates

  jobs = @best.tree.new_jobs(@damage, @best.zones)
  for dropped in ring {
    if @damage.links[dropped].is_under_way { continue }
    for at in 0..@useful_links.size {
      other = @useful_links[at]
      if @damage.links[other].is_under_way or @best.tree.has(@damage, other) { continue }
      if @try_jobs(jobs.map(job => if job == dropped { other } else { job })) { return true }
    }
  }

  false
}

// Tries new jobs on these links, in this order.
fn Search.try_jobs(edit self, jobs: [Size]) -> Bool fails OutOfEffort {
  proved require are_links(@damage, jobs)
  claim if succeeds {
    if result { @best.delay < old @best.delay } else { identical(@best, old @best) }
  }

  claim never panics
  claim terminates

  @spend(@damage.links.size)
  @keep_trimmed_if_better(by_first_ways(@damage, @waits, jobs))
}
