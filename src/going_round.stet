// Going round jobs that are under way. Such a job goes on whether the tree has its link or not, so
// the repairs can close rings, and which way the supply takes depends on when each job finishes.

part of search

// A spare link that needs a crew may be a new way round. One that's under way has been gone round
// already, and might be better waited for.
fn Search.change_ways_round(edit self) fails OutOfEffort {
  claim never panics
  claim terminates

  @try_spare_links((edit search, link, exchanges) => {
    ring = exchanges.map(exchange => search.best.tree.link[exchange.cut])
    if search.damage.links[link].is_under_way { return search.wait_instead(ring) }
    search.go_round_by(link, ring)
  })
}

// `ring` has the tree's links on the ring that this spare one closes. If one of them is under way,
// a job on this link is an extra one, which has no place in the order yet. So it's tried at each
// place where it would finish first.
fn Search.go_round_by(edit self, link: Size, ring: [Size]) -> Bool fails OutOfEffort {
  proved require link < @damage.links.size, are_links(@damage, ring)
  claim if succeeds and result { @best.delay < old @best.delay }
  claim never panics
  claim terminates

  slowest = ring
      .filter(other => @damage.links[other].is_under_way)
      .map(other => @damage.links[other].time)
      .max()
    else return false

  jobs = @best.tree.new_jobs(@damage, @best.zones)
  for at, start in start_times(@damage, @waits, jobs) {
    // Looking at a place costs as much again as trying it. A change to that would change plans.
    @spend(@damage.links.size)
    if start + @damage.links[link].time >= slowest { break }

    var more = copy jobs
    more.insert(at, link)
    @spend(@damage.links.size)
    if @keep_if_better(by_first_ways(@damage, @waits, more)) { return true }
  }

  false
}

// The links on this ring go round a job under way, so the plan could wait for that and do without
// any one of them. Its crew could then take any other link, and not just one on the same ring.
fn Search.wait_instead(edit self, ring: [Size]) -> Bool fails OutOfEffort {
  proved require are_links(@damage, ring)
  claim if succeeds and result { @best.delay < old @best.delay }
  claim never panics
  claim terminates

  jobs = @best.tree.new_jobs(@damage, @best.zones)
  for dropped in ring {
    if @damage.links[dropped].is_under_way { continue }
    for at in 0..@useful_links.size {
      other = @useful_links[at]
      if @damage.links[other].is_under_way or @best.tree.has(@damage, other) { continue }
      changed = jobs.map(job => if job == dropped { other } else { job })
      @spend(@damage.links.size)
      if @keep_if_better(by_first_ways(@damage, @waits, changed)) { return true }
    }
  }

  false
}
