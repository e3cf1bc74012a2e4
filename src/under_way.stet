// Going round jobs that are under way. Such a job goes on whether the tree has its link or not, so
// the repairs can close rings, and which way the supply takes depends on when each job finishes.

part of search

// `ring` has the tree's links on the ring that this spare one closes. If one of them is under way,
// a job on this link is an extra one, which has no place in the order yet. So it's tried at each
// place where it would finish first.
fn Search.go_round_by(edit self, link: Size, ring: [Size]) -> Bool fails OutOfEffort {
  proved require link < @damage.links.size, are_links(@damage, ring)
  claim if succeeds and result { @best.delay < old @best.delay }
  claim never panics
  claim terminates

  slowest = ring
      .filter(other => @damage.links[other].is_under_way)
      .map(other => @damage.links[other].time)
      .max()
    else return false

  jobs = @best.tree.new_jobs(@damage, @best.zones)
  for at, start in start_times(@damage, @waits, jobs) {
    @spend(@damage.links.size)
    if start + @damage.links[link].time >= slowest { break }
    var more = copy jobs
    more.insert(at, link)
    if @try_jobs(more) { return true }
  }

  false
}

// The links on this ring go round a job under way, so the plan could wait for that and do without
// any one of them. Its crew could then take any other link, and not just one on the same ring.
fn Search.wait_instead(edit self, ring: [Size]) -> Bool fails OutOfEffort {
  proved require are_links(@damage, ring)
  claim if succeeds and result { @best.delay < old @best.delay }
  claim never panics
  claim terminates

  jobs = @best.tree.new_jobs(@damage, @best.zones)
  for dropped in ring {
    if @damage.links[dropped].is_under_way { continue }
    for at in 0..@useful_links.size {
      other = @useful_links[at]
      if @damage.links[other].is_under_way or @best.tree.has(@damage, other) { continue }
      if @try_jobs(jobs.map(job => if job == dropped { other } else { job })) { return true }
    }
  }

  false
}

// Tries new jobs on these links, in this order.
fn Search.try_jobs(edit self, jobs: [Size]) -> Bool fails OutOfEffort {
  proved require are_links(@damage, jobs)
  claim if succeeds {
    if result { @best.delay < old @best.delay } else { identical(@best, old @best) }
  }

  claim never panics
  claim terminates

  @spend(@damage.links.size)
  @keep_trimmed_if_better(by_first_ways(@damage, @waits, jobs))
}

// The candidate whose tree has the ways that the supply really takes, given these new jobs. That
// leaves out any whose ends are joined by the time that it finishes. The others then only finish
// sooner, so those are still the first ways.
fn by_first_ways(damage: Damage, waits: [Int], jobs: [Size]) -> Candidate {
  proved require are_waits(waits), are_links(damage, jobs)
  claim result.is_whole(damage)
  claim never panics
  claim terminates

  tree = Tree.first_ways(damage, finish_times(damage, waits, jobs))
  var place = List.filled(damage.links.size, -1)
  for at, link in jobs { place[link] = at }

  var placed =
    List.filled_by(damage.zone_count() - 1, at => (place[tree.link[at + 1]], Size(at + 1)))
  prove every zone in 1..damage.importance.size { placed[zone - 1].1 == zone }
  placed.sort_by_int(entry => entry.0)
  zones = placed.map(entry => entry.1)
  in_order(damage, waits, tree, zones)
}

// The candidate without the new jobs that go round a job under way and gain nothing by it. A round
// leaves out those that are needless as things stand, which can make another needless. It nearly
// always settles at once, but could take a round for each job, so `needed_jobs` finishes it off.
// That would do by itself, but it often keeps other jobs, and so would change users' plans.
fn trimmed(damage: Damage, waits: [Int], take whole: Candidate) -> Candidate {
  proved require are_waits(waits), whole.is_whole(damage)
  claim result.is_whole(damage)
  claim never panics
  claim terminates

  if not whole.tree.goes_round(damage) { return whole }

  var jobs = whole.tree.new_jobs(damage, whole.zones)
  for _ in 0..2 {
    invariant are_links(damage, jobs)

    kept = by_first_ways(damage, waits, jobs)
    needed = Tree.first_ways(damage, deadlines(damage, waits, kept))
    count = jobs.size
    jobs.retain(link => needed.has(damage, link))
    if jobs.size == count { return kept }
  }

  by_first_ways(damage, waits, needed_jobs(damage, waits, by_first_ways(damage, waits, jobs)))
}

// Some of the candidate's new jobs, which delay no zone that matters and leave none cut off, and of
// which none could be spared. Its tree has to have the first ways.
//
// The zones take turns, from the one that's needed soonest. Each has the use of the jobs that are
// kept so far, and of those under way that end in time. From the highest zone that they lead to, it
// keeps the tree's link, and so on up to the supply. A job is only kept if its ends aren't joined
// yet, so no later one gives that zone another way, even if they all then finish sooner.
fn needed_jobs(damage: Damage, waits: [Int], whole: Candidate) -> List<Size> {
  proved require are_waits(waits), whole.is_whole(damage)
  claim are_links(damage, result)
  claim never panics
  claim terminates

  tree = whole.tree
  jobs = tree.new_jobs(damage, whole.zones)
  top_down = tree.best_sequence(damage).zones
  back_at = back_times(damage, tree, top_down, finish_times(damage, waits, jobs))
  turns = top_down
    .map(zone => (if damage.importance[zone] > 0 { back_at[zone] } else { in_the_end }, zone))
    .sorted()

  // Each zone has a later place than the one that it hangs from, and the supplied zone's is 0.
  var place = List.filled(damage.zone_count(), Size(0))
  for at, zone in top_down {
    invariant place.size == damage.importance.size and place[0] == 0
    invariant every done in 0..at { place[top_down[done]] == done + 1 }
    invariant every given in place { given < place.size }

    place[zone] = at + 1
  }

  prove every at, zone in top_down { place[tree.parent[zone]] <= at }

  ending = damage.under_way.map(link => damage.links[link]).sorted_by(link => link.time)
  var joined = Sets.new(place.size), is_kept = List.filled(damage.links.size, false), ended = 0
  for (needed_by, zone) in turns {
    while ended < ending.size and ending[ended].time <= needed_by {
      _ = joined.join(place[ending[ended].from], place[ending[ended].to])
      ended += 1
    }

    var top = joined.least(place[zone])
    while top > 0 {
      decreases top

      highest = top_down[top - 1]
      is_kept[tree.link[highest]] = true
      top = joined.join(top, place[tree.parent[highest]])
    }
  }

  jobs.filter(link => is_kept[link])
}

// For each link, when it would work if each new job finished as late as it could without delaying
// a zone that matters. A job under way that's done by then does as well.
fn deadlines(damage: Damage, waits: [Int], kept: Candidate) -> List<i128> {
  proved require are_waits(waits), kept.is_whole(damage)
  claim result.size == damage.links.size and are_times(result)
  claim never panics
  claim terminates

  tree = kept.tree
  var works_from = finish_times(damage, waits, tree.new_jobs(damage, kept.zones))
  top_down = tree.best_sequence(damage).zones
  back_at = back_times(damage, tree, top_down, works_from)
  var needed_by = List.filled(damage.zone_count(), in_the_end)
  for zone in reverse top_down {
    invariant are_times(needed_by) and are_times(works_from)

    (parent, link) = (tree.parent[zone], tree.link[zone])
    if damage.importance[zone] > 0 { needed_by[zone] = back_at[zone] }
    needed_by[parent] = min(needed_by[parent], needed_by[zone])
    if not damage.links[link].is_under_way { works_from[link] = needed_by[zone] }
  }

  works_from
}
