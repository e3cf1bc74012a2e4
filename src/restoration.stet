// Works out when each node comes back, given the jobs that are done.

part proofs/restoration_steps

import ./crews { Job }
import ./network { Network }
import ./proofs/paths
import ./rules { counts_as_restored, has_supply, works_at }

// For each node, the first time that a whole working path joins it to a source, if one ever does.
// It's Dijkstra's algorithm, where a path costs as much as the last of its edges to work.
pub fn restoration_times(network: Network, jobs: [Job]) -> List<Int?> {
  proved require repairs_broken_edges_once(network, jobs)
  claim rules.are_restoration_times(network, jobs, result)
  claim never panics
  claim terminates

  works_from = working_times(network, jobs)
  var restored_at = List<Int?>.filled(network.node_count(), none), queue = Heap<(Int, Int)>()
  for at, source in network.sources {
    invariant every entry in queue.items() { 0 <= entry.1 < restored_at.size }
    invariant are_all_supplied(network, jobs, restored_at)
    invariant every done in 0..at { counts_as_restored(restored_at, network.sources[done], 0) }

    prove every time: Int {
      if time >= 0 { has_supply(network, jobs, source, time) }
    }

    offer(edit restored_at, edit queue, source, 0)
  }

  while not queue.is_empty() {
    decreases slack(restored_at) + queue.size
    invariant every entry in queue.items() { 0 <= entry.1 < restored_at.size }
    invariant are_all_supplied(network, jobs, restored_at)
    invariant every source in network.sources { counts_as_restored(restored_at, source, 0) }
    invariant every node in 0..restored_at.size {
      is_queued(restored_at, queue.items(), node)
        or has_spread(network, works_from, restored_at, node)
    }

    (time, node) = queue.pop((a, b) => a < b) else break

    // The node was reached sooner after this entry was queued.
    if restored_at[node] != time { continue }

    spec left = slack(restored_at) + queue.size
    for at, edge in network.edges_at[node] {
      invariant slack(restored_at) + queue.size <= left
      invariant restored_at[node] == time
      invariant every other in 0..restored_at.size {
        other == node
          or is_queued(restored_at, queue.items(), other)
          or has_spread(network, works_from, restored_at, other)
      }

      invariant every done in 0..at {
        has_crossed(network, works_from, restored_at, node, network.edges_at[node][done])
      }

      ready = works_from[edge] else continue
      neighbor = network.edges[edge].other_end(node)
      prove every later: Int {
        if later >= max(time, ready) { has_supply(network, jobs, neighbor, later) }
      } by {
        paths.supply_spreads(network, jobs, edge, node, neighbor, later)
      }

      offer(edit restored_at, edit queue, neighbor, max(time, ready))
    }
  }

  proof search_is_complete(network, jobs, works_from, restored_at)
  restored_at
}

// Records that a node can be reached by this time, unless it's known to be reached as soon.
fn offer(edit restored_at: List<Int?>, edit queue: Heap<(Int, Int)>, node: Int, time: Int) {
  if restored_at[node] is some(known) and known <= time { return }
  restored_at[node] = time
  queue.push((time, node), (a, b) => a < b)
}

// For each edge, the time from which it works, if it ever does.
fn working_times(network: Network, jobs: [Job]) -> List<Int?> {
  proved require repairs_broken_edges_once(network, jobs)
  claim are_working_times(network, jobs, result)

  var works_from = network.edges.map(edge => if edge.repair_time is none { some(0) } else { none })
  for job in jobs { works_from[job.edge] = job.finish }

  works_from
}
