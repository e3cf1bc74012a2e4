// Works out when each node comes back, given the jobs that are done.

import ./crews { Job }
import ./network { Network }

// For each node, the first time that a whole working path joins it to a source, if one ever does.
// It's Dijkstra's algorithm, where a path costs as much as the last of its edges to work.
pub fn restoration_times(network: Network, jobs: [Job]) -> List<Int?> {
  works_from = working_times(network, jobs)
  var restored_at = List<Int?>.filled(network.node_count(), none), queue = Heap<(Int, Int)>()
  for source in network.sources { offer(edit restored_at, edit queue, source, 0) }

  while queue.pop((a, b) => a < b) is some((time, node)) {
    // The node was reached sooner after this entry was queued.
    if restored_at[node] != time { continue }

    for edge in network.edges_at[node] {
      ready = works_from[edge] else continue
      offer(edit restored_at, edit queue, network.edges[edge].other_end(node), max(time, ready))
    }
  }

  restored_at
}

// Records that a node can be reached by this time, unless it's known to be reached as soon.
fn offer(edit restored_at: List<Int?>, edit queue: Heap<(Int, Int)>, node: Int, time: Int) {
  if restored_at[node] is some(known) and known <= time { return }
  restored_at[node] = time
  queue.push((time, node), (a, b) => a < b)
}

// For each edge, the time from which it works, if it ever does.
fn working_times(network: Network, jobs: [Job]) -> List<Int?> {
  var works_from = network.edges.map(edge => if edge.repair_time is none { some(0) } else { none })
  for job in jobs { works_from[job.edge] = job.finish }
  works_from
}
