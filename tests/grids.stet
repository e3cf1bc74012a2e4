// This sample is apart from the others so that test/effort.stet can use it, since a script can't
// import a .tests file.

import random
import repair { Edge, Network }

// A square grid with all its edges broken, and its source in a corner.
pub fn square(seed: Int, side: Size) -> Network {
  var rng = random.new(seed), edges = List<Edge>()
  for node in 0..side * side {
    if node % side > 0 { edges.push(Edge.broken(node - 1, node, 1 + rng.below(48))) }
    if node >= side {
      edges.push(Edge.broken(node - side, node, 1 + rng.below(48)))
    }
  }

  Network.new(List.filled_by(side * side, _ => Int(rng.below(5)).pow(3)), edges, [0])
}
