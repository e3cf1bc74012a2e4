import ./network { Edge }

// A ring of four zones, with a fifth on a spur. The zones are numbered as the nodes are.
fn ring() -> Damage {
  edges = [
    Edge.broken(0, 1, 3),
    Edge.broken(0, 2, 4),
    Edge.broken(1, 3, 3),
    Edge.broken(3, 2, 3),
    Edge.broken(3, 4, 1),
  ]
  Damage.of(Network.new([0, 1, 1, 1, 1], edges, [0]), [])
}

test "a tree grows for the least work, or for the shortest paths" {
  expect Tree.grow(ring(), 0).parent == [0, 0, 3, 1, 3]
  expect Tree.grow(ring(), 100).parent == [0, 0, 0, 1, 3]
}

test "for an order, each zone takes its quickest link to an earlier one" {
  tree = Tree.for_order(ring(), [2, 3, 4, 1])
  expect tree.parent == [0, 0, 0, 2, 3] and tree.time == [0, 3, 4, 3, 1]
  expect Tree.for_order(ring(), [1, 3, 2, 4]).parent == [0, 0, 3, 1, 3]
}

test "a spare link can replace any link on its ring, and the supply turns round" {
  damage = ring()
  tree = Tree.grow(damage, 0)
  expect tree.has(damage, 0) and not tree.has(damage, 1)

  (exchanges, _) = tree.exchanges_for(damage, 1)
  expect exchanges.map(exchange => tree.after(damage, exchange).parent)
    == [[0, 0, 0, 1, 3], [0, 0, 0, 2, 3], [0, 3, 0, 2, 3]]
  expect tree.after(damage, exchanges[2]).link == [0, 2, 1, 3, 4]
}
