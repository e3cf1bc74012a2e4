import ./network { Edge }

test "nodes that working edges join are one zone, and all sources share the first" {
  edges = [
    Edge.broken(0, 1, 4),
    Edge.working(1, 2),
    Edge.broken(2, 1, 9),
    Edge.broken(3, 4, 6),
    Edge.broken(0, 4, 7),
  ]

  damage = Damage.of(Network.new([1, 2, 4, 8, 16], edges, [0, 4]), [])
  expect damage.zone_of == [0, 1, 1, 2, 0] and damage.importance == [17, 6, 8]
  expect damage.links == [
    Link { edge: 0, from: 0, to: 1, time: 4, is_under_way: false },
    Link { edge: 3, from: 2, to: 0, time: 6, is_under_way: false },
  ]

  expect damage.links_at == [[0, 1], [0], [1]] and damage.is_tree()
}

test "a second way into a zone makes a mesh" {
  edges = [Edge.broken(0, 1, 4), Edge.working(1, 2), Edge.broken(2, 0, 9)]
  expect not Damage.of(Network.new([0, 1, 1], edges, [0]), []).is_tree()
}

test "of the links between two zones, only the first of the quickest is worth repairing" {
  edges = [Edge.broken(0, 1, 5), Edge.broken(1, 2, 9), Edge.broken(1, 0, 2), Edge.broken(0, 1, 2)]
  expect Damage.of(Network.new([0, 1, 1], edges, [0]), []).quickest_links() == [2, 1]
}

test "an island is refused, unless it has no importance" {
  edges = [Edge.broken(1, 2, 5), Edge.working(2, 3)]
  expect Damage.of(Network.new([1, 1, 0, 1], edges, [0]), []) fails CutOff { nodes: [1, 3] }
  expect Damage.of(Network.new([1, 0, 0, 0], edges, [0]), []).links == []
}
