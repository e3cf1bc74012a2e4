import ./network { Edge }

test "a tree's outline is the only way through, and one that would give a false bound isn't" {
  edges = [Edge.broken(0, 1, 3), Edge.broken(2, 1, 4)]
  network = Network.new([0, 1, 1], edges, [0])
  damage = Damage.of(network, [])
  tree = Tree.grow(damage, 0)
  claim outline_of(damage, tree).is_only_way_through(network)

  claim not Outline { ..outline_of(damage, tree), time: [0, 3, 5] }.is_only_way_through(network)
  claim not Outline { ..outline_of(damage, tree), parent: [0, 0, 0] }.is_only_way_through(network)
  two_sources = Network.new([0, 1, 1], edges, [0, 2])
  claim not outline_of(damage, tree).is_only_way_through(two_sources)

  shortcut = each(Edge.working(0, 2), Edge.broken(0, 2, 1), Edge.broken(1, 2, 1))
  with_shortcut = Network.new([0, 1, 1], edges + [shortcut], [0])
  claim not outline_of(damage, tree).is_only_way_through(with_shortcut)
}
