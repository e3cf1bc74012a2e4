import ./network { Edge }

test "the check accepts a tree's outline, and refuses one that would give a false bound" {
  edges = [Edge.broken(0, 1, 3), Edge.broken(2, 1, 4)]
  network = Network.new([0, 1, 1], edges, [0])
  damage = Damage.of(network)
  outline = Outline.of(damage, Tree.grow(damage, 0))
  expect outline.is_only_way_through(network)

  expect not Outline { ..outline, time: [0, 3, 5] }.is_only_way_through(network)
  expect not Outline { ..outline, parent: [0, 0, 0] }.is_only_way_through(network)
  expect not outline.is_only_way_through(Network.new([0, 1, 1], edges, [0, 2]))

  shortcut = each(Edge.working(0, 2), Edge.broken(0, 2, 1), Edge.broken(1, 2, 1))
  expect not outline.is_only_way_through(Network.new([0, 1, 1], edges + [shortcut], [0]))
}
