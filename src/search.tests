import ../tests/samples { FewCrews, Mesh }

test "the search judges a candidate as its schedule will" (
  mesh: Mesh,
  crews: FewCrews,
  effort: u16,
) {
  network = mesh.network()
  damage = Damage.of(network)
  (best, _) = improve(damage, crews, effort)
  expect best.tree.schedule(network, damage, best.zones, crews).total_delay == best.delay
}
