import ../tests/samples { FewCrews, Mesh }
import ./schedule { Schedule }

test "the search judges a candidate as its schedule will" (
  mesh: Mesh,
  crews: FewCrews,
  effort: u16,
) {
  network = mesh.network()
  damage = Damage.of(network)
  (best, _) = improve(damage, crews, effort)
  expect Schedule.of(network, best.tree.edges(damage, best.zones), crews).total_delay == best.delay
}
