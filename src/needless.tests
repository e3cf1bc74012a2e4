import random
import ./outset { Outset }
import ./schedule { Schedule }
import ../tests/model
import ../tests/samples

// A plan seldom gets as far as this, so it's given every link here, in any order.
test "one pass keeps just the jobs that are needed, and delays nobody who matters" {
  set_time_limit(120s)
  (crews, leaving) = each((5, 4), (9, 6), (14, 0))
  for seed in 0..300 {
    (network, situation) = samples.overrun(seed, samples.patchy_storm(seed, 12, 12), crews, leaving)
    outset = Outset.of(network, situation)
    left = outset.work_left(network)
    (damage, waits) = (Damage.of(left, outset.begun), outset.waits())
    var jobs = damage.quickest_links().filter(link => not damage.links[link].is_under_way)
    var rng = random.new(seed)
    rng.shuffle(edit jobs)

    whole = by_first_ways(damage, waits, jobs)
    expect not whole.is_overtaken

    before = whole.tree.schedule(network, outset, proof_only(left), damage, whole.zones)
    order = needed_in_turn(damage, waits, whole).map(link => damage.links[link].edge)
    after = Schedule.from(network, situation, order)
    model.expect_no_needless_job(network, situation, after)
    for node, time in after.restored_at {
      expect time is some(back)
        and (network.importance[node] == 0 or before.restored_at[node] is some(was) and back <= was)
    }
  }
}
