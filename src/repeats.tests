// That repeats add no work is tested in view.tests and outline.tests, which can see what's kept.
import ./real
import ./worlds {
  holding_or_not, random_limit, random_world, remote_world, tangled_world, vast_world,
}

test "repeated points and passes change no list, refusal, or dropped or spare tile" (seed: u64) {
  bare = each(random_world(seed), tangled_world(seed), vast_world(seed), remote_world(seed))
  world = holding_or_not(bare, seed)
  repeated = worlds.with_repeats(world, seed)
  for limit in [none, some(world.fewest()), some(random_limit(world, seed))] {
    expect real.outcome(repeated, limit) == real.outcome(world, limit)
  }
}
