import ./model { World }
import ./real { Outcome }
import ./worlds {
  holding_some_or_much, random_limit, random_world, remote_world, tangled_world, vast_world,
}

test "the spare tiles are the plain planner's" (seed: u64, limit_seed: u64?) {
  set_time_limit(120s)
  bare = each(random_world(seed), tangled_world(seed), vast_world(seed), remote_world(seed))
  world = holding_some_or_much(bare, seed)
  limit = limit_seed.map(drawn => random_limit(world, drawn))
  Outcome { listed, spares, .. } = real.outcome(world, limit) else return
  expect spares == world.spare_beside(listed)
}

test "no point is lost by deleting the spare tiles, and a second run has nothing to say" (
  seed: u64,
  limit_seed: u64?,
) {
  set_time_limit(120s)
  world = holding_some_or_much(each(random_world(seed), tangled_world(seed)), seed)
  limit = limit_seed.map(drawn => random_limit(world, drawn))
  Outcome { listed, dropped, spares } = real.outcome(world, limit) else return
  expect spares.all(square => world.held.has(square) and not dropped.has(square))

  deleted = dropped + spares
  after = listed + world.held.filter(square => not deleted.any(each => each.holds(square)))
  world.expect_every_point_in(after)
  expect real.outcome(World { ..world, held: after }, 0)
    == Outcome { listed: [], dropped: [], spares: [] }
}
