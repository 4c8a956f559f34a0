import random
import ./model { World }
import ./real
import ./worlds {
  holding_or_not, random_limit, random_world, rectangle, remote_world, scattered_specks,
  tangled_world, vast_world, with_held,
}

// A plain `stet test` may give a test as few as four inputs, so each input is a batch of worlds.
fn batch(seed: u64, size: Int) -> List<u64> { List.filled_by(size, at => seed +% u64(at)) }

test "without a limit, the list is the plain planner's" (seed: u64) {
  world = holding_or_not(random_world(seed), seed)
  expect real.list(world, none) == world.plan(none)
}

fn expect_plain_list(world: World, limit: Int) {
  listed = real.list(world, limit)
  expect listed == world.answer(limit, listed else [])
}

test "with a limit, the list is the plain planner's" (seed: u64, limit_seed: u64) {
  world = holding_or_not(random_world(seed), seed)
  expect_plain_list(world, random_limit(world, limit_seed))
}

test "a limit is refused just if no allowed tiles could hold every point within it" (seed: u64) {
  bare = each(random_world(seed), tangled_world(seed), vast_world(seed), remote_world(seed))
  world = holding_or_not(bare, seed)
  fewest = world.fewest()
  expect real.list(world, fewest) is not none
  expect fewest == 0 or real.list(world, fewest - 1) is none
}

test "lines that have to change sides get the plain planner's list, at every such limit" (
  seed: u64,
) {
  set_time_limit(120s)
  world = holding_or_not(tangled_world(seed), seed)
  usual = Set.of(world.plan(none).map(square => square.ancestor(world.min_zoom))).size
  for limit in world.fewest()..=usual { expect_plain_list(world, limit) }
}

test "the same shapes magnified to the largest map need the same tiles" (seed: u64, limit: u8?) {
  world = holding_or_not(random_world(seed), seed)
  most = limit.map(count => Int(count))
  expect real.list(world, most, magnify: tile.max_level - world.depth) == real.list(world, most)
}

test "on the largest map, shapes with any coordinates get the plain planner's list" (first: u64) {
  set_time_limit(120s)
  (is_vast, has_held) = (each(true, false), each(true, false))
  for seed in batch(first, 10) {
    bare = if is_vast { vast_world(seed) } else { remote_world(seed) }
    world = if has_held { with_held(bare, seed) } else { bare }
    expect real.list(world, none) == world.plan(none)
    expect_plain_list(world, random_limit(world, seed))
  }
}

// No planner could list these shapes at zoom 30, so this follows their borders down to one unit.
test "tiles along vast shapes' borders are seen as the plain planner sees them" (first: u64) {
  for seed in batch(first, 10) {
    var rng = random.new(seed)
    world = vast_world(seed)
    input = real.input(world)
    var gap = input.gap()
    while gap.view.tile.level > 0 {
      parts = [0, 1, 2, 3].map(at => gap.quarter(at))
      for part in parts {
        expect part.is_empty() != world.needs(input.square_of(part.view.tile))
      }

      borders = parts.filter(part => not part.is_empty() and not part.is_filled())
      gap = rng.choice(borders) else break
    }
  }
}

// Only the few tiles where lines meet or end need a closer look. Following a line would double the
// count at each zoom.
test "a shape that's just a few whole tiles is never followed along its lines" (first: u64) {
  for seed in batch(first, 5) {
    world = worlds.blocky_world(seed)
    var unsure: List<Gap> = [real.input(world).gap()]
    for _ in 0..world.depth {
      unsure = unsure
        .flat_map(gap => List.filled_by(4, at => gap.quarter(at)))
        .filter(part => not part.is_empty() and not part.is_filled())
      expect unsure.size < 1000
    }

    expect real.list(World { ..world, max_zoom: world.depth }, 64) == world.plan(none)
  }
}

// Following these shapes down to zoom 30 would take far longer than a test may.
test "the least limit that can be met is met at once, however little that wastes" (seed: u64) {
  (world, square) = worlds.crowded_world(seed)
  min_zoom = each(0, square.zoom / 2, square.zoom)
  expect real.list(World { ..world, min_zoom }, 1) == [square]
  expect real.list(World { ..world, min_zoom: square.zoom + 1 }, 4) == square.children()
}

fn expect_same_as_merging_exact_cover(world: World, next_limit: fn(Int) -> Int) {
  input = real.input(world)
  (map, levels, gap) = (input.map, input.levels, input.gap())
  var exact = survey(gap, levels, detail: levels.finest)
  var limit = exact.totals(map).count
  while limit > 0 {
    _ = merge_to_limit(edit exact, map, levels, limit) catch _ { return }
    expect cover_within_limit(gap, levels, limit) == exact
    limit = next_limit(limit)
  }
}

// These maps are too large for the plain planner, and deep enough for several rough surveys.
test "rough surveys end with the same tiles as merging the exact cover" (seed: u64) {
  world = holding_or_not(random_world(seed, max_depth: 8), seed)
  expect_same_as_merging_exact_cover(world, limit => limit * 2 / 3)
}

test "rough surveys end with the same tiles for scattered specks too" (seed: u64) {
  expect_same_as_merging_exact_cover(scattered_specks(seed, 30), limit => limit - 1)
}

// This has no generated input, so even a plain `stet test` runs all of it.
test "rough surveys end with the same tiles in a hundred fixed worlds, at every limit" {
  seed = u64(each(0..50))
  world = each(scattered_specks(seed, 12), random_world(seed, max_depth: 5))
  expect_same_as_merging_exact_cover(world, limit => limit - 1)
}

// A large tile that's nearly full is cheap to merge. A rough survey of 4 by 4 tiles has to notice
// when that's cheaper than a merge that it has made, which random shapes seldom ask of it.
test "a large tile that's nearly full is merged before two specks just if that wastes less" {
  three_quarters = [rectangle(0, 0, 8, 4), rectangle(0, 4, 4, 4)]
  patch = rectangle(4, 4, each(1..=4), each(1..=4))
  specks = [rectangle(8, 8, each(1..=2), each(1..=2)), rectangle(11, 11, 1, 1)]
  world = World { depth: 4, figures: three_quarters + [patch] + specks, min_zoom: 0, max_zoom: 4 }
  for limit in 1..=world.plan(none).size { expect_plain_list(world, limit) }
}

test "every requested point lies in a listed tile, even on a border" (seed: u64, limit_seed: u64?) {
  world = random_world(seed)
  listed = real.list(world, limit_seed.map(drawn => random_limit(world, drawn))) else return
  world.expect_every_point_in(listed)
}

test "no point is lost by dropping tiles, and a second run lists nothing" (
  seed: u64,
  limit_seed: u64?,
) {
  world = with_held(each(random_world(seed), tangled_world(seed)), seed)
  limit = limit_seed.map(drawn => random_limit(world, drawn))
  real.Outcome { listed, dropped, .. } = real.outcome(world, limit) else return
  expect dropped == world.dropped_by(listed)

  after = listed + world.held.filter(square => not dropped.any(each => each.holds(square)))
  world.expect_every_point_in(after)
  expect real.list(World { ..world, held: after }, each(none, some(0))) == []
}
