import random
import ./model { Figure, Spot, Square, World }
import ./spare
import ./worlds {
  random_limit, random_world, remote_world, shapes_of, tangled_world, vast_world, with_held,
}

fn held_of(world: World, map: Tile) -> List<Tile> {
  world.held.map(square => {
    level = map.level - square.zoom
    Tile.around(square.column << level, square.row << level, level)
  })
}

fn gap_of(world: World) -> Gap {
  (shapes, map) = (shapes_of(world), Tile.whole_map(world.depth))
  held = Held.new(held_of(world, map), map)
  Gap.new(shapes, held, usual_strips.find(shapes, held))
}

fn levels_of(world: World, map: Tile) -> Levels {
  Levels { finest: map.level - world.max_zoom, coarsest: map.level - world.min_zoom }
}

fn real_outcome(world: World, limit: Int?, magnify: Int = 0) -> Plan? {
  map = Tile.whole_map(world.depth + magnify)
  plan(shapes_of(world, magnify), map, held_of(world, map), levels_of(world, map), limit) catch _ {
    none
  }
}

// Runs the real planner on the world, magnified 2^magnify times. It's none if over the limit.
fn real_plan(world: World, limit: Int?, magnify: Int = 0) -> List<Square>? {
  found = try real_outcome(world, limit, magnify)
  found.tiles.map(tile => square_of(tile, world.depth + magnify))
}

fn square_of(tile: Tile, depth: Int) -> Square {
  Square { zoom: depth - tile.level, column: tile.left / tile.side(), row: tile.top / tile.side() }
}

// A plain `stet test` may give a test as few as four inputs, so each input is a batch of worlds.
fn batch(seed: u64, size: Int) -> List<u64> { List.filled_by(size, at => seed +% u64(at)) }

fn holding_or_not(world: World, seed: u64) -> World { each(world, with_held(world, seed)) }

test "without a limit, the list is the plain planner's" (seed: u64) {
  world = holding_or_not(random_world(seed), seed)
  expect real_plan(world, none) == world.plan(none)
}

fn expect_plain_list(world: World, limit: Int) {
  listed = real_plan(world, limit)
  expect listed == world.answer(limit, listed else [])
}

test "with a limit, the list is the plain planner's" (seed: u64, limit_seed: u64) {
  world = holding_or_not(random_world(seed), seed)
  expect_plain_list(world, random_limit(world, limit_seed))
}

test "a limit is refused just if no allowed tiles could hold every point within it" (seed: u64) {
  bare = each(random_world(seed), tangled_world(seed), vast_world(seed), remote_world(seed))
  world = holding_or_not(bare, seed)
  fewest = world.fewest()
  expect real_plan(world, fewest) is not none
  expect fewest == 0 or real_plan(world, fewest - 1) is none
}

test "lines that have to change sides get the plain planner's list, at every such limit" (
  seed: u64,
) {
  set_time_limit(120s)
  world = holding_or_not(tangled_world(seed), seed)
  usual = Set.of(world.plan(none).map(square => square.ancestor(world.min_zoom))).size
  for limit in world.fewest()..=usual { expect_plain_list(world, limit) }
}

test "the same shapes magnified to the largest map need the same tiles" (seed: u64, limit: u8?) {
  world = holding_or_not(random_world(seed), seed)
  most = limit.map(count => Int(count))
  expect real_plan(world, most, magnify: tile.max_level - world.depth) == real_plan(world, most)
}

test "on the largest map, shapes with any coordinates get the plain planner's list" (first: u64) {
  set_time_limit(120s)
  (is_vast, has_held) = (each(true, false), each(true, false))
  for seed in batch(first, 10) {
    bare = if is_vast { vast_world(seed) } else { remote_world(seed) }
    world = if has_held { with_held(bare, seed) } else { bare }
    expect real_plan(world, none) == world.plan(none)
    expect_plain_list(world, random_limit(world, seed))
  }
}

// No planner could list these shapes at zoom 30, so this follows their borders down to one unit.
test "tiles along vast shapes' borders are seen as the plain planner sees them" (first: u64) {
  for seed in batch(first, 10) {
    var rng = random.new(seed)
    world = vast_world(seed)
    var gap = gap_of(world)
    while gap.view.tile.level > 0 {
      parts = [0, 1, 2, 3].map(at => gap.quarter(at))
      for part in parts {
        expect part.is_empty() != world.needs(square_of(part.view.tile, world.depth))
      }

      borders = parts.filter(part => not part.is_empty() and not part.is_filled())
      gap = rng.choice(borders) else break
    }
  }
}

// Only the few tiles where lines meet or end need a closer look. Following a line would double the
// count at each zoom.
test "a shape that's just a few whole tiles is never followed along its lines" (first: u64) {
  for seed in batch(first, 5) {
    world = worlds.blocky_world(seed)
    var unsure: List<Gap> = [gap_of(world)]
    for _ in 0..world.depth {
      unsure = unsure
        .flat_map(gap => List.filled_by(4, at => gap.quarter(at)))
        .filter(part => not part.is_empty() and not part.is_filled())
      expect unsure.size < 1000
    }

    expect real_plan(World { ..world, max_zoom: world.depth }, 64) == world.plan(none)
  }
}

// Following these shapes down to zoom 30 would take far longer than a test may.
test "the least limit that can be met is met at once, however little that wastes" (seed: u64) {
  (world, square) = worlds.crowded_world(seed)
  min_zoom = each(0, square.zoom / 2, square.zoom)
  expect real_plan(World { ..world, min_zoom }, 1) == [square]
  expect real_plan(World { ..world, min_zoom: square.zoom + 1 }, 4) == square.children()
}

fn expect_same_as_merging_exact_cover(world: World, next_limit: fn(Int) -> Int) {
  map = Tile.whole_map(world.depth)
  levels = levels_of(world, map)
  gap = gap_of(world)
  var exact = survey(gap, levels, detail: levels.finest)
  var limit = exact.totals(map).count
  while limit > 0 {
    _ = merge_to_limit(edit exact, map, levels, limit) catch _ { return }
    expect cover_within_limit(gap, levels, limit) == exact
    limit = next_limit(limit)
  }
}

// These maps are too large for the plain planner, and deep enough for several rough surveys.
test "rough surveys end with the same tiles as merging the exact cover" (seed: u64) {
  world = holding_or_not(random_world(seed, max_depth: 8), seed)
  expect_same_as_merging_exact_cover(world, limit => limit * 2 / 3)
}

// Merging two specks can waste nearly all of a tile, which is the most that a rough survey hides.
fn scattered_specks(seed: u64, most: Int) -> World {
  var rng = random.new(seed), figures = List<Figure>()
  for _ in 0..2 + rng.below(most) {
    figures.push(:route(1, [Spot { x: rng.below(65), y: rng.below(65) }]))
  }

  World { depth: 6, figures, min_zoom: rng.below(2), max_zoom: 6 }
}

test "rough surveys end with the same tiles for scattered specks too" (seed: u64) {
  expect_same_as_merging_exact_cover(scattered_specks(seed, 30), limit => limit - 1)
}

// This has no generated input, so even a plain `stet test` runs all of it.
test "rough surveys end with the same tiles in a hundred fixed worlds, at every limit" {
  seed = u64(each(0..50))
  world = each(scattered_specks(seed, 12), random_world(seed, max_depth: 5))
  expect_same_as_merging_exact_cover(world, limit => limit - 1)
}

fn rectangle(left: Int, top: Int, width: Int, height: Int) -> Figure {
  corners = [(0, 0), (width, 0), (width, height), (0, height)]
  :polygon(corners.map(((x, y)) => Spot { x: left + x, y: top + y }))
}

// A large tile that's nearly full is cheap to merge. A rough survey of 4 by 4 tiles has to notice
// when that's cheaper than a merge that it has made, which random shapes seldom ask of it.
test "a large tile that's nearly full is merged before two specks just if that wastes less" {
  three_quarters = [rectangle(0, 0, 8, 4), rectangle(0, 4, 4, 4)]
  patch = rectangle(4, 4, each(1..=4), each(1..=4))
  specks = [rectangle(8, 8, each(1..=2), each(1..=2)), rectangle(11, 11, 1, 1)]
  world = World { depth: 4, figures: three_quarters + [patch] + specks, min_zoom: 0, max_zoom: 4 }
  for limit in 1..=world.plan(none).size { expect_plain_list(world, limit) }
}

// Whether a point, given in quarters of a unit, is on or in a shape.
fn is_requested(world: World, point: Spot) -> Bool {
  world.figures.any(figure => match figure {
    :polygon(ring) => {
      model.winds_around(ring, 4, point)
        or model.sides(ring).any(((a, b)) => is_within(point, a, b, 0))
    }
    :route(width, path) => model.legs(path).any(((a, b)) => is_within(point, a, b, width))
  })
}

fn is_within(point: Spot, a: Spot, b: Spot, width: Int) -> Bool {
  (over, under) =
    model.gap_squared(point, Spot { x: 4 * a.x, y: 4 * a.y }, Spot { x: 4 * b.x, y: 4 * b.y })
  over <= under * 4 * width * width
}

test "every requested point lies in a listed tile, even on a border" (seed: u64, limit_seed: u64?) {
  world = random_world(seed)
  listed = real_plan(world, limit_seed.map(drawn => random_limit(world, drawn))) else return
  for x in 0..=4 << world.depth {
    for y in 0..=4 << world.depth {
      is_covered = listed.any(square => {
        side = 4 * world.side_of(square)
        0 <= x - square.column * side <= side and 0 <= y - square.row * side <= side
      })

      expect is_covered or not is_requested(world, Spot { x, y })
    }
  }
}

fn expect_every_point_in(squares: [Square], world: World) {
  for x in 0..=4 << world.depth {
    for y in 0..=4 << world.depth {
      expect world.is_in_any(Spot { x, y }, 4, squares) or not is_requested(world, Spot { x, y })
    }
  }
}

test "no point is lost by dropping tiles, and a second run lists nothing" (
  seed: u64,
  limit_seed: u64?,
) {
  world = with_held(each(random_world(seed), tangled_world(seed)), seed)
  found = real_outcome(world, limit_seed.map(drawn => random_limit(world, drawn))) else return
  listed = found.tiles.map(tile => square_of(tile, world.depth))
  dropped = found.dropped.map(tile => square_of(tile, world.depth))
  expect dropped == world.dropped_by(listed) and found.dropped_area == world.area_of(dropped)

  after = listed + world.held.filter(square => not dropped.any(each => each.holds(square)))
  expect_every_point_in(after, world)
  expect real_plan(World { ..world, held: after }, each(none, some(0))) == []
}

// The listed, dropped and spare squares, or none if over the limit.
fn real_clear_out(world: World, limit: Int?) -> (List<Square>, List<Square>, List<Square>)? {
  map = Tile.whole_map(world.depth)
  found = try real_outcome(world, limit)
  extra = spare.find(shapes_of(world), map, held_of(world, map), found)
  squares = extra.tiles.map(tile => square_of(tile, world.depth))
  expect extra.area == world.area_of(squares)
  (
    found.tiles.map(tile => square_of(tile, world.depth)),
    found.dropped.map(tile => square_of(tile, world.depth)),
    squares,
  )
}

fn holding_some_or_much(world: World, seed: u64) -> World {
  each(with_held(world, seed), worlds.with_much_held(world, seed))
}

test "the spare tiles are the plain planner's" (seed: u64, limit_seed: u64?) {
  set_time_limit(120s)
  bare = each(random_world(seed), tangled_world(seed), vast_world(seed), remote_world(seed))
  world = holding_some_or_much(bare, seed)
  limit = limit_seed.map(drawn => random_limit(world, drawn))
  (listed, _, spares) = real_clear_out(world, limit) else return
  expect spares == world.spare_beside(listed)
}

test "no point is lost by deleting the spare tiles, and a second run has nothing to say" (
  seed: u64,
  limit_seed: u64?,
) {
  set_time_limit(120s)
  world = holding_some_or_much(each(random_world(seed), tangled_world(seed)), seed)
  limit = limit_seed.map(drawn => random_limit(world, drawn))
  (listed, dropped, spares) = real_clear_out(world, limit) else return
  expect spares.all(square => world.held.has(square) and not dropped.has(square))

  deleted = dropped + spares
  after = listed + world.held.filter(square => not deleted.any(each => each.holds(square)))
  expect_every_point_in(after, world)
  expect real_clear_out(World { ..world, held: after }, 0) == ([], [], [])
}

test "repeated points and passes change no list, refusal, or dropped or spare tile" (seed: u64) {
  bare = each(random_world(seed), tangled_world(seed), vast_world(seed), remote_world(seed))
  world = holding_or_not(bare, seed)
  repeated = worlds.with_repeats(world, seed)
  for limit in [none, some(world.fewest()), some(random_limit(world, seed))] {
    expect real_clear_out(repeated, limit) == real_clear_out(world, limit)
  }
}
