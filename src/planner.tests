import random
import ./model { Figure, Spot, Square, World }
import ./tile { Point }

// A few shapes on a small map. Their points are often on a coarser grid, so that they run along
// borders and through corners.
fn random_world(seed: u64) -> World {
  var rng = random.new(seed)
  depth = 1 + rng.below(4)
  side = 1 << depth
  var figures = List<Figure>()
  for _ in 0..1 + rng.below(3) {
    is_polygon = rng.below(2) == 0
    step = 1 << rng.below(depth)
    var spots = List<Spot>()
    for _ in 0..rng.below(4) + if is_polygon { 3 } else { 1 } {
      spots.push(Spot {
        x: rng.below(side / step + 1) * step,
        y: rng.below(side / step + 1) * step,
      })
    }

    figures.push(if is_polygon { :polygon(spots) } else { :route(rng.below(side / 2 + 2), spots) })
  }

  max_zoom = if rng.below(2) == 0 { depth } else { rng.below(depth + 1) }
  min_zoom = if rng.below(2) == 0 { 0 } else { rng.below(max_zoom + 1) }
  World { depth, figures, min_zoom, max_zoom }
}

fn points_of(spots: [Spot], magnify: Int) -> List<Point> {
  spots.map(spot => Point { x: spot.x << magnify, y: spot.y << magnify })
}

// Runs the real planner on the world, magnified 2^magnify times.
fn real_plan(world: World, magnify: Int = 0) -> List<Square> {
  shapes = world.figures.map(figure => match figure {
    :polygon(ring) => Shape.polygon(points_of(ring, magnify))
    :route(width, path) => Shape.route(width << magnify, points_of(path, magnify))
  })

  map = Tile.whole_map(world.depth + magnify)
  levels = Levels { finest: map.level - world.max_zoom, coarsest: map.level - world.min_zoom }
  plan(shapes, map, levels).tiles.map(tile => Square {
    zoom: map.level - tile.level,
    column: tile.left / tile.side(),
    row: tile.top / tile.side(),
  })
}

test "the list is the plain planner's" (seed: u64) {
  world = random_world(seed)
  expect real_plan(world) == world.plan()
}

test "the same shapes magnified to the largest map need the same tiles" (seed: u64) {
  world = random_world(seed)
  expect real_plan(world, magnify: tile.max_level - world.depth) == real_plan(world)
}
