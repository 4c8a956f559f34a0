// Worlds for the tests, most of them random.
import random
import ./model { Figure, Spot, Square, World }
import ./tile

// A few shapes on a small map. Their points are often on a coarser grid, so that they run along
// borders and through corners.
pub fn random_world(seed: u64, max_depth: Int = 4) -> World {
  var rng = random.new(seed)
  depth = 1 + rng.below(max_depth)
  side = 1 << depth
  var figures = List<Figure>()
  for _ in 0..1 + rng.below(3) {
    is_polygon = rng.below(2) == 0
    step = 1 << rng.below(depth)
    var spots = List<Spot>()
    for _ in 0..rng.below(4) + if is_polygon { 3 } else { 1 } {
      spots.push(Spot {
        x: rng.below(side / step + 1) * step,
        y: rng.below(side / step + 1) * step,
      })
    }

    // The parser refuses a single point with no width.
    is_one_point = spots.all(spot => spot == spots[0])
    width = if rng.below(3) == 0 { 0 } else { 1 + rng.below(side / 2 + 1) }
    if is_one_point and (is_polygon or width == 0) { continue }
    figures.push(if is_polygon { :polygon(spots) } else { :route(width, spots) })
  }

  max_zoom = if rng.below(2) == 0 { depth } else { rng.below(depth + 1) }
  min_zoom = if rng.below(2) == 0 { 0 } else { rng.below(max_zoom + 1) }
  World { depth, figures, min_zoom, max_zoom }
}

// Lines with no width that wander along the borders of the largest tiles allowed, among a few
// specks. The side that's best for one of them depends on the others.
pub fn tangled_world(seed: u64) -> World {
  var rng = random.new(seed), figures = List<Figure>()
  min_zoom = 1 + rng.below(3)
  depth = min_zoom + rng.below(3)
  tile_side = 1 << (depth - min_zoom)
  for _ in 0..1 + rng.below(2 << min_zoom) {
    step = if rng.below(4) == 0 { 1 } else { tile_side }
    stops = List.filled_by(3 + rng.below(4), _ => rng.below((1 << depth) / step + 1) * step)

    // Each point moves on from the last, in x or in y by turns.
    is_mirrored = rng.below(2) == 0
    path = List.filled_by(stops.size - 1, at => {
      if (at % 2 == 0) == is_mirrored {
        Spot { x: stops[at], y: stops[at + 1] }
      } else {
        Spot { x: stops[at + 1], y: stops[at] }
      }
    })

    if path.all(spot => spot == path[0]) { continue }
    figures.push(match rng.below(6) {
      0 => Figure.route(1, [path[0]])
      1 | 2 => Figure.polygon(path + path.reversed())
      else => Figure.route(0, path)
    })
  }

  World { depth, figures, min_zoom, max_zoom: min_zoom + rng.below(depth - min_zoom + 1) }
}

// Merging two specks can waste nearly all of a tile, which is the most that a rough survey hides.
pub fn scattered_specks(seed: u64, most: Int) -> World {
  var rng = random.new(seed), figures = List<Figure>()
  for _ in 0..2 + rng.below(most) {
    figures.push(:route(1, [Spot { x: rng.below(65), y: rng.below(65) }]))
  }

  World { depth: 6, figures, min_zoom: rng.below(2), max_zoom: 6 }
}

pub fn rectangle(left: Int, top: Int, width: Int, height: Int) -> Figure {
  corners = [(0, 0), (width, 0), (width, height), (0, height)]
  :polygon(corners.map(((x, y)) => Spot { x: left + x, y: top + y }))
}

// Puts the figures on the largest map, with each coordinate and width changed as given. Equal
// coordinates stay equal, so that level lines, upright ones and spikes are still common.
fn on_largest_map(world: World, place: fn(Spot) -> Spot, widen: fn(Int) -> Int) -> World {
  figures = world.figures.map(figure => match figure {
    :polygon(ring) => Figure.polygon(ring.map(spot => place(spot)))
    :route(width, path) => {
      Figure.route(if width == 0 { 0 } else { widen(width) }, path.map(spot => place(spot)))
    }
  })

  World { ..world, depth: tile.max_level, figures }
}

// Shapes as large as the largest map. Each grid line of a small world is kept on a border, moved a
// unit or two off it, or moved to anywhere nearby.
pub fn vast_world(seed: u64) -> World {
  var rng = random.new(~seed)
  small = random_world(seed, max_depth: 3)
  unit = tile.max_side >> small.depth
  lines = List.filled_by(2 * 9, at => {
    slack = [0, 2, unit / 2 - 1][rng.below(3)]
    (at % 9 * unit - slack + rng.below(2 * slack + 1)).clamp(0, tile.max_side)
  })

  extra = [-1, 0, 1, rng.below(unit)][rng.below(4)]
  on_largest_map(
    small,
    spot => Spot { x: lines[spot.x], y: lines[9 + spot.y] },
    width => width * unit + extra,
  )
}

// Shapes a few units across, anywhere on the largest map: often at its edges, or astride a border
// between large tiles.
pub fn remote_world(seed: u64) -> World {
  var rng = random.new(~seed)
  small = random_world(seed, max_depth: 3)
  side = 1 << small.depth
  corner = List.filled_by(2, _ => {
    step = 1 << rng.below(tile.max_level + 1)
    (rng.below(tile.max_side / step + 1) * step - rng.below(side)).clamp(0, tile.max_side - side)
  })

  moved = on_largest_map(
    small,
    spot => Spot { x: corner[0] + spot.x, y: corner[1] + spot.y },
    width => width,
  )

  max_zoom = tile.max_level - small.depth + small.max_zoom
  World { ..moved, max_zoom, min_zoom: max_zoom - [0, 2, 5, max_zoom][rng.below(4)] }
}

// Adds held squares near the shapes. They may be larger or smaller than the allowed ones, and some
// repeat, contain one another, or fill all or most of their parent together.
pub fn with_held(world: World, seed: u64) -> World {
  var rng = random.new(seed +% 1), held = List<Square>()
  nearby = world.nearby()
  for _ in 0..1 + rng.below(8) {
    var square = rng.choice(if rng.below(5) == 0 { held } else { nearby }) else continue
    zoom = (square.zoom + [-2, -1, 0, 0, 0, 1, 1, 2, 9][rng.below(9)]).clamp(1, world.depth)
    while square.zoom < zoom { square = square.children()[rng.below(4)] }
    square = square.ancestor(zoom)
    if zoom < world.depth and rng.below(3) == 0 {
      held.append(square.children().filter(_ => rng.below(4) > 0))
    } else {
      held.push(square)
    }
  }

  World { ..world, held }
}

// Holds about half of the squares near the shapes as well, so lines often have both sides held.
fn with_much_held(world: World, seed: u64) -> World {
  var rng = random.new(seed +% 2)
  coarse = World { ..world, max_zoom: max(world.max_zoom - rng.below(2), 0) }
  half = coarse.nearby().filter(_ => rng.below(2) == 0)
  World { ..world, held: with_held(world, seed).held + half }
}

// With either of these, a test runs once for each of the two worlds.
pub fn holding_or_not(world: World, seed: u64) -> World { each(world, with_held(world, seed)) }

pub fn holding_some_or_much(world: World, seed: u64) -> World {
  each(with_held(world, seed), with_much_held(world, seed))
}

// Any limit up to the size of the exact cover, or one more.
pub fn random_limit(world: World, seed: u64) -> Int {
  var rng = random.new(seed)
  rng.below(world.plan(none).size + 2)
}

// The same path, but it stops at points and goes back over legs.
fn dawdling(path: [Spot], edit rng: random.Rng) -> List<Spot> {
  var longer = List<Spot>()
  for at, spot in path {
    longer.grow_by(1 + rng.below(3), spot)
    for _ in 0..min(rng.below(3), at) { longer.extend([path[at - 1], spot]) }
  }

  longer
}

// The same ground with repeats. Shapes dawdle, outlines take more laps, and routes are given again.
pub fn with_repeats(world: World, seed: u64) -> World {
  var rng = random.new(seed +% 3), figures = List<Figure>(), again = List<Figure>()
  for figure in world.figures {
    match figure {
      :polygon(ring) => {
        var laps = List<Spot>()
        for _ in 0..1 + rng.below(3) { laps.append(dawdling(ring, edit rng)) }
        figures.push(:polygon(laps))
      }
      :route(width, path) => {
        figures.push(:route(width, dawdling(path, edit rng)))
        if rng.below(2) == 0 { again.push(:route(width, path.reversed())) }
      }
    }
  }

  World { ..world, figures: figures + again }
}

// A rectangle with a row of holes, all on the borders of zoom 3. Each slit runs from the top side
// to a hole's, at any slant. It may bend, or have a point on the way in that isn't on the way out.
fn ring_with_holes(edit rng: random.Rng) -> List<Spot> {
  unit = tile.max_side >> 3
  (top, lid, floor) = (rng.below(2) * unit, (2 + rng.below(2)) * unit, (4 + rng.below(4)) * unit)
  var ring: List<Spot> = [Spot { x: 0, y: top }]
  for left in [1, 3, 6].filter(_ => rng.below(3) > 0).map(column => column * unit) {
    start = Spot { x: rng.below(8 * unit / 2 + 1) * 2, y: top }
    end = Spot { x: left + rng.below(3) * unit / 2, y: lid }
    bend = Spot { x: rng.below(8 * unit), y: top + rng.below(lid - top) }
    middle = Spot { x: (start.x + end.x) / 2, y: (top + lid) / 2 }
    (inward, outward): (List<Spot>, List<Spot>) = match rng.below(3) {
      0 => ([], [])
      1 => ([bend], [bend])
      else => ([middle], [])
    }

    corners = [(left, lid), (left, floor), (left + unit, floor), (left + unit, lid)]
    hole = corners.map(((x, y)) => Spot { x, y })
    ring.append([start] + inward + [end] + hole + [end] + outward + [start])
  }

  ring + [(8, top / unit), (8, 8), (0, 8)].map(((x, y)) => Spot { x: x * unit, y: y * unit })
}

// One shape on the largest map, whose ground is just some whole tiles of zoom 3: a polygon with
// holes, or a route right across the map, with points anywhere on the way.
pub fn blocky_world(seed: u64) -> World {
  var rng = random.new(seed)
  is_polygon = rng.below(2) == 0
  half_unit = tile.max_side >> 4
  (center, reach) = (2 + rng.below(13), 2 + 2 * rng.below(3))
  stops = [0] + List.filled_by(rng.below(3), _ => rng.below(tile.max_side)) + [tile.max_side]
  var spots = if is_polygon {
    ring_with_holes(edit rng)
  } else {
    stops.map(x => Spot { x, y: center * half_unit })
  }

  if rng.below(2) == 0 { spots.reverse() }
  if rng.below(2) == 0 { spots = spots.map(spot => Spot { x: spot.y, y: spot.x }) }
  width = 2 * (reach - center % 2) * half_unit
  figure = if is_polygon { Figure.polygon(spots) } else { Figure.route(width, spots) }
  World { depth: tile.max_level, figures: [figure], min_zoom: rng.below(4), max_zoom: 3 }
}

// Any square of the largest map that's at least 64 units a side, and shapes in it that leave only
// slivers out: one just inside its borders, two that meet, or close passes. A speck may be held.
pub fn crowded_world(seed: u64) -> (World, Square) {
  var rng = random.new(seed)
  zoom = rng.below(tile.max_level - 5)
  square = Square { zoom, column: rng.below(1 << zoom), row: rng.below(1 << zoom) }
  side = tile.max_side >> zoom
  (left, top) = (square.column * side, square.row * side)
  inset = rng.below(3)
  corners = [(0, 0), (1, 0), (1, 1), (0, 1)].map(((x, y)) => Spot {
    x: left + inset + x * (side - 2 * inset),
    y: top + inset + y * (side - 2 * inset),
  })

  figures: List<Figure> = match rng.below(3) {
    0 => [:polygon(corners)]
    1 => [:polygon(corners[..3]), :polygon([corners[2], corners[3], corners[0]])]
    else => List.filled_by(16, at => {
      y = top + at * side / 16 + side / 32
      Figure.route(1, [Spot { x: left + 1, y }, Spot { x: left + side - 1, y }])
    })
  }

  speck = Square {
    zoom: tile.max_level,
    column: left + rng.below(side),
    row: top + rng.below(side),
  }

  held: List<Square> = if rng.below(2) == 0 { [speck] } else { [] }
  (World { depth: tile.max_level, figures, min_zoom: 0, max_zoom: tile.max_level, held }, square)
}
