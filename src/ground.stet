// The shapes, and what they ask for. The planner's claims rest on the spec functions here, which
// call none of the code that tests a shape against a tile.
import ./cover
import ./hairlines { Step }
import ./held { are_apart_from }
import ./outline
import ./position { Position }
import ./proofs/lengths
import ./segment { Corridor, Fraction, Segment, Width }
import ./strip { Strip, are_following }
import ./tile { Level, Point, Tile }

part proofs/ground, proofs/lacking, proofs/keeping

pub type Shape = polygon(points: List<Point>) | route(width: Width, points: List<Point>)

// All that's requested on a map, the tiles that are already held, and the side that's chosen for
// each line with no width.
pub spec data Ground { shapes: List<Shape>, map: Tile, held: List<Tile>, strips: List<Strip> = [] }

pub spec fn Ground.is_valid(self) -> Bool {
  are_valid(@shapes, @map) and are_map_tiles(@held, @map, @map.level) and @has_right_strips()
}

pub spec fn are_valid(shapes: [Shape], map: Tile) -> Bool {
  map.left == 0 and map.top == 0 and every shape in shapes { shape.is_valid(map) }
}

// The strips follow all the lines that have no width where they aren't held, and nothing else.
pub spec fn Ground.has_right_strips(self) -> Bool {
  opaque

  (every strip in @strips { strip.is_on(@map) }) and every step: Step {
    are_following(@strips, step)
      == (not step.is_in_any(@held) and any shape in @shapes { shape.has_hairline(step) })
  }
}

// A shape has to be on the map, and be more than a single point.
pub spec fn Shape.is_valid(self, map: Tile) -> Bool {
  match self {
    :polygon(points) => are_on(points, map) and are_spread(points)
    :route(width, points) => {
      are_on(points, map) and not points.is_empty() and (width > 0 or are_spread(points))
    }
  }
}

pub spec fn are_on(points: [Point], map: Tile) -> Bool {
  every point in points { point.x <= map.side() and point.y <= map.side() }
}

pub spec fn are_spread(points: [Point]) -> Bool {
  any point in points { point != points[0] }
}

// Whether the position is a requested point.
pub spec fn Ground.holds(self, p: Position) -> Bool {
  p.is_in(@map) and any shape in @shapes { shape.holds(p) }
}

// Whether it's a requested point that lies in no held tile. A held tile includes its border.
pub spec fn Ground.lacks(self, p: Position) -> Bool { @holds(p) and not p.is_in_any(@held) }

// Whether the tiles have every requested point that isn't held.
pub spec fn Ground.is_covered_by(self, tiles: [Tile]) -> Bool {
  every p: Position {
    if @lacks(p) { p.is_in_any(tiles) }
  }
}

// Whether every requested point is still in some tile, once these are fetched and those deleted. A
// held tile goes if it's deleted itself, or is inside one that is.
pub spec fn Ground.is_covered_after(self, fetching: [Tile], deleting: [Tile]) -> Bool {
  every p: Position {
    if @holds(p) {
      p.is_in_any(fetching)
        or any tile in @held { p.is_in(tile) and not cover.covers(deleting, tile) }
    }
  }
}

pub spec fn are_map_tiles(tiles: [Tile], map: Tile, largest: Level) -> Bool {
  every tile in tiles {
    tile.is_on_grid() and map.contains(tile) and tile.level <= largest
  }
}

// Whether it takes this many of the map's tiles, up to this size, to have all that's lacking,
// whichever sides the lines with no width take.
pub spec fn Ground.takes_at_least_on_any_sides(self, count: Int, largest: Level) -> Bool {
  every tiles: List<Tile> {
    if are_map_tiles(tiles, @map, largest) and @is_covered_by(tiles) { tiles.size >= count }
  }
}

pub spec fn Ground.touches_more_than_a_corner(self, tile: Tile) -> Bool {
  any p: Position { @lacks(p) and p.is_in(tile) and not p.is_corner_of(tile) }
}

pub spec fn Shape.holds(self, p: Position) -> Bool {
  match self {
    :polygon(points) => outline.holds(sides(points), p)
    :route(width, points) => any leg in legs(points) { Corridor { center: leg, width }.holds(p) }
  }
}

pub spec fn sides(points: [Point]) -> [Segment] {
  claim result.size == points.size and outline.is_closed(result)

  range_list(0, points.size).map(at => Segment {
    from: points[at],
    to: points[if at + 1 < points.size { at + 1 } else { 0 }],
  })
}

// A route with one point has one leg, which goes nowhere.
pub spec fn legs(points: [Point]) -> [Segment] {
  if points.size <= 1 { sides(points) } else { sides(points)[..points.size - 1] }
}

// Whether a tile has to be fetched, as itself or in part or in a larger one.
pub spec fn Ground.needs(self, tile: Tile) -> Bool {
  opaque

  @lacks_inside(tile) or @has_strip_in(tile)
}

pub spec fn Ground.lacks_inside(self, tile: Tile) -> Bool {
  any p: Position { p.is_strictly_in(tile) and @lacks(p) }
}

pub spec fn Ground.has_strip_in(self, tile: Tile) -> Bool {
  any strip in @strips { strip.has_square_in(tile) }
}

pub spec fn Ground.crosses(self, tile: Tile) -> Bool {
  any strip in @strips { strip.has_step_inside(tile) }
}

// Whether a shape has a point strictly inside the tile, held or not.
pub spec fn Ground.enters(self, tile: Tile) -> Bool {
  any shape in @shapes { shape.enters(tile) }
}

// Whether a held tile has to stay once these tiles are listed: a shape enters it, or it's on the
// usual side of a line with no width, or on the other side where the usual one won't be there.
pub spec fn Ground.keeps(self, tile: Tile, listed: [Tile]) -> Bool {
  @enters(tile) or any step: Step {
    (any shape in @shapes { shape.has_hairline(step) }) and step.keeps(tile, @held + listed)
  }
}

pub spec fn Ground.enters_all_of(self, tile: Tile) -> Bool {
  every part: Tile {
    if tile.contains(part) { @enters(part) }
  }
}

pub spec fn Ground.needs_all_of(self, tile: Tile) -> Bool {
  every part: Tile {
    if tile.contains(part) { @needs(part) }
  }
}

pub spec fn Shape.enters(self, tile: Tile) -> Bool {
  any p: Position { p.is_strictly_in(tile) and @holds(p) }
}

pub spec fn Shape.has_hairline(self, step: Step) -> Bool {
  match self {
    :polygon(points) => step.is_spike_of(sides(points))
    :route(width, points) => width == 0 and step.is_on_any(legs(points))
  }
}
