// Tests one straight piece of an outline or a route against a tile. All of it is exact.
//
// Every test is about the tile's inside, without its border. That's why a shape that only touches
// a corner or a side doesn't need the tile: the points it touches lie in a neighbor too.
import ./position { Position }
import ./proofs/lengths { is_in_reach, is_short }
import ./tile { Point, Tile, max_side }

part proofs/segment, proofs/corridor, proofs/corridor_only, proofs/square

// A corridor of the greatest width covers the largest map from any point on it.
pub type Width = Int where 0 <= it <= 4 * max_side

// Its ends may be the same point.
pub data Segment { from: Point, to: Point }

// The same segment, drawn to the right, or downward if it's upright.
pub fn Segment.in_order(self) -> Segment {
  if (@from.x, @from.y) <= (@to.x, @to.y) { self } else { Segment { from: @to, to: @from } }
}

pub spec fn Segment.ends_at(self, point: Point) -> Bool { @from == point or @to == point }

// Whether it's the other one, either way, or stays at one of its ends.
pub spec fn Segment.retraces(self, other: Segment) -> Bool {
  self == other
    or (@from == other.to and @to == other.from)
    or (@from == @to and other.ends_at(@from))
}

// Zero if the point is in line with the segment. Otherwise its sign tells the two sides apart, and
// its size is the point's distance from the line times the segment's length.
pub fn Segment.offset(self, point: Point) -> Int {
  (@to.x - @from.x) * (point.y - @from.y) - (@to.y - @from.y) * (point.x - @from.x)
}

// `offset` for any position, times its scale.
pub spec fn Segment.across(self, p: Position) -> Int {
  (@to.x - @from.x) * (p.y - @from.y * p.scale) - (@to.y - @from.y) * (p.x - @from.x * p.scale)
}

// How far along a segment a point is.
pub spec data Fraction { part: Int, whole: Int }

pub spec fn Segment.point_at(self, at: Fraction) -> Position {
  require at.whole > 0

  Position {
    x: @from.x * at.whole + (@to.x - @from.x) * at.part,
    y: @from.y * at.whole + (@to.y - @from.y) * at.part,
    scale: at.whole,
  }
}

// Whether some point of the segment is strictly inside the tile.
pub fn Segment.enters(self, tile: Tile) -> Bool {
  if max(@from.x, @to.x) <= tile.left or min(@from.x, @to.x) >= tile.right() { return false }
  if max(@from.y, @to.y) <= tile.top or min(@from.y, @to.y) >= tile.bottom() { return false }
  if @from == @to { return true }

  corners = tile.corners()
  corners.any(corner => @offset(corner) < 0) and corners.any(corner => @offset(corner) > 0)
}

// The ground within half a width of a segment, so its ends are round. With no width, it's just the
// segment.
pub data Corridor { center: Segment, width: Width }

// What a corridor means. It uses none of the code's tests.
pub spec fn Corridor.holds(self, position: Position) -> Bool {
  any at: Fraction { @holds_at(position, at) }
}

pub spec fn Corridor.holds_at(self, position: Position, at: Fraction) -> Bool {
  at.whole > 0 and 0 <= at.part <= at.whole and position.is_within(@center.point_at(at), @width)
}

// Whether some point of the corridor is strictly inside the tile.
pub fn Corridor.enters(self, tile: Tile) -> Bool {
  // A segment and a square that don't cross are closest at an end of one or a corner of the other.
  @center.enters(tile)
    or is_near(@center.from, closest_point(tile, @center.from), @width)
    or is_near(@center.to, closest_point(tile, @center.to), @width)
    or tile.corners().any(corner => @surrounds(corner))
}

// Whether the whole tile is in the corridor, which is convex. They may share a border.
pub fn Corridor.fills(self, tile: Tile) -> Bool {
  tile.corners().all(corner => @margin_at(corner) >= 0)
}

// Whether the point is less than half the width from the segment.
fn Corridor.surrounds(self, point: Point) -> Bool { @margin_at(point) > 0 }

// Positive inside the corridor, 0 on its border, and negative outside.
fn Corridor.margin_at(self, point: Point) -> i128 {
  Segment { from, to } = @center
  length_squared = distance_squared(from, to)
  along = (to.x - from.x) * (point.x - from.x) + (to.y - from.y) * (point.y - from.y)
  width_squared = i128(@width) * @width
  if along <= 0 {
    return width_squared - 4 * i128(distance_squared(point, from))
  }

  if along >= length_squared { return width_squared - 4 * i128(distance_squared(point, to)) }

  offset = i128(@center.offset(point))
  width_squared * length_squared - 4 * offset * offset
}

// Whether two points are less than half a width apart.
fn is_near(a: Point, b: Point, width: Width) -> Bool {
  4 * i128(distance_squared(a, b)) < i128(width) * width
}

fn distance_squared(a: Point, b: Point) -> Int {
  (a.x - b.x) * (a.x - b.x) + (a.y - b.y) * (a.y - b.y)
}

fn closest_point(tile: Tile, point: Point) -> Point {
  Point { x: point.x.clamp(tile.left, tile.right()), y: point.y.clamp(tile.top, tile.bottom()) }
}
