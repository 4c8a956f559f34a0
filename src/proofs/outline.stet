// A winding can be carried from probe to probe, and only changes where a side enters the tile.
part of outline

pub spec fn is_left(point: Point, p: Position) -> Bool { point.x * p.scale <= p.x }
pub spec fn is_above(point: Point, p: Position) -> Bool { point.y * p.scale <= p.y }

// `side_of_probe`, for any position.
pub spec fn side_of(line: Segment, p: Position) -> Int {
  if line.across(p) != 0 { return Int(line.across(p) > 0) }
  if line.from.y != line.to.y { Int(line.to.y < line.from.y) } else { Int(line.to.x > line.from.x) }
}

// Like `turn`, for a ray that goes down from the probe.
pub spec fn turn_below(line: Segment, p: Position) -> Int {
  if is_left(line.from, p) == is_left(line.to, p) { return 0 }
  if is_left(line.from, p) { side_of(line, p) - 1 } else { side_of(line, p) }
}

// 1 if the point is between the two rays.
pub spec fn in_quadrant(point: Point, p: Position) -> Int {
  Int(not is_left(point, p) and not is_above(point, p))
}

// A line gets in or out of the quadrant between the rays just by crossing one of them.
pub proof fn crosses_a_ray(line: Segment, p: Position) {
  claim turn(line, p) - turn_below(line, p) == in_quadrant(line.to, p) - in_quadrant(line.from, p)
  claim turn(line, p)
    == if is_above(line.from, p) == is_above(line.to, p) {
      0
    } else if is_above(line.from, p) {
      side_of(line, p)
    } else {
      side_of(line, p) - 1
    }

  (a, b) = (line.from.x * p.scale - p.x, line.from.y * p.scale - p.y)
  (c, d) = (line.to.x * p.scale - p.x, line.to.y * p.scale - p.y)
  prove line.across(p) * p.scale == a * d - b * c
  has_sign(a, d)
  has_sign(b, c)
  scaling_keeps_order(line.from.x, line.to.x, p.scale)
}

// A closed ring leaves the quadrant as often as it enters it, so both rays give the same winding.
pub proof fn rays_agree(ring: [Segment], p: Position) {
  require is_closed(ring)
  claim winding_around(ring, p) == ring.sum(side => turn_below(side, p))

  if not ring.is_empty() { rays_differ_by_ends(ring, p, ring.size) }
}

proof fn rays_differ_by_ends(ring: [Segment], p: Position, count: Int) {
  require is_closed(ring), 1 <= count <= ring.size
  claim ring[..count].sum(side => turn(side, p)) - ring[..count].sum(side => turn_below(side, p))
    == in_quadrant(ring[count - 1].to, p) - in_quadrant(ring[0].from, p)
  decreases count

  crosses_a_ray(ring[count - 1], p)
  if count > 1 { rays_differ_by_ends(ring, p, count - 1) }
}

// Whether the position's probe is strictly inside the tile.
pub spec fn has_probe_in(p: Position, tile: Tile) -> Bool {
  tile.left * p.scale <= p.x < tile.right() * p.scale
    and tile.top * p.scale <= p.y < tile.bottom() * p.scale
}

// A line that misses a tile is wholly beyond one of its sides, or has all of it to one side.
proof fn is_clear_of(line: Segment, tile: Tile, p: Position) {
  spec least = line.offset(segment.extreme_corner(line, tile, true))
  spec greatest = line.offset(segment.extreme_corner(line, tile, false))

  require has_probe_in(p, tile)

  claim every end in [line.from, line.to] {
    (end.x > tile.left or is_left(end, p))
      and (end.x < tile.right() or not is_left(end, p))
      and (end.y > tile.top or is_above(end, p))
      and (end.y < tile.bottom() or not is_above(end, p))
  }

  claim if line.from != line.to and least >= 0 { side_of(line, p) == 1 }
  claim if line.from != line.to and greatest <= 0 { side_of(line, p) == 0 }

  (dx, dy) = (line.to.x - line.from.x, line.to.y - line.from.y)
  has_sign(dx, p.y - tile.top * p.scale)
  has_sign(dx, p.y - tile.bottom() * p.scale)
  has_sign(dy, p.x - tile.left * p.scale)
  has_sign(dy, p.x - tile.right() * p.scale)
  has_sign(least, p.scale)
  has_sign(greatest, p.scale)
}

proof fn stays_clear(line: Segment, tile: Tile, p: Position, q: Position) {
  require not line.enters(tile), has_probe_in(p, tile), has_probe_in(q, tile)
  claim if is_above(line.from, p) == is_above(line.from, q)
      and is_above(line.to, p) == is_above(line.to, q) {
    turn(line, p) == turn(line, q)
  }

  claim if is_left(line.from, p) == is_left(line.from, q)
      and is_left(line.to, p) == is_left(line.to, q) {
    turn_below(line, p) == turn_below(line, q)
  }

  prove tile.corners().has(segment.extreme_corner(line, tile, true))
  prove tile.corners().has(segment.extreme_corner(line, tile, false))

  is_clear_of(line, tile, p)
  is_clear_of(line, tile, q)
  crosses_a_ray(line, p)
  crosses_a_ray(line, q)
}

proof fn winds_from_outside(ring: [Segment], outside: Point, corner: Point) {
  require outside.y == corner.y,
    every side in ring { side.from.x <= outside.x and side.to.x <= outside.x }
  claim ring.sum(side => crossing(side, outside, corner))
    == winding_around(ring, Position.of(corner))
}

// If no side enters a tile, the ring winds as often around all of its inside as around its probe.
pub proof fn winds_alike_inside(ring: [Segment], tile: Tile, p: Position) {
  require is_closed(ring), has_probe_in(p, tile), every side in ring { not side.enters(tile) }
  claim winding_around(ring, p) == winding_around(ring, Position.of(tile.top_left()))

  start = Position.of(tile.top_left())
  bend = Position { x: p.x, y: tile.top * p.scale, scale: p.scale }
  prove every side in ring {
    turn(side, start) == turn(side, bend) and turn_below(side, bend) == turn_below(side, p)
  } by {
    scaling_keeps_order(side.from.y, tile.top, p.scale)
    stays_clear(side, tile, start, bend)
    stays_clear(side, tile, bend, p)
  }

  rays_agree(ring, bend)
  rays_agree(ring, p)
}

pub spec fn reaches_into(ring: [Segment], tile: Tile) -> Bool {
  any p: Position { p.is_strictly_in(tile) and holds(ring, p) }
}

// A polygon meets a tile just if it holds a point that's strictly inside.
pub proof fn meets_just_if_reaches(ring: [Segment], tile: Tile) {
  require is_closed(ring)
  claim meets(ring, tile) == reaches_into(ring, tile)

  if ring.first_where(side => side.enters(tile)) is some(side) {
    segment.reaches_if_enters(Corridor { center: side, width: 0 }, tile)
  } else {
    prove every p: Position {
      if p.is_strictly_in(tile) { holds(ring, p) == meets(ring, tile) }
    } by {
      winds_alike_inside(ring, tile, p)
      prove every side in ring { not Corridor { center: side, width: 0 }.holds(p) } by {
        thin = Corridor { center: side, width: 0 }
        if thin.holds(p) { segment.enters_if_holds(thin, tile, p) }
      }
    }

    prove Position.center_of(tile).is_strictly_in(tile)
  }
}
