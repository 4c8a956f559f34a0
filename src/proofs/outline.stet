// A winding can be carried from probe to probe, and only changes where an edge enters the tile.
part of outline

pub spec fn is_left(point: Point, p: Position) -> Bool { point.x * p.scale <= p.x }
pub spec fn is_above(point: Point, p: Position) -> Bool { point.y * p.scale <= p.y }

// `side_of_probe`, for any position.
pub spec fn side(edge: Segment, p: Position) -> Int {
  if edge.across(p) != 0 { return Int(edge.across(p) > 0) }
  if edge.from.y != edge.to.y { Int(edge.to.y < edge.from.y) } else { Int(edge.to.x > edge.from.x) }
}

// Like `turn`, for a ray that goes down from the probe.
pub spec fn turn_below(edge: Segment, p: Position) -> Int {
  if is_left(edge.from, p) == is_left(edge.to, p) { return 0 }
  if is_left(edge.from, p) { side(edge, p) - 1 } else { side(edge, p) }
}

// 1 if the point is between the two rays.
pub spec fn in_quadrant(point: Point, p: Position) -> Int {
  Int(not is_left(point, p) and not is_above(point, p))
}

// An edge gets in or out of the quadrant between the rays just by crossing one of them.
pub proof fn crosses_a_ray(edge: Segment, p: Position) {
  claim turn(edge, p) - turn_below(edge, p) == in_quadrant(edge.to, p) - in_quadrant(edge.from, p)
  claim turn(edge, p)
    == if is_above(edge.from, p) == is_above(edge.to, p) {
      0
    } else if is_above(edge.from, p) {
      side(edge, p)
    } else {
      side(edge, p) - 1
    }

  (a, b) = (edge.from.x * p.scale - p.x, edge.from.y * p.scale - p.y)
  (c, d) = (edge.to.x * p.scale - p.x, edge.to.y * p.scale - p.y)
  prove edge.across(p) * p.scale == a * d - b * c
  has_sign(a, d)
  has_sign(b, c)
  scaling_keeps_order(edge.from.x, edge.to.x, p.scale)
}

// A closed ring leaves the quadrant as often as it enters it, so both rays give the same winding.
pub proof fn rays_agree(ring: [Segment], p: Position) {
  require is_closed(ring)
  claim winding_around(ring, p) == ring.sum(edge => turn_below(edge, p))

  if not ring.is_empty() { rays_differ_by_ends(ring, p, ring.size) }
}

proof fn rays_differ_by_ends(ring: [Segment], p: Position, count: Int) {
  require is_closed(ring), 1 <= count <= ring.size
  claim ring[..count].sum(edge => turn(edge, p)) - ring[..count].sum(edge => turn_below(edge, p))
    == in_quadrant(ring[count - 1].to, p) - in_quadrant(ring[0].from, p)
  decreases count

  crosses_a_ray(ring[count - 1], p)
  if count > 1 { rays_differ_by_ends(ring, p, count - 1) }
}

// Whether the position's probe is strictly inside the tile.
pub spec fn has_probe_in(p: Position, tile: Tile) -> Bool {
  tile.left * p.scale <= p.x < tile.right() * p.scale
    and tile.top * p.scale <= p.y < tile.bottom() * p.scale
}

// An edge that misses a tile is wholly beyond one of its sides, or has all of it to one side.
proof fn is_clear_of(edge: Segment, tile: Tile, p: Position) {
  spec least = edge.offset(segment.extreme_corner(edge, tile, true))
  spec greatest = edge.offset(segment.extreme_corner(edge, tile, false))

  require has_probe_in(p, tile)

  claim every end in [edge.from, edge.to] {
    (end.x > tile.left or is_left(end, p))
      and (end.x < tile.right() or not is_left(end, p))
      and (end.y > tile.top or is_above(end, p))
      and (end.y < tile.bottom() or not is_above(end, p))
  }

  claim if edge.from != edge.to and least >= 0 { side(edge, p) == 1 }
  claim if edge.from != edge.to and greatest <= 0 { side(edge, p) == 0 }

  (dx, dy) = (edge.to.x - edge.from.x, edge.to.y - edge.from.y)
  has_sign(dx, p.y - tile.top * p.scale)
  has_sign(dx, p.y - tile.bottom() * p.scale)
  has_sign(dy, p.x - tile.left * p.scale)
  has_sign(dy, p.x - tile.right() * p.scale)
  has_sign(least, p.scale)
  has_sign(greatest, p.scale)
}

proof fn stays_clear(edge: Segment, tile: Tile, p: Position, q: Position) {
  require not edge.enters(tile), has_probe_in(p, tile), has_probe_in(q, tile)
  claim if is_above(edge.from, p) == is_above(edge.from, q)
      and is_above(edge.to, p) == is_above(edge.to, q) {
    turn(edge, p) == turn(edge, q)
  }

  claim if is_left(edge.from, p) == is_left(edge.from, q)
      and is_left(edge.to, p) == is_left(edge.to, q) {
    turn_below(edge, p) == turn_below(edge, q)
  }

  prove tile.corners().has(segment.extreme_corner(edge, tile, true))
  prove tile.corners().has(segment.extreme_corner(edge, tile, false))

  is_clear_of(edge, tile, p)
  is_clear_of(edge, tile, q)
  crosses_a_ray(edge, p)
  crosses_a_ray(edge, q)
}

proof fn winds_from_outside(ring: [Segment], outside: Point, corner: Point) {
  require outside.y == corner.y,
    every edge in ring { edge.from.x <= outside.x and edge.to.x <= outside.x }
  claim ring.sum(edge => crossing(edge, outside, corner))
    == winding_around(ring, Position.of(corner))
}

// If no edge enters a tile, the ring winds as often around all of its inside as around its probe.
pub proof fn winds_alike_inside(ring: [Segment], tile: Tile, p: Position) {
  require is_closed(ring), has_probe_in(p, tile), every edge in ring { not edge.enters(tile) }
  claim winding_around(ring, p) == winding_around(ring, Position.of(tile.top_left()))

  start = Position.of(tile.top_left())
  bend = Position { x: p.x, y: tile.top * p.scale, scale: p.scale }
  prove every edge in ring {
    turn(edge, start) == turn(edge, bend) and turn_below(edge, bend) == turn_below(edge, p)
  } by {
    scaling_keeps_order(edge.from.y, tile.top, p.scale)
    stays_clear(edge, tile, start, bend)
    stays_clear(edge, tile, bend, p)
  }

  rays_agree(ring, bend)
  rays_agree(ring, p)
}

pub spec fn reaches_into(ring: [Segment], tile: Tile) -> Bool {
  any p: Position { p.is_strictly_in(tile) and holds(ring, p) }
}

// A polygon meets a tile just if it holds a point that's strictly inside.
pub proof fn meets_just_if_reaches(ring: [Segment], tile: Tile) {
  require is_closed(ring)
  claim meets(ring, tile) == reaches_into(ring, tile)

  if ring.first_where(edge => edge.enters(tile)) is some(edge) {
    segment.reaches_if_enters(Corridor { center: edge, width: 0 }, tile)
  } else {
    prove every p: Position {
      if p.is_strictly_in(tile) { holds(ring, p) == meets(ring, tile) }
    } by {
      winds_alike_inside(ring, tile, p)
      prove every edge in ring { not Corridor { center: edge, width: 0 }.holds(p) } by {
        line = Corridor { center: edge, width: 0 }
        if line.holds(p) { segment.enters_if_holds(line, tile, p) }
      }
    }

    prove Position.center_of(tile).is_strictly_in(tile)
  }
}
