// `Corridor.enters` and `Corridor.fills` are only true of tiles that the corridor really reaches.
part of segment

pub spec fn Corridor.reaches_into(self, tile: Tile) -> Bool {
  any p: Position { p.is_strictly_in(tile) and @holds(p) }
}

// A corridor that only touches a tile's corner or side doesn't enter it.
pub proof fn reaches_if_enters(corridor: Corridor, tile: Tile) {
  require corridor.enters(tile)
  claim corridor.reaches_into(tile)

  Segment { from, to } = corridor.center
  if corridor.center.enters(tile) {
    inside_if_enters(corridor.center, tile)
    prove every at: Fraction {
      if is_inside_at(corridor.center, tile, at) { corridor.reaches_into(tile) }
    } by {
      holds_center(corridor, at)
      prove corridor.center.point_at(at).is_strictly_in(tile)
    }
  } else if corridor.starts_near(tile) {
    reaches_if_close(corridor, tile, link_to_end(corridor, closest_point(tile, from), 0))
  } else if corridor.reversed().starts_near(tile) {
    reaches_if_close(corridor, tile, link_to_end(corridor, closest_point(tile, to), 1))
  } else {
    prove every corner in tile.corners() {
      if corridor.surrounds(corner) { corridor.reaches_into(tile) }
    } by {
      close_if_surrounded(corridor, corner)
      link = shortest_link(corridor.center, corner)
      prove Position.of(corner).is_in(tile)
      prove link.position().is_in(tile)
      reaches_if_close(corridor, tile, link)
    }
  }
}

pub proof fn holds_center(corridor: Corridor, at: Fraction) {
  require at.whole > 0, 0 <= at.part <= at.whole
  claim corridor.holds(corridor.center.point_at(at))
}

// A point, with the segment's start if `along` is 0, or its end if that's 1.
spec fn link_to_end(corridor: Corridor, point: Point, along: Int) -> Link {
  claim if along == 0 and is_near(corridor.center.from, point, corridor.width) {
    result.is_close(corridor)
  }

  claim if along == 1 and is_near(corridor.center.to, point, corridor.width) {
    result.is_close(corridor)
  }

  Link { x: point.x, y: point.y, along, scale: 1 }
}

// A point, with the closest one of the segment. The scale doesn't depend on the point.
spec fn shortest_link(line: Segment, point: Point) -> Link {
  scale = max(line.length_squared(), 1)
  along = min(max(line.ahead(Position.of(point)), 0), scale)
  Link { x: scale * point.x, y: scale * point.y, along, scale }
}

proof fn close_if_surrounded(corridor: Corridor, point: Point) {
  require corridor.surrounds(point)
  claim shortest_link(corridor.center, point).is_close(corridor)

  line = corridor.center
  link = shortest_link(line, point)
  ahead = line.ahead(Position.of(point))
  bound = corridor.width * corridor.width
  if ahead <= 0 {
    prove is_short(point.x - line.from.x, point.y - line.from.y, 1, bound)
    lengths.short_if_scaled(point.x - line.from.x, point.y - line.from.y, 1, bound, link.scale)
  } else if ahead >= line.length_squared() {
    // The round end is like the round start.
    lengths.short_if_scaled(point.x - line.to.x, point.y - line.to.y, 1, bound, link.scale)
  } else {
    lengths.short_if_scaled(line.offset(point), 0, 1, bound * line.length_squared(), link.scale)
    prove line.across(link.position()) == link.scale * line.offset(point)
    prove line.ahead(link.position()) == link.scale * ahead
    close_if_beside(corridor, link)
  }
}

// Whether the two points are at most half the width apart.
spec fn Link.is_within(self, corridor: Corridor) -> Bool {
  @is_valid()
    and is_in_reach(
      @gap_x(corridor.center),
      @gap_y(corridor.center),
      @scale,
      corridor.width * corridor.width,
    )
}

proof fn within_if_margin(corridor: Corridor, point: Point) {
  require corridor.margin_at(point) >= 0
  claim shortest_link(corridor.center, point).is_within(corridor)

  line = corridor.center
  link = shortest_link(line, point)
  ahead = line.ahead(Position.of(point))
  bound = corridor.width * corridor.width
  (x, y) = (point.x - line.from.x, point.y - line.from.y)
  if ahead <= 0 {
    lengths.in_reach_if_scaled(x, y, 1, bound, link.scale)
  } else if ahead >= line.length_squared() {
    lengths.in_reach_if_scaled(point.x - line.to.x, point.y - line.to.y, 1, bound, link.scale)
  } else {
    prove link.scale == line.length_squared() and link.along == ahead
    prove link.gap_x(line) == line.length_squared() * x - (line.to.x - line.from.x) * ahead
    prove link.gap_y(line) == line.length_squared() * y - (line.to.y - line.from.y) * ahead
    lengths.in_reach_across(line.to.x - line.from.x, line.to.y - line.from.y, x, y, bound)
  }
}

// `p` is the link's position, with a scale that's `factor` times smaller.
proof fn holds_if_within(corridor: Corridor, link: Link, p: Position, factor: Int) {
  require link.is_within(corridor)
  require link.x == factor * p.x, link.y == factor * p.y, link.scale == factor * p.scale
  claim corridor.holds(p)

  at = Fraction { part: link.along, whole: link.scale }
  q = corridor.center.point_at(at)
  (x, y) = (link.gap_x(corridor.center), link.gap_y(corridor.center))
  lengths.in_reach_if_scaled(x, y, link.scale, corridor.width * corridor.width, p.scale)
  within_if_in_reach(p, q, corridor.width)
}

proof fn within_if_in_reach(p: Position, q: Position, width: Int) {
  require is_in_reach(
    p.x * q.scale - q.x * p.scale,
    p.y * q.scale - q.y * p.scale,
    p.scale * q.scale,
    width * width,
  )
  claim p.is_within(q, width)
}

// A point on the tile's border can be moved a little toward its center, and still be close.
proof fn reaches_if_close(corridor: Corridor, tile: Tile, link: Link) {
  require link.is_close(corridor), link.position().is_in(tile)
  claim corridor.reaches_into(tile)

  line = corridor.center
  center = Position.center_of(tile)
  pull = Link { x: center.x, y: center.y, along: 0, scale: 2 }
  weight =
    lengths.outweighing(link.gap_x(line), link.gap_y(line), pull.gap_x(line), pull.gap_y(line))
  lengths.short_if_nudged(
    link.gap_x(line),
    link.gap_y(line),
    link.scale,
    corridor.width * corridor.width,
    pull.gap_x(line),
    pull.gap_y(line),
    weight,
  )
  moved = blend(weight, link, 1, pull)
  blend_is_linear(line, weight, link, 1, pull)
  scaling_keeps_order(tile.left * link.scale, link.x, weight)
  scaling_keeps_order(tile.right() * link.scale, link.x, weight)
  scaling_keeps_order(tile.top * link.scale, link.y, weight)
  scaling_keeps_order(tile.bottom() * link.scale, link.y, weight)
  prove moved.position().is_strictly_in(tile)
  holds_if_within(corridor, moved, moved.position(), 1)
}

spec fn blend(m: Int, a: Link, n: Int, b: Link) -> Link {
  Link {
    x: m * a.x + n * b.x,
    y: m * a.y + n * b.y,
    along: m * a.along + n * b.along,
    scale: m * a.scale + n * b.scale,
  }
}

proof fn blend_is_linear(line: Segment, m: Int, a: Link, n: Int, b: Link) {
  require a.is_valid(), b.is_valid(), m > 0, n > 0
  claim blend(m, a, n, b).is_valid()
  claim blend(m, a, n, b).gap_x(line) == m * a.gap_x(line) + n * b.gap_x(line)
  claim blend(m, a, n, b).gap_y(line) == m * a.gap_y(line) + n * b.gap_y(line)
}

// A corridor is convex.
proof fn blend_is_within(corridor: Corridor, m: Int, a: Link, n: Int, b: Link) {
  require a.is_within(corridor), b.is_within(corridor), m > 0, n > 0
  claim blend(m, a, n, b).is_within(corridor)

  (line, bound) = (corridor.center, corridor.width * corridor.width)
  (x1, y1, x2, y2) = (a.gap_x(line), a.gap_y(line), b.gap_x(line), b.gap_y(line))
  lengths.in_reach_if_scaled(x1, y1, a.scale, bound, m)
  lengths.in_reach_if_scaled(x2, y2, b.scale, bound, n)  // And likewise for the other link.
  lengths.in_reach_if_added(m * x1, m * y1, m * a.scale, n * x2, n * y2, n * b.scale, bound)
}

// Each point inside a tile is a blend of its corners.
pub proof fn holds_if_fills(corridor: Corridor, tile: Tile, p: Position) {
  require corridor.fills(tile), p.is_strictly_in(tile)
  claim corridor.holds(p)

  corners = tile.corners()
  prove every corner in corners { shortest_link(corridor.center, corner).is_within(corridor) } by {
    within_if_margin(corridor, corner)
  }

  (a, b) = (shortest_link(corridor.center, corners[0]), shortest_link(corridor.center, corners[1]))
  (c, d) = (shortest_link(corridor.center, corners[2]), shortest_link(corridor.center, corners[3]))
  holds_between_corners(corridor, tile.left, tile.top, tile.side(), a, b, c, d, a.scale, p)
}

proof fn holds_between_corners(
  corridor: Corridor,
  left: Int,
  top: Int,
  side: Int,
  a: Link,
  b: Link,
  c: Link,
  d: Link,
  scale: Int,
  p: Position,
) {
  require a.is_within(corridor), b.is_within(corridor), c.is_within(corridor), d.is_within(corridor)
  require a.scale == scale, b.scale == scale, c.scale == scale, d.scale == scale
  require a.x == scale * left, b.x == scale * (left + side), c.x == a.x, d.x == b.x
  require a.y == scale * top, c.y == scale * (top + side), b.y == a.y, d.y == c.y
  require left * p.scale < p.x < (left + side) * p.scale,
    top * p.scale < p.y < (top + side) * p.scale
  claim corridor.holds(p)

  (to_right, to_left) = ((left + side) * p.scale - p.x, p.x - left * p.scale)
  (to_bottom, to_top) = ((top + side) * p.scale - p.y, p.y - top * p.scale)
  (upper, lower) = (blend(to_right, a, to_left, b), blend(to_right, c, to_left, d))

  // The corridor has the points above and below p on the tile's border, and so what's between them.
  blend_is_within(corridor, to_right, a, to_left, b)  // above
  blend_is_within(corridor, to_right, c, to_left, d)  // below
  blend_is_within(corridor, to_bottom, upper, to_top, lower)
  holds_if_within(
    corridor,
    blend(to_bottom, upper, to_top, lower),
    p,
    scale * side * side * p.scale,
  )
}

pub proof fn enters_just_if_reaches(corridor: Corridor, tile: Tile) {
  claim corridor.enters(tile) == corridor.reaches_into(tile)
  claim corridor.width > 0 or corridor.enters(tile) == corridor.center.enters(tile)

  if corridor.enters(tile) { reaches_if_enters(corridor, tile) }
  prove every p: Position {
    if p.is_strictly_in(tile) and corridor.holds(p) {
      corridor.enters(tile) and (corridor.width > 0 or corridor.center.enters(tile))
    }
  } by {
    enters_if_holds(corridor, tile, p)
  }
}
