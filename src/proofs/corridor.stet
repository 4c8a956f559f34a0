// `Corridor.enters` is true if the corridor holds a point that's strictly inside the tile.
part of segment

// Joins a position to the point of a segment that's `along / scale` of the way along it. With one
// scale for both, the gap between them is linear in these four numbers.
spec data Link { x: Int, y: Int, along: Int, scale: Int }

spec fn Link.is_valid(self) -> Bool { @scale > 0 and 0 <= @along <= @scale }

spec fn Link.position(self) -> Position {
  require @scale > 0

  Position { x: @x, y: @y, scale: @scale }
}

spec fn Link.gap_x(self, line: Segment) -> Int {
  @x - line.from.x * @scale - (line.to.x - line.from.x) * @along
}

spec fn Link.gap_y(self, line: Segment) -> Int {
  @y - line.from.y * @scale - (line.to.y - line.from.y) * @along
}

// Whether the two points are less than half the width apart.
spec fn Link.is_close(self, corridor: Corridor) -> Bool {
  @is_valid()
    and is_short(
      @gap_x(corridor.center),
      @gap_y(corridor.center),
      @scale,
      corridor.width * corridor.width,
    )
}

spec fn Segment.length_squared(self) -> Int {
  (@to.x - @from.x) * (@to.x - @from.x) + (@to.y - @from.y) * (@to.y - @from.y)
}

// How far a position is along the line, times its scale and the line's length.
spec fn Segment.ahead(self, p: Position) -> Int {
  (@to.x - @from.x) * (p.x - @from.x * p.scale) + (@to.y - @from.y) * (p.y - @from.y * p.scale)
}

spec fn Corridor.reversed(self) -> Corridor {
  Corridor { center: Segment { from: @center.to, to: @center.from }, width: @width }
}

// Whether the position would be strictly inside the corridor if that had no ends.
spec fn Corridor.is_beside(self, p: Position) -> Bool {
  is_short(@center.across(p), 0, p.scale, @width * @width * @center.length_squared())
}

spec fn Corridor.starts_near(self, tile: Tile) -> Bool {
  is_near(@center.from, closest_point(tile, @center.from), @width)
}

// A point between two others.
spec fn mix(m: Int, p: Position, n: Int, q: Position) -> Position {
  require m >= 0, n > 0

  Position { x: m * p.x + n * q.x, y: m * p.y + n * q.y, scale: m * p.scale + n * q.scale }
}

proof fn mix_is_linear(line: Segment, m: Int, p: Position, n: Int, q: Position) {
  require m >= 0, n > 0
  claim line.ahead(mix(m, p, n, q)) == m * line.ahead(p) + n * line.ahead(q)
  claim line.across(mix(m, p, n, q)) == m * line.across(p) + n * line.across(q)
}

proof fn mix_stays_in(tile: Tile, m: Int, p: Position, n: Int, q: Position) {
  require m >= 0, n > 0, p.is_in(tile), q.is_in(tile)
  claim mix(m, p, n, q).is_in(tile)
}

// No point of a tile is nearer to the start than the one that the code tests.
proof fn start_is_near(corridor: Corridor, tile: Tile, p: Position) {
  spec from = corridor.center.from

  require p.is_in(tile)
  require is_short(
    p.x - from.x * p.scale,
    p.y - from.y * p.scale,
    p.scale,
    corridor.width * corridor.width,
  )

  claim corridor.starts_near(tile)

  closest = closest_point(tile, from)
  clamp_is_closest(from.x, tile.left, tile.right(), closest.x, p.x, p.scale)
  clamp_is_closest(from.y, tile.top, tile.bottom(), closest.y, p.y, p.scale)
}

proof fn clamp_is_closest(start: Int, low: Int, high: Int, closest: Int, other: Int, scale: Int) {
  require scale > 0, low * scale <= other <= high * scale, closest == min(max(start, low), high)
  claim (scale * (closest - start)) * (scale * (closest - start))
    <= (other - start * scale) * (other - start * scale)

  lengths.square_grows(scale * (closest - start), other - start * scale)
}

proof fn close_if_beside(corridor: Corridor, link: Link) {
  spec line = corridor.center

  require link.is_valid(), line.length_squared() > 0

  claim if link.is_close(corridor) { corridor.is_beside(link.position()) }
  claim if corridor.is_beside(link.position())
      and line.ahead(link.position()) == line.length_squared() * link.along {
    link.is_close(corridor)
  }

  (x, y) = (link.x - line.from.x * link.scale, link.y - line.from.y * link.scale)
  (dx, dy) = (line.to.x - line.from.x, line.to.y - line.from.y)
  lengths.short_across(dx, dy, x, y, link.along, link.scale, corridor.width * corridor.width)
}

// If a tile reaches from beside the corridor to behind its start, it crosses its round end.
proof fn passes_start(corridor: Corridor, tile: Tile, p: Position, q: Position) {
  require p.is_in(tile), corridor.is_beside(p), corridor.center.ahead(p) > 0
  require q.is_in(tile), corridor.is_beside(q), corridor.center.ahead(q) <= 0
  claim corridor.starts_near(tile)

  line = corridor.center
  bound = corridor.width * corridor.width
  (m, n) = (-line.ahead(q), line.ahead(p))
  level = mix(m, p, n, q)
  mix_is_linear(line, m, p, n, q)
  mix_stays_in(tile, m, p, n, q)
  lengths.short_if_mixed(
    m,
    line.across(p),
    0,
    p.scale,
    n,
    line.across(q),
    0,
    q.scale,
    bound * line.length_squared(),
  )
  prove corridor.is_beside(level) and line.ahead(level) == 0
  link = Link { x: level.x, y: level.y, along: 0, scale: level.scale }
  prove line.length_squared() > 0
  close_if_beside(corridor, link)
  start_is_near(corridor, tile, level)
}

proof fn seen_from_the_end(corridor: Corridor, p: Position) {
  claim corridor.reversed().center.ahead(p)
    == corridor.center.length_squared() * p.scale - corridor.center.ahead(p)
  claim corridor.reversed().is_beside(p) == corridor.is_beside(p)

  prove corridor.reversed().center.across(p) == -corridor.center.across(p)
}

// Whether the position is in the corridor's straight part.
spec fn Corridor.has_between_ends(self, p: Position) -> Bool {
  @is_beside(p) and 0 < @center.ahead(p) < @center.length_squared() * p.scale
}

spec fn Corridor.ends_near(self, tile: Tile) -> Bool {
  @starts_near(tile) or @reversed().starts_near(tile)
}

proof fn stays_between_ends(corridor: Corridor, tile: Tile, p: Position, q: Position) {
  require p.is_in(tile), corridor.has_between_ends(p), q.is_in(tile), corridor.is_beside(q)
  claim corridor.has_between_ends(q) or corridor.ends_near(tile)

  seen_from_the_end(corridor, p)
  seen_from_the_end(corridor, q)
  if corridor.center.ahead(q) <= 0 { passes_start(corridor, tile, p, q) }

  // The end is the start of the same corridor, drawn the other way.
  if corridor.reversed().center.ahead(q) <= 0 { passes_start(corridor.reversed(), tile, p, q) }
}

// The corner of a tile whose offset from the line is the least, or the greatest.
pub spec fn extreme_corner(line: Segment, tile: Tile, is_least: Bool) -> Point {
  Point {
    x: if (line.to.y > line.from.y) == is_least { tile.right() } else { tile.left },
    y: if (line.to.x > line.from.x) == is_least { tile.top } else { tile.bottom() },
  }
}

pub proof fn is_between_extremes(line: Segment, tile: Tile, p: Position) {
  spec least = line.offset(extreme_corner(line, tile, true))
  spec greatest = line.offset(extreme_corner(line, tile, false))

  require p.is_in(tile)

  claim least * p.scale <= line.across(p) <= greatest * p.scale
}

proof fn corner_is_beside(corridor: Corridor, p: Position, corner: Point) {
  spec offset = corridor.center.offset(corner)
  spec across = corridor.center.across(p)

  require corridor.is_beside(p), 0 <= p.scale * offset <= across or across <= p.scale * offset <= 0

  claim corridor.is_beside(Position.of(corner))

  lengths.square_grows(p.scale * offset, across)
  lengths.short_if_scaled(
    offset,
    0,
    1,
    corridor.width * corridor.width * corridor.center.length_squared(),
    p.scale,
  )
}

proof fn surrounds_between_ends(corridor: Corridor, corner: Point) {
  require corridor.has_between_ends(Position.of(corner))
  claim corridor.surrounds(corner)
}

proof fn diagonal_is_inside(tile: Tile, m: Int, a: Point, n: Int, b: Point) {
  require m > 0, n > 0
  require (a.x == tile.left and b.x == tile.right()) or (a.x == tile.right() and b.x == tile.left)
  require (a.y == tile.top and b.y == tile.bottom()) or (a.y == tile.bottom() and b.y == tile.top)
  claim mix(m, Position.of(a), n, Position.of(b)).is_strictly_in(tile)

  scaling_keeps_order(tile.left, tile.right(), m)
  scaling_keeps_order(tile.left, tile.right(), n)
}

proof fn line_is_beside(corridor: Corridor, p: Position, q: Position) {
  require corridor.is_beside(p), corridor.center.across(q) == 0
  claim corridor.is_beside(q)

  lengths.zero_is_short(
    corridor.center.across(p),
    p.scale,
    q.scale,
    corridor.width * corridor.width * corridor.center.length_squared(),
  )
}

// A tile that meets the straight part has a corner there, or crosses the line, or passes an end.
proof fn enters_between_ends(corridor: Corridor, tile: Tile, p: Position) {
  require p.is_in(tile), corridor.has_between_ends(p)
  claim corridor.enters(tile)

  line = corridor.center
  (low, high) = (extreme_corner(line, tile, true), extreme_corner(line, tile, false))
  is_between_extremes(line, tile, p)
  if line.offset(low) >= 0 or line.offset(high) <= 0 {
    corner = if line.offset(low) >= 0 { low } else { high }
    corner_is_beside(corridor, p, corner)
    stays_between_ends(corridor, tile, p, Position.of(corner))
    if not corridor.ends_near(tile) { surrounds_between_ends(corridor, corner) }
  } else {
    (m, n) = (line.offset(high), -line.offset(low))
    crossing = mix(m, Position.of(low), n, Position.of(high))
    prove line.across(crossing) == 0  // The diagonal meets the line there.
    diagonal_is_inside(tile, m, low, n, high)
    line_is_beside(corridor, p, crossing)
    stays_between_ends(corridor, tile, p, crossing)
    if not corridor.ends_near(tile) { center_enters(line, tile, crossing) }
  }
}

proof fn center_enters(line: Segment, tile: Tile, p: Position) {
  require p.is_strictly_in(tile),
    line.across(p) == 0,
    0 < line.ahead(p) < line.length_squared() * p.scale
  claim line.enters(tile)

  length = line.length_squared()
  at = Fraction { part: line.ahead(p), whole: length * p.scale }
  prove length > 0
  prove line.point_at(at).x == length * p.x and line.point_at(at).y == length * p.y
  enters_if_inside(line, tile, at)
}

proof fn enters_if_close(corridor: Corridor, tile: Tile, link: Link) {
  require link.is_close(corridor), link.position().is_in(tile)
  claim corridor.enters(tile)

  Segment { from, to } = corridor.center
  (dx, dy, bound) = (to.x - from.x, to.y - from.y, corridor.width * corridor.width)
  p = link.position()
  seen_from_the_end(corridor, p)
  if corridor.center.ahead(p) <= 0 {
    lengths.short_if_behind(
      dx,
      dy,
      p.x - from.x * p.scale,
      p.y - from.y * p.scale,
      link.along,
      p.scale,
      bound,
    )
    start_is_near(corridor, tile, p)
  } else if corridor.reversed().center.ahead(p) <= 0 {
    lengths.short_if_behind(
      -dx,
      -dy,
      p.x - to.x * p.scale,
      p.y - to.y * p.scale,
      p.scale - link.along,
      p.scale,
      bound,
    )
    start_is_near(corridor.reversed(), tile, p)
  } else {
    close_if_beside(corridor, link)
    enters_between_ends(corridor, tile, p)
  }
}

// Whether the position is in the tile, and stays there if it's moved a hair toward the target.
pub spec fn leans_into(p: Position, target: Position, tile: Tile) -> Bool {
  p.is_in(tile)
    and (p.x > tile.left * p.scale or target.x >= tile.left * target.scale)
    and (p.x < tile.right() * p.scale or target.x <= tile.right() * target.scale)
    and (p.y > tile.top * p.scale or target.y >= tile.top * target.scale)
    and (p.y < tile.bottom() * p.scale or target.y <= tile.bottom() * target.scale)
}

// Even a point on a corridor's border leads into a tile, if it leans that way.
pub proof fn enters_if_leaning(corridor: Corridor, tile: Tile, p: Position, at: Fraction) {
  require corridor.width > 0,
    corridor.holds_at(p, at),
    leans_into(p, corridor.center.point_at(at), tile)
  claim corridor.enters(tile)

  q = corridor.center.point_at(at)
  scale = p.scale * q.scale
  x = min(max(q.x * p.scale, tile.left * scale), tile.right() * scale)
  y = min(max(q.y * p.scale, tile.top * scale), tile.bottom() * scale)

  // Clamping x is no worse.
  clamp_is_closer(p.x, p.scale, q.x, q.scale, tile.left, tile.right(), x)
  clamp_is_closer(p.y, p.scale, q.y, q.scale, tile.top, tile.bottom(), y)  // And so it is for y.
  link = Link { x, y, along: at.part * p.scale, scale }
  lengths.short_if_closer(
    x - q.x * p.scale,
    y - q.y * p.scale,
    p.x * q.scale - q.x * p.scale,
    p.y * q.scale - q.y * p.scale,
    scale,
    corridor.width * corridor.width,
  )
  enters_if_close(corridor, tile, link)
}

proof fn clamp_is_closer(p: Int, s: Int, q: Int, t: Int, low: Int, high: Int, clamped: Int) {
  require s > 0,
    t > 0,
    low * s <= p <= high * s,
    p > low * s or q >= low * t,
    p < high * s or q <= high * t
  require clamped == min(max(q * s, low * s * t), high * s * t)
  claim lengths.falls_short(clamped - q * s, p * t - q * s)
  claim low * s * t <= clamped <= high * s * t
}

// With no width, a corridor holds just the points of its segment.
pub proof fn is_on_center(corridor: Corridor, p: Position, at: Fraction) {
  require corridor.width == 0, corridor.holds_at(p, at)
  claim p.x * at.whole == corridor.center.point_at(at).x * p.scale
  claim p.y * at.whole == corridor.center.point_at(at).y * p.scale

  lengths.is_square(p.x * at.whole - corridor.center.point_at(at).x * p.scale)
  lengths.is_square(p.y * at.whole - corridor.center.point_at(at).y * p.scale)
}

// Two fractions that are equal compare alike with a whole number.
pub proof fn compare_alike(p: Int, s: Int, q: Int, t: Int, n: Int) {
  require s > 0, t > 0, p * t == q * s
  claim (p < n * s) == (q < n * t) and (p > n * s) == (q > n * t)
}

// No tile that a corridor reaches into is missed.
pub proof fn enters_if_holds(corridor: Corridor, tile: Tile, p: Position) {
  require corridor.holds(p), p.is_strictly_in(tile)
  claim corridor.enters(tile)
  claim corridor.width > 0 or corridor.center.enters(tile)

  prove every at: Fraction {
    if corridor.holds_at(p, at) {
      corridor.enters(tile) and (corridor.width > 0 or corridor.center.enters(tile))
    }
  } by {
    if corridor.width > 0 {
      enters_if_leaning(corridor, tile, p, at)
    } else {
      q = corridor.center.point_at(at)
      is_on_center(corridor, p, at)
      compare_alike(p.x, p.scale, q.x, q.scale, tile.left)
      compare_alike(p.x, p.scale, q.x, q.scale, tile.right())
      compare_alike(p.y, p.scale, q.y, q.scale, tile.top)
      compare_alike(p.y, p.scale, q.y, q.scale, tile.bottom())
      enters_if_inside(corridor.center, tile, at)
    }
  }
}
