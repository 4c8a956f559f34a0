// A point of a corridor or of a slanted line is in a unit square that it enters, even if that point
// is on a corner of several.
part of segment

// The column that a coordinate is in. On a border, it's the one toward the target.
spec fn column_toward(value: Int, scale: Int, target: Int, target_scale: Int, side: Int) -> Int {
  require scale > 0, target_scale > 0, side > 0
  require 0 <= value <= side * scale, 0 <= target <= side * target_scale
  claim 0 <= result < side and result * scale <= value <= (result + 1) * scale
  claim value > result * scale or target >= result * target_scale
  claim value < (result + 1) * scale or target <= (result + 1) * target_scale

  column = value / scale
  if column == side or (value == column * scale and target < column * target_scale) {
    column - 1
  } else {
    column
  }
}

pub spec fn square_toward(p: Position, target: Position, map: Tile) -> Tile {
  require map.left == 0, map.top == 0, p.is_in(map), target.is_in(map)
  claim result.level == 0 and map.contains(result) and leans_into(p, target, result)

  Tile.unit(
    column_toward(p.x, p.scale, target.x, target.scale, map.side()),
    column_toward(p.y, p.scale, target.y, target.scale, map.side()),
  )
}

pub spec fn Segment.is_on(self, map: Tile) -> Bool {
  @from.x <= map.side() and @from.y <= map.side() and @to.x <= map.side() and @to.y <= map.side()
}

pub spec fn Corridor.enters_a_square_at(self, p: Position, map: Tile) -> Bool {
  any square: Tile {
    square.level == 0 and map.contains(square) and p.is_in(square) and @enters(square)
  }
}

pub proof fn wide_corridor_enters_a_square(corridor: Corridor, p: Position, map: Tile) {
  require map.left == 0, map.top == 0, corridor.center.is_on(map), p.is_in(map)
  require corridor.width > 0, corridor.holds(p)
  claim corridor.enters_a_square_at(p, map)

  prove every at: Fraction {
    if corridor.holds_at(p, at) { corridor.enters_a_square_at(p, map) }
  } by {
    target = corridor.center.point_at(at)
    enters_if_leaning(corridor, square_toward(p, target, map), p, at)
  }
}

proof fn is_between_ends(start: Int, end: Int, at: Fraction) {
  require 0 <= at.part <= at.whole
  claim min(start, end) * at.whole
    <= start * at.whole + (end - start) * at.part
    <= max(start, end) * at.whole
}

// Whether the position is in line with the segment, and between its ends.
pub spec fn Segment.passes(self, p: Position) -> Bool {
  @across(p) == 0
    and min(@from.x, @to.x) * p.scale <= p.x <= max(@from.x, @to.x) * p.scale
    and min(@from.y, @to.y) * p.scale <= p.y <= max(@from.y, @to.y) * p.scale
}

pub proof fn passes_if_holds(line: Segment, p: Position) {
  spec corridor = Corridor { center: line, width: 0 }

  require corridor.holds(p)

  claim line.passes(p)

  prove every at: Fraction {
    if corridor.holds_at(p, at) { line.passes(p) }
  } by {
    q = line.point_at(at)
    is_on_center(corridor, p, at)
    is_between_ends(line.from.x, line.to.x, at)
    is_between_ends(line.from.y, line.to.y, at)
    compare_alike(p.x, p.scale, q.x, q.scale, min(line.from.x, line.to.x))
    compare_alike(p.x, p.scale, q.x, q.scale, max(line.from.x, line.to.x))
    compare_alike(p.y, p.scale, q.y, q.scale, min(line.from.y, line.to.y))
    compare_alike(p.y, p.scale, q.y, q.scale, max(line.from.y, line.to.y))
    multiply_both_sides(p.y * at.whole, q.y * p.scale, line.to.x - line.from.x)
    prove line.across(p) * at.whole == 0
  }
}

pub proof fn passes_its_ends(line: Segment, end: Point, p: Position) {
  require end == line.from or end == line.to, p.x == end.x * p.scale, p.y == end.y * p.scale
  claim line.passes(p)
}

pub proof fn slanted_line_enters_a_square(line: Segment, p: Position, map: Tile) {
  require map.left == 0, map.top == 0, line.is_on(map), p.is_in(map)
  require line.from.x != line.to.x, line.from.y != line.to.y, line.passes(p)
  claim Corridor { center: line, width: 0 }.enters_a_square_at(p, map)

  is_at_end = p.x == line.to.x * p.scale
  onward = if is_at_end { Segment { from: line.to, to: line.from } } else { line }
  prove onward.passes(p) and p.x != onward.to.x * p.scale
  square = square_toward(p, Position.of(onward.to), map)
  splits_square(onward, p, square)
}

proof fn splits_square(line: Segment, p: Position, square: Tile) {
  require line.from.x != line.to.x, line.from.y != line.to.y, line.passes(p)
  require p.x != line.to.x * p.scale, leans_into(p, Position.of(line.to), square)
  claim line.enters(square)

  (dx, dy) = (line.to.x - line.from.x, line.to.y - line.from.y)
  prove dx * (p.y - line.to.y * p.scale) == dy * (p.x - line.to.x * p.scale)
  heads_into(line.from.x, line.to.x, p.x, p.scale, square.left, square.right())
  heads_into(line.from.y, line.to.y, p.y, p.scale, square.top, square.bottom())
  (low, high) = (extreme_corner(line, square, true), extreme_corner(line, square, false))
  offset_from(line, p, low)
  offset_from(line, p, high)
  prove line.offset(low) < 0 and line.offset(high) > 0
}

// A coordinate that leans into a range on its way to `end` has some of that range ahead of it.
proof fn heads_into(start: Int, end: Int, value: Int, scale: Int, low: Int, high: Int) {
  require scale > 0, low < high, low * scale <= value <= high * scale, value != end * scale
  require min(start, end) * scale <= value <= max(start, end) * scale
  require value > low * scale or end >= low, value < high * scale or end <= high
  claim max(start, end) > low and min(start, end) < high
  claim if start < end { value < high * scale } else { value > low * scale }
}

// The sign of a corner's offset, from the way that it lies from a point of the line.
proof fn offset_from(line: Segment, p: Position, corner: Point) {
  spec (dx, dy) = (line.to.x - line.from.x, line.to.y - line.from.y)
  spec (x, y) = (corner.x * p.scale - p.x, corner.y * p.scale - p.y)
  spec down = if dx > 0 { y } else { -y }
  spec left = if dy > 0 { -x } else { x }

  require line.across(p) == 0, dx != 0, dy != 0

  claim if down >= 0 and left >= 0 and down + left > 0 { line.offset(corner) > 0 }
  claim if down <= 0 and left <= 0 and down + left < 0 { line.offset(corner) < 0 }

  prove line.offset(corner) * p.scale == dx * y - dy * x
  lengths.has_sign(line.offset(corner), p.scale)
}
