// `Segment.enters` is true just if some point of the segment is strictly inside the tile.
part of segment

pub spec fn is_inside_at(segment: Segment, tile: Tile, at: Fraction) -> Bool {
  at.whole > 0
    and 0 <= at.part <= at.whole
    and is_between(segment.from.x, segment.to.x, at, tile.left, tile.right())
    and is_between(segment.from.y, segment.to.y, at, tile.top, tile.bottom())
}

// Whether a coordinate that runs from `start` to `end` is strictly between two others at that
// point.
pub spec fn is_between(start: Int, end: Int, at: Fraction, low: Int, high: Int) -> Bool {
  low * at.whole < start * at.whole + (end - start) * at.part < high * at.whole
}

// No tile that a segment passes through is missed.
pub proof fn enters_if_inside(segment: Segment, tile: Tile, at: Fraction) {
  require is_inside_at(segment, tile, at)
  claim segment.enters(tile)

  Segment { from, to } = segment
  overlaps(from.x, to.x, at, tile.left, tile.right())
  overlaps(from.y, to.y, at, tile.top, tile.bottom())

  // Two opposite corners lie to either side of the point, and so of the line.
  if from != to {
    (dx, dy) = (to.x - from.x, to.y - from.y)
    (x1, x2) = if dy > 0 { (tile.left, tile.right()) } else { (tile.right(), tile.left) }
    (y1, y2) = if dx > 0 { (tile.bottom(), tile.top) } else { (tile.top, tile.bottom()) }
    has_side(dx, dy, x1 - from.x, y1 - from.y, at)
    has_side(-dx, -dy, x2 - from.x, y2 - from.y, Fraction { part: -at.part, whole: at.whole })
  }
}

proof fn overlaps(start: Int, end: Int, at: Fraction, low: Int, high: Int) {
  require at.whole > 0, 0 <= at.part <= at.whole, is_between(start, end, at, low, high)
  claim max(start, end) > low and min(start, end) < high
}

// A corner that's diagonally to one side of a point on a line is on that side of the line.
proof fn has_side(dx: Int, dy: Int, x: Int, y: Int, at: Fraction) {
  require at.whole > 0, dx != 0 or dy != 0

  spec right = x * at.whole - dx * at.part
  spec down = y * at.whole - dy * at.part

  require if dy > 0 { right < 0 } else { dy == 0 or right > 0 }
  require if dx > 0 { down > 0 } else { dx == 0 or down < 0 }

  claim dx * y - dy * x > 0
}

// A segment that only touches a tile's corner or side doesn't enter it.
pub proof fn inside_if_enters(segment: Segment, tile: Tile) {
  require segment.enters(tile)
  claim any at: Fraction { is_inside_at(segment, tile, at) }

  Segment { from, to } = segment
  x = passage(from.x, to.x, tile.left, tile.right())
  y = passage(from.y, to.y, tile.top, tile.bottom())
  passages_overlap(segment, tile)
  at = middle(x, y)
  middle_is_in_both(x, y)
  is_between_during(from.x, to.x, tile.left, tile.right(), at, y.length)
  is_between_during(from.y, to.y, tile.top, tile.bottom(), at, x.length)
}

// A coordinate is in its range from `enter / length` of the way along until `leave / length`.
spec data Passage { enter: Int, leave: Int, length: Int }

spec fn passage(start: Int, end: Int, low: Int, high: Int) -> Passage {
  if start < end {
    return Passage { enter: low - start, leave: high - start, length: end - start }
  }

  if start > end {
    return Passage { enter: start - high, leave: start - low, length: start - end }
  }

  Passage { enter: 0, leave: 1, length: 1 }
}

spec fn is_on_the_way(passage: Passage) -> Bool {
  passage.length > 0
    and passage.enter < passage.leave
    and passage.enter < passage.length
    and passage.leave > 0
}

spec fn overlap(x: Passage, y: Passage) -> Bool {
  x.enter * y.length < y.leave * x.length and y.enter * x.length < x.leave * y.length
}

// The middle of the stretch that's in both passages and on the segment.
spec fn middle(x: Passage, y: Passage) -> Fraction {
  enter = max(0, max(x.enter * y.length, y.enter * x.length))
  leave = min(x.length * y.length, min(x.leave * y.length, y.leave * x.length))
  Fraction { part: enter + leave, whole: 2 * x.length * y.length }
}

proof fn passages_overlap(segment: Segment, tile: Tile) {
  require segment.enters(tile)

  spec x = passage(segment.from.x, segment.to.x, tile.left, tile.right())
  spec y = passage(segment.from.y, segment.to.y, tile.top, tile.bottom())
  claim is_on_the_way(x) and is_on_the_way(y)
  claim overlap(x, y)

  Segment { from, to } = segment
  corners_give_overlap(from.x, to.x, from.y, to.y, tile.left, tile.right(), tile.top, tile.bottom())
}

// A line through 0,0 has corners of the rectangle on both sides.
spec fn splits_corners(dx: Int, dy: Int, left: Int, right: Int, top: Int, bottom: Int) -> Bool {
  (a, b, c, d) =
    (dx * top - dy * left, dx * top - dy * right, dx * bottom - dy * left, dx * bottom - dy * right)
  (a < 0 or b < 0 or c < 0 or d < 0) and (a > 0 or b > 0 or c > 0 or d > 0)
}

proof fn corners_give_overlap(
  x1: Int,
  x2: Int,
  y1: Int,
  y2: Int,
  left: Int,
  right: Int,
  top: Int,
  bottom: Int,
) {
  spec x = passage(x1, x2, left, right)
  spec y = passage(y1, y2, top, bottom)

  require is_on_the_way(x), is_on_the_way(y), left < right, top < bottom
  require x1 == x2
    or y1 == y2
    or splits_corners(x2 - x1, y2 - y1, left - x1, right - x1, top - y1, bottom - y1)

  claim overlap(x, y)
}

proof fn middle_is_in_both(x: Passage, y: Passage) {
  require is_on_the_way(x), is_on_the_way(y), overlap(x, y)

  spec at = middle(x, y)
  claim 0 < at.part < at.whole
  claim 2 * x.enter * y.length < at.part < 2 * x.leave * y.length
  claim 2 * y.enter * x.length < at.part < 2 * y.leave * x.length
}

proof fn is_between_during(start: Int, end: Int, low: Int, high: Int, at: Fraction, scale: Int) {
  spec own = passage(start, end, low, high)

  require scale > 0, at.whole == 2 * own.length * scale, start != end or low < start < high
  require 2 * own.enter * scale < at.part < 2 * own.leave * scale

  claim is_between(start, end, at, low, high)
}

pub proof fn enters_larger(segment: Segment, part: Tile, tile: Tile) {
  require segment.enters(part), tile.contains(part)
  claim segment.enters(tile)

  inside_if_enters(segment, part)
  prove every at: Fraction {
    if is_inside_at(segment, part, at) { segment.enters(tile) }
  } by {
    enters_if_inside(segment, tile, at)
  }
}
