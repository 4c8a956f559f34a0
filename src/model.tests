// A slow, plain planner, written from the rules. It calls nothing of the real one, and finds its
// answers in other ways: by clipping, by casting rays, and by trying every tile nearby.

pub data Spot { x: Int, y: Int }
pub type Figure = polygon(List<Spot>) | route(Int, List<Spot>)
pub data Square { zoom: Int, column: Int, row: Int }

// A map of 2^depth units a side, with what's requested on it.
pub data World {
  depth: Int,
  figures: List<Figure>,
  min_zoom: Int,
  max_zoom: Int,
  held: List<Square> = [],
  only: Set<Square>? = none,  // if given, the squares of `min_zoom` that lines have to keep to
}

data Fraction { over: Int, under: Int } where under > 0
data Rectangle { low: Spot, high: Spot }

fn Fraction.is_below(self, other: Fraction) -> Bool { @over * other.under < other.over * @under }

// Clips the line to the open rectangle, one axis at a time, and sees whether any of it is left.
fn crosses(a: Spot, b: Spot, box: Rectangle) -> Bool {
  var enter = Fraction { over: 0, under: 1 }, leave = Fraction { over: 1, under: 1 }
  for (start, end, low, high) in [
    (a.x, b.x, box.low.x, box.high.x),
    (a.y, b.y, box.low.y, box.high.y),
  ] {
    if start == end {
      if not (low < start < high) { return false }
      continue
    }

    under = (end - start).abs()
    first = Fraction { over: if start < end { low - start } else { start - high }, under }
    last = Fraction { over: first.over + high - low, under }
    if enter.is_below(first) { enter = first }
    if last.is_below(leave) { leave = last }
  }

  enter.is_below(leave)
}

// The square of the distance from p to the closest point between a and b, as a fraction.
fn gap_squared(p: Spot, a: Spot, b: Spot) -> (i128, i128) {
  (dx, dy) = (i128(b.x - a.x), i128(b.y - a.y))
  (x, y) = (i128(p.x - a.x), i128(p.y - a.y))
  whole = max(dx * dx + dy * dy, 1)
  along = x * dx + y * dy
  part = min(max(along, 0), whole)

  // By the law of cosines, in the triangle of a, p and that closest point.
  ((x * x + y * y) * whole - 2 * part * along + part * part, whole)
}

fn comes_near(a: Spot, b: Spot, width: Int, box: Rectangle) -> Bool {
  ring = [
    box.low,
    Spot { x: box.high.x, y: box.low.y },
    box.high,
    Spot { x: box.low.x, y: box.high.y },
  ]
  for (c, d) in sides(ring) {
    gaps = [gap_squared(a, c, d), gap_squared(b, c, d), gap_squared(c, a, b)]
    if gaps.any(((over, under)) => 4 * over < under * width * width) { return true }
  }

  false
}

fn sides(ring: [Spot]) -> List<(Spot, Spot)> {
  List.filled_by(ring.size, at => (ring[at], ring[(at + 1) % ring.size]))
}

fn legs(path: [Spot]) -> List<(Spot, Spot)> {
  List.filled_by(path.size, at => (path[at], path[min(at + 1, path.size - 1)]))
}

// Casts a ray to the right from p, with the ring magnified by `scale`.
fn winds_around(ring: [Spot], scale: Int, p: Spot) -> Bool {
  var turns = 0
  for (a, b) in sides(ring) {
    (upper, lower, turn) = if a.y < b.y { (a, b, 1) } else { (b, a, -1) }
    if not (upper.y * scale <= p.y < lower.y * scale) { continue }
    (run, height) = (i128(lower.x - upper.x), i128(lower.y - upper.y))
    if height * upper.x * scale + run * (p.y - upper.y * scale) > height * p.x { turns += turn }
  }

  turns != 0
}

fn World.side_of(self, square: Square) -> Int { 1 << (@depth - square.zoom) }

// Whether a shape has a point strictly inside the square, held or not.
fn World.enters(self, square: Square) -> Bool {
  side = @side_of(square)
  low = Spot { x: square.column * side, y: square.row * side }
  box = Rectangle { low, high: Spot { x: low.x + side, y: low.y + side } }
  twice_center = Spot { x: 2 * low.x + side, y: 2 * low.y + side }
  @figures.any(figure => match figure {
    :polygon(ring) =>
      winds_around(ring, 2, twice_center) or sides(ring).any(((a, b)) => crosses(a, b, box))
    :route(width, path) =>
      legs(path).any(((a, b)) => crosses(a, b, box) or comes_near(a, b, width, box))
  })
}

// A unit has this many hairs. No slope on the largest map is as little as a hair in half a unit.
const hairs = 1 << 32

// Whether the square is chosen for a line that has no width and runs along one of its sides.
fn World.has_hairline(self, square: Square) -> Bool {
  side = @side_of(square)
  last = (1 << @depth) - 1
  for figure in @figures {
    (ring, lines) = match figure {
      :polygon(ring) => (ring, sides(ring))
      :route(width, path) => (List<Spot>(), if width == 0 { legs(path) } else { [] })
    }

    for (a, b) in lines.filter(((a, b)) => a.x == b.x or a.y == b.y) {
      // Nothing changes along the line but at its ends, at a vertex or at a square's border.
      (start, end) = if a.y == b.y { (a.x, b.x) } else { (a.y, b.y) }
      stops = [start, end, square.column * side, square.row * side]
        + ring.flat_map(spot => [spot.x, spot.y])
        + @held_stops()
      for stop in stops.filter(stop => min(start, end) <= stop < max(start, end)) {
        (x, y) = if a.y == b.y { (stop, a.y) } else { (a.x, stop) }
        if @is_step_held(x, y, is_level: a.y == b.y) { continue }
        var cell = Square { zoom: @depth, column: min(x, last), row: min(y, last) }
        if @only is some(only) and not only.has(cell.ancestor(@min_zoom)) {
          if a.y == b.y { cell.row = y - 1 } else { cell.column = x - 1 }
        }

        // Ground just above the line, or just left of it, already has it as its border.
        before = if a.y == b.y {
          Spot { x: hairs * x + hairs / 2, y: hairs * y - 1 }
        } else {
          Spot { x: hairs * x - 1, y: hairs * y + hairs / 2 }
        }

        if square.holds(cell) and not winds_around(ring, hairs, before) { return true }
      }
    }
  }

  false
}

// The coordinates of the held squares' borders.
fn World.held_stops(self) -> List<Int> {
  @held.flat_map(square => {
    [square.column, square.column + 1, square.row, square.row + 1].map(at => at * @side_of(square))
  })
}

// Whether a point, given in parts of a unit, is in one of the squares or on its border.
fn World.is_in_any(self, point: Spot, parts: Int, squares: [Square]) -> Bool {
  squares.any(square => {
    side = parts * @side_of(square)
    0 <= point.x - square.column * side <= side and 0 <= point.y - square.row * side <= side
  })
}

// Whether a point, given in quarters of a unit, is on or in a shape.
fn World.is_requested(self, point: Spot) -> Bool {
  @figures.any(figure => match figure {
    :polygon(ring) => {
      winds_around(ring, 4, point) or sides(ring).any(((a, b)) => is_within(point, a, b, 0))
    }
    :route(width, path) => legs(path).any(((a, b)) => is_within(point, a, b, width))
  })
}

fn is_within(point: Spot, a: Spot, b: Spot, width: Int) -> Bool {
  (over, under) =
    gap_squared(point, Spot { x: 4 * a.x, y: 4 * a.y }, Spot { x: 4 * b.x, y: 4 * b.y })
  over <= under * 4 * width * width
}

// Tries each point of the map whose coordinates are whole quarters of a unit.
pub fn World.expect_every_point_in(self, squares: [Square]) {
  for x in 0..=4 << @depth {
    for y in 0..=4 << @depth {
      expect @is_in_any(Spot { x, y }, 4, squares) or not @is_requested(Spot { x, y })
    }
  }
}

// Whether the unit of line from x, y to the right, or else downward, is held.
fn World.is_step_held(self, x: Int, y: Int, is_level: Bool) -> Bool {
  @is_in_any(Spot { x: 2 * x + Int(is_level), y: 2 * y + Int(not is_level) }, 2, @held)
}

pub fn Square.children(self) -> List<Square> {
  List.filled_by(4, at => Square {
    zoom: @zoom + 1,
    column: 2 * @column + at % 2,
    row: 2 * @row + at / 2,
  })
}

// Whether the square has to be fetched, as itself or in part or in a larger one.
pub fn World.needs(self, square: Square) -> Bool {
  if @held.any(each => each.holds(square)) { return false }
  if @held.any(each => square.holds(each)) { return square.children().any(child => @needs(child)) }
  @enters(square) or @has_hairline(square)
}

// Whether a requested point that isn't held is strictly inside the square.
fn World.lacks(self, square: Square, lines: [(Spot, Spot)]) -> Bool {
  if @held.any(each => each.holds(square)) { return false }
  if not @held.any(each => square.holds(each)) { return @enters(square) }
  square.children().any(child => {
    @lacks(child, lines) or lines.any(((a, b)) => {
      @across(child, a, b) is some(other) and other != child and square.holds(other)
    })
  })
}

pub fn Square.ancestor(self, zoom: Int) -> Square {
  Square { zoom, column: @column >> (@zoom - zoom), row: @row >> (@zoom - zoom) }
}

pub fn Square.holds(self, other: Square) -> Bool {
  other.zoom >= @zoom and other.ancestor(@zoom) == self
}

// The quarters that lead to it from the whole map, which is what the list is sorted by.
fn Square.path(self) -> List<Int> {
  List.filled_by(@zoom, at => @ancestor(at + 1).row % 2 * 2 + @ancestor(at + 1).column % 2)
}

pub fn World.area_of(self, squares: [Square]) -> Int {
  squares.sum(square => @side_of(square) * @side_of(square))
}

// Of the allowed tiles that hold two or more listed ones, the first that adds the least ground.
fn World.best_merge(self, listed: [Square]) -> (Square, Int)? {
  var held = Map<Square, List<Square>>()
  for square in listed {
    for zoom in @min_zoom..square.zoom {
      held.get_or_insert(square.ancestor(zoom), []).push(square)
    }
  }

  held
    .filter_map((parent, squares) => {
      if squares.size >= 2 { (parent, @area_of([parent]) - @area_of(squares)) } else { none }
    })
    .min_by(((_, waste)) => waste)
}

// The first and last of the finest columns or rows that the figures could reach, and one more.
fn World.span(self, coordinate: fn(Spot) -> Int) -> (Int, Int) {
  var low = 1 << @depth, high = 0
  for figure in @figures {
    (reach, spots) = match figure {
      :polygon(ring) => (1, ring)
      :route(width, path) => (width / 2 + 1, path)
    }

    for spot in spots {
      low = min(low, coordinate(spot) - reach)
      high = max(high, coordinate(spot) + reach)
    }
  }

  side = 1 << (@depth - @max_zoom)
  (max(low, 0) / side, min(high / side, (1 << @max_zoom) - 1))
}

// The finest squares that the figures could reach.
pub fn World.nearby(self) -> List<Square> {
  var squares = List<Square>()
  (first_column, last_column) = @span(spot => spot.x)
  (first_row, last_row) = @span(spot => spot.y)
  for column in first_column..=last_column {
    for row in first_row..=last_row { squares.push(Square { zoom: @max_zoom, column, row }) }
  }

  squares
}

fn World.lines(self) -> List<(Spot, Spot)> {
  @figures.flat_map(figure => match figure {
    :polygon(ring) => sides(ring)
    :route(_, path) => legs(path)
  })
}

// The fewest squares of `min_zoom` that hold every missing point. It prefers neither side of a
// border, and doesn't ask whether a line there has ground beside it.
pub fn World.fewest(self) -> Int {
  coarse = World { ..self, max_zoom: @min_zoom }
  lines = @lines()
  var pairs = List<(Square, Square)>()
  for square in coarse.nearby() {
    if @lacks(square, lines) { pairs.push((square, square)) }
    for (a, b) in lines {
      if @across(square, a, b) is some(other) { pairs.push_unique((square, other)) }
    }
  }

  fewest_with_one_of_each(pairs)
}

// Whether some of a level or upright line is between `low` and `high`, and isn't held.
fn World.has_unheld_step(self, a: Spot, b: Spot, low: Int, high: Int) -> Bool {
  (start, end) = if a.y == b.y { (a.x, b.x) } else { (a.y, b.y) }
  ([start, end, low] + @held_stops()).any(stop => {
    (x, y) = if a.y == b.y { (stop, a.y) } else { (a.x, stop) }
    max(min(start, end), low) <= stop < min(max(start, end), high)
      and not @is_step_held(x, y, is_level: a.y == b.y)
  })
}

// If the line runs along a side of the square where that isn't held, the square across it, or
// itself at the map's edge.
fn World.across(self, square: Square, a: Spot, b: Spot) -> Square? {
  side = @side_of(square)
  last = (1 << square.zoom) - 1
  (left, top) = (square.column * side, square.row * side)
  if a.y == b.y and a.x != b.x and @has_unheld_step(a, b, left, left + side) {
    if a.y == top { return Square { ..square, row: max(square.row - 1, 0) } }
    if a.y == top + side { return Square { ..square, row: min(square.row + 1, last) } }
  }

  if a.x == b.x and a.y != b.y and @has_unheld_step(a, b, top, top + side) {
    if a.x == left {
      return Square { ..square, column: max(square.column - 1, 0) }
    }

    if a.x == left + side {
      return Square { ..square, column: min(square.column + 1, last) }
    }
  }

  none
}

// Tries both squares of a pair, unless one is plainly as good: the other has no other partner.
fn fewest_with_one_of_each(pairs: [(Square, Square)]) -> Int {
  (first, second) = pairs.first() else return 0
  plain = pairs.first_where(((a, b)) => a == b or pairs.all(((c, d)) => c != b or d == a))
  options: List<Square> = if plain is some((a, _)) { [a] } else { [first, second] }
  counts = options.map(taken => {
    1 + fewest_with_one_of_each(pairs.filter(((a, b)) => a != taken and b != taken))
  })

  counts.min() else panic("there's always an option")
}

// The right answer, or none for a refusal. If it takes other sides than the usual ones to meet the
// limit, several choices may be as good. It then follows `proposed`, if that's one of the best.
pub fn World.answer(self, limit: Int?, proposed: [Square]) -> List<Square>? {
  usual = @plan(limit)
  most = limit else return usual
  if usual.size <= most { return usual }
  if @fewest() > most { return none }

  only = Set.of(proposed.map(square => square.ancestor(@min_zoom)))
  expect only.size == @fewest()
  turned = World { ..self, only }.plan(most)
  expect turned.size <= most
  turned
}

// The list is longer than the limit if that can't be met with these sides.
pub fn World.plan(self, limit: Int?) -> List<Square> {
  var listed = @nearby().filter(square => @needs(square))
  listed.sort_by(square => square.path())
  while @best_merge(listed) is some((parent, waste))
      and (waste == 0 or listed.size > (limit else listed.size)) {
    listed = listed.map(square => if parent.holds(square) { parent } else { square })
    listed.dedup()
  }

  listed
}

// The held squares that are inside no other held one.
fn World.outermost(self) -> List<Square> {
  Set.of(@held)
    .keys()
    .filter(square => not @held.any(each => each != square and each.holds(square)))
    .sorted_by(square => square.path())
}

pub fn World.dropped_by(self, listed: [Square]) -> List<Square> {
  @outermost().filter(square => listed.any(each => each.holds(square)))
}

// A square stays if it would be needed with nothing held, or if some line has only its border to
// lie in.
pub fn World.spare_beside(self, listed: [Square]) -> List<Square> {
  @outermost().filter(square => {
    others = World { ..self, held: @held.filter(each => not square.holds(each)) + listed }
    not listed.any(each => each.holds(square))
      and not World { ..self, held: [] }.needs(square)
      and @lines().all(((a, b)) => others.across(square, a, b) is none)
  })
}
