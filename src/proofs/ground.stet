// Each requested point is in a unit square that a shape needs, even if it's on a border or a
// corner.
part of ground

// Either the shape enters a square that has the position, or it's on a line with no width.
spec fn Shape.needs_a_square_at(self, p: Position, map: Tile) -> Bool {
  (any square: Tile {
    square.level == 0 and map.contains(square) and p.is_in(square) and @enters(square)
  }) or any step: Step { @has_hairline(step) and is_on_step(p, step, map) }
}

spec fn is_on_step(p: Position, step: Step, map: Tile) -> Bool {
  is_on_map(step, map)
    and p.is_in(square_before(step, map))
    and p.is_in(square_after(step, map))
    and if step.is_level { p.y == step.y * p.scale } else { p.x == step.x * p.scale }
}

proof fn shape_needs_a_square(shape: Shape, p: Position, map: Tile) {
  require map.left == 0, map.top == 0, shape.is_valid(map), p.is_in(map), shape.holds(p)
  claim shape.needs_a_square_at(p, map)

  match shape {
    :polygon(points) => polygon_needs_a_square(points, p, map)
    :route(width, points) => route_needs_a_square(width, points, p, map)
  }
}

// Whatever a line that goes nowhere passes, one of its neighbors does too.
proof fn is_on_a_real_line(points: [Point], line: Segment, p: Position) {
  require are_spread(points), sides(points).has(line), line.from == line.to, line.passes(p)
  claim any leg in legs(points) { leg.from != leg.to and leg.passes(p) }

  // Somewhere the points move to or from this one, since they aren't all the same.
  prove every at in 1..points.size {
    if points[at - 1] != points[at] and (points[at - 1] == line.from or points[at] == line.from) {
      any leg in legs(points) { leg.from != leg.to and leg.passes(p) }
    }
  } by {
    segment.passes_its_ends(legs(points)[at - 1], line.from, p)
  }
}

// The two unit squares on either side of a step. At the map's edge they're the same one.
spec fn square_after(step: Step, map: Tile) -> Tile {
  require is_on_map(step, map)

  Tile.unit(min(step.x, map.side() - 1), min(step.y, map.side() - 1))
}

spec fn square_before(step: Step, map: Tile) -> Tile {
  require is_on_map(step, map)

  if step.is_level {
    Tile.unit(step.x, max(step.y - 1, 0))
  } else {
    Tile.unit(max(step.x - 1, 0), step.y)
  }
}

spec fn is_on_map(step: Step, map: Tile) -> Bool {
  map.left == 0
    and map.top == 0
    and 0 <= step.x <= map.side() - Int(step.is_level)
    and 0 <= step.y <= map.side() - Int(not step.is_level)
}

// A step of a level or upright line that has the position.
spec fn step_at(line: Segment, p: Position, map: Tile) -> Step {
  require map.left == 0,
    map.top == 0,
    line.is_on(map),
    hairlines.is_on_grid_line(line),
    line.passes(p)
  claim result.heading(line) != 0 and is_on_step(p, result, map)

  if line.from.y == line.to.y {
    Step {
      x: unit_at(p.x, p.scale, min(line.from.x, line.to.x), max(line.from.x, line.to.x)),
      y: line.from.y,
      is_level: true,
    }
  } else {
    Step {
      x: line.from.x,
      y: unit_at(p.y, p.scale, min(line.from.y, line.to.y), max(line.from.y, line.to.y)),
      is_level: false,
    }
  }
}

spec fn unit_at(value: Int, scale: Int, low: Int, high: Int) -> Int {
  require scale > 0, 0 <= low < high, low * scale <= value <= high * scale
  claim low <= result < high and result * scale <= value <= (result + 1) * scale

  min(value / scale, high - 1)
}

proof fn hairline_needs_a_square(shape: Shape, step: Step, p: Position, map: Tile) {
  require shape.has_hairline(step), is_on_step(p, step, map)
  claim shape.needs_a_square_at(p, map)
}

proof fn corridor_needs_a_square(shape: Shape, corridor: Corridor, p: Position, map: Tile) {
  require corridor.enters_a_square_at(p, map),
    every q: Position { not corridor.holds(q) or shape.holds(q) }
  claim shape.needs_a_square_at(p, map)

  prove every square: Tile {
    if corridor.enters(square) { shape.enters(square) }
  } by {
    segment.reaches_if_enters(corridor, square)
  }
}

proof fn route_needs_a_square(width: Width, points: List<Point>, p: Position, map: Tile) {
  spec route = Shape.route(width, points)

  require map.left == 0, map.top == 0, route.is_valid(map), p.is_in(map), route.holds(p)

  claim route.needs_a_square_at(p, map)

  prove every leg in legs(points) { leg.is_on(map) }
  if legs(points).first_where(leg => Corridor { center: leg, width }.holds(p)) is some(found) {
    if width > 0 {
      segment.wide_corridor_enters_a_square(Corridor { center: found, width }, p, map)
      corridor_needs_a_square(route, Corridor { center: found, width }, p, map)
    } else {
      segment.passes_if_holds(found, p)
      if found.from == found.to { is_on_a_real_line(points, found, p) }
      prove every leg in legs(points) {
        if leg.from != leg.to and leg.passes(p) { route.needs_a_square_at(p, map) }
      } by {
        if hairlines.is_on_grid_line(leg) {
          hairline_needs_a_square(route, step_at(leg, p, map), p, map)
        } else {
          segment.slanted_line_enters_a_square(leg, p, map)
          corridor_needs_a_square(route, Corridor { center: leg, width }, p, map)
        }
      }
    }
  }
}

proof fn polygon_needs_a_square(points: List<Point>, p: Position, map: Tile) {
  spec polygon = Shape.polygon(points)

  require map.left == 0, map.top == 0, polygon.is_valid(map), p.is_in(map), polygon.holds(p)

  claim polygon.needs_a_square_at(p, map)

  ring = sides(points)
  prove every side in ring { side.is_on(map) }
  if ring.first_where(side => Corridor { center: side, width: 0 }.holds(p)) is some(found) {
    segment.passes_if_holds(found, p)
    if found.from == found.to { is_on_a_real_line(points, found, p) }
    prove every side in ring {
      if side.from != side.to and side.passes(p) { polygon.needs_a_square_at(p, map) }
    } by {
      if hairlines.is_on_grid_line(side) {
        step = step_at(side, p, map)
        if step.is_spike_of(ring) {
          hairline_needs_a_square(polygon, step, p, map)  // A spike gets a strip, as a route does.
        } else {
          has_ground_beside(ring, step, map)
          square = if outline.meets(ring, square_after(step, map)) {
            square_after(step, map)
          } else {
            square_before(step, map)
          }

          met_square_is_needed(points, square, p, map)
        }
      } else {
        segment.slanted_line_enters_a_square(side, p, map)
        corridor_needs_a_square(polygon, Corridor { center: side, width: 0 }, p, map)
      }
    }
  } else {
    winds_only_on_map(ring, p, map)
    square = segment.square_toward(p, Position { x: map.side(), y: map.side(), scale: 1 }, map)
    if every side in ring { not side.enters(square) } {
      outline.winds_alike_inside(ring, square, p)
    }

    met_square_is_needed(points, square, p, map)
  }
}

proof fn met_square_is_needed(points: List<Point>, square: Tile, p: Position, map: Tile) {
  require square.level == 0,
    map.contains(square),
    p.is_in(square),
    outline.meets(sides(points), square)
  claim Shape.polygon(points).needs_a_square_at(p, map)

  outline.meets_just_if_reaches(sides(points), square)
}

proof fn winds_only_on_map(ring: [Segment], p: Position, map: Tile) {
  require map.left == 0,
    map.top == 0,
    outline.is_closed(ring),
    every side in ring { side.is_on(map) }
  claim outline.has_probe_in(p, map) or outline.winding_around(ring, p) == 0

  if p.y < 0 or p.y >= map.side() * p.scale {
    prove every side in ring { outline.turn(side, p) == 0 }
  } else if p.x < 0 or p.x >= map.side() * p.scale {
    prove every side in ring { outline.turn_below(side, p) == 0 }
    outline.rays_agree(ring, p)
  }
}

// Where an outline runs more often one way than the other, the winding differs on its two sides.
proof fn has_ground_beside(ring: [Segment], step: Step, map: Tile) {
  require is_on_map(step, map), outline.is_closed(ring), every side in ring { side.is_on(map) }
  require step.is_on_any(ring), not step.is_spike_of(ring)
  claim outline.meets(ring, square_before(step, map))
    or outline.meets(ring, square_after(step, map))

  after = Position { x: step.x, y: step.y, scale: 1 }
  before = Position { x: step.x - Int(not step.is_level), y: step.y - Int(step.is_level), scale: 1 }
  if every side in ring {
    not side.enters(square_before(step, map)) and not side.enters(square_after(step, map))
  } {
    if step.is_level {
      prove every side in ring {
        outline.turn_below(side, after) - outline.turn_below(side, before) == step.heading(side)
      } by {
        crosses_level_step(side, step, map, before, after)
      }

      // The ray that crosses a level step goes down, but it counts the same as the usual one.
      outline.rays_agree(ring, before)
      outline.rays_agree(ring, after)
      sums_differ(
        ring,
        step,
        side => outline.turn_below(side, after),
        side => outline.turn_below(side, before),
      )
    } else {
      prove every side in ring {
        outline.turn(side, before) - outline.turn(side, after) == step.heading(side)
      } by {
        crosses_upright_step(side, step, map, before, after)
      }

      sums_differ(ring, step, side => outline.turn(side, before), side => outline.turn(side, after))
    }

    prove outline.winding_around(ring, before) != outline.winding_around(ring, after)
    winds_only_on_map(ring, before, map)
    winds_only_on_map(ring, after, map)
  }
}

proof fn sums_differ(ring: [Segment], step: Step, f: fn(Segment) -> Int, g: fn(Segment) -> Int) {
  require every side in ring { f(side) - g(side) == step.heading(side) }
  claim ring.sum(f) - ring.sum(g)
    == ring.count(side => step.heading(side) > 0) - ring.count(side => step.heading(side) < 0)
  decreases ring.size

  if not ring.is_empty() { sums_differ(ring[..ring.size - 1], step, f, g) }
}

proof fn crosses_level_step(
  line: Segment,
  step: Step,
  map: Tile,
  before: Position,
  after: Position,
) {
  require step.is_level,
    is_on_map(step, map),
    line.is_on(map),
    not line.enters(square_before(step, map))
  require before == Position { x: step.x, y: step.y - 1, scale: 1 },
    after == Position { x: step.x, y: step.y, scale: 1 }
  claim outline.turn_below(line, after) - outline.turn_below(line, before) == step.heading(line)

  outline.crosses_a_ray(line, before)
  outline.crosses_a_ray(line, after)
}

proof fn crosses_upright_step(
  line: Segment,
  step: Step,
  map: Tile,
  before: Position,
  after: Position,
) {
  require not step.is_level, is_on_map(step, map), line.is_on(map)
  require not line.enters(square_before(step, map)), not line.enters(square_after(step, map))
  require before == Position { x: step.x - 1, y: step.y, scale: 1 },
    after == Position { x: step.x, y: step.y, scale: 1 }
  claim outline.turn(line, before) - outline.turn(line, after) == step.heading(line)

  outline.crosses_a_ray(line, before)
  outline.crosses_a_ray(line, after)
  if line.from.x != line.to.x and outline.turn(line, before) != outline.turn(line, after) {
    // It crosses the row between the probes, and goes on into the square on one side or the other.
    (dx, dy, offset) = (line.to.x - line.from.x, line.to.y - line.from.y, line.across(after))
    prove line.across(before) == offset + dy
    is_after = offset == 0 and (dx > 0) == (dy > 0)
    left = if is_after { step.x } else { step.x - 1 }
    prove min(line.from.y, line.to.y) <= step.y < max(line.from.y, line.to.y)
    prove line.from.x != step.x or offset == dx * (step.y - line.from.y)
    prove line.to.x != step.x or offset == dx * (step.y - line.to.y)
    lengths.has_sign(dx, step.y - line.from.y)
    lengths.has_sign(dx, step.y - line.to.y)
    prove min(line.from.x, line.to.x) <= left < max(line.from.x, line.to.x)
    square = Tile.unit(left, step.y)
    corner = line.offset(square.top_left())
    prove corner == if is_after { offset } else { offset + dy }
    prove line.offset(square.corners()[1]) == corner - dy
    prove line.enters(square)
  }
}

proof fn holds_middle_of_step(ground: Ground, step: Step) {
  require ground.is_valid(), are_following(ground.strips, step)
  claim ground.holds(middle_of(step))

  holds_middle_of_hairline(ground, step)
}

proof fn holds_middle_of_hairline(ground: Ground, step: Step) {
  require is_on_map(step, ground.map), any shape in ground.shapes { shape.has_hairline(step) }
  claim ground.holds(middle_of(step))

  prove middle_of(step).is_in(ground.map)

  if ground.shapes.first_where(shape => shape.has_hairline(step)) is some(shape) {
    lines = match shape {
      :polygon(points) => sides(points)
      :route(_, points) => legs(points)
    }

    prove step.is_on_any(lines)
    if lines.first_where(line => step.heading(line) != 0) is some(line) { holds_middle(line, step) }
  }
}

pub spec fn middle_of(step: Step) -> Position {
  Position { x: 2 * step.x + Int(step.is_level), y: 2 * step.y + Int(not step.is_level), scale: 2 }
}

proof fn holds_middle(line: Segment, step: Step) {
  require step.heading(line) != 0
  claim Corridor { center: line, width: 0 }.holds(middle_of(step))

  p = middle_of(step)
  (start, end, middle) = if step.is_level {
    (line.from.x, line.to.x, p.x)
  } else {
    (line.from.y, line.to.y, p.y)
  }

  at = if start < end {
    Fraction { part: middle - 2 * start, whole: 2 * (end - start) }
  } else {
    Fraction { part: 2 * start - middle, whole: 2 * (start - end) }
  }

  q = line.point_at(at)
  prove p.x * q.scale - q.x * p.scale == 0 and p.y * q.scale - q.y * p.scale == 0
}
