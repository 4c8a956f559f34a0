// A line with no width that runs along a border between tiles enters neither, but one of them has
// to be listed. A strip says which: it's the row or column of unit squares on one side of the line.
import ./ground { Ground, Shape }
import ./hairlines { Step, is_on_grid_line }
import ./outline
import ./segment { Segment }
import ./tile { Coordinate, Tile }

part proofs/strip

// A level strip's line runs from x = start to x = end, at y = border. An upright one swaps x and y.
pub data Strip {
  is_level: Bool,
  border: Coordinate,
  start: Coordinate,
  end: Coordinate,
  is_turned: Bool,  // whether it's above or left of its line, and not below or right of it
} where start < end

pub spec fn Strip.follows(self, step: Step) -> Bool {
  (along, border) = if @is_level { (step.x, step.y) } else { (step.y, step.x) }
  step.is_level == @is_level and border == @border and @start <= along < @end
}

pub spec fn are_following(strips: [Strip], step: Step) -> Bool {
  any strip in strips { strip.follows(step) }
}

pub spec fn Strip.step_at(self, along: Int) -> Step {
  if @is_level {
    Step { x: along, y: @border, is_level: true }
  } else {
    Step { x: @border, y: along, is_level: false }
  }
}

pub spec fn Strip.is_on(self, map: Tile) -> Bool {
  @end <= map.side() and 0 <= @border - Int(@is_turned) < map.side()
}

// The usual side is below or to the right of the line, or at the map's far edge the only one.
pub spec fn are_usual(strips: [Strip], map: Tile) -> Bool {
  every strip in strips { strip.is_turned == (strip.border == map.side()) }
}

pub spec fn Strip.has_square_in(self, tile: Tile) -> Bool {
  any step: Step { @follows(step) and step.belongs_to(tile, @is_turned) }
}

pub fn Strip.overlaps(self, tile: Tile) -> Bool {
  claim result == @has_square_in(tile)

  (along, across) = if @is_level { (tile.left, tile.top) } else { (tile.top, tile.left) }
  spec first = @step_at(max(@start, along))
  prove @has_square_in(tile) == (@follows(first) and first.belongs_to(tile, @is_turned))
  across <= @border - Int(@is_turned) < across + tile.side()
    and @start < along + tile.side()
    and along < @end
}

// The strips on the usual side of all the shapes' lines that have no width.
pub fn usual_strips(shapes: [Shape], map: Tile) -> List<Strip> {
  proved require ground.are_valid(shapes, map)
  claim Ground { shapes, map, strips: result }.is_valid() and are_usual(result, map)

  var strips = List<Strip>()
  for shape in shapes { strips.append(strips_of(shape, map)) }

  strips
}

fn strips_of(shape: Shape, map: Tile) -> List<Strip> {
  proved require shape.is_valid(map)
  claim are_usual(result, map) and every strip in result { strip.is_on(map) }
  claim every step: Step { are_following(result, step) == shape.has_hairline(step) }

  lines = match shape {
    :polygon(points) => hairlines.spikes(outline.edges_of(points))
    :route(0, points) => ground.legs_of(points).filter(leg => is_on_grid_line(leg))
    :route(_, _) => List<Segment>()
  }

  prove every step: Step { step.is_on_any(lines) == shape.has_hairline(step) }
  proof stay_on_map(lines, shape, map)
  lines.map(line => usual_strip(line, map))
}

fn usual_strip(line: Segment, map: Tile) -> Strip {
  proved require is_on_grid_line(line)
  claim every step: Step { result.follows(step) == (step.heading(line) != 0) }

  Segment { from, to } = line
  is_level = from.y == to.y
  (border, a, b) = if is_level { (from.y, from.x, to.x) } else { (from.x, from.y, to.y) }
  Strip { is_level, border, start: min(a, b), end: max(a, b), is_turned: border == map.side() }
}
