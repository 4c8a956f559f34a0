// A line with no width that runs along a border between tiles enters neither, but one of them has
// to be listed. A strip says which: it's the row or column of unit squares on one side of the line.
import ./ground { Ground, Shape }
import ./hairlines { Step, is_on_grid_line }
import ./held { Held }
import ./outline
import ./segment { Segment }
import ./tile { Coordinate, Tile }

part proofs/strip

// A level strip's line runs from x = start to x = end, at y = border. An upright one swaps x and y.
pub data Strip {
  is_level: Bool,
  border: Coordinate,
  start: Coordinate,
  end: Coordinate,
  is_turned: Bool,  // whether it's above or left of its line, and not below or right of it
} where start < end

pub spec fn Strip.follows(self, step: Step) -> Bool {
  (along, border) = if @is_level { (step.x, step.y) } else { (step.y, step.x) }
  step.is_level == @is_level and border == @border and @start <= along < @end
}

pub spec fn are_following(strips: [Strip], step: Step) -> Bool {
  any strip in strips { strip.follows(step) }
}

pub spec fn Strip.step_at(self, along: Int) -> Step {
  if @is_level {
    Step { x: along, y: @border, is_level: true }
  } else {
    Step { x: @border, y: along, is_level: false }
  }
}

pub spec fn Strip.is_on(self, map: Tile) -> Bool {
  @end <= map.side() and 0 <= @border - Int(@is_turned) < map.side()
}

// The usual side is below or to the right of the line, or at the map's far edge the only one.
pub spec fn are_usual(strips: [Strip], map: Tile) -> Bool {
  every strip in strips { strip.is_turned == (strip.border == map.side()) }
}

pub spec fn Strip.has_square_in(self, tile: Tile) -> Bool {
  any step: Step { @follows(step) and step.belongs_to(tile, @is_turned) }
}

pub fn Strip.overlaps(self, tile: Tile) -> Bool {
  claim result == @has_square_in(tile)

  (along, across) = if @is_level { (tile.left, tile.top) } else { (tile.top, tile.left) }
  spec first = @step_at(max(@start, along))
  prove @has_square_in(tile) == (@follows(first) and first.belongs_to(tile, @is_turned))
  across <= @border - Int(@is_turned) < across + tile.side()
    and @start < along + tile.side()
    and along < @end
}

// Whether it has a step with the tile on both sides, which is then strictly inside the tile.
pub spec fn Strip.has_step_inside(self, tile: Tile) -> Bool {
  any step: Step {
    @follows(step) and step.belongs_to(tile, false) and step.belongs_to(tile, true)
  }
}

pub fn Strip.crosses(self, tile: Tile) -> Bool {
  claim result == @has_step_inside(tile)

  (along, across) = if @is_level { (tile.left, tile.top) } else { (tile.top, tile.left) }
  spec first = @step_at(max(@start, along))
  prove @has_step_inside(tile)
    == (@follows(first) and first.belongs_to(tile, false) and first.belongs_to(tile, true))
  across < @border < across + tile.side() and @start < along + tile.side() and along < @end
}

// The strips on the usual side of all the shapes' lines that have no width, where they aren't held.
pub fn usual_strips(shapes: [Shape], held: Held) -> List<Strip> {
  spec map = held.area

  proved require ground.are_valid(shapes, map) and ground.are_map_tiles(held.tiles, map, map.level)
  claim Ground { shapes, map, held: held.tiles, strips: result }.is_valid()
    and are_usual(result, map)

  var strips = List<Strip>()
  for at, shape in shapes {
    invariant are_usual(strips, map) and every strip in strips { strip.is_on(map) }
    invariant every step: Step {
      are_following(strips, step) == any each in shapes[..at] { each.has_hairline(step) }
    }

    strips.append(strips_of(shape, held.area))
  }

  // A line that's passed many times has just one strip.
  all_without_held(Set.of(strips).into_list(), held)
}

// The strips that keep a held tile from being spare. Each line with no width has one on its usual
// side, and one on its other side wherever none of the tiles has the usual one.
pub fn strips_to_keep(shapes: [Shape], map: Tile, tiles: [Tile]) -> List<Strip> {
  spec requested = Ground { shapes, map, held: [] }

  proved require ground.are_valid(shapes, map) and ground.are_map_tiles(tiles, map, map.level)
  claim Ground { ..requested, strips: result }.is_valid()
  claim every tile: Tile {
    if map.contains(tile) {
      Ground { ..requested, strips: result }.has_strip_in(tile) == any step: Step {
        (any shape in shapes { shape.has_hairline(step) }) and step.keeps(tile, tiles)
      }
    }
  }

  usual = usual_strips(shapes, Held.new([], map))
  two_sided = usual.filter(each => 0 < each.border < map.side())
  if two_sided.is_empty() { return usual }

  present = Held.new(tiles, map)
  var turned = List<Strip>()
  for at, whole in two_sided {
    invariant every piece in turned { piece.is_turned and piece.is_on(map) }
    invariant every step: Step {
      are_following(turned, step)
        == (are_following(two_sided[..at], step) and not step.has_square_in(tiles, false))
    }

    var pieces = List<Strip>()
    add_unheld(edit pieces, Strip { ..whole, is_turned: true }, is_turned: false, held: present)
    turned.append(pieces)
  }

  usual + turned
}

fn strips_of(shape: Shape, map: Tile) -> List<Strip> {
  proved require shape.is_valid(map)
  claim are_usual(result, map) and every strip in result { strip.is_on(map) }
  claim every step: Step { are_following(result, step) == shape.has_hairline(step) }

  lines = match shape {
    :polygon(points) => hairlines.spikes(outline.edges_of(points))
    :route(0, points) => ground.legs_of(points).filter(leg => is_on_grid_line(leg))
    :route(_, _) => List<Segment>()
  }

  prove every step: Step { step.is_on_any(lines) == shape.has_hairline(step) }
  proof stay_on_map(lines, shape, map)
  lines.map(line => usual_strip(line, map))
}

fn usual_strip(line: Segment, map: Tile) -> Strip {
  proved require is_on_grid_line(line)
  claim every step: Step { result.follows(step) == (step.heading(line) != 0) }

  Segment { from, to } = line
  is_level = from.y == to.y
  (border, a, b) = if is_level { (from.y, from.x, to.x) } else { (from.x, from.y, to.y) }
  Strip { is_level, border, start: min(a, b), end: max(a, b), is_turned: border == map.side() }
}

fn all_without_held(take strips: List<Strip>, held: Held) -> List<Strip> {
  spec map = held.area

  proved require map.left == 0 and map.top == 0 and ground.are_map_tiles(held.tiles, map, map.level)
  proved require are_usual(strips, map) and every strip in strips { strip.is_on(map) }
  claim are_usual(result, map) and every piece in result { piece.is_on(map) }
  claim every step: Step {
    are_following(result, step) == (are_following(strips, step) and not step.is_in_any(held.tiles))
  }

  if held.is_empty() { return strips }

  var pieces = List<Strip>()
  for whole in strips {
    invariant are_usual(pieces, map) and every piece in pieces { piece.is_on(map) }

    pieces.append(without_held(whole, held))
  }

  pieces
}

// Cuts out the stretches that run through a held tile, or along one on either side.
fn without_held(whole: Strip, held: Held) -> List<Strip> {
  spec map = held.area

  proved require map.left == 0 and map.top == 0 and ground.are_map_tiles(held.tiles, map, map.level)
  proved require whole.is_on(map)
  claim are_parts_of(result, whole)
  claim every step: Step {
    are_following(result, step) == (whole.follows(step) and not step.is_in_any(held.tiles))
  }

  var pieces = List<Strip>()
  add_unheld(edit pieces, whole, whole.is_turned, held)
  if whole.border == 0 or whole.border == held.area.side() { return pieces }

  var rest = List<Strip>()
  for at, piece in pieces {
    invariant every step: Step {
      are_following(rest, step)
        == (are_following(pieces[..at], step)
          and not step.has_square_in(held.tiles, not whole.is_turned))
    }

    var parts = List<Strip>()
    add_unheld(edit parts, piece, not whole.is_turned, held)
    rest.append(parts)
  }

  rest
}

spec fn are_parts_of(pieces: [Strip], whole: Strip) -> Bool {
  every piece in pieces {
    piece == Strip { ..whole, start: piece.start, end: piece.end } and piece.end <= whole.end
  }
}

// Adds the stretches whose squares on one side of the line are in the area, and aren't held.
fn add_unheld(edit pieces: List<Strip>, whole: Strip, is_turned: Bool, held: Held) {
  proved require are_parts_of(pieces, whole)
  claim are_parts_of(pieces, whole)
  claim every step: Step {
    are_following(pieces, step)
      == (are_following(old pieces, step)
        or (whole.follows(step)
          and step.belongs_to(held.area, is_turned)
          and not step.has_square_in(held.tiles, is_turned)))
  }

  decreases held.area.level

  area = held.area
  if held.is_full() or not Strip { ..whole, is_turned }.overlaps(area) { return }
  if held.is_empty() {
    along = if whole.is_level { area.left } else { area.top }
    add_joined(edit pieces, whole, max(whole.start, along), min(whole.end, along + area.side()))
    return
  }

  add_unheld(edit pieces, whole, is_turned, held.quarter(0))
  add_unheld(edit pieces, whole, is_turned, held.quarter(1))
  add_unheld(edit pieces, whole, is_turned, held.quarter(2))
  add_unheld(edit pieces, whole, is_turned, held.quarter(3))
}

// Adds a stretch of the strip, as part of the last piece if it goes on from there.
fn add_joined(edit pieces: List<Strip>, whole: Strip, start: Coordinate, end: Coordinate) {
  proved require are_parts_of(pieces, whole) and start < end <= whole.end
  claim are_parts_of(pieces, whole)
  claim every step: Step {
    are_following(pieces, step)
      == (are_following(old pieces, step) or Strip { ..whole, start, end }.follows(step))
  }

  if pieces.last() is some(last) and last.end == start {
    pieces[pieces.size - 1] = Strip { ..last, end }
  } else {
    pieces.push(Strip { ..whole, start, end })
  }
}
