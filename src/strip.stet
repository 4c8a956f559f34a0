// A line with no width that runs along a border between tiles enters neither, but one of them has
// to be listed. A strip says which: it's the row or column of unit squares on one side of the line.
import ./hairlines { Step }
import ./tile { Coordinate, Tile }

// A level strip's line runs from x = start to x = end, at y = border. An upright one swaps x and y.
pub data Strip {
  is_level: Bool,
  border: Coordinate,
  start: Coordinate,
  end: Coordinate,
  is_turned: Bool,  // whether it's above or left of its line, and not below or right of it
} where start < end

pub spec fn Strip.follows(self, step: Step) -> Bool {
  (along, border) = if @is_level { (step.x, step.y) } else { (step.y, step.x) }
  step.is_level == @is_level and border == @border and @start <= along < @end
}

pub spec fn are_following(strips: [Strip], step: Step) -> Bool {
  any strip in strips { strip.follows(step) }
}

pub spec fn Strip.step_at(self, along: Int) -> Step {
  if @is_level {
    Step { x: along, y: @border, is_level: true }
  } else {
    Step { x: @border, y: along, is_level: false }
  }
}

pub spec fn Strip.is_on(self, map: Tile) -> Bool {
  @end <= map.side() and 0 <= @border - Int(@is_turned) < map.side()
}

// The usual side is below or to the right of the line, or at the map's far edge the only one.
pub spec fn are_usual(strips: [Strip], map: Tile) -> Bool {
  every strip in strips { strip.is_turned == (strip.border == map.side()) }
}

pub spec fn Strip.has_square_in(self, tile: Tile) -> Bool {
  any step: Step { @follows(step) and step.belongs_to(tile, @is_turned) }
}

// Where a tile's top left corner is, measured along the strip and across it.
pub fn Strip.corner_of(self, tile: Tile) -> (Coordinate, Coordinate) {
  if @is_level { (tile.left, tile.top) } else { (tile.top, tile.left) }
}

pub fn Strip.overlaps(self, tile: Tile) -> Bool {
  claim result == @has_square_in(tile)

  (along, across) = @corner_of(tile)
  spec first = @step_at(max(@start, along))
  prove @has_square_in(tile) == (@follows(first) and first.belongs_to(tile, @is_turned))
  across <= @border - Int(@is_turned) < across + tile.side()
    and @start < along + tile.side()
    and along < @end
}

// Whether it has a step with the tile on both sides, which is then strictly inside the tile.
pub spec fn Strip.has_step_inside(self, tile: Tile) -> Bool {
  any step: Step {
    @follows(step) and step.belongs_to(tile, false) and step.belongs_to(tile, true)
  }
}

pub fn Strip.crosses(self, tile: Tile) -> Bool {
  claim result == @has_step_inside(tile)

  (along, across) = @corner_of(tile)
  spec first = @step_at(max(@start, along))
  prove @has_step_inside(tile)
    == (@follows(first) and first.belongs_to(tile, false) and first.belongs_to(tile, true))
  across < @border < across + tile.side() and @start < along + tile.side() and along < @end
}

// Moves each strip to the other side of its line. At the map's edge, that's off the map.
pub fn flipped(strips: [Strip]) -> List<Strip> {
  strips.map(strip => Strip { ..strip, is_turned: not strip.is_turned })
}
