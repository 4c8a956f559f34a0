// The listed tiles, and the held ones that are kept, have every requested point between them.
part of ground

// Whether the position is in a held tile that has to stay.
pub spec fn Ground.keeps_one_at(self, p: Position, listed: [Tile]) -> Bool {
  any tile in @held { p.is_in(tile) and @keeps(tile, listed) }
}

pub proof fn keeps_each_point(asked: Ground, listed: [Tile], p: Position) {
  require are_valid(asked.shapes, asked.map), asked.is_covered_by(listed)
  require asked.holds(p), not p.is_in_any(listed)
  claim asked.keeps_one_at(p, listed)

  if asked.shapes.first_where(shape => shape.holds(p)) is some(shape) {
    shape_needs_a_square(shape, p, asked.map)
    prove every square: Tile {
      if square.level == 0
          and asked.map.contains(square)
          and p.is_in(square)
          and shape.enters(square) {
        asked.keeps_one_at(p, listed)
      }
    } by {
      keeps_entered_square(asked, listed, square, p)
    }

    prove every step: Step {
      if shape.has_hairline(step) and is_on_step(p, step, asked.map) {
        asked.keeps_one_at(p, listed)
      }
    } by {
      keeps_a_side(asked, listed, step, p)
    }
  }
}

// The square isn't listed, so it's held, and the shape that enters it enters that held tile.
proof fn keeps_entered_square(asked: Ground, listed: [Tile], square: Tile, p: Position) {
  require asked.is_covered_by(listed), not p.is_in_any(listed)
  require square.level == 0, asked.map.contains(square), p.is_in(square), asked.enters(square)
  claim asked.keeps_one_at(p, listed)

  prove every q: Position {
    if q.is_strictly_in(square) and any shape in asked.shapes { shape.holds(q) } {
      asked.keeps_one_at(p, listed)
    }
  } by {
    prove asked.holds(q)
    prove every tile in listed { not q.is_in(tile) } by { prove not tile.contains(square) }
    if asked.held.first_where(tile => q.is_in(tile)) is some(tile) {
      prove tile.contains(square)
      prove q.is_strictly_in(tile) and p.is_in(tile)
      prove asked.enters(tile)
    }
  }
}

// Neither side of the step is listed, so one is held. If that's the usual one it stays, and if not
// the other does.
proof fn keeps_a_side(asked: Ground, listed: [Tile], step: Step, p: Position) {
  require asked.is_covered_by(listed), not p.is_in_any(listed), is_on_step(p, step, asked.map)
  require any shape in asked.shapes { shape.has_hairline(step) }
  claim asked.keeps_one_at(p, listed)

  prove every tile: Tile {
    if step.belongs_to(tile, false) or step.belongs_to(tile, true) { p.is_in(tile) }
  }

  holds_middle_of_hairline(asked, step)
  prove not middle_of(step).is_in_any(listed)
  prove step.is_in_any(asked.held)
  is_turned = not step.has_square_in(asked.held, false)
  if asked.held.first_where(tile => step.belongs_to(tile, is_turned)) is some(tile) {
    prove step.keeps(tile, asked.held + listed)
  }
}
