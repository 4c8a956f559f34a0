// Each requested point that isn't held is in a unit square that's needed, and each tile that's
// needed has such a point.
part of ground

// Either a square that has the position lacks a point inside, or a strip passes the position.
proof fn lacks_a_square_or_a_step(ground: Ground, p: Position) {
  require ground.is_valid(), ground.lacks(p)
  claim (any square: Tile {
    square.level == 0
      and ground.map.contains(square)
      and p.is_in(square)
      and ground.lacks_inside(square)
  })
    or any step: Step {
      are_following(ground.strips, step) and is_on_step(p, step, ground.map)
    }

  if ground.shapes.first_where(shape => shape.holds(p)) is some(shape) {
    shape_needs_a_square(shape, p, ground.map)
    prove every square: Tile {
      if square.level == 0
          and ground.map.contains(square)
          and p.is_in(square)
          and shape.enters(square) {
        ground.lacks_inside(square)
      }
    } by {
      lacks_if_entered(ground, square, p)
    }

    prove every step: Step {
      if shape.has_hairline(step) and is_on_step(p, step, ground.map) {
        are_following(ground.strips, step)
      }
    } by {
      prove every each in ground.held {
        not step.belongs_to(each, false) and not step.belongs_to(each, true)
      } by {
        prove not each.contains(square_before(step, ground.map))
          and not each.contains(square_after(step, ground.map))
      }
    }
  }
}

// A unit square is all held, or else none of its inside is.
proof fn lacks_if_entered(ground: Ground, square: Tile, p: Position) {
  require ground.is_valid(), ground.map.contains(square), square.level == 0, ground.enters(square)
  require p.is_in(square), not p.is_in_any(ground.held)
  claim ground.lacks_inside(square)

  prove every each in ground.held { each.is_apart_from(square) } by {
    prove not each.contains(square)
  }

  needs_what_is_not_held(ground, square)
}

pub proof fn needs_what_is_not_held(ground: Ground, tile: Tile) {
  require ground.is_valid(), ground.map.contains(tile)
  claim ground.needs(tile) == (ground.lacks_inside(tile) or ground.has_strip_in(tile))
  claim if ground.lacks_inside(tile) { ground.enters(tile) }
  claim if are_apart_from(ground.held, tile) and ground.enters(tile) {
    ground.lacks_inside(tile)
  } by {
    prove every p: Position {
      if p.is_strictly_in(tile) { p.is_in(ground.map) and not p.is_in_any(ground.held) }
    }
  }

  claim if cover.covers(ground.held, tile) { not ground.needs(tile) } by {
    prove not ground.lacks_inside(tile)
  }
}

pub proof fn needs_a_square(ground: Ground, p: Position) {
  require ground.is_valid(), ground.lacks(p)
  claim ground.needs_a_square_at(p)

  lacks_a_square_or_a_step(ground, p)
  prove every step: Step {
    if are_following(ground.strips, step) and is_on_step(p, step, ground.map) {
      ground.needs_a_square_at(p)
    }
  } by {
    // Some strip follows the step, and the squares on both sides have the position.
    if ground.strips.first_where(strip => strip.follows(step)) is some(strip) {
      square = if strip.is_turned {
        square_before(step, ground.map)
      } else {
        square_after(step, ground.map)
      }

      prove step.belongs_to(square, strip.is_turned)
      prove ground.needs(square)
    }
  }
}

pub spec fn Ground.needs_a_square_at(self, p: Position) -> Bool {
  any square: Tile {
    square.level == 0 and @map.contains(square) and p.is_in(square) and @needs(square)
  }
}

pub proof fn needs_larger(ground: Ground, part: Tile, tile: Tile) {
  require ground.needs(part), tile.contains(part)
  claim ground.needs(tile)
}

pub spec fn Ground.needs_a_square_of(self, tile: Tile) -> Bool {
  any square: Tile {
    square.level == 0 and tile.contains(square) and @needs(square)
  }
}

// So looking closer never finds more or less.
pub proof fn needs_just_if_a_square_is(ground: Ground, tile: Tile) {
  require ground.is_valid(), ground.map.contains(tile)
  claim ground.needs(tile) == ground.needs_a_square_of(tile)

  if ground.lacks_inside(tile) {
    prove every p: Position {
      if p.is_strictly_in(tile) and ground.lacks(p) { ground.needs_a_square_of(tile) }
    } by {
      needs_a_square(ground, p)
      prove every square: Tile {
        if square.level == 0 and p.is_in(square) { tile.contains(square) }
      }
    }
  } else if ground.strips.first_where(strip => strip.has_square_in(tile)) is some(strip) {
    prove every step: Step {
      if strip.follows(step) and step.belongs_to(tile, strip.is_turned) {
        ground.needs_a_square_of(tile)
      }
    } by {
      square = Tile.unit(
        step.x - Int(strip.is_turned and not step.is_level),
        step.y - Int(strip.is_turned and step.is_level),
      )

      prove strip.has_square_in(square)
    }
  }
}

// A tile that's chosen for a line with no width has the middle of one of its steps.
pub proof fn needs_more_than_a_corner(ground: Ground, tile: Tile) {
  require ground.is_valid(), ground.map.contains(tile), ground.needs(tile)
  claim ground.touches_more_than_a_corner(tile)

  // The first case needs no help, and is kept to show that there are two.
  if ground.lacks_inside(tile) {
    prove every p: Position {
      if p.is_strictly_in(tile) and ground.lacks(p) { ground.touches_more_than_a_corner(tile) }
    }
  } else if ground.strips.first_where(strip => strip.has_square_in(tile)) is some(strip) {
    prove every step: Step {
      if strip.follows(step) and step.belongs_to(tile, strip.is_turned) {
        ground.touches_more_than_a_corner(tile)
      }
    } by {
      lacks_middle_of_step(ground, step)
    }
  }
}

pub proof fn lacks_middle_of_step(ground: Ground, step: Step) {
  require ground.is_valid(), are_following(ground.strips, step)
  claim ground.lacks(middle_of(step))

  holds_middle_of_step(ground, step)
  prove not step.is_in_any(ground.held)
}

pub proof fn needs_just_if_a_quarter_is(ground: Ground, tile: Tile) {
  require ground.is_valid(), ground.map.contains(tile), tile.level > 0
  claim ground.needs(tile)
    == (ground.needs(tile.quarter(0))
      or ground.needs(tile.quarter(1))
      or ground.needs(tile.quarter(2))
      or ground.needs(tile.quarter(3)))

  needs_just_if_a_square_is(ground, tile)
  prove every at in 0..4 {
    ground.needs(tile.quarter(at)) == ground.needs_a_square_of(tile.quarter(at))
  }

  prove ground.needs_a_square_of(tile)
    == (ground.needs_a_square_of(tile.quarter(0))
      or ground.needs_a_square_of(tile.quarter(1))
      or ground.needs_a_square_of(tile.quarter(2))
      or ground.needs_a_square_of(tile.quarter(3)))
}

pub spec fn Ground.lacks_inside_a_quarter(self, tile: Tile) -> Bool {
  require tile.level > 0

  @lacks_inside(tile.quarter(0))
    or @lacks_inside(tile.quarter(1))
    or @lacks_inside(tile.quarter(2))
    or @lacks_inside(tile.quarter(3))
}

// Only a line with no width can be inside a tile, and yet inside none of its quarters.
pub proof fn lacks_inside_by_quarters(ground: Ground, tile: Tile) {
  require ground.is_valid(), ground.map.contains(tile), tile.level > 0
  claim if ground.lacks_inside_a_quarter(tile) { ground.lacks_inside(tile) }
  claim if ground.crosses(tile) { ground.lacks_inside(tile) } by {
    prove every step: Step {
      if are_following(ground.strips, step)
          and step.belongs_to(tile, false)
          and step.belongs_to(tile, true) {
        ground.lacks_inside(tile)
      }
    } by {
      lacks_middle_of_step(ground, step)
    }
  }

  claim every p: Position {
    if ground.lacks(p) and p.is_strictly_in(tile) {
      ground.lacks_inside_a_quarter(tile)
        or (ground.crosses(tile) and not ground.enters_all_of(tile))
    }
  } by {
    lacks_a_square_or_a_step(ground, p)
    prove every square: Tile {
      if square.level == 0 and p.is_in(square) { tile.contains(square) }
    }

    prove every square: Tile {
      if square.level == 0 and tile.contains(square) and ground.lacks_inside(square) {
        ground.lacks_inside_a_quarter(tile)
      }
    } by {
      lacks_in_a_quarter(ground, square, tile)
    }

    prove every step: Step {
      if are_following(ground.strips, step) and is_on_step(p, step, ground.map) {
        ground.crosses(tile)
          and (ground.lacks_inside_a_quarter(tile) or not ground.enters_all_of(tile))
      }
    } by {
      square = square_after(step, ground.map)
      is_inside_if_a_point_is(step, p, tile, ground.map)
      if ground.enters_all_of(tile) { lacks_if_entered(ground, square, p) }
    }
  }
}

proof fn lacks_in_a_quarter(ground: Ground, square: Tile, tile: Tile) {
  require square.level == 0, tile.level > 0, tile.contains(square), ground.lacks_inside(square)
  claim ground.lacks_inside_a_quarter(tile)

  at = Int(square.left >= tile.quarter(3).left) + 2 * Int(square.top >= tile.quarter(3).top)
  prove tile.quarter(at).contains(square)
  prove ground.lacks_inside(tile.quarter(at))
}

proof fn is_inside_if_a_point_is(step: Step, p: Position, tile: Tile, map: Tile) {
  require is_on_step(p, step, map), p.is_strictly_in(tile), map.contains(tile)
  claim step.belongs_to(tile, false) and step.belongs_to(tile, true)

  prove tile.contains(square_after(step, map))
}
