// What a view keeps reaches into just those parts of its tile that the shapes need.
part of view

spec fn sees(outlines: [Outline], corridors: [Corridor], part: Tile) -> Bool {
  (any each in outlines { outline.meets(each.ring, part) })
    or any corridor in corridors { corridor.enters(part) }
}

spec fn shows(outlines: [Outline], corridors: [Corridor], requested: Ground, tile: Tile) -> Bool {
  every part: Tile {
    if tile.contains(part) { sees(outlines, corridors, part) == requested.needs(part) }
  }
}

spec fn shows_shape(outlines: [Outline], corridors: [Corridor], shape: Shape, map: Tile) -> Bool {
  every part: Tile {
    if map.contains(part) { sees(outlines, corridors, part) == shape.needs(part, map) }
  }
}

proof fn follows_line(line: Segment, width: Width, part: Tile, map: Tile) {
  require map.left == 0, map.top == 0, map.contains(part), line.is_on(map)
  claim corridor_along(line, width, map).enters(part)
    == (Corridor { center: line, width }.reaches_into(part)
      or (width == 0 and hairlines.has_step_for(line, part, map)))
  claim width > 0
    or not hairlines.is_on_grid_line(line)
    or corridor_along(line, width, map).enters(part) == hairlines.has_step_for(line, part, map)

  segment.enters_just_if_reaches(Corridor { center: line, width }, part)
  segment.enters_just_if_reaches(corridor_along(line, width, map), part)
  if width == 0 and hairlines.is_on_grid_line(line) {
    hairlines.tilt_enters_chosen_tiles(line, part, map)
    if line.enters(part) {
      step = Step {
        x: max(min(line.from.x, line.to.x), part.left),
        y: max(min(line.from.y, line.to.y), part.top),
        is_level: line.from.y == line.to.y,
      }

      prove step.heading(line) != 0 and step.belongs_to(part, map)
    }
  }
}

proof fn shows_route(width: Width, points: List<Point>, corridors: [Corridor], map: Tile) {
  spec legs = ground.legs(points)

  require map.left == 0, map.top == 0, ground.are_on(points, map)
  require corridors == legs.map(leg => corridor_along(leg, width, map))

  claim shows_shape([], corridors, Shape.route(width, points), map)

  prove every part: Tile {
    if map.contains(part) {
      sees([], corridors, part) == Shape.route(width, points).needs(part, map)
    }
  } by {
    prove every leg in legs {
      corridor_along(leg, width, map).enters(part)
        == (Corridor { center: leg, width }.reaches_into(part)
          or (width == 0 and hairlines.has_step_for(leg, part, map)))
    } by {
      follows_line(leg, width, part, map)
    }

    prove sees([], corridors, part)
      == any leg in legs { corridor_along(leg, width, map).enters(part) }
  }
}

proof fn shows_polygon(
  points: List<Point>,
  spikes: [Segment],
  whole: Outline,
  corridors: [Corridor],
  map: Tile,
) {
  spec ring = ground.sides(points)

  require map.left == 0, map.top == 0, ground.are_on(points, map), whole.ring == ring
  require every spike in spikes { hairlines.is_on_grid_line(spike) }
  require every step: Step { step.is_on_any(spikes) == step.is_spike_of(ring) }
  require corridors == spikes.map(spike => corridor_along(spike, 0, map))

  claim shows_shape([whole], corridors, Shape.polygon(points), map)

  prove every spike in spikes { spike.is_on(map) } by {
    is_level = spike.from.y == spike.to.y
    last = Step {
      x: max(spike.from.x, spike.to.x) - Int(is_level),
      y: max(spike.from.y, spike.to.y) - Int(not is_level),
      is_level,
    }

    prove any edge in ring { last.heading(edge) > 0 }
  }

  prove every part: Tile {
    if map.contains(part) {
      sees([whole], corridors, part) == Shape.polygon(points).needs(part, map)
    }
  } by {
    outline.meets_just_if_reaches(ring, part)
    prove every spike in spikes {
      corridor_along(spike, 0, map).enters(part) == hairlines.has_step_for(spike, part, map)
    } by {
      follows_line(spike, 0, part, map)
    }

    prove (any spike in spikes { hairlines.has_step_for(spike, part, map) })
      == any step: Step { step.is_on_any(spikes) and step.belongs_to(part, map) }
  }
}

proof fn shows_one_more(
  old_outlines: [Outline],
  old_corridors: [Corridor],
  outlines: [Outline],
  corridors: [Corridor],
  requested: Ground,
  at: Int,
) {
  spec (shapes, map) = (requested.shapes, requested.map)

  require 0 <= at < shapes.size,
    old_outlines.is_prefix_of(outlines),
    old_corridors.is_prefix_of(corridors)
  require shows(old_outlines, old_corridors, Ground { shapes: shapes[..at], map }, map)
  require shows_shape(
    outlines[old_outlines.size..],
    corridors[old_corridors.size..],
    shapes[at],
    map,
  )

  claim shows(outlines, corridors, Ground { shapes: shapes[..at + 1], map }, map)
}

// Whether `kept` has those of the polygons that meet the tile, and no new ones.
spec fn keeps_rings(outlines: [Outline], kept: [Outline], tile: Tile) -> Bool {
  (every new in kept {
    any each in outlines { each.ring == new.ring }
  })
    and every each in outlines {
      if outline.meets(each.ring, tile) {
        any new in kept { each.ring == new.ring }
      }
    }
}

// What misses a tile misses all of its parts, so it can be left out.
proof fn shows_part(
  outlines: [Outline],
  corridors: [Corridor],
  kept_outlines: [Outline],
  kept_corridors: [Corridor],
  requested: Ground,
  whole: Tile,
  tile: Tile,
) {
  require shows(outlines, corridors, requested, whole), whole.contains(tile)
  require keeps_rings(outlines, kept_outlines, tile)
  require kept_corridors == corridors.filter(corridor => corridor.enters(tile))
  claim shows(kept_outlines, kept_corridors, requested, tile)

  prove every part: Tile {
    if tile.contains(part) {
      sees(kept_outlines, kept_corridors, part) == sees(outlines, corridors, part)
    }
  } by {
    prove every p: Position {
      if p.is_strictly_in(part) { p.is_strictly_in(tile) }
    }

    prove every each in outlines {
      if outline.meets(each.ring, part) { outline.meets(each.ring, tile) }
    } by {
      outline.meets_just_if_reaches(each.ring, tile)
    }

    prove every corridor in corridors {
      if corridor.enters(part) { corridor.enters(tile) }
    } by {
      segment.enters_just_if_reaches(corridor, part)
      segment.enters_just_if_reaches(corridor, tile)
    }
  }
}

proof fn sees_all_if_filled(outlines: [Outline], corridors: [Corridor], tile: Tile) {
  require every each in outlines { each.tile == tile }
  claim every part: Tile {
    if has_filler(outlines, corridors, tile) and tile.contains(part) {
      sees(outlines, corridors, part)
    }
  } by {
    center = Position.center_of(part)
    prove center.is_strictly_in(part) and center.is_strictly_in(tile)
    if outlines.first_where(each => each.fills_tile()) is some(each) {
      outline.meets_just_if_reaches(each.ring, part)
    } else if corridors.first_where(corridor => corridor.fills(tile)) is some(corridor) {
      segment.holds_if_fills(corridor, tile, center)
      segment.enters_if_holds(corridor, part, center)
    }
  }
}
