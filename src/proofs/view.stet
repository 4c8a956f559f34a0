// What a view keeps reaches into just those parts of its tile that the shapes enter.
part of view

spec fn sees(outlines: [Outline], corridors: [Corridor], part: Tile) -> Bool {
  (any each in outlines { outline.meets(each.ring, part) })
    or any corridor in corridors { corridor.enters(part) }
}

spec fn shows(outlines: [Outline], corridors: [Corridor], shapes: [Shape], tile: Tile) -> Bool {
  every part: Tile {
    if tile.contains(part) {
      sees(outlines, corridors, part) == any shape in shapes { shape.enters(part) }
    }
  }
}

spec fn shows_shape(outlines: [Outline], corridors: [Corridor], shape: Shape, map: Tile) -> Bool {
  every part: Tile {
    if map.contains(part) { sees(outlines, corridors, part) == shape.enters(part) }
  }
}

proof fn shows_route(
  width: Width,
  points: List<Point>,
  legs: [Segment],
  corridors: [Corridor],
  map: Tile,
) {
  require repeats.retraces(legs, ground.legs(points)), repeats.retraces(ground.legs(points), legs)
  require corridors == legs.map(center => Corridor { center, width })

  claim shows_shape([], corridors, Shape.route(width, points), map)

  repeats.has_same_ground(legs, ground.legs(points), width)
  prove every part: Tile {
    sees([], corridors, part) == Shape.route(width, points).enters(part)
  } by {
    prove every center in legs {
      Corridor { center, width }.enters(part) == Corridor { center, width }.reaches_into(part)
    } by {
      segment.enters_just_if_reaches(Corridor { center, width }, part)
    }

    prove sees([], corridors, part)
      == any center in legs { Corridor { center, width }.enters(part) }
  }
}

proof fn shows_polygon(points: List<Point>, whole: Outline, map: Tile) {
  require whole.ring == ground.sides(points)
  claim shows_shape([whole], [], Shape.polygon(points), map)

  prove every part: Tile {
    sees([whole], [], part) == Shape.polygon(points).enters(part)
  } by {
    outline.meets_just_if_reaches(whole.ring, part)
  }
}

proof fn shows_one_more(
  old_outlines: [Outline],
  old_corridors: [Corridor],
  outlines: [Outline],
  corridors: [Corridor],
  shapes: [Shape],
  at: Int,
  map: Tile,
) {
  require 0 <= at < shapes.size,
    old_outlines.is_prefix_of(outlines),
    old_corridors.is_prefix_of(corridors)
  require shows(old_outlines, old_corridors, shapes[..at], map)
  require shows_shape(
    outlines[old_outlines.size..],
    corridors[old_corridors.size..],
    shapes[at],
    map,
  )

  claim shows(outlines, corridors, shapes[..at + 1], map)
}

// Whether `kept` has those of the polygons that meet the tile, and no new ones.
spec fn keeps_rings(outlines: [Outline], kept: [Outline], tile: Tile) -> Bool {
  (every new in kept {
    any each in outlines { each.ring == new.ring }
  })
    and every each in outlines {
      if outline.meets(each.ring, tile) {
        any new in kept { each.ring == new.ring }
      }
    }
}

// What misses a tile misses all of its parts, so it can be left out.
proof fn shows_part(
  outlines: [Outline],
  corridors: [Corridor],
  kept_outlines: [Outline],
  kept_corridors: [Corridor],
  shapes: [Shape],
  whole: Tile,
  tile: Tile,
) {
  require shows(outlines, corridors, shapes, whole), whole.contains(tile)
  require keeps_rings(outlines, kept_outlines, tile)
  require every corridor in kept_corridors { corridors.has(corridor) }
  require every corridor in corridors {
    if corridor.enters(tile) { kept_corridors.has(corridor) }
  }

  claim shows(kept_outlines, kept_corridors, shapes, tile)

  prove every part: Tile {
    if tile.contains(part) {
      sees(kept_outlines, kept_corridors, part) == sees(outlines, corridors, part)
    }
  } by {
    prove every p: Position {
      if p.is_strictly_in(part) { p.is_strictly_in(tile) }
    }

    prove every each in outlines {
      if outline.meets(each.ring, part) { outline.meets(each.ring, tile) }
    } by {
      outline.meets_just_if_reaches(each.ring, tile)
    }

    prove every corridor in corridors {
      if corridor.enters(part) { corridor.enters(tile) }
    } by {
      segment.enters_just_if_reaches(corridor, part)
      segment.enters_just_if_reaches(corridor, tile)
    }
  }
}

proof fn sees_all_if_filled(outlines: [Outline], corridors: [Corridor], tile: Tile) {
  require every each in outlines { each.tile == tile }
  claim every part: Tile {
    if has_filler(outlines, corridors, tile) and tile.contains(part) {
      sees(outlines, corridors, part)
    }
  } by {
    center = Position.center_of(part)
    prove center.is_strictly_in(part) and center.is_strictly_in(tile)
    if outlines.first_where(each => each.fills_tile()) is some(each) {
      outline.meets_just_if_reaches(each.ring, part)
    } else if corridors.first_where(corridor => corridor.fills(tile)) is some(corridor) {
      segment.holds_if_fills(corridor, tile, center)
      segment.enters_if_holds(corridor, part, center)
    }
  }
}
