// What each kind of mask says of its tile.
part of gap

spec fn is_mask(mask: Mask, requested: Ground, area: Tile) -> Bool {
  decreases area.level

  match mask {
    :clear => are_apart_from(requested.held, area)
    :done => not requested.needs(area)
    :hole(hole) => is_hole(hole, requested, area)
    :split(quarters) => {
      area.level > 0
        and requested.needs(area)
        and every at in 0..4 { is_mask(quarters.value[at], requested, area.quarter(at)) }
    }
  }
}

spec fn is_hole(hole: Tile, requested: Ground, area: Tile) -> Bool {
  requested.enters_all_of(area)
    and is_alone(hole, requested.held, area)
    and area.contains(hole)
    and hole.level < area.level
}

// The hole can't be in both the first quarter and the last.
proof fn lacks_around_hole(hole: Tile, requested: Ground, area: Tile) {
  require requested.is_valid(),
    requested.map.contains(area),
    area.is_on_grid(),
    is_hole(hole, requested, area)
  claim requested.lacks_inside(area) and requested.needs(area)

  at = if hole.is_apart_from(area.quarter(0)) { 0 } else { 3 }
  tile.quarters_are_on_grid(area, 0)
  tile.nests(hole, area.quarter(0))
  ground.needs_what_is_not_held(requested, area.quarter(at))
  prove requested.lacks_inside(area.quarter(at))
}

proof fn needs_all_if_filled(requested: Ground, area: Tile) {
  require requested.is_valid(), requested.map.contains(area)
  claim if are_apart_from(requested.held, area) and requested.enters_all_of(area) {
    requested.needs_all_of(area)
  } by {
    prove every part: Tile {
      if area.contains(part) { requested.needs(part) }
    } by {
      prove are_apart_from(requested.held, part)
      ground.needs_what_is_not_held(requested, part)
    }
  }
}

proof fn narrows_hole(hole: Tile, requested: Ground, area: Tile, part: Tile) {
  require requested.is_valid(), requested.map.contains(area), is_hole(hole, requested, area)
  require part.is_on_grid(), area.contains(part), part.level == area.level - 1
  claim if hole == part {
    not requested.needs(part)
  } else if part.contains(hole) {
    is_hole(hole, requested, part)
  } else {
    are_apart_from(requested.held, part)
  }

  tile.nests(hole, part)
  if hole == part { ground.needs_what_is_not_held(requested, part) }
}
