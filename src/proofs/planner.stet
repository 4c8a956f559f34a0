// What the planner's list means for the shapes.
part of planner

proof fn covers_each_point(tiles: [Tile], requested: Ground) {
  require requested.is_valid(), misses_nothing(tiles, requested, requested.map)
  claim every point: Position {
    if requested.holds(point) {
      any tile in tiles { point.is_in(tile) }
    }
  } by {
    ground.needs_a_square(requested, point)
    prove every square: Tile {
      every tile in tiles {
        if point.is_in(square) and tile.contains(square) { point.is_in(tile) }
      }
    }
  }
}

proof fn touches_more_than_corners(found: Cover, requested: Ground) {
  require requested.is_valid(), are_all_needed(cover.listed(found, requested.map), requested)
  claim every tile in cover.listed(found, requested.map) {
    requested.touches_more_than_a_corner(tile)
  } by {
    cover.stays_inside(found, requested.map)
    ground.needs_more_than_a_corner(requested, tile)
  }
}

proof fn stays_needed(earlier: [Tile], tiles: [Tile], requested: Ground) {
  require are_all_needed(earlier, requested), cover.grew_from(tiles, earlier)
  claim are_all_needed(tiles, requested)

  prove every tile in tiles {
    every each in earlier {
      if tile.contains(each) { requested.needs(tile) }
    }
  } by {
    ground.needs_larger(requested, each, tile)
  }
}

proof fn is_full_if_all_needed(tile: Tile, requested: Ground, finest: Level) {
  claim if requested.needs_all_of(tile) { has_no_spare_ground(tile, requested, finest) }
  decreases tile.level

  if tile.level > finest and requested.needs_all_of(tile) {
    prove every at in 0..4 { has_no_spare_ground(tile.quarter(at), requested, finest) } by {
      is_full_if_all_needed(tile.quarter(at), requested, finest)
    }
  }
}
