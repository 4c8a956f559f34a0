// What the planner's list means for the shapes.
part of planner

proof fn covers_each_point(tiles: [Tile], requested: Ground) {
  require requested.is_valid(), misses_nothing(tiles, requested, requested.map)
  claim every point: Position {
    if requested.lacks(point) { point.is_in_any(tiles) }
  } by {
    ground.needs_a_square(requested, point)
  }
}

proof fn touches_more_than_corners(found: Cover, requested: Ground) {
  require requested.is_valid(), are_all_needed(listed(found, requested.map), requested)
  claim every tile in listed(found, requested.map) {
    requested.touches_more_than_a_corner(tile)
  } by {
    cover.stays_inside(found, requested.map)
    ground.needs_more_than_a_corner(requested, tile)
  }
}

proof fn is_full_if_all_needed(tile: Tile, requested: Ground, finest: Level) {
  claim if requested.needs_all_of(tile) { is_needed_throughout(tile, requested, finest) }
  decreases tile.level

  if tile.level > finest and requested.needs_all_of(tile) {
    prove every at in 0..4 { is_needed_throughout(tile.quarter(at), requested, finest) } by {
      is_full_if_all_needed(tile.quarter(at), requested, finest)
    }
  }
}

// However a survey is merged, it's as short as any list once there's no merge left.
proof fn merges_to_fewest(surveyed: Cover, requested: Ground, levels: Levels) {
  spec map = requested.map

  require requested.is_valid(), levels.coarsest <= map.level
  require are_all_needed(listed(surveyed, map), requested)

  claim every found: Cover {
    if cover.is_sound(found, map, levels)
        and cover.wastes(found, map, levels).is_empty()
        and cover.grew_from(listed(found, map), listed(surveyed, map)) {
      takes_at_least_on_these_sides(listed(found, map).size, requested, levels)
    }
  } by {
    has_fewest_tiles(found, requested, levels, levels)
  }
}

// A cover that's merged as far as `merged` allows is no longer than any list of tiles that small.
proof fn has_fewest_tiles(found: Cover, requested: Ground, merged: Levels, levels: Levels) {
  spec map = requested.map

  require requested.is_valid(), levels.coarsest <= merged.coarsest <= map.level
  require cover.is_sound(found, map, merged), cover.wastes(found, map, merged).is_empty()
  require are_all_needed(listed(found, map), requested)

  claim takes_at_least_on_these_sides(listed(found, map).size, requested, levels)

  prove every other: List<Tile> {
    if is_acceptable(other, requested, levels) { other.size >= listed(found, map).size }
  } by {
    has_fewest_within(found, map, requested, merged, levels, other)
  }
}

// Each of its tiles has a needed square, and so contains one of the other list's.
proof fn has_fewest_within(
  found: Cover,
  area: Tile,
  requested: Ground,
  merged: Levels,
  levels: Levels,
  other: [Tile],
) {
  require requested.is_valid(), requested.map.contains(area), area.is_on_grid()
  require levels.coarsest <= merged.coarsest <= area.level, is_acceptable(other, requested, levels)
  require cover.is_sound(found, area, merged), cover.wastes(found, area, merged).is_empty()
  require are_all_needed(listed(found, area), requested)
  claim listed(found, area).size <= other.count(each => area.contains(each))
  decreases area.level

  if found is :split(split) and area.level > merged.coarsest {
    prove every at in 0..4 {
      listed(split.quarters[at], area.quarter(at)).size
        <= other.count(each => area.quarter(at).contains(each))
    } by {
      tile.quarters_are_on_grid(area, at)
      has_fewest_within(split.quarters[at], area.quarter(at), requested, merged, levels, other)
    }

    counts_by_quarters(other, area)
  } else if listed(found, area).first() is some(only) {
    cover.stays_inside(found, area)
    ground.needs_larger(requested, only, area)
    ground.needs_just_if_a_square_is(requested, area)
    prove every each in other { area.contains(each) or area.is_apart_from(each) } by {
      tile.nests(each, area)
    }
  }
}

proof fn counts_by_quarters(tiles: [Tile], area: Tile) {
  require area.level > 0
  claim tiles.count(each => area.quarter(0).contains(each))
      + tiles.count(each => area.quarter(1).contains(each))
      + tiles.count(each => area.quarter(2).contains(each))
      + tiles.count(each => area.quarter(3).contains(each))
    <= tiles.count(each => area.contains(each))
  decreases tiles.size

  if not tiles.is_empty() { counts_by_quarters(tiles[..tiles.size - 1], area) }
}

proof fn dropping_loses_nothing(tiles: [Tile], dropped: [Tile], asked: Ground) {
  require asked.is_covered_by(tiles), every each in dropped { cover.covers(tiles, each) }
  claim asked.is_covered_after(fetching: tiles, deleting: dropped)
}
