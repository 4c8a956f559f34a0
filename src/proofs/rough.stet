// Why a rough survey ends with the same tiles as the exact cover. Before merging makes any merge
// that wastes `bound` or more, it makes all the cheaper ones, and their order doesn't change where
// that leaves it. So two covers that settle to the same one end alike, unless that's shorter than
// the limit.
part of greedy

// Makes every merge that wastes less than `bound`, from the smallest tiles up.
pub spec fn settled(cover: Cover, tile: Tile, levels: Levels, bound: Int) -> Cover {
  claim (result is :empty) == (cover is :empty)
  decreases tile.level

  :split(split) = cover else return cover
  if tile.level == 0 { return cover }
  quarters = [
    settled(split.quarters[0], tile.quarter(0), levels, bound),
    settled(split.quarters[1], tile.quarter(1), levels, bound),
    settled(split.quarters[2], tile.quarter(2), levels, bound),
    settled(split.quarters[3], tile.quarter(3), levels, bound),
  ]

  merged_if_cheap(quarters, tile, levels, bound)
}

spec fn merged_if_cheap(quarters: [Cover; 4], tile: Tile, levels: Levels, bound: Int) -> Cover {
  tiles = listed_in(quarters, tile)
  is_cheap =
    tile.level <= levels.coarsest and tiles.size >= 2 and tile.area() - area_of(tiles) < bound
  if is_cheap { :whole } else { split_of(quarters) }
}

spec fn all_settled(quarters: [Cover; 4], tile: Tile, levels: Levels, bound: Int) -> [Cover; 4] {
  require tile.level > 0

  [
    settled(quarters[0], tile.quarter(0), levels, bound),
    settled(quarters[1], tile.quarter(1), levels, bound),
    settled(quarters[2], tile.quarter(2), levels, bound),
    settled(quarters[3], tile.quarter(3), levels, bound),
  ]
}

proof fn settles_joined(quarters: [Cover; 4], tile: Tile, levels: Levels, bound: Int) {
  require tile.level > 0, bound > 0
  claim settled(joined(quarters, tile, levels), tile, levels, bound)
    == if every quarter in quarters { quarter is :empty } {
      :empty
    } else {
      merged_if_cheap(all_settled(quarters, tile, levels, bound), tile, levels, bound)
    }
}

proof fn settling_shortens(cover: Cover, tile: Tile, levels: Levels, bound: Int) {
  spec size = listed(settled(cover, tile, levels, bound), tile).size
  claim size <= listed(cover, tile).size and (size == 0) == listed(cover, tile).is_empty()

  decreases tile.level

  if cover is :split(split) and tile.level > 0 {
    settling_shortens(split.quarters[0], tile.quarter(0), levels, bound)
    settling_shortens(split.quarters[1], tile.quarter(1), levels, bound)
    settling_shortens(split.quarters[2], tile.quarter(2), levels, bound)
    settling_shortens(split.quarters[3], tile.quarter(3), levels, bound)
  }
}

proof fn is_already_settled(cover: Cover, tile: Tile, levels: Levels, bound: Int) {
  require is_bare(cover), every waste in wastes(cover, tile, levels) { waste >= bound }
  claim settled(cover, tile, levels, bound) == cover
  decreases tile.level

  if cover is :split(split) and tile.level > 0 {
    is_already_settled(split.quarters[0], tile.quarter(0), levels, bound)
    is_already_settled(split.quarters[1], tile.quarter(1), levels, bound)
    is_already_settled(split.quarters[2], tile.quarter(2), levels, bound)
    is_already_settled(split.quarters[3], tile.quarter(3), levels, bound)
  }
}

// Settling would have made a cheap merge anyway.
proof fn settles_alike_after_merge(
  cover: Cover,
  tile: Tile,
  levels: Levels,
  least: Int,
  bound: Int,
) {
  require is_bare(cover), is_least(least, wastes(cover, tile, levels)), least < bound, bound > 0
  claim settled(after_merge(cover, tile, levels, least), tile, levels, bound)
    == settled(cover, tile, levels, bound)
  decreases tile.level

  if cover is :split(split) and tile.level > 0 {
    if first_with_waste(split.quarters, tile, levels, least) is some(at) {
      changed = after_merge(split.quarters[at], tile.quarter(at), levels, least)
      quarters = with_quarter(split.quarters, at, changed)
      prove is_least(least, wastes(split.quarters[at], tile.quarter(at), levels)) by { cases at }
      settles_alike_after_merge(split.quarters[at], tile.quarter(at), levels, least, bound)
      prove quarters[at] is not :empty
      settles_joined(quarters, tile, levels, bound)
      prove all_settled(quarters, tile, levels, bound)
          == all_settled(split.quarters, tile, levels, bound) by {
        cases at
      }
    } else {
      // A merge inside a quarter would waste no more than this one, so there's none.
      prove tile.level <= levels.coarsest
        and listed(cover, tile).size >= 2
        and least == tile.area() - area_of(listed(cover, tile))
      prove every at in 0..4 { 4 * tile.quarter(at).area() == tile.area() }
      limits_wastes(split.quarters[0], tile.quarter(0), levels)
      limits_wastes(split.quarters[1], tile.quarter(1), levels)
      limits_wastes(split.quarters[2], tile.quarter(2), levels)
      limits_wastes(split.quarters[3], tile.quarter(3), levels)
      prove every at in 0..4 {
        settled(split.quarters[at], tile.quarter(at), levels, bound) == split.quarters[at]
      } by {
        prove every waste in wastes(split.quarters[at], tile.quarter(at), levels) {
          waste == least
        } by {
          cases at
        }

        prove not wastes(split.quarters[at], tile.quarter(at), levels).has(least) by { cases at }
        is_already_settled(split.quarters[at], tile.quarter(at), levels, bound)
      }

      prove all_settled(split.quarters, tile, levels, bound) == split.quarters
    }
  }
}

// Whether the cover still reaches the limit after all the merges that waste less than `bound`.
pub spec fn forces_merges(
  cover: Cover,
  tile: Tile,
  levels: Levels,
  limit: Int,
  bound: Int,
) -> Bool {
  listed(settled(cover, tile, levels, bound), tile).size >= limit
}

pub proof fn passes_through_settled(
  cover: Cover,
  tile: Tile,
  levels: Levels,
  limit: Int,
  bound: Int,
) {
  require is_bare(cover), bound > 0, forces_merges(cover, tile, levels, limit, bound)
  claim merged(cover, tile, levels, limit)
    == merged(settled(cover, tile, levels, bound), tile, levels, limit)
  decreases listed(cover, tile).size

  if least_of(wastes(cover, tile, levels)) is some(least) and least < bound {
    settling_shortens(cover, tile, levels, bound)
    settles_alike_after_merge(cover, tile, levels, least, bound)
    passes_through_settled(after_merge(cover, tile, levels, least), tile, levels, limit, bound)
  } else {
    is_already_settled(cover, tile, levels, bound)
  }
}

// Whether merging has either made only cheap merges since `start`, or been forced past them.
pub spec fn is_on_the_way(
  start: Cover,
  cover: Cover,
  tile: Tile,
  levels: Levels,
  limit: Int,
  greatest_waste: Int,
) -> Bool {
  every bound: Int {
    if bound > 0 {
      forces_merges(start, tile, levels, limit, bound)
        or (greatest_waste < bound
          and settled(cover, tile, levels, bound) == settled(start, tile, levels, bound))
    }
  }
}

pub proof fn stays_on_the_way(
  start: Cover,
  cover: Cover,
  tile: Tile,
  levels: Levels,
  limit: Int,
  greatest_waste: Int,
  least: Int,
) {
  require is_on_the_way(start, cover, tile, levels, limit, greatest_waste), is_bare(cover)
  require listed(cover, tile).size > limit, is_least(least, wastes(cover, tile, levels))
  claim is_on_the_way(
    start,
    after_merge(cover, tile, levels, least),
    tile,
    levels,
    limit,
    max(greatest_waste, least),
  )

  prove every bound: Int {
    if bound > 0 {
      settled(cover, tile, levels, bound)
        == if least < bound {
          settled(after_merge(cover, tile, levels, least), tile, levels, bound)
        } else {
          cover
        }
    }
  } by {
    if least < bound {
      settles_alike_after_merge(cover, tile, levels, least, bound)
    } else {
      is_already_settled(cover, tile, levels, bound)
    }
  }
}

// Whether a survey of this detail is what the exact cover would be, but for some cheap merges.
pub spec fn is_rough(
  cover: Cover,
  requested: Ground,
  tile: Tile,
  levels: Levels,
  detail: Level,
) -> Bool {
  settled(cover, tile, levels, area_at(detail))
    == settled(exact(requested, tile, levels), tile, levels, area_at(detail))
}

pub proof fn joins_rough(
  quarters: [Cover; 4],
  requested: Ground,
  tile: Tile,
  levels: Levels,
  detail: Level,
) {
  require tile.level > levels.finest
  require every at in 0..4 {
    is_rough(quarters[at], requested, tile.quarter(at), levels, detail)
  }

  claim is_rough(joined(quarters, tile, levels), requested, tile, levels, detail)

  exactly = exact_quarters(requested, tile, levels)

  // Each tile settles as its quarters do, and those settle alike.
  settles_joined(quarters, tile, levels, area_at(detail))
  settles_joined(exactly, tile, levels, area_at(detail))
  prove all_settled(quarters, tile, levels, area_at(detail))
    == all_settled(exactly, tile, levels, area_at(detail))
}

spec fn exact_quarters(requested: Ground, tile: Tile, levels: Levels) -> [Cover; 4] {
  require tile.level > 0

  [
    exact(requested, tile.quarter(0), levels),
    exact(requested, tile.quarter(1), levels),
    exact(requested, tile.quarter(2), levels),
    exact(requested, tile.quarter(3), levels),
  ]
}

proof fn exact_has_tiles(requested: Ground, tile: Tile, levels: Levels) {
  require requested.is_valid(), requested.map.contains(tile)
  claim if requested.needs(tile) { not listed(exact(requested, tile, levels), tile).is_empty() }
  decreases tile.level

  if tile.level > levels.finest and requested.needs(tile) {
    ground.needs_just_if_a_square_is(requested, tile)
    prove every at in 0..4 {
      if requested.needs_a_square_of(tile.quarter(at)) {
        not listed(exact(requested, tile.quarter(at), levels), tile.quarter(at)).is_empty()
      }
    } by {
      exact_has_tiles(requested, tile.quarter(at), levels)
    }

    prove requested.needs_a_square_of(tile.quarter(0))
      or requested.needs_a_square_of(tile.quarter(1))
      or requested.needs_a_square_of(tile.quarter(2))
      or requested.needs_a_square_of(tile.quarter(3))
  }
}

// A tile with ground in two quarters can be merged, for less than its own area.
pub proof fn whole_is_rough(requested: Ground, tile: Tile, levels: Levels, detail: Level) {
  require requested.is_valid(),
    requested.map.contains(tile),
    levels.finest < tile.level <= detail <= levels.coarsest
  require Int(requested.needs(tile.quarter(0)))
      + Int(requested.needs(tile.quarter(1)))
      + Int(requested.needs(tile.quarter(2)))
      + Int(requested.needs(tile.quarter(3)))
    >= 2
  claim is_rough(:whole, requested, tile, levels, detail)

  exactly = exact_quarters(requested, tile, levels)
  quarters = all_settled(exactly, tile, levels, area_at(detail))
  prove every at in 0..4 {
    if requested.needs(tile.quarter(at)) {
      exactly[at] is not :empty and listed(quarters[at], tile.quarter(at)).size > 0
    }
  } by {
    exact_has_tiles(requested, tile.quarter(at), levels)
    settling_shortens(exactly[at], tile.quarter(at), levels, area_at(detail))
    cases at
  }

  prove listed_in(quarters, tile).size >= 2
  limits_wastes(split_of(quarters), tile, levels)
  prove tile.area() <= area_at(detail)
  settles_joined(exactly, tile, levels, area_at(detail))
}

pub proof fn rough_ends_alike(
  cover: Cover,
  requested: Ground,
  tile: Tile,
  levels: Levels,
  limit: Int,
  detail: Level,
) {
  require is_bare(cover), is_rough(cover, requested, tile, levels, detail)
  claim if forces_merges(cover, tile, levels, limit, area_at(detail)) {
    merged(cover, tile, levels, limit)
      == merged(exact(requested, tile, levels), tile, levels, limit)
  }

  if forces_merges(cover, tile, levels, limit, area_at(detail)) {
    // Both pass through the same cover, and go on alike from there.
    passes_through_settled(cover, tile, levels, limit, area_at(detail))
    passes_through_settled(exact(requested, tile, levels), tile, levels, limit, area_at(detail))
  }
}
