// Facts about the exact cover, and about merging it.
part of greedy

pub proof fn exact_is_empty(requested: Ground, tile: Tile, levels: Levels) {
  require not requested.needs(tile)
  claim exact(requested, tile, levels) is :empty
  decreases tile.level

  if tile.level > levels.finest {
    prove every at in 0..4 { exact(requested, tile.quarter(at), levels) is :empty } by {
      exact_is_empty(requested, tile.quarter(at), levels)
    }
  }
}

pub proof fn exact_is_whole(requested: Ground, tile: Tile, levels: Levels) {
  require requested.needs_all_of(tile), tile.level <= levels.coarsest
  claim exact(requested, tile, levels) is :whole
  decreases tile.level

  if tile.level > levels.finest {
    prove every at in 0..4 { exact(requested, tile.quarter(at), levels) is :whole } by {
      exact_is_whole(requested, tile.quarter(at), levels)
    }
  }
}

proof fn joins_for_free(quarters: [Cover; 4], tile: Tile, levels: Levels) {
  spec (before, after) = (listed_in(quarters, tile), listed(joined(quarters, tile, levels), tile))

  require tile.level > 0

  claim area_of(after) == area_of(before) and after.size <= before.size
  claim after.is_empty() == before.is_empty()
}

pub proof fn merges_once(cover: Cover, tile: Tile, levels: Levels, limit: Int, least: Int) {
  require listed(cover, tile).size > limit, is_least(least, wastes(cover, tile, levels))
  claim merged(cover, tile, levels, limit)
    == merged(after_merge(cover, tile, levels, least), tile, levels, limit)

  prove least_of(wastes(cover, tile, levels)) == least
}
