// Facts about the exact cover, and about merging it.
part of greedy

pub proof fn exact_is_empty(requested: Ground, tile: Tile, levels: Levels) {
  require not requested.needs(tile)
  claim exact(requested, tile, levels) is :empty
  decreases tile.level

  if tile.level > levels.finest {
    prove every at in 0..4 { exact(requested, tile.quarter(at), levels) is :empty } by {
      if requested.needs(tile.quarter(at)) {
        ground.needs_larger(requested, tile.quarter(at), tile)
      }

      exact_is_empty(requested, tile.quarter(at), levels)
    }
  }
}

pub proof fn exact_is_whole(requested: Ground, tile: Tile, levels: Levels) {
  require requested.needs_all_of(tile), tile.level <= levels.coarsest
  claim exact(requested, tile, levels) is :whole
  decreases tile.level

  if tile.level > levels.finest {
    prove every at in 0..4 { exact(requested, tile.quarter(at), levels) is :whole } by {
      exact_is_whole(requested, tile.quarter(at), levels)
    }
  }
}
