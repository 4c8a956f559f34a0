// What the planner has to end with: start from every finest tile that's needed, and make the merge
// that wastes least until the list fits. It's far too slow to run, and only claims use it.
import ./cover {
  Cover, area_of, is_bare, is_least, limits_wastes, listed, listed_in, replaces_quarter, split_of,
  wastes,
}
import ./ground { Ground }
import ./tile { Level, Levels, Quarter, Tile, area_at }

part proofs/greedy, proofs/rough

pub spec fn exact(requested: Ground, tile: Tile, levels: Levels) -> Cover {
  claim is_bare(result)
  decreases tile.level

  if tile.level <= levels.finest {
    return if requested.needs(tile) { :whole } else { :empty }
  }

  quarters = [
    exact(requested, tile.quarter(0), levels),
    exact(requested, tile.quarter(1), levels),
    exact(requested, tile.quarter(2), levels),
    exact(requested, tile.quarter(3), levels),
  ]

  joined(quarters, tile, levels)
}

// Four tiles that fill their parent are listed as the parent, if its size is allowed.
pub spec fn joined(quarters: [Cover; 4], tile: Tile, levels: Levels) -> Cover {
  if every quarter in quarters { quarter is :empty } { return :empty }
  if tile.level <= levels.coarsest and every quarter in quarters { quarter is :whole } {
    return :whole
  }

  split_of(quarters)
}

// Merges until the list fits, or there's no merge left.
pub spec fn merged(cover: Cover, tile: Tile, levels: Levels, limit: Int) -> Cover {
  decreases listed(cover, tile).size

  if listed(cover, tile).size <= limit { return cover }
  least = least_of(wastes(cover, tile, levels)) else return cover
  merged(after_merge(cover, tile, levels, least), tile, levels, limit)
}

pub spec fn least_of(amounts: [Int]) -> Int? {
  claim is_least(result, amounts)

  last = amounts.last() else return none
  min(last, least_of(amounts[..amounts.size - 1]) else last)
}

// Makes the first merge in the list that wastes this much, and then any that it has made free.
pub spec fn after_merge(cover: Cover, tile: Tile, levels: Levels, waste: Int) -> Cover {
  claim if is_bare(cover) { is_bare(result) }
  claim if wastes(cover, tile, levels).has(waste) {
    0 < listed(result, tile).size < listed(cover, tile).size
      and area_of(listed(result, tile)) == area_of(listed(cover, tile)) + waste
  }

  decreases tile.level

  :split(split) = cover else return cover
  if tile.level == 0 { return cover }
  at = first_with_waste(split.quarters, tile, levels, waste) else return :whole
  changed = after_merge(split.quarters[at], tile.quarter(at), levels, waste)
  quarters = with_quarter(split.quarters, at, changed)
  proof replaces_quarter(split.quarters, quarters, at, tile)
  proof joins_for_free(quarters, tile, levels)
  joined(quarters, tile, levels)
}

pub spec fn first_with_waste(
  quarters: [Cover; 4],
  tile: Tile,
  levels: Levels,
  waste: Int,
) -> Quarter? {
  require tile.level > 0

  if wastes(quarters[0], tile.quarter(0), levels).has(waste) { return 0 }
  if wastes(quarters[1], tile.quarter(1), levels).has(waste) { return 1 }
  if wastes(quarters[2], tile.quarter(2), levels).has(waste) { return 2 }
  if wastes(quarters[3], tile.quarter(3), levels).has(waste) { return 3 }
  none
}

pub spec fn with_quarter(quarters: [Cover; 4], at: Quarter, changed: Cover) -> [Cover; 4] {
  var after = quarters
  after[at] = changed
  after
}
