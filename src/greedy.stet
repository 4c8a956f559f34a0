// What the planner has to end with: start from every finest tile that's needed, and make the merge
// that wastes least until the list fits. It's far too slow to run, and only claims use it.
import ./cover { Cover, is_bare, split_of }
import ./ground { Ground }
import ./tile { Levels, Tile }

part proofs/greedy

pub spec fn exact(requested: Ground, tile: Tile, levels: Levels) -> Cover {
  claim is_bare(result)
  decreases tile.level

  if tile.level <= levels.finest {
    return if requested.needs(tile) { :whole } else { :empty }
  }

  quarters = [
    exact(requested, tile.quarter(0), levels),
    exact(requested, tile.quarter(1), levels),
    exact(requested, tile.quarter(2), levels),
    exact(requested, tile.quarter(3), levels),
  ]

  joined(quarters, tile, levels)
}

// Four tiles that fill their parent are listed as the parent, if its size is allowed.
pub spec fn joined(quarters: [Cover; 4], tile: Tile, levels: Levels) -> Cover {
  if every quarter in quarters { quarter is :empty } { return :empty }
  if tile.level <= levels.coarsest and every quarter in quarters { quarter is :whole } {
    return :whole
  }

  split_of(quarters)
}
