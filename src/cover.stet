// A set of tiles, kept as a tree. A Cover doesn't know where it is, so each call is told the tile
// that it stands for. That shape is why no tile in it can contain another.
import ./tile { Levels, Tile }

part proofs/cover

pub type Cover =
  | empty
  | whole  // The tile itself is listed.
  | split(Split)

pub type Split { quarters: [Cover; 4], totals: Totals }

pub data Totals { count: Int, area: Int }

// The tiles that a cover stands for.
pub spec fn listed(cover: Cover, tile: Tile) -> [Tile] {
  decreases tile.level

  match cover {
    :empty => []
    :whole => [tile]
    :split(split) if tile.level > 0 => {
      listed(split.quarters[0], tile.quarter(0))
        + listed(split.quarters[1], tile.quarter(1))
        + listed(split.quarters[2], tile.quarter(2))
        + listed(split.quarters[3], tile.quarter(3))
    }
    :split(_) => []
  }
}

// The tiles that the covers of a tile's four quarters stand for.
spec fn listed_in(quarters: [Cover; 4], tile: Tile) -> [Tile] {
  if tile.level == 0 { return [] }
  listed(quarters[0], tile.quarter(0))
    + listed(quarters[1], tile.quarter(1))
    + listed(quarters[2], tile.quarter(2))
    + listed(quarters[3], tile.quarter(3))
}

pub spec fn covers(tiles: [Tile], piece: Tile) -> Bool {
  any tile in tiles { tile.contains(piece) }
}

pub spec fn are_apart(tiles: [Tile]) -> Bool {
  every j in 0..tiles.size {
    every i in 0..j { tiles[i].is_apart_from(tiles[j]) }
  }
}

pub spec fn are_totals_of(totals: Totals, tiles: [Tile]) -> Bool {
  totals.count == tiles.size and totals.area == area_of(tiles)
}

pub spec fn area_of(tiles: [Tile]) -> Int { tiles.sum(tile => tile.area()) }

// Every listed tile has an allowed size, and all the stored totals are right.
pub spec fn is_sound(cover: Cover, tile: Tile, levels: Levels) -> Bool {
  decreases tile.level

  match cover {
    :empty => true
    :whole => levels.finest <= tile.level <= levels.coarsest
    :split(split) => {
      tile.level > levels.finest
        and are_totals_of(split.totals, listed(cover, tile))
        and every at in 0..4 { is_sound(split.quarters[at], tile.quarter(at), levels) }
    }
  }
}

// Makes a tile's cover from those of its quarters. Four whole quarters become one tile if that size
// is allowed, since it wastes nothing.
pub fn Cover.join(take quarters: [Cover; 4], tile: Tile, levels: Levels) -> Cover {
  proved require tile.level > levels.finest
  proved require every at in 0..4 { is_sound(quarters[at], tile.quarter(at), levels) }
  claim is_sound(result, tile, levels)

  // It covers the same ground as the quarters did.
  claim every piece: Tile {
    if covers(listed_in(quarters, tile), piece) { covers(listed(result, tile), piece) }
  }

  claim area_of(listed(result, tile)) == area_of(listed_in(quarters, tile))

  if quarters.all(quarter => quarter is :empty) { return :empty }
  if quarters.all(quarter => quarter is :whole) and tile.level <= levels.coarsest { return :whole }

  totals = add_up(quarters, tile)
  :split(Split { quarters, totals })
}

fn add_up(quarters: [Cover; 4], tile: Tile) -> Totals {
  var totals = Totals { count: 0, area: 0 }
  for at, quarter in quarters {
    part = quarter.totals(tile.quarter(at))
    totals.count += part.count
    totals.area += part.area
  }

  totals
}

pub fn Cover.totals(self, tile: Tile) -> Totals {
  match self {
    :empty => Totals { count: 0, area: 0 }
    :whole => Totals { count: 1, area: tile.area() }
    :split(split) => split.totals
  }
}

pub fn Cover.add_tiles_to(self, edit tiles: List<Tile>, tile: Tile) {
  claim tiles == old tiles + listed(self, tile)

  match self {
    :empty => {}
    :whole => tiles.push(tile)
    :split(split) => for at, quarter in split.quarters {
      quarter.add_tiles_to(edit tiles, tile.quarter(at))
    }
  }
}
