// A set of tiles, kept as a tree. A Cover doesn't know where it is, so each call is told the tile
// that it stands for. That shape is why no tile in it can contain another.
import ./greedy
import ./tile { Levels, Quarter, Tile }

part proofs/cover

pub type Cover =
  | empty
  | whole  // The tile itself is listed.
  | split(Split)

pub type Split { pub readonly quarters: [Cover; 4], totals: Totals }

// A merge replaces two or more tiles by one of an allowed size that contains them. Its waste is the
// ground that it adds. `least_waste` is none if there's no merge left to make.
pub data Totals { count: Int, area: Int, least_waste: Int? = none }

// The tiles that a cover stands for.
pub spec fn listed(cover: Cover, tile: Tile) -> [Tile] {
  decreases tile.level

  match cover {
    :empty => []
    :whole => [tile]
    :split(split) if tile.level > 0 => {
      listed(split.quarters[0], tile.quarter(0))
        + listed(split.quarters[1], tile.quarter(1))
        + listed(split.quarters[2], tile.quarter(2))
        + listed(split.quarters[3], tile.quarter(3))
    }
    :split(_) => []
  }
}

// The same tree with its totals left at 0, as claims build one.
pub spec fn bare(cover: Cover) -> Cover {
  claim is_bare(result)

  :split(split) = cover else return cover
  split_of([
    bare(split.quarters[0]),
    bare(split.quarters[1]),
    bare(split.quarters[2]),
    bare(split.quarters[3]),
  ])
}

pub spec fn is_bare(cover: Cover) -> Bool {
  :split(split) = cover else return true
  cover == split_of(split.quarters) and every at in 0..4 { is_bare(split.quarters[at]) }
}

pub spec fn split_of(quarters: [Cover; 4]) -> Cover {
  :split(Split { quarters, totals: Totals { count: 0, area: 0 } })
}

pub spec fn all_bare(quarters: [Cover; 4]) -> [Cover; 4] {
  [bare(quarters[0]), bare(quarters[1]), bare(quarters[2]), bare(quarters[3])]
}

// The tiles that the covers of a tile's four quarters stand for.
pub spec fn listed_in(quarters: [Cover; 4], tile: Tile) -> [Tile] {
  if tile.level == 0 { return [] }
  listed(quarters[0], tile.quarter(0))
    + listed(quarters[1], tile.quarter(1))
    + listed(quarters[2], tile.quarter(2))
    + listed(quarters[3], tile.quarter(3))
}

pub spec fn covers(tiles: [Tile], piece: Tile) -> Bool {
  any tile in tiles { tile.contains(piece) }
}

// Whether each of the tiles contains one of the earlier ones.
pub spec fn grew_from(tiles: [Tile], earlier: [Tile]) -> Bool {
  every tile in tiles {
    any each in earlier { tile.contains(each) }
  }
}

pub spec fn are_apart(tiles: [Tile]) -> Bool {
  every j in 0..tiles.size {
    every i in 0..j { tiles[i].is_apart_from(tiles[j]) }
  }
}

pub spec fn are_totals_of(totals: Totals, tiles: [Tile]) -> Bool {
  totals.count == tiles.size and totals.area == area_of(tiles)
}

pub spec fn area_of(tiles: [Tile]) -> Int { tiles.sum(tile => tile.area()) }

// What each possible merge would waste.
pub spec fn wastes(cover: Cover, tile: Tile, levels: Levels) -> [Int] {
  decreases tile.level

  :split(split) = cover else return []
  if tile.level == 0 { return [] }
  tiles = listed(cover, tile)
  wastes(split.quarters[0], tile.quarter(0), levels)
    + wastes(split.quarters[1], tile.quarter(1), levels)
    + wastes(split.quarters[2], tile.quarter(2), levels)
    + wastes(split.quarters[3], tile.quarter(3), levels)
    + if tile.level <= levels.coarsest and tiles.size >= 2 {
      [tile.area() - area_of(tiles)]
    } else {
      []
    }
}

pub spec fn is_least(least: Int?, amounts: [Int]) -> Bool {
  match least {
    none => amounts.is_empty()
    some(found) => amounts.has(found) and every amount in amounts { found <= amount }
  }
}

// Every listed tile has an allowed size, and all the stored totals are right.
pub spec fn is_sound(cover: Cover, tile: Tile, levels: Levels) -> Bool {
  decreases tile.level

  match cover {
    :empty => true
    :whole => levels.finest <= tile.level <= levels.coarsest
    :split(split) => {
      tile.level > levels.finest
        and are_totals_of(split.totals, listed(cover, tile))
        and is_least(split.totals.least_waste, wastes(cover, tile, levels))
        and every at in 0..4 { is_sound(split.quarters[at], tile.quarter(at), levels) }
    }
  }
}

// Makes a tile's cover from those of its quarters. Four whole quarters become one tile if that size
// is allowed, since it wastes nothing.
pub fn Cover.join(take quarters: [Cover; 4], tile: Tile, levels: Levels) -> Cover {
  proved require tile.level > levels.finest
  proved require every at in 0..4 { is_sound(quarters[at], tile.quarter(at), levels) }
  claim is_sound(result, tile, levels)
  claim bare(result) == greedy.joined(all_bare(quarters), tile, levels)

  // It covers the same ground as the quarters did.
  claim every piece: Tile {
    if covers(listed_in(quarters, tile), piece) { covers(listed(result, tile), piece) }
  }

  claim listed(result, tile) == listed_in(quarters, tile)
    or (result is :whole and quarters.all(quarter => quarter is :whole))
  claim listed(result, tile).size <= listed_in(quarters, tile).size
  claim area_of(listed(result, tile)) == area_of(listed_in(quarters, tile))

  if quarters.all(quarter => quarter is :empty) { return :empty }
  if quarters.all(quarter => quarter is :whole) and tile.level <= levels.coarsest { return :whole }

  prove every at in 0..4 {
    0
      <= quarters[at].totals(tile.quarter(at)).count
      <= quarters[at].totals(tile.quarter(at)).area
      <= tile.quarter(at).area()
  } by {
    limits_wastes(quarters[at], tile.quarter(at), levels)
  }

  totals = add_up(quarters, tile, levels)
  :split(Split { quarters, totals })
}

fn add_up(quarters: [Cover; 4], tile: Tile, levels: Levels) -> Totals {
  var totals = Totals { count: 0, area: 0 }
  for at, quarter in quarters {
    part = quarter.totals(tile.quarter(at))
    totals.count += part.count
    totals.area += part.area
    totals.least_waste = lesser(totals.least_waste, part.least_waste)
  }

  if tile.level <= levels.coarsest and totals.count >= 2 {
    totals.least_waste = lesser(totals.least_waste, tile.area() - totals.area)
  }

  totals
}

fn lesser(a: Int?, b: Int?) -> Int? {
  if (a, b) is (some(first), some(second)) { min(first, second) } else { a else b }
}

// Makes the merge that wastes least, or the first of them in the list, and then any that it has
// made free.
pub fn Cover.merge_cheapest(take self, tile: Tile, levels: Levels) -> Cover {
  proved require is_sound(self, tile, levels) and not wastes(self, tile, levels).is_empty()
  claim is_sound(result, tile, levels)
  claim listed(result, tile).size < listed(self, tile).size

  // No ground is lost.
  claim every piece: Tile {
    if covers(listed(self, tile), piece) { covers(listed(result, tile), piece) }
  }

  // No tile is added where there was none.
  claim grew_from(listed(result, tile), listed(self, tile))

  // No other merge would have added less ground.
  claim is_least(
    area_of(listed(result, tile)) - area_of(listed(self, tile)),
    wastes(self, tile, levels),
  )

  // It's the merge that the rule names.
  claim @totals(tile).least_waste is some(least)
    and bare(result) == greedy.after_merge(bare(self), tile, levels, least)

  spec original = self
  proof picks_first_quarter(self, tile, levels)
  proof stays_inside(self, tile)
  proof finds_least_waste(self, tile, levels)
  :split(split) = take self else panic("only a split tile has anything to merge")
  least_waste = split.totals.least_waste
  var quarters = take split.quarters
  at = quarters.find_where(quarter => quarter.least_waste() == least_waste) else return :whole
  spec before = quarters
  quarters[at] = replace(edit quarters[at], :empty).merge_cheapest(tile.quarter(at), levels)
  proof replaces_quarter(before, quarters, at, tile)
  proof merges_in_quarter(original, quarters, at, tile, levels)
  Cover.join(quarters, tile, levels)
}

fn Cover.least_waste(self) -> Int? {
  if self is :split(split) { split.totals.least_waste } else { none }
}

pub fn Cover.totals(self, tile: Tile) -> Totals {
  match self {
    :empty => Totals { count: 0, area: 0 }
    :whole => Totals { count: 1, area: tile.area() }
    :split(split) => split.totals
  }
}

// Whether a listed tile contains the piece.
pub fn Cover.has(self, tile: Tile, piece: Tile) -> Bool {
  claim result == covers(listed(self, tile), piece)
  decreases tile.level

  proof stays_inside(self, tile)
  if not tile.encloses(piece) { return false }
  :split(split) = self else return self is :whole
  tile.level > 0
    and (split.quarters[0].has(tile.quarter(0), piece)
      or split.quarters[1].has(tile.quarter(1), piece)
      or split.quarters[2].has(tile.quarter(2), piece)
      or split.quarters[3].has(tile.quarter(3), piece))
}

pub fn Cover.add_tiles_to(self, edit tiles: List<Tile>, tile: Tile) {
  proved require any levels: Levels { is_sound(self, tile, levels) }
  claim tiles == old tiles + listed(self, tile)

  match self {
    :empty => {}
    :whole => tiles.push(tile)
    :split(split) => for at, quarter in split.quarters {
      quarter.add_tiles_to(edit tiles, tile.quarter(at))
    }
  }
}
