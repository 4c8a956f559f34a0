// Facts about the tiles that a cover stands for.
part of cover

pub proof fn stays_inside(cover: Cover, tile: Tile) {
  claim every each in listed(cover, tile) { tile.contains(each) }
}

pub proof fn never_overlaps(cover: Cover, tile: Tile) {
  claim are_apart(listed(cover, tile))

  if cover is :split(split) and tile.level > 0 {
    prove every at in 0..4 { are_apart(listed(split.quarters[at], tile.quarter(at))) } by {
      never_overlaps(split.quarters[at], tile.quarter(at))
    }

    stays_inside(split.quarters[0], tile.quarter(0))
    stays_inside(split.quarters[1], tile.quarter(1))
    stays_inside(split.quarters[2], tile.quarter(2))
    stays_inside(split.quarters[3], tile.quarter(3))
    a = listed(split.quarters[0], tile.quarter(0))
    b = listed(split.quarters[1], tile.quarter(1))
    c = listed(split.quarters[2], tile.quarter(2))
    d = listed(split.quarters[3], tile.quarter(3))

    // Each quarter's tiles are apart from those of the quarters before it.
    joins_apart(a, b)
    joins_apart(a + b, c)  // The prover can do without this one, but it's part of the argument.
    joins_apart(a + b + c, d)
  }
}

pub proof fn joins_apart(first: [Tile], second: [Tile]) {
  require are_apart(first), are_apart(second)
  require every a in first {
    every b in second { a.is_apart_from(b) }
  }

  claim are_apart(first + second)
}

pub proof fn has_allowed_sizes(cover: Cover, tile: Tile, levels: Levels) {
  require is_sound(cover, tile, levels)
  claim every each in listed(cover, tile) { levels.finest <= each.level <= levels.coarsest }
}

// The least waste is a quarter's, or else that of merging the whole tile.
proof fn finds_least_waste(cover: Cover, tile: Tile, levels: Levels) {
  require is_sound(cover, tile, levels), not wastes(cover, tile, levels).is_empty()
  claim cover is :split(split)
    and ((any at in 0..4 { split.quarters[at].least_waste() == cover.least_waste() })
      or (tile.level <= levels.coarsest
        and listed(cover, tile).size >= 2
        and cover.least_waste() == tile.area() - area_of(listed(cover, tile))))
}

pub proof fn replaces_quarter(before: [Cover; 4], after: [Cover; 4], changed: Int, tile: Tile) {
  require tile.level > 0, 0 <= changed < 4
  require every at in 0..4 { at == changed or after[at] == before[at] }

  spec was = listed(before[changed], tile.quarter(changed))
  spec now = listed(after[changed], tile.quarter(changed))
  claim listed_in(after, tile).size - listed_in(before, tile).size == now.size - was.size
  claim area_of(listed_in(after, tile)) - area_of(listed_in(before, tile))
    == area_of(now) - area_of(was)
  claim if grew_from(now, was) { grew_from(listed_in(after, tile), listed_in(before, tile)) }
  claim every piece: Tile {
    if covers(listed_in(before, tile), piece) {
      covers(listed_in(after, tile), piece) or (covers(was, piece) and not covers(now, piece))
    }
  }
}

pub proof fn stays_on_grid(cover: Cover, whole: Tile) {
  require whole.is_on_grid()
  claim every each in listed(cover, whole) { each.is_on_grid() }
  decreases whole.level

  if cover is :split(split) and whole.level > 0 {
    prove every at in 0..4 {
      every each in listed(split.quarters[at], whole.quarter(at)) { each.is_on_grid() }
    } by {
      tile.quarters_are_on_grid(whole, at)
      stays_on_grid(split.quarters[at], whole.quarter(at))
    }
  }
}

// If only one size of tile is allowed, there's nothing to merge.
pub proof fn has_no_merges(cover: Cover, tile: Tile, levels: Levels) {
  require is_sound(cover, tile, levels), levels.finest == levels.coarsest
  claim wastes(cover, tile, levels).is_empty()
}

pub proof fn ignores_totals(cover: Cover, tile: Tile, levels: Levels) {
  claim listed(bare(cover), tile) == listed(cover, tile)
  claim wastes(bare(cover), tile, levels) == wastes(cover, tile, levels)
  decreases tile.level

  if cover is :split(split) and tile.level > 0 {
    ignores_totals(split.quarters[0], tile.quarter(0), levels)
    ignores_totals(split.quarters[1], tile.quarter(1), levels)
    ignores_totals(split.quarters[2], tile.quarter(2), levels)
    ignores_totals(split.quarters[3], tile.quarter(3), levels)
  }
}

// The stored least wastes lead to the same quarter as looking through all the merges would.
proof fn picks_first_quarter(cover: Cover, tile: Tile, levels: Levels) {
  require is_sound(cover, tile, levels), not wastes(cover, tile, levels).is_empty()
  claim cover is :split(split)
    and cover.least_waste() is some(least)
    and greedy.first_with_waste(all_bare(split.quarters), tile, levels, least)
      == split.quarters.find_where(quarter => quarter.least_waste() == least)

  if cover is :split(split) and cover.least_waste() is some(least) {
    prove every at in 0..4 {
      wastes(bare(split.quarters[at]), tile.quarter(at), levels).has(least)
        == (split.quarters[at].least_waste() == least)
    } by {
      ignores_totals(split.quarters[at], tile.quarter(at), levels)
    }
  }
}

proof fn merges_in_quarter(
  cover: Cover,
  after: [Cover; 4],
  changed: Quarter,
  tile: Tile,
  levels: Levels,
) {
  require tile.level > 0
  require cover is :split(split)
    and cover.least_waste() is some(least)
    and greedy.first_with_waste(all_bare(split.quarters), tile, levels, least) == changed
    and bare(after[changed])
      == greedy.after_merge(bare(split.quarters[changed]), tile.quarter(changed), levels, least)
    and every at in 0..4 { at == changed or after[at] == split.quarters[at] }
  claim cover.least_waste() is some(least)
    and greedy.after_merge(bare(cover), tile, levels, least)
      == greedy.joined(all_bare(after), tile, levels)

  if cover is :split(split) and cover.least_waste() is some(least) {
    prove bare(cover) == split_of(all_bare(split.quarters))
  }
}

// No merge wastes more than all the ground that's left out.
pub proof fn limits_wastes(cover: Cover, tile: Tile, levels: Levels) {
  spec tiles = listed(cover, tile)
  claim tiles.size <= area_of(tiles) <= tile.area()
  claim every waste in wastes(cover, tile, levels) { waste <= tile.area() - area_of(tiles) }

  decreases tile.level

  if cover is :split(split) and tile.level > 0 {
    limits_wastes(split.quarters[0], tile.quarter(0), levels)
    limits_wastes(split.quarters[1], tile.quarter(1), levels)
    limits_wastes(split.quarters[2], tile.quarter(2), levels)
    limits_wastes(split.quarters[3], tile.quarter(3), levels)
  }
}
