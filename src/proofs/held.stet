// How the tree stands for the held tiles.
part of held

spec fn stands_for(node: Node, tiles: [Tile], area: Tile) -> Bool {
  decreases area.level

  match node {
    :nothing => are_apart_from(tiles, area)
    :one(only) => is_alone(only, tiles, area) and (only.contains(area) or area.contains(only))
    :split(quarters) => {
      area.level > 0
        and not cover.covers(tiles, area)
        and every at in 0..4 { stands_for(quarters.value[at], tiles, area.quarter(at)) }
    }
  }
}

// Whether `inside` has all of the tiles that overlap the area, and they're all inside it.
spec fn are_inside(inside: [Tile], tiles: [Tile], area: Tile) -> Bool {
  area.is_on_grid()
    and (every each in inside {
      each.is_on_grid() and area.contains(each) and tiles.has(each)
    })
    and every each in tiles { inside.has(each) or each.is_apart_from(area) }
}

proof fn join_outermost(a: [Tile], b: [Tile], c: [Tile], d: [Tile], tiles: [Tile], area: Tile) {
  require area.is_on_grid(), area.level > 0, not cover.covers(tiles, area)
  require every each in tiles { each.is_on_grid() }
  require are_outermost_in(a, tiles, area.quarter(0)), are_outermost_in(b, tiles, area.quarter(1))
  require are_outermost_in(c, tiles, area.quarter(2)), are_outermost_in(d, tiles, area.quarter(3))
  claim are_outermost_in(a + b + c + d, tiles, area)

  cover.joins_apart(a, b)
  cover.joins_apart(a + b, c)
  cover.joins_apart(a + b + c, d)
  prove every each in tiles {
    if is_outermost(each, tiles) and area.contains(each) { (a + b + c + d).has(each) }
  } by {
    tile.parts_are_in_quarters(area)
  }
}
