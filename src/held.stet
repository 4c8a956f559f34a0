// The tiles that the user already has, kept as a tree, so that any tile can find those near it.
import ./cover { are_apart, area_of }
import ./ground { are_map_tiles }
import ./tile { Quarter, Tile }

part proofs/held

// The held tiles that overlap one tile of the map.
pub type Held {
  pub readonly area: Tile,
  node: Node,
  pub readonly tiles: ProofOnly<List<Tile>>,  // all of them, wherever they are
}
  claim @area.is_on_grid() and every each in @tiles { each.is_on_grid() }
  claim stands_for(@node, @tiles, @area)

// A tile that's alone needs no branches down to it, so scattered small ones take little memory.
type Node = nothing | one(Frozen<Tile>) | split(Frozen<[Node; 4]>)

pub spec fn are_apart_from(tiles: [Tile], area: Tile) -> Bool {
  every tile in tiles { tile.is_apart_from(area) }
}

// Whether it's one of the tiles, and contains all the others that overlap the area.
pub spec fn is_alone(only: Tile, tiles: [Tile], area: Tile) -> Bool {
  tiles.has(only)
    and only.is_on_grid()
    and every tile in tiles { only.contains(tile) or tile.is_apart_from(area) }
}

// Whether it's one of the tiles, and isn't inside another.
pub spec fn is_outermost(tile: Tile, tiles: [Tile]) -> Bool {
  tiles.has(tile) and every other in tiles { other == tile or not other.contains(tile) }
}

// Whether `dropped` has just the held tiles that are inside a listed one, and no other held one.
pub spec fn are_replaced(dropped: [Tile], held: [Tile], listed: [Tile]) -> Bool {
  every tile: Tile {
    dropped.has(tile) == (is_outermost(tile, held) and cover.covers(listed, tile))
  }
}

// Whether `found` has just the outermost tiles that are in the area, once each.
pub spec fn are_outermost_in(found: [Tile], tiles: [Tile], area: Tile) -> Bool {
  (every each in found { is_outermost(each, tiles) and area.contains(each) })
    and (every each in tiles {
      if is_outermost(each, tiles) and area.contains(each) { found.has(each) }
    })
    and are_apart(found)
    and area_of(found) <= area.area()
}

// The tiles may come in any order, repeat, or contain one another.
pub fn Held.new(tiles: [Tile], map: Tile) -> Held {
  proved require map.is_on_grid() and are_map_tiles(tiles, map, map.level)
  claim result.area == map and result.tiles == tiles

  Held { area: map, node: node_of(tiles, map, proof_only(tiles)), tiles: proof_only(tiles) }
}

fn node_of(inside: [Tile], area: Tile, tiles: ProofOnly<List<Tile>>) -> Node {
  proved require are_inside(inside, tiles, area)
  claim stands_for(result, tiles, area)
  decreases area.level

  largest = inside.max_by(each => each.level) else return :nothing
  if inside.all(each => largest.encloses(each)) { return :one(Frozen.of(largest)) }
  quarters = [
    node_of(in_quarter(inside, area, 0, tiles), area.quarter(0), tiles),
    node_of(in_quarter(inside, area, 1, tiles), area.quarter(1), tiles),
    node_of(in_quarter(inside, area, 2, tiles), area.quarter(2), tiles),
    node_of(in_quarter(inside, area, 3, tiles), area.quarter(3), tiles),
  ]

  prove not cover.covers(tiles, area)
  :split(Frozen.of(quarters))
}

fn in_quarter(inside: [Tile], area: Tile, at: Quarter, tiles: ProofOnly<List<Tile>>) -> List<Tile> {
  proved require are_inside(inside, tiles, area) and not inside.has(area) and area.level > 0
  claim are_inside(result, tiles, area.quarter(at))

  part = area.quarter(at)
  proof tile.quarters_are_on_grid(area, at)
  prove every each in inside { part.contains(each) or each.is_apart_from(part) } by {
    tile.nests(each, part)
  }

  inside.filter(each => part.encloses(each))
}

pub fn Held.quarter(self, quarter: Quarter) -> Held {
  require @area.level > 0
  claim result.area == @area.quarter(quarter) and result.tiles == @tiles

  part = @area.quarter(quarter)
  proof tile.quarters_are_on_grid(@area, quarter)
  node: Node = match @node {
    :nothing => :nothing
    :one(only) => {
      proof tile.nests_either_way(only, part)
      if only.encloses(part) or part.encloses(only) { :one(only) } else { :nothing }
    }
    :split(quarters) => quarters.value[quarter]
  }

  Held { area: part, node, tiles: @tiles }
}

pub fn Held.is_empty(self) -> Bool {
  claim if result { are_apart_from(@tiles, @area) }

  @node is :nothing
}

// Whether one held tile has all of the area. Several that only fill it together don't count.
pub fn Held.is_full(self) -> Bool {
  claim result == cover.covers(@tiles, @area)
  claim if @area.level == 0 { result or @is_empty() }

  @node is :one(only) and only.encloses(@area)
}

// If the area is partly held, and by just one tile, that tile.
pub fn Held.only(self) -> Tile? {
  claim if result is some(only) {
    is_alone(only, @tiles, @area) and @area.contains(only) and only.level < @area.level
  }

  if @node is :one(only) and only.level < @area.level { only } else { none }
}

// Each held tile in the area that isn't inside another, once, in the order of their quarters.
pub fn Held.outermost(self) -> List<Tile> {
  claim are_outermost_in(result, @tiles, @area)
  decreases @area.level

  match @node {
    :nothing => []
    :one(only) => if @area.encloses(only) { [only] } else { [] }
    :split(_) => {
      (a, b) = (@quarter(0).outermost(), @quarter(1).outermost())
      (c, d) = (@quarter(2).outermost(), @quarter(3).outermost())
      proof join_outermost(a, b, c, d, @tiles, @area)
      a + b + c + d
    }
  }
}
