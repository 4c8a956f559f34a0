// Chooses sides for the lines with no width, so that they need as few tiles of one level as any
// choice could.
import ./ground { Ground }
import ./hairlines { Step }
import ./pairs { Pair }
import ./position { Position }
import ./strip { Strip, are_following }
import ./tile { Coordinate, Level, Tile }
import ./view { View }

part proofs/fewest

pub data Fewest { count: Int, strips: List<Strip> }

// It's proved that no list is shorter than `count`. That these strips need no more is left to the
// caller to check.
pub fn at_level(view: View, strips: [Strip], level: Level) -> Fewest {
  proved require view.tile == view.ground.map and level <= view.tile.level
  proved require strips == view.ground.strips

  spec requested = view.ground
  claim Ground { shapes: requested.shapes, map: requested.map }.takes_at_least(result.count, level)
  claim Ground { ..requested, strips: result.strips }.is_valid()

  map = view.tile
  pieces = cut_all(strips, map, level)
  var wanted = pieces.map(piece => tiles_beside(piece, map, level))
  proof are_all_wanted(pieces, requested, level)
  add_entered(edit wanted, view, level)

  choice = pairs.choose(wanted)
  proof takes_one_for_each(choice.separate, requested, level)
  turned = pieces.map(piece => toward(choice.taken, piece, map, level))
  proof follow_alike(pieces, turned)
  Fewest { count: choice.separate.size, strips: turned }
}

// Adds each tile of this level that has a requested point strictly inside, as a pair with itself.
fn add_entered(edit wanted: List<Pair>, view: View, level: Level) {
  proved require view.tile.is_on_grid() and level <= view.tile.level
  proved require every pair in wanted { is_wanted(pair, view.ground, level) }
  claim every pair in wanted { is_wanted(pair, view.ground, level) }
  decreases view.tile.level

  if not view.is_entered() { return }
  if view.tile.level == level {
    proof entered_is_wanted(view.tile, view.ground)
    wanted.push(Pair { first: view.tile, second: view.tile })
    return
  }

  for at in 0..4 {
    proof tile.quarters_are_on_grid(view.tile, at)
    add_entered(edit wanted, view.quarter(at), level)
  }
}

// Cuts the strips that are on this level's borders into a piece for each tile that they pass.
fn cut_all(strips: [Strip], map: Tile, level: Level) -> List<Strip> {
  proved require every each in strips { each.is_on(map) }
  claim every piece in result { piece.is_on(map) }
  claim every step: Step { are_following(result, step) == are_following(strips, step) }

  var pieces = List<Strip>()
  for whole in strips { pieces.append(cut(whole, map, level)) }

  pieces
}

fn cut(whole: Strip, map: Tile, level: Level) -> List<Strip> {
  proved require whole.is_on(map)
  claim every piece in result { piece.is_on(map) }
  claim every step: Step { are_following(result, step) == whole.follows(step) }

  if whole.border % tile.side_at(level) != 0 { return [whole] }
  var pieces = List<Strip>(), start = whole.start
  while start < whole.end {
    decreases whole.end - start

    end = min(Tile.around(start, 0, level).right(), whole.end)
    pieces.push(Strip { ..whole, start, end })
    start = end
  }

  pieces
}

// The tiles on the two sides of a strip's first step. Inside a tile, or at the map's edge, they're
// the same.
fn tiles_beside(piece: Strip, map: Tile, level: Level) -> Pair {
  proved require piece.is_on(map)

  (before, after) = (max(piece.border - 1, 0), min(piece.border, map.side() - 1))
  Pair { first: tile_along(piece, before, level), second: tile_along(piece, after, level) }
}

fn tile_along(piece: Strip, across: Coordinate, level: Level) -> Tile {
  require across < tile.max_side

  if piece.is_level {
    Tile.around(piece.start, across, level)
  } else {
    Tile.around(across, piece.start, level)
  }
}

// Turns a piece if the tile on its usual side isn't taken.
fn toward(taken: Set<Tile>, piece: Strip, map: Tile, level: Level) -> Strip {
  proved require piece.is_on(map)
  claim result.is_on(map) and result == Strip { ..piece, is_turned: result.is_turned }

  if piece.border == 0 or piece.border == map.side() { return piece }
  Strip { ..piece, is_turned: not taken.has(tile_along(piece, piece.border, level)) }
}
