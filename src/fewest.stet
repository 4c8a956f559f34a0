// Chooses sides for the lines with no width, so that they need as few tiles of one level as any
// choice could.
import ./gap { Gap }
import ./ground { Ground }
import ./hairlines { Step }
import ./pairs { Pair }
import ./planner
import ./position { Position }
import ./strip { Strip, are_following }
import ./tile { Coordinate, Level, Levels, Tile }

part proofs/fewest

pub data Fewest { tiles: List<Tile>, strips: List<Strip> }

// Whether the tiles are of this level, and have all that's needed if the lines take these sides.
pub spec fn Fewest.is_enough_for(self, asked: Ground, level: Level) -> Bool {
  requested = Ground { ..asked, strips: @strips }
  requested.is_valid()
    and planner.is_acceptable(@tiles, requested, Levels { finest: level, coarsest: level })
}

pub fn at_level(gap: Gap, strips: [Strip], level: Level) -> Fewest {
  proved require gap.view.tile == gap.view.ground.map and level <= gap.view.tile.level
  proved require strips == gap.view.ground.strips

  spec requested = gap.view.ground
  spec asked = Ground { ..requested, strips: [] }
  claim result.is_enough_for(asked, level)
    and asked.takes_at_least_on_any_sides(result.tiles.size, level)

  map = gap.view.tile
  pieces = cut_all(strips, map, level)
  var wanted = pieces.map(piece => tiles_beside(piece, map, level))
  proof are_all_wanted(pieces, requested, level)
  add_lacking(edit wanted, gap, level)

  choice = pairs.choose(wanted)
  proof takes_one_for_each(choice.separate, requested, level)
  taken = Set.of(choice.taken)
  turned = pieces.map(piece => toward(taken, piece, map, level))
  proof follow_alike(pieces, turned)
  spec chosen = Ground { ..requested, strips: turned }
  prove chosen.is_valid()
  prove every each in choice.taken { each.is_on_grid() and each.level == level }
  prove has_lacking(choice.taken, chosen, level)

  // Each piece has a taken tile on the side that it's now on.
  prove every piece in turned { is_served(piece, choice.taken, level) }
  proof miss_nothing(choice.taken, chosen, level)
  Fewest { tiles: choice.taken, strips: turned }
}

// Adds each tile of this level that has a missing point strictly inside, as a pair with itself.
fn add_lacking(edit wanted: List<Pair>, gap: Gap, level: Level) {
  proved require gap.view.tile.is_on_grid() and level <= gap.view.tile.level
  proved require every pair in wanted { is_wanted(pair, gap.view.ground, level) }
  claim every pair in wanted { is_wanted(pair, gap.view.ground, level) }
  claim every pair in old wanted { wanted.has(pair) }
  claim every part: Tile {
    if part.is_on_grid()
        and part.level == level
        and gap.view.tile.contains(part)
        and gap.view.ground.lacks_inside(part) {
      wanted.has(Pair { first: part, second: part })
    }
  }

  decreases gap.view.tile.level

  if not gap.lacks_inside() { return }
  if gap.view.tile.level == level {
    proof lacking_is_wanted(gap.view.tile, gap.view.ground)
    wanted.push(Pair { first: gap.view.tile, second: gap.view.tile })
    return
  }

  for at in 0..4 {
    invariant every part: Tile {
      if part.is_on_grid()
          and part.level == level
          and gap.view.ground.lacks_inside(part)
          and any done in 0..at { gap.view.tile.quarter(done).contains(part) } {
        wanted.has(Pair { first: part, second: part })
      }
    }

    add_lacking(edit wanted, gap.quarter(at), level)
  }

  proof tile.parts_are_in_quarters(gap.view.tile)
}

// Cuts the strips that are on this level's borders into a piece for each tile that they pass.
fn cut_all(strips: [Strip], map: Tile, level: Level) -> List<Strip> {
  proved require every each in strips { each.is_on(map) }
  claim every piece in result { piece.is_on(map) and is_cut(piece, level) }
  claim every step: Step { are_following(result, step) == are_following(strips, step) }

  var pieces = List<Strip>()
  for whole in strips { pieces.append(cut(whole, map, level)) }

  pieces
}

fn cut(whole: Strip, map: Tile, level: Level) -> List<Strip> {
  proved require whole.is_on(map)
  claim every piece in result { piece.is_on(map) and is_cut(piece, level) }
  claim every step: Step { are_following(result, step) == whole.follows(step) }

  if not is_border(whole.border, level) { return [whole] }
  var pieces = List<Strip>(), start = whole.start
  while start < whole.end {
    decreases whole.end - start

    end = min(Tile.around(start, 0, level).right(), whole.end)
    pieces.push(Strip { ..whole, start, end })
    start = end
  }

  pieces
}

fn is_border(at: Coordinate, level: Level) -> Bool { (at >> level) << level == at }

// The tiles on the two sides of a strip's first step. Inside a tile, or at the map's edge, they're
// the same.
fn tiles_beside(piece: Strip, map: Tile, level: Level) -> Pair {
  proved require piece.is_on(map)
  claim result.is_valid()

  (before, after) = (max(piece.border - 1, 0), min(piece.border, map.side() - 1))
  Pair { first: tile_along(piece, before, level), second: tile_along(piece, after, level) }
}

fn tile_along(piece: Strip, across: Coordinate, level: Level) -> Tile {
  require across < tile.max_side

  if piece.is_level {
    Tile.around(piece.start, across, level)
  } else {
    Tile.around(across, piece.start, level)
  }
}

// Turns a piece if the tile on its usual side isn't taken.
fn toward(taken: Set<Tile>, piece: Strip, map: Tile, level: Level) -> Strip {
  proved require piece.is_on(map)
  claim result.is_on(map) and result == Strip { ..piece, is_turned: result.is_turned }
  claim if taken.has(tiles_beside(piece, map, level).first)
      or taken.has(tiles_beside(piece, map, level).second) {
    taken.has(first_tile(result, level))
  }

  if piece.border == 0 or piece.border == map.side() { return piece }
  Strip { ..piece, is_turned: not taken.has(tile_along(piece, piece.border, level)) }
}
