// Each pair has a missing point that no other tile has. So a list needs a tile of its own for
// each pair, if the pairs have no tile in common.
part of fewest

spec fn is_wanted(pair: Pair, requested: Ground, level: Level) -> Bool {
  opaque

  pair.is_valid()
    and pair.first.is_on_grid()
    and pair.second.is_on_grid()
    and pair.first.level == level
    and pair.second.level == level
    and any p: Position { requested.lacks(p) and is_only_in(p, pair, requested.map) }
}

spec fn is_only_in(p: Position, pair: Pair, map: Tile) -> Bool {
  every other: Tile {
    if map.contains(other) and p.is_in(other) {
      not other.is_apart_from(pair.first) or not other.is_apart_from(pair.second)
    }
  }
}

proof fn lacking_is_wanted(lacking: Tile, requested: Ground) {
  spec pair = Pair { first: lacking, second: lacking }

  require lacking.is_on_grid(), requested.map.contains(lacking), requested.lacks_inside(lacking)

  claim is_wanted(pair, requested, lacking.level)
}

proof fn are_all_wanted(pieces: [Strip], requested: Ground, level: Level) {
  require requested.is_valid(), every piece in pieces { piece.is_on(requested.map) }
  require every step: Step {
    are_following(pieces, step) == are_following(requested.strips, step)
  }

  claim every piece in pieces {
    is_wanted(tiles_beside(piece, requested.map, level), requested, level)
  } by {
    step = piece.step_at(piece.start)
    ground.lacks_middle_of_step(requested, step)  // That middle is only in these two tiles.
  }
}

proof fn follow_alike(pieces: [Strip], turned: [Strip]) {
  require pieces.size == turned.size
  require every at in 0..pieces.size {
    turned[at] == Strip { ..pieces[at], is_turned: turned[at].is_turned }
  }

  claim every step: Step { are_following(turned, step) == are_following(pieces, step) }
}

proof fn takes_one_for_each(separate: [Pair], requested: Ground, level: Level) {
  spec asked = Ground { ..requested, strips: [] }

  require pairs.are_separate(separate), every pair in separate { is_wanted(pair, requested, level) }

  claim asked.takes_at_least_on_any_sides(separate.size, level)

  prove every tiles: List<Tile> {
    if ground.are_map_tiles(tiles, asked.map, level) and asked.is_covered_by(tiles) {
      tiles.size >= separate.size
    }
  } by {
    larger = tiles.map(each => Tile.around(each.left, each.top, level))
    prove every pair in separate { larger.has(pair.first) or larger.has(pair.second) } by {
      has_one_of(pair, tiles, larger, requested, level)
    }

    pigeonhole(
      separate,
      pair => if larger.has(pair.first) { pair.first } else { pair.second },
      larger,
    )
  }
}

proof fn has_one_of(pair: Pair, tiles: [Tile], larger: [Tile], requested: Ground, level: Level) {
  spec asked = Ground { ..requested, strips: [] }

  require is_wanted(pair, requested, level)
  require ground.are_map_tiles(tiles, asked.map, level), asked.is_covered_by(tiles)
  require larger == tiles.map(each => Tile.around(each.left, each.top, level))

  claim larger.has(pair.first) or larger.has(pair.second)

  prove every p: Position {
    if requested.lacks(p) and is_only_in(p, pair, requested.map) {
      larger.has(pair.first) or larger.has(pair.second)
    }
  } by {
    if tiles.find_where(each => p.is_in(each)) is some(at) {
      tile.nests(tiles[at], pair.first)
      tile.nests(tiles[at], pair.second)
      tile.nests(larger[at], pair.first)
      tile.nests(larger[at], pair.second)
    }
  }
}

// A piece that's on one of the level's borders passes just one tile.
spec fn is_cut(piece: Strip, level: Level) -> Bool {
  not is_border(piece.border, level) or piece.end <= Tile.around(piece.start, 0, level).right()
}

// The tile that has a piece's first square.
spec fn first_tile(piece: Strip, level: Level) -> Tile {
  require 0 <= piece.border - Int(piece.is_turned) < tile.max_side

  tile_along(piece, piece.border - Int(piece.is_turned), level)
}

spec fn is_served(piece: Strip, tiles: [Tile], level: Level) -> Bool {
  0 <= piece.border - Int(piece.is_turned) < tile.max_side
    and is_cut(piece, level)
    and tiles.has(first_tile(piece, level))
}

spec fn has_lacking(tiles: [Tile], requested: Ground, level: Level) -> Bool {
  every part: Tile {
    if part.is_on_grid()
        and part.level == level
        and requested.map.contains(part)
        and requested.lacks_inside(part) {
      tiles.has(part)
    }
  }
}

// A needed square is in a tile that lacks a point inside, or else is beside a piece on a border.
proof fn miss_nothing(tiles: [Tile], requested: Ground, level: Level) {
  require requested.is_valid(), level <= requested.map.level, has_lacking(tiles, requested, level)
  require every piece in requested.strips { is_served(piece, tiles, level) }
  claim planner.misses_nothing(tiles, requested, requested.map)

  prove every square: Tile {
    if square.level == 0 and requested.map.contains(square) and requested.needs(square) {
      any each in tiles { each.contains(square) }
    }
  } by {
    larger = Tile.around(square.left, square.top, level)
    tile.nests(larger, requested.map)
    prove larger.contains(square) and requested.map.contains(larger)
    if requested.strips.first_where(each => each.has_square_in(square)) is some(piece) {
      if is_border(piece.border, level) {
        prove piece.overlaps(square)
        prove first_tile(piece, level).contains(square)
      } else {
        prove every step: Step {
          if piece.follows(step) and step.belongs_to(square, piece.is_turned) {
            requested.lacks_inside(larger)
          }
        } by {
          ground.lacks_middle_of_step(requested, step)
          prove ground.middle_of(step).is_strictly_in(larger)
        }
      }
    } else {
      prove requested.lacks_inside(larger)
    }
  }
}
