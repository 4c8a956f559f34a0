// Cuts held ground out of strips.
import ./ground
import ./hairlines { Step }
import ./held { Held }
import ./strip { Strip, are_following, are_usual, flipped }
import ./tile { Coordinate, Tile }

// Keeps the stretches that have no held tile on either side of their line, or around it.
pub fn both_sides(take strips: List<Strip>, held: Held) -> List<Strip> {
  spec map = held.area

  proved require map.left == 0 and map.top == 0 and ground.are_map_tiles(held.tiles, map, map.level)
  proved require are_usual(strips, map) and every strip in strips { strip.is_on(map) }
  claim are_usual(result, map) and every piece in result { piece.is_on(map) }
  claim every step: Step {
    are_following(result, step) == (are_following(strips, step) and not step.is_in_any(held.tiles))
  }

  if held.is_empty() { return strips }

  opposite = flipped(own_side(strips, held))
  flipped(own_side(opposite, held))
}

// Keeps the stretches whose own squares aren't held, whatever is across their line.
pub fn own_side(strips: [Strip], held: Held) -> List<Strip> {
  spec map = held.area

  proved require map.left == 0 and map.top == 0 and ground.are_map_tiles(held.tiles, map, map.level)
  proved require every strip in strips { strip.end <= map.side() }
  claim every piece in result {
    any whole in strips { is_part_of(piece, whole) }
  }

  claim every step: Step {
    are_following(result, step) == any whole in strips { is_unheld_at(step, whole, held.tiles) }
  }

  var kept = List<Strip>()
  for whole in strips {
    // Nothing is held off the map, so a strip that was flipped there stays whole.
    var pieces = List<Strip>()
    if whole.overlaps(held.area) {
      add_unheld(edit pieces, whole, held)
    } else {
      pieces.push(whole)
    }

    kept.append(pieces)
  }

  kept
}

// Whether the strip follows the step, and its square there is in none of the tiles.
pub spec fn is_unheld_at(step: Step, strip: Strip, tiles: [Tile]) -> Bool {
  strip.follows(step) and not step.has_square_in(tiles, strip.is_turned)
}

pub spec fn is_part_of(piece: Strip, whole: Strip) -> Bool {
  piece == Strip { ..whole, start: piece.start, end: piece.end } and piece.end <= whole.end
}

spec fn are_parts_of(pieces: [Strip], whole: Strip) -> Bool {
  every piece in pieces { is_part_of(piece, whole) }
}

// Goes down the tree of held tiles, and adds the strip's stretches in each area that has none.
fn add_unheld(edit pieces: List<Strip>, whole: Strip, held: Held) {
  proved require are_parts_of(pieces, whole)
  claim are_parts_of(pieces, whole)
  claim every step: Step {
    are_following(pieces, step)
      == (are_following(old pieces, step)
        or (step.belongs_to(held.area, whole.is_turned) and is_unheld_at(step, whole, held.tiles)))
  }

  decreases held.area.level

  area = held.area
  if held.is_full() or not whole.overlaps(area) { return }
  if held.is_empty() {
    (along, _) = whole.corner_of(area)
    add_joined(edit pieces, whole, max(whole.start, along), min(whole.end, along + area.side()))
    return
  }

  add_unheld(edit pieces, whole, held.quarter(0))
  add_unheld(edit pieces, whole, held.quarter(1))
  add_unheld(edit pieces, whole, held.quarter(2))
  add_unheld(edit pieces, whole, held.quarter(3))
}

// Adds a stretch of the strip, as part of the last piece if it goes on from there.
fn add_joined(edit pieces: List<Strip>, whole: Strip, start: Coordinate, end: Coordinate) {
  proved require are_parts_of(pieces, whole) and start < end <= whole.end
  claim are_parts_of(pieces, whole)
  claim every step: Step {
    are_following(pieces, step)
      == (are_following(old pieces, step) or Strip { ..whole, start, end }.follows(step))
  }

  if pieces.last() is some(last) and last.end == start {
    pieces[pieces.size - 1] = Strip { ..last, end }
  } else {
    pieces.push(Strip { ..whole, start, end })
  }
}
