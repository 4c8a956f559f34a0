// Cuts held ground out of strips.
import ./ground
import ./hairlines { Step }
import ./held { Held }
import ./strip { Strip, are_following, are_usual }
import ./tile { Coordinate }

pub fn all_without_held(take strips: List<Strip>, held: Held) -> List<Strip> {
  spec map = held.area

  proved require map.left == 0 and map.top == 0 and ground.are_map_tiles(held.tiles, map, map.level)
  proved require are_usual(strips, map) and every strip in strips { strip.is_on(map) }
  claim are_usual(result, map) and every piece in result { piece.is_on(map) }
  claim every step: Step {
    are_following(result, step) == (are_following(strips, step) and not step.is_in_any(held.tiles))
  }

  if held.is_empty() { return strips }

  var pieces = List<Strip>()
  for whole in strips {
    invariant are_usual(pieces, map) and every piece in pieces { piece.is_on(map) }

    pieces.append(without_held(whole, held))
  }

  pieces
}

// Cuts out the stretches that run through a held tile, or along one on either side.
fn without_held(whole: Strip, held: Held) -> List<Strip> {
  spec map = held.area

  proved require map.left == 0 and map.top == 0 and ground.are_map_tiles(held.tiles, map, map.level)
  proved require whole.is_on(map)
  claim are_parts_of(result, whole)
  claim every step: Step {
    are_following(result, step) == (whole.follows(step) and not step.is_in_any(held.tiles))
  }

  var pieces = List<Strip>()
  add_unheld(edit pieces, whole, whole.is_turned, held)
  if whole.border == 0 or whole.border == held.area.side() { return pieces }

  var rest = List<Strip>()
  for at, piece in pieces {
    invariant every step: Step {
      are_following(rest, step)
        == (are_following(pieces[..at], step)
          and not step.has_square_in(held.tiles, not whole.is_turned))
    }

    var parts = List<Strip>()
    add_unheld(edit parts, piece, not whole.is_turned, held)
    rest.append(parts)
  }

  rest
}

spec fn are_parts_of(pieces: [Strip], whole: Strip) -> Bool {
  every piece in pieces {
    piece == Strip { ..whole, start: piece.start, end: piece.end } and piece.end <= whole.end
  }
}

// Adds the stretches whose squares on one side of the line are in the area, and aren't held.
pub fn add_unheld(edit pieces: List<Strip>, whole: Strip, is_turned: Bool, held: Held) {
  proved require are_parts_of(pieces, whole)
  claim are_parts_of(pieces, whole)
  claim every step: Step {
    are_following(pieces, step)
      == (are_following(old pieces, step)
        or (whole.follows(step)
          and step.belongs_to(held.area, is_turned)
          and not step.has_square_in(held.tiles, is_turned)))
  }

  decreases held.area.level

  area = held.area
  if held.is_full() or not Strip { ..whole, is_turned }.overlaps(area) { return }
  if held.is_empty() {
    along = if whole.is_level { area.left } else { area.top }
    add_joined(edit pieces, whole, max(whole.start, along), min(whole.end, along + area.side()))
    return
  }

  add_unheld(edit pieces, whole, is_turned, held.quarter(0))
  add_unheld(edit pieces, whole, is_turned, held.quarter(1))
  add_unheld(edit pieces, whole, is_turned, held.quarter(2))
  add_unheld(edit pieces, whole, is_turned, held.quarter(3))
}

// Adds a stretch of the strip, as part of the last piece if it goes on from there.
fn add_joined(edit pieces: List<Strip>, whole: Strip, start: Coordinate, end: Coordinate) {
  proved require are_parts_of(pieces, whole) and start < end <= whole.end
  claim are_parts_of(pieces, whole)
  claim every step: Step {
    are_following(pieces, step)
      == (are_following(old pieces, step) or Strip { ..whole, start, end }.follows(step))
  }

  if pieces.last() is some(last) and last.end == start {
    pieces[pieces.size - 1] = Strip { ..last, end }
  } else {
    pieces.push(Strip { ..whole, start, end })
  }
}
