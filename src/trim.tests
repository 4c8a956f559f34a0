const map = Tile.whole_map(3)

fn level_line(border: Coordinate) -> Strip {
  Strip { is_level: true, border, start: 0, end: 8, is_turned: border == 8 }
}

// What's left of a level line across the map, at this y.
fn stretches(border: Coordinate, tiles: [Tile]) -> List<(Int, Int)> {
  pieces = both_sides([level_line(border)], Held.new(tiles, map))
  pieces.map(piece => (Int(piece.start), Int(piece.end)))
}

test "a line needs nothing where a held tile is on either side of it, or around it" {
  tiles = [Tile.around(0, 2, 1), Tile.around(5, 4, 0)]
  expect stretches(4, tiles) == [(2, 5), (6, 8)]
  expect stretches(3, tiles) == [(2, 8)]
  expect stretches(4, [Tile.around(0, 0, 2), Tile.around(4, 4, 2)]) == []
}

test "a line at the map's edge is only held from inside" {
  tiles = [Tile.around(0, 0, 1), Tile.around(7, 7, 0)]
  expect stretches(0, tiles) == [(2, 8)]
  expect stretches(8, tiles) == [(0, 7)]
}

test "a line that only passes near held tiles stays in one piece" {
  expect stretches(4, [Tile.around(1, 2, 0), Tile.around(6, 5, 0)]) == [(0, 8)]
}

test "trimming a strip's own side ignores what's held across its line" {
  held = Held.new([Tile.around(0, 2, 1), Tile.around(6, 4, 1)], map)
  below = level_line(4)
  expect own_side([below], held) == [Strip { ..below, end: 6 }]
  expect own_side(flipped([below]), held) == [Strip { ..below, start: 2, is_turned: true }]
}
