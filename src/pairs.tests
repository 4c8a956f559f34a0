// The tiles of a map that's 4 by 4, in the order of their quarters.
fn tile_at(at: Int) -> Tile { Tile.whole_map(2).quarter(at / 4).quarter(at % 4) }

fn are_neighbors(a: Tile, b: Tile) -> Bool { (b.left - a.left, b.top - a.top) is (1, 0) | (0, 1) }

// The separate pairs show that no fewer tiles would do.
test "each pair has a tile taken, and as many pairs are separate" (borders: u32, forced: List<u8>) {
  tiles = List.filled_by(16, at => tile_at(at))
  var pairs = List<Pair>(), bits = borders
  for first in tiles {
    for second in tiles.filter(second => are_neighbors(first, second)) {
      if bits % 2 == 1 { pairs.push(Pair { first, second }) }
      bits /= 2
    }
  }

  for at in forced.first_items(3) {
    pairs.push(Pair { first: tiles[at % 16], second: tiles[at % 16] })
  }

  Choice { taken, separate } = choose(pairs + pairs)
  expect pairs.all(pair => taken.has(pair.first) or taken.has(pair.second))
  expect taken.size == separate.size
}

test "the tile in the middle serves four pairs" {
  middle = tile_at(3)
  pairs = [1, 2, 6, 9].map(at => Pair { first: middle, second: tile_at(at) })
  expect choose(pairs).taken == [middle]
}
