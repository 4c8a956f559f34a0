const map = Tile.whole_map(3)

data Place { x: u8, y: u8, level: u8 }

fn Place.tile(self) -> Tile { Tile.around(@x % 8, @y % 8, [0, 0, 0, 1, 1, 2][@level % 6]) }

// The area and all the tiles that it divides into, each before its quarters.
fn all_within(area: Tile) -> List<Tile> {
  var tiles: List<Tile> = [area]
  if area.level == 0 { return tiles }
  for at in 0..4 { tiles.append(all_within(area.quarter(at))) }

  tiles
}

test "the outermost tiles are found once each, in the order of their quarters" (
  places: List<Place>,
) {
  tiles = places.map(place => place.tile())
  expected = all_within(map).filter(
    each => tiles.has(each) and tiles.all(other => other == each or not other.encloses(each))
  )

  expect Held.new(tiles, map).outermost() == expected
}

test "each part of the map knows whether it's held" {
  held = Held.new([Tile.around(0, 0, 2), Tile.around(1, 1, 0), Tile.around(7, 7, 0)], map)
  expect held.quarter(0).is_full() and held.quarter(0).quarter(1).is_full()
  expect held.quarter(1).is_empty() and held.quarter(3).quarter(0).is_empty()
  expect not held.quarter(3).is_empty() and not held.quarter(3).is_full()
  expect held.quarter(3).quarter(3).quarter(3).is_full()
}
