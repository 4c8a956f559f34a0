const map = Tile.whole_map(2)
const any_size = Levels { finest: 0, coarsest: 2 }

fn Cover.names(self) -> Text {
  var tiles = List<Tile>()
  @add_tiles_to(edit tiles, map)
  tiles.map(tile => tile.name(map)).join(" ")
}

test "tiles of mixed sizes are listed in order, and added up" {
  corner = Cover.join([:empty, :whole, :whole, :empty], map.quarter(1), any_size)
  cover = Cover.join([:whole, corner, :empty, :whole], map, any_size)
  expect cover.names() == "1/0/0 2/3/0 2/2/1 1/1/1"
  expect cover.totals(map).count == 4 and cover.totals(map).area == 10
}

test "four whole quarters become their parent, if its size is allowed" {
  quarters = [Cover.whole, :whole, :whole, :whole]
  expect Cover.join(quarters, map, any_size).names() == "0/0/0"
  expect Cover.join(quarters, map, Levels { finest: 0, coarsest: 1 }).names()
    == "1/0/0 1/1/0 1/0/1 1/1/1"
}
