// Points and tiles on the map, in the map's own units. x grows to the right, and y downward.

// The largest map is 2^30 units a side, so that its area fits in an Int, and the square of an area
// in an i128.
pub const max_level = 30
pub const max_side = 1 << max_level

pub type Coordinate = Int where 0 <= it <= max_side
pub data Point { x: Coordinate, y: Coordinate }

// How large a tile is: its side is 2^level units. A zoom counts the other way, from the whole map
// down, so it depends on the map's size and a level doesn't.
pub type Level = Int where 0 <= it <= max_level

pub fn side_at(level: Level) -> Coordinate { 1 << level }
pub fn area_at(level: Level) -> Int { side_at(level) * side_at(level) }

// The sizes of tile that may be listed.
pub data Levels { finest: Level, coarsest: Level } where finest <= coarsest

// A square that includes its own border.
pub type Tile {
  pub readonly left: Coordinate,
  pub readonly top: Coordinate,
  pub readonly level: Level,
} where left + (1 << level) <= max_side, top + (1 << level) <= max_side

// The quarters of a tile are its top left, top right, bottom left and bottom right, in that order.
pub type Quarter = Int where 0 <= it < 4

pub fn Tile.whole_map(level: Level) -> Tile { Tile { left: 0, top: 0, level } }

// The tile of this level that has the unit square with this top left corner.
pub fn Tile.around(x: Coordinate, y: Coordinate, level: Level) -> Tile {
  require x < max_side, y < max_side
  claim result.is_on_grid() and result.level == level
  claim result.left <= x < result.right() and result.top <= y < result.bottom()

  Tile { left: (x >> level) << level, top: (y >> level) << level, level }
}

// The tile of one unit that has this top left corner.
pub spec fn Tile.unit(left: Int, top: Int) -> Tile {
  require 0 <= left < max_side, 0 <= top < max_side

  Tile { left, top, level: 0 }
}

// The claims about tiles use these measures too, so this says what they have to be.
pub proof fn is_a_square(tile: Tile) {
  claim tile.side() == 1 << tile.level and tile.area() == tile.side() * tile.side()
  claim tile.right() - tile.left == tile.side() and tile.bottom() - tile.top == tile.side()
}

pub fn Tile.side(self) -> Coordinate { side_at(@level) }
pub fn Tile.area(self) -> Int { area_at(@level) }
pub fn Tile.right(self) -> Coordinate { @left + @side() }
pub fn Tile.bottom(self) -> Coordinate { @top + @side() }
pub fn Tile.top_left(self) -> Point { Point { x: @left, y: @top } }

pub fn Tile.corners(self) -> [Point; 4] {
  [
    @top_left(),
    Point { x: @right(), y: @top },
    Point { x: @left, y: @bottom() },
    Point { x: @right(), y: @bottom() },
  ]
}

pub fn Tile.quarter(self, quarter: Quarter) -> Tile {
  require @level > 0
  claim result.level == @level - 1 and 2 * result.side() == @side()
  claim result.left == if quarter is 0 | 2 { @left } else { @left + result.side() }
  claim result.top == if quarter is 0 | 1 { @top } else { @top + result.side() }

  half = side_at(@level - 1)
  Tile { left: @left + quarter % 2 * half, top: @top + quarter / 2 * half, level: @level - 1 }
}

pub spec fn Tile.contains(self, other: Tile) -> Bool {
  @left <= other.left
    and other.right() <= @right()
    and @top <= other.top
    and other.bottom() <= @bottom()
}

// The code's own test, which claims don't use.
pub fn Tile.encloses(self, other: Tile) -> Bool {
  claim result == @contains(other)

  slack = @side() - other.side()
  0 <= other.left - @left <= slack and 0 <= other.top - @top <= slack
}

// Whether two tiles share no ground, though they may share a border.
pub spec fn Tile.is_apart_from(self, other: Tile) -> Bool {
  @right() <= other.left
    or other.right() <= @left
    or @bottom() <= other.top
    or other.bottom() <= @top
}

// Whether it's one of the tiles that a map divides into, so that its name says just where it is.
pub spec fn Tile.is_on_grid(self) -> Bool {
  opaque

  (@left >> @level) << @level == @left and (@top >> @level) << @level == @top
}

pub proof fn quarters_are_on_grid(tile: Tile, at: Quarter) {
  require tile.is_on_grid(), tile.level > 0
  claim tile.quarter(at).is_on_grid()
}

// Two of a map's tiles only overlap if one contains the other.
pub proof fn nests(small: Tile, large: Tile) {
  require small.is_on_grid(), large.is_on_grid(), small.level <= large.level
  claim large.contains(small) or large.is_apart_from(small)
}

pub proof fn nests_either_way(a: Tile, b: Tile) {
  require a.is_on_grid(), b.is_on_grid()
  claim a.contains(b) or b.contains(a) or a.is_apart_from(b)

  if a.level <= b.level { nests(a, b) } else { nests(b, a) }
}

pub proof fn parts_are_in_quarters(tile: Tile) {
  require tile.is_on_grid(), tile.level > 0
  claim every part: Tile {
    if part.is_on_grid() and part.level < tile.level and tile.contains(part) {
      any at in 0..4 { tile.quarter(at).contains(part) }
    }
  } by {
    prove every at in 0..4 {
      tile.quarter(at).contains(part) or tile.quarter(at).is_apart_from(part)
    } by {
      quarters_are_on_grid(tile, at)
      nests(part, tile.quarter(at))
    }
  }
}

// The usual name, zoom/column/row.
pub fn Tile.name(self, map: Tile) -> Text {
  "{map.level - @level}/{@left >> @level}/{@top >> @level}"
}

test "a tile is named by its zoom, column and row" {
  map = Tile.whole_map(4)
  expect map.name(map) == "0/0/0"
  expect [0, 1, 2, 3].map(at => map.quarter(at).name(map)) == ["1/0/0", "1/1/0", "1/0/1", "1/1/1"]
  expect map.quarter(1).quarter(2).name(map) == "2/2/1"
}

test "the largest map divides down to its last unit" {
  map = Tile.whole_map(max_level)
  var tile = map
  while tile.level > 0 { tile = tile.quarter(3) }
  expect map.area() == 1 << 60 and tile.area() == 1
  expect tile.name(map) == "30/1073741823/1073741823"
  expect tile.corners()[3] == Point { x: max_side, y: max_side }
}
