// Reads the map and its shapes from text such as this:
//
//     map 1024  # A comment runs to the end of its line.
//     polygon 100,100 900,150 500,800
//     route 20 0,0 500,500
//       1024,600
//
// It also reads the lists of tiles that are already held.
import ./ground { Shape }
import ./segment { Width }
import ./tile { Coordinate, Point, Tile, max_level, max_side, side_at }

pub data Request { map: Tile, shapes: List<Shape> }

pub table Problem | message: LogLine {
  no_map          | "the input has to begin with `map` and the map's side, as in `map 1024`"
  bad_side        | "the map's side has to be a power of two from 1 to 1073741824"
  not_a_shape     | "expected `polygon` or `route`"
  bad_width       | "a route begins with its width, a whole number from 0 to 4294967296"
  not_a_point     | "expected `polygon`, `route` or a point in whole numbers, such as 12,34"
  off_the_map     | "a point's x and y have to be from 0 to the map's side"
  short_polygon   | "a polygon needs at least three points"
  short_route     | "a route needs at least one point"
  only_a_point    | "a shape that's a single point with no width has no ground to cover"
  not_a_tile      | "expected a tile as zoom/column/row, such as 3/4/0"
  not_a_map_tile  | "this map has no such tile"
  after_a_tile    | "expected the end of the line, as each tile has a line of its own"
}

// `word` is where the problem was found, and is empty if the input has no words at all.
pub data BadInput { line: Int, word: Text, problem: Problem }

data Word { text: Str, line: Int }

fn Word.refused(self, problem: Problem) -> BadInput {
  BadInput { line: @line, word: @text, problem }
}

fn Word.starts_shape(self) -> Bool { @text == "polygon" or @text == "route" }

pub fn parse(text: Str) -> Request {
  claim if succeeds { ground.are_valid(result.shapes, result.map) }

  words = words_of(text)
  first = words.first() else fail BadInput { line: 1, word: "", problem: :no_map }
  if first.text != "map" or words.size < 2 { fail first.refused(:no_map) }
  map = parse_map(words[1])

  var shapes = List<Shape>(), rest = words[2..]
  while not rest.is_empty() {
    size = 1 + (rest[1..].find_where(word => word.starts_shape()) else rest.size - 1)
    shapes.push(parse_shape(rest[0], rest[1..size], map))
    rest = rest[size..]
  }

  Request { map, shapes }
}

fn words_of(input: Str) -> List<Word> {
  var words = List<Word>()
  for index, line in lines_of(input) {
    for text in without_comment(line).words() { words.push(Word { text, line: index + 1 }) }
  }

  words
}

fn without_comment(line: Str) -> Str { line.cut('#').0 }

// A line ends with LF, CR LF or CR. A byte order mark at the start is dropped.
fn lines_of(input: Str) -> List<Str> { input.lines().flat_map(line => line.split('\r').list()) }

fn parse_map(side: Word) -> Tile {
  for level in 0..=max_level {
    if side.text.to_int() == side_at(level) { return Tile.whole_map(level) }
  }

  fail side.refused(:bad_side)
}

fn parse_shape(keyword: Word, words: [Word], map: Tile) -> Shape {
  claim if succeeds { result.is_valid(map) }

  if not keyword.starts_shape() { fail keyword.refused(:not_a_shape) }
  if keyword.text == "polygon" {
    points = words.map(word => parse_point(word, map))
    if points.size < 3 { fail keyword.refused(:short_polygon) }
    if are_all_the_same(points) { fail keyword.refused(:only_a_point) }
    return :polygon(points)
  }

  width_word = words.first() else fail keyword.refused(:bad_width)
  width = parse_width(width_word.text) else fail width_word.refused(:bad_width)
  points = words[1..].map(word => parse_point(word, map))
  if points.is_empty() { fail keyword.refused(:short_route) }
  if width == 0 and are_all_the_same(points) { fail keyword.refused(:only_a_point) }
  :route(width, points)
}

fn parse_width(text: Str) -> Width? { Width.of(try text.to_int()) }

fn parse_point(word: Word, map: Tile) -> Point {
  claim if succeeds { result.x <= map.side() and result.y <= map.side() }

  (before, some(after)) = word.text.cut(',') else fail word.refused(:not_a_point)
  (some(x), some(y)) = (before.to_int(), after.to_int()) else fail word.refused(:not_a_point)
  if not (0 <= x <= map.side() and 0 <= y <= map.side()) { fail word.refused(:off_the_map) }
  Point { x, y }
}

fn are_all_the_same(points: [Point]) -> Bool { points.all(point => point == points[0]) }

// Reads a tile's name from each line, and skips the other lines that an earlier run printed.
pub fn parse_held(input: Str, map: Tile) -> List<Tile> {
  proved require map.left == 0 and map.top == 0
  claim if succeeds { ground.are_map_tiles(result, map, map.level) }

  var tiles = List<Tile>()
  for index, line in lines_of(input) {
    words = without_comment(line).words().map(text => Word { text, line: index + 1 })
    first = words.first() else continue
    if first.text is "drop" | "spare" | "total:" { continue }
    tiles.push(parse_tile(first, map))
    if words.get(1) is some(extra) { fail extra.refused(:after_a_tile) }
  }

  tiles
}

fn parse_tile(word: Word, map: Tile) -> Tile {
  proved require map.left == 0 and map.top == 0
  claim if succeeds { result.is_on_grid() and map.contains(result) }

  [some(zoom), some(column), some(row)] =
    word.text.split('/').map(part => part.parse_digits(10)) else fail word.refused(:not_a_tile)
  if zoom > map.level or max(column, row) >= 1 << zoom { fail word.refused(:not_a_map_tile) }
  level = map.level - zoom
  Tile.around(column << level, row << level, level)
}
