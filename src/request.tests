fn refusal(text: Str) -> (Int, Text, Problem)? {
  _ = parse(text) catch bad { return (bad.line, bad.word, bad.problem) }
  none
}

test "shapes may span lines and have comments" {
  request = parse("\u{feff}# a lake\r\nmap 16\r\n\npolygon 0,0 16,0 # north\n\t3,16\nroute 2 1,2#x")
  expect request.map == Tile.whole_map(4)
  expect request.shapes == [
    :polygon([Point { x: 0, y: 0 }, Point { x: 16, y: 0 }, Point { x: 3, y: 16 }]),
    :route(2, [Point { x: 1, y: 2 }]),
  ]
}

test "the smallest and largest numbers are accepted" {
  expect parse("map 1").shapes.is_empty()
  expect parse("map 1073741824 route 4294967296 1073741824,0").map.side() == max_side
}

test "each mistake is reported with its line and word" {
  expect refusal("") == (1, "", :no_map)
  expect refusal("map") == (1, "map", :no_map)
  expect refusal("\npolygon 0,0 1,0 0,1") == (2, "polygon", :no_map)
  expect refusal("map 0") == (1, "0", :bad_side)
  expect refusal("map 1000") == (1, "1000", :bad_side)
  expect refusal("map 2147483648") == (1, "2147483648", :bad_side)
  expect refusal("map 8\ncircle 1,1") == (2, "circle", :not_a_shape)
  expect refusal("map 8\nroute") == (2, "route", :bad_width)
  expect refusal("map 8\nroute 1,1 2,2") == (2, "1,1", :bad_width)
  expect refusal("map 8\nroute -1 2,2") == (2, "-1", :bad_width)
  expect refusal("map 8\nroute 4294967297 2,2") == (2, "4294967297", :bad_width)
  expect refusal("map 8\nroute 1 1,1\n2.5,2") == (3, "2.5,2", :not_a_point)
  expect refusal("map 8\nroute 1 1,1,1") == (2, "1,1,1", :not_a_point)
  expect refusal("map 8\nroute 1 1,1\nmap 8") == (3, "map", :not_a_point)
  expect refusal("map 8\nroute 1 9,1") == (2, "9,1", :off_the_map)
  expect refusal("map 8\nroute 1 1,-1") == (2, "1,-1", :off_the_map)
  expect refusal("map 8\npolygon 0,0 1,1\nroute 1 1,1") == (2, "polygon", :short_polygon)
  expect refusal("map 8\nroute 1") == (2, "route", :short_route)
  expect refusal("map 8\nroute 0 4,4 4,4") == (2, "route", :only_a_point)
  expect refusal("map 8\npolygon 4,4 4,4 4,4") == (2, "polygon", :only_a_point)
}

test "damaged input is read or refused, and never panics" (position: u8, new_byte: u8?) {
  var input = copy "map 16 # c\npolygon 0,0 16,0 3,16\nroute 2 1,2 3,4\n".bytes
  index = Int(position) % input.size
  if new_byte is some(byte) { input[index] = byte } else { input.truncate(index) }
  _ = refusal(input.utf8_lossy())
}

test "a comment ends at a carriage return" {
  expect parse("map 8\r# a park\rpolygon 0,0 8,0 0,8\r").shapes.size == 1
}

table LineBreak | text: Str {
  lf            | "\n"
  cr_lf         | "\r\n"
  cr            | "\r"
}

data Line { has_comment: Bool, ending: LineBreak }

test "comments and the kind of line break change no shape, and no line's number" (
  lines: List<Line>,
) {
  var input = "map 8 ", expected = List<Shape>()
  for at, line in lines {
    comment = if line.has_comment { "# route 9 0,0" } else { "" }
    input.add("route {at + 1} 1,2{comment}{line.ending.text}")
    expected.push(:route(at + 1, [Point { x: 1, y: 2 }]))
  }

  expect parse(input).shapes == expected
  expect refusal("{input}route") == (lines.size + 1, "route", :bad_width)
}

const map_8 = Tile.whole_map(3)

fn held_names(text: Str) -> Text {
  parse_held(text, map_8).map(tile => tile.name(map_8)).join(" ")
}

fn held_refusal(text: Str) -> (Int, Text, Problem)? {
  _ = parse_held(text, map_8) catch bad { return (bad.line, bad.word, bad.problem) }
  none
}

test "held tiles may have comments, blank lines and the rest of an earlier output among them" {
  expect held_names("") == ""
  expect held_names("\u{feff}# spring\r\n3/7/0\r\n\r\n\t1/0/1  # a lake\r0/0/0#x")
    == "3/7/0 1/0/1 0/0/0"
  expect held_names("2/1/3\n drop 3/2/6\ntotal: tiles 1, area 4, again 1\n2/1/3\n") == "2/1/3 2/1/3"
  expect held_names("spare 3/0/0\n2/1/3\n\tspare 2/1/3\nspare\n") == "2/1/3"
}

test "the last unit of the largest map can be held" {
  expect parse_held("30/1073741823/1073741823", Tile.whole_map(max_level))
    == [Tile.around(max_side - 1, max_side - 1, 0)]
}

test "any other line of held tiles is refused, with its number" {
  word = each("1/0", "1/0/0/0", "1/0/", "1/-1/0", "+1/0/0", "1/0.0/0", "total", "drops", "map")
  expect held_refusal("0/0/0\r{word}") == (2, word, :not_a_tile)
  expect held_refusal("spares 1/0/0") == (1, "spares", :not_a_tile)
  expect held_refusal("1/0/0 1/1/0") == (1, "1/1/0", :after_a_tile)
}

test "a held tile has to be on the map" {
  word = each("4/0/0", "2/4/0", "2/0/4", "0/1/0", "64/0/0", "3/9223372036854775807/0")
  expect held_refusal(word) == (1, word, :not_a_map_tile)
  expect held_refusal("3/99999999999999999999/0") is not none
}
