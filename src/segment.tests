import ./tile { Coordinate, max_level }

fn segment(x1: Coordinate, y1: Coordinate, x2: Coordinate, y2: Coordinate) -> Segment {
  Segment { from: Point { x: x1, y: y1 }, to: Point { x: x2, y: y2 } }
}

// The square from 8,8 to 12,12.
fn square() -> Tile { Tile.whole_map(4).quarter(3).quarter(0) }

test "a segment enters a tile that it crosses, ends in or lies in" {
  expect segment(0, 9, 16, 11).enters(square())
  expect segment(8, 8, 12, 12).enters(square())
  expect segment(0, 0, 9, 9).enters(square())
  expect segment(9, 9, 9, 9).enters(square())
}

test "a segment doesn't enter a tile that it touches or passes by" {
  expect not segment(0, 16, 16, 0).enters(square())
  expect not segment(0, 0, 8, 8).enters(square())
  expect not segment(8, 0, 8, 16).enters(square())
  expect not segment(0, 10, 8, 10).enters(square())
  expect not segment(5, 10, 10, 5).enters(square())
  expect not segment(12, 12, 12, 12).enters(square())
}

// In each case the segment is exactly 5 units from the square.
test "a corridor that just touches a tile doesn't enter it, and a wider one does" {
  round_end_to_corner = segment(0, 0, 5, 4)
  round_end_to_side = segment(0, 10, 3, 10)
  side_to_side = segment(0, 3, 16, 3)
  side_to_corner = segment(1, 7, 9, 1)
  center = each(round_end_to_corner, round_end_to_side, side_to_side, side_to_corner)
  expect not Corridor { center, width: 10 }.enters(square())
  expect Corridor { center, width: 11 }.enters(square())
}

test "a corridor fills a tile only if it holds all four corners" {
  expect Corridor { center: segment(0, 10, 16, 10), width: 5 }.fills(square())
  expect Corridor { center: segment(0, 10, 16, 10), width: 4 }.fills(square())
  expect not Corridor { center: segment(0, 10, 16, 10), width: 3 }.fills(square())
  expect not Corridor { center: segment(0, 10, 10, 10), width: 5 }.fills(square())
}

test "the largest numbers are exact" {
  map = Tile.whole_map(max_level)
  var far_corner = map
  while far_corner.level > 0 { far_corner = far_corner.quarter(3) }

  // The last unit square is (2^29 - 1) * sqrt(2) = 759,250,123.58 units from the other diagonal.
  diagonal = segment(0, max_side, max_side, 0)
  expect not Corridor { center: diagonal, width: 1_518_500_247 }.enters(far_corner)
  expect Corridor { center: diagonal, width: 1_518_500_248 }.enters(far_corner)
  expect Corridor { center: segment(0, 0, 0, 0), width: 4 * max_side }.fills(map)
}
