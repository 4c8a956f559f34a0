import ./model { World }
import ./real
import ./tile { Coordinate }
import ./worlds

// Draws the 16 tiles of zoom 2 on a map of side 8: # is filled, . is missed and + is neither.
fn picture(corners: [(Coordinate, Coordinate)]) -> Text {
  map = Tile.whole_map(3)
  outline = Outline.new(ring_of(corners.map(((x, y)) => Point { x, y })), map)
  var text = ""
  for row in 0..4 {
    if row > 0 { text.add(" ") }
    for column in 0..4 {
      parent = map.quarter(row / 2 * 2 + column / 2)
      view = outline.narrow(map, parent).narrow(parent, parent.quarter(row % 2 * 2 + column % 2))
      text.add(if view.fills_tile() { "#" } else if view.misses_tile() { "." } else { "+" })
    }
  }

  text
}

test "a square on tile borders fills its own tiles and misses those that it touches" {
  expect picture([(2, 2), (6, 2), (6, 6), (2, 6)]) == ".... .##. .##. ...."
  expect picture([(0, 0), (8, 0), (8, 8), (0, 8)]) == "#### #### #### ####"
}

test "a diagonal through corners misses the tiles beside it, whichever way it's drawn" {
  expect picture([(0, 0), (8, 0), (0, 8)]) == "###+ ##+. #+.. +..."
  expect picture([(0, 8), (8, 0), (0, 0)]) == "###+ ##+. #+.. +..."
  expect picture([(0, 0), (8, 0), (8, 8)]) == "+### .+## ..+# ...+"
  expect picture([(0, 0), (8, 8), (0, 8)]) == "+... #+.. ##+. ###+"
}

test "a polygon that crosses itself, or goes around twice, has all that it surrounds" {
  expect picture([(0, 0), (8, 8), (8, 0), (0, 8)]) == "+..+ #++# #++# +..+"
  expect picture([(2, 2), (6, 2), (6, 6), (2, 6), (2, 2), (6, 2), (6, 6), (2, 6)])
    == ".... .##. .##. ...."
}

test "a line with ground on both sides leaves its tiles filled, and a spike doesn't fill any" {
  square: List<(Coordinate, Coordinate)> = [(0, 0), (8, 0), (8, 8), (0, 8), (0, 0)]
  hole: List<(Coordinate, Coordinate)> = [(4, 4), (4, 6), (6, 6), (6, 4), (4, 4)]
  expect picture(square + hole) == "#### #### ##.# ####"
  expect picture(square + [(2, 2)] + hole) == "#### #### ##.# ####"

  // A triangle that's wound around twice, and one that's cut out.
  expect picture(square + [(8, 0), (8, 8)]) == "#### #### #### ####"
  expect picture(square + [(8, 8), (8, 0)]) == "+... #+.. ##+. ###+"
  expect picture([(0, 0), (2, 0), (2, 2), (8, 8), (2, 2), (0, 2)]) == "#... .+.. ..+. ...+"
}

// How many edges each polygon keeps for the whole map. One that goes nowhere enters just one tile
// of each zoom, so it isn't counted.
fn edge_counts(world: World) -> List<Int> {
  input = real.input(world)
  input.shapes.filter_map(shape => {
    :polygon(points) = shape else return none
    outline = Outline.new(ring_of(points), input.map)
    outline.edges.count(edge => edge.line.from != edge.line.to)
  })
}

test "repeated passes and laps add no edges" (seed: u64) {
  world = each(worlds.random_world(seed), worlds.tangled_world(seed), worlds.vast_world(seed))
  expect edge_counts(worlds.with_repeats(world, seed)) == edge_counts(world)
}
