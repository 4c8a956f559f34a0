// What the planner's list means for the shapes.
part of planner

proof fn covers_each_point(tiles: [Tile], requested: Ground) {
  require requested.is_valid(), misses_nothing(tiles, requested, requested.map)
  claim every point: Position {
    if requested.holds(point) {
      any tile in tiles { point.is_in(tile) }
    }
  } by {
    ground.needs_a_square(requested, point)
    prove every square: Tile {
      every tile in tiles {
        if point.is_in(square) and tile.contains(square) { point.is_in(tile) }
      }
    }
  }
}
