// Any point of the plane, and not just those with whole coordinates. Only claims use these.
import ./tile { Point, Tile }

// The point x / scale, y / scale.
pub spec data Position { x: Int, y: Int, scale: Int } where scale > 0

pub spec fn Position.of(point: Point) -> Position { Position { x: point.x, y: point.y, scale: 1 } }

pub spec fn Position.center_of(tile: Tile) -> Position {
  Position { x: tile.left + tile.right(), y: tile.top + tile.bottom(), scale: 2 }
}

// Whether it's in the tile or on its border.
pub spec fn Position.is_in(self, tile: Tile) -> Bool {
  tile.left * @scale <= @x <= tile.right() * @scale
    and tile.top * @scale <= @y <= tile.bottom() * @scale
}

pub spec fn Position.is_in_any(self, tiles: [Tile]) -> Bool {
  any tile in tiles { @is_in(tile) }
}

pub spec fn Position.is_strictly_in(self, tile: Tile) -> Bool {
  tile.left * @scale < @x < tile.right() * @scale
    and tile.top * @scale < @y < tile.bottom() * @scale
}

pub spec fn Position.is_corner_of(self, tile: Tile) -> Bool {
  (@x == tile.left * @scale or @x == tile.right() * @scale)
    and (@y == tile.top * @scale or @y == tile.bottom() * @scale)
}

// Whether it's at most half a width from the other.
pub spec fn Position.is_within(self, other: Position, width: Int) -> Bool {
  (x, y) = (@x * other.scale - other.x * @scale, @y * other.scale - other.y * @scale)
  scale = @scale * other.scale
  4 * (x * x + y * y) <= width * width * scale * scale
}
