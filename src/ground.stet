// The shapes, and what they ask for.
import ./segment { Width }
import ./tile { Point, Tile }

pub type Shape = polygon(points: List<Point>) | route(width: Width, points: List<Point>)

// All that's requested on a map.
pub spec data Ground { shapes: List<Shape>, map: Tile }

pub spec fn Ground.is_valid(self) -> Bool {
  @map.left == 0 and @map.top == 0 and every shape in @shapes { shape.is_valid(@map) }
}

// A shape has to be on the map, and be more than a single point.
pub spec fn Shape.is_valid(self, map: Tile) -> Bool {
  match self {
    :polygon(points) => are_on(points, map) and are_spread(points)
    :route(width, points) => {
      are_on(points, map) and not points.is_empty() and (width > 0 or are_spread(points))
    }
  }
}

pub spec fn are_on(points: [Point], map: Tile) -> Bool {
  every point in points { point.x <= map.side() and point.y <= map.side() }
}

pub spec fn are_spread(points: [Point]) -> Bool {
  any point in points { point != points[0] }
}
