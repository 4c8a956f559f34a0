// What one tile sees of a polygon: the edges that enter it, and whether its probe is inside. Each
// quarter's view is worked out from its parent's, so a small tile only deals with a few edges.
//
// A corner's *probe* is a point a hair to the right of it, and a far finer hair below. It's never
// on an edge, so there are no ties to break, and a top left corner's probe is strictly in its tile.
import ./segment { Segment }
import ./tile { Point, Tile }

pub type Outline {
  edges: List<Segment>,
  winding: Int,  // How often the polygon goes around the top left probe. Outside it, that's 0.
}

// The sides of a polygon, including the one from its last point back to its first.
pub fn edges_of(points: [Point]) -> List<Segment> {
  List.filled_by(points.size, at => Segment {
    from: points[at],
    to: points[(at + 1) % points.size],
  })
}

// The whole map's view. The edges have to be all of a polygon's, and on the map.
pub fn Outline.new(edges: [Segment], map: Tile) -> Outline {
  off_the_map = Point { x: map.right(), y: map.top }
  Outline {
    edges: edges.filter(edge => edge.enters(map)),
    winding: edges.sum(edge => crossing(edge, off_the_map, map.top_left())),
  }
}

// Narrows a tile's view to a part of that tile.
pub fn Outline.narrow(self, tile: Tile, part: Tile) -> Outline {
  // The path from one probe to the other stays inside the tile, so no other edge can cross it.
  bend = Point { x: part.left, y: tile.top }
  crossings = @edges.sum(
    edge => crossing(edge, tile.top_left(), bend) + crossing(edge, bend, part.top_left())
  )

  Outline { edges: @edges.filter(edge => edge.enters(part)), winding: @winding + crossings }
}

pub fn Outline.misses_tile(self) -> Bool { @edges.is_empty() and @winding == 0 }
pub fn Outline.fills_tile(self) -> Bool { @edges.is_empty() and @winding != 0 }

// What an edge adds to the winding on the way between two probes in the same row or column.
fn crossing(edge: Segment, start: Point, end: Point) -> Int {
  spans_path = if start.y == end.y {
    (edge.from.y <= start.y) != (edge.to.y <= start.y)
  } else {
    (edge.from.x <= start.x) != (edge.to.x <= start.x)
  }

  if spans_path { side_of_probe(edge, end) - side_of_probe(edge, start) } else { 0 }
}

// 1 if the probe's offset from the edge is positive, and 0 if it's negative.
fn side_of_probe(edge: Segment, corner: Point) -> Int {
  offset = edge.offset(corner)
  if offset != 0 { return Int(offset > 0) }

  // The corner is in line with the edge, so the hair to the right decides, or else the one below.
  if edge.from.y != edge.to.y { Int(edge.to.y < edge.from.y) } else { Int(edge.to.x > edge.from.x) }
}
