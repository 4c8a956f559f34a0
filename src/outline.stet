// What one tile sees of a polygon: the edges that enter it, and whether its probe is inside. Each
// quarter's view is worked out from its parent's, so a small tile only deals with a few edges.
//
// A polygon's *ring* is the list of its *sides*, each from one of its points to the next. An *edge*
// stands for all the sides between the same two points (see repeats.stet). A function that suits
// either takes a `line`.
//
// A corner's *probe* is a point a hair to the right of it, and a far finer hair below. It's never
// on an edge, so there are no ties to break, and a top left corner's probe is strictly in its tile.
import ./position { Position }
import ./proofs/lengths { has_sign }
import ./repeats { Edge, stand_for, turns, turns_below }
import ./segment { Corridor, Segment }
import ./tile { Point, Tile }

part proofs/outline, proofs/edges

// What a polygon means: its outline, and all that the outline winds around.
pub spec fn holds(ring: [Segment], p: Position) -> Bool {
  winding_around(ring, p) != 0 or any side in ring { Corridor { center: side, width: 0 }.holds(p) }
}

// Counts the sides that cross a ray to the right of the position: 1 going down, and -1 going up.
pub spec fn winding_around(ring: [Segment], p: Position) -> Int { ring.sum(side => turn(side, p)) }

pub spec fn turn(line: Segment, p: Position) -> Int {
  if line.from.y * p.scale <= p.y < line.to.y * p.scale and line.across(p) > 0 { return 1 }
  if line.to.y * p.scale <= p.y < line.from.y * p.scale and line.across(p) < 0 { return -1 }
  0
}

pub spec fn is_closed(ring: [Segment]) -> Bool {
  (every at in 1..ring.size { ring[at - 1].to == ring[at].from })
    and (ring.is_empty() or ring[ring.size - 1].to == ring[0].from)
}

// What testing the whole polygon against a tile would say, with no narrowing.
pub spec fn meets(ring: [Segment], tile: Tile) -> Bool {
  winding_around(ring, Position.of(tile.top_left())) != 0 or any side in ring { side.enters(tile) }
}

pub type Outline {
  edges: List<Edge>,
  winding: Int,  // How often the polygon goes around the top left probe. Outside it, that's 0.
  is_filled: Bool,
  all_edges: ProofOnly<List<Edge>>,
  pub readonly ring: ProofOnly<List<Segment>>,  // all of the polygon's sides
  pub readonly tile: ProofOnly<Tile>,
}
  // However often it's narrowed, it has what looking at the whole polygon would give.
  claim is_closed(@ring) and @ring.size <= 1 << 56 and stand_for(@all_edges, @ring)
  claim @edges == @all_edges.filter(edge => edge.line.enters(@tile))
  claim @winding == winding_around(@ring, Position.of(@tile.top_left()))
  claim if @is_filled { never_unwinds(@edges, @winding, @tile) }

// The sides of a polygon, including the one from its last point back to its first.
pub fn ring_of(points: [Point]) -> List<Segment> {
  claim is_closed(result)

  List.filled_by(points.size, at => Segment {
    from: points[at],
    to: points[(at + 1) % points.size],
  })
}

// The whole map's view.
pub fn Outline.new(ring: [Segment], map: Tile) -> Outline {
  proved require is_closed(ring)
  proved require every side in ring { side.from.x <= map.right() and side.to.x <= map.right() }
  claim result.ring == ring and result.tile == map

  off_the_map = Point { x: map.right(), y: map.top }
  proof winds_from_outside(ring, off_the_map, map.top_left())
  winding = ring.sum(side => crossing(side, off_the_map, map.top_left()))
  var edges = repeats.edges_of(ring)
  spec all_edges = edges
  edges = edges.into_filtered(edge => edge.line.enters(map))
  is_filled = winds_all_over(edges, winding, map)
  Outline {
    edges,
    winding,
    is_filled,
    all_edges: proof_only(all_edges),
    ring: proof_only(ring),
    tile: proof_only(map),
  }
}

// Narrows a tile's view to a part of that tile.
pub fn Outline.narrow(self, tile: Tile, part: Tile) -> Outline {
  proved require tile == @tile and tile.contains(part)
  claim result.ring == @ring and result.tile == part

  // The path from one probe to the other stays inside the tile, so no other edge can cross it.
  (start, end) = (tile.top_left(), part.top_left())
  bend = Point { x: end.x, y: start.y }
  var edges = List<Edge>(), winding = i128(@winding)
  for at, edge in @edges {
    invariant edges == @edges[..at].filter(each => each.line.enters(part))
    invariant winding
      == @winding
        + @edges[..at].sum(each => each.times * change_to(Position.of(end), each.line, tile))
    invariant -(at + 1) * (1 << 64) <= winding <= (at + 1) * (1 << 64)

    proof crosses_on_the_way(edge.line, tile, bend, end)
    crossings = crossing(edge.line, start, bend) + crossing(edge.line, bend, end)
    if crossings != 0 { winding += edge.times * crossings }
    if not edge.line.enters(part) { continue }
    if edges.is_empty() { edges.reserve(min(@edges.size, 4)) }  // Most polygons never need more.
    edges.push(edge)
  }

  proof winds_by_edges(@all_edges, @ring, tile, Position.of(end))
  proof keeps_entering_edges(@all_edges, tile, part)
  proof sum_bounds(@ring, side => turn(side, Position.of(part.top_left())), -1, 1)
  is_filled = winds_all_over(edges, Int(winding), part)
  Outline {
    edges,
    winding: Int(winding),
    is_filled,
    all_edges: @all_edges,
    ring: @ring,
    tile: proof_only(part),
  }
}

pub fn Outline.misses_tile(self) -> Bool {
  claim result == not meets(@ring, @tile)

  proof enter_alike(@all_edges, @ring, @tile)
  @edges.is_empty() and @winding == 0
}

pub fn Outline.fills_tile(self) -> Bool {
  claim if result {
    every p: Position {
      if p.is_strictly_in(@tile) { holds(@ring, p) }
    }
  } by {
    prove every p: Position {
      if p.is_strictly_in(@tile) { winding_around(@ring, p) != 0 }
    } by {
      winds_by_edges(@all_edges, @ring, @tile, p)
    }
  }

  @is_filled
}

// Whether the winding is 0 nowhere in the tile. It may say no if the tile has several lines in it,
// or the end of one, but then it can tell for most of the tile's parts.
fn winds_all_over(edges: [Edge], winding: Int, tile: Tile) -> Bool {
  proved require every edge in edges { edge.line == edge.line.in_order() }
  claim if result { never_unwinds(edges, winding, tile) } by {
    prove every p: Position {
      if has_probe_in(p, tile) {
        winding + edges.sum(edge => edge.times * change_to(p, edge.line, tile)) != 0
      }
    } by {
      if edges.first_where(edge => edge.times != 0) is some(found) {
        changes_across_line(edges, found.line, tile, p)
      }
    }
  }

  if winding == 0 { return false }

  // The winding is the same on both sides of a slit.
  first = edges.first_where(edge => edge.times != 0) else return true

  // If the other edges are all on one line across the tile, there's just one more winding to test.
  if not edges.all(edge => edge.times == 0 or cuts_along(edge.line, first.line, tile)) {
    return false
  }

  // The edges have their ends in order, so they agree on which side of the line is which. As in
  // `crossing`, each pass adds 1 on the way from side 0 to side 1, and takes 1 off on the way back.
  passes = edges.sum(edge => i128(edge.times))
  change = if side_of_probe(first.line, tile.top_left()) == 0 { passes } else { -passes }
  winding + change != 0
}

// Whether the two are in line, and the first has all of the tile's columns or all of its rows.
fn cuts_along(line: Segment, other: Segment, tile: Tile) -> Bool {
  Segment { from, to } = line
  other.offset(from) == 0
    and other.offset(to) == 0
    and ((min(from.x, to.x) <= tile.left and tile.right() <= max(from.x, to.x))
      or (min(from.y, to.y) <= tile.top and tile.bottom() <= max(from.y, to.y)))
}

// What one pass along a line adds to the winding, on the way between two probes in the same row or
// column.
fn crossing(line: Segment, start: Point, end: Point) -> Int {
  spans_path = if start.y == end.y {
    (line.from.y <= start.y) != (line.to.y <= start.y)
  } else {
    (line.from.x <= start.x) != (line.to.x <= start.x)
  }

  if spans_path { side_of_probe(line, end) - side_of_probe(line, start) } else { 0 }
}

// 1 if the probe's offset from the line is positive, and 0 if it's negative.
fn side_of_probe(line: Segment, corner: Point) -> Int {
  offset = line.offset(corner)
  if offset != 0 { return Int(offset > 0) }

  // The corner is in line with it, so the hair to the right decides, or else the one below.
  if line.from.y != line.to.y { Int(line.to.y < line.from.y) } else { Int(line.to.x > line.from.x) }
}
