// The counted edges tell a tile all that the polygon's sides would.
part of outline

proof fn enter_alike(edges: [Edge], ring: [Segment], tile: Tile) {
  require stand_for(edges, ring)
  claim (any edge in edges { edge.line.enters(tile) }) == any side in ring { side.enters(tile) }
}

proof fn keeps_entering_edges(edges: [Edge], tile: Tile, part: Tile) {
  require tile.contains(part)
  claim edges.filter(edge => edge.line.enters(tile)).filter(edge => edge.line.enters(part))
    == edges.filter(edge => edge.line.enters(part))

  prove every edge in edges {
    if edge.line.enters(part) { edge.line.enters(tile) }
  } by {
    segment.enters_larger(edge.line, part, tile)
  }
}

spec fn bend_above(p: Position, tile: Tile) -> Position {
  Position { x: p.x, y: tile.top * p.scale, scale: p.scale }
}

// What one pass along a line adds to the winding, on the way from the tile's probe along its top,
// and then down to the position.
spec fn change_to(p: Position, line: Segment, tile: Tile) -> Int {
  (start, bend) = (Position.of(tile.top_left()), bend_above(p, tile))
  turn(line, bend) - turn(line, start) + turn_below(line, p) - turn_below(line, bend)
}

spec fn never_unwinds(edges: [Edge], winding: Int, tile: Tile) -> Bool {
  every p: Position {
    if has_probe_in(p, tile) {
      winding + edges.sum(edge => edge.times * change_to(p, edge.line, tile)) != 0
    }
  }
}

proof fn changes_nothing_outside(line: Segment, tile: Tile, p: Position) {
  require not line.enters(tile), has_probe_in(p, tile)
  claim change_to(p, line, tile) == 0

  scaling_keeps_order(line.from.y, tile.top, p.scale)
  scaling_keeps_order(line.to.y, tile.top, p.scale)
  stays_clear(line, tile, Position.of(tile.top_left()), bend_above(p, tile))
  stays_clear(line, tile, bend_above(p, tile), p)
}

proof fn adds_up_changes(edges: [Edge], tile: Tile, p: Position) {
  spec (start, bend) = (Position.of(tile.top_left()), bend_above(p, tile))

  require has_probe_in(p, tile)

  claim edges
      .filter(edge => edge.line.enters(tile))
      .sum(edge => edge.times * change_to(p, edge.line, tile))
    == turns(edges, bend) - turns(edges, start) + turns_below(edges, p) - turns_below(edges, bend)

  decreases edges.size

  if edges.last() is some(last) {
    adds_up_changes(edges[..edges.size - 1], tile, p)
    if not last.line.enters(tile) { changes_nothing_outside(last.line, tile, p) }
  }
}

// Only the edges that enter a tile change the winding inside it.
proof fn winds_by_edges(edges: [Edge], ring: [Segment], tile: Tile, p: Position) {
  require is_closed(ring), stand_for(edges, ring), has_probe_in(p, tile)
  claim winding_around(ring, p)
    == winding_around(ring, Position.of(tile.top_left()))
      + edges
        .filter(edge => edge.line.enters(tile))
        .sum(edge => edge.times * change_to(p, edge.line, tile))

  adds_up_changes(edges, tile, p)
  rays_agree(ring, bend_above(p, tile))
  rays_agree(ring, p)  // The way down is counted by downward rays, at both its ends.
}

proof fn crosses_on_the_way(line: Segment, tile: Tile, bend: Point, end: Point) {
  require bend.x == end.x, bend.y == tile.top
  claim crossing(line, tile.top_left(), bend) + crossing(line, bend, end)
    == change_to(Position.of(end), line, tile)

  crosses_a_ray(line, Position.of(tile.top_left()))
  crosses_a_ray(line, Position.of(bend))
}

// A line right across the tile is crossed just if the way ends on its other side.
proof fn changes_by_side(line: Segment, tile: Tile, p: Position) {
  require cuts_along(line, line, tile), has_probe_in(p, tile)
  claim change_to(p, line, tile) == side_of(line, p) - side_of(line, Position.of(tile.top_left()))

  prove every end in [line.from, line.to] {
    (end.x > tile.left or is_left(end, p))
      and (end.x < tile.right() or not is_left(end, p))
      and (end.y > tile.top or is_above(end, p))
      and (end.y < tile.bottom() or not is_above(end, p))
      and is_above(end, bend_above(p, tile)) == (end.y <= tile.top)
  }

  crosses_a_ray(line, Position.of(tile.top_left()))
  crosses_a_ray(line, bend_above(p, tile))
  crosses_a_ray(line, p)
}

// Two edges on one line have the same sides, since both have their ends in order.
proof fn has_same_sides(line: Segment, other: Segment, p: Position) {
  require line == line.in_order(), line.from != line.to
  require other == other.in_order(), other.from != other.to
  require other.offset(line.from) == 0, other.offset(line.to) == 0
  claim side_of(line, p) == side_of(other, p)

  (a, b) = (line.to.x - line.from.x, line.to.y - line.from.y)
  (c, d) = (other.to.x - other.from.x, other.to.y - other.from.y)
  prove c * b == d * a  // They're parallel.
  prove c * line.across(p) == a * other.across(p)
  prove d * line.across(p) == b * other.across(p)
  has_sign(a, other.across(p))
}

// If all the edges but slits are on one line, the winding only differs between its two sides.
proof fn changes_across_line(edges: [Edge], line: Segment, tile: Tile, p: Position) {
  require has_probe_in(p, tile), line == line.in_order(), line.from != line.to
  require every edge in edges {
    edge.line == edge.line.in_order() and (edge.times == 0 or cuts_along(edge.line, line, tile))
  }

  claim edges.sum(edge => edge.times * change_to(p, edge.line, tile))
    == (side_of(line, p) - side_of_probe(line, tile.top_left()))
      * edges.sum(edge => Int(edge.times))

  change = side_of(line, p) - side_of_probe(line, tile.top_left())
  prove every edge in edges {
    edge.times * change_to(p, edge.line, tile) == change * edge.times
  } by {
    if edge.times != 0 {
      changes_by_side(edge.line, tile, p)
      has_same_sides(edge.line, line, p)
      has_same_sides(edge.line, line, Position.of(tile.top_left()))
    }
  }
}
