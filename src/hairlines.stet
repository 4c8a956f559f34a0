// A line with no width that runs along a border between tiles enters neither, but one of them has
// to be listed. This module turns such lines into ones that enter the tile that's chosen.
import ./segment { Segment }
import ./tile { Coordinate, Point, Tile }

// Moves one end of a level or upright line a unit down or to the right, or the other way at the
// map's far edge. It then enters just the unit squares along that side of where it was.
pub fn tilt(line: Segment, map: Tile) -> Segment {
  Segment { from, to } = line
  if from.y == to.y and from.x != to.x {
    Segment { from, to: Point { x: to.x, y: beside(to.y, map) } }
  } else if from.x == to.x and from.y != to.y {
    Segment { from, to: Point { x: beside(to.x, map), y: to.y } }
  } else {
    line
  }
}

fn beside(coordinate: Coordinate, map: Tile) -> Coordinate {
  if coordinate < map.side() { coordinate + 1 } else { coordinate - 1 }
}

// The level and upright stretches that a polygon's outline runs along as often one way as the
// other. Only there can it have ground on neither side.
pub fn spikes(edges: [Segment]) -> List<Segment> {
  level_spikes(edges) + level_spikes(edges.map(mirror)).map(mirror)
}

fn mirror(edge: Segment) -> Segment {
  Segment {
    from: Point { x: edge.from.y, y: edge.from.x },
    to: Point { x: edge.to.y, y: edge.to.x },
  }
}

// An end of a level edge, and how it changes the count of edges that run right and left.
data End { point: Point, rightward: Int = 0, leftward: Int = 0 }

fn level_spikes(edges: [Segment]) -> List<Segment> {
  var ends = List<End>()
  for edge in edges.filter(edge => edge.from.y == edge.to.y) {
    Segment { from, to } = edge
    if from.x < to.x {
      ends.extend([End { point: from, rightward: 1 }, End { point: to, rightward: -1 }])
    } else {
      ends.extend([End { point: to, leftward: 1 }, End { point: from, leftward: -1 }])
    }
  }

  // Both counts are back at 0 by the end of each row.
  ends.sort_by(end => (end.point.y, end.point.x))
  var found = List<Segment>(), rightward = 0, leftward = 0
  for at, end in ends {
    if rightward > 0 and rightward == leftward and ends[at - 1].point != end.point {
      found.push(Segment { from: ends[at - 1].point, to: end.point })
    }

    rightward += end.rightward
    leftward += end.leftward
  }

  found
}
