// Finds a polygon's spikes: the level and upright lines in its outline that have no width.
import ./segment { Segment }
import ./tile { Point, Tile }

part proofs/hairlines

// One unit of a grid line, from x, y to the right if it's level, and otherwise downward.
pub spec data Step { x: Int, y: Int, is_level: Bool }

// 1 if the line runs along the step, -1 if it does so backward, and otherwise 0.
pub spec fn Step.heading(self, line: Segment) -> Int {
  Segment { from, to } = line
  if @is_level {
    if from.y == @y == to.y { Int(from.x <= @x) - Int(to.x <= @x) } else { 0 }
  } else {
    if from.x == @x == to.x { Int(from.y <= @y) - Int(to.y <= @y) } else { 0 }
  }
}

pub spec fn Step.is_on_any(self, lines: [Segment]) -> Bool {
  any line in lines { @heading(line) != 0 }
}

// Whether an outline runs along the step, and as often one way as the other.
pub spec fn Step.is_spike_of(self, ring: [Segment]) -> Bool {
  forward = ring.count(side => @heading(side) > 0)
  forward > 0 and forward == ring.count(side => @heading(side) < 0)
}

// Whether the tile has the unit square below or to the right of the step, or if it's turned, the
// one on its other side.
pub spec fn Step.belongs_to(self, tile: Tile, is_turned: Bool) -> Bool {
  x = if is_turned and not @is_level { @x - 1 } else { @x }
  y = if is_turned and @is_level { @y - 1 } else { @y }
  tile.left <= x < tile.right() and tile.top <= y < tile.bottom()
}

pub spec fn Step.has_square_in(self, tiles: [Tile], is_turned: Bool) -> Bool {
  any tile in tiles { @belongs_to(tile, is_turned) }
}

// Whether the step is inside one of the tiles, or on its border.
pub spec fn Step.is_in_any(self, tiles: [Tile]) -> Bool {
  @has_square_in(tiles, false) or @has_square_in(tiles, true)
}

// Whether the tile is on the step's usual side, or on its other one if none of those present is.
pub spec fn Step.keeps(self, tile: Tile, present: [Tile]) -> Bool {
  @belongs_to(tile, false) or (@belongs_to(tile, true) and not @has_square_in(present, false))
}

pub fn is_on_grid_line(line: Segment) -> Bool {
  (line.from.x == line.to.x) != (line.from.y == line.to.y)
}

// The level and upright stretches that a polygon's outline runs along as often one way as the
// other. Only there can it have ground on neither side.
pub fn spikes(sides: [Segment]) -> List<Segment> {
  claim every spike in result { is_on_grid_line(spike) }
  claim every step: Step { step.is_on_any(result) == step.is_spike_of(sides) }

  (level, mirrored) = (level_spikes(sides), level_spikes(sides.map(mirror)))
  prove every step: Step {
    step.is_on_any(level + mirrored.map(mirror)) == step.is_spike_of(sides)
  } by {
    mirrors_steps(sides, step)
    mirrors_steps(mirrored, step)
  }

  level + mirrored.map(mirror)
}

fn mirror(line: Segment) -> Segment {
  Segment {
    from: Point { x: line.from.y, y: line.from.x },
    to: Point { x: line.to.y, y: line.to.x },
  }
}

// An end of a level side, and how it changes the count of sides that run right and left.
data End { point: Point, rightward: Change = 0, leftward: Change = 0 }
type Change = Int where -1 <= it <= 1

// The ends of the level sides, row by row and from left to right.
fn sorted_ends(sides: [Segment]) -> List<End> {
  claim are_sorted(result) and are_ends_of(result, sides)

  var ends = List<End>()
  for at, side in sides {
    invariant are_ends_of(ends, sides[..at])

    Segment { from, to } = side
    if from.y != to.y or from == to { continue }
    if from.x < to.x {
      ends.extend([End { point: from, rightward: 1 }, End { point: to, rightward: -1 }])
    } else {
      ends.extend([End { point: to, leftward: 1 }, End { point: from, leftward: -1 }])
    }
  }

  spec unsorted = ends
  ends.sort_by(end => (end.point.y, end.point.x))
  proof ignores_order(unsorted, ends, sides)
  ends
}

fn level_spikes(sides: [Segment]) -> List<Segment> {
  claim every spike in result { spike.from.y == spike.to.y and spike.from.x < spike.to.x }
  claim every step: Step {
    step.is_on_any(result) == (step.is_level and step.is_spike_of(sides))
  }

  // Both counts are back at 0 by the end of each row.
  ends = sorted_ends(sides)
  var found = List<Segment>(), rightward = 0, leftward = 0
  for at, end in ends {
    invariant rightward == ends[..at].sum(each => each.rightward)
    invariant leftward == ends[..at].sum(each => each.leftward)

    // What's found so far is just the spikes up to the previous end.
    invariant has_spikes_before(found, ends, at, sides)

    proof sweeps_past_end(found, ends, at, sides)
    if rightward > 0 and rightward == leftward and ends[at - 1].point != end.point {
      found.push(Segment { from: ends[at - 1].point, to: end.point })
    }

    rightward += end.rightward
    leftward += end.leftward
  }

  proof sweeps_all(found, ends, sides)
  found
}
