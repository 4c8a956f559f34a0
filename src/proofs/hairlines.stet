// The sweep finds just the spikes.
part of hairlines

spec fn Step.mirrored(self) -> Step { Step { x: @y, y: @x, is_level: not @is_level } }

proof fn mirrors_steps(lines: [Segment], step: Step) {
  claim step.is_on_any(lines.map(mirror)) == step.mirrored().is_on_any(lines)
  claim step.mirrored().is_spike_of(lines.map(mirror)) == step.is_spike_of(lines)

  prove every line in lines { step.heading(mirror(line)) == step.mirrored().heading(line) }
}

// Whether the sweep gets to the point before it goes along the step.
spec fn comes_before(point: Point, step: Step) -> Bool {
  point.y < step.y or (point.y == step.y and point.x <= step.x)
}

spec fn are_sorted(ends: [End]) -> Bool {
  every j in 0..ends.size {
    every i in 0..j {
      ends[i].point.y < ends[j].point.y
        or (ends[i].point.y == ends[j].point.y and ends[i].point.x <= ends[j].point.x)
    }
  }
}

spec fn rightward_at(ends: [End], step: Step) -> Int {
  ends.sum(end => if comes_before(end.point, step) { end.rightward } else { 0 })
}

spec fn leftward_at(ends: [End], step: Step) -> Int {
  ends.sum(end => if comes_before(end.point, step) { end.leftward } else { 0 })
}

// The ends before each level step add up to the sides that run along it.
spec fn are_ends_of(ends: [End], sides: [Segment]) -> Bool {
  every step: Step {
    if step.is_level {
      rightward_at(ends, step) == sides.count(side => step.heading(side) > 0)
        and leftward_at(ends, step) == sides.count(side => step.heading(side) < 0)
    }
  }
}

proof fn ignores_order(before: [End], after: [End], sides: [Segment]) {
  require are_ends_of(before, sides), is_permutation(after, before)
  claim are_ends_of(after, sides)
}

// Between two neighboring ends, the running counts are those of the sides.
proof fn counts_between_ends(ends: [End], at: Int, sides: [Segment], step: Step) {
  require are_sorted(ends), are_ends_of(ends, sides), 0 <= at <= ends.size, step.is_level
  require at == 0 or comes_before(ends[at - 1].point, step)
  require at == ends.size or not comes_before(ends[at].point, step)
  claim ends[..at].sum(end => end.rightward) == sides.count(side => step.heading(side) > 0)
  claim ends[..at].sum(end => end.leftward) == sides.count(side => step.heading(side) < 0)

  prove rightward_at(ends[..at], step) == ends[..at].sum(end => end.rightward)
  prove leftward_at(ends[..at], step) == ends[..at].sum(end => end.leftward)
}

// Whether `found` has just the level spikes up to the last end that has been swept.
spec fn has_spikes_before(found: [Segment], ends: [End], swept: Int, sides: [Segment]) -> Bool {
  every step: Step {
    step.is_on_any(found)
      == (step.is_level
        and step.is_spike_of(sides)
        and 0 < swept <= ends.size
        and not comes_before(ends[swept - 1].point, step))
  }
}

proof fn sweeps_past_end(found: [Segment], ends: [End], at: Int, sides: [Segment]) {
  require are_sorted(ends), are_ends_of(ends, sides), 0 <= at < ends.size
  require has_spikes_before(found, ends, at, sides)

  spec rightward = ends[..at].sum(end => end.rightward)
  spec leftward = ends[..at].sum(end => end.leftward)
  spec gap = Segment { from: ends[max(at - 1, 0)].point, to: ends[at].point }
  spec is_spike = rightward > 0 and rightward == leftward and gap.from != gap.to
  claim if is_spike { gap.from.y == gap.to.y and gap.from.x < gap.to.x }
  claim has_spikes_before(if is_spike { found + [gap] } else { found }, ends, at + 1, sides)

  if gap.from.y != gap.to.y {
    past_row = Step { x: tile.max_side, y: gap.from.y, is_level: true }
    counts_between_ends(ends, at, sides, past_row)
    prove every side in sides { past_row.heading(side) == 0 }
    prove rightward == 0
  }

  prove every step: Step {
    if step.is_level
        and (at == 0 or comes_before(gap.from, step))
        and not comes_before(gap.to, step) {
      step.is_spike_of(sides) == is_spike
    }
  } by {
    counts_between_ends(ends, at, sides, step)
  }

  prove every step: Step {
    step.is_on_any(found + [gap]) == (step.is_on_any(found) or step.heading(gap) != 0)
  }
}

proof fn sweeps_all(found: [Segment], ends: [End], sides: [Segment]) {
  require are_sorted(ends),
    are_ends_of(ends, sides),
    has_spikes_before(found, ends, ends.size, sides)
  claim every step: Step {
    step.is_on_any(found) == (step.is_level and step.is_spike_of(sides))
  }

  past_map = Step { x: tile.max_side, y: tile.max_side, is_level: true }
  counts_between_ends(ends, ends.size, sides, past_map)
}
