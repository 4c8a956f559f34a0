// A leg that retraces another adds no ground, and no line with no width.
part of repeats

// Whether each of the legs is one of the others, either way, or stays at the end of one.
pub spec fn retraces(these: [Segment], others: [Segment]) -> Bool {
  every leg in these {
    any other in others { leg.retraces(other) }
  }
}

pub proof fn has_same_ground(these: [Segment], others: [Segment], width: Width) {
  require retraces(these, others), retraces(others, these)
  claim every p: Position {
    (any center in these { Corridor { center, width }.holds(p) })
      == any center in others { Corridor { center, width }.holds(p) }
  } by {
    adds_no_point(these, others, width, p)
    adds_no_point(others, these, width, p)  // And likewise the other way around.
  }

  claim every step: Step { step.is_on_any(these) == step.is_on_any(others) }
}

proof fn adds_no_point(these: [Segment], others: [Segment], width: Width, p: Position) {
  require retraces(these, others)
  claim if any center in these { Corridor { center, width }.holds(p) } {
    any center in others { Corridor { center, width }.holds(p) }
  }

  if these.first_where(center => Corridor { center, width }.holds(p)) is some(leg)
      and others.first_where(other => leg.retraces(other)) is some(other) {
    holds_if_retraced(leg, other, width, p)
  }
}

proof fn holds_if_retraced(leg: Segment, other: Segment, width: Width, p: Position) {
  spec corridor = Corridor { center: other, width }

  require leg.retraces(other), Corridor { center: leg, width }.holds(p)

  claim corridor.holds(p)

  prove every at: Fraction {
    if Corridor { center: leg, width }.holds_at(p, at) { corridor.holds(p) }
  } by {
    part = if leg == other {
      at.part
    } else if leg.from != leg.to {
      at.whole - at.part
    } else if leg.from == other.from {
      0
    } else {
      at.whole
    }

    same = Fraction { part, whole: at.whole }
    prove other.point_at(same) == leg.point_at(at)
  }
}

proof fn retraces_repeats(points: [Point], longer: [Point], at: Int) {
  require 0 <= at < points.size
  require longer == points[..at + 1] + points[at..]
    or (at > 0 and longer == points[..at + 1] + points[at - 1..])
    or (0 < at == points.size - 1 and longer == points + [points[at - 1]])
  claim retraces(legs(longer), legs(points)) and retraces(legs(points), legs(longer))

  added = longer.size - points.size
  prove every i in 0..legs(longer).size {
    any other in legs(points) { legs(longer)[i].retraces(other) }
  } by {
    j = if i < at { i } else if i == at { max(at - 1, 0) } else { i - added }
    prove legs(longer)[i].retraces(legs(points)[j])
  }

  prove every i in 0..legs(points).size {
    any other in legs(longer) { legs(points)[i].retraces(other) }
  } by {
    j = if i < at or points.size == 1 { i } else { i + added }
    prove legs(points)[i].retraces(legs(longer)[j])
  }
}
