// Counting a polygon's passes keeps where its sides run, and how they wind.
part of repeats

pub spec fn turns(edges: [Edge], p: Position) -> Int {
  edges.sum(edge => edge.times * turn(edge.line, p))
}

pub spec fn turns_below(edges: [Edge], p: Position) -> Int {
  edges.sum(edge => edge.times * turn_below(edge.line, p))
}

// Whether the edges run just where the sides do, and cross each ray as often.
pub spec fn stand_for(edges: [Edge], sides: [Segment]) -> Bool {
  (every side in sides {
    any edge in edges { edge.line == side.in_order() }
  })
    and (every edge in edges {
      any side in sides { edge.line == side.in_order() }
    })
    and every p: Position {
      turns(edges, p) == winding_around(sides, p)
        and turns_below(edges, p) == sides.sum(side => turn_below(side, p))
    }
}

spec fn as_edges(passes: Map<Segment, Times>) -> [Edge] {
  passes.entry_list().map(entry => Edge { line: entry.key, times: entry.value })
}

// Going back along a line undoes going along it.
proof fn turns_in_order(side: Segment, p: Position) {
  claim turn(side, p) == heading(side) * turn(side.in_order(), p)
  claim turn_below(side, p) == heading(side) * turn_below(side.in_order(), p)
}

// Whether the side's pass was added to the edge at this place, which may be a new one at the end.
spec fn is_counted_at(at: Int, side: Segment, before: [Edge], after: [Edge]) -> Bool {
  0 <= at < after.size
    and after[at].line == side.in_order()
    and if at < before.size {
      after == before.with_item_at(at, after[at])
        and before[at].line == after[at].line
        and after[at].times == before[at].times + heading(side)
    } else {
      after == before + [after[at]] and after[at].times == heading(side)
    }
}

proof fn counts_one_more(before: [Edge], after: [Edge], sides: [Segment], side: Segment, at: Int) {
  require stand_for(before, sides), is_counted_at(at, side, before, after)
  claim stand_for(after, sides + [side])

  prove every p: Position {
    turns(after, p) == turns(before, p) + turn(side, p)
      and turns_below(after, p) == turns_below(before, p) + turn_below(side, p)
  } by {
    turns_in_order(side, p)
    if at < before.size {
      sum_with(before, at, after[at], edge => edge.times * turn(edge.line, p))
      sum_with(before, at, after[at], edge => edge.times * turn_below(edge.line, p))
    }
  }
}
