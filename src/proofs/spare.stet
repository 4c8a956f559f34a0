// Deleting the spare tiles loses nothing.
part of spare

proof fn loses_nothing(asked: Ground, plan: Plan, spares: [Tile]) {
  require is_plan_for(plan, asked), every each in spares { not asked.keeps(each, plan.tiles) }
  claim every p: Position {
    if asked.holds(p) {
      p.is_in_any(plan.tiles) or is_left(p, asked.held, plan.dropped + spares)
    }
  } by {
    if not p.is_in_any(plan.tiles) {
      ground.keeps_each_point(asked, plan.tiles, p)
      if asked.held.first_where(tile => p.is_in(tile) and asked.keeps(tile, plan.tiles))
          is some(kept) {
        prove not covers(plan.tiles, kept)
        prove not covers(plan.dropped, kept)
        prove every each in spares { not each.contains(kept) } by {
          if each.contains(kept) { keeps_larger(asked, plan.tiles, kept, each) }
        }
      }
    }
  }
}

proof fn keeps_larger(asked: Ground, listed: [Tile], part: Tile, tile: Tile) {
  require asked.keeps(part, listed), tile.contains(part)
  claim asked.keeps(tile, listed)
}
