// Deleting the spare tiles loses nothing.
part of spare

proof fn deleting_loses_nothing(asked: Ground, plan: Plan, spares: [Tile]) {
  require is_plan_for(plan, asked), every each in spares { not asked.keeps(each, plan.tiles) }
  claim asked.is_covered_after(fetching: plan.tiles, deleting: plan.dropped + spares)

  // Each point that isn't listed is in a held tile that's kept.
  prove every p: Position {
    if asked.holds(p) and not p.is_in_any(plan.tiles) { asked.keeps_one_at(p, plan.tiles) }
  } by {
    ground.keeps_each_point(asked, plan.tiles, p)
  }

  // A tile around a kept one is kept too, so it isn't spare.
  prove every kept in asked.held {
    if asked.keeps(kept, plan.tiles) { not covers(spares, kept) }
  } by {
    prove every each in spares { not each.contains(kept) } by {
      if each.contains(kept) { keeps_larger(asked, plan.tiles, kept, each) }
    }
  }

  prove every kept in asked.held {
    if covers(plan.dropped, kept) { covers(plan.tiles, kept) }
  }
}

proof fn keeps_larger(asked: Ground, listed: [Tile], part: Tile, tile: Tile) {
  require asked.keeps(part, listed), tile.contains(part)
  claim asked.keeps(tile, listed)
}
