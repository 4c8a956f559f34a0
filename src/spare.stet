// Finds the held tiles that can be deleted once the list is fetched.
import ./cover { are_apart, area_of, covers }
import ./ground { Ground, Shape }
import ./held { Held, is_outermost }
import ./planner { Plan }
import ./position { Position }
import ./strip
import ./tile { Tile }
import ./view { View }

pub data Spare { tiles: List<Tile>, area: Int }

// `plan` has to be the one for these shapes and held tiles.
pub fn find(shapes: [Shape], map: Tile, held: [Tile], plan: Plan) -> Spare {
  // This view has nothing held, so it sees all that the shapes need.
  strips = strip.strips_to_keep(shapes, map, held + plan.tiles)
  view = View.new(shapes, map, proof_only([]), strips)

  dropped = Set.of(plan.dropped)
  tiles = unneeded(view, Held.new(held, map)).filter(tile => not dropped.has(tile))
  Spare { tiles, area: tiles.sum(tile => tile.area()) }
}

// The outermost held tiles in the view that no shape enters, and no strip is in.
fn unneeded(view: View, held: Held) -> List<Tile> {
  if view.is_empty() { return held.outermost() }
  if held.is_empty() or held.is_full() or view.is_filled() { return [] }

  var found = List<Tile>()
  for at in 0..4 {
    part = held.quarter(at)
    if not part.is_empty() { found.append(unneeded(view.quarter(at), part)) }
  }

  found
}
