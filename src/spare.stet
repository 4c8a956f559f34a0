// Finds the held tiles that can be deleted once the list is fetched.
import ./cover { are_apart, area_of, covers }
import ./ground { Ground, Shape, are_map_tiles }
import ./hairlines { Step }
import ./held { Held, are_replaced, is_outermost }
import ./planner { Plan }
import ./position { Position }
import ./strip { Strip }
import ./tile { Tile }
import ./trim
import ./usual_strips
import ./view { View }

part proofs/spare

pub data Spare { tiles: List<Tile>, area: Int }

// What `planner.plan` claims, as far as it matters here.
pub spec fn is_plan_for(plan: Plan, asked: Ground) -> Bool {
  ground.are_valid(asked.shapes, asked.map)
    and are_map_tiles(asked.held, asked.map, asked.map.level)
    and are_map_tiles(plan.tiles, asked.map, asked.map.level)
    and asked.is_covered_by(plan.tiles)
    and are_replaced(plan.dropped, asked.held, plan.tiles)
}

// The numbers on the claims are those of NOTES.md's rules.
pub fn find(shapes: [Shape], map: Tile, held: [Tile], plan: Plan) -> Spare {
  spec asked = Ground { shapes, map, held }

  proved require is_plan_for(plan, asked)

  // 1. No requested point is lost by fetching the list, and deleting the dropped and spare tiles.
  claim asked.is_covered_after(fetching: plan.tiles, deleting: plan.dropped + result.tiles)

  // 7. None comes twice, and their area is right.
  claim are_apart(result.tiles) and result.area == area_of(result.tiles)

  // 10. It always gets to its answer, given the memory.
  claim terminates
  claim never panics except ["deep recursion"]

  // 12. Every spare tile is held, and none is also dropped.
  claim every tile in result.tiles { held.has(tile) and not plan.dropped.has(tile) }

  // They're just those that aren't kept for a shape, and are inside no listed or other held tile.
  claim every tile: Tile {
    result.tiles.has(tile)
      == (is_outermost(tile, held)
        and not covers(plan.tiles, tile)
        and not asked.keeps(tile, plan.tiles))
  }

  // This view has nothing held, so it sees all that the shapes need.
  strips = strips_to_keep(shapes, map, held + plan.tiles)
  view = View.new(shapes, map, proof_only([]), strips)

  dropped = Set.of(plan.dropped)
  found = unneeded(view, Held.new(held, map))
  tiles = found.filter(tile => not dropped.has(tile))
  prove area_of(tiles) <= area_of(found)
  proof deleting_loses_nothing(asked, plan, tiles)
  Spare { tiles, area: tiles.sum(tile => tile.area()) }
}

// The strips that keep a held tile from being spare. Each line with no width has one on its usual
// side, and one on its other side wherever none of the tiles has the usual one.
fn strips_to_keep(shapes: [Shape], map: Tile, tiles: [Tile]) -> List<Strip> {
  spec requested = Ground { shapes, map, held: [] }

  proved require ground.are_valid(shapes, map) and ground.are_map_tiles(tiles, map, map.level)
  claim Ground { ..requested, strips: result }.is_valid()
  claim every tile: Tile {
    if map.contains(tile) {
      Ground { ..requested, strips: result }.has_strip_in(tile) == any step: Step {
        (any shape in shapes { shape.has_hairline(step) }) and step.keeps(tile, tiles)
      }
    }
  }

  usual = usual_strips.find(shapes, Held.new([], map))
  two_sided = usual.filter(each => 0 < each.border < map.side())
  if two_sided.is_empty() { return usual }

  // Where none of the tiles is on a line's usual side, only its other side can have it.
  unserved = trim.own_side(two_sided, Held.new(tiles, map))
  turned = strip.flipped(unserved)
  prove every piece in turned { piece.is_turned and piece.is_on(map) }
  prove every step: Step {
    strip.are_following(turned, step)
      == (strip.are_following(two_sided, step) and not step.has_square_in(tiles, false))
  }

  usual + turned
}

spec fn is_unneeded(tile: Tile, requested: Ground, held: [Tile]) -> Bool {
  is_outermost(tile, held) and not requested.enters(tile) and not requested.has_strip_in(tile)
}

// The outermost held tiles in the view that no shape enters, and no strip is in.
fn unneeded(view: View, held: Held) -> List<Tile> {
  proved require view.tile == held.area
  claim every tile: Tile {
    result.has(tile) == (view.tile.contains(tile) and is_unneeded(tile, view.ground, held.tiles))
  }

  claim are_apart(result) and area_of(result) <= view.tile.area()
  decreases view.tile.level

  if view.is_empty() { return held.outermost() }
  if held.is_empty() or held.is_full() or view.is_filled() { return [] }

  var found = List<Tile>()
  for at in 0..4 {
    invariant every tile: Tile {
      found.has(tile)
        == (is_unneeded(tile, view.ground, held.tiles)
          and any done in 0..at { view.tile.quarter(done).contains(tile) })
    }

    invariant are_apart(found) and area_of(found) <= at * view.tile.quarter(0).area()

    part = held.quarter(at)
    if not part.is_empty() {
      more = unneeded(view.quarter(at), part)
      proof cover.joins_apart(found, more)
      found.append(more)
    }
  }

  proof tile.parts_are_in_quarters(view.tile)
  found
}
