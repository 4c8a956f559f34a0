// What's still missing in one tile: the shapes that it sees, less the ground that's held.
//
// A tile that's partly held can't tell from its own view whether it's needed. So that's worked out
// once, from the smallest tiles up, and kept in a mask for all the surveys that follow.
import ./ground { Ground, Shape }
import ./held { Held, are_apart_from, is_alone }
import ./position { Position }
import ./strip { Strip }
import ./tile { Quarter, Tile }
import ./view { View }

part proofs/gap

pub type Gap { pub readonly view: View, mask: Mask }
  claim @view.tile.is_on_grid() and is_mask(@mask, @view.ground, @view.tile)

type Mask =
  | clear                     // None of the tile is held.
  | done                      // None of it is needed.
  | hole(Frozen<Tile>)        // A shape fills it, and just this smaller tile is held.
  | split(Frozen<[Mask; 4]>)  // Some of it is needed.

// The whole map's gap.
pub fn Gap.new(shapes: [Shape], held: Held, strips: [Strip]) -> Gap {
  spec requested = Ground { shapes, map: held.area, held: held.tiles, strips }

  proved require requested.is_valid()
  claim result.view.tile == held.area and result.view.ground == requested

  view = View.new(shapes, held.area, held.tiles, strips)
  mask = mask_of(view, held)
  Gap { view, mask }
}

fn mask_of(view: View, held: Held) -> Mask {
  proved require held.area == view.tile and held.tiles == view.ground.held
  claim is_mask(result, view.ground, view.tile)
  claim (result is :done) == not view.ground.needs(view.tile)
  decreases view.tile.level

  proof ground.needs_what_is_not_held(view.ground, view.tile)
  if view.is_empty() or held.is_full() { return :done }
  if held.is_empty() { return :clear }
  if held.only() is some(hole) and view.is_filled() {
    proof lacks_around_hole(hole, view.ground, view.tile)
    return :hole(Frozen.of(hole))
  }

  quarters = [
    mask_of(view.quarter(0), held.quarter(0)),
    mask_of(view.quarter(1), held.quarter(1)),
    mask_of(view.quarter(2), held.quarter(2)),
    mask_of(view.quarter(3), held.quarter(3)),
  ]

  proof ground.needs_just_if_a_quarter_is(view.ground, view.tile)
  if quarters.all(quarter => quarter is :done) { :done } else { :split(Frozen.of(quarters)) }
}

pub fn Gap.quarter(self, quarter: Quarter) -> Gap {
  require @view.tile.level > 0
  claim result.view.tile == @view.tile.quarter(quarter) and result.view.ground == @view.ground

  view = @view.quarter(quarter)
  part = view.tile
  proof tile.quarters_are_on_grid(@view.tile, quarter)
  mask: Mask = match @mask {
    :clear => :clear
    :done => {
      prove not view.ground.needs(part) by {
        if view.ground.needs(part) { ground.needs_larger(view.ground, part, @view.tile) }
      }

      :done
    }
    :hole(hole) => {
      proof narrows_hole(hole, view.ground, @view.tile, part)
      if hole.value == part { :done } else if part.encloses(hole) { :hole(hole) } else { :clear }
    }
    :split(quarters) => quarters.value[quarter]
  }

  Gap { view, mask }
}

// Whether none of the tile has to be fetched.
pub fn Gap.is_empty(self) -> Bool {
  claim result == not @view.ground.needs(@view.tile)

  proof ground.needs_what_is_not_held(@view.ground, @view.tile)
  match @mask {
    :clear => @view.is_empty()
    :done => true
    :hole(hole) => {
      proof lacks_around_hole(hole, @view.ground, @view.tile)
      false
    }
    :split(_) => false
  }
}

// Whether one shape has all of the tile, and none of it is held.
pub fn Gap.is_filled(self) -> Bool {
  claim if result { @view.ground.needs_all_of(@view.tile) }

  proof needs_all_if_filled(@view.ground, @view.tile)
  @mask is :clear and @view.is_filled()
}

// Whether a requested point that isn't held is strictly inside the tile.
pub fn Gap.lacks_inside(self) -> Bool {
  claim result == @view.ground.lacks_inside(@view.tile)
  decreases @view.tile.level

  proof ground.needs_what_is_not_held(@view.ground, @view.tile)
  match @mask {
    :clear => @view.is_entered()
    :done => false
    :hole(hole) => {
      proof lacks_around_hole(hole, @view.ground, @view.tile)
      true
    }
    :split(_) => {
      proof ground.lacks_inside_by_quarters(@view.ground, @view.tile)
      @view.is_crossed()
        or @quarter(0).lacks_inside()
        or @quarter(1).lacks_inside()
        or @quarter(2).lacks_inside()
        or @quarter(3).lacks_inside()
    }
  }
}
