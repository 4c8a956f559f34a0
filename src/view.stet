// What one tile sees of all the shapes. Shapes and pieces that miss the tile are left out.
import ./ground { Ground, Shape }
import ./outline { Outline }
import ./position { Position }
import ./repeats
import ./segment { Corridor, Segment, Width }
import ./strip { Strip }
import ./tile { Point, Quarter, Tile }

part proofs/view

pub type View {
  pub readonly tile: Tile,
  outlines: List<Outline>,
  corridors: List<Corridor>,
  strips: List<Strip>,
  pub readonly ground: ProofOnly<Ground>,
}
  claim is_view(@outlines, @corridors, @ground, @tile)

  claim has_strips(@strips, @ground, @tile) and every strip in @strips { strip.overlaps(@tile) }

  // Ground that one piece fills costs the same to divide, however many others overlap it.
  claim if has_filler(@outlines, @corridors, @tile) {
    @outlines.size + @corridors.size + @strips.size == 1
  }

// All that it keeps reaches into the tile. Nothing that it has left out enters any part of the
// tile, and it has nothing extra.
spec fn is_view(outlines: [Outline], corridors: [Corridor], requested: Ground, tile: Tile) -> Bool {
  requested.is_valid()
    and requested.map.contains(tile)
    and (every each in outlines { each.tile == tile and outline.meets(each.ring, tile) })
    and (every corridor in corridors { corridor.enters(tile) })
    and shows(outlines, corridors, requested.shapes, tile)
}

// Whether these are the ground's own strips, and all that are in the tile, unless a shape fills it.
spec fn has_strips(strips: [Strip], requested: Ground, tile: Tile) -> Bool {
  (every strip in strips { requested.strips.has(strip) })
    and (requested.enters_all_of(tile) or every strip in requested.strips {
      if strip.has_square_in(tile) { strips.has(strip) }
    })
}

spec fn has_filler(outlines: [Outline], corridors: [Corridor], tile: Tile) -> Bool {
  (any each in outlines { each.fills_tile() }) or any corridor in corridors { corridor.fills(tile) }
}

// The whole map's view.
pub fn View.new(shapes: [Shape], map: Tile, held: ProofOnly<List<Tile>>, strips: [Strip]) -> View {
  spec requested = Ground { shapes, map, held, strips }

  proved require requested.is_valid()
  claim result.tile == map and result.ground == requested

  var outlines = List<Outline>(), corridors = List<Corridor>()
  for at, shape in shapes {
    invariant every each in outlines { each.tile == map }
    invariant shows(outlines, corridors, shapes[..at], map)

    spec (old_outlines, old_corridors) = (outlines, corridors)
    match shape {
      :polygon(points) => {
        outlines.push(Outline.new(outline.ring_of(points), map))
        proof shows_polygon(points, outlines[outlines.size - 1], map)
      }
      :route(width, points) => {
        legs = repeats.moves_of(points)
        corridors.append(legs.map(center => Corridor { center, width }))
        proof shows_route(width, points, legs, corridors[old_corridors.size..], map)
      }
    }

    proof shows_one_more(old_outlines, old_corridors, outlines, corridors, shapes, at, map)
  }

  spec (all_outlines, all_corridors) = (outlines, corridors)
  outlines.retain(polygon => not polygon.misses_tile())
  corridors = repeats.distinct(corridors)
  corridors.retain(corridor => corridor.enters(map))
  proof shows_part(all_outlines, all_corridors, outlines, corridors, shapes, map, map)
  View.of(map, outlines, corridors, strips, proof_only(requested))
}

// If one piece fills the tile, the others can add nothing to it, and are dropped.
fn View.of(
  tile: Tile,
  take outlines: List<Outline>,
  take corridors: List<Corridor>,
  nearby: [Strip],
  ground: ProofOnly<Ground>,
) -> View {
  proved require is_view(outlines, corridors, ground, tile) and has_strips(nearby, ground, tile)
  claim result.tile == tile and result.ground == ground

  strips = nearby.filter(strip => strip.overlaps(tile))
  if outlines.size + corridors.size + strips.size <= 1 {
    return View { tile, outlines, corridors, strips, ground }
  }

  proof sees_all_if_filled(outlines, corridors, tile)
  if outlines.first_where(each => each.fills_tile()) is some(filler) {
    proof sees_all_if_filled([filler], [], tile)
    return View { tile, outlines: [filler], corridors: [], strips: [], ground }
  }

  if corridors.first_where(corridor => corridor.fills(tile)) is some(filler) {
    proof sees_all_if_filled([], [filler], tile)
    return View { tile, outlines: [], corridors: [filler], strips: [], ground }
  }

  View { tile, outlines, corridors, strips, ground }
}

pub fn View.quarter(self, quarter: Quarter) -> View {
  require @tile.level > 0
  claim result.tile == @tile.quarter(quarter) and result.ground == @ground

  part = @tile.quarter(quarter)
  var outlines = List<Outline>()
  for whole in @outlines {
    narrowed = whole.narrow(@tile, part)
    if not narrowed.misses_tile() { outlines.push(narrowed) }
  }

  corridors = @corridors.filter(corridor => corridor.enters(part))
  proof shows_part(@outlines, @corridors, outlines, corridors, @ground.shapes, @tile, part)
  View.of(part, outlines, corridors, @strips, @ground)
}

// Whether a shape has a point strictly inside the tile, held or not.
pub fn View.is_entered(self) -> Bool {
  claim result == @ground.enters(@tile)

  not (@outlines.is_empty() and @corridors.is_empty())
}

// Whether no shape enters the tile, and no strip is in it.
pub fn View.is_empty(self) -> Bool {
  claim result == not (@ground.enters(@tile) or @ground.has_strip_in(@tile))

  not @is_entered() and @strips.is_empty()
}

// Whether a strip runs through the tile. If a shape fills the tile, its strips may be left out.
pub fn View.is_crossed(self) -> Bool {
  claim if result {
    @ground.crosses(@tile)
  } else {
    @ground.enters_all_of(@tile) or not @ground.crosses(@tile)
  }

  @strips.any(strip => strip.crosses(@tile))
}

// Whether one shape has all of the tile. Several that only fill it together don't count.
pub fn View.is_filled(self) -> Bool {
  claim if result { @ground.enters_all_of(@tile) }

  proof sees_all_if_filled(@outlines, @corridors, @tile)
  @outlines.any(outline => outline.fills_tile())
    or @corridors.any(corridor => corridor.fills(@tile))
}
