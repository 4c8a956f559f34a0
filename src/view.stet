// What one tile sees of all the shapes. Shapes and pieces that miss the tile are left out.
import ./ground { Ground, Shape }
import ./hairlines { Step }
import ./outline { Outline }
import ./position { Position }
import ./segment { Corridor, Segment, Width }
import ./tile { Point, Quarter, Tile }

part proofs/view

pub type View {
  pub readonly tile: Tile,
  outlines: List<Outline>,
  corridors: List<Corridor>,
  pub readonly ground: ProofOnly<Ground>,
}
  claim is_view(@outlines, @corridors, @ground, @tile)

  // Ground that one piece fills costs the same to divide, however many others overlap it.
  claim if has_filler(@outlines, @corridors, @tile) { @outlines.size + @corridors.size == 1 }

// All that it keeps reaches into the tile. Nothing that it has left out is needed anywhere in the
// tile, and it has nothing extra.
spec fn is_view(outlines: [Outline], corridors: [Corridor], requested: Ground, tile: Tile) -> Bool {
  requested.is_valid()
    and requested.map.contains(tile)
    and (every each in outlines { each.tile == tile and outline.meets(each.ring, tile) })
    and (every corridor in corridors { corridor.enters(tile) })
    and shows(outlines, corridors, requested, tile)
}

spec fn has_filler(outlines: [Outline], corridors: [Corridor], tile: Tile) -> Bool {
  (any each in outlines { each.fills_tile() }) or any corridor in corridors { corridor.fills(tile) }
}

// The whole map's view.
pub fn View.new(shapes: [Shape], map: Tile) -> View {
  proved require Ground { shapes, map }.is_valid()
  claim result.tile == map and result.ground == Ground { shapes, map }

  var outlines = List<Outline>(), corridors = List<Corridor>()
  for at, shape in shapes {
    invariant every each in outlines { each.tile == map }
    invariant shows(outlines, corridors, Ground { shapes: shapes[..at], map }, map)

    spec (old_outlines, old_corridors) = (outlines, corridors)
    match shape {
      :polygon(points) => {
        edges = outline.edges_of(points)
        outlines.push(Outline.new(edges, map))
        spikes = hairlines.spikes(edges)
        corridors.append(spikes.map(spike => corridor_along(spike, 0, map)))
        proof shows_polygon(
          points,
          spikes,
          outlines[outlines.size - 1],
          corridors[old_corridors.size..],
          map,
        )
      }
      :route(width, points) => {
        corridors.append(legs_of(points).map(leg => corridor_along(leg, width, map)))
        proof shows_route(width, points, corridors[old_corridors.size..], map)
      }
    }

    proof shows_one_more(
      old_outlines,
      old_corridors,
      outlines,
      corridors,
      Ground { shapes, map },
      at,
    )
  }

  spec (all_outlines, all_corridors) = (outlines, corridors)
  outlines.retain(polygon => not polygon.misses_tile())
  corridors.retain(corridor => corridor.enters(map))
  proof shows_part(
    all_outlines,
    all_corridors,
    outlines,
    corridors,
    Ground { shapes, map },
    map,
    map,
  )
  View.of(map, outlines, corridors, proof_only(Ground { shapes, map }))
}

// If one piece fills the tile, the others can add nothing to it, and are dropped.
fn View.of(
  tile: Tile,
  take outlines: List<Outline>,
  take corridors: List<Corridor>,
  ground: ProofOnly<Ground>,
) -> View {
  proved require is_view(outlines, corridors, ground, tile)
  claim result.tile == tile and result.ground == ground

  if outlines.size + corridors.size <= 1 { return View { tile, outlines, corridors, ground } }

  proof sees_all_if_filled(outlines, corridors, tile)
  if outlines.first_where(each => each.fills_tile()) is some(filler) {
    proof sees_all_if_filled([filler], [], tile)
    return View { tile, outlines: [filler], corridors: [], ground }
  }

  if corridors.first_where(corridor => corridor.fills(tile)) is some(filler) {
    proof sees_all_if_filled([], [filler], tile)
    return View { tile, outlines: [], corridors: [filler], ground }
  }

  View { tile, outlines, corridors, ground }
}

fn corridor_along(line: Segment, width: Width, map: Tile) -> Corridor {
  Corridor { center: if width == 0 { hairlines.tilt(line, map) } else { line }, width }
}

// A route with one point has one leg, which goes nowhere.
fn legs_of(points: [Point]) -> List<Segment> {
  claim result == ground.legs(points)

  if points is [only] { return [Segment { from: only, to: only }] }
  List.filled_by(points.size - 1, at => Segment { from: points[at], to: points[at + 1] })
}

pub fn View.quarter(self, quarter: Quarter) -> View {
  require @tile.level > 0
  claim result.tile == @tile.quarter(quarter) and result.ground == @ground

  part = @tile.quarter(quarter)
  var outlines = List<Outline>()
  for whole in @outlines {
    narrowed = whole.narrow(@tile, part)
    if not narrowed.misses_tile() { outlines.push(narrowed) }
  }

  corridors = @corridors.filter(corridor => corridor.enters(part))
  proof shows_part(@outlines, @corridors, outlines, corridors, @ground, @tile, part)
  View.of(part, outlines, corridors, @ground)
}

// Whether nothing strictly inside the tile was requested.
pub fn View.is_empty(self) -> Bool {
  claim result == not @ground.needs(@tile)

  @outlines.is_empty() and @corridors.is_empty()
}

// Whether one shape has all of the tile. Several that only fill it together don't count.
pub fn View.is_filled(self) -> Bool {
  claim if result { @ground.needs_all_of(@tile) }

  proof sees_all_if_filled(@outlines, @corridors, @tile)
  @outlines.any(outline => outline.fills_tile())
    or @corridors.any(corridor => corridor.fills(@tile))
}
