// What one tile sees of all the shapes. Shapes and pieces that miss the tile are left out.
import ./ground { Ground, Shape }
import ./hairlines
import ./outline { Outline }
import ./segment { Corridor, Segment, Width }
import ./tile { Point, Quarter, Tile }

pub type View { pub readonly tile: Tile, outlines: List<Outline>, corridors: List<Corridor> }
  claim every outline in @outlines { outline.tile == @tile }

// The whole map's view.
pub fn View.new(shapes: [Shape], map: Tile) -> View {
  proved require Ground { shapes, map }.is_valid()
  claim result.tile == map

  var outlines = List<Outline>(), corridors = List<Corridor>()
  for shape in shapes {
    match shape {
      :polygon(points) => {
        edges = outline.edges_of(points)
        outlines.push(Outline.new(edges, map))
        corridors.append(hairlines.spikes(edges).map(spike => corridor_along(spike, 0, map)))
      }
      :route(width, points) =>
        corridors.append(legs_of(points).map(leg => corridor_along(leg, width, map)))
    }
  }

  outlines.retain(polygon => not polygon.misses_tile())
  corridors.retain(corridor => corridor.enters(map))
  View { tile: map, outlines, corridors }
}

fn corridor_along(line: Segment, width: Width, map: Tile) -> Corridor {
  Corridor { center: if width == 0 { hairlines.tilt(line, map) } else { line }, width }
}

// A route with one point has one leg, which goes nowhere.
fn legs_of(points: [Point]) -> List<Segment> {
  if points is [only] { return [Segment { from: only, to: only }] }
  List.filled_by(points.size - 1, at => Segment { from: points[at], to: points[at + 1] })
}

pub fn View.quarter(self, quarter: Quarter) -> View {
  require @tile.level > 0
  claim result.tile == @tile.quarter(quarter)

  part = @tile.quarter(quarter)
  var outlines = List<Outline>()
  for outline in @outlines {
    narrowed = outline.narrow(@tile, part)
    if not narrowed.misses_tile() { outlines.push(narrowed) }
  }

  View { tile: part, outlines, corridors: @corridors.filter(corridor => corridor.enters(part)) }
}

// Whether nothing strictly inside the tile was requested.
pub fn View.is_empty(self) -> Bool { @outlines.is_empty() and @corridors.is_empty() }

// Whether one shape has all of the tile. Several that only fill it together don't count.
pub fn View.is_filled(self) -> Bool {
  @outlines.any(outline => outline.fills_tile())
    or @corridors.any(corridor => corridor.fills(@tile))
}
