// Finds the shapes' lines that have no width, and gives each a strip on its usual side.
import ./ground { Ground, Shape }
import ./hairlines { Step, is_on_grid_line }
import ./held { Held }
import ./outline
import ./repeats
import ./segment { Segment }
import ./strip { Strip, are_following, are_usual }
import ./tile { Tile }
import ./trim

part proofs/usual_strips

// The stretches that are held are left out.
pub fn find(shapes: [Shape], held: Held) -> List<Strip> {
  spec map = held.area

  proved require ground.are_valid(shapes, map) and ground.are_map_tiles(held.tiles, map, map.level)
  claim Ground { shapes, map, held: held.tiles, strips: result }.is_valid()
    and are_usual(result, map)

  var strips = List<Strip>()
  for at, shape in shapes {
    invariant are_usual(strips, map) and every strip in strips { strip.is_on(map) }
    invariant every step: Step {
      are_following(strips, step) == any each in shapes[..at] { each.has_hairline(step) }
    }

    strips.append(strips_of(shape, held.area))
  }

  trim.both_sides(repeats.distinct(strips), held)
}

fn strips_of(shape: Shape, map: Tile) -> List<Strip> {
  proved require shape.is_valid(map)
  claim are_usual(result, map) and every strip in result { strip.is_on(map) }
  claim every step: Step { are_following(result, step) == shape.has_hairline(step) }

  lines = match shape {
    :polygon(points) => hairlines.spikes(outline.ring_of(points))
    :route(0, points) => repeats.moves_of(points).filter(leg => is_on_grid_line(leg))
    :route(_, _) => List<Segment>()
  }

  prove every step: Step { step.is_on_any(lines) == shape.has_hairline(step) }
  proof stay_on_map(lines, shape, map)
  lines.map(line => usual_strip(line, map))
}

fn usual_strip(line: Segment, map: Tile) -> Strip {
  proved require is_on_grid_line(line)
  claim every step: Step { result.follows(step) == (step.heading(line) != 0) }

  Segment { from, to } = line
  is_level = from.y == to.y
  (border, a, b) = if is_level { (from.y, from.x, to.x) } else { (from.x, from.y, to.y) }
  Strip { is_level, border, start: min(a, b), end: max(a, b), is_turned: border == map.side() }
}
