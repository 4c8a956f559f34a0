// A shape's lines with no width are on the map, as its points are.
part of usual_strips

proof fn stay_on_map(lines: [Segment], shape: Shape, map: Tile) {
  require shape.is_valid(map), every line in lines { is_on_grid_line(line) }
  require every step: Step { step.is_on_any(lines) == shape.has_hairline(step) }
  claim every line in lines { line.is_on(map) } by {
    is_level = line.from.y == line.to.y
    last = Step {
      x: max(line.from.x, line.to.x) - Int(is_level),
      y: max(line.from.y, line.to.y) - Int(not is_level),
      is_level,
    }

    prove last.is_on_any(lines)
    segments = match shape {
      :polygon(points) => ground.sides(points)
      :route(_, points) => ground.legs(points)
    }

    prove any each in segments { last.heading(each) != 0 }
  }
}
