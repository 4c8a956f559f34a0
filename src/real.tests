// Gives a world to the real planner, and turns its tiles back into the model's squares.
import ./gap { Gap }
import ./ground { Shape }
import ./held { Held }
import ./model { Spot, Square, World }
import ./planner { Plan }
import ./spare
import ./strip { Strip }
import ./tile { Levels, Point, Tile }
import ./usual_strips

// What the command would read from its files and options.
pub data Input { shapes: List<Shape>, map: Tile, held: List<Tile>, levels: Levels }

// The world, magnified 2^magnify times.
pub fn input(world: World, magnify: Int = 0) -> Input {
  map = Tile.whole_map(world.depth + magnify)
  shapes = world.figures.map(figure => match figure {
    :polygon(ring) => Shape.polygon(points_of(ring, magnify))
    :route(width, path) => Shape.route(width << magnify, points_of(path, magnify))
  })

  held = world.held.map(square => {
    level = map.level - square.zoom
    Tile.around(square.column << level, square.row << level, level)
  })

  levels = Levels { finest: map.level - world.max_zoom, coarsest: map.level - world.min_zoom }
  Input { shapes, map, held, levels }
}

fn points_of(spots: [Spot], magnify: Int) -> List<Point> {
  spots.map(spot => Point { x: spot.x << magnify, y: spot.y << magnify })
}

pub fn Input.strips(self) -> List<Strip> { usual_strips.find(@shapes, Held.new(@held, @map)) }

pub fn Input.gap(self) -> Gap { Gap.new(@shapes, Held.new(@held, @map), @strips()) }

fn Input.plan(self, limit: Int?) -> Plan? {
  planner.plan(@shapes, @map, @held, @levels, limit) catch _ { none }
}

pub fn Input.square_of(self, tile: Tile) -> Square {
  side = tile.side()
  Square { zoom: @map.level - tile.level, column: tile.left / side, row: tile.top / side }
}

fn Input.squares_of(self, tiles: [Tile]) -> List<Square> { tiles.map(tile => @square_of(tile)) }

// The real planner's list, or none if it's over the limit.
pub fn list(world: World, limit: Int?, magnify: Int = 0) -> List<Square>? {
  given = input(world, magnify)
  plan = try given.plan(limit)
  given.squares_of(plan.tiles)
}

pub data Outcome { listed: List<Square>, dropped: List<Square>, spares: List<Square> }

// All that a run with --spare finds, or none if it's over the limit. This also checks the areas.
pub fn outcome(world: World, limit: Int?) -> Outcome? {
  given = input(world)
  plan = try given.plan(limit)
  extra = spare.find(given.shapes, given.map, given.held, plan)
  (dropped, spares) = (given.squares_of(plan.dropped), given.squares_of(extra.tiles))
  expect plan.dropped_area == world.area_of(dropped) and extra.area == world.area_of(spares)
  Outcome { listed: given.squares_of(plan.tiles), dropped, spares }
}
