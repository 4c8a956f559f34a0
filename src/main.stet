// tilecover [FILE] --max-zoom ZOOM [--min-zoom ZOOM] [--limit COUNT] [--have FILE]... [--spare]
//
// Reads a map and its shapes, and prints the tiles that cover them and their total area. With
// --have, it lists only what the tiles in those files leave missing. With --spare, it also
// names those of them that aren't needed.
import cli
import io
import system
import ./ground { are_map_tiles }
import ./planner { OverLimit, Plan }
import ./request { BadInput, Request }
import ./spare { Spare }
import ./tile { Levels, Tile, max_level }

// Lists the map tiles that cover some polygons and routes. FILE, or else standard input, has
// `map SIDE`, and then any number of `polygon X,Y X,Y X,Y ...` and `route WIDTH X,Y ...`.
data Options {
  file: cli.FileOrDash?,
  max_zoom: Zoom,        // the zoom of the smallest tiles that may be listed
  min_zoom: Zoom = 0,    // the zoom of the largest ones, where 0 is the whole map
  limit: Count?,         // the most tiles to list
  have: List<cli.File>,  // a list of tiles that are already held, such as an earlier output
  spare: Bool,           // also print the held tiles that the shapes don't need
}
  where min_zoom <= max_zoom, "--min-zoom is above --max-zoom",
    not (spare and have.is_empty()), "--spare needs --have, to name the tiles that are held"

Options is cli.Cli { file as "FILE", have as "--have FILE" }

type Zoom = Int where 0 <= it <= max_level
type Count = Int where it >= 0

// The ways that a run can fail. Each one holds the message for the user.
type Failure = over_limit(Text) | bad_input(Text) | write_failed(Text)

// Reads standard input if there's no path.
fn read_text(path: Path?) -> Text {
  claim succeeds or fails Failure.bad_input(_)

  bytes = io.reader_or_stdin(path).read_all() catch e { fail Failure.bad_input("{e}") }

  // Only a comment can have other bytes than ASCII, so its encoding doesn't matter.
  bytes.utf8_lossy()
}

fn read_request(file: cli.FileOrDash?) -> Request {
  text = read_text(file?.path())
  request.parse(text) catch bad { fail Failure.bad_input(describe_mistake(bad)) }
}

fn read_held(file: cli.File, map: Tile) -> List<Tile> {
  proved require map.left == 0 and map.top == 0
  claim if succeeds { are_map_tiles(result, map, map.level) } else { fails Failure.bad_input(_) }

  text = read_text(file.path())
  request.parse_held(text, map) catch bad {
    fail Failure.bad_input("\"{file.text()}\": {describe_mistake(bad)}")
  }
}

fn read_all_held(files: [cli.File], map: Tile) -> List<Tile> {
  proved require map.left == 0 and map.top == 0
  claim if succeeds { are_map_tiles(result, map, map.level) } else { fails Failure.bad_input(_) }

  files.flat_map(file => read_held(file, map))
}

fn describe_mistake(bad: BadInput) -> Text {
  place = if bad.word.is_empty() { "" } else { "line {bad.line}, at \"{bad.word}\": " }
  "{place}{bad.problem.message}"
}

fn describe_shortfall(over: OverLimit, map: Tile) -> Text {
  zoom = map.level - over.level
  advice = if zoom == 0 { "" } else { ". Raise --limit, or lower --min-zoom" }
  "the limit can't be met: the shapes need {over.needed.with_noun("tile", "tiles")} even at zoom {zoom}{advice}"
}

fn allowed_levels(options: Options, map: Tile) -> Levels {
  claim if succeeds { map.level - result.finest == options.max_zoom }
  claim if succeeds { map.level - result.coarsest == options.min_zoom }

  if options.max_zoom > map.level {
    fail Failure.bad_input("--max-zoom can be at most {map.level} on a map of side {map.side()}")
  }

  Levels { finest: map.level - options.max_zoom, coarsest: map.level - options.min_zoom }
}

fn print_plan(plan: Plan, spares: Spare?, map: Tile, is_top_up: Bool) {
  io.with_stdout(add => {
    for tile in plan.tiles { add("{tile.name(map)}\n") }
    for tile in plan.dropped { add("drop {tile.name(map)}\n") }
    var total = "total: tiles {plan.tiles.size}, area {plan.area}"
    if is_top_up { total.add(", again {plan.dropped_area}") }
    if spares is some(Spare { tiles, area }) {
      for tile in tiles { add("spare {tile.name(map)}\n") }
      total.add(", spare {area}")
    }

    add("{total}\n")
  }) catch e {
    fail Failure.write_failed("the output is incomplete: {e.text()}")
  }
}

fn run(options: Options) {
  // Rule 11. --spare never changes the list, the `drop` lines or whether the limit is met. The
  // planner gets only what the files and the other options say, and its answer is what's reported.
  claim before planner.plan(shapes, map, held, levels, limit) {
    read_request(options.file) returned Request { map, shapes }
      and read_all_held(options.have, map) returned held
      and map.level - levels.finest == options.max_zoom
      and map.level - levels.coarsest == options.min_zoom
      and limit == options.limit
  }

  claim before print_plan(plan: printed) { planner.plan returned printed }
  claim (fails Failure.over_limit(_)) == (planner.plan failed _)
  claim after planner.plan returned _ { print_plan called }

  Request { map, shapes } = read_request(options.file)
  levels = allowed_levels(options, map)
  held = read_all_held(options.have, map)
  plan = planner.plan(shapes, map, held, levels, options.limit) catch over {
    fail Failure.over_limit(describe_shortfall(over, map))
  }

  spares: Spare? = if options.spare { spare.find(shapes, map, held, plan) } else { none }
  print_plan(plan, spares, map, is_top_up: not options.have.is_empty())
}

// Prints the message on standard error, with any control characters escaped, and returns the code.
fn report_error(exit_code: u8, message: Str) -> u8 {
  io.report(exit_code, "tilecover: {system.unquoted_line(message)}")
}

fn main() -> u8 {
  options = cli.read<Options>("tilecover") catch e { return cli.report(e) }
  run(options) catch failure {
    return match failure {
      :over_limit(message) => report_error(1, message)
      :bad_input(message) => report_error(2, message)
      :write_failed(message) => report_error(3, message)
    }
  }

  0
}
