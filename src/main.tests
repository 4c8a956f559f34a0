// These tests run the real main on a simulated machine.
import server/scenarios { CommandResult, run_command, start_command, write_file }
import ./model { Square, World }
import ./worlds { random_world, remote_world, tangled_world, vast_world, with_held }

const triangle = "map 8\npolygon 0,0 8,0 0,8\n"

fn with_tool(scene: fn()) {
  scenarios.run(main, autostart: false, files: [("triangle", triangle)], scene)
}

// What a run prints. Each list is of tiles' names, with spaces or line breaks between them. The
// total only has `again` and `spare_area` if they're given.
fn listing(
  names: Str,
  area: Int,
  drop: Str = "",
  again: Int? = none,
  spare: Str = "",
  spare_area: Int? = none,
) -> CommandResult {
  var stdout = ""
  for name in names.words() { stdout.add("{name}\n") }
  for name in drop.words() { stdout.add("drop {name}\n") }
  for name in spare.words() { stdout.add("spare {name}\n") }
  stdout.add("total: tiles {names.words().count()}, area {area}")
  if again is some(amount) { stdout.add(", again {amount}") }
  if spare_area is some(amount) { stdout.add(", spare {amount}") }
  CommandResult { stdout: "{stdout}\n" }
}

fn refusal(exit_code: u8, message: Str) -> CommandResult {
  CommandResult { exit_code, stderr: "tilecover: {message}\n" }
}

test "it prints the tiles and their area, from a file or standard input" with scenarios {
  with_tool(() => {
    expected = CommandResult { stdout: "1/0/0\n1/1/0\n1/0/1\ntotal: tiles 3, area 48\n" }
    expect run_command("triangle --max-zoom 1") == expected
    expect run_command("--max-zoom 1", input: triangle) == expected
    expect run_command("- --max-zoom 1", input: triangle) == expected
    expect run_command("--max-zoom 1", input: "map 8") == listing("", 0)
  })
}

test "a trip may have comments, and any line ends" with scenarios {
  with_tool(() => {
    write_file("trip.txt", "map 8\r# a park\rpolygon 0,0 8,0  # its north side\r\t0,8\r")
    expect run_command("trip.txt --max-zoom 2 --limit 6")
      == listing("1/0/0 1/1/0 2/0/2 2/1/2 2/0/3", 44)
  })
}

test "the zoom levels are mixed, within those allowed" with scenarios {
  with_tool(() => {
    expect run_command("triangle --max-zoom 2")
      == listing("1/0/0 2/2/0 2/3/0 2/2/1 2/0/2 2/1/2 2/0/3", 40)
    expect run_command("triangle --min-zoom 2 --max-zoom 2")
      == listing("2/0/0 2/1/0 2/0/1 2/1/1 2/2/0 2/3/0 2/2/1 2/0/2 2/1/2 2/0/3", 40)
    expect run_command("triangle --max-zoom 0") == listing("0/0/0", 64)
  })
}

test "a limit is met by the merges that waste least" with scenarios {
  with_tool(() => {
    // Merging the two tiles at the top left adds 8, and the three at the bottom right 4.
    input = "map 8 route 0 0,0 4,4 polygon 4,4 8,4 4,8"
    expect run_command("--max-zoom 2 --limit 5", input: input)
      == listing("2/0/0 2/1/1 2/2/2 2/3/2 2/2/3", 20)
    expect run_command("--max-zoom 2 --limit 4", input: input) == listing("2/0/0 2/1/1 1/1/1", 24)
    expect run_command("--max-zoom 2 --limit 2", input: input) == listing("1/0/0 1/1/1", 32)
    expect run_command("--max-zoom 2 --limit 1", input: input) == listing("0/0/0", 64)

    // Two merges tie here, and the earlier one is made.
    expect run_command("triangle --max-zoom 2 --limit 6")
      == listing("1/0/0 1/1/0 2/0/2 2/1/2 2/0/3", 44)
    expect run_command("--max-zoom 2 --limit 0", input: "map 8") == listing("", 0)
  })
}

test "a merge is never undone, even if a later one makes it needless" with scenarios {
  with_tool(() => {
    expect run_command("--max-zoom 4 --limit 3", input: "map 16\nroute 1 9,12\nroute 2 12,4\n")
      == listing("1/1/0 1/1/1", 128)
  })
}

test "a limit that can't be met exits with 1, and prints no list" with scenarios {
  with_tool(() => {
    expect run_command("triangle --min-zoom 1 --max-zoom 3 --limit 2") == refusal(
      1,
      "the limit can't be met: the shapes need 3 tiles even at zoom 1. Raise --limit, or lower --min-zoom",
    )
    expect run_command("triangle --max-zoom 3 --limit 0")
      == refusal(1, "the limit can't be met: the shapes need 1 tile even at zoom 0")
  })
}

test "a small limit is met or refused at once, however fine the zoom" with scenarios {
  with_tool(() => {
    huge = "map 1073741824 polygon 0,0 1073741824,0 0,1073741824"
    expect run_command("--max-zoom 30 --limit 3", input: huge)
      == listing("1/0/0 1/1/0 1/0/1", 3 << 58)
    expect run_command("--min-zoom 30 --max-zoom 30 --limit 9", input: huge) == refusal(
      1,
      "the limit can't be met: the shapes need 10 tiles even at zoom 2. Raise --limit, or lower --min-zoom",
    )
  })
}

// A trip on the largest map, where S is its side, and Q, H and T are 1/4, 1/2 and 3/4 of that.
fn huge_trip(shapes: Str) -> Text {
  "map S {shapes}"
    .replace("S", "{4 << 28}")
    .replace("Q", "{1 << 28}")
    .replace("H", "{2 << 28}")
    .replace("T", "{3 << 28}")
}

test "a hole with a slanted slit gives its few tiles at once" with scenarios {
  with_tool(() => {
    input = huge_trip("polygon 0,0 S,0 S,S 0,S 0,0 Q,Q Q,T T,T T,Q Q,Q")
    expect run_command("--max-zoom 30 --limit 100", input: input) == listing(
      "2/0/0 2/1/0 2/0/1 2/2/0 2/3/0 2/3/1 2/0/2 2/0/3 2/1/3 2/3/2 2/2/3 2/3/3",
      12 << 56,
    )
  })
}

test "a corridor that ends on tile borders gives its few tiles at once" with scenarios {
  with_tool(() => {
    expect run_command("--max-zoom 30 --limit 100", input: huge_trip("route H 0,H S,H"))
      == listing("2/0/1 2/1/1 2/2/1 2/3/1 2/0/2 2/1/2 2/2/2 2/3/2", 8 << 56)
  })
}

test "a limit of 1 gives its tile at once, whatever its zoom" with scenarios {
  with_tool(() => {
    options = "--max-zoom 30 --limit 1"
    expect run_command(options, input: huge_trip("polygon 0,0 S,0 0,S polygon S,0 S,S 0,S"))
      == listing("0/0/0", 1 << 60)
    expect run_command(options, input: huge_trip("polygon H,Q T,Q H,H polygon T,Q T,H H,H"))
      == listing("2/2/1", 1 << 56)
  })
}

test "a slanted spike needs its tiles, and a hole in two laps isn't one" with scenarios {
  with_tool(() => {
    expect run_command("--max-zoom 2", input: "map 16 polygon 0,0 4,0 4,4 16,16 4,4 0,4")
      == listing("2/0/0 2/1/1 2/2/2 2/3/3", 64)

    laps = "map 16 polygon 0,0 16,0 16,16 0,16 0,0 16,0 16,16 0,16 0,0 4,4 4,12 12,12 12,4 4,4"
    expect run_command("--max-zoom 4 --limit 100", input: laps) == listing("0/0/0", 256)
  })
}

test "an outline may cross itself, and a route may be wider than the map" with scenarios {
  with_tool(() => {
    expect run_command("--max-zoom 2", input: "map 16\npolygon 0,0 16,16 16,0 0,16\n")
      == listing("2/0/0 2/0/1 2/1/1 2/3/0 2/2/1 2/3/1 2/0/2 2/1/2 2/0/3 2/2/2 2/3/2 2/3/3", 192)
    expect run_command("--min-zoom 1 --max-zoom 3", input: "map 8\nroute 4294967296 0,0\n")
      == listing("1/0/0 1/1/0 1/0/1 1/1/1", 64)
  })
}

test "touching a corner or a side adds no tile" with scenarios {
  with_tool(() => {
    expect run_command("--max-zoom 3", input: "map 8 polygon 2,2 4,2 4,4 2,4")
      == listing("2/1/1", 4)
    expect run_command("--max-zoom 1", input: "map 8 route 0 0,0 8,8") == listing("1/0/0 1/1/1", 32)

    // The first disc just reaches the center of the map.
    expect run_command("--max-zoom 1", input: "map 16 route 10 5,4")
      == listing("1/0/0 1/1/0 1/0/1", 192)
    expect run_command("--max-zoom 1", input: "map 16 route 11 5,4") == listing("0/0/0", 256)
  })
}

test "a line with no width along a border gets the tiles on one side" with scenarios {
  with_tool(() => {
    expect run_command("--max-zoom 2", input: "map 8 route 0 2,4 6,4") == listing("2/1/2 2/2/2", 8)
    expect run_command("--max-zoom 2", input: "map 8 route 0 8,6 8,2") == listing("2/3/1 2/3/2", 8)
    expect run_command("--max-zoom 2", input: "map 8\nroute 0 2,4 8,4 8,0\n")
      == listing("2/3/0 2/3/1 2/1/2 2/2/2 2/3/2", 20)
    expect run_command("--max-zoom 2", input: "map 8 polygon 0,0 2,0 2,6 2,2 0,2")
      == listing("2/0/0 2/1/1 2/1/2", 12)

    // The slit that leads to a hole has ground on both sides, and adds nothing.
    ring = "map 8 polygon 0,0 6,0 6,6 0,6 0,2 2,2 2,4 4,4 4,2 0,2"
    expect run_command("--max-zoom 2", input: ring)
      == listing("2/0/0 2/1/0 2/0/1 2/2/0 2/2/1 2/0/2 2/1/2 2/2/2", 32)
  })
}

test "a limit is met if the tiles on a line's other side would meet it" with scenarios {
  with_tool(() => {
    // A path along the edge of a park, one around a corner, and a spike around the same corner.
    for shapes in [
      "polygon 0,0 4,0 4,4 0,4 route 0 0,4 4,4",
      "route 0 4,0 4,4 0,4",
      "polygon 4,0 4,4 0,4 4,4",
    ] {
      expect run_command("--min-zoom 1 --max-zoom 3 --limit 1", input: "map 8 {shapes}")
        == listing("1/0/0", 16)
    }
  })
}

test "a route may stop, and go back over its legs" with scenarios {
  with_tool(() => {
    input = "map 64 route 2 8,8 8,8 8,8 40,8 40,8 40,8 40,8 8,8 40,8 route 2 56,56 56,56 56,56"
    expect run_command("--max-zoom 2", input: input) == listing("2/0/0 2/1/0 2/2/0 2/3/3", 1024)
  })
}

// Runs the command with these held tiles.
fn top_up(options: Str, input: Str, held: Str) -> CommandResult {
  write_file("old.txt", held)
  run_command("{options} --have old.txt", input: input)
}

const top_half = "map 16\npolygon 0,0 16,0 16,8 0,8\n"

test "an earlier output is topped up with only what's missing" with scenarios {
  with_tool(() => {
    trip = "map 64\npolygon 0,0 32,0 0,32\nroute 4 40,40 56,40\n"
    expect top_up("--max-zoom 2 --limit 2", trip, "2/0/0\n2/1/0\n2/0/1\ntotal: tiles 3, area 768\n")
      == listing("2/2/2 2/3/2", 512, again: 0)
    expect top_up("--max-zoom 0", triangle, "") == listing("0/0/0", 64, again: 0)
  })
}

test "a merge may take in held tiles, which are then dropped" with scenarios {
  with_tool(() => {
    expect top_up("--max-zoom 3 --limit 7", top_half, "3/4/0\n2/1/1\n2/0/0\n")
      == listing("2/1/0 2/0/1 1/1/0", 96, drop: "3/4/0", again: 4)

    write_file("a.txt", "# spring\r\n3/4/0\r\n\r\n2/1/1  # the lake\r\n3/0/0\r\n")
    write_file("b.txt", "2/0/0\n2/1/1\n1/1/1\ndrop 3/0/0\ntotal: tiles 3, area 96, again 4\n")
    expect run_command("--max-zoom 3 --limit 2 --have a.txt --have b.txt", input: top_half)
      == listing("1/0/0 1/1/0", 128, drop: "2/0/0 2/1/1 3/4/0", again: 36)
  })
}

test "a tile that's partly held is needed just if a requested point is left for it" with scenarios {
  with_tool(() => {
    parks = "map 8\npolygon 0,0 2,0 2,2 0,2\npolygon 4,0 8,0 8,2 4,2\n"
    expect top_up("--max-zoom 1", parks, "2/0/0\n2/2/0\n")
      == listing("1/1/0", 16, drop: "2/2/0", again: 4)

    // This line is inside the one tile, but all on the borders of held ones.
    expect top_up("--max-zoom 0", "map 8 route 0 0,4 8,4", "1/0/0\n1/1/1\n")
      == listing("", 0, again: 0)
  })
}

test "a line with no width needs nothing where it runs along a held tile" with scenarios {
  with_tool(() => {
    expect top_up("--max-zoom 2", "map 8\nroute 0 0,4 8,4\n", "1/0/0\n2/3/2\n")
      == listing("2/2/2", 4, again: 0)

    // What's left of this one fits in one tile, but only on its other side.
    expect top_up(
      "--min-zoom 1 --max-zoom 1 --limit 1",
      "map 8 route 0 4,0 4,4 0,4 0,8",
      "2/0/2\n2/0/3",
    ) == listing("1/0/0", 16, again: 0)
  })
}

test "the limit, and a refusal, count only what's missing" with scenarios {
  with_tool(() => {
    huge = "map 1073741824\npolygon 0,0 536870912,0 0,536870912\n"
    expect top_up("--min-zoom 20 --max-zoom 30 --limit 0", huge, "1/0/0\n")
      == listing("", 0, again: 0)
    expect top_up("--min-zoom 2 --max-zoom 3 --limit 5", top_half, "3/4/0\n2/1/1\n2/0/0\n")
      == refusal(
        1,
        "the limit can't be met: the shapes need 6 tiles even at zoom 2. Raise --limit, or lower --min-zoom",
      )
  })
}

test "a wrong or missing file of held tiles exits with 2, and is named" with scenarios {
  with_tool(() => {
    expect top_up("--max-zoom 2", triangle, "2/0/0\n2/4/0\n")
      == refusal(2, "\"old.txt\": line 2, at \"2/4/0\": this map has no such tile")
    expect run_command("triangle --max-zoom 2 --have triangle") == refusal(
      2,
      "\"triangle\": line 1, at \"map\": expected a tile as zoom/column/row, such as 3/4/0",
    )
    expect run_command("triangle --max-zoom 2 --have x")
      == refusal(2, "\"x\": no such file or folder")
  })
}

const park = "map 64\npolygon 0,0 32,0 0,32\n"
const first_trip = "2/0/0\n2/1/0\n2/0/1\n2/2/2\n2/3/2\ntotal: tiles 5, area 1280\n"

test "the held tiles that a trip no longer needs are spare, unless they're dropped" with scenarios {
  with_tool(() => {
    expect top_up("--max-zoom 2 --spare", park, first_trip)
      == listing("", 0, again: 0, spare: "2/2/2 2/3/2", spare_area: 512)
    expect top_up("--max-zoom 2 --limit 1 --spare", "map 64\nroute 4 40,56 56,56\n", first_trip)
      == listing(
        "1/1/1",
        1024,
        drop: "2/2/2 2/3/2",
        again: 512,
        spare: "2/0/0 2/1/0 2/0/1",
        spare_area: 768,
      )
    expect top_up("--max-zoom 2 --spare", "map 64", "0/0/0\n1/0/0\n")
      == listing("", 0, again: 0, spare: "0/0/0", spare_area: 4096)
  })
}

test "a held tile that a shape only ends at, or touches at a corner, is spare" with scenarios {
  with_tool(() => {
    square = "map 64\npolygon 16,16 32,16 32,32 16,32\n"
    held = "1/1/1\n2/2/1\n2/0/1\n2/1/1\n2/1/0\n2/0/0\n2/2/1\n"
    expect top_up("--max-zoom 2 --spare", square, held)
      == listing("", 0, again: 0, spare: "2/0/0 2/1/0 2/0/1 2/2/1 1/1/1", spare_area: 2048)
    expect top_up("--max-zoom 2 --spare", "map 64\nroute 10 13,12\n", "2/1/1\n2/1/0\n2/0/1\n")
      == listing("2/0/0", 256, again: 0, spare: "2/1/1", spare_area: 256)
  })
}

test "a held tile is judged whole, at its own zoom" with scenarios {
  with_tool(() => {
    held = "1/0/0\n3/3/3\n3/7/0\n1/1/0\n6/63/63\n6/62/62\n6/62/63\n6/63/62\n"
    expect top_up("--max-zoom 3 --min-zoom 2 --spare", "map 64\npolygon 1,1 3,1 1,3\n", held)
      == listing("", 0, again: 0, spare: "1/1/0 6/62/62 6/63/62 6/62/63 6/63/63", spare_area: 1028)
  })
}

test "a line with no width keeps the held tiles on one side of it" with scenarios {
  with_tool(() => {
    options = "--max-zoom 1 --spare"
    none_spare = listing("", 0, again: 0, spare_area: 0)
    above_is_spare = listing("", 0, again: 0, spare: "1/0/0", spare_area: 16)
    for line in ["map 8 route 0 0,4 4,4", "map 8 polygon 0,4 4,4 2,4"] {
      expect top_up(options, line, "1/0/1") == none_spare
      expect top_up(options, line, "1/0/0") == none_spare
      expect top_up(options, line, "1/0/0\n1/0/1") == above_is_spare
      expect top_up(options, line, "1/0/0\n2/0/2\n2/1/2") == above_is_spare

      // The tile below has only half of the line.
      expect top_up(options, line, "1/0/0\n2/0/2") == none_spare

      // The usual side will be fetched anyway, for a speck.
      expect top_up(options, "{line} route 1 2,6", "1/0/0")
        == listing("1/0/1", 16, again: 0, spare: "1/0/0", spare_area: 16)

      // As in the list, the usual side stays even if the other one does.
      expect top_up(options, "{line} route 1 2,2", "1/0/0\n1/0/1") == none_spare
    }

    expect top_up(options, "map 8 route 0 4,0 0,0 0,8 8,8", "1/0/0\n1/0/1\n1/1/1") == none_spare
    expect top_up(options, "map 8 route 0 2,6 2,4", "1/0/0\n1/0/1") == above_is_spare

    // Each stretch of this line is judged by itself, and two small tiles below it serve as one.
    held = "2/0/1\n2/0/2\n2/1/1\n2/2/1\n3/4/4\n3/5/4\n2/3/2\n"
    expect top_up("--max-zoom 2 --spare", "map 16\nroute 0 0,8 16,8\n", held)
      == listing("", 0, again: 0, spare: "2/0/1 2/2/1", spare_area: 32)
  })
}

test "a spare line in an earlier output doesn't make its tile held" with scenarios {
  with_tool(() => {
    earlier = "2/2/2\nspare 2/3/2\ntotal: tiles 1, area 256, again 0, spare 256\n"
    expect top_up("--max-zoom 2 --spare", "map 64\nroute 4 40,40 56,40\n", earlier)
      == listing("2/3/2", 256, again: 0, spare_area: 0)
  })
}

test "no tile is called spare if the limit is refused, or without --have" with scenarios {
  with_tool(() => {
    trip = "{park}route 4 40,40 56,40\n"
    expect top_up("--max-zoom 2 --min-zoom 1 --limit 1 --spare", trip, "2/3/0\n") == refusal(
      1,
      "the limit can't be met: the shapes need 2 tiles even at zoom 1. Raise --limit, or lower --min-zoom",
    )

    outcome = run_command("--max-zoom 2 --spare", input: park)
    expect outcome.exit_code == 2 and outcome.stdout == ""
    expect outcome.stderr.contains("--spare needs --have")
  })
}

fn input_for(world: World) -> Text {
  var input = "map {1 << world.depth}"
  for figure in world.figures {
    (start, spots) = match figure {
      :polygon(ring) => ("polygon", ring)
      :route(width, path) => ("route {width}", path)
    }

    input.add("\n{start}")
    for spot in spots { input.add(" {spot.x},{spot.y}") }
  }

  input
}

// A name on each line, as in a file of held tiles.
fn names_of(squares: [Square]) -> Text {
  squares.map(square => "{square.zoom}/{square.column}/{square.row}\n").join("")
}

// The listed squares, without those on `drop` and `spare` lines.
fn squares_in(output: Str) -> List<Square> {
  output.lines().filter_map(line => {
    [zoom, column, row] = line.split('/').filter_map(part => part.to_int()) else return none
    Square { zoom, column, row }
  })
}

// A world and a limit, and the same as the command's input and options.
data Trial { world: World, limit: Int?, input: Text, options: Text }

// Tries each world with no limit, and with a random one.
fn try_each(tried: [World], seed: u64, check: fn(Trial)) {
  for world in tried {
    zooms = "--min-zoom {world.min_zoom} --max-zoom {world.max_zoom}"
    for limit in [none, some(worlds.random_limit(world, seed))] {
      options = if limit is some(most) { "{zooms} --limit {most}" } else { zooms }
      check(Trial { world, limit, input: input_for(world), options })
    }
  }
}

// The plain planner's list. If it has none, the command has to have refused too.
fn Trial.plain_list(self, outcome: CommandResult) -> List<Square>? {
  listed = @world.answer(@limit, squares_in(outcome.stdout))
  if listed is none {
    expect outcome.exit_code == 1 and outcome.stdout == ""
    expect outcome.stderr.starts_with("tilecover: the limit can't be met")
  }

  listed
}

// The proofs start from parsed shapes and end with tiles, so this covers the text on either side.
test "from text to text, the command agrees with the plain planner" (seed: u64) with scenarios {
  tried = [random_world(seed), vast_world(seed), remote_world(seed)]
  with_tool(() => try_each(tried, seed, trial => {
    outcome = run_command(trial.options, input: trial.input)
    listed = trial.plain_list(outcome) else return
    expect outcome == listing(names_of(listed), trial.world.area_of(listed))
  }))
}

test "from text to text, topping up agrees with the plain planner, and leaves nothing to add" (
  seed: u64,
) with scenarios {
  bare = [random_world(seed), tangled_world(seed), vast_world(seed), remote_world(seed)]
  with_tool(() => try_each(bare.map(world => with_held(world, seed)), seed, trial => {
    Trial { world, input, options, .. } = trial
    outcome = top_up(options, input, names_of(world.held))
    listed = trial.plain_list(outcome) else return
    dropped = world.dropped_by(listed)
    expect outcome == listing(
      names_of(listed),
      world.area_of(listed),
      drop: names_of(dropped),
      again: world.area_of(dropped),
    )
    expect top_up(options, input, names_of(world.held) + outcome.stdout) == listing("", 0, again: 0)
  }))
}

test "from text to text, --spare adds the plain planner's spare tiles, and changes nothing else" (
  seed: u64,
) with scenarios {
  bare = [random_world(seed), tangled_world(seed), remote_world(seed)]
  with_tool(() => try_each(bare.map(world => with_held(world, seed)), seed, trial => {
    Trial { world, input, options, .. } = trial
    without = top_up(options, input, names_of(world.held))
    outcome = top_up("{options} --spare", input, names_of(world.held))
    if without.exit_code != 0 {
      expect outcome == without
      return
    }

    listed = squares_in(without.stdout)
    (dropped, spares) = (world.dropped_by(listed), world.spare_beside(listed))
    (names, area) = (names_of(listed), world.area_of(listed))
    (drop, again) = (names_of(dropped), world.area_of(dropped))
    expect without == listing(names, area, drop, again)
    expect outcome == listing(names, area, drop, again, names_of(spares), world.area_of(spares))
  }))
}

test "wrong input and wrong options exit with 2" with scenarios {
  with_tool(() => {
    expect run_command("x --max-zoom 1") == refusal(2, "\"x\": no such file or folder")
    expect run_command("--max-zoom 1", input: "map 8\nroute 1 9,1")
      == refusal(2, "line 2, at \"9,1\": a point's x and y have to be from 0 to the map's side")
    expect run_command("--max-zoom 1", input: "")
      == refusal(2, "the input has to begin with `map` and the map's side, as in `map 1024`")
    expect run_command("--max-zoom 2", input: "map 8\nroute 0 3,3 3,3\n") == refusal(
      2,
      "line 2, at \"route\": a shape that's a single point with no width has no ground to cover",
    )
    expect run_command("triangle --max-zoom 4")
      == refusal(2, "--max-zoom can be at most 3 on a map of side 8")

    for options in ["", "--max-zoom 31", "--max-zoom -1", "--min-zoom 2 --max-zoom 1"] {
      outcome = run_command("triangle {options}")
      expect outcome.exit_code == 2
        and outcome.stdout == ""
        and outcome.stderr.contains("--max-zoom")
    }
  })
}

test "a reader that goes away ends the tool with 141" with scenarios {
  with_tool(() => {
    process = start_command("triangle --max-zoom 3")
    process.close_output()
    expect process.wait_for_exit(1m) == 141
  })
}
