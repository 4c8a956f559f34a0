# tilecover

Chooses square map tiles of mixed zoom levels that cover some regions and route corridors. Given a
limit on the number of tiles, it merges those that waste the least ground first.

Build it with `stet release -o out/tilecover`, and put `out` on your PATH.

    tilecover [FILE] --max-zoom ZOOM [--min-zoom ZOOM] [--limit COUNT] [--have FILE]... [--spare]

For example:

    $ cat > trip.txt <<END
    map 64
    polygon 0,0 32,0 0,32  # a park
    route 4 40,40 56,40
    END
    $ tilecover trip.txt --max-zoom 2
    2/0/0
    2/1/0
    2/0/1
    2/2/2
    2/3/2
    total: tiles 5, area 1280
    $ tilecover trip.txt --max-zoom 2 --limit 3
    1/0/0
    2/2/2
    2/3/2
    total: tiles 3, area 1536
    $ tilecover trip.txt --max-zoom 2 --min-zoom 1 --limit 1
    tilecover: the limit can't be met: the shapes need 2 tiles even at zoom 1. Raise --limit, or lower --min-zoom

## Input
It reads FILE, or standard input if there's none or it's `-`. Spaces and line breaks separate words,
and `#` starts a comment. A line ends with LF, CR LF or CR. All numbers are whole.

- `map SIDE` comes first. The side is a power of two, up to 2^30. Points run from `0,0` at the top
  left to `SIDE,SIDE`, and have to be on the map.
- `polygon X,Y X,Y X,Y ...` asks for its outline and all that the outline winds around. It closes
  by itself, and may cross itself. For a hole, go in along a slit and around the other way.
- `route WIDTH X,Y ...` asks for every point of the map within half of WIDTH of the line, so its
  ends and bends are round. WIDTH is from 0 to 2^32.

## Output
Each tile is a line, `zoom/column/row`. Zoom 0 is the whole map, each zoom halves the side, and a
tile is at least one unit wide. The last line has the count, and the area in square units. A tile
includes its border, so one that a shape only touches isn't needed. NOTES.md has the finer points.

It exits with 1 if the limit can't be met, 2 for wrong input or options, and 3 if output was lost.
If the reader of its output goes away, as with `| head`, it ends quietly with 141.

## Topping up
`--have FILE` names tiles that you already hold, and the list then has only what's missing. It may
be repeated. To extend the trip above:

    $ tilecover trip.txt --max-zoom 2 > first.txt
    $ echo 'route 4 40,56 56,56' >> trip.txt
    $ tilecover trip.txt --max-zoom 2 --have first.txt
    2/2/3
    2/3/3
    total: tiles 2, area 512, again 0
    $ tilecover trip.txt --max-zoom 2 --have first.txt --limit 1
    1/1/1
    drop 2/2/2
    drop 2/3/2
    total: tiles 1, area 1024, again 512

The limit counts only listed tiles. A merge may take in held ground, which is waste like any other.
Each held tile inside a listed one then gets a `drop` line, and you can delete it once you've
fetched the list. One that's inside another held tile gets no line. `again` is the area of the
dropped tiles. A held tile includes its border, so a line with no width along one needs nothing.

FILE has one `zoom/column/row` on each line, with blank lines, comments and line ends as in the
input. A line whose first word is `drop`, `spare` or `total:` is skipped, so earlier outputs can be
given as they are, or joined together. The tiles may come in any order, repeat or contain one
another, and may have any zoom that the map has. Any other line, a tile that isn't on the map, or a
file that can't be read gives exit 2.

## Making room
`--spare` also names the held tiles that your shapes don't need. It only works with `--have`.

To take a shape out of a trip, delete all of its words, up to the next `polygon` or `route`. Don't
go by lines, since any points that are left behind would join the shape before, and change it. This
takes all the routes out of the trip above, however it's laid out:

    $ LC_ALL=C awk '{
        gsub(/#[^\r]*|[\r\f]/, " ")
        for (i = 1; i <= NF; i++) {
          if ($i == "polygon" || $i == "route") shape = $i
          if (shape != "route") print $i
        }
      }' trip.txt > park.txt
    $ tilecover park.txt --max-zoom 2 --have first.txt --spare
    spare 2/2/2
    spare 2/3/2
    total: tiles 0, area 0, again 0, spare 512

Fetch the list first, and then delete the spare tiles. **Strike each tile that you delete from your
files of held tiles,** along with any that are inside it. The planner can't know what you deleted,
and a `spare` line doesn't tell it, so it would go on counting on those tiles in later trips.

The `spare` lines come after the list and the `drop` lines, and the total ends with their area. A
held tile is judged whole, at its own zoom, and stays if any part of it is needed. A shape that just
ends at its border, or touches its corner, doesn't need it. But a line with no width that runs along
a border keeps the tiles on one side (see NOTES.md). A held tile inside a listed one gets only its
`drop` line, and one inside another held tile gets no line.

## Speed
Time and memory grow with the length of the outlines, measured in tiles of `--max-zoom`: 3 million
tiles take about a second and 220 MB. A `--min-zoom` that splits filled ground adds those tiles.
With a limit, it usually looks no deeper than that limit needs, so 1,000 tiles at zoom 30 take
0.03 s. A limit of 1 is met at once. A repeated point, or another pass between the same two points,
costs about as much as reading it. Nor does it have to follow a slit, or a side that's exactly on
the borders of large tiles.

These are still slow:
- **Outlines that leave only slivers out.** If they all run just beside the borders of large tiles,
  on those of other shapes, or close together, it has to follow them down to `--max-zoom`, unless
  the limit is the least that can be met. That's so even if the list turns out to be short. With
  `--limit 2`, a square one unit inside the largest map takes about 20 s at zoom 24, and twice as
  long for each zoom after. Two triangles that fill the map take half that, and 5,000 close routes
  right across it take over a minute and 4 GB at zoom 20.
- **Points that are close but not equal.** Each one adds a leg. A wide route with 10,000 points
  around one spot, as from a recorder that drifts, takes minutes at zoom 25. Thin them out first.
- **Passes that overlap but have different ends, and copies of a whole polygon.** Each is followed
  by itself. If the passes have no width and run along a border, refusing a limit also takes about
  200 bytes for each tile of each pass: 4 s and 1.3 GB for 50 passes of 131,072 tiles.

A million held tiles take about a second and 200 MB, and the ground under them takes no time. If
they're all tiny, and lie along an outline or in pairs far apart, it's up to 6 s and 1.3 GB.
`--spare` takes about twice as long: 2 s for the million, and up to 11 s if they're tiny.

## What's proved
These hold for all shapes and held tiles that the parser accepts, on every map. They're the claims
in src/planner.stet. A requested point is *missing* if no held tile has it, even on its border. A
tile is *needed* if a missing point is strictly inside it, or if a line with no width has a missing
stretch along its border and takes that side (see NOTES.md).

- Every requested point lies in a listed tile, or in a held tile that isn't dropped. That includes
  points with fractional coordinates, and those on a border.
- No two listed tiles share any ground, so none contains another.
- The list never exceeds the limit, each tile has an allowed zoom, and the area is the tiles' sum.
- A limit is only refused if no list of allowed tiles could cover the missing points within it. The
  count in the refusal is never too high: it takes at least that many tiles, at the zoom that it
  names or any finer one.
- Each listed tile is needed, and has a missing point that isn't one of its corners.
- With no limit, a listed tile is needed throughout: so is each tile of `--max-zoom` inside it.
- A line with no width along a border takes its usual side, the one with the larger x or y if the
  map has it. Lines only change sides if no list could meet the limit otherwise.
- With a limit, the list is what you'd get by starting from the needed tiles of `--max-zoom`, and
  making the merge that adds the least ground until it fits. If lines changed sides, it starts from
  their new sides, so it may leave out ground that the list with no limit has.
- The dropped tiles are just the held ones that are inside a listed tile, and inside no other held
  one. So the list brings all of their ground back. Each comes once, and `again` is their area.
- If you add the listed tiles to those held, planning the same shapes again lists nothing, at any
  zooms and limit.
- Planning always ends, with a list or a refusal. Given the memory and stack, it never crashes,
  and no number overflows.

It's also proved, in src/ground.stet, that repeating a route's point, or going back over the leg
that it has just taken, changes neither the points that it asks for nor its lines with no width.

These hold for `--spare`. They're the claims in src/spare.stet, and on `run` in src/main.stet.

- It never changes the list, the dropped tiles, or whether a limit is met.
- Every spare tile is held, and none is also dropped. Each comes once, and the area is their sum.
- After you fetch the list and delete the dropped and spare tiles, every requested point still lies
  in a tile that you have. Planning again then lists nothing.
- A held tile is spare just if no requested point is strictly inside it, it isn't kept for a line
  with no width, and it isn't inside a listed tile or another held one.
- Finding the spare tiles always ends. Given the memory and stack, it never crashes.

Where the proofs stop:
- They begin with the parsed shapes and held tiles, and end with the tiles and their areas, before
  those are printed. They trust that you have each tile that your files name, and know nothing of
  your other trips, which may need a tile that's spare for this one.
- They rest on written definitions of a polygon, a route, a needed or kept tile, and merging (see
  src/ground.stet and src/greedy.stet). That those say the right thing is only tested.
- They set no bound on time, memory or stack, so a limit that can be met may still take too long
  (see Speed).
- The area isn't always the least that the limit allows: least waste first doesn't give that.

## What's only tested
- That the shapes are the ones in the input. It's proved only that the parser lets through none
  that's off the map, or that's a single point with no width.
- That the held tiles are the ones in the files. It's proved only that each is a tile of the map.
- That the search for spare tiles is given all of your shapes, and that the `spare` lines are its
  answer. The proofs about spare tiles cover the search itself.
- The order of the `drop` and `spare` lines.
- That nothing is spare in a second run, once the spare tiles are deleted.
- That when lines change sides, they take those that need the fewest tiles of `--min-zoom`, and no
  line gets both.
- That the output is the same with such repeats, and that they add no work.
- That a limit of 1, a hole with a slit, and a corridor on tile borders are quick.
- The recipe that takes the routes out of a trip.
- Reading the options, printing the tiles' names and the total, and the messages and exit codes.

These are checked on examples, and by comparing the whole command with a slow, plain planner that
shares no code with it. The comparisons use random shapes, with and without held tiles. Those
include vast and tiny ones on the largest map, with coordinates anywhere. Repeats, speed and the
recipe are tried on random trips too.

## What's checked as it runs
That the input and the files of held tiles are well formed, that `--min-zoom` isn't above
`--max-zoom`, that the map can be divided that finely, and that `--spare` comes with `--have`.
Otherwise it exits with 2.
