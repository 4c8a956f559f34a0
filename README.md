# tilecover

tilecover plans the download of an offline map. You describe the regions and routes of a trip, and
it lists the map tiles to fetch, so that you have all of the trip without fetching half the country.
It only makes the list, and downloads nothing itself.

The map is a flat square. At zoom 0 it's one tile, and each zoom after that divides every tile into
four. The list mixes zooms: it has large tiles where your shapes fill them, and small ones along
their outlines.

If you can only fetch so many tiles, give a limit. tilecover then shortens the list by *merging*,
which replaces two or more listed tiles with one larger tile that contains them. The ground that a
merge adds to the list is its *waste*, and the merge that wastes least is made first.

## Planning a trip
Build the program with `stet release -o out/tilecover`, and put the folder `out` on your PATH. Then
write your trip in a file, and say the zoom of the smallest tiles that you want. This trip has a
triangular park, and a route that's 4 units wide:

    $ cat > trip.txt <<END
    map 64
    polygon 0,0 32,0 0,32  # a park
    route 4 40,40 56,40
    END
    $ tilecover trip.txt --max-zoom 2
    2/0/0
    2/1/0
    2/0/1
    2/2/2
    2/3/2
    total: tiles 5, area 1280

Each line names a tile as `zoom/column/row`. With a limit of three tiles, the park's three are
merged into one, which wastes 256 square units:

    $ tilecover trip.txt --max-zoom 2 --limit 3
    1/0/0
    2/2/2
    2/3/2
    total: tiles 3, area 1536

`--min-zoom` sets the zoom of the largest tiles that may be listed, and is 0 if you leave it out. If
the allowed tiles can't meet your limit, you're told so, and get no list:

    $ tilecover trip.txt --max-zoom 2 --min-zoom 1 --limit 1
    tilecover: the limit can't be met: the shapes need 2 tiles even at zoom 1. Raise --limit, or lower --min-zoom

Here is the whole command line. The sections below explain `--have` and `--spare`.

    tilecover [FILE] --max-zoom ZOOM [--min-zoom ZOOM] [--limit COUNT] [--have FILE]... [--spare]

## Input
The trip is read from FILE, or from standard input if there's none or it's `-`. Spaces and line
breaks separate words, and `#` starts a comment. A line ends with LF, CR LF or CR. All numbers are
whole.

- `map SIDE` comes first. The side is a power of two, up to 2^30. Points run from `0,0` at the top
  left to `SIDE,SIDE`, and have to be on the map.
- `polygon X,Y X,Y X,Y ...` asks for its outline and all that the outline winds around. It closes
  by itself, and may cross itself. For a hole, go in along a slit and around the other way.
- `route WIDTH X,Y ...` asks for every point of the map within half of WIDTH of the line, so its
  ends and bends are round. WIDTH is from 0 to 2^32.

## Output
Each tile has a line, `zoom/column/row`, and a tile is at least one unit wide. The last line has the
number of tiles, and their area in square units. A tile includes its border, so one that a shape
only touches isn't needed. A *line with no width*, such as a route of width 0, may run right along a
border, and then gets the tiles on one side. NOTES.md says which, and has the other finer points.

The program exits with 1 if the limit can't be met, and with 3 if output was lost. It exits with 2
if the input or the options are wrong, as when `--min-zoom` is above `--max-zoom`, or the map can't
be divided that finely. If the reader of its output goes away, as with `| head`, it ends quietly
with 141.

## Topping up
`--have FILE` names tiles that you already hold, and the list then has only what's missing. It may
be repeated. To extend the trip above:

    $ tilecover trip.txt --max-zoom 2 > first.txt
    $ echo 'route 4 40,56 56,56' >> trip.txt
    $ tilecover trip.txt --max-zoom 2 --have first.txt
    2/2/3
    2/3/3
    total: tiles 2, area 512, again 0
    $ tilecover trip.txt --max-zoom 2 --have first.txt --limit 1
    1/1/1
    drop 2/2/2
    drop 2/3/2
    total: tiles 1, area 1024, again 512

The limit counts only listed tiles. A merge may take in held ground, which is waste like any other.
Each held tile inside a listed one then gets a `drop` line, and you can delete it once you've
fetched the list. One that's inside another held tile gets no line. `again` is the area of the
dropped tiles. A held tile includes its border, so a line with no width along one needs nothing.

FILE has one `zoom/column/row` on each line, with blank lines, comments and line ends as in the
input. A line whose first word is `drop`, `spare` or `total:` is skipped, so earlier outputs can be
given as they are, or joined together. The tiles may come in any order, repeat or contain one
another, and may have any zoom that the map has. Any other line, a tile that isn't on the map, or a
file that can't be read makes the program exit with 2. Otherwise a file is taken as it's given.

## Making room
`--spare` also names the held tiles that your shapes don't need, which is all of them if the trip
has no shapes. It only works with `--have`.

To take a shape out of a trip, delete all of its words, up to the next `polygon` or `route`. Don't
go by lines, since any points that are left behind would join the shape before, and change it. This
takes all the routes out of the trip above, however it's laid out:

    $ LC_ALL=C awk '{
        gsub(/#[^\r]*|[\r\f]/, " ")
        for (i = 1; i <= NF; i++) {
          if ($i == "polygon" || $i == "route") shape = $i
          if (shape != "route") print $i
        }
      }' trip.txt > park.txt
    $ tilecover park.txt --max-zoom 2 --have first.txt --spare
    spare 2/2/2
    spare 2/3/2
    total: tiles 0, area 0, again 0, spare 512

Fetch the list first, and then delete the spare tiles. **Strike each tile that you delete from your
files of held tiles,** along with any that are inside it. The planner can't know what you deleted,
and a `spare` line doesn't tell it, so it would go on counting on those tiles in later trips.

The `spare` lines come after the list and the `drop` lines, and the total ends with their area. A
held tile is judged whole, at its own zoom, and stays if any part of it is needed. A shape that just
ends at its border, or touches its corner, doesn't need it. But a line with no width that runs along
a border keeps the tiles on one side (see NOTES.md). A held tile inside a listed one gets only its
`drop` line, and one inside another held tile gets no line.

## Speed
Time and memory grow with the length of the outlines, measured in tiles of `--max-zoom`: 3 million
tiles take about a second and 220 MB. A `--min-zoom` that splits filled ground adds those tiles.
With a limit, the program usually looks no deeper than that limit needs, so 1,000 tiles at zoom 30
take 0.03 s. A limit of 1 is met at once. A repeated point, or another pass between the same two
points, costs about as much as reading it. A slit costs little too, and so does a side that's
exactly on the borders of large tiles.

These are still slow:
- **Outlines that leave only slivers out.** If they all run just beside the borders of large tiles,
  on those of other shapes, or close together, it has to follow them down to `--max-zoom`, unless
  the limit is the least that can be met. That's so even if the list turns out to be short. With
  `--limit 2`, a square one unit inside the largest map takes about 20 s at zoom 24, and twice as
  long for each zoom after. Two triangles that fill the map take half that, and 5,000 close routes
  right across it take over a minute and 4 GB at zoom 20.
- **Points that are close but not equal.** Each one adds a leg. A wide route with 10,000 points
  around one spot, as from a recorder that drifts, takes minutes at zoom 25. Thin them out first.
- **Passes that overlap but have different ends, and copies of a whole polygon.** Each is followed
  by itself. If the passes have no width and run along a border, refusing a limit also takes about
  200 bytes for each tile of each pass: 4 s and 1.3 GB for 50 passes of 131,072 tiles.
- **Many tiny held tiles.** Each may have to be followed down to `--max-zoom`, or further. With
  `--max-zoom 30 --limit 1000`, a million random ones of zoom 30 under a polygon of the whole
  largest map take about 27 s and 1.4 GB. If they lie along an outline, or in pairs far apart, even
  a low `--max-zoom` can take about 8 s and 1.7 GB, or 12 s with `--spare`.

Otherwise a million held tiles take about a second and 200 MB, or 2 s with `--spare`, and the ground
under them takes no time.

## What's proved
The compiler proves the following for all shapes and held tiles that the parser accepts, on every
map. A requested point is *missing* if no held tile has it, even on its border. A tile is *needed*
if a missing point is strictly inside it, or if a line with no width has a missing stretch along its
border and takes that side.

**You get all that you asked for.**
- Every requested point lies in a listed tile or a held one, even if it's on a border or its
  coordinates aren't whole. That's still so after you delete the dropped and spare tiles.
- Once you've fetched the list, planning the same shapes again lists nothing, at any zooms and
  limit, whether or not you deleted those tiles.

**You get no more than the rules call for.**
- No two listed tiles share any ground, so none contains another.
- Each listed tile is needed, and has a missing point that isn't one of its corners. With no limit,
  each tile of `--max-zoom` inside it is needed too.
- With a limit, the list is what you'd get by starting from the needed tiles of `--max-zoom`, and
  making the merge that wastes least until it fits. That isn't always the least area that would fit.
- A line with no width takes its usual side, unless no list could meet the limit that way. If lines
  change sides, merging starts from the new ones, so the list may leave out ground that the list
  with no limit has.
- Repeating a route's point, or going back over the leg that it has just taken, changes neither the
  points that it asks for nor its lines with no width.

**Your limit is kept.**
- The list never exceeds the limit, and each tile has an allowed zoom.
- A limit is only refused if no list of allowed tiles could cover the missing points within it. The
  count in the refusal is never too high: it takes at least that many tiles, at the zoom that it
  names or any finer one.

**You're told just which tiles can go.**
- A held tile is dropped just if it's inside a listed tile, and inside no other held one. So the
  list brings all of its ground back.
- A held tile is spare just if no requested point is strictly inside it, it isn't kept for a line
  with no width, and it isn't inside a listed tile or another held one. So none is also dropped.
- No tile is dropped twice or spare twice, and each of the three areas is the sum of its tiles'.
- `--spare` never changes the list, the dropped tiles, or whether a limit is met.

**It doesn't crash.** Planning always ends with a list or a refusal, and the search for spare tiles
always ends too. Given the memory and stack, neither panics, and no number overflows. But there's no
bound on time, memory or stack, so a limit that can be met may still take too long (see Speed).

The proofs begin with the parsed shapes and held tiles, and end with the tiles and their areas,
before those are printed. They trust that you have each tile that your files name, and know nothing
of your other trips, which may need a tile that's spare for this one. The claims are in
src/planner.stet, src/spare.stet and src/repeats.stet, and on `run` in src/main.stet.

## What's only tested
- The proofs rest on written definitions of a polygon, a route, a needed or kept tile, and merging,
  in src/ground.stet and src/greedy.stet. It's only tested that those say the right thing.
- The shapes are the ones in the input, and the held tiles are the ones in the files. It's proved
  only that the parser lets through no shape or tile that's off the map, and no shape that's a
  single point with no width.
- The options are read correctly, and the printed names, totals, messages and exit codes are right.
- When lines with no width change sides, they take those that need the fewest tiles of `--min-zoom`,
  and no line gets both.
- The search for spare tiles is given all of your shapes, and the `spare` lines are its answer.
- The `drop` and `spare` lines come in the right order.
- Nothing is spare in a second run, once the spare tiles are deleted.
- The output is the same, and takes no more work, if a shape repeats a point or passes again between
  the same two points.
- A limit of 1, a hole with a slit, and a corridor on tile borders are quick.
- The recipe under "Making room" takes just the routes out of a trip.

The tests use examples, and compare the whole command with a slow, plain planner that shares no code
with it. The comparisons use random shapes, with and without held tiles, including vast and tiny
ones anywhere on the largest map. Repeats, speed and the recipe are tried on random trips too.
