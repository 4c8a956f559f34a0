# Reviews
The four bugs and the recipe in these two reviews have since been mended, apart from the slow cases
that README.md lists under Speed. NOTES.md has the owner's answers to the other questions.

## 2027-01-07, at 66ff825
No wrong answer, lost point or panic was found. There are two bugs, both about time.

### Bugs
**1. A route that stays in one place takes minutes.** This is a track whose recorder was left on at
its end, so that the last point comes 10,000 times:

    $ awk 'BEGIN { print "map 1073741824 route 1000000 499000000,500000003"
        for (i = 0; i < 10000; i++) print "500000001,500000003" }' > camp
    $ tilecover camp --max-zoom 30 --limit 100000

- Right: `total: tiles 99997, area 1785565732021`, in seconds. The repeats add no ground and no
  outline, and README.md says that time grows with the outline. With the point given once, the same
  output takes 0.5 s.
- Seen: that output, after 4 min 22 s. With `--max-zoom 25` and no limit, 43 s against 0.07 s.
- The points needn't be equal. A route of that width with just 10,000 points, scattered within 100
  units of one spot, took 175 s with the first options. With all of them equal it was stopped after
  9 minutes, against 0.4 s for one point.

**2. A short list that fits its limit takes minutes, for a hole or a corridor on tile borders.**
This square has a hole, cut along a slit as README.md says:

    $ cat > hole <<END
    map 1073741824
    polygon 0,0 1073741824,0 1073741824,1073741824 0,1073741824 0,0
      268435456,268435456 268435456,805306368 805306368,805306368 805306368,268435456
      268435456,268435456
    END
    $ tilecover hole --max-zoom 30 --limit 100

- Right: 12 tiles of zoom 2, at once. The same ground with a level slit takes under 0.1 s. README.md
  says that with a limit it usually looks no deeper than needed, and this isn't one of the
  exceptions that it names: there's one shape, and nothing runs just beside a border.
- Seen: those 12 tiles, after 3 min 6 s.
- Likewise `map 1073741824 route 524288 0,536870912 1073741824,536870912` with `--max-zoom 30
  --limit 10000` took 17 min 37 s to list 8,192 tiles. The same rectangle as a polygon takes under
  0.1 s, and so does the route with `--limit 8000`.
- Both need a deep zoom to hurt. At `--max-zoom 24` they take 3 s and 15 s.

### For the owner to decide
- **Should the slow cases that README.md admits be mended?** On the largest map, `polygon 0,0
  1073741823,0 1073741823,1073741823 0,1073741823` is an easy way to ask for everything. With
  `--limit 1000` it takes 16 s at zoom 24 to list one tile. Two triangles that fill the map take
  13 s with `--limit 1`. At zoom 30, both were stopped after 40 s, having printed nothing.
- **Should a path around a region cost tiles outside it?** Take `map 8 polygon 0,0 4,0 4,4 0,4 route
  0 0,0 4,0 4,4 0,4 0,0` at `--max-zoom 1`. The tile 1/0/0 has every requested point, but three
  tiles are listed. `--limit 1` fetches the whole map, while adding `--min-zoom 1` gives just 1/0/0.
  With all four tiles held, only 1/1/1 is spare. That follows NOTES.md, and bears on its open
  question.
- **Should `--spare` warn when there are no shapes?** A trip file that has only `map 64`, as one
  that was cut short might, makes every held tile spare, with exit 0.
- **Should a file of held tiles that was cut short be noticed?** If `4/2/13` is cut to `4/2/1`, that
  other tile counts as held. `map 64 route 2 10,6` at `--max-zoom 4` then lists nothing, and the
  download has a gap. The program's own outputs end with `total:`, but a file needn't.
- **Should a `spare` line warn in a later run?** A tile that was deleted but not struck from the
  files still counts as held, and isn't listed again. The ticket asks for that, and README.md says so.

### What was tried
- About 34,000 random cases on maps of side 1 to 16, against a separate planner with exact
  fractions. They had lines on borders, spikes, crossing outlines, limits, and nested or repeated
  held tiles. Each ran with and without `--spare`, and again after fetching and deleting. All
  agreed. In the 19 where lines changed sides, the list was checked against the rules, and not tile
  for tile.
- Wrong and repeated options, other encodings, joined and cut files, links, the program piped into
  itself or appended to its own `--have` file, and closed or full output.
- On the largest map: a coast and a track of 200,000 points, 200,000 specks, 90,000 adjoining
  parcels, grids and staircases of lines with no width, and up to 5 million held tiles. Apart from
  the cases above, each took under a minute.

## 2027-01-07, at 44fe1ae
This review looked where the one above didn't, and the code is the same. Again no wrong answer, lost
point or panic was found. There are two more bugs, both about time and memory.

### Bugs
**1. Close routes all over the map take minutes and gigabytes, even with `--limit 1`.** These are
the parallel passes of a survey, each 20 wide and 50 from the next:

    $ awk 'BEGIN { print "map 1048576"
        for (y = 25; y < 1048576; y += 50) print "route 20 0," y, "1048576," y }' > passes
    $ tilecover passes --max-zoom 20 --limit 1

- Right: `0/0/0`, at once, since no other single tile has them all. If the passes end at x = 1000000,
  that answer takes 0.5 s. README.md says that with a limit it usually looks no deeper than needed,
  and this isn't one of its exceptions: the outlines don't keep to the borders of large tiles, and
  no two shapes touch.
- Seen: it was stopped after 7 min 21 s, when it had reached 16 GB and printed nothing. With the
  passes 200 apart, from y = 100, it printed `0/0/0` after 71 s and 4 GB.
- It isn't only a limit of 1. With 4,000 passes and `--limit 100`, it took 58 s and 3.4 GB. There
  the list does depend on tiny merges, which NOTES.md says are made however long that takes.

**2. Refusing a limit takes 25 MB for each pass along a line with no width.** This route goes to and
fro along one border 500 times, in a 5 KB file:

    $ awk 'BEGIN { print "map 131072 route 0"
        for (i = 0; i <= 500; i++) print i % 2 * 131072 ",65536" }' > shuttle
    $ tilecover shuttle --min-zoom 17 --max-zoom 17 --limit 100000

- Right: the refusal, with 131,072 tiles needed, in little memory. The repeats add no ground. One
  pass is refused in 0.1 s and 46 MB, and with no limit all 500 are planned in 1 s and 13 MB.
- Seen: that refusal, after 17 s and 12 GB, which is more than many machines have.
- With a width of 1, the refusal takes only 23 MB, so this isn't just bug 1 of the review above. But
  it takes 28 s, and repeated passes slow `--have` too: 1,000 of width 2 across the largest map, with
  the million tiles of zoom 20 under them held, took 2 minutes with `--spare`. One pass takes 1.3 s.

### For the owner to decide
- **Should a merge be undone if a later one makes it needless?** README.md admits that the area
  isn't always the least. `map 16 route 1 9,12 route 2 12,4` with `--max-zoom 4 --limit 3` gets two
  tiles, 1/1/0 and 1/1/1, of area 128. But 1/1/0, 3/4/5 and 3/4/6 fit too, with area 72. In 53,000
  small random cases, 18% had more than the least area, and this was the worst.
- **Should README.md take routes out with `grep -v route`?** A shape may run over several lines, and
  the points left behind then join the shape before. Take the lines `map 64`, `polygon 0,0 32,0
  32,32 0,32`, `route 4 60,60` and `60,40 40,0`, and hold their list for `--min-zoom 2 --max-zoom 2`.
  README.md's recipe then calls 2/0/1 and 2/1/1 spare, with exit 0, and they're half of the polygon.

### What was tried
- Lines that change sides, which the review above met only 19 times. About 150,000 runs on grids of
  4 to 32 squares a side, some scaled up to the largest map, had lines, spikes and rectangles, with
  limits near the least possible. In 14,800 the lines changed sides. A separate checker agreed on
  each refusal and its count, the coverage, the fewest tiles of `--min-zoom`, the dropped and spare
  tiles, and the totals. They ran as series of up to four trips, fetching and deleting in between,
  and a second run never listed anything or found anything spare.
- Choosing sides on large grids: square, round, diamond, ladder, shuffled and broken ones. A million
  tiles took up to 13 s, and four million up to 110 s.
- Odd numbers (signs, `_`, hex, overflow, other digits), broken UTF-8 at a comment's end, odd spaces,
  and odd spellings of options, file names and tiles' names.
- 3,000 `--have` files, a 650 MB output of 33 million tiles given back as held (39 s, 4.4 GB), and a
  wide track of 200,000 points with 1.4 million tiles held (7 s).
