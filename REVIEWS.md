# Reviews

## 2027-01-07, at 66ff825
No wrong answer, lost point or panic was found. There are two bugs, both about time.

### Bugs
**1. A route that stays in one place takes minutes.** This is a track whose recorder was left on at
its end, so that the last point comes 10,000 times:

    $ awk 'BEGIN { print "map 1073741824 route 1000000 499000000,500000003"
        for (i = 0; i < 10000; i++) print "500000001,500000003" }' > camp
    $ tilecover camp --max-zoom 30 --limit 100000

- Right: `total: tiles 99997, area 1785565732021`, in seconds. The repeats add no ground and no
  outline, and README.md says that time grows with the outline. With the point given once, the same
  output takes 0.5 s.
- Seen: that output, after 4 min 22 s. With `--max-zoom 25` and no limit, 43 s against 0.07 s.
- The points needn't be equal. A route of that width with just 10,000 points, scattered within 100
  units of one spot, took 175 s with the first options. With all of them equal it was stopped after
  9 minutes, against 0.4 s for one point.

**2. A short list that fits its limit takes minutes, for a hole or a corridor on tile borders.**
This square has a hole, cut along a slit as README.md says:

    $ cat > hole <<END
    map 1073741824
    polygon 0,0 1073741824,0 1073741824,1073741824 0,1073741824 0,0
      268435456,268435456 268435456,805306368 805306368,805306368 805306368,268435456
      268435456,268435456
    END
    $ tilecover hole --max-zoom 30 --limit 100

- Right: 12 tiles of zoom 2, at once. The same ground with a level slit takes under 0.1 s. README.md
  says that with a limit it usually looks no deeper than needed, and this isn't one of the
  exceptions that it names: there's one shape, and nothing runs just beside a border.
- Seen: those 12 tiles, after 3 min 6 s.
- Likewise `map 1073741824 route 524288 0,536870912 1073741824,536870912` with `--max-zoom 30
  --limit 10000` took 17 min 37 s to list 8,192 tiles. The same rectangle as a polygon takes under
  0.1 s, and so does the route with `--limit 8000`.
- Both need a deep zoom to hurt. At `--max-zoom 24` they take 3 s and 15 s.

### For the owner to decide
- **Should the slow cases that README.md admits be mended?** On the largest map, `polygon 0,0
  1073741823,0 1073741823,1073741823 0,1073741823` is an easy way to ask for everything. With
  `--limit 1000` it takes 16 s at zoom 24 to list one tile. Two triangles that fill the map take
  13 s with `--limit 1`. At zoom 30, both were stopped after 40 s, having printed nothing.
- **Should a path around a region cost tiles outside it?** Take `map 8 polygon 0,0 4,0 4,4 0,4 route
  0 0,0 4,0 4,4 0,4 0,0` at `--max-zoom 1`. The tile 1/0/0 has every requested point, but three
  tiles are listed. `--limit 1` fetches the whole map, while adding `--min-zoom 1` gives just 1/0/0.
  With all four tiles held, only 1/1/1 is spare. That follows NOTES.md, and bears on its open
  question.
- **Should `--spare` warn when there are no shapes?** A trip file that has only `map 64`, as one
  that was cut short might, makes every held tile spare, with exit 0.
- **Should a file of held tiles that was cut short be noticed?** If `4/2/13` is cut to `4/2/1`, that
  other tile counts as held. `map 64 route 2 10,6` at `--max-zoom 4` then lists nothing, and the
  download has a gap. The program's own outputs end with `total:`, but a file needn't.
- **Should a `spare` line warn in a later run?** A tile that was deleted but not struck from the
  files still counts as held, and isn't listed again. The ticket asks for that, and README.md says so.

### What was tried
- About 34,000 random cases on maps of side 1 to 16, against a separate planner with exact
  fractions. They had lines on borders, spikes, crossing outlines, limits, and nested or repeated
  held tiles. Each ran with and without `--spare`, and again after fetching and deleting. All
  agreed. In the 19 where lines changed sides, the list was checked against the rules, and not tile
  for tile.
- Wrong and repeated options, other encodings, joined and cut files, links, the program piped into
  itself or appended to its own `--have` file, and closed or full output.
- On the largest map: a coast and a track of 200,000 points, 200,000 specks, 90,000 adjoining
  parcels, grids and staircases of lines with no width, and up to 5 million held tiles. Apart from
  the cases above, each took under a minute.
