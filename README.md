# tilecover

Chooses square map tiles of mixed zoom levels that cover some regions and route corridors. Given a
limit on the number of tiles, it merges those that waste the least ground first.

Build it with `stet release -o out/tilecover`, and put `out` on your PATH.

    tilecover [FILE] --max-zoom ZOOM [--min-zoom ZOOM] [--limit COUNT]

For example:

    $ cat > trip.txt <<END
    map 64
    polygon 0,0 32,0 0,32  # a park
    route 4 40,40 56,40
    END
    $ tilecover trip.txt --max-zoom 2
    2/0/0
    2/1/0
    2/0/1
    2/2/2
    2/3/2
    total: tiles 5, area 1280
    $ tilecover trip.txt --max-zoom 2 --limit 3
    1/0/0
    2/2/2
    2/3/2
    total: tiles 3, area 1536
    $ tilecover trip.txt --max-zoom 2 --min-zoom 1 --limit 1
    tilecover: the limit can't be met: the shapes need 2 tiles even at zoom 1. Raise --limit, or lower --min-zoom

## Input
It reads FILE, or standard input if there's none or it's `-`. Spaces and line breaks separate words,
and `#` starts a comment. All numbers are whole.

- `map SIDE` comes first. The side is a power of two, up to 2^30. Points run from `0,0` at the top
  left to `SIDE,SIDE`, and have to be on the map.
- `polygon X,Y X,Y X,Y ...` asks for its outline and all that the outline winds around. It closes
  by itself, and may cross itself. For a hole, go in along a slit and around the other way.
- `route WIDTH X,Y ...` asks for every point of the map within half of WIDTH of the line, so its
  ends and bends are round. WIDTH is from 0 to 2^32.

## Output
Each tile is a line, `zoom/column/row`. Zoom 0 is the whole map, each zoom halves the side, and a
tile is at least one unit wide. The last line has the count, and the area in square units. A tile
includes its border, so one that a shape only touches isn't needed. NOTES.md has the finer points.

It exits with 1 if the limit can't be met, 2 for wrong input or options, and 3 if output was lost.

## Speed
Time and memory grow with the length of the outlines, measured in tiles of `--max-zoom`: 3 million
tiles take about a second and 220 MB. With a limit, it usually looks no deeper than that limit
needs, so 1,000 tiles at zoom 30 take 0.03 s. But if the outlines all run just beside the borders of
large tiles, or on those of other shapes, it has to follow them down to `--max-zoom`. For a square
one unit inside the largest map, that's 15 s at zoom 24, and twice as long for each zoom after.

## What's proved
- No two listed tiles share any ground, so none contains another.
- The list never exceeds the limit, each tile has an allowed zoom, and the area is the tiles' sum.
- All the ground that's found by testing tiles against the shapes is in a listed tile.
- The test of one straight line against a tile passes just if a point of the line is strictly
  inside, and so never for touching a corner.
- Each merge adds the least ground of any that's possible then, and merging only gives up when no
  merge is left.

## What's only tested
These are compared with a plain planner on random shapes, or checked on examples.
- The rest of finding the tiles: a polygon's inside, a corridor's width, and lines along borders.
  So "every requested point is covered" and "a corner adds no tile" are, as a whole, only tested.
- That a limit is refused only if it can't be met, and that no ground is added unless it forces that.
- That looking no deeper than the limit needs gives the same list.
- Reading the input, and printing the tiles' names.
