# Notes

## Rules that must always hold
1. Every point that I asked for lies in a listed tile, or in a held tile that I'm not told to drop
   and that isn't called spare.
2. No listed tile contains another.
3. The list is never longer than my limit, and has only the zoom levels that I allowed. Held tiles
   don't count toward the limit, and may have any zoom.
4. If no allowed list could meet my limit, even with the help of the held tiles, I'm told so, and
   get no list. If it can be met, I get a list.
5. A tile that a shape only touches at a corner is never added for it.
6. Once each line with no width has its side, extra ground is only fetched to meet my limit, and
   the merge that wastes least comes first.
7. The total area is that of the listed tiles, `again` is that of the dropped ones, and `spare` is
   that of the spare ones.
8. Each listed tile brings a requested point that I don't hold. So if I add the output to what I
   hold and run again, nothing is listed, even after I delete the dropped and spare tiles.
9. I'm never told to drop ground that the list doesn't bring back.
10. Planning never crashes.
11. `--spare` never changes the list, the `drop` lines, or whether a limit is met.
12. Every spare tile is one that I hold, and none is also dropped.
13. Repeating a route's point, or going back over one of its legs, never changes which tiles it
    needs.

## Other rules
- **Lines with no width.** A route of width 0, or a spike in a polygon's outline, that runs along a
  border gets the tiles on one side. The *usual* side has the larger x or y, or at the map's far
  edge is the only one. It's taken even if the other side is listed anyway, so `map 8 polygon 0,0
  4,0 4,4 0,4 route 0 0,4 4,4` gets two tiles at zoom 1, and with `--limit 1` the whole map. Only if
  the usual sides can't meet the limit do the lines take the sides that need the fewest tiles of
  `--min-zoom`. With `--spare`, a line always keeps a held tile on its usual side. It keeps one on
  its other side just if, for some stretch along that tile, the usual side is neither held nor
  listed.
- **Merges.** They're ranked by waste alone, however many tiles they save. Of two that waste the
  same, the one whose tiles come first in the list is made first. None is undone, even if a later
  one makes it needless. Four tiles that fill their parent waste nothing, so they're listed as the
  parent if its zoom is allowed, limit or not.
- **Single points.** A shape that's a single point with no width is refused, even inside a tile. A
  route with one point and a width of at least 1 is a disc, and is fine.
- **Partly held tiles.** A tile of `--max-zoom` that's partly held is needed just if a requested
  point that isn't held is left for it.
- **Refusals.** A refusal counts only the tiles that are missing. It may name a zoom below
  `--min-zoom`, if the limit is already too low there.
- **Order.** Tiles are listed quarter by quarter: top left, top right, bottom left, bottom right. So
  are the dropped ones, and the spare ones.
- **Held tiles aren't merged.** Four that fill their parent get a `drop` or `spare` line each.
- **Held tiles' names.** Their numbers are digits alone, with no sign.
