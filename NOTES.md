# Notes

## Open questions about the spec
- **Which tile holds a line that has no width and runs along a border?** A route of width 0, or a
  spike in a polygon's outline, lies in the tiles on both sides, and either would do. The usual one
  has the larger x or y, or at the map's far edge is the only one. It's taken even if the other is
  listed anyway, unless the limit couldn't be met that way. So `map 8 polygon 0,0 4,0 4,4 0,4
  route 0 0,4 4,4` gets two tiles at zoom 1, and with `--limit 1` the whole map, though 1/0/0 would
  do. Always taking the best sides would fetch less, but means following each line to `--max-zoom`.
- **Must even the tiniest merges be made in order?** They are, so a small limit can take very long
  if the outlines hug large tiles' borders (README.md, Speed). Making them in any order would bound
  the time, but the list would sometimes differ from least waste first.
- **What about a shape that's just one point?** On a tile's corner it would have to add a tile by
  touching only that corner, so two of the spec's rules clash. It's refused, even where it's
  inside a tile and could be given that one. A route with one point and a width of at least 1 is a
  disc, and is fine.
- **What does a merge waste?** Here it's the ground that the merge adds to the list, however many
  tiles it saves. Taking the least first, as the spec says, doesn't always end in the least area
  that the limit allows.

## Rules that must always hold
1. Every point that I asked for lies in a listed tile.
2. I never fetch the same ground twice: no listed tile contains another.
3. The list is never longer than my limit, and has only the zoom levels that I allowed.
4. If my limit can't be met I'm told so, and get no list. If it can be met, I get a list.
5. A tile that a shape only touches at a corner is never added for it.
6. Once each line with no width has its side, extra ground is only fetched to meet my limit, and
   the merge that wastes least comes first.
7. The total area is that of the listed tiles.

## Other rules
- Four tiles that fill their parent are listed as the parent, if its zoom is allowed, limit or not.
- If the usual sides can't meet the limit, lines with no width take the sides that need the fewest
  tiles of `--min-zoom`.
- A refusal may name a zoom below `--min-zoom`, if the limit is already too low there.
- Of two merges that waste the same, the one whose tiles come first in the list is made first.
- Tiles are listed quarter by quarter: top left, top right, bottom left, bottom right.
