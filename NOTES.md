# Notes

## Open questions about the spec
- **Which tile holds a line that has no width and runs along a border?** A route of width 0, or a
  spike in a polygon's outline, lies in the tiles on both sides, and either would do. The one with
  the larger x or y is taken, or at the map's far edge the only one. That holds even if the other is
  listed anyway, and whether a limit can be met is judged after that choice.
- **What about a shape that's just one point?** On a tile's corner it would have to add a tile by
  touching only that corner, so two of the spec's rules clash. It's refused. A route with one point
  and a width of at least 1 is a disc, and is fine.
- **What does a merge waste?** Here it's the ground that the merge adds to the list, however many
  tiles it saves. Taking the least first, as the spec says, doesn't always end in the least area
  that the limit allows.

## Rules that must always hold
1. Every point that I asked for lies in a listed tile.
2. I never fetch the same ground twice: no listed tile contains another.
3. The list is never longer than my limit, and has only the zoom levels that I allowed.
4. If my limit can't be met I'm told so, and get no list. If it can be met, I get a list.
5. A tile that a shape only touches at a corner is never added for it.
6. Extra ground is only fetched to meet my limit, and the merge that wastes least comes first.
7. The total area is that of the listed tiles.

## Other rules
- Four tiles that fill their parent are listed as the parent, if its zoom is allowed, limit or not.
- Of two merges that waste the same, the one whose tiles come first in the list is made first.
- Tiles are listed quarter by quarter: top left, top right, bottom left, bottom right.
