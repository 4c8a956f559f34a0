#!/bin/sh
# Runs the built program, $PROGRAM, on the largest map, with long outlines and long lists.
set -eu

expect_total() {
  [ "$(tail -n 1 out)" = "$1" ] || { echo "expected '$1', but got '$(tail -n 1 out)'"; exit 1; }
}

# Half the map, cut along a diagonal. Each zoom z from 1 to 18 has 2^(z-1) tiles that are filled,
# and 2^18 more are on the diagonal. Together they have the area of 2^18 * (2^18 + 1) / 2 of those.
echo 'map 1073741824 polygon 0,0 1073741824,0 0,1073741824' > half
"$PROGRAM" half --max-zoom 18 > out
expect_total 'total: tiles 524287, area 576462951326679040'

# The same half, with 262,145 points along its diagonal.
awk 'BEGIN {
  print "map 1073741824 polygon 0,0"
  for (x = 0; x <= 1073741824; x += 4096) printf "%d,%d\n", x, 1073741824 - x
}' > detailed
"$PROGRAM" detailed --max-zoom 18 > same
cmp out same

# Each merge on the diagonal turns three tiles into one. 2^17 - 1 is the exact cover at zoom 16.
"$PROGRAM" detailed --max-zoom 30 --limit 131071 > out
"$PROGRAM" half --max-zoom 16 > same
cmp out same

# A straight route of 131,072 legs, whose corridor is exactly two rows of tiles at zoom 12.
awk 'BEGIN {
  print "map 1073741824 route 524288"
  for (x = 0; x <= 1073741824; x += 8192) printf "%d,536870912\n", x
}' > route
"$PROGRAM" route --max-zoom 16 > out
expect_total 'total: tiles 8192, area 562949953421312'

# The same legs in a corridor that's half the map wide, with no large tiles allowed. Most of its
# tiles are filled by thousands of legs. This takes a few seconds, unless each tile tests them all.
sed '1s/524288/536870912/' route > wide
timeout 60 "$PROGRAM" wide --min-zoom 10 --max-zoom 10 > out
expect_total 'total: tiles 524288, area 576460752303423488'

# Lines with no width along all the inner borders of zoom 8. The usual sides need every tile but
# one, and the best need half of them, like the dark squares of a chessboard.
awk 'BEGIN {
  print "map 1073741824"
  for (at = 4194304; at < 1073741824; at += 4194304)
    printf "route 0 0,%d 1073741824,%d route 0 %d,0 %d,1073741824\n", at, at, at, at
}' > grid
"$PROGRAM" grid --min-zoom 8 --max-zoom 30 --limit 32768 > out
expect_total 'total: tiles 32768, area 576460752303423488'
"$PROGRAM" grid --min-zoom 8 --max-zoom 30 --limit 32767 2>&1 | grep -q 'need 32,768 tiles'

# A million held tiles, from an earlier output, have all of the half. Following its diagonal down to
# zoom 30 would take hours, so the ground under them has to cost nothing.
"$PROGRAM" half --max-zoom 19 > held
timeout 60 "$PROGRAM" half --min-zoom 30 --max-zoom 30 --limit 0 --have held > out
expect_total 'total: tiles 0, area 0, again 0'

# A speck in the opposite corner needs one tile. With two more, a limit of 1 takes in all the held.
echo 'route 2 1073741824,1073741824' | cat half - > more
timeout 60 "$PROGRAM" more --max-zoom 30 --have held > out
expect_total 'total: tiles 1, area 1, again 0'
echo 'route 2 1073741824,134217728' >> more
echo 'route 2 134217728,1073741824' >> more
timeout 60 "$PROGRAM" more --max-zoom 30 --limit 1 --have held > out
expect_total 'total: tiles 1, area 1152921504606846976, again 576461851815051264'
sed -n 's/^drop //p' out > dropped
sed '$d' held | cmp - dropped

# A million single units, scattered over the map, from a pipe.
echo 'map 1073741824 route 4294967296 0,0' > everything
awk 'BEGIN {
  for (at = 0; at < 1048576; at++) printf "30/%d/%d\n", at * 1024, at * 700001 % 1073741824
}' | timeout 60 "$PROGRAM" everything --max-zoom 10 --have /dev/stdin > out
expect_total 'total: tiles 1, area 1152921504606846976, again 1048576'

# The dark squares of the chessboard have all of the grid's lines on their borders.
"$PROGRAM" grid --min-zoom 8 --max-zoom 30 --limit 32768 > dark
timeout 60 "$PROGRAM" grid --max-zoom 30 --have dark > out
expect_total 'total: tiles 0, area 0, again 0'

# None of them is spare, since each has a stretch that no other has. Nor is any tile of the half.
timeout 60 "$PROGRAM" grid --max-zoom 30 --have dark --spare > out
expect_total 'total: tiles 0, area 0, again 0, spare 0'
timeout 60 "$PROGRAM" half --max-zoom 30 --have held --spare > out
expect_total 'total: tiles 0, area 0, again 0, spare 0'

# With only a speck in the opposite corner left of the trip, all million are, in the same order.
echo 'map 1073741824 route 2 1073741824,1073741824' > speck
timeout 60 "$PROGRAM" speck --max-zoom 30 --have held --spare > out
expect_total 'total: tiles 1, area 1, again 0, spare 576461851815051264'
sed -n 's/^spare //p' out > spares
sed '$d' held | cmp - spares

# A million tiles of zoom 20 along a line with no width: all of those above it, and every third one
# below. One above is spare just if the one below it is held.
echo 'map 1073741824 route 0 0,536870912 805306368,536870912' > line
awk 'BEGIN {
  for (at = 0; at < 786432; at++) {
    printf "20/%d/524287\n", at
    if (at % 3 == 0) printf "20/%d/524288\n", at
  }
}' > beside
timeout 60 "$PROGRAM" line --max-zoom 30 --have beside --spare > out
expect_total 'total: tiles 0, area 0, again 0, spare 274877906944'
sed -n 's/^spare //p' out > spares
sed -n 's/524288$/524287/p' beside | cmp - spares
