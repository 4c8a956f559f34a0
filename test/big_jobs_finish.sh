#!/bin/sh
# Jobs with a lot of real work: long outlines, long lists and a million held tiles, all on the
# largest map. Each run takes a few seconds at most.
set -eu
time_limit=60
. "$(dirname "$0")/helpers.sh"

# Half the map, cut along a diagonal.
half() { echo 'map 1073741824 polygon 0,0 1073741824,0 0,1073741824'; }

# A speck in the corner that's farthest from that half.
speck() { echo 'route 2 1073741824,1073741824'; }

# A straight route of 131,072 legs across the middle of the map, with the given width.
straight_route() {
  echo "map 1073741824 route $1"
  awk 'BEGIN { for (x = 0; x <= 1073741824; x += 8192) printf "%d,536870912\n", x }'
}

# Lines with no width along all the inner borders of zoom 8.
grid() {
  awk 'BEGIN {
    print "map 1073741824"
    for (at = 4194304; at < 1073741824; at += 4194304)
      printf "route 0 0,%d 1073741824,%d route 0 %d,0 %d,1073741824\n", at, at, at, at
  }'
}

# Each zoom z from 1 to 18 has 2^(z-1) tiles that are filled, and 2^18 more are on the diagonal.
# Together they have the area of 2^18 * (2^18 + 1) / 2 of those.
long_list() {
  half > trip
  expect_total 'tiles 524287, area 576462951326679040' trip --max-zoom 18
}

# The same half, with 262,145 points along its diagonal.
long_outline() {
  half > plain
  awk 'BEGIN {
    print "map 1073741824 polygon 0,0"
    for (x = 0; x <= 1073741824; x += 4096) printf "%d,%d\n", x, 1073741824 - x
  }' > detailed
  save_list exact plain --max-zoom 18
  expect_list exact detailed --max-zoom 18

  # Each merge on the diagonal turns three tiles into one. 2^17 - 1 is the exact cover at zoom 16.
  save_list coarser plain --max-zoom 16
  expect_list coarser detailed --max-zoom 30 --limit 131071
}

# The corridor is exactly two rows of tiles at zoom 12.
long_route() {
  straight_route 524288 > trip
  expect_total 'tiles 8192, area 562949953421312' trip --max-zoom 16
}

# The corridor is half the map wide, with no large tiles allowed. Most of its tiles are filled by
# thousands of legs. This takes a few seconds, unless each tile tests them all.
wide_route() {
  straight_route 536870912 > trip
  expect_total 'tiles 524288, area 576460752303423488' trip --min-zoom 10 --max-zoom 10
}

# The usual sides need every tile but one, and the best need half of them, like the dark squares of
# a chessboard. Those have all of the lines on their borders, and each has a stretch of its own.
lines_that_change_sides() {
  grid > trip
  expect_refusal '32,768 tiles even at zoom 8' trip --min-zoom 8 --max-zoom 30 --limit 32767
  expect_total 'tiles 32768, area 576460752303423488' trip --min-zoom 8 --max-zoom 30 --limit 32768
  mv out dark
  expect_total 'tiles 0, area 0, again 0' trip --max-zoom 30 --have dark
  expect_total 'tiles 0, area 0, again 0, spare 0' trip --max-zoom 30 --have dark --spare
}

# Following the diagonal down to zoom 30 would take hours, so held ground has to cost nothing.
everything_is_held() {
  half > trip
  save_list held trip --max-zoom 19
  expect_total 'tiles 0, area 0, again 0' trip --min-zoom 30 --max-zoom 30 --limit 0 --have held
  expect_total 'tiles 0, area 0, again 0, spare 0' trip --max-zoom 30 --have held --spare
}

# One speck needs one tile. With two more, a limit of 1 takes in all the held tiles.
million_dropped() {
  { half; speck; } > trip
  half | save_list held --max-zoom 19
  expect_total 'tiles 1, area 1, again 0' trip --max-zoom 30 --have held

  echo 'route 2 1073741824,134217728 route 2 134217728,1073741824' >> trip
  expect_total 'tiles 1, area 1152921504606846976, again 576461851815051264' \
    trip --max-zoom 30 --limit 1 --have held
  sed -n 's/^drop //p' out > dropped
  sed '$d' held | cmp - dropped
}

# With only the speck left of the trip, all of the half's tiles are spare, in the same order.
million_spare() {
  { echo 'map 1073741824'; speck; } > trip
  half | save_list held --max-zoom 19
  expect_total 'tiles 1, area 1, again 0, spare 576461851815051264' \
    trip --max-zoom 30 --have held --spare
  sed -n 's/^spare //p' out > spares
  sed '$d' held | cmp - spares
}

# Single units, scattered over the map.
million_held_from_a_pipe() {
  echo 'map 1073741824 route 4294967296 0,0' > trip
  awk 'BEGIN {
    for (at = 0; at < 1048576; at++) printf "30/%d/%d\n", at * 1024, at * 700001 % 1073741824
  }' | expect_total 'tiles 1, area 1152921504606846976, again 1048576' \
    trip --max-zoom 10 --have /dev/stdin
}

# Tiles of zoom 20 along a line with no width: all of those above it, and every third one below. One
# above is spare just if the one below it is held.
million_held_beside_a_line() {
  echo 'map 1073741824 route 0 0,536870912 805306368,536870912' > trip
  awk 'BEGIN {
    for (at = 0; at < 786432; at++) {
      printf "20/%d/524287\n", at
      if (at % 3 == 0) printf "20/%d/524288\n", at
    }
  }' > held
  expect_total 'tiles 0, area 0, again 0, spare 274877906944' trip --max-zoom 30 --have held --spare
  sed -n 's/^spare //p' out > spares
  sed -n 's/524288$/524287/p' held | cmp - spares
}

check long_list
check long_outline
check long_route
check wide_route
check lines_that_change_sides
check everything_is_held
check million_dropped
check million_spare
check million_held_from_a_pipe
check million_held_beside_a_line
