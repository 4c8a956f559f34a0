#!/bin/sh
# Jobs that look long but need little work: repeats, and a limit of 1. Each run takes under a
# second, and would take far more than its limit if the program missed the shortcut.
set -eu
time_limit=5
. "$(dirname "$0")/helpers.sh"

# Prints the first text, and then the second one so many times.
repeat() {
  echo "$1"
  yes "$2" | head -n "$3"
}

# 500 passes along one line: as one route, with and without a width, and as a route for each.
passes_are_refused() {
  repeat 'map 131072 route 0 0,65536' '131072,65536 0,65536' 250 > thin
  repeat 'map 131072 route 1 0,65536' '131072,65536 0,65536' 250 > wide
  repeat 'map 131072' 'route 0 0,65536 131072,65536 route 0 131072,65536 0,65536' 250 > many
  options='--min-zoom 17 --max-zoom 17 --limit 100000'
  expect_refusal '131,072 tiles even at zoom 17' thin $options
  expect_refusal '131,072 tiles even at zoom 16' wide $options
  expect_refusal '131,072 tiles even at zoom 17' many $options
}

# 5,000 passes, with the tiles under them held.
passes_over_held_tiles() {
  for width in 0 2; do
    echo "map 131072 route $width 0,65537 131072,65537" | save_list held --max-zoom 17
    repeat "map 131072 route $width 0,65537" '131072,65537 0,65537' 2500 > trip
    expect_total 'tiles 0, area 0, again 0, spare 0' trip --max-zoom 17 --have held --spare
  done
}

# A polygon's outline that goes to and fro, and one that goes around and around.
repeated_outlines() {
  for points in '131072,131071 0,0' '131072,131071 1,131072 0,0'; do
    repeat 'map 131072 polygon 0,0' "$points" 1 | save_list once --max-zoom 17
    repeat 'map 131072 polygon 0,0' "$points" 2500 > trip
    expect_list once trip --max-zoom 17
  done
}

# A recorder that was left on at the end of a route.
repeated_point() {
  start='map 1073741824 route 1000000 499000000,500000003'
  repeat "$start" 500000001,500000003 10000 > trip
  for options in '--max-zoom 25' '--max-zoom 30 --limit 100000'; do
    repeat "$start" 500000001,500000003 1 | save_list once $options
    expect_list once trip $options
  done
}

# Close passes all over the map, in one tile.
limit_of_one() {
  awk 'BEGIN {
    print "map 1048576"
    for (y = 100; y < 1048576; y += 200) printf "route 20 0,%d 1048576,%d\n", y, y
  }' > trip
  expect_total 'tiles 1, area 1099511627776' trip --max-zoom 20 --limit 1
}

check passes_are_refused
check passes_over_held_tiles
check repeated_outlines
check repeated_point
check limit_of_one
