#!/bin/sh
# Runs the built program, $PROGRAM, on long inputs with short answers. Each takes under a second.
set -eu

# Runs the program, and compares the last line that it prints. It's stopped after 5 s.
expect_quickly() {
  expected=$1
  shift
  timeout 5 "$PROGRAM" "$@" > out 2>&1 || true
  [ "$(tail -n 1 out)" = "$expected" ] || {
    echo "$*: expected '$expected' at once, but got '$(tail -n 1 out)'"
    exit 1
  }
}

# Prints the first text, and then the second one so many times.
repeat() {
  echo "$1"
  yes "$2" | head -n "$3"
}

# 500 passes along one line: as one route, with and without a width, and as a route for each.
repeat 'map 131072 route 0 0,65536' '131072,65536 0,65536' 250 > thin
repeat 'map 131072 route 1 0,65536' '131072,65536 0,65536' 250 > wide
repeat 'map 131072' 'route 0 0,65536 131072,65536 route 0 131072,65536 0,65536' 250 > many
for trip in thin wide many; do
  [ $trip = wide ] && need='131,072 tiles even at zoom 16' || need='131,072 tiles even at zoom 17'
  expect_quickly \
    "tilecover: the limit can't be met: the shapes need $need. Raise --limit, or lower --min-zoom" \
    $trip --min-zoom 17 --max-zoom 17 --limit 100000
done

# 5,000 passes, with the tiles under them held.
for width in 0 2; do
  echo "map 131072 route $width 0,65537 131072,65537" | "$PROGRAM" --max-zoom 17 > held
  repeat "map 131072 route $width 0,65537" '131072,65537 0,65537' 2500 > trip
  expect_quickly 'total: tiles 0, area 0, again 0, spare 0' trip --max-zoom 17 --have held --spare
done

# A polygon's outline that goes to and fro, and one that goes around and around.
for points in '131072,131071 0,0' '131072,131071 1,131072 0,0'; do
  repeat 'map 131072 polygon 0,0' "$points" 1 | "$PROGRAM" --max-zoom 17 > same
  repeat 'map 131072 polygon 0,0' "$points" 2500 > trip
  expect_quickly "$(tail -n 1 same)" trip --max-zoom 17
  cmp out same
done

# A recorder that was left on at the end of a route.
repeat 'map 1073741824 route 1000000 499000000,500000003' 500000001,500000003 1 > once
repeat 'map 1073741824 route 1000000 499000000,500000003' 500000001,500000003 10000 > camp
for options in '--max-zoom 25' '--max-zoom 30 --limit 100000'; do
  "$PROGRAM" once $options > same
  expect_quickly "$(tail -n 1 same)" camp $options
  cmp out same
done

# Close passes all over the map, in one tile.
awk 'BEGIN {
  print "map 1048576"
  for (y = 100; y < 1048576; y += 200) printf "route 20 0,%d 1048576,%d\n", y, y
}' > passes
expect_quickly 'total: tiles 1, area 1099511627776' passes --max-zoom 20 --limit 1
