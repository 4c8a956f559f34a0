#!/bin/sh
# Follows README.md's way to take the routes out of a trip, with the built program, $PROGRAM.
set -eu

# The first command under "Making room", which turns trip.txt into park.txt.
sed -n '/^## Making room/,/> park.txt/p' "$(dirname "$0")/../README.md" |
  sed -n '/^    \$ /,$p' | sed '1s/\$ //' > recipe

# The points on a route's second line must not join the polygon before it.
printf 'map 64\npolygon 0,0 32,0 32,32 0,32\nroute 4 60,60\n60,40 40,0\n' > trip.txt
"$PROGRAM" trip.txt --min-zoom 2 --max-zoom 2 > first.txt
sh recipe
"$PROGRAM" park.txt --max-zoom 2 --have first.txt --spare > out
printf 'spare %s\n' 2/2/0 2/3/0 2/2/1 2/3/1 2/3/2 2/3/3 > expected
echo 'total: tiles 0, area 0, again 0, spare 1536' >> expected
diff expected out

# However a trip is laid out, the recipe leaves just its polygons. Each trip here has any spaces,
# line ends and comments between its words, and its polygons are also written by themselves.
for seed in $(seq 200); do
  LC_ALL=C awk -v seed="$seed" '
    function below(count) { return int(rand() * count) }
    function write(word, is_kept) {
      printf "%s%s", word, gaps[1 + below(gap_count)] > "trip.txt"
      if (is_kept) print word > "polygons.txt"
    }
    BEGIN {
      srand(seed)
      gap_count = split(" | |\t|\f|\n|\n\n|\r\n|\r|#\n|# route 1,1\r| # a polygon\n|# caf\351 9,9\n", gaps, "|")
      if (below(2)) printf "\357\273\277" > "trip.txt"
      write("map", 1)
      write(64, 1)
      for (shapes = below(6); shapes > 0; shapes--) {
        is_polygon = below(2)
        write(is_polygon ? "polygon" : "route", is_polygon)
        if (!is_polygon) write(1 + below(8), 0)
        for (at = 3 + below(3); at > 0; at--) write(below(13) * 5 + at % 2 "," below(65), is_polygon)
      }
    }'
  sh recipe
  "$PROGRAM" polygons.txt --max-zoom 6 > expected
  "$PROGRAM" park.txt --max-zoom 6 | cmp -s expected - || { echo "it changes trip $seed"; exit 1; }
done
