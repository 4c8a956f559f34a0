#!/bin/sh
# Follows README.md's way to take the routes out of a trip, with the built program, $PROGRAM.
set -eu

# The first command under "Making room", which turns trip.txt into park.txt.
sed -n '/^## Making room/,/> park.txt/p' "$(dirname "$0")/../README.md" |
  sed -n '/^    \$ /,$p' | sed '1s/\$ //' > recipe

# The points on a route's second line must not join the polygon before it.
printf 'map 64\npolygon 0,0 32,0 32,32 0,32\nroute 4 60,60\n60,40 40,0\n' > trip.txt
"$PROGRAM" trip.txt --min-zoom 2 --max-zoom 2 > first.txt
sh recipe
"$PROGRAM" park.txt --max-zoom 2 --have first.txt --spare > out
printf 'spare %s\n' 2/2/0 2/3/0 2/2/1 2/3/1 2/3/2 2/3/3 > expected
echo 'total: tiles 0, area 0, again 0, spare 1536' >> expected
diff expected out
