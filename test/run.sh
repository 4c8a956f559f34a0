#!/bin/sh
# Tests the output and exit codes of the built program, $PROGRAM. It runs in an empty folder.
set -eu
time_limit=60
. "$(dirname "$0")/helpers.sh"

expect_text() {
  grep -qF -- "$2" "$1" || fail "expected '$2' in $1, but got: $(cat "$1")"
}

printf 'map 8\npolygon 0,0 8,0 0,8\n' > triangle
printf '1/0/0\n1/1/0\n1/0/1\ntotal: tiles 3, area 48\n' > expected
expect_exit 0 "$PROGRAM" triangle --max-zoom 1
diff expected out

expect_exit 2 "$PROGRAM" missing --max-zoom 1
expect_text err 'no such file or folder'

expect_exit 0 "$PROGRAM" --help
expect_text out usage

if [ -w /dev/full ]; then
  expect_exit 3 sh -c '"$0" triangle --max-zoom 1 > /dev/full' "$PROGRAM"
  expect_text err 'the output is incomplete'
fi
