# What the scripts here share. Each first sets time_limit, the seconds that any one run may take.

fail() {
  echo "$*"
  exit 1
}

# Calls a function in an empty folder of its own, and names it if it fails.
check() (
  name=$1
  trap '[ $? = 0 ] || echo "This check failed: $name"' EXIT
  mkdir "$name"
  cd "$name"
  "$name"
)

# expect_exit CODE COMMAND... runs the command, and saves what it prints in the files out and err.
expect_exit() {
  expected_code=$1
  shift
  code=0
  timeout "$time_limit" "$@" > out 2> err || code=$?
  [ "$code" != 124 ] || fail "$*: it was stopped after $time_limit s"
  [ "$code" = "$expected_code" ] ||
    fail "$*: expected exit code $expected_code, but got $code: $(cat err)"
}

expect_last_line() {
  [ "$(tail -n 1 "$1")" = "$2" ] || fail "expected '$2' in $1, but got '$(tail -n 1 "$1")'"
}

expect_empty() {
  [ ! -s "$1" ] || fail "expected nothing in $1, but got '$(head -n 1 "$1")'"
}

# save_list FILE ARGS... runs the built program, $PROGRAM, and keeps its output in the file.
save_list() {
  file=$1
  shift
  expect_exit 0 "$PROGRAM" "$@"
  mv out "$file"
}

# expect_total TOTAL ARGS... compares the last line, and leaves the whole output in the file out.
expect_total() {
  total=$1
  shift
  expect_exit 0 "$PROGRAM" "$@"
  expect_last_line out "total: $total"
  expect_empty err
}

# expect_list FILE ARGS... compares the whole output with the file.
expect_list() {
  file=$1
  shift
  expect_exit 0 "$PROGRAM" "$@"
  cmp "$file" out
  expect_empty err
}

# expect_refusal NEED ARGS... expects to be told that the shapes need more than the limit.
expect_refusal() {
  message="the limit can't be met: the shapes need $1. Raise --limit, or lower --min-zoom"
  shift
  expect_exit 1 "$PROGRAM" "$@"
  expect_last_line err "tilecover: $message"
  expect_empty out
}
