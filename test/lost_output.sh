#!/bin/sh
# However its output is lost, a command says so and exits with 4.
set -eu

# Keeps the exit code in a file, since a pipe would drop it.
fewest() { code=0; "$PROGRAM" db "$@" 2> errors || code=$?; echo "$code" > code; }

expect_lost() {
  test "$(cat code)" = 4 || { echo "$1: exited with $(cat code)"; exit 1; }
  grep -q "its output was lost" errors
}

"$PROGRAM" db init > /dev/null
{ echo n; seq 200000; } | "$PROGRAM" db load visits - > /dev/null

fewest insert visits closed >&-
expect_lost "no standard output"
"$PROGRAM" db show visits | grep -c '^closed,' > /dev/null

# The table is far more than a pipe holds.
fewest show visits | head -n 1 > /dev/null
expect_lost "a reader that stops early"

if [ -w /dev/full ]; then
  fewest tables > /dev/full
  expect_lost "a full disk"
fi
