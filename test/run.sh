#!/bin/sh
# Runs the built program, $PROGRAM, on real files. It starts in an empty folder.
set -eu

"$PROGRAM" db init > /dev/null
"$PROGRAM" db create visits n > /dev/null

# Twenty processes write at once, and none of their rows is lost.
for n in $(seq 20); do "$PROGRAM" db insert visits "$n" > /dev/null & done
wait
test "$("$PROGRAM" db tables)" = "visits(n): 20 rows, 0 removable"
