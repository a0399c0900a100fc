#!/bin/sh
# Twenty processes write at once, on real files, and none of their rows is lost.
set -eu
. "$(dirname "$0")/helpers.sh"

start db
fewest create visits n > /dev/null
for n in $(seq 20); do fewest insert visits "$n" > /dev/null & done
wait
test "$(fewest tables)" = "visits(n): 20 rows, 0 removable"
