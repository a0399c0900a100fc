#!/bin/sh
# Replaces a table of a million rows, and compares it with what awk says that it should become.
set -eu
. "$(dirname "$0")/helpers.sh"

start db
csv from,to,removal_cost 'for (i = 0; i < 1000000; i++) print "p" i ",q" i "," i % 7' > first.csv
fewest load delegated first.csv > /dev/null
head -n 1000 first.csv > other.csv
fewest load other other.csv > /dev/null

# The next export runs backwards, has no costs, leaves out every odd row and has 500,000 new ones.
csv to,from 'for (i = 1999998; i >= 0; i -= 2) print "q" i ",p" i' > second.csv
fewest load delegated second.csv --replace > printed
printf 'Added 500,000 rows to delegated.\nRemoved 500,000 rows from delegated.\n' | cmp - printed

csv from,to,removal_cost '
  for (i = 0; i < 1000000; i += 2) print "p" i ",q" i "," i % 7
  for (i = 1999998; i >= 1000000; i -= 2) print "p" i ",q" i ",protected"' > expected
fewest show delegated | cmp - expected
fewest show other | cmp - other.csv

# The new rows are protected, so the first export can't replace them.
cp db/database before
code=0
fewest load delegated first.csv --replace 2> refusal || code=$?
test "$code" = 1
grep -q 'delegated("p1999998", "q1999998") is protected' refusal
cmp before db/database
