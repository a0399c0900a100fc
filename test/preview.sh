#!/bin/sh
# However long a preview is, it lists just what the commit then takes from the table, and from
# another query's result.
set -eu
export LC_ALL=C
. "$(dirname "$0")/helpers.sh"

start db
load assigned person,role,removal_cost '
  for (i = 0; i < 150000; i++) print "p" i "," (i % 3 ? "clerk" : "chief") "," i % 7
  for (i = 0; i < 150000; i += 5) print "p" i ",driver,"'
fewest define 'clerks(p) if assigned(p, "clerk")' > /dev/null
fewest define 'staff(p) if assigned(p, _)' > /dev/null

fewest show assigned | sort > table.before
fewest run staff | sort > staff.before
fewest plan clerks > preview
fewest commit 1 "$(sed '$d' preview | sha256sum | cut -c1-8)" > /dev/null
fewest show assigned | sort > table.after
fewest run staff | sort > staff.after

sed -n 's/^  assigned("\(.*\)", "\(.*\)") costs /\1,\2,/p' preview | sort > table.shown
sed -n 's/^    staff("\(.*\)")$/\1/p' preview | sort > staff.shown
comm -3 table.before table.after | cmp - table.shown
comm -3 staff.before staff.after | cmp - staff.shown
grep -qx 'Plan 1 clears clerks by removing 100,000 rows, at a cost of [0-9]*\.' preview
grep -qx '  staff loses 80,000 rows, and keeps 70,000:' preview
