#!/bin/sh
# Plans and commits on tables that are large, or that have far too many matches to list.
set -eu
. "$(dirname "$0")/helpers.sh"

# clear BODY METHOD [COST]
clear() {
  rm -rf db.saved
  cp -R db db.saved
  fewest define "q(x) if $1" > /dev/null
  fewest plan q > preview
  head -n 2 preview
  head -n 1 preview | grep -q "at a cost of ${3:-[0-9]*}\.\$"
  sed -n 2p preview | grep -q "$2"
  fewest commit 1 "$(sed -n '$s/.* //p' preview)" > /dev/null
  test "$(fewest run q)" = x
  rm -rf db
  mv db.saved db
}

start db

# The pairs (i, i) share no row, and each costs at least 2. Removing all of `left` is enough.
load left a,removal_cost 'for (i = 0; i < 100000; i++) print i ",2"'
load right a,removal_cost 'for (i = 0; i <= 100000; i++) print i ",3"'
load zigzag a,b,removal_cost 'for (i = 0; i < 100000; i++) { print i "," i + 1 ","; print i "," i "," }'
clear 'left(x) and zigzag(x, y) and right(y)' cheapest 200000
clear 'right(y) and left(x) and zigzag(x, y)' cheapest 200000

# 10^10 matches, all through one hub.
load hub a,b,removal_cost 'for (i = 0; i < 100000; i++) { print i ",h," 1 + i % 100; print "h,o" i "," 1 + i % 101 }'
clear 'hub(x, y) and hub(y, _)' greedy

# 10^14 matches.
load dense a,b,removal_cost 'for (i = 0; i < 10000; i++) print int(i / 100) "," i % 100 "," 1 + i * i % 97'
clear 'dense(x, a) and dense(a, b) and dense(b, c) and dense(c, d) and dense(d, e) and dense(e, _)' greedy

# The compliance officer's ring, for 5,000 staff and 100,000 purchases.
load assigned person,role,removal_cost 'for (i = 0; i < 5000; i++) print i "," i % 50 "," 1 + i % 9'
load delegated person,role,removal_cost 'for (i = 0; i < 5000; i++) print i "," i % 47 "," 1 + i % 7'
load orders role,purchase,removal_cost 'for (i = 0; i < 100000; i++) print i % 50 "," i ","'
load approves role,purchase,removal_cost 'for (i = 0; i < 100000; i++) print i % 47 "," i ","'
clear 'assigned(x, r) and orders(r, p) and approves(s, p) and delegated(x, s)' greedy
test "$(fewest show orders | grep -c protected)" = 100000
