#!/bin/sh
# README.md's `conflicts` takes seconds at most in large towns, whichever rows may be removed.
set -eu
. "$(dirname "$0")/helpers.sh"
time_limit=60

# explains PERSON PURCHASE ROWS
explains() { test "$(fewest why conflicts "$1" "$2" | sed 1d | wc -l)" -eq "$3"; }

# clears COST TABLE... allows the rows of these tables at 1 each, and commits a plan in a copy.
clears() (
  cost=$1
  shift
  rm -rf copy
  cp -R "$db" copy
  db=copy
  for table; do fewest allow "$table" --cost 1 > /dev/null; done
  fewest plan conflicts > preview
  head -n 1 preview
  head -n 1 preview | grep -q "at a cost of $cost\.\$"
  fewest commit 1 "$(sed -n '$s/.* //p' preview)" > /dev/null
  test "$(fewest run conflicts)" = person,purchase
)

# Each department of 25 delegates in a ring. Five of them approve its purchases, and the rest order.
start departments
load assigned person,role 'for (i = 0; i < 20000; i++) if (i % 5) print i "," int(i / 25)'
load may_order role,purchase 'for (i = 0; i < 8000; i++) print int(i / 10) "," i'
load may_approve boss,purchase 'for (i = 0; i < 8000; i++) print int(i / 2) * 5 "," i'
load delegated from,to 'for (i = 0; i < 20000; i++) print i "," i - i % 25 + (i + 1) % 25'
finds 160000
explains 24 0 27
clears 16000 assigned
clears 4000 delegated
clears 4000 assigned may_order may_approve delegated

# Half of them approve, and the other half order.
start everyone_to_everyone
load assigned person,role 'for (i = 50; i < 100; i++) print i ",buyer"'
load may_order role,purchase 'for (i = 0; i < 1000; i++) print "buyer," i'
load may_approve boss,purchase 'for (i = 0; i < 1000; i++) print i % 50 "," i'
load delegated from,to 'for (i = 0; i < 100; i++) for (j = 0; j < 100; j++) if (i != j) print i "," j'
finds 50000
explains 99 0 4
clears 2500 delegated
clears 50 assigned may_order may_approve delegated

# Everyone in the line orders something of her own, so it mustn't be followed for each purchase.
start one_line
load assigned person,role 'for (i = 1; i <= 10000; i++) print i "," i'
load may_order role,purchase 'for (i = 1; i <= 10000; i++) print i "," i'
load may_approve boss,purchase 'for (i = 1; i <= 10000; i++) print "0," i'
load delegated from,to 'for (i = 0; i < 10000; i++) print i "," i + 1'
finds 10000
explains 10000 10000 10003
clears 10000 assigned
clears 1 assigned may_order may_approve delegated

# The same, though far more approvers delegate to nobody.
load may_approve boss,purchase 'for (i = 0; i < 20000; i++) print "other" i "," 1 + i % 10000'
finds 10000
clears 1 assigned may_order may_approve delegated
