#!/bin/sh
# README.md's large towns stay quick, however many approvals are in a match and however many aren't.
# Each command takes a second or two.
set -eu
. "$(dirname "$0")/helpers.sh"
time_limit=20

# departments EVERY ITEMS. Staff may order pens, which one in EVERY of them approves. Each post may
# order an item too, and the treasurer approves ITEMS of those.
departments() {
  start "departments_$1_$2"
  load delegated from,to 'for (i = 0; i < 20000; i++) print i "," i - i % 25 + (i + 1) % 25'
  load assigned person,role 'for (i = 0; i < 20000; i++) print i ",staff\n" i ",post" i'
  load may_order role,purchase 'print "staff,pens"; for (i = 0; i < 20000; i++) print "post" i ",item" i'
  load may_approve boss,purchase 'for (i = 0; i < 20000; i += '"$1"') print i ",pens"
    for (i = 0; i < '"$2"'; i++) print "treasurer,item" i'
  fewest allow may_order --cost 1 > /dev/null
  finds 20000
  fewest plan conflicts > preview
  test "$(grep ' costs ' preview)" = '  may_order("staff", "pens") costs 1'
}

departments 5 1000
departments 5 20000
departments 1 100

# one_head STAFF DELEGATOR PURCHASES MISTAKES. Staff may order the small purchases. The head approves
# the large ones, and some small ones by mistake. Person i has her delegation from DELEGATOR.
one_head() {
  start "one_head_$1_$4"
  load assigned person,role 'for (i = 1; i <= '"$1"'; i++) print "e" i ",staff"'
  load delegated from,to 'for (i = 1; i <= '"$1"'; i++) print "e" '"$2"' ",e" i'
  load may_order role,purchase 'for (i = 0; i < '"$3"'; i++) print "staff,small" i'
  load may_approve boss,purchase 'for (i = 0; i < '"$3"'; i++) print "e0,large" i
    for (i = 0; i < '"$4"'; i++) print "e0,small" i'
  finds $(($1 * $4))
  fewest allow assigned --cost 1 --where person=e7 > /dev/null
  fewest define 'leaver(role) if assigned("e7", role)' > /dev/null
  fewest plan leaver > preview
  grep -q "^  conflicts loses $4 rows, " preview
}

one_head 10000 'i - 1' 200000 20
one_head 10000 'i - 1' 200000 100
one_head 20000 0 100000 10

# The head of a line approves every purchase, and the last in the line is a buyer.
start one_end
load delegated from,to 'for (i = 0; i < 10000; i++) print "e" i ",e" i + 1'
load assigned person,role 'print "e10000,buyer"'
load may_approve boss,purchase 'for (i = 0; i < 200000; i++) print "e0,item" i'
fewest allow may_approve --cost 1 > /dev/null
fewest define 'exposed(purchase) if may_approve(boss, purchase)
  and delegated*(boss, person) and assigned(person, "buyer")' > /dev/null
fewest plan exposed > preview
grep -qx 'Plan 1 clears exposed by removing 200,000 rows, at a cost of 200000\.' preview
grep -qx "It's the cheapest plan, found by a minimum cut\." preview
