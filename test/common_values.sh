#!/bin/sh
# A value that very many rows share, such as a role that everyone has, doesn't stall a command. Each
# of these takes about a second, and would take minutes if its time grew with the square of the rows.
set -eu
. "$(dirname "$0")/helpers.sh"
time_limit=30

# Every clerk has to go, but only because of the last thing that clerks may order.
start one_protected_purchase
load assigned person,role,removal_cost 'for (i = 0; i < 100000; i++) print i ",clerk,1"; print "boss,chief,"'
load may_order role,purchase,removal_cost 'for (i = 0; i < 100000; i++) print "clerk," i ",\nchief," i ","; print "clerk,last,"'
load flagged purchase,removal_cost 'for (i = 0; i < 100000; i++) print i ",1"; print "last,"'
fewest define 'q(p) if assigned(p, r) and may_order(r, x) and flagged(x)' > /dev/null
fewest plan q > preview
grep -qx 'Plan 1 clears q by removing 200,000 rows, at a cost of 200000\.' preview

# Every clerk has to go, but only because she may act for herself.
start one_row_twice
load assigned person,role,removal_cost 'for (i = 0; i < 100000; i++) print i ",clerk,1"'
load acts_for role,person,removal_cost 'for (i = 0; i < 100000; i++) print "clerk," i ","'
fewest define 'q(p) if assigned(p, r) and acts_for(r, other) and assigned(other, _)' > /dev/null
fewest plan q > preview
grep -qx 'Plan 1 clears q by removing 100,000 rows, at a cost of 100000\.' preview

# A query whose four tables close in a ring, with direct delegations and no route. Each person has a
# role of her own, and is also staff, who may order half of everything. Each purchase has one
# approver, who has two delegates.
start one_role_for_all
load assigned person,role,removal_cost 'for (i = 0; i < 20000; i++) print i ",staff,3\n" i ",own" i ",3"'
load may_order role,purchase,removal_cost 'for (i = 0; i < 200000; i++) print (i % 2 ? "staff" : "own" i % 20000) "," i ",2"'
load may_approve boss,purchase,removal_cost 'for (i = 0; i < 200000; i++) print i % 10000 "," i ",4"'
load delegated boss,person,removal_cost 'for (i = 0; i < 20000; i++) print i % 10000 "," i ",5"'
fewest define 'direct(person, purchase) if assigned(person, role) and may_order(role, purchase)
  and may_approve(boss, purchase) and delegated(boss, person)' > /dev/null
fewest run direct > result
test "$(sed 1d result | wc -l)" -eq 300000
