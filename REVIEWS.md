# Reviews

## 2027-01-09, at 9cc981a
Two bugs: one stall, and one small wrong output. I found no wrong plan or query result, and no
protected row removed.

### What I tried
- 3,600 small random databases, with random queries that have routes, `or`, values and repeated
  tables. A brute-force model of my own agreed with every `define`, `run` and side effect, and with
  38,000 `why`s. Each of 6,000 plans cleared its query, had no needless row, added up its costs, and
  was called cheapest just when the query was a simple chain.
- About 300 large towns, with uneven roles and costs, on `conflicts` and a dozen other queries.
- CSV with a byte order mark, CR, NUL, empty values, bad lines, 300 columns and a 200 MB value.
  `show` piped into `load --replace`. Odd names, options and paths, links, and a named pipe.
- Simultaneous changes, kills during a replace, closed outputs, and a database that's cut short.

### Bug 1: `run conflicts` takes minutes for one approver who heads a line of 10,000
Everyone is staff, and may order the small purchases. The head approves the large ones, and by
mistake 20 small ones too.

```sh
load() { { echo "$2"; awk "BEGIN { $3 }"; } | fewest town load "$1" -; }
fewest town init
load assigned person,role 'for (i = 1; i <= 10000; i++) print "e" i ",staff"'
load delegated from,to 'for (i = 0; i < 10000; i++) print "e" i ",e" i + 1'
load may_order role,purchase 'for (i = 0; i < 200000; i++) print "staff,small" i'
load may_approve boss,purchase 'for (i = 0; i < 200000; i++) print "e0,large" i
  for (i = 0; i < 20; i++) print "e0,small" i'
fewest town define 'conflicts(person, purchase) if assigned(person, role)
  and may_order(role, purchase) and may_approve(boss, purchase) and delegated*(boss, person)'
time fewest town run conflicts | wc -l
```

**Right:** 200,000 rows in "seconds at most", which NOTES.md and README.md promise for this query
and this town. Seconds would do: without the `large` rows, which are in no match, as many rows take
0.4 s. With them, and `may_approve` removable, `plan conflicts` takes 0.5 s.

**Seen:** the right number of rows, after **2 min 9 s**.
- It holds up the plans of other queries too. After `allow assigned --cost 1 --where person=e7` and
  `define 'leaver(role) if assigned("e7", role)'`, the one-row `plan leaver` took **8 minutes** on a
  busy machine. A `protect` that I started meanwhile waited all that time.
- With 20,000 purchases of each kind and 5 mistakes, `run` takes 11 s.
- It doesn't need a long route. If the head delegates directly to each of 20,000 staff, with 100,000
  purchases of each kind and 10 mistakes, it takes 115 s.

### Bug 2 (minor): `insert` accepts a value that isn't UTF-8, and another value is printed
```sh
fewest db init
fewest db create t person
fewest db insert t "$(printf 'Ren\351')" --cost 1  # René, from a Latin-1 terminal or script
fewest db define 'q(p) if t(p)'
printed=$(fewest db run q | tail -n 1)
fewest db why q "$printed"
fewest db protect t --where "person=$printed"
```

**Right:** reject the value with exit 2, as `load` rejects such a file, or else give the same bytes
back. README.md says that `show` and `run` print values exactly as they are, and that `why` answers
when the query returns the row.

**Seen:** `insert` succeeds. `run` and `show` print the bytes `f4 8f bb a9` in place of `e9`. Given
what `run` printed, `why` says that q doesn't return the row (exit 1), and `protect` says that no
row matches (exit 2).

### Gaps for the owner to decide
README.md or NOTES.md allows each of these, but they could hurt.

1. **Delegations between departments can make `conflicts` unusable.** Take the first town in
   test/routes.sh, and add 2,000 delegations, from `i` to `(i * 7919 + 13) % 20000` for every tenth
   `i`. The result is still 160,000 rows, but I stopped `run` at 2 minutes and 13 GB. I stopped
   `plan`, with costs from 1 to 100, at 150 s. With 1,000 random ones, each takes 3 s and 1 GB.
   README.md warns of routes that reach thousands, but this town looks much like the one that it
   calls quick. Should it be quick too?
2. **A replace believes an export that was cut short,** and has no preview or undo. I loaded
   `di,ann,2`, `di,cy,120` and `ed,bo,3`, and replaced them with the same file cut after `di,cy,1`.
   It exited with 0, removed ed's row and changed the cost of 120 to 1. Only the printed counts hint
   at it. A row that's lost this way hides its conflicts, and is protected if it comes back without
   a cost. Should a replace have a preview, or refuse a file that doesn't end with a line break?
3. **A cheapest plan that removes a row at each step of a line** takes 9 s for 10,000 steps, as
   README.md says, but 36 s and 2.3 GB for 20,000. Every other change waits for it.

## 2027-01-09, second review, at ba05869
Two more bugs, both of time and memory. I found no wrong answer and no lost data. The code hasn't
changed since the review above, so its bugs and gaps are still open. I stopped any command that
reached 16 GB.

### What I tried
- 120 small databases that were written by builds of four earlier versions. Each opened with the same
  tables, queries and results. An open plan could be committed just when it had a code.
- 60 greedy plans with routes through up to 8,000 people, against the minimum cut of the same tables.
  Most cost the same, and the worst cost 1.7 times as much.
- 895 variants of README.md's three towns, with up to three kinds of purchase in each, watching the
  time and memory of `plan`, `run` and `why`. Two stalled a plan, which led to bug 3.
- Large queries: 2,000 alternatives, a line of 300 tables, and many rows at one end of a long route.
- Odd costs, options and query text. A replace from an empty, closed or failed input. A save that
  meets a file size limit, the file's permissions, and one database inside another's folder.

Both bugs below use this:

```sh
load() { { echo "$2"; awk "BEGIN { $3 }"; } | fewest town load "$1" -; }
```

### Bug 3: `plan conflicts` and `run conflicts` need 16 GB for 20,000 staff in departments of 25
Everyone is staff, and may order pens. One person in five may approve pens. Each person's post may
also order one item, and the treasurer approves 1,000 of those. The database is 1.6 MB.

```sh
fewest town init
load delegated from,to 'for (i = 0; i < 20000; i++) print i "," i - i % 25 + (i + 1) % 25'
load assigned person,role 'for (i = 0; i < 20000; i++) print i ",staff\n" i ",post" i'
load may_order role,purchase 'print "staff,pens"
  for (i = 0; i < 20000; i++) print "post" i ",item" i'
load may_approve boss,purchase 'for (i = 0; i < 20000; i += 5) print i ",pens"
  for (i = 0; i < 1000; i++) print "treasurer,item" i'
fewest town allow may_order --cost 1
fewest town define 'conflicts(person, purchase) if assigned(person, role)
  and may_order(role, purchase) and may_approve(boss, purchase) and delegated*(boss, person)'
fewest town run conflicts | wc -l  # Careful: this takes 16 GB, and the next takes more.
fewest town plan conflicts
```

**Right:** 20,000 rows, and a plan that removes `may_order("staff", "pens")`, in "seconds at most".
NOTES.md and README.md promise that for this query and this town. Seconds would do: if the treasurer
approves all 20,000 items, which adds no match, `run` takes 0.3 s and `plan` 0.6 s, in under 80 MB.

**Seen:** `run` printed the right number of rows after **103 s and 15.8 GB**. `plan` had printed
nothing when I stopped it at **46 s and 16 GB**. Unlike bug 1, this stops the plan for `conflicts`
itself, and the result is small.

### Bug 4: a cheapest plan passes 16 GB if it removes many rows at one end of a long route
The head of a line of 10,000 approves 200,000 purchases, and the last person in the line is a buyer.
Use a new folder.

```sh
fewest town init
load delegated from,to 'for (i = 0; i < 10000; i++) print "e" i ",e" i + 1'
load assigned person,role 'print "e10000,buyer"'
load may_approve boss,purchase,removal_cost 'for (i = 0; i < 200000; i++) print "e0,item" i ",1"'
fewest town define 'exposed(purchase) if may_approve(boss, purchase)
  and delegated*(boss, person) and assigned(person, "buyer")'
fewest town plan exposed  # Careful: this takes over 16 GB.
```

**Right:** a plan that removes the 200,000 approvals, which are the only removable rows. README.md
says that with a million rows a cheapest plan takes "a few seconds and 600 MB". This isn't one of its
slow cases, since no row is removed along the route, and no removable rows overlap. Seconds would do:
with a needless `and assigned(person, _)`, a greedy plan removes those rows in 0.6 s and 87 MB.

**Seen:** nothing printed when I stopped it at **65 s and 16 GB**. With 50,000 purchases it takes
20 s and 6.4 GB. With 200,000 and a line of only 1,000, it takes 8 s and 1.7 GB. It may be akin to
gap 3, but README.md doesn't warn of it.

### More gaps for the owner to decide
README.md or NOTES.md allows each of these, but they could hurt.

4. **An export with costs undoes `protect`, and doesn't name the row.** I loaded `mayor,buyer,1`,
   protected that row, and loaded the same file with `--replace`. It said only "Changed the cost or
   protection of 1 existing row", and a plan then removed the mayor's row. Should a load name, or
   refuse, the rows that would lose their protection?
5. **A row that a plan removed comes back protected,** if the next export still has it and has no
   costs. `plan` then refuses that query. When a later export does drop the row, that whole replace
   is refused too. `allow` cures both. This bears on the open question in NOTES.md.
6. **One bad first load takes a table's name for good.** A file with semicolons made the one-column
   table `assigned(person;role)`, with exit 0. The right file was then rejected, even with
   `--replace`, and a table can't be dropped. A heading of ` removal_cost`, with a space, likewise
   becomes an ordinary column for good. Should an empty table be droppable?
7. **`run` can pass 16 GB on a simple chain whose cheapest plan takes 0.1 s.** The query was
   `q(p) if assigned(p, r) and may_order(r, x) and flagged(x) and works(p, d) and budget(d, b) and
   over(b)`. Each table had 20,000 rows, with one `r` and one `d` for everyone, so the result has
   20,000 rows. I stopped `run` at 80 s. README.md warns of tables that "join in very many ways".
   Should a chain with a small result be quick to run?
