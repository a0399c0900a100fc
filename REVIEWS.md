# Reviews

## 2027-01-09, at 9cc981a
Two bugs: one stall, and one small wrong output. I found no wrong plan or query result, and no
protected row removed.

### What I tried
- 3,600 small random databases, with random queries that have routes, `or`, values and repeated
  tables. A brute-force model of my own agreed with every `define`, `run` and side effect, and with
  38,000 `why`s. Each of 6,000 plans cleared its query, had no needless row, added up its costs, and
  was called cheapest just when the query was a simple chain.
- About 300 large towns, with uneven roles and costs, on `conflicts` and a dozen other queries.
- CSV with a byte order mark, CR, NUL, empty values, bad lines, 300 columns and a 200 MB value.
  `show` piped into `load --replace`. Odd names, options and paths, links, and a named pipe.
- Simultaneous changes, kills during a replace, closed outputs, and a database that's cut short.

### Bug 1: `run conflicts` takes minutes for one approver who heads a line of 10,000
Everyone is staff, and may order the small purchases. The head approves the large ones, and by
mistake 20 small ones too.

```sh
load() { { echo "$2"; awk "BEGIN { $3 }"; } | fewest town load "$1" -; }
fewest town init
load assigned person,role 'for (i = 1; i <= 10000; i++) print "e" i ",staff"'
load delegated from,to 'for (i = 0; i < 10000; i++) print "e" i ",e" i + 1'
load may_order role,purchase 'for (i = 0; i < 200000; i++) print "staff,small" i'
load may_approve boss,purchase 'for (i = 0; i < 200000; i++) print "e0,large" i
  for (i = 0; i < 20; i++) print "e0,small" i'
fewest town define 'conflicts(person, purchase) if assigned(person, role)
  and may_order(role, purchase) and may_approve(boss, purchase) and delegated*(boss, person)'
time fewest town run conflicts | wc -l
```

**Right:** 200,000 rows in "seconds at most", which NOTES.md and README.md promise for this query
and this town. Seconds would do: without the `large` rows, which are in no match, as many rows take
0.4 s. With them, and `may_approve` removable, `plan conflicts` takes 0.5 s.

**Seen:** the right number of rows, after **2 min 9 s**.
- It holds up the plans of other queries too. After `allow assigned --cost 1 --where person=e7` and
  `define 'leaver(role) if assigned("e7", role)'`, the one-row `plan leaver` took **8 minutes** on a
  busy machine. A `protect` that I started meanwhile waited all that time.
- With 20,000 purchases of each kind and 5 mistakes, `run` takes 11 s.
- It doesn't need a long route. If the head delegates directly to each of 20,000 staff, with 100,000
  purchases of each kind and 10 mistakes, it takes 115 s.

### Bug 2 (minor): `insert` accepts a value that isn't UTF-8, and another value is printed
```sh
fewest db init
fewest db create t person
fewest db insert t "$(printf 'Ren\351')" --cost 1  # René, from a Latin-1 terminal or script
fewest db define 'q(p) if t(p)'
printed=$(fewest db run q | tail -n 1)
fewest db why q "$printed"
fewest db protect t --where "person=$printed"
```

**Right:** reject the value with exit 2, as `load` rejects such a file, or else give the same bytes
back. README.md says that `show` and `run` print values exactly as they are, and that `why` answers
when the query returns the row.

**Seen:** `insert` succeeds. `run` and `show` print the bytes `f4 8f bb a9` in place of `e9`. Given
what `run` printed, `why` says that q doesn't return the row (exit 1), and `protect` says that no
row matches (exit 2).

### Gaps for the owner to decide
README.md or NOTES.md allows each of these, but they could hurt.

1. **Delegations between departments can make `conflicts` unusable.** Take the first town in
   test/routes.sh, and add 2,000 delegations, from `i` to `(i * 7919 + 13) % 20000` for every tenth
   `i`. The result is still 160,000 rows, but I stopped `run` at 2 minutes and 13 GB. I stopped
   `plan`, with costs from 1 to 100, at 150 s. With 1,000 random ones, each takes 3 s and 1 GB.
   README.md warns of routes that reach thousands, but this town looks much like the one that it
   calls quick. Should it be quick too?
2. **A replace believes an export that was cut short,** and has no preview or undo. I loaded
   `di,ann,2`, `di,cy,120` and `ed,bo,3`, and replaced them with the same file cut after `di,cy,1`.
   It exited with 0, removed ed's row and changed the cost of 120 to 1. Only the printed counts hint
   at it. A row that's lost this way hides its conflicts, and is protected if it comes back without
   a cost. Should a replace have a preview, or refuse a file that doesn't end with a line break?
3. **A cheapest plan that removes a row at each step of a line** takes 9 s for 10,000 steps, as
   README.md says, but 36 s and 2.3 GB for 20,000. Every other change waits for it.
