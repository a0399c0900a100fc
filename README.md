# fewest

A small storage engine that finds a cheap set of rows whose removal empties a query's result. It
previews what your other saved queries would lose, and then commits the removals together.

Build it with `stet build`, and copy tmp/main to a folder on your PATH under the name `fewest`.

## An example
Who can order a purchase through a role, and also approve it, herself or through any number of
delegations?

```sh
fewest town init
for table in assigned may_order may_approve delegated; do
  fewest town load $table example/$table.csv
done
fewest town define 'conflicts(person, purchase) if assigned(person, role)
  and may_order(role, purchase) and may_approve(boss, purchase) and delegated*(boss, person)'
fewest town define 'buyers(person) if assigned(person, role) and may_order(role, _)'
fewest town why conflicts gus mower
fewest town plan conflicts
fewest town commit 1 81beb77a
fewest town run conflicts
```

The last four commands print:

```text
conflicts("gus", "mower") because:
  assigned("gus", "parks_buyer") costs 8
  may_order("parks_buyer", "mower") is protected
  may_approve("di", "mower") costs 10
  delegated("di", "cy") costs 9
  delegated("cy", "flo") costs 5
  delegated("flo", "gus") costs 1
Plan 1 clears conflicts by removing 4 rows, at a cost of 13.
It's a greedy cover, since the query isn't a simple chain. Another plan may cost less.

Rows to remove:
  assigned("cy", "parks_buyer") costs 6
  may_approve("ed", "gravel") costs 4
  delegated("di", "ann") costs 2
  delegated("flo", "gus") costs 1

Effect on the other saved queries:
  buyers loses 1 row, and keeps 4:
    buyers("cy")

Nothing has been removed yet. To go ahead, use the command: commit 1 81beb77a
Committed plan 1, and removed 4 rows.
person,purchase
```

## A preview's code
`commit` needs the code at the end of a preview, so a plan that you haven't seen is refused. The
code is the first eight hexadecimal digits of the SHA-256 of every byte before the last line. To
check that a preview on file is whole and unedited, work the code out again:

```sh
fewest town define 'delegates(person) if delegated(_, person)'
fewest town plan delegates > preview.txt
sed '$d' preview.txt | sha256sum | cut -c1-8
tail -n 1 preview.txt
```

The two codes have to agree:

```text
Saved delegates.
b3ae3100
Nothing has been removed yet. To go ahead, use the command: commit 2 b3ae3100
```

If you've lost a preview, or it's from a version that printed no code, make a new plan.

## Replacing last month's export
`load --replace` loads a file as usual, and also removes the table's rows that the file doesn't
have. Rows are compared by their values, with columns matched by name.

```sh
fewest town load delegated - --replace <<END
to,from
gus,di
cy,di
flo,cy
mayor,ed
END
fewest town show delegated
```

Rows that stay keep their order, and new ones follow. This file has no `removal_cost` column, so the
costs stay as they were, and the new row is protected:

```text
Added 1 row to delegated.
Removed 2 rows from delegated.
from,to,removal_cost
di,cy,9
ed,mayor,3
cy,flo,5
di,gus,protected
```

**A replace never removes a protected row.** If the file lacks one, the whole replace is refused and
the message names the row. Add it to the file, or give it a cost with `allow`, and load again.

A file with only its first line empties the table. A replace outdates your previews only if it
changes something.

**A cost in the file takes away a row's protection,** with or without `--replace`. The load then ends
by listing every such row, so that you can `protect` it again:

```sh
fewest town load delegated - <<END
from,to,removal_cost
di,gus,1
END
```

```text
Added 0 rows to delegated.
Changed the cost or protection of 1 existing row.
1 row is no longer protected:
  delegated("di", "gus") costs 1
```

## Commands
Each begins with `fewest FOLDER`, and `--help` describes it.

| Command | What it does |
|-|-|
| `init` | Makes an empty database. |
| `create TABLE COLUMN...`, `insert TABLE VALUE... [--cost N]` | Make a table, and add a row. |
| `load TABLE FILE [--replace]` | Adds the rows of a CSV file, or of `-`, and makes the table if it's new. A column named `removal_cost` marks them, with a cost or `protected`. `--replace` also removes the rows that the file doesn't have, and is refused if one of them is protected. |
| `allow TABLE --cost N`, `protect TABLE` | Mark all of a table's rows, or those that pass every `--where COLUMN=VALUE`. **A row is protected until you give it a cost.** |
| `delete TABLE --where COLUMN=VALUE` | Removes rows by hand, or with `--all` every row, unless one of them is protected. |
| `tables`, `show TABLE` | List the tables, and print one as CSV that `load` accepts. |
| `define QUERY`, `forget NAME`, `queries`, `run NAME` | Save, remove, list and run queries. |
| `why NAME VALUE...` | Shows the rows of one match behind a row of a query's result, with a shortest route where it has one. |
| `plan NAME`, `commit NUMBER CODE` | Preview the removals that empty a query, and make them. The preview's last line has the number and the code. |

The exit code is 1 for a refusal, 2 for a wrong request, 3 if the database couldn't be read or
saved, and 4 if the command worked but its output was lost. If the disk fails during a save, the
change may still have been made, and the message says so. The rule about 4 doesn't cover `--help`.

`show` and `run` print values exactly as they are. **A spreadsheet may take one for a formula,** if
it starts with `=`, `+`, `-` or `@`, so import the columns as text.

## Queries and plans
A query is `name(x, ...) if table(x, y) and table(y, "value", _) or ...`. Each table gets a term for
each of its columns: a variable, a value in double quotes, or `_` for any value. `and` binds tighter
than `or`. A quote inside a value is doubled.

A `+` or a `*` after a table's name asks for a *route* of any length, on which each row steps from
its first column to its second.
- `delegated+(a, b)` holds if one or more rows lead from `a` to `b`. Through a loop, someone can
  reach herself.
- `delegated*(a, b)` also holds, using no rows, if `a` equals `b`, even if that value isn't in the
  table. So one of its ends has to be a variable that a table without `*` uses too, in the same
  alternative.
- Each end may be a variable, a value or `_`. Further columns take a value or `_`, which applies to
  each step, as in `delegated+(a, b, "active")`.

A query is a *simple chain* if it has no `or`, names no table twice, and its tables can be put in a
line so that those which share a variable are next to each other. Such a query gets the cheapest
plan, by a minimum cut. Any other gets a greedy cover, which may cost more. `buyers` is a chain, and
`conflicts` isn't, since it closes in a ring.

A simple chain may have routes, and `d`, `d+` and `d*` count as one table. No route may have one
variable at both ends. The line has to put all other tables that use one end on one side of the
route, and those that use the other end on the other. So `a(x) and d+(x, y) and b(y)` is a chain,
while `a(x, y) and d+(x, y)` and `d+(x, x)` aren't.

The database is one checksummed file in the folder. Each command reads it into memory, and each
change replaces it. With a million rows, a change takes about 0.3 s, a replace about 2 s and 800 MB,
a cheapest plan takes a few seconds and 600 MB, and a greedy cover can take half a minute.
`conflicts` takes a few seconds at most for 20,000 staff in departments of 25, for 100 who all
delegate to each other, for a line of 10,000 under one approver, or for 20,000 who all act directly
for one. A query's tables are joined one at a time, and an order that proves slow is given up for
another. These can take much longer, **in those towns too**:
- `run` or a preview's side effects, if a query returns millions of rows. Each million takes about
  2 s and 300 MB, and a preview works the result out twice. In the line of 10,000, each purchase
  that staff may order and the head approves adds 10,000 rows, so about 200 of them fit in 1 GB.
- A greedy cover, `run`, `why` or a preview's side effects, if a query's tables join in very many
  ways, whichever comes first. For `conflicts`, that takes two crowds at once: thousands of staff
  share a role with thousands of purchases, and also act for someone who approves thousands that any
  role may order. If a director may order the 200,000 that the head of the line approves, while staff
  may order 200,000 others, `run` takes over two minutes.
- The same, if a route has to be followed separately from thousands of values, and each reaches
  thousands more. That happens if thousands along a line approve purchases of their own, or if
  delegations link the departments together. A plan for `d+(x, x)` on one ring of 2,000 takes 6 s
  and 1.6 GB, and both grow with the square of its size.
- The same, if a query has more than five tables, since not every order is tried then.
- A greedy cover that removes tens of thousands of rows from a query with routes. That can take 10 s.
- A cheapest plan, if thousands of rows overlap in one long line and their costs are nearly equal,
  or if it removes a row at each step of a long route. For 10,000 steps that takes about 10 s. Many
  rows at a route's ends are quick.

## What's proved
Rows:
- Only `delete`, `commit` and `load --replace` remove rows, and they never remove a protected one.
  Only `insert` and `load` add rows.
- `delete` removes just the rows that you picked.
- A replace never removes a row that the file has, or a row of another table. If it succeeds, its
  table has all of the file's rows and no others. If it's rejected or refused, it changes nothing.
- A new row is protected unless you give it a cost. A row's cost or protection changes only when you
  ask for that, for that row, by `insert`, `load`, `allow` or `protect`. When these commands
  succeed, they miss no row that you named.
- A load has a line for every row that it takes the protection from, and writes such a line for no
  other row. The list's heading and order are only tested.
- `init` never replaces a database.

Queries:
- The result that's worked out for a query has every row that matches, and no other, however long
  its routes are. Printing that result is only tested.
- `why` answers if the query returns the row that you gave, and fails if it doesn't.
- Only `define` and `forget` change the saved queries, and each changes just the one that you named.

Plans:
- If `plan` finds nothing to remove, the query really does return no rows.
- A preview has a line for every row that its plan removes, and for every row that another saved
  query would lose. Those losses are worked out exactly. That a preview has no wrong line besides is
  only tested.
- `commit` removes just the rows of the plan whose number and code you gave. A refused commit
  changes nothing.
- The only code that commits a plan is the one that ends its preview, which is the start of the
  SHA-256 of the lines above. An old plan that has no code can't be committed.
- After any change to the tables or the saved queries, no earlier plan can ever be committed.

Output:
- If printing a command's output fails, the exit code is 4. That doesn't cover `--help`.

**Where the proofs stop.** They cover the work on a database in memory. The steps around it are only
tested: reading your command, CSV file or query, passing each command and its options (such as
`--replace`) to the right proved code, and reading and saving the database. No proof rules out a
crash, a long wait, or running out of memory. `is_match` in src/query.stet defines a match.

## What's checked on every run
The checks themselves are proved. If one failed, the program would stop and save nothing.
- The query returns no rows after the removals. That's checked for the preview and for the commit.
- When a plan comes from a minimum cut, no other set of removable rows that empties the query costs
  less. That a preview calls only such a plan "cheapest" is only tested.
- The rows that `why` shows exist, and by themselves give the row that you asked about. It prints a
  heading, a line for each of them, and nothing else.

## What's only tested
- Against a brute-force model: that chains are recognized, that a plan is found whenever there is
  one, and that it has no needless row. Also that `why` shows a match's rows in the query's order,
  and that each of its routes is a shortest.
- That the match shown when protected rows block a plan is whole, and that a small greedy plan with
  routes is seldom far from the cheapest.
- How a preview and `why` write a row, and `why`'s heading. A preview's counts, its costs and its
  last line. A script compares a preview of 100,000 rows with what its commit removes.
- That a preview's command removes its own rows or none, after restored backups, unseen plans and
  mistyped numbers. That rests on different previews having different codes, which is only very
  likely. A refusal's message doesn't have the code.
- Under simulated kills, power cuts, disk failures and simultaneous commands: that a change is saved
  whole or not at all, and that a failed command warns you if its change may have been made.
- That a replace keeps the order of the rows, prints the right counts, outdates no preview if it
  changes nothing, and fails only for a protected row or as `load` would. A script replaces a table
  of a million rows.
- That `insert` and `load` add no row besides yours.
- Speed, on samples only: some tables in which very many rows share a value, `conflicts` on each of
  the towns above, and cheapest plans with crowds at the ends of a long route. In random towns,
  `conflicts` is quick if any order of its tables is. The memory of the large towns was measured by
  hand. Other data of the same size can be far slower, as listed above.
- That a database reads back as it was saved, that damage is noticed, and that a file saved by the
  first version still opens, with its tables, marks, queries and plan numbers.
- That text which isn't UTF-8 is rejected, that other text is stored as it was typed, and that rows
  which an earlier version stored can still be picked.
- Parsing commands and queries, reading and writing CSV, that valid requests are accepted, and the
  exit codes 1 to 3. A script tries a closed pipe, a closed output and a full disk for code 4.
