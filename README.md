# fewest

`fewest` finds a cheap way to clear the findings of a query. Say that a town's compliance officer
has a query that finds staff who can both order and approve the same purchase. She marks which rows
of her tables may be removed, and what each removal costs. `fewest` then finds a cheap set of rows
whose removal empties the query's result. It previews what her other saved queries would lose, and
commits the removals together. It keeps the tables and the queries itself, in a folder.

Build it with `stet build`, and copy tmp/main to a folder on your PATH under the name `fewest`.

## An example
The folder example/ has a small town's four tables, as CSV files.

| Table | What a row says |
|-|-|
| `assigned(person, role)` | This person has this role. |
| `may_order(role, purchase)` | Anyone in this role may order this purchase. |
| `may_approve(person, purchase)` | This person may approve this purchase. |
| `delegated(from, to)` | The first person lets the second approve for her, and the second may pass that on. |

A file's column `removal_cost` says how much it would hurt to remove each row. A cost is a whole
number in any unit that you like, and a plan tries to keep the total low. Here, ending Flo's
delegation to Gus costs 1, and taking his role away costs 8. **A row with no cost is protected, and
is never removed.** The mayor's role is protected, and so is all of `may_order`, whose file has no
costs.

Run these commands from the project's top folder. They make a database in the new folder `town`,
load the tables and save two queries. `conflicts` finds who can order a purchase through a role, and
also approve it, herself or through any number of delegations. `buyers` finds who can order
anything.

```sh
fewest town init
for table in assigned may_order may_approve delegated; do
  fewest town load $table example/$table.csv
done
fewest town define 'conflicts(person, purchase) if assigned(person, role)
  and may_order(role, purchase) and may_approve(boss, purchase) and delegated*(boss, person)'
fewest town define 'buyers(person) if assigned(person, role) and may_order(role, _)'
```

```text
Made an empty database.
Created assigned, with 5 rows.
Created may_order, with 3 rows.
Created may_approve, with 3 rows.
Created delegated, with 7 rows.
Saved conflicts.
Saved buyers.
```

`run` prints the findings, and `why` shows the rows behind one of them:

```sh
fewest town run conflicts
fewest town why conflicts gus mower
```

```text
person,purchase
ann,benches
ann,mower
bo,gravel
cy,benches
cy,mower
gus,benches
gus,mower
mayor,gravel
conflicts("gus", "mower") because:
  assigned("gus", "parks_buyer") costs 8
  may_order("parks_buyer", "mower") is protected
  may_approve("di", "mower") costs 10
  delegated("di", "cy") costs 9
  delegated("cy", "flo") costs 5
  delegated("flo", "gus") costs 1
```

`plan` previews removals that would clear them all. It shows that Cy would no longer be a buyer:

```sh
fewest town plan conflicts
```

```text
Plan 1 clears conflicts by removing 4 rows, at a cost of 13.
It's a greedy cover, since the query isn't a simple chain. Another plan may cost less.

Rows to remove:
  assigned("cy", "parks_buyer") costs 6
  may_approve("ed", "gravel") costs 4
  delegated("di", "ann") costs 2
  delegated("flo", "gus") costs 1

Effect on the other saved queries:
  buyers loses 1 row, and keeps 4:
    buyers("cy")

Nothing has been removed yet. To go ahead, use the command: commit 1 81beb77a
```

The preview's last line has the command that makes the removals. The query then returns no rows:

```sh
fewest town commit 1 81beb77a
fewest town run conflicts
```

```text
Committed plan 1, and removed 4 rows.
person,purchase
```

If the tables or the saved queries have changed since the preview, the commit is refused, and you
need a new plan.

## Commands
Each command begins with `fewest FOLDER`, and `--help` describes it.

| Command | What it does |
|-|-|
| `init` | Makes an empty database. |
| `create TABLE COLUMN...`, `insert TABLE VALUE... [--cost N]` | Make a table, and add a row. |
| `load TABLE FILE [--replace]` | Adds the rows of a CSV file, or of `-`, and makes the table if it's new. A column named `removal_cost` marks them, with a cost or `protected`. `--replace` also removes the rows that the file doesn't have, and is refused if one of them is protected. |
| `allow TABLE --cost N`, `protect TABLE` | Mark all of a table's rows, or those that pass every `--where COLUMN=VALUE`. **A row is protected until you give it a cost.** |
| `delete TABLE --where COLUMN=VALUE` | Removes rows by hand, or with `--all` every row, unless one of them is protected. |
| `tables`, `show TABLE` | List the tables, and print one as CSV that `load` accepts. |
| `define QUERY`, `forget NAME`, `queries`, `run NAME` | Save, remove, list and run queries. |
| `why NAME VALUE...` | Shows the rows of one match behind a row of a query's result, with a shortest route where it has one. |
| `plan NAME`, `commit NUMBER CODE` | Preview the removals that empty a query, and make them. The preview's last line has the number and the code. |

The database is one checksummed file in the folder. Each command reads it into memory, and each
change replaces it.

The exit code is 1 for a refusal, 2 for a wrong request, 3 if the database couldn't be read or
saved, and 4 if the command worked but its output was lost. If the disk fails during a save, the
change may still have been made, and the message says so. The rule about 4 doesn't cover `--help`.

`show` and `run` print values exactly as they are. **A spreadsheet may take one for a formula,** if
it starts with `=`, `+`, `-` or `@`, so import the columns as text.

## Queries and plans
A query is `name(x, ...) if table(x, y) and table(y, "value", _) or ...`. Each table gets a term for
each of its columns: a variable, a value in double quotes, or `_` for any value. `and` binds tighter
than `or`. A quote inside a value is doubled.

A `+` or a `*` after a table's name asks for a *route* of any length, on which each row steps from
its first column to its second.
- `delegated+(a, b)` holds if one or more rows lead from `a` to `b`. Through a loop, someone can
  reach herself.
- `delegated*(a, b)` also holds, using no rows, if `a` equals `b`, even if that value isn't in the
  table. So one of its ends has to be a variable that a table without `*` uses too, in the same
  alternative.
- Each end may be a variable, a value or `_`. Further columns take a value or `_`, which applies to
  each step, as in `delegated+(a, b, "active")`.

A query is a *simple chain* if it has no `or`, names no table twice, and its tables can be put in a
line so that those which share a variable are next to each other. Such a query gets the cheapest
plan, by a minimum cut. Any other gets a *greedy cover*, which keeps removing the row that ends the
most matches for its cost, and may cost more. `buyers` is a chain, and `conflicts` isn't, since it
closes in a ring.

A simple chain may have routes, and `d`, `d+` and `d*` count as one table. No route may have one
variable at both ends. The line has to put all other tables that use one end on one side of the
route, and those that use the other end on the other. So `a(x) and d+(x, y) and b(y)` is a chain,
while `a(x, y) and d+(x, y)` and `d+(x, x)` aren't.

## A preview's code
`commit` needs the code at the end of a preview, so a plan that you haven't seen is refused. The
code is the first eight hexadecimal digits of the SHA-256 of every byte before the last line. To
check that a preview on file is whole and unedited, work the code out again:

```sh
fewest town define 'delegates(person) if delegated(_, person)'
fewest town plan delegates > preview.txt
sed '$d' preview.txt | sha256sum | cut -c1-8
tail -n 1 preview.txt
```

The two codes have to agree:

```text
Saved delegates.
b3ae3100
Nothing has been removed yet. To go ahead, use the command: commit 2 b3ae3100
```

If you've lost a preview, or it's from a version that printed no code, make a new plan.

## Replacing last month's export
`load --replace` loads a file as usual, and also removes the table's rows that the file doesn't
have. Rows are compared by their values, with columns matched by name.

```sh
fewest town load delegated - --replace <<END
to,from
gus,di
cy,di
flo,cy
mayor,ed
END
fewest town show delegated
```

Rows that stay keep their order, and new ones follow. This file has no `removal_cost` column, so the
costs stay as they were, and the new row is protected:

```text
Added 1 row to delegated.
Removed 2 rows from delegated.
from,to,removal_cost
di,cy,9
ed,mayor,3
cy,flo,5
di,gus,protected
```

**A replace never removes a protected row.** If the file lacks one, the whole replace is refused and
the message names the row. Add it to the file, or give it a cost with `allow`, and load again.

A file with only its first line empties the table. A replace outdates your previews only if it
changes something.

**A cost in the file takes away a row's protection,** with or without `--replace`. The load then
ends by listing every such row, so that you can `protect` it again:

```sh
fewest town load delegated - <<END
from,to,removal_cost
di,gus,1
END
```

```text
Added 0 rows to delegated.
Changed the cost or protection of 1 existing row.
1 row is no longer protected:
  delegated("di", "gus") costs 1
```

## Limits
- **A replace believes an export that was cut short.** It removes the missing rows that have costs,
  with no preview and no undo. If it's refused, it names only the first protected row that's
  missing.
- **A row that a plan removed comes back protected,** if a later export has it with no cost. It may
  then block a plan or a replace, until you give it a cost with `allow`.
- **A first load fixes a table's columns for good,** even from a wrong heading, such as one with
  semicolons. A table can be emptied, but not dropped or given other columns.
- **A greedy cover can cost far more than the cheapest plan.**

With a million rows, a change takes about 0.3 s, a replace 2 s and 800 MB, a cheapest plan a few
seconds and 600 MB, and a greedy cover up to half a minute. Running, explaining, planning or
previewing `conflicts` takes seconds at most for 20,000 staff in departments of 25, for 100 who all
delegate to each other, and for one approver who heads a line of 10,000 or delegates directly to
20,000. **Even in those towns, these cases are slow:**
- **A result of over two million rows** passes 1 GB. In the line of 10,000, that's 200 purchases
  that staff may order and the head approves. Each million takes about 2 s and 300 MB, and a preview
  works a result out twice.
- **Tables that join in very many ways, in every order,** stall `run`, `why`, a greedy cover and a
  preview. That happens if thousands of staff share a role with thousands of purchases, and also act
  for someone who approves thousands that any role may order. If a director may order the 200,000
  that the head of the line approves, while staff may order 200,000 others, `run` takes over two
  minutes.
- **A query of more than five tables** can stall them too, since not every order is tried.
- **A route that's followed separately from thousands of values** stalls them if each reaches
  thousands more, as when thousands along a line approve purchases of their own, or delegations link
  the departments. A plan for `d+(x, x)` on a ring of 2,000 takes 6 s and 1.6 GB, and both grow with
  the square of its size.
- **A greedy cover with routes** can take 10 s if it removes tens of thousands of rows.
- **A cheapest plan** is slow if thousands of rows with nearly equal costs overlap in one long line,
  or if it removes a row at each step of a long route, which takes about 10 s for 10,000 steps. A
  million rows at a route's end take only seconds, and under 1 GB.

## What's proved
`stet prove` shows that these hold for every input.

Rows:
- Only `delete`, `commit` and `load --replace` remove rows, and they never remove a protected one.
  Only `insert` and `load` add rows.
- `delete` removes just the rows that you picked.
- A replace never removes a row that the file has, or a row of another table. If it succeeds, its
  table has all of the file's rows and no others. If it's rejected or refused, it changes nothing.
- A new row is protected unless you give it a cost. A row's cost or protection changes only when you
  ask for that, for that row, by `insert`, `load`, `allow` or `protect`. When these commands
  succeed, they miss no row that you named.
- A load has a line for every row that it takes the protection from, and writes such a line for no
  other row. The list's heading and order are only tested.
- `init` never replaces a database.

Queries:
- The result that's worked out for a query has every row that matches, and no other, however long
  its routes are. Printing that result is only tested.
- `why` answers if the query returns the row that you gave, and fails if it doesn't.
- Only `define` and `forget` change the saved queries, and each changes just the one that you named.

Plans:
- If `plan` finds nothing to remove, the query really does return no rows.
- A preview has a line for every row that its plan removes, and for every row that another saved
  query would lose. Those losses are worked out exactly. That a preview has no wrong line besides is
  only tested.
- Removing rows never adds a row to any query's result, so the losses are the whole effect.
- `commit` removes just the rows of the plan whose number and code you gave. A refused commit
  changes nothing.
- The only code that commits a plan is the one that ends its preview, which is the start of the
  SHA-256 of the lines above. An old plan that has no code can't be committed.
- After any change to the tables or the saved queries, no earlier plan can ever be committed.

Output:
- If printing a command's output fails, the exit code is 4. That doesn't cover `--help`.

**Where the proofs stop.** They cover the work on a database in memory. The steps around it are only
tested: reading your command, CSV file or query, passing each command and its options (such as
`--replace`) to the right proved code, and reading and saving the database. No proof rules out a
crash, a long wait, or running out of memory. `is_match` in src/query.stet defines a match.

## What's checked on every run
The checks themselves are proved. If one failed, the program would stop and save nothing.
- The query returns no rows after the removals. That's checked for the preview and for the commit.
- When a plan comes from a minimum cut, no other set of removable rows that empties the query costs
  less. That a preview calls only such a plan "cheapest" is only tested.
- The rows that `why` shows exist, and by themselves give the row that you asked about. It prints a
  heading, a line for each of them, and nothing else.

## What's only tested
`stet test --scripts` tries these on samples, and on generated databases.
- Compared with a brute-force model, chains are recognized, a plan is found whenever there is one,
  and it has no needless row. `why` shows a match's rows in the query's order, and each of its
  routes is a shortest.
- The match that's shown when protected rows block a plan is whole. A small greedy plan with routes
  is seldom far from the cheapest.
- A preview and `why` write each row correctly, and `why`'s heading and a preview's counts, costs
  and last line are right. A script compares a preview of 100,000 rows with what its commit removes.
- A preview's command removes its own rows or none, after restored backups, unseen plans and
  mistyped numbers. That rests on different previews having different codes, which is only very
  likely. A refusal's message doesn't have the code.
- Under simulated kills, power cuts, disk failures and simultaneous commands, a change is saved
  whole or not at all, and a failed command warns you if its change may have been made.
- A replace keeps the order of the rows, prints the right counts, outdates no preview if it changes
  nothing, and fails only for a protected row or as `load` would. A script replaces a table of a
  million rows.
- `insert` and `load` add no row besides yours.
- The program is quick on some tables in which very many rows share a value, on `conflicts` in each
  of the towns under Limits, and on cheapest plans with crowds at the ends of a long route. In
  random towns, `conflicts` is quick if any order of its tables is. The memory of the large towns
  was measured by hand. Other data of the same size can be far slower.
- A database reads back as it was saved, and damage is noticed. A file that the first version saved
  still opens, with its tables, marks, queries and plan numbers.
- Text that isn't UTF-8 is rejected, other text is stored as it was typed, and rows that an earlier
  version stored can still be picked.
- Commands and queries are parsed correctly, CSV is read and written correctly, valid requests are
  accepted, and the exit codes 1 to 3 are right. A script tries a closed pipe, a closed output and a
  full disk for code 4.
