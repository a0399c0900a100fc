# Notes

## Rules that must always hold
1. After I commit a plan, my query returns no rows.
2. Only `delete`, `commit` and `load --replace` remove rows, and never a protected one. A replace
   never removes a row that the file has, or a row of another table.
3. A row loses its protection only when I ask for that. A load names every row whose protection it
   takes away, and no other.
4. A commit removes rows only if I give the code of the preview that showed those very rows, and the
   tables and the saved queries haven't changed since. A code is printed only on its preview's last
   line, so no error message gives it away.
5. A plan is called cheapest only if the exact method made it, and then nothing cheaper would do.
6. The preview shows exactly the rows that my other saved queries will lose.
7. A change happens whole or not at all, even if the power fails or someone else is at work too. So a
   replace's additions and removals happen together, and a refused commit changes nothing.
8. A query misses no route, however long, and invents none.
9. The rows that `why` shows exist, and by themselves give the row that I asked about.
10. A database that I've saved opens in every later version, with nothing lost from its tables or
    queries.
11. If a command's output is lost, it exits with 4. That doesn't cover `--help`.

## Other rules that a user would notice
These are the ones that neither SPEC.md nor README.md gives.
- Values are text, and are compared exactly, so `Ann` isn't `ann`, and `01` isn't `1`.
- `insert`, `create` and `define` reject an argument that isn't UTF-8, with exit code 2, as `load`
  rejects such a file. Text that an earlier version stored from such an argument is still printed as
  other bytes, and is picked by the bytes that were typed.
- A table holds a row once. Adding it again keeps its mark, unless a mark is given, and the command
  then says how many marks it changed. An empty `removal_cost` means protected.
- A cost is a whole number from 0 to 2^63 - 1.
- `load` matches columns by name. One bad line, or one row with two marks, rejects the whole file.
  Blank lines are skipped, so a file of one column has to write an empty value as `""`.
- After `load`'s counts, a replace says how many rows it removed, even 0, unless the table is new.
  Having the same rows in another order is no change.
- A replace of a file that `load` rejects gets `load`'s message and exit code, even if the file also
  lacks a protected row.
- A load lists the rows that lost their protection in `show`'s order, and as a preview writes them.
- `allow`, `protect` and `delete` fail if no row matches, so that a typo isn't taken for success.
- A `_` in a route's further column may have a different value at each step.
- `define` rejects a route over a table of one column.
- A variable that's used only once, and isn't returned, is rejected as a likely typo.
- `define` replaces a query of the same name. `run` sorts its rows by their bytes.
- If protected rows alone match a query, `plan` refuses and shows every row of one such match, its
  routes included. If the query already returns nothing, no plan is saved.
- A plan may break a route at any removable row. A row that another route still gives isn't lost.
- `why` shows rows in the order that the query names their tables, and a row that's used twice is
  shown twice. A route goes from its first end to its second, and is a shortest between them, so a
  `*` with equal ends shows no rows.
- Of several matches `why` may show any, but always the same for the same database. It refuses a row
  that the query doesn't return. An unknown query or the wrong number of values is a wrong request.
  It only reads, and outdates no preview.
- Several plans may be open. Any change to a table or a mark closes them all, even in a table that
  they don't touch, and even if it's undone. A command that changes nothing doesn't.
- Committing a plan a second time is refused.
- A code has to match exactly, so upper case is refused. After a wrong one, the plan stays open.
  A plan that doesn't exist, is outdated or is committed gets that message, whatever the code.
- Any text in a code's place is a code, even if it starts with a dash, apart from `-h` and `--help`.
- Two previews that read exactly alike have the same code, even if a U+FFFD in them stands for
  different characters. Two that differ share a code about once in four billion times.
- A plan from before there were codes keeps its number, which no new plan gets.
- Among plans of equal cost, the one that's chosen needn't have the fewest rows.
- Changes and `plan` take turns, and wait for each other. Commands that only read never wait.
- Previews, `why`, a load's list and error messages hide control characters. The first three show
  each as U+FFFD, so two values may look alike there. `show` has the exact values.
- Output counts as lost if its reader stops early, as `| head` may.
- Once a database with a saved query has been written by this version, one from before there were
  routes reports it as damaged or from a later version.
- A damaged database is reported, and is never repaired or overwritten.
