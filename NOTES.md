# Notes

## Open questions
- **How long may a chain of delegations be?** A query spells out each step, and `or` joins chains of
  different lengths. There's no recursion, so "any number of delegations" can't be written.
- **Does a change to the saved queries spoil a preview?** The spec names only the tables. Here it
  does, since the officer would otherwise commit side effects that she was never shown.
- **May a protected row be deleted by hand?** Here it may not. It has to be marked removable first.

## Rules that must always hold
1. After I commit a plan, my query returns no rows.
2. A protected row is never removed, and a commit removes only the rows that I was shown.
3. A plan is called cheapest only if the exact method made it, and then nothing cheaper would do.
4. If the tables have changed since my preview, the commit is refused.
5. The preview shows exactly the rows that my other saved queries will lose.
6. A change happens whole or not at all, even if the power fails or someone else is at work too.
