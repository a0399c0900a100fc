// Previewing a plan, and committing it.
import server/scenarios { run_command }
import ../main {
  failure, fewest, go_ahead, rejected, with_delegations, with_empty_database, with_findings,
  with_one_clerk,
}

test "a plan is previewed, and then committed" with scenarios {
  with_findings(() => {
    expect fewest("plan deputies") == """
      Plan 1 clears deputies by removing 1 row, at a cost of 5.
      It's the cheapest plan, found by a minimum cut.

      Rows to remove:
        assigned("cy", "chief") costs 5

      Effect on the other saved queries:
        chiefs loses 1 row, and keeps 1:
          chiefs("cy")
        clerks is unchanged.

      Nothing has been removed yet. To go ahead, use the command: commit 1 49ec84f8

      """
    expect fewest("run deputies") == "d\nann\nbo\n"
    expect fewest("commit 1 49ec84f8") == "Committed plan 1, and removed 1 row.\n"
    expect fewest("run deputies") == "d\n"
    expect fewest("run chiefs") == "p\ndi\n"
    expect fewest("plan deputies") == "deputies returns no rows, so there's nothing to remove.\n"
  })
}

test "a plan breaks every route, and its preview spares a row that another route gives"
    with scenarios {
  with_delegations(() => {
    expect fewest("plan flagged") == """
      Plan 1 clears flagged by removing 3 rows, at a cost of 12.
      It's the cheapest plan, found by a minimum cut.

      Rows to remove:
        delegated("ed", "flo", "active") costs 3
        delegated("ivy", "gus", "active") costs 2
        assigned("di", "buyer") costs 7

      Effect on the other saved queries:
        delegates loses 4 rows, and keeps 5:
          delegates("bo")
          delegates("di")
          delegates("flo")
          delegates("gus")

      Nothing has been removed yet. To go ahead, use the command: commit 1 59e0f8a6

      """
    expect fewest("commit 1 59e0f8a6") == "Committed plan 1, and removed 3 rows.\n"
    expect fewest("run flagged") == "person\n"
    expect fewest("run delegates") == "person\nann\ncy\ned\nhal\nivy\n"
  })
}

test "a protected route is shown whole, from its first end to its second" with scenarios {
  with_delegations(() => {
    _ = fewest("protect delegated --where from=hal")
    _ = fewest(`define 'q(p) if delegated+(p, "ivy", _) and delegated(p, "ed", _)'`)
    refusal = rejected("plan q")
    expect refusal.exit_code == 1
      and refusal.stderr.ends_with(
        `match it: delegated("di", "ed", "active") and delegated("ed", "hal", "active") and delegated("hal", "ivy", "active")`
          + "\n"
      )
  })
}

test "a greedy plan is never called cheapest" with scenarios {
  with_findings(() => {
    body = each("acts_for(d, p) and acts_for(_, p)", `acts_for(d, _) or assigned(d, "clerk")`)
    _ = fewest("define 'other(d) if {body}'")
    report = fewest("plan other")
    expect report.contains("It's a greedy cover") and not report.contains("cheapest")
    _ = fewest(go_ahead(report))
    expect fewest("run other") == "d\n"
  })
}

test "a commit is refused after a change, and a new plan takes the change in" with scenarios {
  with_findings(() => {
    command = go_ahead(fewest("plan deputies"))
    _ = fewest("protect assigned --where person=cy")
    expect run_command("db {command}") == failure(
      1,
      "the tables or the saved queries have changed since plan 1 was previewed. Make a new plan",
    )
    preview = fewest("plan deputies")
    expect preview.starts_with("Plan 2 clears deputies by removing 2 rows, at a cost of 6.")
    expect run_command("db {command}").exit_code == 1
    _ = fewest(go_ahead(preview))
    expect fewest("run chiefs") == "p\ncy\ndi\n"
  })
}

test "a match of protected rows is shown, and no plan is made" with scenarios {
  with_findings(() => {
    expect run_command("db plan chiefs") == failure(
      1,
      `chiefs can't be cleared, since protected rows alone match it: assigned("di", "chief")`,
    )
    expect run_command("db commit 1 x") == failure(2, "there's no plan 1")
  })
}

test "protecting a plan's row can block its query, and other rows can be deleted by hand"
    with scenarios {
  with_empty_database(() => {
    expect fewest("load delegated -", "from,to,removal_cost\nann,bo,5\nbo,cy,1\nbo,di,protected\n")
      == "Created delegated, with 3 rows.\n"
    expect fewest("define 'passed_on(p) if delegated(p, q) and delegated(q, _)'")
      == "Saved passed_on.\n"
    expect fewest("plan passed_on") == """
      Plan 1 clears passed_on by removing 1 row, at a cost of 5.
      It's a greedy cover, since the query uses a table twice. Another plan may cost less.

      Rows to remove:
        delegated("ann", "bo") costs 5

      Effect on the other saved queries:
        There are none.

      Nothing has been removed yet. To go ahead, use the command: commit 1 847b4c8f

      """
    expect fewest("protect delegated --where from=ann") == "Protected 1 row.\n"
    refusal = rejected("plan passed_on")
    expect refusal.exit_code == 1 and refusal.stderr.contains("protected")
    expect fewest("delete delegated --where from=bo --where to=cy") == "Removed 1 row.\n"
    expect fewest("tables") == "delegated(from, to): 2 rows, 0 removable\n"
  })
}

test "a value can't add lines to a preview" with scenarios {
  with_findings(() => {
    _ = fewest("insert assigned 'x\nRows to keep:' clerk --cost 1")
    expect fewest("plan clerks").lines().all(line => not line.starts_with("Rows to keep"))
  })
}

test "a preview hides a control character, and CSV has every value as it is" with scenarios {
  with_one_clerk(() => {
    _ = fewest("insert assigned '=1\t+1' clerk --cost 1")
    _ = fewest(`define 'clerks(p) if assigned(p, "clerk")'`)
    expect fewest("plan clerks").lines().has(`  assigned("=1�+1", "clerk") costs 1`)
    expect fewest("show assigned") == "person,role,removal_cost\nann,clerk,2\n=1\t+1,clerk,1\n"
    expect fewest("run clerks") == "p\n=1\t+1\nann\n"
  })
}
