// Loading a CSV file, with and without `--replace`.
import server/scenarios { run_command }
import ../main {
  failure, fewest, go_ahead, rejected, with_empty_database, with_findings, with_one_clerk,
}

test "a CSV file is loaded whole, or not at all" with scenarios {
  with_one_clerk(() => {
    scenarios.write_file("roles.csv", "role,removal_cost\nclerk,7\n")
    expect fewest("load roles roles.csv") == "Created roles, with 1 row.\n"
    expect fewest("load roles -", "role\nchief\nclerk\n") == "Added 1 row to roles.\n"
    expect run_command("db load roles -", input: "role\nmayor\na,b\n").exit_code == 2
    expect run_command("db load roles -", input: [0xff]) == failure(2, "the input isn't UTF-8")
    expect run_command("db load roles x.csv") == failure(2, `"x.csv": no such file or folder`)
    expect fewest("show roles") == "role,removal_cost\nclerk,7\nchief,protected\n"
  })
}

test "a load lists the rows that lose their protection, last and in show's order" with scenarios {
  with_empty_database(() => {
    head = "person,role,removal_cost\n"
    expect fewest(
      "load assigned -",
      "{head}mayor,buyer,protected\nann,buyer,4\nbo,clerk,\ncy,clerk,protected\ndi,buyer,2\n",
    ) == "Created assigned, with 5 rows.\n"
    expect fewest(
      "load assigned -",
      "role,person,removal_cost\nclerk,bo,0\nbuyer,ann,7\nclerk,ed,3\nbuyer,mayor,1\nclerk,bo,0\nclerk,cy,protected\n",
    ) == """
      Added 1 row to assigned.
      Changed the cost or protection of 3 existing rows.
      2 rows are no longer protected:
        assigned("mayor", "buyer") costs 1
        assigned("bo", "clerk") costs 0

      """
    expect fewest("load assigned -", "{head}mayor,buyer,protected\nann,buyer,5\n")
      == "Added 0 rows to assigned.\nChanged the cost or protection of 2 existing rows.\n"

    replace = "load assigned - --replace"
    refusal = rejected(replace, "{head}mayor,buyer,1\nann,buyer,5\n")
    expect refusal.exit_code == 1
      and refusal.stderr.contains(`assigned("cy", "clerk") is protected`)
    expect fewest(
      replace,
      "{head}cy,clerk,protected\nmayor,buyer,1\nann,buyer,protected\nbo,clerk,0\n",
    ) == """
      Added 0 rows to assigned.
      Changed the cost or protection of 2 existing rows.
      Removed 2 rows from assigned.
      1 row is no longer protected:
        assigned("mayor", "buyer") costs 1

      """
    expect fewest("insert assigned René clerk --cost 1") == "Added 1 row to assigned.\n"
    expect fewest("show assigned")
      == "{head}mayor,buyer,1\nann,buyer,protected\nbo,clerk,0\ncy,clerk,protected\nRené,clerk,1\n"
  })
}

test "that list and its count are written as in a preview" with scenarios {
  with_one_clerk(() => {
    values = List.filled_by(1000, at => "\"{at}\n\"\"\"")
    _ = fewest("load t -", "a\n{values.join("\n")}\n")
    lines = fewest("load t -", "a,removal_cost\n{values.join(",1234\n")},1234\n")
      .lines()
      .map(line => "{line}")
    expect lines.size == 1003
    expect lines[2..4] == ["1,000 rows are no longer protected:", `  t("0�""") costs 1234`]
  })
}

const replace_delegated: Str = "load delegated - --replace"

fn with_first_export(scene: fn()) {
  with_empty_database(() => {
    expect fewest(
      replace_delegated,
      "from,to,removal_cost\ndi,ann,2\ndi,cy,9\ned,bo,3\ned,mayor,protected\ncy,flo,5\ndi,bo,1\n",
    ) == "Created delegated, with 6 rows.\n"
    scene()
  })
}

test "each month's export replaces the last" with scenarios {
  with_first_export(() => {
    expect fewest(
      replace_delegated,
      "from,to,removal_cost\ndi,gus,6\ndi,cy,4\ned,mayor,protected\ncy,flo,5\ndi,bo,1\n",
    ) == """
      Added 1 row to delegated.
      Changed the cost or protection of 1 existing row.
      Removed 2 rows from delegated.

      """
    expect fewest(replace_delegated, "to,from\ngus,di\nmayor,ed\ncy,di\nflo,cy\nhal,ed\n")
      == "Added 1 row to delegated.\nRemoved 1 row from delegated.\n"
    expect fewest("show delegated")
      == "from,to,removal_cost\ndi,cy,4\ned,mayor,protected\ncy,flo,5\ndi,gus,6\ned,hal,protected\n"
    expect fewest(`define 'delegates(person) if delegated("di", person)'`) == "Saved delegates.\n"
    expect fewest("plan delegates") == """
      Plan 1 clears delegates by removing 2 rows, at a cost of 10.
      It's the cheapest plan, found by a minimum cut.

      Rows to remove:
        delegated("di", "cy") costs 4
        delegated("di", "gus") costs 6

      Effect on the other saved queries:
        There are none.

      Nothing has been removed yet. To go ahead, use the command: commit 1 353ace69

      """

    // These are the same rows in another order, so the plan stays open.
    expect fewest(replace_delegated, "from,to\ned,hal\ncy,flo\ned,mayor\ndi,gus\ndi,cy\n")
      == "Added 0 rows to delegated.\nRemoved 0 rows from delegated.\n"
    expect fewest("commit 1 353ace69") == "Committed plan 1, and removed 2 rows.\n"
  })
}

test "a replace that would remove a protected row changes nothing" with scenarios {
  with_first_export(() => {
    file = each("from,to,removal_cost\ndi,gus,6\ndi,cy,4\nmayor,ed,1\n", "from,to\n")
    expect rejected(replace_delegated, file) == failure(
      1,
      `delegated("ed", "mayor") is protected, and the file doesn't have it. Add it to the file, or give it a cost with allow`,
    )
    _ = fewest("allow delegated --cost 0 --where to=mayor")
    _ = fewest(replace_delegated, file)
    expect not fewest("show delegated").contains("ed,mayor")
  })
}

test "a file with only its first line empties the table, and no other" with scenarios {
  with_one_clerk(() => {
    _ = fewest("load other -", "person,role,removal_cost\nann,clerk,2\n")
    scenarios.write_file("none.csv", each("role,person\n", "person,role,removal_cost"))
    expect fewest("load assigned none.csv --replace")
      == "Added 0 rows to assigned.\nRemoved 1 row from assigned.\n"
    expect fewest("tables")
      == "assigned(person, role): 0 rows, 0 removable\nother(person, role): 1 row, 1 removable\n"
  })
}

test "a replace rejects a bad file just as load does" with scenarios {
  with_first_export(() => {
    file = each(
      "",
      "from\n",
      "from,until\n",
      "from,to,to\n",
      "from,to\ndi\n",
      "from,to\ned,mayor\ndi,\"cy\n",
      "from,to,removal_cost\ned,mayor,free\n",
      "from,to,removal_cost\ned,mayor,\ndi,cy,1\ndi,cy,2\n",
    )
    load = each("load delegated -", "load delegated missing.csv", "load 2nd -")
    rejection = rejected(load, file)
    expect rejection.exit_code == 2 and rejected("{load} --replace", file) == rejection
  })
}

test "a replace that adds, marks or removes a row outdates a preview" with scenarios {
  with_findings(() => {
    command = go_ahead(fewest("plan deputies"))
    rows = each("ann,cy,3\nbo,cy,3\ned,di,1\n", "ann,cy,3\nbo,cy,4\n", "bo,cy,3\n")
    _ = fewest("load acts_for - --replace", "deputy,person,removal_cost\n{rows}")
    expect rejected(command).stderr.contains("have changed since plan 1")
  })
}

test "load's help describes --replace" with scenarios {
  with_one_clerk(() => {
    expect fewest("load --help").contains("--replace  also remove the rows that the file doesn't")
  })
}
