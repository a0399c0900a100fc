// Adding, marking and deleting rows.
import server/scenarios { run_command }
import ../main { failure, fewest, with_one_clerk }

test "rows are kept from one run to the next" with scenarios {
  with_one_clerk(() => {
    expect fewest("insert assigned bo clerk") == "Added 1 row to assigned.\n"
    expect fewest("insert assigned ann clerk") == "Added 0 rows to assigned.\n"
    expect fewest("tables") == "assigned(person, role): 2 rows, 1 removable\n"
  })
}

test "a row doesn't lose its protection silently" with scenarios {
  with_one_clerk(() => {
    _ = fewest("protect assigned")
    counts = "Added 0 rows to assigned.\nChanged the cost or protection of 1 existing row.\n"
    expect fewest("insert assigned ann clerk --cost 1") == counts
    _ = fewest("protect assigned")
    expect fewest("load assigned -", "person,role,removal_cost\nann,clerk,1\n")
      == "{counts}1 row is no longer protected:\n  assigned(\"ann\", \"clerk\") costs 1\n"
  })
}

test "rows are marked, and only removable ones are deleted" with scenarios {
  with_one_clerk(() => {
    _ = fewest("insert assigned bo clerk")
    _ = fewest("insert assigned bo chief")
    expect fewest("allow assigned --cost 5") == "Marked 3 rows as removable, at a cost of 5 each.\n"
    expect fewest("protect assigned --where person=bo --where role=chief") == "Protected 1 row.\n"
    expect run_command("db delete assigned --where person=bo")
      == failure(1, `assigned("bo", "chief") is protected`)
    expect fewest("delete assigned --where role=clerk") == "Removed 2 rows.\n"
    expect fewest("tables") == "assigned(person, role): 1 row, 0 removable\n"
  })
}

test "a mistyped or forgotten filter changes nothing" with scenarios {
  with_one_clerk(() => {
    expect run_command("db protect assigned --where person=Ann")
      == failure(2, "no row of assigned matches")
    expect run_command("db protect assigned --where name=ann")
      == failure(2, "assigned has no column named name")
    expect run_command("db delete assigned").exit_code == 2
    expect fewest("delete assigned --all") == "Removed 1 row.\n"
  })
}

test "every filter counts, however many there are" with scenarios {
  with_one_clerk(() => {
    rows = "a,b,c,d\n1,1,1,1\n0,1,1,1\n1,0,1,1\n1,1,0,1\n1,1,1,0\n"
    filters = "--where a=1 --where b=1 --where c=1 --where d=1"
    _ = fewest("load wide -", rows)
    expect fewest("allow wide --cost 1 {filters}").starts_with("Marked 1 row ")
    _ = fewest("allow wide --cost 1")
    expect fewest("delete wide {filters}") == "Removed 1 row.\n"
    expect fewest("show wide")
      == "a,b,c,d,removal_cost\n0,1,1,1,1\n1,0,1,1,1\n1,1,0,1,1\n1,1,1,0,1\n"
  })
}

test "a wrong request is explained" with scenarios {
  with_one_clerk(() => {
    expect run_command("db init") == failure(1, "db is already in use")
    expect run_command("db insert nope x") == failure(2, "there's no table named nope")
    expect run_command("db insert assigned x") == failure(2, "a row of assigned has 2 values")
    expect run_command("db insert assigned x y --cost=-1").exit_code == 2
    expect run_command(each("other tables", "other create t a"))
      == failure(2, "other has no database. The command init makes one")
  })
}
