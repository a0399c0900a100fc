// These tests run the real main on a simulated machine.
import server/scenarios { CommandResult, check_all_or_nothing, check_concurrent, run_command }

// Runs a command on the database in db, which has to succeed, and returns what it printed.
fn fewest(arguments: Str, input: Str = "") -> Text {
  outcome = run_command("db {arguments}", input: input)
  expect outcome.stderr == "" and outcome.exit_code == 0
  outcome.stdout
}

fn failure(exit_code: u8, message: Str) -> CommandResult {
  CommandResult { exit_code, stderr: "fewest: {message}\n" }
}

fn with_database(scene: fn()) {
  scenarios.run(main, autostart: false, () => {
    _ = fewest("init")
    _ = fewest("create assigned person role")
    _ = fewest("insert assigned ann clerk --cost 2")
    scene()
  })
}

test "rows are kept from one run to the next" with scenarios {
  with_database(() => {
    expect fewest("insert assigned bo clerk") == "Added 1 row.\n"
    expect fewest("insert assigned ann clerk") == "That row was already there.\n"
    expect fewest("tables") == "assigned(person, role): 2 rows, 1 removable\n"
  })
}

test "rows are marked, and only removable ones are deleted" with scenarios {
  with_database(() => {
    _ = fewest("insert assigned bo clerk")
    _ = fewest("insert assigned bo chief")
    expect fewest("allow assigned --cost 5") == "Marked 3 rows as removable, at a cost of 5 each.\n"
    expect fewest("protect assigned --where person=bo --where role=chief") == "Protected 1 row.\n"
    expect run_command("db delete assigned --where person=bo")
      == failure(1, `assigned("bo", "chief") is protected`)
    expect fewest("delete assigned --where role=clerk") == "Removed 2 rows.\n"
    expect fewest("tables") == "assigned(person, role): 1 row, 0 removable\n"
  })
}

test "a CSV file is loaded whole, or not at all" with scenarios {
  with_database(() => {
    scenarios.write_file("roles.csv", "role,removal_cost\nclerk,7\n")
    expect fewest("load roles roles.csv") == "Created roles, with 1 row.\n"
    expect fewest("load roles -", "role\nchief\nclerk\n") == "Read 2 rows, and added 1 to roles.\n"
    expect run_command("db load roles -", input: "role\nmayor\na,b\n").exit_code == 2
    expect run_command("db load roles -", input: [0xff]) == failure(2, "the input isn't UTF-8")
    expect run_command("db load roles x.csv") == failure(2, `"x.csv": no such file or folder`)
    expect fewest("show roles") == "role,removal_cost\nclerk,7\nchief,protected\n"
  })
}

test "a mistyped or forgotten filter changes nothing" with scenarios {
  with_database(() => {
    expect run_command("db protect assigned --where person=Ann")
      == failure(2, "no row of assigned matches")
    expect run_command("db protect assigned --where name=ann")
      == failure(2, "assigned has no column named name")
    expect run_command("db delete assigned").exit_code == 2
    expect fewest("delete assigned --all") == "Removed 1 row.\n"
  })
}

test "queries are saved, replaced and forgotten" with scenarios {
  with_database(() => {
    expect fewest("define 'staff(p) if assigned(p, _)'") == "Saved staff.\n"
    expect fewest("define 'roles(r) if assigned(_, r)'") == "Saved roles.\n"
    expect fewest("define 'staff(p, r) if assigned(p, r)'") == "Replaced staff.\n"
    expect fewest("forget roles") == "Forgot roles.\n"
    expect run_command("db forget roles") == failure(2, "there's no query named roles")
    expect fewest("queries") == "staff(p, r) if assigned(p, r)\n"
  })
}

test "a result is printed in order, without repeats" with scenarios {
  with_database(() => {
    _ = fewest("load assigned -", "person,role\nbo,clerk\nal,clerk\nal,chief\ncy,chief\n")
    _ = fewest(`define 'peers(b, a) if assigned(a, r) and assigned(b, r) and assigned(a, "chief")'`)
    expect fewest("run peers") == "b,a\nal,al\nal,cy\nann,al\nbo,al\ncy,al\ncy,cy\n"
  })
}

test "a wrong request is explained" with scenarios {
  with_database(() => {
    expect run_command("db init") == failure(1, "db is already in use")
    expect run_command("db insert nope x") == failure(2, "there's no table named nope")
    expect run_command("db insert assigned x") == failure(2, "a row of assigned has 2 values")
    expect run_command("db insert assigned x y --cost=-1").exit_code == 2
    expect run_command(each("other tables", "other create t a"))
      == failure(2, "other has no database. The command init makes one")
  })
}

test "a damaged database is reported, and isn't overwritten" with scenarios {
  with_database(() => {
    scenarios.write_file("db/database", "junk")
    expect run_command(each("db tables", "db create t a"))
      == failure(3, "the database is damaged, or is from a later version")
    expect scenarios.read_file("db/database") == "junk"
  })
}

table Change | arguments: Str {
  create     | "db create trained person"
  insert     | "db insert assigned bo chief"
  protect    | "db protect assigned"
  delete     | "db delete assigned --all"
}

const reads: List<Text> = ["db tables", "db show assigned"]

test "two changes at once act as if one ran after the other" with scenarios {
  first = each(Change.all)
  second = each(Change.all)
  with_database(() => check_concurrent(first.arguments, second.arguments, reads: reads))
}

test "whatever fails, a change is made whole or not at all" with scenarios {
  change = each(Change.all)
  with_database(() => check_all_or_nothing(change.arguments, reads: reads))
}
