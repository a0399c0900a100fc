// Databases that an earlier version saved, or that are damaged.
import server/scenarios { run_command }
import ../main { failure, fewest, go_ahead, rejected, with_machine, with_number, with_one_clerk }

// The first version saved this file, which has every kind of mark, term and plan. Never make it
// again: if this test fails, so would the databases that people already have.
const version_1: [u8] = embed "../samples/version_1.database"

test "a database that the first version saved still opens, with its plans" with scenarios {
  with_machine(() => {
    scenarios.write_file("db/database", version_1)
    expect fewest("tables") == """
      assigned(person, role): 4 rows, 3 removable
      acts_for(deputy, person): 1 row, 1 removable
      unused(a): 0 rows, 0 removable

      """
    expect fewest("show assigned") == """
      person,role,removal_cost
      ann,clerk,0
      bo,chief,protected
      Zoë,chief,9223372036854775807
      "a ""b"", c",,300

      """
    expect fewest("queries") == """
      drivers(p) if assigned(p, "driver")
      deputies(d) if acts_for(d, p) and assigned(p, "chief") or assigned(d, "clerk") and acts_for(_, _)

      """
    expect fewest("run deputies") == "d\nann\n"
    expect rejected("commit 1 x") == failure(1, "plan 1 is already committed")
    expect rejected("commit 2 x").stderr.contains("have changed since plan 2")

    // Plan 3 is open. It's refused before a new plan is saved beside it, and after.
    no_code = failure(1, "plan 3 was saved by an earlier version, and has no code. Make a new plan")
    expect rejected("commit 3 ''") == no_code
    command = go_ahead(fewest("plan deputies"))
    expect rejected(with_number(command, 3)) == no_code
    expect fewest(command) == "Committed plan 4, and removed 1 row.\n"
    expect fewest("show acts_for") == "deputy,person,removal_cost\n"
    expect rejected("commit 3 x").stderr.contains("have changed since plan 3")
  })
}

test "a damaged database is reported, and isn't overwritten" with scenarios {
  with_one_clerk(() => {
    scenarios.write_file("db/database", "junk")
    expect run_command(each("db tables", "db create t a"))
      == failure(3, "the database is damaged, or is from a later version")
    expect scenarios.read_file("db/database") == "junk"
  })
}
