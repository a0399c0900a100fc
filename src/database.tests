import ./parser
import ./tables { Entry }

fn Database.define_source(edit self, source: Str) { _ = @define(parser.parse(source, @tables)) }

fn Database.insert(edit self, cells: [Text]) {
  _ = @change_tables((edit stored) => stored.put(0, [Entry { cells: copy cells }]))
}

// Plans 1 and 2 both clear the query `clerks`, and their codes are "one" and "two".
fn with_two_plans() -> Database {
  var database = Database.empty()
  _ = database.change_tables((edit stored) => stored.create("assigned", ["person", "role"]))
  for role in ["chief", "clerk", "driver"] { database.insert(["ann", role]) }
  database.change_tables((edit stored) => stored.mark([1, 2], :removable(1)))
  database.define_source(`clerks(p) if assigned(p, "clerk")`)
  expect database.next_plan_number() == 1
  database.open_plan(database.queries[0], [1], "one")
  expect database.next_plan_number() == 2
  database.open_plan(database.queries[0], [1, 2], "two")
  database
}

test "a plan is committed once, and that outdates the others" {
  var database = with_two_plans()
  expect database.commit(1, "one") == 1
  expect database.tables.rows.map(row => copy row.cells[1]) == ["chief", "driver"]
  expect database.commit(1, "one") fails :refused("plan 1 is already committed")
  expect database.commit(2, "two") fails :refused(_)
  expect database.commit(each(Int.min_value(), 0, 3), "one") fails :invalid(_)
}

type Change = new_row | new_table | new_cost | protection | there_and_back | new_query | no_query

test "any change since the preview has the commit refused" {
  var database = with_two_plans()
  match each(Change.all) {
    :new_row => database.insert(["bo", "driver"])
    :new_table => {
      _ = database.change_tables((edit stored) => stored.create("t", ["a"]))
    }
    :new_cost => database.change_tables((edit stored) => stored.mark([2], :removable(9)))
    :protection => database.change_tables((edit stored) => stored.mark([1], :protected))
    :there_and_back => for cost in [9, 1] {
      database.change_tables((edit stored) => stored.mark([2], :removable(cost)))
    }
    :new_query => database.define_source("staff(p) if assigned(p, _)")
    :no_query => database.forget("clerks")
  }

  expect database.commit(1, "one") fails :refused(_)
}

test "a command that changes nothing leaves the plans open" {
  var database = with_two_plans()
  database.insert(["ann", "clerk"])
  database.define_source(`clerks(p) if assigned(p, "clerk")`)
  expect database.change_tables((edit stored) => stored.without([0])) fails :refused(_)
  expect database.commit(2, "two") == 2
}

test "a plan that names a protected row removes nothing" {
  var database = with_two_plans()
  database.open_plan(database.queries[0], [1, 0], "three")
  expect database.commit(3, "three") fails :refused(`assigned("ann", "chief") is protected`)
  expect database.tables == with_two_plans().tables
}
