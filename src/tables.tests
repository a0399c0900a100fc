fn entry(person: Str, role: Str, mark: Mark? = none) -> Entry {
  Entry { cells: [person, role], mark }
}

fn staff() -> Tables {
  var tables = Tables.empty()
  table = tables.create("assigned", ["person", "role"])
  _ = tables.put(table, [
    entry("ann", "clerk"),
    entry("bo", "clerk", :removable(3)),
    entry("bo", "chief", :removable(0)),
  ])
  tables
}

fn Tables.marks(self) -> List<Mark> { @rows.map(row => row.mark) }

test "a row is protected until it's marked" {
  var tables = staff()
  expect tables.marks() == [:protected, :removable(3), :removable(0)]
  tables.mark([0, 2], :removable(7))
  expect tables.marks() == [:removable(7), :removable(3), :removable(7)]
}

test "a row is stored once, and keeps its mark unless it's given another" {
  var tables = staff()
  again = [entry("bo", "clerk"), entry("bo", "chief", :protected), entry("cy", ""), entry("cy", "")]
  expect tables.put(0, again) == Stored { added: 1, marked: 1 }
  expect tables.marks() == [:protected, :removable(3), :protected, :protected]
}

test "two tables may have the same row" {
  var tables = staff()
  other = tables.create("trained", ["person", "role"])
  expect tables.put(other, [entry("ann", "clerk", :removable(1))]) == Stored { added: 1, marked: 0 }
  expect tables.rows[0].mark == :protected
}

test "a row of the wrong width, or with two marks, is rejected" {
  var tables = staff()
  expect tables.put(0, [Entry { cells: ["ann"] }]) fails :invalid(_)
  expect tables.put(0, [
    entry("cy", "x", :protected),
    entry("cy", "x", :removable(1)),
  ]) fails :invalid(_)
  expect tables == staff()
}

test "a table needs a new name and usable columns" {
  var tables = staff()
  expect tables.create(each("", "2nd", "a b", "assigned"), ["x"]) fails :invalid(_)
  expect tables.create("t", []) fails :invalid(_)
  expect tables.create("t", ["x", each("x", "", "a=b", "removal_cost")]) fails :invalid(_)
}

test "a row has to pass every filter" {
  bo = Filter { column: "person", value: "bo" }
  expect staff().select(0, []) == [0, 1, 2]
  expect staff().select(0, [bo]) == [1, 2]
  expect staff().select(0, [bo, Filter { column: "role", value: "clerk" }]) == [1]
  expect staff().select(0, [Filter { column: "age", value: "9" }]) fails :invalid(_)
}

test "only removable rows can be removed" {
  expect staff().without([1]).marks() == [:protected, :removable(0)]
  expect staff().without([1, 0]) fails :refused(`assigned("ann", "clerk") is protected`)
}

expect describe("t", [`say "hi"`, ""]) == `t("say ""hi""", "")`
