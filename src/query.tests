fn step(from: Str, to: Str, status: Str = "on", table: TableId = 0) -> Row {
  Row { table, cells: [from, to, status], mark: :protected }
}

// Returns the values of x and y, if these rows are a route from x to y whose steps are all on.
fn ends(ids: [RowId], may_be_empty: Bool = false) -> List<Text>? {
  rows = [
    step("a", "b"),
    step("b", "c"),
    step("c", "a"),
    step("b", "d", "off"),
    step("b", "e", table: 1),
  ]
  steps = Steps { may_be_empty, further: ["on"] }
  route = Atom { table: 0, terms: [:variable(0), :variable(1)], steps }

  // Row 0 gives x the value a.
  anchor = Atom { table: 0, terms: [:variable(0), :anything, :anything] }
  found = try Match.of(rows, Pattern { atoms: [route, anchor], variable_count: 2 }, [copy ids, [0]])
  expect found.rows() == ids + [0]
  found.values
}

test "a route's rows lead from its first end to its second, and may come back" {
  may_be_empty = each(false, true)
  expect ends([0], may_be_empty) == ["a", "b"]
  expect ends([0, 1], may_be_empty) == ["a", "c"]
  expect ends([0, 1, 2], may_be_empty) == ["a", "a"]
}

test "only a * may have no rows, and then its ends are equal" {
  expect ends([]) is none
  expect ends([], may_be_empty: true) == ["a", "a"]
}

test "a route has no gap, and no row that isn't one of its steps" {
  expect ends([0, 2]) is none
  expect ends([1, 0]) is none
  expect ends([1]) is none
  expect ends([0, 3]) is none
  expect ends([0, 4]) is none
  expect ends([0, 9, 1]) is none
}
