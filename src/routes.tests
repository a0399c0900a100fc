import ./query { Steps }

// Each pair of letters is a row of table 0.
fn rows_of(pairs: Str) -> List<Row> {
  pairs.words().map(pair => Row { table: 0, cells: [pair[..1], pair[1..]], mark: :protected })
}

fn route(first: Term, second: Term, may_be_empty: Bool) -> Atom {
  Atom { table: 0, terms: [first, second], steps: Steps { may_be_empty, further: [] } }
}

fn letters(values: Set<Str>) -> Text { values.keys().sorted().join("") }

fn reached(starts: [Str], near: End, may_be_empty: Bool) -> Text {
  rows = rows_of("ab bc cb cd ef")
  letters(Roads.new(rows, route(:anything, :anything, may_be_empty), near).reach(starts))
}

test "a + reaches its start only through a loop" {
  expect reached(["a"], 0, false) == "bcd"
  expect reached(["b"], 0, false) == "bcd"
  expect reached(["d", "z"], 0, false) == ""
}

test "a * reaches its start, even one that isn't in the table" {
  expect reached(["a"], 0, true) == "abcd"
  expect reached(["e", "z"], 0, true) == "efz"
}

test "routes can be followed from their second end" {
  expect reached(["d"], 1, false) == "abc"
  expect reached(["f", "a"], 1, true) == "aef"
}

test "a route may be very long" {
  rows =
    List.filled_by(100_000, at => Row { table: 0, cells: ["{at}", "{at + 1}"], mark: :protected })
  expect Roads.new(rows, route(:anything, :anything, false), 0).reach(["0"]).size == 100_000
}

test "an end is tried with the values that the rest of the pattern leaves" {
  rows =
    rows_of("ab bc") + ["b", "z"].map(name => Row { table: 1, cells: [name], mark: :protected })
  may_be_empty = each(false, true)
  pattern = Pattern {
    atoms: [route(:variable(0), :anything, may_be_empty), Atom { table: 1, terms: [:variable(0)] }],
    variable_count: 1,
  }

  expect letters(end_values(rows, pattern, 0, 0)) == if may_be_empty { "bz" } else { "b" }
  expect letters(end_values(rows, pattern, 0, 1)) == if may_be_empty { "bcz" } else { "bc" }
}
