fn parsed(source: Str) -> Query {
  var tables = Tables.empty()
  _ = tables.create("pair", ["a", "b"])
  _ = tables.create("order", ["a"])
  _ = tables.create("wide", ["a", "b", "c", "d"])
  parse(source, tables)
}

fn complaint(source: Str) -> Text {
  _ = parsed(source) catch problem { return problem.message() }
  "none"
}

const sample: Str = `q(y) if pair(x, y) and pair(_, x) or order(y) and pair(y, "a ""b""")`

test "and binds tighter than or, and the columns are the first variables" {
  expect parsed(sample).patterns == [
    Pattern {
      atoms: [
        Atom { table: 0, terms: [:variable(1), :variable(0)] },
        Atom { table: 0, terms: [:anything, :variable(1)] },
      ],
      variable_count: 2,
    },
    Pattern {
      atoms: [
        Atom { table: 1, terms: [:variable(0)] },
        Atom { table: 0, terms: [:variable(0), :constant(`a "b"`)] },
      ],
      variable_count: 1,
    },
  ]
}

test "a mistake is reported with its place" {
  expect complaint("") == "line 1, column 1: expected the query's name"
  expect complaint("q(x, x) if pair(x, x)") == "line 1, column 6: x is repeated"
  expect complaint("q(x) order(x)") == "line 1, column 6: expected if"
  expect complaint("q(x) if\n  nope(x)") == "line 2, column 3: there's no table named nope"
  expect complaint("q(x) if pair(x)") == "line 1, column 9: pair has 2 columns"
  expect complaint("q(x) if order(x) order(x)") == "line 1, column 18: expected and, or or the end"
  expect complaint(`q(x) if pair(x, "a)`) == "line 1, column 17: this quote isn't closed"
  expect complaint("q(x) if pair(x, 7)")
    == "line 1, column 17: expected a variable, _ or a value in quotes"
  expect complaint("q(x) if order(x) or order(_)")
    == "line 1, column 21: nothing here gives x a value"
  expect complaint("q(x) if pair(x, clerk)").contains("clerk is used only once")
}

const route_sample: Str = `q(x) if pair*("a", x) and wide+(x, _, _, "on")`

test "a route has terms for its ends, and its further columns belong to its steps" {
  expect parsed(route_sample).patterns[0].atoms == [
    Atom {
      table: 0,
      terms: [:constant("a"), :variable(0)],
      steps: Steps { may_be_empty: true, further: [] },
    },
    Atom {
      table: 2,
      terms: [:variable(0), :anything],
      steps: Steps { may_be_empty: false, further: [none, "on"] },
    },
  ]
}

test "a route needs two columns, a term for each column, and no variable after its ends" {
  expect complaint("q(x) if order{each("+", "*")}({each("x", "x, _")})")
    == "line 1, column 9: a route needs two columns, and order has only one column"
  expect complaint("q(x) if wide+(x, _)") == "line 1, column 9: wide has 4 columns"
  expect complaint("q(x) if pair+(x, _, x)") == "line 1, column 9: pair has 2 columns"
  expect complaint("q(x) if wide+(x, _, _, x)")
    == "line 1, column 24: a variable can only be at a route's ends. A further column takes _ or a value in quotes"
  expect complaint("q(x) if pair*+(x, _)") != "none"
}

test "each * needs an end that a table without * also uses" {
  body = each(
    `pair*("a", x)`,
    "pair*(x, x)",
    `pair*("a", _) and order(x)`,
    "pair*(x, y) and pair*(y, x)",
    "pair*(x, y) and pair*(y, z) and order(z)",
    "pair*(x, _) or order(x)",
  )
  expect complaint("q(x) if {body}")
    .starts_with("line 1, column 9: a * needs an end that's a variable")
  expect complaint("q(x) if pair*(x, y) and pair+(y, _)") == "none"
  expect complaint("q(x) if order(y) and pair*(y, x) and pair*(x, z) and order(z)") == "none"
}

test "a row, as a preview writes it, can be pasted into a query" (a: Text, b: Text) {
  atom = parsed("q(x) if {tables.describe("pair", [a, b])} and order(x)").patterns[0].atoms[0]
  expect atom.terms == [:constant(a), :constant(b)]
}

test "a damaged query doesn't crash the parser" (position: u8, inserted: Text, is_cut: Bool) {
  for whole in [sample, route_sample] {
    at = Int(position) % whole.size
    _ = complaint("{whole[..at]}{inserted}{if is_cut { "" } else { whole[at..] }}")
  }
}
