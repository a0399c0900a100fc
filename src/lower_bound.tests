import ./model { ModelAtom, ModelRow, World }

// Checks a flow through the graph of one world against the rows of another. It has an amount for
// each row, and every free link carries `free`.
fn bound(amounts: [i128], drawn: World, real: World, free: i128 = 0) -> i128? {
  (stored, query) = drawn.loaded()
  graph = MatchGraph.of(stored.rows, query)
  flows = graph.links.map(link => if link.kind is :row(id) { amounts[id] } else { free })
  (real_tables, real_query) = real.loaded()
  shown_by(flows, graph, real_tables.rows, real_query.patterns[0])
}

// Row 0 matches with row 1, which is protected, and with row 2. It doesn't match with row 3.
fn fork() -> World {
  World {
    widths: [1, 2],
    rows: [
      ModelRow { table: 0, cells: ["a"], cost: 5 },
      ModelRow { table: 1, cells: ["a", "1"], cost: none },
      ModelRow { table: 1, cells: ["a", "2"], cost: 2 },
      ModelRow { table: 1, cells: ["b", "1"], cost: 9 },
    ],
    patterns: [[ModelAtom { table: 0, words: ["x"] }, ModelAtom { table: 1, words: ["x", "_"] }]],
  }
}

test "flows that fit the costs are added up" {
  expect bound([0, 0, 0], fork(), fork()) == 0
  expect bound([5, 3, 2], fork(), fork()) == 5
}

test "a row can't be charged more than it costs, or less than nothing" {
  expect bound([3, 0, 3], fork(), fork()) is none
  expect bound([6, 4, 2], fork(), fork()) is none
  expect bound([5, 6, -1], fork(), fork()) is none
}

test "only the source makes flow" { expect bound([4, 3, 2], fork(), fork()) is none }

test "a path has to be a match" {
  var real = fork()
  match each(0..3) {
    0 => real.rows.swap(1, 3)
    1 => real.rows.swap(0, 1)
    else => real.patterns[0].push(ModelAtom { table: 0, words: ["_"] })
  }

  expect bound([1, 1, 0], fork(), real) is none
}

// The route from 0 to 3 has a loop from 1 to 2 and back.
fn detour(sign: Str) -> World {
  var rows: List<ModelRow> = [ModelRow { table: 0, cells: ["3"], cost: 5 }]
  for pair in ["01", "13", "12", "21"] {
    rows.push(ModelRow { table: 1, cells: [pair[..1], pair[1..]], cost: 5 })
  }

  atoms = [ModelAtom { table: 1, words: ["0", "x"], sign }, ModelAtom { table: 0, words: ["x"] }]
  World { widths: [1, 2], rows, patterns: [atoms] }
}

test "flow that goes round a loop adds nothing" {
  expect bound([2, 2, 2, 3, 3], detour("*"), detour("*"), free: 2) == 2
}

test "a route's steps have to meet" {
  var real = detour("*")
  real.rows[2].cells[each(0, 1)] = "4"
  expect bound([2, 2, 2, 0, 0], detour("*"), real, free: 2) is none
}

test "only a * may be empty" {
  var drawn = detour("*")
  drawn.rows[0].cells[0] = "0"
  expect bound([2, 0, 0, 0, 0], drawn, drawn, free: 2) == 2
  expect bound([2, 0, 0, 0, 0], drawn, World { ..drawn, patterns: detour("+").patterns }, free: 2)
    is none
}
