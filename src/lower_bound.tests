import ./model { ModelAtom, ModelRow, World }
import ./parser

// Row 0 matches with row 1, which is protected, and with row 2. It doesn't match with row 3.
fn bound(shares: [Share]) -> i128? {
  world = World {
    widths: [1, 2],
    rows: [
      ModelRow { table: 0, cells: ["a"], cost: 5 },
      ModelRow { table: 1, cells: ["a", "1"], cost: none },
      ModelRow { table: 1, cells: ["a", "2"], cost: 2 },
      ModelRow { table: 1, cells: ["b", "1"], cost: 9 },
    ],
    patterns: [[ModelAtom { table: 0, words: ["x"] }, ModelAtom { table: 1, words: ["x", "_"] }]],
  }

  stored = world.stored()
  shown_by(shares, stored.rows, parser.parse(world.source(), stored).patterns[0])
}

fn share(rows: [RowId], amount: Cost) -> Share {
  Share { rows: rows.map(id => List.filled(1, id)), amount }
}

test "shares that fit the costs are added up" {
  expect bound([]) == 0
  expect bound([share([0, 1], 3), share([0, 2], 2)]) == 5
}

test "a row can't be charged more than it costs" {
  expect bound([share([0, 2], 3)]) is none
  expect bound([share([0, 1], 4), share([0, 2], 2)]) is none
}

test "a share has to be a match" {
  expect bound([share([0, 3], 1)]) is none
  expect bound([share([1, 0], 1)]) is none
  expect bound([share([0], 1)]) is none
  expect bound([share([0, 9], 1)]) is none
}
