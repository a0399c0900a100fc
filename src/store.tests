import ./tables { Entry }

const version_1: [u8] = embed "samples/version_1.database"

// The same database, now that each atom of a saved query says whether it's a route.
const version_1_resaved: [u8] = embed "samples/version_1_resaved.database"

fn sample() -> Database {
  var database = Database.empty()
  database.change_tables((edit tables) => {
    table = tables.create("t", ["a"])
    _ = tables.put(table, [Entry { cells: ["x"], mark: :removable(2) }])
  })

  database
}

test "a database reads back as it was saved" { expect decode(encode(sample())) == sample() }

test "a change to any byte, or a cut at any length, is noticed" {
  contents = encode(sample())
  for at in 0..contents.size {
    var damaged = copy contents
    damaged[at] ^= 1
    expect decode(damaged) is none
    expect decode(contents[..at]) is none
  }
}

test "the first version's database is saved again with nothing lost, in just these bytes" {
  expect encode(database_in(version_1)) == version_1_resaved
  expect database_in(version_1_resaved) == database_in(version_1)
}
