import ./tables { Entry }

const version_1: [u8] = embed "samples/version_1.database"

fn sample() -> Database {
  var database = Database.empty()
  database.change_tables((edit tables) => {
    table = tables.create("t", ["a"])
    _ = tables.put(table, [Entry { cells: ["x"], mark: :removable(2) }])
  })

  database
}

test "a database reads back as it was saved" { expect decode(encode(sample())) == sample() }

test "a change to any byte, or a cut at any length, is noticed" {
  contents = encode(sample())
  for at in 0..contents.size {
    var damaged = copy contents
    damaged[at] ^= 1
    expect decode(damaged) is none
    expect decode(contents[..at]) is none
  }
}

test "a database is written just as the first version wrote it" {
  expect encode(database_in(version_1)) == version_1
}
