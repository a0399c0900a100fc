// What each command does to a database, and what it prints.
import ./database { Database }
import ./tables { Entry, Mark }

pub fn create(edit database: Database, name: Str, columns: [Text]) -> Text {
  _ = database.change_tables((edit tables) => tables.create(name, columns))
  "Created {name}.\n"
}

pub fn insert(edit database: Database, name: Str, cells: [Text], mark: Mark?) -> Text {
  table = database.tables.id_of(name)
  entry = Entry { cells: copy cells, mark }
  added = database.change_tables((edit tables) => tables.put(table, [entry]))
  if added == 1 { "Added 1 row.\n" } else { "That row was already there.\n" }
}

pub fn list_tables(database: Database) -> Text {
  var output = ""
  for table, schema in database.tables.schemas {
    rows = database.tables.rows.count(row => row.table == table)
    removable = database.tables.rows.count(row => row.table == table and row.mark is :removable(_))
    output.add(
      "{schema.name}({schema.columns.join(", ")}): {count_of_rows(rows)}, {removable.with_commas()} removable\n"
    )
  }

  output
}

fn count_of_rows(count: Int) -> Text { count.with_noun("row", "rows") }
