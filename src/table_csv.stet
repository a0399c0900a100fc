// A table as CSV. The first row names the columns, and one extra column may hold the marks.
import csv
import ./problem { Problem }
import ./tables {
  Cost, Entry, Mark, Row, Schema, Stored, TableId, Tables, cost_column, keeps_rows,
  lists_lost_protections, mark_at,
}

// The contents of a CSV file, apart from the column of marks, which has gone into the entries.
pub data Sheet { columns: List<Text>, entries: List<Entry> }

pub fn parse(text: Str) -> Sheet {
  read_sheet(text) catch csv.ParseError(error) {
    fail Problem.invalid("line {error.line}: {error.kind.message()}")
  }
}

fn read_sheet(text: Str) -> Sheet {
  var reader = csv.named_reader(text, ','), entries = List<Entry>()
  mark_position = reader.names.find(cost_column)
  while reader.next() {
    var entry = Entry { cells: reader.row }
    if mark_position is some(at) {
      entry.mark = parse_mark(entry.cells.remove(at))
        else fail Problem.invalid("line {reader.line}: {bad_mark}")
    }

    entries.push(entry)
  }

  Sheet { columns: reader.names.filter(name => name != cost_column), entries }
}

const bad_mark = "{cost_column} has to be a whole number from 0 up, the word protected, or empty"

fn parse_mark(cell: Str) -> Mark? {
  if cell is "" | "protected" { return :protected }
  :removable(try Cost.of(try cell.to_int()))
}

// Whether this line of the sheet has the row's values, under the same names.
pub spec fn Sheet.names_row(self, entry: Entry, schema: Schema, row: Row) -> Bool {
  row.cells.size == schema.columns.size and every at, column in schema.columns {
    @columns.find(column) is some(position) and entry.cells.get(position) == row.cells[at]
  }
}

pub spec fn Sheet.gives_mark(self, schema: Schema, row: Row) -> Bool {
  any entry in @entries { @names_row(entry, schema, row) and entry.mark == row.mark }
}

spec fn Sheet.has_row(self, schema: Schema, row: Row) -> Bool {
  any entry in @entries { @names_row(entry, schema, row) }
}

// Whether each line is a row of the table with this name, and has the mark that it gives.
pub spec fn Sheet.is_stored_in(self, tables: Tables, name: Str) -> Bool {
  tables.find(name) is some(table) and every entry in @entries {
    any row in tables.rows {
      row.table == table
        and @names_row(entry, tables.schemas[table], row)
        and (entry.mark is none or entry.mark == row.mark)
    }
  }
}

// Whether the row is in the table with this name, and the sheet doesn't have it.
spec fn Sheet.leaves_out(self, tables: Tables, name: Str, row: Row) -> Bool {
  tables.find(name) == row.table and not @has_row(tables.schemas[row.table], row)
}

// Whether the row is in the table with this name, and the sheet gives it the mark that it has.
spec fn Sheet.marks(self, tables: Tables, name: Str, row: Row) -> Bool {
  tables.schemas.get(row.table) is some(schema) and schema.name == name and @gives_mark(schema, row)
}

// Whether each earlier row is still there, unless the sheet leaves it out of the table with this
// name. It has the same mark, unless the sheet gives it another.
pub spec fn Sheet.spares_the_rest(self, before: [Row], tables: Tables, name: Str) -> Bool {
  every was in before {
    @leaves_out(tables, name, was) or any row in tables.rows {
      row.table == was.table
        and row.cells == was.cells
        and (row.mark == was.mark or @marks(tables, name, row))
    }
  }
}

// Whether the table with this name has no row besides the sheet's. Any row that wasn't there before
// is protected, unless the sheet gives it a cost.
pub spec fn Sheet.is_all_of(self, before: [Row], tables: Tables, name: Str) -> Bool {
  every row in tables.rows {
    not @leaves_out(tables, name, row)
      and (before.has(row) or row.mark is :protected or @marks(tables, name, row))
  }
}

// Stores a sheet's rows, in a new table if need be.
pub fn put(edit tables: Tables, name: Str, sheet: Sheet) -> Stored {
  claim (old tables.schemas).is_prefix_of(tables.schemas)
    and keeps_rows(old tables.rows, tables.rows)
  claim every id, row in tables.rows {
    row.mark == mark_at(old tables.rows, id)
      or (tables.schemas.get(row.table) is some(schema)
        and schema.name == name
        and sheet.gives_mark(schema, row))
  }

  claim if succeeds { sheet.is_stored_in(tables, name) }
  claim if succeeds {
    lists_lost_protections(old tables.rows, tables.rows, result.newly_removable)
  }

  table = tables.find(name) else tables.create(name, sheet.columns)
  tables.put(table, sheet.entries_for(tables.schemas[table]))
}

// Stores a sheet's rows, and removes the table's other rows. Returns what it stored, and how many
// rows it removed.
pub fn replace_rows(edit tables: Tables, name: Str, sheet: Sheet) -> (Stored, Int) {
  claim (old tables.schemas).is_prefix_of(tables.schemas)
  claim if succeeds { sheet.is_stored_in(tables, name) }
  claim if succeeds { sheet.spares_the_rest(old tables.rows, tables, name) }
  claim if succeeds { sheet.is_all_of(old tables.rows, tables, name) }
  claim if succeeds {
    lists_lost_protections(old tables.rows, tables.rows, result.0.newly_removable)
  }

  stored = put(edit tables, name, sheet)
  table = tables.id_of(name)
  ended = tables.select_others(table, sheet.entries_for(tables.schemas[table]))
  tables = tables.without(ended) catch problem {
    fail Problem.refused(
      "{problem.message()}, and the file doesn't have it. Add it to the file, or give it a cost with allow"
    )
  }

  (stored, ended.size)
}

// The sheet's entries, with their values in the order of the table's columns.
fn Sheet.entries_for(self, schema: Schema) -> List<Entry> {
  claim if succeeds {
    result.size == @entries.size and every at, entry in @entries {
      result[at].mark == entry.mark and every row: Row {
        @names_row(entry, schema, row) == (row.cells == result[at].cells)
      }
    }
  }

  columns = schema.columns
  positions = columns.filter_map(column => @columns.find(column))
  if positions.size != columns.size or @columns.size != columns.size {
    fail Problem.invalid(
      "the first line has to name the columns of {schema.name}: {columns.join(", ")}"
    )
  }

  @entries.map(entry => {
    Entry { cells: positions.map(at => copy entry.cells[at]), mark: entry.mark }
  })
}

pub fn format(tables: Tables, table: TableId) -> Text {
  var writer = csv.Writer.for_programs(',', line_ending: :lf)
  writer.write_row(tables.schemas[table].columns + [cost_column])
  for row in tables.rows {
    if row.table == table { writer.write_row(row.cells + [format_mark(row.mark)]) }
  }

  writer.take_text()
}

pub fn format_result(columns: [Text], rows: [List<Text>]) -> Text {
  var writer = csv.Writer.for_programs(',', line_ending: :lf)
  writer.write_row(columns)
  for row in rows { writer.write_row(row) }
  writer.take_text()
}

fn format_mark(mark: Mark) -> Text {
  match mark {
    :protected => "protected"
    :removable(cost) => "{cost}"
  }
}
