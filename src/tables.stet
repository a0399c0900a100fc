// The source tables. Each is a set of rows of text, and each row is protected or has a cost.
import bytes { Bytes }
import ./problem { Problem }

pub type Cost = Int where it >= 0
pub type Mark = protected | removable(Cost)

// A position in `Tables.schemas`. Tables are never dropped, so it stays valid.
pub type TableId = Size

// A position in `Tables.rows`. It's only valid until a row is removed.
pub type RowId = Size

pub data Schema { name: Text, columns: List<Text> }
pub data Row { table: TableId, cells: List<Text>, mark: Mark }

// A row to store. With no mark, a new row is protected and an existing one keeps its mark.
pub data Entry { cells: List<Text>, mark: Mark? = none }

// How many entries were new rows, and how many gave an existing row a different mark.
// `newly_removable` has those of them that were protected, as they are now and in the table's
// order.
pub data Stored { added: Int, marked: Int, newly_removable: List<Row> = [] }

// Picks the rows that have this value in this column.
pub data Filter { column: Text, value: Text }

// The rows of all tables share one list, so that a plan can name any row by one number.
pub type Tables { pub readonly schemas: List<Schema> = [], pub readonly rows: List<Row> = [] }

pub Tables is Bytes

// The heading under which a table's marks are loaded and shown.
pub const cost_column: Str = "removal_cost"

pub const name_bytes = ascii_set_where(c => c is 'a'..='z' | 'A'..='Z' | '0'..='9' | '_')

pub fn is_name(word: Str) -> Bool {
  word.get(0) is some(first) and first.is_letter() and word.bytes.all(c => name_bytes.has(c))
}

pub fn Tables.empty() -> Tables { Tables {} }

pub fn Tables.find(self, name: Str) -> TableId? { @schemas.find_where(each => each.name == name) }

pub fn Tables.id_of(self, name: Str) -> TableId {
  @find(name) else fail Problem.invalid("there's no table named {name}")
}

// Whether this is a value in any row, or the name of any column.
pub fn Tables.has_text(self, text: Str) -> Bool {
  @rows.any(row => row.cells.has(text)) or @schemas.any(schema => schema.columns.has(text))
}

// Every row is still in its place, though its mark may have changed, and new ones may follow.
pub spec fn keeps_rows(before: [Row], after: [Row]) -> Bool {
  before.size <= after.size and every id in 0..before.size {
    after[id].table == before[id].table and after[id].cells == before[id].cells
  }
}

pub fn Tables.create(edit self, name: Str, columns: [Text]) -> TableId {
  claim @rows == old @rows and (old @schemas).is_prefix_of(@schemas)
  claim if succeeds { @find(name) == result }

  if not is_name(name) {
    fail Problem.invalid("a table's name is a letter, and then letters, digits or underscores")
  }

  if @find(name) is not none { fail Problem.invalid("there's already a table named {name}") }
  if columns.is_empty() { fail Problem.invalid("a table needs at least one column") }
  if Set.of(columns).size < columns.size { fail Problem.invalid("a column's name is repeated") }
  if columns.has(cost_column) { fail Problem.invalid("the name {cost_column} is reserved") }

  // A filter is written COLUMN=VALUE.
  if columns.any(column => column.is_empty() or column.has('=')) {
    fail Problem.invalid("a column's name can't be empty, or have = in it")
  }

  @schemas.push(Schema { name, columns: copy columns })
  @schemas.size - 1
}

// A row that isn't there yet counts as protected.
pub spec fn mark_at(rows: [Row], id: Int) -> Mark {
  if 0 <= id < rows.size { rows[id].mark } else { :protected }
}

// Whether a row that was protected has become this one, which has a cost.
pub spec fn lost_protection(was: Row, row: Row) -> Bool {
  was == Row { ..row, mark: :protected } and row.mark is :removable(_)
}

// Whether these are just the rows that were protected before, and have a cost after.
pub spec fn lists_lost_protections(before: [Row], after: [Row], listed: [Row]) -> Bool {
  (every was in before {
    was.mark is :removable(_) or after.has(was) or any row in listed { lost_protection(was, row) }
  })
    and every row in listed {
      after.has(row) and any was in before { lost_protection(was, row) }
    }
}

pub spec fn Entry.fits(self, row: Row) -> Bool {
  row.cells == @cells and (@mark is none or @mark == row.mark)
}

pub fn Tables.put(edit self, table: TableId, take entries: List<Entry>) -> Stored {
  claim @schemas == old @schemas and keeps_rows(old @rows, @rows)

  // A row keeps its mark, and a new one is protected, unless an entry for it gives another mark.
  claim every id, row in @rows {
    row.mark == mark_at(old @rows, id)
      or (row.table == table and (old entries).has(Entry { cells: row.cells, mark: row.mark }))
  }

  // Each entry is stored, with the mark that it gives.
  claim if succeeds {
    every entry in old entries {
      any row in @rows { row.table == table and entry.fits(row) }
    }
  }

  claim if succeeds {
    lists_lost_protections(old @rows, @rows, result.newly_removable)
  }

  schema = @schemas[table]
  var marks = Map<List<Text>, Mark?>()
  for at, entry in take entries {
    invariant every cells, mark in marks { (old entries).has(Entry { cells, mark }) }
    invariant every done in (old entries)[..at] { marks.get(done.cells) == some(done.mark) }

    if entry.cells.size != schema.columns.size {
      fail Problem.invalid(
        "a row of {schema.name} has {schema.columns.size.with_noun("value", "values")}"
      )
    }

    if marks.get(entry.cells) is some(earlier) and earlier != entry.mark {
      fail Problem.invalid(
        "{describe(schema.name, entry.cells)} is given twice, with different costs"
      )
    }

    marks[entry.cells] = entry.mark
  }

  var existing = Set<List<Text>>(), marked = 0, newly_removable = List<Row>()
  for at, edit row in @rows {
    invariant @rows.size == old @rows.size
    invariant every id in 0..@rows.size {
      @rows[id] == if id < at { remarked((old @rows)[id], table, marks) } else { (old @rows)[id] }
    }

    invariant every cells in existing {
      any id in 0..at { @rows[id].table == table and @rows[id].cells == cells }
    }

    invariant lists_lost_protections((old @rows)[..at], @rows[..at], newly_removable)

    if row.table == table and marks.get(row.cells) is some(given) {
      if given is some(mark) and mark != row.mark {
        if row.mark is :protected { newly_removable.push(Row { ..row, mark }) }
        row.mark = mark
        marked += 1
      }

      existing.add(row.cells)
    }
  }

  spec updated = @rows
  for cells, mark in marks {
    invariant updated.is_prefix_of(@rows)
    invariant every id in updated.size..@rows.size {
      @rows[id].table == table
        and marks.get(@rows[id].cells) is some(given)
        and @rows[id].mark == (given else :protected)
    }

    invariant every key, given in marks {
      _rest.has(key)
        or existing.has(key)
        or @rows.has(Row { table, cells: key, mark: given else :protected })
    }

    if not existing.has(cells) { @rows.push(Row { table, cells, mark: mark else :protected }) }
  }

  Stored { added: marks.size - existing.size, marked, newly_removable }
}

spec fn remarked(row: Row, table: TableId, marks: Map<List<Text>, Mark?>) -> Row {
  if row.table == table and marks.get(row.cells) is some(some(mark)) {
    Row { ..row, mark }
  } else {
    row
  }
}

pub spec fn passes(schema: Schema, row: Row, filters: [Filter]) -> Bool {
  every filter in filters {
    schema.columns.find(filter.column) is some(column) and row.cells.get(column) == filter.value
  }
}

// Returns the rows of a table that pass every filter.
pub fn Tables.select(self, table: TableId, filters: [Filter]) -> List<RowId> {
  claim if succeeds {
    every id: RowId {
      result.has(id)
        == (id < @rows.size
          and @rows[id].table == table
          and passes(@schemas[table], @rows[id], filters))
    }
  }

  schema = @schemas[table]
  var wanted = List<(Size, Str)>()
  for at, filter in filters {
    invariant wanted.size == at and every done in 0..at {
      schema.columns.find(filters[done].column) == wanted[done].0
        and wanted[done].1 == filters[done].value
    }

    column = schema.columns.find(filter.column)
      else fail Problem.invalid("{schema.name} has no column named {filter.column}")
    wanted.push((column, filter.value))
  }

  var found = List<RowId>()
  for id, row in @rows {
    if row.table == table and wanted.all(((column, value)) => row.cells[column] == value) {
      found.push(id)
    }
  }

  found
}

// Returns the rows of a table that none of the entries names.
pub fn Tables.select_others(self, table: TableId, entries: [Entry]) -> List<RowId> {
  claim every id: RowId {
    result.has(id)
      == (id < @rows.size
        and @rows[id].table == table
        and every entry in entries { entry.cells != @rows[id].cells })
  }

  named = Set.of(entries.map(entry => copy entry.cells))
  var found = List<RowId>()
  for id, row in @rows {
    if row.table == table and not named.has(row.cells) { found.push(id) }
  }

  found
}

pub fn Tables.mark(edit self, ids: [RowId], mark: Mark) {
  claim @schemas == old @schemas and @rows.size == old @rows.size
  claim every id, row in old @rows {
    @rows[id] == if ids.has(id) { Row { ..row, mark } } else { row }
  }

  for id in ids { @rows[id].mark = mark }
}

pub spec fn are_removable(rows: [Row], ids: [RowId]) -> Bool {
  every id in ids { id < rows.size and rows[id].mark is :removable(_) }
}

pub spec fn total_cost(rows: [Row], ids: [RowId]) -> Int {
  ids.sum(id => if id < rows.size and rows[id].mark is :removable(cost) { Int(cost) } else { 0 })
}

// The rows that aren't listed, in their order.
pub spec fn rows_left(rows: [Row], ids: [RowId]) -> [Row] {
  claim result.size <= rows.size
  claim if ids.is_empty() { result == rows }
  claim every id, row in rows { ids.has(id) or result.has(row) }
  claim every row in result {
    any id, was in rows { was == row and not ids.has(id) }
  }

  last = rows.last() else return []
  earlier = rows_left(rows[..rows.size - 1], ids)
  if any id in ids { id == rows.size - 1 } { earlier } else { earlier + [last] }
}

// Returns the tables as they'd be without these rows. This is the only code that removes a row.
pub fn Tables.without(self, ids: [RowId]) -> Tables {
  // Just the listed rows go, and only if none of them is protected.
  claim succeeds == are_removable(@rows, ids)
  claim if succeeds {
    result.rows == rows_left(@rows, ids) and result.schemas == @schemas
  }

  // Whatever is asked for, every protected row is still there.
  claim if succeeds {
    every row in @rows { row.mark is :removable(_) or result.rows.has(row) }
  }

  for id in ids {
    if @rows[id].mark is :protected { fail Problem.refused("{@describe_row(id)} is protected") }
  }

  listed = Set.of(ids)
  var rows = List<Row>()
  for id, row in @rows {
    invariant rows == rows_left(@rows[..id], ids)

    if not listed.has(id) { rows.push(row) }
  }

  Tables { schemas: copy @schemas, rows }
}

// Writes a row as a query would, as in `assigned("ann", "clerk")`.
pub fn Tables.describe_row(self, id: RowId) -> Text {
  describe(@schemas[@rows[id].table].name, @rows[id].cells)
}

pub fn describe(name: Str, cells: [Text]) -> Text {
  quoted = cells.map(cell => "\"{cell.replace("\"", "\"\"")}\"")
  "{name}({quoted.join(", ")})"
}

pub fn count_of_rows(count: Int) -> Text { count.with_noun("row", "rows") }
