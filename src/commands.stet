// What each command does to a database, and what it prints.
import ./database { Database, are_closed, has_unique_names, keeps_others }
import ./evaluate
import ./listing
import ./parser
import ./planner
import ./preview
import ./problem { Problem }
import ./query { is_answer, returns_nothing }
import ./table_csv { Sheet }
import ./tables {
  Entry, Filter, Mark, Row, RowId, Stored, Tables, are_removable, count_of_rows, keeps_rows,
  lost_protection, mark_at, passes, rows_left,
}
import ./why

// A command that changes a database.
pub type Change =
  | create(table: Text, columns: List<Text>)
  | insert(table: Text, entry: Entry)
  | load(table: Text, sheet: Sheet)
  | replace(table: Text, sheet: Sheet)  // `load --replace`
  | mark(table: Text, filters: List<Filter>, mark: Mark)
  | delete(table: Text, filters: List<Filter>)
  | define(source: Text)
  | forget(name: Text)
  | plan(name: Text)
  | commit(number: Int, code: Text)

// Whether the row is in the table of this name, and passes the filters.
spec fn is_picked(tables: Tables, row: Row, name: Str, filters: [Filter]) -> Bool {
  tables.find(name) == row.table and passes(tables.schemas[row.table], row, filters)
}

// Whether the change names this row, and asks for it to have the mark that it has.
spec fn asks_for(change: Change, tables: Tables, row: Row) -> Bool {
  schema = tables.schemas.get(row.table) else return false
  match change {
    :insert(name, entry) =>
      schema.name == name and entry.cells == row.cells and entry.mark == row.mark
    :load(name, sheet) | :replace(name, sheet) =>
      schema.name == name and sheet.gives_mark(schema, row)
    :mark(name, filters, new_mark) =>
      schema.name == name and passes(schema, row, filters) and new_mark == row.mark
    else => false
  }
}

// Every change goes through here. Returns what to print.
pub fn apply(edit database: Database, change: Change) -> Text {
  // No table is ever dropped or altered.
  claim (old database.tables.schemas).is_prefix_of(database.tables.schemas)

  // Only `delete`, `commit` and a replace remove rows. Any other change keeps each row's mark, and
  // protects each new row, unless it asks for another mark for that very row.
  claim if change is not (:delete(_, _) | :commit(_, _) | :replace(_, _)) {
    keeps_rows(old database.tables.rows, database.tables.rows)
      and every id, row in database.tables.rows {
        row.mark == mark_at(old database.tables.rows, id) or asks_for(change, database.tables, row)
      }
  }

  // `delete` and `commit` add no row and change no mark.
  claim if change is :delete(_, _) | :commit(_, _) {
    every row in database.tables.rows { (old database.tables.rows).has(row) }
  }

  // A protected row is never lost, and it's still protected unless I asked to give it a cost.
  claim every was in old database.tables.rows {
    if was.mark is :protected {
      any row in database.tables.rows {
        row.table == was.table
          and row.cells == was.cells
          and (row.mark is :protected or asks_for(change, database.tables, row))
      }
    }
  }

  // No load takes away a row's protection without naming that row.
  claim if succeeds and change is :load(_, _) | :replace(_, _) {
    every was in old database.tables.rows {
      was.mark is :removable(_)
        or database.tables.rows.has(was)
        or any row in database.tables.rows {
          lost_protection(was, row)
            and listing.shows(result, listing.row_line(database.tables, row))
        }
    }
  }

  // Nor does it name a row that wasn't protected, or that still is.
  claim before listing.row_line(_, row) {
    if change is :load(_, _) | :replace(_, _) {
      any was in old database.tables.rows { lost_protection(was, row) }
    }
  }

  // A replace never removes a row that the file has, or a row of another table, and changes no mark
  // that the file doesn't give.
  claim if succeeds and change is :replace(name, sheet) {
    sheet.spares_the_rest(old database.tables.rows, database.tables, name)
  }

  // It leaves its table no other row, and protects each new row unless the file gives it a cost.
  claim if succeeds and change is :replace(name, sheet) {
    sheet.is_all_of(old database.tables.rows, database.tables, name)
  }

  // If it's rejected or refused, it adds, marks and removes nothing.
  claim if fails and change is :replace(_, _) { database == old database }

  // Only `insert` and `load` add rows.
  claim change is :insert(_, _) | :load(_, _) | :replace(_, _)
    or database.tables.rows.size <= old database.tables.rows.size

  // `delete` removes the rows that I picked, and no others.
  claim if succeeds and change is :delete(name, filters) {
    every row in old database.tables.rows {
      database.tables.rows.has(row) != is_picked(old database.tables, row, name, filters)
    }
  }

  // `allow` and `protect` miss no row that I picked, and `insert` and `load` store theirs.
  claim if succeeds and change is :mark(name, filters, new_mark) {
    every row in database.tables.rows {
      if is_picked(database.tables, row, name, filters) { row.mark == new_mark }
    }
  }

  claim if succeeds and change is :insert(name, entry) {
    any row in database.tables.rows { database.tables.find(name) == row.table and entry.fits(row) }
  }

  claim if succeeds and change is :load(name, sheet) | :replace(name, sheet) {
    sheet.is_stored_in(database.tables, name)
  }

  // Only `define` and `forget` touch the saved queries.
  claim change is :define(_) | :forget(_) or database.queries == old database.queries

  // Each of those touches just the query that I named.
  claim if change is :forget(name) { keeps_others(old database.queries, database.queries, name) }
  claim if succeeds and change is :forget(name) and has_unique_names(old database.queries) {
    not database.queries.any(saved => saved.name == name)
  }

  claim if succeeds and change is :define(source) {
    defined = parser.parse(source, old database.tables)
    database.queries.has(defined)
      and keeps_others(old database.queries, database.queries, defined.name)
  }

  // Any change to the tables or the queries closes every plan, and only `plan` opens one.
  claim if database.tables != old database.tables or database.queries != old database.queries {
    are_closed(database.plans)
  }

  claim database.plans.size >= old database.plans.size and every at, saved in database.plans {
    saved is :outdated | :committed
      or (old database.plans).get(at) == saved
      or (change is :plan(_) and at == old database.plans.size)
  }

  // A new plan clears the query that I named, and its preview leaves nothing out.
  claim if succeeds and change is :plan(name) and database.plans.size > old database.plans.size {
    database.plans.last() is some(:open_with_code(cleared, removals, _))
      and database.queries.has(cleared)
      and cleared.name == name
      and returns_nothing(rows_left(database.tables.rows, removals), cleared)
      and preview.shows_all(result, database.tables, database.queries, name, removals)
  }

  // The code that's saved with those rows is the one that ends their preview, and is its digest.
  claim if succeeds and change is :plan(_) and database.plans.size > old database.plans.size {
    database.plans.last() is some(:open_with_code(_, _, code))
      and preview.gives_code(result, database.plans.size, code)
  }

  // If `plan` finds nothing to remove, the query that I named really does return nothing.
  claim if succeeds and change is :plan(name) and database.plans.size == old database.plans.size {
    any saved in database.queries {
      saved.name == name and returns_nothing(database.tables.rows, saved)
    }
  }

  // `commit` removes just the rows of the open plan whose number and code I gave, which clears that
  // plan's query.
  claim if succeeds and change is :commit(number, code) {
    (old database.plans).get(number - 1) is some(:open_with_code(cleared, removals, its_code))
      and code == its_code
      and database.tables.rows == rows_left(old database.tables.rows, removals)
      and returns_nothing(database.tables.rows, cleared)
  }

  // That code is all that such a plan needs, and a refused commit changes nothing.
  claim if change is :commit(number, code)
      and number >= 1
      and (old database.plans).get(number - 1) is some(:open_with_code(_, removals, its_code)) {
    succeeds == (code == its_code and are_removable(old database.tables.rows, removals))
  }

  claim if fails and change is :commit(_, _) { database == old database }

  match change {
    :create(table, columns) => create(edit database, table, columns)
    :insert(table, entry) => insert(edit database, table, entry)
    :load(table, sheet) => load(edit database, table, sheet)
    :replace(table, sheet) => load(edit database, table, sheet, is_replace: true)
    :mark(table, filters, new_mark) => mark(edit database, table, filters, new_mark)
    :delete(table, filters) => delete(edit database, table, filters)
    :define(source) => define(edit database, source)
    :forget(name) => forget(edit database, name)
    :plan(name) => plan(edit database, name)
    :commit(number, code) => commit(edit database, number, code)
  }
}

fn create(edit database: Database, name: Str, columns: [Text]) -> Text {
  _ = database.change_tables((edit tables) => tables.create(name, columns))
  "Created {name}.\n"
}

fn insert(edit database: Database, name: Str, entry: Entry) -> Text {
  table = database.tables.id_of(name)
  describe_stored(name, database.change_tables((edit tables) => tables.put(table, [entry])))
}

// A replace also removes the table's rows that the sheet doesn't have.
fn load(edit database: Database, name: Str, sheet: Sheet, is_replace: Bool = false) -> Text {
  is_new = database.tables.find(name) is none
  (stored, removed) = database.change_tables((edit tables) => if is_replace {
    table_csv.replace_rows(edit tables, name, sheet)
  } else {
    (table_csv.put(edit tables, name, sheet), 0)
  })

  counts = if is_new {
    "Created {name}, with {count_of_rows(stored.added)}.\n"
  } else if is_replace {
    "{describe_stored(name, stored)}Removed {count_of_rows(removed)} from {name}.\n"
  } else {
    describe_stored(name, stored)
  }

  with_lost_protections(counts, database.tables, stored.newly_removable)
}

// Ends a load's report with the rows that it took the protection from, if there are any.
fn with_lost_protections(counts: Str, tables: Tables, rows: [Row]) -> Text {
  proved require counts.ends_with("\n")
  claim every row in rows { listing.shows(result, listing.row_line(tables, row)) }

  if rows.is_empty() { return counts }
  var lines: List<Text> = ["{rows.size.with_noun("row is", "rows are")} no longer protected:"]
  for row in rows { lines.push(listing.row_line(tables, row)) }
  counts + listing.printable(lines)
}

fn describe_stored(name: Str, stored: Stored) -> Text {
  var report = "Added {count_of_rows(stored.added)} to {name}.\n"
  if stored.marked > 0 {
    report.add(
      "Changed the cost or protection of {stored.marked.with_noun("existing row", "existing rows")}.\n"
    )
  }

  report
}

// A filter that finds nothing is probably mistyped, and mustn't pass for having protected a row.
fn chosen_rows(tables: Tables, name: Str, filters: [Filter]) -> List<RowId> {
  ids = tables.select(tables.id_of(name), filters)
  if ids.is_empty() { fail Problem.invalid("no row of {name} matches") }
  ids
}

fn mark(edit database: Database, name: Str, filters: [Filter], new_mark: Mark) -> Text {
  ids = chosen_rows(database.tables, name, filters)
  database.change_tables((edit tables) => tables.mark(ids, new_mark))
  match new_mark {
    :protected => "Protected {count_of_rows(ids.size)}.\n"
    :removable(cost) => "Marked {count_of_rows(ids.size)} as removable, at a cost of {cost} each.\n"
  }
}

fn delete(edit database: Database, name: Str, filters: [Filter]) -> Text {
  // Every protected row is still there.
  claim every row in old database.tables.rows {
    row.mark is :removable(_) or database.tables.rows.has(row)
  }

  ids = chosen_rows(database.tables, name, filters)
  database.change_tables((edit tables) => { tables = tables.without(ids) })
  "Removed {count_of_rows(ids.size)}.\n"
}

pub fn show(database: Database, name: Str) -> Text {
  table_csv.format(database.tables, database.tables.id_of(name))
}

pub fn list_tables(database: Database) -> Text {
  var output = ""
  for table, schema in database.tables.schemas {
    rows = database.tables.rows.count(row => row.table == table)
    removable = database.tables.rows.count(row => row.table == table and row.mark is :removable(_))
    output.add(
      "{schema.name}({schema.columns.join(", ")}): {count_of_rows(rows)}, {removable.with_commas()} removable\n"
    )
  }

  output
}

fn define(edit database: Database, source: Str) -> Text {
  query = parser.parse(source, database.tables)
  if database.define(query) { "Replaced {query.name}.\n" } else { "Saved {query.name}.\n" }
}

fn forget(edit database: Database, name: Str) -> Text {
  database.forget(name)
  "Forgot {name}.\n"
}

pub fn list_queries(database: Database) -> Text {
  database.queries.map(query => "{query.source}\n").join("")
}

pub fn run(database: Database, name: Str) -> Text {
  query = database.query_named(name)
  answers = evaluate.answers(database.tables.rows, query)
  table_csv.format_result(query.columns, answers.keys().sorted())
}

pub fn explain(database: Database, name: Str, cells: [Text]) -> Text {
  // The rows that it shows exist, and by themselves give the query that I named the row that I
  // gave.
  claim if succeeds {
    any saved in database.queries {
      saved.name == name
        and any ids: List<RowId> { why.explains(result, database.tables, saved, cells, ids) }
    }
  }

  // It's refused only if that query doesn't return the row.
  claim if fails and database.query_named(name) returns saved {
    not is_answer(database.tables.rows, saved, cells)
  }

  why.explain(database.tables, database.query_named(name), cells)
}

fn plan(edit database: Database, name: Str) -> Text {
  query = database.query_named(name)
  chosen = planner.plan(database.tables, query)
  if chosen.removals.is_empty() {
    return "{name} returns no rows, so there's nothing to remove.\n"
  }

  shown = preview.report(database, name, chosen, database.next_plan_number())
  database.open_plan(query, chosen.removals, shown.code)
  shown.text
}

fn commit(edit database: Database, number: Int, code: Str) -> Text {
  "Committed plan {number}, and removed {count_of_rows(database.commit(number, code))}.\n"
}
