// What a query is, and what it means. The claims about plans are all stated in these terms.
part query/bookkeeping, query/match_rows, proofs/query

import ./tables { Row, RowId, TableId, rows_left }

pub type Term = variable(Size) | constant(Text) | anything

// Asks for a row of a table, and has a term for each of its columns. If it has `steps`, it asks for
// a route through the table instead, and has a term for each of the two ends.
pub data Atom { table: TableId, terms: List<Term>, steps: Steps? = none }

// A `*` may be empty, and a `+` may not. `further` has the value, if any, that every step needs in
// each column after the first two.
pub data Steps { may_be_empty: Bool, further: List<Text?> }

// Atoms that all have to hold. Its variables are numbered from 0, and the query's columns are
// first.
pub data Pattern { atoms: List<Atom>, variable_count: Size }

// Returns a row for each match of each pattern, without repeats. `source` is what the user wrote.
pub data Query { name: Text, columns: List<Text>, patterns: List<Pattern>, source: Text }

// Rows that lead from one value to another. Each steps from its first column to its second.
pub data Route { from: Text, rows: List<RowId>, to: Text }

// What makes one atom hold.
pub type Support = row(RowId) | route(Route)

// A support for each atom of a pattern, and a value for each of its variables.
pub data Match { supports: List<Support>, values: List<Text> }

pub fn Term.accepts(self, cell: Str, values: [Text]) -> Bool {
  match self {
    :variable(variable) => variable < values.size and values[variable] == cell
    :constant(text) => text == cell
    :anything => true
  }
}

pub fn Atom.accepts(self, row: Row, values: [Text]) -> Bool {
  @steps is none
    and row.table == @table
    and row.cells.size == @terms.size
    and every column in 0..@terms.size { @terms[column].accepts(row.cells[column], values) }
}

// Whether the atom asks for a route, and that route may use this row.
pub fn Atom.is_step(self, row: Row) -> Bool {
  @steps is some(steps)
    and row.table == @table
    and row.cells.size == 2 + steps.further.size
    and every at in 0..steps.further.size {
      if steps.further[at] is some(text) { text == row.cells[2 + at] } else { true }
    }
}

// Whether the atom is a route with a `*`.
pub fn Atom.may_be_empty(self) -> Bool { @steps is some(steps) and steps.may_be_empty }

// Whether the route is made of the atom's steps. The terms at its ends aren't looked at.
pub fn Atom.is_route(self, rows: [Row], route: Route) -> Bool {
  ids = route.rows
  if ids.is_empty() { return @may_be_empty() and route.from == route.to }
  (ids.all(id => id < rows.size and @is_step(rows[id])))
    and rows[ids[0]].cells[0] == route.from
    and (every at in 1..ids.size { rows[ids[at - 1]].cells[1] == rows[ids[at]].cells[0] })
    and rows[ids[ids.size - 1]].cells[1] == route.to
}

pub fn Atom.holds(self, rows: [Row], support: Support, values: [Text]) -> Bool {
  match support {
    :row(id) => id < rows.size and @accepts(rows[id], values)
    :route(route) => @is_route(rows, route)
      and @terms.size == 2
      and @terms[0].accepts(route.from, values)
      and @terms[1].accepts(route.to, values)
  }
}

pub fn is_match(rows: [Row], pattern: Pattern, found: Match) -> Bool {
  found.supports.size == pattern.atoms.size
    and found.values.size == pattern.variable_count
    and every at in 0..pattern.atoms.size {
      pattern.atoms[at].holds(rows, found.supports[at], found.values)
    }
}

// Whether these cells are a row of the query's result.
pub spec fn is_answer(rows: [Row], query: Query, cells: [Text]) -> Bool {
  cells.size == query.columns.size and any pattern in query.patterns {
    any found: Match {
      is_match(rows, pattern, found) and cells.is_prefix_of(found.values)
    }
  }
}

// Whether the query returns these cells now, and won't once the removals are made.
pub spec fn is_lost(rows: [Row], removals: [RowId], query: Query, cells: [Text]) -> Bool {
  is_answer(rows, query, cells) and not is_answer(rows_left(rows, removals), query, cells)
}

pub spec fn returns_nothing(rows: [Row], query: Query) -> Bool {
  every pattern in query.patterns {
    every found: Match { not is_match(rows, pattern, found) }
  }
}

// No proof calls the two lemmas below. Each checks the definitions above, which every other claim
// takes on trust, so no other claim covers it.

// This backs the rule that a query misses no route, however long. The claims on a search say that
// it finds whatever `is_route` accepts, and would still hold if that had a limit on its length.
pub proof fn routes_join(rows: [Row], atom: Atom, first: Route, second: Route, whole: Route) {
  require atom.is_route(rows, first), atom.is_route(rows, second), first.to == second.from
  require whole.from == first.from, whole.rows == first.rows + second.rows, whole.to == second.to
  claim atom.is_route(rows, whole)
}

// This backs the rule that a preview shows exactly what the other saved queries will lose. That is
// a plan's whole effect on them, because removing rows never adds to a result.
pub proof fn nothing_is_gained(rows: [Row], removals: [RowId], query: Query, cells: [Text]) {
  claim if is_answer(rows_left(rows, removals), query, cells) { is_answer(rows, query, cells) }

  answer_stays(rows_left(rows, removals), rows, query, cells)
}
