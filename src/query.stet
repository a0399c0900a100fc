// What a query is, and what it means. The claims about plans are all stated in these terms.
import ./tables { Row, RowId, TableId, rows_left }

pub type Term = variable(Size) | constant(Text) | anything

// Asks for a row of a table, and has a term for each of its columns. If it has `steps`, it asks for
// a route through the table instead, and has a term for each of the two ends.
pub data Atom { table: TableId, terms: List<Term>, steps: Steps? = none }

// A `*` may be empty, and a `+` may not. `further` has the value, if any, that every step needs in
// each column after the first two.
pub data Steps { may_be_empty: Bool, further: List<Text?> }

// Atoms that all have to hold. Its variables are numbered from 0, and the query's columns are
// first.
pub data Pattern { atoms: List<Atom>, variable_count: Size }

// Returns a row for each match of each pattern, without repeats. `source` is what the user wrote.
pub data Query { name: Text, columns: List<Text>, patterns: List<Pattern>, source: Text }

// Rows that lead from one value to another. Each steps from its first column to its second.
pub data Route { from: Text, rows: List<RowId>, to: Text }

// What makes one atom hold.
pub type Support = row(RowId) | route(Route)

// A support for each atom of a pattern, and a value for each of its variables.
pub data Match { supports: List<Support>, values: List<Text> }

pub fn Term.accepts(self, cell: Str, values: [Text]) -> Bool {
  match self {
    :variable(variable) => variable < values.size and values[variable] == cell
    :constant(text) => text == cell
    :anything => true
  }
}

pub fn Atom.accepts(self, row: Row, values: [Text]) -> Bool {
  @steps is none
    and row.table == @table
    and row.cells.size == @terms.size
    and every column in 0..@terms.size { @terms[column].accepts(row.cells[column], values) }
}

// Whether the atom asks for a route, and that route may use this row.
pub fn Atom.is_step(self, row: Row) -> Bool {
  @steps is some(steps)
    and row.table == @table
    and row.cells.size == 2 + steps.further.size
    and every at in 0..steps.further.size {
      if steps.further[at] is some(text) { text == row.cells[2 + at] } else { true }
    }
}

// Whether the atom is a route with a `*`.
pub fn Atom.may_be_empty(self) -> Bool { @steps is some(steps) and steps.may_be_empty }

// Whether the route is made of the atom's steps. The terms at its ends aren't looked at.
pub fn Atom.is_route(self, rows: [Row], route: Route) -> Bool {
  ids = route.rows
  if ids.is_empty() { return @may_be_empty() and route.from == route.to }
  (ids.all(id => id < rows.size and @is_step(rows[id])))
    and rows[ids[0]].cells[0] == route.from
    and (every at in 1..ids.size { rows[ids[at - 1]].cells[1] == rows[ids[at]].cells[0] })
    and rows[ids[ids.size - 1]].cells[1] == route.to
}

// However long a route is, it's still one when another goes on from where it ends.
pub proof fn routes_join(rows: [Row], atom: Atom, first: Route, second: Route, whole: Route) {
  require atom.is_route(rows, first), atom.is_route(rows, second), first.to == second.from
  require whole.from == first.from, whole.rows == first.rows + second.rows, whole.to == second.to
  claim atom.is_route(rows, whole)
}

pub fn Atom.holds(self, rows: [Row], support: Support, values: [Text]) -> Bool {
  match support {
    :row(id) => id < rows.size and @accepts(rows[id], values)
    :route(route) => @is_route(rows, route)
      and @terms.size == 2
      and @terms[0].accepts(route.from, values)
      and @terms[1].accepts(route.to, values)
  }
}

pub fn is_match(rows: [Row], pattern: Pattern, found: Match) -> Bool {
  found.supports.size == pattern.atoms.size
    and found.values.size == pattern.variable_count
    and every at in 0..pattern.atoms.size {
      pattern.atoms[at].holds(rows, found.supports[at], found.values)
    }
}

pub spec fn Support.has_row(self, id: RowId) -> Bool {
  match self {
    :row(own) => own == id
    :route(route) => route.rows.has(id)
  }
}

pub spec fn Match.has_row(self, id: RowId) -> Bool {
  any support in @supports { support.has_row(id) }
}

// Lists the rows of each atom in turn. A row that's used twice is listed twice.
pub fn Match.rows(self) -> List<RowId> {
  claim every id: RowId { result.has(id) == @has_row(id) }

  var ids = List<RowId>()
  for support in @supports {
    match support {
      :row(id) => ids.push(id)
      :route(route) => ids.extend(route.rows)
    }
  }

  ids
}

// Returns the match in which each atom has these rows, if there is one.
pub fn Match.of(rows: [Row], pattern: Pattern, rows_by_atom: [List<RowId>]) -> Match? {
  claim if result is some(found) { is_match(rows, pattern, found) }

  if rows_by_atom.size != pattern.atoms.size { return none }
  var known: List<Str?> = List.filled(pattern.variable_count, none)
  for at, atom in pattern.atoms {
    first = rows_by_atom[at].first() else continue
    last = rows_by_atom[at].last() else continue
    for column, term in atom.terms {
      row = try rows.get(if column == 0 { first } else { last })
      if term is :variable(variable) { known[variable] = try row.cells.get(column) }
    }
  }

  var supports = List<Support>()
  for at, atom in pattern.atoms {
    ids = rows_by_atom[at]
    if atom.steps is none {
      [id] = ids else return none
      supports.push(:row(id))
    } else if ids.is_empty() {
      // Its ends are equal, and the other atoms have given at least one of them a value.
      end = try atom.terms.filter_map(term => term.value_in(known)).first()
      for variable in atom.variables() { known[variable] = end }
      supports.push(:route(Route { from: end, rows: [], to: end }))
    } else {
      from = try rows[ids[0]].cells.get(0)
      to = try rows[ids[ids.size - 1]].cells.get(1)
      supports.push(:route(Route { from, rows: ids, to }))
    }
  }

  var values = List<Text>()
  for value in known { values.push(try value) }
  found = Match { supports, values }
  if is_match(rows, pattern, found) { found } else { none }
}

pub fn Term.is_among(self, variables: [Size]) -> Bool {
  self is :variable(variable) and variables.has(variable)
}

// Returns the one value that the term can have, if that's known.
pub fn Term.value_in(self, known: [Str?]) -> Str? {
  match self {
    :variable(variable) => known[variable]
    :constant(text) => text
    :anything => none
  }
}

// Whether these cells are a row of the query's result.
pub spec fn is_answer(rows: [Row], query: Query, cells: [Text]) -> Bool {
  cells.size == query.columns.size and any pattern in query.patterns {
    any found: Match {
      is_match(rows, pattern, found) and cells.is_prefix_of(found.values)
    }
  }
}

// Whether the query returns these cells now, and won't once the removals are made.
pub spec fn is_lost(rows: [Row], removals: [RowId], query: Query, cells: [Text]) -> Bool {
  is_answer(rows, query, cells) and not is_answer(rows_left(rows, removals), query, cells)
}

// A match holds wherever its rows are, though they may have other ids there.
pub proof fn match_moves(rows: [Row], others: [Row], pattern: Pattern, found: Match) {
  require is_match(rows, pattern, found)
  require every id in 0..rows.size {
    if found.has_row(id) { others.has(rows[id]) }
  }

  claim any moved: Match {
    is_match(others, pattern, moved) and moved.values == found.values
  }

  supports = found.supports.map(support => moved_support(rows, others, support))
  prove is_match(others, pattern, Match { ..found, supports })
}

spec fn moved_support(rows: [Row], others: [Row], support: Support) -> Support {
  match support {
    :row(id) => :row(moved_id(rows, others, id))
    :route(route) =>
      :route(Route { ..route, rows: route.rows.map(id => moved_id(rows, others, id)) })
  }
}

spec fn moved_id(rows: [Row], others: [Row], id: RowId) -> RowId {
  if id < rows.size and others.find(rows[id]) is some(moved) { RowId.of(moved) else 0 } else { 0 }
}

// A row of the result stays, if the tables that the query reads lose no row.
pub proof fn answer_stays(rows: [Row], others: [Row], query: Query, cells: [Text]) {
  require every pattern in query.patterns {
    every atom in pattern.atoms {
      every row in rows { row.table != atom.table or others.has(row) }
    }
  }

  claim if is_answer(rows, query, cells) { is_answer(others, query, cells) }

  prove every pattern in query.patterns {
    every found: Match {
      if is_match(rows, pattern, found) {
        any moved: Match {
          is_match(others, pattern, moved) and moved.values == found.values
        }
      }
    }
  } by {
    match_moves(rows, others, pattern, found)
  }
}

// Removing rows never adds to a result, so a preview only has losses to show.
pub proof fn nothing_is_gained(rows: [Row], removals: [RowId], query: Query, cells: [Text]) {
  claim if is_answer(rows_left(rows, removals), query, cells) { is_answer(rows, query, cells) }

  answer_stays(rows_left(rows, removals), rows, query, cells)
}

pub spec fn returns_nothing(rows: [Row], query: Query) -> Bool {
  every pattern in query.patterns {
    every found: Match { not is_match(rows, pattern, found) }
  }
}

// Returns the atom's variables, each once.
pub fn Atom.variables(self) -> List<Size> {
  claim every variable: Size { result.has(variable) == @has_variable(variable) }

  var variables = List<Size>()
  for term in @terms {
    if term is :variable(variable) { variables.push_unique(variable) }
  }

  variables
}

// Whether the atom asks for one row, and this one is in its table and has its constants. Its
// variables aren't looked at.
pub fn Atom.admits(self, row: Row) -> Bool {
  @steps is none
    and row.table == @table
    and row.cells.size == @terms.size
    and every column in 0..@terms.size {
      if @terms[column] is :constant(text) { text == row.cells[column] } else { true }
    }
}

pub spec fn Atom.has_variable(self, variable: Size) -> Bool { @terms.has(:variable(variable)) }

// Whether these are positions of atoms, with none repeated.
pub spec fn Pattern.starts_order(self, done: [Size]) -> Bool {
  every step, at in done { at < @atoms.size and not done[..step].has(at) }
}

// Whether this has the position of each atom once.
pub spec fn Pattern.is_order(self, order: [Size]) -> Bool {
  @starts_order(order) and every at in 0..@atoms.size { order.has(at) }
}

// Whether both an atom in `done` and one that isn't have this variable.
pub spec fn Pattern.is_shared(self, done: [Size], variable: Size) -> Bool {
  (any at, atom in @atoms { done.has(at) and atom.has_variable(variable) })
    and (any at, atom in @atoms { not done.has(at) and atom.has_variable(variable) })
}

// Returns the positions of the atoms that aren't in `done`.
pub fn Pattern.atoms_left(self, done: [Size]) -> List<Size> {
  claim every at: Size { result.has(at) == (at < @atoms.size and not done.has(at)) }

  List.filled_by(@atoms.size, at => Size(at)).filter(at => not done.has(at))
}

// Returns the variables of the atoms in `done` that still matter, because another atom uses them or
// they're among the first `kept`.
pub fn Pattern.open_variables(self, done: [Size], kept: Size = 0) -> List<Size> {
  claim every variable: Size {
    if @is_shared(done, variable) { result.has(variable) }
  }

  later = @atoms_left(done).flat_map(at => @atoms[at].variables())
  known = Set.of(done.flat_map(at => @atoms[at].variables()))
  known.keys().filter(variable => variable < kept or later.has(variable))
}
