// What a query is, and what it means. The claims about plans are all stated in these terms.
import ./tables { Row, RowId, TableId, rows_left }

pub type Term = variable(Size) | constant(Text) | anything

// Asks for a row of a table, and has a term for each of its columns.
pub data Atom { table: TableId, terms: List<Term> }

// Atoms that all have to hold. Its variables are numbered from 0, and the query's columns are
// first.
pub data Pattern { atoms: List<Atom>, variable_count: Size }

// Returns a row for each match of each pattern, without repeats. `source` is what the user wrote.
pub data Query { name: Text, columns: List<Text>, patterns: List<Pattern>, source: Text }

// A row for each atom of a pattern, and a value for each of its variables.
pub data Match { rows: List<RowId>, values: List<Text> }

pub fn Term.accepts(self, cell: Str, values: [Text]) -> Bool {
  match self {
    :variable(variable) => variable < values.size and values[variable] == cell
    :constant(text) => text == cell
    :anything => true
  }
}

pub fn Atom.accepts(self, row: Row, values: [Text]) -> Bool {
  row.table == @table
    and row.cells.size == @terms.size
    and every column in 0..@terms.size { @terms[column].accepts(row.cells[column], values) }
}

pub fn is_match(rows: [Row], pattern: Pattern, found: Match) -> Bool {
  found.rows.size == pattern.atoms.size
    and found.values.size == pattern.variable_count
    and every at in 0..pattern.atoms.size {
      found.rows[at] < rows.size and pattern.atoms[at].accepts(rows[found.rows[at]], found.values)
    }
}

// Whether these cells are a row of the query's result.
pub spec fn is_answer(rows: [Row], query: Query, cells: [Text]) -> Bool {
  cells.size == query.columns.size and any pattern in query.patterns {
    any found: Match {
      is_match(rows, pattern, found) and cells.is_prefix_of(found.values)
    }
  }
}

// Whether the query returns these cells now, and won't once the removals are made.
pub spec fn is_lost(rows: [Row], removals: [RowId], query: Query, cells: [Text]) -> Bool {
  is_answer(rows, query, cells) and not is_answer(rows_left(rows, removals), query, cells)
}

// A match holds wherever its rows are, though they may have other ids there.
pub proof fn match_moves(rows: [Row], others: [Row], pattern: Pattern, found: Match) {
  require is_match(rows, pattern, found), every id in found.rows { others.has(rows[id]) }
  claim any moved: Match {
    is_match(others, pattern, moved) and moved.values == found.values
  }

  moved = Match { ..found, rows: found.rows.map(id => others.find(rows[id]) else 0) }
  prove is_match(others, pattern, moved)
}

// A row of the result stays, if the tables that the query reads lose no row.
pub proof fn answer_stays(rows: [Row], others: [Row], query: Query, cells: [Text]) {
  require every pattern in query.patterns {
    every atom in pattern.atoms {
      every row in rows { row.table != atom.table or others.has(row) }
    }
  }

  claim if is_answer(rows, query, cells) { is_answer(others, query, cells) }

  prove every pattern in query.patterns {
    every found: Match {
      if is_match(rows, pattern, found) {
        any moved: Match {
          is_match(others, pattern, moved) and moved.values == found.values
        }
      }
    }
  } by {
    match_moves(rows, others, pattern, found)
  }
}

// Removing rows never adds to a result, so a preview only has losses to show.
pub proof fn nothing_is_gained(rows: [Row], removals: [RowId], query: Query, cells: [Text]) {
  claim if is_answer(rows_left(rows, removals), query, cells) { is_answer(rows, query, cells) }

  answer_stays(rows_left(rows, removals), rows, query, cells)
}

pub spec fn returns_nothing(rows: [Row], query: Query) -> Bool {
  every pattern in query.patterns {
    every found: Match { not is_match(rows, pattern, found) }
  }
}

pub spec fn breaks_every_match(rows: [Row], pattern: Pattern, removals: [RowId]) -> Bool {
  every found: Match {
    if is_match(rows, pattern, found) {
      any id in removals { found.rows.has(id) }
    }
  }
}

// The only way to empty a query is to take a row from every match.
pub proof fn clearing_breaks_matches(
  rows: [Row],
  query: Query,
  pattern: Pattern,
  removals: [RowId],
) {
  require query.patterns.has(pattern), returns_nothing(rows_left(rows, removals), query)
  claim breaks_every_match(rows, pattern, removals)

  prove every found: Match {
    if is_match(rows, pattern, found) {
      any id in removals { found.rows.has(id) }
    }
  } by {
    if every id in found.rows { not removals.has(id) } {
      match_moves(rows, rows_left(rows, removals), pattern, found)
    }
  }
}

// Returns the atom's variables, each once.
pub fn Atom.variables(self) -> List<Size> {
  claim every variable: Size { result.has(variable) == @has_variable(variable) }

  var variables = List<Size>()
  for term in @terms {
    if term is :variable(variable) { variables.push_unique(variable) }
  }

  variables
}

// Whether the row is in the atom's table and has its constants. Its variables aren't looked at.
pub fn Atom.admits(self, row: Row) -> Bool {
  row.table == @table and row.cells.size == @terms.size and every column in 0..@terms.size {
    if @terms[column] is :constant(text) { text == row.cells[column] } else { true }
  }
}

pub spec fn Atom.has_variable(self, variable: Size) -> Bool { @terms.has(:variable(variable)) }

// Whether these are positions of atoms, with none repeated.
pub spec fn Pattern.starts_order(self, done: [Size]) -> Bool {
  every step, at in done { at < @atoms.size and not done[..step].has(at) }
}

// Whether this has the position of each atom once.
pub spec fn Pattern.is_order(self, order: [Size]) -> Bool {
  @starts_order(order) and every at in 0..@atoms.size { order.has(at) }
}

// Whether both an atom in `done` and one that isn't have this variable.
pub spec fn Pattern.is_shared(self, done: [Size], variable: Size) -> Bool {
  (any at, atom in @atoms { done.has(at) and atom.has_variable(variable) })
    and (any at, atom in @atoms { not done.has(at) and atom.has_variable(variable) })
}

// Returns the positions of the atoms that aren't in `done`.
pub fn Pattern.atoms_left(self, done: [Size]) -> List<Size> {
  claim every at: Size { result.has(at) == (at < @atoms.size and not done.has(at)) }

  List.filled_by(@atoms.size, at => Size(at)).filter(at => not done.has(at))
}

// Returns the variables of the atoms in `done` that still matter, because another atom uses them or
// they're among the first `kept`.
pub fn Pattern.open_variables(self, done: [Size], kept: Size = 0) -> List<Size> {
  claim every variable: Size {
    if @is_shared(done, variable) { result.has(variable) }
  }

  later = @atoms_left(done).flat_map(at => @atoms[at].variables())
  known = Set.of(done.flat_map(at => @atoms[at].variables()))
  known.keys().filter(variable => variable < kept or later.has(variable))
}
