// Shows one match behind a row of a query's result.
import printf
import ./evaluate
import ./listing { printable, row_line }
import ./match_graph { MatchGraph }
import ./problem { Problem }
import ./query { Atom, Match, Pattern, Query, Term, is_answer, is_match, match_moves }
import ./tables { Row, RowId, Tables, describe }

// Whether the text is a heading and then these rows, which exist, and which would give the query
// these cells if there were no other rows.
pub spec fn explains(
  text: [u8],
  tables: Tables,
  query: Query,
  cells: [Text],
  ids: [RowId],
) -> Bool {
  lines = text.parts('\n')
  lines.size == ids.size + 2
    and (every at, id in ids {
      id < tables.rows.size
        and lines[at + 1] == printf.replace_control_chars(row_line(tables, tables.rows[id]))
    })
    and is_answer(only(tables.rows, ids), query, cells)
}

spec fn only(rows: [Row], ids: [RowId]) -> [Row] {
  require every id in ids { id < rows.size }

  ids.map(id => rows[id])
}

// Returns what to print.
pub fn explain(tables: Tables, query: Query, cells: [Text]) -> Text {
  claim succeeds == is_answer(tables.rows, query, cells)
  claim if succeeds {
    any ids: List<RowId> { explains(result, tables, query, cells, ids) }
  }

  if cells.size != query.columns.size {
    fail Problem.invalid(
      "a row of {query.name} has {query.columns.size.with_noun("value", "values")}"
    )
  }

  asked = describe(query.name, cells)
  for pattern in query.patterns {
    found = match_behind(tables.rows, query, pattern, cells) else continue
    var lines: List<Text> = ["{asked} because:"]
    ids = found.rows()
    for at, id in ids {
      invariant lines.size == at + 1 and every done in 0..at {
        ids[done] < tables.rows.size and lines[done + 1] == row_line(tables, tables.rows[ids[done]])
      }

      lines.push(row_line(tables, tables.rows[id]))
    }

    text = printable(lines)
    proof match_stands_alone(tables.rows, query, pattern, cells, found, ids)
    return text
  }

  fail Problem.refused("{query.name} doesn't return the row {asked}")
}

// Returns a match of one of the query's patterns whose first values are these cells.
fn match_behind(rows: [Row], query: Query, pattern: Pattern, cells: [Text]) -> Match? {
  claim if result is some(found) {
    is_match(rows, pattern, found) and cells.is_prefix_of(found.values)
  }

  claim every found: Match {
    if is_match(rows, pattern, found) and cells.is_prefix_of(found.values) { result is not none }
  }

  narrowed = Query { ..query, patterns: [with_values(pattern, cells)] }
  if not evaluate.has_answers(rows, narrowed) { return none }
  path = MatchGraph.of(rows, narrowed).first_path()
  found = Match.of(rows, pattern, match_graph.rows_by_atom(path)) else panic("a path is a match")
  if found.values[..cells.size] != cells { panic("the match has the values that were asked for") }
  found
}

// Writes the cells in place of the pattern's first variables.
fn with_values(pattern: Pattern, cells: [Text]) -> Pattern {
  atoms = pattern.atoms.map(atom => Atom {
    ..atom,
    terms: atom.terms.map(term => with_value(term, cells)),
  })

  Pattern { ..pattern, atoms }
}

fn with_value(term: Term, cells: [Text]) -> Term {
  if term is :variable(variable) and variable < cells.size {
    :constant(cells[variable])
  } else {
    term
  }
}

// A match needs no rows but its own.
proof fn match_stands_alone(
  rows: [Row],
  query: Query,
  pattern: Pattern,
  cells: [Text],
  found: Match,
  ids: [RowId],
) {
  require query.patterns.has(pattern), cells.size == query.columns.size
  require is_match(rows, pattern, found), cells.is_prefix_of(found.values)
  require every id in ids { id < rows.size }
  require every id: RowId { ids.has(id) == found.has_row(id) }
  claim is_answer(only(rows, ids), query, cells)

  match_moves(rows, only(rows, ids), pattern, found)
}
