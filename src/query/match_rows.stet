// Turns a match into its rows, and rows into a match, for `why`.
part of query

pub spec fn Support.has_row(self, id: RowId) -> Bool {
  match self {
    :row(own) => own == id
    :route(route) => route.rows.has(id)
  }
}

pub spec fn Match.has_row(self, id: RowId) -> Bool {
  any support in @supports { support.has_row(id) }
}

// Lists the rows of each atom in turn. A row that's used twice is listed twice.
pub fn Match.rows(self) -> List<RowId> {
  claim every id: RowId { result.has(id) == @has_row(id) }

  var ids = List<RowId>()
  for support in @supports {
    match support {
      :row(id) => ids.push(id)
      :route(route) => ids.extend(route.rows)
    }
  }

  ids
}

// Returns the match in which each atom has these rows, if there is one.
pub fn Match.of(rows: [Row], pattern: Pattern, rows_by_atom: [List<RowId>]) -> Match? {
  claim if result is some(found) { is_match(rows, pattern, found) }

  if rows_by_atom.size != pattern.atoms.size { return none }
  var known: List<Str?> = List.filled(pattern.variable_count, none)
  for at, atom in pattern.atoms {
    first = rows_by_atom[at].first() else continue
    last = rows_by_atom[at].last() else continue
    for column, term in atom.terms {
      row = try rows.get(if column == 0 { first } else { last })
      if term is :variable(variable) { known[variable] = try row.cells.get(column) }
    }
  }

  var supports = List<Support>()
  for at, atom in pattern.atoms {
    ids = rows_by_atom[at]
    if atom.steps is none {
      [id] = ids else return none
      supports.push(:row(id))
    } else if ids.is_empty() {
      // Its ends are equal, and the other atoms have given at least one of them a value.
      end = try atom.terms.filter_map(term => term.value_in(known)).first()
      for variable in atom.variables() { known[variable] = end }
      supports.push(:route(Route { from: end, rows: [], to: end }))
    } else {
      from = try rows[ids[0]].cells.get(0)
      to = try rows[ids[ids.size - 1]].cells.get(1)
      supports.push(:route(Route { from, rows: ids, to }))
    }
  }

  var values = List<Text>()
  for value in known { values.push(try value) }
  found = Match { supports, values }
  if is_match(rows, pattern, found) { found } else { none }
}
