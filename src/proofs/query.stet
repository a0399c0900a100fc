// Why a match, or a row of a result, stays when other rows go.
part of query

// A match holds wherever its rows are, though they may have other ids there.
pub proof fn match_moves(rows: [Row], others: [Row], pattern: Pattern, found: Match) {
  require is_match(rows, pattern, found)
  require every id in 0..rows.size {
    if found.has_row(id) { others.has(rows[id]) }
  }

  claim any moved: Match {
    is_match(others, pattern, moved) and moved.values == found.values
  }

  supports = found.supports.map(support => moved_support(rows, others, support))
  prove is_match(others, pattern, Match { ..found, supports })
}

spec fn moved_support(rows: [Row], others: [Row], support: Support) -> Support {
  match support {
    :row(id) => :row(moved_id(rows, others, id))
    :route(route) =>
      :route(Route { ..route, rows: route.rows.map(id => moved_id(rows, others, id)) })
  }
}

spec fn moved_id(rows: [Row], others: [Row], id: RowId) -> RowId {
  if id < rows.size and others.find(rows[id]) is some(moved) { RowId.of(moved) else 0 } else { 0 }
}

// A row of the result stays, if the tables that the query reads lose no row.
pub proof fn answer_stays(rows: [Row], others: [Row], query: Query, cells: [Text]) {
  require every pattern in query.patterns {
    every atom in pattern.atoms {
      every row in rows { row.table != atom.table or others.has(row) }
    }
  }

  claim if is_answer(rows, query, cells) { is_answer(others, query, cells) }

  prove every pattern in query.patterns {
    every found: Match {
      if is_match(rows, pattern, found) {
        any moved: Match {
          is_match(others, pattern, moved) and moved.values == found.values
        }
      }
    }
  } by {
    match_moves(rows, others, pattern, found)
  }
}
