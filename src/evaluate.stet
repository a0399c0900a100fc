// Runs a query.
import ./join { Binding, agrees }
import ./join_order
import ./query { Match, Query, is_answer, is_match, returns_nothing }
import ./tables { Row }

// Returns the rows of a query's result, in no particular order.
pub fn answers(rows: [Row], query: Query) -> Set<List<Text>> {
  // No row of the result is missed.
  claim every pattern in query.patterns {
    every found: Match {
      if is_match(rows, pattern, found) {
        query.columns.size <= found.values.size and result.has(found.values[..query.columns.size])
      }
    }
  }

  // It has no other row.
  claim every cells in result { is_answer(rows, query, cells) }

  width = query.columns.size
  var answered = Set<List<Text>>()
  for pattern in query.patterns {
    for binding in take join_order.join_quickly(rows, pattern, width, _ => {}) {
      answered.add(first_values(binding, width))
    }
  }

  answered
}

fn first_values(binding: Binding, count: Size) -> List<Text> {
  claim every found: Match {
    if agrees(binding, found.values) {
      count <= found.values.size and result == found.values[..count]
    }
  }

  binding[..count].map(value => copy (value else panic("a column has a value")))
}

// Quicker than `answers`, since it needn't remember the columns' values.
pub fn has_answers(rows: [Row], query: Query) -> Bool {
  claim result != returns_nothing(rows, query)

  for pattern in query.patterns {
    if not join_order.join_quickly(rows, pattern, 0, _ => {}).is_empty() { return true }
  }

  false
}
