// Runs a query.
import ./join
import ./join_order
import ./query { Query }
import ./tables { Row }

// Returns the rows of a query's result, in no particular order.
pub fn answers(rows: [Row], query: Query) -> Set<List<Text>> {
  width = query.columns.size
  var found = Set<List<Text>>()
  for pattern in query.patterns {
    order = join_order.choose(rows, pattern, width)
    for binding in join.join(rows, pattern, order, width, _ => {}) {
      found.add(binding[..width].map(value => copy (value else panic("a column has a value"))))
    }
  }

  found
}
