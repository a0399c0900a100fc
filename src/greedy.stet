// A greedy cover, for any query: keep removing the row that ends the most matches for its cost.
//
// The matches are counted along the graph, and never listed, since there may be billions.
import ./match_graph { MatchGraph, sink, source }
import ./tables { Row, RowId }

// Counting again after every row would take quadratic time. So a round goes on down its ranking
// until its rows account for this part of the matches. Near the end, that's one row.
const part_per_round = 1.0 / 64.0

data Candidate { row: RowId, matches: F64, cost_per_match: F64 }

// Returns removable rows that cut every path. Each path has to have one. Rows from the same round
// may end the same matches, so some may be needless.
pub fn cover(rows: [Row], matches: MatchGraph) -> List<RowId> {
  var left = copy matches, removals = Set<RowId>()
  while not left.links.is_empty() {
    counts = count_matches(left)
    var candidates = List<Candidate>()
    for row, count in counts.by_row {
      if rows[row].mark is :removable(cost) {
        candidates.push(Candidate { row, matches: count, cost_per_match: F64(cost) / count })
      }
    }

    if candidates.is_empty() { panic("each match has a removable row") }
    candidates.sort_by(candidate => candidate.cost_per_match)
    var ended = 0.0
    for candidate in candidates {
      removals.add(candidate.row)
      ended += candidate.matches
      if ended >= counts.total * part_per_round { break }
    }

    left = left.keeping(row => not removals.has(row))
  }

  removals.keys()
}

// A match that uses a row twice counts twice for that row.
data Counts { total: F64, by_row: Map<RowId, F64> }

fn count_matches(graph: MatchGraph) -> Counts {
  var paths_to = List.filled(graph.node_count, 0.0)
  paths_to[source] = 1.0
  for link in graph.links { paths_to[link.to] += paths_to[link.from] }

  var paths_from = List.filled(graph.node_count, 0.0), by_row = Map<RowId, F64>()
  paths_from[sink] = 1.0
  for link in reverse graph.links {
    paths_from[link.from] += paths_from[link.to]
    row = link.row else panic("a route can't be covered yet")
    by_row.get_or_insert(row, 0.0) += paths_to[link.from] * paths_from[link.to]
  }

  Counts { total: paths_to[sink], by_row }
}
