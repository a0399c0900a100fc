// A greedy cover, for any query: keep removing the row that ends the most matches for its cost.
//
// The matches are counted along the graph, and never listed, since there may be billions. Each
// round removes every row that outranks all the rows it shares a match with. Removing one row at a
// time would choose those too, because a row's rank only falls when it loses a match.
import splitmix
import ./match_graph { MatchGraph, sink, source }
import ./tables { Mark, Row, RowId }

// The higher a row's rank, the sooner it's removed. A protected row's is 0.
type Rank = u64

// Ranks that rise steadily along a line of rows would take a round for each row. So after this many
// rounds, rows within about 3% of each other count as tied.
const exact_rounds = 50

// Returns removable rows that cut every path. Each path has to have one.
pub fn cover(rows: [Row], matches: MatchGraph) -> List<RowId> {
  var left = copy matches, removals = List<RowId>(), round = 0
  var standings = List.filled(rows.size, Standing {})
  while not left.links.is_empty() {
    for link in left.links { standings[link.row] = Standing {} }
    count_matches(left, edit standings)
    for link in left.links {
      edit standing = standings[link.row]
      standing.rank = rank(link.row, rows[link.row].mark, standing.matches, round < exact_rounds)
    }

    find_outranked(left, edit standings)
    earlier = removals.size
    for link in left.links {
      edit standing = standings[link.row]
      if standing.rank > 0 and not standing.is_outranked and not standing.is_removed {
        standing.is_removed = true
        removals.push(link.row)
      }
    }

    if removals.size == earlier { panic("each match has a removable row") }
    left = left.keeping(row => not standings[row].is_removed)
    round += 1
  }

  removals
}

// How a row does in the current round. A match that uses a row twice counts twice.
data Standing {
  matches: F64 = 0.0,
  rank: Rank = 0,
  is_outranked: Bool = false,
  is_removed: Bool = false,
}

fn count_matches(graph: MatchGraph, edit standings: [Standing]) {
  var paths_to = List.filled(graph.node_count, 0.0), paths_from = List.filled(graph.node_count, 0.0)
  paths_to[source] = 1.0
  paths_from[sink] = 1.0
  for link in graph.links { paths_to[link.to] += paths_to[link.from] }
  for link in reverse graph.links {
    paths_from[link.from] += paths_from[link.to]
    standings[link.row].matches += paths_to[link.from] * paths_from[link.to]
  }
}

// Positive floats are in the same order as their bits, and a free row's ratio is infinite. The low
// bits are replaced by a hash, so that ties don't follow the order of the table.
fn rank(row: RowId, mark: Mark, matches: F64, is_exact: Bool) -> Rank {
  :removable(cost) = mark else return 0
  tie_bits: u64 = if is_exact { (1 << 20) - 1 } else { (1 << 47) - 1 }
  ((matches / F64(cost)).bits() & ~tie_bits) | (splitmix.mix(u64(row)) & tie_bits)
}

fn find_outranked(graph: MatchGraph, edit standings: [Standing]) {
  var best_before = List.filled(graph.node_count, Rank(0))
  for link in graph.links {
    best = max(best_before[link.from], standings[link.row].rank)
    best_before[link.to] = max(best_before[link.to], best)
  }

  var best_after = List.filled(graph.node_count, Rank(0))
  for link in reverse graph.links {
    edit standing = standings[link.row]
    best = max(best_after[link.to], standing.rank)
    best_after[link.from] = max(best_after[link.from], best)
    if max(best, best_before[link.from]) > standing.rank { standing.is_outranked = true }
  }
}
