// A greedy cover, for any query: keep removing the row that ends the most matches for its cost.
//
// The matches are counted along the graph, and never listed, since there may be billions. With
// routes there may be no end to them, so only a sample is counted.
import ./match_graph { Direction, MatchGraph, sink, source }
import ./tables { Row, RowId }

// Counting again after every row would take quadratic time. So a round goes on down its ranking
// until its rows account for this part of the matches. Near the end, that's one row.
const part_per_round = 1.0 / 64.0

data Candidate { row: RowId, matches: F64, cost_per_match: F64 }

// Returns removable rows that cut every path. Each path has to have one. Rows from the same round
// may end the same matches, so some may be needless.
pub fn cover(rows: [Row], matches: MatchGraph) -> List<RowId> {
  var left = copy matches, removals = List<RowId>(), is_kept = List.filled(rows.size, true)
  var round = 0
  while not left.links.is_empty() {
    round += 1
    chosen = if left.has_routes {
      round_by_sample(rows, left, round)
    } else {
      round_by_count(rows, left)
    }

    for row in chosen { is_kept[row] = false }
    removals.append(chosen)
    left = left.keeping(row => is_kept[row])
  }

  if not matches.has_routes { return removals }

  // A round may go far past the row that would have been enough, so the last rows go back first.
  matches.needed(removals.reversed())
}

fn round_by_count(rows: [Row], graph: MatchGraph) -> List<RowId> {
  counts = count_matches(graph)
  best_rows(ranked(rows, counts.by_row), counts.total * part_per_round, each => each.matches)
}

// With routes, a row can end much of the sample while other ways go round it, and the graph may
// hardly shrink. So a round is measured by its part of the removable links, which grows each time.
fn round_by_sample(rows: [Row], graph: MatchGraph, round: Int) -> List<RowId> {
  candidates = ranked(rows, count_sample(graph))
  links = total_by_row(graph, _ => 1.0)
  enough = candidates.sum(each => links[each.row]) * part_per_round * F64(round)
  best_rows(candidates, enough, each => links[each.row])
}

// Returns the removable rows, from the one that ends the most matches for its cost.
fn ranked(rows: [Row], counts: Map<RowId, F64>) -> List<Candidate> {
  var candidates = List<Candidate>()
  for row, count in counts {
    if rows[row].mark is :removable(cost) {
      candidates.push(Candidate { row, matches: count, cost_per_match: F64(cost) / count })
    }
  }

  if candidates.is_empty() { panic("each match has a removable row") }
  candidates.sort_by(candidate => candidate.cost_per_match)
  candidates
}

fn best_rows(ranking: [Candidate], enough: F64, measure: fn(Candidate) -> F64) -> List<RowId> {
  var chosen = List<RowId>(), done = 0.0
  for candidate in ranking {
    chosen.push(candidate.row)
    done += measure(candidate)
    if done >= enough { break }
  }

  chosen
}

// A match that uses a row twice counts twice for that row.
data Counts { total: F64, by_row: Map<RowId, F64> }

fn count_matches(graph: MatchGraph) -> Counts {
  var paths_to = List.filled(graph.node_count, 0.0)
  paths_to[source] = 1.0
  for link in graph.links { paths_to[link.to] += paths_to[link.from] }

  var paths_from = List.filled(graph.node_count, 0.0), by_row = Map<RowId, F64>()
  paths_from[sink] = 1.0
  for link in reverse graph.links {
    paths_from[link.from] += paths_from[link.to]
    row = link.row() else panic("only a route has free links")
    by_row.get_or_insert(row, 0.0) += paths_to[link.from] * paths_from[link.to]
  }

  Counts { total: paths_to[sink], by_row }
}

// The sample has one match for each link, which takes the shortest way to that link and on from it.
fn count_sample(graph: MatchGraph) -> Map<RowId, F64> {
  var by_link = List.filled(graph.links.size, 1.0)
  for direction in Direction.all { add_ways(direction, graph, edit by_link) }
  total_by_row(graph, link => by_link[link])
}

// Counts the shortest way by which a search comes to each link. If several are as short, they share
// it.
fn add_ways(direction: Direction, graph: MatchGraph, edit by_link: List<F64>) {
  var passing = List.filled(graph.node_count, 0.0), choices = List.filled(graph.node_count, 0.0)
  for link in graph.links { passing[link.ends(direction).0] += 1.0 }

  moves = graph.shortest_moves(direction)
  for move in moves { choices[move.to] += 1.0 }
  for move in reverse moves {
    share = passing[move.to] / choices[move.to]
    by_link[move.link] += share
    passing[move.from] += share
  }
}

// Adds up an amount for each of a row's links, which are given by their positions.
fn total_by_row(graph: MatchGraph, amount: fn(Size) -> F64) -> Map<RowId, F64> {
  var totals = Map<RowId, F64>()
  for at, link in graph.links {
    if link.kind is :row(row) { totals.get_or_insert(row, 0.0) += amount(at) }
  }

  totals
}
