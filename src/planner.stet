// Chooses the method for a query, and checks what it proposes.
import ./chain { Obstacle }
import ./evaluate
import ./greedy
import ./lower_bound { costs_at_least }
import ./match_graph { MatchGraph }
import ./min_cut
import ./problem { Problem }
import ./query { Query, returns_nothing }
import ./tables { Row, RowId, Tables, are_removable, rows_left, total_cost }

pub type Method = exact | greedy(Obstacle)
pub data Plan { removals: List<RowId>, cost: i128, method: Method }

// Fails if the query has a match whose rows are all protected.
pub fn plan(tables: Tables, query: Query) -> Plan {
  // A plan removes no protected row, leaves the query with no rows, and costs what it says.
  claim if succeeds { are_removable(tables.rows, result.removals) }
  claim if succeeds {
    returns_nothing(rows_left(tables.rows, result.removals), query)
  }

  claim if succeeds { result.cost == total_cost(tables.rows, result.removals) }

  // A plan counts as exact only if it's a minimum cut, and then no other is cheaper.
  claim if succeeds and result.method is :exact { min_cut.cheapest returned _ }
  claim if succeeds and result.method is :exact {
    query.patterns.size == 1 and costs_at_least(tables.rows, query.patterns[0], result.cost)
  }

  claim if succeeds and result.method is :exact {
    every other: List<RowId> {
      if are_removable(tables.rows, other)
          and returns_nothing(rows_left(tables.rows, other), query) {
        total_cost(tables.rows, other) >= result.cost
      }
    }
  }

  matches = MatchGraph.of(tables.rows, query)
  refuse_if_blocked(tables, query, matches)
  chosen = if chain.obstacle(query) is some(obstacle) {
    tidied(tables.rows, matches, greedy.cover(tables.rows, matches), :greedy(obstacle))
  } else {
    cut = min_cut.cheapest(tables.rows, matches)
    exact = tidied(tables.rows, matches, cut.removals, :exact)
    if lower_bound.shown_by(cut.flows, matches, tables.rows, query.patterns[0]) != exact.cost {
      panic("a minimum cut costs what its flow carries")
    }

    exact
  }

  if evaluate.has_answers(tables.without(chosen.removals).rows, query) {
    panic("a plan cuts every path")
  }

  chosen
}

fn refuse_if_blocked(tables: Tables, query: Query, matches: MatchGraph) {
  blocking = matches.keeping(id => tables.rows[id].mark is :protected).first_match()
  if not blocking.is_empty() {
    listed = blocking.map(id => tables.describe_row(id)).join(" and ")
    fail Problem.refused(
      "{query.name} can't be cleared, since protected rows alone match it: {listed}"
    )
  }
}

// Drops the removals that others make needless, dearest first. A cut can have those too, if some of
// its rows are free.
fn tidied(rows: [Row], matches: MatchGraph, proposed: [RowId], take method: Method) -> Plan {
  claim result.cost == total_cost(rows, result.removals) and result.method == old method

  dearest_first = proposed.sorted_by(id => (-cost_of(rows[id]), id))
  removals = matches.needed(dearest_first).sorted_by(id => (rows[id].table, id))
  var cost: i128 = 0
  for id in removals { cost += cost_of(rows[id]) }

  Plan { removals, cost, method }
}

fn cost_of(row: Row) -> Int {
  :removable(cost) = row.mark else panic("no method chooses a protected row")
  cost
}
