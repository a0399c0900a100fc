// Checks that a cut is the cheapest, without trusting the graph or the flow that it came from.
//
// Each link charges its flow to its row, and no row may be charged more than it costs. A plan
// leaves no match, so all that flows into the sink has at some point left the nodes that a match
// can still reach. It can only leave them by a removed row, so the plan pays for all of it.
part proofs/lower_bound

import ./match_graph { Link, MatchGraph, sink, source }
import ./place { Line, Place }
import ./query { Match, Pattern, is_match }
import ./tables { Cost, Row, RowId, are_removable, rows_left, total_cost }

pub spec fn clears(rows: [Row], pattern: Pattern, removals: [RowId]) -> Bool {
  every found: Match { not is_match(rows_left(rows, removals), pattern, found) }
}

// No way of clearing the pattern, by removable rows, costs less than this.
pub spec fn costs_at_least(rows: [Row], pattern: Pattern, bound: Int) -> Bool {
  every removals: List<RowId> {
    if are_removable(rows, removals) and clears(rows, pattern, removals) {
      total_cost(rows, removals) >= bound
    }
  }
}

// `flows` has an amount for each link. Returns what they bring to the sink, or none if a path isn't
// a match, or they overcharge a row, or a node sends on more than it gets.
pub fn shown_by(flows: [i128], graph: MatchGraph, rows: [Row], pattern: Pattern) -> i128? {
  claim if result is some(bound) { costs_at_least(rows, pattern, bound) }

  if graph.links.is_empty() { return 0 }
  line = try Line.of(pattern)
  places = try places_of(graph, line, rows)
  if places[source] != line.start() or not line.is_finish(places[sink]) { return none }
  for link in graph.links {
    to = try line.after(places[link.from], link, rows)
    if to != places[link.to] { return none }
  }

  bound = try delivered(flows, graph.links, places.size, rows)
  proof plans_pay(line, rows, graph.links, places, bound)
  bound
}

// Gives each node the place that the first link to it leads to.
fn places_of(graph: MatchGraph, line: Line, rows: [Row]) -> List<Place>? {
  var places: List<Place?> = List.filled(graph.node_count, none)
  places[source] = line.start()
  for move in graph.shortest_moves(:forward) {
    if places[move.to] is none and places[move.from] is some(from) {
      places[move.to] = line.after(from, graph.links[move.link], rows)
    }
  }

  var found = List<Place>()
  for place in take places { found.push(try place) }
  found
}

// Returns what the flows bring to the sink, if they fit the costs and only the source makes any.
fn delivered(flows: [i128], links: [Link], node_count: Size, rows: [Row]) -> i128? {
  claim if result is some(bound) { cuts_cost_at_least(rows, links, node_count, bound) }

  var uncharged = rows.map(row => if row.mark is :removable(cost) { cost } else { Cost(0) })
  var balances = List.filled(node_count, i128(0))
  for at, link in links {
    invariant every removals: List<RowId> {
      every is_reached: List<Bool> {
        if is_cut(rows, links, node_count, removals, is_reached) {
          total_of(uncharged, removals) + stranded(balances, is_reached)
            <= total_cost(rows, removals)
        }
      }
    }

    amount = flows[at]
    if amount < 0 { return none }
    if link.kind is :row(id) and rows[id].mark is :removable(_) {
      if uncharged[id] < amount { return none }
      charge(edit uncharged, id, Cost(amount))
    }

    credit(edit balances, link.from, -amount)
    credit(edit balances, link.to, amount)
  }

  for node, balance in balances {
    if node != source and balance < 0 { return none }
  }

  prove every removals: List<RowId> {
    every is_reached: List<Bool> {
      if is_cut(rows, links, node_count, removals, is_reached) {
        stranded(balances, is_reached) >= balances[sink]
      }
    }
  } by {
    sink_is_stranded(balances, is_reached)
  }

  balances[sink]
}

fn charge(edit uncharged: List<Cost>, id: RowId, amount: Cost) {
  require id < uncharged.size and amount <= uncharged[id]
  claim uncharged.size == old uncharged.size
  claim every removals: List<RowId> {
    total_of(uncharged, removals) + (if removals.has(id) { amount } else { 0 })
      <= total_of(old uncharged, removals)
  }

  uncharged[id] -= amount
}

fn credit(edit balances: List<i128>, node: Size, amount: i128) {
  claim balances.size == old balances.size
  claim every is_reached: List<Bool> {
    stranded(balances, is_reached)
      == stranded(old balances, is_reached) + if is_reached.get(node) == false { amount } else { 0 }
  }

  balances[node] += amount
}
