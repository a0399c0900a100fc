// Checks that a cut is the cheapest, without trusting the graph or the flow that it came from.
//
// Each share charges its amount to every removable row of one match. If no row is charged more than
// it costs, any plan pays for all of the shares, since it has to remove a row of each match.
import ./min_cut { Share }
import ./query { Match, Pattern, breaks_every_match }
import ./tables { Cost, Row, RowId, are_removable, total_cost }

// No way of clearing the pattern, by removable rows, costs less than this.
pub spec fn costs_at_least(rows: [Row], pattern: Pattern, bound: Int) -> Bool {
  every removals: List<RowId> {
    if are_removable(rows, removals) and breaks_every_match(rows, pattern, removals) {
      total_cost(rows, removals) >= bound
    }
  }
}

// Returns the shares' total, or none if one isn't a match or they overcharge a row.
pub fn shown_by(shares: [Share], rows: [Row], pattern: Pattern) -> i128? {
  claim if result is some(bound) { costs_at_least(rows, pattern, bound) }

  var uncharged = rows.map(row => if row.mark is :removable(cost) { cost } else { Cost(0) })
  var bound: i128 = 0

  for share in shares {
    invariant every removals: List<RowId> {
      if are_removable(rows, removals) and breaks_every_match(rows, pattern, removals) {
        total_of(uncharged, removals) + bound <= total_cost(rows, removals)
      }
    }

    found = try Match.of(rows, pattern, share.rows)
    if not charge(edit uncharged, rows, found.rows(), share.amount) { return none }

    bound += share.amount
  }

  bound
}

// Returns false if a row can't bear the charge.
fn charge(edit uncharged: List<Cost>, rows: [Row], ids: [RowId], amount: Cost) -> Bool {
  require uncharged.size == rows.size
  claim uncharged.size == rows.size
  claim every id in 0..rows.size { uncharged[id] <= (old uncharged)[id] }
  claim if result {
    every id in ids {
      if id < rows.size and rows[id].mark is :removable(_) {
        uncharged[id] + amount <= (old uncharged)[id]
      }
    }
  }

  for id in ids {
    if rows[id].mark is :protected { continue }
    if uncharged[id] < amount { return false }
    uncharged[id] -= amount
  }

  true
}

spec fn total_of(amounts: [Cost], ids: [RowId]) -> Int {
  claim result >= 0

  ids.sum(id => if id < amounts.size { Int(amounts[id]) } else { 0 })
}
