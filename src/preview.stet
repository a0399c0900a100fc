// Tells the user what a plan would do.
import printf
import ./database { Database }
import ./evaluate
import ./planner { Plan }
import ./query { Query, answer_stays, is_answer, is_lost }
import ./tables { RowId, Tables, count_of_rows, describe, rows_left }

// The rows that a query would no longer return, in order, and how many it would still return.
data Loss { lost: List<List<Text>>, left: Int }

// Returns none if the result stays the same. Removing rows never adds to one.
fn loss_of(query: Query, now: Tables, after: Tables, removals: [RowId]) -> Loss? {
  proved require after.rows == rows_left(now.rows, removals)

  // It lists every row that's lost, once, and no other.
  claim every cells: List<Text> {
    (result is some(loss) and loss.lost.has(cells)) == is_lost(now.rows, removals, query, cells)
  }

  claim if result is some(loss) {
    not loss.lost.is_empty() and every at, cells in loss.lost { not loss.lost[..at].has(cells) }
  }

  claim if result is some(loss) { loss.left == evaluate.answers(after.rows, query).size }

  touched = Set.of(removals.map(id => now.rows[id].table))
  if not query.patterns.any(pattern => pattern.atoms.any(atom => touched.has(atom.table))) {
    prove every cells: List<Text> {
      if is_answer(now.rows, query, cells) { is_answer(after.rows, query, cells) }
    } by {
      answer_stays(now.rows, after.rows, query, cells)
    }

    return none
  }

  left = evaluate.answers(after.rows, query)
  lost = evaluate.answers(now.rows, query).difference(left)
  if lost.is_empty() { none } else { Loss { lost: lost.keys().sorted(), left: left.size } }
}

pub fn report(database: Database, name: Str, plan: Plan, number: Int) -> Text {
  var lines: List<Text> = [
    "Plan {number} clears {name} by removing {count_of_rows(plan.removals.size)}, at a cost of {plan.cost}.",
    match plan.method {
      :exact => "It's the cheapest plan, found by a minimum cut."
      :greedy(obstacle) =>
        "It's a greedy cover, since the query {obstacle.text}. Another plan may cost less."
    },
    "",
    "Rows to remove:",
  ]

  for id in plan.removals {
    :removable(cost) = database.tables.rows[id].mark else panic("a plan's rows are removable")
    lines.push("  {database.tables.describe_row(id)} costs {cost}")
  }

  lines.extend(["", "Effect on the other saved queries:"])
  lines.append(side_effects(database, name, plan.removals))
  lines.extend(["", "Nothing has been removed yet. To go ahead, use the command: commit {number}"])

  // A value with a line break or an escape in it mustn't be able to pass for part of the report.
  lines.map(line => "{printf.replace_control_chars(line)}\n").join("")
}

fn side_effects(database: Database, cleared: Str, removals: [RowId]) -> List<Text> {
  others = database.queries.filter(other => other.name != cleared)
  if others.is_empty() { return ["  There are none."] }
  after = database.tables.without(removals)
  var lines = List<Text>()
  for other in others {
    if loss_of(other, database.tables, after, removals) is some(loss) {
      lines.push(
        "  {other.name} loses {count_of_rows(loss.lost.size)}, and keeps {loss.left.with_commas()}:"
      )
      for cells in loss.lost { lines.push("    {describe(other.name, cells)}") }
    } else {
      lines.push("  {other.name} is unchanged.")
    }
  }

  lines
}
