// Tells the user what a plan would do.
import codec
import sha256
import ./database { Database }
import ./evaluate
import ./listing { printable, row_line, shows }
import ./planner { Plan }
import ./query { Query, answer_stays, is_answer, is_lost }
import ./tables { RowId, Tables, count_of_rows, describe, rows_left }

// What to print, and the code that its last line gives for `commit`.
pub data Preview { text: Text, code: Text }

// The rows that a query would no longer return, in order, and how many it would still return.
data Loss { lost: List<List<Text>>, left: Int }

// Returns none if the result stays the same. Removing rows never adds to one.
fn loss_of(query: Query, now: Tables, after: Tables, removals: [RowId]) -> Loss? {
  proved require after.rows == rows_left(now.rows, removals)

  // It lists every row that's lost, once, and no other.
  claim every cells: List<Text> {
    (result is some(loss) and loss.lost.has(cells)) == is_lost(now.rows, removals, query, cells)
  }

  claim if result is some(loss) {
    not loss.lost.is_empty() and every at, cells in loss.lost { not loss.lost[..at].has(cells) }
  }

  claim if result is some(loss) { loss.left == evaluate.answers(after.rows, query).size }

  touched = Set.of(removals.map(id => now.rows[id].table))
  if not query.patterns.any(pattern => pattern.atoms.any(atom => touched.has(atom.table))) {
    prove every cells: List<Text> {
      if is_answer(now.rows, query, cells) { is_answer(after.rows, query, cells) }
    } by {
      answer_stays(now.rows, after.rows, query, cells)
    }

    return none
  }

  left = evaluate.answers(after.rows, query)
  lost = evaluate.answers(now.rows, query).difference(left)
  if lost.is_empty() { none } else { Loss { lost: lost.keys().sorted(), left: left.size } }
}

// Whether the text shows each row to remove, and each row that another query would lose.
pub spec fn shows_all(
  text: [u8],
  tables: Tables,
  queries: [Query],
  name: Str,
  removals: [RowId],
) -> Bool {
  (every id in removals {
    id < tables.rows.size and shows(text, row_line(tables, tables.rows[id]))
  })
    and every other in queries {
      every cells: List<Text> {
        if other.name != name and is_lost(tables.rows, removals, other, cells) {
          shows(text, loss_line(other.name, cells))
        }
      }
    }
}

// Whether the text ends by giving this number and code, and the code is the first eight hexadecimal
// digits of the SHA-256 of all that comes before that line.
pub spec fn gives_code(text: [u8], number: Int, code: Str) -> Bool {
  text.strip_suffix(last_line(number, code)) is some(above)
    and above.ends_with("\n")
    and code == codec.hex_of(sha256.sha256_of(above)[..4])
}

pub fn report(database: Database, name: Str, plan: Plan, number: Int) -> Preview {
  claim if succeeds {
    shows_all(result.text, database.tables, database.queries, name, plan.removals)
  }

  claim if succeeds { gives_code(result.text, number, result.code) }

  var lines: List<Text> = [
    "Plan {number} clears {name} by removing {count_of_rows(plan.removals.size)}, at a cost of {plan.cost}.",
    match plan.method {
      :exact => "It's the cheapest plan, found by a minimum cut."
      :greedy(obstacle) =>
        "It's a greedy cover, since the query {obstacle.text}. Another plan may cost less."
    },
    "",
    "Rows to remove:",
  ]

  for id in plan.removals {
    lines.push(row_line(database.tables, database.tables.rows[id]))
  }

  lines.extend(["", "Effect on the other saved queries:"])
  lines.append(side_effects(database, name, plan.removals))
  lines.push("")
  with_code(printable(lines), number)
}

// Adds the last line, whose code is the start of the SHA-256 of all that's printed before it.
fn with_code(body: Str, number: Int) -> Preview {
  proved require body.ends_with("\n")

  claim gives_code(result.text, number, result.code)

  // Every line above it stays as it is.
  claim result.text.parts('\n').size >= body.parts('\n').size
  claim every at in 0..body.parts('\n').size - 1 {
    result.text.parts('\n')[at] == body.parts('\n')[at]
  }

  code = codec.hex(sha256.sha256(body)[..4])
  proof parts_join(body.bytes[..body.size - 1], '\n', [])
  Preview { text: body + last_line(number, code), code }
}

fn last_line(number: Int, code: Str) -> Text {
  "Nothing has been removed yet. To go ahead, use the command: commit {number} {code}\n"
}

fn loss_line(name: Str, cells: [Text]) -> Text { "    {describe(name, cells)}" }

fn side_effects(database: Database, cleared: Str, removals: [RowId]) -> List<Text> {
  claim if succeeds {
    every other in database.queries {
      every cells: List<Text> {
        if other.name != cleared and is_lost(database.tables.rows, removals, other, cells) {
          result.has(loss_line(other.name, cells))
        }
      }
    }
  }

  others = database.queries.filter(other => other.name != cleared)
  if others.is_empty() { return ["  There are none."] }
  after = database.tables.without(removals)
  var lines = List<Text>()
  for at, other in others {
    invariant every done in others[..at] {
      every cells: List<Text> {
        if is_lost(database.tables.rows, removals, done, cells) {
          lines.has(loss_line(done.name, cells))
        }
      }
    }

    lines.append(effect_on(other, database.tables, after, removals))
  }

  lines
}

// Returns a heading, and then a line for each row that the query loses.
fn effect_on(query: Query, now: Tables, after: Tables, removals: [RowId]) -> List<Text> {
  proved require after.rows == rows_left(now.rows, removals)
  claim every cells: List<Text> {
    if is_lost(now.rows, removals, query, cells) { result.has(loss_line(query.name, cells)) }
  }

  // No row is shown as lost unless it is.
  claim result.size >= 1 and every line in result[1..] {
    any cells: List<Text> {
      is_lost(now.rows, removals, query, cells) and line == loss_line(query.name, cells)
    }
  }

  loss = loss_of(query, now, after, removals) else return ["  {query.name} is unchanged."]
  var lines: List<Text> = [
    "  {query.name} loses {count_of_rows(loss.lost.size)}, and keeps {loss.left.with_commas()}:",
  ]

  for cells in loss.lost { lines.push(loss_line(query.name, cells)) }
  lines
}
