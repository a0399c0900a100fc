import sim
import tasks
import ./crowds
import ./evaluate
import ./join
import ./match_graph { MatchGraph }
import ./model
import ./parser
import ./tables { Entry, Tables }

// Fills in row n, counting from 0. Person n's <colleague> is the next in her department, which is a
// ring of 25.
fn numbered(text: Str, n: Int) -> Text {
  colleague = n - n % 25 + (n + 1) % 25
  text.replace("<n>", "{n}").replace("<n+1>", "{n + 1}").replace("<colleague>", "{colleague}")
}

// Each part is a table's name, a number of rows, and their two values, which are numbered.
fn town_of(parts: [(Str, Size, Str)]) -> Tables {
  var stored = Tables.empty()
  for (name, count, row) in parts {
    table = stored.find(name) else stored.create(name, ["left", "right"])
    _ = stored.put(table, List.filled_by(count, at => {
      Entry { cells: row.words().map(word => numbered(word, at)) }
    }))
  }

  stored
}

const ring: Str = "assigned(p, r) and may_order(r, x) and may_approve(b, x) and delegated*(b, p)"

test "a long route isn't followed once for each of the values along it" {
  set_time_limit(120s)
  stored =
    town_of([("head", 3000, "0 <n+1>"), ("line", 3000, "<n> <n+1>"), ("own", 3000, "<n+1> <n+1>")])

  query = parser.parse(
    each(
      "q(p, x) if own(p, x) and head(b, x) and line*(b, p)",
      `q(p) if own(p, _) and line+("0", p)`,
      `q(p) if own(p, _) and line*(p, "3000")`,
      "q(p) if own(p, _) and line*(p, _)",
      "q(p) if line+(_, p)",
      "q(p) if own(p, _) and line*(p, other) and own(other, _)",
    ),
    stored,
  )
  expect crowds.within_limit(100ms, () => evaluate.answers(stored.rows, query).size) == 3000
}

fn ends_within(most: Duration, work: fn() -> Size) -> Bool {
  _ = crowds.within_limit(most, work) catch _ { return false }
  true
}

test "if any order of its tables would make a query quick in some town, then it is quick" {
  set_time_limit(120s)
  sim.allow_panics(25)  // Each limit that's passed counts as one.
  stored = crowds.random_town(u64(each(0..100)))
  query = parser.parse(
    """
      conflicts(person, purchase) if assigned(person, role) and may_order(role, purchase)
        and may_approve(boss, purchase) and delegated*(boss, person)
      """,
    stored,
  )

  // `run` keeps the query's two columns, and `plan` keeps none.
  kept = each(2, 0)
  is_quick = ends_within(100ms, () => if kept == 2 {
    evaluate.answers(stored.rows, query).size
  } else {
    MatchGraph.of(stored.rows, query).links.size
  })

  expect is_quick or not model.orders_of([0, 1, 2, 3]).any(order => {
    ends_within(
      10ms,
      () => join.join(stored.rows, query.patterns[0], order, kept, _ => {}, _ => {}).size,
    )
  })
}

test "an order that's given up leaves nothing in the graph, and takes nothing out of it" {
  set_time_limit(120s)
  stored = town_of([
    ("assigned", 20_000, "<n> staff"),
    ("assigned", 20_000, "<n> post<n>"),
    ("may_order", 1, "staff pens"),
    ("may_order", 20_000, "post<n> item<n>"),
    ("may_approve", 4000, "<n> pens"),
    ("may_approve", 1000, "treasurer item<n>"),
    ("delegated", 20_000, "<n> <colleague>"),
  ])

  query = parser.parse(`q(p) if may_approve(p, "item7") or ` + ring, stored)
  var starts = 0
  _ = join_quickly(stored.rows, query.patterns[1], 0, event => {
    if event is :start(_) { starts += 1 }
  })

  expect starts > 1
  rows = MatchGraph.of(stored.rows, query).links.filter_map(link => link.row())
  var expected: List<Text> = [`may_approve("treasurer", "item7")`, `may_order("staff", "pens")`]
  for at in 0..4000 {
    for row in [
      `assigned("<n>", "staff")`,
      `may_approve("<n>", "pens")`,
      `delegated("<n>", "<colleague>")`,
    ] {
      expected.push(numbered(row, at))
    }
  }

  expect Set.of(rows.map(id => stored.describe_row(id))) == Set.of(expected)
}

test "if every order is slow, one that needs far more memory isn't chosen" {
  set_time_limit(120s)
  stored = town_of([
    ("assigned", 1000, "<n> staff"),
    ("may_order", 4000, "staff small<n>"),
    ("may_order", 4000, "director large<n>"),
    ("may_approve", 4000, "0 large<n>"),
    ("may_approve", 20, "0 small<n>"),
    ("delegated", 1000, "<n> <n+1>"),
  ])

  query = parser.parse("q(p, x) if {ring}", stored)
  found = tasks.isolated(limits: tasks.Limits { memory: 24 << 20 }, () => {
    evaluate.answers(stored.rows, query).size
  })

  expect found == 20_000
}
