import codec
import sha256
import ./model { World }

// The world's query is saved as q.
fn database_of(world: World) -> Database {
  var database = Database.empty()
  database.change_tables((edit stored) => { stored = world.stored() })
  _ = define(edit database, world.source())
  database
}

fn quoted(cells: [Text]) -> Text { cells.map(cell => "\"{cell}\"").join(", ") }

fn rows_text(count: Int) -> Text {
  if count == 1 { "1 row" } else { "{count} rows" }
}

// What a preview has to say about the query `name`, if these rows go.
fn effect_lines(world: World, name: Str, gone: [Size]) -> List<Text> {
  left = world.answers_without(gone)
  lost = world.answers_without([]).keys().filter(answer => not left.has(answer)).sorted()
  if lost.is_empty() { return ["  {name} is unchanged."] }
  var lines: List<Text> = ["  {name} loses {rows_text(lost.size)}, and keeps {left.size}:"]
  for answer in lost { lines.push("    {name}({quoted(answer)})") }
  lines
}

test "a preview lists just the rows that its commit removes, and that other queries then lose" {
  set_time_limit(120s)
  has_routes = each(false, true)
  var long_plans = 0, long_losses = 0
  for seed in 0..1000 {
    world = model.random_world(u64(seed), has_routes)
    if world.least_cost() is none or world.witnesses().is_empty() { continue }
    var database = database_of(world)
    others = [1, 2, 3].map(n => {
      World { ..world, patterns: model.random_world(u64(seed + n), has_routes).patterns }
    })

    for n, other in others { _ = define(edit database, "q{n}{other.source()[1..]}") }

    lines = plan(edit database, "q").lines().map(line => "{line}")
    above = lines[..lines.size - 1].map(line => "{line}\n").join("")
    code = codec.hex(sha256.sha256(above)).first_bytes(8)
    report = commit(edit database, 1, code)
    gone = List.filled_by(world.rows.size, at => Size(at)).filter(at => {
      not database.tables.rows.any(row => {
        row.table == world.rows[at].table and row.cells == world.rows[at].cells
      })
    })

    var expected: List<Text> = ["", "Rows to remove:"]
    for at in gone.sorted_by(at => world.rows[at].table) {
      row = world.rows[at]
      expected.push("  t{row.table}({quoted(row.cells)}) costs {world.cost_of([at])}")
    }

    expected.extend(["", "Effect on the other saved queries:"])
    for n, other in others {
      effect = effect_lines(other, "q{n}", gone)
      if effect.size > 2 { long_losses += 1 }
      expected.append(effect)
    }

    expected.extend([
      "",
      "Nothing has been removed yet. To go ahead, use the command: commit 1 {code}",
    ])
    expect lines[0]
      == "Plan 1 clears q by removing {rows_text(gone.size)}, at a cost of {world.cost_of(gone)}."
    expect lines[1].contains("cheapest") == world.is_simple_chain()
    expect lines[2..] == expected
    expect report == "Committed plan 1, and removed {rows_text(gone.size)}.\n"
    if gone.size > 5 { long_plans += 1 }
  }

  expect long_plans > 5 and long_losses > 20
}

test "a preview says so if no other query is saved" {
  var database = Database.empty()
  _ = load(edit database, "t", table_csv.parse("a,removal_cost\nx,1\n"))
  _ = define(edit database, "q(a) if t(a)")
  expect plan(edit database, "q").contains("other saved queries:\n  There are none.\n\n")
}

test "a preview has the whole of a wide row, and of the largest costs" {
  var database = Database.empty()
  most = Int.max_value()
  sheet = table_csv.parse("a,b,c,d,e,removal_cost\n1,2,3,4,5,{most}\n1,2,3,4,\"\"\"\t\",{most}\n")
  _ = load(edit database, "t", sheet)
  _ = define(edit database, "q(a) if t(a, _, _, _, _)")
  _ = define(edit database, "wide(e, d, c, b, a) if t(a, b, c, d, e)")
  expect plan(edit database, "q").lines()[..10] == [
    "Plan 1 clears q by removing 2 rows, at a cost of 18446744073709551614.",
    "It's the cheapest plan, found by a minimum cut.",
    "",
    "Rows to remove:",
    `  t("1", "2", "3", "4", "5") costs 9223372036854775807`,
    `  t("1", "2", "3", "4", """�") costs 9223372036854775807`,
    "",
    "Effect on the other saved queries:",
    "  wide loses 2 rows, and keeps 0:",
    `    wide("""�", "4", "3", "2", "1")`,
  ]
}
