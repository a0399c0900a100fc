import ./model { Witness, World }

// What `why` has to print, if it shows this match.
fn report_of(world: World, witness: Witness) -> Text {
  var report = "q(\"{witness.answer}\") because:\n"
  for at in witness.rows {
    row = world.rows[at]
    mark = if row.cost is some(cost) { "costs {cost}" } else { "is protected" }
    report.add("  t{row.table}({row.cells.map(cell => "\"{cell}\"").join(", ")}) {mark}\n")
  }

  report
}

// The matches in which no route has a shorter one between the same ends.
fn shortest_witnesses(world: World) -> List<Witness> {
  world.patterns.flat_map(atoms => {
    choices = atoms.map(atom => world.picks_for(atom))
    World { ..world, patterns: [atoms] }.witnesses()
      .filter(witness => every at, pick in witness.picks {
        choices[at].all(other => other.cells != pick.cells or other.rows.size >= pick.rows.size)
      })
  })
}

test "a row is explained by one of its matches, with shortest routes, and any other is refused" {
  set_time_limit(120s)
  has_routes = each(false, true)
  var explained = 0, refused = 0
  for seed in 0..1500 {
    world = model.random_world(u64(seed), has_routes)
    (stored, parsed) = world.loaded()
    witnesses = shortest_witnesses(world)
    for value in ["0", "1", "2", "3", "9"] {
      allowed = witnesses
        .filter(witness => witness.answer == value)
        .map(witness => report_of(world, witness))
      if allowed.is_empty() {
        expect explain(stored, parsed, [value]) fails :refused(_)
        refused += 1
      } else {
        expect allowed.has(explain(stored, parsed, [value]))
        explained += 1
      }
    }
  }

  expect explained > 1000 and refused > 1000
}
