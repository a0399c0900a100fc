import ./model { World }

fn cover_of(world: World) -> List<RowId> {
  (stored, query) = world.loaded()
  cover(stored.rows, MatchGraph.of(stored.rows, query)).sorted()
}

// The textbook's greedy cover, on a list of the matches. Returns none if it meets a tie.
fn one_at_a_time(world: World) -> List<Size>? {
  var left = world.witnesses(), removals = List<Size>()
  while not left.is_empty() {
    var ratios = List<(F64, Size)>()
    for at, row in world.rows {
      cost = row.cost else continue
      ratios.push(
        (F64(left.sum(witness => witness.rows.count(used => used == at))) / F64(cost), at)
      )
    }

    (best, chosen) = try ratios.max_by(ratio => ratio.0)
    if best == 0.0 or ratios.count(ratio => ratio.0 == best) > 1 { return none }
    removals.push(chosen)
    left.retain(witness => not witness.rows.has(chosen))
  }

  removals.sorted()
}

test "with few matches, it chooses the same rows as removing one at a time" {
  var compared = 0
  for seed in 0..1500 {
    var world = model.random_world(u64(seed))
    for at, edit row in world.rows { row.cost = row.cost.map(cost => 100 * cost + at + 1) }
    expected = one_at_a_time(world) else continue
    expect cover_of(world) == expected
    if expected.size > 1 { compared += 1 }
  }

  expect compared > 300
}
