import ./model

test "a query returns what trying every choice of rows finds" {
  has_routes = each(false, true)
  var with_answers = 0
  for seed in 0..2000 {
    world = model.random_world(u64(seed), has_routes)
    (stored, parsed) = world.loaded()
    found = answers(stored.rows, parsed)
    expect has_answers(stored.rows, parsed) == not found.is_empty()
    expect found == world.answers_without([])
    if not found.is_empty() { with_answers += 1 }
  }

  expect 1000 < with_answers < 1900
}
