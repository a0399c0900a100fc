import ./model

test "a query loses just the rows that the model's does" {
  has_routes = each(false, true)
  var with_losses = 0
  for seed in 0..1000 {
    world = model.random_world(u64(seed), has_routes)
    (now, query) = world.loaded()
    removable =
      List.filled_by(world.rows.size, id => Size(id)).filter(id => world.rows[id].cost is not none)
    removals = removable.filter(id => (id + seed) % 3 == 0)
    loss = loss_of(query, now, now.without(removals), removals)

    left = world.answers_without(removals)
    lost = world.answers_without([]).keys().filter(answer => not left.has(answer)).sorted()
    if lost.is_empty() {
      expect loss is none
    } else {
      expect loss == Loss { lost, left: left.size }
      with_losses += 1
    }
  }

  expect with_losses > 200
}
