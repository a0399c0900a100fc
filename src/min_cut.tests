import ./lower_bound
import ./model { ModelAtom, ModelRow, World }

// Returns the removals, and what the flow shows that any plan has to cost.
fn cut_of(world: World) -> (List<RowId>, i128?) {
  (stored, query) = world.loaded()
  graph = MatchGraph.of(stored.rows, query)
  cut = cheapest(stored.rows, graph)
  (cut.removals, lower_bound.shown_by(cut.flows, graph, stored.rows, query.patterns[0]))
}

// q(x) if t0(x) and t1(x, y) and t2(y), in which the rows of t1 are protected.
fn two_sides(left: [Int], pairs: [(Int, Int)], right: [Int]) -> World {
  var rows = List<ModelRow>()
  for x, cost in left { rows.push(ModelRow { table: 0, cells: ["{x}"], cost }) }
  for y, cost in right { rows.push(ModelRow { table: 2, cells: ["{y}"], cost }) }
  for (x, y) in pairs {
    rows.push(ModelRow { table: 1, cells: ["{x}", "{y}"], cost: none })
  }

  atoms: List<ModelAtom> = [
    ModelAtom { table: 0, words: ["x"] },
    ModelAtom { table: 1, words: ["x", "y"] },
    ModelAtom { table: 2, words: ["y"] },
  ]
  World { widths: [1, 2, 1], rows, patterns: [atoms] }
}

fn expect_cheapest(world: World, least: Int) {
  (removals, bound) = cut_of(world)
  expect world.answers_without(removals).is_empty()
  expect world.cost_of(removals) == least
  expect bound == i128(least)
}

test "a cut costs what a search of all plans finds" {
  set_time_limit(120s)
  has_routes = each(false, true)
  var compared = 0
  for seed in 0..4500 {
    world = model.random_world(u64(seed), has_routes)
    if world.is_simple_chain() and world.least_cost() is some(least) {
      expect_cheapest(world, least)
      if least > 0 { compared += 1 }
    }
  }

  expect compared > 400
}

// Many of these need flow to be sent back along a link.
test "every way of joining three rows to three rows is cut at the least cost" {
  for chosen in 0..512 {
    cells = List.filled_by(9, cell => cell).filter(cell => ((chosen >> cell) & 1) == 1)
    world = two_sides([3, 1, 2], cells.map(cell => (cell / 3, cell % 3)), [2, 3, 1])
    expect_cheapest(world, world.least_cost() else panic("both sides are removable"))
  }
}

test "a protected row isn't cut, however much the others cost together" {
  most = Int.max_value()
  (removals, _) = cut_of(two_sides([most, most], [(0, 0), (1, 1), (0, 1)], [most - 1, most - 1]))
  expect removals.sorted() == [2, 3]
}
