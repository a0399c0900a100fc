import random
import ./crowds
import ./model { ModelAtom, ModelRow, World }
import ./parser

fn plan_for(world: World) -> Plan {
  (stored, query) = world.loaded()
  plan(stored, query)
}

// Compares the plan with a search of all plans, and returns what kind of case it was.
fn check_plan(world: World) -> Text {
  least = world.least_cost() else {
    expect plan_for(world) fails :refused(_)
    return "blocked"
  }

  Plan { removals, cost, method } = plan_for(world)
  expect world.answers_without(removals).is_empty()
  expect cost == world.cost_of(removals)
  for spared in removals {
    expect not world.answers_without(removals.filter(row => row != spared)).is_empty()
  }

  expect (method is :exact) == world.is_simple_chain()
  expect method is :greedy(_) or cost == least
  if removals.is_empty() { "empty" } else if method is :exact { "exact" } else { "greedy" }
}

test "plans agree with a search of all plans" {
  set_time_limit(120s)
  has_routes = each(false, true)
  var counts = Map<Text, Int>()
  for seed in 0..2000 {
    counts.increment(check_plan(model.random_world(u64(seed), has_routes)))
  }

  for kind in ["blocked", "empty", "exact", "greedy"] { expect counts[kind] > 100 }
}

test "so do plans for other databases" (seed: u64, has_routes: Bool) {
  _ = check_plan(model.random_world(seed, has_routes))
}

test "a greedy plan with routes seldom costs much more than it had to" {
  set_time_limit(120s)
  var paid = 0, least = 0
  for seed in 0..2000 {
    world = model.random_world(u64(seed), has_routes: true)
    if world.is_simple_chain() { continue }
    least += world.least_cost() else continue
    paid += Int(plan_for(world).cost)
  }

  expect least > 1000 and 100 * paid < 105 * least
}

fn one_table(edges: [(Int, Int, Int)], steps: [(Str, Str)]) -> World {
  World {
    widths: [2],
    rows: edges.map(((from, to, cost)) => ModelRow { table: 0, cells: ["{from}", "{to}"], cost }),
    patterns: [steps.map(((from, to)) => ModelAtom { table: 0, words: [from, to] })],
  }
}

test "a greedy plan can cost more than it had to, and isn't called exact" {
  world = one_table([(0, 1, 5), (1, 2, 1), (1, 3, 2), (1, 4, 3)], [("x", "y"), ("y", "_")])
  expect world.least_cost() == 5
  expect plan_for(world) == Plan { removals: [1, 2, 3], cost: 6, method: :greedy(:repeated_table) }
}

test "a long line of rising costs loses about every other row" {
  line = List.filled_by(600, at => (at, at + 1, 1000 + at))
  removals = plan_for(one_table(line, [("x", "y"), ("y", "_")])).removals
  for at in 1..600 { expect removals.has(at - 1) or removals.has(at) }
  expect removals.size < 350
}

test "a greedy plan doesn't cut many cheap routes where one dearer row would do" {
  // Everyone delegates to everyone, and 0 and 1 mustn't be linked.
  var rows: List<ModelRow> = [ModelRow { table: 1, cells: ["0", "1"], cost: 5 }]
  for from in 0..20 {
    for to in 0..20 {
      rows.push(ModelRow { table: 0, cells: ["{from}", "{to}"], cost: 1 })
    }
  }

  atoms = [
    ModelAtom { table: 1, words: ["x", "y"] },
    ModelAtom { table: 0, words: ["x", "y"], sign: "+" },
  ]
  expect plan_for(World { widths: [2, 2], rows, patterns: [copy atoms] })
    == Plan { removals: [0], cost: 5, method: :greedy(:not_a_chain) }
}

test "a row that's used twice in one match is paid for once" {
  expect plan_for(one_table([(0, 0, 7)], [("x", "y"), ("y", "x")])).cost == 7
}

test "costs add up beyond 64 bits" {
  most = Int.max_value()
  expect plan_for(one_table([(0, 1, most), (2, 3, most)], [("x", "_")])).cost == 2 * i128(most)
}

test "a chain's plan takes little work for each row, however many rows share a value" {
  set_time_limit(120s)
  stored = crowds.random_tables(u64(each(0..100)))
  query = parser.parse("q(x) if t0(x, y) and t1(y, z) and t2(z, _)", stored)
  method = crowds.within_limit(100ms, () => plan(stored, query).method) catch :refused(_) { return }
  expect method is :exact
}

// Returns a chain, and what its cheapest plan costs. Its route is a long line that's too dear to
// cut, and may have shortcuts or steps back. At each end is one protected row, or a crowd of rows
// that meet the line directly or each by a step of its own.
fn long_line(seed: u64) -> (World, Int) {
  var rng = random.new(seed), rows = List<ModelRow>(), totals = List<Int>()
  length = 2000
  step_cost: Int? = if rng.below(2) == 0 { none } else { 1_000_000 }
  strides: [Int] = [[1, 1], [1, -1], [1, 2]][rng.below(3)]
  for at in 0..length {
    for stride in strides {
      to = (at + stride).clamp(0, length)
      rows.push(ModelRow { table: 1, cells: ["{at}", "{to}"], cost: step_cost })
    }
  }

  protected_end = rng.below(3)
  for end, place in [0, length] {
    has_own_steps = rng.below(2) == 0
    var total = 0
    for at in 0..if end == protected_end { 1 } else { 2000 } {
      cost = 1 + rng.below(3)
      total += cost
      own = if has_own_steps { "{place}-{at}" } else { "{place}" }
      step: List<Text> = if end == 0 { [own, "{place}"] } else { ["{place}", own] }
      if has_own_steps {
        rows.push(ModelRow { table: 1, cells: step, cost: step_cost })
      }

      rows.push(ModelRow {
        table: 2 * end,
        cells: [own, "{at}"],
        cost: if end == protected_end { none } else { cost },
      })
    }

    if end != protected_end { totals.push(total) }
  }

  var atoms: List<ModelAtom> = [
    ModelAtom { table: 0, words: ["y", "x"] },
    ModelAtom { table: 1, words: ["y", "z"], sign: ["+", "*"][rng.below(2)] },
    ModelAtom { table: 2, words: ["z", "_"] },
  ]
  rng.shuffle(edit atoms)
  rows.sort_by(row => row.table)
  (
    World { widths: [2, 2, 2], rows, patterns: [atoms] },
    totals.min() else panic("one end has costs"),
  )
}

test "so does one that removes rows at either end of a long route, or has them at both" {
  set_time_limit(120s)
  (world, least) = long_line(u64(each(0..40)))
  (stored, query) = world.loaded()
  chosen = crowds.within_limit(100ms, () => plan(stored, query))
  expect chosen.method is :exact and chosen.cost == least
}
