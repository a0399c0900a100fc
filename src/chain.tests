import ./model
import ./parser
import ./tables { Tables }

fn obstacle_in(body: Str) -> Obstacle? {
  var stored = Tables.empty()
  for name in ["a", "b", "c", "d"] { _ = stored.create(name, ["one", "two"]) }
  _ = stored.create("wide", ["one", "two", "three"])
  obstacle(parser.parse("q(x) if {body}", stored))
}

test "a chain may be written in any order, and may have side conditions" {
  expect obstacle_in("a(x, _)") is none
  expect obstacle_in("a(x, y) and c(z, _) and b(y, z)") is none
  expect obstacle_in(`a(x, y) and b(y, z) and c(z, _) and d(y, "on")`) is none
  expect obstacle_in("a(x, y) and b(y, x)") is none
}

test "cycles, forks, repeated tables and alternatives aren't simple chains" {
  expect obstacle_in("a(x, y) and b(y, z) and c(z, x)") == :not_a_chain
  expect obstacle_in("wide(x, y, z) and a(x, _) and b(y, _) and c(z, _)") == :not_a_chain
  expect obstacle_in("a(x, y) and a(y, _)") == :repeated_table
  expect obstacle_in("a(x, _) or b(x, _)") == :alternatives
}

test "a route may be in a chain, between the users of its two ends" {
  expect obstacle_in("a(x, _) and d+(x, y) and b(y, _)") is none
  expect obstacle_in("d*(y, x) and a(x, _) and b(y, _) and c(x, _)") is none
  expect obstacle_in(`d+(x, _) and c+(x, "on")`) is none
  expect obstacle_in(`a(x, _) and d+("on", "on") and c+(_, _)`) is none
  expect obstacle_in("a(x, y) and d+(x, y)") == :not_a_chain
  expect obstacle_in("d+(x, x)") == :not_a_chain
  expect obstacle_in("a+(x, _) and b+(x, _) and c+(x, _)") == :not_a_chain
  expect obstacle_in("d(x, y) and d*(y, _)") == :repeated_table
  expect obstacle_in("d+(x, y) and d*(y, _)") == :repeated_table
}

test "many conditions on one variable don't slow the search down" {
  conditions = List.filled(40, "a(x, _)").join(" and ")
  var stored = Tables.empty()
  _ = stored.create("a", ["one", "two"])
  cycle = parser.parse("q(x) if {conditions} and a(x, y) and a(y, z) and a(z, x)", stored)
  expect line_up(cycle.patterns[0]) is none
}

test "a line is found just when trying every order finds one" {
  has_routes = each(false, true)
  var chains = 0
  for seed in 0..3000 {
    world = model.random_world(u64(seed), has_routes)
    atoms = world.patterns[0]
    (_, query) = world.loaded()
    found = line_up(query.patterns[0])
    expect (found is not none) == model.is_chain(atoms)
    if found is some(line) {
      expect line.sorted() == List.filled_by(atoms.size, at => Size(at))
      expect model.is_in_line(line.map(at => copy atoms[at]))
      chains += 1
    }
  }

  expect if has_routes { 1000 < chains < 2000 } else { 2000 < chains < 2950 }
}
