// Small random databases, and slow, obvious answers about them. The answers use none of the
// program's code, and work from their own description of the query.
import random
import ./parser
import ./query { Query }
import ./tables { Entry, Mark, Tables }

// A word is a variable, _, or a digit, which stands for that value. A route's sign is + or *.
pub data ModelAtom { table: Size, words: List<Text>, sign: Text = "" }
pub data ModelRow { table: Size, cells: List<Text>, cost: Int? }

// The query returns the variable x. Table n is named tn.
pub data World { widths: List<Size>, rows: List<ModelRow>, patterns: List<List<ModelAtom>> }

// One way to satisfy the query, with the positions of the rows that it uses, and what each atom
// has.
pub data Witness { answer: Text, rows: List<Size>, picks: List<Pick> }

// The rows that one atom uses, and the values that its words have to match. A route has two.
pub data Pick { rows: List<Size>, cells: List<Text> }

// Every value that a random world's rows have.
const all_values: List<Text> = ["0", "1", "2", "3", "4"]

pub fn random_world(seed: u64, has_routes: Bool = false) -> World {
  var rng = random.new(seed)
  if has_routes { return random_world_with_routes(edit rng) }
  widths: List<Size> = [2, 2, 2, 1, 3]
  pattern_count = if rng.below(5) == 0 { 2 } else { 1 }
  patterns = List.filled_by(pattern_count, _ => random_pattern(edit rng, widths))
  used = patterns.flat_map(atoms => atoms.map(atom => atom.table))
  var rows = List<ModelRow>()
  for _ in 0..rng.below(20) {
    table = used[rng.below(used.size)]
    cells = List.filled_by(widths[table], _ => "{min(rng.below(3), rng.below(4))}")
    cost: Int? = if rng.below(5) == 0 { none } else { rng.below(6) }
    if not rows.any(row => row.table == table and row.cells == cells) {
      rows.push(ModelRow { table, cells, cost })
    }
  }

  World { widths, rows, patterns }
}

// These have more values, so that routes can be long, and fewer rows, since routes multiply
// matches.
fn random_world_with_routes(edit rng: random.Rng) -> World {
  widths: List<Size> = [2, 2, 2, 1, 3]
  pattern_count = if rng.below(5) == 0 { 2 } else { 1 }
  patterns = List.filled_by(pattern_count, _ => random_pattern_with_routes(edit rng, widths))
  used = patterns.flat_map(atoms => atoms.map(atom => atom.table))
  value_count = 3 + rng.below(3)
  var rows = List<ModelRow>()
  for _ in 0..4 + rng.below(13) {
    table = used[rng.below(used.size)]
    cells = List.filled_by(
      widths[table],
      column => copy all_values[rng.below(if column < 2 { value_count } else { 2 })],
    )
    cost: Int? = if rng.below(4) == 0 { none } else { rng.below(6) }
    if not rows.any(row => row.table == table and row.cells == cells) {
      rows.push(ModelRow { table, cells, cost })
    }
  }

  World { widths, rows, patterns }
}

fn random_pattern_with_routes(edit rng: random.Rng, widths: [Size]) -> List<ModelAtom> {
  loop {
    var atoms = random_pattern(edit rng, widths)
    for edit atom in atoms {
      if atom.words.size >= 2 and atom.words[2..].all(word => word is "_" | "0") {
        atom.sign = ["", "+", "*"][rng.below(3)]
      }
    }

    is_allowed = atoms.all(
      star => star.sign != "*" or ["x", "y", "z", "w"].any(variable => {
        star.words.has(variable)
          and atoms.any(atom => atom.sign != "*" and atom.words.has(variable))
      })
    )

    if is_allowed and atoms.any(atom => atom.sign != "") { return atoms }
  }
}

fn random_pattern(edit rng: random.Rng, widths: [Size]) -> List<ModelAtom> {
  words: List<Text> = ["x", "y", "z", "w", "x", "y", "z", "w", "_", "0"]
  var tables = List.filled_by(widths.size, table => Size(table))
  rng.shuffle(edit tables)
  if rng.below(3) == 0 { tables[1] = tables[0] }
  var atoms = tables[..1 + rng.below(4)].map(table => {
    ModelAtom {
      table,
      words: List.filled_by(widths[table], _ => copy words[rng.below(words.size)]),
    }
  })

  atoms[0].words[0] = "x"

  // Chance alone seldom makes a cycle.
  if atoms.size >= 3 and rng.below(2) == 0 {
    for at, edit atom in atoms[..3] {
      for column in 0..min(atom.words.size, 2) { atom.words[column] = words[(at + column) % 3] }
    }
  }

  rng.shuffle(edit atoms)
  all_words = atoms.flat_map(atom => copy atom.words)
  for edit atom in atoms {
    for edit word in atom.words {
      if word is "y" | "z" | "w" and all_words.count(other => other == word) == 1 { word = "_" }
    }
  }

  atoms
}

pub fn World.source(self) -> Text {
  patterns = @patterns.map(
    atoms => atoms
      .map(atom => {
        terms = atom.words.map(word => if word == "0" { "\"0\"" } else { "{word}" })
        "t{atom.table}{atom.sign}({terms.join(", ")})"
      })
      .join(" and ")
  )
  "q(x) if {patterns.join(" or ")}"
}

// Stores the rows, each at the position that it has here.
pub fn World.stored(self) -> Tables {
  var stored = Tables.empty()
  for table, width in @widths {
    _ = stored.create("t{table}", List.filled_by(width, column => "c{column}"))
  }

  for rows in @rows.chunks_by(row => row.table) {
    _ = stored.put(rows[0].table, rows.map(row => {
      mark: Mark = if row.cost is some(cost) { :removable(cost) } else { :protected }
      Entry { cells: row.cells, mark }
    }))
  }

  stored
}

// The world as the program has it: its stored rows, and its parsed query.
pub fn World.loaded(self) -> (Tables, Query) {
  stored = @stored()
  query = parser.parse(@source(), stored)
  (stored, query)
}

// Tries every choice of a row or a route for each atom.
pub fn World.witnesses(self) -> List<Witness> {
  var found = List<Witness>()
  for atoms in @patterns {
    var choices: List<List<Pick>> = [[]]
    for atom in atoms {
      picks = @picks_for(atom)
      choices = choices.flat_map(choice => picks.map(pick => choice + [pick]))
      choices.retain(choice => values_of(atoms, choice) is not none)
    }

    for picks in choices {
      values = values_of(atoms, picks) else panic("the others were dropped")
      found.push(Witness {
        answer: values["x"],
        rows: picks.flat_map(pick => copy pick.rows),
        picks,
      })
    }
  }

  found
}

pub fn World.picks_for(self, atom: ModelAtom) -> List<Pick> {
  own = List.filled_by(@rows.size, at => Size(at)).filter(at => @rows[at].table == atom.table)
  if atom.sign == "" {
    return own.map(at => Pick { rows: [at], cells: @rows[at].cells })
  }

  steps = own.filter(at => every column in 2..atom.words.size {
    atom.words[column] == "_" or atom.words[column] == @rows[at].cells[column]
  })

  routes =
    all_values.flat_map(start => @routes_from(Pick { rows: [], cells: [start, start] }, steps))

  // A `*` never needs a loop, since it can stay where it is.
  routes.filter(route => if route.rows.is_empty() {
    atom.sign == "*"
  } else {
    atom.sign == "+" or route.cells[0] != route.cells[1]
  })
}

// Returns this route, and every longer one that begins with it and never arrives anywhere twice.
// Any other route has one of these within it.
fn World.routes_from(self, route: Pick, steps: [Size]) -> List<Pick> {
  var routes: List<Pick> = [route]
  if route.cells[0] == route.cells[1] and not route.rows.is_empty() { return routes }
  for at in steps {
    [from, to, ..] = @rows[at].cells else panic("a route's table has two columns")
    if from == route.cells[1] and not route.rows.any(earlier => @rows[earlier].cells[1] == to) {
      routes.append(
        @routes_from(Pick { rows: route.rows + [at], cells: [route.cells[0], to] }, steps)
      )
    }
  }

  routes
}

// Returns the value of each word in the first atoms, unless their picks disagree.
fn values_of(atoms: [ModelAtom], picks: [Pick]) -> Map<Text, Text>? {
  var values = Map<Text, Text>()
  values["0"] = "0"
  for at, pick in picks {
    for column, cell in pick.cells {
      word = atoms[at].words[column]
      if word != "_" and values.get_or_insert(word, cell) != cell { return none }
    }
  }

  values
}

// The query's result once these rows are gone.
pub fn World.answers_without(self, removed: [Size]) -> Set<List<Text>> {
  left = @witnesses().filter(witness => not witness.rows.any(row => removed.has(row)))
  Set.of(left.map(witness => List.filled(1, witness.answer)))
}

// Whether no variable skips an atom, and every route is between the users of its two ends.
pub fn is_in_line(atoms: [ModelAtom]) -> Bool {
  ["x", "y", "z", "w"].all(variable => {
    runs = atoms.map(atom => if atom.words.has(variable) { "v" } else { " " }).join("")
    runs.words().count() <= 1
  })
    and every at, atom in atoms {
      atom.sign == "" or is_between(atom.words[0], atom.words[1], atoms[..at], atoms[at + 1..])
    }
}

fn is_between(first: Str, second: Str, left: [ModelAtom], right: [ModelAtom]) -> Bool {
  if first == second and first is not ("_" | "0") { return false }
  (is_unused(first, right) and is_unused(second, left))
    or (is_unused(first, left) and is_unused(second, right))
}

fn is_unused(word: Str, atoms: [ModelAtom]) -> Bool {
  word is "_" | "0" or not atoms.any(atom => atom.words.has(word))
}

// Tries every order of the atoms.
pub fn is_chain(atoms: [ModelAtom], placed: [ModelAtom] = []) -> Bool {
  if atoms.is_empty() { return is_in_line(placed) }
  any at in 0..atoms.size {
    is_chain(atoms[..at] + atoms[at + 1..], placed + [atoms[at]])
  }
}

pub fn World.is_simple_chain(self) -> Bool {
  [atoms] = @patterns else return false
  Set.of(atoms.map(atom => atom.table)).size == atoms.size and is_chain(atoms)
}

pub fn World.cost_of(self, removed: [Size]) -> Int {
  removed.sum(at => @rows[at].cost else panic("a protected row was removed"))
}

// The least that it costs to clear the query, or none if that can't be done.
pub fn World.least_cost(self) -> Int? { @least_cost_of(@witnesses()) }

// Some row of the first match has to go, so this tries each.
fn World.least_cost_of(self, left: [Witness]) -> Int? {
  first = left.first() else return 0
  costs = first.rows.filter_map(at => {
    cost = try @rows[at].cost
    rest = try @least_cost_of(left.filter(witness => not witness.rows.has(at)))
    cost + rest
  })

  costs.min()
}

pub fn orders_of(left: [Size]) -> List<List<Size>> {
  if left.is_empty() { return [[]] }
  left.flat_map(last => orders_of(left.filter(at => at != last)).map(rest => rest + [last]))
}
