// Small random databases, and slow, obvious answers about them. The answers use none of the
// program's code, and work from their own description of the query.
import random
import ./tables { Entry, Mark, Tables }

// A word is a variable, _, or a digit, which stands for that value.
pub data ModelAtom { table: Size, words: List<Text> }
pub data ModelRow { table: Size, cells: List<Text>, cost: Int? }

// The query returns the variable x. Table n is named tn.
pub data World { widths: List<Size>, rows: List<ModelRow>, patterns: List<List<ModelAtom>> }

// One way to satisfy the query, with the positions of the rows that it uses.
pub data Witness { answer: Text, rows: List<Size> }

pub fn random_world(seed: u64) -> World {
  var rng = random.new(seed)
  widths: List<Size> = [2, 2, 2, 1, 3]
  pattern_count = if rng.below(5) == 0 { 2 } else { 1 }
  patterns = List.filled_by(pattern_count, _ => random_pattern(edit rng, widths))
  used = patterns.flat_map(atoms => atoms.map(atom => atom.table))
  var rows = List<ModelRow>()
  for _ in 0..rng.below(20) {
    table = used[rng.below(used.size)]
    cells = List.filled_by(widths[table], _ => "{min(rng.below(3), rng.below(4))}")
    cost: Int? = if rng.below(5) == 0 { none } else { rng.below(6) }
    if not rows.any(row => row.table == table and row.cells == cells) {
      rows.push(ModelRow { table, cells, cost })
    }
  }

  World { widths, rows, patterns }
}

fn random_pattern(edit rng: random.Rng, widths: [Size]) -> List<ModelAtom> {
  words: List<Text> = ["x", "y", "z", "w", "x", "y", "z", "w", "_", "0"]
  var tables = List.filled_by(widths.size, table => Size(table))
  rng.shuffle(edit tables)
  if rng.below(3) == 0 { tables[1] = tables[0] }
  var atoms = tables[..1 + rng.below(4)].map(table => {
    ModelAtom {
      table,
      words: List.filled_by(widths[table], _ => copy words[rng.below(words.size)]),
    }
  })

  atoms[0].words[0] = "x"

  // Chance alone seldom makes a cycle.
  if atoms.size >= 3 and rng.below(2) == 0 {
    for at, edit atom in atoms[..3] {
      for column in 0..min(atom.words.size, 2) { atom.words[column] = words[(at + column) % 3] }
    }
  }

  rng.shuffle(edit atoms)
  all_words = atoms.flat_map(atom => copy atom.words)
  for edit atom in atoms {
    for edit word in atom.words {
      if word is "y" | "z" | "w" and all_words.count(other => other == word) == 1 { word = "_" }
    }
  }

  atoms
}

pub fn World.source(self) -> Text {
  patterns = @patterns.map(
    atoms => atoms
      .map(atom => {
        terms = atom.words.map(word => if word == "0" { "\"0\"" } else { "{word}" })
        "t{atom.table}({terms.join(", ")})"
      })
      .join(" and ")
  )
  "q(x) if {patterns.join(" or ")}"
}

// Stores the rows, each at the position that it has here.
pub fn World.stored(self) -> Tables {
  var stored = Tables.empty()
  for table, width in @widths {
    _ = stored.create("t{table}", List.filled_by(width, column => "c{column}"))
  }

  for row in @rows {
    mark: Mark = if row.cost is some(cost) { :removable(cost) } else { :protected }
    _ = stored.put(row.table, [Entry { cells: row.cells, mark }])
  }

  stored
}

// Tries every choice of a row for each atom.
pub fn World.witnesses(self) -> List<Witness> {
  var found = List<Witness>()
  for atoms in @patterns {
    var choices: List<List<Size>> = [[]]
    for atom in atoms {
      var longer = List<List<Size>>()
      for choice in choices {
        for at, row in @rows {
          if row.table == atom.table { longer.push(choice + [at]) }
        }
      }

      choices = longer
    }

    for rows in choices {
      if @answer_of(atoms, rows) is some(answer) { found.push(Witness { answer, rows }) }
    }
  }

  found
}

fn World.answer_of(self, atoms: [ModelAtom], chosen: [Size]) -> Text? {
  var values = Map<Text, Text>()
  values["0"] = "0"
  for at, atom in atoms {
    for column, word in atom.words {
      cell = @rows[chosen[at]].cells[column]
      if word != "_" and values.get_or_insert(word, cell) != cell { return none }
    }
  }

  values["x"]
}

// The query's result once these rows are gone.
pub fn World.answers_without(self, removed: [Size]) -> Set<List<Text>> {
  left = @witnesses().filter(witness => not witness.rows.any(row => removed.has(row)))
  Set.of(left.map(witness => List.filled(1, witness.answer)))
}

// Whether no variable skips an atom.
pub fn is_in_line(atoms: [ModelAtom]) -> Bool {
  ["x", "y", "z", "w"].all(variable => {
    runs = atoms.map(atom => if atom.words.has(variable) { "v" } else { " " }).join("")
    runs.words().count() <= 1
  })
}

// Tries every order of the atoms.
pub fn is_chain(atoms: [ModelAtom], placed: [ModelAtom] = []) -> Bool {
  if atoms.is_empty() { return is_in_line(placed) }
  any at in 0..atoms.size {
    is_chain(atoms[..at] + atoms[at + 1..], placed + [atoms[at]])
  }
}

pub fn World.is_simple_chain(self) -> Bool {
  [atoms] = @patterns else return false
  Set.of(atoms.map(atom => atom.table)).size == atoms.size and is_chain(atoms)
}

pub fn World.cost_of(self, removed: [Size]) -> Int {
  removed.sum(at => @rows[at].cost else panic("a protected row was removed"))
}

// The least that it costs to clear the query, or none if that can't be done.
pub fn World.least_cost(self) -> Int? { @least_cost_of(@witnesses()) }

// Some row of the first match has to go, so this tries each.
fn World.least_cost_of(self, left: [Witness]) -> Int? {
  first = left.first() else return 0
  costs = first.rows.filter_map(at => {
    cost = try @rows[at].cost
    rest = try @least_cost_of(left.filter(witness => not witness.rows.has(at)))
    cost + rest
  })

  costs.min()
}
