// Finds the matches of a pattern, one atom at a time.
//
// After each atom, the partial matches forget the variables that no later atom uses, and those that
// are then alike are merged. So the work depends on how many different partial matches there are,
// which can be far fewer than the matches.
import ./query { Atom, Match, Pattern, is_match }
import ./tables { Row, RowId }

// A partial match: the value of each variable, unless it's not yet known or has been forgotten.
pub type Binding = List<Str?>

// A row that takes partial match number `from`, of those before a step, to number `to` after it.
pub data Extension { step: Size, from: Size, row: RowId, to: Size }

// The rows that an atom might accept, by the values of the variables that are known before it.
type Index { key: List<KeyPart>, buckets: Map<List<Str>, List<RowId>> }
data KeyPart { column: Size, variable: Size }

pub spec fn agrees(binding: Binding, values: [Text]) -> Bool {
  binding.size == values.size and every variable in 0..binding.size {
    if binding[variable] is some(value) { value == values[variable] }
  }
}

fn Index.new(rows: [Row], atom: Atom, known: [Size]) -> Index {
  var key = List<KeyPart>(), buckets = Map<List<Str>, List<RowId>>()
  for column, term in atom.terms {
    if term is :variable(variable) and known.has(variable) {
      key.push(KeyPart { column, variable })
    }
  }

  for id, row in rows {
    if atom.admits(row) {
      buckets.get_or_insert(key.map(part => row.cells[part.column][..]), []).push(id)
    }
  }

  Index { key, buckets }
}

fn Index.candidates(self, binding: Binding) -> [RowId] {
  values = @key.map(part => binding[part.variable] else panic("a key's variables are known"))
  @buckets.get(values) else []
}

// Adds what a row says to a partial match, unless they disagree, and keeps only the open variables.
fn extend(binding: Binding, atom: Atom, row: Row, open: [Size]) -> Binding? {
  var extended = copy binding
  for column, term in atom.terms {
    :variable(variable) = term else continue
    if extended[variable] is some(value) and value != row.cells[column] { return none }
    extended[variable] = row.cells[column]
  }

  for variable in 0..extended.size {
    if not open.has(variable) { extended[variable] = none }
  }

  extended
}

// Joins the atoms in this order, and returns each different choice of values that the matches give
// to the first `kept` variables. Within a step, partial matches are numbered from 0 as they're
// found.
pub fn join(
  rows: [Row],
  pattern: Pattern,
  order: [Size],
  kept: Size,
  report: fn(Extension),
) -> List<Binding> {
  indexes = List.filled_by(order.size, step => {
    Index.new(rows, pattern.atoms[order[step]], pattern.open_variables(order[..step], kept))
  })

  var bindings: List<Binding> = [List.filled(pattern.variable_count, none)]
  for step, at in order {
    open = pattern.open_variables(order[..step + 1], kept)
    var numbers = Map<Binding, Size>()
    for from, binding in bindings {
      for row in indexes[step].candidates(binding) {
        extended = extend(binding, pattern.atoms[at], rows[row], open) else continue

        // Most partial matches of a cycle end at the next atom, and would fill the memory.
        if indexes.get(step + 1) is some(next) and next.candidates(extended).is_empty() { continue }
        to = numbers.get_or_insert(extended, numbers.size)
        report(Extension { step, from, row, to })
      }
    }

    bindings = numbers.keys()
  }

  bindings
}
