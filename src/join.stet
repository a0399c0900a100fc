// Finds the matches of a pattern, one atom at a time.
//
// After each atom, the partial matches forget the variables that no later atom uses, and those that
// are then alike are merged. So the work depends on how many different partial matches there are,
// which can be far fewer than the matches.
part proofs/join

import ./query { Atom, Match, Pattern, Support, is_match }
import ./tables { Row, RowId }

// A partial match: the value of each variable, unless it's not yet known or has been forgotten.
pub type Binding = List<Str?>

// A row that takes partial match number `from`, of those before a step, to number `to` after it.
pub data Extension { step: Size, from: Size, row: RowId, to: Size }

// The rows that an atom might accept, by the values of the variables that are known before it.
type Index { rows: [Row], atom: Atom, key: List<KeyPart>, buckets: Map<List<Str>, List<RowId>> }
  claim is_key(@key, @atom)
  claim every id in 0..@rows.size {
    if @atom.admits(@rows[id]) {
      @buckets.get(key_of(@key, @rows[id])) is some(ids) and ids.has(id)
    }
  }
  claim every _, ids in @buckets { are_admitted(@rows, @atom, ids) }

data KeyPart { column: Size, variable: Size }

pub spec fn agrees(binding: Binding, values: [Text]) -> Bool {
  binding.size == values.size and every variable in 0..binding.size {
    if binding[variable] is some(value) { value == values[variable] }
  }
}

spec fn key_of(key: [KeyPart], row: Row) -> [Str] {
  key.map(part => if part.column < row.cells.size { row.cells[part.column][..] } else { "" })
}

spec fn are_admitted(rows: [Row], atom: Atom, ids: [RowId]) -> Bool {
  every id in ids { id < rows.size and atom.admits(rows[id]) }
}

spec fn is_key(key: [KeyPart], atom: Atom) -> Bool {
  every part in key {
    part.column < atom.terms.size and atom.terms[part.column] == :variable(part.variable)
  }
}

fn Index.new(rows: [Row], atom: Atom, known: [Size]) -> Index {
  claim result.rows == rows and result.atom == atom

  var key = List<KeyPart>(), buckets = Map<List<Str>, List<RowId>>()
  for column, term in atom.terms {
    if term is :variable(variable) and known.has(variable) {
      key.push(KeyPart { column, variable })
    }
  }

  for id, row in rows {
    invariant every earlier in 0..id {
      if atom.admits(rows[earlier]) {
        buckets.get(key_of(key, rows[earlier])) is some(ids) and ids.has(earlier)
      }
    }

    if atom.admits(row) {
      values = key.map(part => row.cells[part.column][..])
      buckets.get_or_insert(values, []).push(id)
    }
  }

  Index { rows, atom, key, buckets }
}

fn Index.candidates(self, binding: Binding) -> [RowId] {
  claim are_admitted(@rows, @atom, result)
  claim every found: Match {
    every id in 0..@rows.size {
      if agrees(binding, found.values) and @atom.accepts(@rows[id], found.values) { result.has(id) }
    }
  }

  values = @key.map(part => binding[part.variable] else panic("a key's variables are known"))

  @buckets.get(values) else []
}

// Adds what a row says to a partial match, unless they disagree, and keeps only the open variables.
fn extend(binding: Binding, atom: Atom, row: Row, open: [Size]) -> Binding? {
  claim every found: Match {
    if agrees(binding, found.values) and atom.accepts(row, found.values) {
      result is some(next) and agrees(next, found.values)
    }
  }

  claim if result is some(next) { is_extension(binding, atom, row, open, next) }

  var extended = copy binding
  for column, term in atom.terms {
    invariant extended.size == binding.size and has_cells(extended, atom, row, column)
    invariant every variable in 0..binding.size {
      extended[variable] == binding[variable]
        or (binding[variable] is none and atom.has_variable(variable))
    }

    :variable(variable) = term else continue
    if extended[variable] is some(value) and value != row.cells[column] { return none }
    extended[variable] = row.cells[column]
  }

  for variable in 0..extended.size {
    if not open.has(variable) { extended[variable] = none }
  }

  extended
}

// Joins the atoms in this order, and returns each different choice of values that the matches give
// to the first `kept` variables. Within a step, partial matches are numbered from 0 as they're
// found.
pub fn join(
  rows: [Row],
  pattern: Pattern,
  order: [Size],
  kept: Size,
  report: fn(Extension),
) -> List<Binding> {
  proved require pattern.is_order(order)

  // No match is missed.
  claim every found: Match {
    if is_match(rows, pattern, found) {
      any binding in result { agrees(binding, found.values) }
    }
  }

  // Each binding comes from a match.
  claim every binding in result {
    any found: Match {
      is_match(rows, pattern, found) and agrees(binding, found.values)
    }
  }

  var indexes = List<Index>()
  for step, at in order {
    invariant indexes.size == step
    invariant every done in 0..step {
      order[done] < pattern.atoms.size
        and indexes[done].rows == rows
        and indexes[done].atom == pattern.atoms[order[done]]
    }

    indexes.push(Index.new(rows, pattern.atoms[at], pattern.open_variables(order[..step], kept)))
  }

  var bindings: List<Binding> = [List.filled(pattern.variable_count, none)]
  proof nothing_is_joined(rows, pattern, bindings[0])

  for step, at in order {
    invariant every binding in bindings { is_partial_match(rows, pattern, order[..step], binding) }

    open = pattern.open_variables(order[..step + 1], kept)
    var numbers = Map<Binding, Size>()
    for from, binding in bindings {
      invariant every next, _ in numbers {
        is_partial_match(rows, pattern, order[..step + 1], next)
      }

      invariant every found: Match {
        if is_match(rows, pattern, found)
            and any earlier in 0..from { agrees(bindings[earlier], found.values) } {
          any next, _ in numbers { agrees(next, found.values) }
        }
      }

      candidates = indexes[step].candidates(binding)
      for tried, row in candidates {
        invariant every next, _ in numbers {
          is_partial_match(rows, pattern, order[..step + 1], next)
        }

        invariant every found: Match {
          if is_match(rows, pattern, found)
              and ((any earlier in 0..from { agrees(bindings[earlier], found.values) })
                or (agrees(binding, found.values)
                  and found.supports[at] is :row(id)
                  and candidates[..tried].has(id))) {
            any next, _ in numbers { agrees(next, found.values) }
          }
        }

        extended = extend(binding, pattern.atoms[at], rows[row], open) else continue
        proof one_more_is_joined(rows, pattern, order, step, binding, row, open, extended)

        // Most partial matches of a cycle end at the next atom, and would fill the memory.
        if indexes.get(step + 1) is some(next) and next.candidates(extended).is_empty() { continue }

        to = numbers.get_or_insert(extended, numbers.size)
        report(Extension { step, from, row, to })
      }
    }

    bindings = numbers.keys()
  }

  prove every binding in bindings {
    any found: Match {
      is_match(rows, pattern, found) and agrees(binding, found.values)
    }
  } by {
    all_are_joined(rows, pattern, order, binding)
  }

  bindings
}
