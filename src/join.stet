// Finds the matches of a pattern, one atom at a time.
//
// After each atom, the partial matches forget the variables that no later atom uses, and those that
// are then alike are merged. So the work depends on how many different partial matches there are,
// which can be far fewer than the matches.
part join_route, proofs/join

import random
import ./query { Atom, Match, Pattern, Route, Support, Term, is_match }
import ./routes { End, Roads, far_from, value_at }
import ./tables { Row, RowId }

// A partial match: the value of each variable, unless it's not yet known or has been forgotten.
pub type Binding = List<Str?>

// About how many rows a step of a join is going to visit, and how many times it will arrive at a
// partial match. A route has one forecast for setting out, and another for its searches.
pub data Forecast { step: Size, visits: F64, arrivals: F64 }

// What a join reports as it goes, for those who need the matches' rows. It starts by giving its
// order.
pub type Event = start([Size]) | extension(Extension) | crossing(Crossing)

// A row that takes partial match number `from`, of those before a step, to number `to` after it.
pub data Extension { step: Size, from: Size, row: RowId, to: Size }

// One search of a route's steps. It takes the partial matches at its entries, from before a step
// of the join, to those at its exits, after it.
pub data Crossing {
  step: Size,
  roads: read Roads,
  entries: [Stop],
  reached: read Set<Str>,
  exits: [Stop],
}

// A partial match, by its number, and the value at which it joins or leaves a route.
pub data Stop { number: Size, value: Str }

// The rows that an atom might accept, by the values of the variables that are known before it.
type Index { rows: [Row], atom: Atom, key: List<KeyPart>, buckets: Map<List<Str>, List<RowId>> }
  claim is_key(@key, @atom)
  claim every id in 0..@rows.size {
    if @atom.admits(@rows[id]) {
      @buckets.get(key_of(@key, @rows[id])) is some(ids) and ids.has(id)
    }
  }
  claim every _, ids in @buckets { are_admitted(@rows, @atom, ids) }

data KeyPart { column: Size, variable: Size }

pub spec fn agrees(binding: Binding, values: [Text]) -> Bool {
  binding.size == values.size and every variable in 0..binding.size {
    if binding[variable] is some(value) { value == values[variable] }
  }
}

// Whether no match is missed, and each binding comes from a match.
pub spec fn are_all_matches(rows: [Row], pattern: Pattern, bindings: [Binding]) -> Bool {
  (every found: Match {
    if is_match(rows, pattern, found) {
      any binding in bindings { agrees(binding, found.values) }
    }
  })
    and every binding in bindings {
      any found: Match {
        is_match(rows, pattern, found) and agrees(binding, found.values)
      }
    }
}

spec fn key_of(key: [KeyPart], row: Row) -> [Str] {
  key.map(part => if part.column < row.cells.size { row.cells[part.column][..] } else { "" })
}

spec fn are_admitted(rows: [Row], atom: Atom, ids: [RowId]) -> Bool {
  every id in ids { id < rows.size and atom.admits(rows[id]) }
}

spec fn is_key(key: [KeyPart], atom: Atom) -> Bool {
  every part in key {
    part.column < atom.terms.size and atom.terms[part.column] == :variable(part.variable)
  }
}

fn Index.new(rows: [Row], atom: Atom, known: [Size]) -> Index {
  claim result.rows == rows and result.atom == atom

  var key = List<KeyPart>(), buckets = Map<List<Str>, List<RowId>>()
  for column, term in atom.terms {
    if term is :variable(variable) and known.has(variable) {
      key.push(KeyPart { column, variable })
    }
  }

  for id, row in rows {
    invariant every earlier in 0..id {
      if atom.admits(rows[earlier]) {
        buckets.get(key_of(key, rows[earlier])) is some(ids) and ids.has(earlier)
      }
    }

    if atom.admits(row) {
      values = key.map(part => row.cells[part.column][..])
      buckets.get_or_insert(values, []).push(id)
    }
  }

  Index { rows, atom, key, buckets }
}

fn Index.candidates(self, binding: Binding) -> [RowId] {
  claim are_admitted(@rows, @atom, result)
  claim every found: Match {
    every id in 0..@rows.size {
      if agrees(binding, found.values) and @atom.accepts(@rows[id], found.values) { result.has(id) }
    }
  }

  values = @key.map(part => binding[part.variable] else panic("a key's variables are known"))

  @buckets.get(values) else []
}

// Whether the atom asks for one row, and none fits the partial match.
fn Index.rules_out(self, binding: Binding) -> Bool {
  claim every found: Match {
    every support in found.supports {
      if agrees(binding, found.values) and @atom.holds(@rows, support, found.values) { not result }
    }
  }

  @atom.steps is none and @candidates(binding).is_empty()
}

// Adds what a row says to a partial match, unless they disagree, and keeps only the open variables.
pub fn extend(binding: Binding, atom: Atom, row: Row, open: [Size]) -> Binding? {
  claim every found: Match {
    if agrees(binding, found.values) and atom.accepts(row, found.values) {
      result is some(next) and agrees(next, found.values)
    }
  }

  claim if result is some(next) { is_extension(binding, atom, row, open, next) }

  var extended = copy binding
  for column, term in atom.terms {
    invariant extended.size == binding.size and has_cells(extended, atom, row, column)
    invariant every variable in 0..binding.size {
      extended[variable] == binding[variable]
        or (binding[variable] is none and atom.has_variable(variable))
    }

    :variable(variable) = term else continue
    if extended[variable] is some(value) and value != row.cells[column] { return none }
    extended[variable] = row.cells[column]
  }

  for variable in 0..extended.size {
    if not open.has(variable) { extended[variable] = none }
  }

  extended
}

const sampled_visits = 1000

// Counts the rows that `join_rows` would visit at this step, and tries a sample of them.
fn forecast_rows(indexes: [Index], step: Size, open: [Size], bindings: [Binding]) -> Forecast {
  index = indexes[step]
  candidates = bindings.map(binding => index.candidates(binding))
  visits = candidates.sum(ids => ids.size)
  gap = 1 + visits / sampled_visits
  var rng = random.new(0), position = 0, arrivals = 0
  for from, ids in candidates {
    while position < ids.size {
      if extend(bindings[from], index.atom, index.rows[ids[position]], open) is some(extended)
          and not (indexes.get(step + 1) is some(next) and next.rules_out(extended)) {
        arrivals += gap
      }

      // The gaps vary, so that they can't fall in step with a pattern in the rows.
      position += 1 + rng.below(2 * gap - 1)
    }

    position -= ids.size
  }

  Forecast { step, visits: F64(visits), arrivals: F64(arrivals) }
}

// Joins the atom that's at this step of the order, which asks for one row.
fn join_rows(
  rows: [Row],
  pattern: Pattern,
  order: [Size],
  step: Size,
  kept: Size,
  indexes: [Index],
  bindings: [Binding],
  report: fn(Event),
) -> List<Binding> {
  from rows, bindings, pattern
  proved require pattern.is_order(order) and step < order.size
  proved require pattern.atoms[order[step]].steps is none
  proved require indexes.size == order.size and every at, index in indexes {
    index.rows == rows and index.atom == pattern.atoms[order[at]]
  }

  proved require every binding in bindings {
    is_partial_match(rows, pattern, order[..step], binding)
  }

  claim every next in result { is_partial_match(rows, pattern, order[..step + 1], next) }
  claim every found: Match {
    if is_match(rows, pattern, found)
        and any binding in bindings { agrees(binding, found.values) } {
      any next in result { agrees(next, found.values) }
    }
  }

  at = order[step]
  open = pattern.open_variables(order[..step + 1], kept)
  var numbers = Map<Binding, Size>()
  for from, binding in bindings {
    invariant every next, _ in numbers { is_partial_match(rows, pattern, order[..step + 1], next) }

    invariant every found: Match {
      if is_match(rows, pattern, found)
          and any earlier in 0..from { agrees(bindings[earlier], found.values) } {
        any next, _ in numbers { agrees(next, found.values) }
      }
    }

    candidates = indexes[step].candidates(binding)
    for tried, row in candidates {
      invariant every next, _ in numbers {
        is_partial_match(rows, pattern, order[..step + 1], next)
      }

      invariant every found: Match {
        if is_match(rows, pattern, found)
            and ((any earlier in 0..from { agrees(bindings[earlier], found.values) })
              or (agrees(binding, found.values)
                and found.supports[at] is :row(id)
                and candidates[..tried].has(id))) {
          any next, _ in numbers { agrees(next, found.values) }
        }
      }

      extended = extend(binding, pattern.atoms[at], rows[row], open) else continue
      proof one_more_is_joined(rows, pattern, order, step, binding, row, open, extended)

      // Most partial matches of a cycle end at the next atom, and would fill the memory.
      if indexes.get(step + 1) is some(next) and next.rules_out(extended) {
        prove every found: Match {
          not (is_match(rows, pattern, found) and agrees(extended, found.values))
        } by {
          if is_match(rows, pattern, found) {
            prove next.atom.holds(next.rows, found.supports[order[step + 1]], found.values)
          }
        }

        continue
      }

      to = numbers.get_or_insert(extended, numbers.size)
      report(:extension(Extension { step, from, row, to }))
    }
  }

  keys_of(numbers)
}

// Joins the atoms in this order, and returns each different choice of values that the matches give
// to the first `kept` variables. Within a step, partial matches are numbered from 0 as they're
// found. It announces its work before it does it, and stops if `announce` fails.
pub fn join<E>(
  rows: [Row],
  pattern: Pattern,
  order: [Size],
  kept: Size,
  announce: fn(Forecast) fails E,
  report: fn(Event),
) -> List<Binding> {
  proved require pattern.is_order(order)

  claim if succeeds { are_all_matches(rows, pattern, result) }

  report(:start(order))
  var indexes = List<Index>()
  for step, at in order {
    invariant indexes.size == step

    indexes.push(Index.new(rows, pattern.atoms[at], pattern.open_variables(order[..step], kept)))
  }

  var bindings: List<Binding> = [List.filled(pattern.variable_count, none)]
  proof nothing_is_joined(rows, pattern, bindings[0])

  for step, at in order {
    // Each binding comes from a match of the atoms that have been joined so far.
    invariant every binding in bindings { is_partial_match(rows, pattern, order[..step], binding) }

    bindings = if pattern.atoms[at].steps is none {
      open = pattern.open_variables(order[..step + 1], kept)
      announce(forecast_rows(indexes, step, open, bindings))
      join_rows(rows, pattern, order, step, kept, indexes, bindings, report)
    } else {
      join_route(rows, pattern, order, step, kept, bindings, announce, report)
    }
  }

  bindings
}

// Unlike `keys`, this doesn't need the memory for a second copy.
fn keys_of(take numbers: Map<Binding, Size>) -> List<Binding> {
  var keys = List<Binding>()
  for key, _ in take numbers { keys.push(key) }
  keys
}
