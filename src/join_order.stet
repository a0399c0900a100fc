// Chooses the order in which to join a pattern's atoms.
import ./chain
import ./query { Atom, Pattern }
import ./tables { Row }

// How many rows an atom admits, and how many different values they give each of its variables.
data Statistics { rows: F64, distinct: Map<Size, F64> }

// An order, and about how many rows a join would visit by it.
data Estimate { order: List<Size>, work: F64 }

pub fn choose(rows: [Row], pattern: Pattern, kept: Size) -> List<Size> {
  claim pattern.is_order(result)

  // Along a chain, a row settles all the open variables, so it extends at most one partial match.
  // That keeps the work linear, and the exact method depends on it.
  if kept == 0 and chain.line_up(pattern) is some(line) { return line }

  statistics = pattern.atoms.map(atom => measure(rows, atom))
  estimates =
    List.filled_by(pattern.atoms.size, first => estimate(pattern, statistics, kept, first))
  best = estimates.min_by(each => each.work) else panic("a pattern has an atom")
  best.order
}

fn measure(rows: [Row], atom: Atom) -> Statistics {
  var count = 0, values = List.filled(atom.terms.size, Set<Str>())
  for row in rows {
    if not atom.admits(row) { continue }
    count += 1
    for column, term in atom.terms {
      if term is :variable(_) { values[column].add(row.cells[column]) }
    }
  }

  var distinct = Map<Size, F64>()
  for column, term in atom.terms {
    // An atom with no rows counts as having one value, since these are divided by.
    if term is :variable(variable) { distinct[variable] = F64(max(values[column].size, 1)) }
  }

  Statistics { rows: F64(count), distinct }
}

// About how many rows fit one partial match, if `known` has the number of values of its variables.
fn Statistics.fan_out(self, known: Map<Size, F64>) -> F64 {
  var fitting = @rows
  for variable, count in @distinct {
    if known.get(variable) is some(known_count) { fitting /= max(count, known_count) }
  }

  fitting
}

// Starts at one atom, and always goes on to the neighbor that adds the fewest partial matches.
fn estimate(pattern: Pattern, statistics: [Statistics], kept: Size, first: Size) -> Estimate {
  claim if first < pattern.atoms.size { pattern.is_order(result.order) }

  var order = List<Size>(), known = Map<Size, F64>(), bindings = 1.0, work = 0.0, next = first
  loop {
    order.push(next)
    visited = bindings * statistics[next].fan_out(known)
    work += visited
    for variable, count in statistics[next].distinct {
      known[variable] = min(count, known.get(variable) else count)
    }

    var combinations = 1.0
    for variable in pattern.open_variables(order, kept) { combinations *= known[variable] }
    bindings = min(visited, combinations)
    next = pattern.atoms_left(order).min_by(at => {
      is_apart = not statistics[at].distinct.any((variable, _) => known.has(variable))
      (is_apart, statistics[at].fan_out(known))
    }) else return Estimate { order, work }
  }
}
