// Chooses the order in which to join a pattern's atoms.
import ./chain
import ./query { Atom, Pattern }
import ./tables { Row }

// How many rows an atom admits, and how many of them give each value to each of its variables.
data Tally { rows: F64, counts: Map<Size, Map<Str, Int>> }

data Statistics {
  rows: F64,
  distinct: Map<Size, F64>,  // How many different values each variable has.
  // For a variable, and the position of another atom that has it: the chance that a row of each
  // gives it the same value. One very common value can make that far more than `distinct` suggests.
  agreement: Map<(Size, Size), F64>,
}

// An order, and about how many rows a join would visit by it.
data Estimate { order: List<Size>, work: F64 }

pub fn choose(rows: [Row], pattern: Pattern, kept: Size) -> List<Size> {
  claim pattern.is_order(result)

  // Along a chain, a row settles all the open variables, so it extends at most one partial match.
  // That keeps the work linear, and the exact method depends on it.
  if kept == 0 and chain.line_up(pattern) is some(line) { return line }

  tallies = pattern.atoms.map(atom => tally(rows, atom))
  statistics = List.filled_by(tallies.size, at => Statistics.of(tallies, at))
  estimates =
    List.filled_by(pattern.atoms.size, first => estimate(pattern, statistics, kept, first))
  best = estimates.min_by(each => each.work) else panic("a pattern has an atom")
  best.order
}

fn tally(rows: [Row], atom: Atom) -> Tally {
  var admitted = 0, by_column = List.filled(atom.terms.size, Map<Str, Int>())
  for row in rows {
    if not atom.admits(row) { continue }
    admitted += 1
    for column, term in atom.terms {
      if term is :variable(_) { by_column[column].increment(row.cells[column]) }
    }
  }

  var counts = Map<Size, Map<Str, Int>>()
  for column, values in take by_column {
    if atom.terms[column] is :variable(variable) { counts[variable] = values }
  }

  Tally { rows: F64(admitted), counts }
}

fn Statistics.of(tallies: [Tally], at: Size) -> Statistics {
  own = tallies[at]
  var distinct = Map<Size, F64>(), agreement = Map<(Size, Size), F64>()
  for variable, counts in own.counts {
    distinct[variable] = F64(counts.size)
    for other, theirs in tallies {
      if other == at { continue }
      their_counts = theirs.counts.get(variable) else continue
      var pairs = 0.0
      for value, count in counts { pairs += F64(count) * F64(their_counts.get(value) else 0) }

      // An atom with no rows agrees with none.
      agreement[(variable, other)] = pairs / max(own.rows * theirs.rows, 1.0)
    }
  }

  Statistics { rows: own.rows, distinct, agreement }
}

// About how many rows fit one partial match of the atoms in `done`.
fn Statistics.fan_out(self, done: [Size]) -> F64 {
  var fitting = @rows
  for variable, _ in @distinct {
    chances = done.filter_map(other => @agreement.get((variable, other)))
    if chances.max_by(chance => chance) is some(chance) { fitting *= chance }
  }

  fitting
}

// Starts at one atom, and always goes on to the neighbor at which it visits the fewest rows.
fn estimate(pattern: Pattern, statistics: [Statistics], kept: Size, first: Size) -> Estimate {
  claim if first < pattern.atoms.size { pattern.is_order(result.order) }

  var order = List<Size>(), known = Map<Size, F64>(), work = 0.0
  var next = first, visited = statistics[first].rows
  loop {
    order.push(next)
    work += visited
    for variable, count in statistics[next].distinct {
      known[variable] = min(count, known.get(variable) else count)
    }

    open = pattern.open_variables(order, kept)
    bindings = min(visited, combinations(known, open))
    visits = statistics.map(atom => {
      // No two partial matches are alike, so those that fit one row differ in some other variable.
      others = open.filter(variable => not atom.distinct.has(variable))
      min(bindings * atom.fan_out(order), atom.rows * combinations(known, others))
    })

    next = pattern.atoms_left(order).min_by(at => {
      is_apart = not statistics[at].distinct.any((variable, _) => known.has(variable))
      (is_apart, visits[at])
    }) else return Estimate { order, work }

    visited = visits[next]
  }
}

// In how many ways these variables can be given values, if `known` has the number for each.
fn combinations(known: Map<Size, F64>, variables: [Size]) -> F64 {
  var product = 1.0
  for variable in variables { product *= known[variable] }
  product
}
