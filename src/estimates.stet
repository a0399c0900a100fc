// Ranks the orders in which a pattern's atoms could be joined, by estimates of their work.
import ./query { Atom, Pattern }
import ./routes { EndSurvey, Roads, far_from }
import ./tables { Row }

// Whether an atom asks for one row of a table, or for a route. A route has a survey of each end.
type AtomKind = one_row | route(ends: List<EndSurvey>)

// How many rows an atom admits, and how many of them give each value to each of its variables.
// For a route, each value that an end may have counts once.
data Tally { kind: AtomKind, rows: F64, counts: Map<Size, Map<Str, Int>> }

data Statistics {
  kind: AtomKind,
  rows: F64,
  distinct: Map<Size, F64>,  // How many different values each variable has.
  // For a variable, and the position of another atom that has it: the chance that a row of each
  // gives it the same value. One very common value can make that far more than `distinct` suggests.
  agreement: Map<(Size, Size), F64>,
}

// An order, and about how many rows a join would visit by it.
data Estimate { order: List<Size>, work: F64 }

// Returns the order to try first.
pub fn best_order(rows: [Row], pattern: Pattern, kept: Size) -> List<Size> {
  claim pattern.is_order(result)

  ranked(rows, pattern, kept, pattern.atoms_left([]).map(first => List.filled(1, first)))[0]
}

// Returns the orders that are worth trying, from the one that's likely to be quickest.
pub fn ranked_orders(rows: [Row], pattern: Pattern, kept: Size) -> List<List<Size>> {
  claim every order in result { pattern.is_order(order) }

  ranked(rows, pattern, kept, openings(pattern))
}

// That's every order of five atoms.
const most_openings = 120

// Returns every way to begin an order, to as many steps as there's room for, and at least one.
fn openings(pattern: Pattern) -> List<List<Size>> {
  claim every opening in result { pattern.starts_order(opening) }

  var found: List<List<Size>> = [[]]
  for step in 0..pattern.atoms.size {
    if step > 0 and found.size * (pattern.atoms.size - step) > most_openings { break }
    found = found.flat_map(opening => pattern.atoms_left(opening).map(at => opening + [at]))
  }

  found
}

// Returns an order for each opening, from the one that's likely to be quickest.
fn ranked(rows: [Row], pattern: Pattern, kept: Size, openings: [List<Size>]) -> List<List<Size>> {
  proved require every opening in openings { pattern.starts_order(opening) }
  claim every order in result { pattern.is_order(order) }

  tallies = List.filled_by(pattern.atoms.size, at => {
    if pattern.atoms[at].steps is none {
      tally_rows(rows, pattern.atoms[at])
    } else {
      tally_route(rows, pattern, at)
    }
  })

  statistics = List.filled_by(tallies.size, at => Statistics.of(tallies, at))
  estimates = openings.map(opening => estimate(pattern, statistics, kept, opening))
  estimates.sorted_by(each => each.work).map(each => copy each.order)
}

fn tally_rows(rows: [Row], atom: Atom) -> Tally {
  var admitted = 0, by_column = List.filled(atom.terms.size, Map<Str, Int>())
  for row in rows {
    if not atom.admits(row) { continue }
    admitted += 1
    for column, term in atom.terms {
      if term is :variable(_) { by_column[column].increment(row.cells[column]) }
    }
  }

  var counts = Map<Size, Map<Str, Int>>()
  for column, values in take by_column {
    if atom.terms[column] is :variable(variable) { counts[variable] = values }
  }

  Tally { kind: :one_row, rows: F64(admitted), counts }
}

fn tally_route(rows: [Row], pattern: Pattern, at: Size) -> Tally {
  atom = pattern.atoms[at]
  var counts = Map<Size, Map<Str, Int>>(), ends = List<EndSurvey>()
  for end, term in atom.terms {
    values = routes.end_values(rows, pattern, at, end).keys()
    if term is :variable(variable) { counts[variable] = Map.of(values, value => (value, 1)) }
    ends.push(Roads.new(rows, atom, end).survey(values))
  }

  Tally { kind: :route(ends), rows: F64(rows.count(row => atom.is_step(row))), counts }
}

// The total of a variable's counts.
fn Tally.total(self, variable: Size) -> F64 {
  match @kind {
    :one_row => @rows
    :route(_) => F64(@counts[variable].size)
  }
}

fn Statistics.of(tallies: [Tally], at: Size) -> Statistics {
  own = tallies[at]
  var distinct = Map<Size, F64>(), agreement = Map<(Size, Size), F64>()
  for variable, counts in own.counts {
    distinct[variable] = F64(counts.size)
    for other, theirs in tallies {
      if other == at { continue }
      their_counts = theirs.counts.get(variable) else continue
      var pairs = 0.0
      for value, count in counts { pairs += F64(count) * F64(their_counts.get(value) else 0) }

      // An atom with no rows agrees with none.
      agreement[(variable, other)] = pairs / max(own.total(variable) * theirs.total(variable), 1.0)
    }
  }

  Statistics { kind: own.kind, rows: own.rows, distinct, agreement }
}

// About how many rows fit one partial match of the atoms in `done`.
fn Statistics.fan_out(self, done: [Size]) -> F64 {
  var fitting = @rows
  for variable, _ in @distinct {
    chances = done.filter_map(other => @agreement.get((variable, other)))
    if chances.max_by(chance => chance) is some(chance) { fitting *= chance }
  }

  fitting
}

// Follows the opening, and then always goes on to the neighbor at which it visits the fewest rows.
fn estimate(pattern: Pattern, statistics: [Statistics], kept: Size, opening: [Size]) -> Estimate {
  claim if pattern.starts_order(opening) { pattern.is_order(result.order) }

  first = opening[0]
  var order = List<Size>(), known = Map<Size, F64>(), work = 0.0
  var next = first
  var visited = match statistics[first].kind {
    :one_row => statistics[first].rows
    :route(ends) => route_visits(pattern, first, ends, statistics[first].rows, [], kept, 1.0, known)
  }

  loop {
    // The prover finds this too, but only by a long search.
    invariant if pattern.starts_order(opening) { pattern.starts_order(order + [next]) }

    order.push(next)
    work += visited
    for variable, count in statistics[next].distinct {
      known[variable] = min(count, known.get(variable) else count)
    }

    open = pattern.open_variables(order, kept)
    bindings = min(visited, combinations(known, open))
    visits = List.filled_by(statistics.size, at => match statistics[at].kind {
      :one_row => row_visits(statistics[at], order, open, bindings, known)
      :route(ends) =>
        route_visits(pattern, at, ends, statistics[at].rows, order, kept, bindings, known)
    })

    next = pattern.atoms_left(order).min_by(at => {
      is_apart = not statistics[at].distinct.any((variable, _) => known.has(variable))
      (opening.get(order.size) != at, is_apart, visits[at])
    }) else return Estimate { order, work }

    visited = visits[next]
  }
}

// About how many rows a join visits for an atom that asks for one, if it comes after those in
// `done`.
fn row_visits(
  own: Statistics,
  done: [Size],
  open: [Size],
  bindings: F64,
  known: Map<Size, F64>,
) -> F64 {
  // No two partial matches are alike, so those that fit one row differ in some other variable.
  others = open.filter(variable => not own.distinct.has(variable))
  min(bindings * own.fan_out(done), own.rows * combinations(known, others))
}

// The same for the route at this position, whose steps are `step_count` rows.
fn route_visits(
  pattern: Pattern,
  at: Size,
  ends: [EndSurvey],
  step_count: F64,
  done: [Size],
  kept: Size,
  bindings: F64,
  known: Map<Size, F64>,
) -> F64 {
  atom = pattern.atoms[at]
  before = pattern.open_variables(done, kept)
  after = pattern.open_variables(done + [at], kept)
  near = routes.near_end(atom, before, after, ends)
  EndSurvey { values, effort } = ends[near]
  far_term = atom.terms[far_from(near)]
  remembered = before.filter(variable => after.has(variable) or far_term == :variable(variable))
  var searches = combinations(known, remembered)

  // Most of the partial matches may have the one value whose search is longest.
  var starts = bindings, visits = bindings * effort.most
  if not atom.terms[near].is_among(before) {
    starts *= values
    visits = starts * effort.mean
    if atom.terms[near] is :variable(variable)
        and (after.has(variable) or far_term == :variable(variable)) {
      searches *= values
    }
  }

  // A search visits no row twice, however many starts it serves.
  starts + min(visits, searches * step_count)
}

// In how many ways these variables can be given values, if `known` has the number for each.
fn combinations(known: Map<Size, F64>, variables: [Size]) -> F64 {
  var product = 1.0
  for variable in variables { product *= known[variable] }
  product
}
