// Follows the routes of one atom. A search may start at either end of them, which is then called
// the near end.
part proofs/routes

import random
import ./query { Atom, Match, Pattern, Route, Term, is_match }
import ./tables { Row, RowId }

// The position of an end among its atom's terms, which is also its column.
pub type End = Size where it <= 1

pub fn far_from(near: End) -> End { 1 - near }

pub spec fn value_at(route: Route, end: End) -> Str {
  if end == 0 { route.from } else { route.to }
}

// An atom's steps, by the value at their near end.
pub type Roads {
  pub readonly rows: [Row],
  pub readonly atom: read Atom,
  pub readonly near: End,
  steps: Map<Str, List<RowId>>,
}
  claim every id, row in @rows {
    if @atom.is_step(row) { @steps.get(row.cells[@near]) is some(ids) and ids.has(id) }
  }
  claim every value, ids in @steps {
    every id in ids { is_step_from(@rows, @atom, @near, value, id) }
  }

pub spec fn is_step_from(rows: [Row], atom: Atom, near: End, value: Str, id: RowId) -> Bool {
  id < rows.size and atom.is_step(rows[id]) and rows[id].cells[near] == value
}

pub fn Roads.new(rows: [Row], atom: Atom, near: End) -> Roads {
  claim result.rows == rows and result.atom == atom and result.near == near

  var steps = Map<Str, List<RowId>>()
  for id, row in rows {
    if atom.is_step(row) { steps.get_or_insert(row.cells[near], []).push(id) }
  }

  Roads { rows, atom, near, steps }
}

pub fn Roads.steps_from(self, value: Str) -> [RowId] {
  from self
  claim every id: RowId {
    result.has(id) == is_step_from(@rows, @atom, @near, value, id)
  }

  @steps.get(value) else []
}

// Returns the value that a step leads to.
pub fn Roads.after(self, step: RowId) -> Str { @rows[step].cells[far_from(@near)] }

// Returns the far end of every route whose near end is one of the starts.
pub fn Roads.reach(self, starts: [Str]) -> Set<Str> {
  // No route is missed, however long it is.
  claim every route: Route {
    if @atom.is_route(@rows, route) and starts.has(value_at(route, @near)) {
      result.has(value_at(route, far_from(@near)))
    }
  }

  // None is invented.
  claim every value in result {
    any route: Route {
      @atom.is_route(@rows, route)
        and starts.has(value_at(route, @near))
        and value_at(route, far_from(@near)) == value
    }
  }

  var reached = if @atom.may_be_empty() { Set.of(starts) } else { Set<Str>() }
  var queue = copy starts, done = 0
  prove every value in reached { leads_to(self, starts, value, 0) } by {
    stays_put(self, starts, value)
  }

  while done < queue.size {
    invariant 0 <= done <= queue.size and starts.is_prefix_of(queue)
    invariant every value in reached { queue.has(value) }
    invariant every at in 0..done { is_followed(self, queue[at], reached) }
    invariant every value in starts { not @atom.may_be_empty() or reached.has(value) }

    current = queue[done]
    steps = @steps_from(current)
    for taken, step in steps {
      invariant done < queue.size and queue[done] == current and starts.is_prefix_of(queue)
      invariant every value in queue { starts.has(value) or reached.has(value) }
      invariant every value in reached { queue.has(value) }
      invariant every value in reached { leads_to(self, starts, value, queue.size) }
      invariant every at in 0..done { is_followed(self, queue[at], reached) }
      invariant every earlier in steps[..taken] {
        reached.has(@rows[earlier].cells[far_from(@near)])
      }

      next = @after(step)
      if reached.has(next) { continue }
      spec most = queue.size
      queue.push(next)
      proof one_more_step(self, starts, current, step, most)
      reached.add(next)
    }

    done += 1
  }

  prove every value in queue { is_followed(self, value, reached) }
  prove every route: Route {
    if @atom.is_route(@rows, route) and starts.has(value_at(route, @near)) {
      reached.has(value_at(route, far_from(@near)))
    }
  } by {
    if not route.rows.is_empty() {
      each_step_is_reached(self, reached, route, route.rows.size - 1)
    }
  }

  reached
}

// Returns the values that are worth trying at one end of the route at this position. The rest of
// the pattern often leaves few, and then the routes from all the others needn't be followed.
pub fn end_values(rows: [Row], pattern: Pattern, at: Size, end: End) -> Set<Str> {
  claim every found: Match {
    if is_match(rows, pattern, found) and found.supports.get(at) is some(:route(route)) {
      result.has(value_at(route, end))
    }
  }

  atom = pattern.atoms[at]
  if possible_values(rows, pattern, atom.terms[end]) is some(values) { return values }
  var values = column_of(rows, atom, end)
  if atom.may_be_empty() {
    other_end = possible_values(rows, pattern, atom.terms[far_from(end)])
    values.add_all(other_end else panic("a * has an end that something else limits"))
  }

  values
}

// Returns none for `_`, and for a variable that only a `*` uses, since those may have any value.
fn possible_values(rows: [Row], pattern: Pattern, term: Term) -> Set<Str>? {
  claim every found: Match {
    every value: Text {
      if is_match(rows, pattern, found) and term.accepts(value, found.values) {
        if result is some(values) { values.has(value) }
      }
    }
  }

  if term is :constant(text) { return Set.of([text[..]]) }
  if term is :anything { return none }
  var possible: Set<Str>? = none
  for atom in pattern.atoms {
    if atom.may_be_empty() { continue }
    column = atom.terms.find(term) else continue
    values = column_of(rows, atom, column)
    possible = if possible is some(so_far) { so_far.intersection(values) } else { values }
  }

  possible
}

// Returns what one column has, in the rows that the atom may use.
fn column_of(rows: [Row], atom: Atom, column: Size) -> Set<Str> {
  from rows
  claim every row in rows {
    if atom.is_step(row) or atom.admits(row) {
      column < row.cells.size and result.has(row.cells[column])
    }
  }

  var values = Set<Str>()
  for row in rows {
    if atom.is_step(row) or atom.admits(row) { values.add(row.cells[column]) }
  }

  values
}

// About how many rows one search visits, on average and at most. `reach` is how many values it
// comes to, on average.
pub data Effort { mean: F64, most: F64, reach: F64 }

// How many values one end of a route may have, and the effort of a search from one of them.
pub data EndSurvey { values: F64, effort: Effort }

// Estimating may take as long as this many passes over a route's rows and values.
const trial_passes = 4.0

pub fn Roads.survey(self, values: [Str]) -> EndSurvey {
  EndSurvey { values: F64(values.size), effort: @sample(values.size, at => [values[at]]) }
}

// Tries as many of some searches as there's time for, in an order that's always the same.
pub fn Roads.sample(self, count: Size, starts_of: fn(Size) -> List<Str>) -> Effort {
  allowed = trial_passes * F64(count + @steps.map((_, ids) => 1 + ids.size).sum())
  var shuffled = List.filled_by(count, at => Size(at)), rng = random.new(0)
  var tries = 0.0, total = 0.0, most = 0.0, reach = 0.0
  rng.shuffle(edit shuffled)
  for at in shuffled {
    if total > allowed { break }
    reached = @reach(starts_of(at)).keys()
    visits = 1.0 + F64(reached.sum(value => 1 + @steps_from(value).size))
    reach += F64(reached.size)
    tries += 1.0
    total += visits
    most = max(most, visits)
  }

  tries = max(tries, 1.0)
  Effort { mean: total / tries, most, reach: reach / tries }
}

// Chooses the end to search from, given the variables that are known before the route, and those
// that are open after it.
//
// One search can serve many starts, unless it has to remember which it came from or where it's
// meant to arrive. So this picks the way that remembers least. In a simple chain that's nothing,
// and the exact method depends on it.
pub fn near_end(atom: Atom, known: [Size], open: [Size], surveys: [EndSurvey]) -> End {
  ends: List<End> = [0, 1]
  ends.min_by(near => {
    far = far_from(near)
    keeps_near = atom.terms[near].is_among(open)
    keeps_far = atom.terms[far].is_among(known)
    var visits = surveys[near].effort.mean
    if keeps_near or not atom.terms[near].is_among(known) { visits *= surveys[near].values }
    if keeps_far { visits *= surveys[far].values }
    ([keeps_near, keeps_far].count(keeps => keeps), visits)
  }) else panic("a route has ends")
}
