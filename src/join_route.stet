// The step of a join that follows a route. Partial matches set out from one of its ends, and those
// that are then alike share one search for the other end.
part of join

// A route's steps from its near end, and the values that this end may have.
data Approach { roads: Roads, values: List<Str> }

// The partial matches that have set out on a route, by what they remember on the way.
type Groups = Map<Binding, List<Stop>>

// Joins the route that's at this step of the order.
fn join_route<E>(
  rows: [Row],
  pattern: Pattern,
  order: [Size],
  step: Size,
  kept: Size,
  bindings: [Binding],
  announce: fn(Forecast) fails E,
  report: fn(Event),
) -> List<Binding> {
  proved require pattern.is_order(order) and step < order.size
  proved require pattern.atoms[order[step]].steps is not none
  proved require every binding in bindings {
    is_partial_match(rows, pattern, order[..step], binding)
  }

  claim if succeeds {
    every next in result { is_partial_match(rows, pattern, order[..step + 1], next) }
  }

  claim every found: Match {
    if succeeds
        and is_match(rows, pattern, found)
        and any binding in bindings { agrees(binding, found.values) } {
      any next in result { agrees(next, found.values) }
    }
  }

  at = order[step]
  atom = pattern.atoms[at]
  if atom.terms.size != 2 { panic("a route has two ends") }
  known = pattern.open_variables(order[..step], kept)
  open = pattern.open_variables(order[..step + 1], kept)
  Approach { roads, values } = choose_approach(rows, pattern, at, known, open)
  near_term = atom.terms[roads.near]
  far_term = atom.terms[far_from(roads.near)]
  remembered = if far_term is :variable(variable) { open + [variable] } else { copy open }

  announce(forecast_departures(step, bindings, near_term, values, known))
  groups = set_out(bindings, near_term, values, remembered)
  announce(forecast_searches(step, groups, roads, far_term, known))
  arrived = search(step, groups, roads, far_term, open, report)

  proof arrivals_are_joined(
    pattern, order, step, bindings, roads, remembered, groups, open, arrived,
  )
  proof matches_can_cross(pattern, at, bindings, roads, values, groups)
  arrived
}

// Chooses the end from which to search the route at this position.
fn choose_approach(
  rows: [Row],
  pattern: Pattern,
  at: Size,
  known: [Size],
  open: [Size],
) -> Approach {
  from rows, pattern
  claim result.roads.rows == rows and result.roads.atom == pattern.atoms[at]
  claim every found: Match {
    if is_match(rows, pattern, found) and found.supports.get(at) is some(:route(route)) {
      result.values.has(value_at(route, result.roads.near))
    }
  }

  atom = pattern.atoms[at]
  first = Approach.new(rows, pattern, at, 0)
  second = Approach.new(rows, pattern, at, 1)
  surveys = [first.roads.survey(first.values), second.roads.survey(second.values)]
  if routes.near_end(atom, known, open, surveys) == 0 { first } else { second }
}

fn Approach.new(rows: [Row], pattern: Pattern, at: Size, near: End) -> Approach {
  Approach {
    roads: Roads.new(rows, pattern.atoms[at], near),
    values: routes.end_values(rows, pattern, at, near).keys(),
  }
}

// Counts the starts that `set_out` would try.
fn forecast_departures(
  step: Size,
  bindings: [Binding],
  near_term: Term,
  values: [Str],
  known: [Size],
) -> Forecast {
  starts_each = if near_term.is_among(known) { 1 } else { values.size }
  departures = F64(bindings.size) * F64(starts_each)
  Forecast { step, visits: departures, arrivals: departures }
}

// Starts each partial match on a route: at the value that it gives the term, or else at every one
// of `values`. Groups them by what they then remember.
fn set_out(bindings: [Binding], term: Term, values: [Str], remembered: [Size]) -> Groups {
  claim every under_way, entries in result {
    every entry in entries { is_entry(bindings, term, remembered, under_way, entry) }
  }

  claim every found: Match {
    every start in values {
      if term.accepts(start, found.values)
          and any binding in bindings { agrees(binding, found.values) } {
        has_set_out(result, found, start)
      }
    }
  }

  var groups = Map<Binding, List<Stop>>()
  for number, binding in bindings {
    invariant every found: Match {
      every start in values {
        if term.accepts(start, found.values)
            and any earlier in 0..number { agrees(bindings[earlier], found.values) } {
          has_set_out(groups, found, start)
        }
      }
    }

    starts: [Str] = if term.value_in(binding) is some(known) { [known] } else { values }
    for tried, value in starts {
      invariant every found: Match {
        every start in values {
          if term.accepts(start, found.values)
              and ((any earlier in 0..number { agrees(bindings[earlier], found.values) })
                or (agrees(binding, found.values) and starts[..tried].has(start))) {
            has_set_out(groups, found, start)
          }
        }
      }

      under_way = bind(binding, term, value, remembered) else continue
      groups.get_or_insert(under_way, []).push(Stop { number, value })
    }
  }

  groups
}

// Tries a sample of the searches that `search` would make.
fn forecast_searches(
  step: Size,
  groups: Groups,
  roads: Roads,
  far_term: Term,
  known: [Size],
) -> Forecast {
  effort = roads.sample(groups.size, group => groups.value_at(group).map(entry => entry.value))
  has_one_exit = far_term is :constant(_) or far_term.is_among(known)
  exits_each = if has_one_exit { 1.0 } else { effort.reach }
  searches = F64(groups.size)
  Forecast { step, visits: searches * effort.mean, arrivals: searches * exits_each }
}

// Makes one search for each group, and returns the partial matches that arrive at the far end.
fn search(
  step: Size,
  groups: Groups,
  roads: Roads,
  far_term: Term,
  open: [Size],
  report: fn(Event),
) -> List<Binding> {
  from groups, roads
  claim every next in result { has_arrived(groups, roads, far_term, open, next) }
  claim every found: Match {
    every under_way, entries in groups {
      if can_cross(roads, far_term, under_way, entries, found) {
        any next in result { agrees(next, found.values) }
      }
    }
  }

  var numbers = Map<Binding, Size>()
  for under_way, entries in groups {
    invariant every next, _ in numbers { has_arrived(groups, roads, far_term, open, next) }
    invariant every found: Match {
      every other, its_entries in groups {
        if not _rest.has(other) and can_cross(roads, far_term, other, its_entries, found) {
          any next, _ in numbers { agrees(next, found.values) }
        }
      }
    }

    cross(step, under_way, entries, roads, far_term, open, edit numbers, report)
  }

  keys_of(numbers)
}

// Makes one group's search, and ends its route at each value that the far term accepts. The partial
// matches that arrive are given numbers, unless they have them already.
fn cross(
  step: Size,
  under_way: Binding,
  entries: [Stop],
  roads: Roads,
  far_term: Term,
  open: [Size],
  edit numbers: Map<Binding, Size>,
  report: fn(Event),
) {
  from under_way, entries, roads
  claim every next, _ in old numbers { numbers.has(next) }
  claim every next, _ in numbers {
    (old numbers).has(next) or is_arrival(roads, far_term, under_way, entries, open, next)
  }

  claim every found: Match {
    if can_cross(roads, far_term, under_way, entries, found) {
      any next, _ in numbers { agrees(next, found.values) }
    }
  }

  var exits = List<Stop>()
  reached = roads.reach(entries.map(entry => entry.value))
  for value in reached {
    invariant every next, _ in old numbers { numbers.has(next) }
    invariant every next, _ in numbers {
      (old numbers).has(next) or is_arrival(roads, far_term, under_way, entries, open, next)
    }

    invariant every found: Match {
      every end in reached {
        if not _rest.has(end)
            and agrees(under_way, found.values)
            and far_term.accepts(end, found.values) {
          any next, _ in numbers { agrees(next, found.values) }
        }
      }
    }

    arrived = bind(under_way, far_term, value, open) else continue
    exits.push(Stop { number: numbers.get_or_insert(arrived, numbers.size), value })
  }

  if not exits.is_empty() {
    report(:crossing(Crossing { step, roads, entries, reached, exits }))
  }
}

// Adds the value at one end of a route to a partial match, unless they disagree, and keeps only the
// open variables.
pub fn bind(binding: Binding, term: Term, value: Str, open: [Size]) -> Binding? {
  from binding, value
  claim every found: Match {
    if agrees(binding, found.values) and term.accepts(value, found.values) {
      result is some(next) and agrees(next, found.values)
    }
  }

  claim if result is some(next) { is_bound(binding, term, value, open, next) }

  if term.value_in(binding) is some(known) and known != value { return none }
  List.filled_by(binding.size, variable => {
    if not open.has(variable) { return none }
    if term == :variable(variable) { some(value) } else { binding[variable] }
  })
}
