// Why a join makes up no match. A binding has forgotten most of its values, so the proof keeps a
// whole Match for it, and writes each new row's values into that. This can't spoil the atoms that
// are already joined, since the binding still has every variable that they share with the others.
part of join

// Whether `found` is a match as far as the atoms in `done` go, and agrees with the binding.
spec fn is_witness(
  rows: [Row],
  pattern: Pattern,
  done: [Size],
  binding: Binding,
  found: Match,
) -> Bool {
  found.supports.size == pattern.atoms.size
    and found.values.size == pattern.variable_count
    and agrees(binding, found.values)
    and every at, atom in pattern.atoms {
      if done.has(at) { atom.holds(rows, found.supports[at], found.values) }
    }
}

spec fn knows_shared(pattern: Pattern, done: [Size], binding: Binding) -> Bool {
  every variable in 0..binding.size {
    if pattern.is_shared(done, variable) { binding[variable] is not none }
  }
}

pub spec fn is_partial_match(
  rows: [Row],
  pattern: Pattern,
  done: [Size],
  binding: Binding,
) -> Bool {
  opaque
  knows_shared(pattern, done, binding)
    and any found: Match { is_witness(rows, pattern, done, binding, found) }
}

// Whether each variable in the atom's first columns has the row's value.
spec fn has_cells(binding: Binding, atom: Atom, row: Row, columns: Int) -> Bool {
  every column, term in atom.terms {
    if column < columns and term is :variable(variable) {
      column < row.cells.size
        and variable < binding.size
        and binding[variable] is some(value)
        and value == row.cells[column]
    }
  }
}

// Whether `whole` is the binding with the row's values added, and none changed.
spec fn adds_row(binding: Binding, atom: Atom, row: Row, whole: Binding) -> Bool {
  whole.size == binding.size
    and has_cells(whole, atom, row, atom.terms.size)
    and every variable in 0..binding.size {
      whole[variable] == binding[variable]
        or (binding[variable] is none and atom.has_variable(variable))
    }
}

spec fn keeps_open(whole: Binding, open: [Size], next: Binding) -> Bool {
  next.size == whole.size and every variable in 0..whole.size {
    next[variable] == whole[variable] or (next[variable] is none and not open.has(variable))
  }
}

pub spec fn is_extension(
  binding: Binding,
  atom: Atom,
  row: Row,
  open: [Size],
  next: Binding,
) -> Bool {
  opaque
  any whole: Binding {
    adds_row(binding, atom, row, whole) and keeps_open(whole, open, next)
  }
}

pub proof fn nothing_is_joined(rows: [Row], pattern: Pattern, binding: Binding) {
  require binding.size == pattern.variable_count, every value in binding { value is none }
  claim is_partial_match(rows, pattern, [], binding)

  found = Match {
    supports: pattern.atoms.map(_ => Support.row(0)),
    values: binding.map(_ => Text("")),
  }

  prove is_witness(rows, pattern, [], binding, found)
}

pub proof fn one_more_is_joined(
  rows: [Row],
  pattern: Pattern,
  order: [Size],
  step: Size,
  binding: Binding,
  row: RowId,
  open: [Size],
  next: Binding,
) {
  require pattern.is_order(order), step < order.size, row < rows.size
  require is_partial_match(rows, pattern, order[..step], binding)
  require pattern.atoms[order[step]].admits(rows[row])
  require is_extension(binding, pattern.atoms[order[step]], rows[row], open, next)
  require every variable: Size {
    if pattern.is_shared(order[..step + 1], variable) { open.has(variable) }
  }

  claim is_partial_match(rows, pattern, order[..step + 1], next)

  done = order[..step]
  at = order[step]
  prove every whole: Binding {
    every found: Match {
      if adds_row(binding, pattern.atoms[at], rows[row], whole)
          and keeps_open(whole, open, next)
          and is_witness(rows, pattern, done, binding, found) {
        is_partial_match(rows, pattern, done + [at], next)
      }
    }
  } by {
    witness_takes_row(rows, pattern, done, at, binding, row, whole, found)
  }
}

spec fn with_support(found: Match, at: Size, support: Support, whole: Binding) -> Match {
  require at < found.supports.size, whole.size == found.values.size

  Match {
    supports: found.supports.with_item_at(at, support),
    values: range_list(0, whole.size).map(variable => if whole[variable] is some(value) {
      Text(value)
    } else {
      found.values[variable]
    }),
  }
}

proof fn witness_takes_row(
  rows: [Row],
  pattern: Pattern,
  done: [Size],
  at: Size,
  binding: Binding,
  row: RowId,
  whole: Binding,
  found: Match,
) {
  require at < pattern.atoms.size, not done.has(at), row < rows.size
  require is_witness(rows, pattern, done, binding, found), knows_shared(pattern, done, binding)
  require pattern.atoms[at].admits(rows[row]),
    adds_row(binding, pattern.atoms[at], rows[row], whole)
  claim is_witness(rows, pattern, done + [at], whole, with_support(found, at, :row(row), whole))
}

// Whether `next` is the binding with a value that the term accepts, and just the open variables.
pub spec fn is_bound(
  binding: Binding,
  term: Term,
  value: Str,
  open: [Size],
  next: Binding,
) -> Bool {
  fits = match term {
    :variable(variable) =>
      variable < binding.size and (binding[variable] is none or binding[variable] == value)
    :constant(text) => text == value
    :anything => true
  }

  fits and next.size == binding.size and every variable in 0..binding.size {
    next[variable] == if open.has(variable) { given(binding, term, value, variable) } else { none }
  }
}

spec fn given(binding: Binding, term: Term, value: Str, variable: Size) -> Str? {
  require variable < binding.size

  if term == :variable(variable) { value } else { binding[variable] }
}

// Whether one of the groups can go on to this match, and sets out from this value.
spec fn has_set_out(groups: Groups, found: Match, start: Str) -> Bool {
  any under_way, entries in groups {
    agrees(under_way, found.values) and any entry in entries { entry.value == start }
  }
}

// Whether this is a partial match that has set out from one end of a route, at this value.
spec fn is_entry(
  bindings: [Binding],
  term: Term,
  remembered: [Size],
  under_way: Binding,
  entry: Stop,
) -> Bool {
  entry.number < bindings.size
    and is_bound(bindings[entry.number], term, entry.value, remembered, under_way)
}

pub proof fn route_is_joined(
  rows: [Row],
  pattern: Pattern,
  order: [Size],
  step: Size,
  binding: Binding,
  near: End,
  route: Route,
  remembered: [Size],
  under_way: Binding,
  open: [Size],
  next: Binding,
) {
  require pattern.is_order(order), step < order.size
  require is_partial_match(rows, pattern, order[..step], binding)
  require pattern.atoms[order[step]].terms.size == 2,
    pattern.atoms[order[step]].is_route(rows, route)
  require is_bound(
    binding,
    pattern.atoms[order[step]].terms[near],
    value_at(route, near),
    remembered,
    under_way,
  )
  require is_bound(
    under_way,
    pattern.atoms[order[step]].terms[far_from(near)],
    value_at(route, far_from(near)),
    open,
    next,
  )
  require every variable in open { remembered.has(variable) }
  require if pattern.atoms[order[step]].terms[far_from(near)] is :variable(variable) {
    remembered.has(variable)
  }

  require every variable: Size {
    if pattern.is_shared(order[..step + 1], variable) { open.has(variable) }
  }

  claim is_partial_match(rows, pattern, order[..step + 1], next)

  done = order[..step]
  at = order[step]
  atom = pattern.atoms[at]
  whole = with_ends(binding, atom, route)
  prove adds_route(binding, atom, route, whole)
  prove keeps_open(whole, open, next)

  prove knows_shared(pattern, done + [at], next)
  prove every found: Match {
    if is_witness(rows, pattern, done, binding, found) {
      is_partial_match(rows, pattern, done + [at], next)
    }
  } by {
    witness_takes_route(rows, pattern, done, at, binding, route, whole, found)
    prove is_witness(
      rows,
      pattern,
      done + [at],
      next,
      with_support(found, at, :route(route), whole),
    )
  }
}

spec fn with_ends(binding: Binding, atom: Atom, route: Route) -> Binding {
  require atom.terms.size == 2

  range_list(0, binding.size).map(variable => if atom.terms[0] == :variable(variable) {
    some(route.from[..])
  } else {
    given(binding, atom.terms[1], route.to, variable)
  })
}

// Whether `whole` is the binding with the route's ends added, and nothing changed.
spec fn adds_route(binding: Binding, atom: Atom, route: Route, whole: Binding) -> Bool {
  whole.size == binding.size
    and atom.terms.size == 2
    and has_value(whole, atom.terms[0], route.from)
    and has_value(whole, atom.terms[1], route.to)
    and every variable in 0..binding.size {
      whole[variable] == binding[variable]
        or (binding[variable] is none and atom.has_variable(variable))
    }
}

spec fn has_value(binding: Binding, term: Term, value: Str) -> Bool {
  match term {
    :variable(variable) => variable < binding.size and binding[variable] == value
    :constant(text) => text == value
    :anything => true
  }
}

proof fn witness_takes_route(
  rows: [Row],
  pattern: Pattern,
  done: [Size],
  at: Size,
  binding: Binding,
  route: Route,
  whole: Binding,
  found: Match,
) {
  require at < pattern.atoms.size, not done.has(at)
  require is_witness(rows, pattern, done, binding, found), knows_shared(pattern, done, binding)
  require pattern.atoms[at].is_route(rows, route),
    adds_route(binding, pattern.atoms[at], route, whole)
  claim is_witness(rows, pattern, done + [at], whole, with_support(found, at, :route(route), whole))
}

// Whether a route leads from one of a group's entries to where it makes this partial match.
spec fn is_arrival(
  roads: Roads,
  far_term: Term,
  under_way: Binding,
  entries: [Stop],
  open: [Size],
  next: Binding,
) -> Bool {
  any route: Route {
    starts_at_entry(roads, entries, route)
      and is_bound(under_way, far_term, value_at(route, far_from(roads.near)), open, next)
  }
}

spec fn has_arrived(
  groups: Groups,
  roads: Roads,
  far_term: Term,
  open: [Size],
  next: Binding,
) -> Bool {
  any under_way, entries in groups { is_arrival(roads, far_term, under_way, entries, open, next) }
}

spec fn starts_at_entry(roads: Roads, entries: [Stop], route: Route) -> Bool {
  roads.atom.is_route(roads.rows, route)
    and any entry in entries { entry.value == value_at(route, roads.near) }
}

// A route step invents no match.
proof fn arrivals_are_joined(
  pattern: Pattern,
  order: [Size],
  step: Size,
  bindings: [Binding],
  roads: Roads,
  remembered: [Size],
  groups: Groups,
  open: [Size],
  arrived: [Binding],
) {
  require pattern.is_order(order), step < order.size
  require roads.atom == pattern.atoms[order[step]], roads.atom.terms.size == 2
  require every binding in bindings {
    is_partial_match(roads.rows, pattern, order[..step], binding)
  }

  require every under_way, entries in groups {
    every entry in entries {
      is_entry(bindings, roads.atom.terms[roads.near], remembered, under_way, entry)
    }
  }

  require every next in arrived {
    has_arrived(groups, roads, roads.atom.terms[far_from(roads.near)], open, next)
  }

  require every variable in open { remembered.has(variable) }
  require if roads.atom.terms[far_from(roads.near)] is :variable(variable) {
    remembered.has(variable)
  }

  require every variable: Size {
    if pattern.is_shared(order[..step + 1], variable) { open.has(variable) }
  }

  claim every next in arrived {
    is_partial_match(roads.rows, pattern, order[..step + 1], next)
  }

  far = far_from(roads.near)
  prove every next in arrived {
    every under_way, entries in groups {
      every entry in entries {
        every route: Route {
          if roads.atom.is_route(roads.rows, route)
              and entry.value == value_at(route, roads.near)
              and is_bound(under_way, roads.atom.terms[far], value_at(route, far), open, next) {
            is_partial_match(roads.rows, pattern, order[..step + 1], next)
          }
        }
      }
    }
  } by {
    route_is_joined(
      roads.rows,
      pattern,
      order,
      step,
      bindings[entry.number],
      roads.near,
      route,
      remembered,
      under_way,
      open,
      next,
    )
  }
}

// Whether a group is on its way to this match, by a route from one of the group's entries.
spec fn can_cross(
  roads: Roads,
  far_term: Term,
  under_way: Binding,
  entries: [Stop],
  found: Match,
) -> Bool {
  agrees(under_way, found.values) and any route: Route {
    starts_at_entry(roads, entries, route)
      and far_term.accepts(value_at(route, far_from(roads.near)), found.values)
  }
}

// A route step misses no match, since some group is on its way to each.
proof fn matches_can_cross(
  pattern: Pattern,
  at: Size,
  bindings: [Binding],
  roads: Roads,
  values: [Str],
  groups: Groups,
) {
  require at < pattern.atoms.size, roads.atom == pattern.atoms[at]
  require roads.atom.steps is not none, roads.atom.terms.size == 2
  require every found: Match {
    if is_match(roads.rows, pattern, found) and found.supports.get(at) is some(:route(route)) {
      values.has(value_at(route, roads.near))
    }
  }

  require every found: Match {
    every start in values {
      if roads.atom.terms[roads.near].accepts(start, found.values)
          and any binding in bindings { agrees(binding, found.values) } {
        has_set_out(groups, found, start)
      }
    }
  }

  claim every found: Match {
    if is_match(roads.rows, pattern, found)
        and any binding in bindings { agrees(binding, found.values) } {
      any under_way, entries in groups {
        can_cross(roads, roads.atom.terms[far_from(roads.near)], under_way, entries, found)
      }
    }
  }
}
