// Why a path from a line's start to its finish is a match, in whatever rows are left.
part of place

// A list can't be longer, so nor can a route.
const most_rows = 1 << 48

// Whether these rows can take a match to this place, by a path of `taken` links. On a route, that
// means that any way of finishing the route, which isn't too long, makes its atom hold.
pub spec fn Line.reaches(self, rows: [Row], place: Place, taken: Int) -> Bool {
  opaque
  way = place.way else return place.step <= @order.size
    and is_partial_match(rows, @pattern, @order[..place.step], place.binding)

  place.step < @order.size
    and (not way.may_end or @can_end(rows, place, way.near, way.value))
    and every route: Route {
      if 0 < route.rows.size <= most_rows - taken
          and @pattern.atoms[@order[place.step]].is_route(rows, route)
          and value_at(route, way.near) == way.value {
        @can_end(rows, place, way.near, value_at(route, far_from(way.near)))
      }
    }
}

// Whether the route's atom holds if it ends at this value, and its far end accepts that.
spec fn Line.can_end(self, rows: [Row], place: Place, near: End, value: Str) -> Bool {
  place.step < @order.size
    and @pattern.atoms[@order[place.step]].terms.get(far_from(near)) is some(term)
    and every next: Binding {
      if is_bound(place.binding, term, value, @open[place.step], next) {
        is_partial_match(rows, @pattern, @order[..place.step + 1], next)
      }
    }
}

// Whether whatever reaches one place reaches the other too, unless this row has been removed.
pub spec fn Line.leads(self, rows: [Row], from: Place, row: RowId?, to: Place) -> Bool {
  opaque
  every removals: List<RowId> {
    every taken in 0..most_rows {
      if @reaches(rows_left(rows, removals), from, taken)
          and not (row is some(id) and removals.has(id)) {
        @reaches(rows_left(rows, removals), to, taken + 1)
      }
    }
  }
}

pub proof fn start_is_reached(line: Line, rows: [Row], place: Place) {
  require line.is_start(place)
  claim line.reaches(rows, place, 0)

  join.nothing_is_joined(rows, line.pattern, place.binding)
}

pub proof fn finish_is_a_match(line: Line, rows: [Row], place: Place, taken: Int) {
  require line.is_finish(place), line.reaches(rows, place, taken)
  claim any found: Match { is_match(rows, line.pattern, found) }
}

proof fn row_leads_on(line: Line, rows: [Row], from: Place, id: RowId, to: Place) {
  require from.step < line.order.size, from.way is none, id < rows.size
  require to.step == from.step + 1, to.way is none
  require line.pattern.atoms[line.order[from.step]].admits(rows[id])
  require is_extension(
    from.binding,
    line.pattern.atoms[line.order[from.step]],
    rows[id],
    line.open[from.step],
    to.binding,
  )
  claim line.leads(rows, from, id, to)

  prove every removals: List<RowId> {
    every taken in 0..most_rows {
      if line.reaches(rows_left(rows, removals), from, taken) and not removals.has(id) {
        line.reaches(rows_left(rows, removals), to, taken + 1)
      }
    }
  } by {
    left = rows_left(rows, removals)
    if left.find(rows[id]) is some(moved) {
      join.one_more_is_joined(
        left,
        line.pattern,
        line.order,
        from.step,
        from.binding,
        moved,
        line.open[from.step],
        to.binding,
      )
    }
  }
}

proof fn gate_leads_onto(
  line: Line,
  rows: [Row],
  from: Place,
  row: RowId?,
  remembered: [Size],
  to: Place,
  way: Way,
) {
  require from.step < line.order.size, from.way is none, to.step == from.step, to.way == way
  require line.pattern.atoms[line.order[from.step]].terms.size == 2
  require way.may_end == line.pattern.atoms[line.order[from.step]].may_be_empty()
  require is_bound(
    from.binding,
    line.pattern.atoms[line.order[from.step]].terms[way.near],
    way.value,
    remembered,
    to.binding,
  )
  require every variable in line.open[from.step] { remembered.has(variable) }
  require if line.pattern.atoms[line.order[from.step]].terms[far_from(way.near)]
      is :variable(variable) {
    remembered.has(variable)
  }

  claim line.leads(rows, from, row, to)

  atom = line.pattern.atoms[line.order[from.step]]
  prove every removals: List<RowId> {
    every taken in 0..most_rows {
      if line.reaches(rows_left(rows, removals), from, taken) {
        line.reaches(rows_left(rows, removals), to, taken + 1)
      }
    }
  } by {
    left = rows_left(rows, removals)
    prove every route: Route {
      if atom.is_route(left, route) and value_at(route, way.near) == way.value {
        line.can_end(left, to, way.near, value_at(route, far_from(way.near)))
      }
    } by {
      prove every next: Binding {
        if is_bound(
          to.binding,
          atom.terms[far_from(way.near)],
          value_at(route, far_from(way.near)),
          line.open[from.step],
          next,
        ) {
          is_partial_match(left, line.pattern, line.order[..from.step + 1], next)
        }
      } by {
        join.route_is_joined(
          left,
          line.pattern,
          line.order,
          from.step,
          from.binding,
          way.near,
          route,
          remembered,
          to.binding,
          line.open[from.step],
          next,
        )
      }
    }

    prove way.may_end == atom.is_route(left, Route { from: way.value, rows: [], to: way.value })
  }
}

proof fn step_leads_on(line: Line, rows: [Row], from: Place, way: Way, id: RowId, to: Place) {
  require from.step < line.order.size, from.way == way
  require is_step_from(rows, line.pattern.atoms[line.order[from.step]], way.near, way.value, id)
  require to == Place {
    ..from,
    way: Way { ..way, value: rows[id].cells[far_from(way.near)], may_end: true },
  }

  claim line.leads(rows, from, id, to)

  atom = line.pattern.atoms[line.order[from.step]]
  cells = rows[id].cells
  prove every removals: List<RowId> {
    every taken in 0..most_rows {
      if line.reaches(rows_left(rows, removals), from, taken) and not removals.has(id) {
        line.reaches(rows_left(rows, removals), to, taken + 1)
      }
    }
  } by {
    left = rows_left(rows, removals)
    if left.find(rows[id]) is some(moved) {
      prove atom.is_route(left, Route { from: cells[0], rows: [moved], to: cells[1] })
      prove line.can_end(left, to, way.near, cells[far_from(way.near)])
      prove every route: Route {
        if 0 < route.rows.size < most_rows - taken
            and atom.is_route(left, route)
            and value_at(route, way.near) == cells[far_from(way.near)] {
          line.can_end(left, to, way.near, value_at(route, far_from(way.near)))
        }
      } by {
        if way.near == 0 {
          prove atom.is_route(left, Route { ..route, from: cells[0], rows: [moved] + route.rows })
        } else {
          prove atom.is_route(left, Route { ..route, rows: route.rows + [moved], to: cells[1] })
        }
      }
    }
  }
}
