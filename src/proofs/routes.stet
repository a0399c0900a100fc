// Why a search misses no route and invents none. It finishes only when no step leads out of what it
// has reached, and each value that it adds is one step past the end of a route.
part of routes

// Whether a route of at most this many rows leads to the value from one of the starts.
spec fn leads_to(roads: Roads, starts: [Str], value: Str, most: Int) -> Bool {
  any route: Route {
    roads.atom.is_route(roads.rows, route)
      and starts.has(value_at(route, roads.near))
      and value_at(route, far_from(roads.near)) == value
      and route.rows.size <= most
  }
}

// Whether every step from this value leads to one that has been reached.
spec fn is_followed(roads: Roads, value: Str, reached: Set<Str>) -> Bool {
  every id in 0..roads.rows.size {
    if is_step_from(roads.rows, roads.atom, roads.near, value, id) {
      reached.has(roads.rows[id].cells[far_from(roads.near)])
    }
  }
}

proof fn stays_put(roads: Roads, starts: [Str], value: Str) {
  require roads.atom.may_be_empty(), starts.has(value)
  claim leads_to(roads, starts, value, 0)

  prove roads.atom.is_route(roads.rows, Route { from: value, rows: [], to: value })
}

proof fn one_more_step(roads: Roads, starts: [Str], value: Str, id: RowId, most: Int) {
  require 0 <= most < 1 << 48, is_step_from(roads.rows, roads.atom, roads.near, value, id)
  require starts.has(value) or leads_to(roads, starts, value, most)
  claim leads_to(roads, starts, roads.rows[id].cells[far_from(roads.near)], most + 1)

  cells = roads.rows[id].cells
  if starts.has(value) {
    prove roads.atom.is_route(roads.rows, Route { from: cells[0], rows: [id], to: cells[1] })
  } else {
    prove every route: Route {
      if roads.atom.is_route(roads.rows, route)
          and starts.has(value_at(route, roads.near))
          and value_at(route, far_from(roads.near)) == value
          and route.rows.size <= most {
        leads_to(roads, starts, cells[far_from(roads.near)], most + 1)
      }
    } by {
      if roads.near == 0 {
        prove roads.atom.is_route(roads.rows, Route {
          from: route.from,
          rows: route.rows + [id],
          to: cells[1],
        })
      } else {
        prove roads.atom.is_route(roads.rows, Route {
          from: cells[0],
          rows: [id] + route.rows,
          to: route.to,
        })
      }
    }
  }
}

// The position of the row that a search comes to after this many others.
spec fn nth_step(route: Route, near: End, taken: Int) -> Int {
  if near == 0 { taken } else { route.rows.size - 1 - taken }
}

proof fn each_step_is_reached(roads: Roads, reached: Set<Str>, route: Route, taken: Int) {
  require roads.atom.is_route(roads.rows, route), 0 <= taken < route.rows.size
  require is_followed(roads, value_at(route, roads.near), reached)
  require every value in reached { is_followed(roads, value, reached) }
  claim reached.has(
    roads.rows[route.rows[nth_step(route, roads.near, taken)]].cells[far_from(roads.near)]
  )
  decreases taken

  if taken > 0 { each_step_is_reached(roads, reached, route, taken - 1) }
}
