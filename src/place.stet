// What the nodes of a chain's graph mean. Each stands for a place, which says how far a match has
// got and what it has to remember. So a path can be shown to be a match one link at a time.
part proofs/place

import ./chain
import ./join { Binding, is_bound, is_extension, is_partial_match }
import ./match_graph { Link }
import ./query { Match, Pattern, Route, is_match }
import ./routes { End, far_from, is_step_from, value_at }
import ./tables { Row, RowId, rows_left }

// A chain's atoms in order, and the variables that are open after each of them.
pub type Line { pub readonly pattern: read Pattern, order: List<Size>, open: List<List<Size>> }
  claim @pattern.is_order(@order) and @open.size == @order.size
  claim every step, variables in @open {
    every variable: Size {
      if @pattern.is_shared(@order[..step + 1], variable) { variables.has(variable) }
    }
  }

// The first `step` atoms hold. If the next is a route, it may be under way.
pub data Place { step: Size, binding: Binding, way: Way? = none }

// How far a route has got from its near end, and whether it may end there.
pub data Way { near: End, value: Str, may_end: Bool }

pub fn Line.of(pattern: Pattern) -> Line? {
  claim if result is some(line) { line.pattern == pattern }

  order = try chain.line_up(pattern)
  open = List.filled_by(order.size, step => pattern.open_variables(order[..step + 1]))
  Line { pattern, order, open }
}

pub spec fn Line.is_start(self, place: Place) -> Bool {
  place.step == 0
    and place.way is none
    and place.binding.size == @pattern.variable_count
    and every value in place.binding { value is none }
}

pub fn Line.start(self) -> Place {
  claim @is_start(result)

  Place { step: 0, binding: List.filled(@pattern.variable_count, none) }
}

pub fn Line.is_finish(self, place: Place) -> Bool { place.step == @order.size }

// Returns the place that a link leads to from this one, or none if it can't be followed from here.
pub fn Line.after(self, from: Place, link: Link, rows: [Row]) -> Place? {
  claim if result is some(to) { @leads(rows, from, link.row(), to) }

  step = from.step
  atom = @pattern.atoms[try @order.get(step)]
  open = @open[step]
  if atom.steps is none {
    id = try link.row()
    if from.way is not none or not atom.admits(rows[id]) { return none }
    to = Place { step: step + 1, binding: try join.extend(from.binding, atom, rows[id], open) }
    proof row_leads_on(self, rows, from, id, to)
    return to
  }

  if atom.terms.size != 2 { return none }
  way = from.way else {
    :onto(value) = link.kind else return none
    near: End = if link.is_backward { 1 } else { 0 }
    remembered = if atom.terms[far_from(near)] is :variable(far) { open + [far] } else { copy open }
    binding = try join.bind(from.binding, atom.terms[near], value, remembered)
    begun = Way { near, value, may_end: atom.may_be_empty() }
    to = Place { step, binding, way: begun }
    proof gate_leads_onto(self, rows, from, link.row(), remembered, to, begun)
    return to
  }

  far = far_from(way.near)
  if link.kind is :row(id) {
    if not atom.is_step(rows[id]) or rows[id].cells[way.near] != way.value { return none }
    to = Place { ..from, way: Way { ..way, value: rows[id].cells[far], may_end: true } }
    proof step_leads_on(self, rows, from, way, id, to)
    to
  } else if link.kind is :off and way.may_end {
    Place { step: step + 1, binding: try join.bind(from.binding, atom.terms[far], way.value, open) }
  } else {
    Place { ..from, way: Way { ..way, may_end: false } }
  }
}
