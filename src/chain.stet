// Recognizes simple chains. A pattern is a chain if its atoms can be put in a line so that the
// atoms which use any one variable are next to each other. They needn't be written in that order.
// A route also has to have all other users of one end on one side, and those of the other end on
// the other.
import ./query { Atom, Pattern, Query }

// Why the exact method doesn't apply to a query.
pub table Obstacle | text: Str {
  alternatives     | "has more than one alternative"
  repeated_table   | "uses a table twice"
  not_a_chain      | "isn't a simple chain"
}

// Returns none for a simple chain of distinct tables.
pub fn obstacle(query: Query) -> Obstacle? {
  [pattern] = query.patterns else return :alternatives
  distinct_tables = Set.of(pattern.atoms.map(atom => atom.table))
  if distinct_tables.size < pattern.atoms.size { return :repeated_table }
  if line_up(pattern) is none { :not_a_chain } else { none }
}

// Returns the positions of the atoms from one end of the chain to the other, if it's a chain.
pub fn line_up(pattern: Pattern) -> List<Size>? {
  claim if result is some(line) { pattern.is_order(line) }

  var dead_ends = Set<List<Size>>()
  complete(pattern, [], edit dead_ends)
}

// Whether a line can be finished depends on which atoms it has, and not on their order, so
// `dead_ends` holds the sets that can't.
fn complete(pattern: Pattern, line: [Size], edit dead_ends: Set<List<Size>>) -> List<Size>? {
  claim if pattern.starts_order(line) and result is some(whole) { pattern.is_order(whole) }

  left = pattern.atoms_left(line)
  if left.is_empty() { return copy line }
  if dead_ends.has(left) { return none }

  // The next atom has to use every variable that both the line and the rest do.
  open = Set.of(pattern.open_variables(line))
  var choices = left.filter(at => {
    atom = pattern.atoms[at]
    Set.of(atom.variables()).has_all(open)
      and (atom.steps is none or parts_its_ends(atom, open, pattern.open_variables(line + [at])))
  })

  // An atom that shares no other variable can't be in the way here, so there's no need to choose.
  if choices.find_where(at => open.has_all(Set.of(pattern.open_variables([at])))) is some(index) {
    choices = [choices[index]]
  }

  for at in choices {
    if complete(pattern, line + [at], edit dead_ends) is some(whole) { return whole }
  }

  dead_ends.add(left)
  none
}

// Whether a route may stand where it shares these variables with the atoms before and after it.
fn parts_its_ends(route: Atom, before: Set<Size>, after: [Size]) -> Bool {
  is_loop = route.terms[0] is :variable(_) and route.terms[0] == route.terms[1]
  not is_loop and before.size <= 1 and after.size <= 1 and not after.any(each => before.has(each))
}
