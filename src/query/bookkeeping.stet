// What a join keeps track of: which rows and variables an atom has, which atoms are done, and which
// variables still matter. None of this is part of what a query means.
part of query

pub fn Term.is_among(self, variables: [Size]) -> Bool {
  self is :variable(variable) and variables.has(variable)
}

// Returns the one value that the term can have, if that's known.
pub fn Term.value_in(self, known: [Str?]) -> Str? {
  match self {
    :variable(variable) => known[variable]
    :constant(text) => text
    :anything => none
  }
}

// Returns the atom's variables, each once.
pub fn Atom.variables(self) -> List<Size> {
  claim every variable: Size { result.has(variable) == @has_variable(variable) }

  var variables = List<Size>()
  for term in @terms {
    if term is :variable(variable) { variables.push_unique(variable) }
  }

  variables
}

// Whether the atom asks for one row, and this one is in its table and has its constants. Its
// variables aren't looked at.
pub fn Atom.admits(self, row: Row) -> Bool {
  @steps is none
    and row.table == @table
    and row.cells.size == @terms.size
    and every column in 0..@terms.size {
      if @terms[column] is :constant(text) { text == row.cells[column] } else { true }
    }
}

pub spec fn Atom.has_variable(self, variable: Size) -> Bool { @terms.has(:variable(variable)) }

// Whether these are positions of atoms, with none repeated.
pub spec fn Pattern.starts_order(self, done: [Size]) -> Bool {
  every step, at in done { at < @atoms.size and not done[..step].has(at) }
}

// Whether this has the position of each atom once.
pub spec fn Pattern.is_order(self, order: [Size]) -> Bool {
  @starts_order(order) and every at in 0..@atoms.size { order.has(at) }
}

// Whether both an atom in `done` and one that isn't have this variable.
pub spec fn Pattern.is_shared(self, done: [Size], variable: Size) -> Bool {
  (any at, atom in @atoms { done.has(at) and atom.has_variable(variable) })
    and (any at, atom in @atoms { not done.has(at) and atom.has_variable(variable) })
}

// Returns the positions of the atoms that aren't in `done`.
pub fn Pattern.atoms_left(self, done: [Size]) -> List<Size> {
  claim every at: Size { result.has(at) == (at < @atoms.size and not done.has(at)) }

  List.filled_by(@atoms.size, at => Size(at)).filter(at => not done.has(at))
}

// Returns the variables of the atoms in `done` that still matter, because another atom uses them or
// they're among the first `kept`.
pub fn Pattern.open_variables(self, done: [Size], kept: Size = 0) -> List<Size> {
  claim every variable: Size {
    if @is_shared(done, variable) { result.has(variable) }
  }

  later = @atoms_left(done).flat_map(at => @atoms[at].variables())
  known = Set.of(done.flat_map(at => @atoms[at].variables()))
  known.keys().filter(variable => variable < kept or later.has(variable))
}
