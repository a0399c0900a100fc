// Reads a query, and checks it against the tables.
//
//     query   = NAME "(" NAME { "," NAME } ")" "if" pattern { "or" pattern }
//     pattern = atom { "and" atom }
//     atom    = TABLE [ "+" | "*" ] "(" term { "," term } ")"
//     term    = NAME | "_" | a text in double quotes, in which a quote is doubled
import scan { Scanner }
import ./problem { Problem }
import ./query { Atom, Pattern, Query, Steps, Term }
import ./tables { Tables, is_name, name_bytes }

pub fn parse(source: Str, tables: Tables) -> Query {
  var scanner = scan.new(source)
  read_query(edit scanner, tables) catch error {
    fail Problem.invalid("line {error.line}, column {error.column}: {error.message}")
  }
}

fn read_query(edit scanner: Scanner, tables: Tables) -> Query {
  name = read_name(edit scanner, "the query's name")
  var columns = List<Text>(), patterns = List<Pattern>()
  scanner.expect_token("(")
  loop {
    start = next_offset(edit scanner)
    column = read_name(edit scanner, "a variable")
    if columns.has(column) { fail scanner.error_at(start, "{column} is repeated") }
    columns.push(column)
    if not scanner.eat_token(",") { break }
  }

  scanner.expect_token(")")
  if not scanner.eat_keyword("if", name_bytes) { fail scanner.error("expected if") }
  loop {
    patterns.push(read_pattern(edit scanner, tables, columns))
    if not scanner.eat_keyword("or", name_bytes) { break }
  }

  if scanner.skip_to_token() is not none { fail scanner.error("expected and, or or the end") }
  Query { name, columns, patterns, source: scanner.text.trim() }
}

fn read_pattern(edit scanner: Scanner, tables: Tables, columns: [Text]) -> Pattern {
  start = next_offset(edit scanner)
  var variables = copy columns, atoms = List<Atom>(), offsets = List<Size>()
  loop {
    offsets.push(next_offset(edit scanner))
    atoms.push(read_atom(edit scanner, tables, edit variables))
    if not scanner.eat_keyword("and", name_bytes) { break }
  }

  // Every value at all reaches itself by a `*`, so something else has to limit one of its ends.
  limited = atoms.filter(atom => not atom.may_be_empty()).flat_map(atom => atom.variables())
  for at, atom in atoms {
    if atom.may_be_empty() and not atom.variables().any(variable => limited.has(variable)) {
      fail scanner.error_at(
        offsets[at],
        "a * needs an end that's a variable which a table without * also uses, in the same alternative",
      )
    }
  }

  for variable, name in variables {
    count = atoms.sum(atom => atom.terms.count(term => term == :variable(variable)))
    if count == 0 {
      fail scanner.error_at(start, "nothing here gives {name} a value")
    }

    // A typo, or a value without its quotes, would match every row, and a plan would remove them.
    if count == 1 and variable >= columns.size {
      fail scanner.error_at(
        start,
        "{name} is used only once. Write _ for any value, or put a value in quotes",
      )
    }
  }

  Pattern { atoms, variable_count: variables.size }
}

fn read_atom(edit scanner: Scanner, tables: Tables, edit variables: List<Text>) -> Atom {
  start = next_offset(edit scanner)
  name = read_name(edit scanner, "a table's name")
  table = tables.find(name) else fail scanner.error_at(start, "there's no table named {name}")
  width = tables.schemas[table].columns.size
  may_be_empty = scanner.eat_token("*")
  is_route = may_be_empty or scanner.eat_token("+")
  if is_route and width < 2 {
    fail scanner.error_at(start, "a route needs two columns, and {name} has only one column")
  }

  var terms = List<Term>()
  scanner.expect_token("(")
  loop {
    offset = next_offset(edit scanner)
    term = read_term(edit scanner, edit variables)
    if is_route and 2 <= terms.size < width and term is :variable(_) {
      fail scanner.error_at(
        offset,
        "a variable can only be at a route's ends. A further column takes _ or a value in quotes",
      )
    }

    terms.push(term)
    if not scanner.eat_token(",") { break }
  }

  scanner.expect_token(")")
  if terms.size != width {
    fail scanner.error_at(start, "{name} has {width.with_noun("column", "columns")}")
  }

  if not is_route { return Atom { table, terms } }
  further =
    terms.split_off(2).map(term => if term is :constant(text) { some(copy text) } else { none })
  Atom { table, terms, steps: Steps { may_be_empty, further } }
}

fn read_term(edit scanner: Scanner, edit variables: List<Text>) -> Term {
  if scanner.skip_to_token() == '"' { return :constant(read_quoted(edit scanner)) }
  if scanner.eat_keyword("_", name_bytes) { return :anything }
  name = read_name(edit scanner, "a variable, _ or a value in quotes")
  if variables.find(name) is some(variable) { return :variable(variable) }
  variables.push(name)
  :variable(variables.size - 1)
}

fn read_quoted(edit scanner: Scanner) -> Text {
  start = scanner.offset()
  var pieces = List<Text>()
  while scanner.eat("\"") {
    pieces.push(scanner.eat_until('"'))
    if not scanner.eat("\"") { fail scanner.error_at(start, "this quote isn't closed") }
  }

  pieces.join("\"")
}

fn read_name(edit scanner: Scanner, expected: Str) -> Text {
  start = next_offset(edit scanner)
  word: Text = scanner.eat_word(name_bytes)
  if not is_name(word) { fail scanner.error_at(start, "expected {expected}") }
  word
}

fn next_offset(edit scanner: Scanner) -> Size {
  _ = scanner.skip_to_token()
  scanner.offset()
}
