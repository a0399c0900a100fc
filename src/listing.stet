// Writes lines about rows for a person to read, as a preview, `why` and `load` do.
import printf
import ./tables { Row, Tables, describe }

// Writes a row with its mark, as in `  assigned("ann", "clerk") costs 2`.
pub fn row_line(tables: Tables, row: Row) -> Text {
  described = describe(tables.schemas[row.table].name, row.cells)
  match row.mark {
    :removable(cost) => "  {described} costs {cost}"
    :protected => "  {described} is protected"
  }
}

// Whether the text has this as a whole line, with any control character replaced.
pub spec fn shows(text: [u8], line: Str) -> Bool {
  text.parts('\n').has(printf.replace_control_chars(line))
}

// A value with a line break or an escape in it mustn't be able to pass for part of the report.
pub fn printable(lines: [Text]) -> Text {
  // These lines are printed in order, and no others.
  claim result.parts('\n').size == lines.size + 1
  claim every at, line in lines { result.parts('\n')[at] == printf.replace_control_chars(line) }
  claim lines.is_empty() or result.ends_with("\n")

  var text = ""
  for line in lines {
    safe = printf.replace_control_chars(line)
    proof one_more_line(text, safe)
    text.add("{safe}\n")
  }

  text
}

proof fn one_more_line(text: [u8], line: [u8]) {
  require text.is_empty() or text[text.size - 1] == '\n', not line.has('\n')
  claim (text + line + ['\n']).parts('\n')
    == text.parts('\n')[..text.parts('\n').size - 1] + [line, []]
}
