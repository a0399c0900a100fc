// Arguments that aren't UTF-8, or that look like the escapes for such bytes.
import system
import server/scenarios
import ../main { failure, fewest, rejected, with_machine, with_one_clerk }

// René, as a program gets it from a Latin-1 terminal.
fn latin_1() -> Text { system.decode_file_name(concat(["Ren", [u8(0xe9)]])) }

test "text that isn't UTF-8 is rejected, and isn't stored" with scenarios {
  with_one_clerk(() => {
    arguments = each(
      "insert assigned X clerk --cost 1",
      "insert assigned ann X",
      "insert X ann clerk",
      "create trained person X",
      "create X person",
      `define 'q(r) if assigned("X", r)'`,
      "define 'X(r) if assigned(_, r)'",
    )
    expect rejected(arguments.replace("X", latin_1())) == failure(2, "an argument isn't UTF-8")
  })
}

// Characters, stray bytes, and the character that stands for the byte e9 in an argument.
const pieces: List<List<u8>> = [
  ['a'],
  [0xc3, 0xa9],
  [0xef, 0xbf, 0xbd],
  [0xe9],
  [0xc3],
  [0xa9],
  [0xed, 0xa0, 0x80],
  [0xf4, 0x8f, 0xbb, 0xa9],
]

test "whatever I type is rejected, or else is printed back and picks its row" with scenarios {
  set_time_limit(120s)
  typed = each(pieces) + each(pieces)
  argument = system.decode_file_name(typed)
  create = "create t '{argument}'"
  define = "define 'q(a) if t(a) and t(\"{argument}\")'"
  with_one_clerk(() => {
    text = typed.utf8() else {
      for command in [create, define, "insert assigned '{argument}' clerk"] {
        expect rejected(command) == failure(2, "an argument isn't UTF-8")
      }

      return
    }

    _ = fewest(create)
    _ = fewest("insert t '{argument}'")
    _ = fewest(define)
    expect fewest("show t") == "{text},removal_cost\n{text},protected\n"
    expect fewest("queries") == "q(a) if t(a) and t(\"{text}\")\n"
    expect fewest("run q") == "a\n{text}\n"
    expect fewest("load t -", "{text}\n{text}\n") == "Added 0 rows to t.\n"
    _ = fewest("why q '{argument}'")
    for command in ["protect t", "allow t --cost 1", "delete t"] {
      expect fewest("{command} --where '{argument}={argument}'").contains(" 1 row")
    }
  })
}

// An earlier version was given the column prénom and the value René in Latin-1, and a value that
// has the character U+10FEEB. Its query q returns the three rows of t.
const escaped_text: [u8] = embed "../samples/escaped_text.database"

test "a row that an earlier version stored is still picked by what was typed" with scenarios {
  column = system.decode_file_name(concat(["pr", [u8(0xe9)], "nom"]))
  value = each(latin_1(), system.decode_file_name("Zo\u{10feeb}"), "ann")
  with_machine(() => {
    scenarios.write_file("db/database", escaped_text)
    _ = fewest("why q {value}")
    for command in ["protect t", "allow t --cost 1", "delete t"] {
      expect fewest("{command} --where {column}={value}").contains(" 1 row")
    }

    expect not fewest("run q").lines().has(value) and fewest("run q").lines().size == 3
  })
}
