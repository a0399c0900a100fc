// These tests run the real main on a simulated machine.
import random
import system
import server/scenarios { CommandResult, check_all_or_nothing, check_concurrent, run_command }

// Runs a command on the database in db, which has to succeed, and returns what it printed.
fn fewest(arguments: Str, input: Str = "") -> Text {
  outcome = run_command("db {arguments}", input: input)
  expect outcome.stderr == "" and outcome.exit_code == 0
  outcome.stdout
}

// Runs a command that has to fail, and to leave the database's file as it was.
fn rejected(arguments: Str, input: Str = "") -> CommandResult {
  before = saved_file()
  outcome = run_command("db {arguments}", input: input)
  expect outcome.exit_code != 0 and outcome.stdout == ""
  expect saved_file() == before
  outcome
}

fn failure(exit_code: u8, message: Str) -> CommandResult {
  CommandResult { exit_code, stderr: "fewest: {message}\n" }
}

fn saved_file() -> List<u8> {
  scenarios.read_file_bytes("db/database") else panic("there's no database")
}

// The command that a preview ends with.
fn go_ahead(preview: Str) -> Text {
  (_, some(command)) = preview.cut_text("use the command: ") else panic("this isn't a preview")
  command.trim()
}

// The same command, with another plan's number typed in it.
fn with_number(command: Str, number: Int) -> Text {
  var words = command.words().map(word => "{word}")
  words[1] = "{number}"
  words.join(" ")
}

// Every test starts here, on an empty disk. The program runs only when a command starts it.
fn with_machine(scene: fn()) { scenarios.run(main, autostart: false, scene) }

fn with_empty_database(scene: fn()) {
  with_machine(() => {
    expect fewest("init") == "Made an empty database.\n"
    scene()
  })
}

// Ann is a clerk, and that row costs 2.
fn with_one_clerk(scene: fn()) {
  with_empty_database(() => {
    _ = fewest("create assigned person role")
    _ = fewest("insert assigned ann clerk --cost 2")
    scene()
  })
}

// Ann and Bo can act for a chief. The cheap way to stop both is to take the role from Cy.
fn with_findings(scene: fn()) {
  with_one_clerk(() => {
    _ = fewest("load assigned -", "person,role,removal_cost\ncy,chief,5\ndi,chief,\n")
    _ = fewest("load acts_for -", "deputy,person,removal_cost\nann,cy,3\nbo,cy,3\n")
    _ = fewest(`define 'deputies(d) if acts_for(d, p) and assigned(p, "chief")'`)
    _ = fewest(`define 'chiefs(p) if assigned(p, "chief")'`)
    _ = fewest(`define 'clerks(p) if assigned(p, "clerk")'`)
    scene()
  })
}

// Di reaches Gus by two routes, and herself through a loop. Her route to Cy has lapsed.
fn with_delegations(scene: fn()) {
  with_empty_database(() => {
    expect fewest(
      "load delegated -",
      """
        from,to,status,removal_cost
        di,ed,active,protected
        ed,flo,active,3
        flo,gus,active,4
        gus,ann,active,5
        gus,bo,active,5
        flo,di,active,1
        ed,hal,active,protected
        hal,ivy,active,9
        ivy,gus,active,2
        ed,cy,lapsed,1
        cy,ann,lapsed,1

        """,
    ) == "Created delegated, with 11 rows.\n"
    expect fewest(
      "load assigned -",
      """
        person,role,removal_cost
        ann,buyer,8
        bo,buyer,protected
        cy,buyer,6
        di,buyer,7
        ed,clerk,1

        """,
    ) == "Created assigned, with 5 rows.\n"
    expect fewest(
      `define 'flagged(person) if delegated*("di", person, "active") and assigned(person, "buyer")'`
    ) == "Saved flagged.\n"
    expect fewest(`define 'delegates(person) if delegated+("di", person, _)'`)
      == "Saved delegates.\n"
    scene()
  })
}

test "rows are kept from one run to the next" with scenarios {
  with_one_clerk(() => {
    expect fewest("insert assigned bo clerk") == "Added 1 row to assigned.\n"
    expect fewest("insert assigned ann clerk") == "Added 0 rows to assigned.\n"
    expect fewest("tables") == "assigned(person, role): 2 rows, 1 removable\n"
  })
}

test "a row doesn't lose its protection silently" with scenarios {
  with_one_clerk(() => {
    _ = fewest("protect assigned")
    counts = "Added 0 rows to assigned.\nChanged the cost or protection of 1 existing row.\n"
    expect fewest("insert assigned ann clerk --cost 1") == counts
    _ = fewest("protect assigned")
    expect fewest("load assigned -", "person,role,removal_cost\nann,clerk,1\n")
      == "{counts}1 row is no longer protected:\n  assigned(\"ann\", \"clerk\") costs 1\n"
  })
}

test "a load lists the rows that lose their protection, last and in show's order" with scenarios {
  with_empty_database(() => {
    head = "person,role,removal_cost\n"
    expect fewest(
      "load assigned -",
      "{head}mayor,buyer,protected\nann,buyer,4\nbo,clerk,\ncy,clerk,protected\ndi,buyer,2\n",
    ) == "Created assigned, with 5 rows.\n"
    expect fewest(
      "load assigned -",
      "role,person,removal_cost\nclerk,bo,0\nbuyer,ann,7\nclerk,ed,3\nbuyer,mayor,1\nclerk,bo,0\nclerk,cy,protected\n",
    ) == """
      Added 1 row to assigned.
      Changed the cost or protection of 3 existing rows.
      2 rows are no longer protected:
        assigned("mayor", "buyer") costs 1
        assigned("bo", "clerk") costs 0

      """
    expect fewest("load assigned -", "{head}mayor,buyer,protected\nann,buyer,5\n")
      == "Added 0 rows to assigned.\nChanged the cost or protection of 2 existing rows.\n"

    replace = "load assigned - --replace"
    refusal = rejected(replace, "{head}mayor,buyer,1\nann,buyer,5\n")
    expect refusal.exit_code == 1
      and refusal.stderr.contains(`assigned("cy", "clerk") is protected`)
    expect fewest(
      replace,
      "{head}cy,clerk,protected\nmayor,buyer,1\nann,buyer,protected\nbo,clerk,0\n",
    ) == """
      Added 0 rows to assigned.
      Changed the cost or protection of 2 existing rows.
      Removed 2 rows from assigned.
      1 row is no longer protected:
        assigned("mayor", "buyer") costs 1

      """
    expect fewest("insert assigned René clerk --cost 1") == "Added 1 row to assigned.\n"
    expect fewest("show assigned")
      == "{head}mayor,buyer,1\nann,buyer,protected\nbo,clerk,0\ncy,clerk,protected\nRené,clerk,1\n"
  })
}

test "that list and its count are written as in a preview" with scenarios {
  with_one_clerk(() => {
    values = List.filled_by(1000, at => "\"{at}\n\"\"\"")
    _ = fewest("load t -", "a\n{values.join("\n")}\n")
    lines = fewest("load t -", "a,removal_cost\n{values.join(",1234\n")},1234\n")
      .lines()
      .map(line => "{line}")
    expect lines.size == 1003
    expect lines[2..4] == ["1,000 rows are no longer protected:", `  t("0�""") costs 1234`]
  })
}

test "rows are marked, and only removable ones are deleted" with scenarios {
  with_one_clerk(() => {
    _ = fewest("insert assigned bo clerk")
    _ = fewest("insert assigned bo chief")
    expect fewest("allow assigned --cost 5") == "Marked 3 rows as removable, at a cost of 5 each.\n"
    expect fewest("protect assigned --where person=bo --where role=chief") == "Protected 1 row.\n"
    expect run_command("db delete assigned --where person=bo")
      == failure(1, `assigned("bo", "chief") is protected`)
    expect fewest("delete assigned --where role=clerk") == "Removed 2 rows.\n"
    expect fewest("tables") == "assigned(person, role): 1 row, 0 removable\n"
  })
}

test "a CSV file is loaded whole, or not at all" with scenarios {
  with_one_clerk(() => {
    scenarios.write_file("roles.csv", "role,removal_cost\nclerk,7\n")
    expect fewest("load roles roles.csv") == "Created roles, with 1 row.\n"
    expect fewest("load roles -", "role\nchief\nclerk\n") == "Added 1 row to roles.\n"
    expect run_command("db load roles -", input: "role\nmayor\na,b\n").exit_code == 2
    expect run_command("db load roles -", input: [0xff]) == failure(2, "the input isn't UTF-8")
    expect run_command("db load roles x.csv") == failure(2, `"x.csv": no such file or folder`)
    expect fewest("show roles") == "role,removal_cost\nclerk,7\nchief,protected\n"
  })
}

const replace_delegated: Str = "load delegated - --replace"

fn with_first_export(scene: fn()) {
  with_empty_database(() => {
    expect fewest(
      replace_delegated,
      "from,to,removal_cost\ndi,ann,2\ndi,cy,9\ned,bo,3\ned,mayor,protected\ncy,flo,5\ndi,bo,1\n",
    ) == "Created delegated, with 6 rows.\n"
    scene()
  })
}

test "each month's export replaces the last" with scenarios {
  with_first_export(() => {
    expect fewest(
      replace_delegated,
      "from,to,removal_cost\ndi,gus,6\ndi,cy,4\ned,mayor,protected\ncy,flo,5\ndi,bo,1\n",
    ) == """
      Added 1 row to delegated.
      Changed the cost or protection of 1 existing row.
      Removed 2 rows from delegated.

      """
    expect fewest(replace_delegated, "to,from\ngus,di\nmayor,ed\ncy,di\nflo,cy\nhal,ed\n")
      == "Added 1 row to delegated.\nRemoved 1 row from delegated.\n"
    expect fewest("show delegated")
      == "from,to,removal_cost\ndi,cy,4\ned,mayor,protected\ncy,flo,5\ndi,gus,6\ned,hal,protected\n"
    expect fewest(`define 'delegates(person) if delegated("di", person)'`) == "Saved delegates.\n"
    expect fewest("plan delegates") == """
      Plan 1 clears delegates by removing 2 rows, at a cost of 10.
      It's the cheapest plan, found by a minimum cut.

      Rows to remove:
        delegated("di", "cy") costs 4
        delegated("di", "gus") costs 6

      Effect on the other saved queries:
        There are none.

      Nothing has been removed yet. To go ahead, use the command: commit 1 353ace69

      """

    // These are the same rows in another order, so the plan stays open.
    expect fewest(replace_delegated, "from,to\ned,hal\ncy,flo\ned,mayor\ndi,gus\ndi,cy\n")
      == "Added 0 rows to delegated.\nRemoved 0 rows from delegated.\n"
    expect fewest("commit 1 353ace69") == "Committed plan 1, and removed 2 rows.\n"
  })
}

test "a replace that would remove a protected row changes nothing" with scenarios {
  with_first_export(() => {
    file = each("from,to,removal_cost\ndi,gus,6\ndi,cy,4\nmayor,ed,1\n", "from,to\n")
    expect rejected(replace_delegated, file) == failure(
      1,
      `delegated("ed", "mayor") is protected, and the file doesn't have it. Add it to the file, or give it a cost with allow`,
    )
    _ = fewest("allow delegated --cost 0 --where to=mayor")
    _ = fewest(replace_delegated, file)
    expect not fewest("show delegated").contains("ed,mayor")
  })
}

test "a file with only its first line empties the table, and no other" with scenarios {
  with_one_clerk(() => {
    _ = fewest("load other -", "person,role,removal_cost\nann,clerk,2\n")
    scenarios.write_file("none.csv", each("role,person\n", "person,role,removal_cost"))
    expect fewest("load assigned none.csv --replace")
      == "Added 0 rows to assigned.\nRemoved 1 row from assigned.\n"
    expect fewest("tables")
      == "assigned(person, role): 0 rows, 0 removable\nother(person, role): 1 row, 1 removable\n"
  })
}

test "a replace rejects a bad file just as load does" with scenarios {
  with_first_export(() => {
    file = each(
      "",
      "from\n",
      "from,until\n",
      "from,to,to\n",
      "from,to\ndi\n",
      "from,to\ned,mayor\ndi,\"cy\n",
      "from,to,removal_cost\ned,mayor,free\n",
      "from,to,removal_cost\ned,mayor,\ndi,cy,1\ndi,cy,2\n",
    )
    load = each("load delegated -", "load delegated missing.csv", "load 2nd -")
    rejection = rejected(load, file)
    expect rejection.exit_code == 2 and rejected("{load} --replace", file) == rejection
  })
}

test "a replace that adds, marks or removes a row outdates a preview" with scenarios {
  with_findings(() => {
    command = go_ahead(fewest("plan deputies"))
    rows = each("ann,cy,3\nbo,cy,3\ned,di,1\n", "ann,cy,3\nbo,cy,4\n", "bo,cy,3\n")
    _ = fewest("load acts_for - --replace", "deputy,person,removal_cost\n{rows}")
    expect rejected(command).stderr.contains("have changed since plan 1")
  })
}

test "load's help describes --replace" with scenarios {
  with_one_clerk(() => {
    expect fewest("load --help").contains("--replace  also remove the rows that the file doesn't")
  })
}

test "a mistyped or forgotten filter changes nothing" with scenarios {
  with_one_clerk(() => {
    expect run_command("db protect assigned --where person=Ann")
      == failure(2, "no row of assigned matches")
    expect run_command("db protect assigned --where name=ann")
      == failure(2, "assigned has no column named name")
    expect run_command("db delete assigned").exit_code == 2
    expect fewest("delete assigned --all") == "Removed 1 row.\n"
  })
}

test "every filter counts, however many there are" with scenarios {
  with_one_clerk(() => {
    rows = "a,b,c,d\n1,1,1,1\n0,1,1,1\n1,0,1,1\n1,1,0,1\n1,1,1,0\n"
    filters = "--where a=1 --where b=1 --where c=1 --where d=1"
    _ = fewest("load wide -", rows)
    expect fewest("allow wide --cost 1 {filters}").starts_with("Marked 1 row ")
    _ = fewest("allow wide --cost 1")
    expect fewest("delete wide {filters}") == "Removed 1 row.\n"
    expect fewest("show wide")
      == "a,b,c,d,removal_cost\n0,1,1,1,1\n1,0,1,1,1\n1,1,0,1,1\n1,1,1,0,1\n"
  })
}

test "queries are saved, replaced and forgotten" with scenarios {
  with_one_clerk(() => {
    expect fewest("define 'staff(p) if assigned(p, _)'") == "Saved staff.\n"
    expect fewest("define 'roles(r) if assigned(_, r)'") == "Saved roles.\n"
    expect fewest("define 'staff(p, r) if assigned(p, r)'") == "Replaced staff.\n"
    expect fewest("forget roles") == "Forgot roles.\n"
    expect run_command("db forget roles") == failure(2, "there's no query named roles")
    expect fewest("queries") == "staff(p, r) if assigned(p, r)\n"
  })
}

test "a result is printed in order, without repeats" with scenarios {
  with_one_clerk(() => {
    _ = fewest("load assigned -", "person,role\nbo,clerk\nal,clerk\nal,chief\ncy,chief\n")
    _ = fewest(`define 'peers(b, a) if assigned(a, r) and assigned(b, r) and assigned(a, "chief")'`)
    expect fewest("run peers") == "b,a\nal,al\nal,cy\nann,al\nbo,al\ncy,al\ncy,cy\n"
  })
}

test "a query follows routes of any length" with scenarios {
  with_delegations(() => {
    expect fewest("run flagged") == "person\nann\nbo\ndi\n"
    expect fewest("run delegates") == "person\nann\nbo\ncy\ndi\ned\nflo\ngus\nhal\nivy\n"
    _ = fewest("define 'loops(p) if delegated+(p, p, _)'")
    expect fewest("run loops") == "p\ndi\ned\nflo\n"
    expect rejected(`define 'q(p) if delegated*("di", p, _)'`).exit_code == 2
  })
}

test "why shows a shortest route, and the other rows of a match" with scenarios {
  with_delegations(() => {
    expect fewest("why flagged bo") == """
      flagged("bo") because:
        delegated("di", "ed", "active") is protected
        delegated("ed", "flo", "active") costs 3
        delegated("flo", "gus", "active") costs 4
        delegated("gus", "bo", "active") costs 5
        assigned("bo", "buyer") is protected

      """
    expect fewest("why flagged di")
      == "flagged(\"di\") because:\n  assigned(\"di\", \"buyer\") costs 7\n"
    expect fewest("why delegates di") == """
      delegates("di") because:
        delegated("di", "ed", "active") is protected
        delegated("ed", "flo", "active") costs 3
        delegated("flo", "di", "active") costs 1

      """
  })
}

test "why shows a row each time that it's used, and hides a control character" with scenarios {
  with_one_clerk(() => {
    _ = fewest("insert assigned -- '-a\nb' ''")
    _ = fewest("define 'twice(r, p) if assigned(p, r) and assigned(p, _)'")
    expect fewest("why twice -- '' '-a\nb'") == """
      twice("", "-a�b") because:
        assigned("-a�b", "") is protected
        assigned("-a�b", "") is protected

      """
  })
}

test "why refuses a row that isn't returned, and rejects a wrong request" with scenarios {
  with_delegations(() => {
    expect rejected("why flagged cy") == failure(1, `flagged doesn't return the row flagged("cy")`)
    expect rejected("why assigned bo") == failure(2, "there's no query named assigned")
    expect rejected(each("why flagged", "why flagged bo bo"))
      == failure(2, "a row of flagged has 1 value")
  })
}

test "why changes nothing, so an open plan can still be committed" with scenarios {
  with_delegations(() => {
    command = go_ahead(fewest("plan flagged"))
    before = saved_file()
    expect fewest("why flagged ann") == fewest("why flagged ann")
    expect saved_file() == before
    expect fewest(command) == "Committed plan 1, and removed 3 rows.\n"
  })
}

// René, as a program gets it from a Latin-1 terminal.
fn latin_1() -> Text { system.decode_file_name(concat(["Ren", [u8(0xe9)]])) }

test "text that isn't UTF-8 is rejected, and isn't stored" with scenarios {
  with_one_clerk(() => {
    arguments = each(
      "insert assigned X clerk --cost 1",
      "insert assigned ann X",
      "insert X ann clerk",
      "create trained person X",
      "create X person",
      `define 'q(r) if assigned("X", r)'`,
      "define 'X(r) if assigned(_, r)'",
    )
    expect rejected(arguments.replace("X", latin_1())) == failure(2, "an argument isn't UTF-8")
  })
}

// Characters, stray bytes, and the character that stands for the byte e9 in an argument.
const pieces: List<List<u8>> = [
  ['a'],
  [0xc3, 0xa9],
  [0xef, 0xbf, 0xbd],
  [0xe9],
  [0xc3],
  [0xa9],
  [0xed, 0xa0, 0x80],
  [0xf4, 0x8f, 0xbb, 0xa9],
]

test "whatever I type is rejected, or else is printed back and picks its row" with scenarios {
  set_time_limit(120s)
  typed = each(pieces) + each(pieces)
  argument = system.decode_file_name(typed)
  create = "create t '{argument}'"
  define = "define 'q(a) if t(a) and t(\"{argument}\")'"
  with_one_clerk(() => {
    text = typed.utf8() else {
      for command in [create, define, "insert assigned '{argument}' clerk"] {
        expect rejected(command) == failure(2, "an argument isn't UTF-8")
      }

      return
    }

    _ = fewest(create)
    _ = fewest("insert t '{argument}'")
    _ = fewest(define)
    expect fewest("show t") == "{text},removal_cost\n{text},protected\n"
    expect fewest("queries") == "q(a) if t(a) and t(\"{text}\")\n"
    expect fewest("run q") == "a\n{text}\n"
    expect fewest("load t -", "{text}\n{text}\n") == "Added 0 rows to t.\n"
    _ = fewest("why q '{argument}'")
    for command in ["protect t", "allow t --cost 1", "delete t"] {
      expect fewest("{command} --where '{argument}={argument}'").contains(" 1 row")
    }
  })
}

// An earlier version was given the column prénom and the value René in Latin-1, and a value that
// has the character U+10FEEB. Its query q returns the three rows of t.
const escaped_text: [u8] = embed "samples/escaped_text.database"

test "a row that an earlier version stored is still picked by what was typed" with scenarios {
  column = system.decode_file_name(concat(["pr", [u8(0xe9)], "nom"]))
  value = each(latin_1(), system.decode_file_name("Zo\u{10feeb}"), "ann")
  with_machine(() => {
    scenarios.write_file("db/database", escaped_text)
    _ = fewest("why q {value}")
    for command in ["protect t", "allow t --cost 1", "delete t"] {
      expect fewest("{command} --where {column}={value}").contains(" 1 row")
    }

    expect not fewest("run q").lines().has(value) and fewest("run q").lines().size == 3
  })
}

test "a wrong request is explained" with scenarios {
  with_one_clerk(() => {
    expect run_command("db init") == failure(1, "db is already in use")
    expect run_command("db insert nope x") == failure(2, "there's no table named nope")
    expect run_command("db insert assigned x") == failure(2, "a row of assigned has 2 values")
    expect run_command("db insert assigned x y --cost=-1").exit_code == 2
    expect run_command(each("other tables", "other create t a"))
      == failure(2, "other has no database. The command init makes one")
  })
}

test "a damaged database is reported, and isn't overwritten" with scenarios {
  with_one_clerk(() => {
    scenarios.write_file("db/database", "junk")
    expect run_command(each("db tables", "db create t a"))
      == failure(3, "the database is damaged, or is from a later version")
    expect scenarios.read_file("db/database") == "junk"
  })
}

test "a change that can't be saved exits with 3, and reports no success" with scenarios {
  with_one_clerk(() => {
    scenarios.set_disk_fault(each(scenarios.DiskFault.full, :error))
    outcome = run_command(each("db delete assigned --all", "other init"))
    expect outcome.exit_code == 3 and outcome.stdout == ""
    scenarios.set_disk_fault(:ok)
    expect fewest("tables") == "assigned(person, role): 1 row, 1 removable\n"
  })
}

test "lost output exits with 4, and the change is still made" with scenarios {
  with_one_clerk(() => {
    process = scenarios.start_command(
      "db load assigned -",
      piped_input: "person,role\nbo,chief\n".bytes,
      has_piped_output: true,
    )
    process.close_output()
    process.close_input()
    expect process.wait_for_exit(1s) == 4
    expect process.stderr().starts_with("fewest: the command was carried out, but its output was")
    expect fewest("tables") == "assigned(person, role): 2 rows, 1 removable\n"
  })
}

// The first version saved this file, which has every kind of mark, term and plan. Never make it
// again: if this test fails, so would the databases that people already have.
const version_1: [u8] = embed "samples/version_1.database"

test "a database that the first version saved still opens, with its plans" with scenarios {
  with_machine(() => {
    scenarios.write_file("db/database", version_1)
    expect fewest("tables") == """
      assigned(person, role): 4 rows, 3 removable
      acts_for(deputy, person): 1 row, 1 removable
      unused(a): 0 rows, 0 removable

      """
    expect fewest("show assigned") == """
      person,role,removal_cost
      ann,clerk,0
      bo,chief,protected
      Zoë,chief,9223372036854775807
      "a ""b"", c",,300

      """
    expect fewest("queries") == """
      drivers(p) if assigned(p, "driver")
      deputies(d) if acts_for(d, p) and assigned(p, "chief") or assigned(d, "clerk") and acts_for(_, _)

      """
    expect fewest("run deputies") == "d\nann\n"
    expect rejected("commit 1 x") == failure(1, "plan 1 is already committed")
    expect rejected("commit 2 x").stderr.contains("have changed since plan 2")

    // Plan 3 is open. It's refused before a new plan is saved beside it, and after.
    no_code = failure(1, "plan 3 was saved by an earlier version, and has no code. Make a new plan")
    expect rejected("commit 3 ''") == no_code
    command = go_ahead(fewest("plan deputies"))
    expect rejected(with_number(command, 3)) == no_code
    expect fewest(command) == "Committed plan 4, and removed 1 row.\n"
    expect fewest("show acts_for") == "deputy,person,removal_cost\n"
    expect rejected("commit 3 x").stderr.contains("have changed since plan 3")
  })
}

test "a plan is previewed, and then committed" with scenarios {
  with_findings(() => {
    expect fewest("plan deputies") == """
      Plan 1 clears deputies by removing 1 row, at a cost of 5.
      It's the cheapest plan, found by a minimum cut.

      Rows to remove:
        assigned("cy", "chief") costs 5

      Effect on the other saved queries:
        chiefs loses 1 row, and keeps 1:
          chiefs("cy")
        clerks is unchanged.

      Nothing has been removed yet. To go ahead, use the command: commit 1 49ec84f8

      """
    expect fewest("run deputies") == "d\nann\nbo\n"
    expect fewest("commit 1 49ec84f8") == "Committed plan 1, and removed 1 row.\n"
    expect fewest("run deputies") == "d\n"
    expect fewest("run chiefs") == "p\ndi\n"
    expect fewest("plan deputies") == "deputies returns no rows, so there's nothing to remove.\n"
  })
}

test "a plan breaks every route, and its preview spares a row that another route gives"
    with scenarios {
  with_delegations(() => {
    expect fewest("plan flagged") == """
      Plan 1 clears flagged by removing 3 rows, at a cost of 12.
      It's the cheapest plan, found by a minimum cut.

      Rows to remove:
        delegated("ed", "flo", "active") costs 3
        delegated("ivy", "gus", "active") costs 2
        assigned("di", "buyer") costs 7

      Effect on the other saved queries:
        delegates loses 4 rows, and keeps 5:
          delegates("bo")
          delegates("di")
          delegates("flo")
          delegates("gus")

      Nothing has been removed yet. To go ahead, use the command: commit 1 59e0f8a6

      """
    expect fewest("commit 1 59e0f8a6") == "Committed plan 1, and removed 3 rows.\n"
    expect fewest("run flagged") == "person\n"
    expect fewest("run delegates") == "person\nann\ncy\ned\nhal\nivy\n"
  })
}

test "a protected route is shown whole, from its first end to its second" with scenarios {
  with_delegations(() => {
    _ = fewest("protect delegated --where from=hal")
    _ = fewest(`define 'q(p) if delegated+(p, "ivy", _) and delegated(p, "ed", _)'`)
    refusal = rejected("plan q")
    expect refusal.exit_code == 1
      and refusal.stderr.ends_with(
        `match it: delegated("di", "ed", "active") and delegated("ed", "hal", "active") and delegated("hal", "ivy", "active")`
          + "\n"
      )
  })
}

const unknown_outcome: Str = "fewest: the change may or may not have been saved: "

test "a commit that fails at its last sync says that it may have been made" with scenarios {
  with_findings(() => {
    command = go_ahead(fewest("plan deputies"))
    scenarios.set_disk_fault(:error_after(1), checks_next_run: false)
    outcome = run_command("db {command}")
    scenarios.set_disk_fault(:ok)
    expect fewest("run deputies") == "d\n"
    expect outcome.exit_code == 3 and outcome.stderr.starts_with(unknown_outcome)
  })
}

test "a greedy plan is never called cheapest" with scenarios {
  with_findings(() => {
    body = each("acts_for(d, p) and acts_for(_, p)", `acts_for(d, _) or assigned(d, "clerk")`)
    _ = fewest("define 'other(d) if {body}'")
    report = fewest("plan other")
    expect report.contains("It's a greedy cover") and not report.contains("cheapest")
    _ = fewest(go_ahead(report))
    expect fewest("run other") == "d\n"
  })
}

test "a commit is refused after a change, and a new plan takes the change in" with scenarios {
  with_findings(() => {
    command = go_ahead(fewest("plan deputies"))
    _ = fewest("protect assigned --where person=cy")
    expect run_command("db {command}") == failure(
      1,
      "the tables or the saved queries have changed since plan 1 was previewed. Make a new plan",
    )
    preview = fewest("plan deputies")
    expect preview.starts_with("Plan 2 clears deputies by removing 2 rows, at a cost of 6.")
    expect run_command("db {command}").exit_code == 1
    _ = fewest(go_ahead(preview))
    expect fewest("run chiefs") == "p\ncy\ndi\n"
  })
}

test "a match of protected rows is shown, and no plan is made" with scenarios {
  with_findings(() => {
    expect run_command("db plan chiefs") == failure(
      1,
      `chiefs can't be cleared, since protected rows alone match it: assigned("di", "chief")`,
    )
    expect run_command("db commit 1 x") == failure(2, "there's no plan 1")
  })
}

test "protecting a plan's row can block its query, and other rows can be deleted by hand"
    with scenarios {
  with_empty_database(() => {
    expect fewest("load delegated -", "from,to,removal_cost\nann,bo,5\nbo,cy,1\nbo,di,protected\n")
      == "Created delegated, with 3 rows.\n"
    expect fewest("define 'passed_on(p) if delegated(p, q) and delegated(q, _)'")
      == "Saved passed_on.\n"
    expect fewest("plan passed_on") == """
      Plan 1 clears passed_on by removing 1 row, at a cost of 5.
      It's a greedy cover, since the query uses a table twice. Another plan may cost less.

      Rows to remove:
        delegated("ann", "bo") costs 5

      Effect on the other saved queries:
        There are none.

      Nothing has been removed yet. To go ahead, use the command: commit 1 847b4c8f

      """
    expect fewest("protect delegated --where from=ann") == "Protected 1 row.\n"
    refusal = rejected("plan passed_on")
    expect refusal.exit_code == 1 and refusal.stderr.contains("protected")
    expect fewest("delete delegated --where from=bo --where to=cy") == "Removed 1 row.\n"
    expect fewest("tables") == "delegated(from, to): 2 rows, 0 removable\n"
  })
}

test "a value can't add lines to a preview" with scenarios {
  with_findings(() => {
    _ = fewest("insert assigned 'x\nRows to keep:' clerk --cost 1")
    expect fewest("plan clerks").lines().all(line => not line.starts_with("Rows to keep"))
  })
}

test "a preview hides a control character, and CSV has every value as it is" with scenarios {
  with_one_clerk(() => {
    _ = fewest("insert assigned '=1\t+1' clerk --cost 1")
    _ = fewest(`define 'clerks(p) if assigned(p, "clerk")'`)
    expect fewest("plan clerks").lines().has(`  assigned("=1�+1", "clerk") costs 1`)
    expect fewest("show assigned") == "person,role,removal_cost\nann,clerk,2\n=1\t+1,clerk,1\n"
    expect fewest("run clerks") == "p\n=1\t+1\nann\n"
  })
}

fn with_buyers_and_clerks(scene: fn()) {
  with_empty_database(() => {
    _ = fewest("load assigned -", "person,role,removal_cost\nann,buyer,8\nbo,buyer,6\ncy,clerk,2\n")
    _ = fewest(`define 'buyers(person) if assigned(person, "buyer")'`)
    _ = fewest(`define 'clerks(person) if assigned(person, "clerk")'`)
    scene()
  })
}

test "a preview doesn't commit the plan that got its number after a restore" with scenarios {
  with_buyers_and_clerks(() => {
    backup = saved_file()
    command = go_ahead(fewest("plan clerks"))
    scenarios.write_file("db/database", backup)
    _ = fewest("plan buyers")
    expect rejected(command).exit_code == 1
  })
}

test "a mistyped number doesn't commit another open plan" with scenarios {
  with_buyers_and_clerks(() => {
    _ = fewest("plan buyers")
    command = go_ahead(fewest("plan clerks"))
    expect rejected(with_number(command, 1)).exit_code == 1
    expect fewest(command) == "Committed plan 2, and removed 1 row.\n"
  })
}

test "a plan whose preview was lost isn't committed by its number" with scenarios {
  with_buyers_and_clerks(() => {
    process = scenarios.start_command("db plan buyers", has_piped_output: true)
    process.close_output()
    expect process.wait_for_exit(1s) == 4
    expect rejected("commit 1").exit_code == 2
  })
}

test "each preview has its own code, and its plan needs that one" with scenarios {
  with_empty_database(() => {
    rows = "person,role,removal_cost\nann,buyer,8\nbo,buyer,6\ncy,clerk,2\nmayor,chief,protected\n"
    expect fewest("load assigned -", rows) == "Created assigned, with 4 rows.\n"
    expect fewest(`define 'buyers(person) if assigned(person, "buyer")'`) == "Saved buyers.\n"
    for (number, code) in [(1, "e571ff00"), (2, "f8f06c3e")] {
      expect fewest("plan buyers") == """
        Plan {number} clears buyers by removing 2 rows, at a cost of 14.
        It's the cheapest plan, found by a minimum cut.

        Rows to remove:
          assigned("ann", "buyer") costs 8
          assigned("bo", "buyer") costs 6

        Effect on the other saved queries:
          There are none.

        Nothing has been removed yet. To go ahead, use the command: commit {number} {code}

        """
    }

    expect rejected("commit 1").exit_code == 2
    wrong_codes: List<Text> = [
      "f8f06c3e", "E571FF00", "e571ff0", "e571ff000", "'e571ff00 '", "''", "-x", "--x", "é",
      "-- -h",
    ]
    for code in wrong_codes {
      expect rejected("commit 1 {code}")
        == failure(1, "that code isn't plan 1's. Check the preview, or make a new plan")
    }

    expect fewest("commit 1 e571ff00") == "Committed plan 1, and removed 2 rows.\n"

    // Once a plan is closed, the code makes no difference.
    for code in wrong_codes + ["e571ff00"] {
      expect rejected("commit 1 {code}") == failure(1, "plan 1 is already committed")
      expect rejected("commit 2 {code}") == failure(
        1,
        "the tables or the saved queries have changed since plan 2 was previewed. Make a new plan",
      )
      expect rejected("commit 3 {code}") == failure(2, "there's no plan 3")
    }
  })
}

// The table's rows, each written as a preview would list it.
fn rows_as_previewed() -> List<Text> {
  fewest("show assigned").lines()[1..].map(line => {
    [person, role, cost] = line.split(',').list() else panic("a row has two values and a cost")
    "  assigned(\"{person}\", \"{role}\") costs {cost}"
  })
}

// A plain model of the plans in one copy of the database, with the preview of each that's open.
data Plans { count: Int = 0, open: Map<Int, Text> = Map() }

type Event = hire | seen_plan | unseen_plan | back_up | restore | commit | mistyped_commit

test "whatever happened since, a preview's command removes its own rows or none" with scenarios {
  set_time_limit(120s)
  seed = each(0..4)
  with_buyers_and_clerks(() => {
    var rng = random.new(u64(seed)), plans = Plans {}, backup = (saved_file(), Plans {})
    var seen: List<(Int, Text)> = [], commits = 0, near_misses = 0
    for _ in 0..400 {
      role: Text = ["buyer", "clerk"][rng.below(2)]
      event = Event.all[rng.below(Event.all.size)]
      match event {
        :hire => {
          _ = fewest("insert assigned p{rng.below(1_000_000)} {role} --cost 1")
          plans.open.clear()
        }
        :seen_plan | :unseen_plan => {
          preview = fewest("plan {role}s")
          if preview.contains("nothing to remove") { continue }
          plans.count += 1
          plans.open[plans.count] = preview
          if event is :seen_plan { seen.push((plans.count, preview)) }
        }
        :back_up => backup = (saved_file(), plans)
        :restore => {
          scenarios.write_file("db/database", backup.0)
          plans = backup.1
        }
        :commit | :mistyped_commit => {
          (shown_number, preview) = rng.choice(seen.last_items(2)) else continue
          number = if event is :commit { shown_number } else { plans.count - rng.below(2) }
          command = with_number(go_ahead(preview), number)
          if plans.open.get(number) == preview {
            kept = rows_as_previewed().filter(row => not preview.lines().has(row))
            _ = fewest(command)
            expect rows_as_previewed() == kept
            plans.open.clear()
            commits += 1
          } else {
            expect rejected(command).exit_code == if 1 <= number <= plans.count { 1 } else { 2 }
            if plans.open.has(number) { near_misses += 1 }
          }
        }
      }
    }

    expect commits >= 5 and near_misses >= 5
  })
}

// A plain model of one table of people, and of the query `clerks`. A row's mark is as `show` has
// it.
data Staff {
  marks: Map<(Text, Text), Text>,
  plan_count: Int = 0,
  first_open_plan: Int = 1,
  commits: List<Text> = ["commit 0 x"],  // There's no plan 0. The rest come from the previews.
}

type Step = insert | load | replace | allow | protect | delete | plan | commit

// Takes a random step in the model, and returns the command with its input and its exit code.
fn Staff.step(edit self, edit rng: random.Rng) -> (Text, Text, Int) {
  person: Text = ["ann", "bo", "cy"][rng.below(3)]
  role: Text = ["clerk", "chief"][rng.below(2)]
  cost: Text = "{rng.below(3)}"
  has_option = rng.below(3) > 0
  filters = "--where role={role}{if has_option { " --where person={person}" } else { "" }}"
  chosen = @marks.keys().filter(row => row.1 == role and (row.0 == person or not has_option))
  clerks = @marks.keys().filter(row => row.1 == "clerk")
  step = Step.all[rng.below(Step.all.size)]
  match step {
    :insert | :load => {
      edit mark = @marks.get_or_insert((person, role), "protected")
      if has_option { mark = cost }
      (option, heading, cell) = if has_option {
        ("--cost {cost}", ",removal_cost", ",{cost}")
      } else {
        ("", "", "")
      }

      if step is :insert { return ("insert assigned {person} {role} {option}", "", 0) }
      ("load assigned -", "role,person{heading}\n{role},{person}{cell}\n", 0)
    }
    :replace => @replace_rows(edit rng, has_option)
    :allow | :protect => {
      for row in chosen {
        @marks[row] = if step is :allow { cost } else { "protected" }
      }

      option = if step is :allow { "--cost {cost}" } else { "" }
      ("{step.name} assigned {filters} {option}", "", if chosen.is_empty() { 2 } else { 0 })
    }
    :delete => ("delete assigned {filters}", "", @remove(chosen))
    :plan => {
      is_blocked = clerks.any(row => @marks[row] == "protected")
      if not is_blocked and not clerks.is_empty() { @plan_count += 1 }
      ("plan clerks", "", if is_blocked { 1 } else { 0 })
    }
    :commit => {
      number = max(@plan_count - rng.below(2), 0)
      code = if number == 0 { 2 } else if number < @first_open_plan { 1 } else { @remove(clerks) }
      (@commits[number], "", code)
    }
  }
}

// The file has most of the table's rows and sometimes another, in any order.
fn Staff.replace_rows(edit self, edit rng: random.Rng, has_costs: Bool) -> (Text, Text, Int) {
  var rows = List<(Text, Text)>()
  for person in ["ann", "bo", "cy"] {
    for role in ["clerk", "chief"] {
      if rng.below(8) < if @marks.has((person, role)) { 6 } else { 1 } { rows.push((person, role)) }
    }
  }

  rng.shuffle(edit rows)
  is_refused = @marks.any((row, mark) => mark == "protected" and not rows.has(row))
  var marks = @marks
  var file: Text = if has_costs { "role,removal_cost,person\n" } else { "role,person\n" }
  marks.retain((row, _) => rows.has(row))
  for (person, role) in rows {
    edit mark = marks.get_or_insert((person, role), "protected")
    if has_costs { mark = ["0", "1", "2", "protected"][rng.below(4)] }
    file.add(if has_costs { "{role},{mark},{person}\n" } else { "{role},{person}\n" })
  }

  if not is_refused { @marks = marks }
  ("load assigned - --replace", file, if is_refused { 1 } else { 0 })
}

fn Staff.load_report(self, before: Staff, is_replace: Bool) -> Text {
  added = @marks.count((row, _) => not before.marks.has(row))
  marked = @marks.count((row, mark) => before.marks.get(row) is some(was) and was != mark)
  removed = before.marks.count((row, _) => not @marks.has(row))
  var report = "Added {added.with_noun("row", "rows")} to assigned.\n"
  if marked > 0 {
    report.add(
      "Changed the cost or protection of {marked.with_noun("existing row", "existing rows")}.\n"
    )
  }

  if is_replace {
    report.add("Removed {removed.with_noun("row", "rows")} from assigned.\n")
  }

  var listed = List<Text>()
  for (person, role), mark in @marks {
    if before.marks.get((person, role)) == "protected" and mark != "protected" {
      listed.push("  assigned(\"{person}\", \"{role}\") costs {mark}\n")
    }
  }

  if listed.size == 1 { report.add("1 row is no longer protected:\n") }
  if listed.size > 1 { report.add("{listed.size} rows are no longer protected:\n") }
  report + listed.join("")
}

fn Staff.remove(edit self, rows: [(Text, Text)]) -> Int {
  if rows.is_empty() { return 2 }
  if rows.any(row => @marks[row] == "protected") { return 1 }
  @marks.retain((row, _) => not rows.has(row))
  0
}

fn Staff.shown(self) -> Text {
  "person,role,removal_cost\n{@marks.map(((person, role), mark) => "{person},{role},{mark}\n").join("")}"
}

test "a long run of commands leaves the rows and marks that a plain model has" with scenarios {
  set_time_limit(120s)
  seed = each(0..4)
  with_one_clerk(() => {
    _ = fewest(`define 'clerks(p) if assigned(p, "clerk")'`)

    // This table has the same row, and no command names it.
    _ = fewest("load other -", "person,role\nann,clerk\n")
    var rng = random.new(u64(seed))
    var staff = Staff { marks: Map.of_pairs([(("ann", "clerk"), "2")]) }
    var commit_codes = Set<Int>(), replace_codes = Set<Int>()
    for _ in 0..600 {
      before = staff
      (arguments, input, exit_code) = staff.step(edit rng)
      if staff.shown() != before.shown() { staff.first_open_plan = staff.plan_count + 1 }
      outcome = run_command("db {arguments}", input: input)
      expect outcome.exit_code == exit_code
      if staff.commits.size == staff.plan_count { staff.commits.push(go_ahead(outcome.stdout)) }
      expect fewest("show assigned") == staff.shown()
      if arguments.starts_with("commit") { commit_codes.add(exit_code) }
      if arguments.starts_with("load") {
        is_replace = arguments.ends_with("--replace")
        if is_replace { replace_codes.add(exit_code) }
        expect outcome.stdout
          == if exit_code == 0 { staff.load_report(before, is_replace) } else { "" }
      }
    }

    expect commit_codes.has(0) and commit_codes.has(1)
    expect replace_codes == Set.of([0, 1])
    expect fewest("show other") == "person,role,removal_cost\nann,clerk,protected\n"
  })
}

table Change    | arguments: Str {
  create        | "db create trained person"
  insert        | "db insert acts_for ed di"
  replace       | "db load assigned export.csv --replace"
  protect       | "db protect assigned"
  delete        | "db delete acts_for --all"
  plan          | "db plan clerks"
  commit_first  | "db commit 1 d251bb4d"
  commit_second | "db commit 2 8c69399b"
}

const reads: List<Text> = ["db tables", "db show assigned", "db show acts_for"]

// Plan 1 removes rows from two tables. The export adds Ed, changes Ann's cost and leaves Cy out.
fn with_open_plans(scene: fn()) {
  with_findings(() => {
    scenarios.write_file(
      "export.csv",
      "person,role,removal_cost\ned,clerk,1\nann,clerk,4\ndi,chief,\n",
    )
    _ = fewest(`define 'both(p) if acts_for(p, _) or assigned(p, "clerk")'`)
    expect "db {go_ahead(fewest("plan both"))}" == Change.commit_first.arguments
    expect "db {go_ahead(fewest("plan deputies"))}" == Change.commit_second.arguments
    scene()
  })
}

test "two changes at once act as if one ran after the other" with scenarios {
  set_time_limit(120s)
  first = each(Change.all)
  second = each(Change.all)
  with_open_plans(() => check_concurrent(first.arguments, second.arguments, reads: reads))
}

test "whatever fails, a change is made whole or not at all" with scenarios {
  set_time_limit(120s)
  change = each(Change.all)
  with_open_plans(() => check_all_or_nothing(change.arguments, reads: reads))
}

test "a command that fails has changed nothing, unless it says that it may have" with scenarios {
  set_time_limit(120s)
  command = each(Change.all.map(change => change.arguments) + ["other init"])
  with_open_plans(() => {
    files = ["db/database", "other/database"]
    before = files.map(file => scenarios.read_file_bytes(file))
    scenarios.set_disk_fault(:error_after(each(0..4)), optional: true, checks_next_run: false)
    outcome = run_command(command)
    scenarios.set_disk_fault(:ok)
    if outcome.exit_code != 0 and not outcome.stderr.starts_with(unknown_outcome) {
      expect files.map(file => scenarios.read_file_bytes(file)) == before
    }
  })
}

test "whatever fails, init makes a whole database or none" with scenarios {
  with_machine(() => check_all_or_nothing("db init", reads: ["db tables"]))
}
