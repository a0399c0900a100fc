// What the tests in scenes/ share. They run the real main on a simulated machine.
import server/scenarios { CommandResult, run_command }

// Runs a command on the database in db, which has to succeed, and returns what it printed.
pub fn fewest(arguments: Str, input: Str = "") -> Text {
  outcome = run_command("db {arguments}", input: input)
  expect outcome.stderr == "" and outcome.exit_code == 0
  outcome.stdout
}

// Runs a command that has to fail, and to leave the database's file as it was.
pub fn rejected(arguments: Str, input: Str = "") -> CommandResult {
  before = saved_file()
  outcome = run_command("db {arguments}", input: input)
  expect outcome.exit_code != 0 and outcome.stdout == ""
  expect saved_file() == before
  outcome
}

pub fn failure(exit_code: u8, message: Str) -> CommandResult {
  CommandResult { exit_code, stderr: "fewest: {message}\n" }
}

pub fn saved_file() -> List<u8> {
  scenarios.read_file_bytes("db/database") else panic("there's no database")
}

// The command that a preview ends with.
pub fn go_ahead(preview: Str) -> Text {
  (_, some(command)) = preview.cut_text("use the command: ") else panic("this isn't a preview")
  command.trim()
}

// The same command, with another plan's number typed in it.
pub fn with_number(command: Str, number: Int) -> Text {
  var words = command.words().map(word => "{word}")
  words[1] = "{number}"
  words.join(" ")
}

// Every test starts here, on an empty disk. The program runs only when a command starts it.
pub fn with_machine(scene: fn()) { scenarios.run(main, autostart: false, scene) }

pub fn with_empty_database(scene: fn()) {
  with_machine(() => {
    expect fewest("init") == "Made an empty database.\n"
    scene()
  })
}

// Ann is a clerk, and that row costs 2.
pub fn with_one_clerk(scene: fn()) {
  with_empty_database(() => {
    _ = fewest("create assigned person role")
    _ = fewest("insert assigned ann clerk --cost 2")
    scene()
  })
}

// Ann and Bo can act for a chief. The cheap way to stop both is to take the role from Cy.
pub fn with_findings(scene: fn()) {
  with_one_clerk(() => {
    _ = fewest("load assigned -", "person,role,removal_cost\ncy,chief,5\ndi,chief,\n")
    _ = fewest("load acts_for -", "deputy,person,removal_cost\nann,cy,3\nbo,cy,3\n")
    _ = fewest(`define 'deputies(d) if acts_for(d, p) and assigned(p, "chief")'`)
    _ = fewest(`define 'chiefs(p) if assigned(p, "chief")'`)
    _ = fewest(`define 'clerks(p) if assigned(p, "clerk")'`)
    scene()
  })
}

// Di reaches Gus by two routes, and herself through a loop. Her route to Cy has lapsed.
pub fn with_delegations(scene: fn()) {
  with_empty_database(() => {
    expect fewest(
      "load delegated -",
      """
        from,to,status,removal_cost
        di,ed,active,protected
        ed,flo,active,3
        flo,gus,active,4
        gus,ann,active,5
        gus,bo,active,5
        flo,di,active,1
        ed,hal,active,protected
        hal,ivy,active,9
        ivy,gus,active,2
        ed,cy,lapsed,1
        cy,ann,lapsed,1

        """,
    ) == "Created delegated, with 11 rows.\n"
    expect fewest(
      "load assigned -",
      """
        person,role,removal_cost
        ann,buyer,8
        bo,buyer,protected
        cy,buyer,6
        di,buyer,7
        ed,clerk,1

        """,
    ) == "Created assigned, with 5 rows.\n"
    expect fewest(
      `define 'flagged(person) if delegated*("di", person, "active") and assigned(person, "buyer")'`
    ) == "Saved flagged.\n"
    expect fewest(`define 'delegates(person) if delegated+("di", person, _)'`)
      == "Saved delegates.\n"
    scene()
  })
}
