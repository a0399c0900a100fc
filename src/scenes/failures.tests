// Failing disks, kills, power cuts, lost output and simultaneous commands.
import server/scenarios { check_all_or_nothing, check_concurrent, run_command }
import ../main { fewest, go_ahead, with_findings, with_machine, with_one_clerk }

const unknown_outcome: Str = "fewest: the change may or may not have been saved: "

table Change    | arguments: Str {
  create        | "db create trained person"
  insert        | "db insert acts_for ed di"
  replace       | "db load assigned export.csv --replace"
  protect       | "db protect assigned"
  delete        | "db delete acts_for --all"
  plan          | "db plan clerks"
  commit_first  | "db commit 1 d251bb4d"
  commit_second | "db commit 2 8c69399b"
}

const reads: List<Text> = ["db tables", "db show assigned", "db show acts_for"]

// Plan 1 removes rows from two tables. The export adds Ed, changes Ann's cost and leaves Cy out.
fn with_open_plans(scene: fn()) {
  with_findings(() => {
    scenarios.write_file(
      "export.csv",
      "person,role,removal_cost\ned,clerk,1\nann,clerk,4\ndi,chief,\n",
    )
    _ = fewest(`define 'both(p) if acts_for(p, _) or assigned(p, "clerk")'`)
    expect "db {go_ahead(fewest("plan both"))}" == Change.commit_first.arguments
    expect "db {go_ahead(fewest("plan deputies"))}" == Change.commit_second.arguments
    scene()
  })
}

test "a change that can't be saved exits with 3, and reports no success" with scenarios {
  with_one_clerk(() => {
    scenarios.set_disk_fault(each(scenarios.DiskFault.full, :error))
    outcome = run_command(each("db delete assigned --all", "other init"))
    expect outcome.exit_code == 3 and outcome.stdout == ""
    scenarios.set_disk_fault(:ok)
    expect fewest("tables") == "assigned(person, role): 1 row, 1 removable\n"
  })
}

test "lost output exits with 4, and the change is still made" with scenarios {
  with_one_clerk(() => {
    process = scenarios.start_command(
      "db load assigned -",
      piped_input: "person,role\nbo,chief\n".bytes,
      has_piped_output: true,
    )
    process.close_output()
    process.close_input()
    expect process.wait_for_exit(1s) == 4
    expect process.stderr().starts_with("fewest: the command was carried out, but its output was")
    expect fewest("tables") == "assigned(person, role): 2 rows, 1 removable\n"
  })
}

test "a commit that fails at its last sync says that it may have been made" with scenarios {
  with_findings(() => {
    command = go_ahead(fewest("plan deputies"))
    scenarios.set_disk_fault(:error_after(1), checks_next_run: false)
    outcome = run_command("db {command}")
    scenarios.set_disk_fault(:ok)
    expect fewest("run deputies") == "d\n"
    expect outcome.exit_code == 3 and outcome.stderr.starts_with(unknown_outcome)
  })
}

test "two changes at once act as if one ran after the other" with scenarios {
  set_time_limit(120s)
  first = each(Change.all)
  second = each(Change.all)
  with_open_plans(() => check_concurrent(first.arguments, second.arguments, reads: reads))
}

test "whatever fails, a change is made whole or not at all" with scenarios {
  set_time_limit(120s)
  change = each(Change.all)
  with_open_plans(() => check_all_or_nothing(change.arguments, reads: reads))
}

test "a command that fails has changed nothing, unless it says that it may have" with scenarios {
  set_time_limit(120s)
  command = each(Change.all.map(change => change.arguments) + ["other init"])
  with_open_plans(() => {
    files = ["db/database", "other/database"]
    before = files.map(file => scenarios.read_file_bytes(file))
    scenarios.set_disk_fault(:error_after(each(0..4)), optional: true, checks_next_run: false)
    outcome = run_command(command)
    scenarios.set_disk_fault(:ok)
    if outcome.exit_code != 0 and not outcome.stderr.starts_with(unknown_outcome) {
      expect files.map(file => scenarios.read_file_bytes(file)) == before
    }
  })
}

test "whatever fails, init makes a whole database or none" with scenarios {
  with_machine(() => check_all_or_nothing("db init", reads: ["db tables"]))
}
