// A preview's code commits its own plan and no other. The last test compares a long run with a
// model.
import random
import server/scenarios
import ../main { failure, fewest, go_ahead, rejected, saved_file, with_empty_database, with_number }

fn with_buyers_and_clerks(scene: fn()) {
  with_empty_database(() => {
    _ = fewest("load assigned -", "person,role,removal_cost\nann,buyer,8\nbo,buyer,6\ncy,clerk,2\n")
    _ = fewest(`define 'buyers(person) if assigned(person, "buyer")'`)
    _ = fewest(`define 'clerks(person) if assigned(person, "clerk")'`)
    scene()
  })
}

test "a preview doesn't commit the plan that got its number after a restore" with scenarios {
  with_buyers_and_clerks(() => {
    backup = saved_file()
    command = go_ahead(fewest("plan clerks"))
    scenarios.write_file("db/database", backup)
    _ = fewest("plan buyers")
    expect rejected(command).exit_code == 1
  })
}

test "a mistyped number doesn't commit another open plan" with scenarios {
  with_buyers_and_clerks(() => {
    _ = fewest("plan buyers")
    command = go_ahead(fewest("plan clerks"))
    expect rejected(with_number(command, 1)).exit_code == 1
    expect fewest(command) == "Committed plan 2, and removed 1 row.\n"
  })
}

test "a plan whose preview was lost isn't committed by its number" with scenarios {
  with_buyers_and_clerks(() => {
    process = scenarios.start_command("db plan buyers", has_piped_output: true)
    process.close_output()
    expect process.wait_for_exit(1s) == 4
    expect rejected("commit 1").exit_code == 2
  })
}

test "each preview has its own code, and its plan needs that one" with scenarios {
  with_empty_database(() => {
    rows = "person,role,removal_cost\nann,buyer,8\nbo,buyer,6\ncy,clerk,2\nmayor,chief,protected\n"
    expect fewest("load assigned -", rows) == "Created assigned, with 4 rows.\n"
    expect fewest(`define 'buyers(person) if assigned(person, "buyer")'`) == "Saved buyers.\n"
    for (number, code) in [(1, "e571ff00"), (2, "f8f06c3e")] {
      expect fewest("plan buyers") == """
        Plan {number} clears buyers by removing 2 rows, at a cost of 14.
        It's the cheapest plan, found by a minimum cut.

        Rows to remove:
          assigned("ann", "buyer") costs 8
          assigned("bo", "buyer") costs 6

        Effect on the other saved queries:
          There are none.

        Nothing has been removed yet. To go ahead, use the command: commit {number} {code}

        """
    }

    expect rejected("commit 1").exit_code == 2
    wrong_codes: List<Text> = [
      "f8f06c3e", "E571FF00", "e571ff0", "e571ff000", "'e571ff00 '", "''", "-x", "--x", "é",
      "-- -h",
    ]
    for code in wrong_codes {
      expect rejected("commit 1 {code}")
        == failure(1, "that code isn't plan 1's. Check the preview, or make a new plan")
    }

    expect fewest("commit 1 e571ff00") == "Committed plan 1, and removed 2 rows.\n"

    // Once a plan is closed, the code makes no difference.
    for code in wrong_codes + ["e571ff00"] {
      expect rejected("commit 1 {code}") == failure(1, "plan 1 is already committed")
      expect rejected("commit 2 {code}") == failure(
        1,
        "the tables or the saved queries have changed since plan 2 was previewed. Make a new plan",
      )
      expect rejected("commit 3 {code}") == failure(2, "there's no plan 3")
    }
  })
}

// The table's rows, each written as a preview would list it.
fn rows_as_previewed() -> List<Text> {
  fewest("show assigned").lines()[1..].map(line => {
    [person, role, cost] = line.split(',').list() else panic("a row has two values and a cost")
    "  assigned(\"{person}\", \"{role}\") costs {cost}"
  })
}

// A plain model of the plans in one copy of the database, with the preview of each that's open.
data Plans { count: Int = 0, open: Map<Int, Text> = Map() }

type Event = hire | seen_plan | unseen_plan | back_up | restore | commit | mistyped_commit

test "whatever happened since, a preview's command removes its own rows or none" with scenarios {
  set_time_limit(120s)
  seed = each(0..4)
  with_buyers_and_clerks(() => {
    var rng = random.new(u64(seed)), plans = Plans {}, backup = (saved_file(), Plans {})
    var seen: List<(Int, Text)> = [], commits = 0, near_misses = 0
    for _ in 0..400 {
      role: Text = ["buyer", "clerk"][rng.below(2)]
      event = Event.all[rng.below(Event.all.size)]
      match event {
        :hire => {
          _ = fewest("insert assigned p{rng.below(1_000_000)} {role} --cost 1")
          plans.open.clear()
        }
        :seen_plan | :unseen_plan => {
          preview = fewest("plan {role}s")
          if preview.contains("nothing to remove") { continue }
          plans.count += 1
          plans.open[plans.count] = preview
          if event is :seen_plan { seen.push((plans.count, preview)) }
        }
        :back_up => backup = (saved_file(), plans)
        :restore => {
          scenarios.write_file("db/database", backup.0)
          plans = backup.1
        }
        :commit | :mistyped_commit => {
          (shown_number, preview) = rng.choice(seen.last_items(2)) else continue
          number = if event is :commit { shown_number } else { plans.count - rng.below(2) }
          command = with_number(go_ahead(preview), number)
          if plans.open.get(number) == preview {
            kept = rows_as_previewed().filter(row => not preview.lines().has(row))
            _ = fewest(command)
            expect rows_as_previewed() == kept
            plans.open.clear()
            commits += 1
          } else {
            expect rejected(command).exit_code == if 1 <= number <= plans.count { 1 } else { 2 }
            if plans.open.has(number) { near_misses += 1 }
          }
        }
      }
    }

    expect commits >= 5 and near_misses >= 5
  })
}
