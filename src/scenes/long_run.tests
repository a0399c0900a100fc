// Compares a long run of random commands with a plain model of the rows and their marks.
import random
import server/scenarios { run_command }
import ../main { fewest, go_ahead, with_one_clerk }

// A plain model of one table of people, and of the query `clerks`. A row's mark is as `show` has
// it.
data Staff {
  marks: Map<(Text, Text), Text>,
  plan_count: Int = 0,
  first_open_plan: Int = 1,
  commits: List<Text> = ["commit 0 x"],  // There's no plan 0. The rest come from the previews.
}

type Step = insert | load | replace | allow | protect | delete | plan | commit

// A command to run, and the exit code that the model expects of it.
data Request { arguments: Text, input: Text = "", exit_code: Int = 0 }

// Takes a random step in the model, and returns the request for the same step.
fn Staff.step(edit self, edit rng: random.Rng) -> Request {
  person: Text = ["ann", "bo", "cy"][rng.below(3)]
  role: Text = ["clerk", "chief"][rng.below(2)]
  cost: Text = "{rng.below(3)}"
  has_option = rng.below(3) > 0
  filters = "--where role={role}{if has_option { " --where person={person}" } else { "" }}"
  chosen = @marks.keys().filter(row => row.1 == role and (row.0 == person or not has_option))
  clerks = @marks.keys().filter(row => row.1 == "clerk")
  step = Step.all[rng.below(Step.all.size)]
  match step {
    :insert | :load => {
      edit mark = @marks.get_or_insert((person, role), "protected")
      if has_option { mark = cost }
      (option, heading, cell) = if has_option {
        ("--cost {cost}", ",removal_cost", ",{cost}")
      } else {
        ("", "", "")
      }

      if step is :insert {
        return Request { arguments: "insert assigned {person} {role} {option}" }
      }

      Request {
        arguments: "load assigned -",
        input: "role,person{heading}\n{role},{person}{cell}\n",
      }
    }
    :replace => @replace_rows(edit rng, has_option)
    :allow | :protect => {
      for row in chosen {
        @marks[row] = if step is :allow { cost } else { "protected" }
      }

      option = if step is :allow { "--cost {cost}" } else { "" }
      exit_code = if chosen.is_empty() { 2 } else { 0 }
      Request { arguments: "{step.name} assigned {filters} {option}", exit_code }
    }
    :delete => Request { arguments: "delete assigned {filters}", exit_code: @remove(chosen) }
    :plan => {
      is_blocked = clerks.any(row => @marks[row] == "protected")
      if not is_blocked and not clerks.is_empty() { @plan_count += 1 }
      Request { arguments: "plan clerks", exit_code: if is_blocked { 1 } else { 0 } }
    }
    :commit => {
      number = max(@plan_count - rng.below(2), 0)
      exit_code = if number == 0 {
        2
      } else if number < @first_open_plan {
        1
      } else {
        @remove(clerks)
      }

      Request { arguments: @commits[number], exit_code }
    }
  }
}

// The file has most of the table's rows and sometimes another, in any order.
fn Staff.replace_rows(edit self, edit rng: random.Rng, has_costs: Bool) -> Request {
  var rows = List<(Text, Text)>()
  for person in ["ann", "bo", "cy"] {
    for role in ["clerk", "chief"] {
      if rng.below(8) < if @marks.has((person, role)) { 6 } else { 1 } { rows.push((person, role)) }
    }
  }

  rng.shuffle(edit rows)
  is_refused = @marks.any((row, mark) => mark == "protected" and not rows.has(row))
  var marks = @marks
  var file: Text = if has_costs { "role,removal_cost,person\n" } else { "role,person\n" }
  marks.retain((row, _) => rows.has(row))
  for (person, role) in rows {
    edit mark = marks.get_or_insert((person, role), "protected")
    if has_costs { mark = ["0", "1", "2", "protected"][rng.below(4)] }
    file.add(if has_costs { "{role},{mark},{person}\n" } else { "{role},{person}\n" })
  }

  if not is_refused { @marks = marks }
  exit_code = if is_refused { 1 } else { 0 }
  Request { arguments: "load assigned - --replace", input: file, exit_code }
}

fn Staff.load_report(self, before: Staff, is_replace: Bool) -> Text {
  added = @marks.count((row, _) => not before.marks.has(row))
  marked = @marks.count((row, mark) => before.marks.get(row) is some(was) and was != mark)
  removed = before.marks.count((row, _) => not @marks.has(row))
  var report = "Added {added.with_noun("row", "rows")} to assigned.\n"
  if marked > 0 {
    report.add(
      "Changed the cost or protection of {marked.with_noun("existing row", "existing rows")}.\n"
    )
  }

  if is_replace {
    report.add("Removed {removed.with_noun("row", "rows")} from assigned.\n")
  }

  var listed = List<Text>()
  for (person, role), mark in @marks {
    if before.marks.get((person, role)) == "protected" and mark != "protected" {
      listed.push("  assigned(\"{person}\", \"{role}\") costs {mark}\n")
    }
  }

  if listed.size == 1 { report.add("1 row is no longer protected:\n") }
  if listed.size > 1 { report.add("{listed.size} rows are no longer protected:\n") }
  report + listed.join("")
}

// Removes the rows if it may, and returns the exit code.
fn Staff.remove(edit self, rows: [(Text, Text)]) -> Int {
  if rows.is_empty() { return 2 }
  if rows.any(row => @marks[row] == "protected") { return 1 }
  @marks.retain((row, _) => not rows.has(row))
  0
}

fn Staff.shown(self) -> Text {
  "person,role,removal_cost\n{@marks.map(((person, role), mark) => "{person},{role},{mark}\n").join("")}"
}

test "a long run of commands leaves the rows and marks that a plain model has" with scenarios {
  set_time_limit(120s)
  seed = each(0..4)
  with_one_clerk(() => {
    _ = fewest(`define 'clerks(p) if assigned(p, "clerk")'`)

    // This table has the same row, and no command names it.
    _ = fewest("load other -", "person,role\nann,clerk\n")
    var rng = random.new(u64(seed))
    var staff = Staff { marks: Map.of_pairs([(("ann", "clerk"), "2")]) }
    var commit_exits = Set<Int>(), replace_exits = Set<Int>()
    for _ in 0..600 {
      before = staff
      Request { arguments, input, exit_code } = staff.step(edit rng)
      if staff.shown() != before.shown() { staff.first_open_plan = staff.plan_count + 1 }
      outcome = run_command("db {arguments}", input: input)
      expect outcome.exit_code == exit_code
      if staff.commits.size == staff.plan_count { staff.commits.push(go_ahead(outcome.stdout)) }
      expect fewest("show assigned") == staff.shown()
      if arguments.starts_with("commit") { commit_exits.add(exit_code) }
      if arguments.starts_with("load") {
        is_replace = arguments.ends_with("--replace")
        if is_replace { replace_exits.add(exit_code) }
        expect outcome.stdout
          == if exit_code == 0 { staff.load_report(before, is_replace) } else { "" }
      }
    }

    expect commit_exits.has(0) and commit_exits.has(1)
    expect replace_exits == Set.of([0, 1])
    expect fewest("show other") == "person,role,removal_cost\nann,clerk,protected\n"
  })
}
