// Saving queries, running them, and asking why they return a row.
import server/scenarios { run_command }
import ../main { failure, fewest, go_ahead, rejected, saved_file, with_delegations, with_one_clerk }

test "queries are saved, replaced and forgotten" with scenarios {
  with_one_clerk(() => {
    expect fewest("define 'staff(p) if assigned(p, _)'") == "Saved staff.\n"
    expect fewest("define 'roles(r) if assigned(_, r)'") == "Saved roles.\n"
    expect fewest("define 'staff(p, r) if assigned(p, r)'") == "Replaced staff.\n"
    expect fewest("forget roles") == "Forgot roles.\n"
    expect run_command("db forget roles") == failure(2, "there's no query named roles")
    expect fewest("queries") == "staff(p, r) if assigned(p, r)\n"
  })
}

test "a result is printed in order, without repeats" with scenarios {
  with_one_clerk(() => {
    _ = fewest("load assigned -", "person,role\nbo,clerk\nal,clerk\nal,chief\ncy,chief\n")
    _ = fewest(`define 'peers(b, a) if assigned(a, r) and assigned(b, r) and assigned(a, "chief")'`)
    expect fewest("run peers") == "b,a\nal,al\nal,cy\nann,al\nbo,al\ncy,al\ncy,cy\n"
  })
}

test "a query follows routes of any length" with scenarios {
  with_delegations(() => {
    expect fewest("run flagged") == "person\nann\nbo\ndi\n"
    expect fewest("run delegates") == "person\nann\nbo\ncy\ndi\ned\nflo\ngus\nhal\nivy\n"
    _ = fewest("define 'loops(p) if delegated+(p, p, _)'")
    expect fewest("run loops") == "p\ndi\ned\nflo\n"
    expect rejected(`define 'q(p) if delegated*("di", p, _)'`).exit_code == 2
  })
}

test "why shows a shortest route, and the other rows of a match" with scenarios {
  with_delegations(() => {
    expect fewest("why flagged bo") == """
      flagged("bo") because:
        delegated("di", "ed", "active") is protected
        delegated("ed", "flo", "active") costs 3
        delegated("flo", "gus", "active") costs 4
        delegated("gus", "bo", "active") costs 5
        assigned("bo", "buyer") is protected

      """
    expect fewest("why flagged di")
      == "flagged(\"di\") because:\n  assigned(\"di\", \"buyer\") costs 7\n"
    expect fewest("why delegates di") == """
      delegates("di") because:
        delegated("di", "ed", "active") is protected
        delegated("ed", "flo", "active") costs 3
        delegated("flo", "di", "active") costs 1

      """
  })
}

test "why shows a row each time that it's used, and hides a control character" with scenarios {
  with_one_clerk(() => {
    _ = fewest("insert assigned -- '-a\nb' ''")
    _ = fewest("define 'twice(r, p) if assigned(p, r) and assigned(p, _)'")
    expect fewest("why twice -- '' '-a\nb'") == """
      twice("", "-a�b") because:
        assigned("-a�b", "") is protected
        assigned("-a�b", "") is protected

      """
  })
}

test "why refuses a row that isn't returned, and rejects a wrong request" with scenarios {
  with_delegations(() => {
    expect rejected("why flagged cy") == failure(1, `flagged doesn't return the row flagged("cy")`)
    expect rejected("why assigned bo") == failure(2, "there's no query named assigned")
    expect rejected(each("why flagged", "why flagged bo bo"))
      == failure(2, "a row of flagged has 1 value")
  })
}

test "why changes nothing, so an open plan can still be committed" with scenarios {
  with_delegations(() => {
    command = go_ahead(fewest("plan flagged"))
    before = saved_file()
    expect fewest("why flagged ann") == fewest("why flagged ann")
    expect saved_file() == before
    expect fewest(command) == "Committed plan 1, and removed 3 rows.\n"
  })
}
