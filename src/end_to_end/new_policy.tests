// Replacing a job's policy.
import server/scenarios {
  check_all_or_nothing, check_concurrent, power_loss, read_file, run_command, write_file,
}
import ../samples { school_json }
import ./by_hand { HandWritten, Signed, with_hand_written_job }
import ./jobs { Writer, as_architect, as_manager, doors, with_job, with_last_approvals_due }
import ./machine { expect_failure, ok, rewrite }

test "a bad policy replaces nothing" with scenarios {
  with_job(() => {
    write_file("bad.json", school_json.replace(`"board"`, `"manager"`))
    expect_failure(
      "policy bad.json",
      2,
      "the policy has a mistake: the role manager is listed twice",
    )
    expect read_file("job/policy.json") == school_json.utf8()
  })
}

const replacement = "job policy oak.json"

// Doors has been issued. The policy in oak.json renames the job, and has cho as its architect.
fn with_replacement_due(scene: fn()) {
  with_last_approvals_due(() => {
    _ = ok(as_architect)
    write_file("oak.json", school_json.replace("Maple", "Oak").replace(`["bob"]`, `["cho"]`))
    scene()
  })
}

test "an order that was in doubt stays so, by the policy of its time" with scenarios {
  with_replacement_due(() => {
    rewrite("job/policy.json", "1002", "2002")
    _ = ok("policy school.json")
    expect ok(each("status doors", "history doors")).ends_with("""
      Note: by the policy then in force, bob (uid 1002) doesn't count as architect.
      Note: by the policy then in force, this would still need approval as architect.
      Note: the policy then in force doesn't list bob (uid 1002).
      Either the policy has been edited since, or this order was written by hand.

      """)
  })
}

test "a replacement of the policy takes its turn" with scenarios {
  other = each(Writer.other_order.arguments, "job list", "job policy school.json")
  (first, second) = each((replacement, other), (other, replacement))
  with_replacement_due(() => check_concurrent(first, second, reads: [
    "job list", "job status roof",
  ]))
}

test "whatever fails, a replacement of the policy can be run again" with scenarios {
  set_time_limit(300s)
  with_replacement_due(() => check_all_or_nothing(replacement, reads: [
    "job list", "job status roof",
  ]))
}

test "whatever fails, the outgoing policy is kept just if it was replaced" with scenarios {
  set_time_limit(300s)
  with_replacement_due(() => {
    _ = simulate(() => run_command(replacement))
    power_loss()
    is_replaced = read_file("job/policy.json") == read_file("oak.json")
    expect not ok("list").contains("in doubt")

    // A correction reaches an order only while its policy is the current one.
    rewrite("job/policy.json", "25000", "111")
    expect ok("list").contains("in doubt") == not is_replaced
    rewrite("job/policy.json", "111", "25000")

    // Nothing that the first try left behind decides how far a later one's copy reaches.
    _ = ok("--as {if is_replaced { "cho" } else { "bob" }} approve roof architect --revision 1")
    write_file("elm.json", school_json.replace("Maple", "Elm"))
    _ = ok("policy elm.json")
    expect not ok("list").contains("in doubt")
  })
}

const small_policy = `{"job": "Maple Street School", "practice": true, "trades": ["general"], `
  + `"people": [{"name": "ann", "uid": 1001}, {"name": "bob", "uid": 1002}, `
  + `{"name": "fay", "uid": 1006}], "roles": [`
  + `{"name": "manager", "held_by": ["ann"], "cares_about": ["cost"], "needed": ["always"]}, `
  + `{"name": "architect", "held_by": ["bob"], "cares_about": ["scope"], "needed": ["always"]}]}`

test "an earlier build's job gets a new architect, which puts only later orders in doubt"
    with scenarios {
  roof = HandWritten { name: "roof", title: "Roof", scope: "Patch", cost: 900 }
  gym = HandWritten { name: "doors", title: "Gym doors", scope: "Widen both", cost: 24_000 }
  approvals = [
    Signed { role: "manager", by: "ann", day: 6, fields: ["cost"] },
    Signed { role: "architect", by: "bob", day: 5, fields: ["scope"] },
  ]

  with_hand_written_job(small_policy, () => {
    for change in [roof, gym] {
      approval = change.approval("architect", ["scope"])
      change.write_history([("fay", change.revision()), ("bob", approval)], first_day: 4)
    }

    roof.write_order(1, approvals)
    expect ok("status doors") == """
      doors, revision 1, fingerprint f017726a107ade43801e3d316e58319a
        title  Gym doors
        scope  Widen both
        trade  general
        cost   24,000.00
        days   0

      Approvals
        manager    waiting for ann
        architect  approved by bob on 2027-01-05

      """

    expect_failure(
      "{as_manager} --fingerprint 87059e28b911b5be91922ec804aa7343",
      1,
      "this change has no revision 1 with that fingerprint, so read it again",
    )

    with_cho = small_policy.replace("bob", "cho").replace("1002", "1003")
    write_file("new.json", with_cho)
    write_file("real.json", with_cho.replace(`"practice": true, `, ""))
    expect_failure(
      "policy real.json",
      1,
      "a new policy can't switch the job between practice and real",
    )
    expect ok("policy new.json") == "Policy replaced.\n"
    expect ok("status roof") == """
      CHANGE ORDER 1 (PRACTICE, NOT VALID)
      Maple Street School: roof, revision 1
        title  Roof
        scope  Patch
        trade  general
        cost   900.00
        days   0

      Approved by
        manager    ann (uid 1001)  2027-01-06  cost
        architect  bob (uid 1002)  2027-01-05  scope

      Issued by ann (uid 1001) on 2027-01-06.

      """

    expect ok("list") == """
      doors  Gym doors  24,000.00  needs manager, architect
      roof   Roof          900.00  order 1

      """

    gym.write_order(2, approvals)
    expect ok("list") == """
      doors  Gym doors  24,000.00  order 2 (in doubt, status says why)
      roof   Roof          900.00  order 1

      """
  })
}
