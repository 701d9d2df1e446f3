// Approving and revising a change, up to its order.
import tasks
import server/scenarios { write_file }
import ../main { with_machine }
import ../samples { school_json }
import ./by_hand { HandWritten, manager_fields, with_hand_written_job }
import ./jobs { as_architect, as_manager, doors, doors_fingerprint, with_job }
import ./machine { expect_failure, ok, rewrite }

test "a revision cancels some approvals and calls for others, and the last issues" with scenarios {
  with_job(() => {
    _ = ok("--as fay revise doors --days 5")
    _ = ok(as_architect)
    _ = ok("--as ann approve doors manager --revision 2")
    expect ok("--as fay revise doors --cost 30000") == """
      Canceled: ann's approval as manager.
      doors, revision 3, fingerprint 5a61ee76e3769d6efdc778604712f435
        title  Gym doors
        scope  Widen both
        trade  general
        cost   30,000.00
        days   5

      Approvals
        manager    waiting for ann
        architect  approved by bob on 2027-03-01
        principal  waiting for dee
        board      waiting for dee or eli

      """

    _ = ok("--as dee approve doors principal --revision 2")
    expect_failure(
      "--as dee approve doors board --revision 3",
      1,
      "you've already approved as principal, and nobody may fill two roles",
    )
    _ = ok("--as ann approve doors manager --revision 3")
    order = ok("--as eli approve doors board --revision 3")
    expect order == """
      CHANGE ORDER 1 (PRACTICE, NOT VALID)
      Maple Street School: doors, revision 3
        title  Gym doors
        scope  Widen both
        trade  general
        cost   30,000.00
        days   5

      Approved by
        manager    ann (uid 1001)  2027-03-01  scope, trade, cost, days
        architect  bob (uid 1002)  2027-03-01  scope
        principal  dee (uid 1004)  2027-03-01  days
        board      eli (uid 1005)  2027-03-01  cost, days

      Issued by eli (uid 1005) on 2027-03-01.

      """

    expect_failure(
      "--as fay revise doors --days 6",
      1,
      "too late: this change has been issued as order 1",
    )
    expect ok("status doors") == order
  })
}

test "an order dates each approval, and names a reviser who issued it" with scenarios {
  with_job(() => {
    write_file("job/policy.json", school_json.replace(`"trade", "cost", "days"`, `"cost"`))
    for command in ["--as fay revise doors --days 5", as_architect, as_manager] {
      _ = ok(command)
      _ = tasks.sleep(24h)
    }

    expect ok("--as fay revise doors --days 4").cut_text("Approved by\n").1 == """
        manager    ann (uid 1001)  2027-03-03  scope, cost
        architect  bob (uid 1002)  2027-03-02  scope

      Issued by fay (uid 1006) on 2027-03-04.

      """
  })
}

test "a refusal says why, and saves nothing" with scenarios {
  refusals: List<(Str, Str)> = [
    ("fay revise doors --trade fyre", "the policy has no trade named fyre"),
    ("fay revise doors --days 0", "that revision would change nothing"),
    ("ann approve doors mayor --revision 1", "the policy has no role named mayor"),
    ("bob approve doors architect --revision 2", "this change has no revision 2"),
    ("fay approve doors architect --revision 1", "you don't hold the role architect"),
    ("eli approve doors board --revision 1", "this change doesn't need the role board"),
    ("bob approve doors manager --revision 1", "ann has already approved as manager"),
    ("bob withdraw doors manager", "you have no approval as manager to withdraw"),
  ]

  with_job(() => {
    _ = ok(as_manager)
    history = ok("history doors")
    for (command, message) in refusals { expect_failure("--as {command}", 1, message) }
    expect ok("history doors") == history
  })
}

test "a practice job checks a fingerprint that's given, and doesn't tell the right one"
    with scenarios {
  with_job(() => {
    wrong = each("87059e28b911b5be91922ec804aa7343", doors_fingerprint[..31], "''", "nonsense")
    expect_failure(
      "{as_manager} --fingerprint {wrong}",
      1,
      "this change has no revision 1 with that fingerprint, so read it again",
    )

    _ = ok("--as fay revise doors --title Doors")
    _ = ok("{as_manager} --fingerprint {doors_fingerprint}")
  })
}

test "a real job needs a fingerprint, unless it's too late anyway" with scenarios {
  with_machine(() => {
    // Commands run as root here, so that's ann, and she's the only approver.
    rewrite("school.json", `"practice": true,`, "")
    rewrite("school.json", "1001", "0")
    rewrite(
      "school.json",
      "[\"scope\"],\n      \"needed\": [\"always\"]",
      `["scope"], "needed": []`,
    )
    _ = ok("init school.json")
    _ = ok("propose doors {doors}")

    approval = "approve doors manager --revision 1"
    expect_failure(approval, 1, "a real job needs the --fingerprint of the revision that you read")
    expect ok("{approval} --fingerprint {doors_fingerprint}").starts_with("CHANGE ORDER 1\n")
    for option in ["", " --fingerprint 0"] {
      expect_failure(approval + option, 1, "too late: this change has been issued as order 1")
    }
  })
}

test "a set that a policy edit completes is pointed out" with scenarios {
  with_job(() => {
    _ = ok("--as fay revise doors --days 5")
    _ = ok("--as ann approve doors manager --revision 2")
    _ = ok(as_architect)
    write_file("job/policy.json", school_json.replace(`least": 5`, `least": 6`))
    expect ok("list").contains("ready to issue") and ok("status doors").contains("approve again")
    expect ok(as_architect).contains("CHANGE ORDER 1")
  })
}

test "history shows who did what" with scenarios {
  with_job(() => {
    _ = ok(as_manager)
    _ = ok("--as fay revise doors --cost 2000")
    _ = ok(as_architect)
    _ = ok("--as bob withdraw doors architect")
    expect ok("history doors") == """
      2027-03-01T09:00:00Z fay (uid 1006) made revision 1
        title  Gym doors
        scope  Widen both
        trade  general
        cost   1,900.50
        days   0
      2027-03-01T09:00:00Z ann (uid 1001) approved as manager
        scope  Widen both
        trade  general
        cost   1,900.50
        days   0
      2027-03-01T09:00:00Z fay (uid 1006) made revision 2
        cost  2,000.00
        Canceled: ann's approval as manager.
      2027-03-01T09:00:00Z bob (uid 1002) approved as architect
        scope  Widen both
      2027-03-01T09:00:00Z bob (uid 1002) withdrew as architect
        Canceled: bob's approval as architect.

      """
  })
}

test "history doesn't call an approval canceled when its approver only gave it again"
    with scenarios {
  roof = HandWritten { name: "roof", title: "Roof", scope: "Patch it", cost: 1900 }
  with_hand_written_job(school_json, () => {
    approval = roof.approval("manager", manager_fields)
    roof.write_history([("fay", roof.revision()), ("ann", approval), ("ann", approval)])
    expect ok("history roof") == """
      2027-01-02T09:00:00Z fay (uid 1006) made revision 1
        title  Roof
        scope  Patch it
        trade  general
        cost   1,900.00
        days   0
      2027-01-03T09:00:00Z ann (uid 1001) approved as manager
        scope  Patch it
        trade  general
        cost   1,900.00
        days   0
      2027-01-04T09:00:00Z ann (uid 1001) approved as manager
        scope  Patch it
        trade  general
        cost   1,900.00
        days   0

      """
  })
}

test "someone who holds both of the needed roles can fill only one" with scenarios {
  gate = HandWritten { name: "gate", title: "Gate", scope: "Rehang it", cost: 500 }
  with_hand_written_job(school_json, () => {
    gate.write_history([
      ("fay", gate.revision()),
      ("bob", gate.approval("manager", manager_fields)),
    ])
    expect_failure(
      "--as bob approve gate architect --revision 1",
      1,
      "you've already approved as manager, and nobody may fill two roles",
    )
  })
}
