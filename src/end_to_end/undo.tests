// Undoing a revision.
import sim
import tasks
import server/scenarios { check_all_or_nothing, check_concurrent, run_command }
import ../samples { school_json, with_contract }
import ./by_hand { HandWritten, Signed, hand_written_id, manager_fields, with_hand_written_job }
import ./jobs { Writer, as_architect, as_manager, doors, reads, with_job, with_last_approvals_due }
import ./machine { expect_failure, move_file, ok, rewrite }

test "an undo can issue the order, and history shows what it canceled and gave back"
    with scenarios {
  with_job(() => {
    _ = ok(as_manager)
    _ = tasks.sleep(24h)
    _ = ok("--as fay revise doors --cost 190050")
    _ = ok("--as eli approve doors board --revision 2")
    _ = ok(as_architect)
    history = ok("history doors")
    expect run_command("job --as cho undo doors").exit_code == 2
    expect_failure("--as joe undo doors --revision 2", 1, "the policy has nobody named joe")

    printed = ok("--as cho undo doors --revision 2")
    order = ok("status doors")
    expect printed
      == "Canceled: eli's approval as board.\nRestored: ann's approval as manager.\n{order}"
    expect order.starts_with("CHANGE ORDER 1 ") and order.ends_with("""
        manager    ann (uid 1001)  2027-03-01  scope, trade, cost, days
        architect  bob (uid 1002)  2027-03-02  scope

      Issued by cho (uid 1003) on 2027-03-02.

      """)

    expect ok("history doors") == history + """
      2027-03-02T09:00:00Z cho (uid 1003) made revision 3, undoing revision 2
        cost  1,900.50
        Canceled: eli's approval as board.
        Restored: ann's approval as manager.
        That issued order 1.

      """

    move_file("job/changes/doors", "archived")
    expect ok("log").contains("doors   Gym doors  1,900.50     0  1,900.50\n")
  })
}

const five_role_policy = `{"job": "Maple Street School", "practice": true, `
  + `"trades": ["general", "fire"], "people": [{"name": "ann", "uid": 1001}, `
  + `{"name": "bob", "uid": 1002}, {"name": "cho", "uid": 1003}, {"name": "dee", "uid": 1004}, `
  + `{"name": "eli", "uid": 1005}, {"name": "fay", "uid": 1006}], "roles": [`
  + `{"name": "manager", "held_by": ["ann"], "cares_about": ["cost", "days"], `
  + `"needed": ["always"]}, `
  + `{"name": "architect", "held_by": ["bob"], "cares_about": ["scope"], "needed": ["always"]}, `
  + `{"name": "inspector", "held_by": ["cho"], "cares_about": ["scope"], `
  + `"needed": [{"trade": "fire"}]}, `
  + `{"name": "principal", "held_by": ["dee"], "cares_about": ["days"], `
  + `"needed": [{"days_at_least": 5}]}, `
  + `{"name": "board", "held_by": ["eli"], "cares_about": ["cost"], `
  + `"needed": [{"cost_at_least": 25000}]}]}`

test "a mistake that was made under an earlier build is undone, and so is the undo" with scenarios {
  roof = HandWritten { name: "roof", title: "Roof", scope: "Patch", cost: 900 }
  lockers = HandWritten { name: "lockers", title: "Lockers", scope: "Add ten", cost: 1000 }
  gym = HandWritten {
    name: "doors",
    title: "Gym doors",
    scope: "Widen both",
    trade: "fire",
    cost: 4002.5,
    days: 5,
  }

  mistake = HandWritten { ..gym, cost: 40_025, days: 6 }
  with_hand_written_job(five_role_policy, () => {
    roof.write_proposal()
    approval = lockers.approval("architect", ["scope"])
    lockers.write_history([("fay", lockers.revision()), ("bob", approval)])
    lockers.write_order(1, [
      Signed { role: "manager", by: "ann", day: 6, fields: ["cost"] },
      Signed { role: "architect", by: "bob", day: 3, fields: ["scope"] },
    ])

    gym.write_history([
      ("fay", gym.revision()),
      ("dee", gym.approval("principal", ["days"])),
      ("ann", gym.approval("manager", ["cost", "days"])),
      ("bob", gym.approval("architect", ["scope"])),
      ("fay", mistake.revision()),
      ("eli", mistake.approval("board", ["cost"])),
    ])

    expect_failure(
      "--as fay undo doors --revision 1",
      1,
      "only the latest revision can be undone, and that's revision 2",
    )

    expect ok("--as fay undo doors --revision 2") == """
      Canceled: eli's approval as board.
      Restored: dee's approval as principal.
      Restored: ann's approval as manager.
      doors, revision 3, fingerprint 5b01251e4ee93369dccffbfc842edbea
        title  Gym doors
        scope  Widen both
        trade  fire
        cost   4,002.50
        days   5

      Approvals
        manager    approved by ann on 2027-01-04
        architect  approved by bob on 2027-01-05
        inspector  waiting for cho
        principal  approved by dee on 2027-01-03

      """

    expect ok("--as bob undo doors --revision 3") == """
      Canceled: dee's approval as principal.
      Canceled: ann's approval as manager.
      Restored: eli's approval as board.
      doors, revision 4, fingerprint 593391b0b1a653aa6cd555e445c3f27e
        title  Gym doors
        scope  Widen both
        trade  fire
        cost   40,025.00
        days   6

      Approvals
        manager    waiting for ann
        architect  approved by bob on 2027-01-05
        inspector  waiting for cho
        principal  waiting for dee
        board      approved by eli on 2027-01-07

      """

    expect ok("--as fay revise doors --cost 4002.50 --days 5") == """
      Canceled: eli's approval as board.
      doors, revision 5, fingerprint 5b01251e4ee93369dccffbfc842edbea
        title  Gym doors
        scope  Widen both
        trade  fire
        cost   4,002.50
        days   5

      Approvals
        manager    waiting for ann
        architect  approved by bob on 2027-01-05
        inspector  waiting for cho
        principal  waiting for dee

      """

    expect_failure(
      "--as fay undo roof --revision 1",
      1,
      "there's nothing to undo, since revision 1 is the proposal",
    )

    for revision in 1..=2 {
      expect_failure(
        "--as fay undo lockers --revision {revision}",
        1,
        "too late: this change has been issued as order 1",
      )
    }
  })
}

test "an undo whose order would overspend is refused, and saves nothing" with scenarios {
  boiler = HandWritten { name: "boiler", title: "Boiler", scope: "Replace", cost: 20_000 }
  with_hand_written_job(with_contract(five_role_policy, "75000", "15000"), () => {
    boiler.write_history([
      ("fay", boiler.revision()),
      ("ann", boiler.approval("manager", ["cost", "days"])),
      ("fay", HandWritten { ..boiler, cost: 2000 }.revision()),
      ("bob", boiler.approval("architect", ["scope"])),
    ])

    expect_failure(
      "--as fay undo boiler --revision 2",
      1,
      "the order would overspend the contingency by 5,000.00",
    )
    expect ok("list") == "boiler  Boiler  2,000.00  needs manager\n"
  })
}

const undoing = "job --as fay undo doors --revision 2"

// Revision 2 has canceled ann's approval. If the architect has approved, its undo issues the order.
fn with_undo_due(is_last: Bool, scene: fn()) {
  with_last_approvals_due(() => {
    _ = ok("--as fay revise doors --cost 190050")
    _ = ok("--as eli approve doors board --revision 2")
    if is_last { _ = ok(as_architect) }
    scene()
  })
}

test "whatever fails, an undo happens completely or not at all" with scenarios {
  set_time_limit(300s)
  with_undo_due(each(false, true), () => check_all_or_nothing(undoing, reads: reads))
}

test "an undo takes its turn" with scenarios {
  set_time_limit(300s)
  (is_last, other) = each(
    (false, undoing),
    (false, Writer.new_cost.arguments),
    (false, Writer.last_approval.arguments),
    (true, "job --as bob withdraw doors architect"),
    (true, Writer.withdrawal.arguments),
    (true, Writer.other_order.arguments),
  )

  (first, second) = each((undoing, other), (other, undoing))
  with_undo_due(is_last, () => check_concurrent(first, second, reads: reads))
}

test "people who undo the same mistake at once don't undo each other" with scenarios {
  is_last = each(false, true)
  with_undo_due(is_last, () => {
    racers = ["ann", "bob", "fay"].map(name => undoing.replace("fay", name))
    sim.set_max_delay(1s)
    results = simulate(only: [], () => tasks.map(racers, racer => run_command(racer)))
    expect results.count(raced => raced.stdout.contains("Restored: ann's")) == 1
    reason = if is_last { "too late" } else { "latest" }
    expect results.count(raced => raced.exit_code == 1 and raced.stderr.contains(reason)) == 2
    expect ok("status doors").contains("doors, revision 3")
  })
}

test "an approval that was withdrawn before an undo can't be given again without a new reading"
    with scenarios {
  gym = HandWritten {
    name: "doors",
    title: "Gym doors",
    scope: "Widen both",
    cost: 4002.5,
    days: 5,
  }

  with_hand_written_job(school_json, () => {
    gym.write_history([
      ("fay", gym.revision()),
      ("dee", gym.approval("principal", ["days"])),
      ("ann", gym.approval("manager", manager_fields)),
      ("fay", HandWritten { ..gym, days: 6 }.revision()),
      ("dee", `"withdrew": "principal"`),
      ("fay", `"undid": 2`),
    ])

    rewrite("job/changes/doors/0002.json", hand_written_id, "")  // It then names no job.
    expect ok("history doors") == """
      2027-01-02T09:00:00Z fay (uid 1006) made revision 1
        title  Gym doors
        scope  Widen both
        trade  general
        cost   4,002.50
        days   5
      2027-01-03T09:00:00Z dee (uid 1004) approved as principal
        days  5
      2027-01-04T09:00:00Z ann (uid 1001) approved as manager
        scope  Widen both
        trade  general
        cost   4,002.50
        days   5
      2027-01-05T09:00:00Z fay (uid 1006) made revision 2
        days  6
        Canceled: dee's approval as principal.
        Canceled: ann's approval as manager.
      2027-01-06T09:00:00Z dee (uid 1004) withdrew as principal
        Canceled: dee's approval as principal.
      2027-01-07T09:00:00Z fay (uid 1006) made revision 3, undoing revision 2
        days  5
        Restored: ann's approval as manager.

      """

    expect_failure(
      "--as dee approve doors principal --revision 1",
      1,
      "a later revision changed the days, so read it first",
    )
  })
}
