// The job's total, and its contract.
import sim
import tasks
import server/scenarios { run_command, write_file }
import ../samples { school_json, with_contract }
import ./by_hand { HandWritten, Signed, with_hand_written_job }
import ./jobs {
  Writer, as_architect, as_manager, doors, doors_fingerprint, finishing, issue, start,
  use_contingency, use_total_limit, with_job, with_last_approvals_due, with_two_orders,
}
import ./machine { expect_failure, move_file, ok }

test "another change's order can call for a role, or complete a set" with scenarios {
  with_job(() => {
    use_total_limit()
    _ = ok(as_manager)
    expect not ok("status doors").contains("board")

    _ = issue("roof", "24000")
    move_file("job/changes/roof", "archived")
    expect ok(as_architect).ends_with("  board      waiting for dee or eli\n")
    history = ok("history doors")

    _ = issue("attic", "-900.51")
    expect ok("history doors") == history and ok("list").contains("ready to issue")
    expect ok("status doors")
      .ends_with("\nThis set is complete. Any of these can approve again to issue it.\n")
    expect ok(as_manager).starts_with("CHANGE ORDER 3 ")

    // Later orders don't bear on an earlier one.
    _ = issue("wall", "1")
    expect ok("--as eli approve wall board --revision 1").starts_with("CHANGE ORDER 4 ")
    expect not ok(each("list", "log")).contains("in doubt")
  })
}

test "an open change shows today's figures, and an order keeps its own" with scenarios {
  with_two_orders(() => {
    plain_order = ok("status roof")
    use_contingency("75000")
    start("wall", "1.5", 4)
    order = ok(finishing("wall"))
    expect order.contains("""
        days   4

      Contract
        original sum      4,200,000.00
        earlier orders       24,998.50
        this change               1.50
        new sum           4,225,000.00
        contingency left     50,000.00
        completion          2027-08-18

      Approved by

      """)

    _ = issue("gate", "-100", -4)
    use_contingency("1")
    expect ok("log").ends_with("costing 1,900.50\nContingency left: -24,899.00\n")
    expect ok("status doors").starts_with("doors, revision 1, fingerprint {doors_fingerprint}\n")
    expect ok("--as fay revise doors --days 3000000").contains("""
        days   3000000

      Contract
        original sum      4,200,000.00
        earlier orders       24,900.00
        this change           1,900.50
        new sum           4,226,800.50
        contingency left    -26,799.50
        completion        out of range

      Approvals

      """)

    expect ok("status wall") == order and ok("status roof") == plain_order
    _ = ok("policy school.json")
    expect ok("status wall") == order and not ok("status doors").contains("Contract")
    expect not ok("log").contains("in doubt")
  })
}

test "an order that would overspend is refused, until a credit makes room" with scenarios {
  with_job(() => {
    use_contingency("900")
    _ = ok(as_manager)
    history = ok("history doors")
    expect_failure(as_architect, 1, "the order would overspend the contingency by 1,000.50")
    expect ok("history doors") == history

    _ = issue("attic", "-1000.5")
    expect ok(as_architect).contains("contingency left          0.00\n")
  })
}

test "two changes that race can't both use the same money, or both pass a limit" with scenarios {
  is_limit = each(false, true)
  with_last_approvals_due(() => {
    limited = school_json.replace(`cost_at_least": 25000`, `total_at_least": 3801`)
    write_file(
      "new.json",
      if is_limit { limited } else { with_contract(school_json, "75000", "3800.99") },
    )
    _ = ok("policy new.json")
    racers: [Writer; 2] = [:last_approval, :other_order]
    sim.set_max_delay(1s)
    results = simulate(only: [], () => tasks.map(racers, racer => run_command(racer.arguments)))
    expect results.count(raced => raced.stdout.starts_with("CHANGE ORDER")) == 1
    expect results.any(raced => {
      if is_limit {
        raced.stdout.contains("board      waiting")
      } else {
        raced.stderr.contains("by 0.01")
      }
    })

    expect ok("log").contains("  1,900.50\n\nOpen changes: 1,")
  })
}

const board_policy = `{"job": "Maple Street School", "practice": true, "trades": ["general"], `
  + `"people": [{"name": "ann", "uid": 1001}, {"name": "eli", "uid": 1005}, `
  + `{"name": "fay", "uid": 1006}], "roles": [`
  + `{"name": "manager", "held_by": ["ann"], "cares_about": ["cost"], "needed": ["always"]}, `
  + `{"name": "board", "held_by": ["eli"], "cares_about": ["cost"], `
  + `"needed": [{"cost_at_least": 25000}]}]}`

test "an earlier build's job gets a contract, which counts the orders that it had" with scenarios {
  roof = HandWritten { name: "roof", title: "Roof", scope: "Patch", cost: 24_999, days: 2 }
  paving = HandWritten { name: "paving", title: "Bus lane", scope: "Repave", cost: 24_999, days: 5 }
  lockers = HandWritten {
    name: "lockers",
    title: "Lockers",
    scope: "Omit ten",
    cost: -4000.5,
    days: -1,
  }

  gym = HandWritten {
    name: "doors",
    title: "Gym doors",
    scope: "Widen both",
    cost: 4002.5,
    days: 3,
  }

  boiler = HandWritten { name: "boiler", title: "Boiler", scope: "Replace", cost: 30_000, days: 20 }
  by_ann = Signed { role: "manager", by: "ann", day: 6, fields: ["cost"] }
  with_hand_written_job(board_policy, () => {
    for change in [roof, lockers, gym] { change.write_proposal() }
    approval = boiler.approval("manager", ["cost"])
    boiler.write_history([("fay", boiler.revision()), ("ann", approval)], first_day: 5)
    roof.write_order(1, [Signed { ..by_ann, day: 4 }])
    paving.write_order(2, [Signed { ..by_ann, day: 5 }])
    lockers.write_order(3, [by_ann])

    with_total = board_policy.replace("25000}", `25000}, {"total_at_least": 50000}`)
    write_file("new.json", with_contract(with_total))
    write_file("bad.json", with_contract(with_total, "08-13", "02-30"))
    expect ok("policy new.json") == "Policy replaced.\n"
    bad = run_command("job policy bad.json")
    expect (bad.exit_code, bad.stdout) == (2, "") and bad.stderr.contains("policy")

    expect ok("status doors") == """
      doors, revision 1, fingerprint 7e6f3de9bf0755444173941ca146278f
        title  Gym doors
        scope  Widen both
        trade  general
        cost   4,002.50
        days   3

      Contract
        original sum      4,200,000.00
        earlier orders       45,997.50
        this change           4,002.50
        new sum           4,250,000.00
        contingency left     25,000.00
        completion          2027-08-22

      Approvals
        manager  waiting for ann
        board    waiting for eli

      """

    expect ok("--as fay revise doors --cost 4002.49") == """
      doors, revision 2, fingerprint 832f7088b27256e28e76df15f33e9dbd
        title  Gym doors
        scope  Widen both
        trade  general
        cost   4,002.49
        days   3

      Contract
        original sum      4,200,000.00
        earlier orders       45,997.50
        this change           4,002.49
        new sum           4,249,999.99
        contingency left     25,000.01
        completion          2027-08-22

      Approvals
        manager  waiting for ann

      """

    expect_failure(
      "--as eli approve boiler board --revision 1",
      1,
      "the order would overspend the contingency by 997.50",
    )

    expect ok("status boiler") == """
      boiler, revision 1, fingerprint 835b12df849ee463ade338f6b1acad05
        title  Boiler
        scope  Replace
        trade  general
        cost   30,000.00
        days   20

      Contract
        original sum      4,200,000.00
        earlier orders       45,997.50
        this change          30,000.00
        new sum           4,275,997.50
        contingency left       -997.50
        completion          2027-09-08

      Approvals
        manager  approved by ann on 2027-01-06
        board    waiting for eli

      """

    expect ok("log") == """
      order  issued      change   title          cost  days      total
          1  2027-01-04  roof     Roof      24,999.00     2  24,999.00
          2  2027-01-05  paving   Bus lane  24,999.00     5  49,998.00
          3  2027-01-06  lockers  Lockers   -4,000.50    -1  45,997.50

      Open changes: 2, costing 34,002.49
      Contingency left: 29,002.50

      """

    boiler.write_order(4, [by_ann, Signed { role: "board", by: "eli", day: 7, fields: ["cost"] }])
    expect ok("log") == """
      order  issued      change   title          cost  days      total
          1  2027-01-04  roof     Roof      24,999.00     2  24,999.00
          2  2027-01-05  paving   Bus lane  24,999.00     5  49,998.00
          3  2027-01-06  lockers  Lockers   -4,000.50    -1  45,997.50
          4  2027-01-07  boiler   Boiler    30,000.00    20  75,997.50  in doubt

      Open changes: 1, costing 4,002.49
      Contingency left: -997.50

      """
  })
}
