// Orders that are in doubt.
import server/scenarios { write_file }
import ../samples { contract_json, school_json, with_contract }
import ./by_hand { HandWritten, Signed, manager_fields, with_hand_written_job }
import ./jobs { as_architect, as_manager, issue, use_contingency, with_job, with_two_orders }
import ./machine { move_file, ok, rewrite }

test "an order outlasts an edit to the policy" with scenarios {
  with_job(() => {
    _ = ok(as_manager)
    order = ok(as_architect)
    history = ok("history doors")
    expect history.ends_with("  That issued order 1.\n")

    write_file("job/policy.json", school_json.replace("25000", "100").replace("Maple", "Oak"))
    doubts = """
      Note: by today's policy, this would still need approval as board.
      Note: by today's policy, this job is Oak Street School.
      Either the policy has been edited since, or this order was written by hand.

      """

    expect ok("status doors") == order + doubts
    expect ok("history doors") == history + doubts
    expect ok("list") == "doors  Gym doors  1,900.50  order 1 (in doubt, status says why)\n"
  })
}

test "an order's notes say what today's policy doesn't bear out" with scenarios {
  (before, after, note) = each(
    (`"general", `, "", "today's policy doesn't list the trade general"),
    ("1002", "2002", "today's policy doesn't list bob (uid 1002)"),
    (`["ann", "bob"]`, `["bob"]`, "by today's policy, ann (uid 1001) doesn't count as manager"),
  )

  with_job(() => {
    _ = ok(as_manager)
    _ = ok(as_architect)
    rewrite("job/policy.json", before, after)
    expect ok("status doors").contains("\nNote: {note}.\n")
  })
}

test "an order is in doubt if it lacks a role that the orders before it call for" with scenarios {
  with_two_orders(() => {
    _ = issue("wall", "1.5")
    rewrite("job/policy.json", "cost_at_least", "total_at_least")
    source = each("today's policy", "the policy then in force")
    if source != "today's policy" { _ = ok("policy school.json") }

    expect ok(each("status wall", "history wall"))
      .contains("Note: by {source}, this would still need approval as board.\n")
    expect ok("log").count("in doubt") == 1 and ok("list").count("in doubt") == 1
  })
}

test "an order is in doubt if it overspends, or its figures don't follow" with scenarios {
  (policy, order) = ("job/policy.json", "job/orders/0003-wall.json")
  misstated = "this misstates the contract's figures"
  (file, before, after, note) = each(
    (
      policy,
      "25000, \"completion",
      "24999.99, \"completion",
      "this overspends the contingency by 0.01",
    ),
    (policy, "4200000", "4200001", misstated),
    (policy, "08-13", "08-14", misstated),
    (policy, `"contract": ` + contract_json.replace("75000", "25000") + ",", "", misstated),
    (order, "2499850", "2499851", misstated),
    (order, "422500000", "422500001", misstated),
    (order, `"left_cents": "0"`, `"left_cents": "1"`, misstated),
    ("job/orders/0001-roof.json", "24999", "24998", misstated),
  )

  with_two_orders(() => {
    use_contingency("25000")
    _ = issue("wall", "1.5")
    move_file("job/changes/roof", "archived")
    expect not ok("log").contains("in doubt")

    rewrite(file, before, after)
    expect ok("status wall").contains("\nNote: by today's policy, {note}.\n")
    move_file("job/changes/wall", "archived-too")
    expect ok("log").count("in doubt") == 1 and ok("log").contains("in doubt\n\n")
  })
}

test "an order is in doubt if it has no figures, though its policy has a contract" with scenarios {
  with_two_orders(() => {
    write_file("job/policy.json", with_contract(school_json))
    status = ok("status attic")
    expect status.contains("\nNote: by today's policy, this lacks the contract's figures.\n")
    expect not status.contains("Contract")
  })
}

test "an order that's written by hand without a needed role is shown, with a note" with scenarios {
  roof = HandWritten { name: "roof", title: "Roof", scope: "Patch it", cost: 1900 }
  with_hand_written_job(school_json, () => {
    roof.write_proposal()
    roof.write_order(1, [Signed { role: "manager", by: "ann", day: 3, fields: manager_fields }])
    expect ok("status roof") == """
      CHANGE ORDER 1 (PRACTICE, NOT VALID)
      Maple Street School: roof, revision 1
        title  Roof
        scope  Patch it
        trade  general
        cost   1,900.00
        days   0

      Approved by
        manager  ann (uid 1001)  2027-01-03  scope, trade, cost, days

      Issued by ann (uid 1001) on 2027-01-03.
      Note: by today's policy, this would still need approval as architect.
      Either the policy has been edited since, or this order was written by hand.

      """
  })
}
