// Files that can't be trusted, and which commands they stop.
import server/scenarios { read_file, run_command, write_file }
import ../samples { school_json }
import ./by_hand { HandWritten, Signed, manager_fields, with_hand_written_job }
import ./jobs {
  as_architect, as_manager, doors, finishing, issue, use_total_limit, with_job, with_two_orders,
}
import ./machine { expect_failure, move_file, ok, rewrite }

test "a practice order can't be made real, by editing it or the policy" with scenarios {
  with_job(() => {
    _ = ok(as_manager)
    _ = ok(as_architect)
    rewrite(each("job/orders/0001-doors.json", "job/policy.json"), "true", "false")
    expect_failure(
      each("status doors", "history doors"),
      3,
      "job/changes/doors/0001.json can't be trusted: someone other than fay could have written it",
    )
    expect run_command("job list").exit_code == 3
  })
}

test "a stray marker that stops the job is named" with scenarios {
  with_job(() => {
    write_file("job/orders/.issued-7", "")
    expect_failure(
      "list",
      3,
      "job/orders can't be trusted: order 7 is missing, though .issued-7 is there",
    )
  })
}

test "any file that stops a command is named, and so is one that it clashes with" with scenarios {
  strays: List<(Str, Str?)> = [
    ("orders/.issued-0002", none),
    ("orders/0003-roof.json", none),
    ("orders/0002-roof.json", none),
    ("orders/0001-attic.json", "0001-doors.json"),
    ("orders/0001-roof.json", "0001-doors.json"),
    ("orders/0002-doors.json", "0001-doors.json"),
    ("changes/.roof.0001.0.x", "roof/0001.json"),
    ("changes/.roof.0009.0.x", none),
    ("changes/roof/0000.json", none),
    ("changes/roof/0002.json", none),
    ("changes/roof/0007.json", none),
    ("changes/doors/0003.json", "0001-doors.json"),
    ("changes/doors/0004.json", none),
  ]

  (stray, other) = strays[each(0..strays.size)]
  with_job(() => {
    _ = ok("--as fay propose roof {doors}")
    _ = ok(as_manager)
    _ = ok(as_architect)

    // This would do as the third entry of doors.
    approval = read_file("job/changes/doors/0002.json") else panic("ann has approved")
    write_file("job/{stray}", approval.replace(`"position": 2`, `"position": 3`))
    stopped = run_command("job status {if stray.contains("doors") { "doors" } else { "roof" }}")
    expect stopped.exit_code == 3
    expect stray.cut_last('/').1 is some(name) and stopped.stderr.contains(name)
    if other is some(clashing) { expect stopped.stderr.contains(clashing) }
  })
}

test "an order that can't be read stops the log, and no more of a plain job" with scenarios {
  with_two_orders(() => {
    move_file("job/changes/roof", "archived")
    write_file("job/orders/0001-roof.json", "")
    logged = run_command("job log")
    expect (logged.exit_code, logged.stdout) == (3, "")
    expect logged.stderr.contains("job/orders/0001-roof.json")

    expect issue("wall", "7").starts_with("CHANGE ORDER 3 ")
    for command in ["list", "status attic", "history attic", "status doors"] { _ = ok(command) }
  })
}

test "an order that can't be read stops just what needs its cost, and is named" with scenarios {
  with_job(() => {
    use_total_limit()
    for change in ["attic", "roof", "wall"] { _ = issue(change, "1") }
    before = ok("list")
    move_file("job/orders/0002-roof.json", "taken")
    write_file("job/orders/0002-roof.json", "")

    proposal = "--as fay propose gate {doors}"
    for command in ["status doors", "status wall", "history wall", "list", as_manager, proposal] {
      stopped = run_command("job {command}")
      expect stopped.exit_code == 3 and stopped.stderr.contains("job/orders/0002-roof.json")
    }

    expect run_command("job list").stdout.starts_with("attic  Work  1.00  order 1\n")
    for command in ["status attic", "history doors", "policy new.json"] { _ = ok(command) }
    expect_failure(finishing("wall"), 1, "too late: this change has been issued as order 3")

    move_file("taken", "job/orders/0002-roof.json")
    expect ok("list") == before and not ok("history doors").contains("approved")
  })
}

test "a receipt for an entry that isn't there stops its change" with scenarios {
  gate = HandWritten { name: "gate", title: "Gate", scope: "Rehang it", cost: 500 }
  receipt = "job/changes/.gate.0003.1002.{"5e".repeat(16)}"
  with_hand_written_job(school_json, () => {
    gate.write_history([
      ("fay", gate.revision()),
      ("bob", gate.approval("manager", manager_fields)),
    ])
    write_file(receipt, "")
    expect_failure(
      "status gate",
      3,
      "job/changes/gate/0003.json can't be trusted: it has gone missing, as {receipt} shows",
    )
  })
}

test "an archived order that says it's real is held to that, even in a practice job"
    with scenarios {
  wall = HandWritten { name: "wall", title: "Wall", scope: "Paint it", cost: 700 }
  order = "job/orders/0001-wall.json"
  with_hand_written_job(school_json, () => {
    write_file("job/changes/README.txt", "Changes go here.\n")
    wall.write_order(1, [Signed { role: "manager", by: "ann", day: 3, fields: manager_fields }])
    rewrite(order, `School", "is_practice": true`, `School", "is_practice": false`)
    expect_failure(
      "log",
      3,
      "{order} can't be trusted: someone other than ann could have written it",
    )
  })
}

test "an order with two faults is blamed for the one that each reader checks first" with scenarios {
  order = "job/orders/0001-doors.json"
  with_job(() => {
    _ = ok(as_manager)
    _ = ok(as_architect)
    rewrite(order, "true", "false")
    rewrite(order, `"number": 1`, `"number": 2`)
    expect_failure(
      "status doors",
      3,
      "{order} can't be trusted: it disagrees with its name or with the change's history",
    )
    expect_failure(
      "log",
      3,
      "{order} can't be trusted: someone other than bob could have written it",
    )
  })
}
