// These tests run the real main on a simulated machine.
import file_details
import sim
import tasks
import server/scenarios {
  CommandResult, check_all_or_nothing, check_concurrent, main_host, power_loss, read_file,
  run_command, set_disk_fault, write_file,
}
import ./samples { school_json }
import ./end_to_end/jobs {
  Writer, as_architect, as_manager, doors, finishing, issue, log_of_two, propose, reads,
  title_and_scope, use_total_limit, with_job, with_last_approvals_due, with_two_orders,
}
import ./end_to_end/machine {
  all_files, expect_failure, make_link, mode_of, move_file, ok, rewrite,
}

pub fn with_machine(scene: fn()) {
  scenarios.run(main, autostart: false, files: [("school.json", school_json)], scene)
}

test "a cost that's refused is refused for what's wrong with it" with scenarios {
  (comma, large) = ("can't have a comma", "is too large")
  places = "has to be a number with at most 2 decimal places"
  costs: List<(Text, Str)> = [
    ("24,000.00", comma),
    ("-1,900", comma),
    ("12,50", comma),
    ("99999999999999999999", large),
    ("-99999999999999999999.50", large),
    ("92233720368547758.08", large),
    ("-92233720368547758.09", large),
    ("9".repeat(400), large),
    ("1e17", large),
    ("1e999", large),
    ("1.005", places),
    ("92233720368547758.001", places),
    ("1e-3", places),
    ("ten", places),
    ("inf", places),
    ("''", places),
  ]

  command = each("propose gate {title_and_scope} --days 0", "revise doors")
  joint = each(" ", "=")
  with_job(() => {
    for (cost, reason) in costs {
      expect_failure("--as fay {command} --cost{joint}{cost}", 2, "--cost {reason} (see --help)")
    }
  })
}

test "the help for approve explains its options" with scenarios {
  with_machine(() => {
    help = ok("approve --help")
    expect help.contains("the revision that you read") and help.contains("a real job requires")
  })
}

test "a practice order can't be made real, by editing it or the policy" with scenarios {
  with_job(() => {
    _ = ok(as_manager)
    _ = ok(as_architect)
    rewrite(each("job/orders/0001-doors.json", "job/policy.json"), "true", "false")
    expect_failure(
      each("status doors", "history doors"),
      3,
      "job/changes/doors/0001.json can't be trusted: someone other than fay could have written it",
    )
    expect run_command("job list").exit_code == 3
  })
}

test "a stray receipt that stops the job is named" with scenarios {
  with_job(() => {
    write_file("job/orders/.issued-7", "")
    expect_failure(
      "list",
      3,
      "job/orders can't be trusted: order 7 is missing, though .issued-7 is there",
    )
  })
}

test "any file that stops a command is named, and so is one that it clashes with" with scenarios {
  strays: List<(Str, Str?)> = [
    ("orders/.issued-0002", none),
    ("orders/0003-roof.json", none),
    ("orders/0002-roof.json", none),
    ("orders/0001-attic.json", "0001-doors.json"),
    ("orders/0001-roof.json", "0001-doors.json"),
    ("orders/0002-doors.json", "0001-doors.json"),
    ("changes/.roof.0001.0.x", "roof/0001.json"),
    ("changes/.roof.0009.0.x", none),
    ("changes/roof/0000.json", none),
    ("changes/roof/0002.json", none),
    ("changes/roof/0007.json", none),
    ("changes/doors/0003.json", "0001-doors.json"),
    ("changes/doors/0004.json", none),
  ]

  (stray, other) = strays[each(0..strays.size)]
  with_job(() => {
    _ = ok("--as fay propose roof {doors}")
    _ = ok(as_manager)
    _ = ok(as_architect)

    // This would do as the third entry of doors.
    approval = read_file("job/changes/doors/0002.json") else panic("ann has approved")
    write_file("job/{stray}", approval.replace(`"position": 2`, `"position": 3`))
    stopped = run_command("job status {if stray.contains("doors") { "doors" } else { "roof" }}")
    expect stopped.exit_code == 3
    expect stray.cut_last('/').1 is some(name) and stopped.stderr.contains(name)
    if other is some(clashing) { expect stopped.stderr.contains(clashing) }
  })
}

test "list shows where each change stands, even beside a damaged one" with scenarios {
  with_job(() => {
    _ = ok("--as fay propose roof {doors.replace("1900.5", "-25000")}")
    _ = ok(as_manager)
    _ = ok(as_architect)
    expect ok("list") == """
      doors  Gym doors    1,900.50  order 1
      roof   Gym doors  -25,000.00  needs manager, architect, board

      """

    write_file("job/changes/roof/0002.json", "")
    listed = run_command("job list")
    expect listed.exit_code == 3
    expect listed.stdout.contains("order 1") and listed.stdout.contains("can't be read")
  })
}

test "list reports a plain file in changes as a change that can't be read" with scenarios {
  with_job(() => {
    _ = propose("roof", "1900")
    write_file("job/changes/paving", "Moved to the big disk.\n")
    listed = run_command("job list")
    expect listed.exit_code == 3 and listed.stdout == """
      doors   Gym doors  1,900.50  needs manager, architect
      paving                       can't be read (status says why)
      roof    Work       1,900.00  needs manager, architect

      """
  })
}

test "two commands at once act as if one ran after the other" with scenarios {
  set_time_limit(300s)
  (first, second) = (each(Writer.all), each(Writer.all))
  with_last_approvals_due(() => check_concurrent(first.arguments, second.arguments, reads: reads))
}

test "a reader sees the change before its order or after it" with scenarios {
  (first, second) = each(
    ("job status doors", Writer.last_approval.arguments),
    (Writer.last_approval.arguments, "job status doors"),
  )

  with_last_approvals_due(() => check_concurrent(first, second, reads: reads))
}

test "a revision that races the last approval comes first or is too late" with scenarios {
  with_last_approvals_due(() => {
    racers: [Writer; 4] = [:new_scope, :last_approval, :last_approval, :other_order]
    sim.set_max_delay(1s)
    results = simulate(only: [], () => tasks.map(racers, racer => run_command(racer.arguments)))
    [revision, approval, repeat, other] = results else panic("each racer has a result")

    status = ok("status doors")
    if revision.exit_code == 0 {
      expect approval.stderr.contains("changed the scope") and repeat == approval
      expect status.starts_with("doors, revision 2") and not status.contains("approved by")
      expect other.stdout.starts_with("CHANGE ORDER 1 ")
    } else {
      expect revision.stderr.contains("too late")
      expect approval.stdout + repeat.stdout == status and status.contains("Widen both")
      expect (approval.stderr + repeat.stderr).contains("too late")
      expect [status[..14], other.stdout[..14]].sorted() == ["CHANGE ORDER 1", "CHANGE ORDER 2"]
    }
  })
}

test "whatever fails, a command happens completely or not at all" with scenarios {
  set_time_limit(300s)
  writer = each(Writer.last_approval, :new_cost, :proposal, :withdrawal)
  with_last_approvals_due(() => check_all_or_nothing(writer.arguments, reads: reads))
}

test "whatever fails, init can be run again" with scenarios {
  with_machine(() => {
    _ = simulate(() => run_command("job init school.json"))
    _ = ok("init school.json")
    power_loss()
    expect ok("--as fay propose doors {doors}").starts_with("doors, revision 1")
    expect mode_of("job/changes") == 0o3775 and mode_of("job/orders") == 0o3775
  })
}

test "a job that anyone has used survives a power cut, even if init was killed" with scenarios {
  with_machine(() => {
    _ = simulate(only: [:crash], () => run_command("job init school.json"))
    if mode_of("job/policy.json") is none { return }

    seen = ok("--as fay propose doors {doors}")
    power_loss()
    expect ok("status doors") == seen
  })
}

test "an order that anyone has seen survives a power cut, even if its issuer was killed"
    with scenarios {
  with_last_approvals_due(() => {
    _ = simulate(only: [:crash], () => run_command(Writer.last_approval.arguments))
    seen = ok("status doors")
    power_loss()
    expect ok("status doors") == seen
  })
}

test "an order's history survives a power cut, even if its last reviser was killed" with scenarios {
  with_last_approvals_due(() => {
    _ = simulate(only: [:crash], () => run_command(Writer.new_title.arguments))
    order = ok(as_architect)
    expect order.starts_with("CHANGE ORDER 1 ")
    power_loss()
    expect ok("status doors") == order
  })
}

test "a proposal or a revision that anyone has seen survives a power cut" with scenarios {
  writer = each(Writer.proposal, :new_cost)
  with_last_approvals_due(() => {
    _ = simulate(only: [:crash], () => run_command(writer.arguments))
    seen = ok("list")
    power_loss()
    expect ok("list") == seen
  })
}

test "a full disk is reported, and uses up no number" with scenarios {
  with_last_approvals_due(() => {
    set_disk_fault(:full)
    failed = run_command(Writer.last_approval.arguments)
    expect failed.exit_code == 3 and failed.stderr.contains("status shows what was saved")

    set_disk_fault(:ok)
    expect run_command(Writer.other_order.arguments).stdout.starts_with("CHANGE ORDER 1 ")
  })
}

// Runs a command while something else, such as a backup, holds the job's lock for this long.
fn run_while_locked(command: Str, held_for: Duration, is_shared: Bool = false) -> CommandResult {
  (_, result) = tasks.all(
    () => main_host().run_function(() => {
      _lock = io.lock("job/", shared: is_shared) catch e { panic("{e}") }
      _ = tasks.sleep(held_for)
    }),
    () => {
      _ = tasks.sleep(100ms)
      run_command(command)
    },
  )

  result
}

test "a command waits 30 seconds for a busy job, and then gives up with nothing done"
    with scenarios {
  command = each(
    Writer.last_approval.arguments,
    Writer.proposal.arguments,
    "job status doors",
    "job init school.json",
    "job policy school.json",
  )
  with_last_approvals_due(() => {
    before = ok("list")
    expect run_while_locked(command, 31s)
      == CommandResult { exit_code: 3, stderr: "approvals: job: it's busy\n" }
    expect ok("list") == before
    expect run_while_locked(command, 29s).exit_code == 0
  })
}

// Puts the folder `next` at job, by moving it or by pointing a link at it, while holding the lock.
fn swap_job(next: Path, is_link: Bool) {
  _lock = io.lock("job/")
  _ = tasks.sleep(1s)
  io.rename("job", "former")
  if is_link { file_details.make_symlink(next, "job") } else { io.rename(next, "job") }
}

test "no command that has waited acts on a folder that's no longer the job" with scenarios {
  command = each(
    "job init school.json",
    "job policy school.json",
    "job --as fay undo doors --revision 2",
    Writer.proposal.arguments,
    Writer.new_cost.arguments,
    Writer.last_approval.arguments,
    Writer.withdrawal.arguments,
    "job status doors",
    "job history doors",
    "job list",
    "job log",
  )

  is_link = each(false, true)
  with_last_approvals_due(() => {
    _ = ok("--as fay revise doors --title Doors")
    expect run_command("next init school.json").exit_code == 0
    if is_link {
      move_file("job", "first")
      make_link("first", "job")
    }

    before = all_files().values().sorted()
    (_, result) = tasks.all(
      () => main_host().run_function(() => swap_job("next", is_link) catch e { panic("{e}") }),
      () => {
        _ = tasks.sleep(100ms)
        run_command(command)
      },
    )

    message = "approvals: job was replaced while this command waited, so nothing was done\n"
    expect result == CommandResult { exit_code: 3, stderr: message }
    expect all_files().values().sorted() == before
    expect ok("list") == ""
  })
}

test "readers share a job, but keep writers out" with scenarios {
  with_last_approvals_due(() => {
    expect run_while_locked("job list", 31s, is_shared: true).exit_code == 0
    expect run_while_locked(Writer.last_approval.arguments, 31s, is_shared: true).exit_code == 3
  })
}

// Returns whether that left an order without its receipt.
fn kill_issuer_at(operation: Int) -> Bool {
  _ = sim.pause_at_file_operation(
    operation,
    1m,
    () => run_command(Writer.last_approval.arguments),
    issuer => sim.kill(issuer),
  )

  mode_of("job/orders/0001-doors.json") is not none and mode_of("job/orders/.issued-0001") is none
}

test "the next writer leaves the receipt that a killed issuer didn't" with scenarios {
  with_last_approvals_due(() => {
    // Each try gets one file operation further, until one is killed just after saving the order.
    var operation = 1
    while not kill_issuer_at(operation) {
      expect mode_of("job/orders/.issued-0001") is none
      operation += 1
    }

    (next, exit_code) = each((Writer.proposal, 0), (Writer.new_cost, 1))
    expect run_command(next.arguments).exit_code == exit_code
    power_loss()

    main_host().run_function(() => io.remove("job/orders/0001-doors.json") catch e { panic("{e}") })
    expect_failure(
      as_architect,
      3,
      "job/orders can't be trusted: order 1 is missing, though .issued-0001 is there",
    )
  })
}

test "the log of a new job has only its heading" with scenarios {
  with_machine(() => {
    _ = ok("init school.json")
    expect ok("log")
      == "order  issued  change  title  cost  days  total\n\nOpen changes: 0, costing 0.00\n"
  })
}

test "the log lists archived orders too, and writes nothing" with scenarios {
  with_two_orders(() => {
    expect ok("log") == log_of_two
    move_file("job/changes/roof", "archived")
    move_file("job/orders/.issued-0002", "receipt")
    expect ok("log") == log_of_two and mode_of("job/orders/.issued-0002") is none

    rewrite("job/policy.json", "25000", "100")
    expect ok("log") == log_of_two.replace("24,999.00\n", "24,999.00  in doubt\n")
  })
}

test "the log names a change that can't be read, and still prints" with scenarios {
  with_two_orders(() => {
    _ = propose("wall", "7")
    damaged = each("wall", "roof")
    write_file("job/changes/{damaged}/0001.json", "")
    logged = run_command("job log")
    expect logged.exit_code == 3 and logged.stderr.count("\n") == 1
    expect logged.stderr.starts_with("approvals: {damaged} can't be read: job/changes/{damaged}/")
    open = if damaged == "wall" { "1, costing 1,900.50" } else { "2, costing 1,907.50" }
    expect logged.stdout == log_of_two.replace("1, costing 1,900.50", open)
  })
}

test "list and log report a change just if status can't read it, whatever is in its place"
    with scenarios {
  change: Name = each("doors", "roof", "wall")  // One is open, one issued and one never proposed.
  kind = each("nothing", "file", "folder", "pipe", "link", "broken link")
  with_two_orders(() => {
    path: Path = "job/changes/{change}"
    if change != "wall" { move_file(path, "job/moved") }
    match kind {
      "file" => write_file("job/changes/{change}", "")
      "folder" => write_file("job/changes/{change}/quote.txt", "")
      "pipe" =>
        main_host().run_function(() => file_details.make_pipe(path, 0o644) catch e { panic("{e}") })
      "link" => make_link(if change == "wall" { "doors" } else { "../moved" }, path)
      "broken link" => make_link("nowhere", path)
      else => {}
    }

    write_file("job/changes/README.txt", "No change could have this name.")
    is_unreadable = kind != "nothing"
    expect run_command("job status {change}").exit_code == if is_unreadable { 3 } else { 1 }

    (listed, logged) = (run_command("job list"), run_command("job log"))
    exit_code = if is_unreadable { 3 } else { 0 }
    expect listed.exit_code == exit_code and logged.exit_code == exit_code
    expect listed.stdout.contains(change) == is_unreadable and listed.stdout.contains("order 2")
    expect logged.stderr.starts_with("approvals: {change} can't be read: ") == is_unreadable
    open = if change == "doors" { "0, costing 0.00" } else { "1, costing 1,900.50" }
    expect logged.stdout == log_of_two.replace("1, costing 1,900.50", open)
  })
}

test "an order that can't be read stops the log, and no more of a plain job" with scenarios {
  with_two_orders(() => {
    move_file("job/changes/roof", "archived")
    write_file("job/orders/0001-roof.json", "")
    logged = run_command("job log")
    expect (logged.exit_code, logged.stdout) == (3, "")
    expect logged.stderr.contains("job/orders/0001-roof.json")

    expect issue("wall", "7").starts_with("CHANGE ORDER 3 ")
    for command in ["list", "status attic", "history attic", "status doors"] { _ = ok(command) }
  })
}

test "an order that can't be read stops just what needs its cost, and is named" with scenarios {
  with_job(() => {
    use_total_limit()
    for change in ["attic", "roof", "wall"] { _ = issue(change, "1") }
    before = ok("list")
    move_file("job/orders/0002-roof.json", "taken")
    write_file("job/orders/0002-roof.json", "")

    proposal = "--as fay propose gate {doors}"
    for command in ["status doors", "status wall", "history wall", "list", as_manager, proposal] {
      stopped = run_command("job {command}")
      expect stopped.exit_code == 3 and stopped.stderr.contains("job/orders/0002-roof.json")
    }

    expect run_command("job list").stdout.starts_with("attic  Work  1.00  order 1\n")
    for command in ["status attic", "history doors", "policy new.json"] { _ = ok(command) }
    expect_failure(finishing("wall"), 1, "too late: this change has been issued as order 3")

    move_file("taken", "job/orders/0002-roof.json")
    expect ok("list") == before and not ok("history doors").contains("approved")
  })
}
