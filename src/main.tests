// These tests run the real main on a simulated machine.
import file_details
import sim
import tasks
import server/scenarios {
  CommandResult, check_all_or_nothing, check_concurrent, main_host, power_loss, run_command,
  set_disk_fault,
}
import ./samples { school_json }
import ./end_to_end/jobs {
  Writer, as_architect, doors, reads, title_and_scope, with_job, with_last_approvals_due,
}
import ./end_to_end/machine { all_files, expect_failure, make_link, mode_of, move_file, ok }

pub fn with_machine(scene: fn()) {
  scenarios.run(main, autostart: false, files: [("school.json", school_json)], scene)
}

test "a cost that's refused is refused for what's wrong with it" with scenarios {
  (comma, large) = ("can't have a comma", "is too large")
  places = "has to be a number with at most 2 decimal places"
  costs: List<(Text, Str)> = [
    ("24,000.00", comma),
    ("-1,900", comma),
    ("12,50", comma),
    ("99999999999999999999", large),
    ("-99999999999999999999.50", large),
    ("92233720368547758.08", large),
    ("-92233720368547758.09", large),
    ("9".repeat(400), large),
    ("1e17", large),
    ("1e999", large),
    ("1.005", places),
    ("92233720368547758.001", places),
    ("1e-3", places),
    ("ten", places),
    ("inf", places),
    ("''", places),
  ]

  command = each("propose gate {title_and_scope} --days 0", "revise doors")
  joint = each(" ", "=")
  with_job(() => {
    for (cost, reason) in costs {
      expect_failure("--as fay {command} --cost{joint}{cost}", 2, "--cost {reason} (see --help)")
    }
  })
}

test "the help for approve explains its options" with scenarios {
  with_machine(() => {
    help = ok("approve --help")
    expect help.contains("the revision that you read") and help.contains("a real job requires")
  })
}

test "two commands at once act as if one ran after the other" with scenarios {
  set_time_limit(300s)
  (first, second) = (each(Writer.all), each(Writer.all))
  with_last_approvals_due(() => check_concurrent(first.arguments, second.arguments, reads: reads))
}

test "a reader sees the change before its order or after it" with scenarios {
  (first, second) = each(
    ("job status doors", Writer.last_approval.arguments),
    (Writer.last_approval.arguments, "job status doors"),
  )

  with_last_approvals_due(() => check_concurrent(first, second, reads: reads))
}

test "a revision that races the last approval comes first or is too late" with scenarios {
  with_last_approvals_due(() => {
    racers: [Writer; 4] = [:new_scope, :last_approval, :last_approval, :other_order]
    sim.set_max_delay(1s)
    results = simulate(only: [], () => tasks.map(racers, racer => run_command(racer.arguments)))
    [revision, approval, repeat, other] = results else panic("each racer has a result")

    status = ok("status doors")
    if revision.exit_code == 0 {
      expect approval.stderr.contains("changed the scope") and repeat == approval
      expect status.starts_with("doors, revision 2") and not status.contains("approved by")
      expect other.stdout.starts_with("CHANGE ORDER 1 ")
    } else {
      expect revision.stderr.contains("too late")
      expect approval.stdout + repeat.stdout == status and status.contains("Widen both")
      expect (approval.stderr + repeat.stderr).contains("too late")
      expect [status[..14], other.stdout[..14]].sorted() == ["CHANGE ORDER 1", "CHANGE ORDER 2"]
    }
  })
}

test "whatever fails, a command happens completely or not at all" with scenarios {
  set_time_limit(300s)
  writer = each(Writer.last_approval, :new_cost, :proposal, :withdrawal)
  with_last_approvals_due(() => check_all_or_nothing(writer.arguments, reads: reads))
}

test "whatever fails, init can be run again" with scenarios {
  with_machine(() => {
    _ = simulate(() => run_command("job init school.json"))
    _ = ok("init school.json")
    power_loss()
    expect ok("--as fay propose doors {doors}").starts_with("doors, revision 1")
    expect mode_of("job/changes") == 0o3775 and mode_of("job/orders") == 0o3775
  })
}

test "a job that anyone has used survives a power cut, even if init was killed" with scenarios {
  with_machine(() => {
    _ = simulate(only: [:crash], () => run_command("job init school.json"))
    if mode_of("job/policy.json") is none { return }

    seen = ok("--as fay propose doors {doors}")
    power_loss()
    expect ok("status doors") == seen
  })
}

test "an order that anyone has seen survives a power cut, even if its issuer was killed"
    with scenarios {
  with_last_approvals_due(() => {
    _ = simulate(only: [:crash], () => run_command(Writer.last_approval.arguments))
    seen = ok("status doors")
    power_loss()
    expect ok("status doors") == seen
  })
}

test "an order's history survives a power cut, even if its last reviser was killed" with scenarios {
  with_last_approvals_due(() => {
    _ = simulate(only: [:crash], () => run_command(Writer.new_title.arguments))
    order = ok(as_architect)
    expect order.starts_with("CHANGE ORDER 1 ")
    power_loss()
    expect ok("status doors") == order
  })
}

test "a proposal or a revision that anyone has seen survives a power cut" with scenarios {
  writer = each(Writer.proposal, :new_cost)
  with_last_approvals_due(() => {
    _ = simulate(only: [:crash], () => run_command(writer.arguments))
    seen = ok("list")
    power_loss()
    expect ok("list") == seen
  })
}

test "a full disk is reported, and uses up no number" with scenarios {
  with_last_approvals_due(() => {
    set_disk_fault(:full)
    failed = run_command(Writer.last_approval.arguments)
    expect failed.exit_code == 3 and failed.stderr.contains("status shows what was saved")

    set_disk_fault(:ok)
    expect run_command(Writer.other_order.arguments).stdout.starts_with("CHANGE ORDER 1 ")
  })
}

// Runs a command while something else, such as a backup, holds the job's lock for this long.
fn run_while_locked(command: Str, held_for: Duration, is_shared: Bool = false) -> CommandResult {
  (_, result) = tasks.all(
    () => main_host().run_function(() => {
      _lock = io.lock("job/", shared: is_shared) catch e { panic("{e}") }
      _ = tasks.sleep(held_for)
    }),
    () => {
      _ = tasks.sleep(100ms)
      run_command(command)
    },
  )

  result
}

test "a command waits 30 seconds for a busy job, and then gives up with nothing done"
    with scenarios {
  command = each(
    Writer.last_approval.arguments,
    Writer.proposal.arguments,
    "job status doors",
    "job init school.json",
    "job policy school.json",
  )
  with_last_approvals_due(() => {
    before = ok("list")
    expect run_while_locked(command, 31s)
      == CommandResult { exit_code: 3, stderr: "approvals: job: it's busy\n" }
    expect ok("list") == before
    expect run_while_locked(command, 29s).exit_code == 0
  })
}

// Puts the folder `next` at job, by moving it or by pointing a link at it, while holding the lock.
fn swap_job(next: Path, is_link: Bool) {
  _lock = io.lock("job/")
  _ = tasks.sleep(1s)
  io.rename("job", "former")
  if is_link { file_details.make_symlink(next, "job") } else { io.rename(next, "job") }
}

test "no command that has waited acts on a folder that's no longer the job" with scenarios {
  command = each(
    "job init school.json",
    "job policy school.json",
    "job --as fay undo doors --revision 2",
    Writer.proposal.arguments,
    Writer.new_cost.arguments,
    Writer.last_approval.arguments,
    Writer.withdrawal.arguments,
    "job status doors",
    "job history doors",
    "job list",
    "job log",
  )

  is_link = each(false, true)
  with_last_approvals_due(() => {
    _ = ok("--as fay revise doors --title Doors")
    expect run_command("next init school.json").exit_code == 0
    if is_link {
      move_file("job", "first")
      make_link("first", "job")
    }

    before = all_files().values().sorted()
    (_, result) = tasks.all(
      () => main_host().run_function(() => swap_job("next", is_link) catch e { panic("{e}") }),
      () => {
        _ = tasks.sleep(100ms)
        run_command(command)
      },
    )

    message = "approvals: job was replaced while this command waited, so nothing was done\n"
    expect result == CommandResult { exit_code: 3, stderr: message }
    expect all_files().values().sorted() == before
    expect ok("list") == ""
  })
}

test "readers share a job, but keep writers out" with scenarios {
  with_last_approvals_due(() => {
    expect run_while_locked("job list", 31s, is_shared: true).exit_code == 0
    expect run_while_locked(Writer.last_approval.arguments, 31s, is_shared: true).exit_code == 3
  })
}

// Returns whether that left an order without its receipt.
fn kill_issuer_at(operation: Int) -> Bool {
  _ = sim.pause_at_file_operation(
    operation,
    1m,
    () => run_command(Writer.last_approval.arguments),
    issuer => sim.kill(issuer),
  )

  mode_of("job/orders/0001-doors.json") is not none and mode_of("job/orders/.issued-0001") is none
}

test "the next writer leaves the receipt that a killed issuer didn't" with scenarios {
  with_last_approvals_due(() => {
    // Each try gets one file operation further, until one is killed just after saving the order.
    var operation = 1
    while not kill_issuer_at(operation) {
      expect mode_of("job/orders/.issued-0001") is none
      operation += 1
    }

    (next, exit_code) = each((Writer.proposal, 0), (Writer.new_cost, 1))
    expect run_command(next.arguments).exit_code == exit_code
    power_loss()

    main_host().run_function(() => io.remove("job/orders/0001-doors.json") catch e { panic("{e}") })
    expect_failure(
      as_architect,
      3,
      "job/orders can't be trusted: order 1 is missing, though .issued-0001 is there",
    )
  })
}
