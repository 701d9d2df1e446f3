// Kills, power cuts and failing disks.
import io
import sim
import server/scenarios { check_all_or_nothing, main_host, power_loss, run_command, set_disk_fault }
import ../main { with_machine }
import ./jobs { Writer, as_architect, doors, reads, with_last_approvals_due }
import ./machine { expect_failure, mode_of, ok }

test "whatever fails, a command happens completely or not at all" with scenarios {
  set_time_limit(300s)
  writer = each(Writer.last_approval, :new_cost, :proposal, :withdrawal)
  with_last_approvals_due(() => check_all_or_nothing(writer.arguments, reads: reads))
}

test "whatever fails, init can be run again" with scenarios {
  with_machine(() => {
    _ = simulate(() => run_command("job init school.json"))
    _ = ok("init school.json")
    power_loss()
    expect ok("--as fay propose doors {doors}").starts_with("doors, revision 1")
    expect mode_of("job/changes") == 0o3775 and mode_of("job/orders") == 0o3775
  })
}

test "a job that anyone has used survives a power cut, even if init was killed" with scenarios {
  with_machine(() => {
    _ = simulate(only: [:crash], () => run_command("job init school.json"))
    if mode_of("job/policy.json") is none { return }

    seen = ok("--as fay propose doors {doors}")
    power_loss()
    expect ok("status doors") == seen
  })
}

test "an order that anyone has seen survives a power cut, even if its issuer was killed"
    with scenarios {
  with_last_approvals_due(() => {
    _ = simulate(only: [:crash], () => run_command(Writer.last_approval.arguments))
    seen = ok("status doors")
    power_loss()
    expect ok("status doors") == seen
  })
}

test "an order's history survives a power cut, even if its last reviser was killed" with scenarios {
  with_last_approvals_due(() => {
    _ = simulate(only: [:crash], () => run_command(Writer.new_title.arguments))
    order = ok(as_architect)
    expect order.starts_with("CHANGE ORDER 1 ")
    power_loss()
    expect ok("status doors") == order
  })
}

test "a proposal or a revision that anyone has seen survives a power cut" with scenarios {
  writer = each(Writer.proposal, :new_cost)
  with_last_approvals_due(() => {
    _ = simulate(only: [:crash], () => run_command(writer.arguments))
    seen = ok("list")
    power_loss()
    expect ok("list") == seen
  })
}

test "a full disk is reported, and uses up no number" with scenarios {
  with_last_approvals_due(() => {
    set_disk_fault(:full)
    failed = run_command(Writer.last_approval.arguments)
    expect failed.exit_code == 3 and failed.stderr.contains("status shows what was saved")

    set_disk_fault(:ok)
    expect run_command(Writer.other_order.arguments).stdout.starts_with("CHANGE ORDER 1 ")
  })
}

// Returns whether that left an order without its marker.
fn kill_issuer_at(operation: Int) -> Bool {
  _ = sim.pause_at_file_operation(
    operation,
    1m,
    () => run_command(Writer.last_approval.arguments),
    issuer => sim.kill(issuer),
  )

  mode_of("job/orders/0001-doors.json") is not none and mode_of("job/orders/.issued-0001") is none
}

test "the next writer leaves the marker that a killed issuer didn't" with scenarios {
  with_last_approvals_due(() => {
    // Each try gets one file operation further, until one is killed just after saving the order.
    var operation = 1
    while not kill_issuer_at(operation) {
      expect mode_of("job/orders/.issued-0001") is none
      operation += 1
    }

    (next, exit_code) = each((Writer.proposal, 0), (Writer.new_cost, 1))
    expect run_command(next.arguments).exit_code == exit_code
    power_loss()

    main_host().run_function(() => io.remove("job/orders/0001-doors.json") catch e { panic("{e}") })
    expect_failure(
      as_architect,
      3,
      "job/orders can't be trusted: order 1 is missing, though .issued-0001 is there",
    )
  })
}
