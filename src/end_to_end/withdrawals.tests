// Withdrawing an approval, and attempts to stop that or take it back.
import sim
import server/scenarios { CommandResult, main_host, power_loss, read_file, run_command }
import ../samples { person, school_json }
import ./by_hand { HandWritten, manager_fields, with_hand_written_job }
import ./jobs {
  Writer, as_architect, as_manager, doors, finishing, with_job, with_last_approvals_due,
}
import ./machine { all_files, expect_failure, move_file, ok, remove_file, restore_files }

test "status says when someone has to withdraw" with scenarios {
  with_job(() => {
    expect ok("--as bob approve doors manager --revision 1")
      .contains("bob, who would have to withdraw")
    expect ok("--as bob withdraw doors manager").ends_with("architect  waiting for bob\n")
  })
}

test "an approval that the latest revision canceled is withdrawn once, and isn't given back"
    with scenarios {
  gym = HandWritten { name: "doors", title: "Gym doors", scope: "Widen both", cost: 4002.5 }
  with_hand_written_job(school_json, () => {
    gym.write_history([
      ("fay", gym.revision()),
      ("ann", gym.approval("manager", manager_fields)),
      ("fay", HandWritten { ..gym, cost: 40_025 }.revision()),
      ("bob", gym.approval("architect", ["scope"])),
    ])

    nothing = "you have no approval as manager to withdraw"
    expect_failure("--as bob withdraw doors manager", 1, nothing)
    expect ok("--as ann withdraw doors manager") == """
      Canceled: ann's approval as manager.
      doors, revision 2, fingerprint 5e4a4b724c3a93e448ffb55efd3e6a93
        title  Gym doors
        scope  Widen both
        trade  general
        cost   40,025.00
        days   0

      Approvals
        manager    waiting for ann
        architect  approved by bob on 2027-01-05
        board      waiting for dee or eli

      """

    expect_failure("--as ann withdraw doors manager", 1, nothing)
    expect ok("history doors")
      .ends_with("ann (uid 1001) withdrew as manager\n  Canceled: ann's approval as manager.\n")

    expect ok("--as fay undo doors --revision 2") == """
      doors, revision 3, fingerprint a0b807f42f1fd77d077f342fb1837a25
        title  Gym doors
        scope  Widen both
        trade  general
        cost   4,002.50
        days   0

      Approvals
        manager    waiting for ann
        architect  approved by bob on 2027-01-05

      """
  })
}

test "an approval that an earlier revision canceled can't be withdrawn, or given back"
    with scenarios {
  with_job(() => {
    _ = ok(as_manager)
    _ = ok("--as fay revise doors --cost 2000")
    _ = ok("--as ann revise doors --title Doors")
    expect_failure(
      "--as ann withdraw doors manager",
      1,
      "you have no approval as manager to withdraw",
    )
    for revision in 3..=4 {
      expect not ok("--as fay undo doors --revision {revision}").contains("Restored")
    }
  })
}

test "a withdrawal that's removed is missed, even after a power cut" with scenarios {
  with_last_approvals_due(() => {
    _ = ok("--as ann withdraw roof manager")
    power_loss()
    withdrawn = ok("status roof")
    move_file("job/changes/roof/0003.json", "taken")

    refused = run_command("job --as bob approve roof architect --revision 1")
    expect refused.exit_code == 3
    expect refused.stderr.contains("roof/0003.json can't be trusted: it has gone missing")
    expect refused.stderr.contains("job/changes/.roof.0003.")
    expect ok(as_architect).starts_with("CHANGE ORDER 1 ")

    move_file("taken", "job/changes/roof/0003.json")
    expect ok("status roof") == withdrawn
  })
}

// Calls `meddle` just before this file operation of a command. It's none if there are fewer.
fn run_around<T>(
  command: Str,
  operation: Int,
  meddle: concurrent fn() -> T,
) -> (CommandResult, T)? {
  (result, meddled) =
    sim.pause_at_file_operation(operation, 1m, () => run_command(command), _ => meddle())
  (result, try meddled)
}

// The files that a command makes, even for a moment, under the same name in more than one run.
fn foreseeable_files(command: Str) -> List<Text> {
  before = all_files()
  var sightings = Map<Text, Int>(), operation = 1
  while run_around(command, operation, () => all_files().keys()) is some((_, midway)) {
    for path in Set.of(midway + all_files().keys()) { sightings.increment(path) }
    restore_files(before)
    operation += 1
  }

  restore_files(before)
  sightings.filter_map((path, count) => if count > 1 and not before.has(path) {
    path
  } else {
    none
  })
}

// Makes a file under fay's account, and returns whether its name was free.
fn plant(path: Str, contents: Str) -> Bool {
  main_host().edit_disk(disk => {
    if disk.files.has(path) { return false }
    disk.user = person("fay").uid
    disk.write_file(path, contents)
    disk.user = 0
    true
  })
}

test "whatever is planted, and whenever, a withdrawal stays or the change can't be issued"
    with scenarios {
  set_time_limit(300s)
  (is_second_try, is_an_entry) = each((false, false), (false, true), (true, false))
  withdrawal = Writer.withdrawal.arguments
  with_last_approvals_due(() => {
    // She has an order's marker to leave too, and her first try may have left no receipt.
    _ = ok(finishing("roof"))
    if is_second_try { expect run_command(withdrawal).exit_code == 0 }
    for path in all_files().keys() {
      if path.contains("/.issued-") or path.contains("/.doors.0003.") { remove_file(path) }
    }

    proposal = read_file("job/changes/doors/0001.json") else panic("fay has proposed")
    revision = proposal.replace(`"position": 1`, `"position": 3`).replace("Gym doors", "Doors")
    contents = if is_an_entry { revision } else { "junk" }
    before = all_files()
    paths = foreseeable_files(withdrawal)
    expect not paths.is_empty()
    for path in paths {
      var operation = 1
      while run_around(withdrawal, operation, () => plant(path, contents))
          is some((result, is_planted)) {
        // The simulated folders aren't sticky, but a real one wouldn't let her remove it.
        if is_planted { expect read_file(path) == contents }

        if result.exit_code == if is_second_try { 1 } else { 0 } {
          if is_planted { remove_file(path) }
          for position in 3..=4 { remove_file("job/changes/doors/000{position}.json") }
        }

        expect run_command(Writer.last_approval.arguments).exit_code == 3
        restore_files(before)
        operation += 1
      }

      restore_files(before)
    }
  })
}
