// Commands that run at the same time, and the wait for a turn.
import file_details
import io
import sim
import tasks
import server/scenarios { CommandResult, check_concurrent, main_host, run_command }
import ./jobs { Writer, reads, with_last_approvals_due }
import ./machine { all_files, make_link, move_file, ok }

test "two commands at once act as if one ran after the other" with scenarios {
  set_time_limit(300s)
  (first, second) = (each(Writer.all), each(Writer.all))
  with_last_approvals_due(() => check_concurrent(first.arguments, second.arguments, reads: reads))
}

test "a reader sees the change before its order or after it" with scenarios {
  (first, second) = each(
    ("job status doors", Writer.last_approval.arguments),
    (Writer.last_approval.arguments, "job status doors"),
  )

  with_last_approvals_due(() => check_concurrent(first, second, reads: reads))
}

test "a revision that races the last approval comes first or is too late" with scenarios {
  with_last_approvals_due(() => {
    racers: [Writer; 4] = [:new_scope, :last_approval, :last_approval, :other_order]
    sim.set_max_delay(1s)
    results = simulate(only: [], () => tasks.map(racers, racer => run_command(racer.arguments)))
    [revision, approval, repeat, other] = results else panic("each racer has a result")

    status = ok("status doors")
    if revision.exit_code == 0 {
      expect approval.stderr.contains("changed the scope") and repeat == approval
      expect status.starts_with("doors, revision 2") and not status.contains("approved by")
      expect other.stdout.starts_with("CHANGE ORDER 1 ")
    } else {
      expect revision.stderr.contains("too late")
      expect approval.stdout + repeat.stdout == status and status.contains("Widen both")
      expect (approval.stderr + repeat.stderr).contains("too late")
      expect [status[..14], other.stdout[..14]].sorted() == ["CHANGE ORDER 1", "CHANGE ORDER 2"]
    }
  })
}

// Runs a command while something else, such as a backup, holds the job's lock for this long.
fn run_while_locked(command: Str, held_for: Duration, is_shared: Bool = false) -> CommandResult {
  (_, result) = tasks.all(
    () => main_host().run_function(() => {
      _lock = io.lock("job/", shared: is_shared) catch e { panic("{e}") }
      _ = tasks.sleep(held_for)
    }),
    () => {
      _ = tasks.sleep(100ms)
      run_command(command)
    },
  )

  result
}

test "a command waits 30 seconds for a busy job, and then gives up with nothing done"
    with scenarios {
  command = each(
    Writer.last_approval.arguments,
    Writer.proposal.arguments,
    "job status doors",
    "job init school.json",
    "job policy school.json",
  )
  with_last_approvals_due(() => {
    before = ok("list")
    expect run_while_locked(command, 31s)
      == CommandResult { exit_code: 3, stderr: "approvals: job: it's busy\n" }
    expect ok("list") == before
    expect run_while_locked(command, 29s).exit_code == 0
  })
}

test "readers share a job, but keep writers out" with scenarios {
  with_last_approvals_due(() => {
    expect run_while_locked("job list", 31s, is_shared: true).exit_code == 0
    expect run_while_locked(Writer.last_approval.arguments, 31s, is_shared: true).exit_code == 3
  })
}

// Puts the folder `next` at job, by moving it or by pointing a link at it, while holding the lock.
fn swap_job(next: Path, is_link: Bool) {
  _lock = io.lock("job/")
  _ = tasks.sleep(1s)
  io.rename("job", "former")
  if is_link { file_details.make_symlink(next, "job") } else { io.rename(next, "job") }
}

test "no command that has waited acts on a folder that's no longer the job" with scenarios {
  command = each(
    "job init school.json",
    "job policy school.json",
    "job --as fay undo doors --revision 2",
    Writer.proposal.arguments,
    Writer.new_cost.arguments,
    Writer.last_approval.arguments,
    Writer.withdrawal.arguments,
    "job status doors",
    "job history doors",
    "job list",
    "job log",
  )

  is_link = each(false, true)
  with_last_approvals_due(() => {
    _ = ok("--as fay revise doors --title Doors")
    expect run_command("next init school.json").exit_code == 0
    if is_link {
      move_file("job", "first")
      make_link("first", "job")
    }

    before = all_files().values().sorted()
    (_, result) = tasks.all(
      () => main_host().run_function(() => swap_job("next", is_link) catch e { panic("{e}") }),
      () => {
        _ = tasks.sleep(100ms)
        run_command(command)
      },
    )

    message = "approvals: job was replaced while this command waited, so nothing was done\n"
    expect result == CommandResult { exit_code: 3, stderr: message }
    expect all_files().values().sorted() == before
    expect ok("list") == ""
  })
}
