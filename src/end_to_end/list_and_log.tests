// The list of changes and the log of orders.
import file_details
import server/scenarios { main_host, run_command, write_file }
import ../main { with_machine }
import ../terms { Name }
import ./jobs { as_architect, as_manager, doors, log_of_two, propose, with_job, with_two_orders }
import ./machine { make_link, mode_of, move_file, ok, rewrite }

test "list shows where each change stands, even beside a damaged one" with scenarios {
  with_job(() => {
    _ = ok("--as fay propose roof {doors.replace("1900.5", "-25000")}")
    _ = ok(as_manager)
    _ = ok(as_architect)
    expect ok("list") == """
      doors  Gym doors    1,900.50  order 1
      roof   Gym doors  -25,000.00  needs manager, architect, board

      """

    write_file("job/changes/roof/0002.json", "")
    listed = run_command("job list")
    expect listed.exit_code == 3
    expect listed.stdout.contains("order 1") and listed.stdout.contains("can't be read")
  })
}

test "list reports a plain file in changes as a change that can't be read" with scenarios {
  with_job(() => {
    _ = propose("roof", "1900")
    write_file("job/changes/paving", "Moved to the big disk.\n")
    listed = run_command("job list")
    expect listed.exit_code == 3 and listed.stdout == """
      doors   Gym doors  1,900.50  needs manager, architect
      paving                       can't be read (status says why)
      roof    Work       1,900.00  needs manager, architect

      """
  })
}

test "the log of a new job has only its heading" with scenarios {
  with_machine(() => {
    _ = ok("init school.json")
    expect ok("log")
      == "order  issued  change  title  cost  days  total\n\nOpen changes: 0, costing 0.00\n"
  })
}

test "the log lists archived orders too, and writes nothing" with scenarios {
  with_two_orders(() => {
    expect ok("log") == log_of_two
    move_file("job/changes/roof", "archived")
    move_file("job/orders/.issued-0002", "marker")
    expect ok("log") == log_of_two and mode_of("job/orders/.issued-0002") is none

    rewrite("job/policy.json", "25000", "100")
    expect ok("log") == log_of_two.replace("24,999.00\n", "24,999.00  in doubt\n")
  })
}

test "the log names a change that can't be read, and still prints" with scenarios {
  with_two_orders(() => {
    _ = propose("wall", "7")
    damaged = each("wall", "roof")
    write_file("job/changes/{damaged}/0001.json", "")
    logged = run_command("job log")
    expect logged.exit_code == 3 and logged.stderr.count("\n") == 1
    expect logged.stderr.starts_with("approvals: {damaged} can't be read: job/changes/{damaged}/")
    open = if damaged == "wall" { "1, costing 1,900.50" } else { "2, costing 1,907.50" }
    expect logged.stdout == log_of_two.replace("1, costing 1,900.50", open)
  })
}

test "list and log report a change just if status can't read it, whatever is in its place"
    with scenarios {
  change: Name = each("doors", "roof", "wall")  // One is open, one issued and one never proposed.
  kind = each("nothing", "file", "folder", "pipe", "link", "broken link")
  with_two_orders(() => {
    path: Path = "job/changes/{change}"
    if change != "wall" { move_file(path, "job/moved") }
    match kind {
      "file" => write_file("job/changes/{change}", "")
      "folder" => write_file("job/changes/{change}/quote.txt", "")
      "pipe" =>
        main_host().run_function(() => file_details.make_pipe(path, 0o644) catch e { panic("{e}") })
      "link" => make_link(if change == "wall" { "doors" } else { "../moved" }, path)
      "broken link" => make_link("nowhere", path)
      else => {}
    }

    write_file("job/changes/README.txt", "No change could have this name.")
    is_unreadable = kind != "nothing"
    expect run_command("job status {change}").exit_code == if is_unreadable { 3 } else { 1 }

    (listed, logged) = (run_command("job list"), run_command("job log"))
    exit_code = if is_unreadable { 3 } else { 0 }
    expect listed.exit_code == exit_code and logged.exit_code == exit_code
    expect listed.stdout.contains(change) == is_unreadable and listed.stdout.contains("order 2")
    expect logged.stderr.starts_with("approvals: {change} can't be read: ") == is_unreadable
    open = if change == "doors" { "0, costing 0.00" } else { "1, costing 1,900.50" }
    expect logged.stdout == log_of_two.replace("1, costing 1,900.50", open)
  })
}
