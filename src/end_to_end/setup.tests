// Setting a job up, and what happens when its id is lost.
import server/scenarios { read_file, run_command, write_file }
import ../main { with_machine }
import ../samples { school_json }
import ./by_hand { HandWritten, with_hand_written_job }
import ./jobs {
  Writer, as_architect, as_manager, doors, finishing, issue, log_of_two, with_job, with_two_orders,
}
import ./machine {
  all_files, deny, expect_failure, make_link, mode_of, move_file, ok, remove_file, rewrite,
}

test "init makes folders that a group can share, and replaces no policy" with scenarios {
  with_machine(() => {
    expect ok("init school.json") == "Set up Maple Street School.\n"
    expect mode_of("job/changes") == 0o3775 and mode_of("job/orders") == 0o3775
    expect mode_of("job/policy.json") == 0o644

    write_file("other.json", school_json.replace("Maple", "Oak"))
    expect_failure("init other.json", 1, "that folder already has another policy")
    expect read_file("job/policy.json") == school_json.utf8()
  })
}

test "init makes nothing from a bad policy" with scenarios {
  with_machine(() => {
    write_file("bad.json", school_json.replace(`"board"`, `"manager"`))
    expect_failure("init bad.json", 2, "the policy has a mistake: the role manager is listed twice")
    expect_failure("init gone.json", 3, "gone.json: no such file or folder")
    expect mode_of("job") is none
  })
}

test "init doesn't reopen issued changes by replacing a lost orders folder" with scenarios {
  with_job(() => {
    _ = ok(as_manager)
    _ = ok(as_architect)
    move_file("job/orders", "moved")
    expect_failure(
      "init school.json",
      3,
      "job/orders can't be trusted: it has gone missing, though job/changes is there",
    )
    expect_failure(as_architect, 3, "job/orders: no such file or folder")
  })
}

test "init doesn't replace a lost id, and an empty one stops a proposal" with scenarios {
  roof = HandWritten { name: "roof", title: "Roof", scope: "Patch it", cost: 1900 }
  is_emptied = each(false, true)
  with_hand_written_job(school_json, () => {
    roof.write_proposal()
    if is_emptied { write_file("job/id", "") } else { remove_file("job/id") }
    before = all_files()
    stopped =
      run_command(if is_emptied { Writer.proposal.arguments } else { "job init school.json" })
    expect (stopped.exit_code, stopped.stdout) == (3, "") and stopped.stderr.contains("job/id")
    expect all_files() == before
  })
}

test "whatever is run while the id is lost or empty, putting it back mends the job" with scenarios {
  set_time_limit(300s)
  blank: Str? = each(none, "", " \n")

  // Only one file names the id, and that may be out of reach for now.
  witness = each("entry", "order", "cut short", "behind a link", "denied")
  first = each("init school.json", "policy school.json", "--as fay propose gate {doors}", "list")
  with_job(() => {
    entry = "job/changes/doors/0001.json"
    (id, contents) = (read_file("job/id") else panic("no id"), read_file(entry) else panic("none"))
    match witness {
      "order" => {
        _ = ok(as_manager)
        _ = ok(as_architect)
        move_file("job/changes/doors", "archived")
      }
      "cut short" => write_file(entry, contents[..contents.size / 2])
      "behind a link" => {
        move_file("job/changes/doors", "job/doors")
        make_link("../doors", "job/changes/doors")
      }
      "denied" => deny([entry])
      else => {}
    }

    if blank is some(text) { write_file("job/id", text) } else { remove_file("job/id") }
    commands: List<Text> = [
      first,
      "init school.json",
      "--as fay propose roof {doors}",
      "--as ann approve roof manager --revision 1",
      finishing("roof"),
      "status roof",
      "history roof",
      "log",
    ]

    for command in commands {
      before = all_files()
      result = run_command("job {command}")
      if blank is not none or command.starts_with("init") {
        expect result.exit_code == 3 and result.stderr.contains("job/id") and all_files() == before
      }
    }

    deny([])
    if witness == "behind a link" {
      move_file("job/changes/doors", "link")
      move_file("job/doors", "job/changes/doors")
    }

    if witness == "cut short" { write_file(entry, contents) }
    write_file("job/id", id)
    _ = issue("wall", "1")
    for command in ["list", "log"] { expect not ok(command).contains("in doubt") }
  })
}

test "putting an id back mends a job that an earlier build used while it was empty" with scenarios {
  with_two_orders(() => {
    id = read_file("job/id") else panic("no id")
    rewrite("job/orders/0002-attic.json", id.trim(), "")
    expect ok("log") == log_of_two
  })
}

test "a job from before there were ids gets one, whatever else is in its folders" with scenarios {
  with_two_orders(() => {
    id = read_file("job/id") else panic("no id")
    unnamed = each("", `"job_id": null,`, `"job_id": "",`)
    for path, contents in all_files() {
      write_file(path, contents.replace("\"job_id\": \"{id.trim()}\",", unnamed))
    }

    remove_file("job/id")
    for stray in ["changes/notes", "changes/wall/0001.json", "orders/README.txt"] {
      write_file("job/{stray}", "not an entry")
    }

    write_file("job/changes/doors/quote.json", `{"job_id": "a supplier's"}`)
    _ = ok("init school.json")
    expect read_file("job/id") is some(new_id) and new_id != id and not new_id.is_blank()
    _ = ok(as_manager)
    expect ok(as_architect).starts_with("CHANGE ORDER 3 ")
  })
}
