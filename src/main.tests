// These tests run the real main on a simulated machine.
import file_details
import server/scenarios { CommandResult, main_host, read_file, run_command, write_file }
import ./samples { school_json }

fn with_machine(scene: fn()) {
  scenarios.run(main, autostart: false, files: [("school.json", school_json)], scene)
}

// Runs a command that has to succeed, and returns what it prints.
fn ok(command: Str) -> Text {
  result = run_command("job {command}")
  expect (result.exit_code, result.stderr) == (0, "")
  result.stdout
}

fn expect_failure(command: Str, exit_code: Int, message: Str) {
  expect run_command("job {command}")
    == CommandResult { exit_code, stderr: "approvals: {message}\n" }
}

fn mode_of(path: Path) -> Int? {
  main_host().run_function(() => file_details.metadata(path, follow: false)?.mode catch _ { none })
}

test "init makes folders that a group can share, and replaces no policy" with scenarios {
  with_machine(() => {
    expect ok("init school.json") == "Set up Maple Street School.\n"
    expect mode_of("job/changes") == 0o3775 and mode_of("job/orders") == 0o3775
    expect mode_of("job/policy.json") == 0o644

    write_file("other.json", school_json.replace("Maple", "Oak"))
    expect_failure("init other.json", 1, "that folder already has another policy")
    expect read_file("job/policy.json") == school_json.utf8()
  })
}

test "init makes nothing from a bad policy" with scenarios {
  with_machine(() => {
    write_file("bad.json", school_json.replace(`"board"`, `"manager"`))
    expect_failure("init bad.json", 2, "the policy has a mistake: the role manager is listed twice")
    expect_failure("init gone.json", 3, "gone.json: no such file or folder")
    expect mode_of("job") is none
  })
}

const doors = "--title 'Gym doors' --scope 'Widen both' --trade general --cost 1900.5 --days 0"

// A practice job, with one change that needs the manager and the architect.
fn with_job(scene: fn()) {
  with_machine(() => {
    _ = ok("init school.json")
    _ = ok("--as fay propose doors {doors}")
    scene()
  })
}

test "status shows a proposal, and who has to approve it" with scenarios {
  with_job(() => {
    write_file("job/changes/doors/quote.json", "not an entry")
    expect mode_of("job/changes/doors") == 0o3775
    expect ok("status doors") == """
      doors, revision 1
        title  Gym doors
        scope  Widen both
        trade  general
        cost   1,900.50
        days   0

      Approvals
        manager    waiting for ann or bob
        architect  waiting for bob

      """
  })
}

test "a bad proposal makes no change" with scenarios {
  with_job(() => {
    expect_failure("--as fay propose doors {doors}", 1, "there's already a change named doors")
    expect_failure("--as joe propose roof {doors}", 1, "the policy has nobody named joe")
    expect_failure("propose roof {doors}", 1, "your account (uid 0) isn't in the policy")
    expect run_command("job --as fay propose ../roof {doors}").exit_code == 2
    for cost in ["1.005", "ten", "1,900", "99999999999999999999"] {
      expect run_command("job --as fay propose roof {doors.replace("1900.5", cost)}").exit_code == 2
    }

    expect_failure("status roof", 1, "there's no change named roof")
  })
}
