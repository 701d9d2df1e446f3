// Proposing a change.
import io
import server/scenarios { main_host, run_command, write_file }
import ../main { with_machine }
import ./jobs { doors, propose, with_job }
import ./machine { expect_failure, mode_of, move_file, ok }

test "status shows a proposal, and who has to approve it" with scenarios {
  with_job(() => {
    write_file("job/changes/doors/quote.json", "not an entry")
    expect mode_of("job/changes/doors") == 0o3775
    expect ok("status doors") == """
      doors, revision 1, fingerprint 4eb69ed99a8e745de511d6ef986e3f13
        title  Gym doors
        scope  Widen both
        trade  general
        cost   1,900.50
        days   0

      Approvals
        manager    waiting for ann or bob
        architect  waiting for bob

      """
  })
}

test "a bad proposal makes no change" with scenarios {
  with_job(() => {
    expect_failure("--as fay propose doors {doors}", 1, "there's already a change named doors")
    expect_failure("--as joe propose roof {doors}", 1, "the policy has nobody named joe")
    expect_failure("propose roof {doors}", 1, "your account (uid 0) isn't in the policy")
    expect run_command("job --as fay propose ../roof {doors}").exit_code == 2
    for cost in ["1.005", "ten", "1,900", "99999999999999999999"] {
      expect run_command("job --as fay propose roof {doors.replace("1900.5", cost)}").exit_code == 2
    }

    expect_failure("status roof", 1, "there's no change named roof")
  })
}

test "a proposal is told of another change only if there's one, or else what's in its way"
    with scenarios {
  (file, is_a_change): (Str?, Bool) = each(
    (none, false),
    ("fence", false),
    ("fence/quote.txt", false),
    ("fence/0001.json", true),
    ("fence/0002.json", true),
  )

  has_receipt = each(false, true)
  with_job(() => {
    if has_receipt {
      _ = propose("fence", "500")
      move_file("job/changes/fence", "archived")
    }

    if file is some(path) {
      write_file("job/changes/{path}", "500.00\n")
    } else {
      main_host().run_function(() => io.make_folders("job/changes/fence") catch e { panic("{e}") })
    }

    message = if is_a_change or has_receipt {
      "there's already a change named fence"
    } else {
      "job/changes/fence is in the way, though it has no entries"
    }

    expect_failure("--as fay propose fence {doors}", 1, message)
  })
}

test "a credit calls for the roles that its size, trade and days do" with scenarios {
  terms = "--title 'Fire alarm' --scope 'Omit the new panel' --trade fire --cost -25000 --days 5"
  with_machine(() => {
    expect ok("init school.json") == "Set up Maple Street School.\n"
    expect ok("--as fay propose alarm {terms}") == """
      alarm, revision 1, fingerprint 977b02e8982642f71c2d4c13a576d176
        title  Fire alarm
        scope  Omit the new panel
        trade  fire
        cost   -25,000.00
        days   5

      Approvals
        manager    waiting for ann or bob
        architect  waiting for bob
        inspector  waiting for cho
        principal  waiting for dee
        board      waiting for dee or eli

      """
  })
}
