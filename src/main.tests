// These tests run the real main on a simulated machine. Those of the command line are here, and
// end_to_end/ has a file for each other subject.
import server/scenarios
import ./samples { school_json }
import ./end_to_end/jobs { title_and_scope, with_job }
import ./end_to_end/machine { expect_failure, ok }

pub fn with_machine(scene: fn()) {
  scenarios.run(main, autostart: false, files: [("school.json", school_json)], scene)
}

test "a cost that's refused is refused for what's wrong with it" with scenarios {
  (comma, large) = ("can't have a comma", "is too large")
  places = "has to be a number with at most 2 decimal places"
  costs: List<(Text, Str)> = [
    ("24,000.00", comma),
    ("-1,900", comma),
    ("12,50", comma),
    ("99999999999999999999", large),
    ("-99999999999999999999.50", large),
    ("92233720368547758.08", large),
    ("-92233720368547758.09", large),
    ("9".repeat(400), large),
    ("1e17", large),
    ("1e999", large),
    ("1.005", places),
    ("92233720368547758.001", places),
    ("1e-3", places),
    ("ten", places),
    ("inf", places),
    ("''", places),
  ]

  command = each("propose gate {title_and_scope} --days 0", "revise doors")
  joint = each(" ", "=")
  with_job(() => {
    for (cost, reason) in costs {
      expect_failure("--as fay {command} --cost{joint}{cost}", 2, "--cost {reason} (see --help)")
    }
  })
}

test "the help for approve explains its options" with scenarios {
  with_machine(() => {
    help = ok("approve --help")
    expect help.contains("the revision that you read") and help.contains("a real job requires")
  })
}
