import ./samples { doors, school, school_json, with_contract }
import ./terms { Edits }

fn needed(edits: Edits) -> Text {
  school().needed_roles(doors().edited(edits), Totals {}).map(role => "{role.name}").join(" ")
}

test "cost, trade and schedule each call for their roles" {
  expect needed(Edits { cost: 24_999.99, days: 4 }) == "manager architect"
  expect needed(Edits { cost: 25_000 }) == "manager architect board"
  expect needed(Edits { trade: "fire" }) == "manager architect inspector"
  expect needed(Edits { days: 5 }) == "manager architect principal"
  expect needed(Edits { days: 30 }) == "manager architect principal board"
}

test "credits and saved days count like charges and delays" {
  expect needed(Edits { cost: -24_999.99, days: -4 }) == "manager architect"
  expect needed(Edits { cost: -25_000 }) == "manager architect board"
  expect needed(Edits { days: Int.min_value() }) == "manager architect principal board"
}

test "a total calls for its role when a charge reaches it, and never for a credit" {
  policy = Policy.parse(school_json.replace("cost_at_least", "total_at_least"))
  (cents, cost, is_needed): (Int, Money, Bool) = each(
    (2_499_998, 0.01, false),
    (2_499_999, 0.01, true),
    (0, 25_000, true),
    (-1, 25_000, false),
    (-9_000_000, 1, false),
    (9_000_000, 0, false),
    (9_000_000, -0.01, false),
    (0, -25_000, false),
  )

  roles = policy.needed_roles(Terms { ..doors(), cost }, Totals { cost: cents })
  expect roles.any(role => role.name == "board") == is_needed
}

fn complaint(replacing: Str, by: Str) -> Text {
  _ = Policy.parse(school_json.replace(replacing, by)) catch e { return e.reason }
  "accepted"
}

test "a policy with a mistake is refused" {
  expect complaint("1002", "1001") == "ann shares a name or a uid with someone else"
  expect complaint(`"fay"`, `"ann"`) == "ann shares a name or a uid with someone else"
  expect complaint(`"board"`, `"manager"`) == "the role manager is listed twice"
  expect complaint(`["cho"]`, `["joe"]`).contains("joe, who isn't among the people")
  expect complaint(`["cho"]`, `[]`).contains("held by someone")
  expect complaint(`["days"]`, `[]`).contains("care about a field")
  expect complaint(`"trade": "fire"`, `"trade": "fyre"`).contains("isn't among the trades")
  expect complaint(`["always"]`, `[]`).contains("could need no approval")
  expect complaint(`"general", "electrical", "plumbing", "structural", "fire"`, "")
    == "there has to be a trade"
  expect complaint("practice", "practise").contains("practise")
  expect complaint("25000", "-1").contains("cost_at_least")
  expect complaint(`cost_at_least": 25000`, `total_at_least": -0.01`).contains("total_at_least")
}

test "a contract needs each of its parts, with a real date and no negative amount" {
  expect Policy.parse(with_contract(school_json, each("4200000", "75000"), "0")).uses_totals()
  (before, after) = each(
    (`"sum": 4200000, `, ""),
    (`"contingency": 75000, `, ""),
    (`, "completion": "2027-08-13"`, ""),
    (`"2027-08-13"`, "null"),
    ("4200000", "-0.01"),
    ("75000", "-1"),
    ("75000", "0.001"),
    ("08-13", "02-29"),
    ("08-13", "8-13"),
    ("2027", "0000"),
    ("13", "13T00:00:00Z"),
    (`"sum"`, `"retainage": 5, "sum"`),
  )

  expect Policy.parse(with_contract(school_json, before, after)) fails InvalidPolicy { .. }
}
