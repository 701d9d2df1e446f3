import ./samples { doors, school, school_json }
import ./terms { Edits }

fn needed(edits: Edits) -> Text {
  school().needed_roles(doors().edited(edits)).map(role => "{role.name}").join(" ")
}

test "cost, trade and schedule each call for their roles" {
  expect needed(Edits { cost: 24_999.99, days: 4 }) == "manager architect"
  expect needed(Edits { cost: 25_000 }) == "manager architect board"
  expect needed(Edits { trade: "fire" }) == "manager architect inspector"
  expect needed(Edits { days: 5 }) == "manager architect principal"
  expect needed(Edits { days: 30 }) == "manager architect principal board"
}

test "credits and saved days count like charges and delays" {
  expect needed(Edits { cost: -24_999.99, days: -4 }) == "manager architect"
  expect needed(Edits { cost: -25_000 }) == "manager architect board"
  expect needed(Edits { days: Int.min_value() }) == "manager architect principal board"
}

fn complaint(replacing: Str, by: Str) -> Text {
  _ = Policy.parse(school_json.replace(replacing, by)) catch e { return e.reason }
  "accepted"
}

test "a policy with a mistake is refused" {
  expect complaint("1002", "1001") == "ann shares a name or a uid with someone else"
  expect complaint(`"fay"`, `"ann"`) == "ann shares a name or a uid with someone else"
  expect complaint(`"board"`, `"manager"`) == "the role manager is listed twice"
  expect complaint(`["cho"]`, `["joe"]`).contains("joe, who isn't among the people")
  expect complaint(`["cho"]`, `[]`).contains("held by someone")
  expect complaint(`["days"]`, `[]`).contains("care about a field")
  expect complaint(`"trade": "fire"`, `"trade": "fyre"`).contains("isn't among the trades")
  expect complaint(`["always"]`, `[]`).contains("could need no approval")
  expect complaint(`"general", "electrical", "plumbing", "structural", "fire"`, "")
    == "there has to be a trade"
  expect complaint("practice", "practise").contains("practise")
  expect complaint("25000", "-1").contains("cost_at_least")
}
