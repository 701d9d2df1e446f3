// Writes a practice job's files without the program, as an earlier build or a forger would have.
// They have no receipts, and their dates are days of January 2027.
import server/scenarios { write_file }
import ../main { with_machine }
import ../samples { person }
import ../terms { Money }

pub const hand_written_id = "c2a733c2-888a-48d1-ac9d-aea90871c5b5"

// A job that has this policy, and no changes yet.
pub fn with_hand_written_job(policy: [u8], scene: fn()) {
  with_machine(() => {
    write_file("job/policy.json", policy)
    write_file("job/id", "{hand_written_id}\n")
    write_file("job/orders/README.txt", "Orders go here.\n")
    scene()
  })
}

// A change's name, and the values of one of its revisions.
pub data HandWritten {
  name: Text,
  title: Text,
  scope: Text,
  trade: Text = "general",
  cost: Money,
  days: Int = 0,
}

// One of an order's approvals.
pub data Signed { role: Text, by: Text, day: Int, fields: List<Text> }

// All that the example policy's manager cares about.
pub const manager_fields: List<Text> = ["scope", "trade", "cost", "days"]

fn by_and_at(name: Str, day: Int) -> Text {
  """
    "by": \{"name": "{name}", "uid": {person(name).uid}}, "at": "2027-01-0{day}T09:00:00Z"
    """
}

// A field with its value, as a member of a JSON object.
fn HandWritten.member(self, field: Str) -> Text {
  value = match field {
    "title" => "\"{@title}\""
    "scope" => "\"{@scope}\""
    "trade" => "\"{@trade}\""
    "cost" => "{@cost}"
    "days" => "{@days}"
    else => panic("no such field")
  }

  "\"{field}\": {value}"
}

fn HandWritten.terms(self) -> Text {
  members = ["title", "scope", "trade", "cost", "days"].map(field => @member(field))
  "\{{members.join(", ")}}"
}

fn HandWritten.values(self, fields: [Text]) -> Text {
  "[{fields.map(field => "\{{@member(field)}}").join(", ")}]"
}

fn HandWritten.entry(self, position: Int, by: Str, action: Str, order: Str = "null") -> Text {
  """
    \{"job_id": "{hand_written_id}", "is_practice": true, "change": "{@name}",
      "position": {position}, "entry": \{{by}, "action": \{{action}}}, "order": {order}}
    """
}

pub fn HandWritten.revision(self) -> Text { "\"revised\": {@terms()}" }

pub fn HandWritten.approval(self, role: Str, fields: [Text]) -> Text {
  "\"approved\": [\"{role}\", {@values(fields)}]"
}

// Each entry is a person and an action. They're a day apart.
pub fn HandWritten.write_history(self, entries: [(Str, Text)], first_day: Int = 2) {
  for earlier, (name, action) in entries {
    entry = @entry(earlier + 1, by_and_at(name, first_day + earlier), action)
    write_file("job/changes/{@name}/000{earlier + 1}.json", entry)
  }
}

pub fn HandWritten.write_proposal(self) { @write_history([("fay", @revision())]) }

// The latest of the approvals issues it, and follows the proposal and the others.
pub fn HandWritten.write_order(self, number: Int, approvals: [Signed]) {
  listed = approvals.map(given => {
    by = by_and_at(given.by, given.day)
    "\{\"role\": \"{given.role}\", {by}, \"values\": {@values(given.fields)}}"
  })

  order = """
    \{"number": {number}, "job": "Maple Street School", "is_practice": true, "change": "{@name}",
      "revision": 1, "terms": {@terms()}, "approvals": [{listed.join(", ")}]}
    """

  last = approvals.max_by(given => given.day) else panic("an order has an approval")
  action = @approval(last.role, last.fields)
  issuing = @entry(approvals.size + 1, by_and_at(last.by, last.day), action, order)
  write_file("job/orders/000{number}-{@name}.json", issuing)
  write_file("job/orders/.issued-000{number}", "")
}
