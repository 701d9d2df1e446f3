// The commands and the ready-made jobs that tests of several subjects share.
import server/scenarios { write_file }
import ../main { with_machine }
import ../samples { school_json, with_contract }
import ./machine { ok }

pub const doors = "--title 'Gym doors' --scope 'Widen both' --trade general --cost 1900.5 --days 0"

pub const doors_fingerprint = "4eb69ed99a8e745de511d6ef986e3f13"

pub const as_manager = "--as ann approve doors manager --revision 1"

pub const as_architect = "--as bob approve doors architect --revision 1"

// A practice job, with one change that needs the manager and the architect.
pub fn with_job(scene: fn()) {
  with_machine(() => {
    _ = ok("init school.json")
    _ = ok("--as fay propose doors {doors}")
    scene()
  })
}

// Two changes, doors and roof, that each lack only the architect.
pub fn with_last_approvals_due(scene: fn()) {
  with_job(() => {
    _ = ok(as_manager)
    _ = ok("--as fay propose roof {doors}")
    _ = ok("--as ann approve roof manager --revision 1")
    scene()
  })
}

pub table Writer | arguments: Str {
  last_approval  | "job --as bob approve doors architect --revision 1"
  other_order    | "job --as bob approve roof architect --revision 1"
  new_scope      | "job --as fay revise doors --scope 'Widen one'"
  new_cost       | "job --as fay revise doors --cost 30000"
  new_title      | "job --as fay revise doors --title Doors"
  withdrawal     | "job --as ann withdraw doors manager"
  proposal       | "job --as fay propose wall --title Wall --scope Paint --trade fire --cost 1 --days 1"
}

pub const reads: List<Text> = ["job list", "job status doors"]

pub const title_and_scope = "--title Work --scope Some --trade general"

pub fn propose(change: Str, cost: Str, days: Int = 0) -> Text {
  ok("--as fay propose {change} {title_and_scope} --cost {cost} --days {days}")
}

// Leaves a change that lacks the architect, and any role that isn't always needed.
pub fn start(change: Str, cost: Str, days: Int = 0) {
  _ = propose(change, cost, days)
  _ = ok("--as ann approve {change} manager --revision 1")
}

pub fn finishing(change: Str) -> Text { "--as bob approve {change} architect --revision 1" }

pub fn issue(change: Str, cost: Str, days: Int = 0) -> Text {
  start(change, cost, days)
  ok(finishing(change))
}

// The board is needed once the total reaches 25,000, and not for a change's own cost.
pub fn use_total_limit() {
  write_file("new.json", school_json.replace("cost_at_least", "total_at_least"))
  _ = ok("policy new.json")
}

pub fn use_contingency(amount: Str) {
  write_file("new.json", with_contract(school_json, "75000", amount))
  _ = ok("policy new.json")
}

// Doors is still open.
pub fn with_two_orders(scene: fn()) {
  with_job(() => {
    _ = issue("roof", "24999", 2)
    _ = issue("attic", "-0.5", -1)
    scene()
  })
}

pub const log_of_two = """
  order  issued      change  title       cost  days      total
      1  2027-03-01  roof    Work   24,999.00     2  24,999.00
      2  2027-03-01  attic   Work       -0.50    -1  24,998.50

  Open changes: 1, costing 1,900.50

  """
