// A real job, shared by several accounts, some of whose owners meddle with its files.
import file_details
import json { Json }
import random
import system { FakeDisk }
import unix { FakeProcess }
import ./change { Action, Approval, Entry }
import ./model { Model, Move, Rulebook }
import ./reports
import ./samples { doors, entry, person, reading, school_json }
import ./setup { init }
import ./terms { Edits }

with Process = FakeProcess.new(), Fs, Disk, FileInfo, FileControl = FakeDisk.new()

fn log_in(name: Str) { use_account(person(name).uid) }

fn use_account(uid: Int) {
  Process.own_user = uid
  Fs.user = uid
}

fn ask(name: Str, request: Request, change: Name = "doors") -> ChangeState {
  log_in(name)
  submit("job", change, request, none).step.after
}

// An approval of the sample terms, as they were proposed.
fn approve(role: Name) -> Request { :approve(role, reading(1, doors())) }

fn state_of(change: Name) -> ChangeState { Job.open_to_read("job").read_change(change) }

fn status_of(change: Name) -> Text {
  var job = Job.open_to_read("job")
  earlier = job.totals_before(change)
  reports.status(job.policies, job.read_change(change), earlier)
}

fn real_json() -> List<u8> { school_json.replace(`"practice": true,`, "") }

// Leaves a change that lacks only the architect.
fn start(change: Name) {
  log_in("fay")
  _ = init("job", real_json())
  _ = propose("job", change, doors(), none)
  _ = ask("ann", approve("manager"), change)
}

fn issue(change: Name) -> ChangeState {
  start(change)
  ask("bob", approve("architect"), change)
}

fn rewrite(path: Str, replacing: Str, by: Str) {
  contents = Fs.files.get(path) else panic("no such file")
  Fs.files[path] = contents.replace(replacing, by)
}

test "people are their accounts, and an order reads back as it was issued" {
  issued = issue("doors")
  order = issued.order else panic("the set is complete")
  expect order.approvals.map(approval => approval.by) == [person("ann"), person("bob")]
  expect not order.is_practice and state_of("doors").order == order
}

// `list` and `log` read every change, and each sync may have to wait for a busy disk.
test "an issued change is read without a sync" {
  _ = issue("doors")
  job = Job.open_to_read("job")
  syncs_and_writes = Fs.changes_tried
  expect job.read_change("doors").order is not none
  expect Fs.changes_tried == syncs_and_writes
}

test "a real order is still real once its job is used for practice" {
  issued = issue("doors")
  Fs.files["job/policy.json"] = school_json
  expect state_of("doors").order == issued.order
  expect status_of("doors").contains("Note: by today's policy, this is a practice job.")
}

test "an approval that was practice doesn't count for real, though its own account gave it" {
  log_in("fay")
  _ = init("job", school_json)
  _ = propose("job", "doors", doors(), none)
  _ = ask("ann", approve("manager"))

  Fs.files["job/policy.json"] = real_json()
  expect ask("bob", approve("architect")) fails Damage { problem: "it was only practice", .. }
}

// Edits the policy to make the job a practice one or a real one, and returns whether it's real.
fn choose_mode() -> Bool {
  is_real = each(true, false)
  Fs.files["job/policy.json"] = if is_real { real_json() } else { school_json }
  is_real
}

test "a change shows a real order just when every step toward it was real" {
  log_in("fay")
  _ = init("job", school_json)
  var was_real: List<Bool> = [choose_mode()]
  _ = propose("job", "doors", doors(), none)

  steps: List<(Str, Request)> = [
    ("fay", :revise(Edits { days: 1 })),
    ("ann", :approve("manager", reading(2, Terms { ..doors(), days: 1 }))),
    ("bob", :approve("architect", reading(2, Terms { ..doors(), days: 1 }))),
  ]

  for (name, request) in steps {
    was_real.push(choose_mode())
    _ = ask(name, request) catch Damage(_) { break }
  }

  // The issuer may take the stamp off, since the order's file is theirs.
  order = "job/orders/0001-doors.json"
  if Fs.files.has(order) and each(false, true) {
    rewrite(order, "true,\n    \"change\"", "false,\n    \"change\"")
  }

  _ = choose_mode()
  is_shown_as_real = (state_of("doors").order?.is_practice == false) catch Damage(_) { false }
  expect is_shown_as_real == was_real.all(is_real => is_real)
}

// Removes the files in changes/ that fay owns, as its sticky bit lets her.
fn cover_tracks() {
  changes = io.Folder.open_to_edit("job/changes")
  for name in changes.list_names() {
    metadata = file_details.metadata_in(changes, name) else continue
    if metadata.kind is :file and metadata.user == person("fay").uid { changes.remove(name) }
  }
}

test "an approval of what was read doesn't go on another proposal of the same name" {
  log_in("fay")
  _ = init("job", real_json())
  _ = propose("job", "doors", doors(), none)
  io.remove_tree("job/changes/doors")
  cover_tracks()
  _ = propose("job", "doors", Terms { ..doors(), cost: 24_000 }, none)
  expect ask("ann", approve("manager")) fails Refusal(_)
}

test "nobody can act as someone else" {
  start("doors")
  expect submit("job", "doors", approve("architect"), "bob") fails :not_a_practice_job
}

test "an undo, even one that's written by hand, doesn't bring back what was withdrawn" {
  start("doors")
  _ = ask("ann", :withdraw("manager"))
  _ = ask("fay", :revise(Edits { cost: 1 }))
  if each(true, false) { _ = ask("fay", :undo(2)) } else { write_entry("fay", 5, :undid(2)) }

  after = ask("bob", approve("architect"))
  expect after.change.terms == doors() and after.order is none
}

test "an approval that someone else could have written isn't believed" {
  start("doors")
  approval: Path = "job/changes/doors/0002.json"
  if each(true, false) {
    file_details.chmod(approval, 0o664)
  } else {
    Fs.user = 0
    file_details.chown(approval, person("fay").uid, none)
  }

  expect ask("bob", approve("architect")) fails Damage {
    problem: "someone other than ann could have written it",
    ..,
  }
}

fn give(path: Path, uid: Int) {
  use_account(0)
  file_details.chown(path, uid, none)
}

test "a policy that a member left in the job's folder isn't taken as its owner's" {
  log_in("fay")
  io.make_folders("job")
  io.save("job/policy.json", real_json())
  give("job/policy.json", person("bob").uid)

  log_in("fay")
  expect init("job", real_json()) fails Damage { path: "job/policy.json", .. }
  expect propose("job", "doors", doors(), none) fails Damage { path: "job/policy.json", .. }
}

test "init mends the mode of a folder that it had only just made" {
  log_in("fay")
  io.make_folders("job/orders")
  file_details.chmod("job/orders", 0o775)
  expect issue("doors").order?.number == 1
}

test "a real job is used just when nobody but its owner or root controls its parts" {
  start("doors")
  job = io.Folder.open_to_edit("job")
  part = each("", "policy.json", "id", "changes", "orders")
  is_folder = job.stat(part)?.kind == :folder
  owner = if part == "" { person("fay").uid } else { each(person("fay").uid, 0, person("bob").uid) }
  (mode, is_safe) = each(
    (0o755, true),
    (0o775, false),
    (0o757, false),
    (0o1775, is_folder),  // Others can add to a sticky folder, but can't replace what's there.
  )

  use_account(0)
  file_details.set_metadata(job, part, mode: mode, user: owner)
  if is_safe and owner != person("bob").uid {
    expect state_of("doors").order is none
  } else {
    expect state_of("doors") fails Damage { .. }
    expect ask("bob", approve("architect")) fails Damage { .. }
  }
}

test "an approval is no good in another change, or later in its own" {
  start("doors")
  start("roof")
  to: Name = each("doors", "roof")
  io.copy_file("job/changes/roof/0002.json", "job/changes/{to}/0003.json")
  expect state_of(to) fails Damage { .. }
}

test "the approvals of an issued change don't give a second order in another job" {
  _ = issue("doors")
  io.rename("job", "maple")
  log_in("fay")
  _ = init("job", real_json().replace("Maple", "Oak"))

  io.rename("maple/changes/doors", "job/changes/doors")
  expect ask("bob", approve("architect")) fails Damage { problem: "it belongs to another job", .. }
}

// The file that a change's entry at this position is in, if the third one issued it.
fn place(job: Str, change: Name, position: Int) -> Path {
  if position < 3 { return "./{job}/changes/{change}/{entry_file(position)}" }
  "./{job}/orders/{order_file(if change == "doors" { 1 } else { 2 }, change)}"
}

test "an entry is believed only where it was made, however alike the jobs are" {
  changes: [Name; 2] = ["doors", "roof"]
  for change in changes { _ = issue(change) }
  io.rename("job", "twin")
  for change in changes { _ = issue(change) }

  from = (each("job", "twin"), changes[each(0, 1)], each(1..=3))
  position = each(1..=3)
  file_details.make_hard_link(place(from.0, from.1, from.2), "moved")  // It keeps its owner.
  io.rename("moved", place("job", "doors", position))
  if from == ("job", "doors", position) {
    expect state_of("doors").order?.number == 1
  } else {
    expect state_of("doors") fails Damage { .. }
  }
}

test "a job from before there were ids carries on, and gets one from init" {
  log_in("fay")
  _ = init("job", real_json())
  io.remove("job/id")
  _ = propose("job", "doors", doors(), none)

  _ = init("job", real_json())
  _ = ask("ann", approve("manager"))
  expect ask("bob", approve("architect")).order?.number == 1

  io.remove("job/id")
  expect state_of("doors") fails Damage { path: "job/changes/doors/0002.json", .. }
}

test "an order that was altered isn't shown" {
  _ = issue("doors")
  (before, after) = each(
    ("900", "9000"),
    ("Gym doors", "Pool"),
    (`"ann"`, `"eli"`),
    (`"number": 1`, `"number": 2`),
    (`"revision": 1`, `"revision": 2`),
    ("}", ""),
  )

  rewrite("job/orders/0001-doors.json", before, after)
  expect state_of("doors") fails Damage { path: "job/orders/0001-doors.json", .. }
}

// Writes an entry of doors under its author's own account, as the program never would have.
fn write_entry(name: Str, position: Int, action: Action) {
  write_entry_as(person(name), position, action)
}

fn write_entry_as(by: Person, position: Int, action: Action) {
  use_account(by.uid)
  written = Entry { by, at: Moment.epoch(), action }
  saved = SavedEntry { change: "doors", position, entry: written, order: none }
  io.remove("job/changes/doors/{entry_file(position)}")
  io.save_new("job/changes/doors/{entry_file(position)}", json.encode(saved))
}

test "an entry that no command could have made isn't believed" {
  start("doors")
  action: Action = each(
    :withdrew("manager"),
    :withdrew("board"),
    :revised(doors()),
    :undid(1),
    :undid(2),
    :approved("architect", []),
    :approved("architect", [:scope("Widen one")]),
  )

  write_entry("bob", 3, action)
  expect state_of("doors") fails Damage { path: "job/changes/doors/0003.json", .. }
}

test "a history has to begin with a proposal, and have no gap" {
  start("doors")
  write_entry("ann", 4, :withdrew("manager"))
  expect state_of("doors") fails Damage {
    path: "job/changes/doors/0004.json",
    problem: "0003.json should have come next",
  }

  io.remove("job/changes/doors/0004.json")
  write_entry("fay", 1, :withdrew("manager"))
  expect state_of("doors") fails Damage { problem: "it isn't a proposal", .. }
}

test "a proposer can't bring an approval back by removing its withdrawal" {
  start("roof")
  _ = ask("ann", :withdraw("manager"), "roof")
  io.remove("job/changes/roof/0003.json")
  expect ask("bob", approve("architect"), "roof") fails Damage {
    path: "job/changes/roof/0003.json",
    ..,
  }
}

test "a change is damaged while others' entries are gone or replaced, until they're put back" {
  start("doors")
  start("roof")
  later: List<(Str, Request)> = [
    ("fay", :revise(Edits { title: "Doors" })),
    ("ann", :withdraw("manager")),
    ("bob", approve("architect")),
    ("cho", :revise(Edits { scope: "Widen one" })),
  ]

  for (name, request) in later[..each(0, 2, 3, 4)] { _ = ask(name, request) }
  before = state_of("doors")

  // fay takes any of the entries, and may fill their places with revisions of her own.
  taken = List.filled_by(before.change.history.size, at => at + 1).filter(_ => each(false, true))
  is_replaced = each(false, true)
  for position in taken {
    io.rename("job/changes/doors/{entry_file(position)}", "./{position}")
    revised = Terms { ..doors(), title: "Doors {position}" }
    if is_replaced { write_entry("fay", position, :revised(revised)) }
  }

  cover_tracks()
  is_readable = (state_of("doors").order is none) catch failure {
    expect failure is Damage(_) | io.Error(_)
    false
  }

  expect is_readable == taken.is_empty()
  expect ask("bob", approve("architect"), "roof").order?.number == 1

  for position in taken {
    io.rename("./{position}", "job/changes/doors/{entry_file(position)}")
  }

  expect state_of("doors") == before
}

test "removing an entry revives no approval once its approver is told there's none to withdraw" {
  start("doors")
  if each(true, false) {
    write_entry("ann", 3, :withdrew("manager"))  // Her first try was killed just after this.
  } else {
    _ = ask("fay", :revise(Edits { cost: 1 }))
    _ = ask("fay", :revise(Edits { cost: 2 }))
  }

  expect ask("ann", :withdraw("manager")) fails :nothing_to_withdraw(_)
  for position in 3..=4 { io.remove("job/changes/doors/{entry_file(position)}") }
  cover_tracks()
  expect ask("bob", approve("architect")) fails Damage { .. }
}

test "a proposer can't remove the withdrawal of a canceled approval, so as to undo the revision" {
  start("doors")
  _ = ask("fay", :revise(Edits { cost: 1 }))
  _ = ask("ann", :withdraw("manager"))
  io.remove("job/changes/doors/0004.json")
  cover_tracks()
  expect ask("fay", :undo(2)) fails Damage { path: "job/changes/doors/0004.json", .. }
}

// fay removes the third entry of doors and her own files, and bob tries to issue it.
fn expect_withdrawal_to_stay() {
  io.remove("job/changes/doors/0003.json")
  cover_tracks()
  expect ask("bob", approve("architect")) fails Damage { path: "job/changes/doors/0003.json", .. }
}

test "a planted receipt isn't relied on, and doesn't keep a withdrawal from getting its own" {
  start("doors")
  write_entry("ann", 3, :withdrew("manager"))
  log_in("fay")
  io.save_new("job/changes/{Receipt.of(state_of("doors").change, person("ann").uid).file()}", [])
  expect ask("ann", :withdraw("manager")) fails :nothing_to_withdraw(_)
  expect_withdrawal_to_stay()
}

test "a planted draft doesn't stop a withdrawal, or its receipt" {
  start("doors")
  planted = each("job/changes/.draft-1001", "job/changes/doors/.draft-1001")
  Fs.user = person("fay").uid
  Fs.write_file(planted, [])
  Fs.denied = [planted]  // The folder is sticky, so ann can't remove it.
  expect ask("ann", :withdraw("manager")).change.approvals.is_empty()

  Fs.denied = []
  expect_withdrawal_to_stay()
}

test "an open change's name stays taken when its folder goes" {
  start("doors")
  io.remove_tree("job/changes/doors")
  cover_tracks()
  expect propose("job", "doors", doors(), none) fails :name_is_taken(_)
  expect state_of("doors") fails :unknown_change(_)
  expect Job.open_to_read("job").change_names().is_empty()
}

// Writes an order for doors by hand, with this last entry and the approvals of these roles.
fn write_order(name: Str, action: Action, roles: Str) {
  var change = state_of("doors").change
  position = change.history.size + 1
  last = entry(name, action)
  change.add(last) catch _ {}  // A forger needn't stop at an impossible entry.
  approvals =
    roles.words().filter_map(role => change.approvals.first_where(given => given.role == role))

  log_in(name)
  order = ForgedOrder { revision: change.revisions.size, terms: change.terms, approvals }
  io.save_new("job/orders/0001-doors.json", json.encode(Forgery { position, entry: last, order }))
}

// These are laid out as SavedEntry and Order are, but have no rules.
data Forgery is Json { change: Name = "doors", position: Int, entry: Entry, order: ForgedOrder }

data ForgedOrder {
  number: Int = 1,
  job: Text = "Maple Street School",
  is_practice: Bool = false,
  change: Name = "doors",
  revision: Int,
  terms: Terms,
  approvals: List<Approval>,
}

fn as_architect() -> Action { :approved("architect", [:scope("Widen both")]) }

test "an order that's written by hand just as it would have been issued is believed" {
  start("doors")
  write_order("bob", as_architect(), "manager architect")
  status = status_of("doors")
  expect status.starts_with("CHANGE ORDER 1\n") and not status.contains("Note")
}

test "an order that's written by hand can't take a withdrawal's place" {
  start("doors")
  write_order("bob", as_architect(), "manager architect")
  io.rename("job/orders/0001-doors.json", "ready")
  _ = ask("ann", :withdraw("manager"))

  io.remove("job/changes/doors/0003.json")
  io.rename("ready", "job/orders/0001-doors.json")
  expect state_of("doors") fails Damage { path: "job/changes/doors/0003.json", .. }
}

test "an order that only another policy could have given is shown as in doubt" {
  start("doors")
  (name, roles, lacking) = each(
    ("bob", "architect", "manager"),  // Ann's approval is in the history, but not on the order.
    ("fay", "manager architect", "architect"),
  )

  write_order(name, as_architect(), roles)
  expect status_of("doors").contains("still need approval as {lacking}.\nEither")
}

fn history_of(change: Name) -> Text {
  job = Job.open_to_read("job")
  reports.history(job.policies, job.read_change(change).change)
}

test "an approval that's written in someone else's name isn't shown without a warning" {
  start("doors")
  write_entry_as(Person { name: "eli", uid: person("fay").uid }, 3, :approved("board", [:days(0)]))
  expect history_of("doors").ends_with("  Note: today's policy doesn't list eli (uid 1006).\n")

  write_order("bob", as_architect(), "manager architect board")
  expect status_of("doors").contains("eli (uid 1006) doesn't count as board.\nEither")
}

test "history warns of just those entries whose name and account don't go together" {
  start("doors")
  name: Name = each("ann", "fay", "joe")
  by = Person { name, uid: each(1001, 1006, 1007) }
  action: Action =
    each(:revised(Terms { ..doors(), days: 1 }), as_architect(), :withdrew("manager"))
  if action is :withdrew(_) and not by.is_same_as(person("ann")) { return }  // That's damage.

  write_entry_as(by, 3, action)
  is_listed = by == person("ann") or by == person("fay")
  expect history_of("doors").count("Note:") == if is_listed { 0 } else { 1 }
}

test "an order that no policy could have given isn't believed" {
  start("doors")
  write_entry("dee", 3, :approved("principal", [:days(0)]))
  (name, action, roles): (Str, Action, Str) = each(
    ("fay", :withdrew("manager"), ""),
    ("fay", :withdrew("manager"), "manager"),
    ("fay", :revised(Terms { ..doors(), title: "Pool" }), ""),
    ("dee", :withdrew("principal"), "manager"),
    ("bob", as_architect(), "manager"),
    ("bob", as_architect(), "manager architect architect"),
  )

  write_order(name, action, roles)
  expect state_of("doors") fails Damage { path: "job/orders/0001-doors.json", .. }
}

test "an entry that's moved among the orders doesn't become one" {
  start("doors")
  write_entry("bob", 3, as_architect())  // It has no receipt, which would give the move away first.
  io.rename("job/changes/doors/0003.json", "job/orders/0001-doors.json")
  expect state_of("doors") fails Damage { problem: "it holds no order", .. }
}

test "a change whose folder was archived keeps its name and its number" {
  _ = issue("doors")
  io.remove_tree("job/changes/doors")
  expect propose("job", "doors", doors(), none) fails :name_is_taken(_)
  expect issue("roof").order?.number == 2
}

test "an archived order is counted only if its own file can be believed" {
  _ = issue("doors")
  io.remove_tree("job/changes/doors")
  order = "job/orders/0001-doors.json"
  var job = Job.open_to_read("job")
  expect job.read_order(1).order.terms == doors()

  match each(0..6) {
    0 => give("job/orders/0001-doors.json", person("fay").uid)
    1 => rewrite(order, `"job_id": "`, `"job_id": "other-`)
    2 => rewrite(order, `"is_practice": false`, `"is_practice": true`)
    3 => rewrite(order, `"number": 1`, `"number": 2`)
    4 => rewrite(order, "\"doors\",\n  \"position", "\"roof\",\n  \"position")
    else => rewrite(order, "\"doors\",\n    \"revision", "\"roof\",\n    \"revision")
  }

  expect job.read_all_orders() fails Damage { path: "job/orders/0001-doors.json", .. }
}

test "a change isn't issued again when its order has been taken away" {
  _ = issue("doors")
  _ = issue("roof")
  (number, change): (OrderNumber, Name) = each((1, "doors"), (2, "roof"))
  io.remove("job/orders/{order_file(number, change)}")
  expect ask("bob", approve("architect"), change) fails Damage { path: "job/orders", .. }
}

test "whatever is lost, a job that's set up again issues no change or number twice" {
  _ = issue("doors")
  parts: List<Text> = [
    "policy.json", "changes", "changes/doors", "orders", "orders/0001-doors.json",
    "orders/.issued-0001",
  ]

  lost = parts.filter(_ => each(false, true))
  for part in lost { io.Folder.open_to_edit("job").remove_tree(part) }

  // This leaves nothing to tell that there was an order, as README.md says.
  if not lost.has("orders") and lost.count(part => part.starts_with("orders/")) == 2 { return }

  if lost.has("orders") or lost.has("orders/0001-doors.json") {
    expect issue(each("roof", "doors")) fails Damage { path: "job/orders", .. }
  } else {
    expect issue("doors") fails :name_is_taken(_)
    expect issue("roof").order?.number == 2
  }
}

fn with_architect(name: Str) -> List<u8> { real_json().replace(`["bob"]`, "[\"{name}\"]") }

const first_kept = "kept-policies/0001-through-order-0001.json"

// Leaves an order that bob approved, from before his role was given to cho.
fn change_architect() {
  _ = issue("doors")
  log_in("fay")
  replace_policy("job", with_architect("cho"))
}

test "an order goes by the policy for its number, whatever date it gives" {
  change_architect()
  expect not status_of("doors").contains("Note")

  io.Folder.open_to_edit("job").rename(first_kept, "kept-policies/0001-through-order-0000.json")
  expect status_of("doors").contains("by today's policy, bob (uid 1002) doesn't count as architect")
}

test "only the job's owner or root replaces the policy, which stays the owner's to edit" {
  _ = issue("doors")
  log_in("bob")
  expect replace_policy("job", with_architect("cho")) fails :not_the_owner
  expect io.read("job/policy.json") == real_json() and not io.exists("job/kept-policies")

  use_account(each(person("fay").uid, 0))
  replace_policy("job", with_architect("cho"))
  job = io.Folder.open_to_read("job")
  expect job.read("policy.json") == with_architect("cho") and job.read(first_kept) == real_json()
  for part in ["policy.json", "kept-policies"] {
    expect file_details.metadata_in(job, part)?.user == person("fay").uid
  }
}

test "history notes a name and an account only if no policy ever paired them" {
  start("doors")
  log_in("fay")
  for uid in ["2002", "3002"] { replace_policy("job", real_json().replace("1002", uid)) }

  uid = each(1002, 2002, 3002, 1006)
  write_entry_as(Person { name: "bob", uid }, 3, as_architect())
  expect history_of("doors").contains("Note:") == (uid == 1006)
}

type Happening = order | replacement(is_bob: Bool) | correction(is_bob: Bool)
type Happenings = List<Happening> where it.size <= 12

// An order, with the architect who approved it, and the one that it's held to once that's settled.
data Issued { change: Name, approver: Text, held_to: Text? = none }

test "a replacement changes no order's doubt, and a correction only that of the latest policy's" (
  happenings: Happenings,
) {
  var architect = "bob", orders = List<Issued>()
  log_in("fay")
  _ = init("job", real_json())
  for step, happening in happenings {
    log_in("fay")
    match happening {
      :order => {
        change = Name("change-{step}")
        _ = propose("job", change, doors(), none)
        _ = ask("ann", approve("manager"), change)
        _ = ask(architect, approve("architect"), change)
        orders.push(Issued { change, approver: architect })
      }
      :replacement(is_bob) => {
        for edit order in orders { order.held_to = order.held_to else architect }
        architect = if is_bob { "bob" } else { "cho" }
        replace_policy("job", with_architect(architect))
      }
      :correction(is_bob) => {
        architect = if is_bob { "bob" } else { "cho" }
        io.save("job/policy.json", with_architect(architect))
      }
    }

    for order in orders {
      status = status_of(order.change)
      is_in_doubt = order.approver != (order.held_to else architect)
      expect status.contains("Note:") == is_in_doubt
      expect status.contains("today's") == (is_in_doubt and order.held_to is none)
    }
  }
}

test "kept policies are believed just when only the job's owner or root can write them" {
  change_architect()
  part = each("kept-policies", first_kept)
  owner = each(person("fay").uid, 0, person("bob").uid)
  mode = each(0o755, 0o775, 0o757, 0o1775)

  use_account(0)
  file_details.set_metadata(io.Folder.open_to_edit("job"), part, mode: mode, user: owner)
  if mode == 0o755 and owner != person("bob").uid {
    expect not status_of("doors").contains("Note")
  } else {
    expect damage_to("doors")?.path == "job/{part}"
  }
}

test "a member can't make a replacement look unfinished" {
  change_architect()
  was_killed_at_its_end = each(false, true)
  if was_killed_at_its_end { io.save_new("job/kept-policies/.unfinished-0001", []) }

  log_in("bob")
  io.save_new("job/.incoming-0001", real_json())
  if was_killed_at_its_end {
    expect damage_to("doors")?.path == "job/.incoming-0001"
  } else {
    expect not status_of("doors").contains("Note")
  }
}

fn damage_to(change: Name) -> Damage? {
  _ = state_of(change) catch Damage(found) { return found }
  none
}

test "a kept policy that's out of place or unreadable stops the job, and is named" {
  change_architect()
  (file, problem) = each(
    ("0001-through-order-0002.json", "0001-through-order-0001.json has the same number"),
    ("0003-through-order-0001.json", "kept policy 2 should have come next"),
    ("0002-through-order-0002.json", "order 2 is missing"),
    ("0002-through-order-0001.json", "architect is held by joe, who isn't among the people"),
  )

  io.save_new("job/kept-policies/{file}", with_architect("joe"))
  expect damage_to("doors") == Damage { path: "job/kept-policies/{file}", problem }
}

fn try_move(change: Name, move: Move) -> ChangeState? {
  use_account(move.by.uid)
  outcome = submit("job", change, move.request, none) catch Refusal(_) { return none }
  outcome.step.after
}

test "a job's files agree with a plain model after every command" (seed: u32) {
  set_time_limit(300s)
  changes: [Name; 3] = ["doors", "doors-2", "1-doors"]
  var rng = random.new(seed), book = Rulebook(), issued = List<Name>()
  var models = changes.map(_ => Model(doors()))
  log_in("fay")
  _ = init("job", book.policy_json())
  var states = changes.map(change => propose("job", change, doors(), none).step.after)

  for _ in 0..240 {
    if rng.below(8) == 0 {
      book.amend(edit rng)
      Fs.files["job/policy.json"] = book.policy_json().into_bytes()
    }

    at = rng.below(changes.size)
    move = models[at].play(edit rng, book)
    granted = try_move(changes[at], move)
    expect (granted is not none) == move.is_granted
    if granted is some(after) { states[at] = after }
    if models[at].is_issued and not issued.has(changes[at]) {
      issued.push(changes[at])
      book.record_order(states[at].change.terms)
      expect not status_of(changes[at]).contains("Note")
    }

    found = state_of(changes[at])
    models[at].expect_to_match(found)
    expect found == states[at]
    expect found.order?.number == issued.find(changes[at]).map(earlier => earlier + 1)
    if issued.size == changes.size { break }
  }

  expect changes.map(state_of) == states
}
