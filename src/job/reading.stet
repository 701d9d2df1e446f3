// Reads a job's changes and orders, and believes only what passes these checks.
part of job

// Whatever has such a name counts, so that a link or a file in a folder's place gets reported.
pub fn Job.change_names(self) -> List<Name> {
  @changes.list_names().filter_map(name => Name.of(name))
}

// The position is none for an order that's read without its change's history.
fn Job.read_entry(
  self,
  folder: io.Folder,
  file: Str,
  change: Name,
  position: Int?,
  is_practice: Bool,
) -> SavedEntry {
  claim if succeeds {
    result.change == change and (position is none or result.position == position)
  }

  claim if succeeds { result.job_id is none or result.job_id == @id }

  claim if succeeds and not is_practice { not result.is_practice }
  claim if succeeds and not is_practice {
    last ownership.read_authored returned authored and authored.author == result.entry.by.uid
  }

  found = ownership.read_authored(folder, file)
  saved = SavedEntry.decode(found.contents) catch e { fail damage(folder, file, "{e}") }
  if saved.job_id is some(id) and id != @id {
    fail damage(folder, file, "it belongs to another job")
  }

  if position is some(expected) and (saved.change != change or saved.position != expected) {
    previous = @changes.name_of("{change}/{entry_file(expected - 1)}")
    place = if expected > 1 { ", which would follow {previous}" } else { "" }
    fail damage(folder, file, "it isn't entry {expected} of {change}{place}")
  }

  if saved.change != change { fail damage(folder, file, "it belongs to another change") }

  if not is_practice and found.author != saved.entry.by.uid {
    fail damage(folder, file, "someone other than {saved.entry.by.name} could have written it")
  }

  if not is_practice and saved.is_practice { fail damage(folder, file, "it was only practice") }

  saved
}

const out_of_sequence = "it can't have followed the entries before it"

fn Job.read_folder(self, name: Name, is_practice: Bool) -> Change {
  claim if succeeds {
    any Job.check_receipts(_, _, checked) returned _ { checked == result }
  }

  if not @changes.exists(name) { fail JobError.unknown_change(name) }
  folder = @changes.subfolder(name)

  // An issuer syncs the folder before saving the order, and no command adds to it afterward.
  // Syncing it again would make `list` and `log` wait for the disk once for every order.
  if @index.number_of(name) is none { turns.settle(folder) }
  entry_count = entry_files.count(folder)

  proposal = @read_entry(folder, entry_file(1), name, 1, is_practice).entry
  var change = Change.new(name, proposal) catch _ {
    fail damage(folder, entry_file(1), "it isn't a proposal")
  }

  for position in 2..=entry_count {
    file = entry_file(position)
    entry = @read_entry(folder, file, name, position, is_practice).entry
    change.add(entry) catch _ { fail damage(folder, file, out_of_sequence) }
  }

  @check_receipts(folder, change)
  change
}

fn Job.check_receipts(self, folder: io.Folder, change: Change) {
  left = @receipts.get(change.name) else return
  unmet = first_unmet(left, change) else return
  problem = if unmet.position > change.history.size {
    "it has gone missing"
  } else {
    "it or an earlier entry has been replaced"
  }

  fail damage(
    folder,
    entry_file(unmet.position),
    "{problem}, as {@changes.name_of(unmet.file())} shows",
  )
}

// The order is of the change's last revision, with approvals from it, and no withdrawal issued it.
spec fn is_borne_out(order: Order, change: Change) -> Bool {
  order.change == change.name
    and order.revision == change.revisions.size
    and order.terms == change.terms
    and (every approval in order.approvals { change.approvals.has(approval) })
    and change.history.last() is some(issuing)
    and issuing.entry.action is not :withdrew(_)
}

pub fn Job.read_change(self, name: Name) -> ChangeState {
  // An issued change is never read as open.
  claim if succeeds {
    result.change.name == name and result.order?.number == @index.number_of(name)
  }

  claim if succeeds and result.order is some(order) { is_borne_out(order, result.change) }

  // In a real job, no entry is excused from having its author checked.
  claim before Job.read_entry(_, _, _, _, _, is_practice) { @policy.practice or not is_practice }

  state = @read_state(name, @policy.practice)

  // An order that says it's real is held to that, whatever the policy says now.
  if @policy.practice and state.order is some(order) and not order.is_practice {
    return @read_state(name, is_practice: false)
  }

  state
}

fn Job.read_state(self, name: Name, is_practice: Bool) -> ChangeState {
  claim if succeeds and result.order is some(order) { is_borne_out(order, result.change) }

  var change = @read_folder(name, is_practice)
  number = @index.number_of(name) else return ChangeState { change, order: none }

  file = order_file(number, name)
  saved = @read_entry(@orders, file, name, change.history.size + 1, is_practice)
  change.add(saved.entry) catch _ { fail damage(@orders, file, out_of_sequence) }
  order = saved.order else fail damage(@orders, file, "it holds no order")
  if order.number != number or not order.is_backed_by(change) or not order.can_follow(saved.entry) {
    fail damage(@orders, file, "it disagrees with its name or with the change's history")
  }

  ChangeState { change, order }
}

// Reads an order from its own file alone, since its change's folder may have been archived.
fn Job.read_order(self, number: OrderNumber) -> IssuedOrder {
  claim if succeeds { result.order.number == number }
  claim before Job.read_entry(_, _, _, _, _, is_practice) { @policy.practice or not is_practice }

  name = @index.change_at(number)
  file = order_file(number, name)
  var saved = @read_entry(@orders, file, name, none, @policy.practice)

  // As in `read_change`, an order that says it's real is held to that.
  if @policy.practice and saved.order?.is_practice == false {
    saved = @read_entry(@orders, file, name, none, is_practice: false)
  }

  order = saved.order else fail damage(@orders, file, "it holds no order")
  if order.number != number or order.change != name or not order.can_follow(saved.entry) {
    fail damage(@orders, file, "it disagrees with its name or with the entry that issued it")
  }

  IssuedOrder { order, issuing: saved.entry }
}
