// Reads a job's changes and orders, and believes only what passes these checks.
//
// In a real job, every entry has to be real. An order that says it's real is held to that too, with
// its history, whatever the policy says now.
part of job

const out_of_sequence = "it can't have followed the entries before it"
const disagrees_with_history = "it disagrees with its name or with the change's history"
const disagrees_with_entry = "it disagrees with its name or with the entry that issued it"

// Whatever has such a name counts, so that a link or a file in a folder's place gets reported.
pub fn Job.change_names(self) -> List<Name> {
  @changes.list_names().filter_map(name => Name.of(name))
}

fn Job.read_entry(self, folder: io.Folder, file: Str, change: Name, position: Int) -> EntryFile {
  claim if succeeds {
    result.saved.change == change and result.saved.position == position
  }

  claim if succeeds { result.saved.job_id is none or result.saved.job_id == @id }
  claim if succeeds { last EntryFile.read returned found and found == result }
  claim if succeeds and not @policies.current.practice { result.is_real() }

  found = EntryFile.read(folder, file, @id)
  if found.saved.change != change or found.saved.position != position {
    previous = @changes.name_of("{change}/{entry_file(position - 1)}")
    place = if position > 1 { ", which would follow {previous}" } else { "" }
    fail found.damage("it isn't entry {position} of {change}{place}")
  }

  if not @policies.current.practice { found.check_is_real() }
  found
}

// What a change's folder holds, and the first reason why that couldn't be a real order's history.
data ChangeFolder { change: Change, why_not_real: Damage? }

fn Job.read_folder(self, name: Name) -> ChangeFolder {
  claim if succeeds {
    any Job.check_receipts(_, _, checked) returned _ { checked == result.change }
  }

  if not @changes.exists(name) { fail JobError.unknown_change(name) }
  folder = @changes.subfolder(name)

  // An issuer syncs the folder before saving the order, and no command adds to it afterward.
  // Syncing it again would make `list` and `log` wait for the disk once for every order.
  if @index.number_of(name) is none { turns.settle(folder) }
  entry_count = entry_files.count(folder)

  first = @read_entry(folder, entry_file(1), name, 1)
  var why_not_real = first.why_not_real()
  var change = Change.new(name, first.saved.entry) catch _ {
    fail first.damage("it isn't a proposal")
  }

  for position in 2..=entry_count {
    found = @read_entry(folder, entry_file(position), name, position)
    change.add(found.saved.entry) catch _ { fail found.damage(out_of_sequence) }
    if why_not_real is none { why_not_real = found.why_not_real() }
  }

  @check_receipts(folder, change)
  ChangeFolder { change, why_not_real }
}

fn Job.check_receipts(self, folder: io.Folder, change: Change) {
  left = @receipts.get(change.name) else return
  unmet = first_unmet(left, change) else return
  problem = if unmet.position > change.history.size {
    "it has gone missing"
  } else {
    "it or an earlier entry has been replaced"
  }

  fail damage(
    folder,
    entry_file(unmet.position),
    "{problem}, as {@changes.name_of(unmet.file())} shows",
  )
}

// The order is of the change's last revision, with approvals from it, and no withdrawal issued it.
spec fn is_borne_out(order: Order, change: Change) -> Bool {
  order.change == change.name
    and order.revision == change.revisions.size
    and order.terms == change.terms
    and (every approval in order.approvals { change.approvals.has(approval) })
    and change.history.last() is some(issuing)
    and issuing.entry.action is not :withdrew(_)
}

pub fn Job.read_change(self, name: Name) -> ChangeState {
  // An issued change is never read as open.
  claim if succeeds {
    result.change.name == name and result.order?.number == @index.number_of(name)
  }

  claim if succeeds and result.order is some(order) { is_borne_out(order, result.change) }

  // In a real job, no entry is excused from having its author checked.
  claim never uses EntryFile.read except [Job.read_entry]

  folder = @read_folder(name)
  var change = folder.change
  number = @index.number_of(name) else return ChangeState { change, order: none }

  issuing = @read_entry(@orders, order_file(number, name), name, change.history.size + 1)
  change.add(issuing.saved.entry) catch _ { fail issuing.damage(out_of_sequence) }
  order = issuing.order(number, disagrees_with_history)
  if not order.is_backed_by(change) { fail issuing.damage(disagrees_with_history) }
  if not order.is_practice {
    if folder.why_not_real is some(flaw) { fail flaw }
    issuing.check_is_real()
  }

  ChangeState { change, order }
}

// Reads an order from its own file alone, since its change's folder may have been archived.
fn Job.read_order(self, number: OrderNumber) -> IssuedOrder {
  claim if succeeds { result.order.number == number }
  claim if succeeds {
    last EntryFile.read returned found
      and found.saved.entry == result.issuing
      and found.saved.change == @index.change_at(number)
      and (found.saved.job_id is none or found.saved.job_id == @id)
      and (found.is_real() or (@policies.current.practice and result.order.is_practice))
  }

  name = @index.change_at(number)
  issuing = EntryFile.read(@orders, order_file(number, name), @id)
  if issuing.saved.change != name { fail issuing.damage("it belongs to another change") }
  if not @policies.current.practice or issuing.saved.order?.is_practice == false {
    issuing.check_is_real()
  }

  IssuedOrder { order: issuing.order(number, disagrees_with_entry), issuing: issuing.saved.entry }
}
