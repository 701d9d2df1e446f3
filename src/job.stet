// One command's turn at a job, whose folder is described in layout.stet.
//
// A request takes effect by adding one name, while it holds the job's lock. So the last approval,
// the order and the use of its number all happen in one rename, which a crash can't divide.
import file_details
import io
import json
import unix { Process }
import ./change { Change }
import ./damage { Damage, damage }
import ./entry_files { SavedEntry, entry_file }
import ./job_id
import ./kept_policies { KeptPolicy, in_force }
import ./layout { changes_folder, orders_folder }
import ./ledger { IssuedOrder, Ledger, is_sum_of }
import ./order { Order, OrderNumber, is_full_set }
import ./order_index { OrderIndex, order_file, receipt_file }
import ./ownership { check_keepers, is_owner_or_root }
import ./policy { Person, Policy }
import ./policy_files
import ./receipts { Receipt, first_unmet }
import ./requests { ChangeState, Refusal, Request, Step }
import ./shared_files
import ./terms { Name, Terms }
import ./totals { Totals }
import ./turns { durable_names, take_turn }

pub type JobError =
  | already_a_job
  | name_is_taken(Name)
  | in_the_way(path: Text)
  | unknown_change(Name)
  | unknown_account(uid: Int)
  | unknown_person(Name)
  | not_a_practice_job
  | not_the_owner
  | switches_practice

// The failure may have come after the rename, so the step may have been saved all the same.
pub data SaveFailed { cause: io.Error }

// One command's turn at a job. The kernel ends it when this is dropped, or the process dies.
pub type Job {
  pub readonly policy: Policy,
  pub readonly kept: List<KeptPolicy>,
  policy_source: List<u8>,
  id: Text?,  // none if it has been lost, or the job is from before there were ids
  top: io.Folder,
  changes: io.Folder,
  orders: io.Folder,
  index: OrderIndex,
  pub readonly ledger: Ledger = Ledger(),  // the orders that this command has needed so far
  receipts: Map<Name, List<Receipt>>,
  lock: io.Lock,
}

pub fn Job.open_to_read(path: Path) -> Job {
  top = io.Folder.open_to_read(path)
  lock = take_turn(path, top, is_shared: true)
  Job.load(top, lock)
}

fn Job.open_to_edit(path: Path) -> Job {
  claim before Job.load(_, _) { io.Folder.lock(shared: false) returned _ }

  top = io.Folder.open_to_edit(path)
  lock = take_turn(path, top)
  job = Job.load(top, lock)

  // The latest issuer may have been killed before leaving one.
  if job.index.latest_number() is some(number) { job.leave_order_receipt(number) }
  job
}

fn Job.leave_order_receipt(self, number: OrderNumber) {
  file = receipt_file(number)
  if @orders.exists(file) { return }

  // Anyone's will do, even one that has only just been planted.
  shared_files.publish(@orders, file, []) catch io.Error { reason: :exists, .. } {}
}

fn Job.leave_receipt(self, change: Change) {
  uid = Process.user()
  receipt = Receipt.of(change, uid)
  if file_details.metadata_in(@changes, receipt.file())?.user == uid { return }

  // Another member may have planted this name, so as to remove it later.
  shared_files.publish(@changes, receipt.file(), []) catch io.Error { reason: :exists, .. } {
    shared_files.publish(@changes, receipt.with_random_tag().file(), [])
  }
}

fn Job.load(take top: io.Folder, take lock: io.Lock) -> Job {
  claim if succeeds {
    last policy_files.read_current returned current
      and identical(current.policy, result.policy)
      and current.source == result.policy_source
  }

  claim if succeeds {
    any io.Folder.list_names(listed, _) returned files {
      listed.name == result.orders.name and result.index.covers(files)
    }
  }

  claim if succeeds {
    every earlier in result.kept { earlier.last_order < result.index.next_number() }
  }

  claim if succeeds and not result.policy.practice { check_keepers returned _ }

  turns.settle(top)
  policy_files.Current { source, policy } = policy_files.read_current(top)
  if not policy.practice { check_keepers(top) }

  id = job_id.read_from(top)
  changes = top.subfolder(changes_folder)
  receipts = durable_names(changes)
    .filter_map(file => Receipt.parse(file))
    .group_by(receipt => receipt.change)
  orders = top.subfolder(orders_folder)
  names = durable_names(orders)
  index = OrderIndex.of(names) catch e { fail Damage { path: orders.name, problem: e.problem } }
  kept = policy_files.read_kept(top, index.count())
  Job { policy, kept, policy_source: source, id, top, changes, orders, index, receipts, lock }
}

// The kernel says who is asking, except in a practice job.
fn Job.identify(self, acting_as: Name?) -> Person {
  claim if succeeds { @policy.people.has(result) }
  claim if succeeds and acting_as is some(name) { @policy.practice and result.name == name }
  claim if succeeds and acting_as is none { last Process.user returned uid and result.uid == uid }

  if acting_as is some(name) {
    if not @policy.practice { fail JobError.not_a_practice_job }
    return @policy.people.first_where(person => person.name == name)
      else fail JobError.unknown_person(name)
  }

  uid = Process.user()
  @policy.people.first_where(person => person.uid == uid) else fail JobError.unknown_account(uid)
}

// The position is none for an order that's read without its change's history.
fn Job.read_entry(
  self,
  folder: io.Folder,
  file: Str,
  change: Name,
  position: Int?,
  is_practice: Bool,
) -> SavedEntry {
  claim if succeeds {
    result.change == change and (position is none or result.position == position)
  }

  claim if succeeds { result.job_id is none or result.job_id == @id }

  claim if succeeds and not is_practice { not result.is_practice }
  claim if succeeds and not is_practice {
    last ownership.read_authored returned authored and authored.author == result.entry.by.uid
  }

  found = ownership.read_authored(folder, file)
  saved = SavedEntry.decode(found.contents) catch e { fail damage(folder, file, "{e}") }
  if saved.job_id is some(id) and id != @id {
    fail damage(folder, file, "it belongs to another job")
  }

  if position is some(expected) and (saved.change != change or saved.position != expected) {
    previous = @changes.name_of("{change}/{entry_file(expected - 1)}")
    place = if expected > 1 { ", which would follow {previous}" } else { "" }
    fail damage(folder, file, "it isn't entry {expected} of {change}{place}")
  }

  if saved.change != change { fail damage(folder, file, "it belongs to another change") }

  if not is_practice and found.author != saved.entry.by.uid {
    fail damage(folder, file, "someone other than {saved.entry.by.name} could have written it")
  }

  if not is_practice and saved.is_practice { fail damage(folder, file, "it was only practice") }

  saved
}

const out_of_sequence = "it can't have followed the entries before it"

fn Job.read_folder(self, name: Name, is_practice: Bool) -> Change {
  claim if succeeds {
    any Job.check_receipts(_, _, checked) returned _ { checked == result }
  }

  if not @changes.exists(name) { fail JobError.unknown_change(name) }
  folder = @changes.subfolder(name)

  // An issuer syncs the folder before saving the order, and no command adds to it afterward.
  // Syncing it again would make `list` and `log` wait for the disk once for every order.
  if @index.number_of(name) is none { turns.settle(folder) }
  entry_count = entry_files.count(folder)

  proposal = @read_entry(folder, entry_file(1), name, 1, is_practice).entry
  var change = Change.new(name, proposal) catch _ {
    fail damage(folder, entry_file(1), "it isn't a proposal")
  }

  for position in 2..=entry_count {
    file = entry_file(position)
    entry = @read_entry(folder, file, name, position, is_practice).entry
    change.add(entry) catch _ { fail damage(folder, file, out_of_sequence) }
  }

  @check_receipts(folder, change)
  change
}

fn Job.check_receipts(self, folder: io.Folder, change: Change) {
  left = @receipts.get(change.name) else return
  unmet = first_unmet(left, change) else return
  problem = if unmet.position > change.history.size {
    "it has gone missing"
  } else {
    "it or an earlier entry has been replaced"
  }

  fail damage(
    folder,
    entry_file(unmet.position),
    "{problem}, as {@changes.name_of(unmet.file())} shows",
  )
}

// The order is of the change's last revision, with approvals from it, and no withdrawal issued it.
spec fn is_borne_out(order: Order, change: Change) -> Bool {
  order.change == change.name
    and order.revision == change.revisions.size
    and order.terms == change.terms
    and (every approval in order.approvals { change.approvals.has(approval) })
    and change.history.last() is some(issuing)
    and issuing.entry.action is not :withdrew(_)
}

pub fn Job.read_change(self, name: Name) -> ChangeState {
  // An issued change is never read as open.
  claim if succeeds {
    result.change.name == name and result.order?.number == @index.number_of(name)
  }

  claim if succeeds and result.order is some(order) { is_borne_out(order, result.change) }

  // In a real job, no entry is excused from having its author checked.
  claim before Job.read_entry(_, _, _, _, _, is_practice) { @policy.practice or not is_practice }

  state = @read_state(name, @policy.practice)

  // An order that says it's real is held to that, whatever the policy says now.
  if @policy.practice and state.order is some(order) and not order.is_practice {
    return @read_state(name, is_practice: false)
  }

  state
}

fn Job.read_state(self, name: Name, is_practice: Bool) -> ChangeState {
  claim if succeeds and result.order is some(order) { is_borne_out(order, result.change) }

  var change = @read_folder(name, is_practice)
  number = @index.number_of(name) else return ChangeState { change, order: none }

  file = order_file(number, name)
  saved = @read_entry(@orders, file, name, change.history.size + 1, is_practice)
  change.add(saved.entry) catch _ { fail damage(@orders, file, out_of_sequence) }
  order = saved.order else fail damage(@orders, file, "it holds no order")
  if order.number != number or not order.is_backed_by(change) or not order.can_follow(saved.entry) {
    fail damage(@orders, file, "it disagrees with its name or with the change's history")
  }

  ChangeState { change, order }
}

// Reads an order from its own file alone, since its change's folder may have been archived.
fn Job.read_order(self, number: OrderNumber) -> IssuedOrder {
  claim if succeeds { result.order.number == number }
  claim before Job.read_entry(_, _, _, _, _, is_practice) { @policy.practice or not is_practice }

  name = @index.change_at(number)
  file = order_file(number, name)
  var saved = @read_entry(@orders, file, name, none, @policy.practice)

  // As in `read_change`, an order that says it's real is held to that.
  if @policy.practice and saved.order?.is_practice == false {
    saved = @read_entry(@orders, file, name, none, is_practice: false)
  }

  order = saved.order else fail damage(@orders, file, "it holds no order")
  if order.number != number or order.change != name or not order.can_follow(saved.entry) {
    fail damage(@orders, file, "it disagrees with its name or with the entry that issued it")
  }

  IssuedOrder { order, issuing: saved.entry }
}

fn Job.read_orders_before(edit self, number: OrderNumber) {
  claim if succeeds { number <= @ledger.next_number() }

  while @ledger.next_number() < number { @ledger.add(@read_order(@ledger.next_number())) }
}

pub fn Job.read_all_orders(edit self) { @read_orders_before(@index.next_number()) }

// These are the sums of just the orders with lower numbers, as they were read.
spec fn Job.adds_up_to(self, earlier: Totals, number: OrderNumber) -> Bool {
  number - 1 <= @ledger.orders.size and is_sum_of(earlier, @ledger.orders[..number - 1])
}

// Sums the orders that come before this change. If its policy has no use for that, none is read or
// counted, so a job without a contract or a `total_at_least` isn't slowed or stopped by them.
pub fn Job.totals_before(edit self, name: Name) -> Totals {
  spec its_number = (old @index).number_of(name) else (old @index).next_number()
  claim if succeeds and in_force(@policy, @kept, its_number).uses_totals() {
    @adds_up_to(result, its_number)
  }

  number = @index.number_of(name) else @index.next_number()
  uses_totals =
    kept_policies.for_order(@kept, number)?.policy.uses_totals() else @policy.uses_totals()
  if not uses_totals { return Totals {} }

  @read_orders_before(number)
  @ledger.totals_before(number)
}

// Whatever has such a name counts, so that a link or a file in a folder's place gets reported.
pub fn Job.change_names(self) -> List<Name> {
  @changes.list_names().filter_map(name => Name.of(name))
}

fn Job.save(self, step: Step, earlier: Totals) {
  // Nothing is saved for a change that has an order, and a new order takes the next number.
  proved require @index.number_of(step.after.change.name) is none
  proved require if step.after.order is some(order) {
    order.number == @index.next_number() and order.change == step.after.change.name
  }

  // An order has all that the job's policy calls for, and is real only if the job is.
  proved require if step.after.order is some(order) {
    is_full_set(@policy, order.terms, earlier, order.approvals)
      and order.is_practice == @policy.practice
  }

  // By all of the orders before it, it's within the contingency and has the right figures.
  proved require if step.after.order is some(order) {
    (not @policy.uses_totals() or @adds_up_to(earlier, order.number))
      and not @policy.is_overspent_by(order.terms, earlier)
      and @policy.gives_figures(order.figures, order.terms, earlier)
  }

  // An order is saved under the name that the next command's index looks for.
  claim if succeeds and step.after.order is some(order) {
    any shared_files.publish(folder, file, _, _) returned _ {
      folder.name == @orders.name and file == order_file(order.number, order.change)
    }
  }

  // Any other entry gets a receipt, but only once it's saved, so that a kill leaves no damage.
  claim if succeeds and step.after.order is none {
    any Job.leave_receipt(_, change) returned _ { change == step.after.change }
  }

  claim before Job.leave_receipt(_, _) {
    shared_files.publish returned _ or shared_files.publish_folder returned _
  }

  name = step.after.change.name
  position = step.after.change.history.size
  saved = SavedEntry {
    job_id: @id,
    is_practice: @policy.practice,
    change: name,
    position,
    entry: step.entry,
    order: step.after.order,
  }

  contents = "{json.pretty(json.encode(saved))}\n"
  if step.after.order is some(order) {
    shared_files.publish(@orders, order_file(order.number, name), contents)
    @leave_order_receipt(order.number)
    return
  }

  if position == 1 {
    shared_files.publish_folder(@changes, name, entry_file(position), contents)
  } else {
    shared_files.publish(@changes.subfolder(name), entry_file(position), contents)
  }

  @leave_receipt(step.after.change)
}

// A step that has been saved, with the policy and the totals that it was judged by.
pub data Outcome { policy: Policy, earlier: Totals, step: Step }

pub fn propose(path: Path, name: Name, terms: Terms, acting_as: Name?) -> Outcome {
  claim before Job.save(_, _, _) { Job.open_to_edit returned _ }
  claim before Job.save(_, saved, _) {
    saved.after.change.name == name
      and saved.entry.action == :revised(terms)
      and last Job.identify(_, named) returned person
      and named == acting_as
      and saved.entry.by == person
  }

  var job = Job.open_to_edit(path)
  by = job.identify(acting_as)
  if job.receipts.has(name) or job.index.number_of(name) is not none {
    fail JobError.name_is_taken(name)
  }

  if job.changes.exists(name) {
    // What can't be looked into, such as a link, may well be a change.
    has_no_entries = entry_files.positions(job.changes, name).is_empty() catch _ { false }
    if has_no_entries { fail JobError.in_the_way(job.changes.name_of(name)) }
    fail JobError.name_is_taken(name)
  }

  step = requests.propose(job.policy, name, terms, by, Clock.now())
  earlier = job.totals_before(name)
  job.save(step, earlier) catch cause { fail SaveFailed { cause } }
  Outcome { policy: job.policy, earlier, step }
}

// The lock is held from the read to the save, which is what settles a race.
pub fn submit(path: Path, name: Name, request: Request, acting_as: Name?) -> Outcome {
  // What's saved is what was decided about the change as it was just read, and it's saved once.
  claim before requests.decide(_, decided, asked, _, _, _, _) {
    asked == request
      and decided.change.name == name
      and last Job.read_change returned found
      and identical(found, decided)
  }

  claim before requests.decide(policy, _, _, _, _, number, _) {
    any Job.load(_, _) returned opened {
      identical(policy, opened.policy) and number == opened.index.next_number()
    }
  }

  claim before requests.decide(_, _, _, asker, _, _, _) {
    last Job.identify(_, named) returned person and named == acting_as and asker == person
  }

  claim before Job.save(_, saved, _) {
    last requests.decide returned decided and identical(decided, saved)
  }

  claim before Job.read_change(_, _) { Job.open_to_edit returned _ }
  claim Job.load.calls.size <= 1
  claim Job.save.calls.size <= 1
  claim if succeeds { Job.save returned _ }

  var job = Job.open_to_edit(path)
  by = job.identify(acting_as)
  state = job.read_change(name)

  // This needs no other order, so it's said even if one can't be read.
  if state.order is some(issued) { fail Refusal.too_late(issued.number) }

  (number, earlier) = (job.index.next_number(), job.totals_before(name))
  step = requests.decide(
    job.policy,
    state,
    request,
    by,
    Clock.now(),
    number,
    earlier,
  ) catch refusal {
    // They'll rely on this as on a withdrawal, but the entry that ended their approval may be
    // someone else's, or from a command that was killed before it left a receipt.
    if refusal is :nothing_to_withdraw(_) { job.leave_receipt(state.change) }
    fail refusal
  }

  job.save(step, earlier) catch cause {
    // Someone has ignored the lock and planted an entry in the withdrawal's place. Its receipt then
    // shows that the history has been tampered with, so the approval can't go on an order.
    if request is :withdraw(_) and cause.reason is :exists { job.leave_receipt(step.after.change) }
    fail SaveFailed { cause }
  }

  Outcome { policy: job.policy, earlier, step }
}

pub fn replace_policy(path: Path, source: [u8]) {
  // What's kept is the policy that was read under the lock, for just the orders that there were.
  claim before policy_files.replace_current(_, outgoing, edition, last_order, incoming) {
    incoming == source
      and any Job.open_to_edit(_) returned opened {
        outgoing == opened.policy_source
          and edition == opened.kept.size + 1
          and last_order == opened.index.next_number() - 1
      }
  }

  policy = Policy.parse(source)
  job = Job.open_to_edit(path)
  if not is_owner_or_root(job.top, Process.user()) { fail JobError.not_the_owner }
  if policy.practice != job.policy.practice { fail JobError.switches_practice }
  policy_files.replace_current(
    job.top,
    job.policy_source,
    job.kept.size + 1,
    job.index.count(),
    source,
  )
}
