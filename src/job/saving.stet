// A request takes effect by adding one name, while it holds the job's lock. So the last approval,
// the order and the use of its number all happen in one rename, which a crash can't divide.
part of job

fn Job.save(self, step: Step, earlier: Totals) {
  // Nothing is saved for a change that has an order, and a new order takes the next number.
  proved require @index.number_of(step.after.change.name) is none
  proved require if step.after.order is some(order) {
    order.number == @index.next_number() and order.change == step.after.change.name
  }

  // An order has all that the job's policy calls for, and is real only if the job is.
  proved require if step.after.order is some(order) {
    is_full_set(@policies.current, order.terms, earlier, order.approvals)
      and order.is_practice == @policies.current.practice
  }

  // By all of the orders before it, it's within the contingency and has the right figures.
  proved require if step.after.order is some(order) {
    (not @policies.current.uses_totals() or @adds_up_to(earlier, order.number))
      and not @policies.current.is_overspent_by(order.terms, earlier)
      and @policies.current.gives_figures(order.figures, order.terms, earlier)
  }

  // An order is saved under the name that the next command's index looks for.
  claim if succeeds and step.after.order is some(order) {
    any shared_files.publish(folder, file, _, _) returned _ {
      folder.name == @orders.name and file == order_file(order.number, order.change)
    }
  }

  // Any other entry gets a receipt, but only once it's saved, so that a kill leaves no damage.
  claim if succeeds and step.after.order is none {
    any Job.leave_receipt(_, change) returned _ { change == step.after.change }
  }

  claim before Job.leave_receipt(_, _) {
    shared_files.publish returned _ or shared_files.publish_folder returned _
  }

  name = step.after.change.name
  position = step.after.change.history.size
  saved = SavedEntry {
    job_id: @id,
    is_practice: @policies.current.practice,
    change: name,
    position,
    entry: step.entry,
    order: step.after.order,
  }

  contents = "{json.pretty(json.encode(saved))}\n"
  if step.after.order is some(order) {
    shared_files.publish(@orders, order_file(order.number, name), contents)
    @leave_marker(order.number)
    return
  }

  if position == 1 {
    shared_files.publish_folder(@changes, name, entry_file(position), contents)
  } else {
    shared_files.publish(@changes.subfolder(name), entry_file(position), contents)
  }

  @leave_receipt(step.after.change)
}

fn Job.leave_receipt(self, change: Change) {
  uid = Process.user()
  receipt = Receipt.of(change, uid)
  if file_details.metadata_in(@changes, receipt.file())?.user == uid { return }

  // Another member may have planted this name, so as to remove it later.
  shared_files.publish(@changes, receipt.file(), []) catch io.Error { reason: :exists, .. } {
    shared_files.publish(@changes, receipt.with_random_tag().file(), [])
  }
}

fn Job.leave_marker(self, number: OrderNumber) {
  file = marker_file(number)
  if @orders.exists(file) { return }

  // Anyone's will do, even one that has only just been planted.
  shared_files.publish(@orders, file, []) catch io.Error { reason: :exists, .. } {}
}
