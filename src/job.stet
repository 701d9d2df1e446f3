// Opens a job for one command. Its folder is described in layout.stet.
part job/commands, job/reading, job/saving, job/sums

import file_details
import io
import json
import unix { Process }
import ./change { Change }
import ./damage { Damage, damage }
import ./entry_files { EntryFile, SavedEntry, entry_file }
import ./job_id
import ./layout { changes_folder, orders_folder }
import ./ledger { IssuedOrder, Ledger, is_sum_of }
import ./order { Order, OrderNumber, is_full_set }
import ./order_index { OrderIndex, order_file, marker_file }
import ./ownership { check_keepers, is_owner_or_root }
import ./policy { Person, Policy }
import ./policy_files
import ./policy_history { PolicyHistory, in_force }
import ./receipts { Receipt, first_unmet }
import ./requests { ChangeState, Refusal, Request, Step }
import ./shared_files
import ./terms { Name, Terms }
import ./totals { Totals }
import ./turns { durable_names, take_turn }

pub type JobError =
  | already_a_job
  | name_is_taken(Name)
  | in_the_way(path: Text)
  | unknown_change(Name)
  | unknown_account(uid: Int)
  | unknown_person(Name)
  | not_a_practice_job
  | not_the_owner
  | switches_practice

// One command's turn at a job. The kernel ends it when this is dropped, or the process dies.
pub type Job {
  pub readonly policies: PolicyHistory,
  policy_source: List<u8>,  // the current one, as its owner wrote it
  id: Text?,                // none if it has been lost, or the job is from before there were ids
  top: io.Folder,
  changes: io.Folder,
  orders: io.Folder,
  index: OrderIndex,
  pub readonly ledger: Ledger = Ledger(),  // the orders that this command has needed so far
  receipts: Map<Name, List<Receipt>>,
  lock: io.Lock,
}

pub fn Job.open_to_read(path: Path) -> Job {
  top = io.Folder.open_to_read(path)
  lock = take_turn(path, top, is_shared: true)
  Job.load(top, lock)
}

fn Job.open_to_edit(path: Path) -> Job {
  claim before Job.load(_, _) { io.Folder.lock(shared: false) returned _ }

  top = io.Folder.open_to_edit(path)
  lock = take_turn(path, top)
  job = Job.load(top, lock)

  // The latest issuer may have been killed before leaving one.
  if job.index.latest_number() is some(number) { job.leave_marker(number) }
  job
}

fn Job.load(take top: io.Folder, take lock: io.Lock) -> Job {
  claim if succeeds {
    last policy_files.read_current returned current
      and identical(current.policy, result.policies.current)
      and current.source == result.policy_source
  }

  claim if succeeds {
    any io.Folder.list_names(listed, _) returned files {
      listed.name == result.orders.name and result.index.covers(files)
    }
  }

  claim if succeeds {
    every earlier in result.policies.kept { earlier.last_order < result.index.next_number() }
  }

  claim if succeeds and not result.policies.current.practice { check_keepers returned _ }

  turns.settle(top)
  policy_files.Current { source, policy } = policy_files.read_current(top)
  if not policy.practice { check_keepers(top) }

  id = job_id.read_from(top)
  changes = top.subfolder(changes_folder)
  receipts = durable_names(changes)
    .filter_map(file => Receipt.parse(file))
    .group_by(receipt => receipt.change)
  orders = top.subfolder(orders_folder)
  names = durable_names(orders)
  index = OrderIndex.of(names) catch e { fail Damage { path: orders.name, problem: e.problem } }
  policies = PolicyHistory { current: policy, kept: policy_files.read_kept(top, index.count()) }
  Job { policies, policy_source: source, id, top, changes, orders, index, receipts, lock }
}

// The kernel says who is asking, except in a practice job.
fn Job.identify(self, acting_as: Name?) -> Person {
  claim if succeeds { @policies.current.people.has(result) }
  claim if succeeds and acting_as is some(name) {
    @policies.current.practice and result.name == name
  }

  claim if succeeds and acting_as is none { last Process.user returned uid and result.uid == uid }

  if acting_as is some(name) {
    if not @policies.current.practice { fail JobError.not_a_practice_job }
    return @policies.current.people.first_where(person => person.name == name)
      else fail JobError.unknown_person(name)
  }

  uid = Process.user()
  @policies.current.people.first_where(person => person.uid == uid)
    else fail JobError.unknown_account(uid)
}
