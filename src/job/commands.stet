// The commands that change a job. Each opens it, decides and saves, all in one turn.
part of job

// A step that has been saved, with the policies and the totals that it was judged by.
pub data Outcome { policies: PolicyHistory, earlier: Totals, step: Step }

// The failure may have come after the rename, so the step may have been saved all the same.
pub data SaveFailed { cause: io.Error }

pub fn propose(path: Path, name: Name, terms: Terms, acting_as: Name?) -> Outcome {
  claim before Job.save(_, _, _) { Job.open_to_edit returned _ }
  claim before Job.save(_, saved, _) {
    saved.after.change.name == name
      and saved.entry.action == :revised(terms)
      and last Job.identify(_, named) returned person
      and named == acting_as
      and saved.entry.by == person
  }

  var job = Job.open_to_edit(path)
  by = job.identify(acting_as)
  if job.receipts.has(name) or job.index.number_of(name) is not none {
    fail JobError.name_is_taken(name)
  }

  if job.changes.exists(name) {
    // What can't be looked into, such as a link, may well be a change.
    has_no_entries = entry_files.positions(job.changes, name).is_empty() catch _ { false }
    if has_no_entries { fail JobError.in_the_way(job.changes.name_of(name)) }
    fail JobError.name_is_taken(name)
  }

  step = requests.propose(job.policies.current, name, terms, by, Clock.now())
  earlier = job.totals_before(name)
  job.save(step, earlier) catch cause { fail SaveFailed { cause } }
  Outcome { policies: job.policies, earlier, step }
}

// The lock is held from the read to the save, which is what settles a race.
pub fn submit(path: Path, name: Name, request: Request, acting_as: Name?) -> Outcome {
  // What's saved is what was decided about the change as it was just read, and it's saved once.
  claim before requests.decide(_, decided, asked, _, _, _, _) {
    asked == request
      and decided.change.name == name
      and last Job.read_change returned found
      and identical(found, decided)
  }

  claim before requests.decide(policy, _, _, _, _, number, _) {
    any Job.load(_, _) returned opened {
      identical(policy, opened.policies.current) and number == opened.index.next_number()
    }
  }

  claim before requests.decide(_, _, _, asker, _, _, _) {
    last Job.identify(_, named) returned person and named == acting_as and asker == person
  }

  claim before Job.save(_, saved, _) {
    last requests.decide returned decided and identical(decided, saved)
  }

  claim before Job.read_change(_, _) { Job.open_to_edit returned _ }
  claim Job.load.calls.size <= 1
  claim Job.save.calls.size <= 1
  claim if succeeds { Job.save returned _ }

  var job = Job.open_to_edit(path)
  by = job.identify(acting_as)
  state = job.read_change(name)

  // This needs no other order, so it's said even if one can't be read.
  if state.order is some(issued) { fail Refusal.too_late(issued.number) }

  (number, earlier) = (job.index.next_number(), job.totals_before(name))
  step = requests.decide(
    job.policies.current,
    state,
    request,
    by,
    Clock.now(),
    number,
    earlier,
  ) catch refusal {
    // They'll rely on this as on a withdrawal, but the entry that ended their approval may be
    // someone else's, or from a command that was killed before it left a receipt.
    if refusal is :nothing_to_withdraw(_) { job.leave_receipt(state.change) }
    fail refusal
  }

  job.save(step, earlier) catch cause {
    // Someone has ignored the lock and planted an entry in the withdrawal's place. Its receipt then
    // shows that the history has been tampered with, so the approval can't go on an order.
    if request is :withdraw(_) and cause.reason is :exists { job.leave_receipt(step.after.change) }
    fail SaveFailed { cause }
  }

  Outcome { policies: job.policies, earlier, step }
}

pub fn replace_policy(path: Path, source: [u8]) {
  // What's kept is the policy that was read under the lock, for just the orders that there were.
  claim before policy_files.replace_current(_, outgoing, edition, last_order, incoming) {
    incoming == source
      and any Job.open_to_edit(_) returned opened {
        outgoing == opened.policy_source
          and edition == opened.policies.kept.size + 1
          and last_order == opened.index.next_number() - 1
      }
  }

  policy = Policy.parse(source)
  job = Job.open_to_edit(path)
  if not is_owner_or_root(job.top, Process.user()) { fail JobError.not_the_owner }
  if policy.practice != job.policies.current.practice { fail JobError.switches_practice }
  policy_files.replace_current(
    job.top,
    job.policy_source,
    job.policies.kept.size + 1,
    job.index.count(),
    source,
  )
}
