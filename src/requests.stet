// Decides what becomes of a person's request. Nothing here touches a file or a clock.
import ./change { Action, Change, Entry, is_restorable }
import ./order { Order, OrderNumber, approval_for, is_full_set, missing_roles }
import ./policy { Person, Policy, Role }
import ./rules
import ./terms { Edits, Field, Name, Terms }
import ./totals { Cents, Totals }

// What an approver read. A revision's number isn't enough, since its author can replace its file.
pub data Reading { revision: Int, fingerprint: Text? = none }

pub type Request =
  | approve(role: Name, seen: Reading)
  | revise(Edits)
  | undo(revision: Int)
  | withdraw(role: Name)

pub type Refusal =
  | too_late(OrderNumber)
  | unknown_trade(Name)
  | unknown_role(Name)
  | unknown_revision(Int)
  | missing_fingerprint
  | wrong_fingerprint(revision: Int)
  | not_your_role(Name)
  | role_not_needed(Name)
  | revised_since_seen(Field)
  | role_is_filled(role: Name, by: Name)
  | second_role(first: Name)
  | nothing_revised
  | not_latest(latest: Int)
  | nothing_to_undo
  | nothing_to_withdraw(role: Name)
  | over_contingency(excess: Cents)

// A change, and its order once it has one.
pub data ChangeState { change: Change, order: Order? }

// A request that was granted: the entry to save, and the state that it leads to.
pub data Step { entry: Entry, after: ChangeState }

pub fn propose(policy: Policy, name: Name, terms: Terms, by: Person, at: Moment) -> Step {
  claim succeeds == policy.trades.has(terms.trade)
  claim if succeeds { result.after.order is none }
  claim if succeeds {
    result.entry == Entry { by, at, action: :revised(terms) }
      and result.after.change.name == name
      and result.after.change.terms == terms
      and result.after.change.approvals.is_empty()
  }

  check_trade(policy, terms)
  entry = Entry { by, at, action: :revised(terms) }
  change = Change.new(name, entry) catch _ { panic("a revision can begin a change") }
  Step { entry, after: ChangeState { change, order: none } }
}

// `number` is for the order, if this request completes the set, and `earlier` sums those before it.
pub fn decide(
  policy: Policy,
  state: ChangeState,
  request: Request,
  by: Person,
  at: Moment,
  number: OrderNumber,
  earlier: Totals,
) -> Step {
  // Nothing follows an order, so there's no second one, and its values are final.
  claim if state.order is not none { fails Refusal.too_late(_) }

  // Every fair request is granted, and no other, unless its order would overspend. That's the
  // reason given only if there's no other.
  spec is_fair = state.order is none and rules.is_fair(policy, earlier, state.change, request, by)
  spec would_overspend = rules.would_overspend(policy, earlier, state.change, request)
  claim succeeds == (is_fair and not would_overspend)
  claim (fails Refusal.over_contingency(_)) == (is_fair and would_overspend)

  // No order spends money that the contingency doesn't have.
  claim if succeeds and result.after.order is some(issued) and policy.contract is some(contract) {
    earlier.cost + issued.terms.cost.units <= max(earlier.cost, contract.contingency.units)
  }

  // Whoever completes the set issues the order, and nobody else does.
  claim if succeeds {
    (result.after.order is not none)
      == (request is not :withdraw(_)
        and is_full_set(policy, result.after.change.terms, earlier, result.after.change.approvals))
  }

  claim if succeeds and result.after.order is some(issued) {
    issued.number == number
      and issued.is_practice == policy.practice
      and issued.change == state.change.name
      and issued.terms == result.after.change.terms
      and policy.gives_figures(issued.figures, issued.terms, earlier)
      and is_full_set(policy, issued.terms, earlier, issued.approvals)
      and every approval in issued.approvals { result.after.change.approvals.has(approval) }
  }

  // An order passes the checks that it gets when it's read back.
  claim if succeeds and result.after.order is some(issued) {
    issued.is_backed_by(result.after.change) and issued.can_follow(result.entry)
  }

  // An undo gives back only what the undone revision canceled, as it was given.
  claim if succeeds and request is :undo(_) {
    every approval in result.after.change.approvals {
      state.change.approvals.has(approval) or is_restorable(state.change.history, approval)
    }
  }

  // Once someone has asked to withdraw in time, whatever they're told, their approval is gone.
  claim if state.order is none and request is :withdraw(role) {
    if succeeds {
      result.after.change.is_rid_of(role, by)
    } else {
      state.change.is_rid_of(role, by)
    }
  }

  // Any other new approval is in the name of the person who asked, and only of values that they
  // saw.
  claim if succeeds and request is not :undo(_) {
    every approval in result.after.change.approvals {
      state.change.approvals.has(approval)
        or (request is :approve(role, seen)
          and approval.by == by
          and approval.at == at
          and approval.role == role
          and 1 <= seen.revision <= state.change.revisions.size
          and approval.matches(state.change.revisions[seen.revision - 1]))
    }
  }

  // In a real job, the approver has quoted the fingerprint of values that include all of those.
  claim if succeeds and request is not :undo(_) and not policy.practice {
    every approval in result.after.change.approvals {
      state.change.approvals.has(approval)
        or (request is :approve(_, seen) and any terms in state.change.revisions {
          seen.fingerprint == terms.fingerprint() and approval.matches(terms)
        })
    }
  }

  // A request does what was asked, and nothing else.
  claim if succeeds and request is :revise(edits) {
    rules.is_revision(state.change, result.after.change, edits)
  }

  claim if succeeds and request is :undo(revision) {
    rules.is_undo(state.change, result.after.change, revision)
  }

  claim if succeeds and request is :approve(name, _) {
    any role in policy.roles {
      role.name == name
        and rules.is_approval(policy, earlier, state.change, result.after.change, role, by)
    }
  }

  claim if succeeds and request is :withdraw(role) {
    rules.is_withdrawal(state.change, result.after.change, role, by)
  }

  // The entry is the asker's, and goes at the end of this change's history.
  claim if succeeds {
    result.entry.by == by
      and result.entry.at == at
      and result.after.change.name == state.change.name
      and result.after.change.history.last() is some(event)
      and event.entry == result.entry
      and result.after.change.history == state.change.history + [event]
  }

  if state.order is some(issued) { fail Refusal.too_late(issued.number) }
  action = match request {
    :approve(role, seen) => approve(policy, earlier, state.change, by, role, seen)
    :revise(edits) => revise(policy, state.change, edits)
    :undo(revision) => undo(policy, state.change, revision)
    :withdraw(role) => withdraw(state.change, by, role)
  }

  prove is_fair
  entry = Entry { by, at, action }
  prove state.change.allows(entry)  // So a granted request is never read back as damage.
  var change = state.change
  change.add(entry) catch _ { panic("an approval records the current values") }

  // For each request that can issue an order, the rules foresee just what the entry has done.
  spec would_issue = policy.is_overspent_by(change.terms, earlier)
    and is_full_set(policy, change.terms, earlier, change.approvals)
  prove if request is :revise(_) { would_overspend == would_issue }
  prove if request is :undo(_) { would_overspend == would_issue }  // even with approvals given back
  prove if request is :approve(_, _) { would_overspend == would_issue }

  // A set that was completed by something else isn't issued by someone who is backing out.
  order = if request is :withdraw(_) { none } else { Order.issue(policy, change, number, earlier) }
  if order is not none and policy.excess(change.terms, earlier) is some(excess) {
    fail Refusal.over_contingency(excess)
  }

  Step { entry, after: ChangeState { change, order } }
}

// A misspelled trade would call for none of its approvers.
fn check_trade(policy: Policy, terms: Terms) {
  if not policy.trades.has(terms.trade) { fail Refusal.unknown_trade(terms.trade) }
}

fn revise(policy: Policy, change: Change, edits: Edits) -> Action {
  terms = change.terms.edited(edits)
  if terms == change.terms { fail Refusal.nothing_revised }
  check_trade(policy, terms)
  :revised(terms)
}

fn undo(policy: Policy, change: Change, revision: Int) -> Action {
  if revision != change.revisions.size { fail Refusal.not_latest(change.revisions.size) }
  terms = change.terms_before(revision) else fail Refusal.nothing_to_undo
  check_trade(policy, terms)
  :undid(revision)
}

fn approve(
  policy: Policy,
  earlier: Totals,
  change: Change,
  by: Person,
  role_name: Name,
  seen: Reading,
) -> Action {
  claim succeeds == rules.is_fair(policy, earlier, change, :approve(role_name, seen), by)
  claim never (fails Refusal.over_contingency(_))
  claim if succeeds {
    1 <= seen.revision <= change.revisions.size
      and result is :approved(approved_role, values)
      and approved_role == role_name
      and every value in values { change.revisions[seen.revision - 1].has(value) }
  }

  check_fingerprint(policy, change, seen)
  role = policy.roles.first_where(listed => listed.name == role_name)
    else fail Refusal.unknown_role(role_name)
  if not policy.gives_role(by, role) { fail Refusal.not_your_role(role.name) }
  check_trade(policy, change.terms)
  if not role.is_needed_for(change.terms, earlier) { fail Refusal.role_not_needed(role.name) }
  check_seen(change, role, seen.revision)
  check_no_other_role(policy, earlier, change, role, by)

  // An edit to the policy or another change's order can complete a set with nobody there to issue
  // it. Any of its approvers may then do that, by approving again.
  if approval_for(policy, change, role) is some(given) {
    if given.by != by or not missing_roles(policy, change, earlier).is_empty() {
      fail Refusal.role_is_filled(role.name, given.by.name)
    }
  }

  :approved(role.name, role.values_in(change.terms))
}

fn check_fingerprint(policy: Policy, change: Change, seen: Reading) {
  claim succeeds == rules.is_confirmed(policy, change, seen)

  if seen.fingerprint is some(quoted) {
    is_known = 1 <= seen.revision <= change.revisions.size
    if not is_known or change.revisions[seen.revision - 1].fingerprint() != quoted {
      fail Refusal.wrong_fingerprint(seen.revision)
    }
  } else if not policy.practice {
    fail Refusal.missing_fingerprint
  }
}

// A revision that slipped in ahead of an approval only stops it if it would have canceled it.
fn check_seen(change: Change, role: Role, seen: Int) {
  claim succeeds == rules.is_unchanged_since(change, role, seen)

  if not (1 <= seen <= change.revisions.size) { fail Refusal.unknown_revision(seen) }
  for field in role.cares_about {
    if change.revisions[seen - 1..].any(terms => terms.get(field) != change.terms.get(field)) {
      fail Refusal.revised_since_seen(field)
    }
  }
}

fn check_no_other_role(policy: Policy, earlier: Totals, change: Change, role: Role, by: Person) {
  claim fails == rules.fills_another_role(policy, earlier, change, role, by)

  for other in policy.needed_roles(change.terms, earlier) {
    given = approval_for(policy, change, other) else continue
    if other.name != role.name and given.by.is_same_as(by) { fail Refusal.second_role(other.name) }
  }
}

fn withdraw(change: Change, by: Person, role: Name) -> Action {
  if change.withdrawable(role, by).is_empty() { fail Refusal.nothing_to_withdraw(role) }
  :withdrew(role)
}
