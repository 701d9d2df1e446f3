// Which requests are granted, and what each does, as `requests.decide` is proved to have it. These
// call none of the code that decides, so that a slip there can't change them too.
import ./change { Approval, Change, stands_after_undo }
import ./order { fills_role, is_full_set }
import ./policy { Person, Policy, Role }
import ./requests { Reading, Request }
import ./terms { Edits, Name, Terms }
import ./totals { Totals }

spec fn revised(before: Terms, edits: Edits) -> Terms {
  Terms {
    title: edits.title else before.title,
    scope: edits.scope else before.scope,
    trade: edits.trade else before.trade,
    cost: edits.cost else before.cost,
    days: edits.days else before.days,
  }
}

// The requests that an open change grants, unless they `would_overspend`.
pub spec fn is_fair(
  policy: Policy,
  earlier: Totals,
  change: Change,
  request: Request,
  by: Person,
) -> Bool {
  match request {
    :revise(edits) => policy.trades.has(edits.trade else change.terms.trade)
      and revised(change.terms, edits) != change.terms
    :undo(revision) => revision == change.revisions.size
      and revision > 1
      and policy.trades.has(change.revisions[revision - 2].trade)
    :withdraw(role) => not change.is_rid_of(role, by)
    :approve(name, seen) => is_confirmed(policy, change, seen) and any role in policy.roles {
      role.name == name and may_approve(policy, earlier, change, role, by, seen.revision)
    }
  }
}

// A fair request would complete the set, and so issue an order that the contingency can't cover.
pub spec fn would_overspend(
  policy: Policy,
  earlier: Totals,
  change: Change,
  request: Request,
) -> Bool {
  match request {
    :withdraw(_) => false
    :revise(edits) => {
      terms = revised(change.terms, edits)
      policy.is_overspent_by(terms, earlier) and every role in policy.roles {
        if role.is_called_for(terms, earlier) {
          any given in change.approvals {
            fills_role(policy, terms, role, given)
              and every value in given.values { terms.has(value) }
          }
        }
      }
    }
    :undo(_) => {
      terms = change.revisions.get(change.revisions.size - 2) else return false
      policy.is_overspent_by(terms, earlier) and every role in policy.roles {
        if role.is_called_for(terms, earlier) {
          any given: Approval {
            stands_after_undo(change, terms, given) and fills_role(policy, terms, role, given)
          }
        }
      }
    }
    :approve(name, _) => policy.is_overspent_by(change.terms, earlier)
      and every role in policy.roles {
        if role.name != name and role.is_called_for(change.terms, earlier) {
          any given in change.approvals { fills_role(policy, change.terms, role, given) }
        }
      }
  }
}

// The fingerprint is that of the revision which is named. Only a practice job does without one.
pub spec fn is_confirmed(policy: Policy, change: Change, seen: Reading) -> Bool {
  quoted = seen.fingerprint else return policy.practice
  1 <= seen.revision <= change.revisions.size
    and quoted == change.revisions[seen.revision - 1].fingerprint()
}

spec fn may_approve(
  policy: Policy,
  earlier: Totals,
  change: Change,
  role: Role,
  by: Person,
  seen: Int,
) -> Bool {
  policy.people.has(by)
    and role.held_by.has(by.name)
    and policy.trades.has(change.terms.trade)
    and role.is_called_for(change.terms, earlier)
    and is_unchanged_since(change, role, seen)
    and not fills_another_role(policy, earlier, change, role, by)
    and every given in change.approvals {
      if fills_role(policy, change.terms, role, given) {
        given.by == by and is_full_set(policy, change.terms, earlier, change.approvals)
      }
    }
}

pub spec fn is_unchanged_since(change: Change, role: Role, seen: Int) -> Bool {
  1 <= seen <= change.revisions.size and every field in role.cares_about {
    every terms in change.revisions[seen - 1..] { terms.get(field) == change.terms.get(field) }
  }
}

pub spec fn fills_another_role(
  policy: Policy,
  earlier: Totals,
  change: Change,
  role: Role,
  by: Person,
) -> Bool {
  any other in policy.roles {
    other.name != role.name
      and other.is_called_for(change.terms, earlier)
      and any given in change.approvals {
        given.is_from(by) and fills_role(policy, change.terms, other, given)
      }
  }
}

// It gives the values asked for, and keeps exactly those approvals whose fields it leaves alone.
pub spec fn is_revision(before: Change, after: Change, edits: Edits) -> Bool {
  after.terms == revised(before.terms, edits)
    and after.revisions == before.revisions + [after.terms]
    and every given in before.approvals {
      after.approvals.has(given) == every value in given.values {
        after.terms.get(value.field()) == before.terms.get(value.field())
      }
    }
}

// It's a new revision with the values of the one before, and leaves just these approvals.
pub spec fn is_undo(before: Change, after: Change, revision: Int) -> Bool {
  before.revisions.get(revision - 2) == after.terms
    and after.revisions == before.revisions + [after.terms]
    and every given: Approval {
      after.approvals.has(given) == stands_after_undo(before, after.terms, given)
    }
}

// It ends the asker's approval in that role, and no other.
pub spec fn is_withdrawal(before: Change, after: Change, role: Name, by: Person) -> Bool {
  has_same_values(before, after) and every given in before.approvals {
    after.approvals.has(given) == not (given.role == role and given.is_from(by))
  }
}

// It fills the role, and records no field but those that the role cares about.
pub spec fn is_approval(
  policy: Policy,
  earlier: Totals,
  before: Change,
  after: Change,
  role: Role,
  by: Person,
) -> Bool {
  has_same_values(before, after)
    and spares_others(policy, earlier, before, after, role, by)
    and any given in after.approvals {
      given.by == by
        and fills_role(policy, after.terms, role, given)
        and every value in given.values { role.cares_about.has(value.field()) }
    }
}

// An approval ends someone else's only if that's in the same role, and no longer counts. It ends
// the approver's own only if that fills no other role which is needed.
spec fn spares_others(
  policy: Policy,
  earlier: Totals,
  before: Change,
  after: Change,
  role: Role,
  by: Person,
) -> Bool {
  every given in before.approvals {
    after.approvals.has(given)
      or if given.is_from(by) {
        not fills_another_role(policy, earlier, before, role, by)
      } else {
        given.role == role.name and not fills_role(policy, before.terms, role, given)
      }
  }
}

spec fn has_same_values(before: Change, after: Change) -> Bool {
  after.terms == before.terms and after.revisions == before.revisions
}
