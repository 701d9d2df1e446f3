// Which approvals count, and the order that a full set of them makes.
import json { Json }
import ./change { Approval, Change, Entry }
import ./contract { Figures }
import ./policy { Policy, Role }
import ./terms { Line, Name, Terms }
import ./totals { Totals }

pub type OrderNumber = Int where it >= 1

// An order holds all that it shows, so it reads the same after the policy has been edited.
pub type Order {
  pub readonly number: OrderNumber,
  pub readonly job: Line,
  pub readonly is_practice: Bool,
  pub readonly change: Name,
  pub readonly revision: Int,
  pub readonly terms: Terms,
  pub readonly approvals: List<Approval>,
  pub readonly figures: Figures? = none,  // if it was issued under a contract
}
  // Whatever was approved is what's ordered.
  claim every approval in @approvals {
    every value in approval.values { @terms.get(value.field()) == value }
  }

  // Every policy needs some role for every change.
  claim @approvals.size > 0

  // No role is filled twice, and nobody fills two, whether you go by name or by account.
  // allow(slow-guard): an order has only one approval for each of the policy's roles.
  claim every position, later in @approvals {
    every earlier in @approvals[..position] {
      earlier.role != later.role
        and earlier.by.name != later.by.name
        and earlier.by.uid != later.by.uid
    }
  }

pub Order is Json

// The approver holds the role, and approved the value of every field that it cares about.
pub spec fn fills_role(policy: Policy, terms: Terms, role: Role, approval: Approval) -> Bool {
  approval.role == role.name
    and policy.people.has(approval.by)
    and role.held_by.has(approval.by.name)
    and every field in role.cares_about { approval.values.has(terms.get(field)) }
}

pub spec fn is_full_set(
  policy: Policy,
  terms: Terms,
  earlier: Totals,
  approvals: [Approval],
) -> Bool {
  every role in policy.roles {
    if role.is_called_for(terms, earlier) {
      any approval in approvals { fills_role(policy, terms, role, approval) }
    }
  }
}

// The policy may have been edited since the approval was given, so it's asked again.
fn counts_for(policy: Policy, role: Role, approval: Approval) -> Bool {
  approval.role == role.name
    and policy.gives_role(approval.by, role)
    and role.cares_about.all(field => approval.values.any(value => value.field() == field))
}

pub fn approval_for(policy: Policy, change: Change, role: Role) -> Approval? {
  claim (result is not none)
    == any approval in change.approvals { fills_role(policy, change.terms, role, approval) }
  claim if result is some(approval) {
    change.approvals.has(approval) and fills_role(policy, change.terms, role, approval)
  }

  change.approvals.first_where(approval => counts_for(policy, role, approval))
}

pub fn missing_roles(policy: Policy, change: Change, earlier: Totals) -> List<Role> {
  claim result.is_empty() == is_full_set(policy, change.terms, earlier, change.approvals)

  policy.needed_roles(change.terms, earlier)
    .filter(role => approval_for(policy, change, role) is none)
}

// Returns none while an approval is missing.
pub fn Order.issue(policy: Policy, change: Change, number: OrderNumber, earlier: Totals) -> Order? {
  claim (result is not none) == is_full_set(policy, change.terms, earlier, change.approvals)
  claim if result is some(order) {
    order.number == number
      and order.job == policy.job
      and order.is_practice == policy.practice
      and order.is_backed_by(change)
      and policy.gives_figures(order.figures, order.terms, earlier)
      and is_full_set(policy, order.terms, earlier, order.approvals)
  }

  // It shows no approval but those that count.
  claim if result is some(order) {
    every approval in order.approvals {
      any role in policy.roles {
        role.is_called_for(order.terms, earlier) and fills_role(policy, order.terms, role, approval)
      }
    }
  }

  var approvals = List<Approval>()
  for position, role in policy.roles {
    invariant every done in policy.roles[..position] {
      if done.is_called_for(change.terms, earlier) {
        any approval in approvals { fills_role(policy, change.terms, done, approval) }
      }
    }

    invariant every approval in approvals {
      change.approvals.has(approval) and any done in policy.roles[..position] {
        done.is_called_for(change.terms, earlier)
          and fills_role(policy, change.terms, done, approval)
      }
    }

    if role.is_needed_for(change.terms, earlier) {
      approvals.push(try approval_for(policy, change, role))
    }
  }

  Order {
    number,
    job: policy.job,
    is_practice: policy.practice,
    change: change.name,
    revision: change.revisions.size,
    terms: change.terms,
    approvals,
    figures: policy.figures(change.terms, earlier),
  }
}

// Whether the change's own history bears out all that this order shows.
pub fn Order.is_backed_by(self, change: Change) -> Bool {
  @change == change.name
    and @revision == change.revisions.size
    and @terms == change.terms
    and @approvals.all(approval => change.approvals.has(approval))
}

// A withdrawal never issues an order, and an approval only issues one that it's on.
pub fn Order.can_follow(self, entry: Entry) -> Bool {
  match entry.action {
    :revised(_) | :undid(_) => true
    :approved(role, _) => @approvals.any(given => given.role == role and given.by == entry.by)
    :withdrew(_) => false
  }
}

// The roles that this policy would need, and that the order's own approvals don't fill.
pub fn Order.unfilled_roles(self, policy: Policy, earlier: Totals) -> List<Role> {
  claim result.is_empty() == is_full_set(policy, @terms, earlier, @approvals)

  policy.needed_roles(@terms, earlier).filter(role => not @fills(policy, role))
}

// The order's approvals that wouldn't count under this policy, even if their roles were needed.
pub fn Order.unbacked_approvals(self, policy: Policy) -> List<Approval> {
  claim result.is_empty() == every given in @approvals {
    any role in policy.roles { fills_role(policy, @terms, role, given) }
  }

  @approvals.filter(given => not policy.roles.any(role => counts_for(policy, role, given)))
}

fn Order.fills(self, policy: Policy, role: Role) -> Bool {
  claim result == any approval in @approvals { fills_role(policy, @terms, role, approval) }

  @approvals.any(approval => counts_for(policy, role, approval))
}
