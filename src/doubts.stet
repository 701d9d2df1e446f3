// Whether an issued order agrees with the policy that was in force for its number. An edit by hand
// keeps no copy of the policy, so an order from before one can't be told from a forgery.
import ./change { Approval }
import ./order { Order, fills_role, is_full_set }
import ./policy { Person, Policy }
import ./policy_history { PolicyHistory, in_force }
import ./terms { Line, Name }
import ./totals { Cents, Totals }

// One way in which an order disagrees with that policy.
pub type Doubt =
  | unbacked_approval(Approval)
  | unfilled_role(Name)
  | other_job(policy_job: Line)
  | other_practice_mark(policy_is_practice: Bool)
  | unlisted_trade(Name)
  | unlisted_person(Person)
  | over_contingency(excess: Cents)
  | missing_figures
  | wrong_figures

// The policy bears out all that the order shows, and calls for nothing more.
spec fn vouches_for(policy: Policy, order: Order, issuer: Person, earlier: Totals) -> Bool {
  order.job == policy.job
    and order.is_practice == policy.practice
    and policy.trades.has(order.terms.trade)
    and policy.people.has(issuer)
    and not policy.is_overspent_by(order.terms, earlier)
    and policy.gives_figures(order.figures, order.terms, earlier)
    and is_full_set(policy, order.terms, earlier, order.approvals)
    and every given in order.approvals {
      any role in policy.roles { fills_role(policy, order.terms, role, given) }
    }
}

pub spec fn is_vouched_for(
  policies: PolicyHistory,
  order: Order,
  issuer: Person,
  earlier: Totals,
) -> Bool {
  vouches_for(in_force(policies.current, policies.kept, order.number), order, issuer, earlier)
}

pub fn about(
  policies: PolicyHistory,
  order: Order,
  issuer: Person,
  earlier: Totals,
) -> List<Doubt> {
  claim result.is_empty() == is_vouched_for(policies, order, issuer, earlier)

  policy = policies.for_order(order.number)
  var found = order.unbacked_approvals(policy).map(given => Doubt.unbacked_approval(given))
  found += order.unfilled_roles(policy, earlier).map(role => Doubt.unfilled_role(role.name))
  if order.job != policy.job { found.push(:other_job(policy.job)) }
  if order.is_practice != policy.practice { found.push(:other_practice_mark(policy.practice)) }
  if not policy.trades.has(order.terms.trade) { found.push(:unlisted_trade(order.terms.trade)) }
  if not policy.people.has(issuer) { found.push(:unlisted_person(issuer)) }
  if policy.excess(order.terms, earlier) is some(excess) { found.push(:over_contingency(excess)) }
  if order.figures != policy.figures(order.terms, earlier) {
    found.push(if order.figures is none { :missing_figures } else { :wrong_figures })
  }

  found
}

pub fn is_in_doubt(policies: PolicyHistory, order: Order, issuer: Person, earlier: Totals) -> Bool {
  claim result != is_vouched_for(policies, order, issuer, earlier)

  not about(policies, order, issuer, earlier).is_empty()
}
