// A job's rules: its people and trades, and which roles have to approve which changes.
import json { Json }
import ./contract { Contract, Figures }
import ./terms { Field, Line, Money, Name, Terms, Value }
import ./totals { Cents, Totals }

pub type Uid = Int where 0 <= it < 0xffff_ffff

pub data Person { name: Name, uid: Uid }

// Either is enough, so that nobody becomes a second person by being renamed or given a new account.
pub fn Person.is_same_as(self, other: Person) -> Bool { @name == other.name or @uid == other.uid }

pub type CostLimit = Money where it >= 0
pub type DayLimit = Int where it >= 0

pub type Condition =
  | always
  | cost_at_least(CostLimit)
  | days_at_least(DayLimit)
  | trade(Name)
  | total_at_least(CostLimit)

// A change's own limits count in both directions, since a large credit takes as much out of a job
// as a large charge puts in. Here and elsewhere, `earlier` sums the orders that come before it.
spec fn Condition.applies_to(self, terms: Terms, earlier: Totals) -> Bool {
  match self {
    :always => true
    :cost_at_least(limit) => not (-limit < terms.cost < limit)
    :days_at_least(limit) => not (-limit < terms.days < limit)
    :trade(trade) => trade == terms.trade
    :total_at_least(limit) => terms.cost > 0 and earlier.cost + terms.cost.units >= limit.units
  }
}

fn Condition.is_met_by(self, terms: Terms, earlier: Totals) -> Bool {
  claim result == @applies_to(terms, earlier)

  match self {
    :always => true
    :cost_at_least(limit) => terms.cost >= limit or terms.cost <= -limit
    :days_at_least(limit) => terms.days >= limit or terms.days <= -limit
    :trade(trade) => terms.trade == trade
    :total_at_least(limit) => terms.cost > 0 and earlier.plus(terms).cost >= limit.units
  }
}

pub data Role { name: Name, held_by: List<Name>, cares_about: List<Field>, needed: List<Condition> }
  where not held_by.is_empty(), "a role has to be held by someone",
    not cares_about.is_empty(), "a role has to care about a field"

// Claims use this in place of `is_needed_for`, so that a slip there can't change what they mean.
pub spec fn Role.is_called_for(self, terms: Terms, earlier: Totals) -> Bool {
  any condition in @needed { condition.applies_to(terms, earlier) }
}

pub fn Role.is_needed_for(self, terms: Terms, earlier: Totals) -> Bool {
  claim result == @is_called_for(terms, earlier)

  @needed.any(condition => condition.is_met_by(terms, earlier))
}

// The values that an approval in this role records.
pub fn Role.values_in(self, terms: Terms) -> List<Value> {
  claim every value in result { terms.has(value) and @cares_about.has(value.field()) }
  claim every field in @cares_about { result.has(terms.get(field)) }

  @cares_about.map(field => terms.get(field))
}

// In a practice job one account may act as anybody, and the orders say that they aren't valid.
pub type Policy {
  pub readonly job: Line,
  pub readonly practice: Bool,
  pub readonly trades: List<Name>,
  pub readonly people: List<Person>,
  pub readonly roles: List<Role>,
  pub readonly contract: Contract?,
}
  // No change goes without an approval.
  claim any role in @roles { role.needed.has(:always) }

  // A name means one role.
  claim every later in 0..@roles.size {
    every earlier in 0..later { @roles[earlier].name != @roles[later].name }
  }

  // A name means one account, and an account one name.
  claim every first in @people {
    every second in @people { (first.name == second.name) == (first.uid == second.uid) }
  }

pub fn Policy.needed_roles(self, terms: Terms, earlier: Totals) -> List<Role> {
  @roles.filter(role => role.is_needed_for(terms, earlier))
}

// Whether what it asks of a change depends on the orders before that.
pub fn Policy.uses_totals(self) -> Bool {
  @contract is not none
    or @roles.any(role => role.needed.any(condition => condition is :total_at_least(_)))
}

// So a policy that has no use for the totals can be given any.
pub proof fn unused_totals_decide_nothing(
  policy: Policy,
  terms: Terms,
  one: Totals,
  other: Totals,
) {
  require not policy.uses_totals()
  claim policy.contract is none
  claim every role in policy.roles {
    role.is_called_for(terms, one) == role.is_called_for(terms, other)
  }
}

// A change has figures just if there's a contract, and then they're these.
pub spec fn Policy.gives_figures(self, figures: Figures?, terms: Terms, earlier: Totals) -> Bool {
  contract = @contract else return figures is none
  figures is some(shown) and contract.gives(shown, terms, earlier)
}

pub fn Policy.figures(self, terms: Terms, earlier: Totals) -> Figures? {
  claim @gives_figures(result, terms, earlier)

  @contract?.figures(terms, earlier)
}

// A credit or a free change never does, so a job that's already over can be brought back.
pub spec fn Policy.is_overspent_by(self, terms: Terms, earlier: Totals) -> Bool {
  @contract is some(contract)
    and terms.cost > 0
    and earlier.cost + terms.cost.units > contract.contingency.units
}

// How far an order of these terms would overspend the contingency, if it would.
pub fn Policy.excess(self, terms: Terms, earlier: Totals) -> Cents? {
  claim (result is not none) == @is_overspent_by(terms, earlier)
  claim if result is some(excess) and @contract is some(contract) {
    excess == earlier.cost + terms.cost.units - contract.contingency.units
  }

  left = try @contract?.left_after(earlier.plus(terms))
  if terms.cost > 0 and left < 0 { -left } else { none }
}

pub fn Policy.gives_role(self, person: Person, role: Role) -> Bool {
  @people.has(person) and role.held_by.has(person.name)
}

pub data InvalidPolicy { reason: Text }

// A policy as its owner wrote it, which may have mistakes.
data PolicyFile is Json {
  job: Line,
  practice: Bool = false,
  trades: List<Name>,
  people: List<Person>,
  roles: List<Role>,
  contract: Contract?,
}

// Reads strictly, because a misspelled word could otherwise excuse an approver.
pub fn Policy.parse(source: [u8]) -> Policy {
  file = json.decode_strict<PolicyFile>(source) catch e { fail InvalidPolicy { reason: "{e}" } }
  if file.mistake() is some(reason) { fail InvalidPolicy { reason } }
  PolicyFile { job, practice, trades, people, roles, contract } = take file
  Policy { job, practice, trades, people, roles, contract }
}

fn PolicyFile.mistake(self) -> Text? {
  claim if result is none {
    any role in @roles { role.needed.has(:always) }
  }

  claim if result is none {
    every later in 0..@roles.size {
      every earlier in 0..later { @roles[earlier].name != @roles[later].name }
    }
  }

  claim if result is none {
    every first in @people {
      every second in @people { (first.name == second.name) == (first.uid == second.uid) }
    }
  }

  if @trades.is_empty() { return "there has to be a trade" }
  if not @roles.any(role => role.needed.has(:always)) {
    return "some role has to be needed \"always\", or a change could need no approval"
  }

  for position, person in @people {
    invariant every done in @people[..position] {
      every other in @people { other == done or not other.is_same_as(done) }
    }

    if @people.count(other => other.is_same_as(person)) > 1 {
      return "{person.name} shares a name or a uid with someone else"
    }
  }

  for role in @roles {
    if @roles.count(other => other.name == role.name) > 1 {
      return "the role {role.name} is listed twice"
    }

    for holder in role.held_by {
      if not @people.any(person => person.name == holder) {
        return "{role.name} is held by {holder}, who isn't among the people"
      }
    }

    for condition in role.needed {
      if condition is :trade(trade) and not @trades.has(trade) {
        return "{role.name} is needed for {trade}, which isn't among the trades"
      }
    }
  }

  none
}
