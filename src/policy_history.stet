// The policies that a job has had, and which of them an order came under.
import ./order { OrderNumber }
import ./policy { Person, Policy }

// `last_order` is how many orders there were when it was replaced.
pub data KeptPolicy { policy: Policy, last_order: Int }

pub data PolicyHistory {
  current: Policy,
  kept: List<KeptPolicy>,  // oldest first
}

// The policy that was in force when this number was used, which is the first to be replaced after.
pub spec fn in_force(current: Policy, kept: [KeptPolicy], number: Int) -> Policy {
  position = kept.find_where(replaced => replaced.last_order >= number) else return current
  kept[position].policy
}

// Replacing a policy moves no issued order to another, so it can't change whether one is in doubt.
// Every later order comes under the new policy.
pub proof fn replacement_spares_orders(
  outgoing: KeptPolicy,
  incoming: Policy,
  kept: [KeptPolicy],
  number: Int,
) {
  require every earlier in kept { earlier.last_order <= outgoing.last_order }
  claim in_force(incoming, kept + [outgoing], number)
    == if number <= outgoing.last_order {
      in_force(outgoing.policy, kept, number)
    } else {
      incoming
    }
}

pub fn PolicyHistory.for_order(self, number: OrderNumber) -> read Policy {
  claim identical(result, in_force(@current, @kept, number))

  replaced = @kept_for(number) else return @current
  replaced.policy
}

pub fn PolicyHistory.is_current_for(self, number: OrderNumber) -> Bool { @kept_for(number) is none }

fn PolicyHistory.kept_for(self, number: OrderNumber) -> read KeptPolicy? {
  @kept.first_where(earlier => number <= earlier.last_order)
}

pub fn PolicyHistory.ever_listed(self, person: Person) -> Bool {
  @current.people.has(person) or @kept.any(earlier => earlier.policy.people.has(person))
}
