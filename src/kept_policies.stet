// The policies that a job has had before its current one, and which of them an order came under.
import ./order { OrderNumber }
import ./policy { Person, Policy }

// `last_order` is how many orders there were when it was replaced. Lists have the oldest first.
pub data KeptPolicy { policy: Policy, last_order: Int }

// The policy that was in force when this number was used, which is the first to be replaced after.
pub spec fn in_force(current: Policy, kept: [KeptPolicy], number: Int) -> Policy {
  position = kept.find_where(replaced => replaced.last_order >= number) else return current
  kept[position].policy
}

// Replacing a policy moves no issued order to another, so it can't change whether one is in doubt.
// Every later order comes under the new policy.
pub proof fn replacement_spares_orders(
  outgoing: KeptPolicy,
  incoming: Policy,
  kept: [KeptPolicy],
  number: Int,
) {
  require every earlier in kept { earlier.last_order <= outgoing.last_order }
  claim in_force(incoming, kept + [outgoing], number)
    == if number <= outgoing.last_order {
      in_force(outgoing.policy, kept, number)
    } else {
      incoming
    }
}

// Returns none if the order came under the current policy.
pub fn for_order(kept: [KeptPolicy], number: OrderNumber) -> read KeptPolicy? {
  kept.first_where(earlier => number <= earlier.last_order)
}

pub fn was_ever_listed(current: Policy, kept: [KeptPolicy], person: Person) -> Bool {
  current.people.has(person) or kept.any(earlier => earlier.policy.people.has(person))
}
