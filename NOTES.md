# Notes

## Open questions
- **May a revision issue the order?** A revision can drop the only role that was still missing.
  SPEC.md says that whoever completes the set issues the order, so here the reviser does.
- **Which roles are needed when?** SPEC.md names no roles or amounts, so each job has a policy file.
- **What is a person?** Here it's a Linux account. Someone who is given two accounts in the policy
  counts as two people.

## Rules that always hold
1. A change gets one order at most, and no two orders have the same number.
2. An order has an approval for every role that its final values call for, from someone who holds
   that role, and each approval matches those values.
3. Nobody fills two roles on the same order.
4. A revision cancels the approvals that recorded a field it changes, and no others.
5. A revision that races with the last approval comes first, or is refused as too late. Nothing
   changes after the order.
6. Nobody is shown as approving values that they didn't see.
7. The command that completes the set issues the order. A crash leaves both done or neither.
