# Notes

## Open questions
- **May proposers, authors and issuers be trusted with their own files?** They are now, and rules 1,
  2 and 6 rest on it. A proposer owns the change's folder, so they can delete someone's withdrawal,
  and the approval then goes on the order. An issuer can delete the latest order and its receipt, and
  the number is used again. Stopping both takes files that another account owns, such as by a setuid
  program, or copies that are kept elsewhere.
- **Should an approval name the values that were read?** It names a revision's number. If the author
  rewrites that revision, or a proposer deletes a change and proposes it again, the approval is of
  values that its approver never saw. `status` could show a fingerprint of the values instead, which
  approvers would have to copy.
- **May a member be trusted not to stall the job?** Any of them can hold its lock, or plant a file
  that makes a change or the whole job count as damaged until it's removed. One that's named like
  another's draft, as `.draft-1001` is, would stop just that person from saving there. Without a
  server or a setuid program, every member needs the rights that allow this.
- **Should earlier policies be kept?** Anyone in the job's group can write an order by hand, with
  their own approval in a role that they don't hold. That looks just like an order from before a
  policy edit, so it's shown as in doubt, and still closes its change and uses a number. To refuse
  it, the job's owner would have to keep each policy, and not edit it in place.
- **May a revision issue the order?** A revision can drop the only role that was still missing.
  SPEC.md says that whoever completes the set issues the order, so here the reviser does.
- **Which roles are needed when?** SPEC.md names no roles or amounts, so each job has a policy file.
- **What is a person?** Here it's a Linux account. Someone who is given two accounts in the policy
  counts as two people.

## Rules that always hold
1. A change gets one order at most, and no two orders have the same number.
2. An order has an approval for every role that its final values call for, from someone who holds
   that role, and each approval matches those values.
3. Nobody fills two roles on the same order.
4. A revision cancels the approvals that recorded a field it changes, and no others.
5. A revision that races with the last approval comes first, or is refused as too late. Nothing
   changes after the order.
6. Nobody is shown as approving values that they didn't see.
7. The command that completes the set issues the order. A crash leaves both done or neither.

## Other rules
- Anyone in the policy may propose or revise, and may approve their own proposal or revision.
- Cost and day limits count both ways, so a credit of 25,000 needs what a charge of 25,000 does.
- A change has one trade, which has to be in the policy. A cost has two decimal places at most.
- Names have up to 200 of a-z, 0-9, - and _, and don't start with -. A title or a scope is one line.
- A revision that changes nothing is refused. Going back to old values revives no approval.
- An approval whose role is no longer needed is kept in case it's needed again, but is left off the
  order. It's canceled if its approver fills another role.
- A policy needs a role that's always needed, and can't list a name or a uid twice.
- Open changes follow the policy as it is now. An approval doesn't count while its approver lacks
  the role, or the role cares about a field that it didn't record.
- If an edit to the policy completes a set, any of its approvers issues it by approving again.
- An issued order ignores later policy edits. But `status`, `history` and `list` show it as in doubt,
  and still exit with 0, if it would now lack a role, or today's policy doesn't bear out one of its
  approvals, its issuer, its trade, its job's name, or whether it's practice.
- `history` notes each entry whose name and uid aren't together in today's policy.
- A real job can't be used while anyone but its folder's owner or root could rewrite its policy or
  its id, or replace what's in that folder, `changes/` or `orders/`. Mend the owner or the mode.
- Practice doesn't count for real, whichever account did it. In a real job, a change that has a
  practice entry is damaged. Earlier builds didn't mark those, so theirs go by their owners alone.
- A change can't be moved to another job, since its entries name the `id` that `init` gave their own.
  A job from an earlier build gets one when `init` is run again, which covers its later entries.
  A lost `id` has to be put back, from a backup or from any entry's `job_id`.
- A history is damaged if it has an entry that no command makes: a revision that changes nothing, an
  approval of no values or of other values, or a withdrawal of nothing.
- If an issuer is killed before leaving its receipt, the next request or proposal leaves it, even if
  that's refused. `status`, `history` and `list` write nothing.
- Orders are numbered from 1 across the job. While one is missing, the job can't be used, and `init`
  won't replace a lost `orders/`.
- An issued change's folder may be archived, and its name stays taken. It leaves `list`, and other
  commands say that there's no such change.
- An entry or an order of more than 64 MB is neither saved nor read.
- Other files may be kept in a change's folder, unless they're named like entries, as 0007.json is.
- A command waits 30 seconds for its turn, and then says that the job is busy.
- Dates and times are in UTC.
