# Notes

## Rules that always hold
1. A change gets one order at most, and no two orders have the same number.
2. An order has an approval for every role that its final values and the total before it call for,
   from someone who holds that role, and each approval matches those values.
3. Nobody fills two roles on the same order.
4. A revision, an undo included, cancels the approvals that recorded a field it changes, and no
   others.
5. A revision that races with the last approval comes first, or is refused as too late. Nothing
   changes after the order.
6. In a real job, nobody is shown as approving values that they didn't read.
7. The command that completes the set issues the order. A crash leaves both done or neither.
8. No other member can bring back an approval that someone withdrew, even by an undo. While a
   planted file stops a withdrawal, it stops the change's order too, unless it does so by giving the
   two people different access.
9. Replacing the policy by the command never changes whether an issued order is in doubt.
10. No command issues an order that costs above zero and leaves the total above the contingency, even
    when different changes race.
11. An order's figures follow from exactly the orders numbered before it, and never change.
12. An undo gives back no approval but those that the undone revision canceled, and each is of just
    the values that its approver saw.
13. An undo is saved whole or not at all.
14. An order that's printed as issued is in the job that was named, even if its folder was swapped
    under `flock`.
15. Putting back a lost or emptied `id` mends the job, so long as any of its entries or orders named
    that id. If none does, `init` can't tell it from a job that never had one, and makes a new one.

## Other rules

### People and the policy
- A person is a Linux account, so someone who has two in the policy counts as two people.
- Anyone in the policy may propose, revise or undo, and may approve their own proposal or revision.
  The job's owner may be a member. A field that no needed role cares about needs no approval.
- A policy has to have a role that's always needed, and can't list a name or a uid twice.
- Cost and day limits count both ways, so a credit of 25,000 needs what a charge of 25,000 does.
- `policy` goes by the caller's account, which needn't be in the policy, and ignores `--as`. It exits
  with 2 if the current policy has a mistake too, so that has to be mended by hand first. It can't
  switch a job between practice and real.

### Values
- Names have up to 200 of a-z, 0-9, - and _, and don't start with -. A title or a scope is one line.
  A change has one trade, which has to be in the policy.
- A cost has two decimal places at most, and no comma, and so do a policy's amounts. A bad cost is
  refused for a comma first, then for its size, and then for its form.
- Dates and times are in UTC. Year 0 is an impossible date.

### Approvals and withdrawals
- An approval doesn't count while its approver lacks the role, or the role cares about a field that
  it didn't record. That goes for one that an undo gives back too, which it does whatever the policy.
- An approval whose role is no longer needed is kept in case it's needed again, but is left off the
  order. It's canceled if its approver fills another role.
- A fingerprint is the first 32 hex digits of the SHA-256 of the five values as they're printed, each
  followed by a newline. One that's given is checked, even in a practice job, after "too late" and
  before the role. One that's malformed, or in capitals, is refused like any other wrong one.
- An approval that replaces the same person's in the same role has no `Canceled:` line. The same name
  or the same uid is enough for that, as it is for a withdrawal.
- If an edit to the policy or another change's order completes a set, any of its approvers issues it
  by approving again. It's shown as complete even while the contingency would refuse that.
- One withdrawal covers both a standing approval and a canceled one in that role, with one line.
- A withdrawal that's blocked never exits with 0. One that's denied access doesn't freeze its change.

### Revisions and undos
- A revision that changes nothing is refused. One that drops the only missing role issues the order.
- An undo may issue the order, and can itself be undone. What it gives back keeps its approver and
  date.
- An undo is refused as too late, then if it doesn't name the latest revision (even by a number that
  no revision has), then if that's revision 1, and then for whatever would refuse a revision.
- A newer approval that an undo leaves standing outranks one that it would give back, even if the
  newer one's role is no longer needed.
- An approval that's given back keeps its age, which goes by its place in the history. `Canceled:`
  and `Restored:` lines are both oldest first.

### Orders
- Orders are numbered from 1 across the job. Each counts toward the total from its own file, even if
  it's a credit that was written by hand, or its change's folder is damaged.
- An open change shows today's contract figures, which its fingerprint doesn't cover, and an order
  keeps those that it was issued with. Under a contract, `log` says what's left of the contingency.
- An order is judged by the policy that was in force when its number was used, whatever date it
  gives. `status`, `history`, `list` and `log` show it as in doubt, and still exit with 0, if it lacks
  a role or breaks the contingency, or if that policy doesn't bear out one of its approvals, its
  issuer, its trade, its job's name, its figures (or lack of any), or whether it's practice.
- `history` notes each entry whose name and uid aren't together in any policy, kept or current.

### A change's folder and name
- Other files may be kept in a change's folder, unless they're named like entries, as 0007.json is.
- An issued change's folder may be archived, and its name stays taken. It leaves `list` but not
  `log`, and other commands say that there's no such change. An open change whose folder is gone
  leaves both, and keeps its name as long as it has a receipt.
- Anything in `changes/` that's named as a change could be counts as one. If it isn't a folder,
  `list` and `log` report it as a change that can't be read.
- `propose` names the path of a plain file, or a folder with no entries, that's in its way, unless a
  receipt or an order has taken the name anyway.

### Damage
- A history is damaged if it has an entry that no command makes: a revision that changes nothing, an
  approval of no values or of other values, a withdrawal of nothing, or an undo of revision 1 or of
  any but the latest. In a real job, it's also damaged by a practice entry, whichever account made it.
- An entry is believed only in the job, the change and the position where it was made. A receipt
  covers its entry and all those before it.
- An order is damage if it has no approvals, repeats a role or a person, or doesn't follow from its
  change's history. One that says it's real is checked as in a real job, whatever the policy says now.
- An entry or an order of more than 64 MB is neither saved nor read.
- No job can be used while an order is missing or a number is repeated, and `init` won't replace a
  lost `orders/`. Nor can one be used while a kept policy is unreadable, follows a gap, covers an
  order that's missing, or could be changed by anyone but the job's owner or root.
- A real job can't be used while anyone but its folder's owner or root could rewrite its policy or
  its id, or replace what's in that folder, `changes/` or `orders/`.
- Whenever a file's presence stops a job or a change, the message names it, or both if two clash.
- Under a policy with a contract or a `total_at_least`, an open change needs every order's cost, and
  an order needs those before it. If one can't be read, nothing is saved, not even a withdrawal, and
  `list` marks the rows that need it. An open change's `history` and "too late" need none.
- In any job, an order that can't be read stops `log` from printing anything, and a `list` that exits
  with 3 names the first such order. `log` names a damaged change, and keeps its order's row.

### The job's id
- An `id` that's empty, or only white space, stops every command. An entry whose `job_id` is empty
  names no job.
- While `id` is missing, commands other than `init` work on changes that name none, such as new ones.
  `init` refuses if an entry or an order names one, or if it can't check every entry, as when a change
  is a link, and it names the file. A damaged entry stops it only if that still has a `job_id`.

### Taking turns
- A command waits 30 seconds for its turn, and then says that the job is busy. If the job's folder
  has been replaced by the time that its turn comes, it exits with 3 and does nothing.
- `status`, `history`, `list` and `log` write nothing. A request that's refused may still write. A
  withdrawal that finds no approval leaves a receipt, so that nobody can bring one back by removing
  an entry, and any request or proposal leaves the order's marker that a killed issuer didn't.
