# The Last Approval

`approvals` gathers the approvals for changes to a school construction job, on one Linux machine and
with no server. A job is a folder, and its *policy* lists its people and the roles that they hold. A
change's cost, trade and schedule impact decide which roles have to approve it. A revision cancels
only the approvals that it affects, and whoever completes the set issues the numbered order.

## Try it

The example policy sets up a *practice job*, where `--as` lets you act as anyone, and orders are
marked as not valid.

    stet build
    approvals() { tmp/main "$@"; }

    approvals tmp/demo init examples/policy.json
    approvals tmp/demo --as fay propose doors --title 'Gym doors' --scope 'Widen both' \
      --trade general --cost 1900 --days 0
    approvals tmp/demo --as ann approve doors manager --revision 1
    approvals tmp/demo --as fay revise doors --cost 30000   # cancels ann's, and calls for the board
    approvals tmp/demo --as bob approve doors architect --revision 2
    approvals tmp/demo --as fay revise doors --days 2       # keeps bob's, which is about the scope
    approvals tmp/demo --as ann approve doors manager --revision 3
    approvals tmp/demo --as eli approve doors board --revision 3

The last command prints the order, with today's date:

    CHANGE ORDER 1 (PRACTICE, NOT VALID)
    Maple Street School: doors, revision 3
      title  Gym doors
      scope  Widen both
      trade  general
      cost   30,000.00
      days   2

    Approved by
      manager    ann (uid 1001)  2027-01-08  scope, trade, cost, days
      architect  bob (uid 1002)  2027-01-08  scope
      board      eli (uid 1005)  2027-01-08  cost, days

    Issued by eli (uid 1005) on 2027-01-08.

## Everyday use

Each command follows `approvals JOB`.

| Command | What it does |
|-|-|
| `init POLICY` | Sets the job up. |
| `propose CHANGE …` | Starts a change, given `--title`, `--scope`, `--trade`, `--cost` and `--days`. |
| `revise CHANGE …` | Sets some of those five fields. |
| `undo CHANGE --revision N` | Takes back the latest revision. |
| `approve CHANGE ROLE --revision N` | Approves the revision that you read. |
| `withdraw CHANGE ROLE` | Takes back your approval, even if the latest revision canceled it. |
| `status CHANGE` | Shows who is still needed, or the order. |
| `history CHANGE` | Shows each proposal, revision, approval and withdrawal. These are its *entries*. |
| `list` | Shows where each change stands. |
| `log` | Shows every order with the total so far, and what the open changes would cost. |
| `policy FILE` | Replaces the policy. Only the owner of the job's folder, or root, may do this. |

A command exits with 1 if it's refused, with 2 for a bad command line or policy, and with 3 if the
files are unreadable, damaged or busy, or can't be saved. After a 3, `status` shows what was saved.

**Your approval is refused** if a later revision changed a field that your role cares about. `status`
also shows a fingerprint of the values, which you give to `approve` as `--fingerprint F` in case they
have been swapped since. Only a practice job lets you leave it out.

**An undo** is a new revision with the values of the one before. It gives back the approvals that the
undone revision canceled, unless the approver has since withdrawn, or a newer approval of the same
person or role still stands. Going back to old values with `revise` gives nothing back.

**If your `withdraw` is killed or exits with 3, run it again,** even if `status` shows it. Until it
goes through, tell the job's owner and the other approvers.

**An order is *in doubt*** if it disagrees with the policy that it was issued under, or with the
orders before it. Either that policy or the order was edited by hand, so ask the job's owner before
you act on it. Trust an order only once `status` prints it with no note.

## The policy

In [the example](examples/policy.json), each role `cares_about` some of the five fields. It's
`needed` when any of its conditions is met: `"always"`, `{"trade": …}`, `{"cost_at_least": …}`,
`{"days_at_least": …}` or `{"total_at_least": …}`. The last is met by a charge that leaves the job's
total, which is the net cost of all its orders, at that amount or more.

A policy may also have a contract. Changes then show where they leave it, and no command will issue
a charge that takes the total above the contingency.

    "contract": {"sum": 4200000, "contingency": 75000, "completion": "2027-08-13"}

When people or rules change, edit a copy and give it to `policy`. Open changes follow the new policy,
and issued orders are still judged by the old one, which is kept. Edit the job's own policy.json only
to correct a mistake, since that can put orders in doubt.

## Setting up a real job

1. Copy the example policy, remove `"practice": true`, and list each person's own uid.
2. Make an empty folder with mode 750, whose group has all of those people in it.
3. Run `init` on that folder. Each person's account now says who they are, and `--as` is refused.

Commands take turns by an flock on that folder. So back it up, or swap it for a copy, under `flock`,
and keep its hidden files, owners and modes.

## Limits

- A change whose trade was dropped from the policy can show as ready to issue, but has to be revised
  first.
- Someone who's dropped from the policy can't withdraw, and their approval counts again if they're
  put back.
- `--cost 1.900` is read as 1.90.
- `init` silently replaces a lost `changes/`, and takes over a folder that's in use.
- A proposer can finish an approval that was killed just before it was saved.
- Constant readers can keep a writer waiting.
- An undo says nothing of an approval that it doesn't give back.

## What's trusted

Each entry is a file, which a real job believes only if the account that it names owns it. A change's
proposer owns its folder, so each entry also gets a hidden *receipt* outside it, which shows if the
entry is removed or replaced. Each order gets a hidden *marker* that its number is used.

The job's owner and root can remove any file, so a contractor shouldn't be either. The other members
are trusted not to do these things:
- An author could remove or rewrite their latest entry and its receipt before anyone adds another. An
  issuer could rewrite their order, or remove the latest one and its marker. None of that is detected.
- Anyone could write an entry or an order by hand, under their own account but any name. An order
  that has no history can look like any other in `log`, and counts toward the total.
- Anyone could stall the job by planting a file, holding the lock or filling the disk, and a proposer
  could move their change's folder away. They could lift that once you've given up on a withdrawal.
- A proposer could block your withdrawal by removing its draft. They, or an entry's author, could also
  take away your access with `chmod`. **The order can be issued meanwhile.**

## Mending a job

- If an entry or an order is removed or replaced, put it back. The message names it.
- If the file `id` is lost or emptied, put it back from a backup, or from any entry's `job_id`.
- If a planted entry took your withdrawal's place, remove the receipt that `status` names, which is
  yours, and withdraw again.
- If a real job is refused because someone else could have changed a file, mend its owner or mode.
- If `init` or `policy` is cut short, or the job was swapped while a command waited, run it again.

## Earlier builds

Upgrade everyone together, since earlier builds can't read a contract or its orders, an undo, or the
withdrawal of a canceled approval. Their jobs still open. Run `init` again to give one an id, which
covers its later entries. Their entries have no receipts until the change gets another, and their
practice entries aren't marked, so those go by their owners alone. A job that an earlier build has
split between two ids isn't mended.

## What's proved, and what's only tested

These are proved of each decision, for every policy, history and total:
- An order has at least one approval, its approvals match its values, and nobody fills two roles.
- An approval, a revision or an undo that's granted issues the order exactly when every needed role
  is approved, by someone who holds it, on every field that it cares about. After that, every request
  is too late.
- An open change grants just the requests that [src/rules.stet](src/rules.stet) allows, unless one
  would issue a charge that takes the total above the contingency. A new order's figures follow from
  the contract, its own values and the earlier orders.
- A revision or an undo keeps exactly the approvals whose fields it leaves alone, and an undo gives
  back just those described above. Each approval comes from an entry, and wasn't withdrawn since.
- A new approval is in the asker's name, and is of the values in the revision that they named. In a
  real job, they quoted its fingerprint.
- A withdrawal that's in time leaves that person no approval in that role, even for an undo.
- An order is free of doubt exactly when it agrees with the policy for its number, and replacing the
  policy moves no issued order to another one.

These are proved of each command, given what the kernel and the files tell it:
- It saves no entry for an issued change. A new order takes the next number, has every needed role,
  and doesn't overspend the contingency, by the sum of the earlier orders as they were read.
- In a real job, an entry is made in the name of the person who has the process's uid.
- An approval, a revision, an undo or a withdrawal is decided on what was read once the job was
  locked. It asks to save just what was decided, and only once.
- `policy` replaces the policy only after saving a copy of it.

The proofs don't show that a command never panics, that the lock keeps others out, or that a file
holds what was decided. So **one order for each change, and one for each number, also rest on
tests.** These are only tested:
- Commands are raced, killed and given failing disks and power cuts on a simulated machine. Real
  processes are raced and killed too, and each command takes under a second with 1,000 orders.
- Requests are compared with a plain model, both in memory and through a job's files.
- Tests alone cover the command line, the policy's JSON, fingerprints, the printed text, setting up
  and mending a job, and that the reports judge an order with the right total and issuer.
- Tests alone show that receipts, markers and the checks on owners catch tampering, and that a
  withdrawal stays despite planted files. Several accounts have only been simulated.

To run it all, use `stet prove --thorough` and `stet test --thorough --scripts`. The tests of whole
commands are in src/end_to_end/, and [NOTES.md](NOTES.md) has the finer rules.
