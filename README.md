# The Last Approval

`approvals` gathers the approvals for changes to a school construction job, on one Linux machine and
with no server. A change's cost, trade and schedule impact decide who has to approve it. A revision
cancels only the approvals that it affects, and whoever completes the set issues the numbered order.

## Try it

    stet build
    approvals() { tmp/main "$@"; }

    approvals tmp/demo init examples/policy.json
    approvals tmp/demo --as fay propose doors --title 'Gym doors' --scope 'Widen both' \
      --trade general --cost 1900 --days 0
    approvals tmp/demo --as ann approve doors manager --revision 1
    approvals tmp/demo --as fay revise doors --cost 30000   # cancels ann's, and calls for the board
    approvals tmp/demo --as bob approve doors architect --revision 2
    approvals tmp/demo --as fay revise doors --days 2       # keeps bob's, which is about the scope
    approvals tmp/demo --as ann approve doors manager --revision 3
    approvals tmp/demo --as eli approve doors board --revision 3

The last command prints the order:

    CHANGE ORDER 1 (PRACTICE, NOT VALID)
    Maple Street School: doors, revision 3
      title  Gym doors
      scope  Widen both
      trade  general
      cost   30,000.00
      days   2

    Approved by
      manager    ann (uid 1001)  2027-01-08  scope, trade, cost, days
      architect  bob (uid 1002)  2027-01-08  scope
      board      eli (uid 1005)  2027-01-08  cost, days

    Issued by eli (uid 1005) on 2027-01-08.

`--revision` is the one that you read. If a later one changed a field that your role cares about,
your approval is refused. `status CHANGE` shows who is still needed, or the order. There are also
`withdraw CHANGE ROLE`, `history CHANGE`, `list` and `log`.

An open change's first line ends with a fingerprint of its values. Copy it when you read them, and
give it to `approve` as `--fingerprint F`, which is refused if that revision's values have been
swapped since. A real job requires it, and a practice job checks it if it's given. It's the first 32
hex digits of the SHA-256 of the five values as they're printed, each followed by a newline.

It exits with 1 if a request is refused, with 2 for a bad command line or policy, and with 3 if the
files are unreadable, damaged or busy, or can't be saved. After a 3, `status` shows what was saved.

## Undoing a revision

    approvals JOB undo CHANGE --revision N

N has to be the latest revision, and not the first. This adds a revision with the values of the one
before N, and gives back the approvals that N canceled, with their own approvers and dates:

    Canceled: eli's approval as board.
    Restored: ann's approval as manager.

Otherwise it's like any revision. It cancels approvals of the values that it changes, may issue the
order, and can itself be undone. Going back to old values with `revise` gives nothing back.

An approval isn't given back if its approver has since withdrawn from that role, or if the undo
leaves standing a newer one of the same person or role. So if the latest revision canceled yours, you
can still `withdraw` it, and no undo will give it back.

Earlier builds can't read a change that has an undo or such a withdrawal, so upgrade everyone
together.

## The total and the contract

A job's total is the net cost of all its orders, even those that are archived or in doubt. A role
that's needed on `{"total_at_least": 50000}` has to approve any charge that leaves the total at
50,000 or more. So one change's order can make another need a role, or complete its set. Any of that
set's approvers then issues it by approving again.

A policy may also have a contract:

    "contract": {"sum": 4200000, "contingency": 75000, "completion": "2027-08-13"}

An approval, a revision or an undo is then refused if it would issue a charge that leaves the total
above the contingency. Open changes show today's figures, which the fingerprint doesn't cover, and an
order keeps those that it was issued with:

    Contract
      original sum      4,200,000.00
      earlier orders       45,997.50
      this change           4,002.50
      new sum           4,250,000.00
      contingency left     25,000.00
      completion          2027-08-22

Add, change or drop a contract with the `policy` command below. An edit by hand puts the orders since
the last one in doubt, as their figures no longer follow. Earlier builds can't read a contract, or an
order that was issued under one.

`log` lists every order with the total so far, and marks any that's `in doubt`. Then it adds up the
open changes, and says what the orders have left of the contingency.

## A real job

Copy [examples/policy.json](examples/policy.json), remove `"practice": true`, and list each person's
own uid. `--as` then stops working, and the kernel says who is asking. Make an empty folder whose
group has all of those people in it, with mode 750, and run `init` on that folder.

When people or rules change, edit a copy of the policy, and as the folder's owner or root, run:

    approvals JOB policy new-policy.json

Open changes follow the new policy. The outgoing one goes in `kept-policies/`, and the orders that
were issued under it are still judged by it. The command can't switch a job between practice and
real. If it's cut short, run it again.

Edit policy.json by hand only to correct a mistake, and keep it from being writable by anyone else.
That keeps no copy, so it can put the orders since the last `policy` command in doubt.

A role is `needed` when any of its conditions is met: `"always"`, `{"trade": …}`,
`{"cost_at_least": …}`, `{"days_at_least": …}` or `{"total_at_least": …}`. It `cares_about` some of
`title`, `scope`, `trade`, `cost` and `days`. A field that no needed role cares about can be revised
without approval.

Each revision or approval is a read-only file in `changes/NAME/`, which is believed only in the place
where it was made, and only if the uid that it gives owns it. The last one is saved with its order,
in `orders/`. Commands take turns by an flock on the job's folder, and each takes effect by one
rename, which never replaces an entry or an order. So back the whole folder up under `flock`, with its
hidden files, and keep their owners and modes. You can swap the folder for a copy under `flock` too.
Commands that were waiting then exit with 3, having saved nothing, and can be run again.

Entries name the job's `id`. If that file is lost, `init` won't replace it while an entry or an order
names it, and if it's emptied, every command stops. Put it back from a backup, or from any entry's
`job_id`.

The folders are sticky, so a file can be removed only by its author, the folder's owner or root. But
a change's folder is owned by whoever proposed it. So a command that adds an entry there also leaves a
hidden receipt in `changes/`, which covers that entry and all those before it. If one of them is
removed or replaced, that change is damaged until it's put back. **If your `withdraw` is killed or
exits with 3, run it again,** even if `status` shows it. That leaves the receipt.

A planted file can't stop a withdrawal or its receipt while letting the order through. If one takes
the withdrawal's place just as it's being saved, the change is left damaged. To mend that, remove the
receipt that `status` names, which is yours, and withdraw again.

A member can still block a withdrawal in these ways, and the approval stands until it's run again:
- The proposer can take away your access to the change's folder, as with `chmod`, and the author of an
  entry, even a planted one, can take away your access to that. **The order can be issued meanwhile,**
  by someone who can still read the change, as it's saved in `orders/`.
- The proposer can remove your entry's draft, in the moment before it's saved.
- Anyone can stall the job or the change, and lift that once you've given up. They could plant a file
  that damages it, hold the lock or fill the disk, and the proposer could move its folder away.

`withdraw` never exits with 0 when it's blocked. Tell the job's owner and the other approvers at once.

The job's owner and root can remove any file, so a contractor shouldn't be either. Nor can these be
detected, and people are trusted not to do them:
- An author's removal or rewrite of their own latest entry, together with its receipt, before anyone
  else has added to the change. An order is its issuer's entry, so they could rewrite that too.
- The loss of the latest order together with its hidden receipt, both of which its issuer owns.

Anyone in the group can also write an entry or an order by hand, under their own uid but any name.
`history` notes a name and a uid that no policy, kept or current, pairs. An order is refused as
damage if it has no approvals, repeats a role or a person, or doesn't follow from its change's
history. If it only disagrees with the policy that was in force when its number was used, or with the
orders before it, it may be from before an edit by hand, so `status`, `history`, `list` and `log`
show it as in doubt. Ask the job's owner before you act on one. The total and `log` go by each
order's own file, so they also count one that has no history to bear it out.

## How sure it is

Proved of what's decided, for every policy, history, total and request:
- Every order has at least one approval, its approvals match its final values, and no name or account
  fills two of its roles.
- A role is needed exactly when one of its conditions is met.
- An approval, a revision or an undo that's granted issues the order exactly when every needed role
  has been approved, by someone who holds it, on every field that it cares about.
- A change that has an order refuses every request as too late.
- An open change grants every request that meets the rules in [src/rules.stet](src/rules.stet), and no
  other, unless it would issue a charge that leaves the total above the contingency. A refusal blames
  the contingency only if nothing else is wrong.
- An order is issued with the contract's figures exactly when the policy has a contract. They follow
  from that contract, the order's own values, and the earlier orders' cost and days.
- A revision gives the values that were asked for, and keeps exactly those approvals whose fields it
  leaves alone.
- An undo gives the values of the revision before, and keeps approvals as a revision does. It gives
  back exactly those that the undone revision canceled, except for the two cases under
  [Undoing a revision](#undoing-a-revision).
- Each of a change's approvals, even one that's given back, has the approver, date, role and values
  of an entry in its history, and that approver hasn't withdrawn from that role since.
- A withdrawal from an open change leaves that person no approval in that role, and none that an undo
  could give back. It's refused only if they had neither. That it's saved and stays is only tested.
- An approval or a withdrawal changes no value. It never ends someone else's approval, unless the
  policy had already stopped counting that one.
- A new approval is in the name of whoever asked, and records just its role's fields, with the values
  that they had in the revision that was named. In a real job, the approver quoted that revision's
  fingerprint. How a fingerprint is worked out is only tested.
- An order is free of doubt exactly when it agrees with the policy that was in force for its number.
  That is, it has every needed role, each approval would count, it doesn't overspend, and its issuer,
  trade, job name, figures and practice mark all fit. That the reports check it with the right total
  and issuer is only tested.
- Replacing the policy leaves each earlier order under the policy that it had, and puts every later
  one under the new policy.

**Being free of doubt doesn't prove that an order's approvals were given.** Only its change's history
shows that, so trust an order once `status` prints it with no note. A made-up order that has no
history can look like any other in `log`, and it counts toward the total in every rule here.

Proved of each command, given what the kernel and the files tell it:
- It saves no entry for a change that has a file in `orders/`. A new order takes the next number,
  which no order or receipt there has, and is saved under the name that later commands look for.
- An order that it saves has every needed role, doesn't overspend the contingency, and has the right
  figures. The total for all three is the exact sum of the orders numbered before it. Reading those
  from their files is only tested.
- In a real job, a proposal, an approval, a revision, an undo or a withdrawal is made in the name of
  the person in the policy who has the process's uid.
- Approving, revising, undoing and withdrawing go by the policy and the change as they were read once
  the job was locked. Each saves one entry at most. What it asks to save is just what was decided.
- After saving an entry that issues no order, it runs the step that leaves a receipt, and succeeds
  only if that does. That the step really leaves one is only tested.
- `policy` replaces the policy only after saving a copy of the one that it read, under a name that
  says how many orders there were.

The proofs stop at one command. They don't show that it never panics, that the lock keeps other
commands out until it has saved, or that a file holds what was decided. So a change gets one order, a
number is used once, and racing changes stay within the contingency only as long as the lock and the
files work as they do in the tests.

Only tested:
- Reading the command line and the policy's JSON, and writing a history and reading it back. Requests
  are compared with a plain model, in memory and through a job's files, while the policy is edited.
- That a command which has waited leaves a swapped job alone.
- Races, and the wait for a busy job. Pairs of commands are interleaved at each file operation on a
  simulated machine, and real processes are raced and killed.
- Kills, power cuts and failing disks, and the receipt of a killed issuer, on the simulated machine.
  That includes an undo's being saved whole or not at all.
- Which reason a refused undo is given, and that approvals are listed oldest first.
- The printed text, including the warnings on an order that's in doubt and in a history.
- The log, and which commands an unreadable order stops.
- That each command takes under a second with 1,000 orders.
- Setting a job up, again after a loss too, and marking each entry with its job and as practice.
- That putting back a lost or emptied `id` mends the job.
- That receipts show up any entry which is removed or replaced, and keep a change's name taken.
- Withdrawals against planted files. Each name that can be foreseen is planted at each file operation.
- That `list` and `log` report whatever is in a change's place.
- Who may replace the policy and with what, that it happens wholly or not at all, and reading the
  kept policies back.
- Files' owners and modes. Several accounts have only been simulated. The built program has been run
  under one, with its files' modes checked.

Checked on every read:
- Who controls a real job's policy and folders, and any job's kept policies.
- Who owns each entry of a real job or a real order, and that it isn't marked as practice.
- That each entry is in its own job, change and position, and could have followed the ones before it.
- That a change's history is still what each of its receipts says it was.
- That an order has an approval, that each matches its values, and that nobody fills two roles.
- That an order agrees with its change's history, if that's read too.
- That order numbers have no gap or repeat.
