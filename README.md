# The Last Approval

`approvals` gathers the approvals for changes to a school construction job, on one Linux machine and
with no server. A change's cost, trade and schedule impact decide who has to approve it. A revision
cancels only the approvals that it affects, and whoever completes the set issues the numbered order.

## Try it

    stet build
    approvals() { tmp/main "$@"; }

    approvals tmp/demo init examples/policy.json
    approvals tmp/demo --as fay propose doors --title 'Gym doors' --scope 'Widen both' \
      --trade general --cost 1900 --days 0
    approvals tmp/demo --as ann approve doors manager --revision 1
    approvals tmp/demo --as fay revise doors --cost 30000   # cancels ann's, and calls for the board
    approvals tmp/demo --as bob approve doors architect --revision 2
    approvals tmp/demo --as fay revise doors --days 2       # keeps bob's, which is about the scope
    approvals tmp/demo --as ann approve doors manager --revision 3
    approvals tmp/demo --as eli approve doors board --revision 3

The last command prints the order:

    CHANGE ORDER 1 (PRACTICE, NOT VALID)
    Maple Street School: doors, revision 3
      title  Gym doors
      scope  Widen both
      trade  general
      cost   30,000.00
      days   2

    Approved by
      manager    ann (uid 1001)  2027-01-08  scope, trade, cost, days
      architect  bob (uid 1002)  2027-01-08  scope
      board      eli (uid 1005)  2027-01-08  cost, days

    Issued by eli (uid 1005) on 2027-01-08.

`--revision` is the one that you read. If a later one changed a field that your role cares about,
your approval is refused. `status CHANGE` shows who is still needed, or the order. There are also
`withdraw CHANGE ROLE`, `history CHANGE` and `list`.

It exits with 1 if a request is refused, with 2 for a bad command line or policy, and with 3 if the
files are unreadable, damaged or busy, or can't be saved. After a 3, `status` shows what was saved.

## A real job

Copy [examples/policy.json](examples/policy.json), remove `"practice": true`, and list each person's
own uid. `--as` then stops working, and the kernel says who is asking. Make an empty folder whose
group has all of those people in it, with mode 750, and run `init` on that folder. Its owner can
edit its policy.json at any time.

A role is `needed` when any of its conditions is met: `"always"`, `{"trade": …}`,
`{"cost_at_least": …}` or `{"days_at_least": …}`. It `cares_about` some of `title`, `scope`,
`trade`, `cost` and `days`. A field that no needed role cares about can be revised without approval.

Each revision or approval is a read-only file in `changes/NAME/`, which is believed only if the
person that it names owns it. The last one is saved with its order, in `orders/`. Commands take
turns by an flock on the job's folder, and each takes effect by one rename that can't replace
anything. So back a job up under `flock`, and keep the files' owners.

The folders are sticky, so a file can be removed only by its author, the folder's owner or root.
Those people are trusted not to do that by hand: the loss of an open change's latest entries can't
be detected, nor can that of the latest order together with its hidden receipt.

## How sure it is

Proved, for every policy, history and request:
- An order's approvals match its final values, and no name or account fills two of its roles.
- An approval or a revision that's granted issues the order exactly when every needed role has been
  approved, by someone who holds it, on every field that it cares about.
- A change that's found to have an order refuses every request as too late.
- A revision keeps exactly those approvals whose fields it leaves alone.
- A new approval is in the name of whoever asked, and only of values in the revision that they named.
- Approving, revising and withdrawing each save once at most, and pass the save just what was decided
  about the change as it was read. Writing and reading the files themselves is only tested.

Only tested:
- Which roles are needed, and that fair requests are granted, against a plain model.
- Races, finding a change's order, and numbering. Pairs of commands are interleaved at each file
  operation on a simulated machine, and real processes are raced and killed.
- Kills, power cuts and failing disks, on the simulated machine.
- Who is asking, and the printed text. Several accounts have only been simulated. The built program
  has been run under one, with its files' modes checked.

Checked on every read: who owns each entry of a real job, that it's in its own place, that an order
agrees with its change's history, and that order numbers have no gap or repeat.
