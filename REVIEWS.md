# Reviews

## 2027-01-08, a second look
Four bugs were found, none of them in the undo. No code was changed, so the earlier review's bug is
still there too.

This one looked where that didn't. It tried the built program, under one account, except as noted:
- A kill and three kinds of error at nearly every system call of `init`, `propose`, `approve`,
  `withdraw`, `revise`, `undo`, `policy`, `list`, `log` and `status`, in about 5,000 runs. No step was
  half saved or wrongly reported as done, and running it again always finished it.
- 3,840 extreme or ill-typed values, put into entries, orders and policies. Nothing panicked.
- Every control, format and space character in a scope. Each was refused, or gave the fingerprint of
  what was printed. Also file names that aren't UTF-8, a closed or full output, and a umask of 777.
- 1,000 orders, 1,000 open changes and 200 kept policies. `list` and `log` took 0.13 s.
- Carrying on after a loss, and replacing the job's folder while it's in use.
- A member who meddles in a real job, with several accounts on the simulated machine.

In the commands below, `propose NAME` is short for
`approvals job --as fay propose NAME --title T --scope S --trade general --cost 1900 --days 0`, and
`issue NAME` for ann's approval as manager and then bob's as architect. Each example starts from
`approvals job init examples/policy.json`.

### Bug 1: a proposer can bring back an approval that was withdrawn, and leave no trace
In a real job, fay has proposed doors, and ann (uid 1001) has approved it as manager.
1. fay runs `touch job/changes/.draft-1001`. The folder is sticky, so ann can't remove that.
2. ann withdraws. It exits with 3: `job/changes/.draft-1001: access is denied (status shows what was
   saved)`. `status` shows that her approval is withdrawn.
3. ann runs it again, as README.md says to. It exits with 3 again, and still leaves no receipt.
4. fay removes her `.draft-1001`, and ann's `job/changes/doors/0003.json`, which is in fay's folder.
5. bob approves as architect.

**Right answer:** no order with ann's approval. Rule 8 in NOTES.md is that no other member can bring
back an approval that someone withdrew. Members are trusted not to stall the job, but this is more
than a stall, and it isn't among the things that README.md says can't be detected.

**What it did:** it issued order 1 with ann as manager. `status` has no note, and `history` shows no
withdrawal. It takes no race or crash, and ann's only warning is the exit with 3.

This was seen with simulated accounts, where `Fs.denied` stood in for the sticky folder's refusal. It
was also seen on the built program in a practice job, where strace made that `unlinkat` fail with
EPERM. It hasn't been run under two real accounts.

### Bug 2: an order is lost, and its number used again, if the job's folder is replaced under `flock`
The owner swaps the job for a copy, holding the lock as README.md says to for a backup. Meanwhile,
bob gives the last approval:

    propose doors
    approvals job --as ann approve doors manager --revision 1
    flock job sh -c 'cp -a job job.new; sleep 1; mv job job.old; mv job.new job' &
    sleep 0.3; approvals job --as bob approve doors architect --revision 1
    propose roof; issue roof
    approvals job log

**Right answer:** bob's command waits its turn, and then either issues the order in `job`, or exits
with 3 and issues nothing. No two orders have the same number, and nothing changes after an order
(rules 1 and 5).

**What it did:** it printed `CHANGE ORDER 1` for doors and exited with 0, but saved that in `job.old`.
In `job`, doors was still open and could be revised, and roof was issued as order 1 too. Nothing
warned of it.

### Bug 3: after `id` is lost, `init` splits the job in two, and putting `id` back doesn't mend it

    propose doors; issue doors
    mv job/id saved-id
    approvals job init examples/policy.json
    propose roof; issue roof
    cp -f saved-id job/id
    approvals job log

**Right answer:** `init` refuses and says that `id` has gone missing, as it does for `orders/`, since
the job's entries already name one. Or else `log` lists both orders at the end, since NOTES.md gives
putting `id` back as the cure.

**What it did:** `init` printed `Set up Maple Street School.`, exited with 0, and made a new id. roof
was then issued as order 2. With the old id, `log` exits with 3, as order 2 "belongs to another job".
With the new one, it says that of order 1. So `log` can't work again unless an issued order's file is
edited by hand. Once the policy has a contract, nothing can be proposed either. An `id` that's been
cut to nothing does the same, without any `init`.

### Bug 4: a change whose trade was dropped is shown as ready to issue, but can't be issued
Propose alarm with `--trade fire`, and have ann and bob approve it, so that it lacks only the
inspector. Then use `policy` to drop fire from `trades`, and from the inspector's `needed`.

**Right answer:** `status` and `list` say that the trade has to be revised. Or else approving again
issues the order, as NOTES.md says of a set that a policy edit completes. The only exception that it
gives is the contingency.

**What it did:** `list` said `ready to issue`, and `status` said `This set is complete. Any of these
can approve again to issue it.` ann's approval was then refused: `the policy has no trade named fire`.
Nothing is lost, and the refusal gives the reason.

### For the owner to decide
These are in addition to the earlier eight. Each was seen. Worst first:

1. **A proposer can block a withdrawal, and still get the order.** fay plants `.draft-1001` in her
   change's own folder. ann's `withdraw` exits with 3, but bob's last approval is saved in `orders/`,
   so it issues the order with hers, and she's then too late. NOTES.md trusts members not to stall a
   job, but this stalls only the person who objects. It was seen with simulated accounts. Should a
   withdrawal be saved where the proposer can't block it?
2. **An approval that was interrupted can be finished by the proposer.** ann's `approve` is stopped by
   Ctrl-C just before its rename, and leaves her draft in the change's folder. She thinks better of
   it, and `withdraw` says that she has no approval. fay renames the draft to `0002.json`, and the
   order is issued with it. ann did read those values, and the moment is brief. This was seen in a
   practice job. Should that `withdraw` remove her draft?
3. **`init` replaces a lost `changes/` without a word.** Every open change is then gone, and `log`
   exits with 0 and `Open changes: 0`. Should it refuse when there are orders, as it does for a lost
   `orders/`?
4. **Readers can keep everyone from writing.** On the large job above, with `list` running in three
   loops with no pause, a `withdraw` waited 14 s. With four, it gave up as busy after 30 s. Should a
   waiting writer go ahead of new readers?
5. **`--cost 1.900` is taken as 1.90,** though `40.025` is refused for its third decimal place. A
   contingency of `9.000` is likewise 9.00. Someone who writes thousands with a point, or slips from
   the comma, gets a thousandth of the amount. Should a third place be refused even if it's 0?
6. **`init` takes over a folder that's already in use.** It found a private `orders/` of other files,
   with mode 700, and made it 3775 without saying so. README.md does say to start with an empty folder.
   Should `init` insist?

## 2027-01-08, after the undo
One small bug was found, and none in the undo. The gate then found a second, which has been fixed.

Tried on the built program, under one account, so what needs several accounts was only read:
- About 35,000 random approvals, revisions, undos and withdrawals, with the policy replaced now and
  then, against a separate model of the rules. Every exit code, order, total and `Canceled:` or
  `Restored:` line agreed.
- 1,000 races of two undos and an approval. Each issued one order, and refused one undo. On that job,
  `log`, `list` and `status` took under 0.1 s. An undo after 200 revisions of the longest text took
  0.25 s.
- Odd and extreme costs, days, names, titles and revision numbers, and 22 odd or mistaken policies.
- Files cut short, lost or reached through a link, a job inside a job, and a job's own policy given
  back to it, by name and through a pipe.

### Bug: `list` and `log` leave out a change whose folder is a link, with no warning
Someone moves a change's folder, say because its drawings are large, and leaves a link:

    approvals job init examples/policy.json
    approvals job --as fay propose doors --title T --scope S --trade general --cost 1900 --days 0
    mv job/changes/doors job/doors
    ln -s ../doors job/changes/doors
    approvals job list
    approvals job log

**Right answer:** `list` has a row saying that doors can't be read, `log` names it on standard error,
and both exit with 3. That's what they do for other changes that can't be read, and `status doors`
agrees that this is one: it exits with 3, saying "it's a symbolic link". README.md gives 3 for
unreadable files, and NOTES.md has `log` name a damaged change. It only lets them omit one whose
folder is gone.

**What it did:** `list` printed nothing, `log` printed `Open changes: 0, costing 0.00`, and both
exited with 0. So the open changes' cost is understated. A plain file in the folder's place does the
same. The orders' total isn't affected.

### Fixed: `list` and `log` were too slow on a busy disk
With 1,000 orders, every command has to take under a second. While the other test scripts were
writing, `list` took 1 to 2 s, so test/large.py failed. It and `log` waited for the disk once for each
change, and now do that only for open ones. They take under 0.1 s under the same load. This is the
only code that the review changed, since nothing could land while the gate failed.

### For the owner to decide
README.md or NOTES.md allows each of these, but they could hurt someone. Each was seen. Worst first:

1. **`log` shows a made-up order just like a true one.** In a real job, fay wrote two files in
   `orders/` under her own uid, for changes that never existed: a credit of 20,000 and a charge of
   24,000, with approvals in ann's and bob's names. `log` listed both, without `in doubt`, and exited
   with 0. The contingency was 10,000, and it showed 6,000 left. `list` omits them and `status` says
   that there's no such change, just as for archived orders. You said that `log` is where you'll look
   for a credit written by hand. Should it show who issued each order, and mark one with no history?
2. **An approver who tries to withdraw can still end up on the order.** ann approves 4,002.50. fay
   revises that to 40,025, and bob approves the scope. ann's `withdraw` is refused, with a warning,
   since her approval is canceled. fay's undo then issues the order with ann's approval. So a proposer
   can revise in order to get a withdrawal refused. Should that withdrawal be accepted?
3. **An undo can leave out an approval without saying so.** Let ann hold both manager and board, with
   board caring only about the scope. She approves 4,002.50 as manager. A revision to 40,025 cancels
   that and calls for the board, so she approves as board. The undo keeps her board approval, which is
   no longer needed, doesn't restore her as manager, and prints no line about it. Should the needed
   approval win, or the undo at least say why it didn't?
4. **Someone who's dropped from the policy can't withdraw, and their approval counts again if they're
   put back.** ann approved and was dropped, and her `withdraw` was refused. Once she was put back,
   bob's approval issued the order with hers. Nor can anyone withdraw while an order that the total
   needs can't be read. Should a withdrawal always be possible?
5. **Under the example policy, nobody approves the title, which is all that `log` says of the work.**
   After ann approved, fay retitled the change "New roof", and it was issued and logged so. Should the
   example's manager care about the title?
6. **A proposer can hide a change by moving its folder, which they own.** An open one leaves `list`
   and `log` with no warning, with everyone's approvals. An issued one keeps its row in `log`, but no
   command will print its order. Should `status` print an archived order, and `log` name an open
   change that has receipts but no folder?
7. **A member can cancel someone else's approval by hand,** by writing a withdrawal in that person's
   name under their own uid. `list` just shows the role as needed, and only `history` has a note.
8. **Typing the right value again puts the lost approvals beyond an undo,** since the mistake is no
   longer the latest revision. That follows the ticket, but it's what you did with 40025, so that
   change can't be rescued. Should `revise` point to `undo` when it cancels approvals?

An issuer's removal of their latest order with its receipt, and an author's of their latest entry,
went unnoticed as README.md says. The first let order 1's number be used again. You've already
accepted that one, and the second is the same kind of trust.
