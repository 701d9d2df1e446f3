# Reviews

## 2027-01-08, after the undo
One small bug was found, and none in the undo. The gate then found a second, which has been fixed.

Tried on the built program, under one account, so what needs several accounts was only read:
- About 35,000 random approvals, revisions, undos and withdrawals, with the policy replaced now and
  then, against a separate model of the rules. Every exit code, order, total and `Canceled:` or
  `Restored:` line agreed.
- 1,000 races of two undos and an approval. Each issued one order, and refused one undo. On that job,
  `log`, `list` and `status` took under 0.1 s. An undo after 200 revisions of the longest text took
  0.25 s.
- Odd and extreme costs, days, names, titles and revision numbers, and 22 odd or mistaken policies.
- Files cut short, lost or reached through a link, a job inside a job, and a job's own policy given
  back to it, by name and through a pipe.

### Bug: `list` and `log` leave out a change whose folder is a link, with no warning
Someone moves a change's folder, say because its drawings are large, and leaves a link:

    approvals job init examples/policy.json
    approvals job --as fay propose doors --title T --scope S --trade general --cost 1900 --days 0
    mv job/changes/doors job/doors
    ln -s ../doors job/changes/doors
    approvals job list
    approvals job log

**Right answer:** `list` has a row saying that doors can't be read, `log` names it on standard error,
and both exit with 3. That's what they do for other changes that can't be read, and `status doors`
agrees that this is one: it exits with 3, saying "it's a symbolic link". README.md gives 3 for
unreadable files, and NOTES.md has `log` name a damaged change. It only lets them omit one whose
folder is gone.

**What it did:** `list` printed nothing, `log` printed `Open changes: 0, costing 0.00`, and both
exited with 0. So the open changes' cost is understated. A plain file in the folder's place does the
same. The orders' total isn't affected.

### Fixed: `list` and `log` were too slow on a busy disk
With 1,000 orders, every command has to take under a second. While the other test scripts were
writing, `list` took 1 to 2 s, so test/large.py failed. It and `log` waited for the disk once for each
change, and now do that only for open ones. They take under 0.1 s under the same load. This is the
only code that the review changed, since nothing could land while the gate failed.

### For the owner to decide
README.md or NOTES.md allows each of these, but they could hurt someone. Each was seen. Worst first:

1. **`log` shows a made-up order just like a true one.** In a real job, fay wrote two files in
   `orders/` under her own uid, for changes that never existed: a credit of 20,000 and a charge of
   24,000, with approvals in ann's and bob's names. `log` listed both, without `in doubt`, and exited
   with 0. The contingency was 10,000, and it showed 6,000 left. `list` omits them and `status` says
   that there's no such change, just as for archived orders. You said that `log` is where you'll look
   for a credit written by hand. Should it show who issued each order, and mark one with no history?
2. **An approver who tries to withdraw can still end up on the order.** ann approves 4,002.50. fay
   revises that to 40,025, and bob approves the scope. ann's `withdraw` is refused, with a warning,
   since her approval is canceled. fay's undo then issues the order with ann's approval. So a proposer
   can revise in order to get a withdrawal refused. Should that withdrawal be accepted?
3. **An undo can leave out an approval without saying so.** Let ann hold both manager and board, with
   board caring only about the scope. She approves 4,002.50 as manager. A revision to 40,025 cancels
   that and calls for the board, so she approves as board. The undo keeps her board approval, which is
   no longer needed, doesn't restore her as manager, and prints no line about it. Should the needed
   approval win, or the undo at least say why it didn't?
4. **Someone who's dropped from the policy can't withdraw, and their approval counts again if they're
   put back.** ann approved and was dropped, and her `withdraw` was refused. Once she was put back,
   bob's approval issued the order with hers. Nor can anyone withdraw while an order that the total
   needs can't be read. Should a withdrawal always be possible?
5. **Under the example policy, nobody approves the title, which is all that `log` says of the work.**
   After ann approved, fay retitled the change "New roof", and it was issued and logged so. Should the
   example's manager care about the title?
6. **A proposer can hide a change by moving its folder, which they own.** An open one leaves `list`
   and `log` with no warning, with everyone's approvals. An issued one keeps its row in `log`, but no
   command will print its order. Should `status` print an archived order, and `log` name an open
   change that has receipts but no folder?
7. **A member can cancel someone else's approval by hand,** by writing a withdrawal in that person's
   name under their own uid. `list` just shows the role as needed, and only `history` has a note.
8. **Typing the right value again puts the lost approvals beyond an undo,** since the mistake is no
   longer the latest revision. That follows the ticket, but it's what you did with 40025, so that
   change can't be rescued. Should `revise` point to `undo` when it cancels approvals?

An issuer's removal of their latest order with its receipt, and an author's of their latest entry,
went unnoticed as README.md says. The first let order 1's number be used again. You've already
accepted that one, and the second is the same kind of trust.
