# Notes

## Open questions
SPEC.md is a short brief. These are the readings that were chosen, for the owner to confirm.

- **Should a sent title that will be late be shown?** It isn't, since nothing can move it. If its
  slot's delivery slips past its deadline, neither `at_risk` nor its `problem` says so.
- **May a slot that the proposal needs be released?** Yes, with no warning, so a manager who goes by
  an old unused list can lose a title its only slot for good. A release could take the proposal's id.
- **What if a printer really can't print a title whose files it has?** The brief says that the title
  never moves and must suit its printer, so that change to the printer is refused until the slot
  has passed. It could be accepted, and shown as the title's `problem`.
- **Is the school deadline a hard limit?** No. Being ready and suiting the printer are hard limits,
  and lateness is a cost.
- **May an editor's change break a booking?** Yes, since a slip is a fact. The title keeps its slot
  and is shown with the problem until the manager approves a proposal or rebooks it. Its files can't
  be sent meanwhile.
- **Can sending files be undone?** No, as the brief says "never". So only a manager records it.
  It's accepted even before the title's `ready_on`, and for whichever slot the title has just then,
  though an approval may have moved it a moment before. It could have to name the slot.
- **How does a manager lose access?** They can't. Starting the server with a new `MANAGER_NAME` adds
  a second manager, who can't remove the first. Managers could be allowed to remove each other.

## Rules that must always hold
1. No slot holds two titles.
2. A title is only put in a slot that is still reserved, that it is ready for, and whose printer
   does its binding and quantity.
3. A title whose files have been sent never moves, and suits its slot until that has passed.
4. A proposal is the cheapest workable assignment, with prices counted as well as fees. So it never
   costs more than keeping the current one, if that is still workable.
5. Only a manager changes bookings, and approving a proposal makes just the exchanges that it showed.
6. Releasing a slot by its last cheap day costs no more than releasing it today.
7. A slot is never released with a title in it.
8. A release records its day and that day's fee.
9. The unused list has just the open slots that the proposal leaves empty.
10. Every slot has a printer, so a printer is never deleted.
11. A proposal never leaves a title without a slot if it fits an unused one that would deliver it on
    time.
12. A slot that's added or changed has no fee that wouldn't be charged on its day.

## Other rules
- A slot can be used through its `starts_on`, by a title that's ready on or before that day. Days
  turn at midnight in the policy's time zone, which is UTC at first.
- A title whose slot passes before its files are recorded as sent is treated as having missed it.
  Files can still be recorded afterward, as long as the title hasn't been moved.
- Once its files have been sent, only a title's name and deadline can change. Its slot's delivery
  day, price and fees still can. Proposals leave out both, along with their costs.
- Changing a slot or a printer may break an unsent title's booking, just as an editor's change may.
  If a printer would stop suiting a sent title whose slot hasn't passed, it's 409 `files_sent`.
- An assignment in which some titles have no slot still counts as workable.
- Giving a title its first slot isn't a disruption.
- If the current assignment is workable and nothing is cheaper, no moves are proposed.
- A proposal is approved whole. Its id stays good until something that it shows changes, such as a
  cost. An approval that races with an edit may be refused as stale, and can be sent again.
- Releasing a slot is free before its first fee, and costs its whole price from `starts_on`. It has
  up to 20 fees, which never fall or pass the price. If the fee can't rise, there's no last cheap day.
- Adding or changing a slot gets 400 `fee_below_price` if it would then have a fee from `starts_on`
  that's below its price. An older slot that has one is booked and released like any other, but a
  change to any of its terms has to mend that fee too.
- A title or a slot can't be deleted while it's booked.
- Any editor may change any title, and everyone with an account sees all of the slots and costs.
- Amounts are in one currency, with two decimals. A price is at most 10,000,000, and a weight is
  over 0 and at most 1,000,000.
- There may be 1,000 titles whose files haven't been sent, and 2,000 slots that aren't past or
  released. One more gets 409, as does a change of time zone that brings back too many.
- An account's proposals, unused lists and approvals are solved one at a time. One that has waited
  45 s for its turn gets 429 `busy`.
