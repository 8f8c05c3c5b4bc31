# Notes

## Open questions
None.

## Rules that must always hold
1. Only a manager changes bookings, pins or a title's own cost of lateness.
2. A release records its day and that day's fee. Releasing a slot by its last cheap day costs no more
   than releasing it today.
3. A slot that's added or changed has no fee that wouldn't be charged on its day.
4. A title is only put in a slot that is still reserved, that it is ready for, and whose printer
   does its binding and quantity.
5. A pinned title that fits its slot never leaves it, by a proposal or by hand.
6. A slot is never released with a title in it. One that the current proposal needs is never released
   unless the manager forces it.
7. A title whose files have been sent never moves, and suits its slot until that has passed.
8. Every slot has a printer, so a printer is never deleted.
9. No slot holds two titles.
10. A proposal is the cheapest workable assignment that keeps the pins that hold, counting prices,
    fees and each title's own cost of lateness. So it never costs more than keeping the current one,
    if that is still workable, and never leaves a title without a slot if it fits an unused one that
    would deliver it on time.
11. A move's `problem` is the one that its title shows.
12. An approval makes every move that the proposal showed in the approved chains, and no other.
13. The unused list has just the open slots that the proposal leaves empty.
14. Releasing the due slots never takes one that fits a title that the proposal leaves with no slot,
    or one outside `slots`, if the manager gives that. It is saved whole or not at all, and a refused
    call releases nothing. Its `released` has just the slots that it released, each with the fee that
    was recorded, and every other due slot that's empty, now or in the proposal, is in `left`.

## Other rules
Titles and bookings:
- A slot can be used through its `starts_on`, by a title that's ready on or before that day. Days
  turn at midnight in the policy's time zone, which is UTC at first.
- A change to a title, its slot or its printer may break an unsent title's booking, even a pinned
  one. The title keeps its slot and its pin, and shows its `problem`, until it fits again or is moved.
  Meanwhile a proposal treats it as unpinned, and its files can't be sent unless the only problem is
  that the slot has passed.
- Sending files is final, and may be recorded before the title's `ready_on`. The call names no slot
  and ignores its body, so it fixes the title in whichever slot it has just then.
- Once files have been sent, the slot's delivery day, price and fees can still change. A change to
  its printer gets 409 `files_sent` if that would stop suiting the title before the slot has passed.
- Booking a pinned title in the slot that it has leaves it pinned. 409 `pinned` comes after every
  other refusal of a booking.
- A title's own cost of lateness may be below the policy's. It stays through moves, edits and the
  sending of files.
- A title or a slot can't be deleted while it's booked.

Proposals:
- A booked title that's on time can lose its slot to a waiting one, if rebooking that one would cost
  more.
- A pinned title counts in both bills and in `at_risk`, and its slot counts toward the price of
  rebooking.
- In `at_risk`, the sent titles come after the unsent ones, in the order that they deliver.
- A proposal's id stays good until something that it shows changes, such as a cost, a `saving` or
  `cost_of_pins`.
- An approval with a stale id gets its 409 before a bad list of `chains` gets 400 `invalid_chains`.
  Anything that isn't a list of whole numbers, even null, gets 400 first.
- A chain that's left out of an approval isn't remembered, and may be proposed again.

Fees and releases:
- Releasing a slot is free before its first fee, and costs its whole price from `starts_on`. A slot
  has up to 20 fees, which never fall or pass the price. If the fee can't rise, there's no last cheap
  day.
- Adding or changing a slot gets 400 `fee_below_price` if it would then have a fee from `starts_on`
  that's below its price. If an older version saved such a fee, a change to any of that slot's terms
  has to mend it too.
- A release of one slot gets 404, `slot_taken` or `released` first, whether or not it's forced.
- Releasing the due slots may be overtaken even if none was due, and its `total_fee` may be over the
  highest price. A repeat under an idempotency key gets 409 `already_done` if the first answer was
  over 1 MiB.

Accounts and limits:
- Starting the server with a new `MANAGER_NAME` adds another manager.
- Any editor may change any title, and everyone with an account sees all of the slots and costs.
- Amounts are in one currency, with two decimals. A price is at most 10,000,000. A weight, or a
  title's own cost of lateness, is over 0 and at most 1,000,000.
- There may be 1,000 titles whose files haven't been sent, and 2,000 slots that aren't past or
  released. One more gets 409, as does a change of time zone that brings back too many.
- A body may be up to 64 KiB, or 2 MB for releasing the due slots, so that `slots` can name them all.
- An account's proposals, unused lists, approvals and unforced releases, of one slot or of all that
  are due, are solved one at a time. One that has waited 45 s for its turn gets 429 `busy`.
