# Notes

## Open questions
None.

## Rules that must always hold
1. No slot holds two titles.
2. A title is only put in a slot that is still reserved, that it is ready for, and whose printer
   does its binding and quantity.
3. A title whose files have been sent never moves, and suits its slot until that has passed.
4. A proposal is the cheapest workable assignment that keeps the pins that hold, counting prices,
   fees and each title's own cost of lateness. So it never costs more than keeping the current one,
   if that is still workable.
5. Only a manager changes bookings, pins or a title's own cost of lateness. An approval makes every
   move that the proposal showed in the approved chains, and no other.
6. Releasing a slot by its last cheap day costs no more than releasing it today.
7. A slot is never released with a title in it.
8. A release records its day and that day's fee.
9. The unused list has just the open slots that the proposal leaves empty.
10. Every slot has a printer, so a printer is never deleted.
11. A proposal never leaves a title without a slot if it fits an unused one that would deliver it on
    time.
12. A slot that's added or changed has no fee that wouldn't be charged on its day.
13. A slot that the current proposal needs is never released unless the manager forces it.
14. A pinned title that fits its slot never leaves it, by a proposal or by hand.
15. In the answer to releasing the due slots, `released` has just those that the call released, each
    with the fee that was recorded.
16. The due slots are saved together or not at all, and a refused call releases nothing.
17. A move's `problem` is the one that its title shows.
18. Each due slot that's empty, now or in the proposal, is in just one of `released` and `left`.
19. Releasing the due slots never takes one that fits a title that the proposal leaves with no slot.
20. Releasing the due slots never takes one outside `slots`, if the manager gives that.

## Other rules
- A slot can be used through its `starts_on`, by a title that's ready on or before that day. Days
  turn at midnight in the policy's time zone, which is UTC at first.
- A title whose slot passes before its files are recorded as sent is treated as having missed it.
  Files can still be recorded afterward, as long as the title hasn't been moved.
- Once its files have been sent, only a title's name and deadline can change. Its slot's delivery
  day, price and fees still can. Neither adds anything to a proposal's costs.
- A sent title whose slot delivers after its deadline is in `at_risk` through that `delivers_on`.
  Those come after the unsent titles, in the order that they deliver.
- Sending files is final. It may be recorded before the title's `ready_on`, and names no slot, so
  it's for whichever one the title has just then.
- The deadline is a cost. Being ready and suiting the printer are hard limits.
- An editor's change may break an unsent title's booking, and so may a change to its slot or printer.
  The title keeps its slot and is shown with the problem until the manager approves a proposal or
  rebooks it. Its files can't be sent meanwhile.
- A change to a printer gets 409 `files_sent` if it would stop suiting a sent title whose slot hasn't
  passed.
- An assignment in which some titles have no slot still counts as workable.
- A booked title that's on time can lose its slot to a waiting one, if rebooking that one would cost
  more.
- Giving a title its first slot isn't a disruption.
- If the current assignment is workable and nothing is cheaper, no moves are proposed.
- A pin holds while the title fits its slot. It blocks no edit. If an edit or the slot's passing
  breaks the booking, the title stays pinned, but is treated like any other until it fits again.
- A pin ends when the title leaves its slot or its files are sent. Booking it in the same slot again
  leaves it pinned. 409 `pinned` comes after every other refusal of a booking.
- A pinned title counts in both bills and in `at_risk`, and its slot counts toward the price of
  rebooking. So pinning never changes `cost_of_keeping`.
- A title's own cost of lateness is a weight, which may be below the policy's. It stays through moves,
  edits and the sending of files, and never overrides a pin. It doesn't stop an editor from deleting
  a title that has no slot.
- A proposal's id stays good until something that it shows changes, such as a cost, a `saving` or
  `cost_of_pins`. An approval that races with an edit may be refused as stale, and can be sent again.
- An approval's `chains` gets 400 `invalid_chains` if it's empty, or has a repeat or a position that
  isn't there. A stale id gets its 409 before any of those. A null isn't taken to mean all of the
  chains: like anything else that isn't a list of whole numbers, it gets 400 first.
- A chain that's left out of an approval isn't remembered, and may be proposed again.
- Releasing a slot is free before its first fee, and costs its whole price from `starts_on`. It has
  up to 20 fees, which never fall or pass the price. If the fee can't rise, there's no last cheap day.
- A release gets 404, `slot_taken` or `released` first, whether or not it's forced. An unforced one
  that races with an edit or another release may get 409 `stale_proposal`, and can be sent again.
- Releasing the due slots goes by one proposal, from before any of them is released. It may get
  409 `stale_proposal` in a race even if none was due. Its `total_fee` may be over the highest price.
  A repeat under an idempotency key gets 409 `already_done` if the first answer was over 1 MiB.
  Its body may be up to 2 MB, so that `slots` can name every slot. Any other's may be up to 64 KiB.
- Deleting an empty slot is never refused because the proposal needs it.
- Adding or changing a slot gets 400 `fee_below_price` if it would then have a fee from `starts_on`
  that's below its price. An older slot that has one is booked and released like any other, but a
  change to any of its terms has to mend that fee too.
- A title or a slot can't be deleted while it's booked.
- Managers can't remove each other. Starting the server with a new `MANAGER_NAME` adds another.
- A manager who leaves without giving up their password keeps their access. Changing it takes the old
  one, and `MANAGER_PASSWORD` doesn't reset it.
- Any editor may change any title, and everyone with an account sees all of the slots and costs.
- Amounts are in one currency, with two decimals. A price is at most 10,000,000, and a weight is
  over 0 and at most 1,000,000.
- There may be 1,000 titles whose files haven't been sent, and 2,000 slots that aren't past or
  released. One more gets 409, as does a change of time zone that brings back too many.
- An account's proposals, unused lists, approvals and unforced releases, of one slot or of all that
  are due, are solved one at a time. One that has waited 45 s for its turn gets 429 `busy`.
