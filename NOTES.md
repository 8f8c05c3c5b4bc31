# Notes

## Open questions
SPEC.md is a short brief. These are the readings that were chosen, for the owner to confirm.

- **What does a title with no slot cost?** The brief doesn't say what happens when slots run short.
  Such a title is priced as if a new slot had to be bought: a rebooking fee, plus its lateness if
  that slot delivered some days after the last reserved one. So leaving a title out is never a way
  to hide its lateness.
- **What does a wasted reservation cost?** The fee for releasing it today. The price of a slot that
  is used isn't weighed, since the brief names only lateness, disruption and waste.
- **Is the school deadline a hard limit?** No. Being ready and suiting the printer are hard limits,
  and lateness is a cost.
- **May an editor's change break a booking?** Yes, since a slip is a fact. The title keeps its slot
  and is shown with the problem until the manager approves a proposal or rebooks it. Its files can't
  be sent meanwhile.
- **Can sending files be undone?** No, as the brief says "never". So only a manager records it.

## Rules that must always hold
1. No slot holds two titles.
2. A title is only put in a slot that is still reserved, that it is ready for, and whose printer
   does its binding and quantity.
3. A title whose files have been sent never moves.
4. A proposal is the cheapest workable assignment, so it never costs more than keeping the current
   one, if that is still workable.
5. Only a manager changes bookings, and approving a proposal makes just the exchanges that it showed.
6. Releasing a slot by its last cheap day costs no more than releasing it today.
7. A slot is never released with a title in it.
