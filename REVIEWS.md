# Reviews

## 2027-01-08, at 4aed6b1
**No bug was found.** Two things below can cost money or a slot, and are for the owner to decide.

### What was tried
All of it went through the built server.
- About 47,000 states from random seasons, with ties, pins, own costs, sent files, changes of time
  zone and approvals of some chains. Each total, saving, risk, unused list and release agreed with a
  separate model that finds the cheapest assignment by itself.
- The routes as a stranger and as an editor, a removed editor, a changed password, and a logout
  during a release. Odd names, dates, amounts, zones and pages, and null or repeated fields.
- Repeats with and without an idempotency key, also after a restart. Two approvals at once, two
  managers releasing at once, and an edit during an approval.
- 25 kills during or just after a release of 2,000 slots, which left all of them released or none.
  A second server on the same data, and data files that were cut short or had a bit changed.
- 1,000 titles and 2,000 slots, also with the highest prices and dates 9,900 years apart. A proposal
  took 1 to 3 s, or up to 5.4 s with a pin.

Midnight wasn't crossed on a real clock. The day was changed by changing the time zone.

### For the owner to decide
Days count from today, with the first policy. Titles are paperbacks that are ready on day 10, and
slots are at one printer that suits them.

**1. Releasing the due slots twice can give away a title's only slot.** Algebra has no slot, and its
deadline is on day 45.

| Slot | Starts | Delivers | Price | Fees |
|-|-|-|-|-|
| A | 55 | 75 | 8,000 | 800 from today, and 2,000 from day 10 |
| B | 60 | 80 | 40,000 | 4,000 from today, and 10,000 from day 10 |

- The proposal gives Algebra A, 30 days late. `POST /unused-slots/release` through day 9 releases B.
- Now the proposal leaves Algebra with no slot, 0 days late, and A is on the unused list.
- The same call again, with no idempotency key, releases A for good, and answers 200.
- If Algebra is booked in A from the start, A is safe. But once B is released, the proposal goes from
  moving nothing to taking Algebra out of A, with a `saving` of 3,200.

Each answer follows the rules, since a new slot is priced at the dearest open one that a title fits,
and that falls from 40,000 to 8,000. But giving up a slot that nobody was to use doesn't make a new
one cheaper, and a manager may well send the call again after a lost answer. In the random seasons, a
second call released more in 10 of 852 tries. Should a release be able to lower that estimate? If so,
should the call leave alone a slot that a title with no slot fits?

**2. A due slot with a title still in it is skipped without a word.** This is the open question in
NOTES.md. Algebra, with its deadline on day 90, is booked in a slot that starts on day 30, whose fee
goes from 800 to 2,000 on day 10. It slips to day 40, and is proposed for a slot on day 45. The unused
list shows the first slot, with its last cheap day on day 9. Releasing through day 9 answers 200 with
nothing released, just as if nothing were due. A manager who then goes away pays 1,200 more. Should
the answer name that slot, or the call be refused?

### Gaps that the owner has already accepted
Each was tried, and is as NOTES.md says.
- Sending files names no slot. After an approval moved a title from A to B, `files-sent` with the
  body `{"slot": A}` got 204, and fixed it in B for good. The body is ignored.
- A slot that the proposal needs can be deleted, though releasing it gets 409 `slot_needed`.
- An editor's change can break a pinned booking, and the proposal then moves the title. An editor can
  delete a title that has its own cost of lateness and no slot.
- A manager can't be removed, and `MANAGER_PASSWORD` doesn't reset their password.
