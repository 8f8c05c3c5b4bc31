# Reviews
The owner has since settled questions 1 to 6. README.md, and rules 17 to 20 in NOTES.md, say what
holds now.

## 2027-01-08, at 4aed6b1
**No bug was found.** Two things below can cost money or a slot, and are for the owner to decide.

### What was tried
All of it went through the built server.
- About 47,000 states from random seasons, with ties, pins, own costs, sent files, changes of time
  zone and approvals of some chains. Each total, saving, risk, unused list and release agreed with a
  separate model that finds the cheapest assignment by itself.
- The routes as a stranger and as an editor, a removed editor, a changed password, and a logout
  during a release. Odd names, dates, amounts, zones and pages, and null or repeated fields.
- Repeats with and without an idempotency key, also after a restart. Two approvals at once, two
  managers releasing at once, and an edit during an approval.
- 25 kills during or just after a release of 2,000 slots, which left all of them released or none.
  A second server on the same data, and data files that were cut short or had a bit changed.
- 1,000 titles and 2,000 slots, also with the highest prices and dates 9,900 years apart. A proposal
  took 1 to 3 s, or up to 5.4 s with a pin.

Midnight wasn't crossed on a real clock. The day was changed by changing the time zone.

### For the owner to decide
Days count from today, with the first policy. Titles are paperbacks that are ready on day 10, and
slots are at one printer that suits them.

**1. Releasing the due slots twice can give away a title's only slot.** Algebra has no slot, and its
deadline is on day 45.

| Slot | Starts | Delivers | Price | Fees |
|-|-|-|-|-|
| A | 55 | 75 | 8,000 | 800 from today, and 2,000 from day 10 |
| B | 60 | 80 | 40,000 | 4,000 from today, and 10,000 from day 10 |

- The proposal gives Algebra A, 30 days late. `POST /unused-slots/release` through day 9 releases B.
- Now the proposal leaves Algebra with no slot, 0 days late, and A is on the unused list.
- The same call again, with no idempotency key, releases A for good, and answers 200.
- If Algebra is booked in A from the start, A is safe. But once B is released, the proposal goes from
  moving nothing to taking Algebra out of A, with a `saving` of 3,200.

Each answer follows the rules, since a new slot is priced at the dearest open one that a title fits,
and that falls from 40,000 to 8,000. But giving up a slot that nobody was to use doesn't make a new
one cheaper, and a manager may well send the call again after a lost answer. In the random seasons, a
second call released more in 10 of 852 tries. Should a release be able to lower that estimate? If so,
should the call leave alone a slot that a title with no slot fits?

**2. A due slot with a title still in it is skipped without a word.** This is the open question in
NOTES.md. Algebra, with its deadline on day 90, is booked in a slot that starts on day 30, whose fee
goes from 800 to 2,000 on day 10. It slips to day 40, and is proposed for a slot on day 45. The unused
list shows the first slot, with its last cheap day on day 9. Releasing through day 9 answers 200 with
nothing released, just as if nothing were due. A manager who then goes away pays 1,200 more. Should
the answer name that slot, or the call be refused?

### Gaps that the owner has already accepted
Each was tried, and is as NOTES.md says.
- Sending files names no slot. After an approval moved a title from A to B, `files-sent` with the
  body `{"slot": A}` got 204, and fixed it in B for good. The body is ignored.
- A slot that the proposal needs can be deleted, though releasing it gets 409 `slot_needed`.
- An editor's change can break a pinned booking, and the proposal then moves the title. An editor can
  delete a title that has its own cost of lateness and no slot.
- A manager can't be removed, and `MANAGER_PASSWORD` doesn't reset their password.

## 2027-01-08, at f9494e7
A second review of the same code, looking where the first didn't. **No bug was found.** Four more
things are for the owner to decide.

### What was tried
All of it went through the built server.
- Midnight on a real clock, in Pacific/Marquesas. Fees, last cheap days, a pin's hold and a sent
  title's place in `at_risk` all turned then. An approval and both kinds of release that were being
  solved at midnight got 409 `stale_proposal`, so no slot went at the higher fee.
- Data saved by three older versions, after a clean stop and after a kill. It kept its rows, policy,
  logins and idempotency keys. Once a title was pinned, the older versions refused to open it.
- A history of 30,000 sent titles and their slots, some from before 1970, under a full season. A
  proposal took 1.5 s, and paging found every row.
- A hard case for the solver: 1,000 late titles, each with its own cost, and a pin. It took 5 s, and
  had a chain of 958 moves. With 40 editors asking for it at once on four cores, all were answered
  within a minute. With 70, 49 got 504. Other routes stayed quick with 40, and it recovered at once.
- One account's queue up to 429 `busy`, callers who hang up, SIGTERM during an approval, and a repeat
  under an idempotency key while the first call was still being solved.
- Editors' names and passwords, a `role` in a new editor, a manager removing themselves, an editor's
  name as `MANAGER_NAME`, guessed passwords, and one idempotency key across accounts and routes.
- Odd `PATCH` bodies, a data folder reached through a link, and the example in README.md.

### For the owner to decide
Each follows the rules as they stand. The numbers and the setting go on from the first review's.

**3. Sending one title's files can cost an unrelated title its only slot.** This is question 1 with
no repeat, so guarding against a second call wouldn't settle it. Algebra has no slot, its deadline is
on day 45, and there's slot A from that table. Atlas, a hardcover, is booked in a slot priced 40,000
at a printer that does only hardcovers.
- The proposal gives Algebra A, 30 days late, and the unused list is empty.
- Record that Atlas's files were sent. The proposal now leaves Algebra with no slot, 0 days late.
- The first release through day 9 releases A for good.
- If Algebra is booked in A, the proposal goes from moving nothing to taking it out, to save 3,200.

Should the price of rebooking a title depend on a slot that it could never use?

**4. An editor's slip of the hand can have a needed slot released.** Algebra has no slot, and is
proposed for the only one, whose last cheap day is day 9. The manager sees an empty unused list. An
editor then gives Algebra's `ready_on` the wrong year. Releasing through day 9 answers 200, and that
slot is gone for good, though the manager never saw it listed. An approval is guarded by the id of
what was shown. Should a release be able to name what the manager saw too?

**5. The empty slot of a chain that's turned down is on no list.** Algebra is in B, and A is empty.

| Slot | Starts | Delivers | Price | Fees |
|-|-|-|-|-|
| A | 30 | 50 | 8,000 | 800 from today, and 2,000 from day 10 |
| B | 45 | 65 | 40,000 | 4,000 from today, and 10,000 from day 20 |

Its deadline is on day 90, and it's proposed for A. The manager approves only another title's chain.
The unused list still shows just B, and releasing through day 60 releases nothing. So A stays empty
with no warning, while its fee rises from 800 to 8,000. README.md's advice to approve first doesn't
help here. Pinning Algebra does, and A is then released at 800. Should the empty slots that only an
unapproved move needs be shown with their last cheap days?

**6. An approval can move a title that's already being printed.** NOTES.md names this gap. Algebra is
pinned in a slot that started yesterday. Its files went in time, but that isn't recorded yet. The
proposal moves it to a slot priced 40,000, with a `saving` of null, as for any title that slipped.
After approval, booking it back gets 409 `slot_passed`. It can be put back by changing the old slot's
`starts_on` to today, booking it and changing the date again. Should such a move say that the slot
has passed, so that the manager checks first?
