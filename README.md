# Reserved Printing Slot Exchange

An HTTP service that reassigns a textbook publisher's prebooked printing slots as books slip. It
finds the cheapest assignment of titles to slots, presents it as chains of exchanges for the
production manager to approve, and lists the unused slots with the last cheap day to release each.
The manager can overrule it by pinning a title, by giving one its own cost of lateness, or by
approving only some of the chains. The unused slots that are coming due can be released in one call.

## Running it
```sh
stet build
MANAGER_NAME=morgan MANAGER_PASSWORD='a long password' tmp/main
```
That adds the first manager. The server listens on `HOST` (127.0.0.1) and `PORT` (8080), and keeps
its data in the folder `DATA` (data).

A manager can't be removed. When one leaves, hand over their account by changing its password with
`POST /password`, which signs out its other logins. That takes the old password, and
`MANAGER_PASSWORD` doesn't reset it. **So a manager who leaves without giving up their password keeps
their access.**

Here a title slips past its slot, and is moved to a later one:
```sh
url=http://127.0.0.1:8080
field() { python3 -c "import json, sys; print(json.load(sys.stdin)['$1'])"; }
token=$(curl -s $url/login -d 'name=morgan&password=a+long+password' | field token)
call() { curl -s -X "$1" "$url$2" -H "authorization: Bearer $token" ${3:+--json "$3"}; }

printer=$(call POST /printers '{"name": "Lakeside", "bindings": ["paperback"],
  "min_quantity": 1000, "max_quantity": 50000}' | field id)
add_slot() {
  call POST /slots '{"printer": "'$printer'", "starts_on": "'$1'", "delivers_on": "'$2'",
    "price": 5000, "cancellation_fees": [{"from": "2035-04-01", "fee": 500}]}' | field id
}
may=$(add_slot 2035-05-01 2035-05-20)
june=$(add_slot 2035-06-01 2035-06-20)
title=$(call POST /titles '{"name": "Algebra", "ready_on": "2035-04-20", "binding": "paperback",
  "quantity": 5000, "deadline": "2035-08-01"}' | field id)
call PUT /titles/$title/slot '{"slot": "'$may'"}'

call PATCH /titles/$title '{"ready_on": "2035-05-15"}'
id=$(call GET /proposal | field id)  # Algebra moves from May to June.
call POST /proposal/approval '{"id": "'$id'"}'
call GET /unused-slots               # May is free to release until 2035-03-31.
call POST /unused-slots/release '{"through": "2035-03-31"}'  # May is released, for nothing.
```

## Routes
| Route | Who | What |
|-|-|-|
| `POST /login`, `/logout`, `/password` | All | A login takes `name` and `password`, and a change takes `old_password` and `password` |
| `GET /titles`, `/slots`, `/printers` | All | Pages, by `limit` and `from`, which is the last page's `next`. Titles and slots also have `/:id` |
| `POST /titles`, `PATCH` and `DELETE /titles/:id` | All | The bindings are `hardcover`, `paperback`, `spiral`, `saddle_stitch` and `loose_leaf` |
| `GET /proposal` | All | The `chains` of moves, each with its `saving`, the titles `at_risk` of being late or having no slot, each with `files_sent`, the `cost`, the `cost_of_pins`, and the `cost_of_keeping`, which is null if the current assignment isn't workable |
| `GET /unused-slots` | All | The slots that the proposal leaves empty, most urgent first, with `fee_today`, `last_cheap_day` and `fee_after`. `held_by` is a title that's there until approval |
| `GET /policy` | All | The weights below, and the `time_zone` |
| `POST /proposal/approval` | Manager | Makes all of the proposal's moves at once, or answers 409 `stale_proposal`. With `"chains": [0, 2]` beside the `id`, it makes just the chains at those positions |
| `PUT` and `DELETE /titles/:id/slot` | Manager | Books a title by hand, or takes it out of its slot. It answers 409 `pinned` if that would move a title whose pin holds |
| `PUT` and `DELETE /titles/:id/pin` | Manager | Pins a title in its slot, or unpins it. A pin holds while the title fits the slot, and ends when it leaves or its files are sent. A title shows `pinned` |
| `PUT` and `DELETE /titles/:id/late-day-cost` | Manager | Gives an unsent title its own `late_day_cost`, as in `{"cost": 5000}`, or goes back to the policy's |
| `POST /titles/:id/files-sent` | Manager | Fixes the title in its slot for good |
| `POST /slots`, `PATCH` and `DELETE /slots/:id` | Manager | Files are due on `starts_on`, and books reach the schools on `delivers_on` |
| `POST /slots/:id/release` | Manager | Records the release and its fee. Telling the printer is up to you. If the proposal gives the slot to a title, it answers 409 `slot_needed`, unless the optional body is `{"force": true}` |
| `POST /unused-slots/release` | Manager | Releases the unused slots whose `last_cheap_day` is on or before the body's date, as in `{"through": "2035-03-31"}`, or just those in its optional `slots`. It answers with those `released`, each with its `slot`, `printer`, `printer_name`, `starts_on` and `fee`, the `total_fee`, and the due slots that it `left` (see below). After 409 `stale_proposal` or 429 `busy`, send it again |
| `POST /printers`, `PATCH /printers/:id`, `PATCH /policy` | Manager | |
| `GET` and `POST /editors`, `DELETE /editors/:id` | Manager | A new editor has a `name` and a `password` |

"All" is anyone who has an account. An error is `{"error": code, "message": text}`.

In a chain, each move takes the slot that the one before it left. If `is_circle` is true, the first
takes the last one's slot, so they only work together.

A move's `problem` is the one that its title shows before the move: `slot_passed`, `not_ready`,
`wrong_binding`, `wrong_quantity` or null. **Before you approve a `slot_passed` move, check whether
the title's files went to the printer.** If they did, record them as sent, and the title stays where
it is. Once it has moved, it can't be booked back.

A chain's `saving` is how much higher the total would be if its titles stayed as they are and the
other chains were made. It's null if one of them no longer fits its slot. `cost_of_pins` is how much
lower the total would be with nothing pinned.

## Releasing the due slots
An open slot is *due* if its last cheap day is on or before `through`. To release no more than
you saw on the unused list, add their ids, as in `{"through": "2035-03-31", "slots": ["…"]}`. Then
only those of them are released that would have been anyway. Any other id is ignored, and so is a
repeat. An empty list releases nothing, and anything but a list of strings gets 400, even null.

A release or sent files can lower the estimate for rebooking, and so change the proposal. **So a call
that may be repeated should name its `slots`,** or it may take one that the first call kept.

Read `left` in the answer, since those slots' fees will still rise. It lists each due slot that
wasn't released, unless that has a title both now and in the proposal. They're in order of last cheap
day, `starts_on` and id.
```json
{"slot": "…", "printer": "…", "printer_name": "Lakeside", "starts_on": "2035-05-01",
 "last_cheap_day": "2035-03-31", "fee_today": 800, "fee_after": 2000,
 "reason": "held", "title": "…", "name": "Algebra"}
```
The `reason` is the first of these that applies:

| `reason` | When | `title` and `name` |
|-|-|-|
| `held` | A title is still in it | That title |
| `proposed` | The proposal gives it to a title | That title |
| `fits_waiting` | The proposal leaves a title with no slot, and it fits this one, however late | The first such title in `at_risk` |
| `not_named` | It isn't in `slots` | Both null |

To empty a `held` slot, approve its title's move. If you've turned down the move into a `proposed`
one, pin that title in the slot that it has. A `fits_waiting` slot is still on the unused list, and
can be released alone.

## What an assignment costs
| For | It costs | At first |
|-|-|-|
| A slot that an unsent title has | Its price, which a bill shows under `printing` | |
| Each day that a title is late | Its own `late_day_cost`, or else the policy's | 500 |
| A title that leaves its slot | `move_cost` | 250 |
| A title that leaves its printer too | `printer_change_cost` more | 750 |
| A title with no slot | `rebooking_cost`, the price of a new slot, and its lateness if it came `rebooking_days` after it's ready, or after today if that's later | 10,000 and 30 days |
| An empty slot | Its cancellation fee today | |

The price and the date for a title with no slot are estimates. The price is one figure for all
titles: the highest among the open slots that at least one unsent title fits, or 0 if there are none.
A slot is open unless it's past, released or held by a sent title. A title may be left to be rebooked
when the only slot for it is very late.

## What's checked
A title *fits* a slot that isn't past or released, if it's ready in time and the printer does its
binding and quantity. An assignment is *workable* if each title has a slot of its own that it fits,
or has none. A title is *sent* once the manager has recorded that its files were sent.

**Proved of every route**
- No slot gets two titles.
- A title is only put in a slot that it fits. A later edit can still break an unsent title's booking.
- A sent title never moves, and only its name and deadline can change. Its slot keeps its printer and
  starting day.
- A pinned title never leaves a slot that it fits, and a pin never follows a title to another.
- A slot is never released with a title in it. A release is final, and records its day and that day's
  fee.
- When a slot is added or its terms change, each fee that it lists is what a release on that fee's
  first day would cost.
- Every slot has a printer.
- Only a manager changes the policy, printers, slots, bookings, pins or a title's own cost of
  lateness. But an editor can change a pinned title so that it no longer fits, and can delete a title
  that has no slot, even one with its own cost.
- Files are only recorded as sent if the title is ready for its slot and suits the printer. No change
  breaks that before the slot has passed.

The store also refuses any change that would break one of those, apart from the last.

**Checked on every call**
- The solver's search isn't proved, so each answer is checked, and a request fails if it's wrong. An
  answer that passes is proved to be the cheapest workable assignment that keeps the pins that hold.
  So it costs no more than the current one, if that's workable.
- A circle's last move leaves the slot that its first takes. The proof that approving chains never
  puts two titles in one slot rests on this.
- There are at most 1,000 unsent titles and 2,000 upcoming slots.

**Proved of the functions that the routes call**

The proposal:
- It goes by every unsent title and every open slot, each once and as it's stored, and by no others.
- The chains have one move for each title that the cheapest assignment moves, and no others. Each
  move after a chain's first takes the slot that the one before it left. No chain needs a slot that
  a title outside it has.
- A move's `problem` is what the function behind a title's own `problem` gives for it as it's stored.
- `cost` has the cheapest assignment's total. `cost_of_keeping` has the current one's, and is null
  just when that isn't workable. If the two tie, nothing moves.
- Each total is the sum of its parts. It counts the price of each open slot that's used, and today's
  fee for each open slot that isn't. Money for any other slot is left out.
- `cost_of_pins` is how much lower the total would be with nothing pinned.
- A chain's `saving` is null just when one of its titles no longer fits its slot. If the assignment
  without that chain is workable, the saving is how much more it would cost.
- No title is left without a slot if it fits an unused one that would deliver it on time.
- `at_risk` has the unsent titles that would be late or have no slot **once the whole proposal is
  approved**. So it leaves out a title that's late now, if a proposed move would mend that.
- It also has each sent title whose slot delivers after its deadline, today or later, with that slot
  and its days late. It has no others, and `files_sent` tells the two kinds apart.

An approval:
- It makes the approved chains' moves, ends those titles' pins, and changes nothing else.
- It's refused just when its id isn't the current proposal's, it's overtaken, or its `chains` is
  empty or has a repeat or a position that isn't there. It then changes nothing.

A request is *overtaken* if something that a proposal goes by changes before the request is saved.
That's the day, the policy, an unsent title, an open slot or its printer, or a late sent title.

The unused list:
- It has just the open slots that the proposal leaves empty, once each and most urgent first, with
  the right `held_by`. It never has a slot that a proposed move takes.
- A slot's fee stays at today's through its last cheap day, is `fee_after` on the next, and is higher
  than today's from then on. It never falls, or passes the price.

A release:
- Unless it's forced, it never takes a slot that the proposal gives to a title. Any other empty slot
  that's still reserved can be released, unless the request is overtaken. A forced one takes any
  empty slot that's still reserved. A refused one changes nothing.
- Releasing the due slots takes none that a title has, that the proposal gives to one, or that fits a
  title that the proposal leaves with no slot. It takes none outside `slots`, if that's given. It takes
  every other due slot. Each is recorded with today's date and fee, and nothing else changes.
- That call's `released` lists just those slots, in the unused list's order, each with its printer,
  its starting day and the fee that was recorded. `total_fee` is their sum. It's refused just when
  it's overtaken, and then changes nothing.
- Each due slot that's empty, now or in the proposal, is in just one of `released` and `left`. `left`
  has no others, and is in order. Each has its own printer, days and fees, the first reason that
  applies, and a title that the reason is true of, unless it's `not_named`.

**Where the proofs stop**
- A release goes by the proposal from just before it. Releasing a dear slot can lower the estimated
  price of a new one, and the next proposal may then leave a late title with no slot, even one that
  fitted the slot that was released. Nothing is proved about two calls together. Deleting a slot
  doesn't go by the proposal at all.
- "Refused just when" is about a well-formed request from a manager, which may also get 429 `busy`.
- "Cheapest" takes as given how many days late an unsent title is, and what lateness, disruption and
  rebooking cost. Working those out is only tested.
- An approval is proved to make the current proposal's moves. That those are the ones that the
  manager saw rests on the id, which is only tested.
- The proofs take as given what day it is, who is a manager, what the store saves and what its
  indexes find.
- They say nothing about a request that panics, as one does if the solver's check fails.

**Only tested**
- That the solver always finds an answer that passes its check.
- Pricing an assignment, which is compared part by part with a model that tries every one. That
  includes the estimates for a title with no slot, and a title's own cost of lateness.
- That a saving is never below 0, and that pinning never changes `cost_of_keeping`.
- What the routes for pins and own costs store and refuse, the order of a booking's and an approval's
  refusals, and that adding or editing a title can't set or clear either.
- That a slot that no title fits adds its own fee to the cost, and changes nothing else.
- That a release is forced just when its body says so, the order of its refusals, and the title that
  `slot_needed` names.
- That an older slot with a lower fee from `starts_on` still opens, and is booked and released,
  and that an older title opens with no pin and no cost of its own.
- That the advice, the release fee and a slot's passing all turn at midnight in the policy's time
  zone. That's tried east and west of UTC, and on the day that the clocks go forward.
- That the routes call the proved functions and send their answers. Random seasons check that the
  proposal, the unused list and the bookings agree, and that a valid booking is accepted.
- Which move starts a chain, and `is_circle`.
- Which `problem` a title shows, and that a `fits_waiting` slot's title is the first in `at_risk` that
  fits it.
- That a proposal's id changes when what it shows does.
- That an approval, or a release of the due slots, is saved whole or not at all, through races and
  power failures.
- That releasing the due slots gets 400 for a missing or bad date, a `slots` that isn't a list of
  strings, or any other field.
- Signing in, and the largest size: 1,000 titles and 2,000 slots, where a proposal took 2 to 6 s.
  While a pin holds, a proposal or an approval is solved twice, and takes up to twice as long.
  Releasing the due slots solves once, and releasing or leaving 2,000 added under 0.1 s.
- That one account's requests for proposals don't hold up another's.
