# Reserved Printing Slot Exchange

A textbook publisher reserves slots at printers months before its books are finished, and the books
then slip. This HTTP service works out which title should take which slot, at the least cost in
prices, lateness, disruption and cancellation fees.

Editors keep their titles up to date, and the production manager enters the slots. The service
*proposes* chains of exchanges for the manager to approve. It also lists the slots that would go
unused, each with the last cheap day to *release* it, which means to give it back to the printer.

## A first proposal
Build the server and start it. These two settings add the first manager.
```sh
stet build
MANAGER_NAME=morgan MANAGER_PASSWORD='a long password' tmp/main
```
It listens on `HOST` (127.0.0.1) and `PORT` (8080), and keeps its data in the folder `DATA` (data).
Leave it running, and do the rest in a second terminal, with curl 7.82 or later and python3.

Sign in, reserve slots in May, June and July, and book Algebra in May and Biology in June.
```sh
url=http://127.0.0.1:8080
field() { python3 -c "import json, sys; print(json.load(sys.stdin)['$1'])"; }
token=$(curl -s $url/login -d 'name=morgan&password=a+long+password' | field token)
call() { curl -s -X "$1" "$url$2" -H "authorization: Bearer $token" --json "$3"; }

printer=$(call POST /printers '{"name": "Lakeside", "bindings": ["paperback"],
  "min_quantity": 1000, "max_quantity": 50000}' | field id)
add_slot() {
  call POST /slots '{"printer": "'$printer'", "starts_on": "'$1'", "delivers_on": "'$2'",
    "price": 5000, "cancellation_fees": [{"from": "2035-04-01", "fee": 500}]}' | field id
}
add_title() {
  call POST /titles '{"name": "'$1'", "ready_on": "'$2'", "deadline": "'$3'",
    "binding": "paperback", "quantity": 5000}' | field id
}
may=$(add_slot 2035-05-01 2035-05-20)
june=$(add_slot 2035-06-01 2035-06-20)
july=$(add_slot 2035-07-01 2035-07-20)
algebra=$(add_title Algebra 2035-04-20 2035-06-30)
biology=$(add_title Biology 2035-05-25 2035-08-15)
call PUT /titles/$algebra/slot '{"slot": "'$may'"}'
call PUT /titles/$biology/slot '{"slot": "'$june'"}'
```
Now Algebra slips past the start of its slot. Ask for a proposal.
```sh
call PATCH /titles/$algebra '{"ready_on": "2035-05-15"}' > /dev/null
call GET /proposal
```
Biology can wait until July, which frees June for Algebra, and neither is late. The answers here are
shortened.
```json
{"id": "…",
 "chains": [{"is_circle": false, "saving": null, "moves": [
   {"name": "Biology", "from": {"starts_on": "2035-06-01"}, "to": {"starts_on": "2035-07-01"},
    "days_late": 0, "problem": null},
   {"name": "Algebra", "from": {"starts_on": "2035-05-01"}, "to": {"starts_on": "2035-06-01"},
    "days_late": 0, "problem": "not_ready"}]}],
 "at_risk": [],
 "cost": {"total": 10500.00, "printing": 10000.00, "disruption": 500.00},
 "cost_of_keeping": null}
```
Nothing moves until you approve the proposal by its id. May is then unused, and is free to release
through March 31.
```sh
call POST /proposal/approval '{"id": "'$(call GET /proposal | field id)'"}'
call GET /unused-slots
```
```json
{"items": [{"starts_on": "2035-05-01", "fee_today": 0.00, "last_cheap_day": "2035-03-31",
            "fee_after": 500.00, "held_by": null}]}
```
Release the unused slots whose last cheap day is no later than that.
```sh
call POST /unused-slots/release '{"through": "2035-03-31"}'
```
```json
{"released": [{"printer_name": "Lakeside", "starts_on": "2035-05-01", "fee": 0.00}],
 "total_fee": 0.00, "left": []}
```

## Terms
- A title *fits* a slot that isn't past or released, if it's ready by the slot's `starts_on` and the
  printer does its binding and quantity. A deadline doesn't limit this, since lateness is a cost.
- An assignment is *workable* if each title has a slot of its own that it fits, or has none.
- A title is *sent* once the manager has recorded that its files went to the printer.
- A slot is *open* unless it's past, released or held by a sent title.
- The manager can *pin* a title in its slot. The pin *holds* while the title fits that slot, and ends
  when the title leaves it or is sent.
- A request is *overtaken* if something that the proposal goes by changes before the request is
  saved. That's the day, the policy, an unsent title, an open slot or its printer, or a late sent
  title. It then gets 409 `stale_proposal`, changes nothing, and can be sent again.

## Routes
"All" is anyone who has an account. An error is `{"error": code, "message": text}`. NOTES.md has the
limits and the finer rules.

| Route | Who | What |
|-|-|-|
| `GET /healthz` | Anyone | Answers 200 while the server is up |
| `POST /login` | Anyone | Takes a `name` and a `password`, and answers with a `token` |
| `POST /logout`, `/password` | All | A change takes `old_password` and `password`, and signs out the account's other logins |
| `GET /titles`, `/slots`, `/printers` | All | Pages, by a `limit` of up to 500 and `from`, which is the last page's `next`. Titles and slots also have `/:id` |
| `POST /titles`, `PATCH` and `DELETE /titles/:id` | All | The bindings are `hardcover`, `paperback`, `spiral`, `saddle_stitch` and `loose_leaf`. Once a title is sent, only its name and deadline can change |
| `GET /proposal` | All | The cheapest workable assignment that keeps the pins that hold (see below) |
| `GET /unused-slots` | All | The open slots that the proposal leaves empty, most urgent first, with `fee_today`, `last_cheap_day` and `fee_after`. `held_by` is a title that's there until approval |
| `GET /policy` | All | The weights below, and the `time_zone` |
| `POST /proposal/approval` | Manager | Makes all of the proposal's moves at once, or answers 409 `stale_proposal`. With `"chains": [0, 2]` beside the `id`, it makes just the chains at those positions. An empty list, a repeat or a position that isn't there gets 400 |
| `PUT` and `DELETE /titles/:id/slot` | Manager | Books a title by hand, or takes it out of its slot. It answers 409 `pinned` if that would move a title whose pin holds |
| `PUT` and `DELETE /titles/:id/pin` | Manager | Pins a title in its slot, or unpins it. A title shows `pinned` |
| `PUT` and `DELETE /titles/:id/late-day-cost` | Manager | Gives an unsent title its own `late_day_cost`, as in `{"cost": 5000}`, or goes back to the policy's |
| `POST /titles/:id/files-sent` | Manager | Fixes the title in its slot for good |
| `POST /slots`, `PATCH` and `DELETE /slots/:id` | Manager | Files are due on `starts_on`, and books reach the schools on `delivers_on`. An empty slot can be deleted even if the proposal needs it |
| `POST /slots/:id/release` | Manager | Records the release and its fee. Telling the printer is up to you. If the proposal gives the slot to a title, it answers 409 `slot_needed`, unless the optional body is `{"force": true}` |
| `POST /unused-slots/release` | Manager | Releases the unused slots that are coming due (see below) |
| `POST /printers`, `PATCH /printers/:id`, `PATCH /policy` | Manager | Adds or changes a printer, or changes the policy |
| `GET` and `POST /editors`, `DELETE /editors/:id` | Manager | A new editor has a `name` and a `password` |

A manager can't be removed. When one leaves, hand over their account by changing its password. That
takes the old password, and `MANAGER_PASSWORD` doesn't reset it. **So a manager who leaves without
giving up their password keeps their access.**

## Reading a proposal
In each of the `chains`, a move takes the slot that the one before it left. If `is_circle` is true,
the first takes the last one's slot, so they only work together. A chain's `saving` is how much higher
the total would be if its titles stayed as they are and the other chains were made. It's null if one
of them no longer fits its slot.

A move's `problem` is the one that its title shows before the move: `slot_passed`, `not_ready`,
`wrong_binding`, `wrong_quantity` or null. **Before you approve a `slot_passed` move, check whether
the title's files went to the printer.** If they did, record them as sent, and the title stays where
it is. Once it has moved, it can't be booked back.

`at_risk` has the unsent titles that would be late or have no slot **once the whole proposal is
approved**, so it leaves out a late title that a proposed move would mend. It also has each sent title
that will be late, through the day that it's delivered. `files_sent` tells the two kinds apart.

`cost` is the proposal's bill. `cost_of_keeping` is the current assignment's, and is null if that
isn't workable. If the two tie, nothing moves. `cost_of_pins` is how much lower the total would be
with nothing pinned. A bill adds up the costs below, and leaves out sent titles and their slots.

| For | It costs | At first |
|-|-|-|
| A slot that an unsent title has | Its price, which a bill shows under `printing` | |
| Each day that a title is late | Its own `late_day_cost`, or else the policy's | 500 |
| A title that leaves its slot | `move_cost` | 250 |
| A title that leaves its printer too | `printer_change_cost` more | 750 |
| A title with no slot | `rebooking_cost`, the price of a new slot, and its lateness if it came `rebooking_days` after it's ready, or after today if that's later | 10,000 and 30 days |
| An open slot that's empty | Its cancellation fee today | |

The price and the date for a title with no slot are estimates. The price is one figure for all
titles: the highest among the open slots that at least one unsent title fits, or 0 if there are none.
A title may be left to be rebooked when the only slot for it is very late.

## Releasing the due slots
An open slot is *due* if its last cheap day is on or before the body's `through`. The call releases
the due slots that no title has or needs, going by one proposal from before any is released. It
answers with those `released`, each with its `slot`, `printer`, `printer_name`, `starts_on` and `fee`,
and with the `total_fee`.

To release no more than you saw on the unused list, add their ids, as in
`{"through": "2035-03-31", "slots": ["…"]}`. Then only those of them are released that would have been
anyway. Any other id is ignored, and so is a repeat. An empty list releases nothing, and anything but
a list of strings gets 400, even null.

A release or sent files can lower the estimate for rebooking, and so change the proposal. **So a call
that may be repeated should name its `slots`,** or it may take one that the first call kept.

Read `left` in the answer, since those slots' fees will still rise. It lists each due slot that
wasn't released, unless that has a title both now and in the proposal. They're in order of last cheap
day, `starts_on` and id.
```json
{"slot": "…", "printer": "…", "printer_name": "Lakeside", "starts_on": "2035-05-01",
 "last_cheap_day": "2035-03-31", "fee_today": 800, "fee_after": 2000,
 "reason": "held", "title": "…", "name": "Algebra"}
```
The `reason` is the first of these that applies:

| `reason` | When | `title` and `name` |
|-|-|-|
| `held` | A title is still in it | That title |
| `proposed` | The proposal gives it to a title | That title |
| `fits_waiting` | The proposal leaves a title with no slot, and it fits this one, however late | The first such title in `at_risk` |
| `not_named` | It isn't in `slots` | Both null |

To empty a `held` slot, approve its title's move. If you've turned down the move into a `proposed`
one, pin that title in the slot that it has. A `fits_waiting` slot is still on the unused list, and
can be released alone.

## What's proved and what's tested
SPEC.md makes three promises.
1. **Each slot holds at most one title, which must be ready in time and suit that printer.** It's
   proved that no route gives a slot two titles, or puts a title in a slot that it doesn't fit. A
   later edit can still break an unsent title's booking, and the proposal then moves that title.
2. **Titles whose files have been sent never move.** That's proved of every route. It's also proved
   that only a sent title's name and deadline can change, that its slot keeps its printer and starting
   day, and that it suits that slot until the slot has passed.
3. **The proposed assignment never costs more than keeping the current one, if that remains
   workable.** The solver's search isn't proved, so its answer is checked on every call, and the
   request fails if it's wrong. An answer that passes is proved to be the cheapest workable assignment
   that keeps the pins that hold. That the solver always finds one is only tested.

**Also proved of every route**
- A pinned title never leaves a slot that it fits, and a pin never follows a title to another.
- A slot is never released with a title in it. A release is final, and records its day and that day's
  fee.
- Every slot has a printer, and each fee that's entered is what a release on its first day would cost.
- Only a manager changes the policy, printers, slots, bookings, pins or a title's own cost of
  lateness. But an editor can change a pinned title so that it no longer fits, and the proposal then
  moves it. An editor can also delete a title that has no slot, even one with its own cost.

The store checks those and the first two promises again as it saves each change, except that a sent
title still suits its slot. It also checks the limits on titles and slots, which aren't proved.

**Proved of the functions that the routes call**
- A proposal goes by just the unsent titles and the open slots, as they're stored. Its chains have
  just the moves of the cheapest assignment, and none needs a slot that a title outside it has. Its
  totals, savings, `cost_of_pins` and the titles in `at_risk` are as described above. No title is left
  without a slot if it fits an unused one that would deliver it on time. A move's `problem` is what
  the function behind a title's own `problem` gives for it.
- An approval makes the approved chains' moves, ends those titles' pins, and changes nothing else.
  It's refused just when its id is stale, it's overtaken or its `chains` is bad.
- The unused list has just the open slots that the proposal leaves empty, most urgent first, with the
  right `held_by`. A slot's fee stays at today's through its last cheap day, and is `fee_after` on the
  next. It never falls, or passes the price.
- A release of one slot that's empty and still reserved is refused just when it isn't forced, and the
  proposal needs the slot or the request is overtaken.
- Releasing the due slots takes each one that's empty and has no reason to be left, in the unused
  list's order, and changes nothing else. Its `released`, `total_fee` and `left` are as described
  above. It's refused just when it's overtaken.
- A refused approval or release changes nothing.

**Where the proofs stop**
- A release goes by the proposal from just before it. Releasing a dear slot can lower the estimated
  price of a new one, and the next proposal may then leave a late title with no slot, even one that
  fitted the slot that was released. Nothing is proved about two calls together. Deleting a slot
  doesn't go by the proposal at all.
- "Refused just when" is about a well-formed request from a manager, which may also get 429 `busy`.
- "Cheapest" takes as given how many days late an unsent title is, and what lateness, disruption and
  rebooking cost. Working those out is only tested.
- An approval is proved to make the current proposal's moves. That those are the ones that the
  manager saw rests on the id, which is only tested.
- That a circle's last move leaves the slot that its first takes is checked on every call. The proof
  that an approval never puts two titles in one slot rests on that.
- The proofs take as given what day it is, who is a manager, what the store saves and what its
  indexes find.
- They say nothing about a request that panics, as one does if the solver's check fails.

**Only tested**
- The routes' use of the proved functions is tested by random seasons, in which the proposal, the
  unused list and the bookings have to agree.
- Each part of a bill is compared with a model that tries every assignment. The same tests show that a
  saving is never below 0, and that pinning never changes `cost_of_keeping`.
- Tests check which `problem` a title shows, which move starts a chain, `is_circle`, and the title
  that `slot_needed` or `fits_waiting` names.
- Tests check signing in, paging, bad bodies, the order of refusals, the routes for pins and own
  costs, that a release is forced just when its body says so, and that data from an older version still
  opens.
- Simulations check that an approval or a release of the due slots is saved whole or not at all,
  through races and power failures, and that days turn at midnight in the policy's time zone.
- Scripts run the largest size, which is 1,000 titles and 2,000 slots, and check that one account's
  requests don't hold up another's. A proposal then takes 2 to 6 s. While a pin holds, a proposal or
  an approval is solved twice, and takes up to twice as long. A release solves once.

To run all of the checks, use `stet prove --thorough` and `stet test --thorough --scripts`.
