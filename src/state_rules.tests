// These tests break each rule in `State.rules` on purpose. The routes never do, so nothing else
// would notice if a rule were weakened or removed.
import ./printing { Book, Charge, FeeStep, Release, Reservation }
import ./samples { book, on_day, printer, reservation }

const editor_role = 0

fn sample_state() -> State {
  var state = State {}
  state.printers.put("lakeside", printer())
  state.slots.put("empty", Slot { reservation: reservation(9) })
  state.slots.put("released", Slot { reservation: reservation(9), released: release() })
  state.slots.put("passed", Slot { reservation: reservation(-1) })
  state.slots.put("taken", Slot { reservation: reservation(9) })
  state.titles.put("booked", Title {
    book: book("Algebra", ready: -6, deadline: 24),
    slot: "taken",
  })

  state.slots.put("printing", Slot { reservation: reservation(9) })
  state.titles.put("sent", Title {
    book: book("Civics", ready: -6, deadline: 24),
    slot: "printing",
    files_sent_on: on_day(-1),
  })

  state
}

fn release() -> Release { Release { on: on_day(0), fee: 0 } }

// Returns the name or the message of the rule that refuses this edit today.
fn refusal(role: Int, make_edit: fn(edit State)) -> Text? {
  refusal_from(sample_state(), role, make_edit)
}

fn refusal_from(before: State, role: Int, make_edit: fn(edit State)) -> Text? {
  var after = copy before, tx = saved_state.fake_tx("someone", on_day(0).start_of_day(), role)
  make_edit(edit after)
  saved_state.run_rules(before, after, edit tx)
  "{(try tx.broken_rule).text()}"
}

fn breaks(rule: Str, role: Int, make_edit: fn(edit State)) -> Bool {
  refusal(role, make_edit) is some(text) and text.contains(rule)
}

test "an editor can't change the policy, a printer or a slot" {
  expect refusal(manager_role, state => state.slots.remove("empty")) is none
  expect breaks("only a manager", editor_role, state => state.slots.remove("empty"))
  expect breaks("only a manager", editor_role, state => state.printers.put("new", printer()))
  expect breaks("only a manager", editor_role, state => state.policy.time_zone = "Asia/Tokyo")
}

test "a release is final" {
  expect breaks("is final", manager_role, state => state.slots.remove("released"))
  expect breaks("is final", manager_role, state => {
    _ = state.slots.update("released", slot => slot.released = none)
  })
}

test "a release can't record another day or fee, or change the terms that it goes by" {
  honest = Slot { reservation: reservation(9), released: release() }
  expect refusal(manager_role, state => state.slots.put("empty", honest)) is none

  (id, slot) = each(
    ("empty", Slot { ..honest, released: Release { on: on_day(1), fee: 0 } }),
    ("empty", Slot { ..honest, released: Release { on: on_day(0), fee: 500 } }),
    ("empty", Slot { ..honest, reservation: reservation(10) }),
    ("passed", Slot { ..honest, reservation: reservation(-1) }),
    ("unknown", honest),
  )
  expect breaks("that day's fee", manager_role, state => state.slots.put(id, slot))
}

test "a slot can't be given a fee that wouldn't be charged" {
  ignored = FeeStep { from: on_day(9), fee: 2_500 }
  slot = Slot { reservation: Reservation { ..reservation(9), cancellation_fees: [ignored] } }
  expect breaks(
    "charged on its day",
    manager_role,
    state => state.slots.put(each("empty", "new"), slot),
  )
}

fn put_in(edit state: State, title_id: Str, slot_id: Text?) {
  expect state.titles.update(title_id, title => title.slot = slot_id)
}

test "an editor can't change a booking" {
  expect refusal(manager_role, state => put_in(edit state, "booked", "empty")) is none
  expect breaks("only a manager", editor_role, state => put_in(edit state, "booked", "empty"))
  expect breaks("only a manager", editor_role, state => state.titles.remove("booked"))
}

test "a title can't be put in a slot that's gone" {
  slot_id = each("released", "passed", "unknown")
  expect breaks("that it fits", manager_role, state => put_in(edit state, "booked", slot_id))
}

test "a title can't be put in a slot that it isn't ready for or doesn't suit" {
  algebra = book("Algebra", ready: 9, deadline: 24)
  unfit = each(
    Book { ..algebra, ready_on: on_day(10) },
    Book { ..algebra, binding: :spiral },
    Book { ..algebra, quantity: 999 },
    Book { ..algebra, quantity: 50_001 },
  )
  expect breaks("that it fits", manager_role, state => {
    state.titles.put("new", Title { book: unfit, slot: "empty" })
  })
}

test "the store sees a second title in a slot as a conflict" {
  second = Title { book: book("Biology", ready: 4, deadline: 24), slot: "taken" }
  expect sample_state().titles.has_conflict("new", second)
}

test "a slot with a title in it can't be released or removed" {
  expect breaks("with a title in it", manager_role, state => state.slots.remove("taken"))
  expect breaks("with a title in it", manager_role, state => {
    _ = state.slots.update("taken", slot => slot.released = release())
  })
}

test "an editor can't record that files were sent" {
  expect breaks("only a manager", editor_role, state => {
    _ = state.titles.update("booked", title => title.files_sent_on = on_day(0))
  })
}

fn set_pin(edit state: State, pinned: Bool) {
  expect state.titles.update("booked", title => title.pinned = pinned)
}

fn state_with_a_pin() -> State {
  var state = sample_state()
  set_pin(edit state, true)
  state
}

test "an editor can't pin or unpin a title" {
  expect refusal(manager_role, state => set_pin(edit state, true)) is none
  expect breaks("only a manager", editor_role, state => set_pin(edit state, true))
  refused = refusal_from(state_with_a_pin(), editor_role, state => set_pin(edit state, false))
  expect refused is some(text) and text.contains("only a manager")
}

test "a pinned title can only leave a slot that it no longer fits" {
  var before = state_with_a_pin()
  before.slots.put("later", Slot { reservation: reservation(19) })
  ready = each(9, 10)
  expect before.titles.update("booked", title => title.book.ready_on = on_day(ready))
  refused = refusal_from(before, manager_role, state => {
    set_pin(edit state, false)
    put_in(edit state, "booked", each(some("later"), none))
  })

  expect if ready == 9 {
    refused is some(text) and text.contains("never leaves")
  } else {
    refused is none
  }
}

test "a pin can't follow its title to another slot" {
  var before = state_with_a_pin()
  put_in(edit before, "booked", "passed")
  refused = refusal_from(before, manager_role, state => put_in(edit state, "booked", "empty"))
  expect refused is some(text) and text.contains("a pin ends")
}

fn set_cost(edit state: State, title_id: Str, cost: Charge?) {
  expect state.titles.update(title_id, title => title.late_day_cost = cost)
}

test "only a manager changes a title's own cost of lateness, and not once it's sent" {
  expect refusal(manager_role, state => set_cost(edit state, "booked", 900)) is none
  expect breaks("only a manager", editor_role, state => set_cost(edit state, "booked", 900))
  expect breaks("never moves", manager_role, state => set_cost(edit state, "sent", 900))
  expect breaks("only a manager", editor_role, state => {
    state.titles.put("new", Title { book: book("Drama", 4, 24), late_day_cost: 900 })
  })
}

test "a sent title can't be moved, removed, unsent or made into another job" {
  expect breaks("never moves", manager_role, state => put_in(edit state, "sent", "empty"))
  expect breaks("never moves", manager_role, state => state.titles.remove("sent"))
  expect breaks("never moves", manager_role, state => {
    _ = state.titles.update("sent", title => title.files_sent_on = none)
  })

  expect breaks("never moves", manager_role, state => {
    _ = state.titles.update("sent", title => title.book.binding = :hardcover)
  })

  expect breaks("never moves", manager_role, state => {
    _ = state.titles.update("sent", title => title.book.ready_on = on_day(-7))
  })
}

test "a sent title's slot can't be given another printer or day" {
  moved = each(reservation(10), reservation(9, "hilltop"))
  expect breaks("keeps its printer and day", manager_role, state => {
    state.slots.put("printing", Slot { reservation: moved })
  })
}

test "a slot can't be left without its printer" {
  expect breaks("printer exists", manager_role, state => state.printers.remove("lakeside"))
  expect breaks("printer exists", manager_role, state => {
    state.slots.put(each("empty", "new"), Slot { reservation: reservation(9, "nobody") })
  })
}

fn add_titles(edit state: State, count: Int) {
  for i in 0..count {
    state.titles.put("{i}", Title { book: book("Reader", ready: 4, deadline: 24) })
  }
}

test "only unsent titles count toward the limit" {
  expect refusal(editor_role, state => add_titles(edit state, 999)) is none
  expect breaks("too many", editor_role, state => add_titles(edit state, 1_000))
}

fn add_slots(edit state: State, count: Int, day: Int) {
  for i in 0..count {
    state.slots.put("{i}", Slot { reservation: reservation(day) })
  }
}

test "only upcoming slots count toward the limit" {
  held = sample_state().count_upcoming_slots(on_day(0).start_of_day())
  expect refusal(manager_role, state => add_slots(edit state, 2_000 - held, 0)) is none
  expect breaks("too many", manager_role, state => add_slots(edit state, 2_001 - held, 0))
  expect refusal(manager_role, state => add_slots(edit state, 2_001, -1)) is none
}

test "a time zone where it's still yesterday can't bring back more slots than the limit" {
  var before = sample_state()
  add_slots(edit before, 2_001, -1)
  refused = refusal_from(before, manager_role, state => state.policy.time_zone = "America/Chicago")
  expect refused is some(text) and text.contains("too many")
}

test "a change is refused just when it leaves too many upcoming slots, and more than there were" {
  // Each zone is listed with the day that it is there.
  zones = [("UTC", 0), ("America/Chicago", -1)]
  ((old_zone, old_day), (new_zone, new_day)) = (each(zones), each(zones))
  (count, starts, added) = (each(2_000, 2_001), each(-1, 0), each(0, 1))

  var before = State {}
  before.policy.time_zone = old_zone
  before.printers.put("lakeside", printer())
  add_slots(edit before, count, starts)
  refused = refusal_from(before, manager_role, state => {
    state.policy.time_zone = new_zone
    add_slots(edit state, count + added, starts)
  })

  had = if old_day <= starts { count } else { 0 }
  left = if new_day <= starts { count + added } else { 0 }
  expect (refused is not none) == (left > max(had, 2_000))
}
