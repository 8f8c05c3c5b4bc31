import ./printing { Release, Slot, Title }
import ./samples { book, on_day, movable, open_slot, printer, reservation }

// The claims take the store's word for what its indexes find, so this tries the real ones.
test "the board has the unsent titles, and the open slots in the order that they start" {
  var state = State {}
  state.printers.put("lakeside", printer())
  for (id, day) in [("late", 299), ("passed", -1), ("printing", 4), ("taken", 6), ("today", 0)] {
    state.slots.put(id, Slot { reservation: reservation(day) })
  }

  state.slots.put("before 1970", Slot { reservation: reservation(-30_001) })
  released = Release { on: on_day(0), fee: 0 }
  state.slots.put("released", Slot { reservation: reservation(9), released })
  state.titles.put("booked", Title { book: book("booked", 0, 8), slot: "taken" })
  state.titles.put("missed", Title { book: book("missed", 0, 8), slot: "passed" })
  state.titles.put("new", Title { book: book("new", 0, 8) })
  state.titles.put("sent", Title {
    book: book("sent", 0, 8),
    slot: "printing",
    files_sent_on: on_day(0),
  })

  board = board_at(state, on_day(0).start_of_day())
  expect board.slots == [open_slot("today", 0), open_slot("taken", 6), open_slot("late", 299)]
  expect board.titles == [
    movable("booked", 0, 8, open_slot("taken", 6)),
    MovableTitle { ..movable("missed", 0, 8, open_slot("passed", -1)), problem: :slot_passed },
    movable("new", 0, 8),
  ]
}

test "the board has each late sent title that's yet to arrive, in the order that they will" {
  var state = State {}
  state.printers.put("lakeside", printer())

  // Each slot delivers ten days after it starts.
  for (id, starts, deadline) in [
    ("upcoming", 4, 13),
    ("arrives today", -10, -2),
    ("arrived", -11, -2),
    ("on time", 1, 11),
    ("unsent", 2, 0),
  ] {
    files_sent_on = if id == "unsent" { none } else { some(on_day(-11)) }
    state.slots.put(id, Slot { reservation: reservation(starts) })
    state.titles.put(id, Title { book: book(id, -11, deadline), slot: id, files_sent_on })
  }

  late_sent = board_at(state, on_day(0).start_of_day()).late_sent
  expect late_sent.map(title => (title.id, title.days_late))
    == [("arrives today", 2), ("upcoming", 1)]
}
