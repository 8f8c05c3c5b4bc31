import ./printing { Release, Slot, Title }
import ./samples { book, march, movable, open_slot, printer, reservation }

// The claims take the store's word for what its indexes find, so this tries the real ones.
test "the board has the unsent titles, and the open slots in the order that they start" {
  var state = State {}
  state.printers.put("lakeside", printer())
  for (id, day) in [("late", 300), ("passed", 0), ("printing", 5), ("taken", 7), ("today", 1)] {
    state.slots.put(id, Slot { reservation: reservation(day) })
  }

  state.slots.put("before 1970", Slot { reservation: reservation(-30_000) })
  released = Release { on: march(1), fee: 0 }
  state.slots.put("released", Slot { reservation: reservation(10), released })
  state.titles.put("booked", Title { book: book("booked", 1, 9), slot: "taken" })
  state.titles.put("missed", Title { book: book("missed", 1, 9), slot: "passed" })
  state.titles.put("new", Title { book: book("new", 1, 9) })
  state.titles.put("sent", Title {
    book: book("sent", 1, 9),
    slot: "printing",
    files_sent_on: march(1),
  })

  board = board_at(state, march(1).start_of_day())
  expect board.slots == [open_slot("today", 1), open_slot("taken", 7), open_slot("late", 300)]
  expect board.titles == [
    movable("booked", 1, 9, open_slot("taken", 7)),
    MovableTitle { ..movable("missed", 1, 9, open_slot("passed", 0)), problem: :slot_passed },
    movable("new", 1, 9),
  ]
}

test "the board has each late sent title that's yet to arrive, in the order that they will" {
  var state = State {}
  state.printers.put("lakeside", printer())

  // Each slot delivers ten days after it starts.
  for (id, starts, deadline) in [
    ("upcoming", 5, 14),
    ("arrives today", -9, -1),
    ("arrived", -10, -1),
    ("on time", 2, 12),
    ("unsent", 3, 1),
  ] {
    files_sent_on = if id == "unsent" { none } else { some(march(-10)) }
    state.slots.put(id, Slot { reservation: reservation(starts) })
    state.titles.put(id, Title { book: book(id, -10, deadline), slot: id, files_sent_on })
  }

  late_sent = board_at(state, march(1).start_of_day()).late_sent
  expect late_sent.map(title => (title.id, title.days_late))
    == [("arrives today", 2), ("upcoming", 1)]
}
