// Values for tests. In every test, a day is a number that counts from today, which is day 0.
import time { Date }
import ./board { MovableTitle, OpenSlot }
import ./printing { Book, FeeStep, Printer, Reservation, Slot, Title }
import ./state { State }

// Day 0 is 2027-03-01, when a scene starts.
pub fn on_day(day: Int) -> Date { Date.from_day_number(20_878 + day) }

pub fn printer(name: Str = "Lakeside") -> Printer {
  Printer { name, bindings: [:paperback, :hardcover], min_quantity: 1_000, max_quantity: 50_000 }
}

// A slot that starts on that day and delivers ten days later. It costs 5,000, and
// releasing it costs 500 from five days before it starts.
pub fn reservation(day: Int, printer_id: Str = "lakeside") -> Reservation {
  Reservation {
    printer: printer_id,
    starts_on: on_day(day),
    delivers_on: on_day(day + 10),
    price: 5_000,
    cancellation_fees: [FeeStep { from: on_day(day - 5), fee: 500 }],
  }
}

// A paperback that suits `printer()`.
pub fn book(name: Str, ready: Int, deadline: Int) -> Book {
  Book {
    name,
    ready_on: on_day(ready),
    binding: :paperback,
    quantity: 5_000,
    deadline: on_day(deadline),
  }
}

pub fn open_slot(id: Str, day: Int, printer_id: Str = "lakeside") -> OpenSlot {
  OpenSlot { id, reservation: reservation(day, printer_id), printer: printer() }
}

// A title that's named by its id.
pub fn movable(id: Str, ready: Int, deadline: Int, slot: OpenSlot? = none) -> MovableTitle {
  MovableTitle { id, book: book(id, ready, deadline), booking: slot?.summary() }
}

// Algebra is in the slot "early", and the slot "late" is empty.
pub fn state_before_a_slip() -> State {
  var state = State {}
  state.printers.put("lakeside", printer())
  state.slots.put("early", Slot { reservation: reservation(9) })
  state.slots.put("late", Slot { reservation: reservation(19) })
  state.titles.put("algebra", Title {
    book: book("Algebra", ready: 4, deadline: 39),
    slot: "early",
  })

  state
}

// Algebra then needs the slot "late".
pub fn slip_algebra(edit state: State) {
  expect state.titles.update("algebra", title => title.book.ready_on = on_day(14))
}
