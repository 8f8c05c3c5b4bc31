// Putting a title in a slot by hand, as for the bookings that the publisher starts with, and fixing
// it there by sending its files.
import error
import json { Json }
import time { Date }
import server/http { Request, Response }
import server/verbs { Verbs }
import ./accounts { Manager }
import ./printing { Book, Slot, Title }
import ./state { database, State }

pub fn add_routes(edit router: http.Router<Text>) {
  router.write("PUT /titles/:id/slot", book_slot)
  router.write("DELETE /titles/:id/slot", give_up_slot)
  router.write("POST /titles/:id/files-sent", record_files_sent)
}

data Booking is Json { slot: Text }

fn book_slot(caller: Manager, request: Request, id: Str, booking: Booking) -> Response {
  database.write(request, caller, (state, tx) => {
    if state.occupant(booking.slot) is some(other) and other != id {
      fail error.conflict("The slot holds another title.", code: "slot_taken")
    }

    move_title(edit state, id, booking.slot, state.policy.date_at(tx.now))
    http.empty(204)
  })
}

fn give_up_slot(caller: Manager, request: Request, id: Str) -> Response {
  database.write(request, caller, (state, tx) => {
    move_title(edit state, id, none, state.policy.date_at(tx.now))
    http.empty(204)
  })
}

fn record_files_sent(caller: Manager, request: Request, id: Str) -> Response {
  database.write(request, caller, (state, tx) => {
    var title = find_unsent(state, id)
    slot = find_slot_of(state, title)

    // The files may have gone in time and only be recorded now, so a slot that has passed will do.
    check_fit(state, title.book, slot, slot.reservation.starts_on)
    title.pinned = false
    title.files_sent_on = state.policy.date_at(tx.now)
    state.titles.put(id, title)
    http.empty(204)
  })
}

// The title's files haven't been sent, and it goes to no slot, or to a reserved one that it fits.
// If its pin holds, it only goes to the slot that it has.
pub spec fn can_move(state: State, id: Str, to: Text?, today: Date) -> Bool {
  state.titles.row(id) is some(title)
    and title.files_sent_on is none
    and (to == title.slot or not state.pin_holds(title, today))
    and if to is some(slot_id) {
      state.slots.row(slot_id) is some(slot)
        and state.printers.row(slot.reservation.printer) is some(printer)
        and slot.released is none
        and printing.misfit(title.book, slot.reservation, printer, today) is none
    }
}

// A title that leaves its slot loses its pin, and nothing else.
pub spec fn is_put_in(before: Title?, after: Title?, to: Text?) -> Bool {
  before is some(was)
    and was.files_sent_on is none
    and after == Title { ..was, slot: to, pinned: was.pinned and to == was.slot }
}

// This doesn't look at who else is in the slot, so that one change can swap two titles. The store
// refuses a change that ends with two in one slot.
pub fn move_title(edit state: State, id: Str, to: Text?, today: Date) {
  claim succeeds == can_move(old state, id, to, today)
  claim if succeeds {
    is_put_in((old state).titles.row(id), state.titles.row(id), to)
  }

  claim state.titles.differs_only_at((old state).titles, id)
  claim identical(state, State { ..old state, titles: state.titles })

  var title = find_unsent(state, id)
  if to is some(slot_id) {
    slot = state.slots.get(slot_id)
      else fail error.bad_request("There's no such slot.", code: "unknown_slot")
    check_fit(state, title.book, slot, today)
  }

  if to != title.slot {
    if state.pin_holds(title, today) {
      fail error.conflict("The title is pinned in its slot.", code: "pinned")
    }

    title.pinned = false
  }

  title.slot = to
  state.titles.put(id, title)
}

pub fn find_unsent(state: State, id: Str) -> Title {
  title = error.found(state.titles.get(id))
  if title.files_sent_on is not none {
    fail error.conflict("The title's files have been sent.", code: "files_sent")
  }

  title
}

pub fn find_slot_of(state: State, title: Title) -> Slot {
  state.booked_slot(title.slot else fail error.conflict("The title has no slot.", code: "no_slot"))
}

pub fn check_fit(state: State, book: Book, slot: Slot, today: Date) {
  if slot.released is not none {
    fail error.conflict("The slot has been released.", code: "released")
  }

  if printing.misfit(book, slot.reservation, state.printer_of(slot), today) is some(misfit) {
    fail match misfit {
      :slot_passed => error.conflict("The slot's day has passed.", code: "slot_passed")
      :not_ready => error.conflict("The title isn't ready in time.", code: "not_ready")
      :wrong_binding => error.conflict("The printer doesn't do the binding.", code: "wrong_binding")
      :wrong_quantity =>
        error.conflict("The printer doesn't do the quantity.", code: "wrong_quantity")
    }
  }
}
