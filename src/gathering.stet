// Gathers the stored titles and slots into the board that the solver is given.
import time { Date }
import ./board { Board, LateSentTitle, MovableTitle, OpenSlot, SlotSummary }
import ./state { State }

pub fn board_at(state: State, now: Moment) -> Board {
  claim result.today == state.policy.date_at(now) and is_board_of(state, result)

  today = state.policy.date_at(now)
  Board(
    today,
    state.policy,
    movable_titles(state, today),
    open_slots(state, today),
    late_sent_titles(state, today),
  )
}

pub spec fn is_board_of(state: State, board: Board) -> Bool {
  board.policy == state.policy
    and are_the_unsent_titles(state, board.today, board.titles)
    and are_the_open_slots(state, board.today, board.slots)
    and are_the_late_sent_titles(state, board.today, board.late_sent)
}

// Every title whose files haven't been sent and no other, each as it's stored.
spec fn are_the_unsent_titles(state: State, today: Date, titles: [MovableTitle]) -> Bool {
  (every id: Text {
    if is_unsent(state, id) {
      any title in titles { title.id == id }
    }
  })
    and every title in titles {
      is_unsent(state, title.id) and is_stored_title(state, today, title)
    }
}

spec fn is_unsent(state: State, id: Text) -> Bool {
  state.titles.row(id) is some(title) and title.files_sent_on is none
}

spec fn is_stored_title(state: State, today: Date, title: MovableTitle) -> Bool {
  state.titles.row(title.id) is some(stored)
    and title.book == stored.book
    and title.late_day_cost == stored.late_day_cost
    and title.problem == state.problem_of(stored, today)
    and title.pin_holds == state.pin_holds(stored, today)
    and title.booking?.slot == stored.slot
    and if title.booking is some(booking) {
      state.slots.row(booking.slot) is some(slot)
        and booking.printer == slot.reservation.printer
        and booking.starts_on == slot.reservation.starts_on
        and booking.delivers_on == slot.reservation.delivers_on
    }
}

// Every open slot and no other, each with its stored terms and printer.
spec fn are_the_open_slots(state: State, today: Date, slots: [OpenSlot]) -> Bool {
  (every id: Text {
    if is_open(state, today, id) {
      any slot in slots { slot.id == id }
    }
  })
    and every slot in slots {
      is_open(state, today, slot.id) and is_stored_slot(state, slot)
    }
}

spec fn is_open(state: State, today: Date, id: Text) -> Bool {
  is_upcoming(state, today, id) and every title_id: Text {
    if state.titles.row(title_id)?.slot == id { is_unsent(state, title_id) }
  }
}

spec fn is_upcoming(state: State, today: Date, id: Text) -> Bool {
  state.slots.row(id) is some(slot)
    and slot.released is none
    and today <= slot.reservation.starts_on
}

spec fn is_stored_slot(state: State, slot: OpenSlot) -> Bool {
  state.slots.row(slot.id)?.reservation == slot.reservation
    and state.printers.row(slot.reservation.printer) == slot.printer
}

// Every sent title that will be late, through the day that it's delivered, and no other.
spec fn are_the_late_sent_titles(state: State, today: Date, titles: [LateSentTitle]) -> Bool {
  (every id: Text {
    if is_sent_and_late(state, id)
        and state.titles.row(id)?.slot is some(slot_id)
        and is_undelivered(state, today, slot_id) {
      any title in titles { title.id == id }
    }
  })
    and every title in titles {
      is_sent_and_late(state, title.id)
        and is_undelivered(state, today, title.slot)
        and is_stored_lateness(state, title)
    }
}

spec fn is_sent_and_late(state: State, id: Text) -> Bool {
  state.titles.row(id) is some(title)
    and state.sent_slot(id) is some(slot)
    and title.book.deadline < slot.reservation.delivers_on
}

spec fn is_undelivered(state: State, today: Date, id: Text) -> Bool {
  state.slots.row(id) is some(slot)
    and slot.released is none
    and today <= slot.reservation.delivers_on
}

spec fn is_stored_lateness(state: State, title: LateSentTitle) -> Bool {
  state.titles.row(title.id) is some(stored)
    and state.slots.row(title.slot) is some(slot)
    and stored.slot == title.slot
    and title.name == stored.book.name
    and title.days_late
      == slot.reservation.delivers_on.day_number() - stored.book.deadline.day_number()
}

// Here and below, the rows are read into a Map, which is how the proof knows that none comes twice.
fn movable_titles(state: State, today: Date) -> List<MovableTitle> {
  claim are_the_unsent_titles(state, today, result)
  claim result.all_distinct(title => title.id)

  state.titles.all_by(it => it.unsent).to_map().map((id, title) => {
    booking =
      title.slot.map(slot_id => SlotSummary.of(slot_id, state.booked_slot(slot_id).reservation))
    MovableTitle {
      id,
      book: title.book,
      booking,
      problem: state.problem_of(title, today),
      late_day_cost: title.late_day_cost,
      pin_holds: state.pin_holds(title, today),
    }
  })
}

fn open_slots(state: State, today: Date) -> List<OpenSlot> {
  claim are_the_open_slots(state, today, result)
  claim result.all_distinct(slot => slot.id)

  upcoming_slots(state, today).filter(slot => not state.holds_sent_title(slot.id))
}

fn upcoming_slots(state: State, today: Date) -> List<OpenSlot> {
  claim every id: Text {
    if is_upcoming(state, today, id) {
      any slot in result { slot.id == id }
    }
  }

  claim every slot in result {
    is_upcoming(state, today, slot.id) and is_stored_slot(state, slot)
  }

  claim result.all_distinct(slot => slot.id)

  rows = state.slots.all_by(it => it.starts_on).from(today.day_number()).to_map()
  prove every id, slot in rows { state.slots.row(id) == slot }
  prove every id, _ in rows { is_upcoming(state, today, id) }
  prove every id: Text {
    if is_upcoming(state, today, id) { rows.has(id) }
  }

  rows.map((id, slot) => {
    OpenSlot { id, reservation: slot.reservation, printer: state.printer_of(slot) }
  })
}

// This starts from the slots that are yet to deliver, since the sent titles pile up over the years.
fn late_sent_titles(state: State, today: Date) -> List<LateSentTitle> {
  claim are_the_late_sent_titles(state, today, result)

  undelivered_slots(state, today).filter_map(slot_id => late_sent_title_in(state, slot_id))
}

fn undelivered_slots(state: State, today: Date) -> List<Text> {
  claim every id: Text { result.has(id) == is_undelivered(state, today, id) }

  state.slots.all_by(it => it.delivers_on).from(today.day_number()).keys()
}

fn late_sent_title_in(state: State, slot_id: Text) -> LateSentTitle? {
  claim if result is some(title) {
    title.slot == slot_id and is_sent_and_late(state, title.id) and is_stored_lateness(state, title)
  }

  claim every id: Text {
    if is_sent_and_late(state, id) and state.titles.row(id)?.slot == slot_id { result?.id == id }
  }

  (id, title) = try state.titles.find(it => it.slot, slot_id)
  delivers_on = state.booked_slot(slot_id).reservation.delivers_on
  days_late = delivers_on.day_number() - title.book.deadline.day_number()
  if title.files_sent_on is none or days_late <= 0 { return none }
  LateSentTitle { id, name: title.book.name, slot: slot_id, days_late }
}
