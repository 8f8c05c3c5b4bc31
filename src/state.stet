// The stored data. state_rules.stet has the rules that every change to it has to follow.
part state_rules

import time { Date }
import server/saved_state { Tx }
import server/store
import ./cancellation
import ./policy { Policy }
import ./printing { Book, Misfit, Printer, Slot, Title }

// An editor's role is 0.
pub const manager_role = 1

// These leave out the slots that have been released. They have day numbers, since a proof can't
// tell which rows are in a range of Dates.
pub data SlotIndexes { starts_on: store.Index<Int>, delivers_on: store.Index<Int> }

pub SlotIndexes is store.Indexes<Text, Slot> {
  fn add_keys(edit self, _id: Text, slot: Slot) {
    if slot.released is none {
      @starts_on.add(slot.reservation.starts_on.day_number())
      @delivers_on.add(slot.reservation.delivers_on.day_number())
    }
  }
}

pub data TitleIndexes { slot: store.Index<Text>, unsent: store.Index<Text> }

pub TitleIndexes is store.Indexes<Text, Title> {
  fn add_keys(edit self, id: Text, title: Title) {
    if title.files_sent_on is none { @unsent.add(id) }

    // The store refuses a change that would leave two titles in one slot.
    if title.slot is some(slot_id) { @slot.add_unique(slot_id) }
  }
}

pub type State {
  pub policy: Policy = Policy {},
  pub printers: store.Table<Text, Printer> = store.Table(),
  pub slots: store.Table<Text, Slot, store.InMemory, SlotIndexes> = store.Table(),
  pub titles: store.Table<Text, Title, store.InMemory, TitleIndexes> = store.Table(),
}

pub State is store.Tables

pub const database = saved_state.Database<State>.new()

// Returns the id of the title that's in the slot.
pub fn State.occupant(self, slot_id: Str) -> Text? {
  @titles.find(it => it.slot, slot_id).map(((id, _)) => id)
}

pub fn State.holds_sent_title(self, slot_id: Str) -> Bool {
  claim result == any id: Text {
    @titles.row(id) is some(title) and title.slot == slot_id and title.files_sent_on is not none
  }

  @titles
    .all_with_key(it => it.slot, slot_id)
    .values()
    .any(title => title.files_sent_on is not none)
}

pub fn State.booked_slot(self, slot_id: Str) -> Slot {
  @slots.get(slot_id) else panic("a slot that holds a title is never removed")
}

pub fn State.printer_of(self, slot: Slot) -> Printer {
  @printers.get(slot.reservation.printer) else panic("a printer is never removed")
}

// Returns why a title whose files haven't been sent no longer fits its slot.
pub fn State.problem_of(self, title: Title, today: Date) -> Misfit? {
  if title.files_sent_on is not none { return none }
  slot = @booked_slot(try title.slot)
  printing.misfit(title.book, slot.reservation, @printer_of(slot), today)
}

pub fn State.pin_holds(self, title: Title, today: Date) -> Bool {
  claim result == (title.pinned and @fits_its_slot(title, today))

  title.pinned
    and title.slot is some(slot_id)
    and @slots.get(slot_id) is some(slot)
    and @printers.get(slot.reservation.printer) is some(printer)
    and slot.released is none
    and printing.misfit(title.book, slot.reservation, printer, today) is none
}

// The slot for which the title's files have been sent.
pub spec fn State.sent_slot(self, id: Text) -> Slot? {
  title = try @titles.row(id)
  if title.files_sent_on is none { none } else { @slots.row(try title.slot) }
}
