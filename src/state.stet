// The stored data, and the rules that every change to it has to follow.
import time { Date }
import server/saved_state { Tx }
import server/store
import ./cancellation
import ./policy { Policy }
import ./printing { Book, Misfit, Printer, Slot, Title }

// An editor's role is 0.
pub const manager_role = 1

// These keep a proposal within a few seconds. Slots that are past or released don't count, and nor
// do titles whose files have been sent.
pub const max_upcoming_slots = 2_000
pub const max_unsent_titles = 1_000

// These leave out the slots that have been released. They have day numbers, since a proof can't
// tell which rows are in a range of Dates.
pub data SlotIndexes { starts_on: store.Index<Int>, delivers_on: store.Index<Int> }

pub SlotIndexes is store.Indexes<Text, Slot> {
  fn add_keys(edit self, _id: Text, slot: Slot) {
    if slot.released is none {
      @starts_on.add(slot.reservation.starts_on.day_number())
      @delivers_on.add(slot.reservation.delivers_on.day_number())
    }
  }
}

pub data TitleIndexes { slot: store.Index<Text>, unsent: store.Index<Text> }

pub TitleIndexes is store.Indexes<Text, Title> {
  fn add_keys(edit self, id: Text, title: Title) {
    if title.files_sent_on is none { @unsent.add(id) }

    // The store refuses a change that would leave two titles in one slot.
    if title.slot is some(slot_id) { @slot.add_unique(slot_id) }
  }
}

pub type State {
  pub policy: Policy = Policy {},
  pub printers: store.Table<Text, Printer> = store.Table(),
  pub slots: store.Table<Text, Slot, store.InMemory, SlotIndexes> = store.Table(),
  pub titles: store.Table<Text, Title, store.InMemory, TitleIndexes> = store.Table(),
}

pub State is store.Tables

pub const database = saved_state.Database<State>.new()

// Returns the id of the title that's in the slot.
pub fn State.occupant(self, slot_id: Str) -> Text? {
  @titles.find(it => it.slot, slot_id).map(((id, _)) => id)
}

pub fn State.holds_sent_title(self, slot_id: Str) -> Bool {
  claim result == any id: Text {
    @titles.row(id) is some(title) and title.slot == slot_id and title.files_sent_on is not none
  }

  @titles
    .all_with_key(it => it.slot, slot_id)
    .values()
    .any(title => title.files_sent_on is not none)
}

pub fn State.booked_slot(self, slot_id: Str) -> Slot {
  @slots.get(slot_id) else panic("a slot that holds a title is never removed")
}

pub fn State.printer_of(self, slot: Slot) -> Printer {
  @printers.get(slot.reservation.printer) else panic("a printer is never removed")
}

// Returns why a title whose files haven't been sent no longer fits its slot.
pub fn State.problem_of(self, title: Title, today: Date) -> Misfit? {
  if title.files_sent_on is not none { return none }
  slot = @booked_slot(try title.slot)
  printing.misfit(title.book, slot.reservation, @printer_of(slot), today)
}

// This doesn't call `misfit`, so that a mistake there can't get past the rules below.
fn State.fits_its_slot(self, title: Title, today: Date) -> Bool {
  title.slot is some(slot_id)
    and @slots.get(slot_id) is some(slot)
    and @printers.get(slot.reservation.printer) is some(printer)
    and slot.released is none
    and today <= slot.reservation.starts_on
    and title.book.ready_on <= slot.reservation.starts_on
    and printer.bindings.has(title.book.binding)
    and printer.min_quantity <= title.book.quantity <= printer.max_quantity
}

pub fn State.pin_holds(self, title: Title, today: Date) -> Bool {
  claim result == (title.pinned and @fits_its_slot(title, today))

  title.pinned
    and title.slot is some(slot_id)
    and @slots.get(slot_id) is some(slot)
    and @printers.get(slot.reservation.printer) is some(printer)
    and slot.released is none
    and printing.misfit(title.book, slot.reservation, printer, today) is none
}

fn State.count_upcoming_slots(self, now: Moment) -> Int {
  @slots.all_by(it => it.starts_on).from(@policy.date_at(now).day_number()).count()
}

fn State.count_unsent_titles(self) -> Int { @titles.all_by(it => it.unsent).count() }

pub spec fn State.has_no_double_booking(self) -> Bool {
  every one: Text {
    every other: Text {
      if @titles.row(one)?.slot is some(slot_id) and @titles.row(other)?.slot == slot_id {
        one == other
      }
    }
  }
}

// A new server has no titles.
pub proof fn starts_with_no_double_booking(state: State) {
  require state.titles.size() == 0
  claim state.has_no_double_booking()
}

// The title can never move, and it isn't in a slot that it's ready for, at a printer that it suits.
// This doesn't call `misfit`, which the routes go by.
spec fn State.is_stranded(self, id: Text) -> Bool {
  @titles.row(id) is some(title)
    and title.files_sent_on is not none
    and not (@sent_slot(id) is some(slot)
      and @printers.row(slot.reservation.printer) is some(printer)
      and title.book.ready_on <= slot.reservation.starts_on
      and printer.bindings.has(title.book.binding)
      and printer.min_quantity <= title.book.quantity <= printer.max_quantity)
}

// The slot for which the title's files have been sent.
pub spec fn State.sent_slot(self, id: Text) -> Slot? {
  title = try @titles.row(id)
  if title.files_sent_on is none { none } else { @slots.row(try title.slot) }
}

pub State is saved_state.Stored {
  keeps_members = true

  fn rules(before: State, after: State, edit tx: Tx) {
    State { policy, printers, slots, titles } = after
    today = policy.date_at(tx.now)

    leaves_production_alone = policy == before.policy
      and printers.all_changes(before.printers, (_, _, _) => false)
      and slots.all_changes(before.slots, (_, _, _) => false)
      and titles.all_changes(before.titles, (_, was, now) => {
        was?.slot == now?.slot
          and was?.files_sent_on == now?.files_sent_on
          and (was?.pinned == true) == (now?.pinned == true)
          and (now is none or was?.late_day_cost == now?.late_day_cost)
      })

    kept_roles = tx.keeps_rule(
      "only a manager changes the policy, printers, slots, bookings and overrides",
      tx.role >= manager_role or leaves_production_alone,
    )
    proved require kept_roles

    kept_releases = tx.keeps_rule(
      "a release is final",
      slots.all_old_rows(before.slots, slot => slot.released is none),
    )
    proved require kept_releases

    fees_are_due = slots.all_changes(before.slots, (_, was, now) => {
      release = now?.released else return true
      agreed = was?.reservation else return false
      now?.reservation == agreed
        and release.on == today
        and release.fee == cancellation.fee_on(agreed, today)
    })

    kept_fees_are_due = tx.keeps_rule("a release records its day and that day's fee", fees_are_due)
    proved require kept_fees_are_due

    // This isn't a `where` on Reservation, since older slots may break it and still have to open.
    fees_apply = slots.all_changes(before.slots, (_, was, now) => {
      terms = now?.reservation else return true
      was?.reservation == terms
        or terms.cancellation_fees.all(step => cancellation.fee_on(terms, step.from) == step.fee)
    })

    kept_fees_apply = tx.keeps_rule("a fee that's entered is charged on its day", fees_apply)
    proved require kept_fees_apply

    bookings_fit = titles.all_changes(before.titles, (_, was, now) => {
      title = now else return true
      title.slot is none or was?.slot == title.slot or after.fits_its_slot(title, today)
    })

    kept_bookings_fit = tx.keeps_rule("a title is only put in a slot that it fits", bookings_fit)
    proved require kept_bookings_fit

    pinned_titles_stay = titles.all_changes(before.titles, (_, was, now) => {
      title = was else return true
      now?.slot == title.slot or not (title.pinned and before.fits_its_slot(title, today))
    })

    kept_pinned_titles_stay =
      tx.keeps_rule("a pinned title that fits its slot never leaves it", pinned_titles_stay)
    proved require kept_pinned_titles_stay

    pins_end = titles.all_changes(before.titles, (_, was, now) => {
      title = now else return true
      was?.slot == title.slot or not title.pinned
    })

    kept_pins_end = tx.keeps_rule("a pin ends when its title leaves the slot", pins_end)
    proved require kept_pins_end

    booked_slots_stay = slots.all_changes(before.slots, (id, _, now) => {
      (now is some(slot) and slot.released is none) or titles.count_by(it => it.slot, id) == 0
    })

    kept_booked_slots_stay =
      tx.keeps_rule("a slot isn't released or removed with a title in it", booked_slots_stay)
    proved require kept_booked_slots_stay

    // This doesn't call `prints_like`, which the route goes by.
    sent_titles_stay = titles.all_changes(before.titles, (_, was, now) => {
      sent = was else return true
      sent.files_sent_on is none
        or (now is some(title)
          and title.slot == sent.slot
          and title.files_sent_on == sent.files_sent_on
          and title.late_day_cost == sent.late_day_cost
          and title.book
            == Book { ..sent.book, name: title.book.name, deadline: title.book.deadline })
    })

    kept_sent_titles_stay =
      tx.keeps_rule("a title whose files have been sent never moves", sent_titles_stay)
    proved require kept_sent_titles_stay

    // This doesn't call `holds_sent_title`, which the route goes by.
    sent_slots_stay = slots.all_changes(before.slots, (id, was, now) => {
      agreed = was?.reservation else return true
      occupants = before.titles.all_with_key(it => it.slot, id).values()
      occupants.all(title => title.files_sent_on is none)
        or (now?.reservation.printer == agreed.printer
          and now?.reservation.starts_on == agreed.starts_on)
    })

    kept_sent_slots_stay =
      tx.keeps_rule("a slot keeps its printer and day once files have been sent", sent_slots_stay)
    proved require kept_sent_slots_stay

    // One slot without its printer would stop every proposal.
    printers_exist = printers.all_changes(before.printers, (_, _, now) => now is not none)
      and slots.all_new_values(
        before.slots,
        slot => slot.reservation.printer,
        id => printers.has(id),
      )

    kept_printers_exist =
      tx.keeps_rule("a slot's printer exists, and is never removed", printers_exist)
    proved require kept_printers_exist

    if not tx.skips_proof {
      // The unique index is this rule's guard, so it's also true of data older than the proof.
      proved require if before.has_no_double_booking() { after.has_no_double_booking() }

      // No change strands a title, unless its files had gone and its slot has passed.
      proved require every id: Text {
        if after.is_stranded(id) and not before.is_stranded(id) {
          before.sent_slot(id) is some(slot) and slot.reservation.starts_on < today
        }
      }
    }

    unsent = after.count_unsent_titles()
    tx.guard_rule(
      "there's a limit on unsent titles",
      unsent <= max_unsent_titles,
      message: "There are too many titles whose files haven't been sent.",
    )

    upcoming = after.count_upcoming_slots(tx.now)
    tx.guard_rule(
      "there's a limit on upcoming slots",
      upcoming <= max_upcoming_slots or upcoming <= before.count_upcoming_slots(tx.now),
      message: "There are too many upcoming slots.",
    )
  }
}
