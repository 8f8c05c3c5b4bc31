// The rules that every change to the stored data has to follow. `rules` lists them, each with the
// number of the rule in NOTES.md that it serves. Their functions follow in the same order, and are
// inline so that they're proved at each route.
part of state

// These keep a proposal within a few seconds. Slots that are past or released don't count, and nor
// do titles whose files have been sent.
pub const max_upcoming_slots = 2_000
pub const max_unsent_titles = 1_000

pub State is saved_state.Stored {
  keeps_members = true

  fn rules(before: State, after: State, edit tx: Tx) {
    today = after.policy.date_at(tx.now)

    // These are proved of every route, and are also checked as each change is saved.
    keep_production_to_managers(before, after, edit tx)            // Rule 1
    keep_releases_final(before, after, edit tx)                    // Rule 2
    keep_releases_dated_and_priced(before, after, today, edit tx)  // Rule 2
    keep_fees_chargeable(before, after, edit tx)                   // Rule 3
    keep_new_bookings_fitting(before, after, today, edit tx)       // Rule 4
    keep_pinned_titles_in_place(before, after, today, edit tx)     // Rule 5
    keep_pins_from_following(before, after, edit tx)               // Rule 5
    keep_booked_slots_reserved(before, after, edit tx)             // Rule 6
    keep_sent_titles_in_place(before, after, edit tx)              // Rule 7
    keep_sent_slots_in_place(before, after, edit tx)               // Rule 7
    keep_printers_for_slots(before, after, edit tx)                // Rule 8

    // These two are about every stored title, so they're proved and never run. `skips_proof` leaves
    // out the tests that break rules on purpose, and package.stet forbids any route to set it.
    if not tx.skips_proof {
      proved require strands_no_title(before, after, today)                               // Rule 7
      proved require if before.has_no_double_booking() { after.has_no_double_booking() }  // Rule 9
    }

    // These are only checked. A request that would break one gets 409.
    limit_unsent_titles(after, edit tx)
    limit_upcoming_slots(before, after, edit tx)
  }
}

inline fn keep_production_to_managers(before: State, after: State, edit tx: Tx) {
  leaves_production_alone = after.policy == before.policy
    and after.printers.all_changes(before.printers, (_, _, _) => false)
    and after.slots.all_changes(before.slots, (_, _, _) => false)
    and after.titles.all_changes(before.titles, (_, was, now) => {
      was?.slot == now?.slot
        and was?.files_sent_on == now?.files_sent_on
        and (was?.pinned == true) == (now?.pinned == true)
        and (now is none or was?.late_day_cost == now?.late_day_cost)
    })

  kept = tx.keeps_rule(
    "only a manager changes the policy, printers, slots, bookings and overrides",
    tx.role >= manager_role or leaves_production_alone,
  )
  proved require kept
}

inline fn keep_releases_final(before: State, after: State, edit tx: Tx) {
  holds = after.slots.all_old_rows(before.slots, slot => slot.released is none)

  kept = tx.keeps_rule("a release is final", holds)
  proved require kept
}

inline fn keep_releases_dated_and_priced(before: State, after: State, today: Date, edit tx: Tx) {
  holds = after.slots.all_changes(before.slots, (_, was, now) => {
    release = now?.released else return true
    agreed = was?.reservation else return false
    now?.reservation == agreed
      and release.on == today
      and release.fee == cancellation.fee_on(agreed, today)
  })

  kept = tx.keeps_rule("a release records its day and that day's fee", holds)
  proved require kept
}

// This isn't a `where` on Reservation, since older slots may break it and still have to open.
inline fn keep_fees_chargeable(before: State, after: State, edit tx: Tx) {
  holds = after.slots.all_changes(before.slots, (_, was, now) => {
    terms = now?.reservation else return true
    was?.reservation == terms
      or terms.cancellation_fees.all(step => cancellation.fee_on(terms, step.from) == step.fee)
  })

  kept = tx.keeps_rule("a fee that's entered is charged on its day", holds)
  proved require kept
}

inline fn keep_new_bookings_fitting(before: State, after: State, today: Date, edit tx: Tx) {
  holds = after.titles.all_changes(before.titles, (_, was, now) => {
    title = now else return true
    title.slot is none or was?.slot == title.slot or after.fits_its_slot(title, today)
  })

  kept = tx.keeps_rule("a title is only put in a slot that it fits", holds)
  proved require kept
}

// This doesn't call `misfit`, so that a mistake there can't get past the rules.
fn State.fits_its_slot(self, title: Title, today: Date) -> Bool {
  title.slot is some(slot_id)
    and @slots.get(slot_id) is some(slot)
    and @printers.get(slot.reservation.printer) is some(printer)
    and slot.released is none
    and today <= slot.reservation.starts_on
    and title.book.ready_on <= slot.reservation.starts_on
    and printer.bindings.has(title.book.binding)
    and printer.min_quantity <= title.book.quantity <= printer.max_quantity
}

inline fn keep_pinned_titles_in_place(before: State, after: State, today: Date, edit tx: Tx) {
  holds = after.titles.all_changes(before.titles, (_, was, now) => {
    title = was else return true
    now?.slot == title.slot or not (title.pinned and before.fits_its_slot(title, today))
  })

  kept = tx.keeps_rule("a pinned title that fits its slot never leaves it", holds)
  proved require kept
}

inline fn keep_pins_from_following(before: State, after: State, edit tx: Tx) {
  holds = after.titles.all_changes(before.titles, (_, was, now) => {
    title = now else return true
    was?.slot == title.slot or not title.pinned
  })

  kept = tx.keeps_rule("a pin ends when its title leaves the slot", holds)
  proved require kept
}

inline fn keep_booked_slots_reserved(before: State, after: State, edit tx: Tx) {
  holds = after.slots.all_changes(before.slots, (id, _, now) => {
    (now is some(slot) and slot.released is none) or after.titles.count_by(it => it.slot, id) == 0
  })

  kept = tx.keeps_rule("a slot isn't released or removed with a title in it", holds)
  proved require kept
}

// This doesn't call `prints_like`, which the route goes by.
inline fn keep_sent_titles_in_place(before: State, after: State, edit tx: Tx) {
  holds = after.titles.all_changes(before.titles, (_, was, now) => {
    sent = was else return true
    sent.files_sent_on is none
      or (now is some(title)
        and title.slot == sent.slot
        and title.files_sent_on == sent.files_sent_on
        and title.late_day_cost == sent.late_day_cost
        and title.book
          == Book { ..sent.book, name: title.book.name, deadline: title.book.deadline })
  })

  kept = tx.keeps_rule("a title whose files have been sent never moves", holds)
  proved require kept
}

// This doesn't call `holds_sent_title`, which the route goes by.
inline fn keep_sent_slots_in_place(before: State, after: State, edit tx: Tx) {
  holds = after.slots.all_changes(before.slots, (id, was, now) => {
    agreed = was?.reservation else return true
    occupants = before.titles.all_with_key(it => it.slot, id).values()
    occupants.all(title => title.files_sent_on is none)
      or (now?.reservation.printer == agreed.printer
        and now?.reservation.starts_on == agreed.starts_on)
  })

  kept = tx.keeps_rule("a slot keeps its printer and day once files have been sent", holds)
  proved require kept
}

// One slot without its printer would stop every proposal.
inline fn keep_printers_for_slots(before: State, after: State, edit tx: Tx) {
  holds = after.printers.all_changes(before.printers, (_, _, now) => now is not none)
    and after.slots.all_new_values(
      before.slots,
      slot => slot.reservation.printer,
      id => after.printers.has(id),
    )

  kept = tx.keeps_rule("a slot's printer exists, and is never removed", holds)
  proved require kept
}

// No change strands a title, unless its files had gone and its slot has passed.
spec fn strands_no_title(before: State, after: State, today: Date) -> Bool {
  every id: Text {
    if after.is_stranded(id) and not before.is_stranded(id) {
      before.sent_slot(id) is some(slot) and slot.reservation.starts_on < today
    }
  }
}

// The title can never move, and it isn't in a slot that it's ready for, at a printer that it suits.
// This doesn't call `misfit`, which the routes go by.
spec fn State.is_stranded(self, id: Text) -> Bool {
  @titles.row(id) is some(title)
    and title.files_sent_on is not none
    and not (@sent_slot(id) is some(slot)
      and @printers.row(slot.reservation.printer) is some(printer)
      and title.book.ready_on <= slot.reservation.starts_on
      and printer.bindings.has(title.book.binding)
      and printer.min_quantity <= title.book.quantity <= printer.max_quantity)
}

// The unique index on a title's slot is this rule's guard, so it's also true of data that's older
// than the proof.
pub spec fn State.has_no_double_booking(self) -> Bool {
  every one: Text {
    every other: Text {
      if @titles.row(one)?.slot is some(slot_id) and @titles.row(other)?.slot == slot_id {
        one == other
      }
    }
  }
}

// A new server has no titles.
pub proof fn starts_with_no_double_booking(state: State) {
  require state.titles.size() == 0
  claim state.has_no_double_booking()
}

fn limit_unsent_titles(after: State, edit tx: Tx) {
  tx.guard_rule(
    "there's a limit on unsent titles",
    after.count_unsent_titles() <= max_unsent_titles,
    message: "There are too many titles whose files haven't been sent.",
  )
}

fn limit_upcoming_slots(before: State, after: State, edit tx: Tx) {
  upcoming = after.count_upcoming_slots(tx.now)
  tx.guard_rule(
    "there's a limit on upcoming slots",
    upcoming <= max_upcoming_slots or upcoming <= before.count_upcoming_slots(tx.now),
    message: "There are too many upcoming slots.",
  )
}

fn State.count_upcoming_slots(self, now: Moment) -> Int {
  @slots.all_by(it => it.starts_on).from(@policy.date_at(now).day_number()).count()
}

fn State.count_unsent_titles(self) -> Int { @titles.all_by(it => it.unsent).count() }
