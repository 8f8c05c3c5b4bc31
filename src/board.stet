// The titles that may move and the slots that they may take, and what each way of assigning them
// costs. Costs are in cents.
import json { Json }
import time { Date }
import ./cancellation
import ./matching { Picks }
import ./policy { Policy }
import ./printing { Book, Charge, Misfit, Money, Printer, Reservation }

// A slot's id, printer and days, whether or not a title is booked in it.
pub data SlotSummary { slot: Text, printer: Text, starts_on: Date, delivers_on: Date }
pub SlotSummary is Json

pub fn SlotSummary.of(slot: Str, reservation: Reservation) -> SlotSummary {
  Reservation { printer, starts_on, delivers_on, .. } = reservation
  SlotSummary { slot, printer, starts_on, delivers_on }
}

// The slot of its `booking` isn't on the board if it has passed.
pub data MovableTitle {
  id: Text,
  book: Book,
  booking: SlotSummary?,
  problem: Misfit? = none,  // Why it no longer fits that slot. This is only shown.
  late_day_cost: Charge? = none,
  pin_holds: Bool = false,  // It's pinned in a slot that it fits, so it stays there for now.
} where not pin_holds or booking is not none

// A title whose files have been sent, and whose books are yet to arrive, after its deadline.
pub data LateSentTitle { id: Text, name: Text, slot: Text, days_late: Int }

pub data OpenSlot { id: Text, reservation: Reservation, printer: Printer }

pub fn OpenSlot.summary(self) -> SlotSummary { SlotSummary.of(@id, @reservation) }

pub fn MovableTitle.can_take(self, slot: OpenSlot, today: Date) -> Bool {
  printing.misfit(@book, slot.reservation, slot.printer, today) is none
}

// An assignment is a `Picks`, with the position of each title's slot.
pub type Board {
  pub readonly today: Date,
  pub readonly policy: Policy,
  pub readonly titles: List<MovableTitle>,
  pub readonly slots: List<OpenSlot>,
  pub readonly late_sent: List<LateSentTitle>,  // These are only shown, and cost nothing.
  pub readonly new_slot_price: Money,  // An estimate, for each title that's left without a slot
}
  claim @titles.all_distinct(title => title.id), @slots.all_distinct(slot => slot.id)

  // A new slot never looks cheaper than a reserved one that a title could take.
  claim every slot in @slots {
    every title in @titles {
      if title.can_take(slot, @today) { slot.reservation.price <= @new_slot_price }
    }
  }

pub fn Board.new(
  today: Date,
  take policy: Policy,
  take titles: List<MovableTitle>,
  take slots: List<OpenSlot>,
  take late_sent: List<LateSentTitle> = [],
) -> Board {
  proved require titles.all_distinct(title => title.id), slots.all_distinct(slot => slot.id)

  new_slot_price = highest_usable_price(today, titles, slots)
  Board { today, policy, titles, slots, late_sent, new_slot_price }
}

pub fn Board.without_pins(self) -> Board {
  Board { ..self, titles: @titles.map(title => MovableTitle { ..title, pin_holds: false }) }
}

fn highest_usable_price(today: Date, titles: [MovableTitle], slots: [OpenSlot]) -> Money {
  var highest: Money = 0
  for slot in slots {
    if slot.reservation.price > highest and titles.any(title => title.can_take(slot, today)) {
      highest = slot.reservation.price
    }
  }

  highest
}

// The id of the slot that's picked, if one is.
pub spec fn Board.slot_id(self, pick: Size?) -> Text? {
  if pick is some(at) and at < @slots.size { @slots[at].id } else { none }
}

// For a title with no slot, this is an estimate.
pub fn Board.days_late(self, title: MovableTitle, pick: Size?) -> Int {
  delivery = if pick is some(at) {
    @slots[at].reservation.delivers_on.day_number()
  } else {
    max(@today.day_number(), title.book.ready_on.day_number()) + @policy.rebooking_days
  }

  max(delivery - title.book.deadline.day_number(), 0)
}

fn Board.lateness(self, title: MovableTitle, pick: Size?) -> Int {
  @days_late(title, pick) * (title.late_day_cost else @policy.late_day_cost).units
}

fn Board.disruption(self, title: MovableTitle, pick: Size?) -> Int {
  booking = title.booking else return 0
  if pick is some(at) and @slots[at].id == booking.slot { return 0 }
  if pick is some(at) and @slots[at].reservation.printer == booking.printer {
    return @policy.move_cost.units
  }

  @policy.move_cost.units + @policy.printer_change_cost.units
}

fn Board.rebooking(self, pick: Size?) -> Int {
  if pick is none { @policy.rebooking_cost.units + @new_slot_price.units } else { 0 }
}

fn Board.printing(self, pick: Size?) -> Int {
  if pick is some(at) { @slots[at].reservation.price.units } else { 0 }
}

pub fn Board.title_cost(self, title: MovableTitle, pick: Size?) -> Int {
  @printing(pick) + @lateness(title, pick) + @disruption(title, pick) + @rebooking(pick)
}

// What the slot costs if it's left empty.
pub fn Board.waste(self, slot: OpenSlot) -> Int {
  cancellation.fee_on(slot.reservation, @today).units
}

pub data Cost {
  printing: Int = 0,
  lateness: Int = 0,
  disruption: Int = 0,
  rebooking: Int = 0,
  waste: Int = 0,
}

pub fn Cost.total(self) -> Int { @printing + @lateness + @disruption + @rebooking + @waste }

pub spec fn Board.total_cost(self, picks: [Size?]) -> Int {
  range_list(0, @titles.size).sum(row => @title_cost(@titles[row], picks[row]))
    + range_list(0, @slots.size).sum(at => if picks.has(at) { 0 } else { @waste(@slots[at]) })
}

// What the printers are paid: the price of each slot that's used, and today's fee for each other.
spec fn Board.money_paid(self, picks: [Size?]) -> Int {
  range_list(0, @titles.size).sum(row => {
    if picks[row] is some(at) { @slots[at].reservation.price.units } else { 0 }
  })
    + range_list(0, @slots.size).sum(at => {
      if picks.has(at) { 0 } else { cancellation.fee_on(@slots[at].reservation, @today).units }
    })
}

pub fn Board.cost_of(self, picks: Picks) -> Cost {
  claim result.total() == @total_cost(picks)

  // No money is left out of the total, so spending more can't pass for a saving.
  claim result.total()
    == @money_paid(picks) + result.lateness + result.disruption + result.rebooking

  var cost = Cost {}
  for row, title in @titles {
    cost.printing += @printing(picks[row])
    cost.lateness += @lateness(title, picks[row])
    cost.disruption += @disruption(title, picks[row])
    cost.rebooking += @rebooking(picks[row])
  }

  for at, slot in @slots {
    if not picks.has(at) { cost.waste += @waste(slot) }
  }

  cost
}
