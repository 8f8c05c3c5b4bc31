// Printers, the slots that are reserved at them, and the titles that go in those slots.
import json { Json }
import time { Date }

pub type Name = Text
  where not it.is_blank() and it.char_count() <= 200, "must be 1 to 200 characters"

pub type Amount = Decimal(2)
pub type Money = Amount where 0 <= it <= 10_000_000

// A charge is never 0, so no title is moved or left without a slot for nothing.
pub type Charge = Amount where 0 < it <= 1_000_000

pub type Quantity = Int where 1 <= it <= 100_000_000

pub type Binding = hardcover | paperback | spiral | saddle_stitch | loose_leaf
pub Binding is Json

pub type Bindings = List<Binding> where 1 <= it.size <= 5, "must list 1 to 5 bindings"

pub data Printer { name: Name, bindings: Bindings, min_quantity: Quantity, max_quantity: Quantity }
  where min_quantity <= max_quantity, "min_quantity can't be over max_quantity"

pub Printer is Json

// Releasing a slot costs `fee` from the day `from`, until a later step takes over.
pub data FeeStep { from: Date, fee: Money }

pub type FeeSteps = List<FeeStep>
  where it.size <= 20 and never_falls(it),
    "must be up to 20 steps, with one fee for a day and no fee below an earlier one"

fn never_falls(steps: [FeeStep]) -> Bool {
  steps.all(early => steps.all(late => early.from > late.from or early.fee <= late.fee))
}

// What the manager agreed with a printer. Files are due on `starts_on`, and the books reach the
// schools on `delivers_on`.
pub data Reservation {
  printer: Text,
  starts_on: Date,
  delivers_on: Date,
  price: Money,
  cancellation_fees: FeeSteps,
}
  where starts_on <= delivers_on, "delivers_on can't be before starts_on",
    cancellation_fees.all(step => step.from <= starts_on and step.fee <= price),
    "a cancellation fee can't begin after starts_on or be over the price"

pub Reservation is Json

pub data Release { on: Date, fee: Money }

pub data Slot { reservation: Reservation, released: Release? = none }

// What the editors say about a title. `deadline` is the day by which the schools need it.
pub data Book { name: Name, ready_on: Date, binding: Binding, quantity: Quantity, deadline: Date }
pub Book is Json

// Whether two books would make the same print job.
pub fn Book.prints_like(self, other: Book) -> Bool {
  @ready_on == other.ready_on and @binding == other.binding and @quantity == other.quantity
}

pub data Title {
  book: Book,
  slot: Text? = none,
  files_sent_on: Date? = none,
  late_day_cost: Charge? = none,  // In place of the policy's
  pinned: Bool = false,
}
  where files_sent_on is none or slot is not none,
    not pinned or (slot is not none and files_sent_on is none)

pub type Misfit = slot_passed | not_ready | wrong_binding | wrong_quantity
pub Misfit is Json

// Returns why the book can't be printed in the slot, or none if it can.
pub fn misfit(book: Book, reservation: Reservation, printer: Printer, today: Date) -> Misfit? {
  if reservation.starts_on < today { return :slot_passed }
  if reservation.starts_on < book.ready_on { return :not_ready }
  if not printer.bindings.has(book.binding) { return :wrong_binding }
  if not (printer.min_quantity <= book.quantity <= printer.max_quantity) { return :wrong_quantity }
  none
}
