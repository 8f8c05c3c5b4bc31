import ./exchanges
import ./policy { Policy }
import ./random_boards { random_board }
import ./samples { on_day, movable, open_slot }

// The model follows the words of SPEC.md and README.md, and calls none of the program's functions.

fn model_fits(title: MovableTitle, slot: OpenSlot) -> Bool {
  title.book.ready_on <= slot.reservation.starts_on
    and slot.printer.bindings.any(binding => binding == title.book.binding)
    and slot.printer.min_quantity <= title.book.quantity <= slot.printer.max_quantity
}

// Lists every workable assignment of the first `count` titles.
fn model_assignments(board: Board, count: Int) -> List<Picks> {
  if count == 0 { return [[]] }
  var all = List<Picks>()
  for earlier in model_assignments(board, count - 1) {
    all.push(earlier + [none])
    for at, slot in board.slots {
      if model_fits(board.titles[count - 1], slot) and not earlier.has(at) {
        all.push(earlier + [at])
      }
    }
  }

  all
}

fn model_cost(board: Board, picks: Picks) -> Cost {
  Policy { late_day_cost, move_cost, printer_change_cost, rebooking_cost, rebooking_days, .. } =
    board.policy
  usable = board.slots.filter(slot => board.titles.any(title => model_fits(title, slot)))
  dearest = usable.map(slot => slot.reservation.price.units).max() else 0
  var cost = Cost {}
  for row, title in board.titles {
    slot = picks[row].map(at => board.slots[at])
    waits = [board.today, title.book.ready_on]
    delivery = slot?.reservation.delivers_on
      else waits.max()?.plus_days(rebooking_days)
      else panic("no date")
    if delivery > title.book.deadline {
      each_day = title.late_day_cost else late_day_cost
      cost.lateness += each_day.units * (title.book.deadline.through(delivery).size - 1)
    }

    match slot {
      some(used) => cost.printing += used.reservation.price.units
      none => cost.rebooking += rebooking_cost.units + dearest
    }

    if title.booking is some(booking) {
      if slot?.id != booking.slot { cost.disruption += move_cost.units }
      if slot?.reservation.printer != booking.printer {
        cost.disruption += printer_change_cost.units
      }
    }
  }

  for at, slot in board.slots {
    if picks.has(at) { continue }
    begun = slot.reservation.cancellation_fees.filter(step => step.from <= board.today)
    is_forfeit = slot.reservation.starts_on == board.today
    cost.waste += if is_forfeit {
      slot.reservation.price.units
    } else {
      begun.map(step => step.fee.units).max() else 0
    }
  }

  cost
}

fn moves_nothing(board: Board, picks: Picks) -> Bool {
  picks.map(pick => pick.map(at => board.slots[at].id))
    == board.titles.map(title => title.booking?.slot)
}

fn model_keeps_pins(board: Board, picks: Picks) -> Bool {
  for row, title in board.titles {
    slot = picks[row].map(at => board.slots[at].id)
    if title.pin_holds and slot != title.booking?.slot { return false }
  }

  true
}

test "a plan is the cheapest that keeps the pins, and is the current one on a tie" (seed: u64) {
  board = random_board(seed)
  made = plan(board)
  workable = model_assignments(board, board.titles.size)
  permitted = workable.filter(picks => model_keeps_pins(board, picks))
  expect permitted.has(made.picks) and made.cost == model_cost(board, made.picks)
  expect permitted.all(other => made.cost.total() <= model_cost(board, other).total())

  current = workable.first_where(picks => moves_nothing(board, picks))
  expect made.cost_of_keeping == current.map(picks => model_cost(board, picks))
  expect (made.cost_of_keeping?.total() == made.cost.total()) == moves_nothing(board, made.picks)
}

test "pins cost what the cheapest assignment of all would save, and leave keeping alone" (
  seed: u64,
) {
  board = random_board(seed)
  made = plan(board)
  totals =
    model_assignments(board, board.titles.size).map(picks => model_cost(board, picks).total())
  expect made.cost.total() - cost_of_pins(board, made) == totals.min()
  expect made.cost_of_keeping == plan(board.without_pins()).cost_of_keeping
}

test "a chain saves what leaving it out would add to the total, which is never below 0" (
  seed: u64,
) {
  board = random_board(seed)
  made = plan(board)
  for chain in exchanges.chains(board, made.picks) {
    wanted = List.filled_by(board.titles.size, row => {
      title = board.titles[row]
      if chain.moves.any(move => move.title == title.id) { return title.booking?.slot }
      made.picks[row].map(at => board.slots[at].id)
    })

    without = model_assignments(board, board.titles.size)
      .first_where(picks => picks.map(pick => pick.map(at => board.slots[at].id)) == wanted)
    expect chain.saving?.units
      == without.map(picks => model_cost(board, picks).total() - made.cost.total())
    if chain.saving is some(saving) { expect saving >= 0 }
  }
}

test "no title is left out while a slot that would deliver it on time stands empty" (seed: u64) {
  board = random_board(seed)
  picks = plan(board).picks
  for row, title in board.titles {
    for at, slot in board.slots {
      would_do = model_fits(title, slot) and slot.reservation.delivers_on <= title.book.deadline
      expect picks[row] is not none or picks.has(at) or not would_do
    }
  }
}

test "a slot that no title fits adds its own fee, and changes nothing else" (seed: u64) {
  board = random_board(seed)
  var useless = open_slot("useless", each(2, 299))
  useless.reservation.price = each(500, 40_000)
  if each(false, true) {
    useless.printer.bindings = [:spiral]
  } else {
    useless.printer.min_quantity = 6_000
  }

  before = plan(board)
  after = plan(Board(board.today, board.policy, board.titles, [useless] + board.slots))
  expect after.picks == before.picks.map(pick => pick.map(at => Size(at + 1)))
  expect after.cost == Cost { ..before.cost, waste: before.cost.waste + board.waste(useless) }
}

test "once a plan is carried out, the next one moves nothing" (seed: u64) {
  board = random_board(seed)
  picks = plan(board).picks
  var titles = copy board.titles
  for row, pick in picks {
    titles[row].booking = pick.map(at => board.slots[at].summary())
  }

  expect plan(Board(board.today, board.policy, titles, board.slots)).picks == picks
}

test "a title that slips trades slots with one that's ready early" {
  slots = [open_slot("first", 9), open_slot("second", 19)]
  titles = [
    movable("Algebra", ready: 14, deadline: 34, slot: slots[0]),
    movable("Biology", ready: 4, deadline: 34, slot: slots[1]),
  ]
  board = Board(on_day(0), Policy {}, titles, slots)
  expect plan(board) == Plan {
    picks: [1, 0],
    cost: Cost { printing: 10_000_00, disruption: 500_00 },
    cost_of_keeping: none,
  }
}
