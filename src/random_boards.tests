// Small random boards for tests. Their days and amounts are close together, so ties are common.
import random { Rng }
import ./board { Board, MovableTitle, OpenSlot, SlotSummary }
import ./policy { Policy }
import ./printing { Book, FeeStep, Printer, Reservation }
import ./samples { book, on_day, printer, reservation }

pub fn random_board(seed: u64) -> Board {
  var rng = random.new(seed)
  slots = List.filled_by(rng.below(6), at => random_slot(edit rng, "slot {at}"))
  var vacant = slots.map(slot => slot.summary())
  vacant.push(SlotSummary.of("passed", reservation(-1)))
  rng.shuffle(edit vacant)

  var titles = List.filled_by(rng.below(5), row => MovableTitle {
    id: "title {row}",
    book: random_book(edit rng),
    booking: if rng.below(5) == 0 { none } else { vacant.pop() },
    late_day_cost: if rng.below(3) == 0 { hundreds([1, 2, 4, 30][rng.below(4)]) } else { none },
  })

  for edit title in titles {
    slot = slots.first_where(open => open.id == title.booking?.slot) else continue
    title.pin_holds = title.can_take(slot, on_day(0)) and rng.below(3) == 0
  }

  policy = Policy {
    late_day_cost: hundreds(1 + rng.below(3)),
    move_cost: hundreds(1 + rng.below(2)),
    printer_change_cost: hundreds(1 + rng.below(2)),
    rebooking_cost: hundreds(1 + rng.below(9)),
    rebooking_days: rng.below(3),
  }

  Board(on_day(0), policy, titles, slots)
}

fn hundreds(count: Int) -> printing.Amount { printing.Amount.units(count * 100_00) }

fn random_slot(edit rng: Rng, id: Str) -> OpenSlot {
  (day, is_small) = (rng.below(8), rng.below(3) == 0)
  fee = rng.below(6)
  OpenSlot {
    id,
    reservation: Reservation {
      ..reservation(day, if is_small { "hilltop" } else { "lakeside" }),
      delivers_on: on_day(day + rng.below(6)),
      price: hundreds([fee, fee + 1, fee + 3, 50][rng.below(4)]),
      cancellation_fees: [FeeStep { from: on_day(day - rng.below(8)), fee: hundreds(fee) }],
    },
    printer: if is_small {
      Printer { ..printer("Hilltop"), bindings: [:paperback], max_quantity: 5_000 }
    } else {
      printer()
    },
  }
}

fn random_book(edit rng: Rng) -> Book {
  Book {
    ..book("Reader", ready: rng.below(6) - 2, deadline: rng.below(14) - 1),
    binding: if rng.below(5) == 0 { :hardcover } else { :paperback },
    quantity: [999, 1_000, 1_000, 5_000, 5_000, 5_000, 5_000, 5_001][rng.below(8)],
  }
}
