import ./samples { on_day, movable, open_slot }

// These cost 5,000, and deliver on days 12, 19 and 21. Today, only the first has a fee,
// of 500.
fn board_with(title: MovableTitle) -> Board {
  slots = [open_slot("early", 2), open_slot("mid", 9), open_slot("away", 11, "hilltop")]
  Board(on_day(0), Policy {}, [title], slots)
}

test "a title that's on time in its own slot costs just its price" {
  board = board_with(movable("Algebra", ready: 0, deadline: 12, slot: open_slot("early", 2)))
  expect board.cost_of([0]) == Cost { printing: 5_000_00 }
}

test "a move costs its late days, its disruption and the fee for the slot that it leaves" {
  board = board_with(movable("Algebra", ready: 0, deadline: 18, slot: open_slot("early", 2)))
  expect board.cost_of([1])
    == Cost { printing: 5_000_00, lateness: 500_00, disruption: 250_00, waste: 500_00 }
  expect board.cost_of([2])
    == Cost { printing: 5_000_00, lateness: 1_500_00, disruption: 1_000_00, waste: 500_00 }
}

test "a title's first slot is no disruption" {
  expect board_with(movable("Algebra", ready: 0, deadline: 12)).cost_of([0])
    == Cost { printing: 5_000_00 }
}

test "a title with no slot is expected 30 days after it's ready, or after today" {
  board = board_with(movable("Algebra", ready: -10, deadline: 28, slot: open_slot("early", 2)))
  expect board.cost_of([none])
    == Cost { lateness: 1_000_00, disruption: 1_000_00, rebooking: 15_000_00, waste: 500_00 }
  expect board.days_late(movable("Biology", ready: 39, deadline: 49), none) == 20
}
