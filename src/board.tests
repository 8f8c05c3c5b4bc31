import ./samples { march, movable, open_slot }

// These cost 5,000, and deliver on March 13, 20 and 22. On March 1, only the first has a fee,
// of 500.
fn board_with(title: MovableTitle) -> Board {
  slots = [open_slot("early", 3), open_slot("mid", 10), open_slot("away", 12, "hilltop")]
  Board(march(1), Policy {}, [title], slots)
}

test "a title that's on time in its own slot costs just its price" {
  board = board_with(movable("Algebra", ready: 1, deadline: 13, slot: open_slot("early", 3)))
  expect board.cost_of([0]) == Cost { printing: 5_000_00 }
}

test "a move costs its late days, its disruption and the fee for the slot that it leaves" {
  board = board_with(movable("Algebra", ready: 1, deadline: 19, slot: open_slot("early", 3)))
  expect board.cost_of([1])
    == Cost { printing: 5_000_00, lateness: 500_00, disruption: 250_00, waste: 500_00 }
  expect board.cost_of([2])
    == Cost { printing: 5_000_00, lateness: 1_500_00, disruption: 1_000_00, waste: 500_00 }
}

test "a title's first slot is no disruption" {
  expect board_with(movable("Algebra", ready: 1, deadline: 13)).cost_of([0])
    == Cost { printing: 5_000_00 }
}

test "a title with no slot is expected 30 days after it's ready, or after today" {
  board = board_with(movable("Algebra", ready: -9, deadline: 29, slot: open_slot("early", 3)))
  expect board.cost_of([none])
    == Cost { lateness: 1_000_00, disruption: 1_000_00, rebooking: 15_000_00, waste: 500_00 }
  expect board.days_late(movable("Biology", ready: 40, deadline: 50), none) == 20
}
