// Finds the cheapest assignment of titles to slots.
import ./board { Board, Cost, MovableTitle, OpenSlot }
import ./matching { Costs, Picks }
import ./printing

// `cost_of_keeping` is none if the current assignment is no longer workable.
pub data Plan { picks: Picks, cost: Cost, cost_of_keeping: Cost? }

pub fn plan(board: Board) -> Plan {
  cheapest = matching.cheapest(cost_table(board))
  cost = board.cost_of(cheapest)
  current = current_picks(board) else return Plan { picks: cheapest, cost, cost_of_keeping: none }
  cost_of_keeping = board.cost_of(current)

  // Nobody is asked to approve exchanges that save nothing.
  if cost_of_keeping.total() == cost.total() {
    return Plan { picks: current, cost: cost_of_keeping, cost_of_keeping }
  }

  Plan { picks: cheapest, cost, cost_of_keeping }
}

fn cost_table(board: Board) -> Costs {
  Costs {
    paired: board.titles.map(title => List.filled_by(board.slots.size, at => {
      if can_take(board, title, board.slots[at]) {
        some(title_cost(board, title, at))
      } else {
        none
      }
    })),
    row_alone: board.titles.map(title => title_cost(board, title, none)),
    column_alone: board.slots.map(slot => board.waste(slot)),
  }
}

fn can_take(board: Board, title: MovableTitle, slot: OpenSlot) -> Bool {
  printing.misfit(title.book, slot.reservation, slot.printer, board.today) is none
}

fn title_cost(board: Board, title: MovableTitle, pick: Size?) -> Int {
  board.lateness(title, pick) + board.disruption(title, pick) + board.rebooking(pick)
}

// Returns none if any title can't stay where it is.
fn current_picks(board: Board) -> Picks? {
  var picks = Picks()
  for title in board.titles {
    if title.booking is some(booking) {
      at = try board.slots.find_where(slot => slot.id == booking.slot)
      if not can_take(board, title, board.slots[at]) { return none }
      picks.push(at)
    } else {
      picks.push(none)
    }
  }

  picks
}
