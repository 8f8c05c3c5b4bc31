// Finds the cheapest assignment of titles to slots.
import ./board { Board, Cost, MovableTitle, OpenSlot }
import ./matching { Costs, Picks }

// `cost_of_keeping` is none if the current assignment is no longer workable.
pub data Plan { picks: Picks, cost: Cost, cost_of_keeping: Cost? }

// This doesn't call `misfit`, so that the two can't share a mistake.
pub spec fn fits(board: Board, title: MovableTitle, slot: OpenSlot) -> Bool {
  board.today <= slot.reservation.starts_on
    and title.book.ready_on <= slot.reservation.starts_on
    and slot.printer.bindings.has(title.book.binding)
    and slot.printer.min_quantity <= title.book.quantity <= slot.printer.max_quantity
}

// Each title that has a slot fits it, and has it to itself.
pub spec fn is_workable(board: Board, picks: [Size?]) -> Bool {
  picks.size == board.titles.size and every row in 0..picks.size {
    if picks[row] is some(at) {
      at < board.slots.size
        and fits(board, board.titles[row], board.slots[at])
        and every earlier in 0..row { picks[earlier] != picks[row] }
    }
  }
}

// Each title stays in the slot that it has, or stays without one, and that's still workable.
spec fn can_keep(board: Board, picks: [Size?]) -> Bool {
  is_workable(board, picks)
    and every row, title in board.titles { board.slot_id(picks[row]) == title.booking?.slot }
}

// It's workable, and leaves each title whose pin holds in the slot that it has.
spec fn is_permitted(board: Board, picks: [Size?]) -> Bool {
  is_workable(board, picks) and every row, title in board.titles {
    if title.pin_holds {
      picks[row] is some(at) and board.slots[at].id == title.booking?.slot
    }
  }
}

// The others include the current assignment, if it's workable.
pub spec fn is_cheapest(board: Board, picks: [Size?]) -> Bool {
  is_permitted(board, picks) and every other: Picks {
    if is_permitted(board, other) { board.total_cost(picks) <= board.total_cost(other) }
  }
}

spec fn would_be_on_time(board: Board, title: MovableTitle, slot: OpenSlot) -> Bool {
  fits(board, title, slot) and slot.reservation.delivers_on <= title.book.deadline
}

pub fn plan(board: Board) -> Plan {
  claim is_cheapest(board, result.picks)
  claim result.cost.total() == board.total_cost(result.picks)

  // `cost_of_keeping` is given just when the current assignment is workable, and is its cost.
  claim every current: Picks {
    if can_keep(board, current) {
      result.cost_of_keeping is some(keeping) and keeping.total() == board.total_cost(current)
    }
  }

  claim if result.cost_of_keeping is not none {
    any current: Picks { can_keep(board, current) }
  }

  // Nobody is asked to approve exchanges that save nothing.
  claim if result.cost_of_keeping?.total() == result.cost.total() { can_keep(board, result.picks) }

  // The two costs that the manager is shown never say otherwise.
  claim if result.cost_of_keeping is some(keeping) { result.cost.total() <= keeping.total() }

  // No title is left without a slot while one that would do stands empty.
  claim every row, title in board.titles {
    every at, slot in board.slots {
      if result.picks[row] is none and would_be_on_time(board, title, slot) { result.picks.has(at) }
    }
  } by {
    an_empty_slot_beats_rebooking(board, result.picks, row, at)
  }

  costs = cost_table(board)
  cheapest = matching.cheapest(costs)
  prove every picks: Picks {
    is_permitted(board, picks) == matching.is_allowed(costs, picks)
      and if is_permitted(board, picks) { board.total_cost(picks) == matching.total(costs, picks) }
  } by {
    table_is_faithful(board, costs, picks)
  }

  cost = board.cost_of(cheapest)
  current = current_picks(board) else return Plan { picks: cheapest, cost, cost_of_keeping: none }
  cost_of_keeping = board.cost_of(current)
  if cost_of_keeping.total() == cost.total() {
    return Plan { picks: current, cost: cost_of_keeping, cost_of_keeping }
  }

  Plan { picks: cheapest, cost, cost_of_keeping }
}

// How much lower the plan's total would be with nothing pinned. If a pin holds, this solves again.
pub fn cost_of_pins(board: Board, made: Plan) -> Int {
  proved require is_cheapest(board, made.picks), made.cost.total() == board.total_cost(made.picks)
  claim is_least_total(board, made.cost.total() - result)
  claim result >= 0

  if not board.titles.any(title => title.pin_holds) { return 0 }
  unpinned = board.without_pins()
  best = plan(unpinned)
  prove every picks: Picks {
    is_workable(board, picks) == is_permitted(unpinned, picks)
      and if is_workable(board, picks) { board.total_cost(picks) == unpinned.total_cost(picks) }
  } by {
    pins_change_no_total(board, picks)
  }

  made.cost.total() - best.cost.total()
}

// This takes no notice of pins.
spec fn is_least_total(board: Board, total: Int) -> Bool {
  (any picks: Picks {
    is_workable(board, picks) and board.total_cost(picks) == total
  })
    and every picks: Picks {
      if is_workable(board, picks) { total <= board.total_cost(picks) }
    }
}

fn cost_table(board: Board) -> Costs {
  claim is_table_of(board, result)

  Costs {
    paired: board.titles.map(title => List.filled_by(board.slots.size, at => {
      is_barred = title.pin_holds and board.slots[at].id != title.booking?.slot
      if not is_barred and title.can_take(board.slots[at], board.today) {
        some(board.title_cost(title, at))
      } else {
        none
      }
    })),
    row_alone: board.titles.map(title => {
      if title.pin_holds { none } else { some(board.title_cost(title, none)) }
    }),
    column_alone: board.slots.map(slot => board.waste(slot)),
  }
}

// Returns none if any title can't stay where it is.
fn current_picks(board: Board) -> Picks? {
  claim if result is some(current) { can_keep(board, current) }
  claim every current: Picks {
    if can_keep(board, current) { result == current }
  }

  var picks = Picks()
  for row, title in board.titles {
    invariant picks.size == row
    invariant every current: Picks {
      if can_keep(board, current) {
        every done in 0..row { picks[done] == current[done] }
      }
    }

    if title.booking is some(booking) {
      at = try board.slots.find_where(slot => slot.id == booking.slot)
      if picks.has(at) or not title.can_take(board.slots[at], board.today) { return none }
      picks.push(at)
    } else {
      picks.push(none)
    }
  }

  picks
}

spec fn is_table_of(board: Board, costs: Costs) -> Bool {
  costs.row_alone.size == board.titles.size
    and costs.column_alone.size == board.slots.size
    and (every at, slot in board.slots { costs.column_alone[at] == board.waste(slot) })
    and every row, title in board.titles {
      (if title.pin_holds {
        costs.row_alone[row] is none
      } else {
        costs.row_alone[row] == board.title_cost(title, none)
      })
        and every at, slot in board.slots {
          if fits(board, title, slot) and (not title.pin_holds or slot.id == title.booking?.slot) {
            costs.paired[row][at] == board.title_cost(title, at)
          } else {
            costs.paired[row][at] is none
          }
        }
    }
}

proof fn table_is_faithful(board: Board, costs: Costs, picks: [Size?]) {
  require is_table_of(board, costs)
  claim is_permitted(board, picks) == matching.is_allowed(costs, picks)
  claim if is_permitted(board, picks) { board.total_cost(picks) == matching.total(costs, picks) }

  if not is_permitted(board, picks) { return }
  sum_same(
    range_list(0, picks.size),
    row => board.title_cost(board.titles[row], picks[row]),
    row => matching.row_cost(costs, row, picks[row]),
  )
}

proof fn pins_change_no_total(board: Board, picks: [Size?]) {
  spec unpinned = board.without_pins()
  claim if is_workable(board, picks) { board.total_cost(picks) == unpinned.total_cost(picks) }

  if not is_workable(board, picks) { return }
  sum_same(
    range_list(0, board.titles.size),
    row => board.title_cost(board.titles[row], picks[row]),
    row => unpinned.title_cost(unpinned.titles[row], picks[row]),
  )
}

proof fn an_empty_slot_beats_rebooking(board: Board, picks: Picks, row: Size, at: Size) {
  require is_cheapest(board, picks), row < board.titles.size, at < board.slots.size
  claim if picks[row] is none and would_be_on_time(board, board.titles[row], board.slots[at]) {
    picks.has(at)
  }

  spec title = board.titles[row]
  if picks[row] is not none or picks.has(at) { return }
  if not would_be_on_time(board, title, board.slots[at]) { return }
  spec other: Picks = picks.with_item_at(row, some(at))
  prove is_permitted(board, other)
  prove board.title_cost(title, at) < board.title_cost(title, none)
  sum_differs_at(
    range_list(0, board.titles.size),
    row,
    each_row => board.title_cost(board.titles[each_row], other[each_row]),
    each_row => board.title_cost(board.titles[each_row], picks[each_row]),
  )
  sum_le(
    range_list(0, board.slots.size),
    column => if other.has(column) { 0 } else { board.waste(board.slots[column]) },
    column => if picks.has(column) { 0 } else { board.waste(board.slots[column]) },
  )

  // So giving the title that slot would be cheaper than the cheapest.
  prove board.total_cost(other) < board.total_cost(picks)
}
