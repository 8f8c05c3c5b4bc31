// What some of an assignment's moves save, given that all of the others are made.
import ./board { Board, MovableTitle }
import ./matching { Picks }
import ./planning { fits, is_workable }

// `other` is workable, and is like `picks` except that the titles in `ids` stay as they are.
spec fn is_without(board: Board, picks: [Size?], ids: [Text], other: [Size?]) -> Bool {
  is_workable(board, other) and every row, title in board.titles {
    if ids.has(title.id) {
      board.slot_id(other[row]) == title.booking?.slot
    } else {
      other[row] == picks[row]
    }
  }
}

spec fn can_stay(board: Board, title: MovableTitle) -> Bool {
  title.booking is none
    or any slot in board.slots { slot.id == title.booking?.slot and fits(board, title, slot) }
}

// Returns how much higher the total would be if the titles in `ids` stayed as they are, or none if
// one no longer fits its slot. It prices just those titles, since there may be a thousand chains.
pub fn of_moving(board: Board, picks: Picks, ids: [Text]) -> Int? {
  proved require is_workable(board, picks)
  claim (result is none)
    == any title in board.titles { ids.has(title.id) and not can_stay(board, title) }
  claim every other: Picks {
    if is_without(board, picks, ids, other) {
      result is some(saving) and saving == board.total_cost(other) - board.total_cost(picks)
    }
  } by {
    net_costs_add_up(board, picks)
    net_costs_add_up(board, other)
  }

  var saved = 0
  for row, title in board.titles {
    invariant every other: Picks {
      if is_without(board, picks, ids, other) {
        saved == net_total(board, other, row) - net_total(board, picks, row)
      }
    }

    if not ids.has(title.id) { continue }
    current = board.slots.find_where(slot => slot.id == title.booking?.slot)
    if title.booking is not none and not title.can_take(board.slots[try current], board.today) {
      return none
    }

    saved += net_cost(board, title, current) - net_cost(board, title, picks[row])
  }

  saved
}

// A title that takes a slot also saves that slot's fee.
fn net_cost(board: Board, title: MovableTitle, pick: Size?) -> Int {
  board.title_cost(title, pick) - if pick is some(at) { board.waste(board.slots[at]) } else { 0 }
}

// This covers the first `count` titles.
spec fn net_total(board: Board, picks: [Size?], count: Int) -> Int {
  range_list(0, count).sum(row => net_cost(board, board.titles[row], picks[row]))
}

proof fn net_costs_add_up(board: Board, picks: [Size?]) {
  require is_workable(board, picks)

  spec fees = board.slots.map(slot => board.waste(slot))
  claim board.total_cost(picks)
    == net_total(board, picks, board.titles.size) + matching.sum_unpicked(fees, [])

  matching.each_column_counts_once(fees, picks)
  spec rows = range_list(0, board.titles.size)
  sum_same(
    rows,
    row => board.title_cost(board.titles[row], picks[row]),
    row => net_cost(board, board.titles[row], picks[row]) + matching.amount_at(fees, picks[row]),
  )
}
