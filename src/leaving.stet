// The slots that are left when the due ones are released, though their fees are about to rise.
import json { Json }
import time { Date }
import ./board { Board, OpenSlot }
import ./cancellation
import ./matching { Picks }
import ./printing { Money }

// What the manager asks to release. `slots` is left out to release all that are due and spare.
pub data Selection { through: Date, slots: List<Text>? = none }

// A null is refused, since a client could send one to mean that nothing was chosen.
pub Selection is Json { null_is_none = false }

pub spec fn Selection.names(self, id: Text) -> Bool {
  if @slots is some(ids) { ids.has(id) }
}

pub type Reason = held | proposed | fits_waiting | not_named

pub data LeftSlot {
  slot: Text,
  printer: Text,
  printer_name: Text,
  starts_on: Date,
  last_cheap_day: Date,
  fee_today: Money,
  fee_after: Money,
  reason: Reason,
  title: Text?,
  name: Text?,
}

pub LeftSlot is Json { writes_null = true }

// `row` is the position of the title that the slot is left for.
data Grounds { reason: Reason, row: Size? }

pub fn left_slots(board: Board, picks: Picks, selection: Selection) -> List<LeftSlot> {
  named = selection.slots.map(ids => Set.of(ids))
  var left = List<LeftSlot>()
  for at, slot in board.slots {
    advice = cancellation.advise(slot.reservation, board.today)
    last_cheap_day = advice.last_cheap_day else continue
    if last_cheap_day > selection.through { continue }
    is_named = if named is some(ids) { ids.has(slot.id) } else { true }
    grounds = grounds_to_leave(board, picks, at, is_named) else continue
    left.push(LeftSlot {
      slot: slot.id,
      printer: slot.reservation.printer,
      printer_name: slot.printer.name,
      starts_on: slot.reservation.starts_on,
      last_cheap_day,
      fee_today: advice.fee_today,
      fee_after: advice.fee_after else panic("a last cheap day is followed by a higher fee"),
      reason: grounds.reason,
      title: grounds.row.map(row => board.titles[row].id),
      name: grounds.row.map(row => board.titles[row].book.name),
    })
  }

  left.sort_by(line => (line.last_cheap_day, line.starts_on, line.slot[..]))
  left
}

// Returns none if the slot can be released, or if it has a title both now and in the proposal.
fn grounds_to_leave(board: Board, picks: Picks, at: Size, is_named: Bool) -> Grounds? {
  slot = board.slots[at]
  holder = board.titles.find_where(title => title.booking?.slot == slot.id)
  match (holder, picks.find(at)) {
    (some(_), some(_)) => none
    (some(row), none) => Grounds { reason: :held, row }
    (none, some(row)) => Grounds { reason: :proposed, row }
    (none, none) => match first_waiting(board, picks, slot) {
      some(row) => Grounds { reason: :fits_waiting, row }
      none if not is_named => Grounds { reason: :not_named, row: none }
      none => none
    }
  }
}

// Returns the first title that fits the slot and is given none. `at_risk` has them in this order.
fn first_waiting(board: Board, picks: Picks, slot: OpenSlot) -> Size? {
  for row, title in board.titles {
    if picks[row] is none and title.can_take(slot, board.today) { return row }
  }

  none
}
