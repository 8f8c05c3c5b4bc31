// The slots that are left when the due ones are released, though their fees are about to rise.
import json { Json }
import time { Date }
import ./board { Board, MovableTitle, OpenSlot }
import ./cancellation
import ./matching { Picks }
import ./planning
import ./printing { Money }
import ./unused { UnusedSlot }

// What the manager asks to release. `slots` is left out to release all that are due and spare.
pub data Selection { through: Date, slots: List<Text>? = none }

// A null is refused, since a client could send one to mean that nothing was chosen.
pub Selection is Json { null_is_none = false }

pub spec fn Selection.names(self, id: Text) -> Bool {
  if @slots is some(ids) { ids.has(id) }
}

pub type Reason = held | proposed | fits_waiting | not_named

pub data LeftSlot {
  slot: Text,
  printer: Text,
  printer_name: Text,
  starts_on: Date,
  last_cheap_day: Date,
  fee_today: Money,
  fee_after: Money,
  reason: Reason,
  title: Text?,
  name: Text?,
}

pub LeftSlot is Json { writes_null = true }

// Each slot that has to be left is listed once, with its own terms and reason, and no other is.
pub spec fn are_the_left_slots(
  board: Board,
  picks: [Size?],
  selection: Selection,
  listed: [LeftSlot],
) -> Bool {
  listed.all_distinct(line => line.slot)
    and is_in_order(listed)
    and (every at, slot in board.slots {
      if must_leave(board, picks, selection, at) {
        any line in listed { line.slot == slot.id }
      }
    })
    and every line in listed {
      any at in 0..board.slots.size { is_line_of(board, picks, selection, at, line) }
    }
}

spec fn is_line_of(
  board: Board,
  picks: [Size?],
  selection: Selection,
  at: Size,
  line: LeftSlot,
) -> Bool {
  must_leave(board, picks, selection, at)
    and describes(board, board.slots[at], line)
    and explains(board, picks, at, line)
}

spec fn is_in_order(listed: [LeftSlot]) -> Bool {
  every at in 1..listed.size {
    (earlier, later) = (listed[at - 1], listed[at])
    (earlier.last_cheap_day, earlier.starts_on, earlier.slot)
      <= (later.last_cheap_day, later.starts_on, later.slot)
  }
}

spec fn must_leave(board: Board, picks: [Size?], selection: Selection, at: Size) -> Bool {
  id = board.slots[at].id
  is_at_stake(board, picks, selection, at)
    and (is_held(board, id)
      or picks.has(at)
      or is_awaited(board, picks, id)
      or not selection.names(id))
}

// The slot is due, and it's empty now or in the proposal.
pub spec fn is_at_stake(board: Board, picks: [Size?], selection: Selection, at: Size) -> Bool {
  slot = board.slots[at]
  cancellation.advise(slot.reservation, board.today).last_cheap_day is some(day)
    and day <= selection.through
    and not (is_held(board, slot.id) and picks.has(at))
}

spec fn is_held(board: Board, id: Text) -> Bool {
  any title in board.titles { title.booking?.slot == id }
}

pub spec fn is_awaited(board: Board, picks: [Size?], id: Text) -> Bool {
  any slot in board.slots {
    slot.id == id and any row in 0..board.titles.size { waits_for(board, picks, row, slot) }
  }
}

spec fn waits_for(board: Board, picks: [Size?], row: Int, slot: OpenSlot) -> Bool {
  picks[row] is none and planning.fits(board, board.titles[row], slot)
}

spec fn describes(board: Board, slot: OpenSlot, line: LeftSlot) -> Bool {
  advice = cancellation.advise(slot.reservation, board.today)
  line.slot == slot.id
    and line.printer == slot.reservation.printer
    and line.printer_name == slot.printer.name
    and line.starts_on == slot.reservation.starts_on
    and line.last_cheap_day == advice.last_cheap_day
    and line.fee_today == advice.fee_today
    and line.fee_after == advice.fee_after
}

// The line has the first reason that applies, and that reason's title.
spec fn explains(board: Board, picks: [Size?], at: Size, line: LeftSlot) -> Bool {
  slot = board.slots[at]
  if is_held(board, slot.id) {
    line.reason is :held
      and any title in board.titles { title.booking?.slot == slot.id and shows(line, title) }
  } else if picks.has(at) {
    line.reason is :proposed
      and any row, title in board.titles { picks[row] == at and shows(line, title) }
  } else if is_awaited(board, picks, slot.id) {
    line.reason is :fits_waiting and any row, title in board.titles {
      waits_for(board, picks, row, slot)
        and shows(line, title)
        and every earlier in 0..row { not waits_for(board, picks, earlier, slot) }
    }
  } else {
    line.reason is :not_named and line.title is none and line.name is none
  }
}

spec fn shows(line: LeftSlot, title: MovableTitle) -> Bool {
  line.title == title.id and line.name == title.book.name
}

// A due slot on the unused list is left just when it's held, awaited or not named.
pub proof fn which_unused_slots_are_left(
  board: Board,
  picks: [Size?],
  selection: Selection,
  items: [UnusedSlot],
  left: [LeftSlot],
) {
  require picks.size == board.titles.size
  require are_the_left_slots(board, picks, selection, left)
  require unused.are_the_empty_slots(board, picks, items)
  claim every item in items {
    id = item.which.value.slot
    if item.advice.value.last_cheap_day is some(day) and day <= selection.through {
      (any line in left { line.slot == id })
        == (item.held_by is not none or is_awaited(board, picks, id) or not selection.names(id))
    }
  }
}

// `row` is the position of the title that the slot is left for.
data Grounds { reason: Reason, row: Size? }

pub fn left_slots(board: Board, picks: Picks, selection: Selection) -> List<LeftSlot> {
  proved require planning.is_workable(board, picks)
  claim are_the_left_slots(board, picks, selection, result)

  named = selection.slots.map(ids => Set.of(ids))
  var left = List<LeftSlot>()
  for at, slot in board.slots {
    invariant left.all_distinct(line => line.slot)
    invariant every done in 0..at {
      if must_leave(board, picks, selection, done) {
        any line in left { line.slot == board.slots[done].id }
      }
    }

    invariant every line in left {
      any done in 0..at { is_line_of(board, picks, selection, done, line) }
    }

    advice = cancellation.advise(slot.reservation, board.today)
    last_cheap_day = advice.last_cheap_day else continue
    if last_cheap_day > selection.through { continue }
    is_named = if named is some(ids) { ids.has(slot.id) } else { true }
    grounds = grounds_to_leave(board, picks, at, is_named) else continue
    left.push(LeftSlot {
      slot: slot.id,
      printer: slot.reservation.printer,
      printer_name: slot.printer.name,
      starts_on: slot.reservation.starts_on,
      last_cheap_day,
      fee_today: advice.fee_today,
      fee_after: advice.fee_after else panic("a last cheap day is followed by a higher fee"),
      reason: grounds.reason,
      title: grounds.row.map(row => board.titles[row].id),
      name: grounds.row.map(row => board.titles[row].book.name),
    })
  }

  left.sort_by(line => (line.last_cheap_day, line.starts_on, line.slot[..]))
  left
}

// Returns none if the slot can be released, or if it has a title both now and in the proposal.
fn grounds_to_leave(board: Board, picks: Picks, at: Size, is_named: Bool) -> Grounds? {
  proved require picks.size == board.titles.size

  slot = board.slots[at]
  holder = board.titles.find_where(title => title.booking?.slot == slot.id)
  match (holder, picks.find(at)) {
    (some(_), some(_)) => none
    (some(row), none) => Grounds { reason: :held, row }
    (none, some(row)) => Grounds { reason: :proposed, row }
    (none, none) => match first_waiting(board, picks, slot) {
      some(row) => Grounds { reason: :fits_waiting, row }
      none if not is_named => Grounds { reason: :not_named, row: none }
      none => none
    }
  }
}

// Returns the first title that fits the slot and is given none. `at_risk` has them in this order.
fn first_waiting(board: Board, picks: Picks, slot: OpenSlot) -> Size? {
  proved require picks.size == board.titles.size
  claim if result is some(row) {
    row < board.titles.size and waits_for(board, picks, row, slot)
  }

  claim every row in 0..(result else board.titles.size) { not waits_for(board, picks, row, slot) }

  for row, title in board.titles {
    if picks[row] is none and title.can_take(slot, board.today) { return row }
  }

  none
}
