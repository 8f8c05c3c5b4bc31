// Decides which of the due slots a request releases, and why it leaves the others. `fate_of` has
// the rule, and due_release.stet saves what's decided.
import json { Json }
import time { Date }
import ./board { Board, MovableTitle, OpenSlot }
import ./cancellation { Advice }
import ./matching { Picks }
import ./outlook { Outlook, is_held, outlooks }
import ./planning
import ./printing { Money }
import ./solution { Solution }
import ./unused

// What the manager asks to release. `slots` is left out to release all that are due and spare.
pub data Selection { through: Date, slots: List<Text>? = none }

// A null is refused, since a client could send one to mean that nothing was chosen.
pub Selection is Json { null_is_none = false }

pub type Reason = held | proposed | fits_waiting | not_named

// A slot that's `in_use` has a title both now and in the proposal, so its fee is no concern.
type Fate = not_due | in_use | left(LeftSlot) | released

// `is_named` is passed in because searching `slots` for each slot would be slow.
fn fate_of(
  board: Board,
  picks: Picks,
  selection: Selection,
  outlook: Outlook,
  is_named: Bool,
) -> Fate {
  proved require picks.size == board.titles.size, outlook.is_true_of(board, picks)
  proved require is_named == selection.names(board.slots[outlook.at].id)
  claim (result is :released) == must_release(board, picks, selection, board.slots[outlook.at].id)
  claim (result is :left(_)) == must_leave(board, picks, selection, outlook.at)
  claim if result is :left(line) { is_line_of(board, picks, selection, outlook.at, line) }

  is_due = outlook.advice.last_cheap_day is some(day) and day <= selection.through
  if not is_due { return :not_due }
  match (outlook.holder, outlook.taker) {
    (some(_), some(_)) => :in_use
    (some(holder), none) => :left(LeftSlot.of(board, outlook, :held, holder))
    (none, some(taker)) => :left(LeftSlot.of(board, outlook, :proposed, taker))
    (none, none) => match first_waiting(board, picks, board.slots[outlook.at]) {
      some(waiter) => :left(LeftSlot.of(board, outlook, :fits_waiting, waiter))
      none if not is_named => :left(LeftSlot.of(board, outlook, :not_named, none))
      none => :released
    }
  }
}

// Returns the first title that fits the slot and is given none. `at_risk` has them in this order.
fn first_waiting(board: Board, picks: Picks, slot: OpenSlot) -> Size? {
  proved require picks.size == board.titles.size
  claim if result is some(row) {
    row < board.titles.size and waits_for(board, picks, row, slot)
  }

  claim every row in 0..(result else board.titles.size) { not waits_for(board, picks, row, slot) }

  for row, title in board.titles {
    if picks[row] is none and title.can_take(slot, board.today) { return row }
  }

  none
}

pub data LeftSlot {
  slot: Text,
  printer: Text,
  printer_name: Text,
  starts_on: Date,
  last_cheap_day: Date,
  fee_today: Money,
  fee_after: Money,
  reason: Reason,
  title: Text?,
  name: Text?,
}

pub LeftSlot is Json { writes_null = true }

// `row` is the position of the title that the slot is left for.
fn LeftSlot.of(board: Board, outlook: Outlook, reason: Reason, row: Size?) -> LeftSlot {
  slot = board.slots[outlook.at]
  Advice { fee_today, last_cheap_day, fee_after } = outlook.advice
  LeftSlot {
    slot: slot.id,
    printer: slot.reservation.printer,
    printer_name: slot.printer.name,
    starts_on: slot.reservation.starts_on,
    last_cheap_day: last_cheap_day else panic("a due slot has a last cheap day"),
    fee_today,
    fee_after: fee_after else panic("a last cheap day is followed by a higher fee"),
    reason,
    title: row.map(found => board.titles[found].id),
    name: row.map(found => board.titles[found].book.name),
  }
}

// The due slots to release and to leave, with the solution and the request that they're for.
pub type Decision {
  pub readonly solution: Solution,
  pub readonly selection: Selection,
  pub readonly to_release: List<Text>,
  pub readonly left: List<LeftSlot>,
}
  claim are_the_slots_to_release(@solution.board, @solution.plan.picks, @selection, @to_release)
  claim are_the_left_slots(@solution.board, @solution.plan.picks, @selection, @left)

pub fn Decision.new(take solution: Solution, selection: Selection) -> Decision {
  claim result.solution == old solution and result.selection == selection

  // The slots are released in the unused list's order.
  claim result.to_release
    == unused.unused_list(result.solution)
      .map(item => item.which.value.slot)
      .filter(id => must_release(result.solution.board, result.solution.plan.picks, selection, id))

  board = solution.board
  picks = solution.plan.picks
  ahead = outlooks(board, picks)
  named = selection.slots.map(ids => Set.of(ids))
  var to_release = List<Text>(), left = List<LeftSlot>()
  for done, outlook in ahead {
    // Of the slots seen so far, those to release are each listed once, in order.
    invariant to_release
      == ahead[..done]
        .filter(seen => seen.taker is none)
        .map(seen => board.slots[seen.at].id)
        .filter(id => must_release(board, picks, selection, id))
    invariant to_release.all_distinct(id => id)
    invariant every i in 0..done {
      if must_release(board, picks, selection, board.slots[ahead[i].at].id) {
        to_release.has(board.slots[ahead[i].at].id)
      }
    }

    invariant every id in to_release {
      must_release(board, picks, selection, id)
        and any i in 0..done { board.slots[ahead[i].at].id == id }
    }

    // Those to leave are each listed once too, and are sorted afterward.
    invariant left.all_distinct(line => line.slot)
    invariant every i in 0..done {
      if must_leave(board, picks, selection, ahead[i].at) {
        any line in left { line.slot == board.slots[ahead[i].at].id }
      }
    }

    invariant every line in left {
      any i in 0..done { is_line_of(board, picks, selection, ahead[i].at, line) }
    }

    id = board.slots[outlook.at].id
    is_named = if named is some(ids) { ids.has(id) } else { true }
    match fate_of(board, picks, selection, outlook, is_named) {
      :not_due | :in_use => {}
      :left(line) => left.push(line)
      :released => to_release.push(id)
    }
  }

  prove every at, slot in board.slots {
    if must_leave(board, picks, selection, at) {
      any line in left { line.slot == slot.id }
    }
  }

  left.sort_by(line => (line.last_cheap_day, line.starts_on, line.slot[..]))
  Decision { solution, selection, to_release, left }
}

// The rest of this file says what a decision has to be, for the claims. It doesn't call `fate_of`
// or go by an Outlook, so that it can't share a mistake with them.

// Each slot that has to be released is listed once, and no other is.
pub spec fn are_the_slots_to_release(
  board: Board,
  picks: [Size?],
  selection: Selection,
  ids: [Text],
) -> Bool {
  ids.all_distinct(id => id)
    and every id: Text { ids.has(id) == must_release(board, picks, selection, id) }
}

spec fn must_release(board: Board, picks: [Size?], selection: Selection, id: Text) -> Bool {
  (any at, slot in board.slots {
    slot.id == id and is_at_stake(board, picks, selection, at) and not picks.has(at)
  })
    and not is_held(board, id)
    and not is_awaited(board, picks, id)
    and selection.names(id)
}

// Each slot that has to be left is listed once, with its own terms and reason, and no other is.
pub spec fn are_the_left_slots(
  board: Board,
  picks: [Size?],
  selection: Selection,
  listed: [LeftSlot],
) -> Bool {
  listed.all_distinct(line => line.slot)
    and is_in_order(listed)
    and (every at, slot in board.slots {
      if must_leave(board, picks, selection, at) {
        any line in listed { line.slot == slot.id }
      }
    })
    and every line in listed {
      any at in 0..board.slots.size { is_line_of(board, picks, selection, at, line) }
    }
}

spec fn is_line_of(
  board: Board,
  picks: [Size?],
  selection: Selection,
  at: Size,
  line: LeftSlot,
) -> Bool {
  must_leave(board, picks, selection, at)
    and describes(board, board.slots[at], line)
    and explains(board, picks, at, line)
}

spec fn is_in_order(listed: [LeftSlot]) -> Bool {
  every at in 1..listed.size {
    (earlier, later) = (listed[at - 1], listed[at])
    (earlier.last_cheap_day, earlier.starts_on, earlier.slot)
      <= (later.last_cheap_day, later.starts_on, later.slot)
  }
}

spec fn must_leave(board: Board, picks: [Size?], selection: Selection, at: Size) -> Bool {
  id = board.slots[at].id
  is_at_stake(board, picks, selection, at)
    and (is_held(board, id)
      or picks.has(at)
      or is_awaited(board, picks, id)
      or not selection.names(id))
}

// The slot is due, and it's empty now or in the proposal.
pub spec fn is_at_stake(board: Board, picks: [Size?], selection: Selection, at: Size) -> Bool {
  slot = board.slots[at]
  cancellation.advise(slot.reservation, board.today).last_cheap_day is some(day)
    and day <= selection.through
    and not (is_held(board, slot.id) and picks.has(at))
}

spec fn Selection.names(self, id: Text) -> Bool {
  if @slots is some(ids) { ids.has(id) }
}

pub spec fn is_awaited(board: Board, picks: [Size?], id: Text) -> Bool {
  any slot in board.slots {
    slot.id == id and any row in 0..board.titles.size { waits_for(board, picks, row, slot) }
  }
}

spec fn waits_for(board: Board, picks: [Size?], row: Int, slot: OpenSlot) -> Bool {
  row < picks.size and picks[row] is none and planning.fits(board, board.titles[row], slot)
}

spec fn describes(board: Board, slot: OpenSlot, line: LeftSlot) -> Bool {
  advice = cancellation.advise(slot.reservation, board.today)
  line.slot == slot.id
    and line.printer == slot.reservation.printer
    and line.printer_name == slot.printer.name
    and line.starts_on == slot.reservation.starts_on
    and line.last_cheap_day == advice.last_cheap_day
    and line.fee_today == advice.fee_today
    and line.fee_after == advice.fee_after
}

// The line has the first reason that applies, and that reason's title.
spec fn explains(board: Board, picks: [Size?], at: Size, line: LeftSlot) -> Bool {
  slot = board.slots[at]
  if is_held(board, slot.id) {
    line.reason is :held
      and any title in board.titles { title.booking?.slot == slot.id and shows(line, title) }
  } else if picks.has(at) {
    line.reason is :proposed
      and any row, title in board.titles { picks[row] == at and shows(line, title) }
  } else if is_awaited(board, picks, slot.id) {
    line.reason is :fits_waiting and any row, title in board.titles {
      waits_for(board, picks, row, slot)
        and shows(line, title)
        and every earlier in 0..row { not waits_for(board, picks, earlier, slot) }
    }
  } else {
    line.reason is :not_named and line.title is none and line.name is none
  }
}

spec fn shows(line: LeftSlot, title: MovableTitle) -> Bool {
  line.title == title.id and line.name == title.book.name
}
