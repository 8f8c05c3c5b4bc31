// Releasing the slots whose fees are about to rise, in one change. due_slots.stet decides which.
import json { Json }
import time { Date }
import server/http { Request, Response }
import server/verbs { Verbs }
import ./accounts { Manager }
import ./board { Board }
import ./cancellation
import ./due_slots { Decision, LeftSlot, Selection, is_awaited }
import ./gathering { board_at }
import ./outlook
import ./printing { Amount, Money }
import ./releases { record_release }
import ./slots { find_empty }
import ./solution { solve_in_turn, solver_limits }
import ./state { database, State }

pub fn add_routes(edit router: http.Router<Text>) {
  // The ids of 2,000 slots don't fit in the body that other routes allow.
  limits = http.Options { ..solver_limits, max_body: 2_000_000 }
  router.with(limits, group => group.write("POST /unused-slots/release", release))
}

data ReleasedSlot { slot: Text, printer: Text, printer_name: Text, starts_on: Date, fee: Money }
data Receipt is Json { released: List<ReleasedSlot>, total_fee: Amount, left: List<LeftSlot> }

fn release(caller: Manager, request: Request, selection: Selection) -> Response {
  decision = solve_in_turn(request, caller.id, solution => Decision(solution, selection))
  database.write(request, caller, (state, tx) => {
    http.json_of(200, release_due(edit state, decision, tx.now))
  })
}

// The slot was still reserved, and all that changed is its release, which the line describes.
spec fn is_recorded(before: State, after: State, line: ReleasedSlot, today: Date) -> Bool {
  before.slots.row(line.slot) is some(was)
    and after.slots.row(line.slot) is some(slot)
    and was.released is none
    and slot.reservation == was.reservation
    and slot.released?.on == today
    and slot.released?.fee == line.fee
    and line.fee == cancellation.fee_on(was.reservation, today)
    and line.printer == was.reservation.printer
    and line.printer_name == before.printers.row(line.printer)?.name
    and line.starts_on == was.reservation.starts_on
}

fn release_due(edit state: State, decision: Decision, now: Moment) -> Receipt {
  spec board = decision.solution.board
  spec picks = decision.solution.plan.picks

  // An overtaken decision is refused, but nothing else is.
  claim succeeds == (board_at(old state, now) == board)
  claim if fails { identical(state, old state) }

  // The answer has the spare slots that are due, in the order that was decided.
  claim if succeeds {
    result.released.map(line => line.slot) == decision.to_release
  }

  // Those were released as it says, and nothing else changes.
  claim if succeeds {
    every line in result.released {
      is_recorded(old state, state, line, state.policy.date_at(now))
    }
  }

  claim if succeeds {
    every id: Text {
      state.slots.row(id) == (old state).slots.row(id)
        or any line in result.released { line.slot == id }
    }
  }

  claim identical(state, State { ..old state, slots: state.slots })
  claim if succeeds {
    result.total_fee.units == result.released.sum(line => line.fee.units)
  }

  // No title loses the slot that it has, or the one that the proposal gives it.
  claim if succeeds {
    every line in result.released {
      state.titles.count_by(it => it.slot, line.slot) == 0
        and every pick in picks { board.slot_id(pick) != line.slot }
    }
  }

  // A title that the proposal leaves with no slot loses none that it fits, however late.
  claim if succeeds {
    every line in result.released { not is_awaited(board, picks, line.slot) }
  }

  // A manager who names some slots loses no other.
  claim if succeeds and decision.selection.slots is some(named) {
    every line in result.released { named.has(line.slot) }
  }

  // No fee rises without a word on a slot that's empty, now or in the proposal.
  claim if succeeds {
    every at, slot in board.slots {
      if due_slots.is_at_stake(board, picks, decision.selection, at) {
        (any line in result.released { line.slot == slot.id })
          != any line in result.left { line.slot == slot.id }
      }
    }
  }

  claim if succeeds {
    due_slots.are_the_left_slots(board, picks, decision.selection, result.left)
  }

  decision.solution.check_not_overtaken(state, now)

  prove every id in decision.to_release { is_spare(state, board, picks, id) } by {
    an_unheld_slot_is_spare(state, board, picks, id)
  }

  released = release_each(edit state, decision.to_release, decision.solution.board.today)
  total_fee = Amount.units(released.sum(line => line.fee.units))
  Receipt { released, total_fee, left: decision.left }
}

spec fn can_release(state: State, id: Text) -> Bool {
  state.slots.row(id) is some(slot)
    and slot.released is none
    and state.titles.rows_with(it => it.slot, id).size() == 0
}

spec fn is_spare(state: State, board: Board, picks: [Size?], id: Text) -> Bool {
  can_release(state, id) and every pick in picks { board.slot_id(pick) != id }
}

// An open slot has no sent title, and the board would show an unsent one.
proof fn an_unheld_slot_is_spare(state: State, board: Board, picks: [Size?], id: Text) {
  require gathering.is_board_of(state, board), not outlook.is_held(board, id)
  require any at, slot in board.slots { slot.id == id and not picks.has(at) }
  claim is_spare(state, board, picks, id)

  prove every title in board.titles { title.booking?.slot != id }
  prove every title_id: Text { state.titles.row(title_id)?.slot != id }
  prove state.titles.rows_with(it => it.slot, id).size() == 0
}

fn release_each(edit state: State, ids: [Text], today: Date) -> List<ReleasedSlot> {
  proved require ids.all_distinct(id => id)
  proved require every id in ids { can_release(state, id) }
  claim succeeds and result.map(line => line.slot) == ids
  claim succeeds and every line in result { is_recorded(old state, state, line, today) }
  claim every id: Text {
    state.slots.row(id) == (old state).slots.row(id) or ids.has(id)
  }

  claim identical(state, State { ..old state, slots: state.slots })

  var released = List<ReleasedSlot>()
  for done, id in ids {
    invariant released.size == done
    invariant every at in 0..done {
      released[at].slot == ids[at] and is_recorded(old state, state, released[at], today)
    }

    invariant every other: Text {
      state.slots.row(other) == (old state).slots.row(other) or ids[..done].has(other)
    }

    slot = record_release(edit state, id, find_empty(state, id), today)
    released.push(ReleasedSlot {
      slot: id,
      printer: slot.reservation.printer,
      printer_name: state.printer_of(slot).name,
      starts_on: slot.reservation.starts_on,
      fee: slot.released?.fee else panic("the slot was just released"),
    })
  }

  released
}
