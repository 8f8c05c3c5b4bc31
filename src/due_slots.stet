// Releasing all of the unused slots whose fees are about to rise, in one change.
import json { Json }
import time { Date }
import server/http { Request, Response }
import server/verbs { Verbs }
import ./accounts { Manager }
import ./approval
import ./board { Board }
import ./gathering { board_at }
import ./printing { Amount, Money }
import ./proposals { solve_in_turn, solver_limits }
import ./releases { record_release }
import ./slots { find_empty }
import ./state { database, State }
import ./unused { UnusedSlot, slots_to_release }

pub fn add_routes(edit router: http.Router<Text>) {
  router.with(solver_limits, group => group.write("POST /unused-slots/release", release))
}

data Cutoff is Json { through: Date }

data ReleasedSlot { slot: Text, printer: Text, printer_name: Text, starts_on: Date, fee: Money }
data Receipt is Json { released: List<ReleasedSlot>, total_fee: Amount }

// The unused list, with the board that it was made for.
type Listing { board: Board, unused: List<UnusedSlot> }

fn Listing.new(take board: Board) -> Listing {
  unused = slots_to_release(board)
  Listing { board, unused }
}

fn release(caller: Manager, request: Request, cutoff: Cutoff) -> Response {
  // Other writers would have to wait if this were solved inside the change.
  listing = solve_in_turn(request, caller.id, board => Listing(board))
  database.write(request, caller, (state, tx) => {
    http.json_of(200, release_due(edit state, listing, cutoff.through, tx.now))
  })
}

// A slot is never released with a title in it, even one that the proposal would move out.
fn is_due(item: UnusedSlot, through: Date) -> Bool {
  item.held_by is none and item.advice.value.last_cheap_day is some(day) and day <= through
}

fn release_due(edit state: State, listing: Listing, through: Date, now: Moment) -> Receipt {
  if listing.board != board_at(state, now) { fail approval.stale_proposal() }

  var released = List<ReleasedSlot>()
  for item in listing.unused.filter(item => is_due(item, through)) {
    id = item.which.value.slot
    slot = record_release(edit state, id, find_empty(state, id), listing.board.today)
    released.push(ReleasedSlot {
      slot: id,
      printer: slot.reservation.printer,
      printer_name: state.printer_of(slot).name,
      starts_on: slot.reservation.starts_on,
      fee: slot.released?.fee else panic("the slot was just released"),
    })
  }

  total_fee = Amount.units(released.sum(line => line.fee.units))
  Receipt { released, total_fee }
}
