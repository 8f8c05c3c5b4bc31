// Releasing a slot. That's final, so one that the proposal needs is kept unless it's forced.
import error
import json { Json }
import time { Date }
import server/http { Request, Response }
import server/verbs { Verbs }
import ./accounts { Manager }
import ./cancellation
import ./gathering { board_at }
import ./planning
import ./printing { Release, Slot }
import ./slots { find_empty }
import ./solution { Solution, solve_in_turn, solver_limits, stale_proposal }
import ./state { database, State }

pub fn add_routes(edit router: http.Router<Text>) {
  router.with(solver_limits, group => group.write("POST /slots/:id/release", release))
}

data Choice is Json { force: Bool = false }

// What a release goes by. Nothing is solved for one that looks set to be refused anyway.
type Basis = forced | solved(Solution) | unsolved

data SlotNeeded { title_name: Text }

// This has the form of any other error, but an `error.Error` can't have a user's text as its
// message.
data Refusal is Json { error: Text, message: Text }

fn release(
  caller: Manager,
  request: Request,
  id: Str,
  body: http.Body,
  choice: http.Later<Choice>,
) -> Response {
  is_forced = (not body.bytes.is_empty() and choice.read().force) catch e {
    _ = find_empty(database.state(), id)  // Its refusals come first.
    fail e
  }

  // Refusing is left to the write, so that a repeat under an idempotency key gets its first reply.
  basis: Basis = if is_forced {
    :forced
  } else if is_empty_and_reserved(database.state(), id) {
    :solved(solve_in_turn(request, caller.id, solution => solution))
  } else {
    :unsolved
  }

  database.write(request, caller, (state, tx) => {
    slot = release_slot(edit state, id, basis, tx.now) catch SlotNeeded(needed) {
      message = "The proposal gives this slot to {needed.title_name}."
      return http.json(409, json.encode(Refusal { error: "slot_needed", message }))
    }

    http.json_of(200, slots.view(state, id, slot))
  })
}

fn is_empty_and_reserved(state: State, id: Str) -> Bool {
  state.slots.get(id) is some(slot)
    and slot.released is none
    and state.titles.count_by(it => it.slot, id) == 0
}

fn release_slot(edit state: State, id: Str, basis: Basis, now: Moment) -> Slot {
  // Unless it's forced, no title is given the slot in the proposal for the data as it is just now.
  claim if succeeds and basis is not :forced {
    every pick in planning.plan(board_at(old state, now)).picks {
      board_at(old state, now).slot_id(pick) != id
    }
  }

  // Any other empty slot that's still reserved can be released, unless the solution is overtaken.
  claim succeeds
    == (is_empty_and_reserved(old state, id) and match basis {
      :forced => true
      :solved(solution) => solution.board == board_at(old state, now)
        and every pick in solution.plan.picks { solution.board.slot_id(pick) != id }
      :unsolved => false
    })

  claim if succeeds {
    state.slots.row(id) == result
      and result.released is some(release)
      and release.on == state.policy.date_at(now)
      and release.fee == cancellation.fee_on(result.reservation, release.on)
  } else {
    identical(state, old state)
  }

  slot = find_empty(state, id)
  match basis {
    :forced => {}
    :solved(solution) => {
      solution.check_not_overtaken(state, now)
      Solution { board, plan } = solution
      if plan.picks.find_where(pick => pick is some(at) and board.slots[at].id == id) is some(row) {
        fail SlotNeeded { title_name: board.titles[row].book.name }
      }
    }
    :unsolved => fail stale_proposal()
  }

  record_release(edit state, id, slot, state.policy.date_at(now))
}

pub fn record_release(edit state: State, id: Str, take slot: Slot, today: Date) -> Slot {
  slot.released = Release { on: today, fee: cancellation.fee_on(slot.reservation, today) }
  state.slots.put(id, slot)
  slot
}
