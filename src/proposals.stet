// The routes that solve the assignment.
import error
import format
import json { Json }
import time { Date }
import server/http { Request, Response, SignedIn }
import server/verbs { Verbs }
import ./accounts { Manager }
import ./bookings
import ./gathering { board_at }
import ./planning
import ./proposal { Proposal, propose }
import ./state { database }
import ./unused { UnusedSlot, unused_slots }

pub fn add_routes(edit router: http.Router<Text>) {
  router.with(http.Options { cpu: 30s, time_limit: 60s }, group => {
    group.read("GET /proposal", show)
    group.write("POST /proposal/approval", carry_out)
    group.read("GET /unused-slots", list_unused)
  })
}

data ProposalView is Json { id: Text, proposal: format.Flat<Proposal> }

fn show(_: SignedIn<Text>, request: Request) -> ProposalView {
  now = Clock.now()
  database.read(request, state => {
    proposal = propose(board_at(state, now))
    ProposalView { id: proposal.id(), proposal: format.Flat(proposal) }
  })
}

data Approval is Json { id: Text }

fn carry_out(caller: Manager, request: Request, approval: Approval) -> Response {
  // Other writers would have to wait if this were solved inside the change.
  now = Clock.now()
  (board, proposal) = database.read(request, state => {
    seen = board_at(state, now)
    (seen, propose(seen))
  })

  is_as_shown = proposal.id() == approval.id
  moves = proposal.chains.flat_map(chain => chain.moves)
  database.write(request, caller, (state, tx) => {
    if not is_as_shown or board_at(state, tx.now) != board {
      fail error.conflict("The proposal has changed. Look at it again.", code: "stale_proposal")
    }

    today = state.policy.date_at(tx.now)
    for move in moves {
      bookings.move_title(edit state, move.title, move.to?.slot, today)
    }

    http.empty(204)
  })
}

data UnusedList is Json { today: Date, items: List<UnusedSlot> }

// This goes by the proposal and not by the current bookings, so it never advises releasing an empty
// slot that a slipped title is about to need.
fn list_unused(_: SignedIn<Text>, request: Request) -> UnusedList {
  now = Clock.now()
  database.read(request, state => {
    board = board_at(state, now)
    UnusedList { today: board.today, items: unused_slots(board, planning.plan(board).picks) }
  })
}
