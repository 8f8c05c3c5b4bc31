// The routes that solve the assignment.
import format
import json { Json }
import time { Date }
import server/http { Request, Response, SignedIn }
import server/verbs { Verbs }
import ./accounts { Manager }
import ./approval { Solution }
import ./gathering { board_at }
import ./proposal { Proposal, propose }
import ./state { database }
import ./unused { UnusedSlot, slots_to_release }

pub fn add_routes(edit router: http.Router<Text>) {
  router.with(http.Options { cpu: 30s, time_limit: 60s }, group => {
    group.read("GET /proposal", show)
    group.write("POST /proposal/approval", carry_out)
    group.read("GET /unused-slots", list_unused)
  })
}

data ProposalView is Json { id: Text, proposal: format.Flat<Proposal> }

fn show(_: SignedIn<Text>, request: Request) -> ProposalView {
  now = Clock.now()
  database.read(request, state => {
    proposal = propose(board_at(state, now))
    ProposalView { id: proposal.id(), proposal: format.Flat(proposal) }
  })
}

data Approval is Json { id: Text }

fn carry_out(caller: Manager, request: Request, approved: Approval) -> Response {
  // Other writers would have to wait if this were solved inside the change.
  now = Clock.now()
  solution = database.read(request, state => Solution(board_at(state, now)))
  database.write(request, caller, (state, tx) => {
    approval.approve(edit state, solution, approved.id, tx.now)
    http.empty(204)
  })
}

data UnusedList is Json { today: Date, items: List<UnusedSlot> }

fn list_unused(_: SignedIn<Text>, request: Request) -> UnusedList {
  now = Clock.now()
  database.read(request, state => {
    board = board_at(state, now)
    UnusedList { today: board.today, items: slots_to_release(board) }
  })
}
