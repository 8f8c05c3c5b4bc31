// The routes that show a proposal, approve it, and list the slots that it leaves unused.
import format
import json { Json }
import time { Date }
import server/http { Request, Response, SignedIn }
import server/verbs { Verbs }
import ./accounts { Manager }
import ./approval { Approval, Offer }
import ./proposal { Proposal, propose }
import ./solution { solve_in_turn, solver_limits }
import ./state { database }
import ./unused { UnusedSlot, unused_list }

pub fn add_routes(edit router: http.Router<Text>) {
  router.with(solver_limits, group => {
    group.read("GET /proposal", show)
    group.write("POST /proposal/approval", carry_out)
    group.read("GET /unused-slots", list_unused)
  })
}

data ProposalView is Json { id: Text, proposal: format.Flat<Proposal> }

fn show(caller: SignedIn<Text>, request: Request) -> ProposalView {
  solve_in_turn(request, caller.id, solution => {
    proposal = propose(solution)
    ProposalView { id: proposal.id(), proposal: format.Flat(proposal) }
  })
}

fn carry_out(caller: Manager, request: Request, approved: Approval) -> Response {
  offer = solve_in_turn(request, caller.id, solution => Offer(solution))
  database.write(request, caller, (state, tx) => {
    approval.approve(edit state, offer, approved, tx.now)
    http.empty(204)
  })
}

data UnusedList is Json { today: Date, items: List<UnusedSlot> }

fn list_unused(caller: SignedIn<Text>, request: Request) -> UnusedList {
  solve_in_turn(request, caller.id, solution => {
    UnusedList { today: solution.board.today, items: unused_list(solution) }
  })
}
