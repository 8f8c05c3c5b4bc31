// The routes that solve the assignment.
import error
import format
import json { Json }
import time { Date }
import server/http { Request, Response, SignedIn }
import server/slots
import server/verbs { Verbs }
import ./accounts { Manager }
import ./approval { Approval, Solution }
import ./board { Board }
import ./gathering { board_at }
import ./proposal { Proposal, propose }
import ./state { database }
import ./unused { UnusedSlot, slots_to_release }

// For any route that calls `solve_in_turn`.
pub const solver_limits = http.Options { cpu: 30s, time_limit: 60s }

pub fn add_routes(edit router: http.Router<Text>) {
  router.with(solver_limits, group => {
    group.read("GET /proposal", show)
    group.write("POST /proposal/approval", carry_out)
    group.read("GET /unused-slots", list_unused)
  })
}

// Runs `solve` on the current board. That can take a core for seconds, so each account's requests
// take turns, and can't crowd out anyone else's.
pub fn solve_in_turn<T: Copy + Owned>(
  request: Request,
  account: Str,
  solve: pure fn(Board) -> T,
) -> T {
  slots.run_when_free("solver {account}", () => 1, 45s, () => {
    now = Clock.now()
    database.read(request, state => solve(board_at(state, now)))
  }) else fail error.new(429, "Your earlier requests are still being solved.", code: "busy")
}

data ProposalView is Json { id: Text, proposal: format.Flat<Proposal> }

fn show(caller: SignedIn<Text>, request: Request) -> ProposalView {
  solve_in_turn(request, caller.id, board => {
    proposal = propose(board)
    ProposalView { id: proposal.id(), proposal: format.Flat(proposal) }
  })
}

fn carry_out(caller: Manager, request: Request, approved: Approval) -> Response {
  // Other writers would have to wait if this were solved inside the change.
  solution = solve_in_turn(request, caller.id, board => Solution(board))
  database.write(request, caller, (state, tx) => {
    approval.approve(edit state, solution, approved, tx.now)
    http.empty(204)
  })
}

data UnusedList is Json { today: Date, items: List<UnusedSlot> }

fn list_unused(caller: SignedIn<Text>, request: Request) -> UnusedList {
  solve_in_turn(request, caller.id, board => {
    UnusedList { today: board.today, items: slots_to_release(board) }
  })
}
