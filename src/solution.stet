// Solve first, then save unless overtaken.
//
// Solving can take seconds, and other writers would have to wait if it were done inside a change to
// the store. So a route calls `solve_in_turn` first, and works out there all that it needs from the
// Solution. Its change then calls `check_not_overtaken` before it saves anything.
import error
import server/http { Request }
import server/slots
import ./board { Board }
import ./gathering { board_at }
import ./planning { Plan }
import ./state { database, State }

// A board and its plan. The later claims repeat some of `plan`'s, since the prover doesn't take the
// first to mean that `plan` returned.
pub type Solution { pub readonly board: Board, pub readonly plan: Plan }
  claim @plan == planning.plan(@board)
  claim planning.is_cheapest(@board, @plan.picks)
  claim @plan.cost.total() == @board.total_cost(@plan.picks)
  claim if @plan.cost_of_keeping is some(keeping) { @plan.cost.total() <= keeping.total() }

pub fn Solution.new(take board: Board) -> Solution {
  claim result.board == old board

  plan = planning.plan(board)
  Solution { board, plan }
}

// For any route that calls `solve_in_turn`.
pub const solver_limits = http.Options { cpu: 30s, time_limit: 60s }

// Solves the current board, and returns what `work_out` makes of that. It can take a core for
// seconds, so each account's requests take turns, and can't crowd out anyone else's.
pub fn solve_in_turn<T: Copy + Owned>(
  request: Request,
  account: Str,
  work_out: pure fn(take Solution) -> T,
) -> T {
  slots.run_when_free("solver {account}", () => 1, 45s, () => {
    now = Clock.now()
    database.read(request, state => work_out(Solution(board_at(state, now))))
  }) else fail error.new(429, "Your earlier requests are still being solved.", code: "busy")
}

// A solution is overtaken once anything that it goes by has changed, even just the day.
pub fn Solution.check_not_overtaken(self, state: State, now: Moment) {
  claim succeeds == (board_at(state, now) == @board)

  if board_at(state, now) != @board { fail stale_proposal() }
}

pub fn stale_proposal() -> error.Error {
  error.conflict("The proposal has changed. Look at it again.", code: "stale_proposal")
}
