// Carries out a proposal that the manager has approved.
import error
import time { Date }
import ./board { Board }
import ./bookings { is_put_in }
import ./exchanges { Move }
import ./gathering { board_at }
import ./matching { Picks }
import ./planning
import ./proposal { propose }
import ./state { State }

// A proposal with the board that it was made for. It's solved before the change to the store
// begins, and these claims take what's known about it into that change.
pub type Solution {
  pub readonly board: Board,
  pub readonly proposal_id: Text,
  pub readonly moves: List<Move>,
  pub readonly picks: ProofOnly<Picks>,
}
  claim @picks == planning.plan(@board).picks
  claim planning.is_cheapest(@board, @picks)
  claim exchanges.are_the_moves(@board, @picks, @moves)

pub fn Solution.new(take board: Board) -> Solution {
  claim result.board == old board
  claim result.proposal_id == propose(result.board).id()
  claim result.moves == propose(result.board).chains.flat_map(chain => chain.moves)

  shown = propose(board)
  spec picks = planning.plan(board).picks
  Solution {
    board,
    proposal_id: shown.id(),
    moves: shown.chains.flat_map(chain => chain.moves),
    picks: proof_only(picks),
  }
}

pub fn approve(edit state: State, solution: Solution, approved_id: Str, now: Moment) {
  spec board = solution.board

  // A stale proposal is refused, and no other is.
  claim succeeds == (approved_id == solution.proposal_id and board_at(old state, now) == board)

  // Each unsent title ends up just where the cheapest assignment has it.
  claim if succeeds {
    every row, title in board.titles {
      is_put_in(
        (old state).titles.row(title.id),
        state.titles.row(title.id),
        board.slot_id(solution.picks[row]),
      )
    }
  }

  claim if succeeds and (old state).has_no_double_booking() { state.has_no_double_booking() }

  // Nothing else changes.
  claim if succeeds {
    every id: Text {
      state.titles.row(id) == (old state).titles.row(id)
        or any move in solution.moves { move.title == id }
    }
  }

  claim identical(state, State { ..old state, titles: state.titles })

  if approved_id != solution.proposal_id or board_at(state, now) != solution.board {
    fail stale_proposal()
  }

  spec before = state
  make_moves(edit state, solution.moves, solution.board.today)
  proof no_slot_is_shared(before, state, board, solution.picks)
}

pub fn stale_proposal() -> error.Error {
  error.conflict("The proposal has changed. Look at it again.", code: "stale_proposal")
}

// An unsent title has its own pick, which is an open slot, so no sent title is there.
proof fn no_slot_is_shared(before: State, after: State, board: Board, picks: Picks) {
  require gathering.is_board_of(before, board), planning.is_workable(board, picks)
  require every row, title in board.titles {
    after.titles.row(title.id)?.slot == board.slot_id(picks[row])
  }

  require every id: Text {
    after.titles.row(id) == before.titles.row(id) or any title in board.titles { title.id == id }
  }

  claim if before.has_no_double_booking() { after.has_no_double_booking() }
}

fn make_moves(edit state: State, moves: [Move], today: Date) {
  proved require moves.all_distinct(move => move.title)
  proved require every move in moves { bookings.can_move(state, move.title, move.to?.slot, today) }
  claim succeeds
  claim every move in moves {
    is_put_in((old state).titles.row(move.title), state.titles.row(move.title), move.to?.slot)
  }

  claim every id: Text {
    state.titles.row(id) == (old state).titles.row(id) or any move in moves { move.title == id }
  }

  claim identical(state, State { ..old state, titles: state.titles })

  for move in moves {
    bookings.move_title(edit state, move.title, move.to?.slot, today)
  }
}
