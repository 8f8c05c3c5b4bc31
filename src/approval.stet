// Carries out the chains of a proposal that the manager has approved.
import error
import json { Json }
import time { Date }
import ./board { Board }
import ./bookings { is_put_in }
import ./exchanges { Chain, Move }
import ./gathering { board_at }
import ./matching { Picks }
import ./planning
import ./proposal { propose }
import ./solution { Solution, stale_proposal }
import ./state { State }

// What an approval needs of a solution's proposal.
pub type Offer {
  pub readonly solution: Solution,
  pub readonly id: Text,
  pub readonly chains: List<Chain>,
}
  claim exchanges.are_the_moves(
    @solution.board,
    @solution.plan.picks,
    @chains.flat_map(chain => chain.moves),
  )
  claim every chain in @chains { exchanges.stand_alone(@solution.board, chain.moves) }

pub fn Offer.new(take solution: Solution) -> Offer {
  claim result.solution == old solution
  claim result.id == propose(result.solution).id()
  claim result.chains == propose(result.solution).chains

  shown = propose(solution)
  Offer { solution, id: shown.id(), chains: shown.chains }
}

// `chains` has positions in the proposal, and is left out to approve them all.
pub data Approval { id: Text, chains: List<Int>? }

// A null is refused, since a client could send one to mean that nothing was chosen.
pub Approval is Json { null_is_none = false }

fn Approval.covers(self, position: Int) -> Bool {
  if @chains is some(positions) { positions.has(position) } else { true }
}

spec fn Approval.suits(self, chains: [Chain]) -> Bool {
  if @chains is some(positions) {
    positions.size > 0
      and positions.all_distinct(position => position)
      and every position in positions { 0 <= position < chains.size }
  }
}

// The title is in one of the approved chains. This doesn't call `covers`, which the code goes by.
spec fn Approval.moves_title(self, chains: [Chain], id: Text) -> Bool {
  any position, chain in chains {
    (if @chains is some(positions) { positions.has(position) })
      and any move in chain.moves { move.title == id }
  }
}

pub fn approve(edit state: State, offer: Offer, approved: Approval, now: Moment) {
  spec board = offer.solution.board
  spec picks = offer.solution.plan.picks

  // A stale proposal is refused, and so is a bad list of chains, but nothing else is.
  claim succeeds
    == (approved.id == offer.id
      and board_at(old state, now) == board
      and approved.suits(offer.chains))
  claim if fails { identical(state, old state) }

  // Each title in an approved chain ends up just where the cheapest assignment has it. If the
  // proposal is approved whole, every unsent title does.
  claim if succeeds {
    every row, title in board.titles {
      if approved.chains is none or approved.moves_title(offer.chains, title.id) {
        is_put_in(
          (old state).titles.row(title.id),
          state.titles.row(title.id),
          board.slot_id(picks[row]),
        )
      }
    }
  }

  claim if succeeds and (old state).has_no_double_booking() { state.has_no_double_booking() }

  // No title goes where it couldn't be booked by hand, had that slot been empty.
  claim if succeeds {
    every id: Text {
      state.titles.row(id) == (old state).titles.row(id)
        or bookings.can_move(old state, id, state.titles.row(id)?.slot, board.today)
    }
  }

  // Nothing else changes.
  claim if succeeds {
    every id: Text {
      state.titles.row(id) == (old state).titles.row(id) or approved.moves_title(offer.chains, id)
    }
  }

  claim identical(state, State { ..old state, titles: state.titles })

  if approved.id != offer.id { fail stale_proposal() }
  offer.solution.check_not_overtaken(state, now)

  if approved.chains is some(positions) {
    error.check(
      not positions.is_empty()
        and positions.all(position => 0 <= position < offer.chains.size)
        and Set.of(positions).size == positions.size,
      "chains must list one or more of the proposal's chains, once each, counting from 0.",
      code: "invalid_chains",
    )
  }

  spec before = state
  moves = approved_moves(offer, approved)
  make_moves(edit state, moves, offer.solution.board.today)
  proof no_slot_is_shared(before, state, board, picks, moves)
}

fn approved_moves(offer: Offer, approved: Approval) -> List<Move> {
  spec board = offer.solution.board
  spec picks = offer.solution.plan.picks
  claim exchanges.are_among_the_moves(board, picks, result)
  claim if approved.chains is none { exchanges.are_the_moves(board, picks, result) }

  claim exchanges.stand_alone(board, result)
  claim every id: Text {
    approved.moves_title(offer.chains, id) == any move in result { move.title == id }
  }

  var moves = List<Move>()
  spec var left_out: [Move] = []
  for position, chain in offer.chains {
    invariant is_permutation(
      moves + left_out,
      offer.chains[..position].flat_map(done => done.moves),
    )
    invariant approved.chains is not none or left_out.size == 0

    if approved.covers(position) {
      moves.extend(chain.moves)
    } else {
      spec left_out = left_out + chain.moves
    }
  }

  moves
}

// A title that moves has its own pick. That's an open slot, so no sent title is there, and any
// unsent one that was there has moved too.
proof fn no_slot_is_shared(before: State, after: State, board: Board, picks: Picks, moves: [Move]) {
  require gathering.is_board_of(before, board), planning.is_workable(board, picks)
  require exchanges.are_among_the_moves(board, picks, moves), exchanges.stand_alone(board, moves)
  require every move in moves { after.titles.row(move.title)?.slot == move.to?.slot }
  require every id: Text {
    after.titles.row(id) == before.titles.row(id) or any move in moves { move.title == id }
  }

  claim if before.has_no_double_booking() { after.has_no_double_booking() }
}

fn make_moves(edit state: State, moves: [Move], today: Date) {
  proved require moves.all_distinct(move => move.title)
  proved require every move in moves { bookings.can_move(state, move.title, move.to?.slot, today) }
  claim succeeds
  claim every move in moves {
    is_put_in((old state).titles.row(move.title), state.titles.row(move.title), move.to?.slot)
  }

  claim every id: Text {
    state.titles.row(id) == (old state).titles.row(id) or any move in moves { move.title == id }
  }

  claim identical(state, State { ..old state, titles: state.titles })

  for move in moves {
    bookings.move_title(edit state, move.title, move.to?.slot, today)
  }
}
