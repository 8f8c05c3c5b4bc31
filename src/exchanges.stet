// Turns an assignment into the chains of exchanges that lead to it.
import json { Json }
import ./board { Board, MovableTitle, SlotSummary }
import ./matching { Picks }
import ./planning
import ./printing { Amount, Misfit }
import ./savings

// `days_late` is how late the title will be once it has moved, and `problem` is why it doesn't fit
// the slot that it has now.
pub data Move {
  title: Text,
  name: Text,
  from: SlotSummary?,
  to: SlotSummary?,
  days_late: Int,
  problem: Misfit?,
}

pub Move is Json { writes_null = true }

// Each move takes the slot that the one before it has left. The first takes an empty slot or none,
// unless the chain is a circle, in which it takes the slot that the last one leaves. `saving` is
// none if one of its titles no longer fits the slot that it has.
pub data Chain { is_circle: Bool, moves: List<Move>, saving: Amount? }
pub Chain is Json { writes_null = true }

// There's one move for each title that the picks take somewhere else, and no other.
pub spec fn are_the_moves(board: Board, picks: [Size?], moves: [Move]) -> Bool {
  are_among_the_moves(board, picks, moves) and every row, title in board.titles {
    if is_moved(board, title, picks[row]) {
      any move in moves { move.title == title.id }
    }
  }
}

pub spec fn are_among_the_moves(board: Board, picks: [Size?], moves: [Move]) -> Bool {
  moves.all_distinct(move => move.title) and every move in moves {
    any row, title in board.titles { is_move_of(board, title, picks[row], move) }
  }
}

spec fn is_moved(board: Board, title: MovableTitle, pick: Size?) -> Bool {
  board.slot_id(pick) != title.booking?.slot
}

spec fn is_move_of(board: Board, title: MovableTitle, pick: Size?, move: Move) -> Bool {
  is_moved(board, title, pick)
    and move.title == title.id
    and move.name == title.book.name
    and move.from == title.booking
    and move.problem == title.problem
    and move.to?.slot == board.slot_id(pick)
    and if pick is some(at) {
      at < board.slots.size and move.to == board.slots[at].summary()
    }
    and move.days_late == board.days_late(title, pick)
}

spec fn is_linked(moves: [Move]) -> Bool {
  moves.size > 0 and every step in 1..moves.size {
    moves[step - 1].from is some(left) and moves[step].to?.slot == left.slot
  }
}

// These moves can be made without any others: each slot that they take is empty, or is left by
// one of them.
pub spec fn stand_alone(board: Board, moves: [Move]) -> Bool {
  every move in moves {
    if move.to is some(to) {
      (any other in moves { other.from?.slot == to.slot })
        or every title in board.titles { title.booking?.slot != to.slot }
    }
  }
}

pub fn chains(board: Board, picks: Picks) -> List<Chain> {
  proved require planning.is_workable(board, picks)
  claim are_the_moves(board, picks, result.flat_map(chain => chain.moves))
  claim every chain in result { is_linked(chain.moves) and stand_alone(board, chain.moves) }
  claim every chain in result {
    chain.saving?.units == savings.of_moving(board, picks, chain.moves.map(move => move.title))
  }

  var waiting = list_moves(board, picks), found = List<Chain>()
  spec all = waiting
  vacated = Set.of(waiting.filter_map(move => move.from?.slot))
  while not waiting.is_empty() {
    invariant is_permutation(found.flat_map(chain => chain.moves) + waiting, all)
    invariant every chain in found { is_linked(chain.moves) and stand_alone(board, chain.moves) }

    unblocked = waiting.find_where(move => not (move.to is some(to) and vacated.has(to.slot)))
    moves = take_chain(edit waiting, unblocked else 0)
    if unblocked is none and moves.last()?.from?.slot != moves[0].to?.slot {
      panic("once every move that's left is blocked, they make circles")
    }

    proof a_whole_chain_stands_alone(board, picks, all, moves)
    saving = savings.of_moving(board, picks, moves.map(move => move.title))
    found.push(Chain {
      is_circle: unblocked is none,
      moves,
      saving: saving.map(cents => Amount.units(cents)),
    })
  }

  found
}

fn list_moves(board: Board, picks: Picks) -> List<Move> {
  proved require picks.size == board.titles.size
  claim are_the_moves(board, picks, result)

  var found = List<Move>()
  for row, title in board.titles {
    to = picks[row].map(at => board.slots[at].summary())
    if to?.slot == title.booking?.slot { continue }
    found.push(Move {
      title: title.id,
      name: title.book.name,
      from: title.booking,
      to,
      days_late: board.days_late(title, picks[row]),
      problem: title.problem,
    })
  }

  found
}

fn take_chain(edit waiting: List<Move>, first: Size) -> List<Move> {
  claim is_permutation(result + waiting, old waiting)
  claim is_linked(result)

  var chain: List<Move> = [waiting.remove(first)]
  while chain.last()?.from is some(left) {
    next = waiting.find_where(move => move.to?.slot == left.slot) else break
    chain.push(waiting.remove(next))
  }

  chain
}

proof fn a_whole_chain_stands_alone(board: Board, picks: Picks, all: [Move], chain: [Move]) {
  require planning.is_workable(board, picks), are_the_moves(board, picks, all)
  require is_linked(chain), all.has(chain[0])
  require if chain[0].to is some(to) {
    chain.last()?.from?.slot == to.slot or every move in all { move.from?.slot != to.slot }
  }

  claim stand_alone(board, chain)
}
