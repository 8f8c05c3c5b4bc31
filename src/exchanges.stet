// Turns an assignment into the chains of exchanges that lead to it.
import json { Json }
import ./board { Board, Booking }
import ./matching { Picks }

// `days_late` is how late the title will be once it has moved.
pub data Move { title: Text, name: Text, from: Booking?, to: Booking?, days_late: Int }
pub Move is Json { writes_null = true }

// Each move takes the slot that the one before it has left. The first takes an empty slot or none,
// unless the chain is a circle, in which it takes the slot that the last one leaves.
pub data Chain { is_circle: Bool, moves: List<Move> }
pub Chain is Json

pub fn chains(board: Board, picks: Picks) -> List<Chain> {
  var waiting = moves(board, picks), found = List<Chain>()
  vacated = Set.of(waiting.filter_map(move => move.from?.slot))
  while not waiting.is_empty() {
    unblocked = waiting.find_where(move => not (move.to is some(to) and vacated.has(to.slot)))
    found.push(Chain {
      is_circle: unblocked is none,
      moves: take_chain(edit waiting, unblocked else 0),
    })
  }

  found
}

fn moves(board: Board, picks: Picks) -> List<Move> {
  var found = List<Move>()
  for row, title in board.titles {
    to = picks[row].map(at => board.slots[at].booking())
    if to?.slot == title.booking?.slot { continue }
    found.push(Move {
      title: title.id,
      name: title.book.name,
      from: title.booking,
      to,
      days_late: board.days_late(title, picks[row]),
    })
  }

  found
}

fn take_chain(edit waiting: List<Move>, first: Size) -> List<Move> {
  var chain: List<Move> = [waiting.remove(first)]
  while chain.last()?.from is some(left) {
    next = waiting.find_where(move => move.to?.slot == left.slot) else break
    chain.push(waiting.remove(next))
  }

  chain
}
