import ./planning
import ./policy { Policy }
import ./random_boards { random_board }
import ./samples { on_day, movable, open_slot }

// Titles A to D are in the first four of five slots.
fn chains_to(picks: Picks) -> List<Text> {
  slots = List.filled_by(5, at => open_slot("{at}", 9 + at))
  titles = List.filled_by(4, row => movable(["A", "B", "C", "D"][row], 0, 39, slots[row]))
  chains(Board(on_day(0), Policy {}, titles, slots), picks).map(chain => {
    names = chain.moves.map(move => move.name).join(" ")
    if chain.is_circle { "({names})" } else { names }
  })
}

test "a chain starts with the move that nothing blocks" {
  expect chains_to([0, 1, 2, 3]).is_empty()
  expect chains_to([1, 2, 3, 4]) == ["D C B A"]
  expect chains_to([1, none, 2, 4]) == ["B A", "D"]
}

test "titles that take each other's slots make a circle" {
  expect chains_to([1, 0, 3, 4]) == ["D C", "(A B)"]
  expect chains_to([1, 2, 0, 3]) == ["(A C B)"]
}

test "the chains lead to the plan, and no move takes a slot that's still held" (seed: u64) {
  board = random_board(seed)
  picks = planning.plan(board).picks
  var slot_of = Map.of(board.titles, title => (title.id, title.booking?.slot))
  for chain in chains(board, picks) {
    closes = chain.moves[0].to is some(to) and chain.moves.last()?.from?.slot == to.slot
    expect chain.is_circle == closes
    for step, move in chain.moves {
      expect slot_of.get(move.title) == some(move.from?.slot) and move.from != move.to
      is_held = move.to is some(to) and slot_of.values().has(to.slot)
      expect is_held == (chain.is_circle and step == 0)
      slot_of[move.title] = move.to?.slot
    }
  }

  expect slot_of.values() == picks.map(pick => pick.map(at => board.slots[at].id))
}
