import ./policy { Policy }
import ./samples { march, movable, open_slot }

test "unused slots are listed by their last cheap day" {
  slots = [1, 4, 7, 9, 12].map(day => open_slot("{day}", day))
  board = Board(march(1), Policy {}, [movable("Algebra", 1, 40, slots[2])], slots)
  listed = unused_slots(board, [4]).map(slot => {
    (slot.which.value.slot, slot.advice.value.last_cheap_day, slot.held_by)
  })

  expect listed
    == [("7", march(1), "Algebra"), ("4", march(3), none), ("9", march(3), none), ("1", none, none)]
}
