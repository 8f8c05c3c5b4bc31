import ./policy { Policy }
import ./samples { on_day, movable, open_slot }

test "unused slots are listed by their last cheap day" {
  slots = [0, 3, 6, 8, 11].map(day => open_slot("{day}", day))
  board = Board(on_day(0), Policy {}, [movable("Algebra", 0, 39, slots[2])], slots)
  listed = unused_slots(board, [4]).map(slot => {
    (slot.which.value.slot, slot.advice.value.last_cheap_day, slot.held_by)
  })

  expect listed == [
    ("6", on_day(0), "Algebra"),
    ("3", on_day(2), none),
    ("8", on_day(2), none),
    ("0", none, none),
  ]
}
