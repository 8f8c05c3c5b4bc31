// The slots that an assignment leaves empty, which the manager may want to release.
import format
import json { Json }
import ./board { Board, Booking }
import ./cancellation { Advice }
import ./matching { Picks }

// `held_by` is a title that's in the slot until the proposal is approved.
pub data UnusedSlot { which: format.Flat<Booking>, advice: format.Flat<Advice>, held_by: Text? }
pub UnusedSlot is Json { writes_null = true }

// The most urgent come first, and those whose fee can't rise any more come last.
pub fn unused_slots(board: Board, picks: Picks) -> List<UnusedSlot> {
  var unused = List<UnusedSlot>()
  for at, slot in board.slots {
    if picks.has(at) { continue }
    unused.push(UnusedSlot {
      which: format.Flat(slot.booking()),
      advice: format.Flat(cancellation.advise(slot.reservation, board.today)),
      held_by: board.titles.first_where(title => title.booking?.slot == slot.id)?.id,
    })
  }

  unused.sort_by(slot => {
    last_cheap_day = slot.advice.value.last_cheap_day
    (last_cheap_day is none, last_cheap_day else board.today)
  })

  unused
}
