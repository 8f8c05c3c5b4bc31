// The slots that an assignment leaves empty, which the manager may want to release.
import format
import json { Json }
import ./board { Board, OpenSlot, SlotSummary }
import ./cancellation { Advice }
import ./matching { Picks }
import ./outlook { Outlook, outlooks }
import ./proposal
import ./solution { Solution }

// `held_by` is a title that's in the slot until the proposal is approved.
pub data UnusedSlot { which: format.Flat<SlotSummary>, advice: format.Flat<Advice>, held_by: Text? }
pub UnusedSlot is Json { writes_null = true }

// Each slot that no title is given is listed once, with its own advice, and no other is.
pub spec fn are_the_empty_slots(board: Board, picks: [Size?], listed: [UnusedSlot]) -> Bool {
  listed.all_distinct(item => item.which.value.slot)
    and (every at, slot in board.slots {
      picks.has(at) or any item in listed { item.which.value.slot == slot.id }
    })
    and every item in listed {
      any at, slot in board.slots { not picks.has(at) and describes(board, slot, item) }
    }
}

spec fn describes(board: Board, slot: OpenSlot, item: UnusedSlot) -> Bool {
  item.which.value == slot.summary()
    and item.advice.value == cancellation.advise(slot.reservation, board.today)
    and if item.held_by is some(id) {
      any title in board.titles { title.id == id and title.booking?.slot == slot.id }
    } else {
      every title in board.titles { title.booking?.slot != slot.id }
    }
}

// Those whose fee can't rise any more come last.
spec fn is_most_urgent_first(listed: [UnusedSlot]) -> Bool {
  every at in 1..listed.size {
    if listed[at].advice.value.last_cheap_day is some(day) {
      listed[at - 1].advice.value.last_cheap_day is some(earlier) and earlier <= day
    }
  }
}

// This goes by the proposal and not by the current bookings, so it never advises releasing an empty
// slot that a slipped title is about to need.
pub fn unused_list(solution: Solution) -> List<UnusedSlot> {
  claim are_the_empty_slots(solution.board, solution.plan.picks, result)
  claim is_most_urgent_first(result)

  // Nobody is told both to release a slot and to move a title into it.
  claim if proposal.propose(solution) returns shown {
    every move in shown.chains.flat_map(chain => chain.moves) {
      every item in result { move.to?.slot != item.which.value.slot }
    }
  }

  unused_slots(solution.board, solution.plan.picks)
}

pub fn unused_slots(board: Board, picks: Picks) -> List<UnusedSlot> {
  claim are_the_empty_slots(board, picks, result)
  claim is_most_urgent_first(result)

  // This is how the release of the due slots is proved to keep the same order.
  claim result.map(item => item.which.value.slot)
    == outlooks(board, picks)
      .filter(outlook => outlook.taker is none)
      .map(outlook => board.slots[outlook.at].id)

  outlooks(board, picks)
    .filter(outlook => outlook.taker is none)
    .map(outlook => item_for(board, outlook))
}

fn item_for(board: Board, outlook: Outlook) -> UnusedSlot {
  UnusedSlot {
    which: format.Flat(board.slots[outlook.at].summary()),
    advice: format.Flat(outlook.advice),
    held_by: outlook.holder.map(row => board.titles[row].id),
  }
}
