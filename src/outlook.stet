// What lies ahead for each open slot. The unused list and the release of the due slots both go by
// this, so they agree on each slot's fee, its titles and its place in the order.
import ./board { Board }
import ./cancellation { Advice }
import ./matching { Picks }

// `holder` is the title that's in the slot now, and `taker` the one that the picks give it to. Like
// `at`, they're positions on the board.
pub data Outlook { at: Size, advice: Advice, holder: Size?, taker: Size? }

pub spec fn is_held(board: Board, id: Text) -> Bool {
  any title in board.titles { title.booking?.slot == id }
}

pub spec fn Outlook.is_true_of(self, board: Board, picks: [Size?]) -> Bool {
  @at < board.slots.size
    and @advice == cancellation.advise(board.slots[@at].reservation, board.today)
    and (if @holder is some(row) {
      row < board.titles.size and board.titles[row].booking?.slot == board.slots[@at].id
    } else {
      not is_held(board, board.slots[@at].id)
    })
    and if @taker is some(row) {
      row < picks.size and picks[row] == @at
    } else {
      not picks.has(@at)
    }
}

// Those whose fee can't rise any more come last.
pub spec fn is_as_urgent(earlier: Advice, later: Advice) -> Bool {
  if later.last_cheap_day is some(day) { earlier.last_cheap_day is some(first) and first <= day }
}

// Returns one for each open slot, most urgent first.
pub fn outlooks(board: Board, picks: Picks) -> List<Outlook> {
  claim result.all_distinct(outlook => outlook.at)
  claim every at in 0..board.slots.size {
    any outlook in result { outlook.at == at }
  }

  claim every outlook in result { outlook.is_true_of(board, picks) }
  claim every later in 0..result.size {
    every earlier in 0..later { is_as_urgent(result[earlier].advice, result[later].advice) }
  }

  holders = holders_by_slot(board)
  var found = List<Outlook>()
  for at, slot in board.slots {
    found.push(Outlook {
      at,
      advice: cancellation.advise(slot.reservation, board.today),
      holder: holders.get(slot.id),
      taker: picks.find(at),
    })
  }

  found.sort_by(outlook => {
    last_cheap_day = outlook.advice.last_cheap_day
    (last_cheap_day is none, last_cheap_day else board.today)
  })

  found
}

fn holders_by_slot(board: Board) -> Map<Text, Size> {
  claim every id, row in result {
    row < board.titles.size and board.titles[row].booking?.slot == id
  }

  claim every title in board.titles {
    if title.booking is some(booking) { result.has(booking.slot) }
  }

  var holders = Map<Text, Size>()
  for row, title in board.titles {
    if title.booking is some(booking) { holders[booking.slot] = row }
  }

  holders
}
