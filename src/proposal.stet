// What the manager is asked to approve.
import codec
import json { Json }
import sha256
import ./board { Board, Cost, LateSentTitle, MovableTitle }
import ./exchanges { Chain }
import ./matching { Picks }
import ./planning
import ./printing { Amount }
import ./solution { Solution }

// `cost_of_keeping` is none if the current assignment is no longer workable.
pub data Proposal {
  chains: List<Chain>,
  at_risk: List<Risk>,
  cost: Bill,
  cost_of_keeping: Bill?,
  cost_of_pins: Amount,
}

pub Proposal is Json { writes_null = true }

// A title that would be late or have no slot, whether or not it moves.
pub data Risk { title: Text, name: Text, slot: Text?, days_late: Int, files_sent: Bool }
pub Risk is Json { writes_null = true }

pub data Bill {
  total: Amount,
  printing: Amount,
  lateness: Amount,
  disruption: Amount,
  rebooking: Amount,
  waste: Amount,
}

// Every title that would have no slot or miss its deadline is listed, and no other.
spec fn are_the_risks(board: Board, picks: [Size?], listed: [Risk]) -> Bool {
  (every row, title in board.titles {
    is_on_time(board, title, picks[row])
      or any risk in listed { shows_unsent(board, title, picks[row], risk) }
  })
    and (every title in board.late_sent {
      any risk in listed { shows_sent(title, risk) }
    })
    and every risk in listed {
      (any row, title in board.titles { shows_unsent(board, title, picks[row], risk) })
        or any title in board.late_sent { shows_sent(title, risk) }
    }
}

spec fn shows_unsent(board: Board, title: MovableTitle, pick: Size?, risk: Risk) -> Bool {
  not is_on_time(board, title, pick)
    and risk.title == title.id
    and risk.slot == board.slot_id(pick)
    and risk.days_late == board.days_late(title, pick)
    and not risk.files_sent
}

spec fn shows_sent(title: LateSentTitle, risk: Risk) -> Bool {
  risk.title == title.id
    and risk.slot == title.slot
    and risk.days_late == title.days_late
    and risk.files_sent
}

// This doesn't call `days_late`, so that the two can't share a mistake.
spec fn is_on_time(board: Board, title: MovableTitle, pick: Size?) -> Bool {
  pick is some(at) and board.slots[at].reservation.delivers_on <= title.book.deadline
}

pub fn propose(solution: Solution) -> Proposal {
  spec board = solution.board
  spec planned = solution.plan
  claim exchanges.are_the_moves(board, planned.picks, result.chains.flat_map(chain => chain.moves))
  claim result.chains == exchanges.chains(board, planned.picks)
  claim are_the_risks(board, planned.picks, result.at_risk)
  claim result.cost.total.units == planned.cost.total()
  claim result.cost_of_keeping?.total.units == planned.cost_of_keeping?.total()
  claim if result.cost_of_keeping is some(keeping) { result.cost.total <= keeping.total }
  claim result.cost_of_pins.units == planning.cost_of_pins(board, planned)

  plan = solution.plan
  Proposal {
    chains: exchanges.chains(solution.board, plan.picks),
    at_risk: risks(solution.board, plan.picks),
    cost: bill(plan.cost),
    cost_of_keeping: plan.cost_of_keeping.map(cost => bill(cost)),
    cost_of_pins: Amount.units(planning.cost_of_pins(solution.board, plan)),
  }
}

// Proposals aren't stored. The id is a hash of all that one shows, so it lasts until that changes.
pub fn Proposal.id(self) -> Text { codec.hex(sha256.sha256(json.encode(self))) }

fn risks(board: Board, picks: Picks) -> List<Risk> {
  proved require planning.is_workable(board, picks)
  claim are_the_risks(board, picks, result)

  var found = List<Risk>()
  for row, title in board.titles {
    slot = picks[row].map(at => board.slots[at].id)
    days_late = board.days_late(title, picks[row])
    if slot is none or days_late > 0 {
      found.push(Risk {
        title: title.id,
        name: title.book.name,
        slot,
        days_late,
        files_sent: false,
      })
    }
  }

  for title in board.late_sent {
    LateSentTitle { id, name, slot, days_late } = title
    found.push(Risk { title: id, name, slot, days_late, files_sent: true })
  }

  found
}

fn bill(cost: Cost) -> Bill {
  claim result.total
    == result.printing + result.lateness + result.disruption + result.rebooking + result.waste

  Bill {
    total: Amount.units(cost.total()),
    printing: Amount.units(cost.printing),
    lateness: Amount.units(cost.lateness),
    disruption: Amount.units(cost.disruption),
    rebooking: Amount.units(cost.rebooking),
    waste: Amount.units(cost.waste),
  }
}
