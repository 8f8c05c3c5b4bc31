// Takes the real server through a random season. The proofs stop short of the handlers and their
// JSON, so this goes by the replies alone, and calls none of the program's functions.
import json { Json }
import random { Rng }
import time { Date }
import server/scenarios { TestClient, day, move_clock }
import ./printing { Amount }
import ./samples { on_day }
import ./scenes {
  add_printer, add_slot, add_title, approve, approve_chains, book, expect_conflict, log_in_manager,
  pin, release_named, release_through, send_files, set_late_day_cost, slip, unpin, with_server,
}

with scenarios

data Title is Json {
  id: Text,
  ready_on: Date,
  slot: Text?,
  files_sent_on: Date?,
  problem: Text?,
  pinned: Bool,
  late_day_cost: Amount?,
}

data Slot is Json { id: Text, starts_on: Date, released: Release? }
data Release { on: Date, fee: Amount }
data Unused is Json { slot: Text, fee_today: Amount, last_cheap_day: Date?, held_by: Text? }
data Released { slot: Text, fee: Amount }

data Left {
  slot: Text,
  starts_on: Date,
  last_cheap_day: Date,
  fee_today: Amount,
  fee_after: Amount,
  reason: Text,
  title: Text?,
}

data Receipt is Json { released: List<Released>, total_fee: Amount, left: List<Left> }
data Place { slot: Text }
data Move { title: Text, from: Place?, to: Place?, problem: Text? }
data Chain { moves: List<Move>, saving: Amount? }
data Risk { title: Text, slot: Text? }
data Bill { total: Amount }

data Proposal is Json {
  id: Text,
  chains: List<Chain>,
  at_risk: List<Risk>,
  cost: Bill,
  cost_of_keeping: Bill?,
  cost_of_pins: Amount,
}

// What the manager sees on one day.
data Desk {
  today: Date,
  titles: List<Title>,
  slots: List<Slot>,
  unused: List<Unused>,
  proposal: Proposal,
}

fn list_titles(manager: TestClient) -> List<Title> {
  json.decode<List<Title>>(manager.get("/titles").json_at("items"))
}

fn list_slots(manager: TestClient) -> List<Slot> {
  json.decode<List<Slot>>(manager.get("/slots").json_at("items"))
}

fn look(manager: TestClient, today: Date) -> Desk {
  Desk {
    today,
    titles: list_titles(manager),
    slots: list_slots(manager),
    unused: json.decode<List<Unused>>(manager.get("/unused-slots").json_at("items")),
    proposal: json.decode<Proposal>(manager.get("/proposal").body),
  }
}

fn Desk.is_upcoming(self, slot: Slot) -> Bool { slot.released is none and @today <= slot.starts_on }

// Every title here suits every printer.
fn Desk.fits(self, title: Title, slot: Slot) -> Bool {
  @is_upcoming(slot) and title.ready_on <= slot.starts_on
}

fn Desk.is_workable(self, titles: [Title]) -> Bool {
  @slots.all(slot => {
    inside = titles.filter(title => title.slot == slot.id)
    inside.size <= 1 and inside.all(title => title.files_sent_on is not none or @fits(title, slot))
  })
}

fn Desk.fits_its_slot(self, title: Title) -> Bool {
  @slots.any(slot => slot.id == title.slot and @fits(title, slot))
}

fn Desk.pin_holds(self, title: Title) -> Bool { title.pinned and @fits_its_slot(title) }

fn Desk.titles_as_proposed(self) -> List<Title> { @titles_after(@proposal.chains) }

fn Desk.titles_after(self, chains: [Chain]) -> List<Title> {
  var titles = copy @titles
  for move in chains.flat_map(chain => chain.moves) {
    edit title = titles.first_where(other => other.id == move.title) else panic("no such title")
    expect title.files_sent_on is none and title.slot == move.from?.slot
    expect not @pin_holds(title)
    expect move.problem == title.problem
    title.problem = none
    title.pinned = false
    title.slot = move.to?.slot
  }

  titles
}

fn Desk.expect_agreement(self) {
  proposed = @titles_as_proposed()
  expect @is_workable(proposed)
  expect (@proposal.cost_of_keeping is not none) == @is_workable(@titles)
  if @proposal.cost_of_keeping is some(keeping) {
    expect @proposal.cost.total <= keeping.total
    expect @proposal.chains.is_empty() == (@proposal.cost == keeping)
    saved = @proposal.chains.sum(chain => chain.saving?.units else panic("every title could stay"))
    expect saved == (keeping.total - @proposal.cost.total).units
  }

  expect @proposal.cost_of_pins == 0 or @titles.any(title => @pin_holds(title))

  empty = @slots.filter(slot => @is_upcoming(slot) and proposed.all(title => title.slot != slot.id))
  expect @unused.map(item => item.slot).sorted() == empty.map(slot => slot.id).sorted()
  for item in @unused {
    expect item.held_by == @titles.first_where(title => title.slot == item.slot)?.id
  }
}

fn Desk.reason_to_keep(self, slot: Slot, force: Bool) -> Text? {
  if slot.released is not none { return "released" }
  if @titles.any(title => title.slot == slot.id) { return "slot_taken" }
  if not force and @titles_as_proposed().any(title => title.slot == slot.id) {
    return "slot_needed"
  }

  none
}

fn Desk.first_waiting_for(self, id: Str) -> Text? {
  slot = @slots.first_where(other => other.id == id) else panic("no such slot")
  waiting = @proposal.at_risk.filter(risk => risk.slot is none).map(risk => risk.title)
  waiting.first_where(waiter => @titles.any(title => title.id == waiter and @fits(title, slot)))
}

fn Desk.due_through(self, through: Date) -> List<Released> {
  @unused
    .filter(item => item.last_cheap_day is some(last) and last <= through)
    .filter(item => @titles.all(title => title.slot != item.slot))
    .filter(item => @first_waiting_for(item.slot) is none)
    .map(item => Released { slot: item.slot, fee: item.fee_today })
}

// Returns why a due slot that wasn't released is listed, and for which title.
fn Desk.reason_to_list(self, slot: Slot) -> (Text, Text?)? {
  holder = @titles.first_where(title => title.slot == slot.id)?.id
  taker = @titles_as_proposed().first_where(title => title.slot == slot.id)?.id
  if holder is not none and taker is not none { return none }
  if holder is not none { return ("held", holder) }
  if taker is not none { return ("proposed", taker) }
  if @first_waiting_for(slot.id) is some(waiter) { return ("fits_waiting", waiter) }
  ("not_named", none)
}

// Each slot here costs 500 to release from five days before it starts, and 5,000 once it has.
fn Desk.left_through(self, through: Date, released: [Released]) -> List<Left> {
  left = @slots_after(released).filter_map(slot => {
    days_to_go = slot.starts_on.day_number() - @today.day_number()
    is_free = days_to_go > 5
    last_cheap_day = Date.from_day_number(slot.starts_on.day_number() - if is_free { 6 } else { 1 })
    if slot.released is not none or days_to_go <= 0 or through < last_cheap_day { return none }
    (reason, title) = try @reason_to_list(slot)
    Left {
      slot: slot.id,
      starts_on: slot.starts_on,
      last_cheap_day,
      fee_today: if is_free { 0 } else { 500 },
      fee_after: if is_free { 500 } else { 5_000 },
      reason,
      title,
    }
  })

  left.sorted_by(line => (line.last_cheap_day, line.starts_on, line.slot[..]))
}

fn Desk.slots_after(self, released: [Released]) -> List<Slot> {
  @slots.map(slot => {
    line = released.first_where(other => other.slot == slot.id) else return slot
    Slot { ..slot, released: Release { on: @today, fee: line.fee } }
  })
}

// This is refused if the title's files have been sent.
fn slip_at_random(manager: TestClient, title: Title, edit rng: Rng) {
  _ = slip(manager, title.id, ready: rng.below(12) - 1)
}

fn release_due(manager: TestClient, desk: Desk, named: List<Text>?, edit rng: Rng) {
  through = desk.today.plus_days(rng.below(5) - 1) else panic("the season is in March")
  var due = desk.due_through(through)
  reply = if named is some(ids) {
    due.retain(line => ids.has(line.slot))
    release_named(manager, through, ids)
  } else {
    release_through(manager, through)
  }

  expect reply.status() == 200
  receipt = json.decode<Receipt>(reply.body)
  expect receipt.released == due
  expect receipt.left == desk.left_through(through, due)
  expect receipt.total_fee.units == due.sum(line => line.fee.units)
  expect list_slots(manager) == desk.slots_after(due)
}

type Action =
  | slip
  | book_by_hand
  | send
  | release
  | release_any
  | release_due
  | release_named
  | approval
  | partial_approval
  | pin
  | unpin
  | set_cost

fn act(manager: TestClient, desk: Desk, edit rng: Rng) {
  title = desk.titles[rng.below(desk.titles.size)]
  match Action.all[rng.below(Action.all.size)] {
    :slip => slip_at_random(manager, title, edit rng)
    :book_by_hand => {
      slot = desk.slots[rng.below(desk.slots.size)]
      is_free = desk.titles.all(other => other.id == title.id or other.slot != slot.id)
      may_go = title.slot == slot.id or not desk.pin_holds(title)
      is_valid = is_free and may_go and title.files_sent_on is none and desk.fits(title, slot)
      expect book(manager, title.id, slot.id).status() == if is_valid { 204 } else { 409 }
    }
    :send => _ = send_files(manager, title.id)
    :release => if rng.choice(desk.unused) is some(item) {
      reply = manager.post("/slots/{item.slot}/release", "")
      if item.held_by is none {
        expect json.decode<Slot>(reply.body).released
          == Release { on: desk.today, fee: item.fee_today }
      } else {
        expect reply.status() == 409
      }
    }
    :release_any => {
      (slot, force) = (desk.slots[rng.below(desk.slots.size)], rng.below(3) == 0)
      reply = manager.post("/slots/{slot.id}/release", json.object().put("force", force).finish())
      if desk.reason_to_keep(slot, force) is some(code) {
        expect_conflict(reply, code)
      } else {
        expect reply.status() == 200
      }
    }
    :release_due => release_due(manager, desk, none, edit rng)
    :release_named => {
      // The manager picks from the list that they read, and mistypes some. Then a title slips.
      var named = desk.unused.map(item => item.slot)
      rng.shuffle(edit named)
      named.truncate(rng.below(4))
      if rng.below(2) == 0 {
        named.append([desk.slots[rng.below(desk.slots.size)].id, ""])
      }

      slip_at_random(manager, title, edit rng)
      release_due(manager, look(manager, desk.today), named, edit rng)
    }
    :approval => {
      expect approve(manager, desk.proposal.id).status() == 204
      expect list_titles(manager) == desk.titles_as_proposed()
    }
    :partial_approval => {
      var positions = List.filled_by(desk.proposal.chains.size, position => Int(position))
      rng.shuffle(edit positions)
      positions.truncate(1 + rng.below(2))
      status = approve_chains(manager, desk.proposal.id, positions).status()
      expect status == if positions.is_empty() { 400 } else { 204 }
      expect list_titles(manager)
        == desk.titles_after(positions.map(at => desk.proposal.chains[at]))
    }
    :pin => {
      is_valid = title.files_sent_on is none and desk.fits_its_slot(title)
      expect pin(manager, title.id).status() == if is_valid { 204 } else { 409 }
      after = json.decode<Proposal>(manager.get("/proposal").body)
      expect after.cost_of_keeping == desk.proposal.cost_of_keeping
      expect after.cost.total - after.cost_of_pins
        == desk.proposal.cost.total - desk.proposal.cost_of_pins
    }
    :unpin => expect unpin(manager, title.id).status() == 204
    :set_cost => {
      status = set_late_day_cost(manager, title.id, ["10", "5000"][rng.below(2)]).status()
      expect status == if title.files_sent_on is none { 204 } else { 409 }
    }
  }
}

test "the proposal, the unused slots and the bookings agree all season" (seed: u64) {
  set_time_limit(120s)
  with_server(() => {
    var rng = random.new(seed), today = 0
    manager = log_in_manager()

    // If rebooking is this quick and cheap, late titles go without slots that they fit.
    if each(false, true) {
      expect manager.patch("/policy", `{"rebooking_cost":100,"rebooking_days":0}`).status() == 200
    }

    printers = [add_printer(manager, "Lakeside"), add_printer(manager, "Hilltop")]
    for _ in 0..6 { _ = add_slot(manager, printers[rng.below(2)], rng.below(12)) }

    for name in ["Algebra", "Biology", "Civics", "Drama"] {
      _ = add_title(manager, name, ready: rng.below(6) - 1, deadline: 11 + rng.below(12))
    }

    for _ in 0..35 {
      desk = look(manager, on_day(today))
      desk.expect_agreement()
      act(manager, desk, edit rng)
      if rng.below(3) == 0 {
        move_clock(day)
        today += 1
      }
    }
  })
}
