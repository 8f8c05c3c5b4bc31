// The owner's worked examples.
import json
import server/scenarios { day, kill, move_clock, start }
import ./office { Office, fee_from, on_day, open_office, set_day, slip }
import ./scenes {
  approve, approve_chains, book, expect_conflict, force_release, hire_editor, log_in_manager, pin,
  proposal_id, send_files, set_late_day_cost, unpin, with_server,
}

with scenarios

test "a slot that nobody can use takes no title out of its own" {
  with_server(() => {
    office = open_office()
    _ = office.add_title_in(office.add_a(), "Algebra")
    biology = office.add_title("Biology", deadline: 80)
    before = office.proposal()
    expect before.json_at("chains") == "[]"
    expect before.int_at("at_risk.size") == 1 and before.text_at("at_risk.0.title") == biology
    expect before.json_at("at_risk.0.slot") == "null" and before.int_at("at_risk.0.days_late") == 0
    expect before.json_at("at_risk.0.files_sent") == "false"

    _ = office.at_hilltop(:spiral).reserve(300, 40_000)
    expect office.proposal().body == before.body
    expect before.json_at("cost.printing") == "8000.00"
    expect before.json_at("cost.rebooking") == "18000.00"
    expect before.json_at("cost.total") == "26000.00"
  })
}

fn Office.expect_no_slot(self, days_late: Int, total: Str) {
  proposal = @proposal()
  expect proposal.json_at("chains") == "[]" and proposal.json_at("at_risk.0.slot") == "null"
  expect proposal.int_at("at_risk.0.days_late") == days_late
  expect proposal.json_at("cost.total") == total
}

test "a title is left to be rebooked when its only slot is very late" {
  with_server(() => {
    office = open_office()
    algebra = office.add_title("Algebra")
    slot = office.reserve(400, 8_000)
    office.expect_no_slot(days_late: 0, total: "18000.00")
    expect office.manager.get("/unused-slots").text_at("items.0.slot") == slot

    set_day(office.manager, "/titles/{algebra}", "deadline", 35)
    office.expect_no_slot(days_late: 5, total: "20500.00")

    expect office.manager.delete("/slots/{slot}").status() == 204
    office.expect_no_slot(days_late: 5, total: "12500.00")

    slip(office.manager, algebra, ready: -20)
    set_day(office.manager, "/titles/{algebra}", "deadline", 28)
    office.expect_no_slot(days_late: 2, total: "11000.00")
  })
}

test "a title isn't moved to a dear slot to save that slot's fee" {
  with_server(() => {
    office = open_office()
    (a, b) = (office.add_a(), office.add_b())
    algebra = office.add_title_in(a, "Algebra")
    staying = office.proposal()
    expect staying.json_at("chains") == "[]"
    for bill in ["cost", "cost_of_keeping"] {
      expect staying.json_at("{bill}.printing") == "8000.00"
      expect staying.json_at("{bill}.waste") == "4000.00"
      expect staying.json_at("{bill}.total") == "12000.00"
    }

    expect book(office.manager, algebra, b).status() == 204
    moving = office.proposal()
    expect moving.text_at("chains.0.moves.0.to.slot") == a
    expect moving.json_at("cost.total") == "12250.00"
    expect moving.json_at("cost_of_keeping.total") == "40800.00"
  })
}

test "a title is given a dear slot, since a new one would cost as much" {
  with_server(() => {
    office = open_office()
    _ = office.add_title("Algebra")
    b = office.add_b()
    proposal = office.proposal()
    expect proposal.text_at("chains.0.moves.0.to.slot") == b
    expect proposal.json_at("cost.total") == "40000.00"
    expect proposal.json_at("cost_of_keeping.rebooking") == "50000.00"
    expect proposal.json_at("cost_of_keeping.waste") == "4000.00"
    expect proposal.json_at("cost_of_keeping.total") == "54000.00"
  })
}

test "a fee from the day that a slot starts has to be its whole price" {
  with_server(() => {
    office = open_office()
    expect office.try_to_reserve(30, 5_000, [fee_from(30, 2_500)]).status() == 400
    whole = office.try_to_reserve(30, 5_000, [fee_from(30, 5_000)])
    earlier = office.try_to_reserve(30, 5_000, [fee_from(29, 2_500)])
    expect whole.status() == 201 and earlier.status() == 201

    sooner = json.object().put("starts_on", on_day(29)).finish()
    expect office.manager.patch("/slots/{earlier.text_at("id")}", sooner).status() == 400
    expect office.manager.patch("/slots/{whole.text_at("id")}", `{"price":5000.01}`).status() == 400
  })
}

test "a sent title that will be late is at risk until it's delivered, and costs nothing" {
  with_server(() => {
    office = open_office()
    a = office.add_a()
    algebra = office.add_title_in(a, "Algebra")
    expect send_files(office.manager, algebra).status() == 204
    set_day(office.manager, "/slots/{a}", "delivers_on", 90)
    expect office.proposal().json_at("at_risk") == "[]"

    set_day(office.manager, "/slots/{a}", "delivers_on", 95)
    risk = json.object()
      .put("title", algebra)
      .put("name", "Algebra")
      .put("slot", a)
      .put("days_late", 5)
      .put("files_sent", true)
      .finish()
    proposal = office.proposal()
    expect proposal.json_at("at_risk") == "[{risk}]"
    expect proposal.json_at("chains") == "[]" and proposal.json_at("cost.total") == "0.00"

    move_clock(day * 95)
    expect log_in_manager().get("/proposal").json_at("at_risk") == "[{risk}]"
    move_clock(day)
    expect log_in_manager().get("/proposal").json_at("at_risk") == "[]"
  })
}

test "a slot that a slipped title needs is only released by force" {
  with_server(() => {
    office = open_office()
    (manager, a, b) = (office.manager, office.add_a(), office.add_b())
    algebra = office.add_title_in(a, "Algebra")
    slip(office.manager, algebra, ready: 40)
    refused = manager.post("/slots/{b}/release", each("", `{}`, `{"force":false}`))
    expect_conflict(refused, "slot_needed")
    expect refused.text_at("message").contains("Algebra")
    expect manager.get("/slots/{b}").json_at("released") == "null"

    expect_conflict(manager.post("/slots/{a}/release", ""), "slot_taken")
    expect_conflict(force_release(manager, a), "slot_taken")
    expect force_release(manager, b).json_at("released.fee") == "4000.00"
  })
}

test "a slot that no title needs is released with no body" {
  with_server(() => {
    office = open_office()
    _ = office.add_title_in(office.add_a(), "Algebra")
    released = office.manager.post("/slots/{office.add_b()}/release", "")
    expect released.json_at("released.fee") == "4000.00"
  })
}

fn Office.clear_own_cost(self, title: Str) {
  expect @manager.delete("/titles/{title}/late-day-cost").status() == 204
}

test "a title's own cost of lateness replaces the policy's, even if it's lower and has no slot" {
  with_server(() => {
    office = open_office()
    algebra = office.add_title("Algebra")
    set_day(office.manager, "/titles/{algebra}", "deadline", 35)
    expect set_late_day_cost(office.manager, algebra, "100").status() == 204
    office.expect_no_slot(days_late: 5, total: "10500.00")

    expect office.manager.patch("/policy", `{"late_day_cost":900}`).status() == 200
    office.expect_no_slot(days_late: 5, total: "10500.00")

    office.clear_own_cost(algebra)
    office.expect_no_slot(days_late: 5, total: "14500.00")
  })
}

fn Office.expect_totals(self, total: Str, keeping: Str?, pins: Str) {
  proposal = @proposal()
  expect proposal.json_at("cost.total") == total and proposal.json_at("cost_of_pins") == pins
  match keeping {
    some(amount) => expect proposal.json_at("cost_of_keeping.total") == amount
    none => expect proposal.json_at("cost_of_keeping") == "null"
  }
}

test "a pinned title stays in a dear slot, and the proposal says what that costs" {
  with_server(() => {
    office = open_office()
    manager = office.manager
    algebra = office.add_title("Algebra")
    (a, b) = (office.add_a(), office.add_b())
    expect book(manager, algebra, b).status() == 204
    earlier = office.proposal()
    expect earlier.text_at("chains.0.moves.0.to.slot") == a
    expect earlier.json_at("chains.0.saving") == "28550.00"
    expect earlier.json_at("cost_of_pins") == "0.00"

    expect pin(manager, algebra).status() == 204
    expect_conflict(approve(manager, earlier.text_at("id")), "stale_proposal")
    expect office.proposal().json_at("chains") == "[]"
    office.expect_totals("40800.00", keeping: "40800.00", pins: "28550.00")
    unused = manager.get("/unused-slots")
    expect unused.int_at("items.size") == 1 and unused.text_at("items.0.slot") == a

    kill()
    start([])
    expect_conflict(book(manager, algebra, a), "pinned")
    expect_conflict(manager.delete("/titles/{algebra}/slot"), "pinned")
    expect book(manager, algebra, b).status() == 204
    expect office.title(algebra).json_at("pinned") == "true"

    expect manager.post("/slots/{a}/release", "").status() == 200
    expect office.proposal().json_at("cost_of_pins") == "0.00"
  })
}

test "a pin gives way while its title has slipped, and ends when it moves" {
  with_server(() => {
    office = open_office()
    manager = office.manager
    (a, b) = (office.add_a(), office.add_b())
    algebra = office.add_title_in(a, "Algebra")
    editor = hire_editor(manager, "eve")
    expect pin(manager, algebra).status() == 204
    slip(editor, algebra, ready: 40)
    slipped = office.title(algebra)
    expect slipped.json_at("pinned") == "true" and slipped.text_at("problem") == "not_ready"
    expect_conflict(pin(manager, algebra), "not_ready")
    expect office.proposal().text_at("chains.0.moves.0.to.slot") == b
    expect office.proposal().json_at("chains.0.saving") == "null"
    office.expect_totals("41050.00", keeping: none, pins: "0.00")

    slip(editor, algebra, ready: 10)
    expect_conflict(manager.delete("/titles/{algebra}/slot"), "pinned")

    slip(editor, algebra, ready: 40)
    expect approve(manager, proposal_id(manager)).status() == 204
    moved = office.title(algebra)
    expect moved.text_at("slot") == b and moved.json_at("pinned") == "false"
  })
}

test "a pinned title doesn't make way for an urgent one" {
  with_server(() => {
    office = open_office()
    manager = office.manager
    (a, b) = (office.add_a(), office.add_b())
    algebra = office.add_title_in(a, "Algebra")
    biology = office.add_title("Biology", deadline: 55)
    free = office.proposal()
    expect free.int_at("chains.size") == 1 and free.int_at("chains.0.moves.size") == 2
    for step, (title, slot) in [(algebra, b), (biology, a)] {
      expect free.text_at("chains.0.moves.{step}.title") == title
      expect free.text_at("chains.0.moves.{step}.to.slot") == slot
    }

    expect free.json_at("chains.0.saving") == "13750.00"
    office.expect_totals("48250.00", keeping: "62000.00", pins: "0.00")

    expect pin(manager, algebra).status() == 204
    pinned = office.proposal()
    expect pinned.text_at("chains.0.moves.0.title") == biology
    expect pinned.text_at("chains.0.moves.0.to.slot") == b
    expect pinned.int_at("chains.0.moves.0.days_late") == 10
    expect pinned.json_at("chains.0.saving") == "9000.00"
    office.expect_totals("53000.00", keeping: "62000.00", pins: "4750.00")
  })
}

test "a title's own cost of lateness moves it, unless it's pinned" {
  with_server(() => {
    office = open_office()
    manager = office.manager
    algebra = office.add_title("Algebra")
    (late, b) = (office.reserve(75, 8_000), office.add_b())
    expect book(manager, algebra, late).status() == 204
    office.expect_to_stay_late(algebra)
    office.expect_totals("14500.00", keeping: "14500.00", pins: "0.00")

    expect set_late_day_cost(manager, algebra, "10000").status() == 204
    renamed = hire_editor(manager, "eve").patch("/titles/{algebra}", `{"name":"Algebra I"}`)
    expect renamed.json_at("late_day_cost") == "10000.00"
    expect office.proposal().text_at("chains.0.moves.0.to.slot") == b
    office.expect_totals("40250.00", keeping: "62000.00", pins: "0.00")

    expect pin(manager, algebra).status() == 204
    office.expect_to_stay_late(algebra)
    office.expect_totals("62000.00", keeping: "62000.00", pins: "21750.00")

    office.clear_own_cost(algebra)
    office.expect_totals("14500.00", keeping: "14500.00", pins: "0.00")
  })
}

fn Office.expect_to_stay_late(self, title: Str) {
  proposal = @proposal()
  expect proposal.json_at("chains") == "[]" and proposal.text_at("at_risk.0.title") == title
  expect proposal.int_at("at_risk.0.days_late") == 5
}

test "a pin can leave another title with no slot, and its slot still sets the price of rebooking" {
  with_server(() => {
    office = open_office()
    manager = office.manager
    (a, b) = (office.add_a(), office.add_b())
    algebra = office.add_title_in(a, "Algebra")
    biology = office.add_title("Biology")
    expect book(manager, biology, b).status() == 204 and pin(manager, biology).status() == 204
    slip(office.manager, algebra, ready: 40)
    pinned = office.proposal()
    expect pinned.text_at("chains.0.moves.0.title") == algebra
    expect pinned.json_at("chains.0.moves.0.to") == "null"
    expect pinned.json_at("cost.rebooking") == "50000.00"
    office.expect_totals("91800.00", keeping: none, pins: "43300.00")

    expect unpin(manager, biology).status() == 204
    free = office.proposal()
    expect free.int_at("chains.size") == 1 and free.json_at("chains.0.is_circle") == "true"
    office.expect_totals("48500.00", keeping: none, pins: "0.00")
    expect approve_chains(manager, free.text_at("id"), [0]).status() == 204
    expect office.title(algebra).text_at("slot") == b and office.title(biology).text_at("slot") == a
  })
}

test "one chain is approved, and the other is proposed again" {
  with_server(() => {
    office = open_office()
    manager = office.manager
    algebra = office.add_title("Algebra")
    (_, b) = (office.add_a(), office.add_b())
    expect book(manager, algebra, b).status() == 204

    hilltop = office.at_hilltop(:spiral)
    (d, e) = (hilltop.add_a(), hilltop.add_b())
    chemistry = office.add_title("Chemistry")
    expect manager.patch("/titles/{chemistry}", `{"binding":"spiral"}`).status() == 200
    expect book(manager, chemistry, d).status() == 204
    slip(manager, chemistry, ready: 40)

    both = office.proposal()
    id = both.text_at("id")
    (algebras, chemistrys) = if both.text_at("chains.0.moves.0.title") == algebra {
      (0, 1)
    } else {
      (1, 0)
    }

    expect both.json_at("cost.total") == "53300.00" and both.int_at("chains.size") == 2
    expect both.json_at("chains.{algebras}.saving") == "28550.00"
    expect both.json_at("chains.{chemistrys}.saving") == "null"

    mistakes: List<List<Int>> = [[], [0, 0], [0, 2], [-1]]
    for positions in mistakes {
      refused = approve_chains(manager, id, positions)
      expect refused.status() == 400 and refused.text_at("error") == "invalid_chains"
      expect office.proposal().body == both.body
    }

    expect approve_chains(manager, id, [chemistrys]).status() == 204
    expect office.title(chemistry).text_at("slot") == e
      and office.title(algebra).text_at("slot") == b
    for positions in mistakes + [[2]] {
      expect_conflict(approve_chains(manager, id, positions), "stale_proposal")
    }

    next = office.proposal()
    expect next.int_at("chains.size") == 1 and next.text_at("chains.0.moves.0.title") == algebra
    office.expect_totals("53050.00", keeping: "81600.00", pins: "0.00")
  })
}
