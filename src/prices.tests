// How the prices and fees of slots, and the estimated price of a new one, decide a proposal.
import server/scenarios
import ./office { open_office }
import ./scenes { book, set_day, slip, with_server }

with scenarios

test "a slot that nobody can use takes no title out of its own" {
  with_server(() => {
    office = open_office()
    _ = office.add_title_in(office.add_a(), "Algebra")
    biology = office.add_title("Biology", deadline: 80)
    before = office.proposal()
    expect before.json_at("chains") == "[]"
    expect before.int_at("at_risk.size") == 1 and before.text_at("at_risk.0.title") == biology
    expect before.json_at("at_risk.0.slot") == "null" and before.int_at("at_risk.0.days_late") == 0
    expect before.json_at("at_risk.0.files_sent") == "false"

    _ = office.at_hilltop(:spiral).reserve(300, 40_000)
    expect office.proposal().body == before.body
    expect before.json_at("cost.printing") == "8000.00"
    expect before.json_at("cost.rebooking") == "18000.00"
    expect before.json_at("cost.total") == "26000.00"
  })
}

test "a title is left to be rebooked when its only slot is very late" {
  with_server(() => {
    office = open_office()
    algebra = office.add_title("Algebra")
    slot = office.reserve(400, 8_000)
    office.expect_no_slot(days_late: 0, total: "18000.00")
    expect office.manager.get("/unused-slots").text_at("items.0.slot") == slot

    expect set_day(office.manager, "/titles/{algebra}", "deadline", 35).status() == 200
    office.expect_no_slot(days_late: 5, total: "20500.00")

    expect office.manager.delete("/slots/{slot}").status() == 204
    office.expect_no_slot(days_late: 5, total: "12500.00")

    expect slip(office.manager, algebra, ready: -20).status() == 200
    expect set_day(office.manager, "/titles/{algebra}", "deadline", 28).status() == 200
    office.expect_no_slot(days_late: 2, total: "11000.00")
  })
}

test "a title isn't moved to a dear slot to save that slot's fee" {
  with_server(() => {
    office = open_office()
    (a, b) = (office.add_a(), office.add_b())
    algebra = office.add_title_in(a, "Algebra")
    staying = office.proposal()
    expect staying.json_at("chains") == "[]"
    for bill in ["cost", "cost_of_keeping"] {
      expect staying.json_at("{bill}.printing") == "8000.00"
      expect staying.json_at("{bill}.waste") == "4000.00"
      expect staying.json_at("{bill}.total") == "12000.00"
    }

    expect book(office.manager, algebra, b).status() == 204
    moving = office.proposal()
    expect moving.text_at("chains.0.moves.0.to.slot") == a
    expect moving.json_at("cost.total") == "12250.00"
    expect moving.json_at("cost_of_keeping.total") == "40800.00"
  })
}

test "a title is given a dear slot, since a new one would cost as much" {
  with_server(() => {
    office = open_office()
    _ = office.add_title("Algebra")
    b = office.add_b()
    proposal = office.proposal()
    expect proposal.text_at("chains.0.moves.0.to.slot") == b
    expect proposal.json_at("cost.total") == "40000.00"
    expect proposal.json_at("cost_of_keeping.rebooking") == "50000.00"
    expect proposal.json_at("cost_of_keeping.waste") == "4000.00"
    expect proposal.json_at("cost_of_keeping.total") == "54000.00"
  })
}
