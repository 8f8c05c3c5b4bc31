import server/scenarios { TestClient, day, move_clock }
import ./scenes { add_printer, add_slot, add_title, book, log_in_manager, send_files, with_server }

with scenarios

data Publisher { manager: TestClient, slots: List<Text>, algebra: Text, biology: Text }

// The slots start on March 4, 14 and 24. Algebra has the first, and Biology the second.
fn set_up() -> Publisher {
  manager = log_in_manager()
  printer = add_printer(manager)
  slots = [4, 14, 24].map(start => add_slot(manager, printer, start))
  algebra = add_title(manager, "Algebra", ready: 2, deadline: 24)
  biology = add_title(manager, "Biology", ready: 10, deadline: 32)
  _ = book(manager, algebra, slots[0])
  _ = book(manager, biology, slots[1])
  Publisher { manager, slots, algebra, biology }
}

fn Publisher.delay_algebra(self) {
  expect @manager.patch("/titles/{@algebra}", `{"ready_on":"2027-03-12"}`).status() == 200
}

test "while all is well, nothing is proposed" {
  with_server(() => {
    proposal = set_up().manager.get("/proposal")
    expect proposal.json_at("chains") == "[]" and proposal.json_at("at_risk") == "[]"
    expect proposal.json_at("cost") == proposal.json_at("cost_of_keeping")
  })
}

test "a slip brings a chain of exchanges, with its cost" {
  with_server(() => {
    publisher = set_up()
    publisher.delay_algebra()
    proposal = publisher.manager.get("/proposal")
    expect proposal.int_at("chains.size") == 1 and proposal.int_at("chains.0.moves.size") == 2
    expect proposal.text_at("chains.0.moves.0.title") == publisher.biology
    expect proposal.text_at("chains.0.moves.0.to.starts_on") == "2027-03-24"
    expect proposal.text_at("chains.0.moves.1.title") == publisher.algebra
    expect proposal.text_at("chains.0.moves.1.to.slot") == publisher.slots[1]
    expect proposal.int_at("at_risk.size") == 1 and proposal.int_at("at_risk.0.days_late") == 2
    expect proposal.json_at("cost")
      == `{"total":2000.00,"lateness":1000.00,"disruption":500.00,"rebooking":0.00,"waste":500.00}`
    expect proposal.json_at("cost_of_keeping") == "null"
  })
}

test "a sent title is left where it is, though moving it would be cheaper" {
  with_server(() => {
    publisher = set_up()
    _ = send_files(publisher.manager, publisher.biology)
    publisher.delay_algebra()
    proposal = publisher.manager.get("/proposal")
    expect not proposal.contains(publisher.biology) and not proposal.contains(publisher.slots[1])
    expect proposal.text_at("chains.0.moves.0.to.slot") == publisher.slots[2]
  })
}

test "a released slot isn't offered, nor one that has passed" {
  with_server(() => {
    publisher = set_up()
    _ = publisher.manager.post("/slots/{publisher.slots[2]}/release", "")
    move_clock(day * 3)
    expect publisher.manager.get("/proposal").json_at("chains") == "[]"

    move_clock(day)
    proposal = publisher.manager.get("/proposal")
    expect proposal.text_at("chains.0.moves.0.title") == publisher.biology
    expect proposal.json_at("chains.0.moves.0.to") == "null"
    expect proposal.json_at("at_risk.0.slot") == "null"
    expect proposal.text_at("chains.0.moves.1.to.slot") == publisher.slots[1]
  })
}
