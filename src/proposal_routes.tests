import tasks
import server/scenarios { TestClient, day, move_clock, power_loss, start }
import ./office { open_office }
import ./scenes {
  add_printer, add_slot, add_title, approve, approve_chains, book, expect_conflict, force_release,
  log_in_manager, pin, proposal_id, send_files, set_day, slip, with_server,
}

with scenarios

data Publisher { manager: TestClient, slots: List<Text>, algebra: Text, biology: Text }

// The slots start on days 3, 13 and 23. Algebra has the first, and Biology the second.
fn set_up() -> Publisher {
  manager = log_in_manager()
  printer = add_printer(manager)
  slots = [3, 13, 23].map(starts => add_slot(manager, printer, starts))
  algebra = add_title(manager, "Algebra", ready: 1, deadline: 23)
  biology = add_title(manager, "Biology", ready: 9, deadline: 31)
  _ = book(manager, algebra, slots[0])
  _ = book(manager, biology, slots[1])
  Publisher { manager, slots, algebra, biology }
}

fn Publisher.delay_algebra(self) { expect slip(@manager, @algebra, ready: 11).status() == 200 }

// Returns the positions of Algebra's slot and Biology's.
fn Publisher.bookings(self) -> List<Size?> {
  [@algebra, @biology].map(title => @slots.find(@manager.get("/titles/{title}").text_at("slot")))
}

test "while all is well, nothing is proposed" {
  with_server(() => {
    proposal = set_up().manager.get("/proposal")
    expect proposal.json_at("chains") == "[]" and proposal.json_at("at_risk") == "[]"
    expect proposal.json_at("cost") == proposal.json_at("cost_of_keeping")
  })
}

test "a slip brings a chain of exchanges, with its cost" {
  with_server(() => {
    publisher = set_up()
    publisher.delay_algebra()
    proposal = publisher.manager.get("/proposal")
    expect proposal.int_at("chains.size") == 1 and proposal.int_at("chains.0.moves.size") == 2
    expect proposal.text_at("chains.0.moves.0.title") == publisher.biology
    expect proposal.text_at("chains.0.moves.0.to.starts_on") == "2027-03-24"
    expect proposal.text_at("chains.0.moves.1.title") == publisher.algebra
    expect proposal.text_at("chains.0.moves.1.to.slot") == publisher.slots[1]
    expect proposal.int_at("chains.0.moves.0.days_late") == 2
    expect proposal.int_at("chains.0.moves.1.days_late") == 0
    expect proposal.int_at("at_risk.size") == 1 and proposal.int_at("at_risk.0.days_late") == 2
    expect proposal.json_at("cost")
      == `{"total":12000.00,"printing":10000.00,"lateness":1000.00,"disruption":500.00,`
        + `"rebooking":0.00,"waste":500.00}`
    expect proposal.json_at("cost_of_keeping") == "null"
  })
}

test "a sent title is left where it is, though moving it would be cheaper" {
  with_server(() => {
    publisher = set_up()
    _ = send_files(publisher.manager, publisher.biology)
    publisher.delay_algebra()
    proposal = publisher.manager.get("/proposal")
    expect not proposal.contains(publisher.biology) and not proposal.contains(publisher.slots[1])
    expect proposal.text_at("chains.0.moves.0.to.slot") == publisher.slots[2]
  })
}

test "a sent title that will be late is at risk until it's delivered, and costs nothing" {
  with_server(() => {
    office = open_office()
    a = office.add_a()
    algebra = office.add_title_in(a, "Algebra")
    expect send_files(office.manager, algebra).status() == 204
    expect set_day(office.manager, "/slots/{a}", "delivers_on", 90).status() == 200
    expect office.proposal().json_at("at_risk") == "[]"

    expect set_day(office.manager, "/slots/{a}", "delivers_on", 95).status() == 200
    risk = json.object()
      .put("title", algebra)
      .put("name", "Algebra")
      .put("slot", a)
      .put("days_late", 5)
      .put("files_sent", true)
      .finish()
    proposal = office.proposal()
    expect proposal.json_at("at_risk") == "[{risk}]"
    expect proposal.json_at("chains") == "[]" and proposal.json_at("cost.total") == "0.00"

    move_clock(day * 95)
    expect log_in_manager().get("/proposal").json_at("at_risk") == "[{risk}]"
    move_clock(day)
    expect log_in_manager().get("/proposal").json_at("at_risk") == "[]"
  })
}

test "sent titles come last in at_risk, as they deliver, and their slots' money is left out" {
  with_server(() => {
    office = open_office()
    manager = office.manager
    (a, slow) = (office.add_a(), office.reserve(20, 8_000))
    expect set_day(manager, "/slots/{slow}", "delivers_on", 60).status() == 200
    algebra = office.add_title_in(a, "Algebra", deadline: 45)
    biology = office.add_title_in(slow, "Biology", deadline: 58)
    for title in [algebra, biology] { expect send_files(manager, title).status() == 204 }
    civics = office.add_title("Civics")

    before = office.proposal()
    expect before.int_at("at_risk.size") == 3 and before.json_at("cost.total") == "10000.00"
    for at, (title, days_late) in [(civics, 0), (algebra, 5), (biology, 2)] {
      expect before.text_at("at_risk.{at}.title") == title
      expect before.int_at("at_risk.{at}.days_late") == days_late
    }

    expect manager.patch("/slots/{a}", `{"price":40000,"cancellation_fees":[]}`).status() == 200
    expect office.proposal().body == before.body
  })
}

test "a move out of a slot that has passed says so, until the files are recorded as sent" {
  with_server(() => {
    manager = log_in_manager()
    printer = add_printer(manager)
    (started, dear) = (add_slot(manager, printer, 0), add_slot(manager, printer, 46))
    expect manager.patch("/slots/{dear}", `{"price":40000}`).status() == 200
    algebra = add_title(manager, "Algebra", ready: -4, deadline: 91)
    expect book(manager, algebra, started).status() == 204 and pin(manager, algebra).status() == 204

    move_clock(day)
    proposal = manager.get("/proposal")
    expect proposal.text_at("chains.0.moves.0.to.slot") == dear
    expect proposal.text_at("chains.0.moves.0.problem") == "slot_passed"

    expect send_files(manager, algebra).status() == 204
    expect manager.get("/proposal").json_at("chains") == "[]"
  })
}

test "a move has the problem that its title shows, however the booking is broken" {
  with_server(() => {
    Publisher { manager, slots, algebra, .. } = set_up()

    // Algebra is moved out of so dear a slot even if it fits.
    expect manager.patch("/slots/{slots[0]}", `{"price":40000}`).status() == 200
    for (path, change) in [
      ("/slots/{slots[0]}", `{"starts_on":"2027-02-28"}`),
      ("/titles/{algebra}", `{"ready_on":"2027-03-12"}`),
      ("/titles/{algebra}", `{"binding":"spiral"}`),
      ("/titles/{algebra}", `{"quantity":999}`),
    ] {
      if each(false, true) { expect manager.patch(path, change).status() == 200 }
    }

    moves = json.parse(manager.get("/proposal").json_at("chains.0.moves"))
    move = moves.root().items().first_where(item => item.at("title").text() == algebra)
    expect move?.at("problem").json() == manager.get("/titles/{algebra}").json_at("problem")
  })
}

test "a released slot isn't offered, nor one that has passed" {
  with_server(() => {
    publisher = set_up()
    _ = publisher.manager.post("/slots/{publisher.slots[2]}/release", "")
    move_clock(day * 3)
    expect publisher.manager.get("/proposal").json_at("chains") == "[]"

    move_clock(day)
    proposal = publisher.manager.get("/proposal")
    expect proposal.text_at("chains.0.moves.0.title") == publisher.biology
    expect proposal.json_at("chains.0.moves.0.to") == "null"
    expect proposal.json_at("at_risk.0.slot") == "null"
    expect proposal.text_at("chains.0.moves.1.to.slot") == publisher.slots[1]
  })
}

test "nothing moves until the proposal is approved, and then there's no more to propose" {
  with_server(() => {
    publisher = set_up()
    publisher.delay_algebra()
    id = proposal_id(publisher.manager)
    expect publisher.bookings() == [0, 1]
    expect approve(publisher.manager, id).status() == 204
    expect publisher.bookings() == [1, 2]
    expect publisher.manager.get("/proposal").json_at("chains") == "[]"
    expect_conflict(approve(publisher.manager, id), "stale_proposal")
  })
}

test "two titles swap slots in one approval" {
  with_server(() => {
    publisher = set_up()
    publisher.delay_algebra()
    expect slip(publisher.manager, publisher.biology, ready: 0).status() == 200
    expect publisher.manager.get("/proposal").json_at("chains.0.is_circle") == "true"
    _ = approve(publisher.manager, proposal_id(publisher.manager))
    expect publisher.bookings() == [1, 0]
  })
}

test "a proposal can't be approved once anything that it showed has changed" {
  with_server(() => {
    publisher = set_up()
    Publisher { manager, slots, biology, .. } = publisher
    publisher.delay_algebra()
    id = proposal_id(manager)
    _ = match each(0..4) {
      0 => send_files(manager, biology)
      1 => force_release(manager, slots[2])
      2 => manager.patch("/slots/{slots[2]}", `{"starts_on":"2027-03-25"}`)
      else => manager.patch("/policy", `{"late_day_cost":501}`)
    }

    expect_conflict(approve(manager, id), "stale_proposal")
    expect publisher.bookings() == [0, 1]
  })
}

test "a proposal's id changes with a saving or the cost of pins, though its cost stays" {
  with_server(() => {
    manager = log_in_manager()
    printer = add_printer(manager)
    (early, late) = (add_slot(manager, printer, 9), add_slot(manager, printer, 19))
    title = add_title(manager, "Algebra", ready: 4, deadline: 39)
    _ = manager.patch("/slots/{early}", `{"price":1000}`)
    (is_pinned, figure, change) = each(
      (false, "chains.0.saving", `{"rebooking_cost":10001}`),
      (true, "cost_of_pins", `{"move_cost":251}`),
    )
    if is_pinned {
      expect book(manager, title, late).status() == 204 and pin(manager, title).status() == 204
    }

    before = manager.get("/proposal")
    _ = manager.patch("/policy", change)
    after = manager.get("/proposal")
    expect after.json_at("cost") == before.json_at("cost")
      and after.json_at(figure) != before.json_at(figure)
    expect_conflict(approve(manager, before.text_at("id")), "stale_proposal")
  })
}

test "an edit that changes nothing in a proposal doesn't spoil it" {
  with_server(() => {
    publisher = set_up()
    publisher.delay_algebra()
    id = proposal_id(publisher.manager)
    _ = publisher.manager.patch("/titles/{publisher.algebra}", `{"quantity":6000}`)
    expect approve(publisher.manager, id).status() == 204
  })
}

test "one chain is approved, and the other is proposed again" {
  with_server(() => {
    office = open_office()
    manager = office.manager
    algebra = office.add_title("Algebra")
    (_, b) = (office.add_a(), office.add_b())
    expect book(manager, algebra, b).status() == 204

    hilltop = office.at_hilltop(:spiral)
    (d, e) = (hilltop.add_a(), hilltop.add_b())
    chemistry = office.add_title("Chemistry")
    expect manager.patch("/titles/{chemistry}", `{"binding":"spiral"}`).status() == 200
    expect book(manager, chemistry, d).status() == 204
    expect slip(manager, chemistry, ready: 40).status() == 200

    both = office.proposal()
    id = both.text_at("id")
    (algebras, chemistrys) = if both.text_at("chains.0.moves.0.title") == algebra {
      (0, 1)
    } else {
      (1, 0)
    }

    expect both.json_at("cost.total") == "53300.00" and both.int_at("chains.size") == 2
    expect both.json_at("chains.{algebras}.saving") == "28550.00"
    expect both.json_at("chains.{chemistrys}.saving") == "null"

    mistakes: List<List<Int>> = [[], [0, 0], [0, 2], [-1]]
    for positions in mistakes {
      refused = approve_chains(manager, id, positions)
      expect refused.status() == 400 and refused.text_at("error") == "invalid_chains"
      expect office.proposal().body == both.body
    }

    expect approve_chains(manager, id, [chemistrys]).status() == 204
    expect office.title(chemistry).text_at("slot") == e
      and office.title(algebra).text_at("slot") == b
    for positions in mistakes + [[2]] {
      expect_conflict(approve_chains(manager, id, positions), "stale_proposal")
    }

    next = office.proposal()
    expect next.int_at("chains.size") == 1 and next.text_at("chains.0.moves.0.title") == algebra
    office.expect_totals("53050.00", keeping: "81600.00", pins: "0.00")
  })
}

test "an approval whose chains aren't a list of whole numbers moves nothing" {
  with_server(() => {
    publisher = set_up()
    publisher.delay_algebra()
    id = proposal_id(publisher.manager)
    for chains in ["null", "0", "[0.5]", `["0"]`] {
      body = "\{\"id\":\"{id}\",\"chains\":{chains}}"
      expect publisher.manager.post("/proposal/approval", body).status() == 400
    }

    expect publisher.bookings() == [0, 1]
  })
}

test "an approval that's repeated under its idempotency key gets its first reply, and no more" {
  with_server(() => {
    office = open_office()
    (a, algebra) = (office.add_a(), office.add_title("Algebra"))
    id = proposal_id(office.manager)
    keyed = office.manager.with_header("idempotency-key", "approval-of-the-first-proposal")
    for _ in 0..2 { expect approve(keyed, id).status() == 204 }
    expect office.title(algebra).text_at("slot") == a
    expect_conflict(approve(office.manager, id), "stale_proposal")

    expect office.manager.delete("/titles/{algebra}/slot").status() == 204
    expect approve(keyed, id).status() == 204
    expect office.title(algebra).json_at("slot") == "null"
  })
}

test "of two approvals of different chains that race, one is made and the other is stale" {
  with_server(() => {
    manager = log_in_manager()
    printer = add_printer(manager)
    for name in ["Algebra", "Biology"] {
      _ = add_slot(manager, printer, 9)
      _ = add_title(manager, name, ready: 4, deadline: 24)
    }

    proposal = manager.get("/proposal")
    id = proposal.text_at("id")
    statuses =
      simulate(only: [], () => tasks.map_index(2, i => approve_chains(manager, id, [i]).status()))
    expect statuses.sorted() == [204, 409]
    for position, status in statuses {
      title = proposal.text_at("chains.{position}.moves.0.title")
      expect (manager.get("/titles/{title}").json_at("slot") == "null") == (status == 409)
    }
  })
}

test "of two approvals that race with a release of a slot that they need, just one wins" {
  with_server(() => {
    publisher = set_up()
    Publisher { manager, slots, .. } = publisher
    publisher.delay_algebra()
    id = proposal_id(manager)
    statuses = simulate(only: [], () => tasks.map_index(3, i => {
      if i < 2 { approve(manager, id).status() } else { force_release(manager, slots[2]).status() }
    }))

    expect statuses.count(status => status == 409) == 2
    expect publisher.bookings() == if statuses[2] == 200 { [0, 1] } else { [1, 2] }
  })
}

test "an approval that races with a booking or with sending files is whole or stale" {
  with_server(() => {
    publisher = set_up()
    Publisher { manager, slots, algebra, biology } = publisher
    publisher.delay_algebra()
    id = proposal_id(manager)
    is_booking = each(false, true)
    statuses = simulate(only: [], () => tasks.map_index(2, i => {
      if i == 0 {
        approve(manager, id).status()
      } else if is_booking {
        book(manager, algebra, slots[2]).status()
      } else {
        send_files(manager, biology).status()
      }
    }))

    if statuses[0] == 204 {
      // Files can still be sent for Biology's new slot.
      expect statuses[1] == if is_booking { 409 } else { 204 }
      expect publisher.bookings() == [1, 2]
    } else {
      expect statuses == [409, 204]
      expect publisher.bookings() == if is_booking { [2, 1] } else { [0, 1] }
    }
  })
}

test "whatever fails, an approval makes all of its moves or none" {
  with_server(() => {
    publisher = set_up()
    publisher.delay_algebra()
    id = proposal_id(publisher.manager)
    reply = simulate(() => approve(publisher.manager, id))
    power_loss()
    start([])
    bookings = publisher.bookings()
    expect bookings == [1, 2] or (bookings == [0, 1] and reply.end is not :status(204))
  })
}

test "the unused slots are those that the proposal leaves empty" {
  with_server(() => {
    publisher = set_up()
    Publisher { manager, slots, algebra, .. } = publisher
    before = manager.get("/unused-slots")
    expect before.int_at("items.size") == 1 and before.text_at("items.0.slot") == slots[2]
    expect before.text_at("items.0.last_cheap_day") == "2027-03-18"

    publisher.delay_algebra()
    after = manager.get("/unused-slots")
    expect after.int_at("items.size") == 1 and after.text_at("items.0.slot") == slots[0]
    expect after.text_at("items.0.held_by") == algebra

    _ = approve(manager, proposal_id(manager))
    expect manager.get("/unused-slots").json_at("items.0.held_by") == "null"
    _ = manager.post("/slots/{slots[0]}/release", "")
    expect manager.get("/unused-slots").json_at("items") == "[]"
  })
}

test "a release costs today's fee on the last cheap day, and the higher one a day later" {
  with_server(() => {
    Publisher { manager, slots, .. } = set_up()
    advice = manager.get("/unused-slots")
    (days, fee) = each((17, "items.0.fee_today"), (18, "items.0.fee_after"))
    move_clock(day * days)

    // By now both titles have missed their slots, and one needs this.
    released = force_release(log_in_manager(), slots[2])
    expect released.json_at("released.fee") == advice.json_at(fee)
    expect advice.json_at("items.0.fee_today") != advice.json_at("items.0.fee_after")
  })
}

test "an account's requests that arrive together are all answered" {
  with_server(() => {
    manager = set_up().manager
    statuses = simulate(only: [], () => tasks.map_index(10, i => {
      manager.get(if i % 2 == 0 { "/proposal" } else { "/unused-slots" }).status()
    }))

    expect statuses.all(status => status == 200)
  })
}
