import tasks
import server/scenarios { TestClient, day, kill, move_clock, start }
import ./office { Office, open_office }
import ./samples
import ./scenes {
  add_printer, add_slot, add_title, approve, approve_chains, book, expect_conflict, hire_editor,
  log_in_manager, pin, proposal_id, send_files, set_day, slip, unpin, with_server,
}

with scenarios

test "only a manager sets a title's own cost, within a weight's limits" {
  with_server(() => {
    manager = log_in_manager()
    editor = hire_editor(manager, "eve")
    title = add_title(editor, "Algebra", ready: 4, deadline: 24)
    expect scenes.set_late_day_cost(editor, title, "900").status() == 403
    expect editor.delete("/titles/{title}/late-day-cost").status() == 403
    expect scenes.set_late_day_cost(manager, "unknown", "900").status() == 404
    for cost in ["0", "-1", "0.001", "1000000.01", "null"] {
      expect scenes.set_late_day_cost(manager, title, cost).status() == 400
    }

    expect editor.get("/titles/{title}").json_at("late_day_cost") == "null"
    for cost in ["0.01", "1000000.00", "1000000.00"] {
      expect scenes.set_late_day_cost(manager, title, cost).status() == 204
      expect editor.get("/titles").json_at("items.0.late_day_cost") == cost
    }

    for _ in 0..2 {
      expect manager.delete("/titles/{title}/late-day-cost").status() == 204
      expect editor.get("/titles/{title}").json_at("late_day_cost") == "null"
    }
  })
}

test "adding or editing a title can't set or clear an override" {
  with_server(() => {
    manager = log_in_manager()
    title = add_title(manager, "Algebra", ready: 4, deadline: 24)
    biology = json.encode(samples.book("Biology", ready: 4, deadline: 24))
    for field in [
      `"late_day_cost":900`,
      `"late_day_cost":null`,
      `"pinned":true`,
      `"pinned":false`,
    ] {
      expect manager.post("/titles", biology.replace("}", ",{field}}")).status() == 400
      expect manager.patch("/titles/{title}", "\{{field}}").status() == 400
    }
  })
}

test "a title's own cost stays through moves and edits, and is fixed once its files are sent" {
  with_server(() => {
    manager = log_in_manager()
    slot = add_slot(manager, add_printer(manager), 9)
    title = add_title(manager, "Algebra", ready: 4, deadline: 24)
    _ = scenes.set_late_day_cost(manager, title, "900")
    expect book(manager, title, slot).status() == 204
    expect manager.delete("/titles/{title}/slot").status() == 204
    expect approve(manager, proposal_id(manager)).status() == 204
    expect hire_editor(manager, "eve").patch("/titles/{title}", `{"quantity":6000}`).status() == 200
    expect send_files(manager, title).status() == 204

    expect_conflict(scenes.set_late_day_cost(manager, title, "100"), "files_sent")
    expect_conflict(manager.delete("/titles/{title}/late-day-cost"), "files_sent")
    expect manager.get("/titles/{title}").json_at("late_day_cost") == "900.00"
  })
}

test "an editor can still delete a title that has its own cost and no slot" {
  with_server(() => {
    manager = log_in_manager()
    title = add_title(manager, "Algebra", ready: 4, deadline: 24)
    expect scenes.set_late_day_cost(manager, title, "900").status() == 204
    expect hire_editor(manager, "eve").delete("/titles/{title}").status() == 204
  })
}

fn Office.clear_own_cost(self, title: Str) {
  expect @manager.delete("/titles/{title}/late-day-cost").status() == 204
}

test "a title's own cost of lateness replaces the policy's, even if it's lower and has no slot" {
  with_server(() => {
    office = open_office()
    algebra = office.add_title("Algebra")
    expect set_day(office.manager, "/titles/{algebra}", "deadline", 35).status() == 200
    expect scenes.set_late_day_cost(office.manager, algebra, "100").status() == 204
    office.expect_no_slot(days_late: 5, total: "10500.00")

    expect office.manager.patch("/policy", `{"late_day_cost":900}`).status() == 200
    office.expect_no_slot(days_late: 5, total: "10500.00")

    office.clear_own_cost(algebra)
    office.expect_no_slot(days_late: 5, total: "14500.00")
  })
}

fn Office.expect_to_stay_late(self, title: Str) {
  proposal = @proposal()
  expect proposal.json_at("chains") == "[]" and proposal.text_at("at_risk.0.title") == title
  expect proposal.int_at("at_risk.0.days_late") == 5
}

test "a title's own cost of lateness moves it, unless it's pinned" {
  with_server(() => {
    office = open_office()
    manager = office.manager
    algebra = office.add_title("Algebra")
    (late, b) = (office.reserve(75, 8_000), office.add_b())
    expect book(manager, algebra, late).status() == 204
    office.expect_to_stay_late(algebra)
    office.expect_totals("14500.00", keeping: "14500.00", pins: "0.00")

    expect scenes.set_late_day_cost(manager, algebra, "10000").status() == 204
    renamed = hire_editor(manager, "eve").patch("/titles/{algebra}", `{"name":"Algebra I"}`)
    expect renamed.json_at("late_day_cost") == "10000.00"
    expect office.proposal().text_at("chains.0.moves.0.to.slot") == b
    office.expect_totals("40250.00", keeping: "62000.00", pins: "0.00")

    expect pin(manager, algebra).status() == 204
    office.expect_to_stay_late(algebra)
    office.expect_totals("62000.00", keeping: "62000.00", pins: "21750.00")

    office.clear_own_cost(algebra)
    office.expect_totals("14500.00", keeping: "14500.00", pins: "0.00")
  })
}

fn is_pinned(client: TestClient, title: Str) -> Bool {
  json.decode<Bool>(client.get("/titles/{title}").json_at("pinned"))
}

test "only a manager pins a title, from when it's booked until its files are sent" {
  with_server(() => {
    manager = log_in_manager()
    editor = hire_editor(manager, "eve")
    title = add_title(editor, "Algebra", ready: 4, deadline: 24)
    expect pin(editor, title).status() == 403 and unpin(editor, title).status() == 403
    expect pin(manager, "unknown").status() == 404 and unpin(manager, "unknown").status() == 404
    expect_conflict(pin(manager, title), "no_slot")
    expect not is_pinned(editor, title) and unpin(manager, title).status() == 204

    _ = book(manager, title, add_slot(manager, add_printer(manager), 9))
    for _ in 0..2 {
      expect pin(manager, title).status() == 204 and is_pinned(editor, title)
    }

    expect send_files(manager, title).status() == 204 and not is_pinned(editor, title)
    expect_conflict(pin(manager, title), "files_sent")
    expect unpin(manager, title).status() == 204
  })
}

data Pinned { manager: TestClient, printer: Text, slot: Text, title: Text }

// The slot starts tomorrow.
fn pin_a_title() -> Pinned {
  manager = log_in_manager()
  printer = add_printer(manager)
  slot = add_slot(manager, printer, 1)
  title = add_title(manager, "Algebra", ready: 1, deadline: 24)
  expect book(manager, title, slot).status() == 204 and pin(manager, title).status() == 204
  Pinned { manager, printer, slot, title }
}

test "a pin is the last reason to refuse a booking" {
  with_server(() => {
    Pinned { manager, printer, title, .. } = pin_a_title()
    (passed, early) = (add_slot(manager, printer, -1), add_slot(manager, printer, 0))
    (taken, released) = (add_slot(manager, printer, 9), add_slot(manager, printer, 9))
    free = add_slot(manager, printer, 9)
    _ = book(manager, add_title(manager, "Biology", ready: 1, deadline: 24), taken)
    _ = scenes.force_release(manager, released)
    expect book(manager, title, "nowhere").status() == 400
    expect_conflict(book(manager, title, passed), "slot_passed")
    expect_conflict(book(manager, title, early), "not_ready")
    expect_conflict(book(manager, title, taken), "slot_taken")
    expect_conflict(book(manager, title, released), "released")
    expect_conflict(book(manager, title, free), "pinned")

    expect unpin(manager, title).status() == 204
    expect book(manager, title, free).status() == 204
  })
}

test "a pin blocks no edit, and doesn't hold a title whose booking is broken" {
  with_server(() => {
    Pinned { manager, printer, slot, title } = pin_a_title()
    (path, change, problem) = each(
      ("/titles/{title}", `{"quantity":999}`, "wrong_quantity"),
      ("/slots/{slot}", `{"starts_on":"2027-03-01"}`, "not_ready"),
      ("/printers/{printer}", `{"bindings":["spiral"]}`, "wrong_binding"),
    )
    expect manager.patch(path, change).status() == 200 and is_pinned(manager, title)
    expect_conflict(pin(manager, title), problem)
    expect manager.delete("/titles/{title}/slot").status() == 204 and not is_pinned(manager, title)
  })
}

test "a pin holds through the day that its slot starts" {
  with_server(() => {
    Pinned { manager, printer, title, .. } = pin_a_title()
    later = add_slot(manager, printer, 9)
    move_clock(day)
    expect_conflict(book(manager, title, later), "pinned")

    move_clock(day)
    expect_conflict(pin(manager, title), "slot_passed")
    expect is_pinned(manager, title)
    expect manager.get("/proposal").text_at("chains.0.moves.0.to.slot") == later
    expect book(manager, title, later).status() == 204 and not is_pinned(manager, title)
  })
}

test "a pinned title stays in a dear slot, and the proposal says what that costs" {
  with_server(() => {
    office = open_office()
    manager = office.manager
    algebra = office.add_title("Algebra")
    (a, b) = (office.add_a(), office.add_b())
    expect book(manager, algebra, b).status() == 204
    earlier = office.proposal()
    expect earlier.text_at("chains.0.moves.0.to.slot") == a
    expect earlier.json_at("chains.0.saving") == "28550.00"
    expect earlier.json_at("cost_of_pins") == "0.00"

    expect pin(manager, algebra).status() == 204
    expect_conflict(approve(manager, earlier.text_at("id")), "stale_proposal")
    expect office.proposal().json_at("chains") == "[]"
    office.expect_totals("40800.00", keeping: "40800.00", pins: "28550.00")
    unused = manager.get("/unused-slots")
    expect unused.int_at("items.size") == 1 and unused.text_at("items.0.slot") == a

    kill()
    start([])
    expect_conflict(book(manager, algebra, a), "pinned")
    expect_conflict(manager.delete("/titles/{algebra}/slot"), "pinned")
    expect book(manager, algebra, b).status() == 204
    expect office.title(algebra).json_at("pinned") == "true"

    expect manager.post("/slots/{a}/release", "").status() == 200
    expect office.proposal().json_at("cost_of_pins") == "0.00"
  })
}

test "a pin gives way while its title has slipped, and ends when it moves" {
  with_server(() => {
    office = open_office()
    manager = office.manager
    (a, b) = (office.add_a(), office.add_b())
    algebra = office.add_title_in(a, "Algebra")
    editor = hire_editor(manager, "eve")
    expect pin(manager, algebra).status() == 204
    expect slip(editor, algebra, ready: 40).status() == 200
    slipped = office.title(algebra)
    expect slipped.json_at("pinned") == "true" and slipped.text_at("problem") == "not_ready"
    expect_conflict(pin(manager, algebra), "not_ready")
    expect office.proposal().text_at("chains.0.moves.0.to.slot") == b
    expect office.proposal().json_at("chains.0.saving") == "null"
    office.expect_totals("41050.00", keeping: none, pins: "0.00")

    expect slip(editor, algebra, ready: 10).status() == 200
    expect_conflict(manager.delete("/titles/{algebra}/slot"), "pinned")

    expect slip(editor, algebra, ready: 40).status() == 200
    expect approve(manager, proposal_id(manager)).status() == 204
    moved = office.title(algebra)
    expect moved.text_at("slot") == b and moved.json_at("pinned") == "false"
  })
}

test "a pinned title doesn't make way for an urgent one" {
  with_server(() => {
    office = open_office()
    manager = office.manager
    (a, b) = (office.add_a(), office.add_b())
    algebra = office.add_title_in(a, "Algebra")
    biology = office.add_title("Biology", deadline: 55)
    free = office.proposal()
    expect free.int_at("chains.size") == 1 and free.int_at("chains.0.moves.size") == 2
    for step, (title, slot) in [(algebra, b), (biology, a)] {
      expect free.text_at("chains.0.moves.{step}.title") == title
      expect free.text_at("chains.0.moves.{step}.to.slot") == slot
    }

    expect free.json_at("chains.0.saving") == "13750.00"
    office.expect_totals("48250.00", keeping: "62000.00", pins: "0.00")

    expect pin(manager, algebra).status() == 204
    pinned = office.proposal()
    expect pinned.text_at("chains.0.moves.0.title") == biology
    expect pinned.text_at("chains.0.moves.0.to.slot") == b
    expect pinned.int_at("chains.0.moves.0.days_late") == 10
    expect pinned.json_at("chains.0.saving") == "9000.00"
    office.expect_totals("53000.00", keeping: "62000.00", pins: "4750.00")
  })
}

test "a pin can leave another title with no slot, and its slot still sets the price of rebooking" {
  with_server(() => {
    office = open_office()
    manager = office.manager
    (a, b) = (office.add_a(), office.add_b())
    algebra = office.add_title_in(a, "Algebra")
    biology = office.add_title("Biology")
    expect book(manager, biology, b).status() == 204 and pin(manager, biology).status() == 204
    expect slip(office.manager, algebra, ready: 40).status() == 200
    pinned = office.proposal()
    expect pinned.text_at("chains.0.moves.0.title") == algebra
    expect pinned.json_at("chains.0.moves.0.to") == "null"
    expect pinned.json_at("cost.rebooking") == "50000.00"
    office.expect_totals("91800.00", keeping: none, pins: "43300.00")

    expect unpin(manager, biology).status() == 204
    free = office.proposal()
    expect free.int_at("chains.size") == 1 and free.json_at("chains.0.is_circle") == "true"
    office.expect_totals("48500.00", keeping: none, pins: "0.00")
    expect approve_chains(manager, free.text_at("id"), [0]).status() == 204
    expect office.title(algebra).text_at("slot") == b and office.title(biology).text_at("slot") == a
  })
}

test "an approval that races with a pin never undoes it" {
  with_server(() => {
    manager = log_in_manager()
    printer = add_printer(manager)
    (on_time, late) = (add_slot(manager, printer, 9), add_slot(manager, printer, 19))
    title = add_title(manager, "Algebra", ready: 4, deadline: 24)
    _ = book(manager, title, late)
    id = proposal_id(manager)
    (approval, pinning) =
      simulate(only: [], () => tasks.all(() => approve(manager, id), () => pin(manager, title)))

    expect pinning.status() == 204 and is_pinned(manager, title)
    slot = manager.get("/titles/{title}").text_at("slot")
    expect [(204, on_time), (409, late)].has((approval.status(), slot))
  })
}
