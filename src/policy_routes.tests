import json
import server/scenarios { TestClient, move_clock, wait }
import ./samples { on_day }
import ./scenes {
  add_printer, add_slot, add_title, approve, book, expect_conflict, log_in_manager, proposal_id,
  send_files, with_server,
}

with scenarios

test "the manager sets the time zone to one that exists" {
  with_server(() => {
    manager = log_in_manager()
    expect manager.get("/policy").text_at("time_zone") == "UTC"
    expect manager.patch("/policy", `{"time_zone":"America/Chicago"}`).status() == 200
    expect manager.patch("/policy", `{"time_zone":"Mars/Olympus"}`).status() == 400
    expect manager.get("/policy").text_at("time_zone") == "America/Chicago"
  })
}

test "a weight has to be more than nothing" {
  with_server(() => {
    manager = log_in_manager()
    expect manager.patch("/policy", `{"move_cost":0}`).status() == 400
    expect manager.patch("/policy", `{"move_cost":99.5}`).json_at("move_cost") == "99.50"
  })
}

// Sets each of these zones in turn, and moves the clock to ten seconds before a midnight there.
// Returns the day that's about to end.
fn approach_midnight() -> (TestClient, Int) {
  (zone, eve, utc_offset) = each(
    ("America/Chicago", 2, -6h),
    ("America/Chicago", 13, -5h),  // The clocks went forward that morning.
    ("Asia/Kolkata", 2, 5h + 30m),
    ("Pacific/Kiritimati", 30, 14h),
  )
  policy = json.object().put("time_zone", zone).finish()
  expect log_in_manager().patch("/policy", policy).status() == 200
  move_clock(on_day(eve + 1).start_of_day() - utc_offset - 10s - Clock.now())
  (log_in_manager(), eve)
}

fn pass_midnight() { wait(10s) }

test "the advice and the fee for a release turn together at the publisher's midnight" {
  with_server(() => {
    (manager, eve) = approach_midnight()
    printer = add_printer(manager)
    (first, second) = (add_slot(manager, printer, eve + 6), add_slot(manager, printer, eve + 6))

    before = manager.get("/unused-slots")
    expect before.text_at("today") == on_day(eve).text()
    expect before.text_at("items.0.last_cheap_day") == on_day(eve).text()
    expect before.json_at("items.0.fee_today") == "0.00"
    expect before.json_at("items.0.fee_after") == "500.00"
    in_time = manager.post("/slots/{first}/release", "")
    expect in_time.text_at("released.on") == on_day(eve).text()
    expect in_time.json_at("released.fee") == "0.00"
    expect manager.get("/proposal").json_at("cost.waste") == "0.00"

    pass_midnight()
    after = manager.get("/unused-slots")
    expect after.text_at("today") == on_day(eve + 1).text()
    expect after.text_at("items.0.last_cheap_day") == on_day(eve + 5).text()
    expect after.json_at("items.0.fee_today") == "500.00"
    expect manager.get("/proposal").json_at("cost.waste") == "500.00"
    too_late = manager.post("/slots/{second}/release", "")
    expect too_late.text_at("released.on") == on_day(eve + 1).text()
    expect too_late.json_at("released.fee") == "500.00"
  })
}

test "the due slots are released at the day and the fee of the publisher's calendar" {
  with_server(() => {
    (manager, eve) = approach_midnight()
    slot = add_slot(manager, add_printer(manager), eve + 6)
    (today, fee) = each((eve, "0.00"), (eve + 1, "500.00"))
    if today > eve {
      pass_midnight()
      expect scenes.release_through(manager, on_day(eve)).json_at("released") == "[]"
    }

    expect scenes.release_through(manager, on_day(eve + 5)).json_at("total_fee") == fee
    released = manager.get("/slots/{slot}")
    expect released.text_at("released.on") == on_day(today).text()
    expect released.json_at("released.fee") == fee
  })
}

test "a slot passes for every route at the publisher's midnight" {
  with_server(() => {
    (manager, eve) = approach_midnight()
    printer = add_printer(manager)
    (held, spare) = (add_slot(manager, printer, eve), add_slot(manager, printer, eve))
    title = add_title(manager, "Algebra", ready: 0, deadline: 59)

    expect book(manager, title, held).status() == 204
    expect manager.get("/titles/{title}").json_at("problem") == "null"
    expect manager.get("/titles").json_at("items.0.problem") == "null"
    expect manager.patch("/titles/{title}", `{}`).json_at("problem") == "null"
    expect manager.get("/unused-slots").text_at("items.0.slot") == spare
    expect manager.get("/proposal").json_at("chains") == "[]"

    pass_midnight()
    expect_conflict(book(manager, title, spare), "slot_passed")
    expect manager.get("/titles/{title}").text_at("problem") == "slot_passed"
    expect manager.get("/titles").text_at("items.0.problem") == "slot_passed"
    expect manager.patch("/titles/{title}", `{}`).text_at("problem") == "slot_passed"
    expect manager.get("/unused-slots").json_at("items") == "[]"
    proposal = manager.get("/proposal")
    expect proposal.json_at("chains.0.moves.0.to") == "null"
    expect proposal.json_at("cost_of_keeping") == "null"
  })
}

test "a move into today's slot can be approved until the publisher's midnight" {
  with_server(() => {
    (manager, eve) = approach_midnight()
    slot = add_slot(manager, add_printer(manager), eve)
    title = add_title(manager, "Algebra", ready: 0, deadline: 59)
    id = proposal_id(manager)
    if each(false, true) {
      pass_midnight()
      expect_conflict(approve(manager, id), "stale_proposal")
      expect manager.get("/titles/{title}").json_at("slot") == "null"
    } else {
      expect approve(manager, id).status() == 204
      expect manager.get("/titles/{title}").text_at("slot") == slot
    }
  })
}

test "files are recorded as sent on the publisher's day" {
  with_server(() => {
    (manager, eve) = approach_midnight()
    printer = add_printer(manager)
    for today in [eve, eve + 1] {
      title = add_title(manager, "Algebra", ready: 0, deadline: 59)
      _ = book(manager, title, add_slot(manager, printer, 39))
      _ = send_files(manager, title)
      expect manager.get("/titles/{title}").text_at("files_sent_on") == on_day(today).text()
      pass_midnight()
    }
  })
}
