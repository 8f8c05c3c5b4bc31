import server/scenarios { day, move_clock }
import ./office { fee_from, open_office }
import ./samples { on_day }
import ./scenes { add_printer, add_slot, expect_conflict, log_in_manager, slot_body, with_server }

with scenarios

test "a slot is entered, corrected and removed" {
  with_server(() => {
    manager = log_in_manager()
    id = add_slot(manager, add_printer(manager), 9)
    expect manager.patch("/slots/{id}", `{"price":6000.50}`).status() == 200
    expect manager.patch("/slots/{id}", `{"printer":"nobody"}`).status() == 400
    expect manager.get("/slots").json_at("items.0.price") == "6000.50"
    expect manager.delete("/slots/{id}").status() == 204
    expect manager.get("/slots/{id}").status() == 404
  })
}

test "terms that make no sense are refused" {
  with_server(() => {
    manager = log_in_manager()
    printer = add_printer(manager)
    mistakes = [
      (printer[..], "nobody"),
      ("2027-03-20", "2027-03-09"),  // It delivers before it starts.
      ("2027-03-05", "2027-03-11"),  // A fee begins after it starts.
      ("5000.00", "499.99"),         // A fee is over the price.
      ("500.00", "-1"),
      ("}]", `},{"from":"2027-03-06","fee":499}]`),
      ("}]", `},{"from":"2027-03-05","fee":501}]`),
    ]

    for (good, bad) in mistakes {
      expect manager.post("/slots", slot_body(printer, 9).replace(good, bad)).status() == 400
    }
  })
}

test "a fee from the day that a slot starts has to be its whole price" {
  with_server(() => {
    office = open_office()
    expect office.try_to_reserve(30, 5_000, [fee_from(30, 2_500)]).status() == 400
    whole = office.try_to_reserve(30, 5_000, [fee_from(30, 5_000)])
    earlier = office.try_to_reserve(30, 5_000, [fee_from(29, 2_500)])
    expect whole.status() == 201 and earlier.status() == 201

    sooner = json.object().put("starts_on", on_day(29)).finish()
    expect office.manager.patch("/slots/{earlier.text_at("id")}", sooner).status() == 400
    expect office.manager.patch("/slots/{whole.text_at("id")}", `{"price":5000.01}`).status() == 400
  })
}

test "a release records that day's fee, and is final" {
  with_server(() => {
    manager = log_in_manager()
    printer = add_printer(manager)
    (first, second) = (add_slot(manager, printer, 6), add_slot(manager, printer, 6))
    expect manager.post("/slots/{first}/release", "").json_at("released")
      == `{"on":"2027-03-01","fee":0.00}`

    move_clock(day)
    expect manager.post("/slots/{second}/release", "").json_at("released")
      == `{"on":"2027-03-02","fee":500.00}`

    expect_conflict(manager.post("/slots/{first}/release", ""), "released")
    expect_conflict(manager.patch("/slots/{first}", `{"price":9000}`), "released")
    expect_conflict(manager.delete("/slots/{first}"), "released")
  })
}
