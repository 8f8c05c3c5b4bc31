import server/rules
import server/saved_state
import server/scenarios { day, move_clock }
import server/store
import ./main
import ./office { fee_from, open_office }
import ./policy { Policy }
import ./printing { FeeStep, Printer }
import ./samples { on_day }
import ./scenes {
  add_printer, add_slot, add_title, book, expect_conflict, log_in_manager, slot_body, with_server,
}

with scenarios

test "a slot is entered, corrected and removed" {
  with_server(() => {
    manager = log_in_manager()
    id = add_slot(manager, add_printer(manager), 9)
    expect manager.patch("/slots/{id}", `{"price":6000.50}`).status() == 200
    expect manager.patch("/slots/{id}", `{"printer":"nobody"}`).status() == 400
    expect manager.get("/slots").json_at("items.0.price") == "6000.50"
    expect manager.delete("/slots/{id}").status() == 204
    expect manager.get("/slots/{id}").status() == 404
  })
}

test "terms that make no sense are refused" {
  with_server(() => {
    manager = log_in_manager()
    printer = add_printer(manager)
    mistakes = [
      (printer[..], "nobody"),
      ("2027-03-20", "2027-03-09"),  // It delivers before it starts.
      ("2027-03-05", "2027-03-11"),  // A fee begins after it starts.
      ("5000.00", "499.99"),         // A fee is over the price.
      ("500.00", "-1"),
      ("}]", `},{"from":"2027-03-06","fee":499}]`),
      ("}]", `},{"from":"2027-03-05","fee":501}]`),
    ]

    for (good, bad) in mistakes {
      expect manager.post("/slots", slot_body(printer, 9).replace(good, bad)).status() == 400
    }
  })
}

test "a fee from the day that a slot starts has to be its whole price" {
  with_server(() => {
    office = open_office()
    expect office.try_to_reserve(30, 5_000, [fee_from(30, 2_500)]).status() == 400
    whole = office.try_to_reserve(30, 5_000, [fee_from(30, 5_000)])
    earlier = office.try_to_reserve(30, 5_000, [fee_from(29, 2_500)])
    expect whole.status() == 201 and earlier.status() == 201

    sooner = json.object().put("starts_on", on_day(29)).finish()
    expect office.manager.patch("/slots/{earlier.text_at("id")}", sooner).status() == 400
    expect office.manager.patch("/slots/{whole.text_at("id")}", `{"price":5000.01}`).status() == 400
  })
}

test "a release records that day's fee, and is final" {
  with_server(() => {
    manager = log_in_manager()
    printer = add_printer(manager)
    (first, second) = (add_slot(manager, printer, 6), add_slot(manager, printer, 6))
    expect manager.post("/slots/{first}/release", "").json_at("released")
      == `{"on":"2027-03-01","fee":0.00}`

    move_clock(day)
    expect manager.post("/slots/{second}/release", "").json_at("released")
      == `{"on":"2027-03-02","fee":500.00}`

    expect_conflict(manager.post("/slots/{first}/release", ""), "released")
    expect_conflict(manager.patch("/slots/{first}", `{"price":9000}`), "released")
    expect_conflict(manager.delete("/slots/{first}"), "released")
  })
}

// The same tables with no rules, to save what an older release accepted.
type OldState {
  policy: Policy = Policy {},
  printers: store.Table<Text, Printer> = store.Table(),
  slots: store.Table<Text, Slot> = store.Table(),
}

OldState is store.Tables

OldState is saved_state.Stored {
  keeps_members = true
  fn rules(_before: OldState, _after: OldState, edit _tx: saved_state.Tx) {}
}

// The slot costs 5,000 and starts on day 30, with a fee of 2,500 from that day.
fn save_an_old_slot() {
  ignored = FeeStep { from: on_day(30), fee: 2_500 }
  reservation = Reservation { ..samples.reservation(30), cancellation_fees: [ignored] }
  old_database = saved_state.Database<OldState>.new()
  with saved_state.Store = old_database.open() {
    old_database.change(rules.no_caller(), (state, _) => {
      state.printers.put("lakeside", samples.printer())
      state.slots.put("old", Slot { reservation })
    })
  }
}

fn main_with_an_old_slot() -> u8 {
  save_an_old_slot() catch _ { panic("the old slot wasn't saved") }
  main.main()
}

test "an old slot with a lower fee from its starting day is still listed, booked and released" {
  scenarios.run(main_with_an_old_slot, settings: scenes.settings, () => {
    manager = log_in_manager()
    expect manager.get("/slots").json_at("items.0.cancellation_fees.0.fee") == "2500.00"
    expect manager.patch("/slots/old", `{"delivers_on":"2027-04-11"}`).status() == 400

    title = add_title(manager, "Algebra", ready: 0, deadline: 59)
    expect book(manager, title, "old").status() == 204
    expect manager.delete("/titles/{title}/slot").status() == 204
    expect manager.delete("/titles/{title}").status() == 204

    move_clock(day * 30)
    expect log_in_manager().post("/slots/old/release", "").json_at("released")
      == `{"on":"2027-03-31","fee":5000.00}`
  })
}
