// Data that an older version of the program saved still opens.
import time { Date }
import server/rules
import server/saved_state
import server/scenarios { day, move_clock }
import server/store
import ./main
import ./policy { Policy }
import ./printing { Book, FeeStep, Printer, Reservation, Slot }
import ./samples { on_day }
import ./scenes { add_title, book, log_in_manager }

with scenarios

// The tables as they were before pins and own costs, with no rules.
type OldState {
  policy: Policy = Policy {},
  printers: store.Table<Text, Printer> = store.Table(),
  slots: store.Table<Text, Slot> = store.Table(),
  titles: store.Table<Text, OldTitle> = store.Table(),
}

data OldTitle { book: Book, slot: Text? = none, files_sent_on: Date? = none }

OldState is store.Tables

OldState is saved_state.Stored {
  keeps_members = true
  fn rules(_before: OldState, _after: OldState, edit _tx: saved_state.Tx) {}
}

// The slot costs 5,000 and starts on day 30, with a fee of 2,500 from that day. The title has no
// slot, and is ready too late for that one.
fn save_old_data() {
  ignored = FeeStep { from: on_day(30), fee: 2_500 }
  reservation = Reservation { ..samples.reservation(30), cancellation_fees: [ignored] }
  old_database = saved_state.Database<OldState>.new()
  with saved_state.Store = old_database.open() {
    old_database.change(rules.no_caller(), (state, _) => {
      state.printers.put("lakeside", samples.printer())
      state.slots.put("old", Slot { reservation })
      state.titles.put("old", OldTitle { book: samples.book("Algebra", ready: 40, deadline: 60) })
    })
  }
}

fn main_with_old_data() -> u8 {
  save_old_data() catch _ { panic("the old data wasn't saved") }
  main.main()
}

fn with_old_data(scene: fn()) {
  scenarios.run(main_with_old_data, settings: scenes.settings, scene)
}

test "an old slot with a lower fee from its starting day is still listed, booked and released" {
  with_old_data(() => {
    manager = log_in_manager()
    expect manager.get("/slots").json_at("items.0.cancellation_fees.0.fee") == "2500.00"
    expect manager.patch("/slots/old", `{"delivers_on":"2027-04-11"}`).status() == 400

    title = add_title(manager, "Biology", ready: 0, deadline: 59)
    expect book(manager, title, "old").status() == 204
    expect manager.delete("/titles/{title}/slot").status() == 204
    expect manager.delete("/titles/{title}").status() == 204

    move_clock(day * 30)
    expect log_in_manager().post("/slots/old/release", "").json_at("released")
      == `{"on":"2027-03-31","fee":5000.00}`
  })
}

test "a title that an older version saved isn't pinned, and has no cost of its own" {
  with_old_data(() => {
    title = log_in_manager().get("/titles/old")
    expect title.text_at("name") == "Algebra"
    expect title.json_at("pinned") == "false" and title.json_at("late_day_cost") == "null"
  })
}
