// The setting of the owner's worked examples, for the scenes that go by their figures.
import json
import server/scenarios { Reply, TestClient }
import ./printing { Binding, FeeStep, Money, Printer, Reservation }
import ./samples { on_day }
import ./scenes { add_printer, book, log_in_manager }

pub fn fee_from(day: Int, fee: Money) -> FeeStep { FeeStep { from: on_day(day), fee } }

// The manager, and the printer at which they reserve slots.
pub data Office { manager: TestClient, printer: Text }

pub fn open_office() -> Office {
  manager = log_in_manager()
  Office { manager, printer: add_printer(manager) }
}

// The same manager, at a second printer that does just one binding.
pub fn Office.at_hilltop(self, binding: Binding) -> Office {
  hilltop = json.encode(Printer { ..samples.printer("Hilltop"), bindings: [binding] })
  Office { ..self, printer: @manager.post("/printers", hilltop).text_at("id") }
}

// The slot delivers 20 days after it starts.
pub fn Office.try_to_reserve(self, starts: Int, price: Money, fees: [FeeStep] = []) -> Reply {
  reservation = Reservation {
    printer: @printer,
    starts_on: on_day(starts),
    delivers_on: on_day(starts + 20),
    price,
    cancellation_fees: fees,
  }

  @manager.post("/slots", json.encode(reservation))
}

pub fn Office.reserve(self, starts: Int, price: Money, fees: [FeeStep] = []) -> Text {
  reply = @try_to_reserve(starts, price, fees)
  expect reply.status() == 201
  reply.text_at("id")
}

// Slot A is early and cheap.
pub fn Office.add_a(self) -> Text { @reserve(30, 8_000, [fee_from(0, 800), fee_from(10, 2_000)]) }

// Slot B is later and dear.
pub fn Office.add_b(self) -> Text {
  @reserve(45, 40_000, [fee_from(0, 4_000), fee_from(20, 10_000)])
}

pub fn Office.add_title(self, name: Str, ready: Int = 10, deadline: Int = 90) -> Text {
  scenes.add_title(@manager, name, ready, deadline)
}

// Adds a title that's booked in the slot.
pub fn Office.add_title_in(self, slot: Str, name: Str, deadline: Int = 90) -> Text {
  title = @add_title(name, deadline: deadline)
  expect book(@manager, title, slot).status() == 204
  title
}

pub fn Office.proposal(self) -> Reply { @manager.get("/proposal") }

pub fn Office.title(self, id: Str) -> Reply { @manager.get("/titles/{id}") }

pub fn Office.expect_totals(self, total: Str, keeping: Str?, pins: Str) {
  proposal = @proposal()
  expect proposal.json_at("cost.total") == total and proposal.json_at("cost_of_pins") == pins
  match keeping {
    some(amount) => expect proposal.json_at("cost_of_keeping.total") == amount
    none => expect proposal.json_at("cost_of_keeping") == "null"
  }
}

// The proposal moves nothing, and its first title at risk has no slot.
pub fn Office.expect_no_slot(self, days_late: Int, total: Str) {
  proposal = @proposal()
  expect proposal.json_at("chains") == "[]" and proposal.json_at("at_risk.0.slot") == "null"
  expect proposal.int_at("at_risk.0.days_late") == days_late
  expect proposal.json_at("cost.total") == total
}
