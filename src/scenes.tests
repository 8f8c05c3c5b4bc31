// Helpers for the tests that run the real server on a simulated network, disk and clock. A scene
// starts on day 0, which is 2027-03-01.
import json
import time { Date }
import server/scenarios { Reply, TestClient, anonymous, as_user }
import ./main
import ./samples { on_day }

pub const settings: List<Text> = ["MANAGER_NAME=morgan", "MANAGER_PASSWORD=morgan password"]

pub fn with_server(scene: fn()) { scenarios.run(main.main, settings: settings, scene) }

pub fn log_in(name: Str) -> TestClient {
  as_user(name)
    .with_login(anonymous().post("/login", "name={name}&password={name}+password", :form))
}

pub fn log_in_manager() -> TestClient { log_in("morgan") }

pub fn hire_editor(manager: TestClient, name: Str) -> TestClient {
  expect manager.post("/editors", "name={name}&password={name}+password", :form).status() == 201
  log_in(name)
}

pub fn add_printer(manager: TestClient, name: Str = "Lakeside") -> Text {
  manager.post("/printers", json.encode(samples.printer(name))).text_at("id")
}

pub fn slot_body(printer: Str, day: Int) -> Text { json.encode(samples.reservation(day, printer)) }

pub fn add_slot(manager: TestClient, printer: Str, day: Int) -> Text {
  manager.post("/slots", slot_body(printer, day)).text_at("id")
}

pub fn add_title(editor: TestClient, name: Str, ready: Int, deadline: Int) -> Text {
  editor.post("/titles", json.encode(samples.book(name, ready, deadline))).text_at("id")
}

// Changes one of the dates of the title or the slot at `path`.
pub fn set_day(client: TestClient, path: Str, field: Str, day: Int) -> Reply {
  client.patch(path, json.object().put(field, on_day(day)).finish())
}

pub fn slip(editor: TestClient, title: Str, ready: Int) -> Reply {
  set_day(editor, "/titles/{title}", "ready_on", ready)
}

pub fn book(manager: TestClient, title: Str, slot: Str) -> Reply {
  manager.put("/titles/{title}/slot", json.object().put("slot", slot).finish())
}

pub fn send_files(manager: TestClient, title: Str) -> Reply {
  manager.post("/titles/{title}/files-sent", "")
}

pub fn pin(manager: TestClient, title: Str) -> Reply { manager.put("/titles/{title}/pin", "") }

pub fn unpin(manager: TestClient, title: Str) -> Reply { manager.delete("/titles/{title}/pin") }

pub fn set_late_day_cost(manager: TestClient, title: Str, cost: Str) -> Reply {
  manager.put("/titles/{title}/late-day-cost", "\{\"cost\":{cost}}")
}

pub fn force_release(manager: TestClient, slot: Str) -> Reply {
  manager.post("/slots/{slot}/release", `{"force":true}`)
}

pub fn release_through(manager: TestClient, through: Date) -> Reply {
  manager.post("/unused-slots/release", json.object().put("through", through).finish())
}

pub fn release_named(manager: TestClient, through: Date, slots: List<Text>) -> Reply {
  body = json.object().put("through", through).put("slots", slots).finish()
  manager.post("/unused-slots/release", body)
}

pub fn proposal_id(client: TestClient) -> Text { client.get("/proposal").text_at("id") }

pub fn approve(manager: TestClient, id: Str) -> Reply {
  manager.post("/proposal/approval", json.object().put("id", id).finish())
}

pub fn approve_chains(manager: TestClient, id: Str, positions: List<Int>) -> Reply {
  manager.post("/proposal/approval", json.object().put("id", id).put("chains", positions).finish())
}

pub fn expect_conflict(reply: Reply, code: Str) {
  expect reply.status() == 409 and reply.text_at("error") == code
}
