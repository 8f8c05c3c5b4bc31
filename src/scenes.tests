// Helpers for the tests that run the real server on a simulated network, disk and clock. A scene
// starts on 2027-03-01.
import json
import server/scenarios { TestClient, anonymous, as_user }
import ./main

pub fn with_server(scene: fn()) {
  settings = ["MANAGER_NAME=morgan", "MANAGER_PASSWORD=morgan password"]
  scenarios.run(main.main, settings: settings, scene)
}

pub fn log_in(name: Str) -> TestClient {
  as_user(name)
    .with_login(anonymous().post("/login", "name={name}&password={name}+password", :form))
}

pub fn log_in_manager() -> TestClient { log_in("morgan") }

pub fn hire_editor(manager: TestClient, name: Str) -> TestClient {
  expect manager.post("/editors", "name={name}&password={name}+password", :form).status() == 201
  log_in(name)
}

// Adds a printer of paperbacks and hardcovers, in runs of 1,000 to 50,000, and returns its id.
pub fn add_printer(manager: TestClient, name: Str = "Lakeside") -> Text {
  body = json.object()
    .put("name", name)
    .put("bindings", ["paperback", "hardcover"])
    .put("min_quantity", 1_000)
    .put("max_quantity", 50_000)
  manager.post("/printers", body.finish()).text_at("id")
}
