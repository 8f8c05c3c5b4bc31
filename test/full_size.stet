// Helpers for the scripts that run the built server at its largest size. Each starts in an empty
// folder, with the program's path in PROGRAM, a free port in PORT, and its address in URL.
import exec
import json { Json }
import settings
import time { Date }
import web

pub const title_count = 1_000
pub const slot_count = 2_000

data Session is Json { token: Text }
pub data Row is Json { id: Text }

// Starts the server, and waits until it says that it's ready.
pub fn start() -> exec.Child {
  program = settings.program("PROGRAM") else panic("PROGRAM isn't set")
  options = exec.Start {
    output: :pipe,
    error: :inherit,
    settings: [
      exec.EnvVar { name: "MANAGER_NAME", value: "morgan" },
      exec.EnvVar { name: "MANAGER_PASSWORD", value: "a long password" },
    ],
    overrides: exec.any_environment(),
  }

  :started(server) = exec.start(program, options) else panic("the server didn't start")
  if Exec.stream(server, :output)?.next() is none { panic("the server didn't start") }
  server
}

// Day 0 is in 2243, so no slot has passed.
pub fn day(number: Int) -> Date { Date.from_day_number(100_000 + number) }

// They all deliver within a year, which beats rebooking, and each costs more than the one before.
fn slot_body(printer: Str, number: Int) -> Text {
  (starts, price) = (number / 6, 10_000_000 - (slot_count - 1 - number))
  fees = List.filled_by(20, step => "\{\"from\":\"{day(step - 20)}\",\"fee\":{step}}")
  "\{\"printer\":\"{printer}\",\"starts_on\":\"{day(starts)}\",\"delivers_on\":\"{day(starts + 9)}\","
    + "\"price\":{price},\"cancellation_fees\":[{fees.join(",")}]}"
}

// Every title fits every slot and is late in all of them, so they all want the same ones. That
// gives the solver its longest searches.
fn title_body() -> Text {
  json.object()
    .put("name", "𝔸".repeat(200))
    .put("ready_on", day(0))
    .put("binding", "spiral")
    .put("quantity", 100_000_000)
    .put("deadline", "0000-01-01")
    .finish()
}

// Returns the slots' ids.
pub fn fill(api: web.Client) -> List<Text> {
  _ = api.request("/policy", web.Request {
    method: "PATCH",
    body: :json(`{"late_day_cost":1000000,"rebooking_days":365}`),
  })

  printer = api.post_json<Row>(
    "/printers",
    `{"name":"Lakeside","bindings":["spiral"],"min_quantity":1,"max_quantity":100000000}`,
  )
  var slots = List<Text>()
  for number in 0..slot_count {
    slots.push(api.post_json<Row>("/slots", slot_body(printer.id, number)).id)
  }

  for _ in 0..title_count { _ = api.post_json<Row>("/titles", title_body()) }

  slots
}

pub fn log_in(url: Url, name: Str) -> web.Client {
  var api = web.Client { site: web.site(url), timeout: 60s }
  session = api.post_json<Session>("/login", account_body(name))
  api.auth = web.bearer_from_secret(copy session.token, url)
  api
}

pub fn account_body(name: Str) -> Text {
  json.object().put("name", name).put("password", "a long password").finish()
}
