// Runs the built server at its largest size, on real sockets and files. It starts in an empty
// folder, with the program's path in PROGRAM, a free port in PORT, and its address in URL.
import exec
import json { Json }
import settings
import tasks
import time { Date }
import web

const title_count = 1_000
const slot_count = 2_000

data Session is Json { token: Text }
data Row is Json { id: Text }
data Approval is Json { id: Text, chains: List<Int> }

// Starts the server, and waits until it says that it's ready.
fn start() -> exec.Child {
  program = settings.program("PROGRAM") else panic("PROGRAM isn't set")
  options = exec.Start {
    output: :pipe,
    error: :inherit,
    settings: [
      exec.EnvVar { name: "MANAGER_NAME", value: "morgan" },
      exec.EnvVar { name: "MANAGER_PASSWORD", value: "a long password" },
    ],
    overrides: exec.any_environment(),
  }

  :started(server) = exec.start(program, options) else panic("the server didn't start")
  if Exec.stream(server, :output)?.next() is none { panic("the server didn't start") }
  server
}

// Day 0 is in 2243, so no slot has passed.
fn day(number: Int) -> Date { Date.from_day_number(100_000 + number) }

// They all deliver within a year, which beats rebooking, and each costs more than the one before.
fn slot_body(printer: Str, number: Int) -> Text {
  (starts, price) = (number / 6, 10_000_000 - (slot_count - 1 - number))
  fees = List.filled_by(20, step => "\{\"from\":\"{day(step - 20)}\",\"fee\":{step}}")
  "\{\"printer\":\"{printer}\",\"starts_on\":\"{day(starts)}\",\"delivers_on\":\"{day(starts + 9)}\","
    + "\"price\":{price},\"cancellation_fees\":[{fees.join(",")}]}"
}

// Every title fits every slot and is late in all of them, so they all want the same ones. That
// gives the solver its longest searches.
fn title_body() -> Text {
  json.object()
    .put("name", "𝔸".repeat(200))
    .put("ready_on", day(0))
    .put("binding", "spiral")
    .put("quantity", 100_000_000)
    .put("deadline", "0000-01-01")
    .finish()
}

// Returns the slots' ids.
fn fill(api: web.Client) -> List<Text> {
  _ = api.request("/policy", web.Request {
    method: "PATCH",
    body: :json(`{"late_day_cost":1000000,"rebooking_days":365}`),
  })

  printer = api.post_json<Row>(
    "/printers",
    `{"name":"Lakeside","bindings":["spiral"],"min_quantity":1,"max_quantity":100000000}`,
  )
  var slots = List<Text>()
  for number in 0..slot_count {
    slots.push(api.post_json<Row>("/slots", slot_body(printer.id, number)).id)
  }

  for _ in 0..title_count { _ = api.post_json<Row>("/titles", title_body()) }

  slots
}

// From now on, each proposal is solved twice.
fn pin_a_title(api: web.Client, slot: Str) {
  title = json.parse(api.get("/titles").body).at("items").item(0).at("id").text()
  booking = json.object().put("slot", slot).finish()
  _ = api.request("/titles/{title}/slot", web.Request { method: "PUT", body: :json(booking) })
  _ = api.request("/titles/{title}/pin", web.Request { method: "PUT" })
}

fn expect_count(api: web.Client, path: Url, field: Str, wanted: Int) -> json.Doc {
  started = Clock.now()
  reply = json.parse(api.get(path).body)
  count = reply.at(field).items().count()
  Console.print("{Str(path)} took {Clock.now() - started}")
  if count != wanted { panic("{Str(path)} has {count} {field}, and not {wanted}") }
  reply
}

fn expect_release(api: web.Client, slots: List<Text>, released: Int, left: Int) {
  started = Clock.now()
  body = json.object().put("through", day(0)).put("slots", slots).finish()
  reply = json.parse(api.post("/unused-slots/release", :json(body)).body)
  Console.print("/unused-slots/release took {Clock.now() - started}")
  for (field, wanted) in [("released", released), ("left", left)] {
    count = reply.at(field).items().count()
    if count != wanted { panic("{count} slots were {field}, and not {wanted}") }
  }
}

fn log_in(url: Url, name: Str) -> web.Client {
  var api = web.Client { site: web.site(url), timeout: 60s }
  session = api.post_json<Session>("/login", account_body(name))
  api.auth = web.bearer_from_secret(copy session.token, url)
  api
}

fn account_body(name: Str) -> Text {
  json.object().put("name", name).put("password", "a long password").finish()
}

// Returns none if the request fails.
fn time_proposal(api: web.Client) -> Duration? {
  started = Clock.monotonic()
  _ = api.get("/proposal") catch _ { return none }
  Clock.monotonic() - started
}

fn flood(api: web.Client) {
  _ = tasks.map_index(200, i => {
    _ = api.get(if i % 2 == 0 { "/proposal" } else { "/unused-slots" }) catch _ { return }
  })
}

// Sharing a single core with one other solver would double the time. The rest is for noise.
fn expect_a_fair_share(manager: web.Client, editor: web.Client) {
  alone = time_proposal(manager) else panic("there's no proposal")
  (crowded, _) = tasks.race(
    () => {
      _ = tasks.sleep(1s)
      time_proposal(manager)
    },
    () => flood(editor),
  )
  took = crowded else panic("an editor's flood left the manager without a proposal")
  Console.print("/proposal took {took} during an editor's flood, and {alone} alone")
  if took > alone * 5 { panic("an editor's flood held up the manager") }
}

fn main() {
  url = settings.url("URL") else panic("URL isn't set")
  var server = start()
  api = log_in(url, "morgan")
  slots = fill(api)

  _ = expect_count(api, "/slots?limit=500", "items", 500)
  _ = expect_count(api, "/titles?limit=500", "items", 500)
  unused = expect_count(api, "/unused-slots", "items", slot_count - title_count)
  _ = expect_count(api, "/proposal", "chains", title_count)
  expect_release(api, [], released: 0, left: slot_count)

  _ = api.post_json<Row>("/editors", account_body("eve"))
  expect_a_fair_share(api, log_in(url, "eve"))

  _ = api.post("/slots/{unused.at("items").item(0).at("slot").text()}/release", :json(`{}`))

  pin_a_title(api, unused.at("items").item(1).at("slot").text())
  approval = Approval {
    id: api.get_json<Row>("/proposal").id,
    chains: List.filled_by(title_count - 1, position => Int(position)),
  }

  _ = api.post("/proposal/approval", :json(json.encode(approval)))

  _ = exec.stop(server, :kill, 10s)
  server = start()
  _ = expect_count(api, "/proposal", "chains", 0)
  expect_release(api, slots, released: slot_count - title_count - 1, left: 0)

  if exec.stop(server, :term, 10s) is not :exited(0) { panic("the server didn't stop cleanly") }
}
