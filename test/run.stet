// Runs the built server at its largest size, on real sockets and files.
import exec
import json { Json }
import settings
import web
import ./full_size { Row, day, fill, log_in, slot_count, start, title_count }

data Approval is Json { id: Text, chains: List<Int> }

// From now on, each proposal is solved twice.
fn pin_a_title(api: web.Client, slot: Str) {
  title = json.parse(api.get("/titles").body).at("items").item(0).at("id").text()
  booking = json.object().put("slot", slot).finish()
  _ = api.request("/titles/{title}/slot", web.Request { method: "PUT", body: :json(booking) })
  _ = api.request("/titles/{title}/pin", web.Request { method: "PUT" })
}

fn expect_count(api: web.Client, path: Url, field: Str, wanted: Int) -> json.Doc {
  started = Clock.now()
  reply = json.parse(api.get(path).body)
  count = reply.at(field).items().count()
  Console.print("{Str(path)} took {Clock.now() - started}")
  if count != wanted { panic("{Str(path)} has {count} {field}, and not {wanted}") }
  reply
}

fn expect_release(api: web.Client, slots: List<Text>, released: Int, left: Int) {
  started = Clock.now()
  body = json.object().put("through", day(0)).put("slots", slots).finish()
  reply = json.parse(api.post("/unused-slots/release", :json(body)).body)
  Console.print("/unused-slots/release took {Clock.now() - started}")
  for (field, wanted) in [("released", released), ("left", left)] {
    count = reply.at(field).items().count()
    if count != wanted { panic("{count} slots were {field}, and not {wanted}") }
  }
}

fn main() {
  url = settings.url("URL") else panic("URL isn't set")
  var server = start()
  api = log_in(url, "morgan")
  slots = fill(api)

  _ = expect_count(api, "/slots?limit=500", "items", 500)
  _ = expect_count(api, "/titles?limit=500", "items", 500)
  unused = expect_count(api, "/unused-slots", "items", slot_count - title_count)
  _ = expect_count(api, "/proposal", "chains", title_count)
  expect_release(api, [], released: 0, left: slot_count)

  _ = api.post("/slots/{unused.at("items").item(0).at("slot").text()}/release", :json(`{}`))

  pin_a_title(api, unused.at("items").item(1).at("slot").text())
  approval = Approval {
    id: api.get_json<Row>("/proposal").id,
    chains: List.filled_by(title_count - 1, position => Int(position)),
  }

  _ = api.post("/proposal/approval", :json(json.encode(approval)))

  _ = exec.stop(server, :kill, 10s)
  server = start()
  _ = expect_count(api, "/proposal", "chains", 0)
  expect_release(api, slots, released: slot_count - title_count - 1, left: 0)

  if exec.stop(server, :term, 10s) is not :exited(0) { panic("the server didn't stop cleanly") }
}
