// Tests of the whole server, which find each route by themselves.
import json
import server/access_test { Customer }
import server/request_search
import server/scenarios
import ./samples
import ./scenes {
  add_printer, add_slot, add_title, approve, approve_chains, book, force_release, hire_editor,
  log_in, log_in_manager, pin, proposal_id, send_files, set_late_day_cost, with_server,
}

with scenarios

fn set_up_publisher(name: Str) -> Customer {
  manager = log_in_manager()
  _ = hire_editor(manager, name).post(
    "/password",
    json.object()
      .put("old_password", "{name} password")
      .put("password", "{name} password")
      .finish(),
  )
  editor = log_in(name)
  _ = manager.patch("/policy", `{"time_zone":"America/Chicago"}`)
  _ = manager.patch("/policy", `{"time_zone":"UTC"}`)
  printer = add_printer(manager, name)
  _ = manager.patch(
    "/printers/{add_printer(manager, name)}",
    `{"bindings":["hardcover","paperback","spiral","saddle_stitch","loose_leaf"]}`,
  )
  slot = add_slot(manager, printer, 9)
  _ = manager.patch("/slots/{slot}", `{"price":6000}`)
  _ = manager.patch(
    "/slots/{slot}",
    `{"cancellation_fees":[{"from":"2027-03-03","fee":100},{"from":"2027-03-06","fee":900}]}`,
  )
  _ = force_release(manager, add_slot(manager, printer, 11))
  _ = book(manager, add_title(editor, name, ready: 4, deadline: 24), slot)
  pinned = add_title(editor, name, ready: 4, deadline: 24)
  _ = book(manager, pinned, add_slot(manager, printer, 8))
  _ = pin(manager, pinned)
  sent = add_title(editor, name, ready: 4, deadline: 24)
  _ = book(manager, sent, add_slot(manager, printer, 10))
  _ = send_files(manager, sent)
  _ = set_late_day_cost(manager, add_title(editor, name, ready: 7, deadline: 24), "900")
  _ = add_slot(manager, printer, 12)
  _ = add_title(editor, name, ready: 7, deadline: 24)
  _ = add_slot(manager, printer, 12)
  expect approve_chains(manager, proposal_id(manager), [1, 0]).status() == 204
  _ = approve(manager, proposal_id(manager))
  _ = add_slot(manager, printer, 1)
  expect scenes.release_through(manager, samples.on_day(0)).int_at("released.size") == 1
  _ = add_title(editor, name, ready: 8, deadline: 24)
  _ = add_slot(manager, printer, 13)
  Customer {
    people: [manager, editor],
    refused: [
      (editor, "POST PUT PATCH DELETE /* except /login /logout /password /titles /titles/:id"),
      (editor, "/editors"),
    ],
  }
}

// Everyone works for one publisher, so all of the data is shared among those who are signed in.
test "each route refuses those who may not use it" {
  set_time_limit(5m)
  access_test.run(with_server, set_up_publisher, [:shared("/*")])
}

test "no sequence of requests breaks a rule" (seed: request_search.Seed) {
  set_time_limit(120s)
  request_search.run(with_server, seed, set_up_publisher)
}

test "the health check needs no account" {
  with_server(() => { expect scenarios.anonymous().get("/healthz").status() == 200 })
}
