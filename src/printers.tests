import server/scenarios { anonymous, day, move_clock }
import ./scenes {
  add_printer, add_slot, add_title, book, expect_conflict, hire_editor, log_in_manager, send_files,
  with_server,
}

with scenarios

const lakeside = `{"name":"Lakeside","bindings":["spiral"],"min_quantity":10,"max_quantity":20}`

test "a manager adds a printer, and a stranger can't" {
  with_server(() => {
    added = log_in_manager().post("/printers", lakeside)
    expect added.status() == 201 and added.text_at("bindings.0") == "spiral"
    expect anonymous().post("/printers", lakeside).status() == 401
  })
}

test "a printer that could print nothing is refused" {
  with_server(() => {
    manager = log_in_manager()
    for (good, bad) in [(`"spiral"`, ""), ("spiral", "scroll"), ("10", "21"), ("Lakeside", " ")] {
      expect manager.post("/printers", lakeside.replace(good, bad)).status() == 400
    }
  })
}

test "a change to a printer keeps the fields that it leaves out" {
  with_server(() => {
    manager = log_in_manager()
    id = add_printer(manager)
    expect manager.patch("/printers/{id}", `{"max_quantity":2000}`).status() == 200
    expect manager.patch("/printers/{id}", `{"max_quantity":999}`).status() == 400
    expect manager.patch("/printers/nobody", `{"max_quantity":2000}`).status() == 404

    listed = hire_editor(manager, "eve").get("/printers")
    expect listed.int_at("items.0.min_quantity") == 1_000
    expect listed.int_at("items.0.max_quantity") == 2_000
  })
}

test "printers are listed a page at a time" {
  with_server(() => {
    manager = log_in_manager()
    for name in ["A", "B", "C"] { _ = add_printer(manager, name) }
    first = manager.get("/printers?limit=2")
    second = manager.get("/printers?limit=2&from={first.text_at("next")}")
    expect first.int_at("items.size") == 2
    expect second.text_at("items.0.name") == "C" and second.json_at("next") == "null"
  })
}

test "a printer has to suit a sent title until its slot has passed" {
  with_server(() => {
    manager = log_in_manager()
    (printer, other) = (add_printer(manager), add_printer(manager, "Hilltop"))
    sent = add_title(manager, "Algebra", ready: 0, deadline: 24)
    _ = book(manager, sent, add_slot(manager, printer, 1))
    expect send_files(manager, sent).status() == 204
    unsent = add_title(manager, "Biology", ready: 0, deadline: 24)
    _ = book(manager, unsent, add_slot(manager, other, 1))

    move_clock(day)
    unsuitable = each(`{"bindings":["spiral"]}`, `{"min_quantity":5001}`, `{"max_quantity":4999}`)
    expect_conflict(manager.patch("/printers/{printer}", unsuitable), "files_sent")

    just_suitable = `{"bindings":["paperback"],"min_quantity":5000,"max_quantity":5000}`
    expect manager.patch("/printers/{printer}", just_suitable).status() == 200
    _ = manager.patch("/printers/{printer}", `{"min_quantity":1000,"max_quantity":50000}`)

    // An unsent title can still move, so it doesn't hold its printer to anything.
    expect manager.patch("/printers/{other}", unsuitable).status() == 200

    move_clock(day)
    expect manager.patch("/printers/{printer}", unsuitable).status() == 200
  })
}
