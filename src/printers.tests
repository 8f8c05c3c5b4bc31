import server/scenarios { anonymous }
import ./scenes { add_printer, hire_editor, log_in_manager, with_server }

with scenarios

const lakeside = `{"name":"Lakeside","bindings":["spiral"],"min_quantity":10,"max_quantity":20}`

test "a manager adds a printer, and a stranger can't" {
  with_server(() => {
    added = log_in_manager().post("/printers", lakeside)
    expect added.status() == 201 and added.text_at("bindings.0") == "spiral"
    expect anonymous().post("/printers", lakeside).status() == 401
  })
}

test "a printer that could print nothing is refused" {
  with_server(() => {
    manager = log_in_manager()
    for (good, bad) in [(`"spiral"`, ""), ("spiral", "scroll"), ("10", "21"), ("Lakeside", " ")] {
      expect manager.post("/printers", lakeside.replace(good, bad)).status() == 400
    }
  })
}

test "a change to a printer keeps the fields that it leaves out" {
  with_server(() => {
    manager = log_in_manager()
    id = add_printer(manager)
    expect manager.patch("/printers/{id}", `{"max_quantity":2000}`).status() == 200
    expect manager.patch("/printers/{id}", `{"max_quantity":999}`).status() == 400
    expect manager.patch("/printers/nobody", `{"max_quantity":2000}`).status() == 404

    listed = hire_editor(manager, "eve").get("/printers")
    expect listed.int_at("items.0.min_quantity") == 1_000
    expect listed.int_at("items.0.max_quantity") == 2_000
  })
}

test "printers are listed a page at a time" {
  with_server(() => {
    manager = log_in_manager()
    for name in ["A", "B", "C"] { _ = add_printer(manager, name) }
    first = manager.get("/printers?limit=2")
    second = manager.get("/printers?limit=2&from={first.text_at("next")}")
    expect first.int_at("items.size") == 2
    expect second.text_at("items.0.name") == "C" and second.json_at("next") == "null"
  })
}
