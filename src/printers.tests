import server/scenarios { anonymous }
import ./scenes { log_in_manager, with_server }

with scenarios

const lakeside = `{"name":"Lakeside","bindings":["spiral"],"min_quantity":10,"max_quantity":20}`

test "a manager adds a printer, and a stranger can't" {
  with_server(() => {
    added = log_in_manager().post("/printers", lakeside)
    expect added.status() == 201 and added.text_at("bindings.0") == "spiral"
    expect anonymous().post("/printers", lakeside).status() == 401
  })
}

test "a printer that could print nothing is refused" {
  with_server(() => {
    manager = log_in_manager()
    for (good, bad) in [(`"spiral"`, ""), ("spiral", "scroll"), ("10", "21"), ("Lakeside", " ")] {
      expect manager.post("/printers", lakeside.replace(good, bad)).status() == 400
    }
  })
}
