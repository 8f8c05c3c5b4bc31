import server/scenarios
import ./scenes { log_in_manager, with_server }

with scenarios

test "the manager sets the time zone to one that exists" {
  with_server(() => {
    manager = log_in_manager()
    expect manager.get("/policy").text_at("time_zone") == "UTC"
    expect manager.patch("/policy", `{"time_zone":"America/Chicago"}`).status() == 200
    expect manager.patch("/policy", `{"time_zone":"Mars/Olympus"}`).status() == 400
    expect manager.get("/policy").text_at("time_zone") == "America/Chicago"
  })
}

test "a weight has to be more than nothing" {
  with_server(() => {
    manager = log_in_manager()
    expect manager.patch("/policy", `{"move_cost":0}`).status() == 400
    expect manager.patch("/policy", `{"move_cost":99.5}`).json_at("move_cost") == "99.50"
  })
}
