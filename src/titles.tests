import tasks
import server/scenarios { kill, start }
import ./scenes { add_title, hire_editor, log_in_manager, with_server }

with scenarios

test "an editor adds, updates and removes a title, which outlasts a crash" {
  with_server(() => {
    editor = hire_editor(log_in_manager(), "eve")
    id = add_title(editor, "Algebra", ready: 4, deadline: 24)
    expect editor.patch("/titles/{id}", `{"ready_on":"2027-03-12"}`).status() == 200
    expect editor.patch("/titles/{id}", `{"ready_on":"2027-02-30"}`).status() == 400
    expect editor.patch("/titles/{id}", `{"quantity":0}`).status() == 400

    kill()
    start([])
    expect editor.get("/titles").text_at("items.0.ready_on") == "2027-03-12"
    expect editor.delete("/titles/{id}").status() == 204
    expect editor.get("/titles/{id}").status() == 404
  })
}

test "two editors who update a title together don't undo each other" {
  with_server(() => {
    manager = log_in_manager()
    editors = [hire_editor(manager, "eve"), hire_editor(manager, "ed")]
    id = add_title(manager, "Algebra", ready: 4, deadline: 24)
    changes = [`{"quantity":7000}`, `{"binding":"hardcover"}`]
    _ = simulate(
      only: [],
      () => tasks.map_index(2, i => editors[i].patch("/titles/{id}", changes[i])),
    )

    title = manager.get("/titles/{id}")
    expect title.int_at("quantity") == 7_000 and title.text_at("binding") == "hardcover"
  })
}
