import server/scenarios
import ./samples
import ./scenes {
  add_printer, add_slot, add_title, book, expect_conflict, hire_editor, log_in_manager, send_files,
  with_server,
}

with scenarios

test "only a manager sets a title's own cost, within a weight's limits" {
  with_server(() => {
    manager = log_in_manager()
    editor = hire_editor(manager, "eve")
    title = add_title(editor, "Algebra", ready: 5, deadline: 25)
    expect scenes.set_late_day_cost(editor, title, "900").status() == 403
    expect editor.delete("/titles/{title}/late-day-cost").status() == 403
    expect scenes.set_late_day_cost(manager, "unknown", "900").status() == 404
    for cost in ["0", "-1", "0.001", "1000000.01", "null"] {
      expect scenes.set_late_day_cost(manager, title, cost).status() == 400
    }

    expect editor.get("/titles/{title}").json_at("late_day_cost") == "null"
    for cost in ["0.01", "1000000.00", "1000000.00"] {
      expect scenes.set_late_day_cost(manager, title, cost).status() == 204
      expect editor.get("/titles").json_at("items.0.late_day_cost") == cost
    }

    for _ in 0..2 {
      expect manager.delete("/titles/{title}/late-day-cost").status() == 204
      expect editor.get("/titles/{title}").json_at("late_day_cost") == "null"
    }
  })
}

test "adding or editing a title can't set or clear an override" {
  with_server(() => {
    manager = log_in_manager()
    title = add_title(manager, "Algebra", ready: 5, deadline: 25)
    biology = json.encode(samples.book("Biology", ready: 5, deadline: 25))
    for field in [`"late_day_cost":900`, `"late_day_cost":null`] {
      expect manager.post("/titles", biology.replace("}", ",{field}}")).status() == 400
      expect manager.patch("/titles/{title}", "\{{field}}").status() == 400
    }
  })
}

test "a title's own cost stays through moves and edits, and is fixed once its files are sent" {
  with_server(() => {
    manager = log_in_manager()
    slot = add_slot(manager, add_printer(manager), 10)
    title = add_title(manager, "Algebra", ready: 5, deadline: 25)
    _ = scenes.set_late_day_cost(manager, title, "900")
    expect book(manager, title, slot).status() == 204
    expect manager.delete("/titles/{title}/slot").status() == 204
    expect scenes.approve(manager, scenes.proposal_id(manager)).status() == 204
    expect hire_editor(manager, "eve").patch("/titles/{title}", `{"quantity":6000}`).status() == 200
    expect send_files(manager, title).status() == 204

    expect_conflict(scenes.set_late_day_cost(manager, title, "100"), "files_sent")
    expect_conflict(manager.delete("/titles/{title}/late-day-cost"), "files_sent")
    expect manager.get("/titles/{title}").json_at("late_day_cost") == "900.00"
  })
}

test "an editor can still delete a title that has its own cost and no slot" {
  with_server(() => {
    manager = log_in_manager()
    title = add_title(manager, "Algebra", ready: 5, deadline: 25)
    expect scenes.set_late_day_cost(manager, title, "900").status() == 204
    expect hire_editor(manager, "eve").delete("/titles/{title}").status() == 204
  })
}
