import server/scenarios { anonymous, as_user, kill, start }
import ./scenes { hire_editor, log_in_manager, with_server }

with scenarios

test "an editor works until the manager removes them" {
  with_server(() => {
    manager = log_in_manager()
    editor = hire_editor(manager, "eve")
    expect editor.post("/editors", "name=al&password=al+password", :form).status() == 403

    listed = manager.get("/editors")
    expect listed.int_at("items.size") == 1 and listed.text_at("items.0.name") == "eve"
    expect manager.delete("/editors/{listed.text_at("items.0.id")}").status() == 204
    expect editor.post("/logout", "").status() == 401
  })
}

test "an editor replaces the password that they were given" {
  with_server(() => {
    editor = hire_editor(log_in_manager(), "eve")
    expect editor.post("/password", `{"old_password":"a bad guess","password":"only mine now"}`)
        .status()
      == 403
    expect editor.post("/password", `{"old_password":"eve password","password":"only mine now"}`)
        .status()
      == 200
    expect anonymous().post("/login", `{"name":"eve","password":"eve password"}`).status() == 401
    expect anonymous().post("/login", `{"name":"eve","password":"only mine now"}`).status() == 200
  })
}

test "a manager can't be removed" {
  with_server(() => {
    session = anonymous().post("/login", `{"name":"morgan","password":"morgan password"}`)
    manager = as_user("morgan").with_login(session)
    expect manager.delete("/editors/{session.text_at("id")}").status() == 403
  })
}

test "a manager's account is handed over by changing its password" {
  with_server(() => {
    (leaver, successor) = (log_in_manager(), log_in_manager())
    changed =
      successor.post("/password", `{"old_password":"morgan password","password":"only mine now"}`)
    expect leaver.get("/editors").status() == 401

    // MANAGER_PASSWORD still has the old one.
    kill()
    start([])
    expect anonymous().post("/login", `{"name":"morgan","password":"morgan password"}`).status()
      == 401
    expect as_user("morgan").with_login(changed).get("/editors").status() == 200
  })
}
