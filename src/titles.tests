import tasks
import time { Date }
import server/rules
import server/saved_state
import server/scenarios { kill, start }
import server/store
import ./main
import ./samples
import ./scenes { add_title, hire_editor, log_in_manager, with_server }

with scenarios

test "an editor adds, updates and removes a title, which outlasts a crash" {
  with_server(() => {
    editor = hire_editor(log_in_manager(), "eve")
    id = add_title(editor, "Algebra", ready: 4, deadline: 24)
    expect editor.patch("/titles/{id}", `{"ready_on":"2027-03-12"}`).status() == 200
    expect editor.patch("/titles/{id}", `{"ready_on":"2027-02-30"}`).status() == 400
    expect editor.patch("/titles/{id}", `{"quantity":0}`).status() == 400

    kill()
    start([])
    expect editor.get("/titles").text_at("items.0.ready_on") == "2027-03-12"
    expect editor.delete("/titles/{id}").status() == 204
    expect editor.get("/titles/{id}").status() == 404
  })
}

test "two editors who update a title together don't undo each other" {
  with_server(() => {
    manager = log_in_manager()
    editors = [hire_editor(manager, "eve"), hire_editor(manager, "ed")]
    id = add_title(manager, "Algebra", ready: 4, deadline: 24)
    changes = [`{"quantity":7000}`, `{"binding":"hardcover"}`]
    _ = simulate(
      only: [],
      () => tasks.map_index(2, i => editors[i].patch("/titles/{id}", changes[i])),
    )

    title = manager.get("/titles/{id}")
    expect title.int_at("quantity") == 7_000 and title.text_at("binding") == "hardcover"
  })
}

// What a release from before pins saved.
data OldTitle { book: Book, slot: Text? = none, files_sent_on: Date? = none }
type OldState { titles: store.Table<Text, OldTitle> = store.Table() }
OldState is store.Tables

OldState is saved_state.Stored {
  keeps_members = true
  fn rules(_before: OldState, _after: OldState, edit _tx: saved_state.Tx) {}
}

fn save_an_old_title() {
  old_database = saved_state.Database<OldState>.new()
  with saved_state.Store = old_database.open() {
    old_database.change(rules.no_caller(), (state, _) => {
      state.titles.put("old", OldTitle { book: samples.book("Algebra", ready: 4, deadline: 24) })
    })
  }
}

fn main_with_an_old_title() -> u8 {
  save_an_old_title() catch _ { panic("the old title wasn't saved") }
  main.main()
}

test "a title that an older release saved isn't pinned, and has no cost of its own" {
  scenarios.run(main_with_an_old_title, settings: scenes.settings, () => {
    title = log_in_manager().get("/titles/old")
    expect title.text_at("name") == "Algebra"
    expect title.json_at("pinned") == "false" and title.json_at("late_day_cost") == "null"
  })
}
