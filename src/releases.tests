import tasks
import server/scenarios
import ./office { open_office }
import ./samples { on_day }
import ./scenes {
  add_printer, add_slot, add_title, expect_conflict, force_release, log_in_manager, slip,
  with_server,
}

with scenarios

test "a slot that a slipped title needs is only released by force" {
  with_server(() => {
    office = open_office()
    (manager, a, b) = (office.manager, office.add_a(), office.add_b())
    algebra = office.add_title_in(a, "Algebra")
    expect slip(office.manager, algebra, ready: 40).status() == 200
    refused = manager.post("/slots/{b}/release", each("", `{}`, `{"force":false}`))
    expect_conflict(refused, "slot_needed")
    expect refused.text_at("message").contains("Algebra")
    expect manager.get("/slots/{b}").json_at("released") == "null"

    expect_conflict(manager.post("/slots/{a}/release", ""), "slot_taken")
    expect_conflict(force_release(manager, a), "slot_taken")
    expect force_release(manager, b).json_at("released.fee") == "4000.00"
  })
}

test "a slot that the proposal needs can be deleted, though it can't be released" {
  with_server(() => {
    office = open_office()
    (a, algebra) = (office.add_a(), office.add_title("Algebra"))
    expect_conflict(office.manager.post("/slots/{a}/release", ""), "slot_needed")
    expect office.manager.delete("/slots/{a}").status() == 204
    office.expect_no_slot(days_late: 0, total: "10000.00")
    expect office.proposal().text_at("at_risk.0.title") == algebra
  })
}

test "a slot that no title needs is released with no body" {
  with_server(() => {
    office = open_office()
    _ = office.add_title_in(office.add_a(), "Algebra")
    released = office.manager.post("/slots/{office.add_b()}/release", "")
    expect released.json_at("released.fee") == "4000.00"
  })
}

test "a release isn't let through by a solution from before a title slipped" {
  var state = samples.state_before_a_slip()
  now = on_day(0).start_of_day()
  basis = each(Basis.solved(Solution(board_at(state, now))), Basis.unsolved)

  samples.slip_algebra(edit state)
  expect release_slot(edit state, "late", basis, now) fails error.Error {
    code: "stale_proposal",
    ..,
  }
}

test "of two releases that race for a title's last two slots, just one wins" {
  with_server(() => {
    manager = log_in_manager()
    lakeside = add_printer(manager)
    ids = [9, 10].map(day => add_slot(manager, lakeside, day))
    _ = add_title(manager, "Algebra", ready: 4, deadline: 39)
    statuses = simulate(only: [], () => tasks.map_index(2, i => {
      manager.post("/slots/{ids[i]}/release", "").status()
    }))

    expect statuses == [409, 200]
  })
}

test "a release that races with a slip never takes a slot that was since proposed" {
  with_server(() => {
    manager = log_in_manager()
    editor = scenes.hire_editor(manager, "eve")
    lakeside = add_printer(manager)
    (early, late) = (add_slot(manager, lakeside, 9), add_slot(manager, lakeside, 19))
    title = add_title(editor, "Algebra", ready: 4, deadline: 39)
    _ = scenes.book(manager, title, early)
    (reply, is_proposed) = simulate(
      only: [],
      () => tasks.all(
        () => manager.post("/slots/{late}/release", ""),
        () => {
          expect slip(editor, title, ready: 14).status() == 200
          editor.get("/proposal").contains(late)
        },
      ),
    )

    expect reply.status() == if is_proposed { 409 } else { 200 }
  })
}

test "the refusal has the title's name just as it was written" {
  with_server(() => {
    manager = log_in_manager()
    slot = add_slot(manager, add_printer(manager), 9)
    name = `"Français" \ ` + "𝔸".repeat(180)
    _ = add_title(manager, name, ready: 4, deadline: 39)
    expect manager.post("/slots/{slot}/release", "").text_at("message").contains(name)
  })
}

test "a body that makes no sense releases nothing, and other refusals come first" {
  with_server(() => {
    manager = log_in_manager()
    slot = add_slot(manager, add_printer(manager), 9)
    body = each(`{"force":"yes"}`, `{"forse":true}`, "force")
    expect manager.post("/slots/{slot}/release", body).status() == 400
    expect manager.post("/slots/unknown/release", body).status() == 404
    expect force_release(manager, "unknown").status() == 404

    expect force_release(manager, slot).status() == 200
    expect_conflict(manager.post("/slots/{slot}/release", body), "released")
    expect_conflict(force_release(manager, slot), "released")
  })
}

test "a release that's repeated under its idempotency key gets its first reply" {
  with_server(() => {
    manager = log_in_manager()
    slot = add_slot(manager, add_printer(manager), 9)
    keyed = manager.with_header("idempotency-key", "release-of-the-first-slot")
    for _ in 0..2 {
      expect keyed.post("/slots/{slot}/release", "").status() == 200
    }
  })
}
