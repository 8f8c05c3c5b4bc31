import tasks
import server/scenarios { day, move_clock }
import ./scenes {
  add_printer, add_slot, add_title, book, expect_conflict, force_release, log_in_manager,
  send_files, slip, with_server,
}

with scenarios

test "a title is only booked into a slot that it fits" {
  with_server(() => {
    manager = log_in_manager()
    printer = add_printer(manager)
    title = add_title(manager, "Algebra", ready: -6, deadline: 24)
    released = add_slot(manager, printer, 9)
    _ = force_release(manager, released)
    expect_conflict(book(manager, title, released), "released")
    expect_conflict(book(manager, title, add_slot(manager, printer, -1)), "slot_passed")
    expect book(manager, title, "nowhere").status() == 400

    slot = add_slot(manager, printer, 0)
    expect book(manager, title, slot).status() == 204
    expect manager.get("/slots/{slot}").text_at("title") == title
    expect manager.delete("/titles/{title}/slot").status() == 204

    _ = manager.patch("/titles/{title}", `{"binding":"spiral"}`)
    expect_conflict(book(manager, title, slot), "wrong_binding")
    expect manager.get("/titles/{title}").json_at("slot") == "null"
  })
}

test "a title that slips keeps its slot, and shows the problem" {
  with_server(() => {
    manager = log_in_manager()
    slot = add_slot(manager, add_printer(manager), 1)
    title = add_title(manager, "Algebra", ready: 1, deadline: 24)
    _ = book(manager, title, slot)
    expect manager.get("/titles/{title}").json_at("problem") == "null"

    slipped = slip(manager, title, ready: 2)
    expect slipped.text_at("slot") == slot and slipped.text_at("problem") == "not_ready"

    move_clock(day * 2)
    expect manager.get("/titles/{title}").text_at("problem") == "slot_passed"
  })
}

test "neither side of a booking can be taken away" {
  with_server(() => {
    manager = log_in_manager()
    slot = add_slot(manager, add_printer(manager), 9)
    title = add_title(manager, "Algebra", ready: 4, deadline: 24)
    _ = book(manager, title, slot)
    expect_conflict(manager.post("/slots/{slot}/release", ""), "slot_taken")
    expect_conflict(manager.delete("/slots/{slot}"), "slot_taken")
    expect_conflict(manager.delete("/titles/{title}"), "booked")
  })
}

test "of two bookings and a release that race for a slot, just one wins" {
  with_server(() => {
    manager = log_in_manager()
    slot = add_slot(manager, add_printer(manager), 9)
    titles = ["Algebra", "Biology"].map(name => add_title(manager, name, ready: 4, deadline: 24))
    statuses = simulate(only: [], () => tasks.map_index(3, i => {
      if i < 2 {
        book(manager, titles[i], slot).status()
      } else {
        force_release(manager, slot).status()
      }
    }))

    expect statuses.count(status => status == 409) == 2 and statuses.any(status => status < 300)
  })
}

test "files are only sent for a slot that the title fits, though it may have passed" {
  with_server(() => {
    manager = log_in_manager()
    title = add_title(manager, "Algebra", ready: 1, deadline: 24)
    expect_conflict(send_files(manager, title), "no_slot")

    _ = book(manager, title, add_slot(manager, add_printer(manager), 1))
    expect slip(manager, title, ready: 2).status() == 200
    expect_conflict(send_files(manager, title), "not_ready")

    expect slip(manager, title, ready: 1).status() == 200
    move_clock(day * 2)
    expect send_files(manager, title).status() == 204
    sent = manager.get("/titles/{title}")
    expect sent.text_at("files_sent_on") == "2027-03-03" and sent.json_at("problem") == "null"
  })
}

test "once its files have been sent, nothing moves a title or its slot" {
  with_server(() => {
    manager = log_in_manager()
    printer = add_printer(manager)
    slot = add_slot(manager, printer, 9)
    title = add_title(manager, "Algebra", ready: 4, deadline: 24)
    _ = book(manager, title, slot)
    _ = send_files(manager, title)

    expect_conflict(book(manager, title, add_slot(manager, printer, 10)), "files_sent")
    expect_conflict(manager.delete("/titles/{title}/slot"), "files_sent")
    expect_conflict(send_files(manager, title), "files_sent")
    expect_conflict(manager.patch("/titles/{title}", `{"quantity":6000}`), "files_sent")
    expect_conflict(manager.patch("/slots/{slot}", `{"starts_on":"2027-03-11"}`), "files_sent")

    expect manager.patch("/titles/{title}", `{"deadline":"2027-04-01"}`).status() == 200
    expect manager.patch("/slots/{slot}", `{"delivers_on":"2027-03-22"}`).status() == 200
  })
}
