import error
import tasks
import server/scenarios { Reply, kill, power_loss, start }
import ./office { Office, fee_from, open_office }
import ./samples { on_day }
import ./scenes {
  add_printer, approve, book, expect_conflict, force_release, hire_editor, pin, proposal_id,
  release_named, release_through, send_files, slip, with_server,
}
import ./solution { Solution }

with scenarios

fn Office.add_a_b_c(self) -> (Text, Text, Text) {
  (@add_a(), @add_b(), @reserve(60, 12_000, [fee_from(5, 3_000)]))
}

fn Office.add_l(self) -> Text { @reserve(55, 8_000, [fee_from(0, 800), fee_from(10, 2_000)]) }

fn Office.add_m(self) -> Text {
  @reserve(60, 40_000, [fee_from(0, 4_000), fee_from(10, 10_000)])
}

// `fees` has each slot that should be released, in order, with its fee.
fn Office.expect_release(
  self,
  through: Int,
  fees: [(Text, Money)],
  total: Str,
  named: List<Text>? = none,
) -> Reply {
  reply = match named {
    some(ids) => release_named(@manager, on_day(through), ids)
    none => release_through(@manager, on_day(through))
  }

  expect reply.status() == 200 and reply.json_at("total_fee") == total
  expect json.decode<Receipt>(reply.body).released.map(line => (line.slot, line.fee)) == fees
  reply
}

// `slots` has each slot that should be left, in order, with its reason and its title.
fn Office.expect_left(self, reply: Reply, slots: [(Text, Text, Text?)]) {
  expect reply.int_at("left.size") == slots.size
  for at, (slot, reason, title) in slots {
    expect reply.text_at("left.{at}.slot") == slot and reply.text_at("left.{at}.reason") == reason
    expect reply.json_at("left.{at}.title") == json.encode(title)
    name = title.map(id => @manager.get("/titles/{id}").text_at("name"))
    expect reply.json_at("left.{at}.name") == json.encode(name)
  }
}

fn Office.expect_only_left(
  self,
  through: Int,
  slots: [(Text, Text, Text?)],
  named: List<Text>? = none,
) {
  @expect_left(@expect_release(through, [], total: "0.00", named), slots)
}

fn Office.release_of(self, slot: Str) -> Text { @manager.get("/slots/{slot}").json_at("released") }

fn Office.unused_ids(self) -> List<Text> {
  items = json.parse(@manager.get("/unused-slots").body)
  items.at("items").items().map(item => item.at("slot").text())
}

test "slots are released as they come due, most urgent first" {
  with_server(() => {
    office = open_office()
    (a, b, c) = office.add_a_b_c()
    expect release_through(office.manager, on_day(3)).body
      == `{"released":[],"total_fee":0.00,"left":[]}`

    reply = office.expect_release(through: 9, [(c, 0), (a, 800)], total: "800.00")
    expect reply.text_at("released.0.printer_name") == "Lakeside"
    expect reply.json_at("released.1")
      == "\{\"slot\":\"{a}\",\"printer\":\"{office.printer}\","
        + `"printer_name":"Lakeside","starts_on":"2027-03-31","fee":800.00}`
    _ = office.expect_release(through: 18, [], total: "0.00")
    _ = office.expect_release(through: 19, [(b, 4_000)], total: "4000.00")

    kill()
    start([])
    expect office.release_of(a) == `{"on":"2027-03-01","fee":800.00}`
    expect office.release_of(b) == `{"on":"2027-03-01","fee":4000.00}`
    expect office.release_of(c) == `{"on":"2027-03-01","fee":0.00}`
    expect office.unused_ids().is_empty()
  })
}

test "a slot that the proposal needs isn't released" {
  with_server(() => {
    office = open_office()
    (a, b, c) = office.add_a_b_c()
    _ = office.add_title("Algebra")
    before = office.manager.get("/proposal")
    expect before.text_at("chains.0.moves.0.to.slot") == a
    expect before.json_at("cost.total") == "12000.00"

    _ = office.expect_release(through: 60, [(c, 0), (b, 4_000)], total: "4000.00")
    after = office.manager.get("/proposal")
    expect after.text_at("chains.0.moves.0.to.slot") == a
    expect after.json_at("cost.total") == "8000.00"
  })
}

test "the slots that a pin keeps a title from are released" {
  with_server(() => {
    office = open_office()
    (a, b, c) = office.add_a_b_c()
    algebra = office.add_title("Algebra")
    expect book(office.manager, algebra, b).status() == 204
    expect pin(office.manager, algebra).status() == 204
    expect office.manager.get("/proposal").json_at("cost_of_pins") == "28550.00"

    _ = office.expect_release(through: 60, [(c, 0), (a, 800)], total: "800.00")
    expect office.manager.get("/proposal").json_at("cost_of_pins") == "0.00"
  })
}

test "a slot with no last cheap day is left alone" {
  with_server(() => {
    office = open_office()
    starting = office.reserve(0, 8_000)
    forfeit = office.reserve(30, 8_000, [fee_from(0, 8_000)])
    tomorrows = office.reserve(1, 8_000)
    _ = office.expect_release(through: -1, [], total: "0.00")
    _ = office.expect_release(through: 0, [(tomorrows, 0)], total: "0.00")
    _ = office.expect_release(through: 400, [], total: "0.00")
    expect office.unused_ids() == [starting, forfeit]
  })
}

test "a slot that has passed is on no list, and costs its whole price to release alone" {
  with_server(() => {
    office = open_office()
    passed = office.reserve(-1, 8_000, [fee_from(-10, 800)])
    expect office.unused_ids().is_empty()
    office.expect_only_left(through: 60, [], named: [passed])
    expect office.manager.post("/slots/{passed}/release", "").json_at("released")
      == `{"on":"2027-03-01","fee":8000.00}`
  })
}

test "the total may be over the highest price" {
  with_server(() => {
    office = open_office()
    fee: Money = 9_000_000.01
    fees = List.filled_by(2, _ => (office.reserve(30, 10_000_000, [fee_from(0, fee)]), fee))
    _ = office.expect_release(through: 29, fees, total: "18000000.02")
  })
}

test "an editor's call or a bad body releases nothing" {
  with_server(() => {
    office = open_office()
    a = office.add_a()
    expect release_through(hire_editor(office.manager, "eve"), on_day(60)).status() == 403
    for body in [
      `{}`,
      `{"through":null}`,
      `{"through":"soon"}`,
      `{"through":"2027-04-30","force":true}`,
      `{"through":"2027-04-31"}`,
      "",
    ] {
      expect office.manager.post("/unused-slots/release", body).status() == 400
    }

    expect office.release_of(a) == "null"
  })
}

test "the body may be up to 2 MB, where another route's may be up to 64 KiB" {
  with_server(() => {
    office = open_office()
    (manager, a) = (office.manager, office.add_a())
    expect manager.patch("/policy", `{}`.pad_end(65_536)).status() == 200
    expect manager.patch("/policy", `{}`.pad_end(65_537)).status() == 413

    body = json.object().put("through", on_day(9)).finish()
    expect manager.post("/unused-slots/release", body.pad_end(2_000_001)).status() == 413
    expect office.release_of(a) == "null"
    expect manager.post("/unused-slots/release", body.pad_end(2_000_000)).status() == 200
    expect office.release_of(a) == `{"on":"2027-03-01","fee":800.00}`
  })
}

test "one call releases 1,000 of 2,000 slots, and every title still gets one" {
  set_time_limit(120s)
  with_server(() => {
    office = open_office()
    ids = List.filled_by(2_000, _ => office.add_a())
    for _ in 0..1_000 { _ = office.add_title("Algebra") }
    reply = if each(false, true) {
      release_named(office.manager, on_day(9), ids)
    } else {
      release_through(office.manager, on_day(9))
    }

    expect reply.int_at("released.size") == 1_000 and reply.json_at("total_fee") == "800000.00"
    left = json.decode<Receipt>(reply.body).left
    expect left.size == 1_000 and left.all(line => line.reason is :proposed)

    proposal = office.manager.get("/proposal")
    expect proposal.int_at("chains.size") == 1_000 and proposal.json_at("at_risk") == "[]"
    expect office.unused_ids().is_empty()
  })
}

test "a due slot that a title is still in is left alone, until the title is moved out" {
  with_server(() => {
    office = open_office()
    (a, b, c) = office.add_a_b_c()
    algebra = office.add_title("Algebra")
    expect book(office.manager, algebra, b).status() == 204
    expect office.unused_ids() == [c, b]

    _ = office.expect_release(through: 60, [(c, 0)], total: "0.00")
    expect office.manager.get("/titles/{algebra}").text_at("slot") == b
    expect office.release_of(a) == "null" and office.release_of(b) == "null"

    expect approve(office.manager, proposal_id(office.manager)).status() == 204
    _ = office.expect_release(through: 60, [(b, 4_000)], total: "4000.00")
  })
}

test "a due slot that a slipped title is still in is listed as left" {
  with_server(() => {
    office = open_office()
    (a, b, algebra) = (office.add_a(), office.add_b(), office.add_title("Algebra"))
    expect book(office.manager, algebra, a).status() == 204
    expect slip(office.manager, algebra, ready: 40).status() == 200
    expect office.manager.get("/proposal").text_at("chains.0.moves.0.problem") == "not_ready"
    office.expect_only_left(through: 8, [])
    office.expect_only_left(through: 19, [(a, "held", algebra), (b, "proposed", algebra)])

    expect approve(office.manager, proposal_id(office.manager)).status() == 204
    office.expect_left(office.expect_release(through: 19, [(a, 800)], total: "800.00"), [])
  })
}

test "the empty slot of a chain that wasn't approved is listed as left" {
  with_server(() => {
    office = open_office()
    (a, b, algebra) = (office.add_a(), office.add_b(), office.add_title("Algebra"))
    expect book(office.manager, algebra, b).status() == 204
    expect office.manager.get("/proposal").json_at("chains.0.moves.0.problem") == "null"
    office.expect_only_left(through: 60, [(a, "proposed", algebra), (b, "held", algebra)])

    expect pin(office.manager, algebra).status() == 204
    office.expect_left(office.expect_release(through: 60, [(a, 800)], total: "800.00"), [])
  })
}

test "a slot that has a title both now and in the proposal is in neither list" {
  with_server(() => {
    office = open_office()
    (a, b, c) = office.add_a_b_c()
    algebra = office.add_title("Algebra")
    biology = office.add_title("Biology")
    expect book(office.manager, algebra, a).status() == 204
    expect book(office.manager, biology, b).status() == 204
    expect slip(office.manager, algebra, ready: 40).status() == 200
    office.expect_only_left(through: 60, [(c, "proposed", algebra), (b, "held", biology)])
  })
}

test "a second call leaves the only slot of a title that's now to be rebooked" {
  with_server(() => {
    office = open_office()
    (l, m, algebra) = (office.add_l(), office.add_m(), office.add_title("Algebra", deadline: 45))
    first = office.expect_release(through: 9, [(m, 4_000)], total: "4000.00")
    office.expect_left(first, [(l, "proposed", algebra)])

    expect office.expect_release(through: 9, [], total: "0.00").json_at("left")
      == "[\{\"slot\":\"{l}\",\"printer\":\"{office.printer}\","
        + `"printer_name":"Lakeside","starts_on":"2027-04-25","last_cheap_day":"2027-03-10",`
        + `"fee_today":800.00,"fee_after":2000.00,"reason":"fits_waiting",`
        + "\"title\":\"{algebra}\",\"name\":\"Algebra\"}]"

    expect office.unused_ids() == [l]
    expect office.manager.post("/slots/{l}/release", "").json_at("released.fee") == "800.00"
  })
}

test "sending one title's files doesn't cost another its only slot" {
  with_server(() => {
    office = open_office()
    manager = office.manager
    hilltop = office.at_hilltop(:hardcover)
    expect manager.patch("/printers/{office.printer}", `{"bindings":["paperback"]}`).status() == 200
    (l, m, algebra) = (office.add_l(), hilltop.add_m(), office.add_title("Algebra", deadline: 45))
    atlas = office.add_title("Atlas")
    expect manager.patch("/titles/{atlas}", `{"binding":"hardcover"}`).status() == 200
    expect book(manager, atlas, m).status() == 204 and send_files(manager, atlas).status() == 204
    office.expect_only_left(through: 9, [(l, "fits_waiting", algebra)])
    office.expect_only_left(through: 9, [(l, "fits_waiting", algebra)], named: [])
    office.expect_only_left(through: 9, [(l, "fits_waiting", algebra)], named: [l])

    expect manager.patch("/titles/{algebra}", `{"binding":"spiral"}`).status() == 200
    office.expect_left(office.expect_release(through: 9, [(l, 800)], total: "800.00"), [])
  })
}

test "a slot is left for the first title in at_risk that fits it, even one that's still booked" {
  with_server(() => {
    office = open_office()
    manager = office.manager
    (a, l) = (office.add_a(), office.add_l())
    unready = office.add_title("Civics", ready: 70)
    (first, second) =
      (office.add_title("Algebra", deadline: 45), office.add_title("Algebra", deadline: 45))
    expect book(manager, first, a).status() == 204
    for title in [first, second] {
      expect slip(office.manager, title, ready: 31).status() == 200
    }

    expect manager.patch("/policy", `{"rebooking_days":0}`).status() == 200

    proposal = manager.get("/proposal")
    for at, title in [unready, first, second] {
      expect proposal.text_at("at_risk.{at}.title") == title
      expect proposal.json_at("at_risk.{at}.slot") == "null"
    }

    office.expect_only_left(through: 9, [(a, "held", first), (l, "fits_waiting", first)])
  })
}

test "a slot that an editor's mistake frees isn't released unless it's named" {
  with_server(() => {
    office = open_office()
    (a, b, c) = office.add_a_b_c()
    algebra = office.add_title("Algebra")
    proposal = office.manager.get("/proposal")
    expect proposal.text_at("chains.0.moves.0.to.slot") == a
    expect proposal.json_at("chains.0.moves.0.problem") == "null"
    expect slip(office.manager, algebra, ready: 375).status() == 200

    for bad in ["null", "\"{c}\"", "[1]", "[\"{c}\",null]"] {
      body = "\{\"through\":\"{on_day(9)}\",\"slots\":{bad}}"
      expect office.manager.post("/unused-slots/release", body).status() == 400
    }

    office.expect_only_left(through: 9, [(c, "not_named", none), (a, "not_named", none)], named: [])
    named: List<Text> = [c, c, b, "nonsense"]
    reply = office.expect_release(through: 9, [(c, 0)], total: "0.00", named)
    office.expect_left(reply, [(a, "not_named", none)])
    office.expect_only_left(through: 9, [(a, "not_named", none)], named)
    office.expect_left(office.expect_release(through: 9, [(a, 800)], total: "800.00"), [])
  })
}

test "each released slot has its own printer's name" {
  with_server(() => {
    office = open_office()
    hilltop = Office { ..office, printer: add_printer(office.manager, `"Hilltop" \ Côte`) }
    (a, d) = (office.add_a(), hilltop.add_a())
    reply = office.expect_release(through: 9, [(a, 800), (d, 800)], total: "1600.00")
    expect json.decode<Receipt>(reply.body).released.map(line => (line.printer, line.printer_name))
      == [(office.printer, "Lakeside"), (hilltop.printer, `"Hilltop" \ Côte`)]
  })
}

test "a decision from before a title slipped, or from before midnight, releases nothing" {
  var state = samples.state_before_a_slip()
  var now = on_day(0).start_of_day()
  decision = Decision(Solution(board_at(state, now)), Selection { through: on_day(29) })

  if each(true, false) { samples.slip_algebra(edit state) } else { now = on_day(1).start_of_day() }

  expect release_due(edit state, decision, now) fails error.Error { code: "stale_proposal", .. }

  expect state.slots.all().values().all(slot => slot.released is none)
}

test "of two calls that race, just one lists the slots" {
  with_server(() => {
    office = open_office()
    _ = office.add_a_b_c()
    replies =
      simulate(only: [], () => tasks.map_index(2, _ => release_through(office.manager, on_day(9))))
    expect replies.count(reply => reply.contains(`"total_fee":800.00`)) == 1
    for reply in replies.filter(reply => not reply.contains(`"total_fee":800.00`)) {
      if reply.status() == 200 {
        expect reply.json_at("released") == "[]"
      } else {
        expect_conflict(reply, "stale_proposal")
      }
    }
  })
}

test "a call that races with a booking or a single release lists just what it released" {
  with_server(() => {
    office = open_office()
    manager = office.manager
    (_, b, c) = office.add_a_b_c()
    algebra = office.add_title("Algebra")
    is_booking = each(false, true)
    (reply, rival) = simulate(
      only: [],
      () => tasks.all(
        () => release_through(manager, on_day(60)),
        () => if is_booking { book(manager, algebra, b) } else { force_release(manager, b) },
      ),
    )

    if reply.status() == 200 {
      listed = json.decode<Receipt>(reply.body).released.map(line => line.slot)
      expect listed == if rival.status() == 409 { [copy c, copy b] } else { [copy c] }
      expect office.release_of(c) != "null"
    } else {
      expect_conflict(reply, "stale_proposal")
      expect rival.status() == if is_booking { 204 } else { 200 }
      expect office.release_of(c) == "null"
      _ = office.expect_release(through: 60, [(c, 0)], total: "0.00")
    }
  })
}

test "whatever fails, the due slots are all released or none is" {
  with_server(() => {
    office = open_office()
    (a, b, c) = office.add_a_b_c()
    reply = simulate(() => release_through(office.manager, on_day(60)))
    power_loss()
    start([])
    released = [a, b, c].count(slot => office.release_of(slot) != "null")
    expect released == 0 or released == 3
    if reply.end is :status(code) and code < 500 { expect (released == 3) == (code == 200) }
  })
}

test "a call that's repeated under its idempotency key gets its first reply" {
  with_server(() => {
    office = open_office()
    (a, _, c) = office.add_a_b_c()
    manager = office.manager.with_header("idempotency-key", "release-before-the-holiday")
    for _ in 0..2 {
      _ = Office { ..office, manager }.expect_release(9, [(c, 0), (a, 800)], total: "800.00")
    }
  })
}
