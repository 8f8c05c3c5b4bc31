// The routes for reserved slots.
import error
import format
import json { Json }
import server/http { Created, Reply, Request, Response, SignedIn }
import server/verbs { Verbs }
import ./accounts { Manager }
import ./cancellation
import ./paging { Page, Wanted }
import ./printing { Release, Reservation, Slot }
import ./state { database, State }

pub fn add_routes(edit router: http.Router<Text>) {
  router.read("GET /slots", list)
  router.read("GET /slots/:id", show)

  // allow(mass-assignment): the manager sets every field of a reservation.
  router.write("POST /slots", add)
  router.write("PATCH /slots/:id", change)
  router.write("DELETE /slots/:id", remove)
}

pub data SlotView {
  id: Text,
  reservation: format.Flat<Reservation>,
  title: Text?,
  released: Release?,
}

pub SlotView is Json { writes_null = true }

pub fn view(state: State, id: Str, slot: Slot) -> SlotView {
  SlotView {
    id,
    reservation: format.Flat(slot.reservation),
    title: state.occupant(id),
    released: slot.released,
  }
}

fn list(_: SignedIn<Text>, request: Request, wanted: Wanted) -> Page<SlotView> {
  database.read(request, state => {
    page = state.slots.all().page(wanted.from, wanted.limit, (id, slot) => view(state, id, slot))
    Page { items: page.items, next: page.next }
  })
}

fn show(_: SignedIn<Text>, id: Str) -> SlotView {
  state = database.state()
  view(state, id, error.found(state.slots.get(id)))
}

fn add(caller: Manager, request: Request, reservation: Reservation) -> Response {
  database.write(request, caller, (state, tx) => {
    check_terms(state, reservation)
    (id, slot) = (tx.new_id(), Slot { reservation })
    state.slots.insert(id, slot)
    Created(view(state, id, slot)).respond()
  })
}

fn change(caller: Manager, request: Request, id: Str, patch: http.Patch<Reservation>) -> Response {
  database.write(request, caller, (state, _) => {
    var slot = find_changeable(state, id)

    // allow(mass-assignment): the manager sets every field of a reservation.
    reservation = patch.applied_to(slot.reservation)
    check_terms(state, reservation)
    moves = reservation.printer != slot.reservation.printer
      or reservation.starts_on != slot.reservation.starts_on
    if moves and state.holds_sent_title(id) {
      fail error.conflict("Files have been sent for this printer and day.", code: "files_sent")
    }

    slot.reservation = reservation
    state.slots.put(id, slot)
    http.json_of(200, view(state, id, slot))
  })
}

// This is for a slot that was entered by mistake. A real one is released.
fn remove(caller: Manager, request: Request, id: Str) -> Response {
  database.write(request, caller, (state, _) => {
    _ = find_empty(state, id)
    state.slots.remove(id)
    http.empty(204)
  })
}

fn check_terms(state: State, reservation: Reservation) {
  error.check(
    state.printers.has(reservation.printer),
    "There's no such printer.",
    code: "unknown_printer",
  )
  Reservation { starts_on, price, cancellation_fees, .. } = reservation
  error.check(
    cancellation_fees.all(step => step.from < starts_on or step.fee == price),
    "The whole price is owed from starts_on, so a fee from that day can't be lower.",
    code: "fee_below_price",
  )
}

fn find_changeable(state: State, id: Str) -> Slot {
  slot = error.found(state.slots.get(id))
  if slot.released is not none {
    fail error.conflict("The slot has been released.", code: "released")
  }

  slot
}

pub fn find_empty(state: State, id: Str) -> Slot {
  if state.titles.count_by(it => it.slot, id) > 0 {
    fail error.conflict("The slot holds a title.", code: "slot_taken")
  }

  find_changeable(state, id)
}
