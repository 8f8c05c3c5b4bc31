// The routes for printers.
import error
import format
import json { Json }
import time { Date }
import server/http { Created, Reply, Request, Response, SignedIn }
import server/verbs { Verbs }
import ./accounts { Manager }
import ./paging { Page, Wanted }
import ./printing { Printer, misfit }
import ./state { database, State }

pub fn add_routes(edit router: http.Router<Text>) {
  router.read("GET /printers", list)

  // allow(mass-assignment): the manager sets every field of a printer.
  router.write("POST /printers", add)
  router.write("PATCH /printers/:id", change)
}

data PrinterView is Json { id: Text, printer: format.Flat<Printer> }

fn view(id: Str, printer: Printer) -> PrinterView {
  PrinterView { id, printer: format.Flat(printer) }
}

fn list(_: SignedIn<Text>, request: Request, wanted: Wanted) -> Page<PrinterView> {
  database.read(request, state => {
    page = state.printers.all().page(wanted.from, wanted.limit, (id, printer) => view(id, printer))
    Page { items: page.items, next: page.next }
  })
}

fn add(caller: Manager, request: Request, printer: Printer) -> Response {
  database.write(request, caller, (state, tx) => {
    id = tx.new_id()
    state.printers.insert(id, printer)
    Created(view(id, printer)).respond()
  })
}

fn change(caller: Manager, request: Request, id: Str, patch: http.Patch<Printer>) -> Response {
  database.write(request, caller, (state, tx) => {
    // allow(mass-assignment): the manager sets every field of a printer.
    printer = patch.applied_to(error.found(state.printers.get(id)))
    if strands_a_title(state, id, printer, state.policy.date_at(tx.now)) {
      fail error.conflict("The printer has files that it couldn't print.", code: "files_sent")
    }

    state.printers.put(id, printer)
    http.json_of(200, view(id, printer))
  })
}

// Whether a sent title that the printer has yet to print would stop suiting it.
fn strands_a_title(state: State, id: Str, changed: Printer, today: Date) -> Bool {
  state.titles.all().values().any(title => {
    slot = state.booked_slot(title.slot else return false)
    title.files_sent_on is not none
      and slot.reservation.printer == id
      and misfit(title.book, slot.reservation, state.printer_of(slot), today) is none
      and misfit(title.book, slot.reservation, changed, today) is not none
  })
}
