// The routes for printers.
import error
import format
import json { Json }
import server/http { Created, Reply, Request, Response, SignedIn }
import server/verbs { Verbs }
import ./accounts { Manager }
import ./paging { Page, Wanted }
import ./printing { Printer }
import ./state { database }

pub fn add_routes(edit router: http.Router<Text>) {
  router.read("GET /printers", list)

  // allow(mass-assignment): the manager sets every field of a printer.
  router.write("POST /printers", add)
  router.write("PATCH /printers/:id", change)
}

data PrinterView is Json { id: Text, printer: format.Flat<Printer> }

fn view(id: Str, printer: Printer) -> PrinterView {
  PrinterView { id, printer: format.Flat(printer) }
}

fn list(_: SignedIn<Text>, request: Request, wanted: Wanted) -> Page<PrinterView> {
  database.read(request, state => {
    page = state.printers.all().page(wanted.from, wanted.limit, (id, printer) => view(id, printer))
    Page { items: page.items, next: page.next }
  })
}

fn add(caller: Manager, request: Request, printer: Printer) -> Response {
  database.write(request, caller, (state, tx) => {
    id = tx.new_id()
    state.printers.insert(id, printer)
    Created(view(id, printer)).respond()
  })
}

fn change(caller: Manager, request: Request, id: Str, patch: http.Patch<Printer>) -> Response {
  database.write(request, caller, (state, _) => {
    // allow(mass-assignment): the manager sets every field of a printer.
    printer = patch.applied_to(error.found(state.printers.get(id)))
    state.printers.put(id, printer)
    http.json_of(200, view(id, printer))
  })
}
