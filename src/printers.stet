// The routes for printers.
import format
import json { Json }
import server/http { Created, Reply, Request, Response }
import server/verbs { Verbs }
import ./accounts { Manager }
import ./printing { Printer }
import ./state { database }

pub fn add_routes(edit router: http.Router<Text>) {
  // allow(mass-assignment): the manager sets every field of a printer.
  router.write("POST /printers", add)
}

data PrinterView is Json { id: Text, printer: format.Flat<Printer> }

fn view(id: Str, printer: Printer) -> PrinterView {
  PrinterView { id, printer: format.Flat(printer) }
}

fn add(caller: Manager, request: Request, printer: Printer) -> Response {
  database.write(request, caller, (state, tx) => {
    id = tx.new_id()
    state.printers.insert(id, printer)
    Created(view(id, printer)).respond()
  })
}
