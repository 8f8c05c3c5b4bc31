// The routes by which editors keep their titles up to date.
import error
import format
import json { Json }
import time { Date }
import server/http { Created, Reply, Request, Response, SignedIn }
import server/verbs { Verbs }
import ./paging { Page, Wanted }
import ./printing { Book, Charge, Misfit, Title }
import ./state { database, State }

pub fn add_routes(edit router: http.Router<Text>) {
  router.read("GET /titles", list)
  router.read("GET /titles/:id", show)

  // allow(mass-assignment): an editor sets every field of a book.
  router.write("POST /titles", add)
  router.write("PATCH /titles/:id", change)
  router.write("DELETE /titles/:id", remove)
}

data TitleView {
  id: Text,
  book: format.Flat<Book>,
  slot: Text?,
  files_sent_on: Date?,
  problem: Misfit?,
  pinned: Bool,
  late_day_cost: Charge?,
}

TitleView is Json { writes_null = true }

fn view(state: State, id: Str, title: Title, today: Date) -> TitleView {
  TitleView {
    id,
    book: format.Flat(title.book),
    slot: title.slot,
    files_sent_on: title.files_sent_on,
    problem: state.problem_of(title, today),
    pinned: title.pinned,
    late_day_cost: title.late_day_cost,
  }
}

fn list(_: SignedIn<Text>, request: Request, wanted: Wanted) -> Page<TitleView> {
  now = Clock.now()
  database.read(request, state => {
    today = state.policy.date_at(now)
    page = state.titles.all()
      .page(wanted.from, wanted.limit, (id, title) => view(state, id, title, today))
    Page { items: page.items, next: page.next }
  })
}

fn show(_: SignedIn<Text>, id: Str) -> TitleView {
  state = database.state()
  view(state, id, error.found(state.titles.get(id)), state.policy.date_at(Clock.now()))
}

fn add(caller: SignedIn<Text>, request: Request, book: Book) -> Response {
  database.write(request, caller, (state, tx) => {
    (id, title) = (tx.new_id(), Title { book })
    state.titles.insert(id, title)
    Created(view(state, id, title, state.policy.date_at(tx.now))).respond()
  })
}

fn change(caller: SignedIn<Text>, request: Request, id: Str, patch: http.Patch<Book>) -> Response {
  database.write(request, caller, (state, tx) => {
    var title = error.found(state.titles.get(id))

    // allow(mass-assignment): an editor sets every field of a book.
    book = patch.applied_to(title.book)
    if title.files_sent_on is not none and not book.prints_like(title.book) {
      fail error.conflict("Only the name and the deadline can still change.", code: "files_sent")
    }

    title.book = book
    state.titles.put(id, title)
    http.json_of(200, view(state, id, title, state.policy.date_at(tx.now)))
  })
}

fn remove(caller: SignedIn<Text>, request: Request, id: Str) -> Response {
  database.write(request, caller, (state, _) => {
    if error.found(state.titles.get(id)).slot is not none {
      fail error.conflict("A manager has to take the title out of its slot first.", code: "booked")
    }

    state.titles.remove(id)
    http.empty(204)
  })
}
