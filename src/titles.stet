// The routes by which editors keep their titles up to date.
import error
import format
import json { Json }
import server/http { Created, Reply, Request, Response, SignedIn }
import server/verbs { Verbs }
import ./paging { Page, Wanted }
import ./printing { Book, Title }
import ./state { database }

pub fn add_routes(edit router: http.Router<Text>) {
  router.read("GET /titles", list)
  router.read("GET /titles/:id", show)

  // allow(mass-assignment): an editor sets every field of a book.
  router.write("POST /titles", add)
  router.write("PATCH /titles/:id", change)
  router.write("DELETE /titles/:id", remove)
}

data TitleView { id: Text, book: format.Flat<Book> }
TitleView is Json { writes_null = true }

fn view(id: Str, title: Title) -> TitleView { TitleView { id, book: format.Flat(title.book) } }

fn list(_: SignedIn<Text>, request: Request, wanted: Wanted) -> Page<TitleView> {
  database.read(request, state => {
    page = state.titles.all().page(wanted.from, wanted.limit, (id, title) => view(id, title))
    Page { items: page.items, next: page.next }
  })
}

fn show(_: SignedIn<Text>, id: Str) -> TitleView {
  view(id, error.found(database.state().titles.get(id)))
}

fn add(caller: SignedIn<Text>, request: Request, book: Book) -> Response {
  database.write(request, caller, (state, tx) => {
    (id, title) = (tx.new_id(), Title { book })
    state.titles.insert(id, title)
    Created(view(id, title)).respond()
  })
}

fn change(caller: SignedIn<Text>, request: Request, id: Str, patch: http.Patch<Book>) -> Response {
  database.write(request, caller, (state, _) => {
    var title = error.found(state.titles.get(id))

    // allow(mass-assignment): an editor sets every field of a book.
    title.book = patch.applied_to(title.book)
    state.titles.put(id, title)
    http.json_of(200, view(id, title))
  })
}

fn remove(caller: SignedIn<Text>, request: Request, id: Str) -> Response {
  database.write(request, caller, (state, _) => {
    _ = error.found(state.titles.get(id))
    state.titles.remove(id)
    http.empty(204)
  })
}
