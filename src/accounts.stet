// Logging in and out, and the accounts that a manager gives to colleagues. Nobody can sign up by
// themselves.
import json { Json }
import server/account
import server/http { Anyone, Created, NoLimit, Reply, Request, Response, SignedIn }
import server/members
import server/verbs { Verbs }
import ./paging { Page, Wanted }
import ./state { database, manager_role }

// A production manager. main.stet sets the role that this takes.
pub type Manager = http.Staff<Text>

pub fn add_routes(edit router: http.Router<Text>) {
  router.write("POST /logout", log_out)
  router.read("GET /editors", list_editors)
  router.write("DELETE /editors/:id", remove_editor)

  // Hashing a password needs a longer time limit.
  router.with(members.slow, group => {
    group.write("POST /login", log_in)
    group.write("POST /password", change_password)
    group.write("POST /editors", add_editor)
  })
}

// server/members limits the rate of logins itself.
fn log_in(_: Anyone<NoLimit>, request: Request) -> Response {
  members.log_in_by_name(request, database)
}

fn log_out(caller: SignedIn<Text>, request: Request) -> Response {
  members.log_out(request, caller, database)
}

data Passwords is Json { old_password: account.Password, password: account.Password }

fn change_password(caller: SignedIn<Text>, request: Request, sent: Passwords) -> Response {
  members.new_password(
    request,
    caller,
    sent.old_password,
    sent.password,
    database,
    (_, member) => member.to_response(),
  )
}

data Editor is Json { id: Text, name: Text }

fn list_editors(_: Manager, wanted: Wanted) -> Page<Editor> {
  page = database.members().list(wanted.from, wanted.limit)
  editors = page.items.filter(member => member.role < manager_role)
  Page {
    items: editors.map(member => Editor { id: member.id, name: member.name }),
    next: page.next,
  }
}

fn add_editor(caller: Manager, request: Request) -> Response {
  name = account.text_in(request, "name")
  password = members.hash_password(account.text_in(request, "password"), database)
  database.write(request, caller, (_, tx) => {
    member = members.add_account(edit tx, name, password, database)
    Created(Editor { id: member.id, name: member.name }).respond()
  })
}

fn remove_editor(caller: Manager, request: Request, id: Str) -> Response {
  database.write(request, caller, (_, tx) => {
    members.remove_account(edit tx, id, members.as_staff(caller), database)
    http.empty(204)
  })
}
