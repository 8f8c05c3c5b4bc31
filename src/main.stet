// A service that reassigns a publisher's reserved printing slots as its books slip. NOTES.md lists
// the rules that must always hold.
import cores
import settings
import system
import server/auth
import server/config
import server/http
import server/members
import server/saved_state
import ./accounts
import ./bookings
import ./due_release
import ./overrides
import ./policy_routes
import ./printers
import ./proposal_routes
import ./releases
import ./slots
import ./state { database, manager_role }
import ./titles

fn add_routes(edit router: http.Router<Text>) {
  accounts.add_routes(edit router)
  policy_routes.add_routes(edit router)
  printers.add_routes(edit router)
  slots.add_routes(edit router)
  releases.add_routes(edit router)
  due_release.add_routes(edit router)
  titles.add_routes(edit router)
  bookings.add_routes(edit router)
  overrides.add_routes(edit router)
  proposal_routes.add_routes(edit router)
  router.health("/healthz", () => true)
}

fn sign_in(request: http.SignInRequest) -> auth.SignIn<Text> {
  members.identify_caller(request, database.members())
}

pub fn main() {
  system.private_file_modes()
  host = settings.host("HOST") else "127.0.0.1"
  port = settings.port("PORT") else 8080
  http_config = http.Config { max_body: 65_536, staff_role: manager_role, logged_params: ["id"] }

  // Check the settings first, since opening the data may upgrade it, and that can't be undone.
  http_config.validate(host)
  with saved_state.Store = database.open() {
    members.add_admin_from_env("MANAGER_NAME", "MANAGER_PASSWORD", database, role: manager_role)
    cores.each(config.core_count(port), _ => {
      http.serve(
        host,
        port,
        http_config,
        sign_in,
        http.coded_errors,
        add_routes,
        store: database.upkeep(),
      )
    })
  }
}
