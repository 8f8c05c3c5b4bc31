// The routes that show and change the policy.
import server/http { Request, Response, SignedIn }
import server/verbs { Verbs }
import ./accounts { Manager }
import ./policy { Policy }
import ./state { database }

pub fn add_routes(edit router: http.Router<Text>) {
  router.read("GET /policy", show)
  router.write("PATCH /policy", change)
}

fn show(_: SignedIn<Text>) -> Policy { database.state().policy }

fn change(caller: Manager, request: Request, patch: http.Patch<Policy>) -> Response {
  database.write(request, caller, (state, _) => {
    // allow(mass-assignment): the manager sets every field of the policy.
    state.policy = patch.applied_to(state.policy)
    http.json_of(200, state.policy)
  })
}
