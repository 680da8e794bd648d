// The editors' routes for the policy. A change applies from the next view, to the month so far.
import server/http { Request, Response, SignedIn }
import server/verbs { Verbs }
import ./state { Policy, database }

pub fn add_routes(edit router: http.Router<Text>) {
  router.read("GET /policy", show)
  router.write("PATCH /policy", change)
}

fn show(_: SignedIn<Text>, request: Request) -> Policy {
  database.read(request, state => state.policy)
}

fn change(editor: SignedIn<Text>, request: Request, patch: http.Patch<Policy>) -> Response {
  database.write(request, editor, (state, _) => {
    // allow(mass-assignment): editors may set every field of the policy
    state.policy = patch.applied_to(state.policy)
    http.json_of(200, state.policy)
  })
}
