// A volunteer's reach.
import error
import server/http { Request, Response, SignedIn }
import server/private_rows { Private }
import server/verbs { Verbs }
import /src/access
import /src/reach { Reach }
import /src/state { database }

pub fn add_routes(edit router: http.Router<Text>) {
  router.read("GET /surveys/:survey/reach", show_reach)

  // allow(mass-assignment): the volunteer gives every field of their reach.
  router.write("PUT /surveys/:survey/reach", set_reach)
}

fn show_reach(caller: SignedIn<Text>, request: Request, survey: Str) -> Reach {
  database.read(request, state => {
    error.found(access.read_reach(caller, error.found(state.reaches.get((caller.id, survey)))))
  })
}

fn set_reach(caller: SignedIn<Text>, request: Request, survey: Str, reach: Reach) -> Response {
  database.write(request, caller, (state, tx) => {
    _ = state.survey(survey)
    state.reaches.put((tx.user_id, survey), Private(tx.user_id, reach))
    http.json_of(200, reach)
  })
}
