// Sending organizers their report.
import server/http { Request }
import server/verbs { Verbs }
import /src/access { Organizer }
import /src/report { Results, Scope }
import /src/state { database }

pub fn add_routes(edit router: http.Router<Text>) {
  router.read("GET /surveys/:survey/results", show)
}

fn show(_: Organizer, request: Request, survey: Str, scope: Scope) -> Results {
  now = Clock.now()
  database.read(request, state => report.results(state, survey, scope, now))
}
