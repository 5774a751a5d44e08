// Sending organizers their report.
import error
import url
import server/http { Request }
import server/verbs { Verbs }
import /src/access { Organizer }
import /src/report { Results, Scope }
import /src/state { database }

pub fn add_routes(edit router: http.Router<Text>) {
  router.read("GET /surveys/:survey/results", show)
}

fn show(_: Organizer, request: Request, survey: Str, scope: Scope) -> Results {
  check_filters(request)
  now = Clock.now()
  database.read(request, state => report.results(state, survey, scope, now))
}

// The library skips a name that Scope doesn't have, so a typo would get the whole survey's figures.
fn check_filters(request: Request) {
  (_, query) = request.target().cut('?')
  for param in url.parse_query(query else return) {
    if param.name is not "region" | "habitat" {
      unknown = error.bad_request("the only filters are region and habitat", code: "unknown_filter")
      fail error.with_field(unknown, param.name)
    }
  }
}
