// Sending organizers their report and the trend.
import error
import system
import url
import server/http { Request }
import server/verbs { Verbs }
import /src/access { Organizer }
import /src/report { Results, Scope }
import /src/state { database }
import /src/trend { Trend }

pub fn add_routes(edit router: http.Router<Text>) {
  // Every group may have a gap that names nearly every species, which comes to 500 MB.
  router.with(http.Options { cpu: 60s, memory: system.no_limit }, large => {
    large.read("GET /surveys/:survey/results", show)
    large.read("GET /surveys/:survey/trend", show_trend)
  })
}

fn show(_: Organizer, request: Request, survey: Str, scope: Scope) -> Results {
  check_filters(request, ["region", "habitat"], "the only filters are region and habitat")
  now = Clock.now()
  database.read(request, state => report.results(state, survey, scope, now))
}

data TrendQuery is http.Query { since: Text?, region: Text?, habitat: Text? }

fn show_trend(_: Organizer, request: Request, survey: Str, query: TrendQuery) -> Trend {
  check_filters(
    request,
    ["since", "region", "habitat"],
    "the only parameters are since, region and habitat",
  )
  TrendQuery { since, region, habitat } = query
  database.read(request, state => trend.compare(state, survey, since, Scope { region, habitat }))
}

// The library skips a name that it doesn't know, so a typo would get the wrong figures.
fn check_filters(request: Request, known: [Str], message: error.Sentence) {
  (_, query) = request.target().cut('?')
  for param in url.parse_query(query else return) {
    if not known.has(param.name) {
      fail error.with_field(error.bad_request(message, code: "unknown_filter"), param.name)
    }
  }
}
