// The organizers' report: weighted counts, and the gaps in what they cover.
import error
import json { Json }
import unicode
import server/http { Request }
import server/verbs { Verbs }
import /src/access { Organizer }
import /src/estimate { Birds, Estimate }
import /src/gaps { Gap, Shortfall }
import /src/state { State, database }
import /src/survey { Survey }
import /src/tally { Tally }

pub fn add_routes(edit router: http.Router<Text>) {
  router.read("GET /surveys/:survey/results", show)
}

// Narrows the report to one region, one habitat or both.
data Scope is http.Query { region: Text?, habitat: Text? }

fn matches(wanted: Text?, name: Str) -> Bool {
  unicode.name_key(wanted else return true) == unicode.name_key(name)
}

// The species' figures are for `map_squares_covered`, which are those of the groups that have
// counts.
data Results {
  map_squares: Int,
  map_squares_covered: Int,
  species: List<SpeciesResult>,
  groups: List<GroupResult>,
  gaps: List<Gap>,
}

Results is Json

data SpeciesResult { name: Text, per_square: Birds?, total: Birds? }
SpeciesResult is Json { writes_null = true }

data GroupResult is Json {
  region: Text,
  habitat: Text,
  map_squares: Int,
  target: Int,
  squares_counted: Int,
}

fn show(_: Organizer, request: Request, survey: Str, scope: Scope) -> Results {
  now = Clock.now()
  database.read(request, state => results(state, survey, scope, now))
}

fn results(state: State, survey_id: Str, scope: Scope, now: Moment) -> Results {
  survey = state.survey(survey_id)
  var estimates = List.filled(survey.species.size, Estimate {})
  var groups = List<GroupResult>(), all_gaps = List<Gap>()
  for (key, group) in state.groups.all().under(survey_id).to_list() {
    if not matches(scope.region, group.region) or not matches(scope.habitat, group.habitat) {
      continue
    }

    (tally, short) = review_sample(state, key, survey, now)
    for at, name in survey.species { estimates[at].add_group(group.size, tally, name) }
    all_gaps.append(gaps.in_group(group, tally.squares, short))
    groups.push(GroupResult {
      region: group.region,
      habitat: group.habitat,
      map_squares: group.size,
      target: group.target,
      squares_counted: tally.squares,
    })
  }

  // An empty report for a misspelled region would look like one with no gaps.
  if groups.is_empty() and scope != Scope { region: none, habitat: none } {
    fail error.not_found("no group has that region and habitat")
  }

  Results {
    map_squares: groups.sum(it => it.map_squares),
    map_squares_covered: groups.sum(it => if it.squares_counted > 0 { it.map_squares } else { 0 }),
    species: List.filled_by(
      estimates.size,
      at => species_result(survey.species[at], estimates[at]),
    ),
    groups,
    gaps: all_gaps,
  }
}

// This takes in the replaced squares too, so that a count made before a refusal still stands.
fn review_sample(
  state: State,
  group: (Text, Text),
  survey: Survey,
  now: Moment,
) -> (Tally, List<(Shortfall, Text)>) {
  var tally = Tally(), short = List<(Shortfall, Text)>()
  for (id, square) in state.drawn_squares(group) {
    work = state.fieldwork_at(id)
    tally.add(work)
    for kind in gaps.shortfalls(work, survey, now) { short.push((kind, square.code)) }
  }

  (tally, short)
}

fn species_result(name: Str, estimate: Estimate) -> SpeciesResult {
  per_square = estimate.per_square()
  SpeciesResult { name, per_square, total: per_square.map(_ => estimate.total) }
}
