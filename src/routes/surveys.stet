// Setting up surveys and their next seasons, correcting them, and listing them.
import error
import json { Json }
import system
import server/http { Created, Reply, Request, Response, SignedIn }
import server/verbs { Verbs }
import /src/access { Organizer }
import /src/state { State, database }
import /src/survey { Survey, Window }
import ./paging { Page, PageQuery }

pub fn add_routes(edit router: http.Router<Text>) {
  router.read("GET /surveys", list)

  router.with(http.Options { max_body: 1 << 20 }, large => {
    // allow(mass-assignment): the organizer gives every field of a survey.
    large.write("POST /surveys", create)

    // Each of these is one change. Opening a season writes a row for each kept square, and for each
    // that has ever been replaced. A correction writes one for each whose counts it respells.
    large.with(http.Options { cpu: 60s, memory: system.no_limit }, long => {
      // allow(mass-assignment): the same goes for its next season.
      long.write("POST /surveys/:survey/next-season", open_next_season)

      // allow(mass-assignment): and for a correction.
      long.write("PUT /surveys/:survey", correct)
    })
  })
}

// `follows` is the id of the season before.
data SurveyView {
  id: Text,
  name: Text,
  early: Window,
  late: Window,
  species: List<Text>,
  follows: Text?,
}

SurveyView is Json { writes_null = true }

fn view(state: State, id: Str, survey: Survey) -> SurveyView {
  Survey { name, early, late, species } = survey
  follows = state.season_before(id)
  SurveyView { id, name, early, late, species: species.map(each => Text(each)), follows }
}

fn create(caller: Organizer, request: Request, survey: Survey) -> Response {
  check_species(survey)
  database.write(request, caller, (state, tx) => {
    id = tx.new_id()
    state.surveys.insert(id, survey)
    Created(view(state, id, survey)).respond()
  })
}

fn open_next_season(caller: Organizer, request: Request, survey: Str, next: Survey) -> Response {
  check_species(next)
  database.write(request, caller, (state, tx) => {
    id = tx.new_id()
    state.open_next_season(survey, id, next, tx.now)
    Created(view(state, id, next)).respond()
  })
}

fn correct(caller: Organizer, request: Request, survey: Str, corrected: Survey) -> Response {
  check_species(corrected)
  database.write(request, caller, (state, _) => {
    state.correct_survey(survey, corrected)
    http.json_of(200, view(state, survey, corrected))
  })
}

fn check_species(survey: Survey) {
  error.check(not survey.repeats_a_species(), "a species is listed twice", code: "repeated_species")
}

fn list(_: SignedIn<Text>, request: Request, query: PageQuery) -> Page<SurveyView> {
  database.read(request, state => {
    page = state.surveys.all()
      .reversed()
      .page(query.from, query.limit, (id, each) => view(state, id, each))
    Page { items: page.items, next: page.next }
  })
}
