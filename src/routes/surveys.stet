// Setting up surveys, and listing them.
import error
import json { Json }
import server/http { Created, Reply, Request, Response, SignedIn }
import server/verbs { Verbs }
import /src/access { Organizer }
import /src/state { database }
import /src/survey { Survey, Window }
import ./paging { Page, PageQuery }

pub fn add_routes(edit router: http.Router<Text>) {
  router.read("GET /surveys", list)

  // allow(mass-assignment): the organizer gives every field of a survey.
  router.with(http.Options { max_body: 1 << 20 }, group => group.write("POST /surveys", create))
}

data SurveyView is Json { id: Text, name: Text, early: Window, late: Window, species: List<Text> }

fn view(id: Str, survey: Survey) -> SurveyView {
  Survey { name, early, late, species } = survey
  SurveyView { id, name, early, late, species: species.map(each => Text(each)) }
}

fn create(caller: Organizer, request: Request, survey: Survey) -> Response {
  error.check(not survey.repeats_a_species(), "a species is listed twice", code: "repeated_species")
  database.write(request, caller, (state, tx) => {
    id = tx.new_id()
    state.surveys.insert(id, survey)
    Created(view(id, survey)).respond()
  })
}

fn list(_: SignedIn<Text>, request: Request, query: PageQuery) -> Page<SurveyView> {
  database.read(request, state => {
    page =
      state.surveys.all().reversed().page(query.from, query.limit, (id, each) => view(id, each))
    Page { items: page.items, next: page.next }
  })
}
