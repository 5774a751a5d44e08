// Claiming a square from an offer, and giving it back.
import error
import server/http { Request, Response, SignedIn }
import server/verbs { Verbs }
import /src/access
import /src/state { database }
import ./paging { Page, PageQuery }
import ./views { FieldworkView }

pub fn add_routes(edit router: http.Router<Text>) {
  router.read("GET /surveys/:survey/claims", list)
  router.read("GET /surveys/:survey/squares/:code", show)
  router.write("PUT /surveys/:survey/squares/:code/claim", claim_square)
  router.write("DELETE /surveys/:survey/squares/:code/claim", release)
}

fn list(
  caller: SignedIn<Text>,
  request: Request,
  survey: Str,
  query: PageQuery,
) -> Page<FieldworkView> {
  (members, reader) = (database.members(), access.reader(caller))
  database.read(request, state => {
    _ = state.survey(survey)
    held = state.fieldwork.all_with_key(it => it.holder, caller.id).under(survey)
    page =
      held.page(query.from, query.limit, (id, _) => views.fieldwork(state, members, reader, id))
    Page { items: page.items, next: page.next }
  })
}

fn show(caller: SignedIn<Text>, request: Request, survey: Str, code: Str) -> FieldworkView {
  (members, reader) = (database.members(), access.reader(caller))
  database.read(request, state => {
    id = state.find_drawn(survey, code)
    state.fieldwork_at(id).permit(reader)
    views.fieldwork(state, members, reader, id)
  })
}

fn claim_square(caller: SignedIn<Text>, request: Request, survey: Str, code: Str) -> Response {
  database.write(request, caller, (state, tx) => {
    state.survey(survey).check_not_over(tx.now)
    id = state.find_drawn(survey, code)
    var work = state.fieldwork_at(id)

    // This is the reply for a reserve too, so that it doesn't give away which lakes are sampled.
    if not work.is_held_by(tx.user_id) and not state.was_offered(tx, id) { fail error.not_found() }

    work.assign(tx.user_id)
    state.fieldwork.put(id, work)
    http.json_of(200, views.fieldwork(state, tx.members, access.writer(tx), id))
  })
}

fn release(caller: SignedIn<Text>, request: Request, survey: Str, code: Str) -> Response {
  database.write(request, caller, (state, tx) => {
    id = state.find_drawn(survey, code)
    var work = state.fieldwork_at(id)
    work.release(access.writer(tx))
    state.fieldwork.put(id, work)
    http.empty(204)
  })
}
