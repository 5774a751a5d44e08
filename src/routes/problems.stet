// Access problems, which are the only thing that brings in a reserve square. A volunteer can only
// ask for one, and an organizer has the last word.
import error
import json { Json }
import server/http { Accepted, Created, Reply, Request, Response, SignedIn }
import server/saved_state { Tx }
import server/verbs { Verbs }
import /src/access { Organizer }
import /src/fieldwork { AccessProblem, AccessRequest, ProblemKind }
import /src/group { SquareId }
import /src/state { State, database }
import /src/visit { Note }
import ./paging { Page, PageQuery }
import ./views { FieldworkView }

pub fn add_routes(edit router: http.Router<Text>) {
  router.write("POST /surveys/:survey/squares/:code/access-problem", report)
  router.write("POST /surveys/:survey/squares/:code/access-request/confirm", confirm)
  router.write("DELETE /surveys/:survey/squares/:code/access-request", drop)
  router.read("GET /surveys/:survey/access-requests", list)
}

data NewProblem is Json { kind: ProblemKind, note: Note }

fn report(
  caller: SignedIn<Text>,
  request: Request,
  survey: Str,
  code: Str,
  new: NewProblem,
) -> Response {
  NewProblem { kind, note } = new
  database.write(request, caller, (state, tx) => {
    state.survey(survey).check_not_over(tx.now)
    (id, actor) = (state.find_drawn(survey, code), access.writer(tx))
    if actor.is_organizer {
      problem = AccessProblem { kind, note, recorded_by: actor.id, recorded_at: tx.now }
      return replace_square(edit state, tx, id, problem)
    }

    var work = state.fieldwork_at(id)
    work.request_replacement(AccessRequest {
      id: tx.new_id(),
      kind,
      note,
      requested_by: actor.id,
      requested_at: tx.now,
    })

    state.fieldwork.put(id, work)
    Accepted(views.fieldwork(state, tx.members, actor, id)).respond()
  })
}

fn confirm(caller: Organizer, request: Request, survey: Str, code: Str) -> Response {
  database.write(request, caller, (state, tx) => {
    state.survey(survey).check_not_over(tx.now)
    id = state.find_drawn(survey, code)
    waiting = error.found(state.fieldwork_at(id).request)
    replace_square(edit state, tx, id, waiting.confirmed(tx.user_id, tx.now))
  })
}

fn replace_square(edit state: State, tx: Tx, id: SquareId, problem: AccessProblem) -> Response {
  next_reserve = state.replace(id, problem)
  replaced = views.fieldwork(state, tx.members, access.writer(tx), id)
  Created(Replacement { replaced, replacement: next_reserve?.code }).respond()
}

// `replacement` is the code of the reserve that came in, unless the group has none left.
data Replacement { replaced: FieldworkView, replacement: Text? }
Replacement is Json { writes_null = true }

fn drop(caller: SignedIn<Text>, request: Request, survey: Str, code: Str) -> Response {
  database.write(request, caller, (state, tx) => {
    id = state.find_drawn(survey, code)
    var work = state.fieldwork_at(id)
    work.drop_request(access.writer(tx))
    state.fieldwork.put(id, work)
    http.empty(204)
  })
}

fn list(caller: Organizer, request: Request, survey: Str, query: PageQuery) -> Page<FieldworkView> {
  (members, reader) = (database.members(), access.organizer(caller))
  database.read(request, state => {
    _ = state.survey(survey)
    waiting = state.fieldwork.all_by(it => it.request).under(survey)
    page =
      waiting.page(query.from, query.limit, (id, _) => views.fieldwork(state, members, reader, id))
    Page { items: page.items, next: page.next }
  })
}
