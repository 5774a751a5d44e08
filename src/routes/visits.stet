// Reporting the early and the late visit, and striking out a false count.
import server/http { Request, Response, SignedIn }
import server/verbs { Verbs }
import /src/access { Organizer }
import /src/state { database }
import /src/survey { Period }
import /src/visit { Reason, Report }
import ./views

pub fn add_routes(edit router: http.Router<Text>) {
  // There's room for a count of every species on the longest list.
  router.with(http.Options { max_body: 1 << 20 }, large => {
    // allow(mass-assignment): the volunteer gives the whole report, but not who the observer is.
    large.write("PUT /surveys/:survey/squares/:code/visits/:period", report)
  })

  router.write("POST /surveys/:survey/squares/:code/visits/:period/strike", strike)
}

fn report(
  caller: SignedIn<Text>,
  request: Request,
  survey: Str,
  code: Str,
  period: Period,
  sent: Report,
) -> Response {
  database.write(request, caller, (state, tx) => {
    if sent is :counted(counted) { counted.check(state.survey(survey), period, tx.now) }
    id = state.find_drawn(survey, code)
    var work = state.fieldwork_at(id)
    work.report(access.writer(tx), period, sent, state.list_number(survey))
    state.fieldwork.put(id, work)
    http.json_of(200, views.fieldwork(state, tx.members, access.writer(tx), id))
  })
}

fn strike(
  caller: Organizer,
  request: Request,
  survey: Str,
  code: Str,
  period: Period,
  sent: Reason,
) -> Response {
  database.write(request, caller, (state, tx) => {
    id = state.find_drawn(survey, code)
    var work = state.fieldwork_at(id)
    work.strike(tx.user_id, period, sent.reason)
    state.fieldwork.put(id, work)
    http.json_of(200, views.fieldwork(state, tx.members, access.writer(tx), id))
  })
}
