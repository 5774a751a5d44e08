// Recording an access problem, which is the only thing that brings in a reserve square.
import error
import json { Json }
import server/http { Created, Reply, Request, Response, SignedIn }
import server/verbs { Verbs }
import /src/access
import /src/fieldwork { ProblemKind, max_problems_per_volunteer }
import /src/state { database }
import /src/visit { Note }
import ./views { FieldworkView }

pub fn add_routes(edit router: http.Router<Text>) {
  router.write("POST /surveys/:survey/squares/:code/access-problem", record)
}

data NewProblem is Json { kind: ProblemKind, note: Note }

fn record(
  caller: SignedIn<Text>,
  request: Request,
  survey: Str,
  code: Str,
  new: NewProblem,
) -> Response {
  database.write(request, caller, (state, tx) => {
    state.survey(survey).check_not_over(tx.now)
    (id, actor) = (state.find_drawn(survey, code), access.writer(tx))
    next_reserve = state.replace(id, actor, new.kind, new.note, tx.now)

    recorded = state.fieldwork.count_by(it => it.problem_from, (survey, actor.id))
    if not actor.is_organizer and recorded > max_problems_per_volunteer {
      fail error.forbidden(
        "after {max_problems_per_volunteer} access problems, an organizer has to record the next",
        code: "ask_an_organizer",
      )
    }

    replaced = views.fieldwork(state, tx.members, id)
    Created(Replacement { replaced, replacement: next_reserve?.code }).respond()
  })
}

// `replacement` is the code of the reserve that came in, unless the group has none left.
data Replacement { replaced: FieldworkView, replacement: Text? }
Replacement is Json { writes_null = true }
