// A volunteer's reach, and the offer that they get for it.
import error
import json { Json }
import server/http { Request, Response, SignedIn }
import server/verbs { Verbs }
import /src/access { Organizer }
import /src/reach { Reach }
import /src/state { database }
import ./views { SquareView }

pub fn add_routes(edit router: http.Router<Text>) {
  router.read("GET /surveys/:survey/reach", show_reach)

  // allow(mass-assignment): the volunteer gives every field of their reach.
  router.write("PUT /surveys/:survey/reach", set_reach)
  router.write("POST /surveys/:survey/offer", ask)
  router.write("DELETE /surveys/:survey/offers/:name", withdraw)
}

fn show_reach(caller: SignedIn<Text>, request: Request, survey: Str) -> Reach {
  database.read(request, state => error.found(state.reach_of(caller, survey)))
}

fn set_reach(caller: SignedIn<Text>, request: Request, survey: Str, reach: Reach) -> Response {
  database.write(request, caller, (state, tx) => {
    _ = state.survey(survey)
    state.set_reach(tx, survey, reach)
    http.json_of(200, reach)
  })
}

data OfferedSquare is Json { square: SquareView, distance_km: F64, is_claimed: Bool }
data OfferView is Json { squares: List<OfferedSquare> }

fn ask(caller: SignedIn<Text>, request: Request, survey: Str) -> Response {
  database.write(request, caller, (state, tx) => {
    state.survey(survey).check_not_over(tx.now)
    (offered, reach) = state.ask(tx, survey)
    squares = offered.map(id => OfferedSquare {
      square: views.square(state, id),
      distance_km: (reach.km_to(state.square(id)) * 10.0).round() / 10.0,
      is_claimed: state.fieldwork_at(id).is_held_by(tx.user_id),
    })

    http.json_of(200, OfferView { squares })
  })
}

// This is for a volunteer who has moved house, or got their reach wrong. They can then give any
// reach, and ask afresh.
fn withdraw(caller: Organizer, request: Request, survey: Str, name: Str) -> Response {
  database.write(request, caller, (state, tx) => {
    state.withdraw_offer(error.found(tx.members.any_by_name(name)).id, survey)
    http.empty(204)
  })
}
