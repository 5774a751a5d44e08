// A volunteer's reach, and the offer that they get for it.
import error
import json { Json }
import server/http { Request, Response, SignedIn }
import server/private_rows { Private }
import server/verbs { Verbs }
import /src/access { Organizer }
import /src/reach { Reach }
import /src/state { database }
import ./views { SquareView }

pub fn add_routes(edit router: http.Router<Text>) {
  router.read("GET /surveys/:survey/reach", show_reach)

  // allow(mass-assignment): the volunteer gives every field of their reach.
  router.write("PUT /surveys/:survey/reach", set_reach)
  router.write("POST /surveys/:survey/offer", ask)
  router.write("DELETE /surveys/:survey/offers/:name", withdraw)
}

fn show_reach(caller: SignedIn<Text>, request: Request, survey: Str) -> Reach {
  database.read(request, state => {
    stored = error.found(state.reaches.get((caller.id, survey)))
    error.found(access.read_reach(caller, stored))
  })
}

fn set_reach(caller: SignedIn<Text>, request: Request, survey: Str, reach: Reach) -> Response {
  database.write(request, caller, (state, tx) => {
    _ = state.survey(survey)

    // Even an empty offer fixes the reach. Otherwise someone could try one lake after another, with
    // a tiny range, until they found one that's in the sample.
    has_asked = state.offers.has((tx.user_id, survey))
    if has_asked
        and state.own_reach(tx, survey) is some(earlier)
        and not reach.only_widens(earlier) {
      fail error.conflict(
        "once you've asked for an offer you can only widen your range, unless an organizer withdraws it",
        code: "reach_is_fixed",
      )
    }

    state.reaches.put((tx.user_id, survey), Private(tx.user_id, reach))
    http.json_of(200, reach)
  })
}

data OfferedSquare is Json { square: SquareView, distance_km: F64, is_claimed: Bool }
data OfferView is Json { squares: List<OfferedSquare> }

fn ask(caller: SignedIn<Text>, request: Request, survey: Str) -> Response {
  database.write(request, caller, (state, tx) => {
    state.survey(survey).check_not_over(tx.now)
    reach = state.own_reach(tx, survey)
      else fail error.conflict("give your reach before you ask for an offer", code: "no_reach")

    offered = state.next_offer(tx.user_id, survey, reach)
    state.offers.put((tx.user_id, survey), offered)

    squares = offered.map(id => OfferedSquare {
      square: views.square(state, id),
      distance_km: (reach.km_to(state.square(id)) * 10.0).round() / 10.0,
      is_claimed: state.fieldwork_at(id).is_held_by(tx.user_id),
    })

    http.json_of(200, OfferView { squares })
  })
}

// This is for a volunteer who has moved house, or got their reach wrong. They can then give any
// reach, and ask afresh.
fn withdraw(caller: Organizer, request: Request, survey: Str, name: Str) -> Response {
  database.write(request, caller, (state, tx) => {
    key = (error.found(tx.members.by_name(name)).id, Text(survey))
    if not state.offers.has(key) { fail error.not_found() }
    state.offers.remove(key)
    http.empty(204)
  })
}
