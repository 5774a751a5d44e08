// Scenes in which organizers act on other members.
import json
import server/scenarios { anonymous, as_user, start }
import ./main { with_server }
import ./scenes { add_survey, log_in, offer_to, set_reach, spring }

// Someone tries to join under this name. If they can, each route has to find them by `in_path`.
fn can_join_and_be_found(name: Str, in_path: Str) -> Bool {
  login = json.object().put("name", name).put("password", "a long password").finish()
  joined = anonymous().post("/join", login)
  if joined.status() != 200 { return false }

  (olga, member) = (log_in("olga"), as_user("member").with_login(joined))
  survey = add_survey(olga)
  expect set_reach(member, survey, 30).status() == 200 and offer_to(member, survey) == []
  expect olga.delete("{survey}/offers/{in_path}").status() == 204
  expect set_reach(member, survey, 30, latitude: 55.0).status() == 200

  expect olga.put("/organizers/{in_path}", "").status() == 204
  expect member.post("/surveys", spring).status() == 201
  expect olga.delete("/organizers/{in_path}").status() == 204
  expect member.post("/surveys", spring).status() == 403
  true
}

test "organizers can find a member whose name is an email address" with scenarios {
  with_server(() => {
    name = each("ann@example.org", "ann+birds@example.org", "ann@home")
    expect can_join_and_be_found(name, name.replace("@", each("@", "%40")))
    expect log_in("olga").put("/organizers/nobody@example.org", "").status() == 404
  })
}

test "they can find a member under any name that can join" (one: Text, other: Text) with scenarios {
  with_server(() => {
    name = "{one}{each("", "@", "/", "%", ".")}{other}"
    _ = can_join_and_be_found(name, name.percent_encode())
  })
}

fn start_with_lead(name: Str) {
  start(["ORGANIZER_NAME={name}", "ORGANIZER_PASSWORD={name} password"])
}

test "a new lead can dismiss a lost one, for good" with scenarios {
  with_server(() => {
    olga = log_in("olga")
    start_with_lead("nina")
    start_with_lead("olga")
    expect olga.delete("/organizers/nina").status() == 403
    expect log_in("nina").delete("/organizers/olga").status() == 204
    expect olga.post("/surveys", spring).status() == 403

    start_with_lead(each("olga", "Olga"))
    expect olga.post("/surveys", spring).status() == 403
  })
}
