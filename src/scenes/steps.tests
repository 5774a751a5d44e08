// Steps that the tests of the running server share. A scene begins on 2027-03-01.
import json
import server/scenarios { Reply, TestClient, anonymous, as_user, day, wait }
import ./replies { column, path_of }

pub fn sign_up(name: Str) -> TestClient {
  as_user(name).with_login(anonymous().post("/join", "name={name}&password={name}+password", :form))
}

pub fn log_in(name: Str) -> TestClient {
  as_user(name)
    .with_login(anonymous().post("/login", "name={name}&password={name}+password", :form))
}

pub const spring = `{"name":"Spring","species":["skylark","coot"],`
  + `"early":{"first":"2027-02-20","last":"2027-03-03"},`
  + `"late":{"first":"2027-03-04","last":"2027-03-08"}}`

// The dates that a scene gives its early and its late counts.
pub data Days { early: Text, late: Text }

pub fn spring_days(year: Int = 2027) -> Days {
  Days { early: "{year}-02-28", late: "{year}-03-04" }
}

// Returns the new survey's path.
pub fn add_survey(organizer: TestClient, body: Str = spring) -> Text {
  path_of(organizer.post("/surveys", body))
}

// Loads a group in the Fens. Its squares are named after its habitat, as in "farm-0", and run north
// from `latitude` on the prime meridian, about 1 km apart, starting again after each 100.
pub fn load_group(
  organizer: TestClient,
  survey: Str,
  habitat: Str,
  size: Int,
  target: Int,
  latitude: F64 = 52.0,
) -> Reply {
  squares = List.filled_by(size, i => {
    "\{\"code\":\"{habitat}-{i}\",\"latitude\":{latitude + F64(i % 100) * 0.009},\"longitude\":0}"
  })

  head = "\"region\":\"Fens\",\"habitat\":{json.quote(habitat)},\"target\":{target}"
  organizer.post("{survey}/groups", "\{{head},\"squares\":[{squares.join(",")}]}")
}

// Loads a group, and returns its codes in the order that the service gave them.
pub fn add_group(
  organizer: TestClient,
  survey: Str,
  habitat: Str,
  size: Int,
  target: Int,
  latitude: F64 = 52.0,
) -> List<Text> {
  id = load_group(organizer, survey, habitat, size, target, latitude).text_at("id")
  column(organizer.get("{survey}/groups/{id}/squares"), "items", "square.code")
}

pub fn set_reach(volunteer: TestClient, survey: Str, range_km: Int, latitude: F64 = 52.0) -> Reply {
  reach = json.object().put("latitude", latitude).put("longitude", 0).put("range_km", range_km)
  volunteer.put("{survey}/reach", reach.finish())
}

// Asks for an offer, and returns its squares' codes.
pub fn offer_to(volunteer: TestClient, survey: Str) -> List<Text> {
  column(volunteer.post("{survey}/offer", ""), "squares", "square.code")
}

// Signs up a volunteer whose range is 50 km.
pub fn enroll(name: Str, survey: Str, latitude: F64 = 52.0) -> TestClient {
  volunteer = sign_up(name)
  expect set_reach(volunteer, survey, 50, latitude).status() == 200
  volunteer
}

pub fn claim_square(volunteer: TestClient, survey: Str, code: Str) -> Reply {
  volunteer.put("{survey}/squares/{code}/claim", "")
}

pub fn report_count(
  volunteer: TestClient,
  survey: Str,
  code: Str,
  period: Str,
  counts: Str,
  days: Days = spring_days(),
) -> Reply {
  date = if period == "early" { days.early } else { days.late }
  body = "\{\"outcome\":\"counted\",\"date\":\"{date}\",\"counts\":{counts}}"
  volunteer.put("{survey}/squares/{code}/visits/{period}", body)
}

pub fn report_missed(
  volunteer: TestClient,
  survey: Str,
  code: Str,
  period: Str,
  reason: Str = "fog",
) -> Reply {
  body = json.object().put("outcome", "missed").put("reason", reason)
  volunteer.put("{survey}/squares/{code}/visits/{period}", body.finish())
}

pub fn strike(
  organizer: TestClient,
  survey: Str,
  code: Str,
  period: Str,
  reason: Str = "Never went",
) -> Reply {
  body = json.object().put("reason", reason)
  organizer.post("{survey}/squares/{code}/visits/{period}/strike", body.finish())
}

// Signs up a volunteer, who claims these squares from their first offer.
pub fn volunteer_for(name: Str, survey: Str, codes: [Text], latitude: F64 = 52.0) -> TestClient {
  volunteer = enroll(name, survey, latitude)
  _ = offer_to(volunteer, survey)
  for code in codes { expect claim_square(volunteer, survey, code).status() == 200 }
  volunteer
}

pub fn report_refusal(member: TestClient, survey: Str, code: Str) -> Reply {
  member.post(
    "{survey}/squares/{code}/access-problem",
    `{"kind":"refused","note":"The farmer said no"}`,
  )
}

pub fn confirm_request(organizer: TestClient, survey: Str, code: Str) -> Reply {
  organizer.post("{survey}/squares/{code}/access-request/confirm", "")
}

// The volunteer reports a refusal, and the organizer confirms it.
pub fn confirmed_refusal(
  volunteer: TestClient,
  organizer: TestClient,
  survey: Str,
  code: Str,
) -> Reply {
  expect report_refusal(volunteer, survey, code).status() == 202
  confirm_request(organizer, survey, code)
}

pub fn drop_request(member: TestClient, survey: Str, code: Str) -> Reply {
  member.delete("{survey}/squares/{code}/access-request")
}

// The codes of the squares whose requests are waiting.
pub fn waiting(organizer: TestClient, survey: Str) -> List<Text> {
  column(organizer.get("{survey}/access-requests"), "items", "square.code")
}

// `two_worlds` tries every other route by itself. Its search of these outgrows a test's limits, so
// the scenes that use it send their own visits and strikes, whose replies are compared too.
pub const visit_route = "PUT /surveys/:survey/squares/:code/visits/:period"
pub const strike_route = "POST /surveys/:survey/squares/:code/visits/:period/strike"

// Starts a survey of skylarks whose early window has ended, and whose late one is open. Its one
// group has ten farms and a target of two. Returns Olga, the survey and the farms in their order.
pub fn late_in_the_season() -> (TestClient, Text, List<Text>) {
  wait(4 * day)
  olga = log_in("olga")
  survey = add_survey(olga, spring.replace(`,"coot"`, ""))
  (olga, survey, add_group(olga, survey, "farmland", size: 10, target: 2))
}
