// `with_server` runs the real server on a simulated network, disk and clock. The tests here try
// every route, and scenes/ has those of each subject.
import json
import server/access_test { Customer }
import server/request_search
import server/scenarios
import ./scenes/replies { path_of }
import ./scenes/steps {
  add_group, add_survey, claim_square, confirmed_refusal, drop_request, load_group, log_in,
  offer_to, report_count, report_missed, report_refusal, set_reach, sign_up, spring, strike,
}
import ./scenes/years { id_of, open_next, season_of }

pub fn with_server(scene: fn()) {
  scenarios.run(main, settings: ["ORGANIZER_NAME=olga", "ORGANIZER_PASSWORD=olga password"], scene)
}

// Each volunteer is a customer. The next two tests find the routes by themselves.
fn set_up_customer(name: Str) -> Customer {
  (olga, volunteer, spare) = (log_in("olga"), sign_up(name), log_in(name))

  // The late window has begun, so that both visits can be counted.
  under_way = spring.replace("03-03", "02-28").replace("03-04", "03-01")
  survey = add_survey(olga, under_way)
  _ = olga.put(survey, under_way)
  _ = add_group(olga, survey, name, size: 9, target: 4)

  // A reach has no text to put a name in, so each customer's has a latitude of its own.
  latitude = 52.0 + F64(name.bytes.sum(c => Int(c))) / 123_457.0
  _ = set_reach(volunteer, survey, 25, latitude)
  _ = offer_to(volunteer, survey)
  _ = olga.delete("{survey}/offers/{name}")
  offer = offer_to(volunteer, survey)
  for code in offer { _ = claim_square(volunteer, survey, code) }
  _ = volunteer.delete("{survey}/squares/{offer[1]}/claim")
  _ = claim_square(volunteer, survey, offer[1])

  // The access test varies the first of these, and only finds every kind of visit in this order.
  late_count = `{"outcome":"counted","date":"2027-03-01","counts":{}}`
  _ = report_missed(volunteer, survey, offer[0], "late")
  _ = report_count(volunteer, survey, offer[1], "early", `{"coot":2,"skylark":1}`)
  _ = volunteer.put("{survey}/squares/{offer[1]}/visits/late", late_count)
  _ = report_missed(volunteer, survey, offer[0], "early")
  _ = strike(olga, survey, offer[1], "late")
  _ = confirmed_refusal(volunteer, olga, survey, offer[2])
  for kind in ["unsafe", "unreachable"] {
    problem = json.object().put("kind", kind).put("note", "No way in").finish()
    _ = volunteer.post("{survey}/squares/{offer[0]}/access-problem", problem)
    _ = drop_request(volunteer, survey, offer[0])
  }

  _ = report_refusal(volunteer, survey, offer[0])

  // Without a trend to copy, the search for requests spends most of its time looking for one.
  earlier = add_survey(olga, season_of(2026))
  _ = load_group(olga, earlier, name, size: 2, target: 1)
  later = path_of(open_next(olga, earlier, spring))
  _ = olga.get("{later}/trend?since={id_of(earlier)}&region=Fens&habitat={name}")

  _ = olga.put("/organizers/{name}", "")
  _ = olga.delete("/organizers/{name}")
  Customer {
    people: [volunteer],
    staff: [olga],
    staff_only: [
      "POST /surveys",
      "/organizers/*",
      "/surveys/:survey/groups/*",
      "/surveys/:survey/offers/*",
      "/surveys/:survey/results",
      "/surveys/:survey/squares/:code/access-request/confirm",
      "/surveys/:survey/access-requests",
      "/surveys/:survey/squares/:code/visits/:period/strike",
      "/surveys/:survey/next-season",
      "/surveys/:survey/trend",
      "PUT /surveys/:survey",
    ],
    leavers: [(spare, spare.new_request("POST", "/logout", ""))],
  }
}

test "each route keeps volunteers apart" with scenarios {
  set_time_limit(5m)

  // Every survey is open to every volunteer.
  open: List<access_test.Exception> = [
    :shared("GET /surveys"),
    :shared_input("/surveys/:survey/*", "survey"),
  ]
  access_test.run(with_server, set_up_customer, open)
}

test "no sequence of requests breaks a rule" (seed: request_search.Seed) with scenarios {
  set_time_limit(5m)
  request_search.run(with_server, seed, set_up_customer)
}
