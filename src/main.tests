// These tests run the real server on a simulated network, disk and clock.
import json
import server/access_test { Customer }
import server/request_search
import server/scenarios { Reply, TestClient, day, kill, start, wait }
import server/two_worlds
import ./season
import ./scenes/replies { column, gap_kinds_at, path_of }
import ./scenes/steps {
  add_group, add_survey, claim_square, confirmed_refusal, drop_request, enroll, late_in_the_season,
  load_group, log_in, offer_to, report_count, report_missed, report_refusal, set_reach, sign_up,
  spring, strike, strike_route, visit_route, volunteer_for,
}
import ./scenes/years { id_of, open_next, season_of }

pub fn with_server(scene: fn()) {
  scenarios.run(main, settings: ["ORGANIZER_NAME=olga", "ORGANIZER_PASSWORD=olga password"], scene)
}

test "a count needs its square's volunteer, a past day in the window, and listed species"
    with scenarios {
  with_server(() => {
    olga = log_in("olga")
    survey = add_survey(olga)
    code = add_group(olga, survey, "farm", size: 2, target: 1)[0]
    ann = volunteer_for("ann", survey, [code])
    expect report_count(sign_up("bo"), survey, code, "early", `{}`).status() == 404
    expect report_count(ann, survey, code, "middle", `{}`).status() == 404
    expect report_count(ann, survey, code, "late", `{}`).text_at("error") == "future_date"
    expect report_count(ann, survey, code, "early", `{"dodo":1}`).text_at("field") == "counts.dodo"
    for counts in [`{"coot":-1}`, `{"coot":1000001}`, `{"coot":1,"coot":2}`, "null"] {
      expect report_count(ann, survey, code, "early", counts).status() == 400
    }

    early = "{survey}/squares/{code}/visits/early"
    expect ann.put(early, `{"outcome":"counted","date":"2027-02-28"}`).status() == 400
    wait(4 * day)
    for (date, status) in [("02-19", 400), ("02-20", 200), ("03-03", 200), ("03-04", 400)] {
      body = `{"outcome":"counted","date":"2027-DAY","counts":{}}`.replace("DAY", date)
      expect ann.put(early, body).status() == status
    }
  })
}

test "a count can be corrected, but not taken back or changed by the next volunteer"
    with scenarios {
  with_server(() => {
    olga = log_in("olga")
    survey = add_survey(olga)
    code = add_group(olga, survey, "farm", size: 2, target: 1)[0]
    ann = volunteer_for("ann", survey, [code])
    expect report_missed(ann, survey, code, "early").text_at("early.outcome") == "missed"
    expect report_count(ann, survey, code, "early", `{}`).text_at("early.outcome") == "counted"
    expect report_missed(each(ann, olga), survey, code, "early").text_at("error")
      == "already_counted"
    expect report_count(olga, survey, code, "early", `{"coot":1}`).status() == 200
    expect report_count(ann, survey, code, "early", `{"coot":2}`).status() == 200

    _ = ann.delete("{survey}/squares/{code}/claim")
    bo = volunteer_for("bo", survey, [code])
    expect report_count(bo, survey, code, "early", `{}`).status() == 403
    expect bo.get("{survey}/squares/{code}").int_at("early.counts.coot") == 2
  })
}

test "an organizer strikes out a false count, and the square can be counted again" with scenarios {
  with_server(() => {
    (olga, survey, farms) = late_in_the_season()
    (bob, eve) =
      (volunteer_for("bob", survey, farms[..1]), volunteer_for("eve", survey, farms[1..2]))
    (code, square, results) = (farms[1], "{survey}/squares/{farms[1]}", "{survey}/results")
    _ = report_count(bob, survey, farms[0], "late", `{"skylark":4}`)
    _ = report_count(eve, survey, code, "late", `{"skylark":900}`)
    expect olga.get(results).text_at("species.0.per_square") == "452.0000"

    expect strike(eve, survey, code, "late").status() == 403
    expect strike(olga, survey, code, "late", " ").status() == 400
    expect strike(olga, survey, code, "early").status() == 409
    struck = strike(olga, survey, code, "late")
    expect struck.status() == 200
      and struck.json_at("late")
        == `{"outcome":"struck","date":"2027-03-04","counts":{"skylark":900},`
          + `"reason":"Never went","struck_by":"olga"}`

    kill()
    start([])
    expect olga.get(results).json_at("species.0")
      == `{"name":"skylark","per_square":4.0000,"total":40.0000,"map_squares_covered":10}`
    expect gap_kinds_at(olga.get(results), code) == ["early_missed", "late_struck"]
    expect strike(olga, survey, code, "late").status() == 409
    expect report_missed(each(eve, olga), survey, code, "late").status() == 409
    expect eve.put("{square}/visits/late", struck.json_at("late")).status() == 400
    expect eve.get(square).text_at("late.reason") == "Never went"

    expect olga.delete("{square}/claim").status() == 204
    expect gap_kinds_at(olga.get(results), code) == ["unclaimed", "early_missed", "late_struck"]
    ann = enroll("ann", survey)
    expect offer_to(ann, survey) == [code]
    expect claim_square(ann, survey, code).json_at("late.reason") == "null"
    expect report_count(ann, survey, code, "late", `{}`).status() == 409
    expect report_count(olga, survey, code, "late", `{}`).status() == 200
    expect olga.get(results).text_at("species.0.per_square") == "2.0000"
    expect gap_kinds_at(olga.get(results), code) == ["early_missed"]
  })
}

test "no volunteer can undo a strike, whoever has the square" with scenarios {
  with_server(() => {
    wait(4 * day)
    olga = log_in("olga")
    survey = add_survey(olga)
    code = add_group(olga, survey, "farmland", size: 1, target: 1)[0]
    (held, results) = ("{survey}/squares/{code}/claim", "{survey}/results")
    ann = volunteer_for("ann", survey, [code])
    false_count = `{"skylark":900}`
    expect report_count(ann, survey, code, "late", false_count).status() == 200
    expect strike(olga, survey, code, "late").status() == 200
    refused = report_count(ann, survey, code, "late", false_count)
    expect refused.status() == 409 and refused.text_at("message").contains("to an organizer")

    expect olga.delete(held).status() == 204
    expect offer_to(ann, survey) == [code] and claim_square(ann, survey, code).status() == 200
    expect report_count(ann, survey, code, "late", false_count).status() == 409
    expect ann.delete(held).status() == 204
    bob = volunteer_for("bob", survey, [code])
    expect report_count(bob, survey, code, "late", false_count).status() == 409
    expect olga.get(results).json_at("species.0.per_square") == "null"
    expect gap_kinds_at(olga.get(results), code) == ["early_missed", "late_struck"]

    expect report_count(bob, survey, code, "early", `{"skylark":3}`).status() == 200
    expect report_count(olga, survey, code, "late", `{"skylark":5}`).status() == 200
    expect olga.get(results).text_at("species.0.per_square") == "4.0000"
    expect gap_kinds_at(olga.get(results), code) == []
  })
}

test "nor can they put the false count back once an organizer has overwritten it" with scenarios {
  with_server(() => {
    (olga, survey, farms) = late_in_the_season()
    (ann, code) = (volunteer_for("ann", survey, farms[..1]), farms[0])
    _ = report_count(ann, survey, code, "early", `{"skylark":900}`)
    _ = strike(olga, survey, code, "early")
    for birds in [5, 6] {
      expect report_count(olga, survey, code, "early", "\{\"skylark\":{birds}}").status() == 200
      expect report_count(ann, survey, code, "early", `{"skylark":900}`).status() == 409
      expect olga.get("{survey}/results").text_at("species.0.per_square") == "{birds}.0000"
    }

    // It's still her visit, so it frees its place in her offer.
    expect offer_to(ann, survey) == farms[1..2]
  })
}

test "a replaced square's count can be struck out, even when the survey is over" with scenarios {
  with_server(() => {
    (olga, survey, farms) = late_in_the_season()
    ann = volunteer_for("ann", survey, farms[..1])
    _ = report_count(ann, survey, farms[0], "early", `{"skylark":6}`)
    expect report_refusal(olga, survey, farms[0]).status() == 201
    expect olga.get("{survey}/results").text_at("species.0.per_square") == "6.0000"

    if each(false, true) { wait(5 * day) }
    expect strike(olga, survey, farms[0], "early").status() == 200
    results = olga.get("{survey}/results")
    expect results.json_at("species.0.per_square") == "null"
    expect column(results, "gaps", "kind").has("no_counts")
    expect gap_kinds_at(results, farms[0]) == ["early_struck", "access_problem"]
  })
}

test "a square's next volunteer isn't told why the last one missed a visit" with scenarios {
  with_server(() => {
    (olga, survey, farms) = late_in_the_season()
    (code, reason) = (farms[0], "I was in hospital")
    square = "{survey}/squares/{code}"
    ann = volunteer_for("ann", survey, [code])
    expect report_missed(ann, survey, code, "early", reason).text_at("early.reason") == reason
    expect ann.get(square).text_at("early.reason") == reason
    expect ann.delete("{square}/claim").status() == 204

    bob = volunteer_for("bob", survey, [])
    hidden = `{"outcome":"missed","reason":null}`
    expect claim_square(bob, survey, code).json_at("early") == hidden
    expect bob.get(square).json_at("early") == hidden
    expect bob.get("{survey}/claims").json_at("items.0.early") == hidden
    expect report_refusal(bob, survey, code).json_at("early") == hidden
    expect report_count(bob, survey, code, "late", `{}`).json_at("early") == hidden
    expect olga.get(square).text_at("early.reason") == reason
  })
}

test "nor are they told when an organizer enters that visit for the last one" with scenarios {
  with_server(() => {
    (olga, survey, farms) = late_in_the_season()
    (code, reason) = (farms[0], "Ann was in hospital")
    square = "{survey}/squares/{code}"
    expect volunteer_for("ann", survey, [code]).delete("{square}/claim").status() == 204
    bob = volunteer_for("bob", survey, [code])
    expect report_missed(olga, survey, code, "early", reason).status() == 200

    hidden = `{"outcome":"missed","reason":null}`
    expect bob.get(square).json_at("early") == hidden
    expect bob.get("{survey}/claims").json_at("items.0.early") == hidden
    expect olga.get(square).text_at("early.reason") == reason

    expect report_missed(bob, survey, code, "late", "Fog").status() == 200
    for reader in [bob, olga] { expect reader.get(square).text_at("late.reason") == "Fog" }
  })
}

test "an organizer who is dismissed can't read the reasons that they entered" with scenarios {
  with_server(() => {
    (olga, survey, farms) = late_in_the_season()
    (code, square) = (farms[0], "{survey}/squares/{farms[0]}")
    cy = volunteer_for("cy", survey, farms[..each(0, 1)])
    _ = olga.put("/organizers/cy", "")
    expect report_missed(cy, survey, code, "early", "Ill").text_at("early.reason") == "Ill"
    _ = olga.delete("/organizers/cy")
    expect claim_square(cy, survey, code).json_at("early.reason") == "null"
    expect olga.get(square).text_at("early.reason") == "Ill"
  })
}

test "a reason that an organizer enters isn't the volunteer's, even if it rewords their own"
    with scenarios {
  with_server(() => {
    (olga, survey, farms) = late_in_the_season()
    (code, square) = (farms[0], "{survey}/squares/{farms[0]}")
    ann = volunteer_for("ann", survey, [code])
    if each(false, true) { _ = report_missed(ann, survey, code, "early", "I was ill") }
    for reason in ["Ann was ill", "Ann was in hospital"] {
      expect report_missed(olga, survey, code, "early", reason).text_at("early.reason") == reason
      expect ann.get(square).json_at("early.reason") == "null"
    }

    _ = ann.delete("{square}/claim")
    bob = volunteer_for("bob", survey, [code])
    expect report_missed(olga, survey, code, "early", "Ann broke her leg").status() == 200
    expect bob.get(square).json_at("early.reason") == "null"
    expect report_missed(bob, survey, code, "early", "Too late").text_at("early.reason")
      == "Too late"

    _ = bob.delete("{square}/claim")
    expect claim_square(ann, survey, code).json_at("early.reason") == "null"
  })
}

// Ann's visit is missed or struck out, for one reason in one world and another in the other. Bob
// then has her square, and tries every route.
test "no other volunteer can tell what the reason on Ann's visit is" with scenarios {
  set_time_limit(5m)
  is_struck = each(false, true)
  two_worlds.run(
    with_server,
    worlds => {
      (olga, survey, farms) = late_in_the_season()
      code = farms[0]
      (ann, bob) = (volunteer_for("ann", survey, [code]), enroll("bob", survey))
      if is_struck { _ = report_count(ann, survey, code, "early", `{}`) }
      author = if is_struck { olga } else { ann }
      _ = worlds.secretly_either(
        owner: ann,
        outsiders: [bob],
        () => give_reason(author, survey, code, is_struck, "In hospital"),
        () => give_reason(author, survey, code, is_struck, "In bed"),
      )

      expect ann.get("{survey}/squares/{code}").text_at("early.reason").starts_with("In ")
      expect olga.delete("{survey}/squares/{code}/claim").status() == 204
      _ = offer_to(bob, survey)
      expect claim_square(bob, survey, code).status() == 200
      expect report_missed(bob, survey, code, "late").status() == 200
      expect strike(bob, survey, code, "early").status() == 403
    },
    except: [visit_route, strike_route],
  )
}

test "nor what an organizer gives as the reason, whenever that is" with scenarios {
  set_time_limit(5m)
  is_bobs_already = each(false, true)
  two_worlds.run(
    with_server,
    worlds => {
      (olga, survey, farms) = late_in_the_season()
      code = farms[0]
      bob = volunteer_for("bob", survey, if is_bobs_already { farms[..1] } else { [] })
      _ = worlds.secretly_either(
        owner: olga,
        outsiders: [bob],
        () => report_missed(olga, survey, code, "early", "In hospital"),
        () => report_missed(olga, survey, code, "early", "In bed"),
      )

      expect claim_square(bob, survey, code).status() == 200
      expect report_missed(bob, survey, code, "late").status() == 200
      expect open_next(bob, survey, season_of(2028)).status() == 403
    },
    except: [visit_route, strike_route],
  )
}

fn give_reason(author: TestClient, survey: Str, code: Str, is_struck: Bool, reason: Str) -> Reply {
  if is_struck { return strike(author, survey, code, "early", reason) }
  report_missed(author, survey, code, "early", reason)
}

// Each volunteer is a customer. The next two tests find the routes by themselves.
fn set_up_customer(name: Str) -> Customer {
  (olga, volunteer, spare) = (log_in("olga"), sign_up(name), log_in(name))

  // The late window has begun, so that both visits can be counted.
  under_way = spring.replace("03-03", "02-28").replace("03-04", "03-01")
  survey = add_survey(olga, under_way)
  _ = olga.put(survey, under_way)
  _ = add_group(olga, survey, name, size: 9, target: 4)

  // A reach has no text to put a name in, so each customer's has a latitude of its own.
  latitude = 52.0 + F64(name.bytes.sum(c => Int(c))) / 123_457.0
  _ = set_reach(volunteer, survey, 25, latitude)
  _ = offer_to(volunteer, survey)
  _ = olga.delete("{survey}/offers/{name}")
  offer = offer_to(volunteer, survey)
  for code in offer { _ = claim_square(volunteer, survey, code) }
  _ = volunteer.delete("{survey}/squares/{offer[1]}/claim")
  _ = claim_square(volunteer, survey, offer[1])

  // The access test varies the first of these, and only finds every kind of visit in this order.
  late_count = `{"outcome":"counted","date":"2027-03-01","counts":{}}`
  _ = report_missed(volunteer, survey, offer[0], "late")
  _ = report_count(volunteer, survey, offer[1], "early", `{"coot":2,"skylark":1}`)
  _ = volunteer.put("{survey}/squares/{offer[1]}/visits/late", late_count)
  _ = report_missed(volunteer, survey, offer[0], "early")
  _ = strike(olga, survey, offer[1], "late")
  _ = confirmed_refusal(volunteer, olga, survey, offer[2])
  for kind in ["unsafe", "unreachable"] {
    problem = json.object().put("kind", kind).put("note", "No way in").finish()
    _ = volunteer.post("{survey}/squares/{offer[0]}/access-problem", problem)
    _ = drop_request(volunteer, survey, offer[0])
  }

  _ = report_refusal(volunteer, survey, offer[0])

  // Without a trend to copy, the search for requests spends most of its time looking for one.
  earlier = add_survey(olga, season_of(2026))
  _ = load_group(olga, earlier, name, size: 2, target: 1)
  later = path_of(open_next(olga, earlier, spring))
  _ = olga.get("{later}/trend?since={id_of(earlier)}&region=Fens&habitat={name}")

  _ = olga.put("/organizers/{name}", "")
  _ = olga.delete("/organizers/{name}")
  Customer {
    people: [volunteer],
    staff: [olga],
    staff_only: [
      "POST /surveys",
      "/organizers/*",
      "/surveys/:survey/groups/*",
      "/surveys/:survey/offers/*",
      "/surveys/:survey/results",
      "/surveys/:survey/squares/:code/access-request/confirm",
      "/surveys/:survey/access-requests",
      "/surveys/:survey/squares/:code/visits/:period/strike",
      "/surveys/:survey/next-season",
      "/surveys/:survey/trend",
      "PUT /surveys/:survey",
    ],
    leavers: [(spare, spare.new_request("POST", "/logout", ""))],
  }
}

test "each route keeps volunteers apart" with scenarios {
  set_time_limit(5m)

  // Every survey is open to every volunteer.
  open: List<access_test.Exception> = [
    :shared("GET /surveys"),
    :shared_input("/surveys/:survey/*", "survey"),
  ]
  access_test.run(with_server, set_up_customer, open)
}

test "no sequence of requests breaks a rule" (seed: request_search.Seed) with scenarios {
  set_time_limit(5m)
  request_search.run(with_server, seed, set_up_customer)
}

type Season = List<season.Step> where it.size <= 40

test "offers and results agree with a plain model of the season" (steps: Season) with scenarios {
  set_time_limit(5m)
  with_server(() => season.play(steps))
}

test "they agree through a long season too" (seed: u64) with scenarios {
  set_time_limit(5m)
  with_server(() => season.play(season.long_season(seed)))
}

test "they agree through three seasons, and so do the trends" (seed: u64) with scenarios {
  set_time_limit(5m)
  with_server(() => season.play(season.three_seasons(seed)))
}
