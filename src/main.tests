// These tests run the real server on a simulated network, disk and clock.
import json
import tasks
import server/access_test { Customer }
import server/request_search
import server/scenarios { Reply, TestClient, becomes_true, day, kill, start, stored_rows, wait }
import server/two_worlds
import ./season
import ./scenes/replies { column, gap_kinds_at, path_of }
import ./scenes/steps {
  add_group, add_survey, claim_square, confirm_request, confirmed_refusal, drop_request, enroll,
  load_group, log_in, offer_to, report_count, report_missed, report_refusal, set_reach, sign_up,
  spring, strike, strike_route, visit_route, volunteer_for, waiting,
}
import ./scenes/years { id_of, open_next, season_of }

pub fn with_server(scene: fn()) {
  scenarios.run(main, settings: ["ORGANIZER_NAME=olga", "ORGANIZER_PASSWORD=olga password"], scene)
}

test "a count needs its square's volunteer, a past day in the window, and listed species"
    with scenarios {
  with_server(() => {
    olga = log_in("olga")
    survey = add_survey(olga)
    code = add_group(olga, survey, "farm", size: 2, target: 1)[0]
    ann = volunteer_for("ann", survey, [code])
    expect report_count(sign_up("bo"), survey, code, "early", `{}`).status() == 404
    expect report_count(ann, survey, code, "middle", `{}`).status() == 404
    expect report_count(ann, survey, code, "late", `{}`).text_at("error") == "future_date"
    expect report_count(ann, survey, code, "early", `{"dodo":1}`).text_at("field") == "counts.dodo"
    for counts in [`{"coot":-1}`, `{"coot":1000001}`, `{"coot":1,"coot":2}`, "null"] {
      expect report_count(ann, survey, code, "early", counts).status() == 400
    }

    early = "{survey}/squares/{code}/visits/early"
    expect ann.put(early, `{"outcome":"counted","date":"2027-02-28"}`).status() == 400
    wait(4 * day)
    for (date, status) in [("02-19", 400), ("02-20", 200), ("03-03", 200), ("03-04", 400)] {
      body = `{"outcome":"counted","date":"2027-DAY","counts":{}}`.replace("DAY", date)
      expect ann.put(early, body).status() == status
    }
  })
}

test "a count can be corrected, but not taken back or changed by the next volunteer"
    with scenarios {
  with_server(() => {
    olga = log_in("olga")
    survey = add_survey(olga)
    code = add_group(olga, survey, "farm", size: 2, target: 1)[0]
    ann = volunteer_for("ann", survey, [code])
    expect report_missed(ann, survey, code, "early").text_at("early.outcome") == "missed"
    expect report_count(ann, survey, code, "early", `{}`).text_at("early.outcome") == "counted"
    expect report_missed(each(ann, olga), survey, code, "early").text_at("error")
      == "already_counted"
    expect report_count(olga, survey, code, "early", `{"coot":1}`).status() == 200
    expect report_count(ann, survey, code, "early", `{"coot":2}`).status() == 200

    _ = ann.delete("{survey}/squares/{code}/claim")
    bo = volunteer_for("bo", survey, [code])
    expect report_count(bo, survey, code, "early", `{}`).status() == 403
    expect bo.get("{survey}/squares/{code}").int_at("early.counts.coot") == 2
  })
}

// Starts a survey of skylarks whose early window has ended, and whose late one is open. Its one
// group has ten farms and a target of two. Returns Olga, the survey and the farms in their order.
fn late_in_the_season() -> (TestClient, Text, List<Text>) {
  wait(4 * day)
  olga = log_in("olga")
  survey = add_survey(olga, spring.replace(`,"coot"`, ""))
  (olga, survey, add_group(olga, survey, "farmland", size: 10, target: 2))
}

// The squares that have been drawn and not replaced, in a survey of one group.
fn sample_of(olga: TestClient, survey: Str) -> List<Text> {
  squares = olga.get("{survey}/groups/{olga.get("{survey}/groups").text_at("items.0.id")}/squares")
  (reserve, replaced) =
    (column(squares, "items", "is_reserve"), column(squares, "items", "is_replaced"))
  var sample = List<Text>()
  for at, code in column(squares, "items", "square.code") {
    if reserve[at] == "false" and replaced[at] == "false" { sample.push(code) }
  }

  sample
}

test "a stranger who keeps leaving and joining again replaces nothing" with scenarios {
  with_server(() => {
    (olga, survey, farms) = late_in_the_season()
    for i in 0..8 {
      stranger = enroll("eve{i}", survey)
      expect offer_to(stranger, survey) == farms[..2]
      expect claim_square(stranger, survey, farms[0]).status() == 200
      reply = report_refusal(stranger, survey, farms[0])
      expect sample_of(olga, survey) == farms[..2]
      expect reply.status() == 202
      expect stranger.delete("/me").status() == 204
      expect becomes_true(1m, () => stored_rows("offers").is_empty())
    }

    expect sample_of(olga, survey) == farms[..2] and waiting(olga, survey) == []
  })
}

test "a volunteer's refusal waits for an organizer to confirm it" with scenarios {
  with_server(() => {
    (olga, survey, farms) = late_in_the_season()
    ann = volunteer_for("ann", survey, farms[..1])
    results = olga.get("{survey}/results").body
    asked = report_refusal(ann, survey, farms[0])
    expect asked.status() == 202 and asked.json_at("access_problem") == "null"
    expect ["kind", "note", "requested_by"].map(field => asked.text_at("access_request.{field}"))
      == ["refused", "The farmer said no", "ann"]
    expect asked.text_at("access_request.requested_at").starts_with("2027-03-05")
    expect report_refusal(ann, survey, farms[0]).status() == 409
    expect offer_to(ann, survey) == farms[..2] and olga.get("{survey}/results").body == results
    expect confirm_request(ann, survey, farms[0]).status() == 403

    kill()
    start([])
    wait(day)
    expect waiting(olga, survey) == farms[..1]
    confirmed = confirm_request(olga, survey, farms[0])
    expect confirmed.status() == 201 and confirmed.text_at("replacement") == farms[2]
    expect confirmed.text_at("replaced.access_problem.recorded_by") == "ann"
    expect confirmed.text_at("replaced.access_problem.confirmed_by") == "olga"
    expect confirmed.text_at("replaced.access_problem.recorded_at").starts_with("2027-03-06")
    expect confirmed.json_at("replaced.access_request") == "null" and waiting(olga, survey) == []
    expect confirm_request(olga, survey, farms[0]).status() == 404
    expect offer_to(ann, survey) == farms[1..3]
  })
}

test "a request ends when it's dropped, the late visit is counted or the square is replaced"
    with scenarios {
  with_server(() => {
    (olga, survey, farms) = late_in_the_season()
    bob = volunteer_for("bob", survey, farms[1..2])
    _ = report_refusal(bob, survey, farms[1])
    ann = volunteer_for("ann", survey, farms[..1])
    _ = report_refusal(ann, survey, farms[0])
    expect waiting(olga, survey) == [farms[1], farms[0]]

    expect drop_request(ann, survey, farms[1]).status() == 404
    expect drop_request(each(olga, bob), survey, farms[1]).status() == 204
    expect drop_request(olga, survey, farms[1]).status() == 404
    expect olga.get("{survey}/squares/{farms[1]}").text_at("volunteer") == "bob"

    expect report_count(ann, survey, farms[0], "late", `{}`).status() == 200
    expect waiting(olga, survey) == [] and confirm_request(olga, survey, farms[0]).status() == 404

    expect report_refusal(bob, survey, farms[1]).status() == 202
    recorded = report_refusal(olga, survey, farms[1])
    expect recorded.status() == 201 and recorded.text_at("replacement") == farms[2]
    expect recorded.json_at("replaced.access_problem.confirmed_by") == "null"
    expect waiting(olga, survey) == []
  })
}

test "requests are listed in pages, and after the survey they can be dropped but not confirmed"
    with scenarios {
  with_server(() => {
    (olga, survey, farms) = late_in_the_season()
    ann = volunteer_for("ann", survey, farms[..2])
    for code in farms[..2].reversed() { _ = report_refusal(ann, survey, code) }
    page = olga.get("{survey}/access-requests?limit=1")
    rest = olga.get("{survey}/access-requests?limit=1&from={page.text_at("next")}")
    expect column(page, "items", "square.code") == [farms[1]]
    expect column(rest, "items", "square.code") == [farms[0]] and rest.json_at("next") == "null"
    expect waiting(olga, add_survey(olga)) == []
    expect olga.get("/surveys/none/access-requests").status() == 404

    wait(5 * day)
    expect confirm_request(olga, survey, farms[0]).text_at("error") == "survey_over"
    expect drop_request(ann, survey, farms[0]).status() == 204
    expect waiting(olga, survey) == [farms[1]]
  })
}

test "a request that's dropped and confirmed at once ends one way or the other" with scenarios {
  with_server(() => {
    (olga, survey, farms) = late_in_the_season()
    (ann, code) = (volunteer_for("ann", survey, farms[..1]), farms[0])
    _ = report_refusal(ann, survey, code)
    statuses = simulate(only: [], () => tasks.map_index(2, i => {
      (if i == 0 {
        drop_request(ann, survey, code)
      } else {
        confirm_request(olga, survey, code)
      }).status()
    }))

    (expected, sample) = if statuses[0] == 204 {
      ([204, 404], farms[..2])
    } else {
      ([404, 201], farms[1..3])
    }

    expect statuses.map(it => Int(it)) == expected and sample_of(olga, survey) == sample
  })
}

test "refused access brings in the group's next reserve, until they run out" with scenarios {
  with_server(() => {
    olga = log_in("olga")
    survey = add_survey(olga)
    farms = add_group(olga, survey, "farm", size: 4, target: 2)
    ann = volunteer_for("ann", survey, farms[..1])
    expect report_refusal(ann, survey, farms[1]).status() == 404
    expect report_refusal(olga, survey, farms[2]).status() == 404

    expect confirmed_refusal(ann, olga, survey, farms[0]).text_at("replacement") == farms[2]
    expect report_refusal(ann, survey, farms[0]).text_at("error") == "replaced"
    expect claim_square(ann, survey, farms[0]).status() == 409
    expect offer_to(ann, survey) == farms[1..3]
    expect olga.get("{survey}/squares/{farms[0]}").text_at("access_problem.recorded_by") == "ann"

    expect report_refusal(olga, survey, farms[2]).text_at("replacement") == farms[3]
    expect report_refusal(olga, survey, farms[1]).json_at("replacement") == "null"
    expect offer_to(ann, survey) == farms[3..]

    squares =
      olga.get("{survey}/groups/{olga.get("{survey}/groups").text_at("items.0.id")}/squares")
    expect column(squares, "items", "is_replaced") == ["true", "true", "true", "false"]
  })
}

test "having few birds replaces nothing" with scenarios {
  with_server(() => {
    olga = log_in("olga")
    survey = add_survey(olga)
    farms = add_group(olga, survey, "farm", size: 4, target: 1)
    ann = volunteer_for("ann", survey, farms[..1])
    for excuse in [`{"kind":"few_birds","note":"Dull"}`, `{"kind":"refused","note":" "}`] {
      expect ann.post("{survey}/squares/{farms[0]}/access-problem", excuse).status() == 400
    }

    wait(4 * day)
    for period in ["early", "late"] {
      expect report_count(ann, survey, farms[0], period, `{}`).status() == 200
    }

    expect report_refusal(each(ann, olga), survey, farms[0]).text_at("error") == "finished"
    expect offer_to(ann, survey) == []
  })
}

test "a replaced square takes a count from before the refusal, and none from after" with scenarios {
  with_server(() => {
    olga = log_in("olga")
    survey = add_survey(olga)
    farms = add_group(olga, survey, "farm", size: 4, target: 1)
    ann = volunteer_for("ann", survey, farms[..1])
    _ = confirmed_refusal(ann, olga, survey, farms[0])
    wait(9 * day)
    expect report_count(ann, survey, farms[0], "early", `{}`).status() == 200
    expect report_count(ann, survey, farms[0], "late", `{}`).text_at("error") == "replaced"
    expect report_refusal(olga, survey, farms[1]).text_at("error") == "survey_over"
  })
}

test "a volunteer may ask for any number of replacements" with scenarios {
  with_server(() => {
    olga = log_in("olga")
    survey = add_survey(olga)
    farms = add_group(olga, survey, "farm", size: 9, target: 1)
    ann = enroll("ann", survey)
    for i in 0..6 {
      expect offer_to(ann, survey) == [farms[i]]
      _ = claim_square(ann, survey, farms[i])
      expect confirmed_refusal(ann, olga, survey, farms[i]).text_at("replacement") == farms[i + 1]
    }
  })
}

// This runs with a crash, a power loss or a disk fault at each write in turn.
test "whatever fails, refusals that are confirmed and recorded at once bring in one reserve each"
    with scenarios {
  set_time_limit(5m)
  with_server(() => {
    olga = log_in("olga")
    survey = add_survey(olga)
    farms = add_group(olga, survey, "farm", size: 9, target: 2)
    ann = volunteer_for("ann", survey, farms[..2])
    for code in farms[..2] { expect report_refusal(ann, survey, code).status() == 202 }
    replies = simulate(() => tasks.map_index(4, i => {
      code = farms[i % 2]
      if i < 2 { confirm_request(olga, survey, code) } else { report_refusal(olga, survey, code) }
    }))

    // What was acknowledged is kept, and what wasn't can be sent again.
    for i, reply in replies {
      status = report_refusal(olga, survey, farms[i % 2]).status()
      expect status == 409 or (status == 201 and reply.end is not :status(201))
    }

    expect offer_to(ann, survey) == farms[2..4]
  })
}

test "results are weighted by the map, and spell out what they leave out" with scenarios {
  with_server(() => {
    olga = log_in("olga")
    survey = add_survey(olga)
    lakes = add_group(olga, survey, "lake", size: 10, target: 2)
    farms = add_group(olga, survey, "farm", size: 90, target: 3, latitude: 54.0)
    moors = add_group(olga, survey, "moor", size: 2, target: 2, latitude: 57.0)
    expect olga.get("{survey}/results").json_at("species.0")
      == `{"name":"skylark","per_square":null,"total":null,"map_squares_covered":0}`

    ann = volunteer_for("ann", survey, lakes[..2])
    bo = volunteer_for("bo", survey, farms[..3], latitude: 54.4)
    wait(4 * day)
    _ = report_count(ann, survey, lakes[0], "early", `{"coot":40}`)
    _ = report_count(ann, survey, lakes[0], "late", `{"coot":20}`)
    _ = report_count(ann, survey, lakes[1], "early", `{"coot":10}`)
    _ = report_missed(ann, survey, lakes[1], "late")
    _ = report_count(bo, survey, farms[0], "early", `{"skylark":3}`)
    _ = report_count(bo, survey, farms[1], "early", `{}`)
    _ = confirmed_refusal(bo, olga, survey, farms[1])
    _ = report_refusal(olga, survey, moors[0])

    // The farms average 1.5 skylarks, and the lakes 20 coots.
    results = olga.get("{survey}/results")
    expect (results.int_at("map_squares"), results.int_at("map_squares_covered")) == (102, 100)
    expect column(results, "species", "total") == ["135.0000", "200.0000"]
    expect column(results, "species", "per_square") == ["1.3500", "2.0000"]
    expect column(results, "groups", "squares_counted") == ["2", "2", "0"]
    expect column(results, "gaps", "message") == [
      "Fens, lake: 1 square has a missed late visit, which is left out of the averages.",
      "Fens, farm: 1 square has no volunteer.",
      "Fens, farm: 1 square has a missed early visit, which is left out of the averages.",
      "Fens, farm: 2 squares have a late visit still to be reported.",
      "Fens, farm: 1 square has an access problem.",
      "Fens, moor: nothing is counted, so the estimates leave out its 2 map squares.",
      "Fens, moor: the reserves have run out, so the sample is 1 short of its target.",
      "Fens, moor: 1 square has no volunteer.",
      "Fens, moor: 1 square has an access problem.",
    ]

    expect results.json_at("gaps.3.squares") == json.encode([farms[0], farms[2]][..])
    expect olga.get("{survey}/results?region=fens&habitat=Lake").text_at("species.1.per_square")
      == "20.0000"
    expect olga.get("{survey}/results?region=Fen").status() == 404
    expect ann.get("{survey}/results").status() == 403
  })
}

test "a misspelled filter is refused, and a blank one is ignored" with scenarios {
  with_server(() => {
    (olga, survey, _) = late_in_the_season()
    refused = olga.get("{survey}/results?regoin=Fens")
    expect refused.status() == 400 and refused.text_at("message").contains("regoin")
    expect column(olga.get("{survey}/results?region=Fens&habitat="), "groups", "region") == ["Fens"]
  })
}

test "a report is sent only if every parameter is one that it understands" (drawn: Text)
    with scenarios {
  with_server(() => {
    (olga, survey, _) = late_in_the_season()
    for name in [drawn, "", "Region", "region ", "?region", "habitats", "habitat{drawn}"] {
      if name is "region" | "habitat" { continue }
      for query in ["NAME=Fens", "NAME=", "region=Fens&NAME=Fens", "NAME=x&habitat=farmland"] {
        refused = olga.get("{survey}/results?{query.replace("NAME", name.percent_encode())}")
        expect refused.status() == 400 and refused.text_at("message").contains(name)
      }
    }

    for query in ["", "region", "&reg%69on=Fens&", "habitat=farmland&region="] {
      expect olga.get("{survey}/results?{query}").status() == 200
    }
  })
}

test "a visit that isn't reported is awaited until its window ends, and then missed"
    with scenarios {
  with_server(() => {
    olga = log_in("olga")
    survey = add_survey(olga)
    _ = volunteer_for("ann", survey, add_group(olga, survey, "farm", size: 1, target: 1))
    for (early, late) in [("awaited", "awaited"), ("missed", "awaited"), ("missed", "missed")] {
      expect column(olga.get("{survey}/results"), "gaps", "kind")
        == ["no_counts", "early_{early}", "late_{late}"]
      wait(5 * day)
    }
  })
}

test "a missed visit stays in the report when its volunteer lets the square go" with scenarios {
  with_server(() => {
    olga = log_in("olga")
    survey = add_survey(olga)
    code = add_group(olga, survey, "farm", size: 1, target: 1)[0]
    ann = volunteer_for("ann", survey, [code])
    _ = report_count(ann, survey, code, "early", `{"coot":2}`)
    if each(true, false) { _ = report_missed(ann, survey, code, "late") }
    wait(10 * day)
    expect column(olga.get("{survey}/results"), "gaps", "kind") == ["late_missed"]

    freed = if each(true, false) {
      ann.delete("{survey}/squares/{code}/claim")
    } else {
      ann.call("DELETE", "/me", `{"password":"ann password"}`)
    }

    expect freed.status() == 204
    wait(1m)
    expect column(olga.get("{survey}/results"), "gaps", "kind") == ["unclaimed", "late_missed"]
  })
}

test "an organizer strikes out a false count, and the square can be counted again" with scenarios {
  with_server(() => {
    (olga, survey, farms) = late_in_the_season()
    (bob, eve) =
      (volunteer_for("bob", survey, farms[..1]), volunteer_for("eve", survey, farms[1..2]))
    (code, square, results) = (farms[1], "{survey}/squares/{farms[1]}", "{survey}/results")
    _ = report_count(bob, survey, farms[0], "late", `{"skylark":4}`)
    _ = report_count(eve, survey, code, "late", `{"skylark":900}`)
    expect olga.get(results).text_at("species.0.per_square") == "452.0000"

    expect strike(eve, survey, code, "late").status() == 403
    expect strike(olga, survey, code, "late", " ").status() == 400
    expect strike(olga, survey, code, "early").status() == 409
    struck = strike(olga, survey, code, "late")
    expect struck.status() == 200
      and struck.json_at("late")
        == `{"outcome":"struck","date":"2027-03-04","counts":{"skylark":900},`
          + `"reason":"Never went","struck_by":"olga"}`

    kill()
    start([])
    expect olga.get(results).json_at("species.0")
      == `{"name":"skylark","per_square":4.0000,"total":40.0000,"map_squares_covered":10}`
    expect gap_kinds_at(olga.get(results), code) == ["early_missed", "late_struck"]
    expect strike(olga, survey, code, "late").status() == 409
    expect report_missed(each(eve, olga), survey, code, "late").status() == 409
    expect eve.put("{square}/visits/late", struck.json_at("late")).status() == 400
    expect eve.get(square).text_at("late.reason") == "Never went"

    expect olga.delete("{square}/claim").status() == 204
    expect gap_kinds_at(olga.get(results), code) == ["unclaimed", "early_missed", "late_struck"]
    ann = enroll("ann", survey)
    expect offer_to(ann, survey) == [code]
    expect claim_square(ann, survey, code).json_at("late.reason") == "null"
    expect report_count(ann, survey, code, "late", `{}`).status() == 409
    expect report_count(olga, survey, code, "late", `{}`).status() == 200
    expect olga.get(results).text_at("species.0.per_square") == "2.0000"
    expect gap_kinds_at(olga.get(results), code) == ["early_missed"]
  })
}

test "no volunteer can undo a strike, whoever has the square" with scenarios {
  with_server(() => {
    wait(4 * day)
    olga = log_in("olga")
    survey = add_survey(olga)
    code = add_group(olga, survey, "farmland", size: 1, target: 1)[0]
    (held, results) = ("{survey}/squares/{code}/claim", "{survey}/results")
    ann = volunteer_for("ann", survey, [code])
    false_count = `{"skylark":900}`
    expect report_count(ann, survey, code, "late", false_count).status() == 200
    expect strike(olga, survey, code, "late").status() == 200
    refused = report_count(ann, survey, code, "late", false_count)
    expect refused.status() == 409 and refused.text_at("message").contains("to an organizer")

    expect olga.delete(held).status() == 204
    expect offer_to(ann, survey) == [code] and claim_square(ann, survey, code).status() == 200
    expect report_count(ann, survey, code, "late", false_count).status() == 409
    expect ann.delete(held).status() == 204
    bob = volunteer_for("bob", survey, [code])
    expect report_count(bob, survey, code, "late", false_count).status() == 409
    expect olga.get(results).json_at("species.0.per_square") == "null"
    expect gap_kinds_at(olga.get(results), code) == ["early_missed", "late_struck"]

    expect report_count(bob, survey, code, "early", `{"skylark":3}`).status() == 200
    expect report_count(olga, survey, code, "late", `{"skylark":5}`).status() == 200
    expect olga.get(results).text_at("species.0.per_square") == "4.0000"
    expect gap_kinds_at(olga.get(results), code) == []
  })
}

test "nor can they put the false count back once an organizer has overwritten it" with scenarios {
  with_server(() => {
    (olga, survey, farms) = late_in_the_season()
    (ann, code) = (volunteer_for("ann", survey, farms[..1]), farms[0])
    _ = report_count(ann, survey, code, "early", `{"skylark":900}`)
    _ = strike(olga, survey, code, "early")
    for birds in [5, 6] {
      expect report_count(olga, survey, code, "early", "\{\"skylark\":{birds}}").status() == 200
      expect report_count(ann, survey, code, "early", `{"skylark":900}`).status() == 409
      expect olga.get("{survey}/results").text_at("species.0.per_square") == "{birds}.0000"
    }

    // It's still her visit, so it frees its place in her offer.
    expect offer_to(ann, survey) == farms[1..2]
  })
}

test "a replaced square's count can be struck out, even when the survey is over" with scenarios {
  with_server(() => {
    (olga, survey, farms) = late_in_the_season()
    ann = volunteer_for("ann", survey, farms[..1])
    _ = report_count(ann, survey, farms[0], "early", `{"skylark":6}`)
    expect report_refusal(olga, survey, farms[0]).status() == 201
    expect olga.get("{survey}/results").text_at("species.0.per_square") == "6.0000"

    if each(false, true) { wait(5 * day) }
    expect strike(olga, survey, farms[0], "early").status() == 200
    results = olga.get("{survey}/results")
    expect results.json_at("species.0.per_square") == "null"
    expect column(results, "gaps", "kind").has("no_counts")
    expect gap_kinds_at(results, farms[0]) == ["early_struck", "access_problem"]
  })
}

test "a square's next volunteer isn't told why the last one missed a visit" with scenarios {
  with_server(() => {
    (olga, survey, farms) = late_in_the_season()
    (code, reason) = (farms[0], "I was in hospital")
    square = "{survey}/squares/{code}"
    ann = volunteer_for("ann", survey, [code])
    expect report_missed(ann, survey, code, "early", reason).text_at("early.reason") == reason
    expect ann.get(square).text_at("early.reason") == reason
    expect ann.delete("{square}/claim").status() == 204

    bob = volunteer_for("bob", survey, [])
    hidden = `{"outcome":"missed","reason":null}`
    expect claim_square(bob, survey, code).json_at("early") == hidden
    expect bob.get(square).json_at("early") == hidden
    expect bob.get("{survey}/claims").json_at("items.0.early") == hidden
    expect report_refusal(bob, survey, code).json_at("early") == hidden
    expect report_count(bob, survey, code, "late", `{}`).json_at("early") == hidden
    expect olga.get(square).text_at("early.reason") == reason
  })
}

test "nor are they told when an organizer enters that visit for the last one" with scenarios {
  with_server(() => {
    (olga, survey, farms) = late_in_the_season()
    (code, reason) = (farms[0], "Ann was in hospital")
    square = "{survey}/squares/{code}"
    expect volunteer_for("ann", survey, [code]).delete("{square}/claim").status() == 204
    bob = volunteer_for("bob", survey, [code])
    expect report_missed(olga, survey, code, "early", reason).status() == 200

    hidden = `{"outcome":"missed","reason":null}`
    expect bob.get(square).json_at("early") == hidden
    expect bob.get("{survey}/claims").json_at("items.0.early") == hidden
    expect olga.get(square).text_at("early.reason") == reason

    expect report_missed(bob, survey, code, "late", "Fog").status() == 200
    for reader in [bob, olga] { expect reader.get(square).text_at("late.reason") == "Fog" }
  })
}

test "an organizer who is dismissed can't read the reasons that they entered" with scenarios {
  with_server(() => {
    (olga, survey, farms) = late_in_the_season()
    (code, square) = (farms[0], "{survey}/squares/{farms[0]}")
    cy = volunteer_for("cy", survey, farms[..each(0, 1)])
    _ = olga.put("/organizers/cy", "")
    expect report_missed(cy, survey, code, "early", "Ill").text_at("early.reason") == "Ill"
    _ = olga.delete("/organizers/cy")
    expect claim_square(cy, survey, code).json_at("early.reason") == "null"
    expect olga.get(square).text_at("early.reason") == "Ill"
  })
}

test "a reason that an organizer enters isn't the volunteer's, even if it rewords their own"
    with scenarios {
  with_server(() => {
    (olga, survey, farms) = late_in_the_season()
    (code, square) = (farms[0], "{survey}/squares/{farms[0]}")
    ann = volunteer_for("ann", survey, [code])
    if each(false, true) { _ = report_missed(ann, survey, code, "early", "I was ill") }
    for reason in ["Ann was ill", "Ann was in hospital"] {
      expect report_missed(olga, survey, code, "early", reason).text_at("early.reason") == reason
      expect ann.get(square).json_at("early.reason") == "null"
    }

    _ = ann.delete("{square}/claim")
    bob = volunteer_for("bob", survey, [code])
    expect report_missed(olga, survey, code, "early", "Ann broke her leg").status() == 200
    expect bob.get(square).json_at("early.reason") == "null"
    expect report_missed(bob, survey, code, "early", "Too late").text_at("early.reason")
      == "Too late"

    _ = bob.delete("{square}/claim")
    expect claim_square(ann, survey, code).json_at("early.reason") == "null"
  })
}

// Ann's visit is missed or struck out, for one reason in one world and another in the other. Bob
// then has her square, and tries every route.
test "no other volunteer can tell what the reason on Ann's visit is" with scenarios {
  set_time_limit(5m)
  is_struck = each(false, true)
  two_worlds.run(
    with_server,
    worlds => {
      (olga, survey, farms) = late_in_the_season()
      code = farms[0]
      (ann, bob) = (volunteer_for("ann", survey, [code]), enroll("bob", survey))
      if is_struck { _ = report_count(ann, survey, code, "early", `{}`) }
      author = if is_struck { olga } else { ann }
      _ = worlds.secretly_either(
        owner: ann,
        outsiders: [bob],
        () => give_reason(author, survey, code, is_struck, "In hospital"),
        () => give_reason(author, survey, code, is_struck, "In bed"),
      )

      expect ann.get("{survey}/squares/{code}").text_at("early.reason").starts_with("In ")
      expect olga.delete("{survey}/squares/{code}/claim").status() == 204
      _ = offer_to(bob, survey)
      expect claim_square(bob, survey, code).status() == 200
      expect report_missed(bob, survey, code, "late").status() == 200
      expect strike(bob, survey, code, "early").status() == 403
    },
    except: [visit_route, strike_route],
  )
}

test "nor what an organizer gives as the reason, whenever that is" with scenarios {
  set_time_limit(5m)
  is_bobs_already = each(false, true)
  two_worlds.run(
    with_server,
    worlds => {
      (olga, survey, farms) = late_in_the_season()
      code = farms[0]
      bob = volunteer_for("bob", survey, if is_bobs_already { farms[..1] } else { [] })
      _ = worlds.secretly_either(
        owner: olga,
        outsiders: [bob],
        () => report_missed(olga, survey, code, "early", "In hospital"),
        () => report_missed(olga, survey, code, "early", "In bed"),
      )

      expect claim_square(bob, survey, code).status() == 200
      expect report_missed(bob, survey, code, "late").status() == 200
      expect open_next(bob, survey, season_of(2028)).status() == 403
    },
    except: [visit_route, strike_route],
  )
}

fn give_reason(author: TestClient, survey: Str, code: Str, is_struck: Bool, reason: Str) -> Reply {
  if is_struck { return strike(author, survey, code, "early", reason) }
  report_missed(author, survey, code, "early", reason)
}

// Each volunteer is a customer. The next two tests find the routes by themselves.
fn set_up_customer(name: Str) -> Customer {
  (olga, volunteer, spare) = (log_in("olga"), sign_up(name), log_in(name))

  // The late window has begun, so that both visits can be counted.
  under_way = spring.replace("03-03", "02-28").replace("03-04", "03-01")
  survey = add_survey(olga, under_way)
  _ = olga.put(survey, under_way)
  _ = add_group(olga, survey, name, size: 9, target: 4)

  // A reach has no text to put a name in, so each customer's has a latitude of its own.
  latitude = 52.0 + F64(name.bytes.sum(c => Int(c))) / 123_457.0
  _ = set_reach(volunteer, survey, 25, latitude)
  _ = offer_to(volunteer, survey)
  _ = olga.delete("{survey}/offers/{name}")
  offer = offer_to(volunteer, survey)
  for code in offer { _ = claim_square(volunteer, survey, code) }
  _ = volunteer.delete("{survey}/squares/{offer[1]}/claim")
  _ = claim_square(volunteer, survey, offer[1])

  // The access test varies the first of these, and only finds every kind of visit in this order.
  late_count = `{"outcome":"counted","date":"2027-03-01","counts":{}}`
  _ = report_missed(volunteer, survey, offer[0], "late")
  _ = report_count(volunteer, survey, offer[1], "early", `{"coot":2,"skylark":1}`)
  _ = volunteer.put("{survey}/squares/{offer[1]}/visits/late", late_count)
  _ = report_missed(volunteer, survey, offer[0], "early")
  _ = strike(olga, survey, offer[1], "late")
  _ = confirmed_refusal(volunteer, olga, survey, offer[2])
  for kind in ["unsafe", "unreachable"] {
    problem = json.object().put("kind", kind).put("note", "No way in").finish()
    _ = volunteer.post("{survey}/squares/{offer[0]}/access-problem", problem)
    _ = drop_request(volunteer, survey, offer[0])
  }

  _ = report_refusal(volunteer, survey, offer[0])

  // Without a trend to copy, the search for requests spends most of its time looking for one.
  earlier = add_survey(olga, season_of(2026))
  _ = load_group(olga, earlier, name, size: 2, target: 1)
  later = path_of(open_next(olga, earlier, spring))
  _ = olga.get("{later}/trend?since={id_of(earlier)}&region=Fens&habitat={name}")

  _ = olga.put("/organizers/{name}", "")
  _ = olga.delete("/organizers/{name}")
  Customer {
    people: [volunteer],
    staff: [olga],
    staff_only: [
      "POST /surveys",
      "/organizers/*",
      "/surveys/:survey/groups/*",
      "/surveys/:survey/offers/*",
      "/surveys/:survey/results",
      "/surveys/:survey/squares/:code/access-request/confirm",
      "/surveys/:survey/access-requests",
      "/surveys/:survey/squares/:code/visits/:period/strike",
      "/surveys/:survey/next-season",
      "/surveys/:survey/trend",
      "PUT /surveys/:survey",
    ],
    leavers: [(spare, spare.new_request("POST", "/logout", ""))],
  }
}

test "each route keeps volunteers apart" with scenarios {
  set_time_limit(5m)

  // Every survey is open to every volunteer.
  open: List<access_test.Exception> = [
    :shared("GET /surveys"),
    :shared_input("/surveys/:survey/*", "survey"),
  ]
  access_test.run(with_server, set_up_customer, open)
}

test "no sequence of requests breaks a rule" (seed: request_search.Seed) with scenarios {
  set_time_limit(5m)
  request_search.run(with_server, seed, set_up_customer)
}

type Season = List<season.Step> where it.size <= 40

test "offers and results agree with a plain model of the season" (steps: Season) with scenarios {
  set_time_limit(5m)
  with_server(() => season.play(steps))
}

test "they agree through a long season too" (seed: u64) with scenarios {
  set_time_limit(5m)
  with_server(() => season.play(season.long_season(seed)))
}

test "they agree through three seasons, and so do the trends" (seed: u64) with scenarios {
  set_time_limit(5m)
  with_server(() => season.play(season.three_seasons(seed)))
}
