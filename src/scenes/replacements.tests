// Scenes in which an access problem is reported, and a reserve square comes in.
import tasks
import server/scenarios { TestClient, becomes_true, day, kill, start, stored_rows, wait }
import /src/main { with_server }
import ./replies { column, gap_lines, report_figures }
import ./steps {
  add_group, add_survey, claim_square, confirm_request, confirmed_refusal, drop_request, enroll,
  late_in_the_season, log_in, offer_to, report_count, report_refusal, strike, volunteer_for,
  waiting,
}
import ./years { days_of, just_skylark, ten_farms }

test "refused access brings in the group's next reserve, until they run out" with scenarios {
  with_server(() => {
    olga = log_in("olga")
    survey = add_survey(olga)
    farms = add_group(olga, survey, "farm", size: 4, target: 2)
    ann = volunteer_for("ann", survey, farms[..1])
    expect report_refusal(ann, survey, farms[1]).status() == 404
    expect report_refusal(olga, survey, farms[2]).status() == 404

    expect confirmed_refusal(ann, olga, survey, farms[0]).text_at("replacement") == farms[2]
    expect report_refusal(ann, survey, farms[0]).text_at("error") == "replaced"
    expect claim_square(ann, survey, farms[0]).status() == 409
    expect offer_to(ann, survey) == farms[1..3]
    expect olga.get("{survey}/squares/{farms[0]}").text_at("access_problem.recorded_by") == "ann"

    expect report_refusal(olga, survey, farms[2]).text_at("replacement") == farms[3]
    expect report_refusal(olga, survey, farms[1]).json_at("replacement") == "null"
    expect offer_to(ann, survey) == farms[3..]

    squares =
      olga.get("{survey}/groups/{olga.get("{survey}/groups").text_at("items.0.id")}/squares")
    expect column(squares, "items", "is_replaced") == ["true", "true", "true", "false"]
  })
}

test "having few birds replaces nothing" with scenarios {
  with_server(() => {
    olga = log_in("olga")
    survey = add_survey(olga)
    farms = add_group(olga, survey, "farm", size: 4, target: 1)
    ann = volunteer_for("ann", survey, farms[..1])
    for excuse in [`{"kind":"few_birds","note":"Dull"}`, `{"kind":"refused","note":" "}`] {
      expect ann.post("{survey}/squares/{farms[0]}/access-problem", excuse).status() == 400
    }

    wait(4 * day)
    for period in ["early", "late"] {
      expect report_count(ann, survey, farms[0], period, `{}`).status() == 200
    }

    expect report_refusal(each(ann, olga), survey, farms[0]).text_at("error") == "finished"
    expect offer_to(ann, survey) == []
  })
}

test "a replaced square takes a count from before the refusal, and none from after" with scenarios {
  with_server(() => {
    olga = log_in("olga")
    survey = add_survey(olga)
    farms = add_group(olga, survey, "farm", size: 4, target: 1)
    ann = volunteer_for("ann", survey, farms[..1])
    _ = confirmed_refusal(ann, olga, survey, farms[0])
    wait(9 * day)
    expect report_count(ann, survey, farms[0], "early", `{}`).status() == 200
    expect report_count(ann, survey, farms[0], "late", `{}`).text_at("error") == "replaced"
    expect report_refusal(olga, survey, farms[1]).text_at("error") == "survey_over"
  })
}

test "a volunteer may ask for any number of replacements" with scenarios {
  with_server(() => {
    olga = log_in("olga")
    survey = add_survey(olga)
    farms = add_group(olga, survey, "farm", size: 9, target: 1)
    ann = enroll("ann", survey)
    for i in 0..6 {
      expect offer_to(ann, survey) == [farms[i]]
      _ = claim_square(ann, survey, farms[i])
      expect confirmed_refusal(ann, olga, survey, farms[i]).text_at("replacement") == farms[i + 1]
    }
  })
}

// The squares that have been drawn and not replaced, in a survey of one group.
fn sample_of(olga: TestClient, survey: Str) -> List<Text> {
  squares = olga.get("{survey}/groups/{olga.get("{survey}/groups").text_at("items.0.id")}/squares")
  (reserve, replaced) =
    (column(squares, "items", "is_reserve"), column(squares, "items", "is_replaced"))
  var sample = List<Text>()
  for at, code in column(squares, "items", "square.code") {
    if reserve[at] == "false" and replaced[at] == "false" { sample.push(code) }
  }

  sample
}

test "a stranger who keeps leaving and joining again replaces nothing" with scenarios {
  with_server(() => {
    (olga, survey, farms) = late_in_the_season()
    for i in 0..8 {
      stranger = enroll("eve{i}", survey)
      expect offer_to(stranger, survey) == farms[..2]
      expect claim_square(stranger, survey, farms[0]).status() == 200
      reply = report_refusal(stranger, survey, farms[0])
      expect sample_of(olga, survey) == farms[..2]
      expect reply.status() == 202
      expect stranger.delete("/me").status() == 204
      expect becomes_true(1m, () => stored_rows("offers").is_empty())
    }

    expect sample_of(olga, survey) == farms[..2] and waiting(olga, survey) == []
  })
}

test "a volunteer's refusal waits for an organizer to confirm it" with scenarios {
  with_server(() => {
    (olga, survey, farms) = late_in_the_season()
    ann = volunteer_for("ann", survey, farms[..1])
    results = olga.get("{survey}/results").body
    asked = report_refusal(ann, survey, farms[0])
    expect asked.status() == 202 and asked.json_at("access_problem") == "null"
    expect ["kind", "note", "requested_by"].map(field => asked.text_at("access_request.{field}"))
      == ["refused", "The farmer said no", "ann"]
    expect asked.text_at("access_request.requested_at").starts_with("2027-03-05")
    expect report_refusal(ann, survey, farms[0]).status() == 409
    expect offer_to(ann, survey) == farms[..2] and olga.get("{survey}/results").body == results
    expect confirm_request(ann, survey, farms[0]).status() == 403

    kill()
    start([])
    wait(day)
    expect waiting(olga, survey) == farms[..1]
    confirmed = confirm_request(olga, survey, farms[0])
    expect confirmed.status() == 201 and confirmed.text_at("replacement") == farms[2]
    expect confirmed.text_at("replaced.access_problem.recorded_by") == "ann"
    expect confirmed.text_at("replaced.access_problem.confirmed_by") == "olga"
    expect confirmed.text_at("replaced.access_problem.recorded_at").starts_with("2027-03-06")
    expect confirmed.json_at("replaced.access_request") == "null" and waiting(olga, survey) == []
    expect confirm_request(olga, survey, farms[0]).status() == 404
    expect offer_to(ann, survey) == farms[1..3]
  })
}

test "an access request ends when it's dropped, the late visit is counted or the square is replaced"
    with scenarios {
  with_server(() => {
    (olga, survey, farms) = late_in_the_season()
    bob = volunteer_for("bob", survey, farms[1..2])
    _ = report_refusal(bob, survey, farms[1])
    ann = volunteer_for("ann", survey, farms[..1])
    _ = report_refusal(ann, survey, farms[0])
    expect waiting(olga, survey) == [farms[1], farms[0]]

    expect drop_request(ann, survey, farms[1]).status() == 404
    expect drop_request(each(olga, bob), survey, farms[1]).status() == 204
    expect drop_request(olga, survey, farms[1]).status() == 404
    expect olga.get("{survey}/squares/{farms[1]}").text_at("volunteer") == "bob"

    expect report_count(ann, survey, farms[0], "late", `{}`).status() == 200
    expect waiting(olga, survey) == [] and confirm_request(olga, survey, farms[0]).status() == 404

    expect report_refusal(bob, survey, farms[1]).status() == 202
    recorded = report_refusal(olga, survey, farms[1])
    expect recorded.status() == 201 and recorded.text_at("replacement") == farms[2]
    expect recorded.json_at("replaced.access_problem.confirmed_by") == "null"
    expect waiting(olga, survey) == []
  })
}

test "access requests are listed in pages, and after the survey can be dropped but not confirmed"
    with scenarios {
  with_server(() => {
    (olga, survey, farms) = late_in_the_season()
    ann = volunteer_for("ann", survey, farms[..2])
    for code in farms[..2].reversed() { _ = report_refusal(ann, survey, code) }
    page = olga.get("{survey}/access-requests?limit=1")
    rest = olga.get("{survey}/access-requests?limit=1&from={page.text_at("next")}")
    expect column(page, "items", "square.code") == [farms[1]]
    expect column(rest, "items", "square.code") == [farms[0]] and rest.json_at("next") == "null"
    expect waiting(olga, add_survey(olga)) == []
    expect olga.get("/surveys/none/access-requests").status() == 404

    wait(5 * day)
    expect confirm_request(olga, survey, farms[0]).text_at("error") == "survey_over"
    expect drop_request(ann, survey, farms[0]).status() == 204
    expect waiting(olga, survey) == [farms[1]]
  })
}

test "an access request that's dropped and confirmed at once ends one way or the other"
    with scenarios {
  with_server(() => {
    (olga, survey, farms) = late_in_the_season()
    (ann, code) = (volunteer_for("ann", survey, farms[..1]), farms[0])
    _ = report_refusal(ann, survey, code)
    statuses = simulate(only: [], () => tasks.map_index(2, i => {
      (if i == 0 {
        drop_request(ann, survey, code)
      } else {
        confirm_request(olga, survey, code)
      }).status()
    }))

    (expected, sample) = if statuses[0] == 204 {
      ([204, 404], farms[..2])
    } else {
      ([404, 201], farms[1..3])
    }

    expect statuses.map(it => Int(it)) == expected and sample_of(olga, survey) == sample
  })
}

// This runs with a crash, a power loss or a disk fault at each write in turn.
test "whatever fails, refusals that are confirmed and recorded at once bring in one reserve each"
    with scenarios {
  set_time_limit(5m)
  with_server(() => {
    olga = log_in("olga")
    survey = add_survey(olga)
    farms = add_group(olga, survey, "farm", size: 9, target: 2)
    ann = volunteer_for("ann", survey, farms[..2])
    for code in farms[..2] { expect report_refusal(ann, survey, code).status() == 202 }
    replies = simulate(() => tasks.map_index(4, i => {
      code = farms[i % 2]
      if i < 2 { confirm_request(olga, survey, code) } else { report_refusal(olga, survey, code) }
    }))

    // What was acknowledged is kept, and what wasn't can be sent again.
    for i, reply in replies {
      status = report_refusal(olga, survey, farms[i % 2]).status()
      expect status == 409 or (status == 201 and reply.end is not :status(201))
    }

    expect offer_to(ann, survey) == farms[2..4]
  })
}

test "a square can be replaced once its late count is struck out" with scenarios {
  with_server(() => {
    (olga, s, farms) = ten_farms(just_skylark, target: 1)
    (ann, a, b) = (volunteer_for("ann", s, farms[..1]), farms[0], farms[1])
    expect report_count(ann, s, a, "early", `{"skylark":4}`, days_of(2026)).status() == 200
    expect report_count(ann, s, a, "late", `{"skylark":900}`, days_of(2026)).status() == 200
    expect report_refusal(olga, s, a).status() == 409

    expect strike(olga, s, a, "late").status() == 200
    recorded = report_refusal(olga, s, a)
    expect recorded.status() == 201 and recorded.text_at("replacement") == b
    expect report_figures(olga, s) == ["skylark 4.0000 40.0000 10"]
    expect gap_lines(olga.get("{s}/results"))
      == ["unclaimed: {b}", "late_struck: {a}", "access_problem: {a}"]
  })
}
