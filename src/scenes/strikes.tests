// Scenes in which an organizer strikes out a count.
import server/scenarios { day, kill, start, wait }
import /src/main { with_server }
import ./replies { column, gap_kinds_at }
import ./steps {
  add_group, add_survey, claim_square, enroll, late_in_the_season, log_in, offer_to, report_count,
  report_missed, report_refusal, strike, volunteer_for,
}

test "an organizer strikes out a false count, and the square can be counted again" with scenarios {
  with_server(() => {
    (olga, survey, farms) = late_in_the_season()
    (bob, eve) =
      (volunteer_for("bob", survey, farms[..1]), volunteer_for("eve", survey, farms[1..2]))
    (code, square, results) = (farms[1], "{survey}/squares/{farms[1]}", "{survey}/results")
    _ = report_count(bob, survey, farms[0], "late", `{"skylark":4}`)
    _ = report_count(eve, survey, code, "late", `{"skylark":900}`)
    expect olga.get(results).text_at("species.0.per_square") == "452.0000"

    expect strike(eve, survey, code, "late").status() == 403
    expect strike(olga, survey, code, "late", " ").status() == 400
    expect strike(olga, survey, code, "early").status() == 409
    struck = strike(olga, survey, code, "late")
    expect struck.status() == 200
      and struck.json_at("late")
        == `{"outcome":"struck","date":"2027-03-04","counts":{"skylark":900},`
          + `"reason":"Never went","struck_by":"olga"}`

    kill()
    start([])
    expect olga.get(results).json_at("species.0")
      == `{"name":"skylark","per_square":4.0000,"total":40.0000,"map_squares_covered":10}`
    expect gap_kinds_at(olga.get(results), code) == ["early_missed", "late_struck"]
    expect strike(olga, survey, code, "late").status() == 409
    expect report_missed(each(eve, olga), survey, code, "late").status() == 409
    expect eve.put("{square}/visits/late", struck.json_at("late")).status() == 400
    expect eve.get(square).text_at("late.reason") == "Never went"

    expect olga.delete("{square}/claim").status() == 204
    expect gap_kinds_at(olga.get(results), code) == ["unclaimed", "early_missed", "late_struck"]
    ann = enroll("ann", survey)
    expect offer_to(ann, survey) == [code]
    expect claim_square(ann, survey, code).json_at("late.reason") == "null"
    expect report_count(ann, survey, code, "late", `{}`).status() == 409
    expect report_count(olga, survey, code, "late", `{}`).status() == 200
    expect olga.get(results).text_at("species.0.per_square") == "2.0000"
    expect gap_kinds_at(olga.get(results), code) == ["early_missed"]
  })
}

test "no volunteer can undo a strike, whoever has the square" with scenarios {
  with_server(() => {
    wait(4 * day)
    olga = log_in("olga")
    survey = add_survey(olga)
    code = add_group(olga, survey, "farmland", size: 1, target: 1)[0]
    (held, results) = ("{survey}/squares/{code}/claim", "{survey}/results")
    ann = volunteer_for("ann", survey, [code])
    false_count = `{"skylark":900}`
    expect report_count(ann, survey, code, "late", false_count).status() == 200
    expect strike(olga, survey, code, "late").status() == 200
    refused = report_count(ann, survey, code, "late", false_count)
    expect refused.status() == 409 and refused.text_at("message").contains("to an organizer")

    expect olga.delete(held).status() == 204
    expect offer_to(ann, survey) == [code] and claim_square(ann, survey, code).status() == 200
    expect report_count(ann, survey, code, "late", false_count).status() == 409
    expect ann.delete(held).status() == 204
    bob = volunteer_for("bob", survey, [code])
    expect report_count(bob, survey, code, "late", false_count).status() == 409
    expect olga.get(results).json_at("species.0.per_square") == "null"
    expect gap_kinds_at(olga.get(results), code) == ["early_missed", "late_struck"]

    expect report_count(bob, survey, code, "early", `{"skylark":3}`).status() == 200
    expect report_count(olga, survey, code, "late", `{"skylark":5}`).status() == 200
    expect olga.get(results).text_at("species.0.per_square") == "4.0000"
    expect gap_kinds_at(olga.get(results), code) == []
  })
}

test "a volunteer can't correct the count that an organizer entered over a strike" with scenarios {
  with_server(() => {
    (olga, survey, farms) = late_in_the_season()
    (ann, code) = (volunteer_for("ann", survey, farms[..1]), farms[0])
    _ = report_count(ann, survey, code, "early", `{"skylark":900}`)
    _ = strike(olga, survey, code, "early")
    for birds in [5, 6] {
      expect report_count(olga, survey, code, "early", "\{\"skylark\":{birds}}").status() == 200
      expect report_count(ann, survey, code, "early", `{"skylark":900}`).status() == 409
      expect olga.get("{survey}/results").text_at("species.0.per_square") == "{birds}.0000"
    }

    // It's still her visit, so it frees its place in her offer.
    expect offer_to(ann, survey) == farms[1..2]
  })
}

test "a replaced square's count can be struck out, even when the survey is over" with scenarios {
  with_server(() => {
    (olga, survey, farms) = late_in_the_season()
    ann = volunteer_for("ann", survey, farms[..1])
    _ = report_count(ann, survey, farms[0], "early", `{"skylark":6}`)
    expect report_refusal(olga, survey, farms[0]).status() == 201
    expect olga.get("{survey}/results").text_at("species.0.per_square") == "6.0000"

    if each(false, true) { wait(5 * day) }
    expect strike(olga, survey, farms[0], "early").status() == 200
    results = olga.get("{survey}/results")
    expect results.json_at("species.0.per_square") == "null"
    expect column(results, "gaps", "kind").has("no_counts")
    expect gap_kinds_at(results, farms[0]) == ["early_struck", "access_problem"]
  })
}
