// Scenes in which organizers read a season's report.
import json
import server/scenarios { day, wait }
import /src/main { with_server }
import ./replies { column }
import ./steps {
  add_group, add_survey, confirmed_refusal, late_in_the_season, log_in, report_count, report_missed,
  report_refusal, volunteer_for,
}

test "results are weighted by the map, and spell out what they leave out" with scenarios {
  with_server(() => {
    olga = log_in("olga")
    survey = add_survey(olga)
    lakes = add_group(olga, survey, "lake", size: 10, target: 2)
    farms = add_group(olga, survey, "farm", size: 90, target: 3, latitude: 54.0)
    moors = add_group(olga, survey, "moor", size: 2, target: 2, latitude: 57.0)
    expect olga.get("{survey}/results").json_at("species.0")
      == `{"name":"skylark","per_square":null,"total":null,"map_squares_covered":0}`

    ann = volunteer_for("ann", survey, lakes[..2])
    bo = volunteer_for("bo", survey, farms[..3], latitude: 54.4)
    wait(4 * day)
    _ = report_count(ann, survey, lakes[0], "early", `{"coot":40}`)
    _ = report_count(ann, survey, lakes[0], "late", `{"coot":20}`)
    _ = report_count(ann, survey, lakes[1], "early", `{"coot":10}`)
    _ = report_missed(ann, survey, lakes[1], "late")
    _ = report_count(bo, survey, farms[0], "early", `{"skylark":3}`)
    _ = report_count(bo, survey, farms[1], "early", `{}`)
    _ = confirmed_refusal(bo, olga, survey, farms[1])
    _ = report_refusal(olga, survey, moors[0])

    // The farms average 1.5 skylarks, and the lakes 20 coots.
    results = olga.get("{survey}/results")
    expect (results.int_at("map_squares"), results.int_at("map_squares_covered")) == (102, 100)
    expect column(results, "species", "total") == ["135.0000", "200.0000"]
    expect column(results, "species", "per_square") == ["1.3500", "2.0000"]
    expect column(results, "groups", "squares_counted") == ["2", "2", "0"]
    expect column(results, "gaps", "message") == [
      "Fens, lake: 1 square has a missed late visit, which is left out of the averages.",
      "Fens, farm: 1 square has no volunteer.",
      "Fens, farm: 1 square has a missed early visit, which is left out of the averages.",
      "Fens, farm: 2 squares have a late visit still to be reported.",
      "Fens, farm: 1 square has an access problem.",
      "Fens, moor: nothing is counted, so the estimates leave out its 2 map squares.",
      "Fens, moor: the reserves have run out, so the sample is 1 short of its target.",
      "Fens, moor: 1 square has no volunteer.",
      "Fens, moor: 1 square has an access problem.",
    ]

    expect results.json_at("gaps.3.squares") == json.encode([farms[0], farms[2]][..])
    expect olga.get("{survey}/results?region=fens&habitat=Lake").text_at("species.1.per_square")
      == "20.0000"
    expect olga.get("{survey}/results?region=Fen").status() == 404
    expect ann.get("{survey}/results").status() == 403
  })
}

test "a misspelled filter is refused, and a blank one is ignored" with scenarios {
  with_server(() => {
    (olga, survey, _) = late_in_the_season()
    refused = olga.get("{survey}/results?regoin=Fens")
    expect refused.status() == 400 and refused.text_at("message").contains("regoin")
    expect column(olga.get("{survey}/results?region=Fens&habitat="), "groups", "region") == ["Fens"]
  })
}

test "a report is sent only if every parameter is one that it understands" (drawn: Text)
    with scenarios {
  with_server(() => {
    (olga, survey, _) = late_in_the_season()
    for name in [drawn, "", "Region", "region ", "?region", "habitats", "habitat{drawn}"] {
      if name is "region" | "habitat" { continue }
      for query in ["NAME=Fens", "NAME=", "region=Fens&NAME=Fens", "NAME=x&habitat=farmland"] {
        refused = olga.get("{survey}/results?{query.replace("NAME", name.percent_encode())}")
        expect refused.status() == 400 and refused.text_at("message").contains(name)
      }
    }

    for query in ["", "region", "&reg%69on=Fens&", "habitat=farmland&region="] {
      expect olga.get("{survey}/results?{query}").status() == 200
    }
  })
}

test "a visit that isn't reported is awaited until its window ends, and then missed"
    with scenarios {
  with_server(() => {
    olga = log_in("olga")
    survey = add_survey(olga)
    _ = volunteer_for("ann", survey, add_group(olga, survey, "farm", size: 1, target: 1))
    for (early, late) in [("awaited", "awaited"), ("missed", "awaited"), ("missed", "missed")] {
      expect column(olga.get("{survey}/results"), "gaps", "kind")
        == ["no_counts", "early_{early}", "late_{late}"]
      wait(5 * day)
    }
  })
}

test "a missed visit stays in the report when its volunteer lets the square go" with scenarios {
  with_server(() => {
    olga = log_in("olga")
    survey = add_survey(olga)
    code = add_group(olga, survey, "farm", size: 1, target: 1)[0]
    ann = volunteer_for("ann", survey, [code])
    _ = report_count(ann, survey, code, "early", `{"coot":2}`)
    if each(true, false) { _ = report_missed(ann, survey, code, "late") }
    wait(10 * day)
    expect column(olga.get("{survey}/results"), "gaps", "kind") == ["late_missed"]

    freed = if each(true, false) {
      ann.delete("{survey}/squares/{code}/claim")
    } else {
      ann.call("DELETE", "/me", `{"password":"ann password"}`)
    }

    expect freed.status() == 204
    wait(1m)
    expect column(olga.get("{survey}/results"), "gaps", "kind") == ["unclaimed", "late_missed"]
  })
}
