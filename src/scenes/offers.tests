// Scenes in which volunteers ask for an offer.
import tasks
import server/scenarios { day, kill, start, wait }
import /src/main { with_server }
import ./replies { column }
import ./steps {
  add_group, add_survey, claim_square, enroll, log_in, offer_to, report_count, report_missed,
  set_reach, sign_up, volunteer_for,
}

test "an offer has only sample squares within reach, and is the same every time" with scenarios {
  with_server(() => {
    olga = log_in("olga")
    survey = add_survey(olga)
    farms = add_group(olga, survey, "farm", size: 20, target: 5)
    _ = add_group(olga, survey, "moor", size: 20, target: 5, latitude: 57.0)
    expect sign_up("bo").post("{survey}/offer", "").text_at("error") == "no_reach"

    ann = enroll("ann", survey)
    expect offer_to(ann, survey) == farms[..3]

    _ = add_group(olga, survey, "lake", size: 20, target: 5)
    expect set_reach(ann, survey, 1_000).status() == 200
    kill()
    start([])
    wait(day)
    expect offer_to(ann, survey) == farms[..3]
  })
}

test "an offer lets its volunteer only widen their reach, until an organizer withdraws it"
    with scenarios {
  with_server(() => {
    olga = log_in("olga")
    survey = add_survey(olga)
    farms = add_group(olga, survey, "farm", size: 9, target: 2)
    moors = add_group(olga, survey, "moor", size: 9, target: 1, latitude: 57.0)
    ann = enroll("ann", survey, latitude: 53.0)
    expect offer_to(ann, survey) == []
    expect set_reach(ann, survey, 50).text_at("error") == "reach_is_fixed"
    expect set_reach(ann, survey, 49, latitude: 53.0).text_at("error") == "reach_is_fixed"
    expect set_reach(ann, survey, 120, latitude: 53.0).status() == 200
    expect offer_to(ann, survey) == farms[..2]

    expect ann.delete("{survey}/offers/ann").status() == 403
    expect olga.delete("{survey}/offers/ann").status() == 204
    expect set_reach(ann, survey, 10, latitude: 57.0).status() == 200
    expect offer_to(ann, survey) == moors[..1]
  })
}

test "a volunteer who moves while asking ends up with an offer within their reach" with scenarios {
  with_server(() => {
    olga = log_in("olga")
    survey = add_survey(olga)
    farms = add_group(olga, survey, "farm", size: 2, target: 1)
    moors = add_group(olga, survey, "moor", size: 2, target: 1, latitude: 57.0)
    ann = enroll("ann", survey)
    replies = simulate(only: [], () => tasks.map_index(2, i => {
      if i == 0 { ann.post("{survey}/offer", "") } else { set_reach(ann, survey, 50, 57.0) }
    }))

    (status, latitude, offer) = if replies[1].status() == 200 {
      (200, 57, moors[..1])
    } else {
      (409, 52, farms[..1])
    }

    expect replies[1].status() == status
      and ann.get("{survey}/reach").int_at("latitude") == latitude
    expect column(replies[0], "squares", "square.code") == offer and offer_to(ann, survey) == offer
  })
}

test "an offer says how far each square is, and its code works in either case" with scenarios {
  with_server(() => {
    olga = log_in("olga")
    survey = add_survey(olga)
    _ = add_group(olga, survey, "farm", size: 1, target: 1, latitude: 52.2)
    ann = enroll("ann", survey)
    expect ann.post("{survey}/offer", "").json_at("squares.0.distance_km") == "22.2"
    expect claim_square(ann, survey, "FARM-0").text_at("square.code") == "farm-0"
  })
}

test "once a lake is picked, the next volunteer is offered farmland" with scenarios {
  with_server(() => {
    olga = log_in("olga")
    survey = add_survey(olga)
    lakes = add_group(olga, survey, "lake", size: 9, target: 4)
    farms = add_group(olga, survey, "farm", size: 9, target: 4, latitude: 52.3)
    (ann, bo) = (enroll("ann", survey), enroll("bo", survey))
    expect offer_to(ann, survey) == [lakes[0], farms[0], lakes[1]]
    expect claim_square(ann, survey, lakes[0]).status() == 200
    expect offer_to(bo, survey) == farms[..3]

    // Only the square that Bo takes leaves Ann's offer.
    expect claim_square(bo, survey, farms[0]).status() == 200
    expect offer_to(ann, survey) == [lakes[0], lakes[1], farms[1]]
  })
}

test "a count frees a place in the offer, and a missed visit doesn't" with scenarios {
  with_server(() => {
    olga = log_in("olga")
    survey = add_survey(olga)
    farms = add_group(olga, survey, "farm", size: 9, target: 5)
    ann = volunteer_for("ann", survey, farms[..1])
    _ = report_missed(ann, survey, farms[0], "early")
    expect offer_to(ann, survey) == farms[..3]

    wait(4 * day)
    _ = report_count(ann, survey, farms[0], "late", `{}`)
    _ = ann.delete("{survey}/squares/{farms[0]}/claim")
    expect offer_to(ann, survey) == farms[1..4]
  })
}

test "when the survey is over, reports still come in but nothing is offered or claimed"
    with scenarios {
  with_server(() => {
    olga = log_in("olga")
    survey = add_survey(olga)
    farms = add_group(olga, survey, "farm", size: 2, target: 2)
    ann = volunteer_for("ann", survey, farms[..1])
    wait(9 * day)
    expect ann.post("{survey}/offer", "").text_at("error") == "survey_over"
    expect claim_square(ann, survey, farms[1]).text_at("error") == "survey_over"
    expect report_count(ann, survey, farms[0], "late", `{}`).status() == 200
    expect ann.delete("{survey}/squares/{farms[0]}/claim").status() == 204
  })
}
