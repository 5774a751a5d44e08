// Scenes in which squares are claimed and released.
import tasks
import server/scenarios { becomes_true }
import /src/main { with_server }
import ./replies { column }
import ./steps { add_group, add_survey, claim_square, enroll, log_in, offer_to, sign_up }

test "a volunteer claims only from their offer, and releasing wins no new squares" with scenarios {
  with_server(() => {
    olga = log_in("olga")
    survey = add_survey(olga)
    farms = add_group(olga, survey, "farm", size: 9, target: 5)
    ann = enroll("ann", survey)
    expect offer_to(ann, survey) == farms[..3]
    for code in [farms[3], farms[8], "nowhere"] {
      expect claim_square(ann, survey, code).status() == 404
    }

    for _ in 0..2 {
      expect claim_square(ann, survey, farms[1]).text_at("volunteer") == "ann"
    }

    expect column(ann.post("{survey}/offer", ""), "squares", "is_claimed")
      == ["false", "true", "false"]
    expect column(ann.get("{survey}/claims"), "items", "square.code") == [farms[1]]
    expect olga.get("{survey}/squares/{farms[1]}").text_at("volunteer") == "ann"
    expect sign_up("bo").get("{survey}/squares/{farms[1]}").status() == 404

    expect ann.delete("{survey}/squares/{farms[1]}/claim").status() == 204
    expect offer_to(ann, survey) == farms[..3]
  })
}

test "when three volunteers claim a square at once, one gets it" with scenarios {
  with_server(() => {
    olga = log_in("olga")
    survey = add_survey(olga)
    code = add_group(olga, survey, "farm", size: 2, target: 1)[0]
    volunteers = ["ann", "bo", "cy"].map(name => enroll(name, survey))
    for volunteer in volunteers { expect offer_to(volunteer, survey) == [code] }

    statuses = simulate(
      only: [],
      () => tasks.map_index(3, i => claim_square(volunteers[i], survey, code).status()),
    )
    expect statuses.sorted() == [200, 409, 409]
    for i, status in statuses {
      expect volunteers[i].get("{survey}/claims").int_at("items.size")
        == if status == 200 { 1 } else { 0 }
    }
  })
}

test "a square is offered again if an organizer frees it, or its volunteer leaves" with scenarios {
  with_server(() => {
    olga = log_in("olga")
    survey = add_survey(olga)
    code = add_group(olga, survey, "farm", size: 2, target: 1)[0]
    (ann, bo) = (enroll("ann", survey), enroll("bo", survey))
    _ = offer_to(ann, survey)
    _ = claim_square(ann, survey, code)
    expect offer_to(bo, survey) == []
    expect bo.delete("{survey}/squares/{code}/claim").status() == 404

    freed = if each(true, false) {
      olga.delete("{survey}/squares/{code}/claim")
    } else {
      ann.delete("/me")
    }

    expect freed.status() == 204
    expect becomes_true(1m, () => offer_to(bo, survey) == [code])
  })
}
