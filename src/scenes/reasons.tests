// Scenes about who can read why a visit was missed or struck out.
import server/scenarios { Reply, TestClient }
import server/two_worlds
import /src/main { with_server }
import ./steps {
  claim_square, enroll, late_in_the_season, offer_to, report_count, report_missed, report_refusal,
  strike, strike_route, visit_route, volunteer_for,
}
import ./years { open_next, season_of }

test "a square's next volunteer isn't told why the last one missed a visit" with scenarios {
  with_server(() => {
    (olga, survey, farms) = late_in_the_season()
    (code, reason) = (farms[0], "I was in hospital")
    square = "{survey}/squares/{code}"
    ann = volunteer_for("ann", survey, [code])
    expect report_missed(ann, survey, code, "early", reason).text_at("early.reason") == reason
    expect ann.get(square).text_at("early.reason") == reason
    expect ann.delete("{square}/claim").status() == 204

    bob = volunteer_for("bob", survey, [])
    hidden = `{"outcome":"missed","reason":null}`
    expect claim_square(bob, survey, code).json_at("early") == hidden
    expect bob.get(square).json_at("early") == hidden
    expect bob.get("{survey}/claims").json_at("items.0.early") == hidden
    expect report_refusal(bob, survey, code).json_at("early") == hidden
    expect report_count(bob, survey, code, "late", `{}`).json_at("early") == hidden
    expect olga.get(square).text_at("early.reason") == reason
  })
}

test "a square's next volunteer isn't told the reason that an organizer enters for the last one"
    with scenarios {
  with_server(() => {
    (olga, survey, farms) = late_in_the_season()
    (code, reason) = (farms[0], "Ann was in hospital")
    square = "{survey}/squares/{code}"
    expect volunteer_for("ann", survey, [code]).delete("{square}/claim").status() == 204
    bob = volunteer_for("bob", survey, [code])
    expect report_missed(olga, survey, code, "early", reason).status() == 200

    hidden = `{"outcome":"missed","reason":null}`
    expect bob.get(square).json_at("early") == hidden
    expect bob.get("{survey}/claims").json_at("items.0.early") == hidden
    expect olga.get(square).text_at("early.reason") == reason

    expect report_missed(bob, survey, code, "late", "Fog").status() == 200
    for reader in [bob, olga] { expect reader.get(square).text_at("late.reason") == "Fog" }
  })
}

test "an organizer who is dismissed can't read the reasons that they entered" with scenarios {
  with_server(() => {
    (olga, survey, farms) = late_in_the_season()
    (code, square) = (farms[0], "{survey}/squares/{farms[0]}")
    cy = volunteer_for("cy", survey, farms[..each(0, 1)])
    _ = olga.put("/organizers/cy", "")
    expect report_missed(cy, survey, code, "early", "Ill").text_at("early.reason") == "Ill"
    _ = olga.delete("/organizers/cy")
    expect claim_square(cy, survey, code).json_at("early.reason") == "null"
    expect olga.get(square).text_at("early.reason") == "Ill"
  })
}

test "a reason that an organizer enters isn't the volunteer's, even if it rewords their own"
    with scenarios {
  with_server(() => {
    (olga, survey, farms) = late_in_the_season()
    (code, square) = (farms[0], "{survey}/squares/{farms[0]}")
    ann = volunteer_for("ann", survey, [code])
    if each(false, true) { _ = report_missed(ann, survey, code, "early", "I was ill") }
    for reason in ["Ann was ill", "Ann was in hospital"] {
      expect report_missed(olga, survey, code, "early", reason).text_at("early.reason") == reason
      expect ann.get(square).json_at("early.reason") == "null"
    }

    _ = ann.delete("{square}/claim")
    bob = volunteer_for("bob", survey, [code])
    expect report_missed(olga, survey, code, "early", "Ann broke her leg").status() == 200
    expect bob.get(square).json_at("early.reason") == "null"
    expect report_missed(bob, survey, code, "early", "Too late").text_at("early.reason")
      == "Too late"

    _ = bob.delete("{square}/claim")
    expect claim_square(ann, survey, code).json_at("early.reason") == "null"
  })
}

fn give_reason(author: TestClient, survey: Str, code: Str, is_struck: Bool, reason: Str) -> Reply {
  if is_struck { return strike(author, survey, code, "early", reason) }
  report_missed(author, survey, code, "early", reason)
}

// Ann's visit is missed or struck out, for one reason in one world and another in the other. Bob
// then has her square, and tries every route.
test "no other volunteer can tell what the reason on Ann's visit is" with scenarios {
  set_time_limit(5m)
  is_struck = each(false, true)
  two_worlds.run(
    with_server,
    worlds => {
      (olga, survey, farms) = late_in_the_season()
      code = farms[0]
      (ann, bob) = (volunteer_for("ann", survey, [code]), enroll("bob", survey))
      if is_struck { _ = report_count(ann, survey, code, "early", `{}`) }
      author = if is_struck { olga } else { ann }
      _ = worlds.secretly_either(
        owner: ann,
        outsiders: [bob],
        () => give_reason(author, survey, code, is_struck, "In hospital"),
        () => give_reason(author, survey, code, is_struck, "In bed"),
      )

      expect ann.get("{survey}/squares/{code}").text_at("early.reason").starts_with("In ")
      expect olga.delete("{survey}/squares/{code}/claim").status() == 204
      _ = offer_to(bob, survey)
      expect claim_square(bob, survey, code).status() == 200
      expect report_missed(bob, survey, code, "late").status() == 200
      expect strike(bob, survey, code, "early").status() == 403
    },
    except: [visit_route, strike_route],
  )
}

test "no volunteer can tell an organizer's reason for a missed visit, whenever it's entered"
    with scenarios {
  set_time_limit(5m)
  is_bobs_already = each(false, true)
  two_worlds.run(
    with_server,
    worlds => {
      (olga, survey, farms) = late_in_the_season()
      code = farms[0]
      bob = volunteer_for("bob", survey, if is_bobs_already { farms[..1] } else { [] })
      _ = worlds.secretly_either(
        owner: olga,
        outsiders: [bob],
        () => report_missed(olga, survey, code, "early", "In hospital"),
        () => report_missed(olga, survey, code, "early", "In bed"),
      )

      expect claim_square(bob, survey, code).status() == 200
      expect report_missed(bob, survey, code, "late").status() == 200
      expect open_next(bob, survey, season_of(2028)).status() == 403
    },
    except: [visit_route, strike_route],
  )
}
