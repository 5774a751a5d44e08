// Scenes in which members log out and leave.
import server/scenarios { becomes_true, day, stored_rows, wait }
import /src/main { with_server }
import ./replies { column }
import ./steps {
  add_group, add_survey, claim_square, confirmed_refusal, enroll, load_group, log_in, offer_to,
  report_count, sign_up, volunteer_for,
}

test "logging out ends that session, and no other" with scenarios {
  with_server(() => {
    _ = sign_up("ann")
    (phone, laptop) = (log_in("ann"), log_in("ann"))
    expect phone.post("/logout", "").status() == 204
    expect phone.get("/surveys").status() == 401 and laptop.get("/surveys").status() == 200
  })
}

test "an old session needs the password to delete the account" with scenarios {
  with_server(() => {
    ann = sign_up("ann")
    wait(day)
    expect ann.delete("/me").status() == 403
    expect ann.call("DELETE", "/me", `{"password":"ann password"}`).status() == 204
  })
}

test "a member who leaves takes their offer and their name, but not their counts or refusals"
    with scenarios {
  with_server(() => {
    olga = log_in("olga")
    survey = add_survey(olga)
    farms = add_group(olga, survey, "farm", size: 4, target: 2)
    ann = volunteer_for("ann", survey, farms[..2])
    _ = report_count(ann, survey, farms[0], "early", `{"coot":3}`)
    _ = confirmed_refusal(ann, olga, survey, farms[1])
    expect stored_rows("offers").size == 1
    expect ann.delete("/me").status() == 204
    expect becomes_true(1m, () => stored_rows("offers").is_empty())

    refused = olga.get("{survey}/squares/{farms[1]}")
    expect refused.json_at("volunteer") == "null"
      and refused.json_at("access_problem.recorded_by") == "null"
    expect olga.get("{survey}/results").text_at("species.1.total") == "12.0000"

    // Someone who takes the name doesn't get the count with it.
    newcomer = volunteer_for("ann", survey, farms[..1])
    expect offer_to(newcomer, survey) == [farms[0], farms[2]]
    expect report_count(newcomer, survey, farms[0], "early", `{}`).status() == 403
  })
}

// Freeing them takes several changes, and this runs with a crash or a disk fault at each in turn.
test "whatever fails, all of a busy volunteer's squares are freed when they leave" with scenarios {
  set_time_limit(5m)
  with_server(() => {
    olga = log_in("olga")
    survey = add_survey(olga)
    _ = load_group(olga, survey, "farm", size: 102, target: 102)
    ann = enroll("ann", survey)
    for _ in 0..34 {
      for code in offer_to(ann, survey) {
        _ = claim_square(ann, survey, code)
        expect report_count(ann, survey, code, "early", `{"coot":1}`).status() == 200
      }
    }

    left = simulate(() => {
      reply = ann.delete("/me")
      wait(1s)
      reply
    })

    if left.end is not :status(204) { _ = ann.delete("/me") }
    expect becomes_true(1h, () => {
      column(olga.get("{survey}/results"), "gaps", "message")
        == ["Fens, farm: 102 squares have no volunteer."]
    })

    expect stored_rows("reaches").is_empty() and stored_rows("offers").is_empty()
    expect olga.get("{survey}/results").text_at("species.1.total") == "102.0000"
  })
}
