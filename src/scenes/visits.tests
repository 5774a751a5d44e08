// Scenes in which visits are reported and corrected.
import server/scenarios { day, wait }
import /src/main { with_server }
import ./steps {
  add_group, add_survey, log_in, report_count, report_missed, sign_up, volunteer_for,
}
import ./years { just_skylark, ten_farms }

test "a count needs its square's volunteer, a past day in the window, and listed species"
    with scenarios {
  with_server(() => {
    olga = log_in("olga")
    survey = add_survey(olga)
    code = add_group(olga, survey, "farm", size: 2, target: 1)[0]
    ann = volunteer_for("ann", survey, [code])
    expect report_count(sign_up("bo"), survey, code, "early", `{}`).status() == 404
    expect report_count(ann, survey, code, "middle", `{}`).status() == 404
    expect report_count(ann, survey, code, "late", `{}`).text_at("error") == "future_date"
    expect report_count(ann, survey, code, "early", `{"dodo":1}`).text_at("field") == "counts.dodo"
    for counts in [`{"coot":-1}`, `{"coot":1000001}`, `{"coot":1,"coot":2}`, "null"] {
      expect report_count(ann, survey, code, "early", counts).status() == 400
    }

    early = "{survey}/squares/{code}/visits/early"
    expect ann.put(early, `{"outcome":"counted","date":"2027-02-28"}`).status() == 400
    wait(4 * day)
    for (date, status) in [("02-19", 400), ("02-20", 200), ("03-03", 200), ("03-04", 400)] {
      body = `{"outcome":"counted","date":"2027-DAY","counts":{}}`.replace("DAY", date)
      expect ann.put(early, body).status() == status
    }
  })
}

test "a count can be corrected, but not taken back or changed by the next volunteer"
    with scenarios {
  with_server(() => {
    olga = log_in("olga")
    survey = add_survey(olga)
    code = add_group(olga, survey, "farm", size: 2, target: 1)[0]
    ann = volunteer_for("ann", survey, [code])
    expect report_missed(ann, survey, code, "early").text_at("early.outcome") == "missed"
    expect report_count(ann, survey, code, "early", `{}`).text_at("early.outcome") == "counted"
    expect report_missed(each(ann, olga), survey, code, "early").text_at("error")
      == "already_counted"
    expect report_count(olga, survey, code, "early", `{"coot":1}`).status() == 200
    expect report_count(ann, survey, code, "early", `{"coot":2}`).status() == 200

    _ = ann.delete("{survey}/squares/{code}/claim")
    bo = volunteer_for("bo", survey, [code])
    expect report_count(bo, survey, code, "early", `{}`).status() == 403
    expect bo.get("{survey}/squares/{code}").int_at("early.counts.coot") == 2
  })
}

test "the reason for a missed visit has at most 2,000 bytes" with scenarios {
  with_server(() => {
    (_, s, farms) = ten_farms(just_skylark, target: 1)
    (ann, a) = (volunteer_for("ann", s, farms[..1]), farms[0])
    longest = "\u{E9}".repeat(1_000)
    expect report_missed(ann, s, a, "early", longest).status() == 200
    expect report_missed(ann, s, a, "early", "{longest}a").status() == 400
    expect ann.get("{s}/squares/{a}").text_at("early.reason") == longest
  })
}
