// Scenes in which a next season is opened on the running server.
import tasks
import server/scenarios { TestClient, becomes_true, kill, start }
import /src/main { with_server }
import ./replies { column, gap_lines, path_of, trend_figures }
import ./steps {
  add_group, add_survey, claim_square, enroll, load_group, log_in, offer_to, report_count,
  report_missed, report_refusal, set_reach, sign_up, strike, volunteer_for, waiting,
}
import ./years {
  days_of, first_season, id_of, just_skylark, next_season, olga_on, open_next, season_of, ten_farms,
}

test "an organizer opens one next season, once the late window has ended" with scenarios {
  with_server(() => {
    (in_june, s, _, _) = first_season()
    expect open_next(in_june, s, season_of(2027)).text_at("error") == "survey_not_over"

    olga = olga_on("2026-12-01")
    expect open_next(sign_up("ann"), s, season_of(2027)).status() == 403
    expect open_next(olga, "/surveys/none", season_of(2027)).status() == 404
    for (good, bad) in [("2027-04-01", "2026-06-30"), ("coot", "Skylark"), ("05-16", "05-15")] {
      expect open_next(olga, s, season_of(2027).replace(good, bad)).status() == 400
    }

    opened = open_next(olga, s, season_of(2027))
    expect opened.status() == 201 and opened.text_at("follows") == id_of(s)

    kill()
    start([])
    surveys = olga.get("/surveys")
    expect surveys.json_at("items.0") == opened.body
      and surveys.json_at("items.1.follows") == "null"
    again = open_next(olga, s, season_of(2028))
    expect again.status() == 409 and again.text_at("error") == "has_next_season"
  })
}

test "a next season may open as the last day ends everywhere, and begin the day after it"
    with scenarios {
  with_server(() => {
    (_, s, _, _) = first_season()
    at_once = season_of(2027).replace("2027-04-01", "2026-07-01")
    expect open_next(olga_on("2026-07-01", "11:59"), s, at_once).status() == 409
    expect open_next(olga_on("2026-07-01", "12:01"), s, at_once).status() == 201
  })
}

test "a survey can't be told what it follows" with scenarios {
  with_server(() => {
    (olga, s, _, _) = first_season()
    body = season_of(2027).replace(`"name"`, "\"follows\":\"{id_of(s)}\",\"name\"")
    expect olga.post("/surveys", body).status() == 400
  })
}

test "when three organizers open the next season at once, one does" with scenarios {
  with_server(() => {
    (_, s, _, _) = first_season()
    olga = olga_on("2026-12-01")
    statuses = simulate(
      only: [],
      () => tasks.map_index(3, i => open_next(olga, s, season_of(2027 + i)).status()),
    )
    expect statuses.sorted() == [201, 409, 409]
    expect column(olga.get("/surveys"), "items", "id").size == 2
  })
}

// The list of groups, and then each group's list of squares.
fn map_of(olga: TestClient, survey: Str) -> List<Text> {
  groups = olga.get("{survey}/groups")
  ids = column(groups, "items", "id")
  ids.map(id => olga.get("{survey}/groups/{id}/squares").json_at("items"))
    + [groups.json_at("items")]
}

test "every later season has the same groups, with the same squares in the same order"
    with scenarios {
  with_server(() => {
    (_, s, farms, lakes) = first_season()
    (_, t) = next_season(s, 2027)
    (olga, u) = next_season(t, 2028)
    kill()
    start([])
    expect map_of(olga, s).size == 3
    expect map_of(olga, t) == map_of(olga, s) and map_of(olga, u) == map_of(olga, s)

    page = "{u}/groups/{olga.get("{u}/groups").text_at("items.0.id")}/squares?limit=2"
    expect column(olga.get("{page}&from={olga.get(page).text_at("next")}"), "items", "square.code")
      == farms[2..4]
    expect offer_to(enroll("ann", u), u) == [farms[0], lakes[0], farms[1]]
    expect olga.get("{u}/squares/{farms[3]}").status() == 404
    expect report_refusal(olga, u, farms[0].upper_ascii()).text_at("replacement") == farms[3]
  })
}

test "only the latest season takes a new group, whose name and codes are new to the line"
    with scenarios {
  with_server(() => {
    (_, s, farms, _) = first_season()
    (olga, t) = next_season(s, 2027)
    before = map_of(olga, s)
    expect load_group(olga, s, "moor", size: 5, target: 2).text_at("error") == "has_next_season"
    moors = add_group(olga, t, "moor", size: 5, target: 2)
    expect map_of(olga, s) == before and olga.get("{s}/squares/{moors[0]}").status() == 404

    (later, u) = next_season(t, 2028)
    expect map_of(later, u) == map_of(later, t)
    expect later.get("{u}/squares/{moors[0]}").text_at("square.habitat") == "moor"
    expect load_group(later, u, "Lake", size: 1, target: 1).text_at("error") == "group_exists"

    wood = `{"region":"Fens","habitat":"wood","target":1,`
      + `"squares":[{"code":"CODE","latitude":0,"longitude":0}]}`
    for code in [farms[0], farms[29].upper_ascii(), moors[4]] {
      refused = later.post("{u}/groups", wood.replace("CODE", code))
      expect refused.status() == 409 and refused.text_at("field") == "squares.{code}"
    }

    expect later.post("{u}/groups", wood).status() == 201
  })
}

test "a replaced square stays replaced, and its reserve stays in the sample" with scenarios {
  with_server(() => {
    (in_june, s, farms, lakes) = first_season()
    _ = report_count(in_june, s, farms[2], "early", `{"skylark":1}`, days_of(2026))
    problem = report_refusal(in_june, s, farms[2]).json_at("replaced.access_problem")

    (olga, t) = next_season(s, 2027)
    replaced = olga.get("{t}/squares/{farms[2]}")
    expect replaced.json_at("access_problem") == problem and replaced.json_at("early") == "null"
    for period in ["early", "late"] {
      expect report_count(olga, t, farms[2], period, `{}`, days_of(2027)).status() == 409
      expect report_missed(olga, t, farms[2], period).status() == 409
    }

    expect report_refusal(olga, t, farms[2]).text_at("error") == "replaced"
    expect gap_lines(olga.get("{t}/results")) == [
      "no_counts: ",
      "unclaimed: {farms[0]} {farms[1]} {farms[3]}",
      "access_problem: {farms[2]}",
      "no_counts: ",
      "unclaimed: {lakes[0]}",
    ]

    before = olga.get("{s}/results").body
    expect report_refusal(olga, t, farms[1]).text_at("replacement") == farms[4]
    expect olga.get("{s}/results").body == before

    (later, u) = next_season(t, 2028)
    expect gap_lines(later.get("{u}/results"))[1..3]
      == ["unclaimed: {farms[0]} {farms[3]} {farms[4]}", "access_problem: {farms[1]} {farms[2]}"]
    expect report_count(later, u, farms[each(1, 2)], "early", `{}`, days_of(2028)).status() == 409
  })
}

// In one season, this count would be from before the refusal.
test "a square replaced in a season's last hour takes no count on the next one's first day"
    with scenarios {
  with_server(() => {
    (_, s, farms, _) = first_season()
    expect report_refusal(olga_on("2026-07-01", "11:30"), s, farms[0]).status() == 201
    olga = olga_on("2026-07-01", "12:30")
    t = open_next(olga, s, season_of(2027).replace("2027-04-01", "2026-07-01")).text_at("id")
    visit = `{"outcome":"counted","date":"2026-07-01","counts":{}}`
    for (code, status) in [(farms[0], 409), (farms[1], 200)] {
      expect olga.put("/surveys/{t}/squares/{code}/visits/early", visit).status() == status
    }
  })
}

test "setting the clock back doesn't let a square be replaced behind the next season's back"
    with scenarios {
  with_server(() => {
    (_, s, farms, _) = first_season()
    _ = next_season(s, 2027)
    expect report_refusal(olga_on("2026-06-21"), s, farms[0]).text_at("error") == "has_next_season"
  })
}

fn claims_of(volunteer: TestClient, survey: Str) -> List<Text> {
  column(volunteer.get("{survey}/claims"), "items", "square.code")
}

test "a volunteer keeps a square that they counted, and the rest starts afresh" with scenarios {
  with_server(() => {
    (in_june, s, farms, lakes) = first_season()
    [a, b, c, d, e, ..] = farms else panic("there are 30")
    _ = report_count(
      volunteer_for("dan", s, lakes[..1]),
      s,
      lakes[0],
      "late",
      `{"skylark":1}`,
      days_of(2026),
    )
    _ = report_count(volunteer_for("ann", s, [a]), s, a, "early", `{}`, days_of(2026))
    _ = volunteer_for("bob", s, [b])
    for period in ["early", "late"] { _ = report_missed(log_in("bob"), s, b, period) }
    _ = report_count(volunteer_for("cat", s, [c]), s, c, "early", `{"skylark":1}`, days_of(2026))
    expect report_refusal(in_june, s, c).status() == 201
    expect strike(in_june, s, lakes[0], "late").status() == 200
    expect report_refusal(log_in("ann"), s, a).status() == 202

    (olga, t) = next_season(s, 2027)
    (ann, bob) = (log_in("ann"), log_in("bob"))
    expect claims_of(ann, t) == [a] and ann.get("{t}/reach").status() == 404
    for field in ["early", "late", "access_request"] {
      expect ann.get("{t}/claims").json_at("items.0.{field}") == "null"
    }

    for name in ["bob", "cat", "dan"] { expect claims_of(log_in(name), t) == [] }
    expect waiting(olga, t) == [] and waiting(olga, s) == [a]
    expect set_reach(bob, t, 50).status() == 200 and offer_to(bob, t) == [lakes[0], b, d]

    expect olga.get("{t}/squares/{c}").text_at("access_problem.kind") == "refused"
    expect olga.get("{t}/squares/{c}").json_at("volunteer") == "null"
    expect report_count(olga, t, c, "early", `{}`, days_of(2027)).status() == 409
    expect gap_lines(olga.get("{t}/results")) == [
      "no_counts: ",
      "unclaimed: {b} {d}",
      "early_missed: {a}",
      "late_awaited: {a}",
      "access_problem: {c}",
      "no_counts: ",
      "unclaimed: {lakes[0]}",
    ]

    before = olga.get("{s}/results").body
    expect report_refusal(olga, t, b).text_at("replacement") == e
    expect olga.get("{s}/results").body == before

    // Ann made no count in 2027.
    (later, u) = next_season(t, 2028)
    expect gap_lines(later.get("{u}/results"))[1..3]
      == ["unclaimed: {a} {d} {e}", "access_problem: {b} {c}"]
  })
}

test "a square isn't kept for someone else's count, or by a counter who let it go" with scenarios {
  with_server(() => {
    (in_june, s, farms, _) = first_season()
    ann = volunteer_for("ann", s, farms[..2])
    for code in farms[..2] {
      _ = report_count(ann, s, code, "early", `{}`, days_of(2026))
      expect ann.delete("{s}/squares/{code}/claim").status() == 204
    }

    // What an organizer enters is the volunteer's count.
    _ = volunteer_for("bob", s, farms[..1])
    _ = volunteer_for("cat", s, farms[2..3])
    _ = report_count(in_june, s, farms[2], "late", `{}`, days_of(2026))

    (_, t) = next_season(s, 2027)
    expect ["ann", "bob", "cat"].map(name => claims_of(log_in(name), t)) == [[], [], [farms[2]]]
  })
}

test "a count entered over a strike keeps the square, and closes only that season's visit"
    with scenarios {
  with_server(() => {
    (in_june, s, farms) = ten_farms(just_skylark, target: 1)
    (a, false_count) = (farms[0], `{"skylark":900}`)
    _ = volunteer_for("ann", s, [a])
    expect report_count(log_in("ann"), s, a, "early", false_count, days_of(2026)).status() == 200
    expect strike(in_june, s, a, "early").status() == 200
    expect report_count(in_june, s, a, "early", `{"skylark":4}`, days_of(2026)).status() == 200

    (olga, t) = next_season(s, 2027, just_skylark)
    ann = log_in("ann")
    expect claims_of(ann, t) == [a]
    expect report_count(ann, t, a, "early", `{"skylark":3}`, days_of(2027)).status() == 200
    expect report_count(ann, s, a, "early", false_count, days_of(2026)).status() == 409
    expect trend_figures(olga, t) == ["skylark 4.0000 3.0000 -25.0 1 10"]
  })
}

test "a kept square is like any other claim, whatever happens in the other season" with scenarios {
  with_server(() => {
    (_, s, farms, _) = first_season()
    a = farms[0]
    _ = report_count(volunteer_for("ann", s, [a]), s, a, "early", `{"coot":1}`, days_of(2026))
    (olga, t) = next_season(s, 2027)
    (ann, bob) = (log_in("ann"), enroll("bob", t))
    expect claim_square(ann, t, a).status() == 200 and not offer_to(bob, t).has(a)

    in_s = olga.get("{s}/squares/{a}").body
    expect report_count(ann, t, a, "early", `{"coot":5}`, days_of(2027)).status() == 200
    expect olga.get("{s}/squares/{a}").body == in_s

    in_t = [olga.get("{t}/squares/{a}").body, olga.get("{t}/results").body]
    expect report_count(ann, s, a, "early", `{"coot":2}`, days_of(2026)).status() == 200
    expect report_missed(ann, s, a, "late").status() == 200
    expect strike(olga, s, a, "early").status() == 200
    expect ann.delete("{s}/squares/{a}/claim").status() == 204
    expect [olga.get("{t}/squares/{a}").body, olga.get("{t}/results").body] == in_t

    freed = if each(true, false) { ann.delete("{t}/squares/{a}/claim") } else { ann.delete("/me") }
    expect freed.status() == 204
    cat = enroll("cat", t)
    expect becomes_true(
      1m,
      () => gap_lines(olga.get("{t}/results"))[0].starts_with("unclaimed: {a} "),
    )
    expect offer_to(cat, t).has(a)
  })
}

test "a volunteer who leaves as the season opens ends up with no square in it" with scenarios {
  with_server(() => {
    (_, s, farms, _) = first_season()
    a = farms[0]
    _ = report_count(volunteer_for("ann", s, [a]), s, a, "early", `{}`, days_of(2026))
    (olga, ann) = (olga_on("2026-12-01"), log_in("ann"))
    replies = simulate(only: [], () => tasks.map_index(2, i => {
      if i == 0 { open_next(olga, s, season_of(2027)) } else { ann.delete("/me") }
    }))

    expect replies[1].status() == 204
    t = path_of(replies[0])
    expect becomes_true(
      1m,
      () => gap_lines(olga.get("{t}/results"))[1].starts_with("unclaimed: {a} "),
    )
  })
}

// This runs with a crash, a power loss or a disk fault at each write in turn.
test "whatever fails, a next season appears whole or not at all" with scenarios {
  set_time_limit(5m)
  with_server(() => {
    (in_june, s, farms, _) = first_season()
    _ = report_count(volunteer_for("ann", s, farms[..1]), s, farms[0], "early", `{}`, days_of(2026))
    _ = report_refusal(in_june, s, farms[1])
    (olga, ann) = (olga_on("2026-12-01"), log_in("ann"))
    opened = simulate(() => open_next(olga, s, season_of(2027)))

    is_there = olga.get("/surveys").int_at("items.size") == 2
    expect is_there or opened.end is not :status(201)
    expect open_next(olga, s, season_of(2027)).status() == if is_there { 409 } else { 201 }
    t = "/surveys/{olga.get("/surveys").text_at("items.0.id")}"
    expect t != s and map_of(olga, t) == map_of(olga, s) and claims_of(ann, t) == farms[..1]
  })
}

test "a national map's next season has every group and every kept square, or isn't there"
    with scenarios {
  set_time_limit(10m)
  with_server(() => {
    in_june = olga_on("2026-06-20")
    s = add_survey(in_june, season_of(2026))
    keeper = sign_up("ann")
    expect set_reach(keeper, s, 200).status() == 200

    // An offer is quicker while few squares are vacant, so each group is claimed as it's loaded.
    for number in 0..13 {
      expect load_group(in_june, s, "farm{number}", size: 20_000, target: 300).status() == 201
      for _ in 0..100 {
        for code in offer_to(keeper, s) {
          expect claim_square(keeper, s, code).status() == 200
          _ = report_count(keeper, s, code, "early", `{}`, days_of(2026))
        }
      }
    }

    olga = olga_on("2027-01-01")
    (opened, _) = tasks.all(() => open_next(olga, s, season_of(2027)), () => kill())
    start([])
    is_there = olga.get("/surveys").int_at("items.size") == 2
    expect is_there or opened.end is not :status(201)
    expect open_next(olga, s, season_of(2027)).status() == if is_there { 409 } else { 201 }

    kill()
    start([])
    results = olga.get("/surveys/{olga.get("/surveys").text_at("items.0.id")}/results")
    expect results.int_at("map_squares") == 260_000
    expect column(results, "gaps", "message")
        .count(it => it.contains("300 squares have an early visit still"))
      == 13
  })
}
