// Scenes in which a survey is corrected on the running server.
import json
import tasks
import server/scenarios { TestClient, anonymous, kill, start }
import /src/main { with_server }
import ./replies { column, gap_lines, gaps_in, path_of, report_figures }
import ./steps {
  add_group, add_survey, log_in, offer_to, report_count, report_missed, report_refusal, strike,
  volunteer_for,
}
import ./years {
  days_of, id_of, just_skylark, next_season, olga_on, open_next, season_of, ten_farms,
}

// Sets up 2026 with 30 farms and a target of 3, and has Ann claim the first. It's then 1 March.
// Returns the survey, and the farms in their order.
fn set_up() -> (Text, List<Text>) {
  olga = olga_on("2026-03-01")
  survey = add_survey(olga, named("Breding birds"))
  farms = add_group(olga, survey, "farmland", size: 30, target: 3)
  _ = volunteer_for("ann", survey, farms[..1])
  (survey, farms)
}

fn named(name: Str) -> Text { season_of(2026).replace(`"2026"`, "\"{name}\"") }

fn olga_and_ann_on(date: Str) -> (TestClient, TestClient) { (olga_on(date), log_in("ann")) }

// What can be read of a season, other than the survey itself.
fn records_of(olga: TestClient, ann: TestClient, survey: Str) -> List<Text> {
  group = olga.get("{survey}/groups").text_at("items.0.id")
  [
    olga.get("{survey}/groups").body,
    olga.get("{survey}/groups/{group}/squares").body,
    olga.get("{survey}/access-requests").body,
    olga.get("{survey}/results").body,
    ann.get("{survey}/reach").body,
    ann.get("{survey}/claims").body,
    ann.post("{survey}/offer", "").body,
  ]
}

test "correcting a survey's name changes nothing else, and outlasts a restart" with scenarios {
  with_server(() => {
    (s, farms) = set_up()
    (olga, ann) = olga_and_ann_on("2026-04-10")
    expect report_count(ann, s, farms[0], "early", `{"skylark":4}`, days_of(2026)).status() == 200
    expect report_refusal(ann, s, farms[0]).status() == 202
    before = records_of(olga, ann, s)

    corrected = olga.put(s, named("Breeding birds"))
    expect corrected.status() == 200 and corrected.text_at("name") == "Breeding birds"
    expect corrected.text_at("id") == id_of(s) and corrected.json_at("follows") == "null"
    again = olga.put(s, named("Breeding birds"))
    expect again.status() == 200 and again.body == corrected.body

    kill()
    start([])
    expect olga.get("/surveys").json_at("items") == "[{corrected.body}]"
    expect column(ann.get("{s}/claims"), "items", "square.code") == farms[..1]
    expect records_of(olga, ann, s) == before
  })
}

test "a correction needs an organizer, a known survey, and what a new survey needs" with scenarios {
  with_server(() => {
    (s, _) = set_up()
    (olga, ann) = olga_and_ann_on("2026-03-02")
    (before, body) = (olga.get("/surveys").body, named("Breeding birds"))
    expect ann.put(s, body).status() == 403 and anonymous().put(s, body).status() == 401
    expect olga.put("/surveys/none", body).status() == 404
    for (good, bad) in [
      (`"skylark","coot"`, ""),
      ("skylark", "Coot"),
      ("05-15", "05-16"),
      (`"name"`, `"follows":"other","name"`),
    ] {
      expect olga.put(s, body.replace(good, bad)).status() == 400
    }

    expect olga.get("/surveys").body == before
  })
}

test "a correction with several faults is refused for the first that's checked" with scenarios {
  with_server(() => {
    (_, s, farms) = ten_farms(just_skylark, target: 1)
    (olga, t) = next_season(s, 2027, just_skylark)
    for (survey, year) in [(s, 2026), (t, 2027)] {
      counted = report_count(olga, survey, farms[0], "early", `{"skylark":4}`, days_of(year))
      expect counted.status() == 200
    }

    for (survey, body, status, code) in [
      (Text("/surveys/none"), season_of(2027, `["coot","Coot"]`), 400, "repeated_species"),
      (s, season_of(2026, `["coot"]`), 409, "has_next_season"),
      (t, season_of(2026, `["coot"]`), 400, "seasons_overlap"),
      (t, season_of(2027, `["coot"]`), 409, "species_counted"),
    ] {
      refused = olga.put(survey, body)
      expect refused.status() == status and refused.text_at("error") == code
    }
  })
}

test "counts and the report go by the corrected list of species" with scenarios {
  with_server(() => {
    (s, farms) = set_up()
    expect log_in("olga").put(s, season_of(2026, `["wren","skylark"]`)).status() == 200
    (olga, ann) = olga_and_ann_on("2026-04-10")
    expect report_count(ann, s, farms[0], "early", `{"coot":1}`, days_of(2026)).status() == 400
    expect report_count(ann, s, farms[0], "early", `{"wren":2}`, days_of(2026)).status() == 200
    expect report_figures(olga, s) == ["wren 2.0000 60.0000 30", "skylark 0.0000 0.0000 30"]
  })
}

test "each species keeps its counts when the list is reordered" with scenarios {
  with_server(() => {
    (s, farms) = set_up()
    (olga, ann) = olga_and_ann_on("2026-04-10")
    _ = report_count(ann, s, farms[0], "early", `{"skylark":4,"coot":1}`, days_of(2026))
    expect olga.put(s, season_of(2026, `["coot","skylark"]`)).status() == 200
    expect report_figures(olga, s) == ["coot 1.0000 30.0000 30", "skylark 4.0000 120.0000 30"]
  })
}

test "a species that has been counted can't be dropped or renamed until its count is struck out"
    with scenarios {
  with_server(() => {
    (s, farms) = set_up()
    (olga, ann) = olga_and_ann_on("2026-06-20")
    period = each("early", "late")
    _ = report_count(ann, s, farms[0], "early", `{"skylark":4,"coot":0}`, days_of(2026))

    // A count from before a refusal is in the averages too.
    if each(false, true) { _ = report_refusal(olga, s, farms[2]) }
    _ = report_count(olga, s, farms[2], period, `{"coot":1}`, days_of(2026))
    before = (olga.get("/surveys").body, records_of(olga, ann, s))
    for species in [`["skylark"]`, `["Skylark"]`, `["skylark","common coot"]`] {
      refused = olga.put(s, season_of(2026, species))
      expect refused.status() == 409 and refused.text_at("error") == "species_counted"
      expect refused.text_at("field") == "species.coot"
      expect (olga.get("/surveys").body, records_of(olga, ann, s)) == before
    }

    expect strike(olga, s, farms[2], period).status() == 200
    expect olga.put(s, season_of(2026, `["skylark"]`)).status() == 200
    expect report_figures(olga, s) == ["skylark 4.0000 120.0000 30"]
    expect olga.get("{s}/squares/{farms[2]}").int_at("{period}.counts.coot") == 1
  })
}

test "a misspelled bird can be dropped once its counts are entered under the right name"
    with scenarios {
  with_server(() => {
    (s, farms) = set_up()
    (olga, ann) = olga_and_ann_on("2026-04-10")
    expect olga.put(s, season_of(2026, `["skylrak","coot"]`)).status() == 200
    expect report_count(ann, s, farms[0], "early", `{"skylrak":4}`, days_of(2026)).status() == 200
    mended = season_of(2026, `["skylark","coot"]`)
    expect olga.put(s, mended).status() == 409
    expect olga.put(s, season_of(2026, `["skylrak","skylark","coot"]`)).status() == 200
    expect report_figures(olga, s)
      == ["skylrak 4.0000 120.0000 30", "skylark null null 0", "coot 0.0000 0.0000 30"]

    expect report_count(olga, s, farms[0], "early", `{"skylark":4}`, days_of(2026)).status() == 200
    expect olga.put(s, mended).status() == 200
    expect report_figures(olga, s) == ["skylark 4.0000 120.0000 30", "coot 0.0000 0.0000 30"]
    expect gaps_in(olga.get("{s}/results")).all(gap => gap.kind != "species_unlisted")
  })
}

test "a count in the season before doesn't keep a species on this one's list" with scenarios {
  with_server(() => {
    (s, farms) = set_up()
    (olga, t) = next_season(s, 2027)
    _ = report_count(olga, s, farms[0], "early", `{"coot":1}`, days_of(2026))
    expect olga.put(t, season_of(2027, `["wren","skylark"]`)).status() == 200
    expect column(olga.get("{t}/trend"), "species", "name") == ["wren", "skylark"]
    expect report_figures(olga, s)[1] == "coot 1.0000 30.0000 30"
  })
}

const capitalized = `["Skylark","Coot"]`

test "when only a name's case changes, its counts follow, and the trend stays flat" with scenarios {
  with_server(() => {
    (s, farms) = set_up()
    _ = report_count(olga_on("2026-04-10"), s, farms[0], "early", `{"skylark":4}`, days_of(2026))
    (olga, t) = next_season(s, 2027)
    (ann, square) = (log_in("ann"), "{t}/squares/{farms[0]}")
    _ = report_count(ann, t, farms[0], "early", `{"skylark":4,"coot":0}`, days_of(2027))
    _ = report_missed(ann, t, farms[0], "late")
    expect report_refusal(ann, t, farms[0]).status() == 202
    for period in ["early", "late"] {
      _ = report_count(olga, t, farms[1], period, `{"coot":2}`, days_of(2027))
    }

    struck = strike(olga, t, farms[1], "early").json_at("early")
    (record, last_year) = (ann.get(square).body, olga.get("{s}/results").body)

    expect olga.put(t, season_of(2027, capitalized)).status() == 200
    expect report_figures(olga, t) == ["Skylark 2.0000 60.0000 30", "Coot 1.0000 30.0000 30"]
    expect olga.get("{t}/trend").json_at("species.0")
      == `{"name":"Skylark","before":4.0000,"after":4.0000,"change_percent":0.0,`
        + `"squares_found":1,"map_squares_covered":30}`
    expect ann.get(square).body == record.replace("skylark", "Skylark").replace("coot", "Coot")
    expect olga.get("{t}/squares/{farms[1]}").json_at("early") == struck
    expect olga.get("{s}/results").body == last_year

    // It's still Ann's count.
    expect report_count(ann, t, farms[0], "early", `{"skylark":5}`, days_of(2027)).status() == 400
    expect report_count(ann, t, farms[0], "early", `{"Skylark":5}`, days_of(2027)).status() == 200
  })
}

test "a species' counts follow it when only the way its accent is typed changes" with scenarios {
  with_server(() => {
    (composed, decomposed) = ("gr\u{E8}be", "gre\u{300}be")
    (olga, s, farms) = ten_farms("[\"{composed}\"]", target: 1)
    counts = json.object().put(composed, 4).finish()
    expect report_count(olga, s, farms[0], "early", counts, days_of(2026)).status() == 200

    expect olga.put(s, season_of(2026, "[\"{decomposed}\"]")).status() == 200
    expect olga.get("{s}/squares/{farms[0]}").json_at("early.counts") == "\{\"{decomposed}\":4}"
    expect report_figures(olga, s) == ["{decomposed} 4.0000 40.0000 10"]
    expect gaps_in(olga.get("{s}/results")).all(gap => gap.kind != "species_unlisted")

    refused = olga.put(s, season_of(2026, "[\"{composed}\",\"{decomposed}\"]"))
    expect refused.status() == 400 and refused.text_at("error") == "repeated_species"
  })
}

// This runs with a crash, a power loss or a disk fault at each write in turn.
test "whatever fails, the list and its counts are respelled together or not at all" with scenarios {
  set_time_limit(5m)
  with_server(() => {
    (s, farms) = set_up()
    olga = olga_on("2026-04-10")
    for code in farms[..2] {
      _ = report_count(olga, s, code, "early", `{"skylark":4}`, days_of(2026))
    }

    corrected = simulate(() => olga.put(s, season_of(2026, capitalized)))

    name = olga.get("/surveys").text_at("items.0.species.0")
    expect name == "Skylark" or corrected.end is not :status(200)
    expect report_figures(olga, s)[0] == "{name} 4.0000 120.0000 30"
  })
}

test "when a species is counted and dropped at once, one of the two is refused" with scenarios {
  with_server(() => {
    (s, farms) = set_up()
    (olga, ann) = olga_and_ann_on("2026-04-10")
    (counted, dropped) = simulate(
      only: [],
      () => tasks.all(
        () => report_count(ann, s, farms[0], "early", `{"coot":1}`, days_of(2026)).status(),
        () => olga.put(s, season_of(2026, `["skylark"]`)).status(),
      ),
    )

    figures = report_figures(olga, s)
    expect (counted == 200 and dropped == 409 and figures.has("coot 1.0000 30.0000 30"))
      or (counted == 400 and dropped == 200 and figures == ["skylark null null 0"])
  })
}

fn extended() -> Text { season_of(2026).replace("06-30", "07-15") }

const july_count = `{"outcome":"counted","date":"2026-07-04","counts":{"skylark":4}}`

test "extending the late window opens a survey that had ended" with scenarios {
  with_server(() => {
    (s, farms) = set_up()
    [a, b, c, ..] = farms else panic("there are 30")
    (olga, ann) = olga_and_ann_on("2026-07-05")
    _ = report_count(ann, s, a, "early", `{}`, days_of(2026))
    expect ann.post("{s}/offer", "").status() == 409
    expect gap_lines(olga.get("{s}/results")) == ["unclaimed: {b} {c}", "late_missed: {a}"]

    expect olga.put(s, extended()).status() == 200
    expect gap_lines(olga.get("{s}/results")) == ["unclaimed: {b} {c}", "late_awaited: {a}"]
    expect offer_to(ann, s) == [b, c]
    expect open_next(olga, s, season_of(2027)).status() == 409
    expect ann.put("{s}/squares/{a}/visits/late", july_count).status() == 200
  })
}

test "shortening a window may end the survey, but leaves its counts in the averages"
    with scenarios {
  with_server(() => {
    (s, farms) = set_up()
    (olga, ann) = olga_and_ann_on("2026-07-05")
    late_visit = "{s}/squares/{farms[0]}/visits/late"
    _ = olga.put(s, extended())
    _ = ann.put(late_visit, july_count)
    expect olga.put(s, season_of(2026)).status() == 200
    expect ann.post("{s}/offer", "").text_at("error") == "survey_over"
    expect ann.put(late_visit, july_count).text_at("error") == "outside_window"
    expect report_figures(olga, s)[0] == "skylark 4.0000 120.0000 30"
  })
}

test "a next season that was opened for the wrong year can be put right" with scenarios {
  with_server(() => {
    (s, farms) = set_up()
    in_december = olga_on("2026-12-01")
    _ = report_count(log_in("ann"), s, farms[0], "early", `{"skylark":4}`, days_of(2026))
    t = path_of(open_next(in_december, s, season_of(2072)))
    before = in_december.get("/surveys").body
    expect in_december.put(s, named("Breeding birds")).status() == 409
    expect in_december.put(t, season_of(2027).replace("2027-04-01", "2026-06-30")).status() == 400
    expect in_december.get("/surveys").body == before

    expect in_december.put(t, season_of(2027).replace("2027-04-01", "2026-07-01")).status() == 200
    corrected = in_december.put(t, season_of(2027))
    expect corrected.status() == 200 and corrected.text_at("follows") == id_of(s)

    (olga, ann) = olga_and_ann_on("2027-04-10")
    expect report_count(ann, t, farms[0], "early", `{"skylark":3}`, days_of(2027))
        .text_at("volunteer")
      == "ann"
    expect olga.get("{t}/trend").json_at("species.0")
      == `{"name":"skylark","before":4.0000,"after":3.0000,"change_percent":-25.0,`
        + `"squares_found":1,"map_squares_covered":30}`
  })
}

test "when a season is extended as its next one opens, the two don't overlap" with scenarios {
  with_server(() => {
    (s, _) = set_up()
    olga = olga_on("2026-12-01")
    from_july = season_of(2027).replace("2027-04-01", "2026-07-01")
    statuses = simulate(only: [], () => tasks.map_index(2, i => {
      (if i == 0 { olga.put(s, extended()) } else { open_next(olga, s, from_july) }).status()
    }))

    last_days = column(olga.get("/surveys"), "items", "late.last")
    expect (statuses == [200, 400] and last_days == ["2026-07-15"])
      or (statuses == [409, 201] and last_days == ["2027-06-30", "2026-06-30"])
  })
}
