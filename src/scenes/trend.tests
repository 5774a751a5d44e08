// Scenes in which organizers compare two seasons.
import server/scenarios { Reply, TestClient }
import /src/main { with_server }
import ./replies { column, gap_lines, trend_figures }
import ./steps { add_group, report_count, report_missed, report_refusal, sign_up, strike }
import ./years { days_of, first_season, id_of, next_season }

// Enters a square's early and late counts of one species. None is a missed visit.
fn enter(
  olga: TestClient,
  survey: Str,
  year: Int,
  code: Str,
  birds: [Int?],
  name: Str = "skylark",
) {
  for at, number in birds {
    period = if at == 0 { "early" } else { "late" }
    reply = match number {
      some(found) =>
        report_count(olga, survey, code, period, "\{\"{name}\":{found}}", days_of(year))
      none => report_missed(olga, survey, code, period)
    }

    expect reply.status() == 200
  }
}

// The map squares of the groups that have a pair, and of all groups.
fn map_squares_in(reply: Reply) -> (Int, Int) {
  (reply.int_at("map_squares_covered"), reply.int_at("map_squares"))
}

const all_null: List<Text> = ["skylark null null null null 0", "coot null null null null 0"]

test "the trend uses only pairs, with the counts as they stand now" with scenarios {
  with_server(() => {
    (_, s, farms, lakes) = first_season()
    (olga, t) = next_season(s, 2027)
    enter(olga, s, 2026, farms[0], [4, 6])
    enter(olga, s, 2026, farms[1], [10, none])
    enter(olga, s, 2026, farms[2], [100, 100])
    enter(olga, s, 2026, lakes[0], [20, 20], "coot")
    enter(olga, t, 2027, farms[0], [2, 4])
    enter(olga, t, 2027, farms[1], [8, 50])
    enter(olga, t, 2027, lakes[0], [25, 35], "coot")

    whole = olga.get("{t}/trend")
    expect whole.text_at("since") == id_of(s) and map_squares_in(whole) == (40, 40)
    expect trend_figures(olga, t)
      == ["skylark 5.6250 4.1250 -26.7 2 40", "coot 5.0000 7.5000 50.0 1 40"]
    expect whole.json_at("groups.0")
      == `{"region":"Fens","habitat":"farmland","map_squares":30,"target":3,"squares_paired":2}`
    expect column(whole, "groups", "squares_paired") == ["2", "1"]
    expect gap_lines(whole) == ["unpaired: {farms[2]}"]

    expect strike(olga, s, farms[0], "late").status() == 200
    expect trend_figures(olga, t)[0] == "skylark 5.2500 3.7500 -28.6 2 40"

    for period in ["early", "late"] { _ = strike(olga, t, lakes[0], period) }
    part = olga.get("{t}/trend")
    expect map_squares_in(part) == (30, 40)
    expect trend_figures(olga, t)
      == ["skylark 7.0000 5.0000 -28.6 2 30", "coot 0.0000 0.0000 null 0 30"]
    expect gap_lines(part) == ["unpaired: {farms[2]}", "no_pairs: ", "unpaired: {lakes[0]}"]
    expect column(part, "gaps", "message")[1..] == [
      "Fens, lake: no visit is counted in both seasons, so the trend leaves out its 10 map squares.",
      "Fens, lake: 1 square has a count, but no visit that's counted in both seasons.",
    ]

    expect trend_figures(olga, t, "?habitat=lake") == all_null
  })
}

test "a change in what was counted moves the reports, but not the trend" with scenarios {
  with_server(() => {
    (_, s, farms, _) = first_season()
    (olga, t) = next_season(s, 2027)
    enter(olga, s, 2026, farms[0], [0, 8])
    enter(olga, s, 2026, farms[1], [0, 2])
    enter(olga, t, 2027, farms[0], [none, 8])
    enter(olga, t, 2027, farms[2], [40, 40])
    expect [s, t].map(it => olga.get("{it}/results").text_at("species.0.per_square"))
      == ["2.5000", "24.0000"]
    expect trend_figures(olga, t)[0] == "skylark 8.0000 8.0000 0.0 1 30"
    expect gap_lines(olga.get("{t}/trend")) == ["unpaired: {farms[1]} {farms[2]}", "no_pairs: "]
  })
}

test "the trend's species are the later season's, and match ignoring case" with scenarios {
  with_server(() => {
    (_, s, farms, _) = first_season()
    (olga, t) = next_season(s, 2027, `["wren","Skylark"]`)
    enter(olga, s, 2026, farms[0], [2], "coot")
    _ = report_count(olga, t, farms[0], "early", `{"wren":2,"Skylark":3}`, days_of(2027))
    expect trend_figures(olga, t)
      == ["wren null null null null 0", "Skylark 0.0000 3.0000 null 1 30"]

    // It's found on one square in both seasons, and on another only in the first.
    enter(olga, s, 2026, farms[0], [1])
    enter(olga, s, 2026, farms[1], [5])
    enter(olga, t, 2027, farms[1], [0], "Skylark")
    expect trend_figures(olga, t)[1] == "Skylark 3.0000 1.5000 -50.0 2 30"
  })
}

test "a trend may be since any earlier season in the line, and no other survey" with scenarios {
  with_server(() => {
    (_, s, farms, _) = first_season()
    (_, unrelated, _, _) = first_season()
    (_, t) = next_season(s, 2027)
    (olga, u) = next_season(t, 2028)
    enter(olga, s, 2026, farms[0], [10])
    enter(olga, t, 2027, farms[0], [none])
    enter(olga, u, 2028, farms[0], [5])
    for query in ["", "?since={id_of(t)}", "?since=&region=&habitat="] {
      expect olga.get("{u}/trend{query}").text_at("since") == id_of(t)
      expect trend_figures(olga, u, query) == all_null
    }

    direct = "?since={id_of(s)}&region=FENS"
    expect olga.get("{u}/trend{direct}").text_at("since") == id_of(s)
    expect trend_figures(olga, u, direct)[0] == "skylark 10.0000 5.0000 -50.0 1 30"

    for other in [u, t, unrelated, "none"] {
      expect olga.get("{t}/trend?since={id_of(other)}").status() == 404
    }

    for path in ["{s}/trend", "/surveys/none/trend", "{t}/trend?region=Fen"] {
      expect olga.get(path).status() == 404
    }

    for path in ["trend?snice=1", "trend?snice=", "results?since={id_of(s)}"] {
      expect olga.get("{t}/{path}").status() == 400
    }

    expect sign_up("ann").get("{t}/trend").status() == 403
  })
}

test "a replaced square, its reserve and a new group have counts but no pairs" with scenarios {
  with_server(() => {
    (in_june, s, farms, _) = first_season()
    enter(in_june, s, 2026, farms[0], [9])
    _ = report_refusal(in_june, s, farms[0])
    (olga, t) = next_season(s, 2027)
    enter(olga, t, 2027, farms[3], [1])
    moors = add_group(olga, t, "moor", size: 5, target: 1)
    enter(olga, t, 2027, moors[0], [7])

    // A count from before this season's refusal still pairs.
    enter(olga, s, 2026, farms[1], [2])
    enter(olga, t, 2027, farms[1], [3])
    _ = report_refusal(olga, t, farms[1])

    reply = olga.get("{t}/trend")
    expect map_squares_in(reply) == (30, 45)
    expect trend_figures(olga, t)[0] == "skylark 2.0000 3.0000 50.0 1 30"
    expect gap_lines(reply)
      == ["unpaired: {farms[0]} {farms[3]}", "no_pairs: ", "no_pairs: ", "unpaired: {moors[0]}"]
  })
}
