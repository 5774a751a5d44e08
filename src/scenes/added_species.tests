// Scenes in which a species is added to a season that already has counts.
import server/scenarios { TestClient, kill, start }
import /src/main { with_server }
import ./replies { Gap, column, gap_kinds_at, gaps_in, report_figures, trend_figures }
import ./steps { add_group, add_survey, report_count, strike }
import ./years { days_of, just_skylark, next_season, olga_on, season_of, ten_farms }

const both = `["skylark","coot"]`
const both_found = `{"skylark":4,"coot":2}`
const skylarks_found = `{"skylark":4}`

fn count_early(olga: TestClient, survey: Str, year: Int, codes: [Text], counts: Str) {
  for code in codes {
    expect report_count(olga, survey, code, "early", counts, days_of(year)).status() == 200
  }
}

fn relist(olga: TestClient, survey: Str, year: Int, species: Str) {
  expect olga.put(survey, season_of(year, species)).status() == 200
}

fn unlisted(olga: TestClient, path: Str) -> List<Gap> {
  gaps_in(olga.get(path)).filter(gap => gap.kind == "species_unlisted")
}

// What `unlisted` gives if the counts on just these farms don't cover these species.
fn farms_lack(codes: [Text], take species: List<Text>) -> List<Gap> {
  [Gap { habitat: "farmland", kind: "species_unlisted", squares: copy codes, species }]
}

test "a species that's added partway through a season shows no false fall" with scenarios {
  with_server(() => {
    (in_2026, s, farms) = ten_farms(both, target: 10)
    count_early(in_2026, s, 2026, farms, both_found)
    (olga, t) = next_season(s, 2027, just_skylark)
    count_early(olga, t, 2027, farms[..8], skylarks_found)
    relist(olga, t, 2027, both)
    expect olga.get("{t}/trend").json_at("species.1.change_percent") == "null"
    expect report_figures(olga, t)[1] == "coot null null 0"
    expect trend_figures(olga, t)[1] == "coot null null null null 0"
    for path in ["{t}/results", "{t}/trend"] {
      expect unlisted(olga, path) == farms_lack(farms[..8], ["coot"])
    }

    count_early(olga, t, 2027, farms[8..], both_found)
    for _ in 0..2 {
      expect report_figures(olga, t) == ["skylark 4.0000 40.0000 10", "coot 2.0000 20.0000 10"]
      expect trend_figures(olga, t)
        == ["skylark 4.0000 4.0000 0.0 10 10", "coot 2.0000 2.0000 0.0 2 10"]
      kill()
      start([])
    }

    // Now that coot is listed, the same count says that there were none.
    count_early(olga, t, 2027, farms[..1], skylarks_found)
    expect report_figures(olga, t)[1] == "coot 1.3333 13.3333 10"
    expect trend_figures(olga, t)[1] == "coot 2.0000 1.3333 -33.3 3 10"
    for path in ["{t}/results", "{t}/trend"] {
      expect unlisted(olga, path) == farms_lack(farms[1..8], ["coot"])
    }
  })
}

test "a species that was added partway through the season before shows no false rise"
    with scenarios {
  with_server(() => {
    (in_2026, s, farms) = ten_farms(just_skylark, target: 10)
    count_early(in_2026, s, 2026, farms[..8], skylarks_found)
    relist(in_2026, s, 2026, both)
    count_early(in_2026, s, 2026, farms[8..], both_found)
    (olga, t) = next_season(s, 2027, both)
    count_early(olga, t, 2027, farms, both_found)
    expect olga.get("{t}/trend").json_at("species.1.change_percent") == "0.0"
    expect trend_figures(olga, t)[1] == "coot 2.0000 2.0000 0.0 2 10"
    expect unlisted(olga, "{t}/trend") == farms_lack(farms[..8], ["coot"])
    expect unlisted(olga, "{t}/results") == []
  })
}

test "a group is left out of a species' figures until one of its counts covers it" with scenarios {
  with_server(() => {
    olga = olga_on("2026-06-20")
    s = add_survey(olga, season_of(2026, just_skylark))
    farms = add_group(olga, s, "farmland", size: 30, target: 30)
    lakes = add_group(olga, s, "lake", size: 10, target: 10)
    count_early(olga, s, 2026, farms[..1], skylarks_found)
    relist(olga, s, 2026, both)
    count_early(olga, s, 2026, lakes[..1], `{"coot":6}`)
    expect column(olga.get("{s}/results"), "species", "per_square") == ["3.0000", "6.0000"]
    expect report_figures(olga, s) == ["skylark 3.0000 120.0000 40", "coot 6.0000 60.0000 10"]
    expect olga.get("{s}/results").int_at("map_squares_covered") == 40
    expect unlisted(olga, "{s}/results") == farms_lack(farms[..1], ["coot"])

    expect report_count(olga, s, farms[0], "late", `{"skylark":2}`, days_of(2026)).status() == 200
    expect report_figures(olga, s) == ["skylark 2.2500 90.0000 40", "coot 1.5000 60.0000 40"]
    expect unlisted(olga, "{s}/results") == farms_lack(farms[..1], ["coot"])
  })
}

test "a gap names its species in the list's order, and the trend's only those of both seasons"
    with scenarios {
  with_server(() => {
    (in_2026, s, farms) = ten_farms(just_skylark, target: 10)
    count_early(in_2026, s, 2026, farms[..1], skylarks_found)
    relist(in_2026, s, 2026, `["skylark","COOT"]`)
    (olga, t) = next_season(s, 2027, both)
    count_early(olga, t, 2027, farms[..2], both_found)
    relist(olga, t, 2027, `["wren","coot","skylark","rook"]`)
    expect unlisted(olga, "{t}/results") == farms_lack(farms[..2], ["wren", "rook"])
    expect unlisted(olga, "{t}/trend") == farms_lack(farms[..1], ["coot"])
    expect column(olga.get("{t}/trend"), "gaps", "message")[1]
      == "Fens, farmland: 1 square has a visit that's left out for 1 species not listed when it was counted."
  })
}

test "a zero outlasts its species' being dropped and listed again" with scenarios {
  with_server(() => {
    (olga, s, farms) = ten_farms(both, target: 10)
    count_early(olga, s, 2026, farms[..1], skylarks_found)
    relist(olga, s, 2026, just_skylark)
    relist(olga, s, 2026, `["skylark","Coot"]`)
    expect report_figures(olga, s) == ["skylark 4.0000 40.0000 10", "Coot 0.0000 0.0000 10"]
    expect unlisted(olga, "{s}/results") == []
  })
}

test "striking out a count ends its gap for an added species, and a recount covers that"
    with scenarios {
  with_server(() => {
    (olga, s, farms) = ten_farms(just_skylark, target: 1)
    (a, results) = (farms[0], "{s}/results")
    count_early(olga, s, 2026, [a], skylarks_found)
    relist(olga, s, 2026, both)
    expect report_figures(olga, s)[1] == "coot null null 0"
    expect unlisted(olga, results) == farms_lack([a], ["coot"])

    expect strike(olga, s, a, "early").status() == 200
    expect report_figures(olga, s)[1] == "coot null null 0"
    expect unlisted(olga, results) == []
    expect gap_kinds_at(olga.get(results), a) == ["unclaimed", "early_struck"]

    count_early(olga, s, 2026, [a], skylarks_found)
    expect report_figures(olga, s)[1] == "coot 0.0000 0.0000 10"
    expect unlisted(olga, results) == [] and gap_kinds_at(olga.get(results), a) == ["unclaimed"]
  })
}
