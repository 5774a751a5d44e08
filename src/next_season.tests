import tasks
import server/scenarios { kill, start }
import ./main { with_server }
import ./scenes { column, sign_up }
import ./years { first_season, id_of, olga_on, open_next, season_of }

test "an organizer opens one next season, once the late window has ended" with scenarios {
  with_server(() => {
    (in_june, s, _, _) = first_season()
    expect open_next(in_june, s, season_of(2027)).text_at("error") == "survey_not_over"

    olga = olga_on("2026-12-01")
    expect open_next(sign_up("ann"), s, season_of(2027)).status() == 403
    expect open_next(olga, "/surveys/none", season_of(2027)).status() == 404
    for (good, bad) in [("2027-04-01", "2026-06-30"), ("coot", "Skylark"), ("05-16", "05-15")] {
      expect open_next(olga, s, season_of(2027).replace(good, bad)).status() == 400
    }

    opened = open_next(olga, s, season_of(2027))
    expect opened.status() == 201 and opened.text_at("follows") == id_of(s)

    kill()
    start([])
    surveys = olga.get("/surveys")
    expect surveys.json_at("items.0") == opened.body
      and surveys.json_at("items.1.follows") == "null"
    again = open_next(olga, s, season_of(2028))
    expect again.status() == 409 and again.text_at("error") == "has_next_season"
  })
}

test "a next season may open as the last day ends everywhere, and begin the day after it"
    with scenarios {
  with_server(() => {
    (_, s, _, _) = first_season()
    at_once = season_of(2027).replace("2027-04-01", "2026-07-01")
    expect open_next(olga_on("2026-07-01", "11:59"), s, at_once).status() == 409
    expect open_next(olga_on("2026-07-01", "12:01"), s, at_once).status() == 201
  })
}

test "a survey can't be told what it follows" with scenarios {
  with_server(() => {
    (olga, s, _, _) = first_season()
    body = season_of(2027).replace(`"name"`, "\"follows\":\"{id_of(s)}\",\"name\"")
    expect olga.post("/surveys", body).status() == 400
  })
}

test "when three organizers open the next season at once, one does" with scenarios {
  with_server(() => {
    (_, s, _, _) = first_season()
    olga = olga_on("2026-12-01")
    statuses = simulate(
      only: [],
      () => tasks.map_index(3, i => open_next(olga, s, season_of(2027 + i)).status()),
    )
    expect statuses.sorted() == [201, 409, 409]
    expect column(olga.get("/surveys"), "items", "id").size == 2
  })
}
