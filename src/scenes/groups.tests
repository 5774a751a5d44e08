// Scenes in which organizers load a survey's map.
import server/scenarios { kill, start }
import /src/main { with_server }
import ./replies { column }
import ./steps { add_group, add_survey, load_group, log_in }

test "a group gets a random order, whose first squares are the sample" with scenarios {
  with_server(() => {
    olga = log_in("olga")
    survey = add_survey(olga)
    order = add_group(olga, survey, "farm", size: 30, target: 2)
    as_loaded = List.filled_by(30, i => "farm-{i}")
    expect order != as_loaded and order.sorted() == as_loaded.sorted()
    expect order != add_group(olga, add_survey(olga), "farm", size: 30, target: 2)

    kill()
    start([])
    squares =
      olga.get("{survey}/groups/{olga.get("{survey}/groups").text_at("items.0.id")}/squares")
    expect column(squares, "items", "square.code") == order
    expect column(squares, "items", "is_reserve")[..3] == ["false", "false", "true"]
  })
}

// src/routes/groups.tests has finer tests of the shuffle. This covers the way from it to the store.
test "loading the same three squares gives each of their six orders about as often" with scenarios {
  set_time_limit(5m)
  with_server(() => {
    olga = log_in("olga")
    var seen = Map<List<Text>, Int>()
    for _ in 0..300 {
      seen.increment(add_group(olga, add_survey(olga), "farm", size: 3, target: 1))
    }

    expect seen.size == 6 and seen.all((_, times) => 20 <= times <= 85)
  })
}

test "a group can't be loaded again for another order, or share a square" with scenarios {
  with_server(() => {
    olga = log_in("olga")
    survey = add_survey(olga)
    _ = add_group(olga, survey, "farm", size: 3, target: 1)
    expect load_group(olga, survey, "Farm", size: 3, target: 1).text_at("error") == "group_exists"
    expect load_group(olga, survey, "lake", size: 3, target: 4).status() == 400
    expect load_group(olga, survey, "lake", size: 3, target: 1, latitude: 91.0).status() == 400
    expect load_group(olga, "/surveys/none", "lake", size: 3, target: 1).status() == 404

    for codes in [("new", "FARM-1"), ("twin", "twin")] {
      lake = `{"region":"Fens","habitat":"lake","target":1,"squares":[`
        + `{"code":"A","latitude":0,"longitude":0},{"code":"B","latitude":1,"longitude":0}]}`
      refused =
        olga.post("{survey}/groups", lake.replace("B", codes.1).replace(`"A"`, "\"{codes.0}\""))
      expect refused.status() == 409 and refused.text_at("field") == "squares.{codes.1}"
    }

    expect olga.get("{survey}/groups").int_at("items.size") == 1
  })
}

test "a survey's targets add up to at most 50,000" with scenarios {
  set_time_limit(5m)
  with_server(() => {
    olga = log_in("olga")
    survey = add_survey(olga)
    expect load_group(olga, survey, "farm", size: 20_001, target: 1).status() == 400
    for i in 0..5 {
      expect load_group(olga, survey, "farm{i}", size: 10_000, target: 10_000).status() == 201
    }

    expect load_group(olga, survey, "lake", size: 1, target: 1).text_at("error") == "survey_full"
  })
}
