// Scenes in which surveys are set up and listed.
import json
import server/scenarios { anonymous }
import /src/main { with_server }
import ./steps { add_survey, log_in, sign_up, spring }

test "only an organizer sets up a survey" with scenarios {
  with_server(() => {
    expect anonymous().post("/surveys", spring).status() == 401
    expect sign_up("ann").post("/surveys", spring).status() == 403
    expect log_in("olga").post("/surveys", spring).text_at("late.last") == "2027-03-08"
  })
}

test "a survey's windows are in order, and its species are distinct" with scenarios {
  with_server(() => {
    olga = log_in("olga")
    for (good, bad) in [
      ("02-20", "03-04"),
      ("03-04", "03-03"),
      ("coot", "Skylark"),
      ("coot", " "),
    ] {
      expect olga.post("/surveys", spring.replace(good, bad)).status() == 400
    }
  })
}

test "a survey has at most 1,000 species" with scenarios {
  with_server(() => {
    (count, status) = each((1_000, 201), (1_001, 400))
    species = json.encode(List.filled_by(count, i => "bird {i}"))
    survey = spring.replace(`["skylark","coot"]`, species)
    expect log_in("olga").post("/surveys", survey).status() == status
  })
}

test "any member can list the surveys, newest first" with scenarios {
  with_server(() => {
    (olga, ann) = (log_in("olga"), sign_up("ann"))
    (older, newer) = (add_survey(olga), add_survey(olga))
    page = ann.get("/surveys?limit=1")
    expect newer.ends_with(page.text_at("items.0.id"))
    expect older.ends_with(ann.get("/surveys?from={page.text_at("next")}").text_at("items.0.id"))
  })
}

test "a page of surveys has a limit of 1 to 1,000" with scenarios {
  with_server(() => {
    ann = sign_up("ann")
    for (limit, status) in [(0, 400), (1, 200), (1_000, 200), (1_001, 400)] {
      expect ann.get("/surveys?limit={limit}").status() == status
    }
  })
}
