// Scenes in which a volunteer says where they travel from, and nobody else can tell.
import server/scenarios { Reply, TestClient, anonymous, becomes_true, server_log, stored_rows }
import server/two_worlds
import /src/main { with_server }
import ./steps {
  add_group, add_survey, log_in, report_count, report_missed, set_reach, sign_up, strike,
  strike_route, visit_route, volunteer_for,
}
import ./years { open_next, season_of }

test "a volunteer's reach is their own, and goes when they leave" with scenarios {
  with_server(() => {
    (olga, ann) = (log_in("olga"), sign_up("ann"))
    survey = add_survey(olga)
    expect set_reach(ann, survey, 0).status() == 400
    expect set_reach(ann, survey, 25).status() == 200
    expect ann.get("{survey}/reach").int_at("range_km") == 25
    expect olga.get("{survey}/reach").status() == 404

    expect stored_rows("reaches").size == 1
    expect ann.delete("/me").status() == 204
    expect becomes_true(1m, () => stored_rows("reaches").is_empty())
  })
}

test "a reach isn't logged, even when it's refused" with scenarios {
  with_server(() => {
    survey = add_survey(log_in("olga"))
    ann = volunteer_for("ann", survey, [], latitude: 52.987654)
    expect set_reach(ann, survey, 1, latitude: 52.987654).status() == 409
    expect set_reach(ann, survey, 0, latitude: 52.987654).status() == 400
    expect set_reach(ann, survey, 99, latitude: 152.987654).status() == 400
    expect server_log(0).any(line => line.contains("/reach"))
    expect not server_log(0).any(line => line.contains("52.98"))
  })
}

// Bo works on the farms, and there's a moor 550 km north. Returns the survey, Bo's square, and
// those who mustn't learn where Ann is.
fn busy_survey() -> (Text, Text, List<TestClient>) {
  olga = log_in("olga")
  survey = add_survey(olga)
  farms = add_group(olga, survey, "farm", size: 6, target: 4)
  _ = add_group(olga, survey, "moor", size: 3, target: 2, latitude: 57.0)
  (survey, farms[0], [volunteer_for("bo", survey, farms[..1]), olga, anonymous()])
}

fn go_on_working(survey: Str, code: Str, outsiders: [TestClient]) {
  for outsider in outsiders {
    _ = report_missed(outsider, survey, code, "late")
    _ = report_count(outsider, survey, code, "early", `{"coot":2}`)
    _ = strike(outsider, survey, code, "early")
    _ = outsider.post("{survey}/offer", "")
    _ = open_next(outsider, survey, season_of(2028))
  }
}

test "nobody else can tell that Ann has given her reach" with scenarios {
  set_time_limit(5m)
  two_worlds.run(
    with_server,
    worlds => {
      (survey, code, outsiders) = busy_survey()
      ann = sign_up("ann")
      _ = worlds.secretly(owner: ann, outsiders, () => set_reach(ann, survey, 25))
      go_on_working(survey, code, outsiders)
    },
    except: [visit_route, strike_route],
  )
}

// Her offer would give it away too. In one world it has the same farms as Bo's.
test "nobody else can tell where Ann travels from, or what she was offered" with scenarios {
  set_time_limit(5m)
  two_worlds.run(
    with_server,
    worlds => {
      (survey, code, outsiders) = busy_survey()
      ann = sign_up("ann")
      _ = worlds.secretly_either(
        owner: ann,
        outsiders,
        () => ask_from(ann, survey, 25, latitude: 52.0),
        () => ask_from(ann, survey, 40, latitude: 57.0),
      )

      go_on_working(survey, code, outsiders)
    },
    except: [visit_route, strike_route],
  )
}

fn ask_from(volunteer: TestClient, survey: Str, range_km: Int, latitude: F64) -> Reply {
  expect set_reach(volunteer, survey, range_km, latitude).status() == 200
  volunteer.post("{survey}/offer", "")
}
