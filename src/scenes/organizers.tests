// Scenes in which organizers act on other members.
import json
import random
import server/scenarios { anonymous, as_user, start }
import /src/main { with_server }
import ./steps { add_survey, log_in, offer_to, set_reach, sign_up, spring }

test "an organizer appoints others, whom only the lead organizer can dismiss" with scenarios {
  with_server(() => {
    (olga, ann, bo) = (log_in("olga"), sign_up("ann"), sign_up("bo"))
    expect ann.put("/organizers/ann", "").status() == 403
    expect olga.put("/organizers/ann", "").status() == 204
    expect ann.put("/organizers/bo", "").status() == 204
    expect bo.post("/surveys", spring).status() == 201

    expect ann.delete("/organizers/bo").status() == 403
    expect ann.delete("/organizers/olga").status() == 403
    expect olga.delete("/organizers/bo").status() == 204
    expect bo.post("/surveys", spring).status() == 403
  })
}

// Someone tries to join under this name. If they can, each route has to find them by `in_path`.
fn can_join_and_be_found(name: Str, in_path: Str) -> Bool {
  login = json.object().put("name", name).put("password", "a long password").finish()
  joined = anonymous().post("/join", login)
  if joined.status() != 200 { return false }

  (olga, member) = (log_in("olga"), as_user("member").with_login(joined))
  survey = add_survey(olga)
  expect set_reach(member, survey, 30).status() == 200 and offer_to(member, survey) == []
  expect olga.delete("{survey}/offers/{in_path}").status() == 204
  expect set_reach(member, survey, 30, latitude: 55.0).status() == 200

  expect olga.put("/organizers/{in_path}", "").status() == 204
  expect member.post("/surveys", spring).status() == 201
  expect olga.delete("/organizers/{in_path}").status() == 204
  expect member.post("/surveys", spring).status() == 403
  true
}

test "organizers can find a member whose name is an email address" with scenarios {
  with_server(() => {
    name = each("ann@example.org", "ann+birds@example.org", "ann@home")
    expect can_join_and_be_found(name, name.replace("@", each("@", "%40")))
    expect log_in("olga").put("/organizers/nobody@example.org", "").status() == 404
  })
}

test "organizers can find a member under any name that can join" (one: Text, other: Text)
    with scenarios {
  with_server(() => {
    name = "{one}{each("", "@", "/", "%", ".")}{other}"
    _ = can_join_and_be_found(name, name.percent_encode())
  })
}

fn start_with_lead(name: Str) {
  start(["ORGANIZER_NAME={name}", "ORGANIZER_PASSWORD={name} password"])
}

test "a new lead can dismiss a lost one, for good" with scenarios {
  with_server(() => {
    olga = log_in("olga")
    start_with_lead("nina")
    start_with_lead("olga")
    expect olga.delete("/organizers/nina").status() == 403
    expect log_in("nina").delete("/organizers/olga").status() == 204
    expect olga.post("/surveys", spring).status() == 403

    start_with_lead(each("olga", "Olga"))
    expect olga.post("/surveys", spring).status() == 403
  })
}

type Person = olga | nina | pia
type Action = start_as_lead | dismiss | appoint | leave

// Generated lists seldom get as far as a second lead, so steps are drawn from these.
const actions: List<Action> = [
  :start_as_lead,
  :start_as_lead,
  :start_as_lead,
  :dismiss,
  :dismiss,
  :dismiss,
  :appoint,
  :appoint,
  :leave,
]

// A lead's number says how many were added before them.
type Standing = volunteer | organizer | lead(Int)

table outranks(one: Standing, other: Standing) -> Bool {
  :lead(_) or :organizer | :volunteer => true
  :lead(_)               | :organizer => true
  _                      | _          => false
}

fn may_dismiss(one: Standing, other: Standing) -> Bool {
  outranks(one, other) or (one is :lead(later) and other is :lead(earlier) and earlier < later)
}

// `members` has those who haven't left, and `used` every name that a lead has been added under.
data Team { members: Map<Person, Standing>, used: List<Person> }

fn Team.take_step(edit self, action: Action, by: Person, of: Person) {
  if action is :start_as_lead {
    start_with_lead(by.name)
    if not @used.has(by) { @members[by] = :lead(@used.size) }
    return @used.push_unique(by)
  }

  (own, path) = (@members.get(by) else return, "/organizers/{of.name}")
  if action is :leave {
    expect log_in(by.name).delete("/me").status() == 204
    _ = @members.swap_remove(by)
    return
  }

  other = @members.get(of) else return
  if action is :dismiss {
    expect log_in(by.name).delete(path).status() == if may_dismiss(own, other) { 204 } else { 403 }
    if may_dismiss(own, other) { @members[of] = :volunteer }
  } else {
    expect log_in(by.name).put(path, "").status() == if outranks(own, other) { 204 } else { 403 }
    if outranks(own, other) { @members[of] = :organizer }
  }
}

test "a lead can dismiss just the leads who were added earlier, whatever has gone before" (
  seed: u64,
) with scenarios {
  set_time_limit(5m)
  with_server(() => {
    var team = Team { members: Map.of_pairs([(Person.olga, Standing.lead(0))]), used: [:olga] }
    var rng = random.new(seed)
    for _ in 0..20 {
      action = actions[rng.below(actions.size)]
      team.take_step(action, by: Person.all[rng.below(3)], of: Person.all[rng.below(3)])
      for person, standing in team.members {
        expect log_in(person.name).post("/surveys", spring).status()
          == if standing is :volunteer { 403 } else { 201 }
      }
    }
  })
}
