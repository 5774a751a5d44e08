// These break each rule in replacements.stet on purpose, with the helpers in src/state.tests.

test "a square that was replaced in an earlier season gets no visit" {
  rule = "a square that was replaced in an earlier season gets no visit"
  var before = example()
  refuse(edit before, second, "olga")
  (period, next) = (each(Period.all), opened(before))
  expect is_allowed("olga", state => enter(edit state, second, period, "olga", 1), next)
  expect breaks(rule, "olga", state => enter(edit state, ("t", "g", 1), period, "olga", 1), next)
}

test "no square is replaced without an organizer" {
  rule = "no square is replaced without an organizer"
  expect is_allowed("olga", state => refuse(edit state, first, "olga"))
  expect breaks(rule, each("cy", "ann"), state => refuse(edit state, first, each("cy", "olga")))
}

fn ask(edit state: State, id: SquareId, requested_by: Text) {
  request = AccessRequest {
    id: "1",
    kind: :refused,
    note: "no",
    requested_by,
    requested_at: Moment.epoch(),
  }

  state.fieldwork.put(id, Fieldwork { ..state.fieldwork_at(id), request })
}

// Cy has asked for the first square to be replaced.
fn with_request() -> State {
  var state = example()
  ask(edit state, first, "cy")
  state
}

fn record(edit state: State, problem: AccessProblem) {
  state.fieldwork.put(first, Fieldwork { ..visited(), problem })
}

test "an access problem says who reported it and who confirmed it, for good" {
  rule = "an access problem says who reported it and who confirmed it, for good"
  expect is_allowed("olga", state => refuse(edit state, second, "olga"))
  expect breaks(rule, "olga", state => refuse(edit state, first, "cy"))

  confirmed = AccessProblem {
    kind: :refused,
    note: "no",
    recorded_by: "cy",
    recorded_at: Moment.epoch(),
    confirmed_by: "olga",
  }

  expect is_allowed("olga", state => record(edit state, confirmed), with_request())
  expect breaks(rule, "olga", state => record(edit state, confirmed))
  for forged in [
    AccessProblem { ..confirmed, kind: :unsafe },
    AccessProblem { ..confirmed, note: "dull" },
    AccessProblem { ..confirmed, recorded_by: "bo" },
    AccessProblem { ..confirmed, recorded_at: Moment.epoch() + 1s },
    AccessProblem { ..confirmed, confirmed_by: "bo" },
    AccessProblem { ..confirmed, is_carried: true },
  ] {
    expect breaks(rule, "olga", state => record(edit state, forged), with_request())
  }

  var refused = example()
  refuse(edit refused, first, "cy")
  expect breaks(rule, "olga", state => state.fieldwork.put(first, visited()), refused)
  expect breaks(rule, "olga", state => refuse(edit state, first, "olga"), refused)
}

test "a square whose late visit is counted is never replaced" {
  rule = "a square whose late visit is counted is never replaced"
  var finished = example()
  enter(edit finished, first, :late, "cy", 0)
  expect breaks(rule, "olga", state => refuse(edit state, first, "olga"), finished)
}

test "a request is made by its volunteer, and ended by them or an organizer" {
  rule = "a request is made by its volunteer, and ended by them or an organizer"
  expect is_allowed("cy", state => ask(edit state, first, "cy"))
  expect breaks(rule, each("bo", "olga"), state => ask(edit state, first, "cy"))

  before = with_request()
  expect breaks(rule, "bo", state => ask(edit state, first, "bo"), before)
  expect breaks(rule, "bo", state => state.fieldwork.put(first, visited()), before)
  expect is_allowed(each("cy", "olga"), state => state.fieldwork.put(first, visited()), before)
}

test "a request waits only while its volunteer has the square and needs access" {
  rule = "a request waits only while its volunteer has the square and needs access"
  expect breaks(rule, "bo", state => ask(edit state, each(first, second), "bo"))

  before = with_request()
  expect is_allowed("cy", state => enter(edit state, first, :early, "cy", 1), before)
  expect breaks(rule, "cy", state => enter(edit state, first, :late, "cy", 1), before)
  expect breaks(rule, "cy", state => hold(edit state, first, none), before)
  expect breaks(rule, "olga", state => refuse(edit state, first, "olga"), before)
}
