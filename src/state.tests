// These tests break each rule in `State.rules` on purpose. The routes never do, so nothing else
// would notice if a rule were weakened or removed.
import json
import ./group { Code }
import ./scenes/steps
import ./visit { Count, Counted, Reason, Report }

fn spring() -> Survey { json.decode<Survey>(steps.spring) }

const farms = Group { region: "Fens", habitat: "farm", size: 4, target: 2 }
const home = Reach { latitude: 52.0, longitude: 0.0, range_km: 10 }
const first: SquareId = ("s", "g", 0)
const second: SquareId = ("s", "g", 1)

fn square(code: Code) -> Square { Square { code, latitude: 52.0, longitude: 0.0 } }

fn visited() -> Fieldwork {
  counted = Counted { date: spring().early.first, counts: Map() }
  Fieldwork { holder: "cy", early: Visit { observer: "cy", outcome: :counted(counted) } }
}

fn hold(edit state: State, id: SquareId, holder: Text?) {
  state.fieldwork.put(id, Fieldwork { ..state.fieldwork_at(id), holder })
}

fn set_reach(edit state: State, member: Str, reach: Reach) {
  state.reaches.put((member, "s"), Private(member, reach))
}

// Cy found nothing on the first square. Ann has been offered the second, and Bo both.
fn example() -> State {
  var state = State {}
  state.surveys.insert("s", spring())
  state.add_group("s", "g", farms, ["a", "b", "c", "d"].map(code => square(code)))
  for member in ["ann", "bo"] { set_reach(edit state, member, home) }
  state.offers.put(("ann", "s"), [second])
  state.offers.put(("bo", "s"), [first, second])
  state.fieldwork.put(first, visited())
  state
}

// Returns the first rule that this member would break by making the edit. Olga is an organizer.
fn broken_rule(member: Str, make_edit: fn(edit State), before: State) -> Text? {
  role = if member == "olga" { organizer_role } else { 0 }
  var after = copy before, tx = saved_state.fake_tx(member, Moment.epoch(), role)
  make_edit(edit after)
  saved_state.run_rules(before, after, edit tx)
  tx.broken_rule.map(broken => Text(broken.text()))
}

fn is_allowed(member: Str, make_edit: fn(edit State), before: State = example()) -> Bool {
  broken_rule(member, make_edit, before) is none
}

// A test says which rule it means, or another that refuses the same edit could cover for it.
fn breaks(rule: Str, member: Str, make_edit: fn(edit State), before: State = example()) -> Bool {
  broken_rule(member, make_edit, before) == Text(rule)
}

fn spring_of(year: Int) -> Survey { json.decode<Survey>(steps.spring.replace("2027", "{year}")) }

fn follow(edit state: State, id: Str, earlier: Str, year: Int = 2029) {
  state.surveys.insert(id, spring_of(year))
  state.follows.insert(id, earlier)
}

// "t" follows "s", and "other" is on its own.
fn two_seasons() -> State {
  var state = State {}
  for id in ["s", "other"] { state.surveys.insert(id, spring()) }
  follow(edit state, "t", "s", 2028)
  state
}

fn listing(species: Str) -> Survey { json.decode<Survey>(steps.spring.replace("coot", species)) }

fn relisted() -> State {
  var state = example()
  state.correct_survey("s", listing("Coot"))
  state
}

fn move_to_list(edit state: State, list: Int) {
  _ = state.fieldwork.update(first, work => work.early = work.early.map(it => Visit { ..it, list }))
}

test "a count goes by the list of species that it was last entered under" {
  rule = "a count goes by the list of species that it was last entered under"
  expect is_allowed("cy", state => move_to_list(edit state, 1), relisted())
  expect breaks(rule, "cy", state => move_to_list(edit state, 2), relisted())
  expect breaks(
    rule,
    "cy",
    state => enter(edit state, first, each(Period.all), "cy", 1),
    relisted(),
  )
  expect breaks(rule, "olga", state => {
    state.correct_survey("s", listing("wren"))
    move_to_list(edit state, 1)
  })
}

const autumn = Moment.from_seconds(1_825_000_000)

// Opens "t" as the season after "s", and then makes another edit in the same change.
fn open_and(edit state: State, make_edit: fn(edit State)) {
  body = steps.spring.replace("2027", "2028")
  state.open_next_season("s", "t", json.decode<Survey>(body), autumn)
  make_edit(edit state)
}

fn opened(take state: State = example()) -> State {
  open_and(edit state, _ => {})
  state
}

test "a square that was replaced in an earlier season gets no visit" {
  rule = "a square that was replaced in an earlier season gets no visit"
  var before = example()
  refuse(edit before, second, "olga")
  (period, next) = (each(Period.all), opened(before))
  expect is_allowed("olga", state => enter(edit state, second, period, "olga", 1), next)
  expect breaks(rule, "olga", state => enter(edit state, ("t", "g", 1), period, "olga", 1), next)
}

test "nothing is done on a reserve square" {
  rule = "nothing is done on a reserve square"
  expect is_allowed("olga", state => state.fieldwork.put(second, Fieldwork {}))
  expect breaks(rule, "olga", state => state.fieldwork.put(("s", "g", 2), Fieldwork {}))
}

test "a square has one volunteer, who claimed it from their offer or kept it" {
  rule = "a square has one volunteer, who claimed it from their offer or kept it"
  expect is_allowed("ann", state => hold(edit state, second, "ann"))
  expect breaks(rule, "cy", state => hold(edit state, second, "cy"))
  expect breaks(rule, "bo", state => hold(edit state, second, "ann"))
  expect breaks(rule, "bo", state => hold(edit state, first, "bo"))
  expect breaks(rule, "bo", state => hold(edit state, first, none))
  expect is_allowed(each("cy", "olga"), state => hold(edit state, first, none))

  var refused = example()
  refuse(edit refused, second, "olga")
  expect breaks(rule, "ann", state => hold(edit state, second, "ann"), refused)
}

test "squares are freed a few at a time" {
  var before = example()
  ids: List<SquareId> = List.filled_by(51, rank => ("s", "moors", rank))
  for id in ids { hold(edit before, id, "ann") }

  member = each("ann", "olga")
  expect is_allowed(member, state => free(edit state, ids[1..]), before)
  expect breaks("squares are freed a few at a time", member, state => free(edit state, ids), before)
}

fn free(edit state: State, ids: [SquareId]) {
  for id in ids { hold(edit state, id, none) }
}

fn missed_by(observer: Text, is_organizer: Bool = false) -> Visit {
  author = Actor { id: observer, is_organizer }
  Visit { observer, outcome: Report.missed(Reason { reason: "dull" }).outcome(author) }
}

const count_rule =
  "a count stays until an organizer strikes it out, and the strike until a new count"

test "a count can't be dropped, or turned into a missed visit" {
  missed = missed_by("cy")
  expect is_allowed("cy", state => state.fieldwork.put(first, Fieldwork {
    ..visited(),
    late: missed,
  }))

  expect breaks(count_rule, "olga", state => state.fieldwork.put(first, Fieldwork {
    ..visited(),
    early: missed,
  }))

  expect breaks(count_rule, "olga", state => state.fieldwork.remove(first))
}

fn set_visit(edit state: State, id: SquareId, period: Period, made: Visit?) {
  work = state.fieldwork_at(id)
  state.fieldwork.put(id, match period {
    :early => Fieldwork { ..work, early: made }
    :late => Fieldwork { ..work, late: made }
  })
}

fn counted_by(observer: Text, period: Period, coots: Count) -> Visit {
  counted = Counted { date: spring().window(period).first, counts: Map.of_pairs([("coot", coots)]) }
  Visit { observer, outcome: :counted(counted) }
}

fn enter(edit state: State, id: SquareId, period: Period, observer: Text, coots: Count) {
  set_visit(edit state, id, period, counted_by(observer, period, coots))
}

fn recount(edit state: State, period: Period, observer: Text, coots: Count) {
  made = Visit { ..counted_by(observer, period, coots), is_recount: true }
  set_visit(edit state, first, period, made)
}

fn strike(edit state: State, period: Period, struck_by: Str) {
  _ = state.fieldwork.update(first, work => work.strike(struck_by, period, "Never went"))
}

test "only an organizer strikes out a count, and only a new count overwrites that" {
  period = each(Period.all)
  var made = example()
  enter(edit made, first, period, "cy", 900)
  expect is_allowed("olga", state => strike(edit state, period, "olga"), made)
  for (member, named) in [("cy", "cy"), ("cy", "olga"), ("olga", "cy")] {
    expect breaks(count_rule, member, state => strike(edit state, period, named), made)
  }

  // Nor can a strike show a count that wasn't there.
  var struck = copy made
  strike(edit struck, period, "olga")
  expect breaks(count_rule, "olga", state => state.fieldwork.put(first, struck.fieldwork_at(first)))

  expect is_allowed("olga", state => recount(edit state, period, "cy", 4), struck)
  other = each(some(missed_by("cy")), none)
  expect breaks(count_rule, "olga", state => set_visit(edit state, first, period, other), struck)
}

test "no volunteer changes a visit that has been struck out" {
  rule = "no volunteer changes a visit that has been struck out"
  (period, holder) = (each(Period.all), each("cy", "bo"))
  var struck = example()
  enter(edit struck, first, period, "cy", 900)
  strike(edit struck, period, "olga")
  hold(edit struck, first, Text(holder))
  if each(false, true) { recount(edit struck, period, holder, 5) }
  expect is_allowed("olga", state => recount(edit state, period, holder, 4), struck)
  expect breaks(rule, holder, state => recount(edit state, period, holder, 900), struck)
  expect breaks(
    rule,
    each(holder, "olga"),
    state => enter(edit state, first, period, holder, 900),
    struck,
  )
}

const visit_rule =
  "a visit is entered by the square's volunteer, and corrected by its observer, or an organizer"

test "a visit is entered by the square's volunteer or an organizer, as the volunteer's" {
  period = each(Period.all)
  expect is_allowed("olga", state => enter(edit state, second, period, "olga", 1))
  expect breaks(visit_rule, "ann", state => enter(edit state, second, period, "ann", 1))

  var held = example()
  hold(edit held, second, "ann")
  expect is_allowed(each("ann", "olga"), state => enter(edit state, second, period, "ann", 1), held)
  for (member, observer) in [("bo", "bo"), ("bo", "ann"), ("ann", "bo"), ("olga", "olga")] {
    expect breaks(visit_rule, member, state => enter(edit state, second, period, observer, 1), held)
  }
}

test "a count's numbers are changed only by its observer or an organizer" {
  period = each(Period.all)
  var made = example()
  enter(edit made, first, period, "cy", 0)
  expect is_allowed(each("cy", "olga"), state => enter(edit state, first, period, "cy", 9), made)
  expect breaks(visit_rule, "bo", state => enter(edit state, first, period, "cy", 9), made)

  // The square passes to Bo, but Cy's count doesn't.
  hold(edit made, first, "bo")
  expect is_allowed("olga", state => enter(edit state, first, period, "cy", 9), made)
  expect breaks(visit_rule, "bo", state => enter(edit state, first, period, "cy", 9), made)
  expect breaks(visit_rule, "bo", state => enter(edit state, first, period, "bo", 0), made)
  expect breaks(visit_rule, "olga", state => enter(edit state, first, period, "bo", 0), made)
}

test "no volunteer can read why an organizer says that a visit was missed" {
  rule = "no volunteer can read why an organizer says that a visit was missed"
  period = each(Period.all)
  var before = example()
  hold(edit before, second, "bo")
  if each(false, true) { set_visit(edit before, second, period, missed_by("ann")) }
  expect is_allowed("bo", state => set_visit(edit state, second, period, missed_by("bo")), before)
  expect is_allowed(
    "olga",
    state => set_visit(edit state, second, period, missed_by("bo", is_organizer: true)),
    before,
  )
  expect breaks(
    rule,
    "olga",
    state => set_visit(edit state, second, period, missed_by("bo")),
    before,
  )
}

fn refuse(edit state: State, id: SquareId, recorded_by: Text) {
  problem = AccessProblem { kind: :refused, note: "no", recorded_by, recorded_at: Moment.epoch() }
  state.fieldwork.put(id, Fieldwork { ..state.fieldwork_at(id), problem })
}

test "no square is replaced without an organizer" {
  rule = "no square is replaced without an organizer"
  expect is_allowed("olga", state => refuse(edit state, first, "olga"))
  expect breaks(rule, each("cy", "ann"), state => refuse(edit state, first, each("cy", "olga")))
}

fn ask(edit state: State, id: SquareId, requested_by: Text) {
  request = AccessRequest {
    id: "1",
    kind: :refused,
    note: "no",
    requested_by,
    requested_at: Moment.epoch(),
  }

  state.fieldwork.put(id, Fieldwork { ..state.fieldwork_at(id), request })
}

// Cy has asked for the first square to be replaced.
fn with_request() -> State {
  var state = example()
  ask(edit state, first, "cy")
  state
}

fn record(edit state: State, problem: AccessProblem) {
  state.fieldwork.put(first, Fieldwork { ..visited(), problem })
}

test "an access problem says who reported it and who confirmed it, for good" {
  rule = "an access problem says who reported it and who confirmed it, for good"
  expect is_allowed("olga", state => refuse(edit state, second, "olga"))
  expect breaks(rule, "olga", state => refuse(edit state, first, "cy"))

  confirmed = AccessProblem {
    kind: :refused,
    note: "no",
    recorded_by: "cy",
    recorded_at: Moment.epoch(),
    confirmed_by: "olga",
  }

  expect is_allowed("olga", state => record(edit state, confirmed), with_request())
  expect breaks(rule, "olga", state => record(edit state, confirmed))
  for forged in [
    AccessProblem { ..confirmed, kind: :unsafe },
    AccessProblem { ..confirmed, note: "dull" },
    AccessProblem { ..confirmed, recorded_by: "bo" },
    AccessProblem { ..confirmed, recorded_at: Moment.epoch() + 1s },
    AccessProblem { ..confirmed, confirmed_by: "bo" },
    AccessProblem { ..confirmed, is_carried: true },
  ] {
    expect breaks(rule, "olga", state => record(edit state, forged), with_request())
  }

  var refused = example()
  refuse(edit refused, first, "cy")
  expect breaks(rule, "olga", state => state.fieldwork.put(first, visited()), refused)
  expect breaks(rule, "olga", state => refuse(edit state, first, "olga"), refused)
}

test "a square whose late visit is counted is never replaced" {
  rule = "a square whose late visit is counted is never replaced"
  var finished = example()
  enter(edit finished, first, :late, "cy", 0)
  expect breaks(rule, "olga", state => refuse(edit state, first, "olga"), finished)
}

test "a request is made by its volunteer, and ended by them or an organizer" {
  rule = "a request is made by its volunteer, and ended by them or an organizer"
  expect is_allowed("cy", state => ask(edit state, first, "cy"))
  expect breaks(rule, each("bo", "olga"), state => ask(edit state, first, "cy"))

  before = with_request()
  expect breaks(rule, "bo", state => ask(edit state, first, "bo"), before)
  expect breaks(rule, "bo", state => state.fieldwork.put(first, visited()), before)
  expect is_allowed(each("cy", "olga"), state => state.fieldwork.put(first, visited()), before)
}

test "a request waits only while its volunteer has the square and needs access" {
  rule = "a request waits only while its volunteer has the square and needs access"
  expect breaks(rule, "bo", state => ask(edit state, each(first, second), "bo"))

  before = with_request()
  expect is_allowed("cy", state => enter(edit state, first, :early, "cy", 1), before)
  expect breaks(rule, "cy", state => enter(edit state, first, :late, "cy", 1), before)
  expect breaks(rule, "cy", state => hold(edit state, first, none), before)
  expect breaks(rule, "olga", state => refuse(edit state, first, "olga"), before)
}
