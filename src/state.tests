// Helpers for the tests in rules/, which break each rule on purpose. The routes never do, so
// nothing else would notice if a rule were weakened or removed.
import json
import ./group { Code }
import ./scenes/steps
import ./visit { Count, Counted }

fn spring() -> Survey { json.decode<Survey>(steps.spring) }

const farms = Group { region: "Fens", habitat: "farm", size: 4, target: 2 }
const home = Reach { latitude: 52.0, longitude: 0.0, range_km: 10 }
const first: SquareId = ("s", "g", 0)
const second: SquareId = ("s", "g", 1)

fn square(code: Code) -> Square { Square { code, latitude: 52.0, longitude: 0.0 } }

fn visited() -> Fieldwork {
  counted = Counted { date: spring().early.first, counts: Map() }
  Fieldwork { holder: "cy", early: Visit { observer: "cy", outcome: :counted(counted) } }
}

fn hold(edit state: State, id: SquareId, holder: Text?) {
  state.fieldwork.put(id, Fieldwork { ..state.fieldwork_at(id), holder })
}

fn set_reach(edit state: State, member: Str, reach: Reach) {
  state.reaches.put((member, "s"), Private(member, reach))
}

// Cy found nothing on the first square. Ann has been offered the second, and Bo both.
fn example() -> State {
  var state = State {}
  state.surveys.insert("s", spring())
  state.add_group("s", "g", farms, ["a", "b", "c", "d"].map(code => square(code)))
  for member in ["ann", "bo"] { set_reach(edit state, member, home) }
  state.offers.put(("ann", "s"), [second])
  state.offers.put(("bo", "s"), [first, second])
  state.fieldwork.put(first, visited())
  state
}

// Returns the first rule that this member would break by making the edit. Olga is an organizer.
fn broken_rule(member: Str, make_edit: fn(edit State), before: State) -> Text? {
  role = if member == "olga" { organizer_role } else { 0 }
  var after = copy before, tx = saved_state.fake_tx(member, Moment.epoch(), role)
  make_edit(edit after)
  saved_state.run_rules(before, after, edit tx)
  tx.broken_rule.map(broken => Text(broken.text()))
}

fn is_allowed(member: Str, make_edit: fn(edit State), before: State = example()) -> Bool {
  broken_rule(member, make_edit, before) is none
}

// A test says which rule it means, or another that refuses the same edit could cover for it.
fn breaks(rule: Str, member: Str, make_edit: fn(edit State), before: State = example()) -> Bool {
  broken_rule(member, make_edit, before) == Text(rule)
}

fn spring_of(year: Int) -> Survey { json.decode<Survey>(steps.spring.replace("2027", "{year}")) }

fn follow(edit state: State, id: Str, earlier: Str, year: Int = 2029) {
  state.surveys.insert(id, spring_of(year))
  state.follows.insert(id, earlier)
}

// "t" follows "s", and "other" is on its own.
fn two_seasons() -> State {
  var state = State {}
  for id in ["s", "other"] { state.surveys.insert(id, spring()) }
  follow(edit state, "t", "s", 2028)
  state
}

fn listing(species: Str) -> Survey { json.decode<Survey>(steps.spring.replace("coot", species)) }

fn relisted() -> State {
  var state = example()
  state.correct_survey("s", listing("Coot"))
  state
}

const autumn = Moment.from_seconds(1_825_000_000)

// Opens "t" as the season after "s", and then makes another edit in the same change.
fn open_and(edit state: State, make_edit: fn(edit State)) {
  body = steps.spring.replace("2027", "2028")
  state.open_next_season("s", "t", json.decode<Survey>(body), autumn)
  make_edit(edit state)
}

fn opened(take state: State = example()) -> State {
  open_and(edit state, _ => {})
  state
}

fn set_visit(edit state: State, id: SquareId, period: Period, made: Visit?) {
  work = state.fieldwork_at(id)
  state.fieldwork.put(id, match period {
    :early => Fieldwork { ..work, early: made }
    :late => Fieldwork { ..work, late: made }
  })
}

fn counted_by(observer: Text, period: Period, coots: Count) -> Visit {
  counted = Counted { date: spring().window(period).first, counts: Map.of_pairs([("coot", coots)]) }
  Visit { observer, outcome: :counted(counted) }
}

fn enter(edit state: State, id: SquareId, period: Period, observer: Text, coots: Count) {
  set_visit(edit state, id, period, counted_by(observer, period, coots))
}

fn refuse(edit state: State, id: SquareId, recorded_by: Text) {
  problem = AccessProblem { kind: :refused, note: "no", recorded_by, recorded_at: Moment.epoch() }
  state.fieldwork.put(id, Fieldwork { ..state.fieldwork_at(id), problem })
}
