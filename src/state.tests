// These tests break each rule in `State.rules` on purpose. The routes never do, so nothing else
// would notice if a rule were weakened or removed.
import json
import server/members
import ./group { Code }
import ./scenes/steps
import ./visit { Count, Counted, Reason, Report }

fn spring() -> Survey { json.decode<Survey>(steps.spring) }

const farms = Group { region: "Fens", habitat: "farm", size: 4, target: 2 }
const home = Reach { latitude: 52.0, longitude: 0.0, range_km: 10 }
const first: SquareId = ("s", "g", 0)
const second: SquareId = ("s", "g", 1)

fn square(code: Code) -> Square { Square { code, latitude: 52.0, longitude: 0.0 } }

fn add_lakes(edit state: State) {
  state.add_group(
    "s",
    "lakes",
    Group { ..farms, habitat: "lake" },
    ["w", "x", "y", "z"].map(code => square(code)),
  )
}

fn visited() -> Fieldwork {
  counted = Counted { date: spring().early.first, counts: Map() }
  Fieldwork { holder: "cy", early: Visit { observer: "cy", outcome: :counted(counted) } }
}

fn hold(edit state: State, id: SquareId, holder: Text?) {
  state.fieldwork.put(id, Fieldwork { ..state.fieldwork_at(id), holder })
}

fn set_reach(edit state: State, member: Str, reach: Reach) {
  state.reaches.put((member, "s"), Private(member, reach))
}

// Cy found nothing on the first square. Ann has been offered the second, and Bo both.
fn example() -> State {
  var state = State {}
  state.surveys.insert("s", spring())
  state.add_group("s", "g", farms, ["a", "b", "c", "d"].map(code => square(code)))
  for member in ["ann", "bo"] { set_reach(edit state, member, home) }
  state.offers.put(("ann", "s"), [second])
  state.offers.put(("bo", "s"), [first, second])
  state.fieldwork.put(first, visited())
  state
}

// Returns the first rule that this member would break by making the edit. Olga is an organizer.
fn broken_rule(member: Str, make_edit: fn(edit State), before: State) -> Text? {
  role = if member == "olga" { organizer_role } else { 0 }
  var after = copy before, tx = saved_state.fake_tx(member, Moment.epoch(), role)
  make_edit(edit after)
  saved_state.run_rules(before, after, edit tx)
  tx.broken_rule.map(broken => Text(broken.text()))
}

fn is_allowed(member: Str, make_edit: fn(edit State), before: State = example()) -> Bool {
  broken_rule(member, make_edit, before) is none
}

// A test says which rule it means, or another that refuses the same edit could cover for it.
fn breaks(rule: Str, member: Str, make_edit: fn(edit State), before: State = example()) -> Bool {
  broken_rule(member, make_edit, before) == Text(rule)
}

fn spring_of(year: Int) -> Survey { json.decode<Survey>(steps.spring.replace("2027", "{year}")) }

fn rename(edit state: State, id: Str) { _ = state.surveys.update(id, it => it.name = "Renamed") }

test "a survey is added or corrected by an organizer, and stays" {
  rule = "a survey is added or corrected by an organizer, and stays"
  expect is_allowed("olga", state => state.surveys.insert("t", spring()))
  expect breaks(rule, "ann", state => state.surveys.insert("t", spring()))
  expect breaks(rule, "olga", state => state.surveys.remove("s"))
  expect is_allowed("olga", state => rename(edit state, "s"))
  expect breaks(rule, "ann", state => rename(edit state, "s"))
}

fn follow(edit state: State, id: Str, earlier: Str, year: Int = 2029) {
  state.surveys.insert(id, spring_of(year))
  state.follows.insert(id, earlier)
}

// "t" follows "s", and "other" is on its own.
fn two_seasons() -> State {
  var state = State {}
  for id in ["s", "other"] { state.surveys.insert(id, spring()) }
  follow(edit state, "t", "s", 2028)
  state
}

test "only the latest season is corrected" {
  rule = "only the latest season is corrected"
  expect is_allowed("olga", state => rename(edit state, "t"), two_seasons())
  expect breaks(rule, "olga", state => rename(edit state, "s"), two_seasons())
  expect breaks(rule, "olga", state => open_and(edit state, it => rename(edit it, "s")))
}

test "a species that has been counted stays on the list" {
  rule = "a species that has been counted stays on the list"
  corrected = json.decode<Survey>(steps.spring.replace("coot", each("wren", "Coot")))
  (coots, broken) = each((1, some(Text(rule))), (0, none))
  var before = example()
  enter(edit before, first, each(Period.all), "cy", coots)
  expect broken_rule("olga", state => {
    state.earlier_lists.insert(("s", 0), spring().species)
    state.surveys.put("s", corrected)
  }, before) == broken
}

fn listing(species: Str) -> Survey { json.decode<Survey>(steps.spring.replace("coot", species)) }

test "a list of species that's replaced is kept under its number" {
  rule = "a list of species that's replaced is kept under its number"
  expect is_allowed("olga", state => state.correct_survey("s", listing("wren")))
  expect breaks(rule, "olga", state => state.surveys.put("s", listing("wren")))
  expect breaks(rule, "olga", state => state.earlier_lists.insert(("s", 0), spring().species))

  (number, kept) = each((1, "coot"), (0, "rook"))
  expect breaks(rule, "olga", state => {
    state.surveys.put("s", listing("wren"))
    state.earlier_lists.insert(("s", number), listing(kept).species)
  })

  expect breaks(rule, "olga", state => state.earlier_lists.remove(("s", 0)), relisted())
  expect breaks(
    rule,
    "olga",
    state => state.earlier_lists.put(("s", 0), listing("rook").species),
    relisted(),
  )
}

fn relisted() -> State {
  var state = example()
  state.correct_survey("s", listing("Coot"))
  state
}

fn move_to_list(edit state: State, list: Int) {
  _ = state.fieldwork.update(first, work => work.early = work.early.map(it => Visit { ..it, list }))
}

test "a count goes by the list of species that it was last entered under" {
  rule = "a count goes by the list of species that it was last entered under"
  expect is_allowed("cy", state => move_to_list(edit state, 1), relisted())
  expect breaks(rule, "cy", state => move_to_list(edit state, 2), relisted())
  expect breaks(
    rule,
    "cy",
    state => enter(edit state, first, each(Period.all), "cy", 1),
    relisted(),
  )
  expect breaks(rule, "olga", state => {
    state.correct_survey("s", listing("wren"))
    move_to_list(edit state, 1)
  })
}

test "only a new survey follows another, which is the latest, for good" {
  rule = "only a new survey follows another, which is the latest, for good"
  before = two_seasons()
  expect is_allowed("olga", state => follow(edit state, "u", "t"), before)
  expect breaks(rule, "olga", state => follow(edit state, "u", each("s", "u", "none")), before)
  expect breaks(rule, "olga", state => state.follows.put(each("s", "t", "u"), "other"), before)
  expect breaks(rule, "olga", state => state.follows.remove("t"), before)
}

test "a season begins after the one before it has ended" {
  rule = "a season begins after the one before it has ended"
  before = two_seasons()
  expect breaks(rule, "olga", state => follow(edit state, "u", "t", each(2027, 2028)), before)

  (first_day, broken) = each(("2027-03-08", some(Text(rule))), ("2027-03-09", none))
  moved = json.decode<Survey>(json.encode(spring_of(2028)).replace("2028-02-20", first_day))
  expect broken_rule("olga", state => state.surveys.put("t", moved), before) == broken
}

test "a group is added by an organizer, and keeps its size and target" {
  rule = "a group is added by an organizer, and keeps its size and target"
  expect is_allowed("olga", state => add_lakes(edit state))
  expect breaks(rule, "ann", state => add_lakes(edit state))
  expect breaks(rule, "olga", state => state.groups.put(("s", "g"), Group { ..farms, size: 5 }))
  expect breaks(rule, "olga", state => state.groups.remove(("s", "g")))
}

test "a group's squares and their order never change" {
  rule = "a group's squares and their order never change"
  expect breaks(rule, "olga", state => state.squares.put(("s", "g", 3), square("e")))
  expect breaks(rule, "olga", state => state.squares.insert(("s", "g", 4), square("e")))
  expect breaks(rule, "olga", state => state.squares.remove(("s", "g", 3)))
}

test "a group has one square for each rank" {
  rule = "a group has one square for each rank"
  expect breaks(rule, "olga", state => {
    add_lakes(edit state)
    state.squares.remove(("s", "lakes", each(0, 3)))
  })

  expect breaks(rule, "olga", state => {
    add_lakes(edit state)
    state.squares.insert(("s", "lakes", each(-1, 4)), square("e"))
  })

  expect breaks(rule, "olga", state => state.squares.insert(("s", "moors", 0), square("e")))
}

const autumn = Moment.from_seconds(1_825_000_000)

// Opens "t" as the season after "s", and then makes another edit in the same change.
fn open_and(edit state: State, make_edit: fn(edit State)) {
  body = steps.spring.replace("2027", "2028")
  state.open_next_season("s", "t", json.decode<Survey>(body), autumn)
  make_edit(edit state)
}

fn opened(take state: State = example()) -> State {
  open_and(edit state, _ => {})
  state
}

test "a season opens with just the groups, targets and orders of the one before" {
  rule = "a season opens with just the groups, targets and orders of the one before"
  expect is_allowed("olga", state => open_and(edit state, _ => {}))
  expect breaks(rule, "olga", state => open_and(edit state, it => it.groups.remove(("t", "g"))))

  carried = farms.carried_from("s")
  for (id, group) in [
    ("g", Group { ..carried, target: 3 }),
    ("g", Group { ..carried, loaded_in: "other" }),
    ("lakes", Group { ..carried, habitat: "lake" }),
  ] {
    expect breaks(
      rule,
      "olga",
      state => open_and(edit state, it => it.groups.put(("t", id), group)),
    )
  }

  // The group is loaded again, in another order.
  expect breaks(rule, "olga", state => open_and(edit state, it => {
    it.groups.put(("t", "g"), farms)
    add_squares(edit it.squares, "t", [], "g", ["d", "c", "b", "a"].map(code => square(code)))
  }))

  // No other group may go without squares of its own.
  expect breaks(rule, "olga", state => state.groups.insert(("s", "lakes"), Group {
    ..carried,
    habitat: "lake",
  }))
}

fn add_moor(edit state: State, survey: Str) {
  state.groups.insert((survey, "moor"), Group { ..farms, habitat: "moor", size: 1, target: 1 })
  state.squares.insert((survey, "moor", 0), square("m"))
}

test "a season opens with just the replaced squares and the kept claims of the one before" {
  rule = "a season opens with just the replaced squares and the kept claims of the one before"
  var before = example()
  refuse(edit before, second, "olga")
  expect is_allowed("olga", state => open_and(edit state, _ => {}), before)

  tamper = each(0..5)
  expect breaks(
    rule,
    "olga",
    state => open_and(edit state, it => match tamper {
      0 => it.fieldwork.remove(("t", "g", each(0, 1)))
      1 => refuse(edit it, ("t", "g", each(1, 2)), "olga")
      2 => hold(edit it, ("t", "g", each(1, 2)), "cy")
      3 => hold(edit it, ("t", "g", 0), each(some(Text("bo")), none))
      else => it.fieldwork.put(("t", "g", 0), visited())
    }),
    before,
  )
}

test "a square that was replaced in an earlier season gets no visit" {
  rule = "a square that was replaced in an earlier season gets no visit"
  var before = example()
  refuse(edit before, second, "olga")
  (period, next) = (each(Period.all), opened(before))
  expect is_allowed("olga", state => enter(edit state, second, period, "olga", 1), next)
  expect breaks(rule, "olga", state => enter(edit state, ("t", "g", 1), period, "olga", 1), next)
}

test "only the latest season gets a new group or access problem" {
  rule = "only the latest season gets a new group or access problem"
  expect is_allowed("olga", state => refuse(edit state, ("t", "g", 1), "olga"), opened())
  expect breaks(rule, "olga", state => refuse(edit state, second, "olga"), opened())
  expect is_allowed("olga", state => add_moor(edit state, "t"), opened())
  expect breaks(rule, "olga", state => add_moor(edit state, "s"), opened())
  expect breaks(rule, "olga", state => open_and(edit state, it => add_moor(edit it, "s")))
}

test "a reach is set by its own volunteer" {
  rule = "a reach is set by its own volunteer"
  expect is_allowed("cy", state => set_reach(edit state, "cy", home))
  expect breaks(rule, "olga", state => set_reach(edit state, "cy", home))
  expect breaks(rule, "ann", state => state.reaches.put(("ann", "s"), Private("bo", home)))
}

test "while an offer stands, its reach only widens" {
  rule = "while an offer stands, its reach only widens"
  expect is_allowed("ann", state => set_reach(edit state, "ann", Reach { ..home, range_km: 11 }))
  expect breaks(rule, "ann", state => state.reaches.remove(("ann", "s")))

  other = each(
    Reach { ..home, range_km: 9 },
    Reach { ..home, latitude: 52.1, range_km: 99 },
    Reach { ..home, longitude: 0.1, range_km: 99 },
  )
  var before = example()
  before.offers.put(("ann", "s"), [])
  expect breaks(rule, "ann", state => set_reach(edit state, "ann", other), before)
  before.offers.remove(("ann", "s"))
  expect is_allowed("ann", state => set_reach(edit state, "ann", other), before)
}

test "an offer stands until it's withdrawn, or its volunteer leaves" {
  rule = "an offer stands until it's withdrawn, or its volunteer leaves"
  var freed = example()
  hold(edit freed, first, none)
  expect is_allowed("ann", state => state.offers.put(("ann", "s"), [second, first]), freed)
  expect breaks(rule, "ann", state => state.offers.put(("ann", "s"), [first, second]))
  expect breaks(rule, "ann", state => state.offers.put(("ann", "s"), []))
  expect breaks(rule, "bo", state => state.offers.put(("ann", "s"), [second, first]))
  expect breaks(rule, "ann", state => state.offers.remove(("ann", "s")))
  expect is_allowed("olga", state => state.offers.remove(("ann", "s")))
}

test "a volunteer can't drop their offer along with their reach, unless they have left" {
  var tx = saved_state.fake_tx("ann", Moment.epoch())
  is_member = each(true, false)
  if is_member {
    added = members.add_account(edit tx, "ann", members.no_password(), database)
    saved_state.act_as(edit tx, added.id)
  }

  var before = example()
  set_reach(edit before, tx.user_id, home)
  before.offers.put((tx.user_id, "s"), [second])
  var after = copy before
  after.reaches.remove((tx.user_id, "s"))
  after.offers.remove((tx.user_id, "s"))
  saved_state.run_rules(before, after, edit tx)

  rule = "an offer stands until it's withdrawn, or its volunteer leaves"
  expect tx.broken_rule.map(broken => Text(broken.text()))
    == if is_member { some(Text(rule)) } else { none }
}

test "a square may leave an offer once someone else has it" {
  rule = "an offer stands until it's withdrawn, or its volunteer leaves"
  expect is_allowed("bo", state => state.offers.put(("bo", "s"), [second]))
  expect breaks(rule, "bo", state => state.offers.put(("bo", "s"), [first]))
}

const far_away = Square { code: "far", latitude: 52.1, longitude: 0.0 }

// This adds five sample lakes, the last of which is out of reach, and a lake in another survey.
fn with_lakes() -> State {
  var state = example()
  lakes = Group { ..farms, habitat: "lake", size: 5, target: 5 }
  state.add_group(
    "s",
    "lakes",
    lakes,
    ["w", "x", "y", "z"].map(code => square(code))[..] + [far_away],
  )
  state.add_group("t", "lakes", Group { ..lakes, size: 1, target: 1 }, [square("w")])
  state
}

fn lake(rank: Int) -> SquareId { ("s", "lakes", rank) }

fn add_to_offer(edit state: State, added: [SquareId]) {
  state.offers.put(("ann", "s"), state.offer_to("ann", "s") + added)
}

test "an offer is filled up to three squares, each of them once" {
  rule = "an offer is filled up to three squares, each of them once"
  before = with_lakes()
  expect is_allowed("ann", state => add_to_offer(edit state, [lake(0), lake(1)]), before)
  expect breaks(rule, "ann", state => add_to_offer(edit state, [lake(0), lake(1), lake(2)]), before)
  expect breaks(rule, "ann", state => add_to_offer(edit state, [lake(0), lake(0)]), before)
  expect breaks(rule, "ann", state => add_to_offer(edit state, [second]), before)
}

test "an offer is filled with vacant sample squares within reach" {
  rule = "an offer is filled with vacant sample squares within reach"
  var before = with_lakes()
  refuse(edit before, lake(0), "olga")
  before.fieldwork.put(lake(1), Fieldwork { late: visited().early })

  // These are claimed, a reserve, replaced, finished, too far, and in another survey.
  id = each(first, ("s", "g", 2), lake(0), lake(1), lake(4), ("t", "lakes", 0))
  expect breaks(rule, "ann", state => add_to_offer(edit state, [id]), before)
  expect breaks(rule, "cy", state => state.offers.put(("cy", "s"), [second]))
}

test "a reserve square is never offered" {
  rule = "a reserve square is never offered"

  // The rule above stops one from getting in, so this takes an offer that somehow has one already.
  var before = with_lakes()
  add_to_offer(edit before, [("s", "g", 2)])
  expect breaks(rule, "ann", state => add_to_offer(edit state, [lake(0)]), before)
}

test "nothing is done on a reserve square" {
  rule = "nothing is done on a reserve square"
  expect is_allowed("olga", state => state.fieldwork.put(second, Fieldwork {}))
  expect breaks(rule, "olga", state => state.fieldwork.put(("s", "g", 2), Fieldwork {}))
}

test "a square has one volunteer, who claimed it from their offer or kept it" {
  rule = "a square has one volunteer, who claimed it from their offer or kept it"
  expect is_allowed("ann", state => hold(edit state, second, "ann"))
  expect breaks(rule, "cy", state => hold(edit state, second, "cy"))
  expect breaks(rule, "bo", state => hold(edit state, second, "ann"))
  expect breaks(rule, "bo", state => hold(edit state, first, "bo"))
  expect breaks(rule, "bo", state => hold(edit state, first, none))
  expect is_allowed(each("cy", "olga"), state => hold(edit state, first, none))

  var refused = example()
  refuse(edit refused, second, "olga")
  expect breaks(rule, "ann", state => hold(edit state, second, "ann"), refused)
}

test "squares are freed a few at a time" {
  var before = example()
  ids: List<SquareId> = List.filled_by(51, rank => ("s", "moors", rank))
  for id in ids { hold(edit before, id, "ann") }

  member = each("ann", "olga")
  expect is_allowed(member, state => free(edit state, ids[1..]), before)
  expect breaks("squares are freed a few at a time", member, state => free(edit state, ids), before)
}

fn free(edit state: State, ids: [SquareId]) {
  for id in ids { hold(edit state, id, none) }
}

fn missed_by(observer: Text, is_organizer: Bool = false) -> Visit {
  author = Actor { id: observer, is_organizer }
  Visit { observer, outcome: Report.missed(Reason { reason: "dull" }).outcome(author) }
}

const count_rule =
  "a count stays until an organizer strikes it out, and the strike until a new count"

test "a count can't be dropped, or turned into a missed visit" {
  missed = missed_by("cy")
  expect is_allowed("cy", state => state.fieldwork.put(first, Fieldwork {
    ..visited(),
    late: missed,
  }))

  expect breaks(count_rule, "olga", state => state.fieldwork.put(first, Fieldwork {
    ..visited(),
    early: missed,
  }))

  expect breaks(count_rule, "olga", state => state.fieldwork.remove(first))
}

fn set_visit(edit state: State, id: SquareId, period: Period, made: Visit?) {
  work = state.fieldwork_at(id)
  state.fieldwork.put(id, match period {
    :early => Fieldwork { ..work, early: made }
    :late => Fieldwork { ..work, late: made }
  })
}

fn counted_by(observer: Text, period: Period, coots: Count) -> Visit {
  counted = Counted { date: spring().window(period).first, counts: Map.of_pairs([("coot", coots)]) }
  Visit { observer, outcome: :counted(counted) }
}

fn enter(edit state: State, id: SquareId, period: Period, observer: Text, coots: Count) {
  set_visit(edit state, id, period, counted_by(observer, period, coots))
}

fn recount(edit state: State, period: Period, observer: Text, coots: Count) {
  made = Visit { ..counted_by(observer, period, coots), is_recount: true }
  set_visit(edit state, first, period, made)
}

fn strike(edit state: State, period: Period, struck_by: Str) {
  _ = state.fieldwork.update(first, work => work.strike(struck_by, period, "Never went"))
}

test "only an organizer strikes out a count, and only a new count overwrites that" {
  period = each(Period.all)
  var made = example()
  enter(edit made, first, period, "cy", 900)
  expect is_allowed("olga", state => strike(edit state, period, "olga"), made)
  for (member, named) in [("cy", "cy"), ("cy", "olga"), ("olga", "cy")] {
    expect breaks(count_rule, member, state => strike(edit state, period, named), made)
  }

  // Nor can a strike show a count that wasn't there.
  var struck = copy made
  strike(edit struck, period, "olga")
  expect breaks(count_rule, "olga", state => state.fieldwork.put(first, struck.fieldwork_at(first)))

  expect is_allowed("olga", state => recount(edit state, period, "cy", 4), struck)
  other = each(some(missed_by("cy")), none)
  expect breaks(count_rule, "olga", state => set_visit(edit state, first, period, other), struck)
}

test "no volunteer changes a visit that has been struck out" {
  rule = "no volunteer changes a visit that has been struck out"
  (period, holder) = (each(Period.all), each("cy", "bo"))
  var struck = example()
  enter(edit struck, first, period, "cy", 900)
  strike(edit struck, period, "olga")
  hold(edit struck, first, Text(holder))
  if each(false, true) { recount(edit struck, period, holder, 5) }
  expect is_allowed("olga", state => recount(edit state, period, holder, 4), struck)
  expect breaks(rule, holder, state => recount(edit state, period, holder, 900), struck)
  expect breaks(
    rule,
    each(holder, "olga"),
    state => enter(edit state, first, period, holder, 900),
    struck,
  )
}

const visit_rule =
  "a visit is entered by the square's volunteer, and corrected by its observer, or an organizer"

test "a visit is entered by the square's volunteer or an organizer, as the volunteer's" {
  period = each(Period.all)
  expect is_allowed("olga", state => enter(edit state, second, period, "olga", 1))
  expect breaks(visit_rule, "ann", state => enter(edit state, second, period, "ann", 1))

  var held = example()
  hold(edit held, second, "ann")
  expect is_allowed(each("ann", "olga"), state => enter(edit state, second, period, "ann", 1), held)
  for (member, observer) in [("bo", "bo"), ("bo", "ann"), ("ann", "bo"), ("olga", "olga")] {
    expect breaks(visit_rule, member, state => enter(edit state, second, period, observer, 1), held)
  }
}

test "a count's numbers are changed only by its observer or an organizer" {
  period = each(Period.all)
  var made = example()
  enter(edit made, first, period, "cy", 0)
  expect is_allowed(each("cy", "olga"), state => enter(edit state, first, period, "cy", 9), made)
  expect breaks(visit_rule, "bo", state => enter(edit state, first, period, "cy", 9), made)

  // The square passes to Bo, but Cy's count doesn't.
  hold(edit made, first, "bo")
  expect is_allowed("olga", state => enter(edit state, first, period, "cy", 9), made)
  expect breaks(visit_rule, "bo", state => enter(edit state, first, period, "cy", 9), made)
  expect breaks(visit_rule, "bo", state => enter(edit state, first, period, "bo", 0), made)
  expect breaks(visit_rule, "olga", state => enter(edit state, first, period, "bo", 0), made)
}

test "no volunteer can read why an organizer says that a visit was missed" {
  rule = "no volunteer can read why an organizer says that a visit was missed"
  period = each(Period.all)
  var before = example()
  hold(edit before, second, "bo")
  if each(false, true) { set_visit(edit before, second, period, missed_by("ann")) }
  expect is_allowed("bo", state => set_visit(edit state, second, period, missed_by("bo")), before)
  expect is_allowed(
    "olga",
    state => set_visit(edit state, second, period, missed_by("bo", is_organizer: true)),
    before,
  )
  expect breaks(
    rule,
    "olga",
    state => set_visit(edit state, second, period, missed_by("bo")),
    before,
  )
}

fn refuse(edit state: State, id: SquareId, recorded_by: Text) {
  problem = AccessProblem { kind: :refused, note: "no", recorded_by, recorded_at: Moment.epoch() }
  state.fieldwork.put(id, Fieldwork { ..state.fieldwork_at(id), problem })
}

test "no square is replaced without an organizer" {
  rule = "no square is replaced without an organizer"
  expect is_allowed("olga", state => refuse(edit state, first, "olga"))
  expect breaks(rule, each("cy", "ann"), state => refuse(edit state, first, each("cy", "olga")))
}

fn ask(edit state: State, id: SquareId, requested_by: Text) {
  request = AccessRequest {
    id: "1",
    kind: :refused,
    note: "no",
    requested_by,
    requested_at: Moment.epoch(),
  }

  state.fieldwork.put(id, Fieldwork { ..state.fieldwork_at(id), request })
}

// Cy has asked for the first square to be replaced.
fn with_request() -> State {
  var state = example()
  ask(edit state, first, "cy")
  state
}

fn record(edit state: State, problem: AccessProblem) {
  state.fieldwork.put(first, Fieldwork { ..visited(), problem })
}

test "an access problem says who reported it and who confirmed it, for good" {
  rule = "an access problem says who reported it and who confirmed it, for good"
  expect is_allowed("olga", state => refuse(edit state, second, "olga"))
  expect breaks(rule, "olga", state => refuse(edit state, first, "cy"))

  confirmed = AccessProblem {
    kind: :refused,
    note: "no",
    recorded_by: "cy",
    recorded_at: Moment.epoch(),
    confirmed_by: "olga",
  }

  expect is_allowed("olga", state => record(edit state, confirmed), with_request())
  expect breaks(rule, "olga", state => record(edit state, confirmed))
  for forged in [
    AccessProblem { ..confirmed, kind: :unsafe },
    AccessProblem { ..confirmed, note: "dull" },
    AccessProblem { ..confirmed, recorded_by: "bo" },
    AccessProblem { ..confirmed, recorded_at: Moment.epoch() + 1s },
    AccessProblem { ..confirmed, confirmed_by: "bo" },
    AccessProblem { ..confirmed, is_carried: true },
  ] {
    expect breaks(rule, "olga", state => record(edit state, forged), with_request())
  }

  var refused = example()
  refuse(edit refused, first, "cy")
  expect breaks(rule, "olga", state => state.fieldwork.put(first, visited()), refused)
  expect breaks(rule, "olga", state => refuse(edit state, first, "olga"), refused)
}

test "a square whose late visit is counted is never replaced" {
  rule = "a square whose late visit is counted is never replaced"
  var finished = example()
  enter(edit finished, first, :late, "cy", 0)
  expect breaks(rule, "olga", state => refuse(edit state, first, "olga"), finished)
}

test "a request is made by its volunteer, and ended by them or an organizer" {
  rule = "a request is made by its volunteer, and ended by them or an organizer"
  expect is_allowed("cy", state => ask(edit state, first, "cy"))
  expect breaks(rule, each("bo", "olga"), state => ask(edit state, first, "cy"))

  before = with_request()
  expect breaks(rule, "bo", state => ask(edit state, first, "bo"), before)
  expect breaks(rule, "bo", state => state.fieldwork.put(first, visited()), before)
  expect is_allowed(each("cy", "olga"), state => state.fieldwork.put(first, visited()), before)
}

test "a request waits only while its volunteer has the square and needs access" {
  rule = "a request waits only while its volunteer has the square and needs access"
  expect breaks(rule, "bo", state => ask(edit state, each(first, second), "bo"))

  before = with_request()
  expect is_allowed("cy", state => enter(edit state, first, :early, "cy", 1), before)
  expect breaks(rule, "cy", state => enter(edit state, first, :late, "cy", 1), before)
  expect breaks(rule, "cy", state => hold(edit state, first, none), before)
  expect breaks(rule, "olga", state => refuse(edit state, first, "olga"), before)
}
