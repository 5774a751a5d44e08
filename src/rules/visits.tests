// These break each rule in visits.stet on purpose, with the helpers in src/state.tests.
import /src/visit { Count, Reason, Report }

fn move_to_list(edit state: State, list_number: Int) {
  moved = state.fieldwork_at(first).early.map(it => Visit { ..it, list_number })
  set_visit(edit state, first, :early, moved)
}

test "a count goes by the list of species that it was last entered under" {
  rule = "a count goes by the list of species that it was last entered under"
  expect is_allowed("cy", state => move_to_list(edit state, 1), relisted())
  expect breaks(rule, "cy", state => move_to_list(edit state, 2), relisted())
  expect breaks(
    rule,
    "cy",
    state => enter(edit state, first, each(Period.all), "cy", 1),
    relisted(),
  )
  expect breaks(rule, "olga", state => {
    state.correct_survey("s", listing("wren"))
    move_to_list(edit state, 1)
  })
}

fn missed_by(observer: Text, is_organizer: Bool = false) -> Visit {
  author = Actor { id: observer, is_organizer }
  Visit { observer, outcome: Report.missed(Reason { reason: "dull" }).outcome(author) }
}

const count_rule =
  "a count stays until an organizer strikes it out, and the strike until a new count"

test "a count can't be dropped, or turned into a missed visit" {
  missed = missed_by("cy")
  expect is_allowed("cy", state => state.fieldwork.put(first, Fieldwork {
    ..visited(),
    late: missed,
  }))

  expect breaks(count_rule, "olga", state => state.fieldwork.put(first, Fieldwork {
    ..visited(),
    early: missed,
  }))

  expect breaks(count_rule, "olga", state => state.fieldwork.remove(first))
}

fn recount(edit state: State, period: Period, observer: Text, coots: Count) {
  made = Visit { ..counted_by(observer, period, coots), is_recount: true }
  set_visit(edit state, first, period, made)
}

fn strike(edit state: State, period: Period, struck_by: Str) {
  _ = state.fieldwork.update(first, work => work.strike(struck_by, period, "Never went"))
}

test "only an organizer strikes out a count, and only a new count overwrites that" {
  period = each(Period.all)
  var made = example()
  enter(edit made, first, period, "cy", 900)
  expect is_allowed("olga", state => strike(edit state, period, "olga"), made)
  for (member, named) in [("cy", "cy"), ("cy", "olga"), ("olga", "cy")] {
    expect breaks(count_rule, member, state => strike(edit state, period, named), made)
  }

  // Nor can a strike show a count that wasn't there.
  var struck = copy made
  strike(edit struck, period, "olga")
  expect breaks(count_rule, "olga", state => state.fieldwork.put(first, struck.fieldwork_at(first)))

  expect is_allowed("olga", state => recount(edit state, period, "cy", 4), struck)
  other = each(some(missed_by("cy")), none)
  expect breaks(count_rule, "olga", state => set_visit(edit state, first, period, other), struck)
}

test "no volunteer changes a visit that has been struck out" {
  rule = "no volunteer changes a visit that has been struck out"
  (period, holder) = (each(Period.all), each("cy", "bo"))
  var struck = example()
  enter(edit struck, first, period, "cy", 900)
  strike(edit struck, period, "olga")
  hold(edit struck, first, Text(holder))
  if each(false, true) { recount(edit struck, period, holder, 5) }
  expect is_allowed("olga", state => recount(edit state, period, holder, 4), struck)
  expect breaks(rule, holder, state => recount(edit state, period, holder, 900), struck)
  expect breaks(
    rule,
    each(holder, "olga"),
    state => enter(edit state, first, period, holder, 900),
    struck,
  )
}

const visit_rule =
  "a visit is entered by the square's volunteer, and corrected by its observer, or an organizer"

test "a visit is entered by the square's volunteer or an organizer, as the volunteer's" {
  period = each(Period.all)
  expect is_allowed("olga", state => enter(edit state, second, period, "olga", 1))
  expect breaks(visit_rule, "ann", state => enter(edit state, second, period, "ann", 1))

  var held = example()
  hold(edit held, second, "ann")
  expect is_allowed(each("ann", "olga"), state => enter(edit state, second, period, "ann", 1), held)
  for (member, observer) in [("bo", "bo"), ("bo", "ann"), ("ann", "bo"), ("olga", "olga")] {
    expect breaks(visit_rule, member, state => enter(edit state, second, period, observer, 1), held)
  }
}

test "a count's numbers are changed only by its observer or an organizer" {
  period = each(Period.all)
  var made = example()
  enter(edit made, first, period, "cy", 0)
  expect is_allowed(each("cy", "olga"), state => enter(edit state, first, period, "cy", 9), made)
  expect breaks(visit_rule, "bo", state => enter(edit state, first, period, "cy", 9), made)

  // The square passes to Bo, but Cy's count doesn't.
  hold(edit made, first, "bo")
  expect is_allowed("olga", state => enter(edit state, first, period, "cy", 9), made)
  expect breaks(visit_rule, "bo", state => enter(edit state, first, period, "cy", 9), made)
  expect breaks(visit_rule, "bo", state => enter(edit state, first, period, "bo", 0), made)
  expect breaks(visit_rule, "olga", state => enter(edit state, first, period, "bo", 0), made)
}

test "no volunteer can read why an organizer says that a visit was missed" {
  rule = "no volunteer can read why an organizer says that a visit was missed"
  period = each(Period.all)
  var before = example()
  hold(edit before, second, "bo")
  if each(false, true) { set_visit(edit before, second, period, missed_by("ann")) }
  expect is_allowed("bo", state => set_visit(edit state, second, period, missed_by("bo")), before)
  expect is_allowed(
    "olga",
    state => set_visit(edit state, second, period, missed_by("bo", is_organizer: true)),
    before,
  )
  expect breaks(
    rule,
    "olga",
    state => set_visit(edit state, second, period, missed_by("bo")),
    before,
  )
}
