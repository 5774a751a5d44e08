// These break each rule in seasons.stet on purpose, with the helpers in src/state.tests.
import json

test "only a new survey follows another, which is the latest, for good" {
  rule = "only a new survey follows another, which is the latest, for good"
  before = two_seasons()
  expect is_allowed("olga", state => follow(edit state, "u", "t"), before)
  expect breaks(rule, "olga", state => follow(edit state, "u", each("s", "u", "none")), before)
  expect breaks(rule, "olga", state => state.follows.put(each("s", "t", "u"), "other"), before)
  expect breaks(rule, "olga", state => state.follows.remove("t"), before)
}

test "a season begins after the one before it has ended" {
  rule = "a season begins after the one before it has ended"
  before = two_seasons()
  expect breaks(rule, "olga", state => follow(edit state, "u", "t", each(2027, 2028)), before)

  (first_day, broken) = each(("2027-03-08", some(Text(rule))), ("2027-03-09", none))
  moved = json.decode<Survey>(json.encode(spring_of(2028)).replace("2028-02-20", first_day))
  expect broken_rule("olga", state => state.surveys.put("t", moved), before) == broken
}

test "a season opens with just the groups, targets and orders of the one before" {
  rule = "a season opens with just the groups, targets and orders of the one before"
  expect is_allowed("olga", state => open_and(edit state, _ => {}))
  expect breaks(rule, "olga", state => open_and(edit state, it => it.groups.remove(("t", "g"))))

  carried = farms.carried_from("s")
  for (id, group) in [
    ("g", Group { ..carried, target: 3 }),
    ("g", Group { ..carried, loaded_in: "other" }),
    ("lakes", Group { ..carried, habitat: "lake" }),
  ] {
    expect breaks(
      rule,
      "olga",
      state => open_and(edit state, it => it.groups.put(("t", id), group)),
    )
  }

  // The group is loaded again, in another order.
  expect breaks(rule, "olga", state => open_and(edit state, it => {
    it.groups.put(("t", "g"), farms)
    add_squares(edit it.squares, "t", [], "g", ["d", "c", "b", "a"].map(code => square(code)))
  }))

  // No other group may go without squares of its own.
  expect breaks(rule, "olga", state => state.groups.insert(("s", "lakes"), Group {
    ..carried,
    habitat: "lake",
  }))
}

fn add_moor(edit state: State, survey: Str) {
  state.groups.insert((survey, "moor"), Group { ..farms, habitat: "moor", size: 1, target: 1 })
  state.squares.insert((survey, "moor", 0), square("m"))
}

test "a season opens with just the replaced squares and the kept claims of the one before" {
  rule = "a season opens with just the replaced squares and the kept claims of the one before"
  var before = example()
  refuse(edit before, second, "olga")
  expect is_allowed("olga", state => open_and(edit state, _ => {}), before)

  tamper = each(0..5)
  expect breaks(
    rule,
    "olga",
    state => open_and(edit state, it => match tamper {
      0 => it.fieldwork.remove(("t", "g", each(0, 1)))
      1 => refuse(edit it, ("t", "g", each(1, 2)), "olga")
      2 => hold(edit it, ("t", "g", each(1, 2)), "cy")
      3 => hold(edit it, ("t", "g", 0), each(some(Text("bo")), none))
      else => it.fieldwork.put(("t", "g", 0), visited())
    }),
    before,
  )
}

test "only the latest season gets a new group or access problem" {
  rule = "only the latest season gets a new group or access problem"
  expect is_allowed("olga", state => refuse(edit state, ("t", "g", 1), "olga"), opened())
  expect breaks(rule, "olga", state => refuse(edit state, second, "olga"), opened())
  expect is_allowed("olga", state => add_moor(edit state, "t"), opened())
  expect breaks(rule, "olga", state => add_moor(edit state, "s"), opened())
  expect breaks(rule, "olga", state => open_and(edit state, it => add_moor(edit it, "s")))
}
