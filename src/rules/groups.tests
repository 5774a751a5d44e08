// These break each rule in groups.stet on purpose, with the helpers in src/state.tests.

fn add_lakes(edit state: State) {
  state.add_group(
    "s",
    "lakes",
    Group { ..farms, habitat: "lake" },
    ["w", "x", "y", "z"].map(code => square(code)),
  )
}

test "a group is added by an organizer, and keeps its size and target" {
  rule = "a group is added by an organizer, and keeps its size and target"
  expect is_allowed("olga", state => add_lakes(edit state))
  expect breaks(rule, "ann", state => add_lakes(edit state))
  expect breaks(rule, "olga", state => state.groups.put(("s", "g"), Group { ..farms, size: 5 }))
  expect breaks(rule, "olga", state => state.groups.remove(("s", "g")))
}

test "a group's squares and their order never change" {
  rule = "a group's squares and their order never change"
  expect breaks(rule, "olga", state => state.squares.put(("s", "g", 3), square("e")))
  expect breaks(rule, "olga", state => state.squares.insert(("s", "g", 4), square("e")))
  expect breaks(rule, "olga", state => state.squares.remove(("s", "g", 3)))
}

test "a group has one square for each rank" {
  rule = "a group has one square for each rank"
  expect breaks(rule, "olga", state => {
    add_lakes(edit state)
    state.squares.remove(("s", "lakes", each(0, 3)))
  })

  expect breaks(rule, "olga", state => {
    add_lakes(edit state)
    state.squares.insert(("s", "lakes", each(-1, 4)), square("e"))
  })

  expect breaks(rule, "olga", state => state.squares.insert(("s", "moors", 0), square("e")))
}
