// These break each rule in claims.stet on purpose, with the helpers in src/state.tests.

test "nothing is done on a reserve square" {
  rule = "nothing is done on a reserve square"
  expect is_allowed("olga", state => state.fieldwork.put(second, Fieldwork {}))
  expect breaks(rule, "olga", state => state.fieldwork.put(("s", "g", 2), Fieldwork {}))
}

test "a square has one volunteer, who claimed it from their offer or kept it" {
  rule = "a square has one volunteer, who claimed it from their offer or kept it"
  expect is_allowed("ann", state => hold(edit state, second, "ann"))
  expect breaks(rule, "cy", state => hold(edit state, second, "cy"))
  expect breaks(rule, "bo", state => hold(edit state, second, "ann"))
  expect breaks(rule, "bo", state => hold(edit state, first, "bo"))
  expect breaks(rule, "bo", state => hold(edit state, first, none))
  expect is_allowed(each("cy", "olga"), state => hold(edit state, first, none))

  var refused = example()
  refuse(edit refused, second, "olga")
  expect breaks(rule, "ann", state => hold(edit state, second, "ann"), refused)
}

test "squares are freed a few at a time" {
  var before = example()
  ids: List<SquareId> = List.filled_by(51, rank => ("s", "moors", rank))
  for id in ids { hold(edit before, id, "ann") }

  member = each("ann", "olga")
  expect is_allowed(member, state => free(edit state, ids[1..]), before)
  expect breaks("squares are freed a few at a time", member, state => free(edit state, ids), before)
}

fn free(edit state: State, ids: [SquareId]) {
  for id in ids { hold(edit state, id, none) }
}
