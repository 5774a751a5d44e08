// These tests break each rule in `State.rules` on purpose. The routes never do, so nothing else
// would notice if a rule were weakened or removed.
import json
import ./fieldwork { AccessProblem }
import ./group { Code }
import ./scenes
import ./visit { Counted, Missed, Visit }

fn spring() -> Survey { json.decode<Survey>(scenes.spring) }

const farms = Group { region: "Fens", habitat: "farm", size: 4, target: 2 }
const home = Reach { latitude: 52.0, longitude: 0.0, range_km: 10 }
const first: SquareId = ("s", "g", 0)
const second: SquareId = ("s", "g", 1)

fn square(code: Code) -> Square { Square { code, latitude: 52.0, longitude: 0.0 } }

fn add_lakes(edit state: State) {
  state.add_group(
    "s",
    "lakes",
    Group { ..farms, habitat: "lake" },
    ["w", "x", "y", "z"].map(code => square(code)),
  )
}

fn visited() -> Fieldwork {
  counted = Counted { date: spring().early.first, counts: Map() }
  Fieldwork { holder: "cy", early: Visit { observer: "cy", outcome: :counted(counted) } }
}

fn hold(edit state: State, id: SquareId, holder: Text?) {
  state.fieldwork.put(id, Fieldwork { ..state.fieldwork_at(id), holder })
}

// Cy found nothing on the first square. Ann has been offered the second, and Bo both.
fn example() -> State {
  var state = State {}
  state.surveys.insert("s", spring())
  state.add_group("s", "g", farms, ["a", "b", "c", "d"].map(code => square(code)))
  state.reaches.put(("ann", "s"), Private("ann", home))
  state.offers.put(("ann", "s"), [second])
  state.offers.put(("bo", "s"), [first, second])
  state.fieldwork.put(first, visited())
  state
}

// Returns whether the rules let this member make the edit. Olga is an organizer.
fn is_allowed(member: Str, make_edit: fn(edit State), before: State = example()) -> Bool {
  role = if member == "olga" { organizer_role } else { 0 }
  var after = copy before, tx = saved_state.fake_tx(member, Moment.epoch(), role)
  make_edit(edit after)
  saved_state.run_rules(before, after, edit tx)
  tx.broken_rule is none
}

test "a survey is added by an organizer, and never changes" {
  expect is_allowed("olga", state => state.surveys.insert("t", spring()))
  expect not is_allowed("ann", state => state.surveys.insert("t", spring()))
  expect not is_allowed("olga", state => state.surveys.remove("s"))
  expect not is_allowed("olga", state => state.surveys.put("s", Survey { ..spring(), name: "x" }))
}

test "a group is added by an organizer, and keeps its size and target" {
  expect is_allowed("olga", state => add_lakes(edit state))
  expect not is_allowed("ann", state => add_lakes(edit state))
  expect not is_allowed("olga", state => state.groups.put(("s", "g"), Group { ..farms, size: 5 }))
  expect not is_allowed("olga", state => state.groups.remove(("s", "g")))
}

test "a group's squares and their order never change" {
  expect not is_allowed("olga", state => state.squares.put(("s", "g", 3), square("e")))
  expect not is_allowed("olga", state => state.squares.insert(("s", "g", 4), square("e")))
  expect not is_allowed("olga", state => state.squares.remove(("s", "g", 3)))
}

test "a group has one square for each rank" {
  expect not is_allowed("olga", state => {
    add_lakes(edit state)
    state.squares.remove(("s", "lakes", each(0, 3)))
  })

  expect not is_allowed("olga", state => {
    add_lakes(edit state)
    state.squares.insert(("s", "lakes", each(-1, 4)), square("e"))
  })

  expect not is_allowed("olga", state => state.squares.insert(("s", "moors", 0), square("e")))
}

test "a reach is set by its own volunteer" {
  expect is_allowed("bo", state => state.reaches.put(("bo", "s"), Private("bo", home)))
  expect not is_allowed("olga", state => state.reaches.put(("bo", "s"), Private("bo", home)))
  expect not is_allowed("ann", state => state.reaches.put(("ann", "s"), Private("bo", home)))
}

test "an offer stands until it's withdrawn, or its volunteer leaves" {
  expect is_allowed("ann", state => state.offers.put(("ann", "s"), [second, first]))
  expect not is_allowed("ann", state => state.offers.put(("ann", "s"), [first, second]))
  expect not is_allowed("ann", state => state.offers.put(("ann", "s"), []))
  expect not is_allowed("bo", state => state.offers.put(("ann", "s"), [second, first]))
  expect not is_allowed("ann", state => state.offers.remove(("ann", "s")))
  expect is_allowed("olga", state => state.offers.remove(("ann", "s")))
}

test "a square may leave an offer once someone else has it" {
  expect is_allowed("bo", state => state.offers.put(("bo", "s"), [second]))
  expect not is_allowed("bo", state => state.offers.put(("bo", "s"), [first]))
}

test "a reserve square is never offered" {
  expect not is_allowed("ann", state => state.offers.put(("ann", "s"), [second, ("s", "g", 2)]))
}

test "nothing is done on a reserve square" {
  expect is_allowed("olga", state => state.fieldwork.put(second, Fieldwork {}))
  expect not is_allowed("olga", state => state.fieldwork.put(("s", "g", 2), Fieldwork {}))
}

test "a square has one volunteer, who claimed it from their offer" {
  expect is_allowed("ann", state => hold(edit state, second, "ann"))
  expect not is_allowed("cy", state => hold(edit state, second, "cy"))
  expect not is_allowed("bo", state => hold(edit state, second, "ann"))
  expect not is_allowed("bo", state => hold(edit state, first, "bo"))
  expect not is_allowed("bo", state => hold(edit state, first, none))
  expect is_allowed(each("cy", "olga"), state => hold(edit state, first, none))
}

test "a visit that was counted stays counted" {
  missed = Visit { observer: "cy", outcome: :missed(Missed { reason: "dull" }) }
  expect is_allowed("cy", state => state.fieldwork.put(first, Fieldwork {
    ..visited(),
    late: missed,
  }))

  expect not is_allowed("olga", state => state.fieldwork.put(first, Fieldwork {
    ..visited(),
    early: missed,
  }))

  expect not is_allowed("olga", state => state.fieldwork.remove(first))
}

fn refuse(edit state: State, id: SquareId, recorded_by: Text) {
  problem = AccessProblem { kind: :refused, note: "no", recorded_by, recorded_at: Moment.epoch() }
  state.fieldwork.put(id, Fieldwork { ..state.fieldwork_at(id), problem })
}

test "an access problem is recorded by the square's volunteer or an organizer, for good" {
  expect is_allowed("cy", state => refuse(edit state, first, "cy"))
  expect is_allowed("olga", state => refuse(edit state, second, "olga"))
  expect not is_allowed("ann", state => refuse(edit state, second, "ann"))
  expect not is_allowed("olga", state => refuse(edit state, first, "cy"))

  var refused = example()
  refuse(edit refused, first, "cy")
  expect not is_allowed("olga", state => state.fieldwork.put(first, visited()), refused)
  expect not is_allowed("olga", state => refuse(edit state, first, "olga"), refused)
}
