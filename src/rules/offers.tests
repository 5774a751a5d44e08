// These break each rule in offers.stet on purpose, with the helpers in src/state.tests.
import server/members

test "a reach is set by its own volunteer" {
  rule = "a reach is set by its own volunteer"
  expect is_allowed("cy", state => set_reach(edit state, "cy", home))
  expect breaks(rule, "olga", state => set_reach(edit state, "cy", home))
  expect breaks(rule, "ann", state => state.reaches.put(("ann", "s"), Private("bo", home)))
}

test "while an offer stands, its reach only widens" {
  rule = "while an offer stands, its reach only widens"
  expect is_allowed("ann", state => set_reach(edit state, "ann", Reach { ..home, range_km: 11 }))
  expect breaks(rule, "ann", state => state.reaches.remove(("ann", "s")))

  other = each(
    Reach { ..home, range_km: 9 },
    Reach { ..home, latitude: 52.1, range_km: 99 },
    Reach { ..home, longitude: 0.1, range_km: 99 },
  )
  var before = example()
  before.offers.put(("ann", "s"), [])
  expect breaks(rule, "ann", state => set_reach(edit state, "ann", other), before)
  before.offers.remove(("ann", "s"))
  expect is_allowed("ann", state => set_reach(edit state, "ann", other), before)
}

test "an offer stands until it's withdrawn, or its volunteer leaves" {
  rule = "an offer stands until it's withdrawn, or its volunteer leaves"
  var freed = example()
  hold(edit freed, first, none)
  expect is_allowed("ann", state => state.offers.put(("ann", "s"), [second, first]), freed)
  expect breaks(rule, "ann", state => state.offers.put(("ann", "s"), [first, second]))
  expect breaks(rule, "ann", state => state.offers.put(("ann", "s"), []))
  expect breaks(rule, "bo", state => state.offers.put(("ann", "s"), [second, first]))
  expect breaks(rule, "ann", state => state.offers.remove(("ann", "s")))
  expect is_allowed("olga", state => state.offers.remove(("ann", "s")))
}

test "a volunteer can't drop their offer along with their reach, unless they have left" {
  var tx = saved_state.fake_tx("ann", Moment.epoch())
  is_member = each(true, false)
  if is_member {
    added = members.add_account(edit tx, "ann", members.no_password(), database)
    saved_state.act_as(edit tx, added.id)
  }

  var before = example()
  set_reach(edit before, tx.user_id, home)
  before.offers.put((tx.user_id, "s"), [second])
  var after = copy before
  after.reaches.remove((tx.user_id, "s"))
  after.offers.remove((tx.user_id, "s"))
  saved_state.run_rules(before, after, edit tx)

  rule = "an offer stands until it's withdrawn, or its volunteer leaves"
  expect tx.broken_rule.map(broken => Text(broken.text()))
    == if is_member { some(Text(rule)) } else { none }
}

test "a square may leave an offer once someone else has it" {
  rule = "an offer stands until it's withdrawn, or its volunteer leaves"
  expect is_allowed("bo", state => state.offers.put(("bo", "s"), [second]))
  expect breaks(rule, "bo", state => state.offers.put(("bo", "s"), [first]))
}

const far_away = Square { code: "far", latitude: 52.1, longitude: 0.0 }

// This adds five sample lakes, the last of which is out of reach, and a lake in another survey.
fn with_lakes() -> State {
  var state = example()
  lakes = Group { ..farms, habitat: "lake", size: 5, target: 5 }
  state.add_group(
    "s",
    "lakes",
    lakes,
    ["w", "x", "y", "z"].map(code => square(code))[..] + [far_away],
  )
  state.add_group("t", "lakes", Group { ..lakes, size: 1, target: 1 }, [square("w")])
  state
}

fn lake(rank: Int) -> SquareId { ("s", "lakes", rank) }

fn add_to_offer(edit state: State, added: [SquareId]) {
  state.offers.put(("ann", "s"), state.offer_to("ann", "s") + added)
}

test "an offer is filled up to three squares, each of them once" {
  rule = "an offer is filled up to three squares, each of them once"
  before = with_lakes()
  expect is_allowed("ann", state => add_to_offer(edit state, [lake(0), lake(1)]), before)
  expect breaks(rule, "ann", state => add_to_offer(edit state, [lake(0), lake(1), lake(2)]), before)
  expect breaks(rule, "ann", state => add_to_offer(edit state, [lake(0), lake(0)]), before)
  expect breaks(rule, "ann", state => add_to_offer(edit state, [second]), before)
}

test "an offer is filled with vacant sample squares within reach" {
  rule = "an offer is filled with vacant sample squares within reach"
  var before = with_lakes()
  refuse(edit before, lake(0), "olga")
  before.fieldwork.put(lake(1), Fieldwork { late: visited().early })

  // These are claimed, a reserve, replaced, finished, too far, and in another survey.
  id = each(first, ("s", "g", 2), lake(0), lake(1), lake(4), ("t", "lakes", 0))
  expect breaks(rule, "ann", state => add_to_offer(edit state, [id]), before)
  expect breaks(rule, "cy", state => state.offers.put(("cy", "s"), [second]))
}

test "a reserve square is never offered" {
  rule = "a reserve square is never offered"

  // The rule above stops one from getting in, so this takes an offer that somehow has one already.
  var before = with_lakes()
  add_to_offer(edit before, [("s", "g", 2)])
  expect breaks(rule, "ann", state => add_to_offer(edit state, [lake(0)]), before)
}
