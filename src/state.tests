// These tests break each rule in `State.rules` on purpose. The routes never do, so nothing else
// would notice if a rule were weakened or removed.
import json
import ./scenes

fn spring() -> Survey { json.decode<Survey>(scenes.spring) }

fn example() -> State {
  var state = State {}
  state.surveys.insert("s", spring())
  state
}

// Returns whether the rules let this member make the edit to `example`. Olga is an organizer.
fn is_allowed(member: Str, make_edit: fn(edit State)) -> Bool {
  before = example()
  role = if member == "olga" { organizer_role } else { 0 }
  var after = copy before, tx = saved_state.fake_tx(member, Moment.epoch(), role)
  make_edit(edit after)
  saved_state.run_rules(before, after, edit tx)
  tx.broken_rule is none
}

test "a survey is added by an organizer, and never changes" {
  expect is_allowed("olga", state => state.surveys.insert("t", spring()))
  expect not is_allowed("ann", state => state.surveys.insert("t", spring()))
  expect not is_allowed("olga", state => state.surveys.remove("s"))
  expect not is_allowed("olga", state => state.surveys.put("s", Survey { ..spring(), name: "x" }))
}
