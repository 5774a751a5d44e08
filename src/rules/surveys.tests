// These break each rule in surveys.stet on purpose, with the helpers in src/state.tests.
import json
import /src/scenes/steps

fn rename(edit state: State, id: Str) { _ = state.surveys.update(id, it => it.name = "Renamed") }

test "a survey is added or corrected by an organizer, and stays" {
  rule = "a survey is added or corrected by an organizer, and stays"
  expect is_allowed("olga", state => state.surveys.insert("t", spring()))
  expect breaks(rule, "ann", state => state.surveys.insert("t", spring()))
  expect breaks(rule, "olga", state => state.surveys.remove("s"))
  expect is_allowed("olga", state => rename(edit state, "s"))
  expect breaks(rule, "ann", state => rename(edit state, "s"))
}

test "only the latest season is corrected" {
  rule = "only the latest season is corrected"
  expect is_allowed("olga", state => rename(edit state, "t"), two_seasons())
  expect breaks(rule, "olga", state => rename(edit state, "s"), two_seasons())
  expect breaks(rule, "olga", state => open_and(edit state, it => rename(edit it, "s")))
}

test "a species that has been counted stays on the list" {
  rule = "a species that has been counted stays on the list"
  corrected = json.decode<Survey>(steps.spring.replace("coot", each("wren", "Coot")))
  (coots, broken) = each((1, some(Text(rule))), (0, none))
  var before = example()
  enter(edit before, first, each(Period.all), "cy", coots)
  expect broken_rule("olga", state => {
    state.earlier_lists.insert(("s", 0), spring().species)
    state.surveys.put("s", corrected)
  }, before) == broken
}

test "a list of species that's replaced is kept under its number" {
  rule = "a list of species that's replaced is kept under its number"
  expect is_allowed("olga", state => state.correct_survey("s", listing("wren")))
  expect breaks(rule, "olga", state => state.surveys.put("s", listing("wren")))
  expect breaks(rule, "olga", state => state.earlier_lists.insert(("s", 0), spring().species))

  (number, kept) = each((1, "coot"), (0, "rook"))
  expect breaks(rule, "olga", state => {
    state.surveys.put("s", listing("wren"))
    state.earlier_lists.insert(("s", number), listing(kept).species)
  })

  expect breaks(rule, "olga", state => state.earlier_lists.remove(("s", 0)), relisted())
  expect breaks(
    rule,
    "olga",
    state => state.earlier_lists.put(("s", 0), listing("rook").species),
    relisted(),
  )
}
