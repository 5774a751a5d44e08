// Opening a survey's next season, and what that takes over from the one before.
part of state

pub fn State.season_before(self, id: Str) -> Text? { @follows.get(id) }

// The seasons before this one in its line, latest first.
pub fn State.earlier_seasons(self, id: Str) -> List<Text> { seasons_before(@follows, id) }

// This and the other loops here are given just their table, so that privacy.stet's proof needn't
// follow them.
fn seasons_before(follows: Table<Text, Text, InMemory, FollowsIndexes>, id: Str) -> List<Text> {
  var seasons = List<Text>()
  while follows.get(seasons.last() else id) is some(earlier) { seasons.push(earlier) }
  seasons
}

fn State.has_next_season(self, id: Str) -> Bool { @follows.count_by(it => it.earlier, id) > 0 }

// The season that this one follows, if it has been opened since the state was `before`.
fn State.opened_after(self, before: State, id: Str) -> Text? {
  if before.follows.has(id) { none } else { @follows.get(id) }
}

fn State.is_opening(self, before: State, id: Str) -> Bool { @opened_after(before, id) is not none }

// Stores `survey` as the season after `earlier`. No square is copied, since a national map is far
// too large for one change.
pub fn State.open_next_season(edit self, earlier: Str, id: Str, survey: Survey, now: Moment) {
  last_day = @survey(earlier).late.last
  if not has_ended(last_day, now) {
    fail error.conflict("the late window hasn't ended yet", code: "survey_not_over")
  }

  @check_is_latest(earlier)
  error.check(
    survey.early.first > last_day,
    "the early window has to begin after the last season's late one",
    code: "seasons_overlap",
  )

  @surveys.insert(id, survey)
  @follows.insert(id, earlier)
  carry_groups(edit @groups, earlier, id)
  carry_fieldwork(edit @fieldwork, earlier, id)
}

fn carry_groups(
  edit groups: Table<(Text, Text), Group, InMemory, GroupIndexes>,
  earlier: Str,
  next: Str,
) {
  for ((_, id), group) in groups.all().under(earlier).to_list() {
    groups.insert((next, id), group.carried_from(earlier))
  }
}

fn carry_fieldwork(edit fieldwork: FieldworkTable, earlier: Str, next: Str) {
  for id in fieldwork.all().under(earlier).keys() {
    fieldwork.insert((next, id.1, id.2), carried_work(fieldwork, id) else continue)
  }
}

// `read` saves copying the square's counts, while other writers wait.
fn carried_work(fieldwork: FieldworkTable, id: SquareId) -> Fieldwork? {
  fieldwork.read(id, work => work.carried()) else none
}

fn State.check_is_latest(self, id: Str) {
  if @has_next_season(id) {
    fail error.conflict("that survey has a next season", code: "has_next_season")
  }
}
