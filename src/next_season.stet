// Opening a survey's next season, and what that takes over from the one before.
part of state

pub fn State.season_before(self, id: Str) -> Text? { @follows.get(id) }

// The seasons before this one in its line, latest first.
pub fn State.earlier_seasons(self, id: Str) -> List<Text> { seasons_before(@follows, id) }

// This and the other loops here are given just their table, so that privacy.stet's proof needn't
// follow them.
fn seasons_before(follows: Table<Text, Text, InMemory, FollowsIndexes>, id: Str) -> List<Text> {
  var seasons = List<Text>()
  while follows.get(seasons.last() else id) is some(earlier) { seasons.push(earlier) }
  seasons
}

fn State.has_next_season(self, id: Str) -> Bool { @follows.count_by(it => it.earlier, id) > 0 }

// Stores `survey` as the season after `earlier`. No square is copied, since a national map is far
// too large for one change.
pub fn State.open_next_season(edit self, earlier: Str, id: Str, survey: Survey, now: Moment) {
  last_season = @survey(earlier)
  if not has_ended(last_season.late.last, now) {
    fail error.conflict("the late window hasn't ended yet", code: "survey_not_over")
  }

  @check_is_latest(earlier)
  survey.check_begins_after(last_season)

  if @has_next_season(id) { panic("nothing follows a survey that isn't there yet") }
  @surveys.insert(id, survey)
  @follows.insert(id, earlier)
  carry_groups(edit @groups, earlier, id)
  carry_fieldwork(edit @fieldwork, earlier, id)
}

fn carry_groups(
  edit groups: Table<GroupKey, Group, InMemory, GroupIndexes>,
  earlier: Str,
  next: Str,
) {
  claim every key: GroupKey {
    if key.0 == next and (old groups).row((earlier, key.1)) is some(group) {
      (old groups).row(key) is none and groups.row(key) == group.carried_from(earlier)
    } else {
      groups.row(key) == (old groups).row(key)
    }
  }

  rows = groups.all().under(earlier).to_list()
  for done, ((_, id), group) in rows {
    invariant every at in 0..done {
      (old groups).row((next, rows[at].0.1)) is none
        and groups.row((next, rows[at].0.1)) == rows[at].1.carried_from(earlier)
    }

    invariant every key: GroupKey {
      groups.row(key) == (old groups).row(key)
        or (key.0 == next
          and (old groups).row(key) is none
          and (old groups).row((earlier, key.1)) is not none)
    }

    groups.insert((next, id), group.carried_from(earlier))
  }
}

fn carry_fieldwork(edit fieldwork: FieldworkTable, earlier: Str, next: Str) {
  require earlier != next
  claim fieldwork.sum_change(old fieldwork, holders) is some(change) and change >= 0
  claim every id: SquareId {
    if id.0 == next and (old fieldwork).row((earlier, id.1, id.2))?.carried() is some(work) {
      (old fieldwork).row(id) is none and identical(fieldwork.row(id), some(work))
    } else {
      identical(fieldwork.row(id), (old fieldwork).row(id))
    }
  }

  ids = fieldwork.all().under(earlier).keys()
  for done, id in ids {
    invariant every at in 0..done {
      if (old fieldwork).row(ids[at])?.carried() is some(work) {
        (old fieldwork).row((next, ids[at].1, ids[at].2)) is none
          and identical(fieldwork.row((next, ids[at].1, ids[at].2)), some(work))
      }
    }

    invariant every key: SquareId {
      identical(fieldwork.row(key), (old fieldwork).row(key))
        or (key.0 == next
          and (old fieldwork).row(key) is none
          and (old fieldwork).row((earlier, key.1, key.2))?.carried() is not none)
    }

    prove id.0 == earlier and identical(fieldwork.row(id), (old fieldwork).row(id))
    fieldwork.insert((next, id.1, id.2), carried_work(fieldwork, id) else continue)
  }
}

// `read` saves copying the square's counts, while other writers wait.
fn carried_work(fieldwork: FieldworkTable, id: SquareId) -> Fieldwork? {
  claim identical(result, fieldwork.row(id)?.carried())

  fieldwork.read(id, work => work.carried()) else none
}

fn State.check_is_latest(self, id: Str) {
  if @has_next_season(id) {
    fail error.conflict("that survey has a next season", code: "has_next_season")
  }
}
