// Opening a survey's next season, and what that takes over from the one before.
part of state

pub fn State.season_before(self, id: Str) -> Text? { @follows.get(id) }

fn State.has_next_season(self, id: Str) -> Bool { @follows.count_by(it => it.earlier, id) > 0 }

// Stores `survey` as the season after `earlier`.
pub fn State.open_next_season(edit self, earlier: Str, id: Str, survey: Survey, now: Moment) {
  last_day = @survey(earlier).late.last
  if not has_ended(last_day, now) {
    fail error.conflict("the late window hasn't ended yet", code: "survey_not_over")
  }

  @check_is_latest(earlier)
  error.check(
    survey.early.first > last_day,
    "the early window has to begin after the last season's late one",
    code: "seasons_overlap",
  )

  @surveys.insert(id, survey)
  @follows.insert(id, earlier)
}

fn State.check_is_latest(self, id: Str) {
  if @has_next_season(id) {
    fail error.conflict("that survey has a next season", code: "has_next_season")
  }
}
