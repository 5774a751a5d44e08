// Correcting a survey's name, windows or species.
part of state

pub fn State.correct_survey(edit self, id: Str, corrected: Survey) {
  _ = @survey(id)
  @check_is_latest(id)
  if @season_before(id) is some(earlier) { corrected.check_begins_after(@survey(earlier)) }
  @surveys.put(id, corrected)
}
