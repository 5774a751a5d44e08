// Correcting a survey's name, windows or species, without losing a bird that has been counted.
part of state

pub fn State.correct_survey(edit self, id: Str, corrected: Survey) {
  was = @survey(id)
  @check_is_latest(id)
  if @season_before(id) is some(earlier) { corrected.check_begins_after(@survey(earlier)) }

  // The report only has the species on the list, and nothing but a strike may take birds out of it.
  if find_counted(@fieldwork, id, was.names_missing_from(corrected)) is some(name) {
    refusal =
      error.conflict("it has been counted, so it has to stay listed", code: "species_counted")
    fail error.with_field(refusal, "species.{name}")
  }

  @surveys.put(id, corrected)
}

// Finds one of these names that has birds in the survey's averages.
fn find_counted(fieldwork: FieldworkTable, survey: Str, names: Set<Text>) -> Text? {
  if names.is_empty() { return none }
  for id in fieldwork.all().under(survey).keys() {
    found = fieldwork.read(id, work => work.species_found()) else panic("its key was just read")
    if found.first_where(name => names.has(name)) is some(name) { return name }
  }

  none
}
