// Correcting a survey's name, windows or species, without losing a bird that has been counted.
part of state

pub fn State.correct_survey(edit self, id: Str, corrected: Survey) {
  was = @survey(id)
  @check_is_latest(id)
  if @season_before(id) is some(earlier) { corrected.check_begins_after(@survey(earlier)) }

  spellings = was.new_spellings_in(corrected)
  var dropped = was.names_missing_from(corrected)
  dropped.retain(name => not spellings.has(name))

  // The report only has the species on the list, and nothing but a strike may take birds out of it.
  if find_counted(@fieldwork, id, dropped) is some(name) {
    refusal =
      error.conflict("it has been counted, so it has to stay listed", code: "species_counted")
    fail error.with_field(refusal, "species.{name}")
  }

  @surveys.put(id, corrected)
  respell_counts(edit @fieldwork, id, spellings)
}

// Finds one of these names that has birds in the survey's averages.
fn find_counted(fieldwork: FieldworkTable, survey: Str, names: Set<Text>) -> Text? {
  if names.is_empty() { return none }
  for id in fieldwork.all().under(survey).keys() {
    found = fieldwork.read(id, work => work.species_found()) else panic("its key was just read")
    if found.first_where(name => names.has(name)) is some(name) { return name }
  }

  none
}

// A count has its species by name, so it has to follow the list's spelling.
fn respell_counts(edit fieldwork: FieldworkTable, survey: Str, spellings: Map<Text, Text>) {
  if spellings.is_empty() { return }
  for id in fieldwork.all().under(survey).keys() {
    work = fieldwork.get(id) else panic("its key was just read")
    respelled = work.respelled(spellings)
    if respelled != work { fieldwork.put(id, respelled) }
  }
}
