// Correcting a survey's name, windows or species, without losing a bird that has been counted.
part of state

// The number of the list of species that the survey has now.
pub fn State.list_number(self, survey: Str) -> Int { @earlier_lists.count_under(survey) }

pub fn State.correct_survey(edit self, id: Str, corrected: Survey) {
  claim succeeds == (old self).may_correct(id, corrected)
  claim if fails { identical(self, old self) }
  claim if succeeds { identical(@surveys.row(id), some(corrected)) }
  claim @surveys.differs_only_at(old @surveys, id)
  claim identical(self, State {
    ..old self,
    surveys: @surveys,
    earlier_lists: @earlier_lists,
    fieldwork: @fieldwork,
  })

  claim if succeeds and (old @surveys).row(id) is some(was) {
    every square: SquareId {
      is_respelled(old @fieldwork, @fieldwork, square, id, was.new_spellings_in(corrected))
    }
  }

  // The list that's replaced is kept, and the new one gets the next number.
  claim if succeeds and (old @surveys).row(id) is some(was) {
    @list_number(id)
      == (old self).list_number(id) + if corrected.species == was.species { 0 } else { 1 }
  }

  // No bird is left under a name that the report no longer looks for.
  claim if succeeds and (old @surveys).row(id) is some(was) {
    every name: Text {
      if was.lists(name) and is_counted(@fieldwork, id, name) { corrected.lists(name) }
    }
  }

  was = @survey(id)
  @check_is_latest(id)
  if @season_before(id) is some(earlier) { corrected.check_begins_after(@survey(earlier)) }

  spellings = was.new_spellings_in(corrected)
  var dropped = was.names_missing_from(corrected)
  dropped.retain(name => not spellings.has(name))

  // The report only has the species on the list, and nothing but a strike may take birds out of it.
  if find_counted(@fieldwork, id, dropped) is some(name) {
    refusal =
      error.conflict("it has been counted, so it has to stay listed", code: "species_counted")
    fail error.with_field(refusal, "species.{name}")
  }

  if corrected.species != was.species { @earlier_lists.insert((id, @list_number(id)), was.species) }
  @surveys.put(id, corrected)
  respell_counts(edit @fieldwork, id, spellings)
}

// It's the latest season of its line, begins after the one before, and drops no counted species.
spec fn State.may_correct(self, id: Str, corrected: Survey) -> Bool {
  was = @surveys.row(id) else return false
  (every next: Text { @follows.row(next) != id })
    and (if @follows.row(id) is some(earlier) {
      @surveys.row(earlier) is some(ended) and ended.late.last < corrected.early.first
    })
    and every name: Text {
      if was.lists(name) and is_counted(@fieldwork, id, name) { corrected.lists_in_any_case(name) }
    }
}

spec fn is_counted(fieldwork: FieldworkTable, survey: Str, name: Str) -> Bool {
  any id: SquareId {
    id.0 == survey and fieldwork.row(id) is some(work) and work.has_birds(name)
  }
}

// Finds one of these names that has birds in the survey's averages.
fn find_counted(fieldwork: FieldworkTable, survey: Str, names: Set<Text>) -> Text? {
  claim match result {
    some(name) => names.has(name) and is_counted(fieldwork, survey, name)
    none => every name: Text {
      not names.has(name) or not is_counted(fieldwork, survey, name)
    }
  }

  if names.is_empty() { return none }
  for id in fieldwork.all().under(survey).keys() {
    found = fieldwork.read(id, work => work.species_found()) else panic("its key was just read")
    if found.first_where(name => names.has(name)) is some(name) { return name }
  }

  none
}

// A count has its species by name, so it has to follow the list's spelling.
fn respell_counts(edit fieldwork: FieldworkTable, survey: Str, spellings: Map<Text, Text>) {
  claim every id: SquareId {
    is_respelled(old fieldwork, fieldwork, id, survey, spellings)
  }

  claim fieldwork.sum_change(old fieldwork, holders) == 0

  if spellings.is_empty() { return }
  ids = fieldwork.all().under(survey).keys()
  for done, id in ids {
    invariant every key: SquareId {
      if ids[..done].has(key) {
        is_respelled(old fieldwork, fieldwork, key, survey, spellings)
      } else {
        identical(fieldwork.row(key), (old fieldwork).row(key))
      }
    }

    work = fieldwork.get(id) else panic("its key was just read")
    respelled = work.respelled(spellings)
    if respelled != work { fieldwork.put(id, respelled) }
  }
}

spec fn is_respelled(
  before: FieldworkTable,
  after: FieldworkTable,
  id: SquareId,
  survey: Str,
  spellings: Map<Text, Text>,
) -> Bool {
  if id.0 == survey and not spellings.is_empty() and before.row(id) is some(was) {
    after.row(id) is some(now) and now.is_respelling_of(was, spellings)
  } else {
    identical(after.row(id), before.row(id))
  }
}
