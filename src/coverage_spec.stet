// The terms in which claims say what a count covers.
part of coverage

// Whether it has just those of these seasons' lists that lacked the species.
pub spec fn Coverage.is_right(self, state: State, seasons: [Text], species: Str) -> Bool {
  every list: ListId {
    @lacks(list, species) == (seasons.has(list.0) and was_unlisted(state, list, species))
  }
}

pub spec fn Coverage.lacks(self, list: ListId, species: Str) -> Bool {
  @lists_lacking.get(species) is some(lists) and lists.has(list)
}

// What a visit in this survey tells of a species, if anything.
pub spec fn Coverage.observed(self, survey: Text, visit: Visit?, species: Str) -> Int? {
  made = try visit
  if @lacks((survey, made.list_number), species) { none } else { found(visit, species) }
}

// The list that stands isn't among the earlier ones, and has each of its season's species.
spec fn was_unlisted(state: State, list: ListId, species: Str) -> Bool {
  state.earlier_lists.row(list) is some(names) and is_absent(names, species)
}

spec fn is_absent(names: SpeciesList, species: Str) -> Bool {
  every listed in names { unicode.name_key(listed) != unicode.name_key(species) }
}
