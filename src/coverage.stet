// A count covers just the species that were listed when it was last entered, ignoring case.
// Nobody could report any other, so the count says nothing of it, and isn't a zero.
import unicode
import ./fieldwork { Fieldwork }
import ./state { State }
import ./survey { ListId, Period, SpeciesList }
import ./tally { found }
import ./visit { Visit }

// The list that stands isn't among the earlier ones, and has each of its season's species.
spec fn was_unlisted(state: State, list: ListId, species: Str) -> Bool {
  state.earlier_lists.row(list) is some(names) and is_absent(names, species)
}

spec fn is_absent(names: SpeciesList, species: Str) -> Bool {
  every listed in names { unicode.name_key(listed) != unicode.name_key(species) }
}

// The list that a count was entered under. In a trend, its pair's list has to have a species too.
pub data Source { list: ListId, paired_with: ListId? = none }

// The same for a square's visits. One that isn't in the averages has none.
pub data Sources { early: Source?, late: Source? }

pub fn Sources.of(survey: Str, work: Fieldwork) -> Sources {
  Sources { early: source_of(survey, work, :early), late: source_of(survey, work, :late) }
}

fn source_of(survey: Str, work: Fieldwork, period: Period) -> Source? {
  if not work.is_counted(period) { return none }
  Source { list: (Text(survey), try work.visit(period)?.list) }
}

// Keeps just the visits that the other season has too.
pub fn Sources.paired_with(self, other: Sources) -> Sources {
  claim is_pair_of(result.early, @early, other.early) and is_pair_of(result.late, @late, other.late)

  Sources { early: pair(@early, other.early), late: pair(@late, other.late) }
}

fn pair(one: Source?, other: Source?) -> Source? {
  Source { list: try one?.list, paired_with: try other?.list }
}

spec fn is_pair_of(paired: Source?, one: Source?, other: Source?) -> Bool {
  if one is none or other is none { return paired is none }
  paired?.list == one?.list and paired?.paired_with == other?.list
}

pub fn Sources.is_empty(self) -> Bool { @early is none and @late is none }

pub spec fn Sources.is_counted_in(self, work: Fieldwork) -> Bool {
  (@early is none or work.is_counted(:early)) and (@late is none or work.is_counted(:late))
}

fn is_outside(source: Source?, lists: Set<ListId>) -> Bool {
  source is some(it)
    and not lists.has(it.list)
    and not (it.paired_with is some(id) and lists.has(id))
}

fn Sources.has_any_of(self, lists: Set<ListId>) -> Bool {
  (@early is not none and not is_outside(@early, lists))
    or (@late is not none and not is_outside(@late, lists))
}

// `lacking` has the lists that lacked each species, if any did, and `short_lists` has all of those.
pub type Coverage { lacking: Map<Text, Set<ListId>> = Map(), short_lists: Set<ListId> = Set() }

pub fn Coverage.new() -> Coverage { Coverage {} }

// Looks for these species in the earlier lists of these seasons.
pub fn Coverage.of(state: State, seasons: [Text], species: Set<Text>) -> Coverage {
  claim every name in species { result.is_right(state, seasons, name) }

  var coverage = Coverage()
  ids = earlier_lists_of(state, seasons)
  for done, id in ids {
    invariant every name in species {
      every list: ListId {
        coverage.lacks(list, name) == (ids[..done].has(list) and was_unlisted(state, list, name))
      }
    }

    coverage.add_list(id, state.earlier_lists.get(id) else panic("its key was just read"), species)
  }

  coverage
}

fn earlier_lists_of(state: State, seasons: [Text]) -> List<ListId> {
  claim every id: ListId {
    result.has(id) == (seasons.has(id.0) and state.earlier_lists.row(id) is not none)
  }

  var ids = List<ListId>()
  for done, season in seasons {
    invariant every id: ListId {
      ids.has(id) == (seasons[..done].has(id.0) and state.earlier_lists.row(id) is not none)
    }

    ids.append(state.earlier_lists.all().under(season).keys())
  }

  ids
}

fn Coverage.add_list(edit self, id: ListId, names: SpeciesList, species: Set<Text>) {
  claim every name in species {
    every list: ListId {
      @lacks(list, name)
        == ((old self).lacks(list, name) or (list == id and is_absent(names, name)))
    }
  }

  listed = Set.of(names.map(name => unicode.name_key(name)))
  for name in species {
    invariant every it in species {
      every list: ListId {
        @lacks(list, it)
          == ((old self).lacks(list, it)
            or (list == id and not _rest.has(it) and is_absent(names, it)))
      }
    }

    if listed.has(unicode.name_key(name)) { continue }
    @lacking.get_or_insert(name, Set()).add(id)
    @short_lists.add(id)
  }
}

// Whether it has just those of these seasons' lists that lacked the species.
pub spec fn Coverage.is_right(self, state: State, seasons: [Text], species: Str) -> Bool {
  every list: ListId {
    @lacks(list, species) == (seasons.has(list.0) and was_unlisted(state, list, species))
  }
}

pub spec fn Coverage.lacks(self, list: ListId, species: Str) -> Bool {
  @lacking.get(species) is some(lists) and lists.has(list)
}

// What a visit in this survey tells of a species, if anything.
pub spec fn Coverage.observed(self, survey: Text, visit: Visit?, species: Str) -> Int? {
  made = try visit
  if @lacks((survey, made.list), species) { none } else { found(visit, species) }
}

pub fn Coverage.covers(self, source: Source?, species: Str) -> Bool {
  claim result
    == (source is some(it)
      and not @lacks(it.list, species)
      and not (it.paired_with is some(other) and @lacks(other, species)))

  is_outside(source, @lacking.get(species) else return source is not none)
}

// How many of these squares have a visit that covers the species.
pub fn Coverage.squares_with(self, squares: [Sources], species: Str) -> Int {
  proved require every it in squares { not it.is_empty() }
  claim result == squares.count(it => @covers(it.early, species) or @covers(it.late, species))

  lists = @lacking.get(species) else return squares.size
  squares.count(it => is_outside(it.early, lists) or is_outside(it.late, lists))
}

// Whether one of the square's visits is left out for some species.
pub fn Coverage.is_partial(self, square: Sources) -> Bool { square.has_any_of(@short_lists) }

// Whether a visit on one of these squares is left out for this species.
pub fn Coverage.leaves_out(self, squares: [Sources], species: Str) -> Bool {
  @lacking.get(species) is some(lists) and squares.any(it => it.has_any_of(lists))
}
