// A count covers just the species that were listed when it was last entered, ignoring case.
// Nobody could report any other, so the count says nothing of it, and isn't a zero.
part coverage_spec

import unicode
import ./square_lists { SquareLists, VisitLists }
import ./state { State }
import ./survey { ListId, SpeciesList }
import ./visit { Visit, found }

// Says which species a count covers, by knowing which earlier lists lacked each one. A species that
// was on every list has no entry.
pub type Coverage {
  lists_lacking: Map<Text, Set<ListId>> = Map(),
  lists_lacking_any: Set<ListId> = Set(),
}

pub fn Coverage.new() -> Coverage { Coverage {} }

// Looks for these species in the earlier lists of these seasons.
pub fn Coverage.of(state: State, seasons: [Text], species: Set<Text>) -> Coverage {
  claim every name in species { result.is_right(state, seasons, name) }

  var coverage = Coverage()
  ids = earlier_lists_of(state, seasons)
  for done, id in ids {
    invariant every name in species {
      every list: ListId {
        coverage.lacks(list, name) == (ids[..done].has(list) and was_unlisted(state, list, name))
      }
    }

    coverage.add_list(id, state.earlier_lists.get(id) else panic("its key was just read"), species)
  }

  coverage
}

fn earlier_lists_of(state: State, seasons: [Text]) -> List<ListId> {
  claim every id: ListId {
    result.has(id) == (seasons.has(id.0) and state.earlier_lists.row(id) is not none)
  }

  var ids = List<ListId>()
  for done, season in seasons {
    invariant every id: ListId {
      ids.has(id) == (seasons[..done].has(id.0) and state.earlier_lists.row(id) is not none)
    }

    ids.append(state.earlier_lists.all().under(season).keys())
  }

  ids
}

fn Coverage.add_list(edit self, id: ListId, names: SpeciesList, species: Set<Text>) {
  claim every name in species {
    every list: ListId {
      @lacks(list, name)
        == ((old self).lacks(list, name) or (list == id and is_absent(names, name)))
    }
  }

  listed = Set.of(names.map(name => unicode.name_key(name)))
  for name in species {
    invariant every it in species {
      every list: ListId {
        @lacks(list, it)
          == ((old self).lacks(list, it)
            or (list == id and not _rest.has(it) and is_absent(names, it)))
      }
    }

    if listed.has(unicode.name_key(name)) { continue }
    @lists_lacking.get_or_insert(name, Set()).add(id)
    @lists_lacking_any.add(id)
  }
}

pub fn Coverage.covers(self, visit: VisitLists?, species: Str) -> Bool {
  claim result
    == (visit is some(it)
      and not @lacks(it.list, species)
      and not (it.paired_with is some(other) and @lacks(other, species)))

  covers_species(visit, @lists_lacking.get(species) else return visit is not none)
}

// Whether a visit's count covers a species that just these lists lacked.
fn covers_species(visit: VisitLists?, lacking: Set<ListId>) -> Bool {
  visit is some(it) and not it.has_any_of(lacking)
}

// How many of these squares have a visit that covers the species.
pub fn Coverage.squares_with(self, squares: [SquareLists], species: Str) -> Int {
  proved require every it in squares { not it.is_empty() }
  claim result == squares.count(it => @covers(it.early, species) or @covers(it.late, species))

  lacking = @lists_lacking.get(species) else return squares.size
  squares.count(it => covers_species(it.early, lacking) or covers_species(it.late, lacking))
}

// Whether a visit on one of these squares is left out for this species.
pub fn Coverage.leaves_out(self, squares: [SquareLists], species: Str) -> Bool {
  @lists_lacking.get(species) is some(lacking) and squares.any(it => it.has_any_of(lacking))
}

// Whether one of the square's visits is left out for some species.
pub fn Coverage.leaves_out_any(self, square: SquareLists) -> Bool {
  square.has_any_of(@lists_lacking_any)
}
