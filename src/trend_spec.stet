// What a trend has to say, in terms of the stored rows. Only the claims in trend.stet use this.
// `coverage` says which species each count covers, and `coverage_of` is proved to get that right.
part of trend

spec fn has_sound_figures(
  trend: Trend,
  state: State,
  coverage: Coverage,
  survey_id: Str,
  earlier: Survey,
  groups: [(GroupKey, Group)],
) -> Bool {
  shows_no_false_change(trend, state, coverage, survey_id, earlier)
    and trend.map_squares_covered == covered(state, trend.since, groups)
    and every it in trend.species {
      area = covered_for(state, coverage, trend.since, groups, it.name)
      is_over(it, if lists(earlier, it.name) { area } else { 0 })
    }
}

// If every pair that covers a species has the same count of it in both seasons, it shows no change.
spec fn shows_no_false_change(
  trend: Trend,
  state: State,
  coverage: Coverage,
  survey_id: Str,
  earlier: Survey,
) -> Bool {
  every it in trend.species {
    is_unchanged = every spelling in earlier.species {
      if unicode.name_key(spelling) == unicode.name_key(it.name) {
        is_steady(state, coverage, trend.since, survey_id, spelling, it.name)
      }
    }

    not is_unchanged or is_flat(it)
  }
}

spec fn is_flat(species: SpeciesTrend) -> Bool {
  species.before == species.after and (species.change_percent else 0) == 0
}

// Whether every pair that covers the species has as many of `spelling` in the earlier season as of
// `name` in the later.
spec fn is_steady(
  state: State,
  coverage: Coverage,
  since: Str,
  survey_id: Str,
  spelling: Str,
  name: Str,
) -> Bool {
  every id: SquareId {
    if id.0 == survey_id {
      (was, now) = (
        birds_at(state, coverage, (since, id.1, id.2), spelling),
        birds_at(state, coverage, id, name),
      )
      is_same(was.0, now.0) and is_same(was.1, now.1)
    }
  }
}

spec fn is_same(one: Int?, other: Int?) -> Bool { one is none or other is none or one == other }

// The map squares of the groups that have a pair.
spec fn covered(state: State, since: Str, groups: [(GroupKey, Group)]) -> Int {
  groups.sum(it => if paired_squares(state, since, it.0, state.sample_size(it.0)) > 0 {
    it.1.size
  } else {
    0
  })
}

// Those of the groups with a pair that covers this species.
spec fn covered_for(
  state: State,
  coverage: Coverage,
  since: Str,
  groups: [(GroupKey, Group)],
  name: Str,
) -> Int {
  groups.sum(it => if paired_for(state, coverage, since, it.0, state.sample_size(it.0), name) > 0 {
    it.1.size
  } else {
    0
  })
}

// This and the next two are about the group's squares before the rank `end`.
spec fn is_pairing_of(
  sums: Pairs,
  coverage: Coverage,
  state: State,
  since: Str,
  key: GroupKey,
  end: Int,
) -> Bool {
  sums.before.squares_counted() == sums.after.squares_counted()
    and sums.after.squares_counted() == paired_squares(state, since, key, end)
    and every name: Text {
      sums.after.squares_with(name, coverage) == paired_for(state, coverage, since, key, end, name)
        and every spelling: Text {
          if is_alike(coverage, spelling, name)
              and is_steady(state, coverage, since, key.0, spelling, name) {
            sums.before.half_birds(spelling) == sums.after.half_birds(name)
          }
        }
    }
}

spec fn paired_squares(state: State, since: Str, key: GroupKey, end: Int) -> Int {
  range_list(0, end).count(rank => {
    (was, now) = (work_at(state, (since, key.1, rank)), work_at(state, (key.0, key.1, rank)))
    (was.is_counted(:early) and now.is_counted(:early))
      or (was.is_counted(:late) and now.is_counted(:late))
  })
}

spec fn paired_for(
  state: State,
  coverage: Coverage,
  since: Str,
  key: GroupKey,
  end: Int,
  name: Str,
) -> Int {
  range_list(0, end).count(rank => {
    was = birds_at(state, coverage, (since, key.1, rank), name)
    now = birds_at(state, coverage, (key.0, key.1, rank), name)
    (was.0 is not none and now.0 is not none) or (was.1 is not none and now.1 is not none)
  })
}

spec fn is_alike(coverage: Coverage, spelling: Str, name: Str) -> Bool {
  every list: ListId { coverage.lacks(list, spelling) == coverage.lacks(list, name) }
}

spec fn birds_at(state: State, coverage: Coverage, id: SquareId, species: Str) -> (Int?, Int?) {
  work = work_at(state, id)
  (coverage.observed(id.0, work.early, species), coverage.observed(id.0, work.late, species))
}

spec fn work_at(state: State, id: SquareId) -> Fieldwork {
  state.fieldwork.row(id) else Fieldwork {}
}

// A species' figures are for this many map squares, and are null just when that's none.
spec fn is_over(species: SpeciesTrend, area: Int) -> Bool {
  species.map_squares_covered == area
    and (species.before is none) == (area == 0)
    and (species.after is none) == (area == 0)
    and (species.squares_found is none) == (area == 0)
    and (species.change_percent is none or area != 0)
}

spec fn lists(survey: Survey, name: Str) -> Bool {
  any spelling in survey.species { unicode.name_key(spelling) == unicode.name_key(name) }
}
