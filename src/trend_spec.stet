// What a trend has to say, in terms of the stored rows. Only the claims in trend.stet use this.
part of trend

// If every pair has the same count of a species in both seasons, it shows no change.
spec fn shows_no_false_change(trend: Trend, state: State, survey_id: Str, earlier: Survey) -> Bool {
  every it in trend.species {
    is_unchanged = every spelling in earlier.species {
      if unicode.name_key(spelling) == unicode.name_key(it.name) {
        is_steady(state, trend.since, survey_id, spelling, it.name)
      }
    }

    not is_unchanged or is_flat(it)
  }
}

spec fn is_flat(species: SpeciesTrend) -> Bool {
  species.before == species.after and (species.change_percent else 0) == 0
}

// Whether every pair has as many of `spelling` in the earlier season as of `name` in the later.
spec fn is_steady(state: State, since: Str, survey_id: Str, spelling: Str, name: Str) -> Bool {
  every id: SquareId {
    if id.0 == survey_id {
      pairs.agree(work_at(state, (since, id.1, id.2)), work_at(state, id), spelling, name)
    }
  }
}

// The map squares of the groups that have a pair.
spec fn covered(state: State, since: Str, groups: [(GroupKey, Group)]) -> Int {
  groups.sum(it => if paired_squares(state, since, it.0, state.sample_size(it.0)) > 0 {
    it.1.size
  } else {
    0
  })
}

// This and the next are about the group's squares before the rank `end`.
spec fn is_pairing_of(sums: Pairs, state: State, since: Str, key: GroupKey, end: Int) -> Bool {
  sums.before.squares == sums.after.squares
    and sums.after.squares == paired_squares(state, since, key, end)
    and every spelling: Text {
      every name: Text {
        if is_steady(state, since, key.0, spelling, name) {
          sums.before.half_birds(spelling) == sums.after.half_birds(name)
        }
      }
    }
}

spec fn paired_squares(state: State, since: Str, key: GroupKey, end: Int) -> Int {
  range_list(0, end).count(rank => {
    has_pair(work_at(state, (since, key.1, rank)), work_at(state, (key.0, key.1, rank)))
  })
}

spec fn work_at(state: State, id: SquareId) -> Fieldwork {
  state.fieldwork.row(id) else Fieldwork {}
}

// A species' figures are null just when there's nothing to compare.
spec fn is_null_if(species: SpeciesTrend, is_null: Bool) -> Bool {
  (species.before is none) == is_null
    and (species.after is none) == is_null
    and (species.squares_found is none) == is_null
    and (species.change_percent is none or not is_null)
}

spec fn lists(survey: Survey, name: Str) -> Bool {
  any spelling in survey.species { unicode.name_key(spelling) == unicode.name_key(name) }
}
