// What a report has to say, in terms of the stored rows. Only the claims in report.stet use this.
// `coverage` says which species each count covers, and `Coverage.of` is proved to get that right.
part of report

spec fn has_right_figures(
  results: Results,
  state: State,
  coverage: Coverage,
  survey: Survey,
  groups: [(GroupKey, Group)],
) -> Bool {
  results.map_squares == groups.sum(it => it.1.size)
    and results.map_squares_covered == covered(state, groups)
    and results.species.size == survey.species.size
    and every at, species in results.species {
      area = covered_for(state, coverage, groups, survey.species[at])
      species.name == survey.species[at]
        and species.map_squares_covered == area
        and match (species.total, species.per_square) {
          (some(total), some(mean)) => area > 0
            and is_total(total, state, coverage, groups, survey.species[at])
            and 2 * (mean.units * area - total.units).abs() <= area
          (none, none) => area == 0
          (some(_), none) | (none, some(_)) => false
        }
    }
}

// Rounding may add a ten-thousandth of a bird for each group.
spec fn is_total(
  total: Birds,
  state: State,
  coverage: Coverage,
  groups: [(GroupKey, Group)],
  species: Str,
) -> Bool {
  0 <= total.units - groups.sum(it => weighted(state, coverage, it.0, it.1, species)) <= groups.size
}

spec fn weighted(
  state: State,
  coverage: Coverage,
  key: GroupKey,
  group: Group,
  species: Str,
) -> Int {
  end = state.sample_size(key)
  weigh(
    group.size,
    half_birds(state, coverage, key, end, species),
    counted_for(state, coverage, key, end, species),
  )
}

// A group's size times its average count, in ten-thousandths of a bird, rounded down.
spec fn weigh(size: Int, halves: Int, squares: Int) -> Int {
  if squares <= 0 { 0 } else { (10_000 * size * halves).floor_div(2 * squares) }
}

// The map squares of the groups that have a count.
spec fn covered(state: State, groups: [(GroupKey, Group)]) -> Int {
  groups.sum(it => covered_in(state, it.0, it.1))
}

spec fn covered_in(state: State, key: GroupKey, group: Group) -> Int {
  if counted(state, key, state.sample_size(key)) > 0 { group.size } else { 0 }
}

// Those of the groups with a count that covers this species.
spec fn covered_for(
  state: State,
  coverage: Coverage,
  groups: [(GroupKey, Group)],
  species: Str,
) -> Int {
  groups.sum(it => if counted_for(state, coverage, it.0, state.sample_size(it.0), species) > 0 {
    it.1.size
  } else {
    0
  })
}

// A group with no counts is named, and so is each sample square that lacks one.
spec fn names_every_gap(found: [Gap], state: State, groups: [(GroupKey, Group)]) -> Bool {
  every (key, group) in groups {
    (covered_in(state, key, group) > 0 or any gap in found {
      gap.kind == "no_counts" and gap.region == group.region and gap.habitat == group.habitat
    })
      and every rank in 0..state.sample_size(key) {
        if lacks_count(work_at(state, key, rank)) {
          any gap in found {
            any code in gap.squares { code_at(state, key, rank) == code }
          }
        }
      }
  }
}

// Each count that was struck out has its square under the gap that says so.
spec fn names_every_strike(found: [Gap], state: State, groups: [(GroupKey, Group)]) -> Bool {
  every (key, _) in groups {
    every rank in 0..state.sample_size(key) {
      every kind: Shortfall {
        if is_strike(kind, work_at(state, key, rank)) {
          any gap in found {
            gap.kind == kind.name and any code in gap.squares { code_at(state, key, rank) == code }
          }
        }
      }
    }
  }
}

spec fn is_strike(kind: Shortfall, work: Fieldwork) -> Bool {
  (kind is :early_struck and work.early?.outcome is some(:struck(_)))
    or (kind is :late_struck and work.late?.outcome is some(:struck(_)))
}

// This and the next three are about the group's squares before the rank `end`.
spec fn is_tally_of(
  tally: Tally,
  coverage: Coverage,
  state: State,
  key: GroupKey,
  end: Int,
) -> Bool {
  tally.squares_counted() == counted(state, key, end) and every species: Text {
    tally.squares_with(species, coverage) == counted_for(state, coverage, key, end, species)
      and tally.half_birds(species) == half_birds(state, coverage, key, end, species)
  }
}

spec fn counted(state: State, key: GroupKey, end: Int) -> Int {
  range_list(0, end).count(rank => has_count(work_at(state, key, rank)))
}

spec fn counted_for(
  state: State,
  coverage: Coverage,
  key: GroupKey,
  end: Int,
  species: Str,
) -> Int {
  range_list(0, end)
    .count(rank => birds_at(state, coverage, key, rank, species) is not (none, none))
}

spec fn half_birds(state: State, coverage: Coverage, key: GroupKey, end: Int, species: Str) -> Int {
  range_list(0, end).sum(rank => {
    (early, late) = birds_at(state, coverage, key, rank, species)
    twice_average(early, late)
  })
}

spec fn birds_at(
  state: State,
  coverage: Coverage,
  key: GroupKey,
  rank: Int,
  species: Str,
) -> (Int?, Int?) {
  work = work_at(state, key, rank)
  (coverage.observed(key.0, work.early, species), coverage.observed(key.0, work.late, species))
}

spec fn work_at(state: State, key: GroupKey, rank: Int) -> Fieldwork {
  state.fieldwork.row((key.0, key.1, rank)) else Fieldwork {}
}

spec fn has_count(work: Fieldwork) -> Bool {
  work.early?.outcome is some(:counted(_)) or work.late?.outcome is some(:counted(_))
}

spec fn lacks_count(work: Fieldwork) -> Bool {
  work.early?.outcome is not some(:counted(_)) or work.late?.outcome is not some(:counted(_))
}

spec fn code_at(state: State, key: GroupKey, rank: Int) -> Text? {
  state.square_at((key.0, key.1, rank))?.code
}
