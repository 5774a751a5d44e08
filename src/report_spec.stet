// What a report has to say, in terms of the stored rows. Only the claims in report.stet use this.
part of report

spec fn has_right_figures(
  results: Results,
  state: State,
  survey: Survey,
  groups: [(GroupKey, Group)],
) -> Bool {
  area = covered(state, groups)
  results.map_squares == groups.sum(it => it.1.size)
    and results.map_squares_covered == area
    and results.species.size == survey.species.size
    and every at, species in results.species {
      species.name == survey.species[at] and match (species.total, species.per_square) {
        (some(total), some(mean)) => area > 0
          and is_total(total, state, groups, survey.species[at])
          and 2 * (mean.units * area - total.units).abs() <= area
        (none, none) => area == 0
        (some(_), none) | (none, some(_)) => false
      }
    }
}

// Rounding may add a ten-thousandth of a bird for each group.
spec fn is_total(total: Birds, state: State, groups: [(GroupKey, Group)], species: Str) -> Bool {
  0 <= total.units - groups.sum(it => weighted(state, it.0, it.1, species)) <= groups.size
}

spec fn weighted(state: State, key: GroupKey, group: Group, species: Str) -> Int {
  end = state.sample_size(key)
  weigh(group.size, half_birds(state, key, end, species), counted(state, key, end))
}

// A group's size times its average count, in ten-thousandths of a bird, rounded down.
spec fn weigh(size: Int, halves: Int, squares: Int) -> Int {
  if squares <= 0 { 0 } else { (10_000 * size * halves).floor_div(2 * squares) }
}

// The map squares of the groups that have a count.
spec fn covered(state: State, groups: [(GroupKey, Group)]) -> Int {
  groups.sum(it => covered_in(state, it.0, it.1))
}

spec fn covered_in(state: State, key: GroupKey, group: Group) -> Int {
  if counted(state, key, state.sample_size(key)) > 0 { group.size } else { 0 }
}

// A group with no counts is named, and so is each sample square that lacks one.
spec fn names_every_gap(found: [Gap], state: State, groups: [(GroupKey, Group)]) -> Bool {
  every (key, group) in groups {
    (covered_in(state, key, group) > 0 or any gap in found {
      gap.kind == "no_counts" and gap.region == group.region and gap.habitat == group.habitat
    })
      and every rank in 0..state.sample_size(key) {
        if lacks_count(work_at(state, key, rank)) {
          any gap in found {
            any code in gap.squares { code_at(state, key, rank) == code }
          }
        }
      }
  }
}

// Each count that was struck out has its square under the gap that says so.
spec fn names_every_strike(found: [Gap], state: State, groups: [(GroupKey, Group)]) -> Bool {
  every (key, _) in groups {
    every rank in 0..state.sample_size(key) {
      every kind: Shortfall {
        if is_strike(kind, work_at(state, key, rank)) {
          any gap in found {
            gap.kind == kind.name and any code in gap.squares { code_at(state, key, rank) == code }
          }
        }
      }
    }
  }
}

spec fn is_strike(kind: Shortfall, work: Fieldwork) -> Bool {
  (kind is :early_struck and work.early?.outcome is some(:struck(_)))
    or (kind is :late_struck and work.late?.outcome is some(:struck(_)))
}

// This and the next two are about the group's squares before the rank `end`.
spec fn is_tally_of(tally: Tally, state: State, key: GroupKey, end: Int) -> Bool {
  tally.squares == counted(state, key, end) and every species: Text {
    tally.half_birds(species) == half_birds(state, key, end, species)
  }
}

spec fn counted(state: State, key: GroupKey, end: Int) -> Int {
  range_list(0, end).count(rank => has_count(work_at(state, key, rank)))
}

spec fn half_birds(state: State, key: GroupKey, end: Int, species: Str) -> Int {
  range_list(0, end).sum(rank => twice_average(work_at(state, key, rank), species))
}

spec fn work_at(state: State, key: GroupKey, rank: Int) -> Fieldwork {
  state.fieldwork.row((key.0, key.1, rank)) else Fieldwork {}
}

spec fn has_count(work: Fieldwork) -> Bool {
  work.early?.outcome is some(:counted(_)) or work.late?.outcome is some(:counted(_))
}

spec fn lacks_count(work: Fieldwork) -> Bool {
  work.early?.outcome is not some(:counted(_)) or work.late?.outcome is not some(:counted(_))
}

spec fn code_at(state: State, key: GroupKey, rank: Int) -> Text? {
  state.square_at((key.0, key.1, rank))?.code
}
