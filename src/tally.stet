// Adds up one group's counts. A square's count is the average of the visits that were made there,
// so a square weighs the same whether it had one visit or two. Counting in half birds keeps that
// average exact.
import ./fieldwork { Fieldwork }
import ./visit { Visit }

// `squares` counts those that had at least one visit.
pub type Tally { pub readonly squares: Size = 0, by_species: Map<Text, Int> = Map() }

pub fn Tally.new() -> Tally { Tally {} }

// The sum of the squares' counts of this species, in half birds.
pub fn Tally.half_birds(self, species: Str) -> Int { @by_species.get(species) else 0 }

// What a visit found, which is none if it wasn't made or was struck out.
pub spec fn found(visit: Visit?, species: Str) -> Int? {
  match visit?.outcome {
    some(:counted(counted)) => some(counted.counts.get(species) else 0)
    some(:missed(_)) | some(:struck(_)) | none => none
  }
}

// Twice the average of the visits that were made.
pub spec fn twice_average(work: Fieldwork, species: Str) -> Int {
  match (found(work.early, species), found(work.late, species)) {
    (some(early), some(late)) => early + late
    (some(only), none) | (none, some(only)) => 2 * only
    (none, none) => 0
  }
}

pub fn Tally.add(edit self, work: Fieldwork) {
  // A square where nothing was found is in the average, and one that nobody visited isn't.
  claim every species: Text {
    @squares
      == old @squares
        + if found(work.early, species) is none and found(work.late, species) is none {
          0
        } else {
          1
        }
  }

  claim every species: Text {
    @half_birds(species) == (old self).half_birds(species) + twice_average(work, species)
  }

  (has_early, has_late) = (work.is_counted(:early), work.is_counted(:late))
  if not has_early and not has_late { return }

  @squares += 1
  weight = if has_early and has_late { 1 } else { 2 }
  @add_visit(work.early, weight)
  @add_visit(work.late, weight)
}

fn Tally.add_visit(edit self, visit: Visit?, weight: Int) {
  claim @squares == old @squares
  claim every species: Text {
    @half_birds(species) == (old self).half_birds(species) + weight * (found(visit, species) else 0)
  }

  some(made) = visit else return
  :counted(counted) = made.outcome else return
  for species, count in counted.counts { @by_species.get_or_insert(species, 0) += weight * count }
}
