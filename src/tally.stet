// Adds up one group's counts. A square's count of a species is the average of the visits there that
// cover it, so a square weighs the same whether it had one visit or two. Counting in half birds
// keeps that average exact.
import ./coverage { Coverage }
import ./fieldwork { Fieldwork }
import ./square_lists { SquareLists, VisitLists }
import ./visit { Visit, found }

// `squares` has those with at least one visit.
pub type Tally { squares: List<SquareLists> = [], by_species: Map<Text, Int> = Map() }
  claim every it in @squares { not it.is_empty() }

pub fn Tally.new() -> Tally { Tally {} }

pub fn Tally.squares_counted(self) -> Int { @squares.size }

// How many of those have a visit that covers this species.
pub fn Tally.squares_with(self, species: Str, coverage: Coverage) -> Int {
  coverage.squares_with(@squares, species)
}

// Whether a visit was left out for this species.
pub fn Tally.leaves_out(self, species: Str, coverage: Coverage) -> Bool {
  coverage.leaves_out(@squares, species)
}

// The sum of the squares' counts of this species, in half birds.
pub fn Tally.half_birds(self, species: Str) -> Int { @by_species.get(species) else 0 }

// Twice the average of the visits that aren't left out.
pub spec fn twice_average(early: Int?, late: Int?) -> Int {
  match (early, late) {
    (some(first), some(second)) => first + second
    (some(only), none) | (none, some(only)) => 2 * only
    (none, none) => 0
  }
}

// Whether this is `was` with one more square, whose visits are those of `work` that have `lists`.
// For each species, a square where none was found is in the average, and one where nobody looked
// isn't.
pub spec fn Tally.has_gained(
  self,
  was: Tally,
  work: Fieldwork,
  lists: SquareLists,
  coverage: Coverage,
) -> Bool {
  @squares_counted() == was.squares_counted() + (if lists.is_empty() { 0 } else { 1 })
    and every species: Text {
      early = if coverage.covers(lists.early, species) { found(work.early, species) } else { none }

      late = if coverage.covers(lists.late, species) { found(work.late, species) } else { none }
      added = if early is none and late is none { 0 } else { 1 }
      @half_birds(species) == was.half_birds(species) + twice_average(early, late)
        and @squares_with(species, coverage) == was.squares_with(species, coverage) + added
    }
}

pub fn Tally.add(edit self, work: Fieldwork, lists: SquareLists, coverage: Coverage) {
  proved require lists.is_counted_in(work)
  claim @has_gained(old self, work, lists, coverage)

  if lists.is_empty() { return }
  @squares.push(lists)
  @add_visit(work.early, lists.early, lists.late, coverage)
  @add_visit(work.late, lists.late, lists.early, coverage)
}

// `own` has this visit's lists, and `other` those of the square's other visit.
fn Tally.add_visit(
  edit self,
  visit: Visit?,
  own: VisitLists?,
  other: VisitLists?,
  coverage: Coverage,
) {
  claim @squares == old @squares
  claim every species: Text {
    @half_birds(species)
      == (old self).half_birds(species)
        + weight(own, other, species, coverage) * (found(visit, species) else 0)
  }

  some(made) = visit else return
  :counted(counted) = made.outcome else return
  for species, count in counted.counts {
    @by_species.get_or_insert(species, 0) += weight(own, other, species, coverage) * count
  }
}

fn weight(own: VisitLists?, other: VisitLists?, species: Str, coverage: Coverage) -> Int {
  if not coverage.covers(own, species) { return 0 }
  if coverage.covers(other, species) { 1 } else { 2 }
}
