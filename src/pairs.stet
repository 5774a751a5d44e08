// Adds up one group's pairs. A pair is a square's early visit, or its late one, that was counted in
// both seasons, and it's used for the species that both of its counts cover. Nothing else is used,
// so a change in what was counted can't pass for one in birds.
import ./coverage { Coverage }
import ./fieldwork { Fieldwork }
import ./square_lists { SquareLists, VisitLists }
import ./tally { Tally }
import ./visit { Visit }

// Each tally goes by its own season's spelling of a species, and `found_on` by the later one's.
pub type Pairs { pub readonly before: Tally, pub readonly after: Tally, found_on: Map<Text, Int> }

pub fn Pairs.new() -> Pairs { Pairs { before: Tally(), after: Tally(), found_on: Map() } }

// On how many squares a pair that covers this species found it, in either season.
pub fn Pairs.squares_found(self, species: Str) -> Int { @found_on.get(species) else 0 }

// Adds a square, whose pairs are in `paired`. `later_names` has the later season's spelling of the
// earlier one's species.
pub fn Pairs.add(
  edit self,
  earlier: Fieldwork,
  later: Fieldwork,
  paired: SquareLists,
  coverage: Coverage,
  later_names: Map<Text, Text>,
) {
  proved require paired.is_counted_in(earlier) and paired.is_counted_in(later)

  // A square is in both seasons' averages or in neither, with the average of its paired visits.
  claim @before.has_gained(old @before, earlier, paired, coverage)
  claim @after.has_gained(old @after, later, paired, coverage)

  @before.add(earlier, paired, coverage)
  @after.add(later, paired, coverage)

  var seen = Set<Text>()
  seen.extend(found_in(earlier.early, later.early, paired.early, coverage, later_names))
  seen.extend(found_in(earlier.late, later.late, paired.late, coverage, later_names))
  for species in seen { @found_on.increment(species) }
}

// The species that a pair covers and found.
fn found_in(
  earlier: Visit?,
  later: Visit?,
  pair: VisitLists?,
  coverage: Coverage,
  later_names: Map<Text, Text>,
) -> List<Text> {
  var names = List<Text>()
  visit.add_species_found(edit names, earlier)
  names = names.filter_map(name => later_names.get(name))
  visit.add_species_found(edit names, later)
  names.retain(name => coverage.covers(pair, name))
  names
}
