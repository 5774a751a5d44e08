// Adds up one group's pairs. A pair is a square's early visit, or its late one, that was counted in
// both seasons. Nothing else is used, so a change in what was counted can't pass for one in birds.
import ./fieldwork { Fieldwork }
import ./survey { Period }
import ./tally { Tally }

// Each tally goes by its own season's spelling of a species, and `found_on` by the later one's.
pub type Pairs { pub readonly before: Tally, pub readonly after: Tally, found_on: Map<Text, Int> }

pub fn Pairs.new() -> Pairs { Pairs { before: Tally(), after: Tally(), found_on: Map() } }

// On how many squares a paired visit found this species, in either season.
pub fn Pairs.squares_found(self, species: Str) -> Int { @found_on.get(species) else 0 }

fn is_pair(one: Fieldwork, other: Fieldwork, period: Period) -> Bool {
  one.is_counted(period) and other.is_counted(period)
}

pub fn has_pair(one: Fieldwork, other: Fieldwork) -> Bool {
  is_pair(one, other, :early) or is_pair(one, other, :late)
}

// Adds a square. `later_names` has the later season's spelling of the earlier one's species.
pub fn Pairs.add(edit self, earlier: Fieldwork, later: Fieldwork, later_names: Map<Text, Text>) {
  (was, now) = (paired_visits(earlier, later), paired_visits(later, earlier))
  @before.add(was)
  @after.add(now)

  var seen = Set.of(species_found(now))
  seen.extend(species_found(was).filter_map(name => later_names.get(name)))
  for species in seen { @found_on.increment(species) }
}

// Just the visits of `work` that pair with one of `other`.
fn paired_visits(work: Fieldwork, other: Fieldwork) -> Fieldwork {
  Fieldwork {
    early: if is_pair(work, other, :early) { work.early } else { none },
    late: if is_pair(work, other, :late) { work.late } else { none },
  }
}

fn species_found(work: Fieldwork) -> List<Text> {
  var names = List<Text>()
  for period in Period.all {
    some(:counted(counted)) = work.visit(period)?.outcome else continue
    for species, count in counted.counts {
      if count > 0 { names.push(species) }
    }
  }

  names
}
