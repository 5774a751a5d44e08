// Adds up one group's pairs. A pair is a square's early visit, or its late one, that was counted in
// both seasons. Nothing else is used, so a change in what was counted can't pass for one in birds.
import ./fieldwork { Fieldwork }
import ./survey { Period }
import ./tally { Tally, found }

// Each tally goes by its own season's spelling of a species, and `found_on` by the later one's.
pub type Pairs { pub readonly before: Tally, pub readonly after: Tally, found_on: Map<Text, Int> }

pub fn Pairs.new() -> Pairs { Pairs { before: Tally(), after: Tally(), found_on: Map() } }

// On how many squares a paired visit found this species, in either season.
pub fn Pairs.squares_found(self, species: Str) -> Int { @found_on.get(species) else 0 }

fn is_pair(one: Fieldwork, other: Fieldwork, period: Period) -> Bool {
  one.is_counted(period) and other.is_counted(period)
}

pub fn has_pair(one: Fieldwork, other: Fieldwork) -> Bool {
  claim result
    == ((one.early?.outcome is some(:counted(_)) and other.early?.outcome is some(:counted(_)))
      or (one.late?.outcome is some(:counted(_)) and other.late?.outcome is some(:counted(_))))

  is_pair(one, other, :early) or is_pair(one, other, :late)
}

// Whether each of a square's pairs found as many of `spelling` earlier as of `name` later.
pub spec fn agree(earlier: Fieldwork, later: Fieldwork, spelling: Str, name: Str) -> Bool {
  is_same(found(earlier.early, spelling), found(later.early, name))
    and is_same(found(earlier.late, spelling), found(later.late, name))
}

spec fn is_same(one: Int?, other: Int?) -> Bool { one is none or other is none or one == other }

// Twice the average of the visits of `work` that were counted in `other` too.
spec fn twice_paired(work: Fieldwork, other: Fieldwork, species: Str) -> Int {
  early = if found(other.early, species) is none { none } else { found(work.early, species) }
  late = if found(other.late, species) is none { none } else { found(work.late, species) }
  (early else late else 0) + (late else early else 0)
}

// Adds a square. `later_names` has the later season's spelling of the earlier one's species.
pub fn Pairs.add(edit self, earlier: Fieldwork, later: Fieldwork, later_names: Map<Text, Text>) {
  // A square is in both seasons' averages or in neither, with the average of its paired visits.
  spec added = if has_pair(earlier, later) { 1 } else { 0 }
  claim @before.squares == (old @before).squares + added
  claim @after.squares == (old @after).squares + added
  claim every species: Text {
    @before.half_birds(species)
        == (old @before).half_birds(species) + twice_paired(earlier, later, species)
      and @after.half_birds(species)
        == (old @after).half_birds(species) + twice_paired(later, earlier, species)
  }

  (was, now) = (paired_visits(earlier, later), paired_visits(later, earlier))
  @before.add(was)
  @after.add(now)

  var seen = Set.of(now.species_found())
  seen.extend(was.species_found().filter_map(name => later_names.get(name)))
  for species in seen { @found_on.increment(species) }
}

// Just the visits of `work` that pair with one of `other`.
fn paired_visits(work: Fieldwork, other: Fieldwork) -> Fieldwork {
  Fieldwork {
    early: if is_pair(work, other, :early) { work.early } else { none },
    late: if is_pair(work, other, :late) { work.late } else { none },
  }
}
