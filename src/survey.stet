// A survey is one season's fieldwork: when its two visits are made, and which birds are counted.
import error
import json { Json }
import time { Date }
import unicode

// What people call a survey, a region, a habitat or a species.
pub type Name = Text where it.size <= 100 and not it.is_blank(), "must be 1 to 100 bytes of text"

// The days on which a visit may be made, including the first and the last.
pub data Window { first: Date, last: Date } where first <= last

pub type SpeciesList = List<Name> where 1 <= it.size <= 1_000

// Identifies a list of species by its survey's id and its number. A survey's first list is 0, and
// each correction that changes it makes the next.
pub type ListId = (Text, Int)

pub data Survey { name: Name, early: Window, late: Window, species: SpeciesList }
  where early.last < late.first, "the early window has to end before the late one begins"

pub Survey is Json

// Which of a square's two visits.
pub type Period = early | late
pub Period is Json

pub fn Survey.window(self, period: Period) -> Window {
  match period {
    :early => @early
    :late => @late
  }
}

// A survey has no time zone, so a day has begun once it has anywhere, and has ended once it has
// everywhere.
pub fn has_begun(day: Date, now: Moment) -> Bool { day <= time.date(now + 14h) }
pub fn has_ended(day: Date, now: Moment) -> Bool { day < time.date(now - 12h) }

// Once nobody can visit, no square is offered, claimed or replaced. Reports may still come in.
pub fn Survey.check_not_over(self, now: Moment) {
  if has_ended(@late.last, now) {
    fail error.conflict("the survey is over", code: "survey_over")
  }
}

pub fn Survey.check_begins_after(self, earlier: Survey) {
  error.check(
    @early.first > earlier.late.last,
    "the early window has to begin after the last season's late one",
    code: "seasons_overlap",
  )
}

// Two spellings of one name would split that bird's count.
pub fn Survey.repeats_a_species(self) -> Bool {
  Set.of(@species.map(name => unicode.name_key(name))).size < @species.size
}

// The species that the other survey doesn't list, or spells differently.
pub fn Survey.names_missing_from(self, other: Survey) -> Set<Text> {
  claim every name: Text { result.has(name) == (@lists(name) and not other.lists(name)) }

  @species_names().difference(other.species_names())
}

// Of those, each that's the same species but for its case, with how the other survey spells it.
pub fn Survey.new_spellings_in(self, other: Survey) -> Map<Text, Text> {
  claim if @species == other.species { result.is_empty() }
  claim every name: Text {
    match result.get(name) {
      some(spelling) => @lists(name)
        and not other.lists(name)
        and other.lists(spelling)
        and unicode.name_key(spelling) == unicode.name_key(name)
      none => not @lists(name) or other.lists(name) or not other.lists_in_any_case(name)
    }
  }

  by_key = other.spellings_by_key()
  var spellings = Map<Text, Text>()
  missing = @names_missing_from(other)
  for name in missing {
    invariant every it: Text {
      spellings.get(it)
        == if missing.has(it) and not _rest.has(it) {
          by_key.get(unicode.name_key(it))
        } else {
          none
        }
    }

    spellings[name] = by_key.get(unicode.name_key(name)) else continue
  }

  spellings
}

pub fn Survey.species_names(self) -> Set<Text> { Set.of(@species.map(name => Text(name))) }

// How the survey spells each of its species, under the `name_key` that all its spellings share.
pub fn Survey.spellings_by_key(self) -> Map<Text, Text> {
  Map.of(@species, name => (unicode.name_key(name), Text(name)))
}

pub spec fn Survey.lists(self, name: Str) -> Bool {
  any listed in @species { listed == name }
}

pub spec fn Survey.lists_in_any_case(self, name: Str) -> Bool {
  any listed in @species { unicode.name_key(listed) == unicode.name_key(name) }
}
