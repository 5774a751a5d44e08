// A survey is one season's fieldwork: when its two visits are made, and which birds are counted.
import json { Json }
import time { Date }
import unicode

// What people call a survey, a region, a habitat or a species.
pub type Name = Text where it.size <= 100 and not it.is_blank(), "must be 1 to 100 bytes of text"

// The days on which a visit may be made, including the first and the last.
pub data Window { first: Date, last: Date } where first <= last

pub type SpeciesList = List<Name> where 1 <= it.size <= 1_000

pub data Survey { name: Name, early: Window, late: Window, species: SpeciesList }
  where early.last < late.first, "the early window has to end before the late one begins"

pub Survey is Json

// Two spellings of one name would split that bird's count.
pub fn Survey.repeats_a_species(self) -> Bool {
  Set.of(@species.map(name => unicode.name_key(name))).size < @species.size
}
