// A group is the map squares of one habitat in one region, in a random order. The first few of them
// are the sample, and the rest are its reserves.
import json { Json }
import ./survey { Name }

// A group is loaded in one change, which has to take well under the store's limit of a second.
pub const max_group_size = 20_000

pub type Code = Text where is_code(it), "must be 1 to 32 letters, digits, hyphens or underscores"

const code_characters = ascii_set_where(c => c is 'a'..='z' | 'A'..='Z' | '0'..='9' | '-' | '_')

fn is_code(text: Str) -> Bool {
  1 <= text.size <= 32 and text.bytes.all(c => code_characters.has(c))
}

pub type Latitude = F64 where -90.0 <= it <= 90.0
pub type Longitude = F64 where -180.0 <= it <= 180.0

// A map square, and where its center is.
pub data Square is Json { code: Code, latitude: Latitude, longitude: Longitude }

// Identifies a group by its survey's id and its own.
pub type GroupKey = (Text, Text)

// Identifies a square by its survey's id, its group's id and its rank in the group's order, from 0.
pub type SquareId = (Text, Text, Int)

pub type GroupSize = Int where 1 <= it <= max_group_size

// `size` counts its squares on the map, and `target` is how many of them should be surveyed. If it
// was taken over from an earlier season, its squares are stored only under the survey `loaded_in`.
pub data Group {
  region: Name,
  habitat: Name,
  size: GroupSize,
  target: GroupSize,
  loaded_in: Text? = none,
} where target <= size

// The group as the season after `survey` has it.
pub fn Group.carried_from(self, survey: Str) -> Group {
  Group { ..self, loaded_in: @loaded_in else Text(survey) }
}

// How far the sample has got through the order, once this many of its squares have had an access
// problem. The squares from that rank on are reserves.
pub fn Group.drawn(self, problems: Size) -> GroupSize {
  // The squares still in use make up the target, unless the reserves have run out.
  claim result <= @size and result - problems <= @target
  claim result - problems == @target or result == @size

  min(@target + problems, @size)
}
