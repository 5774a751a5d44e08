// What a volunteer reports of one visit.
import error
import json { Json }
import time { Date }
import ./survey { Period, Survey }

pub type Count = Int where 0 <= it <= 1_000_000

pub type Note = Text
  where it.size <= 2_000 and not it.is_blank(), "must be 1 to 2,000 bytes of text"

// `counts` is by species, and one that it leaves out wasn't found. It has no default, so that a
// report which forgets it isn't taken for a visit that found nothing.
pub data Counted { date: Date, counts: Map<Text, Count> }

pub data Missed { reason: Note }

pub type Outcome = counted(Counted) | missed(Missed)
pub Outcome is Json { tag = :member("outcome") }

// `observer` is the id of the member whose visit it was.
pub data Visit { observer: Text, outcome: Outcome }

// Refuses a count that can't belong to this visit of the survey.
pub fn Counted.check(self, of: Survey, period: Period, now: Moment) {
  window = of.window(period)
  error.check(
    window.first <= @date <= window.last,
    "the date isn't in the {period} window",
    code: "outside_window",
  )
  error.check(survey.has_begun(@date, now), "that day hasn't come yet", code: "future_date")

  listed = Set.of(of.species.map(name => Text(name)))
  for species, _ in @counts {
    if not listed.has(species) {
      unknown =
        error.bad_request("that species isn't on the survey's list", code: "unknown_species")
      fail error.with_field(unknown, "counts.{species}")
    }
  }
}
