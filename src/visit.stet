// What a volunteer reports of one visit.
import error
import json { Json }
import time { Date }
import server/store
import ./fieldwork { Actor }
import ./survey { Period, Survey }

pub type Count = Int where 0 <= it <= 1_000_000

pub type Note = Text
  where it.size <= 2_000 and not it.is_blank(), "must be 1 to 2,000 bytes of text"

// `counts` is by species, and a listed one that it leaves out wasn't found. It has no default, so
// that a report which forgets it isn't taken for a visit that found nothing.
pub data Counted { date: Date, counts: Map<Text, Count> }

pub data Reason is Json { reason: Note }

// A visit as it's sent in, which is never as struck out.
pub type Report = counted(Counted) | missed(Reason)
pub Report is Json { tag = :member("outcome") }

// A reason may be personal. So it's stored in a private field, of a type that has no JSON, and only
// `Visit.reason_for` gives it out. Nothing says whose visit an organizer's reason is about, so
// that one `is_for_organizers` alone.
pub type Missed { reason: Note, is_for_organizers: Bool = false }
pub Missed is store.Row

// A count that an organizer has struck out. `struck_by` is their id.
pub type Struck { pub readonly count: Counted, reason: Note, pub readonly struck_by: Text }
pub Struck is store.Row

pub fn Struck.new(count: Counted, reason: Note, struck_by: Str) -> Struck {
  Struck { count, reason, struck_by }
}

pub type Outcome = counted(Counted) | missed(Missed) | struck(Struck)

pub fn Report.outcome(self, author: Actor) -> Outcome {
  claim match self {
    :counted(counted) => result is :counted(saved) and identical(saved, counted)
    :missed(given) => result is :missed(saved)
      and saved.reason == given.reason
      and saved.is_for_organizers == author.is_organizer
  }

  match self {
    :counted(counted) => :counted(counted)
    :missed(given) =>
      :missed(Missed { reason: given.reason, is_for_organizers: author.is_organizer })
  }
}

// `observer` is the id of the member whose visit it was, and `list_number` says which list of
// species the survey had when it was last entered. It `is_recount` if it has taken the place of a
// count that was struck out.
pub data Visit { observer: Text, outcome: Outcome, list_number: Int = 0, is_recount: Bool = false }

// Data that's already saved has the field under this name.
pub Visit is store.Row { list_number as "list" }

// What a visit found, which is none if it wasn't made or was struck out.
pub spec fn found(visit: Visit?, species: Str) -> Int? {
  match visit?.outcome {
    some(:counted(counted)) => some(counted.counts.get(species) else 0)
    some(:missed(_)) | some(:struck(_)) | none => none
  }
}

// Adds each species of which a visit found at least one bird.
pub fn add_species_found(edit names: List<Text>, visit: Visit?) {
  claim every species: Text {
    names.has(species) == ((old names).has(species) or (found(visit, species) else 0) > 0)
  }

  some(made) = visit else return
  :counted(counted) = made.outcome else return
  for species, count in counted.counts {
    if count > 0 { names.push(species) }
  }
}

// Only an organizer enters such a visit. If its volunteer could correct a recount, they could put
// the false count back.
pub fn Visit.was_ever_struck(self) -> Bool { @outcome is :struck(_) or @is_recount }

// Refuses a new report of this visit, if this member may not put it in place of what's there.
pub fn Visit.check_may_overwrite(self, actor: Actor, report: Report) {
  if @outcome is :counted(_) and @observer != actor.id and not actor.is_organizer {
    fail error.forbidden("only an organizer can correct someone else's count", code: "not_yours")
  }

  if @outcome is :counted(_) and report is :missed(_) {
    fail error.conflict("a count can be corrected, but not taken back", code: "already_counted")
  }

  if @was_ever_struck() and not actor.is_organizer {
    fail error.conflict(
      "a count of that visit was struck out, so send the new count to an organizer",
      code: "struck",
    )
  }

  if @outcome is :struck(_) and report is :missed(_) {
    fail error.conflict("only a new count can overwrite one that's struck out", code: "struck")
  }
}

pub fn Visit.reason_for(self, reader: Actor) -> Note? {
  claim (result is not none) == match @outcome {
    :counted(_) => false
    :missed(missed) =>
      reader.is_organizer or (reader.id == @observer and not missed.is_for_organizers)
    :struck(_) => reader.is_organizer or reader.id == @observer
  }

  if not reader.is_organizer and reader.id != @observer { return none }
  match @outcome {
    :counted(_) => none
    :missed(missed) if missed.is_for_organizers and not reader.is_organizer => none
    :missed(missed) => missed.reason
    :struck(struck) => struck.reason
  }
}

// `spellings` has the new name of each species that gets one. A strike never changes.
pub fn Visit.respelled(self, spellings: Map<Text, Text>) -> Visit {
  claim is_respelling(self, result, spellings)

  :counted(counted) = @outcome else return self
  var counts = Map<Text, Count>()
  entries = counted.counts.entry_list()
  for done, entry in entries {
    invariant every name: Text {
      (counts.get(name) else 0) == birds_named(name, entries[..done], spellings)
    }

    counts.get_or_insert(spellings.get(entry.key) else entry.key, 0) += entry.value
  }

  Visit { ..self, outcome: :counted(Counted { date: counted.date, counts }) }
}

// Whether two reports differ only in that a count's birds are under their species' new names.
pub spec fn is_respelling(was: Visit?, now: Visit?, spellings: Map<Text, Text>) -> Bool {
  some(:counted(earlier)) = was?.outcome else return identical(was, now)
  some(:counted(later)) = now?.outcome else return false
  now?.observer == was?.observer
    and now?.list_number == was?.list_number
    and now?.is_recount == was?.is_recount
    and later.date == earlier.date
    and every name: Text {
      (later.counts.get(name) else 0) == birds_named(name, earlier.counts.entry_list(), spellings)
    }
}

// How many of a count's birds have this name once they're respelled.
spec fn birds_named(
  name: Str,
  entries: [MapEntry<Text, Count>],
  spellings: Map<Text, Text>,
) -> Int {
  claim result == 0 or any it in entries { (spellings.get(it.key) else it.key) == name }

  entries.sum(it => if (spellings.get(it.key) else it.key) == name { it.value } else { 0 })
}

// Refuses a count that can't belong to this visit of the survey.
pub fn Counted.check(self, of: Survey, period: Period, now: Moment) {
  window = of.window(period)
  error.check(
    window.first <= @date <= window.last,
    "the date isn't in the {period} window",
    code: "outside_window",
  )
  error.check(survey.has_begun(@date, now), "that day hasn't come yet", code: "future_date")

  listed = of.species_names()
  for species, _ in @counts {
    if not listed.has(species) {
      unknown =
        error.bad_request("that species isn't on the survey's list", code: "unknown_species")
      fail error.with_field(unknown, "counts.{species}")
    }
  }
}
