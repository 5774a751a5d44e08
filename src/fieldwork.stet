// What has happened on one sample square, and who may do what there.
import error
import json { Json }
import ./survey { Period }
import ./visit { Note, Report, Struck, Visit, found }

// Having few birds isn't among these, and mustn't be added.
pub type ProblemKind = refused | unsafe | unreachable
pub ProblemKind is Json

// `recorded_by` and `confirmed_by` are members' ids. An organizer's own has no `confirmed_by`.
// It `is_carried` in every season after the one that it was recorded in.
pub data AccessProblem {
  kind: ProblemKind,
  note: Note,
  recorded_by: Text,
  recorded_at: Moment,
  confirmed_by: Text? = none,
  is_carried: Bool = false,
}

// Refuses a visit that can't have been made before the square was replaced.
fn AccessProblem.check_allows(self, report: Report) {
  if @is_carried {
    fail error.conflict("the square was replaced in an earlier season", code: "replaced")
  }

  if report is :counted(counted) and not survey.has_begun(counted.date, @recorded_at) {
    fail error.conflict("the square was replaced before that day", code: "replaced")
  }
}

// A volunteer's word that there's an access problem, which waits for an organizer's. `id` puts
// requests in the order that they were made, even within a millisecond.
pub data AccessRequest {
  id: Text,
  kind: ProblemKind,
  note: Note,
  requested_by: Text,
  requested_at: Moment,
}

pub fn AccessRequest.confirmed(self, organizer: Str, now: Moment) -> AccessProblem {
  AccessProblem {
    kind: @kind,
    note: @note,
    recorded_by: @requested_by,
    recorded_at: now,
    confirmed_by: Text(organizer),
  }
}

// `holder` is the id of the member who has claimed the square. A visit is none until it's reported.
// A square that has a `problem` has been replaced, and keeps its holder and its visits.
pub data Fieldwork {
  holder: Text? = none,
  early: Visit? = none,
  late: Visit? = none,
  problem: AccessProblem? = none,
  request: AccessRequest? = none,
}

// Who is acting.
pub data Actor { id: Text, is_organizer: Bool }

pub fn Fieldwork.is_held_by(self, member: Str) -> Bool {
  @holder is some(holder) and holder == member
}

pub fn Fieldwork.visit(self, period: Period) -> read Visit? {
  match period {
    :early => @early
    :late => @late
  }
}

pub fn Fieldwork.is_counted(self, period: Period) -> Bool {
  claim result == ((if period is :early { @early } else { @late })?.outcome is some(:counted(_)))

  @visit(period) is some(made) and made.outcome is :counted(_)
}

pub fn Fieldwork.is_struck(self, period: Period) -> Bool {
  claim result == ((if period is :early { @early } else { @late })?.outcome is some(:struck(_)))

  @visit(period) is some(made) and made.outcome is :struck(_)
}

fn Fieldwork.was_ever_struck(self, period: Period) -> Bool {
  @visit(period) is some(made) and made.was_ever_struck()
}

// The species of which a count that isn't struck out has at least one bird.
pub fn Fieldwork.species_found(self) -> List<Text> {
  claim every species: Text { result.has(species) == @has_birds(species) }

  var names = List<Text>()
  visit.add_species_found(edit names, @early)
  visit.add_species_found(edit names, @late)
  names
}

pub spec fn Fieldwork.has_birds(self, species: Str) -> Bool {
  (found(@early, species) else 0) > 0 or (found(@late, species) else 0) > 0
}

fn Fieldwork.is_counted_by(self, period: Period, member: Str) -> Bool {
  @visit(period) is some(made) and made.outcome is :counted(_) and made.observer == member
}

fn Fieldwork.has_count_by(self, member: Str) -> Bool {
  @is_counted_by(:early, member) or @is_counted_by(:late, member)
}

// After the late count, there's nothing left to go there for.
pub fn Fieldwork.needs_volunteer(self) -> Bool {
  @holder is none and @problem is none and not @is_counted(:late)
}

// Whether the square keeps its place in this member's offer. Their own claim only frees the place
// once they've counted there, or they could claim and release their way through every square.
pub fn Fieldwork.stays_offered_to(self, member: Str) -> Bool {
  claim if @holder is none and @problem is none and not @is_counted(:late) { result }

  // Short of a count or an access problem, nothing that the member does alone gets rid of it.
  claim if @problem is none and not @is_counted(:early) and not @is_counted(:late) {
    result == (@holder is none or @holder == member)
  }

  @needs_volunteer() or (@is_held_by(member) and @problem is none and not @has_count_by(member))
}

// What the square starts the next season with, if anything.
pub fn Fieldwork.carried(self) -> Fieldwork? {
  claim if @problem is some(problem) {
    identical(result, some(Fieldwork { problem: AccessProblem { ..problem, is_carried: true } }))
  } else if @holder is not none and (is_count_by(@early, @holder) or is_count_by(@late, @holder)) {
    identical(result, some(Fieldwork { holder: @holder }))
  } else {
    result is none
  }

  if @problem is some(problem) {
    return Fieldwork { problem: AccessProblem { ..problem, is_carried: true } }
  }

  holder = try @holder
  if @has_count_by(holder) { Fieldwork { holder } } else { none }
}

spec fn is_count_by(visit: Visit?, member: Text?) -> Bool {
  visit?.outcome is some(:counted(_)) and visit?.observer == member
}

// Lets through the square's volunteer, and any organizer.
pub fn Fieldwork.permit(self, actor: Actor) {
  claim succeeds == (actor.is_organizer or @holder == actor.id)

  if not actor.is_organizer and not @is_held_by(actor.id) { fail error.not_found() }
}

pub fn Fieldwork.assign(edit self, member: Str) {
  claim succeeds
    == ((old self).needs_volunteer() or ((old self).is_held_by(member) and old @problem is none))
  claim if succeeds { @is_held_by(member) }
  claim if old @holder is not none { @holder == old @holder }

  if @is_held_by(member) and @problem is none { return }
  if not @needs_volunteer() {
    fail error.conflict("that square no longer needs a volunteer", code: "square_taken")
  }

  @holder = Text(member)
}

pub fn Fieldwork.release(edit self, actor: Actor) {
  @permit(actor)
  @free()
}

// A request goes with its volunteer.
pub fn Fieldwork.free(edit self) {
  @holder = none
  @request = none
}

// Records a visit, or corrects the report of one. `list_number` says which list of species the
// survey has now.
pub fn Fieldwork.report(edit self, actor: Actor, period: Period, report: Report, list_number: Int) {
  claim if succeeds {
    @visit(period) is some(saved)
      and identical(saved.outcome, report.outcome(actor))
      and saved.list_number == list_number
  }

  // The square's volunteer can always report a visit that has no count, whatever it found. Only
  // an organizer's count can take the place of one that was struck out.
  claim if old @holder == actor.id and old @problem is none and not (old self).is_counted(period) {
    succeeds
      == if actor.is_organizer {
        report is :counted(_) or not (old self).is_struck(period)
      } else {
        not (old self).was_ever_struck(period)
      }
  }

  claim if period is :early { identical(@late, old @late) } else { identical(@early, old @early) }
  claim @problem == old @problem
  claim every either: Period {
    if (old self).is_counted(either) { @is_counted(either) }
  }

  @permit(actor)
  if @problem is some(problem) { problem.check_allows(report) }
  if @visit(period) is some(earlier) { earlier.check_may_overwrite(actor, report) }

  (observer, is_recount) = (@observer_for(actor, period), @was_ever_struck(period))
  @set_visit(period, Visit { observer, outcome: report.outcome(actor), list_number, is_recount })
  if @is_counted(:late) { @request = none }
}

// Whose visit it is once this member has reported it. A count stays its observer's, and otherwise
// what an organizer enters for a claimed square is its volunteer's visit.
fn Fieldwork.observer_for(self, actor: Actor, period: Period) -> Text {
  if @visit(period) is some(earlier) and earlier.outcome is :counted(_) { return earlier.observer }
  @holder else actor.id
}

// Takes a count out of the averages. It's still its observer's visit.
pub fn Fieldwork.strike(edit self, organizer: Str, period: Period, reason: Note) {
  claim succeeds == (old self).is_counted(period)
  claim if succeeds { @is_struck(period) }

  if @visit(period) is some(made) and made.outcome is :counted(count) {
    return @set_visit(period, Visit { ..made, outcome: :struck(Struck(count, reason, organizer)) })
  }

  fail error.conflict("that visit has no count", code: "not_counted")
}

pub fn Fieldwork.respelled(self, spellings: Map<Text, Text>) -> Fieldwork {
  claim result.is_respelling_of(self, spellings)

  Fieldwork {
    ..self,
    early: @early.map(made => made.respelled(spellings)),
    late: @late.map(made => made.respelled(spellings)),
  }
}

pub spec fn Fieldwork.is_respelling_of(self, was: Fieldwork, spellings: Map<Text, Text>) -> Bool {
  identical(self, Fieldwork { ..was, early: @early, late: @late })
    and visit.is_respelling(was.early, @early, spellings)
    and visit.is_respelling(was.late, @late, spellings)
}

fn Fieldwork.set_visit(edit self, period: Period, take made: Visit) {
  match period {
    :early => @early = made
    :late => @late = made
  }
}

pub fn Fieldwork.request_replacement(edit self, request: AccessRequest) {
  claim succeeds
    == (old @holder == request.requested_by
      and old @request is none
      and old @problem is none
      and not (old self).is_counted(:late))

  // Asking changes nothing else.
  claim if succeeds { identical(self, Fieldwork { ..old self, request }) }

  if not @is_held_by(request.requested_by) { fail error.not_found() }
  @check_replaceable()
  if @request is not none {
    fail error.conflict("a request is already waiting for an organizer", code: "already_requested")
  }

  @request = request
}

pub fn Fieldwork.drop_request(edit self, actor: Actor) {
  @permit(actor)
  if @request is none { fail error.not_found() }
  @request = none
}

pub fn Fieldwork.record_problem(edit self, problem: AccessProblem) {
  claim succeeds == (old @problem is none and not (old self).is_counted(:late))
  claim if succeeds {
    identical(self, Fieldwork { ..old self, problem, request: none })
  }

  claim if fails { identical(self, old self) }

  @check_replaceable()
  @problem = problem
  @request = none
}

fn Fieldwork.check_replaceable(self) {
  if @problem is not none {
    fail error.conflict("the square is already replaced", code: "replaced")
  }

  if @is_counted(:late) {
    fail error.conflict("the late visit is made, so no access is needed", code: "finished")
  }
}
