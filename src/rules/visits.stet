// The rules on who enters a visit, and on counts, strikes and reasons.
part of state

fn visit_rules(before: State, after: State, edit tx: Tx) {
  State { fieldwork, .. } = after
  is_organizer = tx.role >= organizer_role

  organizer = if is_organizer { some(tx.user_id) } else { none }
  counts_stay = fieldwork.all_changes(before.fieldwork, (_, was, now) => {
    keeps_count(was?.early, now?.early, organizer) and keeps_count(was?.late, now?.late, organizer)
  })

  kept_counts_stay = tx.keeps_rule(
    "a count stays until an organizer strikes it out, and the strike until a new count",
    counts_stay,
  )
  proved require kept_counts_stay

  // Anyone can have any number of accounts, so it wouldn't do to bar just the count's observer.
  strikes_stand = fieldwork.all_changes(before.fieldwork, (_, was, now) => {
    keeps_strike(was?.early, now?.early, is_organizer)
      and keeps_strike(was?.late, now?.late, is_organizer)
  })

  kept_strikes_stand =
    tx.keeps_rule("no volunteer changes a visit that has been struck out", strikes_stand)
  proved require kept_strikes_stand

  counts_name_their_list = fieldwork.all_changes(before.fieldwork, ((id, _, _), was, now) => {
    number = before.list_number(id)
    entered_under = if number == after.list_number(id) { some(number) } else { none }
    names_its_list(was?.early, now?.early, entered_under)
      and names_its_list(was?.late, now?.late, entered_under)
  })

  kept_counts_name_their_list = tx.keeps_rule(
    "a count goes by the list of species that it was last entered under",
    counts_name_their_list,
  )
  proved require kept_counts_name_their_list

  visits_are_own = fieldwork.all_changes(before.fieldwork, (_, was, now) => {
    (earlier, later) = (was else Fieldwork {}, now else Fieldwork {})
    may_enter(earlier.early, later.early, earlier.holder, tx.user_id, is_organizer)
      and may_enter(earlier.late, later.late, earlier.holder, tx.user_id, is_organizer)
  })

  kept_visits_are_own = tx.keeps_rule(
    "a visit is entered by the square's volunteer, and corrected by its observer, or an organizer",
    visits_are_own,
  )

  proved require kept_visits_are_own

  reasons_are_hidden = not is_organizer
    or fieldwork.all_changes(before.fieldwork, (_, was, now) => {
      hides_new_reason(was?.early, now?.early) and hides_new_reason(was?.late, now?.late)
    })

  kept_reasons_are_hidden = tx.keeps_rule(
    "no volunteer can read why an organizer says that a visit was missed",
    reasons_are_hidden,
  )
  proved require kept_reasons_are_hidden
}

// `organizer` is the id of whoever makes the change, if they're one.
fn keeps_count(was: Visit?, now: Visit?, organizer: Text?) -> Bool {
  match (was?.outcome, now?.outcome) {
    (_, some(:counted(_))) => true
    (some(:counted(count)), some(:struck(struck))) =>
      organizer == struck.struck_by and struck.count == count
    (some(:counted(_)), _) => false
    (some(:struck(_)), _) | (_, some(:struck(_))) => was == now
    _ => true
  }
}

// An organizer's count has to show that it follows a strike, or it would be open to volunteers.
fn keeps_strike(was: Visit?, now: Visit?, is_organizer: Bool) -> Bool {
  if was?.was_ever_struck() != true or was == now { return true }
  is_organizer and now?.was_ever_struck() == true
}

// `entered_under` is the number of the survey's list. It's none in a correction, which may respell
// a count but doesn't enter one.
fn names_its_list(was: Visit?, now: Visit?, entered_under: Int?) -> Bool {
  if now?.outcome is not some(:counted(_)) or was == now { return true }
  now?.list_number == (entered_under else was?.list_number)
}

// Whether this member may turn one report of a visit into the other. A count keeps its observer, or
// the next volunteer could make it theirs and then change it.
fn may_enter(was: Visit?, now: Visit?, holder: Text?, member: Str, is_organizer: Bool) -> Bool {
  if was == now { return true }

  observer = if was is some(earlier) and earlier.outcome is :counted(_) {
    earlier.observer
  } else {
    holder else member
  }

  now?.observer == observer and (is_organizer or (holder == member and observer == member))
}

// The observer is the only volunteer whom `reason_for` could tell.
fn hides_new_reason(was: Visit?, now: Visit?) -> Bool {
  made = now else return true
  if was == now or made.outcome is not :missed(_) { return true }
  made.reason_for(Actor { id: made.observer, is_organizer: false }) is none
}
