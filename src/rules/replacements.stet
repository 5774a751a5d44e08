// The rules on access problems, and on volunteers' requests for them.
part of state

fn problem_rules(before: State, after: State, edit tx: Tx) {
  State { fieldwork, .. } = after
  is_organizer = tx.role >= organizer_role

  // Anyone can have any number of accounts, so no limit on a volunteer would do instead.
  organizers_replace = fieldwork.all_changes(before.fieldwork, (_, was, now) => {
    is_organizer or was?.problem == now?.problem
  })

  kept_organizers_replace =
    tx.keeps_rule("no square is replaced without an organizer", organizers_replace)
  proved require kept_organizers_replace

  problems_stay = fieldwork.all_changes(
    before.fieldwork,
    (id, was, now) => match (was?.problem, now?.problem) {
      (none, some(problem)) => after.is_opening(before, id.0)
        or names_its_source(problem, was?.request, tx.user_id, tx.now)
      (earlier, later) => earlier == later
    },
  )

  kept_problems_stay = tx.keeps_rule(
    "an access problem says who reported it and who confirmed it, for good",
    problems_stay,
  )

  proved require kept_problems_stay

  replaced_rest = fieldwork.all_changes(before.fieldwork, (_, was, now) => {
    was?.problem?.is_carried != true
      or ((was?.early is not none or now?.early is none)
        and (was?.late is not none or now?.late is none))
  })

  kept_replaced_rest =
    tx.keeps_rule("a square that was replaced in an earlier season gets no visit", replaced_rest)
  proved require kept_replaced_rest

  finished_stay = fieldwork.all_changes(before.fieldwork, (_, was, now) => {
    was?.is_counted(:late) != true or was?.problem == now?.problem
  })

  kept_finished_stay =
    tx.keeps_rule("a square whose late visit is counted is never replaced", finished_stay)
  proved require kept_finished_stay
}

// Whether a new problem is this member's own, or the waiting request as confirmed by them.
fn names_its_source(
  problem: AccessProblem,
  waiting: AccessRequest?,
  member: Str,
  now: Moment,
) -> Bool {
  if problem.recorded_at != now or problem.is_carried { return false }
  confirmer = problem.confirmed_by else return problem.recorded_by == member
  request = waiting else return false
  confirmer == member
    and problem.recorded_by == request.requested_by
    and problem.kind == request.kind
    and problem.note == request.note
}

fn request_rules(before: State, after: State, edit tx: Tx) {
  State { fieldwork, .. } = after
  is_organizer = tx.role >= organizer_role

  requests_are_own = fieldwork.all_changes(before.fieldwork, (_, was, now) => {
    if was?.request == now?.request { return true }
    request = now?.request else return is_organizer or was?.holder == tx.user_id
    was?.request is none and request.requested_by == tx.user_id
  })

  kept_requests_are_own = tx.keeps_rule(
    "a request is made by its volunteer, and ended by them or an organizer",
    requests_are_own,
  )

  proved require kept_requests_are_own

  requests_end = fieldwork.all_changes(before.fieldwork, (_, was, now) => {
    has_stale_request(was) or not has_stale_request(now)
  })

  kept_requests_end = tx.keeps_rule(
    "a request waits only while its volunteer has the square and needs access",
    requests_end,
  )

  proved require kept_requests_end
}

fn has_stale_request(row: Fieldwork?) -> Bool {
  work = row else return false
  request = work.request else return false
  work.holder != request.requested_by or work.problem is not none or work.is_counted(:late)
}
